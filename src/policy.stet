// When a refund includes the shipping.
import ./ratio { Amount, Millionths, million }

// A condition looks only at the total refunded so far, so no split of a refund can change it.
pub type ShippingCondition = not_refunded | any_refund | at_least(Millionths) | full_refund

pub fn ShippingCondition.is_met(self, refunded: Amount, goods: Amount) -> Bool {
  claim result == allows_shipping(self, refunded, goods)

  threshold = @threshold() else return false
  refunded > 0 and i128(refunded) * million >= i128(goods) * threshold
}

// The share of the goods that a refund has to reach, or none if no refund is enough.
pub fn ShippingCondition.threshold(self) -> Millionths? {
  match self {
    :not_refunded => none
    :any_refund => 0
    :at_least(share) => share
    :full_refund => million
  }
}

// The largest amount that's short of an `at_least` condition. It's none for any other condition,
// and if the share of the goods is nothing.
pub fn ShippingCondition.just_short_of_share(self, goods: Amount) -> Amount? {
  claim every refunded: Int {
    if refunded > 0 {
      (result is some(short) and short == refunded)
        == (self is :at_least(_) and is_just_short(self, refunded, goods))
    }
  }

  :at_least(share) = self else return none
  needed = goods.mul_div(share, million, :ceiling) else never
  Amount.of(needed - 1)
}

pub spec fn allows_shipping(condition: ShippingCondition, refunded: Int, goods: Int) -> Bool {
  refunded > 0 and match condition {
    :not_refunded => false
    :any_refund => true
    :at_least(millionths) => refunded * 1_000_000 >= goods * millionths
    :full_refund => refunded >= goods
  }
}

// Whether `refunded` is the largest amount that doesn't meet the condition.
pub spec fn is_just_short(condition: ShippingCondition, refunded: Int, goods: Int) -> Bool {
  not allows_shipping(condition, refunded, goods)
    and allows_shipping(condition, refunded + 1, goods)
}

expect not ShippingCondition.not_refunded.is_met(100, 100)
expect ShippingCondition.any_refund.is_met(1, 100)
expect not ShippingCondition.any_refund.is_met(0, 100)
expect ShippingCondition.at_least(500_000).is_met(50, 100)
expect not ShippingCondition.at_least(500_000).is_met(50, 101)
expect ShippingCondition.full_refund.is_met(100, 100)
expect not ShippingCondition.full_refund.is_met(Int.max_value() - 1, Int.max_value())
expect not ShippingCondition.full_refund.is_met(0, 0)
expect ShippingCondition.at_least(500_000).just_short_of_share(100) == 49
expect ShippingCondition.at_least(500_000).just_short_of_share(101) == 50

expect ShippingCondition.at_least(million).just_short_of_share(Int.max_value())
  == Int.max_value() - 1

expect ShippingCondition.at_least(0).just_short_of_share(100) is none
expect ShippingCondition.full_refund.just_short_of_share(100) is none
