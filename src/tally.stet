// What an order's `paid` and `corrections` have moved so far, for the buyer and for the seller.
import ./currency { Currency }
import ./orders { Order }
import ./ratio { is_nearest }

// Both are in that side's smallest unit. The total of `paid` is rounded once.
pub data Tally { paid: i128, corrected: i128 }

pub fn Tally.to_buyer(order: Order) -> Tally {
  paid = wide_sum(order.paid.map(payment => payment.to_buyer.units))
  Tally {
    paid: order.buyer_currency.nearest_smallest_units(paid),
    corrected: wide_sum(order.corrections.map(booked => booked.to_buyer)),
  }
}

pub fn Tally.from_seller(order: Order) -> Tally {
  paid = wide_sum(order.paid.map(payment => payment.from_seller.units))
  Tally {
    paid: order.seller_currency.nearest_smallest_units(paid),
    corrected: wide_sum(order.corrections.map(booked => booked.from_seller)),
  }
}

pub fn Tally.total(self) -> i128 { @paid + @corrected }

pub fn wide_sum(amounts: [Int]) -> i128 {
  claim never panics
  claim result == amounts.sum()

  // A list has at most 2^56 items, and an Int is within 2^63 of zero. That leaves room in an i128
  // for callers to add and subtract these sums without overflow.
  claim -(1 << (56 + 63)) <= result <= 1 << (56 + 63)

  proof sum_bounds(amounts, amount => amount, Int.min_value(), Int.max_value())
  amounts.sum(amount => i128(amount))
}

// What the order's payments and corrections have given the buyer.
pub spec fn given_so_far(order: Order) -> Int {
  rounded(order.buyer_currency, order.paid.sum(payment => payment.to_buyer.units))
    + order.corrections.sum(booked => booked.to_buyer)
}

pub spec fn taken_so_far(order: Order) -> Int {
  rounded(order.seller_currency, order.paid.sum(payment => payment.from_seller.units))
    + order.corrections.sum(booked => booked.from_seller)
}

// In smallest units. This is exact, unless the old function has left a fraction of one.
spec fn rounded(currency: Currency, ten_thousandths: Int) -> Int {
  claim is_nearest(result, ten_thousandths * currency.per_main_unit(), 10_000)

  (ten_thousandths * currency.per_main_unit() + 5000).floor_div(10_000)
}
