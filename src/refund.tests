import ./ratio { Millionths, Ratio }
import ./sale { Terms }
import ./samples { euro_sale }

fn reversals_of(condition: ShippingCondition, pieces: [Amount]) -> List<Reversal> {
  (Refund.of(euro_sale(), condition, pieces) else panic("it's within the goods")).reversals()
}

test "a later piece makes up for an earlier one's rounding" {
  thirds = reversals_of(:not_refunded, [1000, 1000, 1000])
  expect thirds.map(third => third.seller_goods) == [914, 913, 914]
  expect thirds.map(third => third.commission) == [91, 92, 91]
  expect thirds.map(third => third.from_seller()) == [823, 821, 823]
}

fn shipping_by_quarter(condition: ShippingCondition) -> List<Amount> {
  reversals_of(condition, [750, 750, 750, 750]).map(quarter => quarter.shipping)
}

test "shipping goes back once, with the piece that meets the condition" {
  expect shipping_by_quarter(:not_refunded) == [0, 0, 0, 0]
  expect shipping_by_quarter(:any_refund) == [500, 0, 0, 0]
  expect shipping_by_quarter(:at_least(500_000)) == [0, 500, 0, 0]
  expect shipping_by_quarter(:at_least(500_001)) == [0, 0, 500, 0]
  expect shipping_by_quarter(:full_refund) == [0, 0, 0, 500]
}

test "a new piece leaves the earlier ones as they were paid" {
  condition = each(ShippingCondition.any_refund, :at_least(500_000), :full_refund)
  pieces: List<Amount> = [1000, 499, 1, 5, 1495]
  paid = each(0..pieces.size)
  expect reversals_of(condition, pieces[..paid]) == reversals_of(condition, pieces)[..paid]
}

expect reversals_of(:any_refund, []) == []
expect Refund.of(euro_sale(), :any_refund, [3000, 1]) is none
expect Refund.of(euro_sale(), :any_refund, [1, Int.max_value()]) is none

test "pieces give the totals of a single piece" (
  sizes: List<u16>,
  unrefunded: u8,
  numerator: u16,
  commission: Millionths,
  condition: ShippingCondition,
) {
  pieces = sizes.map(size => Amount(size))
  rate = Ratio { numerator, denominator: 1000 }
  terms = Terms { goods: pieces.sum() + unrefunded, shipping: 499, kept_fees: 30, rate, commission }
  sale = Sale.of(terms) else panic("it fits")
  parts = (Refund.of(sale, condition, pieces) else panic("it's within the goods")).reversals()
  whole = (Refund.of(sale, condition, [pieces.sum()]) else panic("so is this")).reversals()[0]
  expect parts.sum(part => part.to_buyer()) == whole.to_buyer()
  expect parts.sum(part => part.from_seller()) == whole.from_seller()
  expect parts.sum(part => part.commission) == whole.commission
}
