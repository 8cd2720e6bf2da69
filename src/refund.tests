import ./ratio { Millionths, Ratio }
import ./sale { Terms }
import ./samples { euro_sale, euro_terms, refund_of }

fn reversals_of(condition: ShippingCondition, pieces: [Amount]) -> List<Reversal> {
  refund_of(euro_terms, condition, pieces).reversals()
}

test "a later piece makes up for an earlier one's rounding" {
  thirds = reversals_of(:not_refunded, [1000, 1000, 1000])
  expect thirds.map(third => third.seller_goods) == [914, 913, 914]
  expect thirds.map(third => third.commission) == [91, 92, 91]
  expect thirds.map(third => third.from_seller()) == [823, 821, 823]
}

fn shipping_by_quarter(condition: ShippingCondition) -> List<Amount> {
  reversals_of(condition, [750, 750, 750, 750]).map(quarter => quarter.shipping)
}

test "shipping goes back once, with the piece that meets the condition" {
  expect shipping_by_quarter(:not_refunded) == [0, 0, 0, 0]
  expect shipping_by_quarter(:any_refund) == [500, 0, 0, 0]
  expect shipping_by_quarter(:at_least(500_000)) == [0, 500, 0, 0]
  expect shipping_by_quarter(:at_least(500_001)) == [0, 0, 500, 0]
  expect shipping_by_quarter(:full_refund) == [0, 0, 0, 500]
}

test "a new piece leaves the earlier ones as they were paid" {
  condition = each(ShippingCondition.any_refund, :at_least(500_000), :full_refund)
  pieces: List<Amount> = [1000, 499, 1, 5, 1495]
  paid = each(0..pieces.size)
  expect reversals_of(condition, pieces[..paid]) == reversals_of(condition, pieces)[..paid]
}

// The return fee that each piece takes, and what the piece then gives the buyer.
fn after_fee(
  return_fee: Amount,
  condition: ShippingCondition,
  pieces: [Amount],
) -> List<(Int, Int)> {
  refund = refund_of(Terms { ..euro_terms, return_fee }, condition, pieces)
  refund.reversals().map(piece => (Int(piece.return_fee), piece.to_buyer()))
}

test "the whole return fee comes off the first piece, with any shipping that it has" {
  expect after_fee(450, :full_refund, [1000, 1000, 1000]) == [(450, 550), (0, 1000), (0, 1500)]
  expect after_fee(450, :full_refund, [450, 1]) == [(450, 0), (0, 1)]
  expect after_fee(450, :any_refund, [100, 100]) == [(450, 150), (0, 100)]
  expect after_fee(450, :any_refund, []) == []
}

test "what the first piece doesn't cover comes off the next, and never charges the buyer" {
  expect after_fee(450, :full_refund, [449, 1000]) == [(449, 0), (1, 999)]
  expect after_fee(450, :at_least(100_000), [100, 100, 100]) == [(100, 0), (100, 0), (250, 350)]
  expect after_fee(Int.max_value(), :full_refund, [1000, 2000]) == [(1000, 0), (2500, 0)]
}

expect reversals_of(:any_refund, []) == []
expect Refund.of(euro_sale(), :any_refund, [3000, 1]) is none
expect Refund.of(euro_sale(), :any_refund, [1, Int.max_value()]) is none

test "pieces give the totals of a single piece" (
  sizes: List<u16>,
  unrefunded: u8,
  return_fee: u16,
  numerator: u16,
  commission: Millionths,
  condition: ShippingCondition,
) {
  pieces = sizes.map(size => Amount(size))
  rate = Ratio { numerator, denominator: 1000 }
  terms = Terms {
    goods: pieces.sum() + unrefunded,
    shipping: 499,
    kept_fees: 30,
    return_fee,
    rate,
    commission,
  }

  parts = refund_of(terms, condition, pieces).reversals()
  whole = refund_of(terms, condition, [pieces.sum()]).reversals()[0]
  expect parts.sum(part => part.to_buyer()) == whole.to_buyer()
  expect parts.sum(part => part.from_seller()) == whole.from_seller()
  expect parts.sum(part => part.commission) == whole.commission
  expect parts.all(part => part.to_buyer() >= 0)
}
