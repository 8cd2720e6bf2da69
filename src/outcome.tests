import ./currency { ExchangeRate, TwelvePlaces }
import ./policy { ShippingCondition }
import ./ratio { Millionths }
import ./sale { Terms }
import ./samples { currency_of, dinar_order, euro_order, refund_of, yen_order }

test "rounding each third costs the seller two cents" {
  expect Outcome.of(euro_order(), [1000, 1000, 1000])
    == Outcome { seller_stray: -200, buyer_stray: 0, excess_commission: 0, shipping: :right }
}

test "three pieces can return more commission than was charged" {
  // They convert to 27.31, 0.05 and 0.05, whose commissions come to 2.75. The charge was 2.74.
  expect Outcome.of(euro_order(), [2989, 5, 6])
    == Outcome { seller_stray: 100, buyer_stray: 0, excess_commission: 100, shipping: :right }
}

test "a seller in yen is left with a fraction, even by a single piece" {
  // The seller owes 4480 - 560, and the old function takes 4479.61 - 559.95.
  expect Outcome.of(yen_order(), [2999]).seller_stray == 3400
}

test "dropping a dinar's third place can miss the shipping" {
  // It sees 4.11 + 4.11 + 4.12 of 12.35, so the buyer gets 12.340 and not 13.845.
  missed = Outcome.of(dinar_order(), [4114, 4114, 4117])
  expect (missed.shipping, missed.buyer_stray) == (:missed(15_000), -15_050)
}

// Refunds 12.344 KWD of goods, or only a part, where shipping goes back with a full refund.
fn dinar_outcome(shipping: Amount, refunded: Amount) -> Outcome {
  order = dinar_order()
  terms = Terms { ..order.refund.sale.terms, goods: 12_344, shipping }
  Outcome.of(Order { ..order, refund: refund_of(terms, :full_refund, [refunded]) }, [refunded])
}

test "dropping a dinar's third place can refund the shipping early" {
  early = dinar_outcome(1500, 12_340)
  expect (early.shipping, early.buyer_stray) == (:early(15_000), 15_000)
}

test "early shipping is what the old function paid, and not what the order has" {
  rounded_up = dinar_outcome(1505, 12_340)
  expect (rounded_up.shipping, rounded_up.buyer_stray) == (:early(15_100), 15_100)
}

test "shipping that the old function rounds to nothing is never early, and can be missed" {
  expect dinar_outcome(4, 12_340).is_clean()
  expect dinar_outcome(4, 12_344).shipping == :missed(40)
  expect dinar_outcome(0, 12_344).shipping == :right
}

test "old and new agree where neither fault applies: on one piece, with two places" (
  piece: u32,
  unrefunded: u32,
  shipping: u16,
  rate_millionths: u32,
  commission: Millionths,
  condition: ShippingCondition,
) {
  (buyer_currency, seller_currency) = (currency_of("USD"), currency_of("EUR"))
  rate: ExchangeRate = TwelvePlaces.units((Int(rate_millionths) + 1) * 1_000_000)
  total: Amount = Int(piece) + 1
  goods = total + unrefunded
  terms = Terms {
    goods,
    shipping,
    kept_fees: 30,
    rate: buyer_currency.rate_to(seller_currency, rate),
    commission,
  }

  refund = refund_of(terms, condition, [total])
  expect Outcome.of(Order { id: "A", buyer_currency, seller_currency, rate, refund }, [total])
    .is_clean()
}
