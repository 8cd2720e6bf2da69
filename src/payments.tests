import ./sale { Terms }
import ./samples { currency_of, dinar_order, euro_order, paying, refund_of, yen_order }

// The position of the first payment that neither function accounts for.
fn first_refused(order: Order) -> Int? {
  check_correctable([order]) catch mismatch { return mismatch.at }
  none
}

test "each piece can have been paid by either function" {
  expect first_refused(paying(euro_order(), [(10, 8.23), (10, 8.21), (15, 12.80)])) is none
  expect first_refused(paying(euro_order(), [(10, 8.23), (10, 8.23), (15, 12.80)])) is none
  expect first_refused(paying(yen_order(), [(20, 2613.97), (9.99, 1306)])) is none
  expect first_refused(paying(dinar_order(), [(4.114, 12.33), (4.11, 12.32)])) is none
}

test "a payment that neither function makes is refused" {
  expect first_refused(paying(euro_order(), [(10, 8.23), (10, 8.22), (0, 0)])) == 1
  expect first_refused(paying(yen_order(), [(20, 2613.97), (9.99, 1305.99)])) == 1
}

test "a payment can't take one amount from each function" {
  expect first_refused(paying(dinar_order(), [(4.114, 12.32)])) == 0
  expect first_refused(paying(dinar_order(), [(4.11, 12.33)])) == 0
}

test "a payment can't be what the old function books for another piece" {
  expect first_refused(paying(euro_order(), [(15, 12.80)])) == 0
}

test "a piece that overflows the old function leaves its earlier bookings good" {
  // The marketplace takes all of the goods, so that the huge piece's payment can be written.
  (buyer_currency, seller_currency) = (currency_of("KWD"), currency_of("JPY"))
  rate = buyer_currency.rate_to(seller_currency, 485)
  terms = Terms { goods: 9 * 10.pow(17), shipping: 0, kept_fees: 0, rate, commission: 1_000_000 }
  refund = refund_of(terms, :not_refunded, [1004, 8 * 10.pow(17), 1004])
  order = Order { id: "A", buyer_currency, seller_currency, rate: 485, refund }
  expect first_refused(paying(order, [(1, 0)])) is none
  expect first_refused(paying(order, [(1, 0), (800_000_000_000_000, 0), (1.004, 0)])) is none
  expect first_refused(paying(order, [(1, 0), (0, 0)])) == 1
  expect first_refused(paying(order, [(1, 0), (800_000_000_000_000, 0), (1, 0)])) == 2
}
