// These pin down the old function, faults included.

// 30.00 of goods and 5.00 of shipping, at a rate of 0.9137, with 10% commission.
const order = OldOrder {
  goods: 300_000,
  shipping: 50_000,
  rate_trillionths: 913_700_000_000,
  commission_millionths: 100_000,
  shipping_threshold_millionths: none,
}

fn replay(sold: OldOrder, pieces: [Int]) -> List<Booking> {
  OldRefund.replay(sold, [copy pieces])[0]
}

fn debits(sold: OldOrder, pieces: [Int]) -> List<Int> {
  replay(sold, pieces).map(booking => booking.from_seller)
}

test "a single refund is converted, less its commission" {
  expect replay(order, [300_000])
    == [Booking { to_buyer: 3000, from_seller: 2467, commission: 274, shipping: 0 }]
}

test "each piece is rounded alone, so three thirds cost the seller more than the whole" {
  expect debits(order, [100_000, 100_000, 100_000]) == [823, 823, 823]
}

test "it books hundredths of a yen" {
  in_yen = OldOrder { ..order, rate_trillionths: 149_370_000_000_000 }
  expect debits(in_yen, [100_000]) == [134_433]
}

test "it drops a dinar's third place" {
  expect replay(order, [12_340, 12_350]).map(booking => booking.to_buyer) == [123, 124]
}

test "shipping goes back once, with the piece that reaches the threshold" {
  at_half = OldOrder { ..order, shipping_threshold_millionths: 500_000 }
  bookings = replay(at_half, [149_900, 100, 100])
  expect bookings.map(booking => booking.shipping) == [0, 500, 0]
  expect bookings[1] == Booking { to_buyer: 501, from_seller: 458, commission: 0, shipping: 500 }
}

test "each split in a batch starts from a fresh order" {
  at_half = OldOrder { ..order, shipping_threshold_millionths: 500_000 }
  splits: List<List<Int>> = [[300_000], [100_000, 200_000], [100], [300_000]]
  expect OldRefund.replay(at_half, splits) == splits.map(pieces => replay(at_half, pieces))
}

test "an overflow is an error" {
  huge = OldOrder { ..order, goods: Int.max_value(), rate_trillionths: each(150, 900) * 10.pow(12) }
  expect debits(huge, [Int.max_value()]) fails glue.LibraryError { .. }
}

test "booking stops short of a piece that overflows, and keeps the earlier ones" {
  huge = OldOrder { ..order, goods: Int.max_value(), rate_trillionths: 150 * 10.pow(12) }
  expect OldRefund.book(huge, [100, 200]) == replay(huge, [100, 200])
  expect OldRefund.book(huge, [100, 9 * 10.pow(18), 200]) == replay(huge, [100])
}
