import ./orders { Correction }
import ./samples { dinar_order, euro_order, paying, yen_order }

fn piece(number: Int, to_buyer: i128, from_seller: i128) -> Row {
  Row { kind: :piece(number), to_buyer, from_seller, overpaid: 0 }
}

fn correction(to_buyer: i128, from_seller: i128, overpaid: i128 = 0) -> Row {
  Row { kind: :correction, to_buyer, from_seller, overpaid }
}

fn correcting(order: Order, amounts: [(Int, Int)]) -> Order {
  corrections = amounts.map(((to_buyer, from_seller)) => Correction { to_buyer, from_seller })
  Order { ..order, corrections }
}

test "unpaid pieces are due, and right payments need no correction" {
  expect rows(paying(euro_order(), [(10, 8.23)])) == [piece(2, 1000, 821), piece(3, 1500, 1280)]
  expect rows(paying(euro_order(), [(10, 8.23), (10, 8.21), (15, 12.80)])) == []
}

test "a correction makes up for the old function, on each side" {
  expect rows(paying(dinar_order(), [(4.11, 12.32), (4.11, 12.32)]))
    == [piece(3, 5617, 1722), correction(8, 2)]
}

test "the total that was paid is rounded once, with halves going up" {
  // The pieces come to 2614 and 1306.
  expect rows(paying(yen_order(), [(20, 2613.25), (9.99, 1306.25)])) == []
  expect rows(paying(yen_order(), [(20, 2613.25), (9.99, 1306.24)])) == [correction(0, 1)]
  expect rows(paying(yen_order(), [(20, 2614.25), (9.99, 1306.25)])) == [correction(0, -1)]
}

test "a correction takes from the buyer no more than the due pieces give them" {
  order = paying(euro_order(), [(10, 8.23), (10, 8.21)])
  expect rows(correcting(order, [(1500, 0)]))[1] == correction(-1500, 0)
  expect rows(correcting(order, [(1501, 9999)]))[1] == correction(-1500, -9999, 1)
}

test "corrections can add up to more than an Int holds" {
  order = paying(euro_order(), [(10, 8.23), (10, 8.21), (15, 12.80)])
  (least, most) = (Int.min_value(), Int.max_value())
  expect rows(correcting(order, [(most, least), (most, least)]))
    == [correction(0, i128(least) * -2, i128(most) * 2)]
}
