// Proofs about the run after an order's rows have been recorded in `paid` and `corrections`.
import ./correction_limits { fits_buyer, fits_seller }
import ./orders { Order, Payment }
import ./reconcile { Row, rows }
import ./tally { given_so_far, taken_so_far }

// Once an order's rows are recorded, its next rows pay nothing, and show the same `overpaid`.
pub proof fn second_run_has_nothing_to_pay(first: Order, second: Order) {
  require records(second, first, rows(first))

  claim every row in rows(second) { row.to_buyer == 0 and row.from_seller == 0 }
  claim rows(second).sum(row => row.overpaid) == rows(first).sum(row => row.overpaid)

  recording_adds_the_rows(first, second, rows(first))
}

// Recording an order's rows never makes its corrections too large.
pub proof fn recorded_corrections_are_accepted(first: Order, second: Order) {
  require fits_buyer(first) and fits_seller(first) and records(second, first, rows(first))

  claim fits_buyer(second) and fits_seller(second)

  recording_adds_the_rows(first, second, rows(first))
}

// Recorded rows count just as they did when they were due, so no rounding changes.
proof fn recording_adds_the_rows(first: Order, second: Order, earlier: [Row]) {
  require records(second, first, earlier)

  claim given_so_far(second) == given_so_far(first) + earlier.sum(row => row.to_buyer)
  claim taken_so_far(second) == taken_so_far(first) + earlier.sum(row => row.from_seller)

  due_count = first.refund.pieces.size - first.paid.size
  paid_rows_add_up(first, earlier[..due_count], second.paid[first.paid.size..])
}

proof fn paid_rows_add_up(order: Order, due: [Row], paid: [Payment]) {
  require due.size == paid.size
  require every at, payment in paid { is_paid_as(order, due[at], payment) }

  claim order.buyer_currency.is_worth(
    due.sum(row => row.to_buyer),
    paid.sum(each => each.to_buyer.units),
  )
  claim order.seller_currency.is_worth(
    due.sum(row => row.from_seller),
    paid.sum(each => each.from_seller.units),
  )

  if due.size > 0 { paid_rows_add_up(order, due[1..], paid[1..]) }
}

spec fn is_paid_as(order: Order, row: Row, payment: Payment) -> Bool {
  order.buyer_currency.is_worth(row.to_buyer, payment.to_buyer.units)
    and order.seller_currency.is_worth(row.from_seller, payment.from_seller.units)
}

// Whether `second` is `first` with each piece's row added to `paid`, and any other to
// `corrections`.
spec fn records(second: Order, first: Order, first_rows: [Row]) -> Bool {
  due_count = first.refund.pieces.size - first.paid.size
  second.buyer_currency == first.buyer_currency
    and second.seller_currency == first.seller_currency
    and second.refund == first.refund
    and first.paid.is_prefix_of(second.paid)
    and first.corrections.is_prefix_of(second.corrections)
    and due_count <= first_rows.size
    and second.paid.size == first.paid.size + due_count
    and second.corrections.size == first.corrections.size + first_rows.size - due_count
    and every at, payment in second.paid[first.paid.size..] {
      is_paid_as(first, first_rows[at], payment)
    }
    and every at, booked in second.corrections[first.corrections.size..] {
      booked.to_buyer == first_rows[due_count + at].to_buyer
        and booked.from_seller == first_rows[due_count + at].from_seller
    }
}
