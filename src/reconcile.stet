// What's to be paid today for an order: its due pieces, and a correction for those already paid.
import ./currency { Currency }
import ./entitlement { Reversal }
import ./orders { Order, Payment }
import ./refund { Refund, only_the_fee_changes }
import ./tally { Tally, given_so_far, taken_so_far, wide_sum }

// The sheet has this in its column "entry".
pub type RowKind = piece(number: Int) | correction

// The amounts are in each currency's smallest unit. Booked corrections can add up to more than an
// Int holds.
pub data Row { kind: RowKind, to_buyer: i128, from_seller: i128, overpaid: i128 }

pub fn rows(order: Order) -> List<Row> {
  spec pieces = order.refund.reversals()
  spec due_count = pieces.size - order.paid.size
  spec to_buyer = result.sum(row => row.to_buyer)
  spec from_seller = result.sum(row => row.from_seller)
  spec overpaid = result.sum(row => row.overpaid)
  claim never panics

  // Each unpaid piece has a row, as in a statement. Only a correction that isn't zero can follow.
  claim due_count <= result.size <= due_count + 1
  claim every at, row in result {
    if at < due_count {
      row.is_for(pieces[order.paid.size + at], order.paid.size + at + 1)
    } else {
      row.kind is :correction and (row.to_buyer != 0 or row.from_seller != 0 or row.overpaid != 0)
    }
  }

  // The rows bring the seller to the total of one refund, and the buyer to that plus `overpaid`.
  claim taken_so_far(order) + from_seller == order.refund.at_once().from_seller()
  claim given_so_far(order) + to_buyer == order.refund.at_once().to_buyer() + overpaid

  // The buyer is never charged, and only stays overpaid if the rows give them nothing.
  claim to_buyer >= 0
  claim overpaid >= 0 and (overpaid == 0 or to_buyer == 0)

  reversals = order.refund.reversals()
  first_due = order.paid.size
  prove every piece in reversals {
    piece.seller_goods + piece.seller_shipping <= Int.max_value()
  }

  var due = List<Row>()
  for at in first_due..reversals.size { due.push(piece_row(reversals[at], at + 1)) }
  correction = correction_row(order, due)
  if correction.is_zero() { due } else { due + [correction] }
}

fn piece_row(piece: Reversal, number: Int) -> Row {
  Row {
    kind: :piece(number),
    to_buyer: piece.to_buyer(),
    from_seller: piece.from_seller(),
    overpaid: 0,
  }
}

fn correction_row(order: Order, due: [Row]) -> Row {
  proved require every row in due {
    0 <= row.to_buyer <= Int.max_value() and Int.min_value() <= row.from_seller <= Int.max_value()
  }

  spec to_buyer_today = due.sum(row => row.to_buyer) + result.to_buyer
  spec from_seller_today = due.sum(row => row.from_seller) + result.from_seller
  claim never panics
  claim result.kind is :correction
  claim taken_so_far(order) + from_seller_today == order.refund.at_once().from_seller()
  claim given_so_far(order) + to_buyer_today == order.refund.at_once().to_buyer() + result.overpaid
  claim to_buyer_today >= 0 and result.overpaid >= 0
  claim result.overpaid == 0 or to_buyer_today == 0

  // The paid pieces come to the whole refund, less those that are due.
  whole = order.refund.at_once()
  due_to_buyer = wide_sum(due.map(row => Int(row.to_buyer)))
  due_from_seller = wide_sum(due.map(row => Int(row.from_seller)))
  owed_to_buyer = whole.to_buyer() - due_to_buyer - Tally.to_buyer(order).total()
  from_seller = whole.from_seller() - due_from_seller - Tally.from_seller(order).total()

  // A buyer can't be charged, so no more is taken back than the due pieces give them.
  to_buyer = max(owed_to_buyer, -due_to_buyer)
  Row { kind: :correction, to_buyer, from_seller, overpaid: to_buyer - owed_to_buyer }
}

// One side of an order's corrections adds up to `total`, in this currency's smallest unit.
pub data TooLarge { id: Text, currency: Currency, total: i128 }

// Fails for the first order whose corrections can't be right, buyer's side first.
pub fn check_corrections(orders: [Order]) {
  claim succeeds == every order in orders { fits_buyer(order) and fits_seller(order) }
  claim if succeeds {
    every order in orders { stays_within_refund(order) }
  }

  claim if fails refused {
    any at, order in orders {
      refused.is_first_of(order)
        and every earlier in orders[..at] { fits_buyer(earlier) and fits_seller(earlier) }
    }
  }

  for order in orders { check_order(order) }
}

fn check_order(order: Order) {
  claim never panics
  claim succeeds == (fits_buyer(order) and fits_seller(order))
  claim if succeeds { stays_within_refund(order) }
  claim if fails refused { refused.is_first_of(order) }

  sale = order.refund.sale
  given = Tally.to_buyer(order)
  if not (-given.paid <= given.corrected <= sale.terms.goods + sale.terms.shipping) {
    fail TooLarge { id: order.id, currency: order.buyer_currency, total: given.corrected }
  }

  taken = Tally.from_seller(order)
  if not (-taken.paid <= taken.corrected <= sale.seller_goods + sale.seller_shipping) {
    fail TooLarge { id: order.id, currency: order.seller_currency, total: taken.corrected }
  }
}

pub fn TooLarge.message(self) -> Text {
  "order {@id}: corrections of {@currency.format(@total)} {@currency} are too large"
}

fn Row.is_zero(self) -> Bool { @to_buyer == 0 and @from_seller == 0 and @overpaid == 0 }

// Whether the order's rows give the buyer, and take from the seller, no more than its whole refund.
pub spec fn stays_within_refund(order: Order) -> Bool {
  whole = order.refund.at_once()
  rows(order).sum(row => row.to_buyer) <= whole.to_buyer()
    and rows(order).sum(row => row.from_seller) <= whole.from_seller()
}

// Whether the buyer's corrections take back no more than was paid, and add no more than the sale.
spec fn fits_buyer(order: Order) -> Bool {
  terms = order.refund.sale.terms
  given_so_far(order) >= 0
    and order.corrections.sum(booked => booked.to_buyer) <= terms.goods + terms.shipping
}

spec fn fits_seller(order: Order) -> Bool {
  sale = order.refund.sale
  taken_so_far(order) >= 0
    and order.corrections.sum(booked => booked.from_seller)
      <= sale.seller_goods + sale.seller_shipping
}

// Whether this is the first of the order's sides that doesn't fit.
spec fn TooLarge.is_first_of(self, order: Order) -> Bool {
  @id == order.id
    and if fits_buyer(order) {
      not fits_seller(order)
        and @currency == order.seller_currency
        and @total == order.corrections.sum(booked => booked.from_seller)
    } else {
      @currency == order.buyer_currency
        and @total == order.corrections.sum(booked => booked.to_buyer)
    }
}

spec fn Row.is_for(self, piece: Reversal, number: Int) -> Bool {
  @kind is :piece(shown)
    and shown == number
    and @to_buyer == piece.goods + piece.shipping - piece.return_fee
    and @from_seller + piece.commission == piece.seller_goods + piece.seller_shipping
    and @overpaid == 0
}

// Once an order's rows are recorded, its next rows pay nothing, and show the same `overpaid`.
pub proof fn second_run_has_nothing_to_pay(first: Order, second: Order) {
  require records(second, first, rows(first))

  claim every row in rows(second) { row.to_buyer == 0 and row.from_seller == 0 }
  claim rows(second).sum(row => row.overpaid) == rows(first).sum(row => row.overpaid)

  recording_adds_the_rows(first, second, rows(first))
}

// Recording an order's rows never makes its corrections too large.
pub proof fn recorded_corrections_are_accepted(first: Order, second: Order) {
  require fits_buyer(first) and fits_seller(first) and records(second, first, rows(first))

  claim fits_buyer(second) and fits_seller(second)

  recording_adds_the_rows(first, second, rows(first))
}

// Nor does adding pieces, or adding or raising a return fee.
pub proof fn corrections_stay_accepted(order: Order, grown: Refund) {
  require fits_buyer(order) and fits_seller(order) and grown.grew_from(order.refund)

  spec later = Order { ..order, refund: grown }
  claim fits_buyer(later) and fits_seller(later)

  only_the_fee_changes(order.refund, grown)
}

// Recorded rows count just as they did when they were due, so no rounding changes.
proof fn recording_adds_the_rows(first: Order, second: Order, earlier: [Row]) {
  require records(second, first, earlier)

  claim given_so_far(second) == given_so_far(first) + earlier.sum(row => row.to_buyer)
  claim taken_so_far(second) == taken_so_far(first) + earlier.sum(row => row.from_seller)

  due_count = first.refund.pieces.size - first.paid.size
  sums_have_same_worth(first, earlier[..due_count], second.paid[first.paid.size..])
}

proof fn sums_have_same_worth(order: Order, due: [Row], paid: [Payment]) {
  require due.size == paid.size
  require every at, payment in paid { is_paid_as(order, due[at], payment) }

  claim order.buyer_currency.is_worth(
    due.sum(row => row.to_buyer),
    paid.sum(each => each.to_buyer.units),
  )
  claim order.seller_currency.is_worth(
    due.sum(row => row.from_seller),
    paid.sum(each => each.from_seller.units),
  )

  if due.size > 0 { sums_have_same_worth(order, due[1..], paid[1..]) }
}

spec fn is_paid_as(order: Order, row: Row, payment: Payment) -> Bool {
  order.buyer_currency.is_worth(row.to_buyer, payment.to_buyer.units)
    and order.seller_currency.is_worth(row.from_seller, payment.from_seller.units)
}

// Whether `second` is `first` with each piece's row added to `paid`, and any other to
// `corrections`.
spec fn records(second: Order, first: Order, first_rows: [Row]) -> Bool {
  due_count = first.refund.pieces.size - first.paid.size
  second.buyer_currency == first.buyer_currency
    and second.seller_currency == first.seller_currency
    and second.refund == first.refund
    and first.paid.is_prefix_of(second.paid)
    and first.corrections.is_prefix_of(second.corrections)
    and due_count <= first_rows.size
    and second.paid.size == first.paid.size + due_count
    and second.corrections.size == first.corrections.size + first_rows.size - due_count
    and every at, payment in second.paid[first.paid.size..] {
      is_paid_as(first, first_rows[at], payment)
    }
    and every at, booked in second.corrections[first.corrections.size..] {
      booked.to_buyer == first_rows[due_count + at].to_buyer
        and booked.from_seller == first_rows[due_count + at].from_seller
    }
}
