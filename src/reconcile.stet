// What's to be paid today for an order: its due pieces, and a correction for those already paid.
import ./currency { Currency }
import ./entitlement { Reversal }
import ./orders { Order }
import ./ratio { is_nearest }

pub type Entry = piece(number: Int) | correction

// The amounts are in each currency's smallest unit. Booked corrections can add up to more than an
// Int holds.
pub data Row { entry: Entry, to_buyer: i128, from_seller: i128, overpaid: i128 }

pub fn rows(order: Order) -> List<Row> {
  spec pieces = order.refund.reversals()
  spec due_count = pieces.size - order.paid.size
  spec to_buyer = result.sum(row => row.to_buyer)
  spec from_seller = result.sum(row => row.from_seller)
  spec overpaid = result.sum(row => row.overpaid)
  claim never panics

  // Each unpaid piece has a row, as in a statement. Only a correction that isn't zero can follow.
  claim due_count <= result.size <= due_count + 1
  claim every at, row in result {
    if at < due_count {
      row.is_for(pieces[order.paid.size + at], order.paid.size + at + 1)
    } else {
      row.entry is :correction and (row.to_buyer != 0 or row.from_seller != 0 or row.overpaid != 0)
    }
  }

  // The rows bring the seller to the total of one refund, and the buyer to that plus `overpaid`.
  claim brings_seller_to(order, from_seller, order.refund.at_once().from_seller())
  claim brings_buyer_to(order, to_buyer, order.refund.at_once().to_buyer() + overpaid)

  // The buyer is never charged, and only stays overpaid if the rows give them nothing.
  claim to_buyer >= 0
  claim overpaid >= 0 and (overpaid == 0 or to_buyer == 0)

  reversals = order.refund.reversals()
  first_due = order.paid.size
  due = reversals[first_due..]
  var all_rows = List.filled_by(due.size, at => piece_row(due[at], first_due + at + 1))
  correction = correction_row(order, reversals[..first_due], due)
  if not correction.is_zero() { all_rows.push(correction) }
  all_rows
}

fn piece_row(piece: Reversal, number: Int) -> Row {
  Row {
    entry: :piece(number),
    to_buyer: piece.to_buyer(),
    from_seller: piece.from_seller(),
    overpaid: 0,
  }
}

fn correction_row(order: Order, paid_pieces: [Reversal], due: [Reversal]) -> Row {
  owed_to_buyer = paid_pieces.sum(piece => i128(piece.to_buyer()))
    - order.buyer.nearest(order.paid.sum(payment => i128(payment.to_buyer.units)))
    - order.corrections.sum(booked => i128(booked.to_buyer))
  from_seller = paid_pieces.sum(piece => i128(piece.from_seller()))
    - order.seller.nearest(order.paid.sum(payment => i128(payment.from_seller.units)))
    - order.corrections.sum(booked => i128(booked.from_seller))

  // A buyer can't be charged, so no more is taken back than the due pieces give them.
  to_buyer = max(owed_to_buyer, -due.sum(piece => i128(piece.to_buyer())))
  Row { entry: :correction, to_buyer, from_seller, overpaid: to_buyer - owed_to_buyer }
}

fn Row.is_zero(self) -> Bool { @to_buyer == 0 and @from_seller == 0 and @overpaid == 0 }

spec fn Row.is_for(self, piece: Reversal, number: Int) -> Bool {
  @entry is :piece(shown)
    and shown == number
    and @to_buyer == piece.goods + piece.shipping
    and @from_seller + piece.commission == piece.seller_goods + piece.seller_shipping
    and @overpaid == 0
}

// Whether the order's payments and corrections, and `today`, come to `total` for the buyer.
spec fn brings_buyer_to(order: Order, today: Int, total: Int) -> Bool {
  rest = total - today - order.corrections.sum(booked => booked.to_buyer)
  rounds_to(order.buyer, order.paid.sum(payment => payment.to_buyer.units), rest)
}

spec fn brings_seller_to(order: Order, today: Int, total: Int) -> Bool {
  rest = total - today - order.corrections.sum(booked => booked.from_seller)
  rounds_to(order.seller, order.paid.sum(payment => payment.from_seller.units), rest)
}

// This is equality, unless the old function has left a fraction of a smallest unit.
spec fn rounds_to(currency: Currency, ten_thousandths: Int, amount: Int) -> Bool {
  is_nearest(amount, ten_thousandths * currency.per_main_unit(), 10_000)
}

// Once an order's rows are recorded, its next rows pay nothing, and show the same `overpaid`.
pub proof fn second_run_has_nothing_to_pay(first: Order, second: Order) {
  require records(second, first, rows(first))

  claim every row in rows(second) { row.to_buyer == 0 and row.from_seller == 0 }
  claim rows(second).sum(row => row.overpaid) == rows(first).sum(row => row.overpaid)
}

// Whether `second` is `first` with each piece's row added to `paid`, and any other to
// `corrections`.
spec fn records(second: Order, first: Order, first_rows: [Row]) -> Bool {
  due_count = first.refund.pieces.size - first.paid.size
  second.buyer == first.buyer
    and second.seller == first.seller
    and second.refund == first.refund
    and first.paid.is_prefix_of(second.paid)
    and first.corrections.is_prefix_of(second.corrections)
    and due_count <= first_rows.size
    and second.paid.size == first.paid.size + due_count
    and second.corrections.size == first.corrections.size + first_rows.size - due_count
    and every at, payment in second.paid[first.paid.size..] {
      first.buyer.is_worth(first_rows[at].to_buyer, payment.to_buyer.units)
        and first.seller.is_worth(first_rows[at].from_seller, payment.from_seller.units)
    }
    and every at, booked in second.corrections[first.corrections.size..] {
      booked.to_buyer == first_rows[due_count + at].to_buyer
        and booked.from_seller == first_rows[due_count + at].from_seller
    }
}
