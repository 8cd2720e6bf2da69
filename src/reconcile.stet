// What's to be paid today for an order: its due pieces, and a correction for those already paid.
import ./entitlement { Reversal }
import ./orders { Order }
import ./tally { Tally, given_so_far, taken_so_far, wide_sum }

// The sheet has this in its column "entry".
pub type RowKind = piece(number: Int) | correction

// The amounts are in each currency's smallest unit. Booked corrections can add up to more than an
// Int holds.
pub data Row { kind: RowKind, to_buyer: i128, from_seller: i128, overpaid: i128 }

pub fn rows(order: Order) -> List<Row> {
  spec pieces = order.refund.reversals()
  spec due_count = pieces.size - order.paid.size
  spec to_buyer = result.sum(row => row.to_buyer)
  spec from_seller = result.sum(row => row.from_seller)
  spec overpaid = result.sum(row => row.overpaid)
  claim never panics

  // Each unpaid piece has a row, as in a statement. Only a correction that isn't zero can follow.
  claim due_count <= result.size <= due_count + 1
  claim every at, row in result {
    if at < due_count {
      row.is_for(pieces[order.paid.size + at], order.paid.size + at + 1)
    } else {
      row.kind is :correction and (row.to_buyer != 0 or row.from_seller != 0 or row.overpaid != 0)
    }
  }

  // The rows bring the seller to the total of one refund, and the buyer to that plus `overpaid`.
  claim taken_so_far(order) + from_seller == order.refund.at_once().from_seller()
  claim given_so_far(order) + to_buyer == order.refund.at_once().to_buyer() + overpaid

  // The buyer is never charged, and only stays overpaid if the rows give them nothing.
  claim to_buyer >= 0
  claim overpaid >= 0 and (overpaid == 0 or to_buyer == 0)

  reversals = order.refund.reversals()
  first_due = order.paid.size
  prove every piece in reversals {
    piece.seller_goods + piece.seller_shipping <= Int.max_value()
  }

  var due = List<Row>()
  for at in first_due..reversals.size { due.push(piece_row(reversals[at], at + 1)) }
  correction = correction_row(order, due)
  if correction.is_zero() { due } else { due + [correction] }
}

fn piece_row(piece: Reversal, number: Int) -> Row {
  Row {
    kind: :piece(number),
    to_buyer: piece.to_buyer(),
    from_seller: piece.from_seller(),
    overpaid: 0,
  }
}

fn correction_row(order: Order, due: [Row]) -> Row {
  proved require every row in due {
    0 <= row.to_buyer <= Int.max_value() and Int.min_value() <= row.from_seller <= Int.max_value()
  }

  spec to_buyer_today = due.sum(row => row.to_buyer) + result.to_buyer
  spec from_seller_today = due.sum(row => row.from_seller) + result.from_seller
  claim never panics
  claim result.kind is :correction
  claim taken_so_far(order) + from_seller_today == order.refund.at_once().from_seller()
  claim given_so_far(order) + to_buyer_today == order.refund.at_once().to_buyer() + result.overpaid
  claim to_buyer_today >= 0 and result.overpaid >= 0
  claim result.overpaid == 0 or to_buyer_today == 0

  // The paid pieces come to the whole refund, less those that are due.
  whole = order.refund.at_once()
  due_to_buyer = wide_sum(due.map(row => Int(row.to_buyer)))
  due_from_seller = wide_sum(due.map(row => Int(row.from_seller)))
  owed_to_buyer = whole.to_buyer() - due_to_buyer - Tally.to_buyer(order).total()
  from_seller = whole.from_seller() - due_from_seller - Tally.from_seller(order).total()

  // A buyer can't be charged, so no more is taken back than the due pieces give them.
  to_buyer = max(owed_to_buyer, -due_to_buyer)
  Row { kind: :correction, to_buyer, from_seller, overpaid: to_buyer - owed_to_buyer }
}

fn Row.is_zero(self) -> Bool { @to_buyer == 0 and @from_seller == 0 and @overpaid == 0 }

// Whether the order's rows give the buyer, and take from the seller, no more than its whole refund.
pub spec fn stays_within_refund(order: Order) -> Bool {
  whole = order.refund.at_once()
  rows(order).sum(row => row.to_buyer) <= whole.to_buyer()
    and rows(order).sum(row => row.from_seller) <= whole.from_seller()
}

spec fn Row.is_for(self, piece: Reversal, number: Int) -> Bool {
  @kind is :piece(shown)
    and shown == number
    and @to_buyer == piece.goods + piece.shipping - piece.return_fee
    and @from_seller + piece.commission == piece.seller_goods + piece.seller_shipping
    and @overpaid == 0
}
