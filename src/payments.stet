// Compares what has been paid for an order's pieces with what they come to now.
import ./entitlement { Reversal }
import ./orders { Order, Payment }

// The order's piece at this position was paid as something other than `due`.
pub data Mismatch { order: Order, at: Size, due: Reversal }

// Fails with the first Mismatch of the first order that has one.
pub fn check(orders: [Order]) {
  claim succeeds == every order in orders { all_agree(order, order.refund.reversals()) }
  claim if fails mismatch {
    any at, order in orders {
      check_order(order) fails own
        and own == mismatch
        and every earlier in orders[..at] { all_agree(earlier, earlier.refund.reversals()) }
    }
  }

  for order in orders { check_order(order) }
}

fn check_order(order: Order) {
  spec pieces = order.refund.reversals()
  claim never panics
  claim succeeds == all_agree(order, pieces)

  // A refusal is for the first payment that differs, and has what that piece really comes to.
  claim if fails Mismatch { order: named, at, due } {
    named == order
      and at < order.paid.size
      and due == pieces[at]
      and not agrees(order, order.paid[at], due)
      and every earlier in 0..at { agrees(order, order.paid[earlier], pieces[earlier]) }
  }

  reversals = order.refund.reversals()
  for at, paid in order.paid {
    if not is_as_due(order, paid, reversals[at]) { fail Mismatch { order, at, due: reversals[at] } }
  }
}

fn is_as_due(order: Order, paid: Payment, due: Reversal) -> Bool {
  paid.to_buyer.units == order.buyer.ten_thousandths(due.to_buyer())
    and paid.from_seller.units == order.seller.ten_thousandths(due.from_seller())
}

// Whether each payment is just what the piece in the same position comes to.
pub spec fn all_agree(order: Order, pieces: [Reversal]) -> Bool {
  order.paid.size <= pieces.size
    and every at, payment in order.paid { agrees(order, payment, pieces[at]) }
}

spec fn agrees(order: Order, payment: Payment, piece: Reversal) -> Bool {
  from_seller = piece.seller_goods + piece.seller_shipping - piece.commission
  order.buyer.is_worth(piece.goods + piece.shipping, payment.to_buyer.units)
    and order.seller.is_worth(from_seller, payment.from_seller.units)
}

pub fn Mismatch.message(self) -> Text {
  payment = @order.paid[@at]
  paid = amounts(@order, payment.to_buyer.units, payment.from_seller.units)
  due = amounts(
    @order,
    @order.buyer.ten_thousandths(@due.to_buyer()),
    @order.seller.ten_thousandths(@due.from_seller()),
  )

  "order {@order.id}: piece {@at + 1} was paid as {paid}, but comes to {due}"
}

// Takes ten-thousandths, so that a fraction of a smallest unit is shown in full.
fn amounts(order: Order, to_buyer: i128, from_seller: i128) -> Text {
  "{order.buyer.format_ten_thousandths(to_buyer)} {order.buyer}"
    + " and {order.seller.format_ten_thousandths(from_seller)} {order.seller}"
}
