// Compares what has been paid for an order's pieces with what they come to now.
import ./entitlement { Reversal }
import ./orders { Order, Payment }

// The order's piece at this position was paid as something other than `due`.
pub data Mismatch { order: Order, at: Size, due: Payment }

// Fails with the first Mismatch of the first order that has one.
pub fn check(orders: [Order]) {
  claim succeeds == every order in orders { all_agree(order.paid, order.refund.reversals()) }
  claim if fails mismatch {
    any at, order in orders {
      check_order(order) fails own
        and own == mismatch
        and every earlier in orders[..at] { all_agree(earlier.paid, earlier.refund.reversals()) }
    }
  }

  for order in orders { check_order(order) }
}

fn check_order(order: Order) {
  spec pieces = order.refund.reversals()
  claim never panics
  claim succeeds == all_agree(order.paid, pieces)

  // A refusal is for the first payment that differs, and has what that piece really comes to.
  claim if fails Mismatch { order: named, at, due } {
    named == order
      and at < order.paid.size
      and all_agree(order.paid[..at], pieces)
      and agrees(due, pieces[at])
      and due != order.paid[at]
  }

  reversals = order.refund.reversals()
  for at, paid in order.paid {
    due = Payment { to_buyer: reversals[at].to_buyer(), from_seller: reversals[at].from_seller() }
    if paid != due { fail Mismatch { order, at, due } }
  }
}

// Whether each payment is just what the piece in the same position comes to.
pub spec fn all_agree(paid: [Payment], pieces: [Reversal]) -> Bool {
  paid.size <= pieces.size and every at, payment in paid { agrees(payment, pieces[at]) }
}

spec fn agrees(payment: Payment, piece: Reversal) -> Bool {
  payment.to_buyer == piece.goods + piece.shipping
    and payment.from_seller + piece.commission == piece.seller_goods + piece.seller_shipping
}

pub fn Mismatch.message(self) -> Text {
  (paid, due) = (amounts(@order, @order.paid[@at]), amounts(@order, @due))
  "order {@order.id}: piece {@at + 1} was paid as {paid}, but comes to {due}"
}

fn amounts(order: Order, payment: Payment) -> Text {
  to_buyer = "{order.buyer.format(payment.to_buyer)} {order.buyer}"
  "{to_buyer} and {order.seller.format(payment.from_seller)} {order.seller}"
}
