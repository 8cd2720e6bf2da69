// Compares what has been paid for an order's pieces with what they come to now.
import ./entitlement { Reversal }
import ./old_refund { Booking }
import ./orders { Order, Payment }
import ./outcome { old_bookings, were_booked }
import ./refund { Refund }

// The order's piece at this position was paid as something other than `due`.
pub data Mismatch { order: Order, at: Size, due: Reversal }

// Fails with the first Mismatch of the first order that has one.
pub fn check(orders: [Order]) {
  claim succeeds == every order in orders { all_agree(order, order.refund.reversals()) }
  claim if fails mismatch {
    any at, order in orders {
      mismatch.is_first_of(order, [])
        and every earlier in orders[..at] { all_agree(earlier, earlier.refund.reversals()) }
    }
  }

  for order in orders { check_order(order, []) }
}

// The same, but a payment can also be what the old function books for its piece.
pub fn check_allowing_old(orders: [Order]) {
  claim if succeeds {
    every order in orders { is_accepted(order) }
  }

  claim if fails mismatch {
    any at, order in orders {
      every earlier in orders[..at] { is_accepted(earlier) }
        and any old_bookings(given) returned bookings {
          given == order and were_booked(order, bookings) and mismatch.is_first_of(order, bookings)
        }
    }
  }

  for order in orders { check_order(order, old_bookings(order)) }
}

// Accepts a payment that's what its piece comes to, or the booking in its position if there is one.
fn check_order(order: Order, bookings: [Booking]) {
  claim never panics
  claim succeeds == all_explained(order, bookings)
  claim if fails mismatch { mismatch.is_first_of(order, bookings) }

  reversals = order.refund.reversals()
  for at, paid in order.paid {
    if is_as_due(order, paid, reversals[at]) { continue }
    if at < bookings.size and is_as_booked(paid, bookings[at]) { continue }
    fail Mismatch { order, at, due: reversals[at] }
  }
}

fn is_as_due(order: Order, paid: Payment, due: Reversal) -> Bool {
  paid.to_buyer.units == order.buyer.ten_thousandths(due.to_buyer())
    and paid.from_seller.units == order.seller.ten_thousandths(due.from_seller())
}

fn is_as_booked(paid: Payment, booking: Booking) -> Bool {
  paid.to_buyer.units == i128(booking.to_buyer) * 100
    and paid.from_seller.units == i128(booking.from_seller) * 100
}

// Whether each payment is just what the piece in the same position comes to.
pub spec fn all_agree(order: Order, pieces: [Reversal]) -> Bool {
  order.paid.size <= pieces.size
    and every at, payment in order.paid { agrees(order, payment, pieces[at]) }
}

spec fn agrees(order: Order, payment: Payment, piece: Reversal) -> Bool {
  from_seller = piece.seller_goods + piece.seller_shipping - piece.commission
  order.buyer.is_worth(piece.goods + piece.shipping - piece.return_fee, payment.to_buyer.units)
    and order.seller.is_worth(from_seller, payment.from_seller.units)
}

// Whether the old function has been run on this order, and one function or the other accounts for
// each payment.
pub spec fn is_accepted(order: Order) -> Bool {
  any old_bookings(given) returned bookings {
    given == order and were_booked(order, bookings) and all_explained(order, bookings)
  }
}

spec fn all_explained(order: Order, bookings: [Booking]) -> Bool {
  every at in 0..order.paid.size { is_explained(order, bookings, at) }
}

// Both amounts have to come from the same function. A booking is in hundredths.
spec fn is_explained(order: Order, bookings: [Booking], at: Int) -> Bool {
  pieces = order.refund.reversals()
  0 <= at < min(order.paid.size, pieces.size)
    and (agrees(order, order.paid[at], pieces[at])
      or (at < bookings.size
        and order.paid[at].to_buyer.units * 100 == bookings[at].to_buyer * 10_000
        and order.paid[at].from_seller.units * 100 == bookings[at].from_seller * 10_000))
}

// Whether this is the order's first payment that nothing explains, with what its piece comes to.
spec fn Mismatch.is_first_of(self, order: Order, bookings: [Booking]) -> Bool {
  pieces = order.refund.reversals()
  @order == order
    and @at < min(order.paid.size, pieces.size)
    and @due == pieces[@at]
    and not is_explained(order, bookings, @at)
    and every earlier in 0..@at { is_explained(order, bookings, earlier) }
}

// A piece that was paid at what it then came to stays accepted, even once a fee is added or raised.
pub proof fn right_payment_stays_accepted(
  order: Order,
  earlier: Refund,
  at: Size,
  bookings: [Booking],
) {
  require order.refund.grew_from(earlier) and at < min(order.paid.size, earlier.pieces.size)
  require agrees(order, order.paid[at], earlier.reversals()[at])

  claim is_explained(order, bookings, at)
}

pub fn Mismatch.message(self) -> Text {
  payment = @order.paid[@at]
  paid = amounts(@order, payment.to_buyer.units, payment.from_seller.units)
  due = amounts(
    @order,
    @order.buyer.ten_thousandths(@due.to_buyer()),
    @order.seller.ten_thousandths(@due.from_seller()),
  )

  "order {@order.id}: piece {@at + 1} was paid as {paid}, but comes to {due}"
}

// Takes ten-thousandths, so that a fraction of a smallest unit is shown in full.
fn amounts(order: Order, to_buyer: i128, from_seller: i128) -> Text {
  "{order.buyer.format_ten_thousandths(to_buyer)} {order.buyer}"
    + " and {order.seller.format_ten_thousandths(from_seller)} {order.seller}"
}
