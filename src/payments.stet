// Compares what has been paid for an order's pieces with what they come to now.
import ./currency { hundredths_to_ten_thousandths }
import ./entitlement { Reversal }
import ./old_refund { Booking, old_bookings, were_booked }
import ./orders { Order, Payment }
import ./refund { Refund, only_the_fee_changes }

// The order's piece at this position was paid as something other than `due`.
pub data Mismatch { order: Order, at: Size, due: Reversal }

// Which payments are accepted for a piece.
pub type Rule =
  | exact  // just what it comes to
  // what either function gives it before any return fee, with up to the whole fee off the buyer's
  | correctable(old_bookings: List<Booking>)

// Accepts only what each piece comes to. Fails with the first Mismatch of the first order that has
// one.
pub fn check_exact(orders: [Order]) {
  claim succeeds == every order in orders { all_explained(order, :exact) }
  claim if fails mismatch {
    any at, order in orders {
      mismatch.is_first_of(order, :exact)
        and every earlier in orders[..at] { all_explained(earlier, :exact) }
    }
  }

  for order in orders { check_under(order, :exact) }
}

// Accepts what a correction can put right: either function can have paid a piece, and any of the
// return fee can have come off it. Fails with the first Mismatch of the first order that has one.
pub fn check_correctable(orders: [Order]) {
  claim if succeeds {
    every order in orders { is_correctable(order) }
  }

  claim if fails mismatch {
    any at, order in orders {
      every earlier in orders[..at] { is_correctable(earlier) }
        and any old_bookings(given) returned bookings {
          given == order
            and were_booked(order, bookings)
            and mismatch.is_first_of(order, :correctable(bookings))
        }
    }
  }

  for order in orders { check_under(order, :correctable(old_bookings(order))) }
}

fn check_under(order: Order, rule: Rule) {
  claim never panics
  claim succeeds == all_explained(order, rule)
  claim if fails mismatch { mismatch.is_first_of(order, rule) }

  reversals = order.refund.reversals()
  for at, paid in order.paid {
    due = reversals[at]
    is_allowed = match rule {
      :exact => is_as_due(order, paid, due)
      :correctable(bookings) =>
        is_by_new(order, paid, due) or (at < bookings.size and is_by_old(order, paid, bookings[at]))
    }

    if not is_allowed { fail Mismatch { order, at, due } }
  }
}

fn is_as_due(order: Order, paid: Payment, due: Reversal) -> Bool {
  paid.to_buyer.units == order.buyer_currency.ten_thousandths(due.to_buyer())
    and paid.from_seller.units == order.seller_currency.ten_thousandths(due.from_seller())
}

fn is_by_new(order: Order, paid: Payment, due: Reversal) -> Bool {
  is_within_fee(order, paid, order.buyer_currency.ten_thousandths(due.goods + due.shipping))
    and paid.from_seller.units == order.seller_currency.ten_thousandths(due.from_seller())
}

fn is_by_old(order: Order, paid: Payment, booking: Booking) -> Bool {
  is_within_fee(order, paid, hundredths_to_ten_thousandths(booking.to_buyer))
    and paid.from_seller.units == hundredths_to_ten_thousandths(booking.from_seller)
}

// Whether the buyer got these ten-thousandths, less anything from zero to the return fee.
fn is_within_fee(order: Order, paid: Payment, before_fee: i128) -> Bool {
  fee = order.buyer_currency.ten_thousandths(order.refund.sale.terms.return_fee)
  paid.to_buyer.units <= before_fee <= paid.to_buyer.units + fee
}

// Whether the old function has been run on this order, and one function or the other accounts for
// each payment.
spec fn is_correctable(order: Order) -> Bool {
  any old_bookings(given) returned bookings {
    given == order and were_booked(order, bookings) and all_explained(order, :correctable(bookings))
  }
}

// Whether the rule accepts each of the order's payments.
pub spec fn all_explained(order: Order, rule: Rule) -> Bool {
  every at in 0..order.paid.size { is_explained(order, rule, at) }
}

spec fn is_explained(order: Order, rule: Rule, at: Int) -> Bool {
  pieces = order.refund.reversals()
  0 <= at < min(order.paid.size, pieces.size) and match rule {
    :exact => agrees(order, order.paid[at], pieces[at])
    // Both amounts have to come from the same function.
    :correctable(bookings) => agrees_but_for_fee(order, order.paid[at], pieces[at])
      or (at < bookings.size and is_booked_but_for_fee(order, order.paid[at], bookings[at]))
  }
}

spec fn agrees(order: Order, payment: Payment, piece: Reversal) -> Bool {
  to_buyer = piece.goods + piece.shipping - piece.return_fee
  from_seller = piece.seller_goods + piece.seller_shipping - piece.commission
  order.buyer_currency.is_worth(to_buyer, payment.to_buyer.units)
    and order.seller_currency.is_worth(from_seller, payment.from_seller.units)
}

spec fn agrees_but_for_fee(order: Order, payment: Payment, piece: Reversal) -> Bool {
  from_seller = piece.seller_goods + piece.seller_shipping - piece.commission
  is_less_some_fee(order, payment, (piece.goods + piece.shipping) * 10_000)
    and order.seller_currency.is_worth(from_seller, payment.from_seller.units)
}

// A booking is in hundredths.
spec fn is_booked_but_for_fee(order: Order, payment: Payment, booking: Booking) -> Bool {
  is_less_some_fee(order, payment, booking.to_buyer * 100 * order.buyer_currency.per_main_unit())
    and payment.from_seller.units * 100 == booking.from_seller * 10_000
}

// `before_fee` is in ten-thousandths of the buyer's smallest unit.
spec fn is_less_some_fee(order: Order, payment: Payment, before_fee: Int) -> Bool {
  taken = before_fee - payment.to_buyer.units * order.buyer_currency.per_main_unit()
  0 <= taken <= order.refund.sale.terms.return_fee * 10_000
}

// Whether this is the order's first payment that nothing explains, with what its piece comes to.
spec fn Mismatch.is_first_of(self, order: Order, rule: Rule) -> Bool {
  pieces = order.refund.reversals()
  @order == order
    and @at < min(order.paid.size, pieces.size)
    and @due == pieces[@at]
    and not is_explained(order, rule, @at)
    and every earlier in 0..@at { is_explained(order, rule, earlier) }
}

// A piece that was paid at what it then came to stays accepted, even once a fee is added or raised.
pub proof fn right_payment_stays_accepted(
  order: Order,
  earlier: Refund,
  at: Size,
  bookings: List<Booking>,
) {
  require order.refund.grew_from(earlier) and at < min(order.paid.size, earlier.pieces.size)
  require agrees(order, order.paid[at], earlier.reversals()[at])

  claim is_explained(order, :correctable(bookings), at)

  only_the_fee_changes(earlier, order.refund)
}

pub fn Mismatch.message(self) -> Text {
  payment = @order.paid[@at]
  paid = amounts(@order, payment.to_buyer.units, payment.from_seller.units)
  due = amounts(
    @order,
    @order.buyer_currency.ten_thousandths(@due.to_buyer()),
    @order.seller_currency.ten_thousandths(@due.from_seller()),
  )

  "order {@order.id}: piece {@at + 1} was paid as {paid}, but comes to {due}"
}

// Takes ten-thousandths, so that a fraction of a smallest unit is shown in full.
fn amounts(order: Order, to_buyer: i128, from_seller: i128) -> Text {
  "{order.buyer_currency.format_ten_thousandths(to_buyer)} {order.buyer_currency}"
    + " and {order.seller_currency.format_ten_thousandths(from_seller)} {order.seller_currency}"
}
