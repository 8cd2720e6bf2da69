// Runs the old function on sequences of pieces, and measures each against the entitlement.
import ./old_refund { Booking, OldRefund }
import ./orders { Order }
import ./ratio { Amount }

// The amounts are in ten-thousandths of a currency's main unit.
pub data Outcome {
  seller_stray: i128,       // what the seller gains, or if it's negative, loses
  buyer_stray: i128,        // the same for the buyer, in the buyer's currency
  excess_commission: i128,  // what's returned beyond all that was charged, or 0
  shipping: Shipping,
}

// Shipping is early if it's refunded before the condition is met, and missed if the condition is
// met and none is refunded. An early one holds what the old function paid for it, which isn't the
// order's shipping if that has a third place.
pub type Shipping = right | early(i128) | missed

pub fn Outcome.is_clean(self) -> Bool {
  self == Outcome { seller_stray: 0, buyer_stray: 0, excess_commission: 0, shipping: :right }
}

pub fn Outcome.of(order: Order, pieces: [Amount]) -> Outcome {
  Outcome.of_each(order, [copy pieces])[0]
}

// Makes one call to Go. Fails with a glue.LibraryError if the order is too large for it.
pub fn Outcome.of_each(order: Order, splits: [List<Amount>]) -> List<Outcome> {
  written = splits.map(pieces => pieces.map(piece => as_written(order, piece)))
  bookings = OldRefund.replay(old_order(order), written)
  List.filled_by(splits.size, at => judge(order, splits[at], bookings[at]))
}

fn judge(order: Order, pieces: [Amount], bookings: [Booking]) -> Outcome {
  require pieces.sum() == order.refund.total and bookings.size == pieces.size

  // The new function's pieces add up to this however they're split, so it needn't be run on them.
  owed = order.refund.at_once()
  charged = order.seller.ten_thousandths(order.refund.sale.commission)
  Outcome {
    seller_stray: order.seller.ten_thousandths(owed.from_seller())
      - booked(bookings, booking => booking.from_seller),
    buyer_stray: booked(bookings, booking => booking.to_buyer)
      - order.buyer.ten_thousandths(owed.to_buyer()),
    excess_commission: max(booked(bookings, booking => booking.commission) - charged, 0),
    shipping: judge_shipping(order, pieces, bookings),
  }
}

fn old_order(order: Order) -> old_refund.Order {
  terms = order.refund.sale.terms
  old_refund.Order {
    goods: as_written(order, terms.goods),
    shipping: as_written(order, terms.shipping),
    rate_trillionths: order.rate.units,
    commission_millionths: terms.commission,
    shipping_threshold_millionths: order.refund.condition.threshold(),
  }
}

// This fits an Int, since the order's amounts were read as ten-thousandths.
fn as_written(order: Order, amount: Amount) -> Int { Int(order.buyer.ten_thousandths(amount)) }

// Adds up one column of the old function's cents, as ten-thousandths.
fn booked(bookings: [Booking], cents: fn(Booking) -> Int) -> i128 {
  bookings.sum(booking => i128(cents(booking))) * 100
}

fn judge_shipping(order: Order, pieces: [Amount], bookings: [Booking]) -> Shipping {
  refund = order.refund
  terms = refund.sale.terms
  if bookings.find_where(booking => booking.shipping > 0) is some(at) {
    return if refund.condition.is_met(pieces[..at + 1].sum(), terms.goods) {
      :right
    } else {
      :early(i128(bookings[at].shipping) * 100)
    }
  }

  if terms.shipping > 0 and refund.condition.is_met(refund.total, terms.goods) {
    :missed
  } else {
    :right
  }
}
