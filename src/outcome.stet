// Runs the old function on sequences of pieces, and measures each against the entitlement.
import ./currency { hundredths_to_ten_thousandths }
import ./old_refund { Booking, OldRefund, is_same_order, is_same_split, old_order, old_split }
import ./orders { Order }
import ./policy { allows_shipping }
import ./ratio { Amount }

// The amounts are in ten-thousandths of a currency's main unit.
pub data Outcome {
  seller_stray: i128,            // what the seller gains, or if it's negative, loses
  buyer_stray: i128,             // the same for the buyer, in the buyer's currency
  excess_commission: Misplaced,  // what's returned beyond all that was charged, or 0
  shipping: Shipping,
}

// Shipping is early if it's refunded before the condition is met, and missed if the condition is
// met and none is refunded. What the old function paid isn't what was owed if that has a third
// place.
pub type Shipping = right | early(paid: Misplaced) | missed(owed: Misplaced)

// Money that went to the wrong party.
pub type Misplaced = i128 where 0 <= it

pub fn Outcome.is_clean(self) -> Bool {
  self == Outcome { seller_stray: 0, buyer_stray: 0, excess_commission: 0, shipping: :right }
}

// Whether the old function has been run on this order and these pieces, and left this behind.
pub spec fn Outcome.was_seen(self, order: Order, pieces: [Amount]) -> Bool {
  any OldRefund.replay(sold, splits) returned bookings {
    is_same_order(sold, order) and any at, split in splits {
      is_same_split(split, order, pieces)
        and at < bookings.size
        and @is_left_by(order, pieces, bookings[at])
    }
  }
}

// Whether this is what the bookings leave behind. Each stray amount, taken with what was booked,
// comes to what's owed.
spec fn Outcome.is_left_by(self, order: Order, pieces: [Amount], bookings: [Booking]) -> Bool {
  owed = order.refund.at_once()
  taken = 100 * bookings.sum(booking => booking.from_seller)
  paid = 100 * bookings.sum(booking => booking.to_buyer)
  returned = 100 * bookings.sum(booking => booking.commission)
  charged = order.seller_currency.ten_thousandths(order.refund.sale.commission)
  bookings.size == pieces.size
    and order.seller_currency.is_worth(
      owed.seller_goods + owed.seller_shipping - owed.commission,
      taken + @seller_stray,
    )
    and order.buyer_currency.is_worth(
      owed.goods + owed.shipping - owed.return_fee,
      paid - @buyer_stray,
    )
    and (if returned > charged {
      charged + @excess_commission == returned
    } else {
      @excess_commission == 0
    })
    and @shipping.is_left_by(order, pieces, bookings)
}

spec fn Shipping.is_left_by(self, order: Order, pieces: [Amount], bookings: [Booking]) -> Bool {
  (condition, terms) = (order.refund.condition, order.refund.sale.terms)
  is_missed = terms.shipping > 0
    and allows_shipping(condition, pieces.sum(), terms.goods)
    and every booking in bookings { booking.shipping == 0 }
  match self {
    :early(paid) => any at, booking in bookings {
      paid > 0 and paid == 100 * booking.shipping and is_too_soon(order, pieces, at)
    }
    :missed(owed) => is_missed and order.buyer_currency.is_worth(terms.shipping, owed)
    :right => not is_missed and every at, booking in bookings {
      booking.shipping == 0 or not is_too_soon(order, pieces, at)
    }
  }
}

// Whether the pieces up to and including the one at `at` fall short of the shipping condition.
spec fn is_too_soon(order: Order, pieces: [Amount], at: Int) -> Bool {
  refunded = pieces.first_items(max(at + 1, 0)).sum()
  not allows_shipping(order.refund.condition, refunded, order.refund.sale.terms.goods)
}

pub fn Outcome.of(order: Order, pieces: [Amount]) -> Outcome {
  proved require pieces.sum() == order.refund.total
  claim if succeeds { result.was_seen(order, pieces) }

  Outcome.of_each(order, [copy pieces])[0]
}

// Makes one call to Go. Fails with a glue.LibraryError if the order is too large for it.
pub fn Outcome.of_each(order: Order, splits: [List<Amount>]) -> List<Outcome> {
  proved require every pieces in splits { pieces.sum() == order.refund.total }
  claim if succeeds {
    result.size == splits.size
      and every at, outcome in result { outcome.was_seen(order, splits[at]) }
  }

  bookings = OldRefund.replay(old_order(order), splits.map(pieces => old_split(order, pieces)))
  List.filled_by(splits.size, at => judge(order, splits[at], bookings[at]))
}

fn judge(order: Order, pieces: [Amount], bookings: [Booking]) -> Outcome {
  require pieces.sum() == order.refund.total and bookings.size == pieces.size
  claim result.is_left_by(order, pieces, bookings)

  // The new function's pieces add up to this however they're split, so it needn't be run on them.
  owed = order.refund.at_once()
  charged = order.seller_currency.ten_thousandths(order.refund.sale.commission)
  taken = ten_thousandths_booked(bookings, booking => booking.from_seller)
  given = ten_thousandths_booked(bookings, booking => booking.to_buyer)
  returned = ten_thousandths_booked(bookings, booking => booking.commission)
  Outcome {
    seller_stray: order.seller_currency.ten_thousandths(owed.from_seller()) - taken,
    buyer_stray: given - order.buyer_currency.ten_thousandths(owed.to_buyer()),
    excess_commission: max(returned - charged, 0),
    shipping: judge_shipping(order, pieces, bookings),
  }
}

// Adds up one of the bookings' amounts.
fn ten_thousandths_booked(bookings: [Booking], hundredths: fn(Booking) -> Int) -> i128 {
  hundredths_to_ten_thousandths(bookings.sum(booking => i128(hundredths(booking))))
}

fn judge_shipping(order: Order, pieces: [Amount], bookings: [Booking]) -> Shipping {
  refund = order.refund
  terms = refund.sale.terms
  if bookings.find_where(booking => booking.shipping > 0) is some(at) {
    return if refund.condition.is_met(pieces[..at + 1].sum(), terms.goods) {
      :right
    } else {
      :early(hundredths_to_ten_thousandths(bookings[at].shipping))
    }
  }

  if terms.shipping > 0 and refund.condition.is_met(refund.total, terms.goods) {
    :missed(order.buyer_currency.ten_thousandths(terms.shipping))
  } else {
    :right
  }
}
