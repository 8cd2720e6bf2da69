// The payouts team's old Go function, in payouts/refund.go, and how an order is put to it.
// Amounts go in as ten-thousandths of a currency's main unit, and come back as hundredths.
import glue
import ./orders { Order }
import ./ratio { Amount }

pub data OldOrder {
  goods: Int,
  shipping: Int,
  rate_trillionths: Int,
  commission_millionths: Int,
  // The share of the goods that has to be refunded before shipping is, or none if it never is.
  shipping_threshold_millionths: Int?,
}

pub type Hundredths = Int where 0 <= it

// What the old function books for one piece. `shipping` is the part of `to_buyer` that's shipping.
pub data Booking {
  to_buyer: Hundredths,
  from_seller: Hundredths,
  commission: Hundredths,
  shipping: Hundredths,
}

pub port OldRefund {
  // Refunds each split's pieces in turn, on a fresh order. Fails if an amount overflows.
  replay(order: OldOrder, splits: [List<Int>]) readonly -> List<List<Booking>>
    fails glue.LibraryError

  // Refunds the pieces in turn, on a fresh order, and stops short of any piece that overflows.
  book(order: OldOrder, pieces: [Int]) readonly -> List<Booking>
}

// What the old function books for the pieces that have been paid, as far as it can count.
pub fn old_bookings(order: Order) -> List<Booking> {
  claim were_booked(order, result)

  OldRefund.book(old_order(order), old_split(order, order.refund.pieces[..order.paid.size]))
}

// Whether the old function has been run on this order's paid pieces, and booked these.
pub spec fn were_booked(order: Order, bookings: [Booking]) -> Bool {
  any OldRefund.book(sold, split) returned booked {
    booked == bookings
      and is_same_order(sold, order)
      and is_same_split(split, order, order.refund.pieces[..order.paid.size])
  }
}

pub fn old_order(order: Order) -> OldOrder {
  claim is_same_order(result, order)

  terms = order.refund.sale.terms
  OldOrder {
    goods: buyer_ten_thousandths(order, terms.goods),
    shipping: buyer_ten_thousandths(order, terms.shipping),
    rate_trillionths: order.rate.units,
    commission_millionths: terms.commission,
    shipping_threshold_millionths: order.refund.condition.threshold(),
  }
}

pub fn old_split(order: Order, pieces: [Amount]) -> List<Int> {
  claim is_same_split(result, order, pieces)

  pieces.map(piece => buyer_ten_thousandths(order, piece))
}

// This fits an Int, since the order's amounts were read as ten-thousandths.
fn buyer_ten_thousandths(order: Order, amount: Amount) -> Int {
  Int(order.buyer_currency.ten_thousandths(amount))
}

pub spec fn is_same_order(sold: OldOrder, order: Order) -> Bool {
  terms = order.refund.sale.terms
  order.buyer_currency.is_worth(terms.goods, sold.goods)
    and order.buyer_currency.is_worth(terms.shipping, sold.shipping)
    and sold.rate_trillionths == order.rate.units
    and sold.commission_millionths == terms.commission
    and sold.shipping_threshold_millionths == order.refund.condition.threshold()
}

pub spec fn is_same_split(written: [Int], order: Order, pieces: [Amount]) -> Bool {
  written.size == pieces.size
    and every at, piece in pieces { order.buyer_currency.is_worth(piece, written[at]) }
}
