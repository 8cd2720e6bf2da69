// The payouts team's old Go function, in payouts/refund.go, which the audit puts on trial.
// Amounts go in as ten-thousandths of a currency's main unit, and come back as hundredths.
import glue

pub data OldOrder {
  goods: Int,
  shipping: Int,
  rate_trillionths: Int,
  commission_millionths: Int,
  // The share of the goods that has to be refunded before shipping is, or none if it never is.
  shipping_threshold_millionths: Int?,
}

pub type Hundredths = Int where 0 <= it

// What the old function books for one piece. `shipping` is the part of `to_buyer` that's shipping.
pub data Booking {
  to_buyer: Hundredths,
  from_seller: Hundredths,
  commission: Hundredths,
  shipping: Hundredths,
}

pub port OldRefund {
  // Refunds each split's pieces in turn, on a fresh order. Fails if an amount overflows.
  replay(order: OldOrder, splits: [List<Int>]) readonly -> List<List<Booking>>
    fails glue.LibraryError

  // Refunds the pieces in turn, on a fresh order, and stops short of any piece that overflows.
  book(order: OldOrder, pieces: [Int]) readonly -> List<Booking>
}
