// Refuses corrections that are too large to be right, so that a slip in one isn't paid.
import ./currency { Currency }
import ./orders { Order }
import ./reconcile { stays_within_refund }
import ./refund { Refund, only_the_fee_changes }
import ./tally { Tally, given_so_far, taken_so_far }

// One side of an order's corrections adds up to `total`, in this currency's smallest unit.
pub data TooLarge { id: Text, currency: Currency, total: i128 }

// Fails for the first order whose corrections can't be right, buyer's side first.
pub fn check(orders: [Order]) {
  claim succeeds == every order in orders { fits_buyer(order) and fits_seller(order) }
  claim if succeeds {
    every order in orders { stays_within_refund(order) }
  }

  claim if fails refused {
    any at, order in orders {
      refused.is_first_of(order)
        and every earlier in orders[..at] { fits_buyer(earlier) and fits_seller(earlier) }
    }
  }

  for order in orders { check_both_sides(order) }
}

fn check_both_sides(order: Order) {
  claim never panics
  claim succeeds == (fits_buyer(order) and fits_seller(order))
  claim if succeeds { stays_within_refund(order) }
  claim if fails refused { refused.is_first_of(order) }

  sale = order.refund.sale
  given = Tally.to_buyer(order)
  if not (-given.paid <= given.corrected <= sale.terms.goods + sale.terms.shipping) {
    fail TooLarge { id: order.id, currency: order.buyer_currency, total: given.corrected }
  }

  taken = Tally.from_seller(order)
  if not (-taken.paid <= taken.corrected <= sale.seller_goods + sale.seller_shipping) {
    fail TooLarge { id: order.id, currency: order.seller_currency, total: taken.corrected }
  }
}

pub fn TooLarge.message(self) -> Text {
  "order {@id}: corrections of {@currency.format(@total)} {@currency} are too large"
}

// Whether the buyer's corrections take back no more than was paid, and add no more than the sale.
pub spec fn fits_buyer(order: Order) -> Bool {
  terms = order.refund.sale.terms
  given_so_far(order) >= 0
    and order.corrections.sum(booked => booked.to_buyer) <= terms.goods + terms.shipping
}

pub spec fn fits_seller(order: Order) -> Bool {
  sale = order.refund.sale
  taken_so_far(order) >= 0
    and order.corrections.sum(booked => booked.from_seller)
      <= sale.seller_goods + sale.seller_shipping
}

// Whether this is the first of the order's sides that doesn't fit.
spec fn TooLarge.is_first_of(self, order: Order) -> Bool {
  @id == order.id
    and if fits_buyer(order) {
      not fits_seller(order)
        and @currency == order.seller_currency
        and @total == order.corrections.sum(booked => booked.from_seller)
    } else {
      @currency == order.buyer_currency
        and @total == order.corrections.sum(booked => booked.to_buyer)
    }
}

// Adding pieces, or adding or raising a return fee, never makes an order's corrections too large.
pub proof fn corrections_stay_accepted(order: Order, grown: Refund) {
  require fits_buyer(order) and fits_seller(order) and grown.grew_from(order.refund)

  spec later = Order { ..order, refund: grown }
  claim fits_buyer(later) and fits_seller(later)

  only_the_fee_changes(order.refund, grown)
}
