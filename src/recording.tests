import ./currency { FourPlaces, hundredths_to_ten_thousandths }
import ./old_refund { old_bookings }
import ./orders { Correction }
import ./payments
import ./policy { ShippingCondition }
import ./ratio { Amount, Millionths }
import ./sale { Terms }
import ./samples { currency_of, refund_of }

fn written(ten_thousandths: i128) -> FourPlaces { FourPlaces.units(Int(ten_thousandths)) }

// What the team does once it has paid these rows.
fn Order.record(edit self, paid_rows: [Row]) {
  for row in paid_rows {
    (to_buyer, from_seller) = (Int(row.to_buyer), Int(row.from_seller))
    match row.kind {
      :piece(_) => @paid = @paid + [
        Payment {
          to_buyer: written(@buyer_currency.ten_thousandths(to_buyer)),
          from_seller: written(@seller_currency.ten_thousandths(from_seller)),
        },
      ]
      :correction => @corrections.push(Correction { to_buyer, from_seller })
    }
  }
}

// Adds a piece, and may raise the return fee. Then the order is reconciled, or the old function
// pays the piece, and the team may take some of the fee off that by hand.
data Step { piece: u8, fee_rise: u8?, is_old: Bool, by_hand: u8? }

test "rounds of paying and recording end at the totals of one refund" (
  steps: List<Step>,
  shipping: u8,
  return_fee: u8,
  commission: Millionths,
  condition: ShippingCondition,
) {
  (buyer_currency, seller_currency) =
    (currency_of(each("KWD", "JPY")), currency_of(each("USD", "KRW")))
  pieces = steps.map(step => Amount(Int(step.piece) + 1))
  rate = buyer_currency.rate_to(seller_currency, 3.2573)
  var terms = Terms { goods: pieces.sum(), shipping, kept_fees: 0, return_fee, rate, commission }
  refund = refund_of(terms, condition, [])
  var order = Order { id: "A", buyer_currency, seller_currency, rate: 3.2573, refund }

  for at, step in steps {
    terms.return_fee += step.fee_rise else 0
    order = Order { ..order, refund: refund_of(terms, condition, pieces[..at + 1]) }
    if step.is_old {
      listed = Order { ..order, paid: order.paid + [Payment { to_buyer: 0, from_seller: 0 }] }
      booking = old_bookings(listed)[at]
      by_hand = buyer_currency.ten_thousandths(min(Int(step.by_hand else 0), terms.return_fee))
      payment = Payment {
        to_buyer: written(max(hundredths_to_ten_thousandths(booking.to_buyer) - by_hand, 0)),
        from_seller: written(hundredths_to_ten_thousandths(booking.from_seller)),
      }

      order = Order { ..order, paid: order.paid + [payment] }
    } else {
      expect rows(order).sum(row => row.to_buyer) >= 0
      order.record(rows(order))
    }

    payments.check_correctable([order])
    correction_limits.check([order])
  }

  order.record(rows(order))
  correction_limits.check([order])
  last_rows = rows(order)
  expect last_rows.all(row => row.to_buyer == 0 and row.from_seller == 0)

  owed = order.refund.at_once()
  overpaid = Int(last_rows.sum(row => row.overpaid))
  given = order.paid.sum(payment => payment.to_buyer.units)
    + buyer_currency.ten_thousandths(order.corrections.sum(booked => booked.to_buyer))
  taken = order.paid.sum(payment => payment.from_seller.units)
    + seller_currency.ten_thousandths(order.corrections.sum(booked => booked.from_seller))
  expect given == buyer_currency.ten_thousandths(owed.to_buyer() + overpaid)
  stray = taken - seller_currency.ten_thousandths(owed.from_seller())
  expect stray.abs() <= if seller_currency.places == 0 { 5000 } else { 0 }
}
