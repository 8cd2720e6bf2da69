// The Go side of old_refund.stet, which only translates to and from the payouts package.
package main

import "refunds/payouts"

// Replay refunds the pieces in turn, on an order with no earlier refund.
func Replay(order Order, pieces []Int) ([]Booking, error) {
	old := payouts.Order{
		Goods:      payouts.ToCents(int64(order.Goods)),
		Shipping:   payouts.ToCents(int64(order.Shipping)),
		Rate:       int64(order.RateTrillionths),
		Commission: int64(order.CommissionMillionths),
	}
	if threshold := order.ShippingThresholdMillionths; threshold != nil {
		old.RefundsShipping = true
		old.ShippingThreshold = int64(*threshold)
	}

	bookings := make([]Booking, len(pieces))
	for index, piece := range pieces {
		booking, err := old.Refund(payouts.ToCents(int64(piece)))
		if err != nil {
			return nil, err
		}
		bookings[index] = Booking{
			ToBuyer:     Int(booking.ToBuyer),
			FromSeller:  Int(booking.FromSeller),
			Commission:  Int(booking.Commission),
			HasShipping: booking.HasShipping,
		}
	}
	return bookings, nil
}
