// The Go side of old_refund.stet, which only translates to and from the payouts package.
package main

import "refunds/payouts"

// Replay refunds each split's pieces in turn, on a fresh order.
func Replay(order OldOrder, splits [][]Int) ([][]Booking, error) {
	results := make([][]Booking, len(splits))
	for index, pieces := range splits {
		bookings, err := replaySplit(order, pieces)
		if err != nil {
			return nil, err
		}
		results[index] = bookings
	}
	return results, nil
}

// Book refunds the pieces in turn, on a fresh order, and stops short of any piece that overflows.
func Book(order OldOrder, pieces []Int) []Booking {
	bookings, _ := replaySplit(order, pieces)
	return bookings
}

// With an error, replaySplit still returns what was booked before it.
func replaySplit(order OldOrder, pieces []Int) ([]Booking, error) {
	old := payouts.Order{
		Goods:      payouts.ToCents(int64(order.Goods)),
		Shipping:   payouts.ToCents(int64(order.Shipping)),
		Rate:       int64(order.RateTrillionths),
		Commission: int64(order.CommissionMillionths),
	}
	if threshold := order.ShippingThresholdMillionths; threshold != nil {
		old.RefundsShipping = true
		old.ShippingThreshold = int64(*threshold)
	}

	bookings := make([]Booking, len(pieces))
	for index, piece := range pieces {
		goods := payouts.ToCents(int64(piece))
		booking, err := old.Refund(goods)
		if err != nil {
			return bookings[:index], err
		}
		bookings[index] = Booking{
			ToBuyer:    Int(booking.ToBuyer),
			FromSeller: Int(booking.FromSeller),
			Commission: Int(booking.Commission),
			Shipping:   Int(booking.ToBuyer - goods),
		}
	}
	return bookings, nil
}
