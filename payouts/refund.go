// Package payouts is the payouts team's old refund code.
//
// It has two faults, which are kept on purpose so that the audit can measure them: it rounds each
// piece of a refund independently, and it assumes that every currency has two decimal places.
package payouts

import (
	"errors"
	"math"
	"math/bits"
)

// Cents are hundredths of a currency's main unit, whatever the currency. They're never negative.
type Cents int64

const (
	million  = 1_000_000
	trillion = 1_000_000_000_000
)

// ErrTooLarge means that an amount doesn't fit in Cents.
var ErrTooLarge = errors.New("an amount is too large")

// Order is a sale, and what has been refunded of it so far.
type Order struct {
	Goods, Shipping   Cents // in the buyer's currency
	Rate              int64 // trillionths of the seller's currency for one of the buyer's
	Commission        int64 // millionths of the goods
	RefundsShipping   bool
	ShippingThreshold int64 // millionths of the goods that are refunded before shipping is

	refunded         Cents
	shippingRefunded bool
}

// Booking is what one piece of a refund moves.
type Booking struct {
	ToBuyer     Cents
	FromSeller  Cents // after the commission has been returned
	Commission  Cents
	HasShipping bool
}

// ToCents rounds ten-thousandths of a currency's main unit to the nearest cent.
func ToCents(tenThousandths int64) Cents {
	return Cents(tenThousandths/100 + tenThousandths%100/50)
}

// Refund books one piece. The caller has checked that the pieces don't exceed the goods.
func (order *Order) Refund(piece Cents) (Booking, error) {
	goods, err := scale(piece, order.Rate, trillion)
	if err != nil {
		return Booking{}, err
	}
	commission, err := scale(goods, order.Commission, million)
	if err != nil {
		return Booking{}, err
	}
	shipping, err := scale(order.Shipping, order.Rate, trillion)
	if err != nil || shipping > math.MaxInt64-goods {
		return Booking{}, ErrTooLarge
	}

	booking := Booking{ToBuyer: piece, FromSeller: goods - commission, Commission: commission}
	order.refunded += piece
	if order.isShippingDue() {
		order.shippingRefunded = true
		booking.HasShipping = true
		booking.ToBuyer += order.Shipping
		booking.FromSeller += shipping
	}
	return booking, nil
}

func (order *Order) isShippingDue() bool {
	if !order.RefundsShipping || order.shippingRefunded {
		return false
	}
	hasHigh, hasLow := bits.Mul64(uint64(order.refunded), million)
	needsHigh, needsLow := bits.Mul64(uint64(order.Goods), uint64(order.ShippingThreshold))
	return hasHigh > needsHigh || hasHigh == needsHigh && hasLow >= needsLow
}

// scale returns amount * numerator / denominator, with halves rounded up.
func scale(amount Cents, numerator int64, denominator uint64) (Cents, error) {
	high, low := bits.Mul64(uint64(amount), uint64(numerator))
	low, carry := bits.Add64(low, denominator/2, 0)
	high += carry
	if high >= denominator {
		return 0, ErrTooLarge
	}
	quotient, _ := bits.Div64(high, low, denominator)
	if quotient > math.MaxInt64 {
		return 0, ErrTooLarge
	}
	return Cents(quotient), nil
}
