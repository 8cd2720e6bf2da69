// Compares what has been paid for an order's pieces with what they come to now.
import ./entitlement { Reversal }
import ./orders { Payment }

// Whether each payment is just what the piece in the same position comes to.
pub spec fn all_agree(paid: [Payment], pieces: [Reversal]) -> Bool {
  paid.size <= pieces.size and every at, payment in paid { agrees(payment, pieces[at]) }
}

spec fn agrees(payment: Payment, piece: Reversal) -> Bool {
  payment.to_buyer == piece.goods + piece.shipping
    and payment.from_seller + piece.commission == piece.seller_goods + piece.seller_shipping
}
