// The new refund function. A piece is the difference between the entitlements after it and before
// it, so each piece makes up for the rounding of those that came earlier.
import ./entitlement { Reversal, entitlement }
import ./policy { ShippingCondition, allows_shipping }
import ./ratio { Amount, Ratio }
import ./sale { Sale, Terms, is_converted }

// A refund of some or all of a sale's goods, in the pieces that it's paid in.
pub type Refund {
  pub readonly sale: Sale,
  pub readonly condition: ShippingCondition,
  pub readonly pieces: List<Amount>,
  pub readonly total: Amount,
}
  claim @total == @pieces.sum()
  claim @total <= @sale.terms.goods

// Returns none if the pieces come to more than the goods.
pub fn Refund.of(sale: Sale, condition: ShippingCondition, pieces: [Amount]) -> Refund? {
  claim (result is none) == (pieces.sum() > sale.terms.goods)
  claim if result is some(refund) {
    refund.sale == sale and refund.condition == condition and refund.pieces == pieces
  }

  var total: Amount = 0
  for piece in pieces {
    if piece > sale.terms.goods - total { return none }
    total += piece
  }

  Refund { sale, condition, pieces: copy pieces, total }
}

// What the refund would reverse if it were paid in one piece.
pub fn Refund.at_once(self) -> Reversal {
  claim result == entitlement(@sale, @condition, @pieces.sum())

  entitlement(@sale, @condition, @total)
}

// What each piece reverses.
pub fn Refund.reversals(self) -> List<Reversal> {
  claim never panics
  claim result.size == @pieces.size
  claim every at, reversal in result { reversal.goods == @pieces[at] }

  // The pieces give exactly the same totals as one refund.
  claim adds_up_to(result, @at_once())

  // So do the pieces up to each point, since the refund may have stopped there for a while.
  claim every count in 0..=result.size {
    adds_up_to(result[..count], entitlement(@sale, @condition, @pieces[..count].sum()))
  }

  // Each piece depends only on its own goods and on the total before it.
  claim every at, reversal in result {
    reversal == reverse_between(@sale, @condition, @pieces[..at].sum(), @pieces[..at + 1].sum())
  }

  // No fee is returned beyond what was charged, and the buyer gets no more than they paid.
  claim result.sum(reversal => reversal.commission) <= @sale.commission
  claim result.sum(reversal => reversal.goods) <= @sale.terms.goods
  claim result.sum(reversal => reversal.shipping) <= @sale.terms.shipping

  // The first piece that meets the condition has all of the shipping, and no other has any.
  claim every at, reversal in result {
    if is_first_to_allow_shipping(self, at) {
      reversal.shipping == @sale.terms.shipping
        and reversal.seller_shipping == @sale.seller_shipping
    } else {
      reversal.shipping == 0 and reversal.seller_shipping == 0
    }
  }

  // The return fee is never taken more than once, and no piece takes any if there's none.
  spec fee = @sale.terms.return_fee
  claim result.sum(reversal => reversal.return_fee) <= fee
  claim every reversal in result { reversal.return_fee <= fee }

  // If the first piece covers the fee, it has all of it, and no other has any.
  claim if result.size > 0 and result[0].goods + result[0].shipping >= fee {
    every at, reversal in result {
      reversal.return_fee == if at == 0 { fee } else { 0 }
    }
  }

  // No piece charges the buyer.
  claim every reversal in result { reversal.to_buyer() >= 0 }

  // No piece pays the seller.
  claim every reversal in result { reversal.commission <= reversal.seller_goods }

  // No piece takes more from the seller than the whole sale came to.
  claim every reversal in result {
    reversal.seller_goods <= @sale.seller_goods
      and reversal.seller_shipping <= @sale.seller_shipping
  }

  // At one unit for one, each piece is the same on both sides.
  claim if @sale.terms.rate.numerator == @sale.terms.rate.denominator {
    every reversal in result {
      reversal.seller_goods == reversal.goods and reversal.seller_shipping == reversal.shipping
    }
  }

  var reversals = List<Reversal>(), refunded: Amount = 0
  for at, piece in @pieces {
    invariant refunded == @pieces[..at].sum() and refunded <= @total
    invariant adds_up_to(reversals, entitlement(@sale, @condition, refunded))

    reversals.push(reverse_between(@sale, @condition, refunded, refunded + piece))
    refunded += piece
  }

  reversals
}

// Adding pieces at the end never changes those that were already paid.
pub proof fn paid_pieces_never_change(earlier: Refund, later: Refund) {
  require earlier.sale == later.sale and earlier.condition == later.condition
  require earlier.pieces.is_prefix_of(later.pieces)

  claim earlier.reversals().is_prefix_of(later.reversals())
}

// Whether this is `earlier`, with any pieces added at the end and any rise in its return fee.
pub spec fn Refund.grew_from(self, earlier: Refund) -> Bool {
  fee = earlier.sale.terms.return_fee
  earlier.sale.terms == Terms { ..@sale.terms, return_fee: fee }
    and fee <= @sale.terms.return_fee
    and earlier.condition == @condition
    and earlier.pieces.is_prefix_of(@pieces)
}

// A return fee changes nothing but what the buyer gets: not the shipping, the commission, or what
// the seller pays or is left with. That holds as the fee rises from zero or from any other amount,
// and as pieces are added.
pub proof fn only_the_fee_changes(earlier: Refund, later: Refund) {
  require later.grew_from(earlier)

  claim earlier.sale.seller_goods == later.sale.seller_goods
  claim earlier.sale.seller_shipping == later.sale.seller_shipping
  claim earlier.sale.payout() == later.sale.payout()
  claim every at, piece in earlier.reversals() {
    piece == Reversal { ..later.reversals()[at], return_fee: piece.return_fee }
  }

  spec whole = earlier.at_once()
  claim if earlier.pieces == later.pieces {
    whole == Reversal { ..later.at_once(), return_fee: whole.return_fee }
  }

  // Only one number is nearest, so the same terms convert to the same amounts.
  (sale, other) = (earlier.sale, later.sale)
  converts_one_way(sale.terms.rate, sale.terms.goods, sale.seller_goods, other.seller_goods)
  converts_one_way(
    sale.terms.rate, sale.terms.shipping, sale.seller_shipping, other.seller_shipping,
  )
}

proof fn converts_one_way(rate: Ratio, amount: Int, first: Int, second: Int) {
  require is_converted(first, amount, rate) and is_converted(second, amount, rate)

  claim first == second
}

pub spec fn is_first_to_allow_shipping(refund: Refund, at: Int) -> Bool {
  goods = refund.sale.terms.goods
  0 <= at < refund.pieces.size
    and allows_shipping(refund.condition, refund.pieces[..at + 1].sum(), goods)
    and every count in 0..=at {
      not allows_shipping(refund.condition, refund.pieces[..count].sum(), goods)
    }
}

pub spec fn adds_up_to(parts: [Reversal], whole: Reversal) -> Bool {
  parts.sum(part => part.goods) == whole.goods
    and parts.sum(part => part.shipping) == whole.shipping
    and parts.sum(part => part.return_fee) == whole.return_fee
    and parts.sum(part => part.seller_goods) == whole.seller_goods
    and parts.sum(part => part.seller_shipping) == whole.seller_shipping
    and parts.sum(part => part.commission) == whole.commission
}

// The piece that takes the total refunded from `from` to `to`.
fn reverse_between(sale: Sale, condition: ShippingCondition, from: Amount, to: Amount) -> Reversal {
  require from <= to <= sale.terms.goods

  // No entitlement shrinks as more is refunded, so each difference is an Amount.
  claim never panics
  claim result.commission <= result.seller_goods
  claim result.to_buyer() >= 0
  claim if sale.terms.rate.numerator == sale.terms.rate.denominator {
    result.seller_goods == result.goods and result.seller_shipping == result.shipping
  }

  earlier = entitlement(sale, condition, from)
  later = entitlement(sale, condition, to)
  proof one_for_one(sale.terms.rate, from, earlier.seller_goods)
  proof one_for_one(sale.terms.rate, to, later.seller_goods)
  proof one_for_one(sale.terms.rate, sale.terms.shipping, sale.seller_shipping)
  Reversal {
    goods: later.goods - earlier.goods,
    shipping: later.shipping - earlier.shipping,
    return_fee: later.return_fee - earlier.return_fee,
    seller_goods: later.seller_goods - earlier.seller_goods,
    seller_shipping: later.seller_shipping - earlier.seller_shipping,
    commission: later.commission - earlier.commission,
  }
}

proof fn one_for_one(rate: Ratio, amount: Int, converted: Int) {
  require is_converted(converted, amount, rate)

  claim if rate.numerator == rate.denominator { converted == amount }
}
