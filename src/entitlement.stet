// What everyone is owed in all, once some amount of a sale's goods has been refunded.
import ./policy { ShippingCondition, allows_shipping }
import ./ratio { Amount, Ratio, is_nearest, share_of }
import ./sale { Sale, is_commission, is_converted }

// The parts of a sale that are undone, by one piece of a refund or by several together.
pub data Reversal {
  // The buyer gets these, in the buyer's currency.
  goods: Amount,
  shipping: Amount,
  // The marketplace takes this off them, and keeps it.
  return_fee: Amount,
  // The seller gives these up, in the seller's currency.
  seller_goods: Amount,
  seller_shipping: Amount,
  // The marketplace returns this to the seller. It's the only fee that ever goes back.
  commission: Amount,
}

pub fn Reversal.to_buyer(self) -> Int { @goods + @shipping - @return_fee }

pub fn Reversal.from_seller(self) -> Int {
  // The seller and the marketplace pay for all that's undone, and for nothing else.
  claim result + @commission == @seller_goods + @seller_shipping

  @seller_goods + @seller_shipping - @commission
}

pub fn entitlement(sale: Sale, condition: ShippingCondition, refunded: Amount) -> Reversal {
  require refunded <= sale.terms.goods

  claim result.goods == refunded
  claim is_converted(result.seller_goods, refunded, sale.terms.rate)
  claim is_commission(result.commission, result.seller_goods, sale.terms.commission)
  claim if allows_shipping(condition, refunded, sale.terms.goods) {
    result.shipping == sale.terms.shipping and result.seller_shipping == sale.seller_shipping
  } else {
    result.shipping == 0 and result.seller_shipping == 0
  }

  // No fee is returned beyond what was charged.
  claim result.commission <= sale.commission

  // The seller gives up no more than the goods came to.
  claim result.seller_goods <= sale.seller_goods

  // Apart from shipping, the seller pays within one smallest unit of the unrounded amount.
  spec unit = sale.terms.rate.denominator * 1_000_000
  spec unrounded = refunded * sale.terms.rate.numerator * (1_000_000 - sale.terms.commission)
  claim -unit <= (result.from_seller() - result.seller_shipping) * unit - unrounded <= unit

  // The whole return fee is taken, unless that would leave the buyer less than nothing.
  claim result.return_fee <= sale.terms.return_fee
  claim result.return_fee == sale.terms.return_fee or result.to_buyer() == 0

  // The buyer gets back the goods and any shipping, less that fee, and no more than they paid.
  claim result.to_buyer() == refunded + result.shipping - result.return_fee
  claim 0 <= result.to_buyer() <= sale.terms.goods + sale.terms.shipping

  // No refund, however large, leaves the seller out more than the kept fees.
  claim sale.payout() - result.from_seller() >= -sale.terms.kept_fees

  // A full refund leaves the seller nothing but any shipping that they keep, less the kept fees.
  claim if refunded == sale.terms.goods {
    sale.payout() - result.from_seller()
      == sale.seller_shipping - result.seller_shipping - sale.terms.kept_fees
  }

  seller_goods = sale.terms.rate.times(refunded) else panic("all of the goods were converted")

  // This is a share of the rounded amount. Rounded separately, the commission could step up on a
  // piece where the goods don't, and that piece would pay the seller.
  commission = share_of(seller_goods, sale.terms.commission)
  proof two_roundings_stay_close(
    refunded * sale.terms.rate.numerator,
    sale.terms.rate.denominator,
    sale.terms.commission,
    seller_goods,
    commission,
  )

  proof conversion_keeps_order(
    refunded, sale.terms.goods, sale.terms.rate, seller_goods, sale.seller_goods,
  )

  has_shipping = condition.is_met(refunded, sale.terms.goods)
  shipping = if has_shipping { sale.terms.shipping } else { 0 }
  Reversal {
    goods: refunded,
    shipping,
    // A buyer can't be charged, so what the refund doesn't cover yet waits for later pieces.
    return_fee: min(sale.terms.return_fee, refunded + shipping),
    seller_goods,
    seller_shipping: if has_shipping { sale.seller_shipping } else { 0 },
    commission,
  }
}

// Converting the goods and taking commission from them each add at most half a unit of error.
proof fn two_roundings_stay_close(
  numerator: Int,
  denominator: Int,
  share: Int,
  goods: Int,
  commission: Int,
) {
  require denominator >= 1 and 0 <= share <= 1_000_000
  require is_nearest(goods, numerator, denominator) and is_commission(commission, goods, share)

  spec unit = denominator * 1_000_000
  claim -unit <= (goods - commission) * unit - numerator * (1_000_000 - share) <= unit

  // The seller bears only their own share of the conversion's error.
  goods_error = 2 * (goods * denominator - numerator)
  mul_monotonic(-denominator, goods_error, 1_000_000 - share)
  mul_monotonic(goods_error, denominator, 1_000_000 - share)

  // They bear all of the commission's, which is scaled here to the same denominator.
  commission_error = 2 * (commission * 1_000_000 - goods * share)
  mul_monotonic(-1_000_000, commission_error, denominator)
  mul_monotonic(commission_error, 1_000_000, denominator)
}

// A part never converts to more than the whole does.
proof fn conversion_keeps_order(part: Int, whole: Int, rate: Ratio, of_part: Int, of_whole: Int) {
  require part <= whole
    and is_converted(of_part, part, rate)
    and is_converted(of_whole, whole, rate)

  claim of_part <= of_whole
  claim if part == whole { of_part == of_whole }
}
