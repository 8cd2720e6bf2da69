// What everyone is owed in all, once some amount of a sale's goods has been refunded.
import ./policy { ShippingCondition, allows_shipping }
import ./ratio { Amount, share_of }
import ./sale { Sale, is_commission, is_converted }

// The parts of a sale that are undone, by one piece of a refund or by several together.
pub data Reversal {
  // The buyer gets these, in the buyer's currency.
  goods: Amount,
  shipping: Amount,
  // The seller gives these up, in the seller's currency.
  seller_goods: Amount,
  seller_shipping: Amount,
  // The marketplace returns this to the seller. It's the only fee that ever goes back.
  commission: Amount,
}

pub fn Reversal.to_buyer(self) -> Int { @goods + @shipping }

pub fn Reversal.from_seller(self) -> Int { @seller_goods + @seller_shipping - @commission }

pub fn entitlement(sale: Sale, condition: ShippingCondition, refunded: Amount) -> Reversal {
  require refunded <= sale.terms.goods

  claim result.goods == refunded
  claim is_converted(result.seller_goods, refunded, sale.terms.rate)
  claim is_commission(result.commission, result.seller_goods, sale.terms.commission)
  claim if allows_shipping(condition, refunded, sale.terms.goods) {
    result.shipping == sale.terms.shipping and result.seller_shipping == sale.seller_shipping
  } else {
    result.shipping == 0 and result.seller_shipping == 0
  }

  // No fee is returned beyond what was charged.
  claim result.commission <= sale.commission

  // A full refund leaves the seller nothing but any shipping that they keep, less the kept fees.
  claim if refunded == sale.terms.goods {
    sale.payout() - result.from_seller()
      == sale.seller_shipping - result.seller_shipping - sale.terms.kept_fees
  }

  seller_goods = sale.terms.rate.times(refunded) else panic("all of the goods were converted")
  has_shipping = condition.is_met(refunded, sale.terms.goods)
  Reversal {
    goods: refunded,
    shipping: if has_shipping { sale.terms.shipping } else { 0 },
    seller_goods,
    seller_shipping: if has_shipping { sale.seller_shipping } else { 0 },
    // This is a share of the rounded amount. Rounded separately, the commission could step up on a
    // piece where the goods don't, and that piece would pay the seller.
    commission: share_of(seller_goods, sale.terms.commission),
  }
}
