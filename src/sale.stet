// What was paid and charged for an order.
import ./ratio { Amount, Millionths, Ratio, is_nearest, share_of }

pub data Terms {
  goods: Amount,           // in the buyer's currency
  shipping: Amount,        // in the buyer's currency
  kept_fees: Amount,       // in the seller's currency, and never returned
  return_fee: Amount = 0,  // in the buyer's currency, and taken off their refund
  rate: Ratio,             // the seller's smallest units for one of the buyer's
  commission: Millionths,  // of the converted goods
}

pub spec fn Terms.covers_return_fee(self) -> Bool { @return_fee <= @goods + @shipping }

// A sale's terms, and what they came to in the seller's currency.
pub type Sale {
  pub readonly terms: Terms,
  pub readonly seller_goods: Amount,
  pub readonly seller_shipping: Amount,
  pub readonly commission: Amount,
}
  claim is_converted(@seller_goods, @terms.goods, @terms.rate)
  claim is_converted(@seller_shipping, @terms.shipping, @terms.rate)
  claim is_commission(@commission, @seller_goods, @terms.commission)
  claim @terms.goods + @terms.shipping <= Int.max_value()
  claim @seller_goods + @seller_shipping <= Int.max_value()

pub spec fn is_converted(converted: Int, amount: Int, rate: Ratio) -> Bool {
  is_nearest(converted, amount * rate.numerator, rate.denominator)
}

pub spec fn is_commission(commission: Int, seller_goods: Int, millionths: Int) -> Bool {
  is_nearest(commission, seller_goods * millionths, 1_000_000)
}

// Returns none if the sale's total is too large for an Amount, in either currency.
pub fn Sale.of(terms: Terms) -> Sale? {
  claim if result is some(sale) { sale.terms == terms }

  // A sale is accepted if its exact total fits, with a unit to spare for rounding.
  spec total = terms.goods + terms.shipping
  claim if total <= Int.max_value()
      and total * terms.rate.numerator <= (Int.max_value() - 1) * terms.rate.denominator {
    result is not none
  }

  seller_goods = try terms.rate.times(terms.goods)
  seller_shipping = try terms.rate.times(terms.shipping)
  _ = try terms.goods.checked_add(terms.shipping)
  _ = try seller_goods.checked_add(seller_shipping)
  Sale {
    terms,
    seller_goods,
    seller_shipping,
    commission: share_of(seller_goods, terms.commission),
  }
}

// What the seller received. It's negative if the fees came to more than the sale.
pub fn Sale.payout(self) -> Int {
  claim result + @commission + @terms.kept_fees == @seller_goods + @seller_shipping

  @seller_goods + @seller_shipping - @commission - @terms.kept_fees
}
