// Reads the input: a policy, and orders with their refunds.
import json { Json }
import ./currency { Currency, ExchangeRate, FourPlaces, Written, is_whole_hundredths }
import ./policy { ShippingCondition }
import ./ratio { Amount, Ratio, is_nearest }
import ./refund { Refund }
import ./sale { Sale, Terms, is_converted }

pub data Order {
  id: Text,
  seller_name: Text = "",
  buyer_currency: Currency,
  seller_currency: Currency,
  rate: ExchangeRate,
  refund: Refund,
  paid: List<Payment> = [],            // for the refund's first pieces, in order
  corrections: List<Correction> = [],  // those already booked
} where paid.size <= refund.pieces.size

pub type Party = buyer | seller

pub fn Order.currency_of(self, party: Party) -> read Currency {
  match party {
    :buyer => @buyer_currency
    :seller => @seller_currency
  }
}

// What was paid for one piece, in the buyer's currency and in the seller's. These are in main
// units, since the old function books fractions of a smallest one.
pub data Payment { to_buyer: Written, from_seller: Written }

// In each currency's smallest unit. A negative amount goes the other way.
pub data Correction { to_buyer: Int, from_seller: Int }

pub data BadOrder { id: Text, problem: Problem }

pub type Problem =
  | repeated_id
  | rate_is_not_one
  | too_many_places(field: Text, currency: Text)
  | too_large
  | empty_piece
  | exceeds_goods
  | too_many_payments
  | fee_exceeds_sale

data Input is Json { policy: Policy, orders: List<WrittenOrder> }
data Policy { refund_shipping: WrittenCondition }
type WrittenCondition = not_refunded | any_refund | at_least_percent(Percent) | full_refund
WrittenCondition is Json { not_refunded as "never" }

// Its units are millionths of the whole.
type Percent = FourPlaces where 0 <= it <= 100, "must be from 0 to 100"

// An order as the input has it, in main units and not yet checked.
data WrittenOrder {
  id: Text,
  seller_name: Text = "",
  buyer_currency: Currency,
  seller_currency: Currency,
  rate: ExchangeRate,
  goods: Written,
  shipping: Written = 0,
  commission_percent: Percent,
  kept_fees: Written = 0,
  return_fee: Written = 0,
  refund: List<Written>,
  refund_shipping: WrittenCondition?,
  paid: List<Payment> = [],
  corrections: List<WrittenCorrection> = [],
}

WrittenOrder is Json {
  null_is_none = false
  seller_name as "seller"
}

data WrittenCorrection { to_buyer: FourPlaces, from_seller: FourPlaces }

// Fails with a json.Error or a BadOrder. One bad order refuses the whole input.
pub fn parse(source: [u8]) -> List<Order> {
  // No order is dropped or changed once it has been checked.
  claim if succeeds { Input.checked_orders returned result }

  json.decode_strict<Input>(source).checked_orders()
}

fn Input.checked_orders(self) -> List<Order> {
  claim if succeeds {
    result.size == @orders.size and every at, order in result {
      is_as_written(order, @orders[at]) and is_under_its_condition(order, @orders[at], @policy)
    }
  }

  // No order can be refunded twice.
  claim if succeeds {
    every later in 0..result.size {
      every earlier in 0..later { not is_same_id(result[earlier].id, result[later].id) }
    }
  }

  // No buyer is asked for a return fee that even all of their money couldn't cover.
  claim if succeeds {
    every order in result { order.refund.sale.terms.covers_return_fee() }
  }

  // The input is only refused for an id that's there twice, or for what an order alone is
  // refused for.
  claim if fails BadOrder { id, problem } {
    if problem is :repeated_id {
      @orders.count(written => is_same_id(written.id, id)) >= 2
    } else {
      any written in @orders {
        written.id == id and written.order(@policy) fails own and own == problem
      }
    }
  }

  var orders = List<Order>(), keys = Set<Text>()
  for at, written in @orders {
    invariant every earlier in orders { keys.has(id_key(earlier.id)) }
    invariant every key in keys {
      @orders[..at].count(earlier => id_key(earlier.id) == key) >= 1
    }

    // An order that was listed twice could be refunded twice.
    key = id_key(written.id)
    if keys.has(key) { fail BadOrder { id: written.id, problem: :repeated_id } }
    keys.add(key)
    order = written.order(@policy) catch problem { fail BadOrder { id: written.id, problem } }
    orders.push(order)
  }

  orders
}

fn id_key(id: Str) -> Text { id.trim_chars(" ").lower_ascii() }

// Whether the ids match, apart from spaces at their ends and the case of A to Z.
spec fn is_same_id(id: Str, other: Str) -> Bool {
  id.trim_chars(" ").bytes.map(byte => byte.lower_ascii())
    == other.trim_chars(" ").bytes.map(byte => byte.lower_ascii())
}

// An order's own condition replaces the file's, for that order alone.
spec fn is_under_its_condition(order: Order, written: WrittenOrder, policy: Policy) -> Bool {
  match written.refund_shipping {
    some(own) => is_same_condition(order.refund.condition, own)
    none => is_same_condition(order.refund.condition, policy.refund_shipping)
  }
}

spec fn is_same_condition(condition: ShippingCondition, written: WrittenCondition) -> Bool {
  match condition {
    :not_refunded => written is :not_refunded
    :any_refund => written is :any_refund
    :at_least(share) => written is :at_least_percent(percent) and is_same_share(share, percent)
    :full_refund => written is :full_refund
  }
}

spec fn is_same_share(millionths: Int, percent: Percent) -> Bool {
  millionths * (100 * 10_000) == percent.units * 1_000_000
}

// Whether the order has the written amounts exactly, each in its own currency.
spec fn is_as_written(order: Order, written: WrittenOrder) -> Bool {
  (buyer_currency, seller_currency) = (written.buyer_currency, written.seller_currency)
  terms = order.refund.sale.terms
  order.id == written.id
    and order.seller_name == written.seller_name
    and order.buyer_currency == buyer_currency
    and order.seller_currency == seller_currency
    and order.rate == written.rate
    and buyer_currency.is_same_rate(seller_currency, written.rate, terms.rate)
    and buyer_currency.is_worth(terms.goods, written.goods.units)
    and buyer_currency.is_worth(terms.shipping, written.shipping.units)
    and seller_currency.is_worth(terms.kept_fees, written.kept_fees.units)
    and buyer_currency.is_worth(terms.return_fee, written.return_fee.units)
    and is_same_share(terms.commission, written.commission_percent)
    and order.refund.pieces.size == written.refund.size
    and every at, piece in order.refund.pieces {
      piece > 0 and buyer_currency.is_worth(piece, written.refund[at].units)
    }
    and order.paid == written.paid
    and order.corrections.size == written.corrections.size
    and every at, correction in order.corrections {
      buyer_currency.is_worth(correction.to_buyer, written.corrections[at].to_buyer.units)
        and seller_currency.is_worth(
          correction.from_seller,
          written.corrections[at].from_seller.units,
        )
    }
}

fn WrittenCondition.condition(self) -> ShippingCondition {
  match self {
    :not_refunded => :not_refunded
    :any_refund => :any_refund
    :at_least_percent(percent) => :at_least(percent.units)
    :full_refund => :full_refund
  }
}

// Fails with the first fault that it finds, so the order of the checks decides which is reported.
fn WrittenOrder.order(self, policy: Policy) -> Order {
  claim never panics
  claim if succeeds {
    is_as_written(result, self) and is_under_its_condition(result, self, policy)
  }

  claim if succeeds { result.refund.sale.terms.covers_return_fee() }

  // In the numbers that were written, the sale and the refund are converted to the nearest of the
  // seller's smallest units, however many places either currency has.
  spec refunded = @refund.sum(piece => piece.units)
  claim if succeeds {
    @converts_to(@goods.units, result.refund.sale.seller_goods)
      and @converts_to(@shipping.units, result.refund.sale.seller_shipping)
      and @converts_to(refunded, result.refund.at_once().seller_goods)
  }

  // With one currency on both sides, each piece gives the buyer exactly what the seller and the
  // marketplace pay. The marketplace returns commission, and keeps the return fee.
  claim if succeeds and @buyer_currency == @seller_currency {
    every piece in result.refund.reversals() {
      piece.to_buyer() == piece.from_seller() + piece.commission - piece.return_fee
    }
  }

  // An order is only refused for a fault that it has.
  claim never fails :repeated_id
  claim if fails :rate_is_not_one { @buyer_currency == @seller_currency and @rate != 1 }
  claim if fails :too_many_places(_, _) { not @has_allowed_places() }
  claim if fails :empty_piece {
    any piece in @refund { piece == 0 }
  }

  claim if fails :exceeds_goods { refunded > @goods.units }
  claim if fails :too_large { not @has_room() }
  claim if fails :too_many_payments { @paid.size > @refund.size }
  claim if fails :fee_exceeds_sale { @return_fee.units > @goods.units + @shipping.units }

  if @buyer_currency == @seller_currency and @rate != 1 { fail Problem.rate_is_not_one }
  terms = Terms {
    goods: smallest_units_of(@buyer_currency, @goods, "goods"),
    shipping: smallest_units_of(@buyer_currency, @shipping, "shipping"),
    kept_fees: smallest_units_of(@seller_currency, @kept_fees, "kept_fees"),
    return_fee: smallest_units_of(@buyer_currency, @return_fee, "return_fee"),
    rate: @buyer_currency.rate_to(@seller_currency, @rate),
    commission: @commission_percent.units,
  }

  sale = Sale.of(terms) else fail Problem.too_large
  pieces = @refund.map(piece => Amount(smallest_units_of(@buyer_currency, piece, "refund")))
  if pieces.has(0) { fail Problem.empty_piece }
  proof sums_have_same_worth(@buyer_currency, pieces, @refund)
  condition = (@refund_shipping else policy.refund_shipping).condition()
  refund = Refund.of(sale, condition, pieces) else fail Problem.exceeds_goods
  if @paid.size > pieces.size { fail Problem.too_many_payments }
  for payment in @paid {
    check_payment_places(@buyer_currency, payment.to_buyer, "to_buyer")
    check_payment_places(@seller_currency, payment.from_seller, "from_seller")
  }

  corrections = @corrections.map(written => Correction {
    to_buyer: smallest_units_of(@buyer_currency, written.to_buyer, "a correction's to_buyer"),
    from_seller: smallest_units_of(
      @seller_currency,
      written.from_seller,
      "a correction's from_seller",
    ),
  })

  // This comes last, since any other fault is reported ahead of too large a return fee.
  if terms.return_fee > terms.goods + terms.shipping { fail Problem.fee_exceeds_sale }

  // The goods, the shipping and the refund are each converted at the same scaled rate.
  proof converts_as_written(self, terms.rate, terms.goods, @goods.units, sale.seller_goods)
  proof converts_as_written(self, terms.rate, terms.shipping, @shipping.units, sale.seller_shipping)
  proof converts_as_written(self, terms.rate, refund.total, refunded, refund.at_once().seller_goods)
  Order {
    id: @id,
    seller_name: @seller_name,
    buyer_currency: @buyer_currency,
    seller_currency: @seller_currency,
    rate: @rate,
    refund,
    paid: @paid,
    corrections,
  }
}

// Whether these ten-thousandths of the buyer's currency come to `converted` at the written rate.
spec fn WrittenOrder.converts_to(self, ten_thousandths: Int, converted: Int) -> Bool {
  exact = ten_thousandths * @rate.units * @seller_currency.per_main_unit()
  is_nearest(converted, exact, 10_000 * 1_000_000_000_000)
}

spec fn WrittenOrder.has_allowed_places(self) -> Bool {
  @buyer_currency.is_whole(@goods)
    and @buyer_currency.is_whole(@shipping)
    and @seller_currency.is_whole(@kept_fees)
    and @buyer_currency.is_whole(@return_fee)
    and every piece in @refund { @buyer_currency.is_whole(piece) }
    and every payment in @paid {
      is_payable(@buyer_currency, payment.to_buyer)
        and is_payable(@seller_currency, payment.from_seller)
    }
    and every correction in @corrections {
      @buyer_currency.is_whole(correction.to_buyer)
        and @seller_currency.is_whole(correction.from_seller)
    }
}

// Whether `written` is a whole number of the smallest unit, or of hundredths.
spec fn is_payable(currency: Currency, written: Written) -> Bool {
  currency.is_whole(written) or written.units % 100 == 0
}

// Whether the sale's total fits an Int in both currencies, with a unit to spare for rounding.
spec fn WrittenOrder.has_room(self) -> Bool {
  total = @goods.units + @shipping.units
  total * @buyer_currency.per_main_unit() <= Int.max_value() * 10_000
    and total * @rate.units * @seller_currency.per_main_unit()
      <= (Int.max_value() - 1) * 10_000 * 1_000_000_000_000
}

fn smallest_units_of(currency: Currency, written: FourPlaces, field: Str) -> Int {
  currency.smallest_units(written) else fail Problem.too_many_places(field, currency.code)
}

// The old function books two places in every currency, so a payment can always have that many.
fn check_payment_places(currency: Currency, written: Written, field: Str) {
  is_allowed = is_whole_hundredths(written) or currency.smallest_units(written) is not none
  if not is_allowed { fail Problem.too_many_places(field, currency.code) }
}

pub fn BadOrder.message(self) -> Text {
  reason: Text = match @problem {
    :repeated_id => "it's listed twice"
    :rate_is_not_one => "the rate must be 1 when both currencies are the same"
    :too_many_places(field, currency) => "{field} has more decimal places than {currency} does"
    :too_large => "it's too large to count in the seller's currency"
    :empty_piece => "a piece of the refund is zero"
    :exceeds_goods => "the refund comes to more than the goods"
    :too_many_payments => "paid has more entries than the refund has pieces"
    :fee_exceeds_sale => "return_fee is more than the goods and shipping"
  }

  "order {@id}: {reason}"
}

proof fn sums_have_same_worth(currency: Currency, amounts: [Amount], written: [Written]) {
  require amounts.size == written.size
  require every at, amount in amounts { currency.is_worth(amount, written[at].units) }

  claim currency.is_worth(amounts.sum(), written.sum(each => each.units))

  if amounts.size > 0 { sums_have_same_worth(currency, amounts[1..], written[1..]) }
}

// Scaling the amount and the rate to smallest units doesn't change the exact converted amount.
proof fn converts_as_written(
  written: WrittenOrder,
  rate: Ratio,
  amount: Int,
  ten_thousandths: Int,
  converted: Int,
) {
  require written.buyer_currency.is_same_rate(written.seller_currency, written.rate, rate)
  require written.buyer_currency.is_worth(amount, ten_thousandths)
    and is_converted(converted, amount, rate)

  claim written.converts_to(ten_thousandths, converted)
}
