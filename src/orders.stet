// Reads the input: a policy, and orders with their refunds.
import json { Json }
import ./currency { Currency, ExchangeRate, FourPlaces, Written }
import ./policy { ShippingCondition }
import ./ratio { Amount }
import ./refund { Refund }
import ./sale { Sale, Terms }

pub data Order { id: Text, buyer: Currency, seller: Currency, rate: ExchangeRate, refund: Refund }

pub data BadOrder { id: Text, problem: Problem }

pub type Problem =
  | repeated_id
  | too_many_places(field: Text, currency: Text)
  | too_large
  | empty_piece
  | exceeds_goods

data Input is Json { policy: Policy, orders: List<Entry> }
data Policy { refund_shipping: WrittenCondition }
type WrittenCondition = not_refunded | any_refund | at_least_percent(Percent) | full_refund
WrittenCondition is Json { not_refunded as "never" }

// Its units are millionths of the whole.
type Percent = FourPlaces where 0 <= it <= 100, "must be from 0 to 100"

data Entry {
  id: Text,
  buyer_currency: Currency,
  seller_currency: Currency,
  rate: ExchangeRate,
  goods: Written,
  shipping: Written = 0,
  commission_percent: Percent,
  kept_fees: Written = 0,
  refund: List<Written>,
}

// Fails with a json.Error or a BadOrder. One bad order refuses the whole input.
pub fn parse(source: [u8]) -> List<Order> {
  input = json.decode_strict<Input>(source)
  condition = input.policy.refund_shipping.condition()
  var orders = List<Order>(), ids = Set<Text>()
  for entry in input.orders {
    // An order that was listed twice could be refunded twice.
    if ids.has(entry.id) { fail BadOrder { id: entry.id, problem: :repeated_id } }
    ids.add(entry.id)
    order = entry.order(condition) catch problem { fail BadOrder { id: entry.id, problem } }
    orders.push(order)
  }

  orders
}

fn WrittenCondition.condition(self) -> ShippingCondition {
  match self {
    :not_refunded => :not_refunded
    :any_refund => :any_refund
    :at_least_percent(percent) => :at_least(percent.units)
    :full_refund => :full_refund
  }
}

fn Entry.order(self, condition: ShippingCondition) -> Order {
  terms = Terms {
    goods: amount_in(@buyer_currency, @goods, "goods"),
    shipping: amount_in(@buyer_currency, @shipping, "shipping"),
    kept_fees: amount_in(@seller_currency, @kept_fees, "kept_fees"),
    rate: @buyer_currency.rate_to(@seller_currency, @rate),
    commission: @commission_percent.units,
  }

  sale = Sale.of(terms) else fail Problem.too_large
  pieces = @refund.map(piece => amount_in(@buyer_currency, piece, "refund"))
  if pieces.has(0) { fail Problem.empty_piece }
  refund = Refund.of(sale, condition, pieces) else fail Problem.exceeds_goods
  Order { id: @id, buyer: @buyer_currency, seller: @seller_currency, rate: @rate, refund }
}

fn amount_in(currency: Currency, written: Written, field: Str) -> Amount {
  currency.amount(written) else fail Problem.too_many_places(field, currency.code)
}

pub fn BadOrder.message(self) -> Text {
  reason: Text = match @problem {
    :repeated_id => "it's listed twice"
    :too_many_places(field, currency) => "{field} has more decimal places than {currency} does"
    :too_large => "it's too large to count in the seller's currency"
    :empty_piece => "a piece of the refund is zero"
    :exceeds_goods => "the refund comes to more than the goods"
  }

  "order {@id}: {reason}"
}
