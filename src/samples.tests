// Values that several modules' tests use.
import ./currency { Currency, Written }
import ./orders { Order, Payment }
import ./policy { ShippingCondition }
import ./ratio { Amount, Ratio }
import ./refund { Refund }
import ./sale { Sale, Terms }

// $30.00 of goods and $5.00 of shipping, paid out in euros, less 10% and a kept fee of €0.30.
pub const euro_terms = Terms {
  goods: 3000,
  shipping: 500,
  kept_fees: 30,
  rate: Ratio { numerator: 9137, denominator: 10_000 },
  commission: 100_000,
}

fn sale_of(terms: Terms) -> Sale { Sale.of(terms) else panic("it fits") }
pub fn euro_sale() -> Sale { sale_of(euro_terms) }

pub fn refund_of(terms: Terms, condition: ShippingCondition, pieces: [Amount]) -> Refund {
  Refund.of(sale_of(terms), condition, pieces) else panic("it's within the goods")
}

pub fn currency_of(code: Str) -> Currency { Currency.read(code) else panic("it's a known code") }

const thirds_json: [u8] = embed "../samples/thirds.json"
const currencies_json: [u8] = embed "../samples/currencies.json"

pub fn euro_order() -> Order { orders.parse(thirds_json)[0] }
pub fn yen_order() -> Order { orders.parse(currencies_json)[0] }
pub fn dinar_order() -> Order { orders.parse(currencies_json)[1] }

// The order, with these amounts paid to the buyer and taken from the seller for its first pieces.
pub fn paying(order: Order, amounts: [(Written, Written)]) -> Order {
  paid = amounts.map(((to_buyer, from_seller)) => Payment { to_buyer, from_seller })
  Order { ..order, paid }
}
