// What the commands' tests share: orders to start from, and a way to run the tool on them.
import json
import server/scenarios { CommandResult, run_command }

// An order as the input has it. Each number is text, so that a test chooses how it's spelled, and
// a field that's none is left out.
pub data InputOrder {
  id: Text,
  seller: Text? = none,
  buyer_currency: Text,
  seller_currency: Text,
  rate: Text,
  goods: Text,
  shipping: Text,
  commission_percent: Text,
  kept_fees: Text? = none,
  return_fee: Text? = none,
  refund_shipping: Text? = none,
  refund: List<Text>,
  paid: Amounts? = none,
  corrections: Amounts? = none,
}

// Each pair is a `to_buyer` and a `from_seller`.
pub type Amounts = List<(Text, Text)>

// The shipping conditions, as JSON.
pub const not_refunded = `"never"`
pub const any_refund = `"any_refund"`
pub const at_least_half = `{"at_least_percent": 50}`
pub const full_refund = `"full_refund"`

// The order in samples/thirds.json. The new function takes 8.23, 8.21 and 12.80 EUR for its pieces,
// and the old one 8.23, 8.23 and 12.80.
pub const thirds = InputOrder {
  id: "A-1001",
  buyer_currency: "USD",
  seller_currency: "EUR",
  rate: "0.9137",
  goods: "30.00",
  shipping: "5.00",
  commission_percent: "10",
  kept_fees: "0.30",
  refund: ["10.00", "10.00", "10.00"],
}

// The same order from a seller named Ada, with its first two pieces paid by the old function.
pub const old_paid_two_thirds = InputOrder {
  ..thirds,
  seller: "Ada",
  paid: [("10.00", "8.23"), ("10.00", "8.23")],
}

// With all three paid by the old function, which comes to 35.00 USD and 29.26 EUR.
pub const old_paid_thirds = InputOrder {
  ..thirds,
  seller: "Ada",
  paid: [("10.00", "8.23"), ("10.00", "8.23"), ("15.00", "12.80")],
}

// The first order in samples/currencies.json, refunded in full.
pub const yen_seller = InputOrder {
  id: "B-2002",
  buyer_currency: "USD",
  seller_currency: "JPY",
  rate: "149.37",
  goods: "59.99",
  shipping: "4.99",
  commission_percent: "12.5",
  kept_fees: "40",
  refund: ["20.00", "9.99", "30.00"],
}

// The same order with two pieces, which the old function paid with 3910.50 JPY in all.
pub const old_paid_yen = InputOrder {
  ..yen_seller,
  refund: ["20.00", "9.92"],
  paid: [("20.00", "2613.97"), ("9.92", "1296.53")],
}

// The second order in samples/currencies.json.
pub const dinar_buyer = InputOrder {
  id: "C-3003",
  buyer_currency: "KWD",
  seller_currency: "USD",
  rate: "3.2573",
  goods: "12.345",
  shipping: "1.500",
  commission_percent: "8",
  kept_fees: "0.30",
  refund: ["4.114", "4.114", "4.117"],
}

// The same order, with its first two pieces paid by the old function.
pub const old_paid_dinars = InputOrder {
  ..dinar_buyer,
  paid: [("4.110", "12.32"), ("4.110", "12.32")],
}

// Its one piece comes to 4600 JPY with the shipping, before any return fee.
pub const all_in_yen = InputOrder {
  id: "Y-4004",
  seller: "Bo",
  buyer_currency: "JPY",
  seller_currency: "JPY",
  rate: "1",
  goods: "8000",
  shipping: "600",
  commission_percent: "12.5",
  refund_shipping: at_least_half,
  refund: ["4000"],
}

// Converted, its goods fit 64 bits as yen, but not as the old function's hundredths.
pub const too_large_for_old = InputOrder {
  ..thirds,
  seller_currency: "JPY",
  rate: "150",
  goods: "9e14",
  kept_fees: "40",
  refund: ["9e14"],
}

// Runs the command with these orders on standard input, and `policy` as the file's condition.
pub fn run_on(command: Str, orders: [InputOrder], policy: Str = full_refund) -> CommandResult {
  run_command(command, input: input_json(orders, policy))
}

fn input_json(orders: [InputOrder], policy: Str) -> Text {
  object_json([
    ("policy", object_json([("refund_shipping", policy)])),
    ("orders", list_json(orders.map(order_json))),
  ])
}

fn order_json(order: InputOrder) -> Text {
  object_json([
    ("id", json.quote(order.id)),
    ("seller", order.seller.map(name => json.quote(name))),
    ("buyer_currency", json.quote(order.buyer_currency)),
    ("seller_currency", json.quote(order.seller_currency)),
    ("rate", order.rate),
    ("goods", order.goods),
    ("shipping", order.shipping),
    ("commission_percent", order.commission_percent),
    ("kept_fees", order.kept_fees),
    ("return_fee", order.return_fee),
    ("refund_shipping", order.refund_shipping),
    ("refund", list_json(order.refund)),
    ("paid", order.paid.map(amounts_json)),
    ("corrections", order.corrections.map(amounts_json)),
  ])
}

fn amounts_json(amounts: Amounts) -> Text {
  list_json(amounts.map(((to_buyer, from_seller)) => {
    object_json([("to_buyer", to_buyer), ("from_seller", from_seller)])
  }))
}

fn object_json(fields: [(Str, Text?)]) -> Text {
  written = fields.filter_map(((name, value)) => "{json.quote(name)}: {try value}")
  `{` + written.join(", ") + "}"
}

fn list_json(items: [Text]) -> Text { "[" + items.join(", ") + "]" }

pub fn refusal(message: Str) -> CommandResult {
  CommandResult { exit_code: 2, stderr: "refunds: {message}\n" }
}
