const valid = `{"policy": {"refund_shipping": "full_refund"}, "orders": [` + order_json + "]}"

const order_json = `{"id": "A", "buyer_currency": "KWD", "seller_currency": "JPY", "rate": 485.2, `
  + `"goods": 12.345, "shipping": 1.5, "commission_percent": 12.5, "kept_fees": 40, `
  + `"refund": [2, 0.005]}`

fn parse_with(from: Str, to: Str) -> List<Order> { parse(valid.replace(from, to)) }

test "amounts are read in each currency's smallest unit" {
  [order] = parse(valid) else panic("there's one order")
  terms = order.refund.sale.terms
  expect (terms.goods, terms.shipping, terms.kept_fees, terms.commission)
    == (12_345, 1500, 40, 125_000)
  expect order.refund.sale.seller_goods == 5990
  expect order.refund.pieces == [2000, 5]
}

fn condition_of(written: Str) -> ShippingCondition {
  parse_with(`"full_refund"`, written)[0].refund.condition
}

test "each of the policy's conditions is read" {
  expect condition_of(`"never"`) == :not_refunded
  expect condition_of(`"any_refund"`) == :any_refund
  expect condition_of(`{"at_least_percent": 62.5}`) == :at_least(625_000)
  expect condition_of(`"full_refund"`) == :full_refund
  expect condition_of(each(`"sometimes"`, `{"at_least_percent": 101}`)) fails json.Error { .. }
}

// The valid order, with one more field.
fn order_with(field: Str) -> Text { order_json.replace(`"refund":`, field + `, "refund":`) }

test "an order's own condition replaces the file's, for that order alone" {
  written = each(`"never"`, `"any_refund"`, `{"at_least_percent": 62.5}`, `"full_refund"`)
  own = order_with(`"refund_shipping": ` + written).replace(`"A"`, `"B"`)
  input = valid.replace(`"full_refund"`, `{"at_least_percent": 1}`)
  expect parse(input.replace(order_json, "{own}, {order_json}"))
      .map(order => order.refund.condition)
    == [condition_of(written), :at_least(10_000)]
}

test "an order's own condition has only the forms that the policy's has" {
  written = each(`"sometimes"`, `{"at_least_percent": 101}`, "null")
  expect parse_with(order_json, order_with(`"refund_shipping": ` + written)) fails json.Error { .. }
}

fn payments_of(written: Str) -> List<Payment> {
  parse_with(order_json, order_with(`"paid": ` + written))[0].paid
}

const payment_json = `{"to_buyer": 2.001, "from_seller": 849}`

test "payments are read in order, each amount in its own currency" {
  expect parse(valid)[0].paid == [] and payments_of("[]") == []
  expect payments_of("[{payment_json}, " + `{"to_buyer": 0, "from_seller": 2.0}]`)
    == [Payment { to_buyer: 2.001, from_seller: 849 }, Payment { to_buyer: 0, from_seller: 2 }]
}

fn payments_with(from: Str, to: Str) -> List<Payment> {
  payments_of("[{payment_json.replace(from, to)}]")
}

test "a payment needs a piece, and both of its amounts" {
  expect payments_of("[{payment_json}, {payment_json}, {payment_json}]") fails BadOrder {
    id: "A",
    problem: :too_many_payments,
  }

  expect payments_with(each(`"to_buyer": 2.001, `, `, "from_seller": 849`), "") fails json.Error {
    ..,
  }

  expect payments_of("null") fails json.Error { path: "orders[0].paid", .. }
}

test "a payment can have two places in a currency with fewer" {
  expect payments_with("849", "849.97") == [Payment { to_buyer: 2.001, from_seller: 849.97 }]
}

test "a payment's amounts are otherwise refused as any other is" {
  expect payments_with("2.001", "2.0001") fails BadOrder {
    problem: :too_many_places("to_buyer", "KWD"),
    ..,
  }

  expect payments_with("849", each("849.505", "849.0001")) fails BadOrder {
    problem: :too_many_places("from_seller", "JPY"),
    ..,
  }

  expect payments_with("849", each("-1", "1e30")) fails json.Error {
    path: "orders[0].paid[0].from_seller",
    ..,
  }
}

fn seller_of(written: Str) -> Text {
  parse_with(order_json, order_with(`"seller": ` + written))[0].seller_name
}

test "a seller is a name, which is empty if it's left out" {
  expect parse(valid)[0].seller_name == "" and seller_of(`" Ada, \"A\""`) == ` Ada, "A"`
  expect seller_of(each("null", "7")) fails json.Error { path: "orders[0].seller", .. }
}

fn corrections_of(written: Str) -> List<Correction> {
  parse_with(order_json, order_with(`"corrections": ` + written))[0].corrections
}

fn corrections_with(from: Str, to: Str) -> List<Correction> {
  corrections_of("[{payment_json.replace(from, to)}]")
}

test "corrections can be negative, and can outnumber the pieces" {
  expect parse(valid)[0].corrections == []
  negative = payment_json.replace(": ", ": -")
  expect corrections_of("[{negative}, {payment_json}, {negative}]")
      .map(correction => (correction.to_buyer, correction.from_seller))
    == [(-2001, -849), (2001, 849), (-2001, -849)]
}

test "a correction needs both of its amounts, in its currency's places" {
  expect corrections_with("2.001", each("2.0001", "-2.0001")) fails BadOrder {
    problem: :too_many_places("a correction's to_buyer", "KWD"),
    ..,
  }

  expect corrections_with("849", each("849.5", "-0.01")) fails BadOrder {
    problem: :too_many_places("a correction's from_seller", "JPY"),
    ..,
  }

  expect corrections_with(`"to_buyer": 2.001, `, "") fails json.Error { .. }
  expect corrections_of("null") fails json.Error { path: "orders[0].corrections", .. }
}

test "a correction of either sign has the limit that any amount has" {
  sign = each(1, -1)
  expect corrections_with("849", "{sign * 922_337_203_685_477}")[0].from_seller
    == sign * 922_337_203_685_477
  expect corrections_with("849", "{sign * 922_337_203_685_478}") fails json.Error {
    path: "orders[0].corrections[0].from_seller",
    ..,
  }
}

fn return_fee_of(written: Str) -> Amount {
  parse_with(order_json, order_with(`"return_fee": ` + written))[0].refund.sale.terms.return_fee
}

test "a return fee is in the buyer's currency, and is 0 if it's left out" {
  expect parse(valid)[0].refund.sale.terms.return_fee == 0 and return_fee_of("0.755") == 755
  largest = order_with(`"return_fee": 12.345`).replace("12.345", "922337203685477.580")
  expect parse_with(order_json, largest)[0].refund.sale.terms.return_fee == 922_337_203_685_477_580
}

test "a return fee can be as much as the goods and shipping, however little is refunded" {
  expect return_fee_of("13.845") == 13_845
  expect return_fee_of(each("13.846", "922337203685477.580")) fails BadOrder {
    problem: :fee_exceeds_sale,
    ..,
  }
}

test "a return fee is refused as shipping is" {
  expect return_fee_of("0.7555") fails BadOrder {
    problem: :too_many_places("return_fee", "KWD"),
    ..,
  }

  expect return_fee_of(each("-0.001", "null", "922337203685477.581")) fails json.Error {
    path: "orders[0].return_fee",
    ..,
  }
}

test "an order that can't be right is refused" {
  expect parse_with("[2,", "[12.341,") fails BadOrder { id: "A", problem: :exceeds_goods }
  expect parse_with("[2,", "[0,") fails BadOrder { id: "A", problem: :empty_piece }
  expect parse_with(": 40", ": 40.5") fails BadOrder {
    problem: :too_many_places("kept_fees", "JPY"),
    ..,
  }

  expect parse_with("0.005", "0.0005") fails BadOrder {
    problem: :too_many_places("refund", "KWD"),
    ..,
  }

  expect parse_with(order_json, "{order_json}, {order_json}") fails BadOrder {
    problem: :repeated_id,
    ..,
  }

  expect parse(
    valid.replace("12.345", "900000000000000").replace("485.2", "20000")
  ) fails BadOrder { problem: :too_large, .. }
}

fn are_repeats(id: Str, later: Str) -> Bool {
  listed = [id, later].map(each_id => order_json.replace(`"A"`, json.encode(Text(each_id))))
  _ = parse_with(order_json, listed.join(", ")) catch refused {
    expect refused is BadOrder { id: named, problem: :repeated_id } and named == later
    return true
  }

  false
}

test "ids are repeats whatever the spaces at their ends, and the case of A to Z" {
  (before, after) = (each("", " ", "   "), each("", " ", "   "))
  expect are_repeats(
    each("az-1 é", " AZ-1 é "),
    before + each("az-1 é", "Az-1 é", "aZ-1 é") + after,
  )
  expect are_repeats("", before)
}

test "ids that differ in any other way aren't repeats" {
  expect not are_repeats("a 1", each("a1", "a  1", "a 1\t", "\na 1", "a 1\u{a0}", "a 01"))
  expect not are_repeats("é", "É") and not are_repeats("[@", "\{`")
  expect not are_repeats("a\n", `a\u000a`)
}

test "a value that's out of range or misspelled is refused, and never rounded" {
  expect parse_with("JPY", "JYP") fails json.Error { path: "orders[0].seller_currency", .. }
  expect parse_with("485.2", each("0", "1.0000000000001")) fails json.Error {
    path: "orders[0].rate",
    ..,
  }

  expect parse_with("12.345", each("-1", "12.34501", "1e30")) fails json.Error {
    path: "orders[0].goods",
    ..,
  }

  expect parse_with("12.5", "100.01") fails json.Error { path: "orders[0].commission_percent", .. }
  expect parse_with("kept_fees", "kept_fee") fails json.Error { .. }
}

test "damaged input never panics" (position: u16, new_byte: u8?) {
  var input = copy valid.bytes
  index = Int(position) % input.size
  if new_byte is some(byte) { input[index] = byte } else { input.truncate(index) }
  orders = parse(input) catch _ { return }
  for order in orders {
    expect order.refund.reversals().size == order.refund.pieces.size
  }
}
