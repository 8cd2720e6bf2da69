// What `reconcile` prints: CSV for the payouts team.
import ./names { has_control }
import ./orders { Order }
import ./reconcile { Row, stays_within_refund }
import ./totals { Total }

pub fn of_rows(orders: [Order]) -> Text {
  // Whatever was recorded, nobody is told to move more than a whole refund.
  proved require every order in orders { stays_within_refund(order) }

  var sheet = "order,seller,entry,to_buyer,buyer_currency,from_seller,seller_currency,overpaid\n"
  for order in orders {
    id_and_seller = "{field(order.id)},{field(order.seller_name)}"
    for row in reconcile.rows(order) { sheet.add(row_line(order, id_and_seller, row)) }
  }

  sheet
}

fn row_line(order: Order, id_and_seller: Str, row: Row) -> Text {
  entry: Text = match row.kind {
    :piece(number) => "{number}"
    :correction => "correction"
  }

  to_buyer = "{order.buyer_currency.format(row.to_buyer)},{order.buyer_currency}"
  from_seller = "{order.seller_currency.format(row.from_seller)},{order.seller_currency}"
  overpaid = order.buyer_currency.format(row.overpaid)
  "{id_and_seller},{entry},{to_buyer},{from_seller},{overpaid}\n"
}

pub fn of_totals(orders: [Order]) -> Text {
  proved require every order in orders { stays_within_refund(order) }

  "seller,currency,pieces,corrections,from_seller\n" + totals.of(orders).map(total_line).join("")
}

fn total_line(total: Total) -> Text {
  currency = total.account.currency
  amounts = [total.pieces, total.corrections, total.pieces + total.corrections]
  columns = amounts.map(amount => currency.format(amount)).join(",")
  "{field(total.account.seller_name)},{currency},{columns}\n"
}

const starts_formula = ascii_set("=+-@")
const needs_quotes = ascii_set(",\"")

// The csv library would also quote a field that starts with a byte-order mark.
fn field(text: Str) -> Text {
  claim not has_control(result)

  // A spreadsheet takes off any quotes, and then looks at the first character.
  spec first = if result.starts_with(`"`) { result.get(1) } else { result.get(0) }
  claim first is not some('=' | '+' | '-' | '@')

  var cell = names.escaped(text)
  if cell.get(0) is some(byte) and starts_formula.has(byte) { cell = "'" + cell }
  if cell.find_in(needs_quotes) is none { cell } else { `"` + cell.replace(`"`, `""`) + `"` }
}

expect field("") == "" and field(" a'b;=é ") == " a'b;=é " and field("\u{feff}a") == "\u{feff}a"
expect field(`a, "b"`) == `"a, ""b"""` and field("a,") == `"a,"` and field(`"`) == `""""`
expect field("a\nb") == `a\u000ab` and field("a\r") == `a\u000d` and field("\t=") == `\u0009=`
