// What `reconcile` prints: CSV for the payouts team.
import ./orders { Order }
import ./reconcile { Row, stays_within_refund }
import ./totals { Total }

pub fn of_rows(orders: [Order]) -> Text {
  // Whatever was recorded, nobody is told to move more than a whole refund.
  proved require every order in orders { stays_within_refund(order) }

  var sheet = "order,seller,entry,to_buyer,buyer_currency,from_seller,seller_currency,overpaid\n"
  for order in orders {
    for row in reconcile.rows(order) { sheet.add(row_line(order, row)) }
  }

  sheet
}

fn row_line(order: Order, row: Row) -> Text {
  entry: Text = match row.entry {
    :piece(number) => "{number}"
    :correction => "correction"
  }

  to_buyer = "{order.buyer.format(row.to_buyer)},{order.buyer}"
  from_seller = "{order.seller.format(row.from_seller)},{order.seller}"
  overpaid = order.buyer.format(row.overpaid)
  "{field(order.id)},{field(order.seller_name)},{entry},{to_buyer},{from_seller},{overpaid}\n"
}

pub fn of_totals(orders: [Order]) -> Text {
  proved require every order in orders { stays_within_refund(order) }

  "seller,currency,pieces,corrections,from_seller\n" + totals.of(orders).map(total_line).join("")
}

fn total_line(total: Total) -> Text {
  currency = total.account.currency
  amounts = [total.pieces, total.corrections, total.pieces + total.corrections]
  columns = amounts.map(amount => currency.format(amount)).join(",")
  "{field(total.account.seller)},{currency},{columns}\n"
}

// Whether this UTF-8 has any of U+0000 to U+001F, or of U+007F to U+009F.
spec fn has_control(bytes: [u8]) -> Bool {
  any at, byte in bytes {
    byte < 0x20 or byte == 0x7f or (at > 0 and bytes[at - 1] == 0xc2 and byte < 0xa0)
  }
}

const needs_quotes = ascii_set(",\"\r\n")

// The csv library would also quote a field that starts with a byte-order mark.
fn field(text: Str) -> Text {
  claim not has_control(result)

  // A spreadsheet takes off any quotes, and then looks at the first character.
  spec first = if result.starts_with(`"`) { result.get(1) } else { result.get(0) }
  claim first is not some('=' | '+' | '-' | '@')

  if text.find_in(needs_quotes) is none { text } else { `"` + text.replace(`"`, `""`) + `"` }
}

expect field("") == "" and field(" a'b;\t=é ") == " a'b;\t=é " and field("\u{feff}a") == "\u{feff}a"
expect field(`a, "b"`) == `"a, ""b"""` and field("a,") == `"a,"` and field(`"`) == `""""`
expect field("a\nb") == "\"a\nb\"" and field("a\r") == "\"a\r\""
