// What `audit` prints.
import unicode
import ./audit { Audit, Finding, Harm }
import ./orders { Order }
import ./outcome { Outcome }
import ./ratio { Amount }
import ./statement

pub fn text(order: Order, audited: Audit?) -> Text {
  heading = statement.heading(order)
  found = audited else return heading + "There's nothing to split.\n"
  owed = order.refund.at_once()
  to_buyer = "{order.buyer_currency.format(owed.to_buyer())} {order.buyer_currency}"
  from_seller = "{order.seller_currency.format(owed.from_seller())} {order.seller_currency}"
  heading
    + "New, on any split: buyer gets {to_buyer}, seller pays {from_seller}\n"
    + "Old, at once:      {describe(order, found.at_once)}\n"
    + "Old, as given:     {describe(order, found.as_given)}\n"
    + search_results(order, found)
}

pub fn summary(affected: Size, order_count: Size) -> Text {
  "The old function went wrong on {affected} of {order_count.with_noun("order", "orders")}.\n"
}

fn describe(order: Order, outcome: Outcome) -> Text {
  if outcome.is_clean() { return "the same" }
  Harm.all
    .filter(harm => harm.size(outcome) > 0)
    .map(harm => "{harm.title} {money(order, harm, harm.size(outcome))}")
    .join(", ")
}

fn search_results(order: Order, found: Audit) -> Text {
  tried = found.tried.with_noun("split", "splits")
  extent = match found.coverage {
    :every_split => "all that --max-pieces allows"
    :sample => "a sample"
  }

  title = "Old, on {tried} ({extent}):"
  if found.findings.is_empty() { return "{title} the same\n" }
  var rows: List<List<Text>> = [["", "splits", "worst", "pieces"]]
  for finding in found.findings { rows.push(row(order, finding)) }
  "{title}\n" + unicode.format_table(rows, [:left, :right, :right, :left])
}

fn row(order: Order, finding: Finding) -> List<Text> {
  [
    "  {finding.harm.title}",
    finding.count.with_commas(),
    money(order, finding.harm, finding.worst),
    sequence(order, finding.pieces),
  ]
}

fn money(order: Order, harm: Harm, ten_thousandths: i128) -> Text {
  currency = order.currency_of(harm.in_currency_of)
  "{currency.format_ten_thousandths(ten_thousandths)} {currency}"
}

// Writes a run of equal pieces once, as in "29.75 + 5 x 0.05".
fn sequence(order: Order, pieces: [Amount]) -> Text {
  runs = pieces.chunks_by(piece => piece).map(run => {
    piece = order.buyer_currency.format(run[0])
    if run.size == 1 { piece } else { "{run.size} x {piece}" }
  })

  runs.join(" + ")
}
