// These tests run the real main on a simulated machine.
import json
import server/scenarios { CommandResult, run_command }

pub const thirds_json: Str = embed "../samples/thirds.json"

pub fn with_tool(scene: fn()) {
  scenarios.run(main, autostart: false, files: [("thirds.json", thirds_json)], scene)
}

fn refusal(message: Str) -> CommandResult {
  CommandResult { exit_code: 2, stderr: "refunds: {message}\n" }
}

// An input with these orders, under the policy's `condition`.
fn input_of(condition: Str, orders: [Text]) -> Text {
  `{"policy": {"refund_shipping": "` + condition + `"}, "orders": [` + orders.join(", ") + "]}"
}

// The order in thirds.json, with other pieces and any more fields.
fn euro_entry(pieces: Str, more: [Text]) -> Text {
  `{"id": "A-1001", "buyer_currency": "USD", "seller_currency": "EUR", "rate": 0.9137, `
    + `"goods": 30.00, "shipping": 5.00, "commission_percent": 10, "kept_fees": 0.30, `
    + `"refund": [`
    + pieces
    + "]"
    + more.map(field => ", {field}").join("")
    + "}"
}

fn paid(payments: [(Str, Str)]) -> Text { `"paid": ` + amounts_json(payments) }
fn corrections(booked: [(Str, Str)]) -> Text { `"corrections": ` + amounts_json(booked) }

fn amounts_json(payments: [(Str, Str)]) -> Text {
  entries =
    payments.map(((buyer, seller)) => { "\{\"to_buyer\": {buyer}, \"from_seller\": {seller}}" })

  "[" + entries.join(", ") + "]"
}

fn thirds_entry(more: [Text]) -> Text { euro_entry("10.00, 10.00, 10.00", more) }

const ada = `"seller": "Ada"`

test "each command refuses more payments than pieces" with scenarios {
  entry = euro_entry("10.00", [paid([("10.00", "8.23"), ("10.00", "8.21")])])
  with_tool(() => {
    expect run_command(each("settle", "audit", "reconcile"), input: input_of("full_refund", [
      entry,
    ])) == refusal("order A-1001: paid has more entries than the refund has pieces")
  })
}

fn in_dollars(entry: Str, rate: Str) -> Text { entry.replace("EUR", "USD").replace("0.9137", rate) }

test "each command refuses one currency at a rate other than 1" with scenarios {
  entry = in_dollars(thirds_entry([]), each("0.9137", "1.000000000001", "2"))
  with_tool(() => {
    expect run_command(each("settle", "audit", "reconcile"), input: input_of("full_refund", [
      entry,
    ])) == refusal("order A-1001: the rate must be 1 when both currencies are the same")
  })
}

fn with_id(entry: Str, id: Str) -> Text { entry.replace("A-1001", id) }

test "settle and audit don't check the size of corrections" with scenarios {
  input = input_of("full_refund", [thirds_entry([corrections([("-450", "450")])])])
  command = each("settle", "audit --tries 9")
  with_tool(() => {
    expect run_command(command, input: input) == run_command(command, input: thirds_json)
  })
}

test "each command refuses an id that's repeated in another case, or with spaces" with scenarios {
  input = input_of("full_refund", [thirds_entry([ada]), with_id(thirds_entry([ada]), "a-1001 ")])
  with_tool(() => {
    expect run_command(each("settle", "audit", "reconcile"), input: input)
      == refusal("order a-1001 : it's listed twice")
  })
}

test "each command refuses a return fee that's more than the goods and shipping" with scenarios {
  entry = thirds_entry([ada, `"return_fee": ` + each("450", "35.01")])
  with_tool(() => {
    input = input_of("full_refund", [entry])
    expect run_command(each("settle", "audit", "reconcile"), input: input)
      == refusal("order A-1001: return_fee is more than the goods and shipping")
  })
}

// An order with one piece. The id and the name are written as JSON.
fn named_entry(id: Str, seller: Str, more: [Text] = []) -> Text {
  euro_entry("10.00", [`"seller": ` + seller] + more).replace(`"A-1001"`, id)
}

// Each is a character that's near an edge of the rules, with how it has to be shown.
table Mark  | written: Str | shown: Str {
  nul       | "\u{0}"      | `\u0000`
  tab       | "\t"         | `\u0009`
  line_feed | "\n"         | `\u000a`
  carriage  | "\r"         | `\u000d`
  escape    | "\u{1b}"     | `\u001b`
  last_low  | "\u{1f}"     | `\u001f`
  space     | " "          | " "
  tilde     | "~"          | "~"
  delete    | "\u{7f}"     | `\u007f`
  first_c1  | "\u{80}"     | `\u0080`
  last_c1   | "\u{9f}"     | `\u009f`
  pound     | "£"          | "£"
  euro      | "€"          | "€"
  backslash | `\`          | `\`
  equals    | "="          | "="
  plus      | "+"          | "+"
  minus     | "-"          | "-"
  at_sign   | "@"          | "@"
  comma     | ","          | ","
  quote     | `"`          | `"`
}

// Whatever the id and the name, each command prints what it does for a plain word, with just that
// word replaced.
test "every output and message shows an id or a name safely" (marks: List<Mark>) with scenarios {
  written = json.encode(marks.map(mark => mark.written).join(""))
  shown = marks.map(mark => mark.shown).join("")
  var cell = if shown.get(0) is some('=' | '+' | '-' | '@') { "'" + shown } else { shown }
  if cell.has(',') or cell.has('"') { cell = `"` + cell.replace(`"`, `""`) + `"` }

  entry = named_entry(`"WORD"`, `"WORD"`)
  overflowing = entry.replace("30.00", "9e14").replace("10.00", "9e14").replace("0.9137", "150")
  runs: List<(Str, Text)> = [
    ("settle", entry),
    ("audit --tries 1", entry),
    ("reconcile", entry),
    ("reconcile --totals", entry),
    ("settle", "{entry}, {entry}"),
    ("settle", named_entry(`"WORD"`, `""`, [paid([("1", "1")])])),
    ("reconcile", named_entry(`"WORD"`, `""`, [paid([("1", "1")])])),
    ("reconcile", named_entry(`"WORD"`, `""`, [corrections([("-1", "0")])])),
    ("audit", overflowing.replace("EUR", "JPY").replace("0.30", "40")),
  ]

  with_tool(() => {
    for (command, orders) in runs {
      input = input_of("full_refund", [orders])
      plain = run_command(command, input: input)
      expect (plain.stdout + plain.stderr).contains("WORD")
      in_output = if command.starts_with("reconcile") { cell[..] } else { shown[..] }
      expect run_command(command, input: input.replace(`"WORD"`, written)) == CommandResult {
        exit_code: plain.exit_code,
        stdout: plain.stdout.replace("WORD", in_output),
        stderr: plain.stderr.replace("WORD", shown),
      }
    }
  })
}

test "bad input prints only a message" with scenarios {
  with_tool(() => {
    expect run_command("audit --tries 0").exit_code == 2
    expect run_command("settle x") == refusal(`"x": no such file or folder`)
    expect run_command("settle", input: thirds_json.replace("[10.00", "[10.01"))
      == refusal("order A-1001: the refund comes to more than the goods")
    expect run_command("settle", input: thirds_json.replace("EUR", "ERU"))
      == refusal(`"orders[0].seller_currency": must be an ISO 4217 currency code, such as USD`)
  })
}

test "a reader that goes away ends the tool with 141" with scenarios {
  with_tool(() => {
    process = scenarios.start_command("settle thirds.json")
    process.close_output()
    expect process.wait_for_exit(1m) == 141
  })
}
