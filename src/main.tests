// These tests run the real main on a simulated machine.
import json
import server/scenarios { CommandResult, run_command }

pub const thirds_json: Str = embed "../samples/thirds.json"

pub fn with_tool(scene: fn()) {
  scenarios.run(main, autostart: false, files: [("thirds.json", thirds_json)], scene)
}

fn refusal(message: Str) -> CommandResult {
  CommandResult { exit_code: 2, stderr: "refunds: {message}\n" }
}

// An input with these orders, under the policy's `condition`.
fn input_of(condition: Str, orders: [Text]) -> Text {
  `{"policy": {"refund_shipping": "` + condition + `"}, "orders": [` + orders.join(", ") + "]}"
}

// The order in thirds.json, with other pieces and any more fields.
fn euro_entry(pieces: Str, more: [Text]) -> Text {
  `{"id": "A-1001", "buyer_currency": "USD", "seller_currency": "EUR", "rate": 0.9137, `
    + `"goods": 30.00, "shipping": 5.00, "commission_percent": 10, "kept_fees": 0.30, `
    + `"refund": [`
    + pieces
    + "]"
    + more.map(field => ", {field}").join("")
    + "}"
}

fn paid(payments: [(Str, Str)]) -> Text { `"paid": ` + amounts_json(payments) }
fn corrections(booked: [(Str, Str)]) -> Text { `"corrections": ` + amounts_json(booked) }

fn amounts_json(payments: [(Str, Str)]) -> Text {
  entries =
    payments.map(((buyer, seller)) => { "\{\"to_buyer\": {buyer}, \"from_seller\": {seller}}" })

  "[" + entries.join(", ") + "]"
}

const own_any_refund = `"refund_shipping": "any_refund"`

// The first order in currencies.json, refunded in full.
fn yen_entry(payments: [(Str, Str)]) -> Text {
  `{"id": "B-2002", "buyer_currency": "USD", "seller_currency": "JPY", "rate": 149.37, `
    + `"goods": 59.99, "shipping": 4.99, "commission_percent": 12.5, "kept_fees": 40, `
    + `"refund": [20.00, 9.99, 30.00], `
    + paid(payments)
    + "}"
}

fn thirds_entry(more: [Text]) -> Text { euro_entry("10.00, 10.00, 10.00", more) }

fn paid_with_shipping() -> Text { paid([("15.00", "12.80")]) }

const ada = `"seller": "Ada"`
const sato = `"seller": "Sato, \"Ken\""`

// The first order in currencies.json, with two pieces that the old function paid.
fn old_yen_entry(more: [Text]) -> Text {
  yen_entry([("20.00", "2613.97"), ("9.92", "1296.53")])
    .replace("9.99, 30.00]", "9.92]" + more.map(field => ", {field}").join(""))
}

test "each command refuses more payments than pieces" with scenarios {
  entry = euro_entry("10.00", [paid([("10.00", "8.23"), ("10.00", "8.21")])])
  with_tool(() => {
    expect run_command(each("settle", "audit", "reconcile"), input: input_of("full_refund", [
      entry,
    ])) == refusal("order A-1001: paid has more entries than the refund has pieces")
  })
}

fn in_dollars(entry: Str, rate: Str) -> Text { entry.replace("EUR", "USD").replace("0.9137", rate) }

test "each command refuses one currency at a rate other than 1" with scenarios {
  entry = in_dollars(thirds_entry([]), each("0.9137", "1.000000000001", "2"))
  with_tool(() => {
    expect run_command(each("settle", "audit", "reconcile"), input: input_of("full_refund", [
      entry,
    ])) == refusal("order A-1001: the rate must be 1 when both currencies are the same")
  })
}

fn with_id(entry: Str, id: Str) -> Text { entry.replace("A-1001", id) }

// What the old function paid for the sample's first two thirds_json, and any later payments.
fn old_thirds(later: [(Str, Str)] = []) -> Text {
  paid([("10.00", "8.23"), ("10.00", "8.23")] + later)
}

// The second order in currencies.json, with two pieces that the old function paid.
fn old_dinar_entry(later: [(Str, Str)], more: [Text]) -> Text {
  `{"id": "C-3003", "buyer_currency": "KWD", "seller_currency": "USD", "rate": 3.2573, `
    + `"goods": 12.345, "shipping": 1.500, "commission_percent": 8, "kept_fees": 0.30, `
    + `"refund": [4.114, 4.114, 4.117], `
    + paid([("4.110", "12.32"), ("4.110", "12.32")] + later)
    + more.map(field => ", {field}").join("")
    + "}"
}

// An order whose first piece is just short of half, and which the old function paid with shipping.
fn early_shipping_entry(id: Str, pieces: Str, later: [(Str, Str)], more: [Text]) -> Text {
  "\{\"id\": \"{id}\", \"refund\": [{pieces}], "
    + `"seller": "Noor", "buyer_currency": "KWD", "seller_currency": "USD", "rate": 3.2573, `
    + `"goods": 1200.000, "shipping": 5.000, "commission_percent": 10, `
    + paid([("605.000", "1775.23")] + later)
    + more.map(field => ", {field}").join("")
    + "}"
}

fn reconcile_under_full_refund(orders: [Text]) -> CommandResult {
  run_command("reconcile", input: input_of("full_refund", orders))
}

fn sheet_of(rows: [Text]) -> CommandResult {
  header = "order,seller,entry,to_buyer,buyer_currency,from_seller,seller_currency,overpaid\n"
  CommandResult { stdout: header + rows.map(row => "{row}\n").join("") }
}

test "reconcile lists each order's due pieces, and then its correction" with scenarios {
  orders = [
    thirds_entry([ada, old_thirds()]),
    with_id(euro_entry("10.00, 10.00", [ada]), "A-1002"),
    with_id(euro_entry("", [ada]), "A-1003"),
  ]

  with_tool(() => {
    expect reconcile_under_full_refund(orders) == sheet_of([
      "A-1001,Ada,3,15.00,USD,12.80,EUR,0.00",
      "A-1001,Ada,correction,0.00,USD,-0.02,EUR,0.00",
      "A-1002,Ada,1,10.00,USD,8.23,EUR,0.00",
      "A-1002,Ada,2,10.00,USD,8.21,EUR,0.00",
    ])
  })
}

test "reconcile corrects yen and dinars, and quotes a name that needs it" with scenarios {
  with_tool(() => {
    expect reconcile_under_full_refund([old_yen_entry([sato]), old_dinar_entry([], [])])
      == sheet_of([
        `B-2002,"Sato, ""Ken""",correction,0.00,USD,-1,JPY,0.00`,
        "C-3003,,3,5.617,KWD,17.22,USD,0.000",
        "C-3003,,correction,0.008,KWD,0.02,USD,0.000",
      ])
  })
}

test "what a buyer was overpaid waits for later pieces" with scenarios {
  booked = corrections([("-0.002", "-16.30")])
  orders = [
    early_shipping_entry("K-1", "599.996", [], []),
    early_shipping_entry("K-2", "599.996, 0.002", [], []),
    early_shipping_entry("K-3", "599.996, 0.002, 100.000", [("0.002", "0.00")], [booked]),
  ]

  input = input_of("half", orders).replace(`"half"`, `{"at_least_percent": 50}`)
  with_tool(() => {
    expect run_command("reconcile", input: input) == sheet_of([
      "K-1,Noor,correction,0.000,KWD,-16.30,USD,5.004",
      "K-2,Noor,2,0.002,KWD,0.00,USD,0.000",
      "K-2,Noor,correction,-0.002,KWD,-16.30,USD,5.002",
      "K-3,Noor,3,105.000,KWD,309.45,USD,0.000",
      "K-3,Noor,correction,-5.002,KWD,0.00,USD,0.000",
    ])
  })
}

test "once the rows are recorded, reconcile prints only its header" with scenarios {
  orders = [
    thirds_entry([ada, old_thirds([("15.00", "12.80")]), corrections([("0.00", "-0.02")])]),
    old_yen_entry([sato, corrections([("0.00", "-1")])]),
    old_dinar_entry([("5.617", "17.22")], [corrections([("0.008", "0.02")])]),
    early_shipping_entry(
      "K-3",
      "599.996, 0.002, 100.000",
      [("0.002", "0.00"), ("105.000", "309.45")],
      [
        corrections([("-0.002", "-16.30"), ("-5.002", "0.00")]),
        `"refund_shipping": {"at_least_percent": 50}`,
      ],
    ),
  ]

  with_tool(() => {
    expect reconcile_under_full_refund(orders) == sheet_of([])
    expect reconcile_under_full_refund([]) == sheet_of([])
  })
}

test "reconcile refuses the first payment that neither function makes" with scenarios {
  edited = thirds_entry([ada, paid([("10.00", "8.23"), ("10.00", "8.22")])])
  with_tool(() => {
    input = input_of("full_refund", [old_yen_entry([sato]), edited])
    expect run_command(each("reconcile", "reconcile --totals"), input: input) == refusal(
      "order A-1001: piece 2 was paid as 10.00 USD and 8.22 EUR, but comes to 10.00 USD and 8.21 EUR"
    )
  })
}

test "reconcile reports a bad order ahead of that" with scenarios {
  orders = [thirds_entry([paid_with_shipping()]), old_yen_entry([corrections([("0", "-0.5")])])]
  with_tool(() => {
    expect reconcile_under_full_refund(orders)
      == refusal("order B-2002: a correction's from_seller has more decimal places than JPY does")
  })
}

const totals_header = "seller,currency,pieces,corrections,from_seller\n"

fn totals_under_full_refund(orders: [Text]) -> CommandResult {
  run_command("reconcile --totals", input: input_of("full_refund", orders))
}

test "--totals adds up the rows for each seller and currency" with scenarios {
  corrected_twice = corrections([("0.00", "-0.02"), ("0.00", "-0.02")])
  paid_rightly = paid([("10.00", "8.23"), ("10.00", "8.21"), ("15.00", "12.80")])
  orders = [
    old_yen_entry([`"seller": "ada"`]),
    old_dinar_entry([], [ada]),
    thirds_entry([ada, old_thirds()]),
    with_id(thirds_entry([ada, old_thirds([("15.00", "12.80")]), corrected_twice]), "A-1004"),
    with_id(euro_entry("10.00", [`"seller": ""`]), "A-1002"),
    with_id(thirds_entry([`"seller": "Bo"`, paid_rightly]), "A-1005"),
  ]

  expected = """
    ,EUR,8.23,0.00,8.23
    Ada,EUR,12.80,0.00,12.80
    Ada,USD,17.22,0.02,17.24
    ada,JPY,0,-1,-1

    """

  with_tool(() => {
    expect totals_under_full_refund(orders) == CommandResult { stdout: totals_header + expected }
  })
}

test "--totals always has a header, and quotes a name that needs it" with scenarios {
  with_tool(() => {
    expect totals_under_full_refund([]) == CommandResult { stdout: totals_header }
    expect totals_under_full_refund([old_yen_entry([sato])])
      == CommandResult { stdout: totals_header + `"Sato, ""Ken""",JPY,0,-1,-1` + "\n" }
  })
}

const label_fee = `"return_fee": 4.50`

test "reconcile takes the return fee once, and corrects the old function for it" with scenarios {
  orders = [
    euro_entry("10.00, 10.00", [ada, label_fee]),
    with_id(thirds_entry([ada, label_fee, paid([("5.50", "8.23")])]), "A-1002"),
    with_id(thirds_entry([ada, label_fee, old_thirds()]), "A-1003"),
    with_id(thirds_entry([ada, label_fee, old_thirds([("15.00", "12.80")])]), "A-1004"),
  ]

  with_tool(() => {
    expect reconcile_under_full_refund(orders) == sheet_of([
      "A-1001,Ada,1,5.50,USD,8.23,EUR,0.00",
      "A-1001,Ada,2,10.00,USD,8.21,EUR,0.00",
      "A-1002,Ada,2,10.00,USD,8.21,EUR,0.00",
      "A-1002,Ada,3,15.00,USD,12.80,EUR,0.00",
      "A-1003,Ada,3,15.00,USD,12.80,EUR,0.00",
      "A-1003,Ada,correction,-4.50,USD,-0.02,EUR,0.00",
      "A-1004,Ada,correction,0.00,USD,-0.02,EUR,4.50",
    ])
  })
}

test "reconcile never charges a buyer for a return fee that's more than a piece" with scenarios {
  orders = [
    euro_entry("3.00", [ada, label_fee]),
    with_id(euro_entry("3.00, 10.00", [ada, label_fee, paid([("0.00", "2.47")])]), "A-1002"),
    with_id(euro_entry("3.00", [ada, label_fee, paid([("3.00", "2.47")])]), "A-1003"),
  ]

  with_tool(() => {
    expect reconcile_under_full_refund(orders) == sheet_of([
      "A-1001,Ada,1,0.00,USD,2.47,EUR,0.00",
      "A-1002,Ada,2,8.50,USD,8.22,EUR,0.00",
      "A-1003,Ada,correction,0.00,USD,0.00,EUR,3.00",
    ])
  })
}

// An order that's in yen on both sides, with half of it refunded.
fn half_yen_entry(return_fee: Str) -> Text {
  `{"id": "Y-4004", "seller": "Bo", "buyer_currency": "JPY", "seller_currency": "JPY", "rate": 1, `
    + `"goods": 8000, "shipping": 600, "commission_percent": 12.5, "refund": [4000], `
    + `"refund_shipping": {"at_least_percent": 50}, "return_fee": `
    + return_fee
    + "}"
}

test "a return fee has to fit the buyer's currency" with scenarios {
  with_tool(() => {
    expect reconcile_under_full_refund([half_yen_entry("700.50")])
      == refusal("order Y-4004: return_fee has more decimal places than JPY does")
  })
}

// The sample, once the old function has paid all of it.
fn corrected_entry(booked: [(Str, Str)], more: [Text] = []) -> Text {
  thirds_entry([ada, old_thirds([("15.00", "12.80")]), corrections(booked)] + more)
}

test "reconcile refuses corrections that take back more than was paid" with scenarios {
  with_tool(() => {
    input = input_of("full_refund", [corrected_entry([("-450", "-0.02")], [label_fee])])
    expect run_command(each("reconcile", "reconcile --totals"), input: input)
      == refusal("order A-1001: corrections of -450.00 USD are too large")
    expect reconcile_under_full_refund([corrected_entry([("-35.01", "0")])])
      == refusal("order A-1001: corrections of -35.01 USD are too large")
    expect reconcile_under_full_refund([corrected_entry([("0", "-29.27")])])
      == refusal("order A-1001: corrections of -29.27 EUR are too large")
  })
}

test "reconcile refuses corrections that add more than the sale" with scenarios {
  with_tool(() => {
    expect totals_under_full_refund([corrected_entry([("0.00", "31.98"), ("0.00", "0.01")])])
      == refusal("order A-1001: corrections of 31.99 EUR are too large")
    expect reconcile_under_full_refund([corrected_entry([("35.01", "0")])])
      == refusal("order A-1001: corrections of 35.01 USD are too large")
  })
}

test "corrections can reach either limit, and only their total counts" with scenarios {
  orders = [
    corrected_entry([("-35.00", "-29.26")]),
    with_id(corrected_entry([("35.00", "31.98")]), "A-1002"),
    with_id(corrected_entry([("-450", "-0.02"), ("450", "0.00")], [label_fee]), "A-1003"),
    with_id(euro_entry("30.00", [ada, `"return_fee": 35.00`]), "A-1004"),
  ]

  with_tool(() => {
    expect reconcile_under_full_refund(orders) == sheet_of([
      "A-1001,Ada,correction,35.00,USD,29.24,EUR,0.00",
      "A-1002,Ada,correction,0.00,USD,-32.00,EUR,35.00",
      "A-1003,Ada,correction,0.00,USD,0.00,EUR,4.50",
      "A-1004,Ada,1,0.00,USD,29.24,EUR,0.00",
    ])
  })
}

test "corrections can take back the total of paid as it's rounded" with scenarios {
  // The old function took 3910.50 JPY.
  with_tool(() => {
    expect reconcile_under_full_refund([old_yen_entry([corrections([("0", "-3911")])])])
      == sheet_of(["B-2002,,correction,0.00,USD,3910,JPY,0.00"])
    expect reconcile_under_full_refund([old_yen_entry([corrections([("0", "-3912")])])])
      == refusal("order B-2002: corrections of -3912 JPY are too large")
  })
}

test "the first corrections that are too large are reported, after any other fault" with scenarios {
  both_sides = corrected_entry([("36", "-30")])
  sellers_side = with_id(corrected_entry([("0", "32")]), "A-1002")
  with_tool(() => {
    expect reconcile_under_full_refund([both_sides, sellers_side])
      == refusal("order A-1001: corrections of 36.00 USD are too large")
    expect reconcile_under_full_refund([sellers_side, both_sides])
      == refusal("order A-1002: corrections of 32.00 EUR are too large")
    expect reconcile_under_full_refund([both_sides, with_id(euro_entry("0", []), "A-1002")])
      == refusal("order A-1002: a piece of the refund is zero")
    expect reconcile_under_full_refund([both_sides, yen_entry([("20", "2615")])]) == refusal(
      "order B-2002: piece 1 was paid as 20.00 USD and 2615 JPY, but comes to 20.00 USD and 2614 JPY"
    )
  })
}

test "settle and audit don't check the size of corrections" with scenarios {
  input = input_of("full_refund", [thirds_entry([corrections([("-450", "450")])])])
  command = each("settle", "audit --tries 9")
  with_tool(() => {
    expect run_command(command, input: input) == run_command(command, input: thirds_json)
  })
}

// The sample with a return fee, and with a seller who's paid in yen.
fn yen_seller_entry(pieces: Str, payments: [(Str, Str)]) -> Text {
  euro_entry(pieces, [ada, label_fee, paid(payments)])
    .replace("EUR", "JPY")
    .replace("0.9137", "149.37")
    .replace(`"kept_fees": 0.30, `, "")
}

test "reconcile accepts a payment with any of the fee taken off, and corrects it" with scenarios {
  halves = "10.00, 10.00"
  orders = [
    yen_seller_entry(halves, [("10.00", "1345")]),
    with_id(yen_seller_entry(halves, [("5.50", "1344.33")]), "A-1002"),
    with_id(thirds_entry([ada, label_fee, paid([("10.00", "8.23"), ("5.50", "8.21")])]), "A-1003"),
    with_id(
      euro_entry(halves, [ada, label_fee, paid([("5.50", "8.23"), ("5.50", "8.23")])]),
      "A-1004",
    ),
    with_id(euro_entry(halves, [ada, label_fee, paid([("7.00", "8.23")])]), "A-1005"),
  ]

  with_tool(() => {
    expect reconcile_under_full_refund(orders) == sheet_of([
      "A-1001,Ada,2,10.00,USD,1343,JPY,0.00",
      "A-1001,Ada,correction,-4.50,USD,0,JPY,0.00",
      "A-1002,Ada,2,10.00,USD,1343,JPY,0.00",
      "A-1002,Ada,correction,0.00,USD,1,JPY,0.00",
      "A-1003,Ada,3,15.00,USD,12.80,EUR,0.00",
      "A-1004,Ada,correction,4.50,USD,-0.02,EUR,0.00",
      "A-1005,Ada,2,10.00,USD,8.21,EUR,0.00",
      "A-1005,Ada,correction,-1.50,USD,0.00,EUR,0.00",
    ])
  })
}

test "with a fee too, both amounts have to come from one function" with scenarios {
  // The new function gives 4.114 and 12.33, and the old one 4.110 and 12.32.
  entry = old_dinar_entry([], [`"return_fee": 0.002`]).replace("4.110", "4.112")
  with_tool(() => {
    expect reconcile_under_full_refund([entry]) == refusal(
      "order C-3003: piece 1 was paid as 4.112 KWD and 12.32 USD, but comes to 4.112 KWD and 12.33 USD"
    )
  })
}

test "a fee that was taken by hand can have a fraction of a yen" with scenarios {
  entry = half_yen_entry("700, " + paid([("4000.49", "4100")]))
  with_tool(() => {
    expect reconcile_under_full_refund([entry])
      == sheet_of(["Y-4004,Bo,correction,0,JPY,0,JPY,100"])
  })
}

test "reconcile refuses a payment that's short by more than the fee, or is over" with scenarios {
  to_buyer = each("5.49", "10.01")
  from_seller = each("1344.33", "1343")
  yen = yen_seller_entry("10.00, 10.00, 10.00", [("10.00", "1345"), (to_buyer, from_seller)])
  orders = [corrected_entry([("-450", "-0.02")]), with_id(yen, "A-1002")]
  with_tool(() => {
    expect reconcile_under_full_refund(orders) == refusal(
      "order A-1002: piece 2 was paid as {to_buyer} USD and {from_seller} JPY, but comes to 10.00 USD and 1343 JPY"
    )
  })
}

test "each command refuses an id that's repeated in another case, or with spaces" with scenarios {
  input = input_of("full_refund", [thirds_entry([ada]), with_id(thirds_entry([ada]), "a-1001 ")])
  with_tool(() => {
    expect run_command(each("settle", "audit", "reconcile"), input: input)
      == refusal("order a-1001 : it's listed twice")
  })
}

test "each command refuses a return fee that's more than the goods and shipping" with scenarios {
  entry = thirds_entry([ada, `"return_fee": ` + each("450", "35.01")])
  with_tool(() => {
    input = input_of("full_refund", [entry])
    expect run_command(each("settle", "audit", "reconcile"), input: input)
      == refusal("order A-1001: return_fee is more than the goods and shipping")
  })
}

// An order with one piece. The id and the name are written as JSON.
fn named_entry(id: Str, seller: Str, more: [Text] = []) -> Text {
  euro_entry("10.00", [`"seller": ` + seller] + more).replace(`"A-1001"`, id)
}

test "reconcile shows control characters, and lets no id or name be a formula" with scenarios {
  orders = [
    named_entry(`"A-1001"`, `"=HYPERLINK(\"x\",\"Ada\")"`),
    named_entry(`"-7"`, `"Ada\u001b[2K"`),
    named_entry(`"A\n8"`, `"@home"`),
    named_entry(`" A-1009"`, `"\t=Bo+Co"`),
  ]

  with_tool(() => {
    expect reconcile_under_full_refund(orders) == sheet_of([
      `A-1001,"'=HYPERLINK(""x"",""Ada"")",1,10.00,USD,8.23,EUR,0.00`,
      `'-7,Ada\u001b[2K,1,10.00,USD,8.23,EUR,0.00`,
      `A\u000a8,'@home,1,10.00,USD,8.23,EUR,0.00`,
      ` A-1009,\u0009=Bo+Co,1,10.00,USD,8.23,EUR,0.00`,
    ])
  })
}

test "--totals does too, but groups and sorts the names as they were written" with scenarios {
  names = [`"+1"`, `"'+1"`, `"\\u001b"`, `"\u001b"`, `"(a)"`, `"\u001b"`]
  orders = List.filled_by(names.size, at => named_entry("\"{at}\"", names[at]))
  lines = [
    `\u001b,EUR,16.46,0.00,16.46`,
    "'+1,EUR,8.23,0.00,8.23",
    "(a),EUR,8.23,0.00,8.23",
    "'+1,EUR,8.23,0.00,8.23",
    `\u001b,EUR,8.23,0.00,8.23`,
  ]

  with_tool(() => {
    expect totals_under_full_refund(orders)
      == CommandResult { stdout: totals_header + lines.join("\n") + "\n" }
  })
}

// Each is a character that's near an edge of the rules, with how it has to be shown.
table Mark  | written: Str | shown: Str {
  nul       | "\u{0}"      | `\u0000`
  tab       | "\t"         | `\u0009`
  line_feed | "\n"         | `\u000a`
  carriage  | "\r"         | `\u000d`
  escape    | "\u{1b}"     | `\u001b`
  last_low  | "\u{1f}"     | `\u001f`
  space     | " "          | " "
  tilde     | "~"          | "~"
  delete    | "\u{7f}"     | `\u007f`
  first_c1  | "\u{80}"     | `\u0080`
  last_c1   | "\u{9f}"     | `\u009f`
  pound     | "£"          | "£"
  euro      | "€"          | "€"
  backslash | `\`          | `\`
  equals    | "="          | "="
  plus      | "+"          | "+"
  minus     | "-"          | "-"
  at_sign   | "@"          | "@"
  comma     | ","          | ","
  quote     | `"`          | `"`
}

// Whatever the id and the name, each command prints what it does for a plain word, with just that
// word replaced.
test "every output and message shows an id or a name safely" (marks: List<Mark>) with scenarios {
  written = json.encode(marks.map(mark => mark.written).join(""))
  shown = marks.map(mark => mark.shown).join("")
  var cell = if shown.get(0) is some('=' | '+' | '-' | '@') { "'" + shown } else { shown }
  if cell.has(',') or cell.has('"') { cell = `"` + cell.replace(`"`, `""`) + `"` }

  entry = named_entry(`"WORD"`, `"WORD"`)
  overflowing = entry.replace("30.00", "9e14").replace("10.00", "9e14").replace("0.9137", "150")
  runs: List<(Str, Text)> = [
    ("settle", entry),
    ("audit --tries 1", entry),
    ("reconcile", entry),
    ("reconcile --totals", entry),
    ("settle", "{entry}, {entry}"),
    ("settle", named_entry(`"WORD"`, `""`, [paid([("1", "1")])])),
    ("reconcile", named_entry(`"WORD"`, `""`, [paid([("1", "1")])])),
    ("reconcile", named_entry(`"WORD"`, `""`, [corrections([("-1", "0")])])),
    ("audit", overflowing.replace("EUR", "JPY").replace("0.30", "40")),
  ]

  with_tool(() => {
    for (command, orders) in runs {
      input = input_of("full_refund", [orders])
      plain = run_command(command, input: input)
      expect (plain.stdout + plain.stderr).contains("WORD")
      in_output = if command.starts_with("reconcile") { cell[..] } else { shown[..] }
      expect run_command(command, input: input.replace(`"WORD"`, written)) == CommandResult {
        exit_code: plain.exit_code,
        stdout: plain.stdout.replace("WORD", in_output),
        stderr: plain.stderr.replace("WORD", shown),
      }
    }
  })
}

test "bad input prints only a message" with scenarios {
  with_tool(() => {
    expect run_command("audit --tries 0").exit_code == 2
    expect run_command("settle x") == refusal(`"x": no such file or folder`)
    expect run_command("settle", input: thirds_json.replace("[10.00", "[10.01"))
      == refusal("order A-1001: the refund comes to more than the goods")
    expect run_command("settle", input: thirds_json.replace("EUR", "ERU"))
      == refusal(`"orders[0].seller_currency": must be an ISO 4217 currency code, such as USD`)
  })
}

test "a reader that goes away ends the tool with 141" with scenarios {
  with_tool(() => {
    process = scenarios.start_command("settle thirds.json")
    process.close_output()
    expect process.wait_for_exit(1m) == 141
  })
}
