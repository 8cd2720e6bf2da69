// Runs the real main on a simulated machine. These tests are about what the commands have in
// common, and commands/ has each one's own.
import server/scenarios { CommandResult, run_command }
import ./commands/tool { InputOrder, refusal, run_on, thirds, too_large_for_old }

pub const thirds_json: Str = embed "../samples/thirds.json"

pub fn with_tool(scene: fn()) {
  scenarios.run(main, autostart: false, files: [("thirds.json", thirds_json)], scene)
}

// Bad input

test "bad input prints only a message" with scenarios {
  with_tool(() => {
    expect run_command("audit --tries 0").exit_code == 2
    expect run_command("settle x") == refusal(`"x": no such file or folder`)
    expect run_on("settle", [InputOrder { ..thirds, refund: ["10.01", "10.00", "10.00"] }])
      == refusal("order A-1001: the refund comes to more than the goods")
    expect run_on("settle", [InputOrder { ..thirds, seller_currency: "ERU" }])
      == refusal(`"orders[0].seller_currency": must be an ISO 4217 currency code, such as USD`)
  })
}

test "each command refuses more payments than pieces" with scenarios {
  order = InputOrder { ..thirds, refund: ["10.00"], paid: [("10.00", "8.23"), ("10.00", "8.21")] }
  with_tool(() => {
    expect run_on(each("settle", "audit", "reconcile"), [order])
      == refusal("order A-1001: paid has more entries than the refund has pieces")
  })
}

test "each command refuses one currency at a rate other than 1" with scenarios {
  order = InputOrder {
    ..thirds,
    seller_currency: "USD",
    rate: each("0.9137", "1.000000000001", "2"),
  }

  with_tool(() => {
    expect run_on(each("settle", "audit", "reconcile"), [order])
      == refusal("order A-1001: the rate must be 1 when both currencies are the same")
  })
}

test "each command refuses an id that's repeated in another case, or with spaces" with scenarios {
  orders = [
    InputOrder { ..thirds, seller: "Ada" },
    InputOrder { ..thirds, id: "a-1001 ", seller: "Ada" },
  ]

  with_tool(() => {
    expect run_on(each("settle", "audit", "reconcile"), orders)
      == refusal("order a-1001 : it's listed twice")
  })
}

test "each command refuses a return fee that's more than the goods and shipping" with scenarios {
  order = InputOrder { ..thirds, seller: "Ada", return_fee: each("450", "35.01") }
  with_tool(() => {
    expect run_on(each("settle", "audit", "reconcile"), [order])
      == refusal("order A-1001: return_fee is more than the goods and shipping")
  })
}

test "each command reports an order's other fault ahead of too large a return fee" with scenarios {
  order = InputOrder { ..thirds, id: "A\n1", return_fee: "450", refund: ["20.00", "10.01"] }
  with_tool(() => {
    expect run_on(each("settle", "audit", "reconcile"), [order])
      == refusal(`order A\u000a1: the refund comes to more than the goods`)
  })
}

test "settle and audit don't check the size of corrections" with scenarios {
  order = InputOrder { ..thirds, corrections: [("-450", "450")] }
  command = each("settle", "audit --tries 9")
  with_tool(() => {
    expect run_on(command, [order]) == run_command(command, input: thirds_json)
  })
}

// Output

// Each is a character that's near an edge of the rules, with how it has to be shown.
table Mark  | written: Str | shown: Str {
  nul       | "\u{0}"      | `\u0000`
  tab       | "\t"         | `\u0009`
  line_feed | "\n"         | `\u000a`
  carriage  | "\r"         | `\u000d`
  escape    | "\u{1b}"     | `\u001b`
  last_low  | "\u{1f}"     | `\u001f`
  space     | " "          | " "
  tilde     | "~"          | "~"
  delete    | "\u{7f}"     | `\u007f`
  first_c1  | "\u{80}"     | `\u0080`
  last_c1   | "\u{9f}"     | `\u009f`
  pound     | "£"          | "£"
  euro      | "€"          | "€"
  backslash | `\`          | `\`
  equals    | "="          | "="
  plus      | "+"          | "+"
  minus     | "-"          | "-"
  at_sign   | "@"          | "@"
  comma     | ","          | ","
  quote     | `"`          | `"`
}

// A command and its orders for each output and each message that has an id or a name.
fn runs_that_print(word: Str) -> List<(Text, List<InputOrder>)> {
  order = InputOrder { ..thirds, id: word, seller: word, refund: ["10.00"] }
  [
    ("settle", [order]),
    ("audit --tries 1", [order]),
    ("reconcile", [order]),
    ("reconcile --totals", [order]),
    ("settle", [order, order]),
    ("settle", [InputOrder { ..order, seller: "", paid: [("1", "1")] }]),
    ("reconcile", [InputOrder { ..order, seller: "", paid: [("1", "1")] }]),
    ("reconcile", [InputOrder { ..order, seller: "", corrections: [("-1", "0")] }]),
    ("audit", [InputOrder { ..too_large_for_old, id: word, seller: word }]),
  ]
}

// Whatever the id and the name, each command prints what it does for a plain word, with just that
// word replaced.
test "every output and message shows an id or a name safely" (marks: List<Mark>) with scenarios {
  written = marks.map(mark => mark.written).join("")
  shown = marks.map(mark => mark.shown).join("")
  var cell = if shown.get(0) is some('=' | '+' | '-' | '@') { "'" + shown } else { shown }
  if cell.has(',') or cell.has('"') { cell = `"` + cell.replace(`"`, `""`) + `"` }

  marked_runs = runs_that_print(written)
  with_tool(() => {
    for at, (command, orders) in runs_that_print("WORD") {
      plain = run_on(command, orders)
      expect (plain.stdout + plain.stderr).contains("WORD")
      in_output = if command.starts_with("reconcile") { cell[..] } else { shown[..] }
      expect run_on(command, marked_runs[at].1) == CommandResult {
        exit_code: plain.exit_code,
        stdout: plain.stdout.replace("WORD", in_output),
        stderr: plain.stderr.replace("WORD", shown),
      }
    }
  })
}

test "a reader that goes away ends the tool with 141" with scenarios {
  with_tool(() => {
    process = scenarios.start_command("settle thirds.json")
    process.close_output()
    expect process.wait_for_exit(1m) == 141
  })
}
