// Runs `reconcile`, on a simulated machine.
import server/scenarios { CommandResult }
import ../main { with_tool }
import ./tool {
  InputOrder, all_in_yen, at_least_half, dinar_buyer, old_paid_dinars, old_paid_thirds,
  old_paid_two_thirds, old_paid_yen, refusal, run_on, thirds, yen_seller,
}

const sato = `Sato, "Ken"`

// Its first piece is just short of half, and the old function paid that with the shipping.
const early_shipping = InputOrder {
  id: "K-1",
  seller: "Noor",
  buyer_currency: "KWD",
  seller_currency: "USD",
  rate: "3.2573",
  goods: "1200.000",
  shipping: "5.000",
  commission_percent: "10",
  refund: ["599.996"],
  paid: [("605.000", "1775.23")],
}

const with_fee = InputOrder { ..thirds, seller: "Ada", return_fee: "4.50" }

// The new function takes 1345 and 1343 JPY for the first two pieces, and the old one 1344.33 each.
const with_fee_and_yen_seller = InputOrder {
  ..with_fee,
  seller_currency: "JPY",
  rate: "149.37",
  kept_fees: none,
}

fn rows_printed(lines: [Text]) -> CommandResult {
  printed("order,seller,entry,to_buyer,buyer_currency,from_seller,seller_currency,overpaid", lines)
}

fn totals_printed(lines: [Text]) -> CommandResult {
  printed("seller,currency,pieces,corrections,from_seller", lines)
}

fn printed(header: Str, lines: [Text]) -> CommandResult {
  CommandResult { stdout: "{header}\n" + lines.map(line => "{line}\n").join("") }
}

// Rows

test "reconcile lists each order's due pieces, and then its correction" with scenarios {
  orders = [
    old_paid_two_thirds,
    InputOrder { ..thirds, id: "A-1002", seller: "Ada", refund: ["10.00", "10.00"] },
    InputOrder { ..thirds, id: "A-1003", seller: "Ada", refund: [] },
  ]

  with_tool(() => {
    expect run_on("reconcile", orders) == rows_printed([
      "A-1001,Ada,3,15.00,USD,12.80,EUR,0.00",
      "A-1001,Ada,correction,0.00,USD,-0.02,EUR,0.00",
      "A-1002,Ada,1,10.00,USD,8.23,EUR,0.00",
      "A-1002,Ada,2,10.00,USD,8.21,EUR,0.00",
    ])
  })
}

test "reconcile corrects yen and dinars, and quotes a name that needs it" with scenarios {
  orders = [InputOrder { ..old_paid_yen, seller: sato }, old_paid_dinars]
  with_tool(() => {
    expect run_on("reconcile", orders) == rows_printed([
      `B-2002,"Sato, ""Ken""",correction,0.00,USD,-1,JPY,0.00`,
      "C-3003,,3,5.617,KWD,17.22,USD,0.000",
      "C-3003,,correction,0.008,KWD,0.02,USD,0.000",
    ])
  })
}

test "reconcile leaves what a buyer was overpaid for later pieces" with scenarios {
  orders = [
    early_shipping,
    InputOrder { ..early_shipping, id: "K-2", refund: ["599.996", "0.002"] },
    InputOrder {
      ..early_shipping,
      id: "K-3",
      refund: ["599.996", "0.002", "100.000"],
      paid: [("605.000", "1775.23"), ("0.002", "0.00")],
      corrections: [("-0.002", "-16.30")],
    },
  ]

  with_tool(() => {
    expect run_on("reconcile", orders, policy: at_least_half) == rows_printed([
      "K-1,Noor,correction,0.000,KWD,-16.30,USD,5.004",
      "K-2,Noor,2,0.002,KWD,0.00,USD,0.000",
      "K-2,Noor,correction,-0.002,KWD,-16.30,USD,5.002",
      "K-3,Noor,3,105.000,KWD,309.45,USD,0.000",
      "K-3,Noor,correction,-5.002,KWD,0.00,USD,0.000",
    ])
  })
}

test "reconcile prints only its header once the rows are recorded" with scenarios {
  orders = [
    InputOrder { ..old_paid_thirds, corrections: [("0.00", "-0.02")] },
    InputOrder { ..old_paid_yen, seller: sato, corrections: [("0.00", "-1")] },
    InputOrder {
      ..dinar_buyer,
      paid: [("4.110", "12.32"), ("4.110", "12.32"), ("5.617", "17.22")],
      corrections: [("0.008", "0.02")],
    },
    InputOrder {
      ..early_shipping,
      id: "K-3",
      refund_shipping: at_least_half,
      refund: ["599.996", "0.002", "100.000"],
      paid: [("605.000", "1775.23"), ("0.002", "0.00"), ("105.000", "309.45")],
      corrections: [("-0.002", "-16.30"), ("-5.002", "0.00")],
    },
  ]

  with_tool(() => {
    expect run_on("reconcile", orders) == rows_printed([])
    expect run_on("reconcile", []) == rows_printed([])
  })
}

test "reconcile shows control characters, and lets no id or name be a formula" with scenarios {
  orders = [
    InputOrder { ..thirds, id: "A-1001", seller: `=HYPERLINK("x","Ada")`, refund: ["10.00"] },
    InputOrder { ..thirds, id: "-7", seller: "Ada\u{1b}[2K", refund: ["10.00"] },
    InputOrder { ..thirds, id: "A\n8", seller: "@home", refund: ["10.00"] },
    InputOrder { ..thirds, id: " A-1009", seller: "\t=Bo+Co", refund: ["10.00"] },
  ]

  with_tool(() => {
    expect run_on("reconcile", orders) == rows_printed([
      `A-1001,"'=HYPERLINK(""x"",""Ada"")",1,10.00,USD,8.23,EUR,0.00`,
      `'-7,Ada\u001b[2K,1,10.00,USD,8.23,EUR,0.00`,
      `A\u000a8,'@home,1,10.00,USD,8.23,EUR,0.00`,
      ` A-1009,\u0009=Bo+Co,1,10.00,USD,8.23,EUR,0.00`,
    ])
  })
}

// Totals

test "reconcile --totals adds up the rows for each seller and currency" with scenarios {
  orders = [
    InputOrder { ..old_paid_yen, seller: "ada" },
    InputOrder { ..old_paid_dinars, seller: "Ada" },
    old_paid_two_thirds,
    InputOrder {
      ..old_paid_thirds,
      id: "A-1004",
      corrections: [("0.00", "-0.02"), ("0.00", "-0.02")],
    },
    InputOrder { ..thirds, id: "A-1002", seller: "", refund: ["10.00"] },
    InputOrder {
      ..thirds,
      id: "A-1005",
      seller: "Bo",
      paid: [("10.00", "8.23"), ("10.00", "8.21"), ("15.00", "12.80")],
    },
  ]

  with_tool(() => {
    expect run_on("reconcile --totals", orders) == totals_printed([
      ",EUR,8.23,0.00,8.23",
      "Ada,EUR,12.80,0.00,12.80",
      "Ada,USD,17.22,0.02,17.24",
      "ada,JPY,0,-1,-1",
    ])
  })
}

test "reconcile --totals always has a header, and quotes a name that needs it" with scenarios {
  with_tool(() => {
    expect run_on("reconcile --totals", []) == totals_printed([])
    expect run_on("reconcile --totals", [InputOrder { ..old_paid_yen, seller: sato }])
      == totals_printed([`"Sato, ""Ken""",JPY,0,-1,-1`])
  })
}

test "reconcile --totals escapes names, but groups and sorts them as written" with scenarios {
  names = ["+1", "'+1", `\u001b`, "\u{1b}", "(a)", "\u{1b}"]
  orders = List.filled_by(names.size, at => {
    InputOrder { ..thirds, id: "{at}", seller: names[at], refund: ["10.00"] }
  })

  with_tool(() => {
    expect run_on("reconcile --totals", orders) == totals_printed([
      `\u001b,EUR,16.46,0.00,16.46`,
      "'+1,EUR,8.23,0.00,8.23",
      "(a),EUR,8.23,0.00,8.23",
      "'+1,EUR,8.23,0.00,8.23",
      `\u001b,EUR,8.23,0.00,8.23`,
    ])
  })
}

test "reconcile --totals adds up pieces and corrections under an escaped name" with scenarios {
  orders = [
    InputOrder { ..thirds, id: "A-1", seller: "+1", refund: ["10.00"] },
    InputOrder { ..thirds, id: "A-2", seller: "(a)", refund: ["10.00"] },
    InputOrder { ..thirds, id: "A-3", seller: "'+1", refund: ["20.00"] },
    InputOrder { ..thirds, id: "A-4", seller: "=a,b", refund: ["10.00"] },
    InputOrder { ..thirds, id: "A-5", seller: "Ada\n", refund: ["10.00"] },
    InputOrder { ..old_paid_two_thirds, id: "A-6", seller: "Ada\n" },
  ]

  with_tool(() => {
    expect run_on("reconcile --totals", orders) == totals_printed([
      "'+1,EUR,16.44,0.00,16.44",
      "(a),EUR,8.23,0.00,8.23",
      "'+1,EUR,8.23,0.00,8.23",
      `"'=a,b",EUR,8.23,0.00,8.23`,
      `Ada\u000a,EUR,21.03,-0.02,21.01`,
    ])
  })
}

// Return fees

test "reconcile takes the return fee once, and corrects the old function for it" with scenarios {
  orders = [
    InputOrder { ..with_fee, refund: ["10.00", "10.00"] },
    InputOrder { ..with_fee, id: "A-1002", paid: [("5.50", "8.23")] },
    InputOrder { ..old_paid_two_thirds, id: "A-1003", return_fee: "4.50" },
    InputOrder { ..old_paid_thirds, id: "A-1004", return_fee: "4.50" },
  ]

  with_tool(() => {
    expect run_on("reconcile", orders) == rows_printed([
      "A-1001,Ada,1,5.50,USD,8.23,EUR,0.00",
      "A-1001,Ada,2,10.00,USD,8.21,EUR,0.00",
      "A-1002,Ada,2,10.00,USD,8.21,EUR,0.00",
      "A-1002,Ada,3,15.00,USD,12.80,EUR,0.00",
      "A-1003,Ada,3,15.00,USD,12.80,EUR,0.00",
      "A-1003,Ada,correction,-4.50,USD,-0.02,EUR,0.00",
      "A-1004,Ada,correction,0.00,USD,-0.02,EUR,4.50",
    ])
  })
}

test "reconcile never charges a buyer for a return fee that's more than a piece" with scenarios {
  orders = [
    InputOrder { ..with_fee, refund: ["3.00"] },
    InputOrder { ..with_fee, id: "A-1002", refund: ["3.00", "10.00"], paid: [("0.00", "2.47")] },
    InputOrder { ..with_fee, id: "A-1003", refund: ["3.00"], paid: [("3.00", "2.47")] },
  ]

  with_tool(() => {
    expect run_on("reconcile", orders) == rows_printed([
      "A-1001,Ada,1,0.00,USD,2.47,EUR,0.00",
      "A-1002,Ada,2,8.50,USD,8.22,EUR,0.00",
      "A-1003,Ada,correction,0.00,USD,0.00,EUR,3.00",
    ])
  })
}

test "reconcile accepts a payment with any of the fee taken off, and corrects it" with scenarios {
  in_yen = InputOrder { ..with_fee_and_yen_seller, refund: ["10.00", "10.00"] }
  in_euros = InputOrder { ..with_fee, refund: ["10.00", "10.00"] }
  orders = [
    InputOrder { ..in_yen, paid: [("10.00", "1345")] },
    InputOrder { ..in_yen, id: "A-1002", paid: [("5.50", "1344.33")] },
    InputOrder { ..with_fee, id: "A-1003", paid: [("10.00", "8.23"), ("5.50", "8.21")] },
    InputOrder { ..in_euros, id: "A-1004", paid: [("5.50", "8.23"), ("5.50", "8.23")] },
    InputOrder { ..in_euros, id: "A-1005", paid: [("7.00", "8.23")] },
  ]

  with_tool(() => {
    expect run_on("reconcile", orders) == rows_printed([
      "A-1001,Ada,2,10.00,USD,1343,JPY,0.00",
      "A-1001,Ada,correction,-4.50,USD,0,JPY,0.00",
      "A-1002,Ada,2,10.00,USD,1343,JPY,0.00",
      "A-1002,Ada,correction,0.00,USD,1,JPY,0.00",
      "A-1003,Ada,3,15.00,USD,12.80,EUR,0.00",
      "A-1004,Ada,correction,4.50,USD,-0.02,EUR,0.00",
      "A-1005,Ada,2,10.00,USD,8.21,EUR,0.00",
      "A-1005,Ada,correction,-1.50,USD,0.00,EUR,0.00",
    ])
  })
}

test "reconcile accepts a fraction of a yen that a fee taken by hand left" with scenarios {
  order = InputOrder { ..all_in_yen, return_fee: "700", paid: [("4000.49", "4100")] }
  with_tool(() => {
    expect run_on("reconcile", [order]) == rows_printed(["Y-4004,Bo,correction,0,JPY,0,JPY,100"])
  })
}

test "reconcile rounds a buyer's fraction of a yen, with a half going up" with scenarios {
  order = InputOrder {
    ..all_in_yen,
    return_fee: "700",
    refund_shipping: none,
    refund: ["4000", "1000"],
  }

  orders = [
    InputOrder { ..order, id: "Y-1", paid: [("4000.49", "4100")] },
    InputOrder { ..order, id: "Y-2", paid: [("4000.50", "4100")] },
  ]

  with_tool(() => {
    expect run_on("reconcile", orders, policy: at_least_half) == rows_printed([
      "Y-1,Bo,2,1000,JPY,875,JPY,0",
      "Y-1,Bo,correction,-100,JPY,0,JPY,0",
      "Y-2,Bo,2,1000,JPY,875,JPY,0",
      "Y-2,Bo,correction,-101,JPY,0,JPY,0",
    ])
  })
}

test "reconcile refuses a return fee that doesn't fit the buyer's currency" with scenarios {
  with_tool(() => {
    expect run_on("reconcile", [InputOrder { ..all_in_yen, return_fee: "700.50" }])
      == refusal("order Y-4004: return_fee has more decimal places than JPY does")
  })
}

// Payments that neither function makes

test "reconcile refuses the first payment that neither function makes" with scenarios {
  orders = [
    InputOrder { ..old_paid_yen, seller: sato },
    InputOrder { ..thirds, seller: "Ada", paid: [("10.00", "8.23"), ("10.00", "8.22")] },
  ]

  with_tool(() => {
    expect run_on(each("reconcile", "reconcile --totals"), orders) == refusal(
      "order A-1001: piece 2 was paid as 10.00 USD and 8.22 EUR, but comes to 10.00 USD and 8.21 EUR"
    )
  })
}

test "reconcile reports a bad order ahead of an earlier payment that it refuses" with scenarios {
  orders = [
    InputOrder { ..thirds, paid: [("15.00", "12.80")] },
    InputOrder { ..old_paid_yen, corrections: [("0", "-0.5")] },
  ]

  with_tool(() => {
    expect run_on("reconcile", orders)
      == refusal("order B-2002: a correction's from_seller has more decimal places than JPY does")
  })
}

test "reconcile needs both amounts from one function, even with a return fee" with scenarios {
  // The new function gives 4.114 and 12.33, and the old one 4.110 and 12.32.
  order = InputOrder {
    ..dinar_buyer,
    return_fee: "0.002",
    paid: [("4.112", "12.32"), ("4.112", "12.32")],
  }

  with_tool(() => {
    expect run_on("reconcile", [order]) == refusal(
      "order C-3003: piece 1 was paid as 4.112 KWD and 12.32 USD, but comes to 4.112 KWD and 12.33 USD"
    )
  })
}

test "reconcile refuses a payment that's short by more than the fee, or is over" with scenarios {
  to_buyer = each("5.49", "10.01")
  from_seller = each("1344.33", "1343")
  orders = [
    InputOrder { ..old_paid_thirds, corrections: [("-450", "-0.02")] },
    InputOrder {
      ..with_fee_and_yen_seller,
      id: "A-1002",
      paid: [("10.00", "1345"), (to_buyer, from_seller)],
    },
  ]

  with_tool(() => {
    expect run_on("reconcile", orders) == refusal(
      "order A-1002: piece 2 was paid as {to_buyer} USD and {from_seller} JPY, but comes to 10.00 USD and 1343 JPY"
    )
  })
}

// The limits on corrections

test "reconcile refuses corrections that take back more than was paid" with scenarios {
  mistyped = InputOrder { ..old_paid_thirds, return_fee: "4.50", corrections: [("-450", "-0.02")] }
  with_tool(() => {
    expect run_on(each("reconcile", "reconcile --totals"), [mistyped])
      == refusal("order A-1001: corrections of -450.00 USD are too large")
    expect run_on("reconcile", [InputOrder { ..old_paid_thirds, corrections: [("-35.01", "0")] }])
      == refusal("order A-1001: corrections of -35.01 USD are too large")
    expect run_on("reconcile", [InputOrder { ..old_paid_thirds, corrections: [("0", "-29.27")] }])
      == refusal("order A-1001: corrections of -29.27 EUR are too large")
  })
}

test "reconcile refuses corrections that add more than the sale" with scenarios {
  in_two = InputOrder { ..old_paid_thirds, corrections: [("0.00", "31.98"), ("0.00", "0.01")] }
  with_tool(() => {
    expect run_on("reconcile --totals", [in_two])
      == refusal("order A-1001: corrections of 31.99 EUR are too large")
    expect run_on("reconcile", [InputOrder { ..old_paid_thirds, corrections: [("35.01", "0")] }])
      == refusal("order A-1001: corrections of 35.01 USD are too large")
  })
}

test "reconcile lets corrections reach either limit, and only counts their total" with scenarios {
  orders = [
    InputOrder { ..old_paid_thirds, corrections: [("-35.00", "-29.26")] },
    InputOrder { ..old_paid_thirds, id: "A-1002", corrections: [("35.00", "31.98")] },
    InputOrder {
      ..old_paid_thirds,
      id: "A-1003",
      return_fee: "4.50",
      corrections: [("-450", "-0.02"), ("450", "0.00")],
    },
    InputOrder { ..thirds, id: "A-1004", seller: "Ada", return_fee: "35.00", refund: ["30.00"] },
  ]

  with_tool(() => {
    expect run_on("reconcile", orders) == rows_printed([
      "A-1001,Ada,correction,35.00,USD,29.24,EUR,0.00",
      "A-1002,Ada,correction,0.00,USD,-32.00,EUR,35.00",
      "A-1003,Ada,correction,0.00,USD,0.00,EUR,4.50",
      "A-1004,Ada,1,0.00,USD,29.24,EUR,0.00",
    ])
  })
}

test "reconcile lets corrections take back the total of paid as it's rounded" with scenarios {
  // The old function took 3910.50 JPY.
  with_tool(() => {
    expect run_on("reconcile", [InputOrder { ..old_paid_yen, corrections: [("0", "-3911")] }])
      == rows_printed(["B-2002,,correction,0.00,USD,3910,JPY,0.00"])
    expect run_on("reconcile", [InputOrder { ..old_paid_yen, corrections: [("0", "-3912")] }])
      == refusal("order B-2002: corrections of -3912 JPY are too large")
  })
}

test "reconcile reports the first corrections that are too large, after any other fault"
    with scenarios {
  both_sides = InputOrder { ..old_paid_thirds, corrections: [("36", "-30")] }
  sellers_side = InputOrder { ..old_paid_thirds, id: "A-1002", corrections: [("0", "32")] }
  bad_order = InputOrder { ..thirds, id: "A-1002", refund: ["0"] }
  bad_payment = InputOrder { ..yen_seller, paid: [("20", "2615")] }
  with_tool(() => {
    expect run_on("reconcile", [both_sides, sellers_side])
      == refusal("order A-1001: corrections of 36.00 USD are too large")
    expect run_on("reconcile", [sellers_side, both_sides])
      == refusal("order A-1002: corrections of 32.00 EUR are too large")
    expect run_on("reconcile", [both_sides, bad_order])
      == refusal("order A-1002: a piece of the refund is zero")
    expect run_on("reconcile", [both_sides, bad_payment]) == refusal(
      "order B-2002: piece 1 was paid as 20.00 USD and 2615 JPY, but comes to 20.00 USD and 2614 JPY"
    )
  })
}
