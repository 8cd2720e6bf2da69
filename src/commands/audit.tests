// Runs `audit`, on a simulated machine.
import server/scenarios { CommandResult, run_command }
import ../main { with_tool }
import ./tool {
  InputOrder, any_refund, at_least_half, not_refunded, old_paid_yen, refusal, run_on, thirds,
  too_large_for_old,
}

// Reports

test "audit reports each harm, and exits with 1" with scenarios {
  // At once, 0.07 converts to 0.06, less 0.01. Apart, 0.03 and 0.04 convert to 0.07, less nothing.
  expected = """
    Order A-1001: 0.07 of 30.00 USD refunded, at 0.9137 EUR per USD
    New, on any split: buyer gets 0.07 USD, seller pays 0.05 EUR
    Old, at once:      the same
    Old, as given:     seller loses 0.02 EUR
    Old, on 7 splits (all that --max-pieces allows):
                    splits     worst  pieces
      seller loses       4  0.02 EUR  0.03 + 0.04

    The old function went wrong on 1 of 1 order.

    """

  order = InputOrder { ..thirds, refund: ["0.04", "0.03"] }
  with_tool(() => {
    expect run_on("audit --max-pieces 2", [order])
      == CommandResult { exit_code: 1, stdout: expected }
  })
}

test "audit exits with 0 if it finds nothing" with scenarios {
  with_tool(() => {
    whole = run_on("audit --max-pieces 1", [InputOrder { ..thirds, refund: ["30"] }])
    expect whole.exit_code == 0 and whole.stdout.ends_with("on 0 of 1 order.\n")
    empty = run_on("audit", [InputOrder { ..thirds, refund: [] }])
    expect empty.exit_code == 0 and empty.stdout.contains("There's nothing to split.")
  })
}

test "audit reports and counts the orders on which it finds nothing" with scenarios {
  expected = """
    Order A-1001: 30.00 of 30.00 USD refunded, at 0.9137 EUR per USD
    New, on any split: buyer gets 35.00 USD, seller pays 29.24 EUR
    Old, at once:      the same
    Old, as given:     the same
    Old, on 1 split (all that --max-pieces allows): the same

    Order A-1002: 0.00 of 30.00 USD refunded, at 0.9137 EUR per USD
    There's nothing to split.

    The old function went wrong on 0 of 2 orders.

    """

  orders = [
    InputOrder { ..thirds, refund: ["30.00"] },
    InputOrder { ..thirds, id: "A-1002", refund: [] },
  ]
  with_tool(() => {
    expect run_on("audit --max-pieces 1", orders) == CommandResult { stdout: expected }
  })
}

test "audit follows an order's own condition, and doesn't compare its payments" with scenarios {
  expected = """
    Order A-1001: 0.07 of 30.00 USD refunded, at 0.9137 EUR per USD
    New, on any split: buyer gets 5.07 USD, seller pays 4.62 EUR
    Old, at once:      the same
    Old, as given:     seller loses 0.02 EUR
    Old, on 63 splits (all that --max-pieces allows):
                    splits     worst  pieces
      seller loses      60  0.02 EUR  0.03 + 0.04

    The old function went wrong on 1 of 1 order.

    """

  order = InputOrder {
    ..thirds,
    refund_shipping: any_refund,
    refund: ["0.04", "0.03"],
    paid: [("5.04", "4.61"), ("0.03", "0.03")],
  }

  with_tool(() => {
    expect run_on("audit", [order], policy: not_refunded)
      == CommandResult { exit_code: 1, stdout: expected }
  })
}

test "audit makes no use of a seller or of corrections, and accepts a fraction of a yen"
    with scenarios {
  expected = """
    Order B-2002: 29.92 of 59.99 USD refunded, at 149.37 JPY per USD
    New, on any split: buyer gets 29.92 USD, seller pays 3910 JPY
    Old, at once:      seller loses 0.51 JPY
    Old, as given:     seller loses 0.5 JPY
    Old, on 1 split (all that --max-pieces allows):
                    splits     worst  pieces
      seller loses       1  0.51 JPY  29.92

    The old function went wrong on 1 of 1 order.

    """

  order = InputOrder { ..old_paid_yen, seller: `Sato, "Ken"`, corrections: [("0.00", "-1")] }
  with_tool(() => {
    expect run_on("audit --max-pieces 1", [order])
      == CommandResult { exit_code: 1, stdout: expected }
  })
}

test "audit shows the return fee as the buyer's gain" with scenarios {
  expected = """
    Order A-1001: 30.00 of 30.00 USD refunded, at 0.9137 EUR per USD
    New, on any split: buyer gets 30.50 USD, seller pays 29.24 EUR
    Old, at once:      buyer gains 4.50 USD
    Old, as given:     seller loses 0.02 EUR, buyer gains 4.50 USD
    Old, on 1 split (all that --max-pieces allows):
                   splits     worst  pieces
      buyer gains       1  4.50 USD  30.00

    The old function went wrong on 1 of 1 order.

    """

  order = InputOrder { ..thirds, seller: "Ada", return_fee: "4.50" }
  with_tool(() => {
    expect run_on("audit --max-pieces 1", [order])
      == CommandResult { exit_code: 1, stdout: expected }
  })
}

test "audit reports shipping that some splits refund early and others miss" with scenarios {
  expected = """
    Order K-6006: 0.031 of 0.060 KWD refunded, at 3.2573 USD per KWD
    New, on any split: buyer gets 1.536 KWD, seller pays 4.99 USD
    Old, at once:      seller loses 0.02 USD, buyer gains 0.004 KWD
    Old, as given:     seller loses 0.02 USD, buyer gains 0.004 KWD, shipping refunded early 1.510 KWD
    Old, on 466 splits (all that --max-pieces allows):
                               splits      worst  pieces
      seller gains                 18   4.93 USD  0.003 + 0.004 + 0.024
      seller loses                448   0.05 USD  0.005 + 0.026
      buyer gains                 448  0.014 KWD  0.005 + 0.026
      buyer loses                  18  1.516 KWD  0.003 + 0.004 + 0.024
      shipping refunded early     140  1.510 KWD  0.025 + 0.006
      shipping not refunded        18  1.505 KWD  0.003 + 0.004 + 0.024

    The old function went wrong on 1 of 1 order.

    """

  order = InputOrder {
    id: "K-6006",
    buyer_currency: "KWD",
    seller_currency: "USD",
    rate: "3.2573",
    goods: "0.060",
    shipping: "1.505",
    commission_percent: "12.5",
    refund: ["0.029", "0.002"],
  }

  with_tool(() => {
    expect run_on("audit --max-pieces 3", [order], policy: at_least_half)
      == CommandResult { exit_code: 1, stdout: expected }
  })
}

// Samples

test "audit finds shipping that's refunded just below a threshold" with scenarios {
  order = InputOrder {
    id: "K",
    buyer_currency: "KWD",
    seller_currency: "USD",
    rate: "3.2573",
    goods: "1200",
    shipping: "5",
    commission_percent: "10",
    refund: ["1200"],
  }

  with_tool(() => {
    rows = run_on(each("audit", "audit --tries 5"), [order], policy: at_least_half).stdout
      .lines()
      .map(line => line.words().list().join(" "))
    expect rows.has("shipping refunded early 1 5.000 KWD 599.999 + 600.001")
  })
}

test "audit's --seed chooses the sample" with scenarios {
  with_tool(() => {
    sample = run_command("audit thirds.json --tries 200").stdout
    expect run_command("audit thirds.json --tries 200 --seed 1").stdout == sample
    expect run_command("audit thirds.json --tries 200 --seed 2").stdout != sample
  })
}

// Refusals

test "audit says when an order overflows the old function" with scenarios {
  with_tool(() => {
    expect run_on("settle", [too_large_for_old]).exit_code == 0
    expect run_on("audit", [too_large_for_old])
      == refusal("order A-1001: the old function failed: an amount is too large")
  })
}

test "audit refuses splits of more than a million pieces" with scenarios {
  with_tool(() => {
    expect run_command("audit thirds.json --tries 4 --max-pieces 1000000").exit_code == 1
    refused = run_command("audit thirds.json --tries 4 --max-pieces 1000001")
    expect (refused.exit_code, refused.stdout) == (2, "")
    expect refused.stderr.contains("--max-pieces")
  })
}
