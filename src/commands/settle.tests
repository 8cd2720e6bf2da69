// Runs `settle`, on a simulated machine.
import server/scenarios { CommandResult, run_command }
import ../main { thirds_json, with_tool }
import ./tool {
  InputOrder, all_in_yen, any_refund, at_least_half, dinar_buyer, not_refunded, refusal, run_on,
  thirds, yen_seller,
}

const thirds_statement = """
  Order A-1001: 30.00 of 30.00 USD refunded, at 0.9137 EUR per USD
  piece  goods  shipping  to buyer  converted  commission  from seller
           USD       USD       USD        EUR         EUR          EUR
  1      10.00      0.00     10.00       9.14        0.91         8.23
  2      10.00      0.00     10.00       9.13        0.92         8.21
  3      10.00      5.00     15.00      13.71        0.91        12.80
  total  30.00      5.00     35.00      31.98        2.74        29.24
  The seller was paid 28.94 EUR, and is left with -0.30.
  The marketplace keeps 0.00 of commission and 0.30 of other fees.

  """

// Its first piece was paid with the shipping, as under "any_refund".
const shipping_paid_first = InputOrder { ..thirds, paid: [("15.00", "12.80")] }

// Statements

test "settle reads a file or standard input" with scenarios {
  with_tool(() => {
    expect run_command("settle thirds.json") == CommandResult { stdout: thirds_statement }
    expect run_command("settle", input: thirds_json) == CommandResult { stdout: thirds_statement }
  })
}

test "settle lets no id add lines or escapes to a statement" with scenarios {
  with_tool(() => {
    printed = run_on("settle", [InputOrder { ..thirds, id: "A\n\u{1b}[2J" }]).stdout
    expect printed.lines().size == thirds_statement.lines().size and not printed.has(27)
  })
}

test "settle makes no use of a seller or of corrections" with scenarios {
  order = InputOrder {
    ..thirds,
    seller: "Ada",
    paid: [("10.00", "8.23")],
    corrections: [("-1.00", "0.02")],
  }

  with_tool(() => {
    expect run_on("settle", [order]) == CommandResult { stdout: thirds_statement }
  })
}

test "settle keeps an order on its own condition, as it was paid" with scenarios {
  expected = """
    Order A-1001: 30.00 of 30.00 USD refunded, at 0.9137 EUR per USD
    piece  goods  shipping  to buyer  converted  commission  from seller
             USD       USD       USD        EUR         EUR          EUR
    1      10.00      5.00     15.00      13.71        0.91        12.80
    2      10.00      0.00     10.00       9.13        0.92         8.21
    3      10.00      0.00     10.00       9.14        0.91         8.23
    total  30.00      5.00     35.00      31.98        2.74        29.24
    The seller was paid 28.94 EUR, and is left with -0.30.
    The marketplace keeps 0.00 of commission and 0.30 of other fees.

    Order B-2002: 59.99 of 59.99 USD refunded, at 149.37 JPY per USD
    piece  goods  shipping  to buyer  converted  commission  from seller
             USD       USD       USD        JPY         JPY          JPY
    1      20.00      0.00     20.00       2987         373         2614
    2       9.99      0.00      9.99       1493         187         1306
    3      30.00      4.99     34.99       5226         560         4666
    total  59.99      4.99     64.98       9706        1120         8586
    The seller was paid 8546 JPY, and is left with -40.
    The marketplace keeps 0 of commission and 40 of other fees.

    """

  orders = [
    InputOrder { ..shipping_paid_first, refund_shipping: any_refund },
    InputOrder { ..yen_seller, paid: [("20", "2614"), ("9.99", "1306")] },
  ]

  with_tool(() => {
    expect run_on("settle", orders) == CommandResult { stdout: expected }
  })
}

test "settle takes one currency at a rate of 1, however that's written" with scenarios {
  expected = """
    Order A-1001: 15.00 of 30.00 USD refunded, at 1 USD per USD
    piece  goods  shipping  to buyer  converted  commission  from seller
             USD       USD       USD        USD         USD          USD
    1      14.99      0.00     14.99      14.99        1.50        13.49
    2       0.01      5.00      5.01       5.01        0.00         5.01
    total  15.00      5.00     20.00      20.00        1.50        18.50
    The seller was paid 31.70 USD, and is left with 13.20.
    The marketplace keeps 1.50 of commission and 0.30 of other fees.

    """

  order = InputOrder {
    ..thirds,
    seller_currency: "USD",
    rate: each("1", "1.000", "1.00000000000000000000", "1e0", "10E-1", "0.01e+2"),
    refund_shipping: at_least_half,
    refund: ["14.99", "0.01"],
    paid: [("14.99", "13.49"), ("5.01", "5.01")],
  }

  with_tool(() => {
    expect run_on("settle", [order], policy: not_refunded) == CommandResult { stdout: expected }
  })
}

test "settle refunds no shipping under never, and converts four places to none" with scenarios {
  expected = """
    Order A-1001: 30.00 of 30.00 USD refunded, at 0.9137 EUR per USD
    piece  goods  shipping  to buyer  converted  commission  from seller
             USD       USD       USD        EUR         EUR          EUR
    1      10.00      0.00     10.00       9.14        0.91         8.23
    2      10.00      0.00     10.00       9.13        0.92         8.21
    3      10.00      0.00     10.00       9.14        0.91         8.23
    total  30.00      0.00     30.00      27.41        2.74        24.67
    The seller was paid 28.94 EUR, and is left with 4.27.
    The marketplace keeps 0.00 of commission and 0.30 of other fees.

    Order U-5005: 2.5000 of 2.5000 CLF refunded, at 39485.65 CLP per CLF
    piece   goods  shipping  to buyer  converted  commission  from seller
              CLF       CLF       CLF        CLP         CLP          CLP
    1      0.8333    0.0000    0.8333      32903        2385        30518
    2      0.8333    0.0000    0.8333      32904        2386        30518
    3      0.8334    0.0000    0.8334      32907        2386        30521
    total  2.5000    0.0000    2.5000      98714        7157        91557
    The seller was paid 96493 CLP, and is left with 4936.
    The marketplace keeps 0 of commission and 0 of other fees.

    """

  four_places = InputOrder {
    id: "U-5005",
    buyer_currency: "CLF",
    seller_currency: "CLP",
    rate: "39485.65",
    goods: "2.5000",
    shipping: "0.1250",
    commission_percent: "7.25",
    refund: ["0.8333", "0.8333", "0.8334"],
  }

  with_tool(() => {
    expect run_on("settle", [thirds, four_places], policy: not_refunded)
      == CommandResult { stdout: expected }
  })
}

// Return fees

test "settle shows a return fee in a column of its own" with scenarios {
  expected = """
    Order A-1001: 30.00 of 30.00 USD refunded, at 0.9137 EUR per USD
    piece  goods  shipping  return fee  to buyer  converted  commission  from seller
             USD       USD         USD       USD        EUR         EUR          EUR
    1      10.00      0.00        4.50      5.50       9.14        0.91         8.23
    2      10.00      0.00        0.00     10.00       9.13        0.92         8.21
    3      10.00      5.00        0.00     15.00      13.71        0.91        12.80
    total  30.00      5.00        4.50     30.50      31.98        2.74        29.24
    The seller was paid 28.94 EUR, and is left with -0.30.
    The marketplace keeps 0.00 of commission and 0.30 of other fees.

    """

  order = InputOrder { ..thirds, seller: "Ada", return_fee: "4.50" }
  with_tool(() => {
    expect run_on("settle", [order]) == CommandResult { stdout: expected }
  })
}

test "settle takes a return fee in the buyer's currency, with no commission" with scenarios {
  expected = """
    Order C-3003: 8.228 of 12.345 KWD refunded, at 3.2573 USD per KWD
    piece  goods  shipping  return fee  to buyer  converted  commission  from seller
             KWD       KWD         KWD       KWD        USD         USD          USD
    1      4.114     1.500       0.755     4.859      18.29        1.07        17.22
    2      4.114     0.000       0.000     4.114      13.40        1.07        12.33
    total  8.228     1.500       0.755     8.973      31.69        2.14        29.55
    The seller was paid 41.58 USD, and is left with 12.03.
    The marketplace keeps 1.08 of commission and 0.30 of other fees.

    Order Y-4004: 4000 of 8000 JPY refunded, at 1 JPY per JPY
    piece  goods  shipping  return fee  to buyer  converted  commission  from seller
             JPY       JPY         JPY       JPY        JPY         JPY          JPY
    1       4000       600         700      3900       4600         500         4100
    total   4000       600         700      3900       4600         500         4100
    The seller was paid 7600 JPY, and is left with 3500.
    The marketplace keeps 500 of commission and 0 of other fees.

    """

  orders = [
    InputOrder {
      ..dinar_buyer,
      return_fee: "0.755",
      refund_shipping: any_refund,
      refund: ["4.114", "4.114"],
      paid: [("4.859", "17.22")],
    },
    InputOrder { ..all_in_yen, return_fee: "700" },
  ]

  with_tool(() => {
    expect run_on("settle", orders) == CommandResult { stdout: expected }
  })
}

test "settle has no column for a fee of zero, and takes no fee without a piece" with scenarios {
  expected = """
    Order A-1002: 10.00 of 30.00 USD refunded, at 0.9137 EUR per USD
    piece  goods  shipping  to buyer  converted  commission  from seller
             USD       USD       USD        EUR         EUR          EUR
    1      10.00      0.00     10.00       9.14        0.91         8.23
    total  10.00      0.00     10.00       9.14        0.91         8.23
    The seller was paid 28.94 EUR, and is left with 20.71.
    The marketplace keeps 1.83 of commission and 0.30 of other fees.

    Order A-1003: 0.00 of 30.00 USD refunded, at 0.9137 EUR per USD
    piece  goods  shipping  return fee  to buyer  converted  commission  from seller
             USD       USD         USD       USD        EUR         EUR          EUR
    total   0.00      0.00        0.00      0.00       0.00        0.00         0.00
    The seller was paid 28.94 EUR, and is left with 28.94.
    The marketplace keeps 2.74 of commission and 0.30 of other fees.

    """

  orders = [
    InputOrder { ..thirds, id: "A-1002", seller: "Ada", return_fee: "0", refund: ["10.00"] },
    InputOrder { ..thirds, id: "A-1003", seller: "Ada", return_fee: "4.50", refund: [] },
  ]

  with_tool(() => {
    expect run_on("settle", orders) == CommandResult { stdout: expected }
  })
}

test "settle spreads a return fee that's more than the first piece" with scenarios {
  expected = """
    Order A-1001: 13.00 of 30.00 USD refunded, at 0.9137 EUR per USD
    piece  goods  shipping  return fee  to buyer  converted  commission  from seller
             USD       USD         USD       USD        EUR         EUR          EUR
    1       3.00      0.00        3.00      0.00       2.74        0.27         2.47
    2      10.00      0.00        1.50      8.50       9.14        0.92         8.22
    total  13.00      0.00        4.50      8.50      11.88        1.19        10.69
    The seller was paid 28.94 EUR, and is left with 18.25.
    The marketplace keeps 1.55 of commission and 0.30 of other fees.

    """

  order = InputOrder {
    ..thirds,
    return_fee: "4.50",
    refund: ["3.00", "10.00"],
    paid: [("0.00", "2.47")],
  }

  with_tool(() => {
    expect run_on("settle", [order]) == CommandResult { stdout: expected }
  })
}

test "settle takes only as much of a return fee as the pieces cover" with scenarios {
  expected = """
    Order A-1001: 13.00 of 30.00 USD refunded, at 0.9137 EUR per USD
    piece  goods  shipping  return fee  to buyer  converted  commission  from seller
             USD       USD         USD       USD        EUR         EUR          EUR
    1       3.00      0.00        3.00      0.00       2.74        0.27         2.47
    2      10.00      0.00        1.50      8.50       9.14        0.92         8.22
    total  13.00      0.00        4.50      8.50      11.88        1.19        10.69
    The seller was paid 28.94 EUR, and is left with 18.25.
    The marketplace keeps 1.55 of commission and 0.30 of other fees.

    Order A\\u001b[2K\u{fffd}2: 3.00 of 30.00 USD refunded, at 0.9137 EUR per USD
    piece  goods  shipping  return fee  to buyer  converted  commission  from seller
             USD       USD         USD       USD        EUR         EUR          EUR
    1       3.00      0.00        3.00      0.00       2.74        0.27         2.47
    total   3.00      0.00        3.00      0.00       2.74        0.27         2.47
    The seller was paid 28.94 EUR, and is left with 26.47.
    The marketplace keeps 2.47 of commission and 0.30 of other fees.

    """

  // The second id has an escape and a direction mark.
  orders = [
    InputOrder { ..thirds, return_fee: "4.50", refund: ["3.00", "10.00"] },
    InputOrder { ..thirds, id: "A\u{1b}[2K\u{200e}2", return_fee: "4.50", refund: ["3.00"] },
  ]

  with_tool(() => {
    expect run_on("settle", orders) == CommandResult { stdout: expected }
  })
}

// Payments that differ

test "settle refuses a change of policy that would refund shipping twice" with scenarios {
  with_tool(() => {
    expect run_on("settle", [shipping_paid_first]) == refusal(
      "order A-1001: piece 1 was paid as 15.00 USD and 12.80 EUR, but comes to 10.00 USD and 8.23 EUR"
    )
  })
}

test "settle refuses an edited rate, and prints none of the orders before it" with scenarios {
  edited = InputOrder { ..thirds, rate: "0.9141", paid: [("10.00", "8.23"), ("10.00", "8.21")] }
  with_tool(() => {
    expect run_on("settle", [InputOrder { ..yen_seller, paid: [] }, edited]) == refusal(
      "order A-1001: piece 2 was paid as 10.00 USD and 8.21 EUR, but comes to 10.00 USD and 8.22 EUR"
    )
  })
}

test "settle names the first piece that differs, of the first order that has one" with scenarios {
  first = InputOrder { ..yen_seller, paid: [("20", "2614"), ("9.98", "1306"), ("0", "0")] }
  with_tool(() => {
    expect run_on("settle", [first, shipping_paid_first]) == refusal(
      "order B-2002: piece 2 was paid as 9.98 USD and 1306 JPY, but comes to 9.99 USD and 1306 JPY"
    )
  })
}

test "settle reports a bad order ahead of an earlier payment that differs" with scenarios {
  bad = InputOrder { ..yen_seller, paid: [("20.00", "2613.975")] }
  with_tool(() => {
    expect run_on("settle", [shipping_paid_first, bad])
      == refusal("order B-2002: from_seller has more decimal places than JPY does")
  })
}

test "settle refuses a fraction of a yen like any difference, and shows it in full" with scenarios {
  fraction = InputOrder { ..yen_seller, paid: [("20.00", "2613.97")] }
  with_tool(() => {
    expect run_on("settle", [fraction]) == refusal(
      "order B-2002: piece 1 was paid as 20.00 USD and 2613.97 JPY, but comes to 20.00 USD and 2614 JPY"
    )

    expect run_on("settle", [shipping_paid_first, fraction]) == refusal(
      "order A-1001: piece 1 was paid as 15.00 USD and 12.80 EUR, but comes to 10.00 USD and 8.23 EUR"
    )
  })
}

test "settle compares a payment with what's left after the return fee" with scenarios {
  order = InputOrder { ..thirds, seller: "Ada", return_fee: "4.50", paid: [("10.00", "8.23")] }
  with_tool(() => {
    expect run_on("settle", [order]) == refusal(
      "order A-1001: piece 1 was paid as 10.00 USD and 8.23 EUR, but comes to 5.50 USD and 8.23 EUR"
    )
  })
}
