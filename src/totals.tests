import ./orders { Correction }
import ./samples { dinar_order, euro_order, paying, yen_order }

fn sold_by(seller_name: Str, order: Order) -> Order { Order { ..order, seller_name } }

fn accounts(orders: [Order]) -> List<Text> {
  of(orders).map(total => "{total.account.seller_name} {total.account.currency}")
}

test "accounts are sorted by name and then currency, by code point" {
  names = ["\u{1f600}", "\u{ff21}", "é", "ada", "Ada B", "Ada", ""]
  expect of(names.map(name => sold_by(name, euro_order())))
      .map(total => total.account.seller_name[..])
    == names.reversed()
  expect accounts([
    sold_by("Ada B", euro_order()),
    sold_by("Ada", dinar_order()),
    sold_by("Ada", yen_order()),
  ]) == ["Ada JPY", "Ada USD", "Ada B EUR"]
}

test "any row gives its account a total, even one that pays nothing" {
  settled = sold_by("Bo", paying(euro_order(), [(10, 8.23), (10, 8.21), (15, 12.80)]))
  expect accounts([settled]) == []
  overpaid = Order { ..settled, corrections: [Correction { to_buyer: 1, from_seller: 0 }] }
  expect of([overpaid])
    == [Total { account: Account { seller_name: "Bo", currency: settled.seller_currency } }]
}

test "a total can exceed an Int" {
  booked = Correction { to_buyer: 0, from_seller: -Int.max_value() }
  order = Order { ..euro_order(), corrections: [booked] }
  expect of([order, order]).map(total => (total.pieces, total.corrections))
    == [(2 * 2924, 2 * i128(Int.max_value()))]
}
