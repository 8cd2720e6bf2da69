import ./samples { euro_sale, euro_terms }

test "the seller gets the converted sale, less commission on the goods and the kept fees" {
  sale = euro_sale()
  expect (sale.seller_goods, sale.seller_shipping, sale.commission) == (2741, 457, 274)
  expect sale.payout() == 2894
}

test "a sale whose total overflows in either currency is refused" {
  expect Sale.of(Terms { ..euro_terms, goods: Int.max_value() }) is none

  doubled = Terms { ..euro_terms, rate: Ratio { numerator: 2, denominator: 1 } }
  expect Sale.of(Terms { ..doubled, goods: Int.max_value() / 2 - 499 }) is none
  expect Sale.of(Terms { ..doubled, goods: Int.max_value() / 2 - 500 }) is not none
}
