import ./samples { euro_sale }

test "a partial refund returns its share of the commission" {
  owed = entitlement(euro_sale(), :full_refund, 1000)
  expect owed == Reversal {
    goods: 1000,
    shipping: 0,
    return_fee: 0,
    seller_goods: 914,
    seller_shipping: 0,
    commission: 91,
  }

  expect (owed.to_buyer(), owed.from_seller()) == (1000, 823)
}

test "a full refund leaves the seller out the kept fee" {
  sale = euro_sale()
  owed = entitlement(sale, :full_refund, 3000)
  expect (owed.to_buyer(), owed.commission) == (3500, 274)
  expect sale.payout() - owed.from_seller() == -30
}

test "the seller keeps shipping that the policy doesn't refund" {
  sale = euro_sale()
  expect sale.payout() - entitlement(sale, :not_refunded, 3000).from_seller() == 457 - 30
}
