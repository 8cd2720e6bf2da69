{
  "policy": {"refund_shipping": "full_refund"},
  "orders": [
    {
      "id": "B-2002",
      "buyer_currency": "USD", "seller_currency": "JPY", "rate": 149.37,
      "goods": 59.99, "shipping": 4.99,
      "commission_percent": 12.5, "kept_fees": 40,
      "refund": [20.00, 9.99]
    },
    {
      "id": "C-3003",
      "buyer_currency": "KWD", "seller_currency": "USD", "rate": 3.2573,
      "goods": 12.345, "shipping": 1.500,
      "commission_percent": 8, "kept_fees": 0.30,
      "refund": [4.114, 4.114, 4.117]
    }
  ]
}
