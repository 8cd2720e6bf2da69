{
  "policy": {"refund_shipping": "full_refund"},
  "orders": [
    {
      "id": "A-1001",
      "buyer_currency": "USD", "seller_currency": "EUR", "rate": 0.9137,
      "goods": 30.00, "shipping": 5.00,
      "commission_percent": 10, "kept_fees": 0.30,
      "refund": [10.00, 10.00, 10.00]
    }
  ]
}
