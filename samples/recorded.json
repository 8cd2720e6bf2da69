{
  "policy": {"refund_shipping": "full_refund"},
  "orders": [
    {
      "id": "A-1001", "seller": "Ada",
      "buyer_currency": "USD", "seller_currency": "EUR", "rate": 0.9137,
      "goods": 30.00, "shipping": 5.00,
      "commission_percent": 10, "kept_fees": 0.30,
      "refund": [10.00, 10.00, 10.00],
      "paid": [
        {"to_buyer": 10.00, "from_seller": 8.23},
        {"to_buyer": 10.00, "from_seller": 8.23},
        {"to_buyer": 15.00, "from_seller": 12.80}
      ],
      "corrections": [{"to_buyer": 0.00, "from_seller": -0.02}]
    }
  ]
}
