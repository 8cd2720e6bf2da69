#!/bin/sh
# Runs the largest amount that can be read, the longest splits, and a refund in 100,000 pieces,
# through settle and audit. Then it settles those pieces again, as paid, and reconciles them as the
# old function paid them. It takes the largest return fee that each allows off both orders. Last, it
# reconciles totals that don't fit 64 bits.
set -eu

# Takes the goods and the pieces.
write_order() {
  cat > in <<END
{"policy": {"refund_shipping": "full_refund"}, "orders": [{
  "id": "A", "buyer_currency": "USD", "seller_currency": "EUR", "rate": 0.9137,
  "goods": $1, "shipping": $1, "commission_percent": 10, "kept_fees": 0.30, "refund": [$2]}]}
END
}

run_both() {
  "$PROGRAM" settle in > out
  grep -qF 'is left with -0.30.' out

  code=0
  "$PROGRAM" audit in "$@" > out || code=$?
  [ "$code" = 1 ]
}

write_order 922337203685477.58 '922337203685477.57, 0.01'
run_both
run_both --max-pieces 1000000 --tries 20

# The largest return fee that can be read.
sed 's/"refund":/"return_fee": 922337203685477.58, &/' in > with_fee
mv with_fee in
run_both
"$PROGRAM" reconcile in > out
grep -q '^A,,1,0.00,USD,' out
grep -q '^A,,2,922337203685477.58,USD,' out

# The old function takes a whole cent for each piece, where 822.33 is owed for them all.
write_order 1000 "$(yes 0.01 | head -n 100000 | paste -sd, -)"
run_both --max-pieces 100000 --tries 100
grep -qF 'seller loses 177.67 EUR' out

# Lists every piece of the statement as paid, and then changes what the last one comes to.
"$PROGRAM" settle in > unpaid
{
  sed 's/}]}$/, "paid": [/' in
  awk '/^[0-9]/ { print "{\"to_buyer\": " $4 ", \"from_seller\": " $7 "}" }' unpaid | paste -sd, -
  echo ']}]}'
} > paid
"$PROGRAM" settle paid > out
cmp out unpaid

code=0
sed 's/full_refund/never/' paid | "$PROGRAM" settle > out 2> err || code=$?
[ "$code" = 2 ]
[ ! -s out ]
grep -qF 'piece 100000 was paid as 1000.01 USD' err

# The old function has paid all but the last piece, and has taken a whole cent for each.
{
  sed 's/}]}$/, "paid": [/' in
  yes '{"to_buyer": 0.01, "from_seller": 0.01}' | head -n 99999 | paste -sd, -
  echo ']}]}'
} | "$PROGRAM" reconcile > out
cmp out - <<END
order,seller,entry,to_buyer,buyer_currency,from_seller,seller_currency,overpaid
A,,100000,1000.01,USD,913.71,EUR,0.00
A,,correction,0.00,USD,-177.67,EUR,0.00
END

# The fee takes all that each piece gives the buyer, and the seller pays the same.
sed 's/"refund":/"return_fee": 2000, &/' in > with_fee
mv with_fee in
run_both --max-pieces 100000 --tries 100
grep -qF 'seller loses 177.67 EUR, buyer gains 2000.00 USD' out
"$PROGRAM" reconcile in > out
[ "$(grep -c '^A,,[0-9]*,0.00,USD,' out)" = 100000 ]

# Each piece is too large for the old function, and comes to 9 * 10^18 yen.
fields='"buyer_currency": "USD", "seller_currency": "JPY", "rate": 10000, "commission_percent": 0,
  "goods": 9e14, "refund": [9e14], "corrections": [{"to_buyer": 0, "from_seller": 9e14}]'
{
  echo '{"policy": {"refund_shipping": "never"}, "orders": ['
  seq 20000 | sed "s/.*/{\"id\": \"&\", $(echo $fields)}/" | paste -sd, -
  echo ']}'
} | "$PROGRAM" reconcile --totals > out
cmp out - <<END
seller,currency,pieces,corrections,from_seller
,JPY,180000000000000000000000,-18000000000000000000,179982000000000000000000
END
