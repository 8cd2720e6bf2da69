#!/bin/sh
# Runs the largest amounts, splits and inputs through the built program, $PROGRAM. Each check writes
# its own input, in a folder of its own.
set -eu

largest=922337203685477.58

# Prints an input with one order. Takes its goods, which are also its shipping, and its pieces,
# and then any more fields, each with a comma before it.
one_order() {
  cat <<END
{"policy": {"refund_shipping": "full_refund"}, "orders": [{
  "id": "A", "buyer_currency": "USD", "seller_currency": "EUR", "rate": 0.9137,
  "goods": $1, "shipping": $1, "commission_percent": 10, "kept_fees": 0.30, "refund": [$2]${3-}}]}
END
}

# Takes a count and a text, and prints the text that many times, with commas between.
repeated() { yes "$2" | head -n "$1" | paste -sd, -; }

# Each of these takes any more fields.
largest_order() { one_order $largest '922337203685477.57, 0.01' "${1-}"; }
order_in_cents() { one_order 1000 "$(repeated 100000 0.01)" "${1-}"; }

# Runs the program, saves what it prints in the files out and err, and checks its exit code.
expect_exit() {
  expected_code=$1
  shift
  code=0
  "$PROGRAM" "$@" > out 2> err || code=$?
  [ "$code" = "$expected_code" ] || { echo "$*: exit code $code: $(cat err)"; exit 1; }
}

expect_full_refund() {
  expect_exit 0 settle "$1"
  grep -qF 'is left with -0.30.' out
}

largest_amount_and_longest_splits() {
  largest_order > largest.json
  expect_full_refund largest.json
  expect_exit 1 audit largest.json
  expect_exit 1 audit largest.json --max-pieces 1000000 --tries 20
}

largest_return_fee() {
  largest_order ", \"return_fee\": $largest" > with_fee.json
  expect_full_refund with_fee.json
  expect_exit 1 audit with_fee.json
  expect_exit 0 reconcile with_fee.json
  grep -q '^A,,1,0.00,USD,' out
  grep -q "^A,,2,$largest,USD," out
}

# The old function takes a whole cent for each piece, where 822.33 is owed for them all.
many_pieces() {
  order_in_cents > cents.json
  expect_full_refund cents.json
  expect_exit 1 audit cents.json --max-pieces 100000 --tries 100
  grep -qF 'seller loses 177.67 EUR' out
}

# Lists every piece of the statement as paid, and then changes what the last one comes to.
many_pieces_paid_rightly() {
  order_in_cents | "$PROGRAM" settle > statement
  paid=$(awk '/^[0-9]/ { print "{\"to_buyer\": " $4 ", \"from_seller\": " $7 "}" }' statement)
  order_in_cents ", \"paid\": [$(echo "$paid" | paste -sd, -)]" > paid.json
  expect_exit 0 settle paid.json
  cmp out statement

  sed 's/full_refund/never/' paid.json > other_policy.json
  expect_exit 2 settle other_policy.json
  [ ! -s out ]
  grep -qF 'piece 100000 was paid as 1000.01 USD' err
}

# The old function has paid all but the last piece, and has taken a whole cent for each.
many_pieces_paid_by_old() {
  paid=$(repeated 99999 '{"to_buyer": 0.01, "from_seller": 0.01}')
  order_in_cents ", \"paid\": [$paid]" > paid.json
  expect_exit 0 reconcile paid.json
  cmp out - <<END
order,seller,entry,to_buyer,buyer_currency,from_seller,seller_currency,overpaid
A,,100000,1000.01,USD,913.71,EUR,0.00
A,,correction,0.00,USD,-177.67,EUR,0.00
END
}

# The fee takes all that each piece gives the buyer, and the seller pays the same.
fee_on_many_pieces() {
  order_in_cents ', "return_fee": 2000' > with_fee.json
  expect_full_refund with_fee.json
  expect_exit 1 audit with_fee.json --max-pieces 100000 --tries 100
  grep -qF 'seller loses 177.67 EUR, buyer gains 2000.00 USD' out
  expect_exit 0 reconcile with_fee.json
  [ "$(grep -c '^A,,[0-9]*,0.00,USD,' out)" = 100000 ]
}

# Each piece is too large for the old function, and comes to 9 * 10^18 yen.
totals_beyond_64_bits() {
  fields='"buyer_currency": "USD", "seller_currency": "JPY", "rate": 10000, "commission_percent": 0,
    "goods": 9e14, "refund": [9e14], "corrections": [{"to_buyer": 0, "from_seller": 9e14}]'
  {
    echo '{"policy": {"refund_shipping": "never"}, "orders": ['
    seq 20000 | sed "s/.*/{\"id\": \"&\", $(echo $fields)}/" | paste -sd, -
    echo ']}'
  } > orders.json
  expect_exit 0 reconcile orders.json --totals
  cmp out - <<END
seller,currency,pieces,corrections,from_seller
,JPY,180000000000000000000000,-18000000000000000000,179982000000000000000000
END
}

# The name is printed first, since a check stops the script at its first command that fails.
run_check() {
  echo "$1"
  mkdir "$1"
  (cd "$1"; "$1")
}

run_check largest_amount_and_longest_splits
run_check largest_return_fee
run_check many_pieces
run_check many_pieces_paid_rightly
run_check many_pieces_paid_by_old
run_check fee_on_many_pieces
run_check totals_beyond_64_bits
