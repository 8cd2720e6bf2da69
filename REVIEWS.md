# Reviews

## 2027-01-09, after return fees
**No bug was found.**

Tried on the built program:
- 8,000 generated orders, through nine rounds of adding pieces, paying them by either function, reconciling and recording. Rows, totals, statements and the audit's worst gains and losses agreed with a new model in exact fractions. Currencies had 0 to 4 places, and fees were at and around the first piece and the whole refund.
- The 23 given cases, the places of all 170 currencies, the edges of `at_least_percent`, and odd numbers, names and options.
- A repeated field, the same document twice, a file cut short, links, the program piped into itself, a full disk, closed streams and a missing main.foreign.
- A million orders (`settle` 6 s, `reconcile` 5 s), and five million paid pieces (`reconcile` 1 s).

### For the owner to decide
Each of these follows README.md or NOTES.md, but could hurt. The order is samples/thirds.json, with `"return_fee": 4.50`, unless it says otherwise.

1. **A fee taken by hand off an old-function payment can still be refused,** which is the ticket's own complaint. Give the order a seller in JPY, at 149.37 and with no kept fees. The old function books 10.00 USD and 1344.33 JPY, so the team paid 5.50 and 1344.33. `reconcile` refuses the whole input: "comes to 5.50 USD and 1345 JPY". It does accept 10.00 in `paid` with -4.50 in `corrections`, but README.md doesn't suggest that. Should it accept the payment as it was made?
2. **A label that's used after the first piece was paid can block the whole input.** The same JPY order has no fee yet, and its first piece is paid rightly, as 10.00 USD and 1345 JPY. Once `return_fee` is added, both `settle` and `reconcile` refuse it. With the seller in EUR, `reconcile` takes the 4.50 off the next pieces, but only because the old function would have paid the same. Should a fee that's added later be a correction in every currency?
3. **A mistake in `corrections` is paid, even beyond the price of the sale.** The old function has paid all three pieces, and the correction is recorded as -450 and -0.02, for -4.50 and -0.02. `reconcile` lists 445.50 USD for the buyer, who paid 35.00, and exits with 0. Once it's paid, it can't be charged back. Should a row larger than the sale be refused?
4. **A fee that's larger than the first piece is spread or dropped without a word** (the open question in NOTES.md). The ticket has it all come off the first piece. With pieces of 3.00 and 10.00, they take 3.00 and 1.50. With 3.00 alone, nothing shows the 1.50 that wasn't taken. With a fee of 450, typed for 4.50, `reconcile` gives the buyer 0.00 for each piece, and still takes 29.24 EUR from the seller. Should a fee larger than the sale be refused?
5. **In `audit`, the fee hides what a buyer loses.** Take KWD on both sides, goods of 12.342, shipping of 1.5 and three pieces of 4.114. As given, the buyer loses 1.512 KWD, or only 0.012 with a fee of 1.5. And every refunded order with a fee counts as one that went wrong, even where nothing is rounded. Should the fee have a row of its own?
6. **A sample can still miss early shipping at a threshold.** Take no fee, goods of 1200.008 KWD refunded at once, shipping of 5, a rate of 3.2573 to USD, and `at_least_percent` 50. `audit` has no row for "shipping refunded early", though 299.995 + 300.005 + 600.008 sends 5.000 KWD too soon, which is more than any harm that it lists. Is the one split at the threshold enough?

## 2027-01-09, a second look
**No bug was found.** This review went where the one above didn't, and its six cases still stand.

Tried on the built program:
- 4,000 amounts built from a known value and spelled with exponents and long runs of zeros, up to and past the limit. Each was read exactly or refused. Also huge exponents, escaped names and ids, malformed conditions, deep nesting, a byte-order mark and UTF-16.
- The default sample on 300 generated orders, against every split in two and a sample 50 times the size. Neither found a kind of harm that it had missed. It also found early shipping on KWD refunds that are just short of full.
- Editing an order that's partly paid, recording only part of a round, and ids and names that look alike.
- A signal, a killed Go process and a replaced input file during an audit; 60 runs at once; slow input; an empty environment; and odd paths. No run that was cut short printed the summary or exited with 0 or 1.
- `audit` on 5,000 orders (33 s, 17 MB), with 30 million tries (17 s), and with `--max-pieces 100000` (129 s, for 10,000 tries). Two million corrections, and ids of several megabytes.

### For the owner to decide
None of these breaks a rule, but each could hurt. The order is samples/thirds.json, with no return fee, unless it says otherwise.

7. **A correction that's paid but not recorded is made again.** Give the order a `return_fee` of 4.50 and two pieces, the first paid by the old function. `reconcile` lists piece 2 and a correction of -4.50 USD. Record only the piece, and add the third: it lists -4.50 again, so the buyer pays for the label twice. The input is just what it would be if the correction hadn't been made, so only another kind of record could show it. Should each round be recorded in one step, by the program?
8. **A changed currency goes unnoticed, even for pieces that `paid` lists.** List the first two pieces as paid (10.00 and 8.23, then 10.00 and 8.21), and change `buyer_currency` to JPY. `settle` accepts it, and `reconcile` gives the buyer 15 JPY for piece 3, in place of 15.00 USD, and exits with 0. Changing `seller_currency` to GBP takes 12.80 GBP. Should a payment say which currencies it was in?
9. **A seller's name can run in a spreadsheet, or reach the terminal as an escape code.** With the seller `=HYPERLINK("http://example.com","Ada")`, the CSV has that formula in a cell, as README.md warns. `"Ada\u001b[2K\u001b[1A"` is printed raw too, and those codes erase a line and move up one. That matters if sellers choose their own names. Should such names be refused?
10. **An order that's listed again with a stray space is refunded twice.** With the ids `"A-1001"`, `"A-1001 "` and `"a-1001"`, `reconcile` lists 35.00 USD for each, and exits with 0. Should ids that differ only in case or in spaces at their ends count as repeats?
11. **`--totals` nets all the orders with no `seller` against each other.** If one is owed a correction of 0.02 EUR and another owes a piece of 8.23, the only line is `,EUR,8.23,-0.02,8.21`, though they may be different sellers'. And `Zoë` has two lines that look the same, if its `ë` is written once as one code point and once as two. Should `--totals` need a name on each order?
12. **`audit` can pass an order on which the old function books fractions of a yen.** Take JPY on both sides at a rate of 1, goods of 1000, no shipping or kept fees, and pieces of 333, 333 and 334. Every line says "the same", it "went wrong on 0 of 1 order", and the exit code is 0, since the totals agree. But the old function takes 299.70 JPY for piece 1, which can't be paid, and which `settle` refuses. Should an amount that can't be paid be a harm of its own?

## 2027-01-09, what the owner decided
Cases 1 to 4, 9 and 10 were settled by the ticket "Stop slips in the input from moving money", and README.md has the rules. The other cases stay as they are.
