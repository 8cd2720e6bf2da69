# Reviews

## 2027-01-09, after return fees
**No bug was found.**

Tried on the built program:
- 8,000 generated orders, through nine rounds of adding pieces, paying them by either function, reconciling and recording. Rows, totals, statements and the audit's worst gains and losses agreed with a new model in exact fractions. Currencies had 0 to 4 places, and fees were at and around the first piece and the whole refund.
- The 23 given cases, the places of all 170 currencies, the edges of `at_least_percent`, and odd numbers, names and options.
- A repeated field, the same document twice, a file cut short, links, the program piped into itself, a full disk, closed streams and a missing main.foreign.
- A million orders (`settle` 6 s, `reconcile` 5 s), and five million paid pieces (`reconcile` 1 s).

### For the owner to decide
Each of these follows README.md or NOTES.md, but could hurt. The order is samples/thirds.json, with `"return_fee": 4.50`, unless it says otherwise.

1. **A fee taken by hand off an old-function payment can still be refused,** which is the ticket's own complaint. Give the order a seller in JPY, at 149.37 and with no kept fees. The old function books 10.00 USD and 1344.33 JPY, so the team paid 5.50 and 1344.33. `reconcile` refuses the whole input: "comes to 5.50 USD and 1345 JPY". It does accept 10.00 in `paid` with -4.50 in `corrections`, but README.md doesn't suggest that. Should it accept the payment as it was made?
2. **A label that's used after the first piece was paid can block the whole input.** The same JPY order has no fee yet, and its first piece is paid rightly, as 10.00 USD and 1345 JPY. Once `return_fee` is added, both `settle` and `reconcile` refuse it. With the seller in EUR, `reconcile` takes the 4.50 off the next pieces, but only because the old function would have paid the same. Should a fee that's added later be a correction in every currency?
3. **A mistake in `corrections` is paid, even beyond the price of the sale.** The old function has paid all three pieces, and the correction is recorded as -450 and -0.02, for -4.50 and -0.02. `reconcile` lists 445.50 USD for the buyer, who paid 35.00, and exits with 0. Once it's paid, it can't be charged back. Should a row larger than the sale be refused?
4. **A fee that's larger than the first piece is spread or dropped without a word** (the open question in NOTES.md). The ticket has it all come off the first piece. With pieces of 3.00 and 10.00, they take 3.00 and 1.50. With 3.00 alone, nothing shows the 1.50 that wasn't taken. With a fee of 450, typed for 4.50, `reconcile` gives the buyer 0.00 for each piece, and still takes 29.24 EUR from the seller. Should a fee larger than the sale be refused?
5. **In `audit`, the fee hides what a buyer loses.** Take KWD on both sides, goods of 12.342, shipping of 1.5 and three pieces of 4.114. As given, the buyer loses 1.512 KWD, or only 0.012 with a fee of 1.5. And every refunded order with a fee counts as one that went wrong, even where nothing is rounded. Should the fee have a row of its own?
6. **A sample can still miss early shipping at a threshold.** Take no fee, goods of 1200.008 KWD refunded at once, shipping of 5, a rate of 3.2573 to USD, and `at_least_percent` 50. `audit` has no row for "shipping refunded early", though 299.995 + 300.005 + 600.008 sends 5.000 KWD too soon, which is more than any harm that it lists. Is the one split at the threshold enough?
