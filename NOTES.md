# Notes

## Open questions about the spec
There are none.

## Rules that must always hold
1. Refunding in pieces gives exactly the same totals as refunding the same amount at once.
2. No fee is returned beyond what was charged, and a fee that's never returned stays charged.
3. Shipping is refunded only when the order's condition has been met, and then once, in full, with the first piece that meets it. Every command uses the order's own condition if it has one, and otherwise the file's.
4. After a full refund, the seller has no stray gain or loss: they're out the kept fees, even if that leaves them below zero, and hold only the shipping that the condition lets them keep.
5. A buyer never gets back more than they paid, and is never charged, by a piece or by the sum of an order's rows. No piece pays the seller.
6. Adding a piece at the end never changes the pieces that were already paid.
7. Amounts are read exactly, and converted to the seller's own smallest unit, however many places either currency has.
8. With one currency on both sides, the buyer gets exactly what the seller and the marketplace pay. What the marketplace pays is the commission that it returns, less the return fee that it takes.
9. A return fee is taken only once for an order, and never changes what the seller pays or is left with. It comes off the first piece's goods and shipping. Later pieces cover what the first doesn't, and the marketplace bears what they don't.
10. `settle` never prints a statement that disagrees with a payment in `paid`, and never refuses an input for payments that all agree.
11. `reconcile` prints nothing unless each entry in `paid` matches one of the two functions: `from_seller` is that function's amount, and `to_buyer` is its amount before any fee, less anything from zero to the order's `return_fee`. It never refuses an input for payments that all do.
12. Whichever function paid which pieces, an order's rows bring the seller to exactly the total of one refund, and the buyer to that plus `overpaid`, apart from at most half a smallest unit if `paid` has a fraction of one. That covers any fraction: one that the old function booked, or one that a fee taken by hand left in `to_buyer`.
13. An order's rows never give the buyer, or take from the seller, more than its whole refund comes to, whatever is in `corrections`.
14. Once the rows are recorded rightly, a second run has nothing to pay. They're never refused for their amounts, even once a fee is added or raised.
15. Every split in a report adds up to the refund, and the old function really leaves the reported amount behind on it. A report only says that it tried all the splits if it did.
16. No id or name is printed with a control character, or begins a cell as a formula.

## Other rules
Amounts:
- The sale is taken to have been booked rightly. Its goods and shipping are converted and rounded separately, to the seller's smallest unit, and only the goods have commission.
- A refund is converted at the sale's rate, never at a later one, and halves round up.
- A condition depends only on how much of the goods has been refunded in all. Shipping is never refunded before some goods are, even under `at_least_percent` 0, so it's never refunded on free goods.

The input:
- An order has one refund, which can have no pieces yet.
- One bad order refuses the whole input: a repeated id, an unknown field or currency, one currency on both sides at a rate other than 1, an amount with more places than its currency (or in `paid`, than two if that's more), a piece of zero, pieces that exceed the goods, a return fee above the goods and shipping, or more entries in `paid` than pieces.
- Only the first fault is reported. A bad order anywhere comes first, then the first refused payment of the first order that has one, and then the first order whose corrections are too large, buyer's side first. If an order has another fault as well as too large a return fee, the other is reported.
- An optional field can't be null. If it's left out, an amount is 0, and a name or a list is empty.
- The only space that's ignored at the ends of an id is U+0020.
- An amount, even a payment or a correction of either sign, has to fit 64 bits as ten-thousandths, which is about 922 trillion, and a converted sale has to fit 64 bits as the seller's smallest unit. A rate can be up to about 9.2 million.

Statements and rows:
- A statement only has a column for a return fee that's above zero, and its last two lines leave the fee out.
- For each side, a correction is what the paid pieces come to, less the total of `paid`, less the total of `corrections`. The total of `paid` is first rounded, once, to the smallest unit. The seller's correction is always made in full, and there's no row for a correction whose three amounts are all zero.
- An order can have any number of `corrections`. Added up for one side, they can take back at most that side's rounded total of `paid`, and add at most the sale's goods and shipping, converted for the seller. Only `reconcile` checks that.
- `--totals` has a line for each seller and currency that has a row, sorted by name and then currency, by code point.

The old function and the audit:
- The old function is payouts/refund.go, as reconstructed from the spec, with its two faults and no others. It rounds every amount to hundredths, so it books fractions of a yen and drops a dinar's third place.
- If a piece overflows the old function's hundredths, it books nothing for that piece or any later one. `audit` stops at that order and exits with 2. `reconcile` accepts those pieces only as the new function's, and still accepts what it booked for earlier ones.
- The audit doesn't compare `paid`. Its gains and losses include any shipping that was wrongly refunded or withheld, but shipping that's only paid with a later piece than it should be counts as "the same".
- `--max-pieces` is at most 1,000,000.
- A sample has even, tiny and random pieces. From four tries up, it has an even split and a tiny one with as many pieces as are allowed. Under `at_least_percent`, from five tries up, it has the split in two whose first piece is the largest amount that doesn't meet the condition, if that's above zero and below the refund.
- "Shipping refunded early" is what the old function paid, in hundredths. "Shipping not refunded" is what was owed, and includes shipping that it rounds to nothing.
- "Commission over-returned" counts only what exceeds the whole sale's commission. A smaller excess on a partial refund is only part of the seller's gain or loss, where the conversion's error can cancel it.

Ids and names:
- Each control character (U+0000 to U+001F and U+007F to U+009F) is shown as `\u` and four hex digits, in messages too. A backslash or a `'` is printed as it is.
- In `reconcile`'s tables, an id or a name that begins with `=`, `+`, `-` or `@` gets a `'` before it, inside any quotes. Sellers are still grouped and sorted by their names as written.
- A direction mark or a Unicode line separator in an id is shown as U+FFFD in a statement or an audit, and is escaped in a message. `reconcile`'s tables have it as it was written.
