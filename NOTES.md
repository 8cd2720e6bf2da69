# Notes

## Open questions about the spec
- **Can a fee that's taken by hand have a fraction of a yen?** The ticket accepts "anything from zero" to the fee, so `reconcile` accepts 4000.49 JPY for a piece of 4600 with a fee of 700. Neither function pays a buyer such an amount. The total of `paid` is rounded as always, so up to half a yen goes uncorrected, which rule 13 only foresees for what the old function booked.

## Rules that must always hold
1. Refunding in pieces gives exactly the same totals as refunding the same amount at once.
2. No fee is returned beyond what was charged, and a fee that's never returned stays charged.
3. Shipping is refunded only when the order's condition has been met, and then once, in full, with the first piece that meets it.
4. After a full refund, the seller has no stray gain or loss: they're out the kept fees, and hold only the shipping that the condition lets them keep.
5. A buyer never gets back more than they paid, and no piece charges the buyer or pays the seller.
6. Every split in a report adds up to the refund, and the old function really leaves the reported amount behind on it. A report only says that it tried all the splits if it did.
7. Adding a piece at the end never changes the pieces that were already paid.
8. Amounts are read exactly, and converted to the seller's own smallest unit, however many places either currency has.
9. Each order is settled and audited under its own condition if it has one, and otherwise under the file's.
10. `settle` never prints a statement that disagrees with a payment in `paid`, and never refuses an input for payments that all agree.
11. With one currency on both sides, the buyer gets exactly what the seller and the marketplace pay. What the marketplace pays is the commission that it returns, less the return fee that it takes.
12. `reconcile` prints nothing unless each entry in `paid` matches one of the two functions: `from_seller` is that function's amount, and `to_buyer` is its amount before any fee, less anything from zero to the order's `return_fee`. It never refuses an input for payments that all do.
13. Whichever function paid which pieces, an order's rows bring the seller to exactly the total of one refund, and the buyer to that plus `overpaid`, apart from at most half a smallest unit that the old function booked.
14. Once the rows are recorded, a second run has nothing to pay.
15. An order's rows never add up to a charge on the buyer.
16. A return fee is taken only once for an order. All of it comes off the first piece, if that piece gives the buyer as much.
17. A return fee never changes what the seller pays or is left with.
18. Apart from the limits on corrections, which ids are repeats, and how ids and names are printed, an order with no return fee gets just the answers that it got before there were any fees.
19. An order's rows never give the buyer, or take from the seller, more than its whole refund comes to, whatever is in `corrections`.
20. Rows that are recorded rightly are never refused for their amounts, even once a fee is added or raised.
21. No id or name is printed with a control character, or begins a cell as a formula.

## Other rules
- A refund is converted at the sale's rate, never at a later one.
- Halves round up.
- Goods and shipping are converted and rounded separately.
- Shipping is never refunded before some goods are, even under `at_least_percent` 0.
- A return fee comes off refunded shipping as well as goods.
- The seller bears the kept fees, so a full refund can leave them below zero.
- One bad order refuses the whole input: a repeated id, an unknown field or currency, one currency on both sides at a rate other than 1, an amount with more places than its currency (or in `paid`, than two if that's more), a piece of zero, pieces that exceed the goods, a return fee above the goods and shipping, or more entries in `paid` than pieces. An empty `refund` is allowed.
- An optional field can be left out, but can't be null.
- An amount, even a payment or a correction of either sign, has to fit 64 bits as ten-thousandths, which is about 922 trillion, and a converted sale has to fit 64 bits as the seller's smallest unit. A rate can be up to about 9.2 million.
- "Shipping refunded early" is what the old function paid, in hundredths. "Shipping not refunded" is what was owed, and includes shipping that it rounds to nothing.
- "Commission over-returned" counts only what exceeds the whole sale's commission. A smaller excess on a partial refund is only part of the seller's gain or loss, where the conversion's error can cancel it.
- If a piece overflows the old function's cents, it books nothing for that piece or any later one. So `reconcile` accepts those only as the new function's, and still accepts what it booked for earlier ones.
- Sellers whose names differ in any way are totaled apart, even if they're printed alike. A backslash or a `'` in an id or a name is printed as it is.
- A direction mark or a Unicode line separator in an id is shown as U+FFFD in a statement or an audit, and is escaped in a message. `reconcile`'s tables have it as it was written.
- If an order has another fault as well as too large a return fee, the other is reported.

The owner has decided these:
- The old function is payouts/refund.go, as reconstructed from the spec, with its two faults and no others. It rounds every amount to hundredths, so it books fractions of a yen and drops a dinar's third place.
- An order has one refund, which is paid in pieces. The search splits the total of those pieces in other ways.
- A condition depends only on how much of the goods has been refunded in all.
- The sale was booked rightly: converted at the order's rate and rounded to the seller's smallest unit, with commission on the goods and none on shipping.
- Gains and losses are net. Errors that cancel out are "the same", and so is shipping that's paid with a later piece than it should be.
- A sample counts a split again each time that it repeats it.
- Shipping is never refunded on free goods, since there can be no piece.
- `--max-pieces` is at most 1,000,000.
- If an order overflows the old function's cents, the audit stops there and exits with 2.
- No refund comes near 922 trillion, so the limit on amounts stays, though `paid` can't record a larger piece.
- If a return fee is more than the first piece gives the buyer, later pieces cover the rest, and the marketplace bears what they don't.
