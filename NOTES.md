# Notes

## Open questions about the spec
- **The old Go function wasn't supplied.** payouts/refund.go is written from the spec's description, with those two faults and no others. "Two decimal places" is read as rounding every amount to hundredths, so it books fractions of a yen and drops a dinar's third place. If the real one mistakes yen for cents, its errors are far larger.
- **What does "each refund" cover?** Here an order has one refund, which is paid in pieces. The search splits the total of those pieces in other ways.
- **Which conditions can a policy have?** Here they depend only on how much of the goods has been refunded. One that depended on a single piece's reason or date would let the split change the totals.
- **How was the sale booked?** It's taken to be right: converted at the order's rate and rounded to the seller's smallest unit, with commission on the goods and none on shipping. Only the refund is blamed on the old function.
- **Can the policy change between pieces?** One policy covers the whole file, and nothing records what was paid. If a first piece was paid under `any_refund` and the file then says `full_refund`, the statement moves the shipping to the last piece without a warning, and paying that piece refunds it twice. An edited rate or earlier piece goes unnoticed too. The input could instead say what has been paid.
- **Should one currency on both sides need a rate of 1?** USD to USD at 0.9137 is accepted, so the buyer gets 35.00 where the seller and the marketplace pay 31.98. It could be refused.
- **Should the audit report errors that cancel out?** On two pieces of 1.91 USD, at 0.9137 and 10%, the old function converts 0.01 EUR too much and returns 0.01 too much commission. The seller's total is right, so that's "the same". So is shipping that it pays with a later piece than it should. Each could be a harm of its own.
- **Should a sample aim at the shipping threshold?** It doesn't know the policy. On 1,200 KWD at `at_least_percent` 50, it finds no early shipping, though 599.996 + 600.004 has it.
- **Should a sample count a repeated split once?** On 0.20 USD, at 0.9137 and 10%, it counts 647 seller gains where only 296 splits have one. Counting each once means keeping all that were tried.
- **Can shipping be refunded on free goods?** With goods of 0 there can be no piece, so no policy refunds it.

## Rules that must always hold
1. Refunding in pieces gives exactly the same totals as refunding the same amount at once.
2. No fee is returned beyond what was charged, and a fee that's never returned stays charged.
3. Shipping is refunded only when the policy's condition has been met, and then once, in full, with the first piece that meets it.
4. After a full refund, the seller has no stray gain or loss: they're out the kept fees, and hold only the shipping that the policy lets them keep.
5. A buyer never gets back more than they paid, and no piece charges the buyer or pays the seller.
6. Every split in a report adds up to the refund, and the old function really leaves the reported amount behind on it. A report only says that it tried all the splits if it did.
7. Adding a piece at the end never changes the pieces that were already paid.
8. Amounts are read exactly, and converted to the seller's own smallest unit, however many places either currency has.

## Other rules
- A refund is converted at the sale's rate, never at a later one.
- Halves round up.
- Goods and shipping are converted and rounded separately.
- Shipping is never refunded before some goods are, even under `at_least_percent` 0.
- The seller bears the kept fees, so a full refund can leave them below zero.
- One bad order refuses the whole input: a repeated id, an unknown field or currency, an amount with more places than its currency, a piece of zero, or pieces that exceed the goods. An empty `refund` is allowed.
- An amount has to fit 64 bits as ten-thousandths, which is about 922 trillion, and a converted sale has to fit 64 bits as the seller's smallest unit. A rate can be up to about 9.2 million.
- If an order overflows the old function's cents, the audit stops there and exits with 2.
- "Shipping refunded early" is what the old function paid, in hundredths. "Shipping not refunded" is what was owed, and includes shipping that it rounds to nothing.
- "Commission over-returned" counts only what exceeds the whole sale's commission. A smaller excess on a partial refund is only part of the seller's gain or loss, where the conversion's error can cancel it.
