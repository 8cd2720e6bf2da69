import ./old_refund { OldRefund }
import ./ratio { Millionths }
import ./sale { Terms }
import ./samples { dinar_order, euro_order, refund_of, yen_order }
import ./splits { PieceCount }

fn audit_of(order: Order, max_pieces: PieceCount, tries: Count) -> Audit {
  Audit.of(order, Search { max_pieces, tries, seed: 1 }) else panic("something was refunded")
}

fn euro_order_refunding(pieces: [Amount]) -> Order {
  order = euro_order()
  Order { ..order, refund: refund_of(order.refund.sale.terms, :full_refund, pieces) }
}

// What one piece of the euro order costs the seller when it's rounded alone, in cents.
fn model_debit(cents: Int) -> Int {
  converted = (cents * 9137 + 5000) / 10_000
  converted - (converted + 5) / 10
}

test "a full search agrees with a plain model" {
  total = each(20, 37, 60)
  var strays = List<Int>()
  for first in 1..total {
    // A third piece of 0 stands for a split in two.
    for second in 1..=total - first {
      pieces = [first, second, total - first - second]
      strays.push(model_debit(total) - pieces.sum(piece => model_debit(piece)))
    }
  }

  found = audit_of(euro_order_refunding([total]), 3, 10_000)
  expect (found.coverage, found.tried) == (:every_split, strays.size + 1)
  expect found.findings.map(finding => (finding.harm, finding.count, Int(finding.worst)))
    == [
      (Harm.seller_gain, strays.count(stray => stray > 0), 100 * (strays.max() else 0)),
      (Harm.seller_loss, strays.count(stray => stray < 0), -100 * (strays.min() else 0)),
    ].filter(expected => expected.1 > 0)
}

fn harms(order: Order) -> List<Harm> { audit_of(order, 6, 300).findings.map(found => found.harm) }

test "a sample finds the harms that each order is open to" {
  expect harms(euro_order()) == [:seller_gain, :seller_loss, :excess_commission]

  // The old function always takes about 3919.66 yen, where 3920 is owed.
  expect harms(yen_order()) == [:seller_gain]

  expect harms(dinar_order()) == Harm.all
}

test "a sample finds what many equal pieces do, even with fewer tries than pieces" {
  // The old function takes all of each 0.04, so 30.00 where 24.67 is owed.
  losses = audit_of(euro_order(), 750, 40).findings.filter(found => found.harm is :seller_loss)
  expect losses.map(found => (Int(found.worst), found.pieces))
    == [(53_300, List.filled(750, Amount(4)))]
}

type Fils = Int where 1 <= it <= 300

test "once a refund meets a percentage, five tries find any early shipping that two pieces can" (
  refunded: Fils,
  unrefunded: u8,
  share: Millionths,
) {
  dinars = dinar_order()
  goods = refunded + unrefunded
  refund = refund_of(Terms { ..dinars.refund.sale.terms, goods }, :at_least(share), [refunded])
  if not refund.condition.is_met(refunded, goods) { return }
  order = Order { ..dinars, refund }
  (sample, full) = (audit_of(order, 2, 5), audit_of(order, 2, refunded))
  expect has_early_shipping(sample) == has_early_shipping(full)
}

fn has_early_shipping(audit: Audit) -> Bool {
  audit.findings.any(finding => finding.harm is :early_shipping)
}

test "each reported split adds up, and does the reported harm when it's replayed" {
  order = each(euro_order(), yen_order(), dinar_order())
  for finding in audit_of(order, 6, 300).findings {
    expect finding.pieces.sum() == order.refund.total
    expect finding.harm.size(Outcome.of(order, finding.pieces)) == finding.worst
  }
}

test "long splits don't pile up in memory on their way to Go" {
  expect audit_of(euro_order(), 3000, 60).tried == 60
  for call in OldRefund.replay.calls { expect call.args.splits.sum(pieces => pieces.size) <= 3000 }
}

test "a tie goes to the split with fewer pieces" {
  var finding = Finding { harm: :seller_gain }
  finding.record(100, [1, 1, 2])
  finding.record(100, [2, 2])
  finding.record(100, [1, 3])
  finding.record(0, [4])
  expect finding == Finding { harm: :seller_gain, count: 3, worst: 100, pieces: [2, 2] }
}

test "the order's own pieces count even if the search doesn't reach them" {
  expect audit_of(euro_order_refunding([3000]), 1, 1).is_clean()
  expect not audit_of(euro_order(), 1, 1).is_clean()
}

test "an order with no refund has nothing to split" {
  expect Audit.of(euro_order_refunding([]), Search { max_pieces: 6, tries: 9, seed: 1 }) is none
}
