// Tries many splits of an order's refund on the old function, and keeps the worst for each harm.
import ./orders { Order }
import ./outcome { Outcome }
import ./ratio { Amount }
import ./splits { Count, Coverage, Search, Splits }

pub type Party = buyer | seller

pub table Harm      | title: Str                 | currency: Party {
  seller_gain       | "seller gains"             | :seller
  seller_loss       | "seller loses"             | :seller
  buyer_gain        | "buyer gains"              | :buyer
  buyer_loss        | "buyer loses"              | :buyer
  excess_commission | "commission over-returned" | :seller
  early_shipping    | "shipping refunded early"  | :buyer
  missed_shipping   | "shipping not refunded"    | :buyer
}

// How much of this harm an outcome does, in ten-thousandths of its currency. It's 0 if there's
// none.
pub fn Harm.size(self, outcome: Outcome) -> i128 {
  match self {
    :seller_gain => max(outcome.seller_stray, 0)
    :seller_loss => max(-outcome.seller_stray, 0)
    :buyer_gain => max(outcome.buyer_stray, 0)
    :buyer_loss => max(-outcome.buyer_stray, 0)
    :excess_commission => outcome.excess_commission
    :early_shipping => if outcome.shipping is :early(paid) { paid } else { 0 }
    :missed_shipping => if outcome.shipping is :missed(owed) { owed } else { 0 }
  }
}

// How many of the splits did a harm, and the one that did the most.
pub data Finding { harm: Harm, count: Int = 0, worst: i128 = 0, pieces: List<Amount> = [] }

// Of splits that are equally bad, this keeps the first with the fewest pieces.
fn Finding.record(edit self, size: i128, pieces: [Amount]) {
  if size == 0 { return }
  @count += 1
  if size > @worst or (size == @worst and pieces.size < @pieces.size) {
    @worst = size
    @pieces = copy pieces
  }
}

pub data Audit {
  as_given: Outcome,  // on the order's own pieces
  at_once: Outcome,
  coverage: Coverage,
  tried: Int,
  findings: List<Finding>,
}

// A call to Go costs far more than the work for one split, so splits go there in batches.
const batch_size = 256

fn try_splits(order: Order, batch: [List<Amount>], edit findings: [Finding]) {
  proved require every pieces in batch { pieces.sum() == order.refund.total }

  for at, outcome in Outcome.of_each(order, batch) {
    for edit finding in findings { finding.record(finding.harm.size(outcome), batch[at]) }
  }
}

// Returns none if nothing was refunded.
pub fn Audit.of(order: Order, search: Search) -> Audit? {
  total = try Count.of(order.refund.total)
  var splits = Splits(total, search)
  var findings = Harm.all.map(harm => Finding { harm }), batch = List<List<Amount>>()
  while splits.next() is some(pieces) {
    batch.push(pieces)
    if batch.size == batch_size { try_splits(order, replace(edit batch, []), edit findings) }
  }

  try_splits(order, batch, edit findings)
  findings.retain(finding => finding.count > 0)
  as_given = Outcome.of(order, order.refund.pieces)
  Audit {
    as_given,
    at_once: Outcome.of(order, [total]),
    coverage: splits.coverage,
    tried: splits.count,
    findings,
  }
}

pub fn Audit.is_clean(self) -> Bool { @as_given.is_clean() and @findings.is_empty() }
