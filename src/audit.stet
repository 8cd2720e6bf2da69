// Tries many splits of an order's refund on the old function, and keeps the worst for each harm.
import ./old_refund { OldRefund }
import ./orders { Order, Party }
import ./outcome { Outcome }
import ./policy { is_just_short }
import ./ratio { Amount }
import ./splits { Count, Coverage, Search, Splits, has_each_split, is_allowed, is_cut_at }

pub table Harm      | title: Str                 | in_currency_of: Party {
  seller_gain       | "seller gains"             | :seller
  seller_loss       | "seller loses"             | :seller
  buyer_gain        | "buyer gains"              | :buyer
  buyer_loss        | "buyer loses"              | :buyer
  excess_commission | "commission over-returned" | :seller
  early_shipping    | "shipping refunded early"  | :buyer
  missed_shipping   | "shipping not refunded"    | :buyer
}

// How much of this harm an outcome does, in ten-thousandths of its currency. It's 0 if there's
// none.
pub fn Harm.size(self, outcome: Outcome) -> i128 {
  claim result == @done_by(outcome)

  match self {
    :seller_gain => max(outcome.seller_stray, 0)
    :seller_loss => max(-outcome.seller_stray, 0)
    :buyer_gain => max(outcome.buyer_stray, 0)
    :buyer_loss => max(-outcome.buyer_stray, 0)
    :excess_commission => outcome.excess_commission
    :early_shipping => if outcome.shipping is :early(paid) { paid } else { 0 }
    :missed_shipping => if outcome.shipping is :missed(owed) { owed } else { 0 }
  }
}

// A gain is a stray amount above zero and a loss is one below, and no harm is negative.
pub spec fn Harm.done_by(self, outcome: Outcome) -> Int {
  signed = match self {
    :seller_gain => outcome.seller_stray
    :seller_loss => -outcome.seller_stray
    :buyer_gain => outcome.buyer_stray
    :buyer_loss => -outcome.buyer_stray
    :excess_commission => outcome.excess_commission
    :early_shipping => if outcome.shipping is :early(paid) { paid } else { 0 }
    :missed_shipping => if outcome.shipping is :missed(owed) { owed } else { 0 }
  }

  if signed > 0 { signed } else { 0 }
}

// A split that was tried, and what it left behind. Only proofs keep these.
pub data Trial { pieces: List<Amount>, outcome: Outcome }

// How many of the splits did a harm, and the one that did the most.
pub data Finding { harm: Harm, count: Int = 0, worst: i128 = 0, pieces: List<Amount> = [] }

// Whether this counts the trials that did its harm, and has the pieces of one that did the most.
pub spec fn Finding.sums_up(self, trials: [Trial]) -> Bool {
  @count == trials.count(trial => @harm.done_by(trial.outcome) > 0)
    and every trial in trials { @harm.done_by(trial.outcome) <= @worst }
    and if @count == 0 {
      @worst == 0
    } else {
      @worst > 0 and any trial in trials {
        trial.pieces == @pieces and @harm.done_by(trial.outcome) == @worst
      }
    }
}

// Of splits that are equally bad, this keeps the first with the fewest pieces.
fn Finding.record(edit self, size: i128, pieces: [Amount]) {
  if size == 0 { return }
  @count += 1
  if size > @worst or (size == @worst and pieces.size < @pieces.size) {
    @worst = size
    @pieces = copy pieces
  }
}

pub data Audit {
  as_given: Outcome,  // on the order's own pieces
  at_once: Outcome,
  coverage: Coverage,
  tried: Int,
  findings: List<Finding>,
  trials: ProofOnly<List<Trial>>,
}

// A call to Go costs far more than the work for a short split, so splits go there in batches of up
// to this many pieces. A longer split goes alone.
const max_batch_pieces = 1024

fn try_splits(
  order: Order,
  batch: [List<Amount>],
  edit findings: [Finding],
  edit trials: ProofOnly<List<Trial>>,
) {
  proved require every pieces in batch { pieces.sum() == order.refund.total }
  proved require sum_up_each_harm(findings, trials)
  claim if succeeds {
    sum_up_each_harm(findings, trials)
      and trials.map(trial => trial.pieces) == (old trials).map(trial => trial.pieces) + batch
      and (old trials).is_prefix_of(trials)
      and every at in (old trials).size..trials.size {
        trials[at].outcome.was_seen(order, trials[at].pieces)
      }
  }

  for at, outcome in Outcome.of_each(order, batch) {
    invariant trials.map(trial => trial.pieces)
      == (old trials).map(trial => trial.pieces) + batch[..at]

    record_each_harm(edit findings, batch[at], outcome, trials)
    trials = proof_only(trials + [Trial { pieces: batch[at], outcome }])
  }
}

fn record_each_harm(
  edit findings: [Finding],
  pieces: List<Amount>,
  outcome: Outcome,
  earlier: ProofOnly<List<Trial>>,
) {
  proved require sum_up_each_harm(findings, earlier)
  claim sum_up_each_harm(findings, earlier + [Trial { pieces, outcome }])

  for edit finding in findings { finding.record(finding.harm.size(outcome), pieces) }
}

spec fn sum_up_each_harm(findings: [Finding], trials: [Trial]) -> Bool {
  findings.size == Harm.all.size
    and every at, finding in findings { finding.harm == Harm.all[at] and finding.sums_up(trials) }
}

// Returns none if nothing was refunded.
pub fn Audit.of(order: Order, search: Search) -> Audit? {
  claim if succeeds { (result is none) == (order.refund.total == 0) }

  // Each trial is an allowed split of the refund, with what the old function left behind on it.
  claim if succeeds and result is some(audit) {
    audit.tried == audit.trials.size and every trial in audit.trials {
      is_allowed(trial.pieces, order.refund.total, search.max_pieces)
        and trial.outcome.was_seen(order, trial.pieces)
    }
  }

  // It tried what it says: each allowed split once, or a sample of the size that was asked for.
  claim if succeeds and result is some(audit) {
    match audit.coverage {
      :every_split => has_each_split(
        audit.trials.map(trial => trial.pieces),
        order.refund.total,
        search.max_pieces,
      )
      :sample => audit.tried == search.tries
    }
  }

  // From five tries up, a sample cuts the refund at the last amount that's short of a percentage.
  spec condition = order.refund.condition
  spec goods = order.refund.sale.terms.goods
  claim if succeeds and result is some(audit) and audit.coverage is :sample {
    every short in 1..order.refund.total {
      if search.tries >= 5
          and condition is :at_least(_)
          and is_just_short(condition, short, goods) {
        any trial in audit.trials { is_cut_at(trial.pieces, short) }
      }
    }
  }

  // Each finding counts the trials that did its harm, and shows one that did the most.
  claim if succeeds and result is some(audit) {
    every finding in audit.findings { finding.count > 0 and finding.sums_up(audit.trials) }
  }

  // No harm that was seen goes unreported.
  claim if succeeds and result is some(audit) {
    every trial in audit.trials {
      every harm in Harm.all {
        if harm.done_by(trial.outcome) > 0 {
          any finding in audit.findings { finding.harm == harm }
        }
      }
    }
  }

  // The order's own pieces and the single piece were run too.
  claim if succeeds and result is some(audit) {
    audit.as_given.was_seen(order, order.refund.pieces)
      and audit.at_once.was_seen(order, [order.refund.total])
  }

  // Each piece takes memory on both sides of a call to Go. So whatever the search, no call has more
  // than a million, unless the order itself does.
  claim before OldRefund.replay(_, sent) {
    sent.sum(pieces => pieces.size) <= max(1_000_000, order.refund.pieces.size)
  }

  total = try Count.of(order.refund.total)

  // The old function's rounding is likeliest to refund shipping early just below the threshold.
  cut = order.refund.condition.just_short_of_share(order.refund.sale.terms.goods)
  var splits = Splits(total, search, cut), trials: ProofOnly<List<Trial>> = proof_only([])
  var findings = Harm.all.map(harm => Finding { harm })
  var batch = List<List<Amount>>(), batch_pieces = 0
  while splits.next() is some(pieces) {
    invariant splits.given == trials.map(trial => trial.pieces) + batch
    invariant every waiting in batch { is_allowed(waiting, total, search.max_pieces) }
    invariant every trial in trials { is_allowed(trial.pieces, total, search.max_pieces) }
    invariant every trial in trials { trial.outcome.was_seen(order, trial.pieces) }

    if batch_pieces + pieces.size > max_batch_pieces {
      try_splits(order, replace(edit batch, []), edit findings, edit trials)
      batch_pieces = 0
    }

    batch_pieces += pieces.size
    batch.push(pieces)
  }

  try_splits(order, batch, edit findings, edit trials)
  findings.retain(finding => finding.count > 0)
  as_given = Outcome.of(order, order.refund.pieces)
  Audit {
    as_given,
    at_once: Outcome.of(order, [total]),
    coverage: splits.coverage,
    tried: splits.count,
    findings,
    trials,
  }
}

pub fn Audit.is_clean(self) -> Bool { @as_given.is_clean() and @findings.is_empty() }
