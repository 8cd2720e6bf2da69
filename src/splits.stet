// Ways of splitting a refund into pieces. The order of the pieces matters.
import random
import ./ratio { Amount }

pub type Count = Int where 1 <= it

pub data Search { max_pieces: Count, tries: Count, seed: Int }

pub type Coverage = every_split | sample

pub type Split { total: Count, pub readonly pieces: List<Amount> }
  claim is_split(@pieces, @total)

pub spec fn is_split(pieces: [Amount], total: Int) -> Bool {
  pieces.sum() == total and every piece in pieces { piece > 0 }
}

// Visits every split if there are no more than `search.tries`, and otherwise that many of them.
// A sample may have the same split twice.
pub fn for_each<E>(total: Count, search: Search, visit: fn(Split) fails E) -> Coverage {
  most = min(search.max_pieces, total)
  if most == 1 or has_at_most(search.tries, total, most) {
    for_each_ending([], total, most, total, visit)
    return :every_split
  }

  var rng = random.new(search.seed)
  visit(Split { total, pieces: [total] })
  for turn in 1..search.tries {
    patterned = if turn % 2 == 1 { repeating_split(total, most, turn / 2) } else { none }
    pieces = patterned else random_split(total, rng.between(2, most), edit rng)
    visit(Split { total, pieces })
  }

  :sample
}

// Whether there are at most `limit` splits. Those with n cuts number (total - 1) choose n.
fn has_at_most(limit: Count, total: Count, most: Count) -> Bool {
  var ways: i128 = 1, all_ways: i128 = 1
  for cuts in 1..most {
    ways = ways * (total - cuts) / cuts
    all_ways += ways
    if all_ways > limit { return false }
  }

  true
}

// Visits every split that begins with `start`, which leaves `left` of the total.
fn for_each_ending<E>(
  start: [Amount],
  left: Count,
  most: Count,
  total: Count,
  visit: fn(Split) fails E,
) {
  proved require is_split(start, total - left) and start.size < most

  visit(Split { total, pieces: start + [left] })
  if start.size + 1 == most { return }
  for piece in 1..left {
    for_each_ending(start + [piece], left - piece, most, total, visit)
  }
}

// A rounding error grows fastest when the same piece is repeated, so these splits are a remainder
// and then equal pieces. As `index` rises, their size works inward from both an even share and the
// smallest unit. Returns none once the two have met.
fn repeating_split(total: Count, most: Count, index: Int) -> List<Amount>? {
  require 2 <= most <= total and 0 <= index
  claim if result is some(pieces) { is_split(pieces, total) and pieces.size <= most }

  repeats = 1 + index % (most - 1)
  rank = index / (most - 1)
  even_share = total / (repeats + 1)
  if rank >= even_share { return none }
  size: Amount = if rank % 2 == 0 { even_share - rank / 2 } else { 1 + rank / 2 }
  [Amount(total - repeats * size)] + List.filled(repeats, size)
}

fn random_split(total: Count, count: Count, edit rng: random.Rng) -> List<Amount> {
  require count <= total
  claim is_split(result, total) and result.size == count

  // Each piece gets one unit, and up to twice its share of those that are spare.
  var pieces = List<Amount>(), spare = total - count
  for done in 0..count - 1 {
    invariant spare >= 0
      and pieces.size == done
      and is_split(pieces, total - spare - (count - done))

    extra = rng.between(0, spare.mul_div(2, count - done, :floor) else never)
    pieces.push(1 + extra)
    spare -= extra
  }

  pieces.push(1 + spare)
  pieces
}
