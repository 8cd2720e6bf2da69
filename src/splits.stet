// Ways of splitting a refund into pieces. The order of the pieces matters.
import random
import ./ratio { Amount }

pub type Count = Int where 1 <= it

// A split is held in memory, at over 100 bytes a piece by the time that Go has answered.
pub type PieceCount = Int where 1 <= it <= 1_000_000

pub data Search { max_pieces: PieceCount, tries: Count, seed: Int }

pub type Coverage = every_split | sample

pub spec fn is_split(pieces: [Amount], total: Int) -> Bool {
  pieces.sum() == total and every piece in pieces { piece > 0 }
}

pub spec fn is_allowed(pieces: [Amount], total: Int, max_pieces: Int) -> Bool {
  is_split(pieces, total) and 1 <= pieces.size <= max_pieces
}

pub spec fn is_cut_at(pieces: [Amount], first: Int) -> Bool {
  pieces.size == 2 and pieces[0] == first
}

// Whether `tried` has each split that's allowed, exactly once.
pub spec fn has_each_split(tried: [List<Amount>], total: Int, max_pieces: Int) -> Bool {
  every pieces: List<Amount> {
    if is_allowed(pieces, total, max_pieces) { tried.count_of(pieces) == 1 }
  }
}

// The fifth try would be a random one, so a split that takes its place loses no repeating one.
const cut_turn = 4

// Gives every split if there are no more than `search.tries`, and otherwise that many of them.
// A sample may have the same split twice. From five tries up, it has the split in two whose first
// piece is `cut`, if there's such a split.
pub type Splits {
  pub readonly total: Count,
  pub readonly search: Search,
  pub readonly cut: Amount?,
  pub readonly coverage: Coverage,
  pub readonly count: Int = 0,
  pub readonly given: ProofOnly<List<List<Amount>>> = proof_only([]),
  upcoming: List<Amount>?,
  rng: random.Rng,
}
  claim @count == @given.size
  claim if @upcoming is some(pieces) { is_allowed(pieces, @total, @search.max_pieces) }
  // A sample has room for a cut, and goes on until its tries are used up.
  claim if @coverage is :sample {
    @total >= 2
      and @search.max_pieces >= 2
      and if @upcoming is none { @count == @search.tries } else { @count < @search.tries }
  }
  // A sample has the cut once it has come to that turn.
  claim if @coverage is :sample and @cut is some(first) and 0 < first < @total {
    (if @count == cut_turn and @upcoming is some(pieces) { is_cut_at(pieces, first) })
      and if @count > cut_turn { is_cut_at(@given[cut_turn], first) }
  }
  // A full search has given each split before the upcoming one, once, and no other.
  claim if @coverage is :every_split {
    every pieces: List<Amount> {
      if is_allowed(pieces, @total, @search.max_pieces) {
        @given.count_of(pieces) == if is_ahead(pieces, @upcoming) { 0 } else { 1 }
      }
    }
  }

pub fn Splits.new(total: Count, search: Search, cut: Amount? = none) -> Splits {
  claim result.total == total and result.search == search and result.cut == cut
  claim result.given.is_empty()

  most = min(search.max_pieces, total)
  coverage: Coverage = if most == 1 or has_at_most(search.tries, total, most) {
    :every_split
  } else {
    :sample
  }

  Splits { total, search, cut, coverage, upcoming: [total], rng: random.new(search.seed) }
}

pub fn Splits.next(edit self) -> List<Amount>? {
  claim @total == old @total and @search == old @search and @coverage == old @coverage
  claim @cut == old @cut
  claim if result is some(pieces) {
    is_allowed(pieces, @total, @search.max_pieces) and @given == old @given + [pieces]
  } else {
    @given == old @given
  }

  // It only stops when it has done what its coverage says.
  claim if result is none {
    match @coverage {
      :every_split => has_each_split(@given, @total, @search.max_pieces)
      :sample => @count == @search.tries
    }
  }

  pieces = try @upcoming.take()
  @count += 1
  @given = proof_only(@given + [pieces])
  @upcoming = match @coverage {
    :every_split => following(pieces, @total, @search.max_pieces)
    :sample if @count == @search.tries => none
    :sample => sampled(@total, @search, @cut, @count, edit @rng)
  }

  pieces
}

// Whether there are at most `limit` splits. Those with n cuts number (total - 1) choose n.
fn has_at_most(limit: Count, total: Count, most: Count) -> Bool {
  var ways: i128 = 1, all_ways: i128 = 1
  for cuts in 1..most {
    ways = ways * (total - cuts) / cuts
    all_ways += ways
    if all_ways > limit { return false }
  }

  true
}

// The order of a full search is a dictionary's, on all but the last piece. For 4 it begins
// 4, 1 + 3, 1 + 1 + 2.
spec fn comes_before(first: [Amount], second: [Amount]) -> Bool {
  if second.size <= 1 { return false }
  if first.size <= 1 { return true }
  if first[0] != second[0] { first[0] < second[0] } else { comes_before(first[1..], second[1..]) }
}

// Whether a full search has yet to give `pieces`.
spec fn is_ahead(pieces: [Amount], upcoming: List<Amount>?) -> Bool {
  upcoming is some(next) and (pieces == next or comes_before(next, pieces))
}

// The split that comes next, or none after the last.
fn following(pieces: [Amount], total: Count, max_pieces: Count) -> List<Amount>? {
  proved require is_allowed(pieces, total, max_pieces)
  claim if result is some(next) { is_allowed(next, total, max_pieces) }

  // None is skipped.
  claim every other: List<Amount> {
    if is_allowed(other, total, max_pieces) {
      comes_before(pieces, other) == is_ahead(other, result)
    }
  }

  // It splits a unit off the last piece if there's room, or else moves the last cut that can move.
  (kept, ending): (Int, List<Amount>) = match pieces {
    [.., last] if last > 1 and pieces.size < max_pieces => (pieces.size - 1, [1, last - 1])
    [.., a, last] if last > 1 => (pieces.size - 2, [a + 1, last - 1])
    [.., a, b, _] => (pieces.size - 3, [a + 1, b])
    else => return none
  }

  next = pieces[..kept] + ending
  prove every other: List<Amount> {
    if is_allowed(other, total, max_pieces) {
      comes_before(pieces, other) == (other == next or comes_before(next, other))
    }
  } by {
    nothing_is_between(pieces, next, other, kept, total, max_pieces)
  }

  next
}

// The three ways that a split's ending changes, if there's room for this many pieces in it.
spec fn is_step(from: [Amount], to: [Amount], room: Int) -> Bool {
  to.size == 2 and match from {
    [_] => to[0] == 1
    [a, _] => to[0] == a + 1 and room == 2
    [a, _, last] => to[0] == a + 1 and last == 1 and to[1] == from[1]
    else => false
  }
}

proof fn nothing_is_between(
  pieces: [Amount],
  next: [Amount],
  other: [Amount],
  kept: Int,
  total: Int,
  room: Int,
) {
  require is_allowed(pieces, total, room)
    and is_allowed(next, total, room)
    and is_allowed(other, total, room)
  require 0 <= kept < pieces.size and kept < next.size and pieces[..kept] == next[..kept]
  require is_step(pieces[kept..], next[kept..], room - kept)

  claim comes_before(pieces, other) == (other == next or comes_before(next, other))

  if kept > 0 and other.size > 1 and other[0] == pieces[0] {
    nothing_is_between(pieces[1..], next[1..], other[1..], kept - 1, total - pieces[0], room - 1)
  }
}

// A sample takes turns between repeating and random splits.
fn sampled(
  total: Count,
  search: Search,
  cut: Amount?,
  turn: Count,
  edit rng: random.Rng,
) -> List<Amount> {
  require 2 <= total and 2 <= search.max_pieces
  claim is_allowed(result, total, search.max_pieces)

  // Half of the tries repeat a piece, and each length needs an even split and a tiny one.
  most = min(search.max_pieces, total)
  lengths = (search.tries / 4).clamp(1, most - 1)
  patterned = if turn % 2 == 1 { repeating_split(total, most, lengths, turn / 2) } else { none }
  pieces = patterned else random_split(total, rng.between(2, most), edit rng)

  // The split that gives way is still drawn, so that the cut changes none of the later ones.
  if turn == cut_turn and cut is some(first) and 0 < first < total { return [first, total - first] }

  pieces
}

// A rounding error grows fastest when the same piece is repeated, so these splits are a remainder
// and then equal pieces. They come in this many lengths, spread evenly up to `most`. As `index`
// rises, the pieces' size works inward from both an even share and the smallest unit. Returns none
// once the two have met.
fn repeating_split(total: Count, most: PieceCount, lengths: Count, index: Int) -> List<Amount>? {
  require lengths < most <= total and 0 <= index
  claim if result is some(pieces) { is_split(pieces, total) and pieces.size <= most }

  repeats = (1 + index % lengths) * (most - 1) / lengths
  rank = index / lengths
  even_share = total / (repeats + 1)
  if rank >= even_share { return none }
  size: Amount = if rank % 2 == 0 { even_share - rank / 2 } else { 1 + rank / 2 }
  [Amount(total - repeats * size)] + List.filled(repeats, size)
}

fn random_split(total: Count, count: Count, edit rng: random.Rng) -> List<Amount> {
  require count <= total
  claim is_split(result, total) and result.size == count

  // Each piece gets one unit, and up to twice its share of those that are spare.
  var pieces = List<Amount>(), spare = total - count
  for done in 0..count - 1 {
    invariant spare >= 0
      and pieces.size == done
      and is_split(pieces, total - spare - (count - done))

    extra = rng.between(0, spare.mul_div(2, count - done, :floor) else never)
    pieces.push(1 + extra)
    spare -= extra
  }

  pieces.push(1 + spare)
  pieces
}
