fn collect(
  total: Count,
  max_pieces: PieceCount,
  tries: Count,
  seed: Int = 1,
  cut: Amount? = none,
) -> (Coverage, List<List<Amount>>) {
  var splits = Splits(total, Search { max_pieces, tries, seed }, cut), found = List<List<Amount>>()
  while splits.next() is some(pieces) { found.push(pieces) }
  (splits.coverage, found)
}

test "a small refund is split in every way" {
  (coverage, found) = collect(4, 3, 7)
  expect coverage == :every_split
  expect found == [[4], [1, 3], [1, 1, 2], [1, 2, 1], [2, 2], [2, 1, 1], [3, 1]]
  expect collect(4, 3, 6).0 == :sample
}

test "n units have 2^(n - 1) different splits" {
  total = each(1..=10)
  found = collect(total, 1_000_000, 512).1
  expect found.size == 2.pow(total - 1) and Set.of(found).size == found.size
}

// Counts the splits by their first piece.
fn model_count(total: Int, max_pieces: Int) -> Int {
  var count = 1
  if max_pieces > 1 {
    for first in 1..total { count += model_count(total - first, max_pieces - 1) }
  }

  count
}

test "a search is full exactly when the tries are enough" {
  (total, max_pieces) = (each(1..=9), each(1..=10))
  needed = model_count(total, max_pieces)
  (coverage, found) = collect(total, max_pieces, needed)
  expect (coverage, found.size) == (:every_split, needed)
  if needed > 1 { expect collect(total, max_pieces, needed - 1).0 == :sample }
}

test "counting the splits doesn't overflow" {
  most = Int.max_value()
  expect has_at_most(most, most, 2) and not has_at_most(most - 1, most, 2)
  expect not has_at_most(most, most, most)
  expect has_at_most(2.pow(62), 63, 63) and not has_at_most(most, 64, 64)
}

test "a sample has the whole, even shares and tiny pieces" {
  found = collect(3000, 3, 20).1
  expect found.size == 20
  expect found.has([3000]) and found.has([1000, 1000, 1000]) and found.has([2998, 1, 1])
}

test "the seed decides the sample" {
  expect collect(3000, 6, 50, 7) == collect(3000, 6, 50, 7)
  expect collect(3000, 6, 50, 7) != collect(3000, 6, 50, 8)
}

type Few = Int where 1 <= it <= 60

test "every split adds up, at any size" (total: Count, max_pieces: Few, tries: Few, seed: Int) {
  (coverage, found) = collect(total, max_pieces, tries, seed)
  expect if coverage is :sample { found.size == tries } else { 1 <= found.size <= tries }
  for pieces in found {
    expect pieces.sum() == total and not pieces.has(0) and pieces.size <= max_pieces
  }
}

type Many = Int where 1 <= it <= 500

test "four tries are enough to repeat an even share and a tiny piece as often as is allowed" (
  total: Count,
  max_pieces: Many,
  tries: Few,
  seed: Int,
  cut: Amount?,
) {
  most = min(max_pieces, total)
  longest = collect(total, max_pieces, 3 + tries, seed, cut).1.filter(pieces => pieces.size == most)
  for size in [total / most, 1] {
    expect longest.any(pieces => pieces[1..].all(piece => piece == size))
  }
}

test "a cut takes the place of a sample's fifth split, and changes nothing else" {
  (tries, first) = (each(1..=12), each(0, 1, 1499, 2999, 3000, 3001))
  var expected = collect(3000, 6, tries).1
  if tries >= 5 and 0 < first < 3000 { expected[4] = [first, 3000 - first] }
  expect collect(3000, 6, tries, cut: first).1 == expected
}

test "a cut doesn't change a full search" {
  max_pieces = each(1, 3)
  expect collect(4, max_pieces, 7, cut: 2) == collect(4, max_pieces, 7)
}
