import random

fn filled(amounts: [Int], rank: Size, reach: Size, batch_size: Size) -> Bracket {
  var bracket = Bracket(rank, amounts.size, reach)
  for batch in amounts.chunks(batch_size) { bracket.add(batch) }
  bracket
}

fn found(amounts: [Int], rank: Size, reach: Size, batch_size: Size) -> Int? {
  var bracket = filled(amounts, rank, reach, batch_size)
  bracket.finish()
}

fn random_amounts(seed: u64, count: Size, below: Int) -> List<Int> {
  var rng = random.new(seed)
  List.filled_by(count, _ => rng.below(below))
}

test "an answer is never wrong, however narrow the bracket" (
  first: Int,
  others: [Int],
  has_ties: Bool,
  batch_size: u8,
) {
  amounts = (others.list() + [first]).map(amount => if has_ties { amount % 4 } else { amount })
  for rank, expected in amounts.sorted() {
    answer = found(amounts, rank, 0, 1 + batch_size % 20)
    expect answer is none or answer == expected
    expect found(amounts, rank, amounts.size, 1 + batch_size % 20) == expected
  }
}

test "independent years give their answer, and few of them are kept" {
  amounts = random_amounts(1, 40_000, each(1, 3, 500, 1 << 60))
  rising = amounts.sorted()
  for rank in [0, 20_000, 39_600, 39_996, 39_999] {
    var bracket = filled(amounts, rank, usual_reach, 250)
    expect bracket.window.inside.size < 800
    expect bracket.finish() == rising[rank]
  }
}

test "a run that misleads a bracket gets no answer" {
  rising = List.filled_by(3000, i => i)
  expect found(each(rising, rising.reversed()), 1500, usual_reach, 100) is none
}
