// Tests run one batch at a time, but on real cores they finish in any order.
import random

// Amounts from 0 to 3 tie so often that only the earliest of the ties can be among the worst.
test "the order of the batches makes no difference" (seed: u64, size: u8, has_ties: Bool) {
  var rng = random.new(seed)
  amounts = List.filled_by(1 + 2 * Int(size), _ => rng.below(if has_ties { 4 } else { 1000 }))
  var starts = List.filled_by(amounts.size.ceil_div(7), batch => 7 * batch)
  rng.shuffle(edit starts)

  plan = Plan { years: amounts.size, seed, percentiles: [50], worst_beyond: 90 }
  var tally = Tally(Program { name: "program", layers: [] }, plan, brackets.usual_reach)
  for start in starts {
    tally.add(start + 1, Outcome { retained: amounts[start..].first_items(7), layers: [] })
  }

  (summary, worst) = tally.finish() else panic("a bracket missed")
  expect summary.total_retained == amounts.sum()
  expect summary.at_percentiles == [amounts.sorted()[amounts.size / 2]]
  expect summary.worst_year - 1 == amounts.find_max_by(amount => amount)

  all = List.filled_by(amounts.size, i => BadYear { year: i + 1, retained: amounts[i] })
  expect worst
    == all.sorted_by(bad => -bad.retained)[..plan.worst_count()].sorted_by(bad => bad.year)
}

test "years that all tie aren't all kept" {
  plan = Plan { years: 10_000, seed: 1, percentiles: [], worst_beyond: 99 }
  var tally = Tally(Program { name: "program", layers: [] }, plan, brackets.usual_reach)
  for batch in 0..100 {
    tally.add(100 * batch + 1, Outcome { retained: List.filled(100, 0), layers: [] })
    expect tally.candidates.size <= 125
  }
}
