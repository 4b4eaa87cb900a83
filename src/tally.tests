// Tests run one batch at a time, but on real cores they finish in any order.
import random
import sim

// Amounts from 0 to 3 tie so often that only the earliest of the ties can be among the worst.
test "the order of the batches makes no difference" (seed: u64, size: u8, has_ties: Bool) {
  var rng = random.new(seed)
  amounts = List.filled_by(1 + 2 * Int(size), _ => rng.below(if has_ties { 4 } else { 1000 }))
  var starts = List.filled_by(amounts.size.ceil_div(7), batch => 7 * batch)
  rng.shuffle(edit starts)

  plan = Plan { years: amounts.size, seed, percentiles: [50], worst_beyond: each(50, 90) }
  var tally = Tally(Program { name: "program", layers: [] }, plan, brackets.usual_reach)
  for start in starts {
    tally.add(start + 1, Outcome { retained: amounts[start..].first_items(7), layers: [] })
  }

  (figures, worst) = tally.finish() else panic("a bracket missed")
  expect figures.total_retained == amounts.sum()
  expect figures.at_percentiles == [amounts.sorted()[amounts.size / 2]]
  expect figures.worst_year - 1 == amounts.find_max_by(amount => amount)

  all = List.filled_by(amounts.size, i => BadYear { year: i + 1, retained: amounts[i] })
  expect worst
    == all.sorted_by(bad => -bad.retained)[..plan.worst_count()].sorted_by(bad => bad.year)
}

test "years that all tie aren't all kept" {
  plan = Plan { years: 10_000, seed: 1, percentiles: [], worst_beyond: 99 }
  var tally = Tally(Program { name: "program", layers: [] }, plan, brackets.usual_reach)
  for batch in 0..100 {
    tally.add(100 * batch + 1, Outcome { retained: List.filled(100, 0), layers: [] })
    expect tally.candidates.size <= 125
  }
}

// Each candidate costs time, even if it's soon dropped. Rare losses make years tie at the bottom, a
// stop-loss at the top, and losses of one size in between.
test "few years ever become candidates, wherever the amounts tie" (seed: u64) {
  var rng = random.new(seed)
  ends = List.filled_by(2, _ => sim.one_of([0, 5000, 9890, 9950, 10_000])).sorted()
  step = sim.one_of([1, 2500])

  plan = Plan { years: 20_000, seed, percentiles: [], worst_beyond: 99 }
  var tally = Tally(Program { name: "program", layers: [] }, plan, brackets.usual_reach)
  var firsts = List.filled_by(1000, batch => 20 * batch + 1), enlisted = 0
  for at in 0..1000 by 4 { rng.shuffle(edit firsts[at..at + 4]) }
  for first in firsts {
    retained = List.filled_by(20, _ => rng.below(10_000).clamp(ends[0], ends[1]) / step)
    tally.add(first, Outcome { retained, layers: [] })
    enlisted += tally.candidates.count(bad => first <= bad.year < first + 20)
  }

  expect enlisted <= 8 * plan.worst_count()
}
