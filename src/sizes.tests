import sim
import ./coverage { max_dollars }

fn curve(shape: Shape, median: Dollars, one_in_100: Dollars) -> Curve {
  Curve(Severity { shape, median, one_in_100, largest: max_dollars })
}

// Returns the size that a loss exceeds with this chance.
fn Curve.size_at(self, chance: F64) -> F64 {
  F64(@size(u64(chance.ldexp(52).to_int() else panic("a chance is below 1")) << 12))
}

fn is_close(found: F64, expected: F64) -> Bool { (found / expected - 1.0).abs() < 0.0001 }

test "both shapes pass through the median and the 1-in-100 loss" {
  sizes = curve(each(Shape.all), 100_000, 5_000_000)
  expect sizes.size_at(0.5) == 100_000.0
  expect is_close(sizes.size_at(0.01), 5_000_000.0)
}

test "a lognormal follows the published normal quantiles" {
  (chance, z) = each((0.9, -1.281552), (0.1, 1.281552), (0.001, 3.090232), (1e-9, 5.997807))
  expected = 1e6 * F64(10).pow(z / 2.326348)
  expect is_close(curve(:lognormal, 1_000_000, 10_000_000).size_at(chance), expected)
}

test "a Pareto loss that's 50 times rarer is always the same multiple larger" {
  sizes = curve(:pareto, 1_000_000, 10_000_000)
  expect is_close(sizes.size_at(0.0002), 1e8)
  expect is_close(sizes.size_at(0.000004), 1e9)
}

test "a narrow lognormal has its true average" {
  sizes = curve(:lognormal, 1_000_000, 1_100_000)
  sigma = F64(1.1).ln() / 2.326348
  var total = 0.0
  for step in 0..20_000 { total += sizes.size_at((F64(step) + 0.5) / 20_000.0) }
  expect is_close(total / 20_000.0, 1e6 * (sigma * sigma / 2.0).exp())
}

test "a loss of a fixed size is exact" {
  expect curve(each(Shape.all), 123_456_789_012, 123_456_789_012).size(each(0, 1 << 63, ~u64(0)))
    == 123_456_789_012
}

test "a loss that would be just above the largest costs all of the largest" {
  billion = 1_000_000_000
  sizes = Curve(Severity {
    shape: each(Shape.all),
    median: 1_000_000,
    one_in_100: billion,
    largest: billion,
  })

  expect sizes.size_at(0.00999) == 1e9
}

test "the widest spread stays in range" {
  sizes = curve(each(Shape.all), 1, max_dollars)
  expect sizes.size(0) == max_dollars
  expect sizes.size(u64.max_value()) == 0
}

test "a rarer loss is never smaller, or above the largest" (
  shape: Shape,
  amounts: [Dollars; 3],
  draws: [u64],
) {
  rising = amounts.map(amount => max(amount, 1)).sorted()
  sizes = Curve(Severity { shape, median: rising[0], one_in_100: rising[1], largest: rising[2] })
  losses = draws.sorted().map(draw => sizes.size(draw))
  expect losses.reversed().is_sorted()
  expect losses.all(loss => loss <= rising[2])
}

// Returns the chance that a loss would be above `size`, if it had no largest. This works from a
// size to its chance, which is the other way from the table.
fn Severity.chance_above(self, size: F64) -> F64 {
  score = (size / F64(@median)).ln() / (F64(@one_in_100) / F64(@median)).ln()
  match @shape {
    :lognormal => 0.5 * (score * 2.326347874 / F64(2).sqrt()).erfc()
    :pareto => 0.5 * F64(0.02).pow(score)
  }
}

// The sizes are large enough that rounding them to dollars doesn't show.
test "each size up to the largest is reached as often as the model says" (shape: Shape) {
  median = 1_000_000 + Sim.below(1_000_000_000)
  one_in_100 = median * (2 + Sim.below(500))
  largest = min(one_in_100 + Sim.below(3 * one_in_100), max_dollars)
  severity = Severity { shape, median, one_in_100, largest }
  sizes = Curve(severity)
  for size in [median, one_in_100, largest - largest / 1000, largest] {
    // A line between two knots is within about 0.02% of the true chance.
    chance = severity.chance_above(F64(size))
    expect sizes.size_at(chance * 0.9995) >= F64(size)
    expect sizes.size_at(chance * 1.0005) < F64(size)
  }
}
