import ./samples { small }

test "a year depends on its number and the seed, and not on the insurance" {
  draw = Source(small(), 1)
  years = List.filled_by(20, i => draw.events(i + 1))
  uninsured = Source(Model { ..small(), programs: [] }, 1)
  expect List.filled_by(20, i => uninsured.events(20 - i)).reversed() == years

  reseeded = Source(small(), 2)
  expect List.filled_by(20, i => reseeded.events(i + 1)) != years
}

// Whether a count is within four standard deviations of a Poisson count with this mean.
fn is_about(count: Int, mean: F64) -> Bool { F64(count).is_near(mean, 4.0 * mean.sqrt()) }

test "losses come as often, and are as large, as the model says" {
  source = Source(small(), 1)
  years = List.filled_by(40_000, i => source.events(i + 1))
  events = years.flat_map(year => year)

  // There are 2 outages and half a suit in a year.
  expect is_about(events.count(event => event.cause == 0), 80_000.0)
  expect is_about(years.count(year => year.is_empty()), 40_000.0 * F64(-2.5).exp())
  expect is_about(
    years.count(year => year.all(event => event.cause == 1)),
    40_000.0 * F64(-2).exp(),
  )

  suits = events.filter(event => event.cause == 1)
  expect is_about(suits.size, 20_000.0)
  expect is_about(suits.count(suit => suit.loss > 40), 10_000.0)
  expect is_about(suits.count(suit => suit.loss > 400), 200.0)
  expect suits.all(suit => suit.loss <= 5000)
}

test "no kind of loss comes first in the year more than its share" {
  source = Source(small(), 1)
  firsts = List.filled_by(20_000, i => source.events(i + 1)).filter_map(year => year.first())
  expect is_about(firsts.count(event => event.cause == 1), F64(firsts.size) / 5.0)
}
