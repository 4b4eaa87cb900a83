import sim
import ./coverage { Cause, Dollars, Layer }
import ./events { max_years }
import ./model { Kind, Model }
import ./samples { any_large_model, any_model, bank, small }
import ./sizes { Severity }

fn expect_plain_results(given: Model, seed: u64, first: Year, count: Size) {
  source = Source(given, seed)
  expect Lanes(source, given.programs).simulate(first, count)
    == plain.simulate(source, given.programs, first, count)
}

test "the samples match a plain run, however many lanes are left over" {
  expect_plain_results(small(), 1, 1, each(0, 1, 15, 16, 17, 500))
}

test "the example matches a plain run, up to the last year" {
  expect_plain_results(bank(), u64.max_value(), max_years - 99, 100)
}

test "generated models match a plain run" (seed: u64) {
  expect_plain_results(any_model(), seed, 1 + Sim.below(1000), Sim.below(50))
}

test "large generated models match a plain run" (seed: u64) {
  set_time_limit(120s)

  expect_plain_results(any_large_model(), seed, 1 + Sim.below(1000), 1 + Sim.below(18))
}

test "large generated models reach the cases that the lanes treat apart" {
  models = List.filled_by(100, _ => any_large_model())
  arranged = models.map(given => towers.arrange(given.programs, given.kinds.size))
  expect models.count(given => given.events_per_year() > F64(2 * block_size)) >= 10
  expect arranged.count(layers => layers.cause_words.size > 1) >= 5
  expect arranged.count(layers => layers.towers.any(tower => tower.cover is none)) >= 10
  expect arranged.count(layers => layers.towers.any(tower => tower.piles.size > 3)) >= 10

  for has_bits in [false, true] {
    limited = arranged
      .filter(layers => layers.labels_are_bits() == has_bits)
      .flat_map(layers => layers.towers.filter(tower => tower.has_sublimits))
    expect limited.count(tower => tower.cover is none) >= 5

    piles = limited.filter(tower => tower.cover is not none).flat_map(tower => tower.piles)
    expect piles.count(pile => pile.layers.size == 1) >= 5
    expect piles.count(pile => pile.layers.size > 1) >= 2
  }
}

// Each kind's layer excludes all the others, and lies over a part of one that covers every kind.
fn model_with_a_layer_for_each(kind_count: Size, shared_limit: Dollars, scale: Dollars) -> Model {
  all: List<Cause> = List.filled_by(kind_count, cause => cause)
  kinds = all.map(cause => Kind {
    name: "kind",
    per_year: 300.0 / F64(kind_count),
    severity: Severity {
      shape: :pareto,
      median: scale + cause,
      one_in_100: 20 * scale,
      largest: 900 * scale,
    },
  })

  var layers: List<Layer> = [
    Layer {
      name: "shared",
      deductible: scale,
      event_limit: shared_limit * scale,
      yearly_cap: 120 * scale,
    },
  ]

  for own in all {
    excluded = all.filter(cause => cause != own)
    layers.push(Layer {
      name: "own",
      deductible: 2 * scale,
      event_limit: 5 * scale,
      yearly_cap: 9 * scale,
      excluded,
    })
  }

  Model { kinds, programs: [Program { name: "program", layers }] }
}

// The years take more than one block. At the larger scale, only some of the blocks are narrow.
test "many kinds and many covers match a plain run" {
  set_time_limit(120s)

  given = model_with_a_layer_for_each(each(9, 31, 32), each(1, 3), each(1000, 3_500_000))
  expect_plain_results(given, 1, 1, 17)
}
