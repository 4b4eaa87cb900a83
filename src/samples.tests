// Models that several modules' tests use.
import sim
import ./coverage { Cause, Dollars, Layer, PercentPaid, Program, Sublimit, max_dollars }
import ./model { Kind, Model }
import ./sizes { Severity, Shape }

pub const small_json: Str = embed "../test/small.json"
pub const bank_json: Str = embed "../examples/bank.json"

pub fn small() -> Model { model.parse(small_json) }
pub fn bank() -> Model { model.parse(bank_json) }

// Amounts of every scale, which often tie.
fn any_amount(scale: Dollars) -> Dollars {
  sim.one_of([0, 1, scale / 4, scale / 2, scale, Sim.below(scale + 1)])
}

fn any_kind(scale: Dollars) -> Kind {
  amounts = List.filled_by(3, _ => max(any_amount(scale), 1)).sorted()
  severity = Severity {
    shape: sim.one_of(Shape.all),
    median: amounts[0],
    one_in_100: amounts[1],
    largest: amounts[2],
  }

  Kind { name: "kind", per_year: sim.one_of([0.001, 0.3, 1.0, 6.0, 40.0]), severity }
}

// Gives a layer some of the terms of a quote, or often none.
fn quoted(layer: Layer, cause_count: Size) -> Layer {
  if Sim.below(2) == 0 { return layer }
  scale = min(layer.event_limit * sim.one_of([1, 4, 100]), max_dollars)
  percents: List<PercentPaid> = [1, 50, 57.35, 99.99, 100]
  sublimits = List.filled_by(Sim.below(4), _ => Sublimit {
    name: "sublimit",
    yearly_cap: max(any_amount(scale), 1),
  })

  Layer {
    ..layer,
    yearly_deductible: any_amount(scale),
    percent_paid: sim.one_of(percents),
    sublimit_by_cause: List.filled_by(cause_count, _ => Size.of(Sim.below(sublimits.size + 1) - 1)),
    sublimits,
  }
}

// A third of the programs have no such terms at all.
fn any_quote(layers: [Layer], cause_count: Size) -> Program {
  sorted = layers.sorted_by(layer => layer.deductible)
  Program {
    name: "program",
    layers: if Sim.below(3) == 0 {
      sorted
    } else {
      sorted.map(layer => quoted(layer, cause_count))
    },
  }
}

fn any_program(scale: Dollars, cause_count: Size) -> Program {
  layers = List.filled_by(Sim.below(5), _ => Layer {
    name: "layer",
    deductible: any_amount(scale / 2),
    event_limit: any_amount(scale / 2),
    yearly_cap: any_amount(scale),
    excluded: List.filled_by(Sim.below(3), _ => Sim.below(cause_count)),
  })

  any_quote(layers, cause_count)
}

pub fn any_model() -> Model {
  scale = sim.one_of([8, 1000, 1 << 27, 1 << 31, 1 << 33, max_dollars])
  kinds = List.filled_by(1 + Sim.below(5), _ => any_kind(scale))
  Model { kinds, programs: List.filled_by(1 + Sim.below(3), _ => any_program(scale, kinds.size)) }
}

// Sizes spread over a factor of about 100 around `scale`, so that layers take a while to wear down.
fn busy_kind(scale: Dollars, per_year: F64) -> Kind {
  median = 1 + Sim.below(scale)
  one_in_100 = min(median * sim.one_of([1, 3, 40]), max_dollars)
  largest = min(one_in_100 * sim.one_of([1, 1000]), max_dollars)
  Kind {
    name: "kind",
    per_year,
    severity: Severity { shape: sim.one_of(Shape.all), median, one_in_100, largest },
  }
}

// Builds a stack of layers, each of which overlaps the one below, just misses it or leaves a gap.
// They all exclude the same causes, unless `varies`.
fn any_stack(scale: Dollars, cause_count: Size, varies: Bool) -> List<Layer> {
  var layers = List<Layer>(), deductible = sim.one_of([0, scale / 2, 3 * scale, 10 * scale])
  var excluded = List<Cause>()
  for i in 0..1 + Sim.below(8) {
    if i == 0 or varies {
      excluded = List.filled_by(Sim.below(cause_count), _ => Sim.below(cause_count))
    }

    limit = 1 + Sim.below(3 * scale)
    layers.push(Layer {
      name: "layer",
      deductible: min(deductible, max_dollars),
      event_limit: min(limit, max_dollars),
      yearly_cap: min(limit * sim.one_of([0, 1, 5, 40, 1000]) + Sim.below(2), max_dollars),
      excluded,
    })

    deductible += sim.one_of([0, limit - 1, limit, limit, limit, 3 * limit])
  }

  layers
}

// A model that's large enough for what the lanes branch on: several blocks of events in a year,
// some narrow and some wide, more kinds than fit in a register, and more than 32 covers.
pub fn any_large_model() -> Model {
  scale = sim.one_of([4, 1000, 1 << 21, 1 << 23, 1 << 25, 1 << 31, 1 << 38])
  kind_count = sim.one_of([1, 8, 9, 17, 40])
  per_year = sim.one_of([30.0, 256.0, 512.0, 700.0]) / F64(kind_count)
  varies = sim.one_of([false, true])
  programs = List.filled_by(sim.one_of([1, 3, 5]), _ => {
    stacks = List.filled_by(1 + Sim.below(3), _ => any_stack(scale, kind_count, varies))
    any_quote(stacks.flat_map(stack => stack), kind_count)
  })

  Model { kinds: List.filled_by(kind_count, _ => busy_kind(scale, per_year)), programs }
}
