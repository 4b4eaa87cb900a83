// Models that several modules' tests use.
import sim
import ./coverage { Dollars, Layer, Program, max_dollars }
import ./model { Kind, Model }
import ./sizes { Severity, Shape }

pub const small_json: Str = embed "../test/small.json"
pub const bank_json: Str = embed "../examples/bank.json"

pub fn small() -> Model { model.parse(small_json) }
pub fn bank() -> Model { model.parse(bank_json) }

// Amounts of every scale, which often tie.
fn any_amount(scale: Dollars) -> Dollars {
  sim.one_of([0, 1, scale / 4, scale / 2, scale, Sim.below(scale + 1)])
}

fn any_kind(scale: Dollars) -> Kind {
  amounts = List.filled_by(3, _ => max(any_amount(scale), 1)).sorted()
  severity = Severity {
    shape: sim.one_of(Shape.all),
    median: amounts[0],
    one_in_100: amounts[1],
    largest: amounts[2],
  }

  Kind { name: "kind", per_year: sim.one_of([0.001, 0.3, 1.0, 6.0, 40.0]), severity }
}

fn any_program(scale: Dollars, cause_count: Size) -> Program {
  layers = List.filled_by(Sim.below(5), _ => Layer {
    name: "layer",
    deductible: any_amount(scale / 2),
    event_limit: any_amount(scale / 2),
    yearly_cap: any_amount(scale),
    excluded: List.filled_by(Sim.below(3), _ => Sim.below(cause_count)),
  })

  Program { name: "program", layers: layers.sorted_by(layer => layer.deductible) }
}

pub fn any_model() -> Model {
  scale = sim.one_of([8, 1000, 1 << 27, 1 << 31, 1 << 33, max_dollars])
  kinds = List.filled_by(1 + Sim.below(5), _ => any_kind(scale))
  Model { kinds, programs: List.filled_by(1 + Sim.below(3), _ => any_program(scale, kinds.size)) }
}
