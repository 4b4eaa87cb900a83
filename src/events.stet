// The losses of a simulated year. They depend only on the kinds of loss, the seed and the year's
// number, so every program faces the same ones, and any year can be drawn again by itself.
import random { Rng }
import ./coverage { Cause, Dollars, Program }
import ./frequencies { Causes, Counts, EventCount }
import ./model { Model }
import ./sizes { Curve }

pub const max_years = 1_000_000_000

// A year's number, which starts at 1, or a count of years.
pub type Year = Int where 1 <= it <= max_years

pub data Event { cause: Cause, loss: Dollars }

pub type Source {
  pub readonly seed: u64,
  pub readonly counts: Counts,
  pub readonly causes: Causes,
  pub readonly curves: List<Curve>,
} where curves.size == causes.count

pub fn Source.new(model: Model, seed: u64) -> Source {
  Source {
    seed,
    counts: Counts(model.events_per_year()),
    causes: Causes(model.kinds.map(kind => kind.per_year)),
    curves: model.kinds.map(kind => Curve(kind.severity)),
  }
}

// Whether each cause that these programs exclude is one of this source's.
pub fn Source.suits(self, programs: [Program]) -> Bool {
  programs.all(program => program.layers.all(layer => {
    layer.excluded.all(cause => cause < @causes.count)
  }))
}

// Returns how many events a year has, and the generator to draw them from.
fn Source.begin(self, year: Year) -> (EventCount, Rng) {
  var rng = random.stream(@seed, year)
  count = @counts.count(rng.float())
  (count, rng)
}

// Returns a year's events in the order that they happen.
pub fn Source.events(self, year: Year) -> List<Event> {
  (count, start) = @begin(year)
  var rng = copy start, events = List<Event>()
  for _ in 0..count {
    cause = @causes.cause(rng.next())
    events.push(Event { cause, loss: @curves[cause].size(rng.next()) })
  }

  events
}
