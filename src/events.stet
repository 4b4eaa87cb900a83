// The losses of a simulated year. They depend only on the kinds of loss, the seed and the year's
// number, so every program faces the same ones, and any year can be drawn again by itself.
import random { Rng }
import ./coverage { Cause, Dollars, Program }
import ./frequencies { Causes, Counts, EventCount }
import ./model { Model }
import ./sizes { Curve, Point }

pub const max_years = 1_000_000_000

// A year's number, which starts at 1, or a count of years.
pub type Year = Int where 1 <= it <= max_years

pub data Event { cause: Cause, loss: Dollars }

pub type Source {
  pub readonly seed: u64,
  pub readonly counts: Counts,
  pub readonly causes: Causes,
  pub readonly curves: List<Curve>,
} where curves.size == causes.count

pub fn Source.new(model: Model, seed: u64) -> Source {
  Source {
    seed,
    counts: Counts(model.events_per_year()),
    causes: Causes(model.kinds.map(kind => kind.per_year)),
    curves: model.kinds.map(kind => Curve(kind.severity)),
  }
}

// Whether each cause that these programs exclude is one of this source's.
pub fn Source.suits(self, programs: [Program]) -> Bool {
  programs.all(program => program.layers.all(layer => {
    layer.excluded.all(cause => cause < @causes.count)
  }))
}

// The state of a `random.Rng`, and the rules that it follows. Proofs use these to tie the lanes'
// generators to it.
pub type State = (u64, u64, u64, u64)

pub spec fn output(state: State) -> u64 { (state.1 *% 5).rotate_left(7) *% 9 }

pub spec fn advanced(state: State) -> State {
  (a, b, c, d) = state
  (a ^ d ^ b, b ^ c ^ a, c ^ a ^ (b <<% 17), (d ^ b).rotate_left(45))
}

// Each event takes two draws.
pub spec fn after_events(state: State, count: Int) -> State {
  if count <= 0 { state } else { advanced(advanced(after_events(state, count - 1))) }
}

// The step between the draws of `Rng.float`.
pub const unit = F64(1).ldexp(-53)

pub spec fn Source.event_at(self, state: State) -> Event {
  opaque

  claim result.cause < @curves.size

  cause = @causes.cause(output(state))
  Event { cause, loss: @curves[cause].at(Point.of(output(advanced(state)))) }
}

pub spec fn Source.drawn(self, state: State, count: Int) -> [Event] {
  range_list(0, count).map(i => @event_at(after_events(state, i)))
}

pub spec fn Source.first_state(self, year: Year) -> State { random.stream(@seed, year).stand_in() }

pub spec fn Source.event_count(self, year: Year) -> EventCount {
  @counts.count_for(F64(Int(output(@first_state(year)) >> 11)) * unit)
}

pub spec fn Source.year(self, year: Year) -> [Event] {
  @drawn(advanced(@first_state(year)), @event_count(year))
}

// Returns how many events a year has, and the generator to draw them from.
fn Source.begin(self, year: Year) -> (EventCount, Rng) {
  claim result.0 == @event_count(year), result.1.stand_in() == advanced(@first_state(year))

  var rng = random.stream(@seed, year)
  count = @counts.count(rng.float())
  (count, rng)
}

// Returns a year's events in the order that they happen.
pub fn Source.events(self, year: Year) -> List<Event> {
  claim result == @year(year)

  (count, start) = @begin(year)
  var rng = copy start, events = List<Event>()
  for i in 0..count {
    invariant rng.stand_in() == after_events(start.stand_in(), i), events.size == i
    invariant every done in 0..i {
      events[done] == @event_at(after_events(start.stand_in(), done))
    }

    spec state = rng.stand_in()
    cause = @causes.cause(rng.next())
    size_bits = rng.next()
    events.push(Event { cause, loss: @curves[cause].size(size_bits) })
    prove events[i] == @event_at(state)
  }

  events
}
