// The rules for settling losses, as definitions that only proofs use. The plain run, the lanes and
// the check of the worst years are each proved to pay what these say. The file ends with the
// theorems that state the bank's rules.
//
// `left` has what's left of each layer's yearly terms.
part proofs/settlement

import ./coverage { Layer, Left, PercentPaid }
import ./events { Event }

pub spec fn is_in_order(layers: [Layer]) -> Bool {
  every j in 0..layers.size {
    every i in 0..j { layers[i].deductible <= layers[j].deductible }
  }
}

pub spec fn whole(layer: Layer) -> Left {
  Left {
    deductible: layer.yearly_deductible,
    cap: layer.yearly_cap,
    sublimits: layer.sublimits.map(sublimit => sublimit.yearly_cap),
  }
}

// A layer's yearly deductible and cap only wear down, and it covers nothing until the first is used
// up.
pub spec fn is_left_of(layer: Layer, left: Left) -> Bool {
  left.deductible <= layer.yearly_deductible
    and left.cap <= layer.yearly_cap
    and (left.deductible == 0 or left.cap == layer.yearly_cap)
    and left.sublimits.size == layer.sublimits.size
}

pub spec fn is_state(layers: [Layer], left: [Left]) -> Bool {
  left.size == layers.size and every i in 0..left.size { is_left_of(layers[i], left[i]) }
}

// A layer is offered the dollars from `start` up to `loss`, as far as its limit.
pub spec fn offer(loss: Int, start: Int, event_limit: Int) -> Int {
  max(min(loss - start, event_limit), 0)
}

// The bank bears the first of them, until the yearly deductible is used up.
pub spec fn borne(left: Left, offered: Int) -> Int { max(min(offered, left.deductible), 0) }

// The most that a layer can still cover of a kind with this sublimit.
pub spec fn room(left: Left, sublimit: Size?) -> Int {
  if sublimit is some(place) and place < left.sublimits.size {
    min(left.cap, left.sublimits[place])
  } else {
    left.cap
  }
}

// The layer covers the rest, as far as it has room.
pub spec fn covered(left: Left, sublimit: Size?, offered: Int) -> Int {
  max(min(offered - left.deductible, room(left, sublimit)), 0)
}

// It has taken both parts, so no later layer is offered them.
pub spec fn share(left: Left, sublimit: Size?, offered: Int) -> Int {
  borne(left, offered) + covered(left, sublimit, offered)
}

// The cap and the sublimit both wear down by what's covered.
pub spec fn after(left: Left, sublimit: Size?, offered: Int) -> Left {
  amount = covered(left, sublimit, offered)
  Left {
    deductible: left.deductible - borne(left, offered),
    cap: left.cap - amount,
    sublimits: if sublimit is some(place) and place < left.sublimits.size {
      left.sublimits.with_item_at(place, left.sublimits[place] - amount)
    } else {
      left.sublimits
    },
  }
}

// How far up a loss the first `count` layers have got. Each dollar below has been taken, or is
// under a deductible.
pub spec fn reached(layers: [Layer], left: [Left], event: Event, count: Int) -> Int {
  require 0 <= count <= layers.size, left.size == layers.size
  claim result >= 0

  if count == 0 { return 0 }
  (layer, before) = (layers[count - 1], reached(layers, left, event, count - 1))
  if layer.excluded.has(event.cause) { return before }
  start = max(before, layer.deductible)
  start + share(
    left[count - 1],
    layer.sublimit_for(event.cause),
    offer(event.loss, start, layer.event_limit),
  )
}

// Layer `i` is offered the dollars just above this.
pub spec fn start(layers: [Layer], left: [Left], event: Event, i: Int) -> Int {
  require 0 <= i < layers.size, left.size == layers.size

  max(reached(layers, left, event, i), layers[i].deductible)
}

pub spec fn offered(layers: [Layer], left: [Left], event: Event, i: Int) -> Int {
  require 0 <= i < layers.size, left.size == layers.size

  if layers[i].excluded.has(event.cause) { return 0 }
  offer(event.loss, start(layers, left, event, i), layers[i].event_limit)
}

pub spec fn taken(layers: [Layer], left: [Left], event: Event, i: Int) -> Int {
  require 0 <= i < layers.size, left.size == layers.size

  share(left[i], layers[i].sublimit_for(event.cause), offered(layers, left, event, i))
}

// What each layer has left after one more loss.
pub spec fn settled(layers: [Layer], left: [Left], event: Event) -> [Left] {
  opaque

  require left.size == layers.size
  claim result.size == layers.size
  claim every i in 0..layers.size {
    result[i]
      == after(left[i], layers[i].sublimit_for(event.cause), offered(layers, left, event, i))
  }

  range_list(0, layers.size)
    .map(i => after(left[i], layers[i].sublimit_for(event.cause), offered(layers, left, event, i)))
}

// What each layer has left after a year's losses.
pub spec fn left_after(layers: [Layer], year: [Event]) -> [Left] {
  claim is_state(layers, result)

  last = year.last() else return layers.map(layer => whole(layer))
  settled(layers, left_after(layers, year[..year.size - 1]), last)
}

// A percent of what's been covered, rounded down. A percent's units are its hundredths.
pub spec fn paid_for(covered: Int, percent: PercentPaid) -> Int {
  opaque

  claim if covered >= 0 { 0 <= result <= covered }
  claim if percent == 100 { result == covered }

  covered * percent.units / 10_000
}

// What a layer has paid so far this year.
pub spec fn paid(layer: Layer, left: Left) -> Int {
  paid_for(layer.yearly_cap - left.cap, layer.percent_paid)
}

// The same for the first `count` layers together.
pub spec fn paid_by_first(layers: [Layer], left: [Left], count: Int) -> Int {
  require 0 <= count <= layers.size, left.size == layers.size

  if count == 0 { return 0 }
  paid_by_first(layers, left, count - 1) + paid(layers[count - 1], left[count - 1])
}

pub spec fn paid_by_all(layers: [Layer], left: [Left]) -> Int {
  require left.size == layers.size

  paid_by_first(layers, left, layers.size)
}

// What layer `i` pays for one more loss.
pub spec fn payment(layers: [Layer], left: [Left], event: Event, i: Int) -> Int {
  require 0 <= i < layers.size, left.size == layers.size

  paid(layers[i], settled(layers, left, event)[i]) - paid(layers[i], left[i])
}

// What the bank retains of a year's losses.
pub spec fn retained(layers: [Layer], year: [Event]) -> Int {
  year.sum(event => Int(event.loss)) - paid_by_all(layers, left_after(layers, year))
}

// The part of a year's losses of one cause that the layers pay.
pub spec fn insured(layers: [Layer], year: [Event], cause: Int) -> Int {
  last = year.last() else return 0
  before = year[..year.size - 1]
  more =
    paid_by_all(layers, left_after(layers, year)) - paid_by_all(layers, left_after(layers, before))
  insured(layers, before, cause) + if last.cause == cause { more } else { 0 }
}

// The bank's rules.
//
// Each theorem below proves that the definitions above keep a rule that README.md promises. Nothing
// calls them, since they're what the proofs are for, so they have to stay.

// No layer pays past its cap, a sublimit or its limit, below its deductible, before its yearly
// deductible is used up, or for a cause that it excludes.
pub proof fn pays_within_terms(layers: [Layer], left: [Left], event: Event, i: Int) {
  require is_state(layers, left), 0 <= i < layers.size

  spec took = taken(layers, left, event, i)
  claim 0 <= payment(layers, left, event, i) <= min(left[i].cap, max(took - left[i].deductible, 0))
  claim if layers[i].sublimit_for(event.cause) is some(place) {
    payment(layers, left, event, i) <= left[i].sublimits[place]
  }

  claim 0 <= took <= layers[i].event_limit
  claim took <= max(event.loss - layers[i].deductible, 0)
  claim if layers[i].excluded.has(event.cause) { took == 0 }
}

// What layer `i` covers in a year, of the kinds that are under one of its sublimits.
spec fn covered_under(layers: [Layer], year: [Event], i: Int, place: Int) -> Int {
  require 0 <= i < layers.size

  last = year.last() else return 0
  before = year[..year.size - 1]
  more = left_after(layers, before)[i].cap - left_after(layers, year)[i].cap
  covered_under(layers, before, i, place)
    + if layers[i].sublimit_for(last.cause) == place { more } else { 0 }
}

// Over a whole year, those kinds get no more than the sublimit, and no other kind wears it down.
pub proof fn covers_within_a_sublimit(layers: [Layer], year: [Event], i: Int, place: Int) {
  require 0 <= i < layers.size, 0 <= place < layers[i].sublimits.size

  spec amount = layers[i].sublimits[place].yearly_cap
  claim covered_under(layers, year, i, place)
    == amount - left_after(layers, year)[i].sublimits[place]
  claim covered_under(layers, year, i, place) <= amount

  if not year.is_empty() {
    covers_within_a_sublimit(layers, year[..year.size - 1], i, place)
  }
}

// The part of a loss that a layer would be offered, were it the only one.
spec fn within_reach(layer: Layer, event: Event) -> Int {
  if layer.excluded.has(event.cause) {
    0
  } else {
    min(max(event.loss - layer.deductible, 0), layer.event_limit)
  }
}

// Over a whole year, a layer pays no more than its percent of what's left of those parts after its
// yearly deductible.
pub proof fn pays_above_its_yearly_deductible(layers: [Layer], year: [Event], i: Int) {
  require 0 <= i < layers.size

  spec layer = layers[i]
  spec most = max(year.sum(event => within_reach(layer, event)) - layer.yearly_deductible, 0)
  claim paid(layer, left_after(layers, year)[i]) <= paid_for(most, layer.percent_paid)

  takes_within_reach(layers, year, i)
}

// No dollar is paid twice: each layer takes dollars of the loss that lie below all those that a
// later layer takes.
pub proof fn pays_no_dollar_twice(layers: [Layer], left: [Left], event: Event, i: Int, later: Int) {
  require is_state(layers, left), 0 <= i < later < layers.size

  spec end = start(layers, left, event, i) + taken(layers, left, event, i)
  claim if taken(layers, left, event, i) > 0 {
    end <= event.loss and end <= start(layers, left, event, later)
  }

  reached_rises(layers, left, event, i + 1, later)
}
