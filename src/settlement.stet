// The rules for settling losses, as definitions that only proofs use. The plain run, the lanes and
// the check of the worst years are each proved to pay what these say.
//
// `left` has what's left of each layer's yearly cap.
import ./coverage { Layer }
import ./events { Event }

pub spec fn is_in_order(layers: [Layer]) -> Bool {
  every j in 0..layers.size {
    every i in 0..j { layers[i].deductible <= layers[j].deductible }
  }
}

pub spec fn is_state(layers: [Layer], left: [Int]) -> Bool {
  left.size == layers.size and every i in 0..left.size { 0 <= left[i] <= layers[i].yearly_cap }
}

// What a layer pays of the dollars from `start` up to `loss`.
pub spec fn share(loss: Int, start: Int, event_limit: Int, left: Int) -> Int {
  max(min(loss - start, min(event_limit, left)), 0)
}

// How far up a loss the first `count` layers have got. Each dollar below has been paid, or is under
// a deductible.
pub spec fn reached(layers: [Layer], left: [Int], event: Event, count: Int) -> Int {
  require 0 <= count <= layers.size, left.size == layers.size
  claim result >= 0

  if count == 0 { return 0 }
  (layer, before) = (layers[count - 1], reached(layers, left, event, count - 1))
  if layer.excluded.has(event.cause) { return before }
  start = max(before, layer.deductible)
  start + share(event.loss, start, layer.event_limit, left[count - 1])
}

// Layer `i` pays for the dollars just above this.
pub spec fn start(layers: [Layer], left: [Int], event: Event, i: Int) -> Int {
  require 0 <= i < layers.size, left.size == layers.size

  max(reached(layers, left, event, i), layers[i].deductible)
}

pub spec fn payment(layers: [Layer], left: [Int], event: Event, i: Int) -> Int {
  require 0 <= i < layers.size, left.size == layers.size

  if layers[i].excluded.has(event.cause) { return 0 }
  share(event.loss, start(layers, left, event, i), layers[i].event_limit, left[i])
}

// What's left of each cap after one more loss.
pub spec fn settled(layers: [Layer], left: [Int], event: Event) -> [Int] {
  opaque

  require left.size == layers.size
  claim result.size == layers.size
  claim every i in 0..layers.size { result[i] == left[i] - payment(layers, left, event, i) }

  range_list(0, layers.size).map(i => left[i] - payment(layers, left, event, i))
}

// What's left of each cap after a year's losses.
pub spec fn left_after(layers: [Layer], year: [Event]) -> [Int] {
  claim is_state(layers, result)

  last = year.last() else return layers.map(layer => Int(layer.yearly_cap))
  settled(layers, left_after(layers, year[..year.size - 1]), last)
}

// What the bank retains of a year's losses.
pub spec fn retained(layers: [Layer], year: [Event]) -> Int {
  year.sum(event => Int(event.loss))
    - (left_after(layers, []).sum() - left_after(layers, year).sum())
}

// No layer pays past its cap or its limit, below its deductible, or for a cause that it excludes.
pub proof fn pays_within_terms(layers: [Layer], left: [Int], event: Event, i: Int) {
  require is_state(layers, left), 0 <= i < layers.size

  spec paid = payment(layers, left, event, i)
  claim 0 <= paid <= min(left[i], layers[i].event_limit)
  claim paid <= max(event.loss - layers[i].deductible, 0)
  claim if layers[i].excluded.has(event.cause) { paid == 0 }
}

// No dollar is paid twice: each layer pays for dollars of the loss that lie below all those that a
// later layer pays for.
pub proof fn pays_no_dollar_twice(layers: [Layer], left: [Int], event: Event, i: Int, later: Int) {
  require is_state(layers, left), 0 <= i < later < layers.size

  spec end = start(layers, left, event, i) + payment(layers, left, event, i)
  claim if payment(layers, left, event, i) > 0 {
    end <= event.loss and end <= start(layers, left, event, later)
  }

  reached_rises(layers, left, event, i + 1, later)
}

pub proof fn reached_rises(layers: [Layer], left: [Int], event: Event, from: Int, to: Int) {
  require left.size == layers.size, 0 <= from <= to <= layers.size
  claim reached(layers, left, event, from) <= reached(layers, left, event, to)
}

pub proof fn excluded_layers_are_skipped(
  layers: [Layer],
  left: [Int],
  event: Event,
  from: Int,
  to: Int,
) {
  require left.size == layers.size, 0 <= from <= to <= layers.size
  require every i in from..to { layers[i].excluded.has(event.cause) }
  claim reached(layers, left, event, to) == reached(layers, left, event, from)
}

// The part of a year's losses of one cause that the layers pay.
pub spec fn insured(layers: [Layer], year: [Event], cause: Int) -> Int {
  last = year.last() else return 0
  before = year[..year.size - 1]
  paid = left_after(layers, before).sum() - left_after(layers, year).sum()
  insured(layers, before, cause) + if last.cause == cause { paid } else { 0 }
}

// A loss that's within every deductible changes nothing.
pub proof fn small_loss_is_unpaid(layers: [Layer], left: [Int], event: Event) {
  require left.size == layers.size, every layer in layers { event.loss <= layer.deductible }
  claim settled(layers, left, event) == left
}

pub proof fn small_losses_are_unpaid(layers: [Layer], year: [Event], floor: Int, cause: Int) {
  require every layer in layers { floor <= layer.deductible }

  spec large = year.filter(event => event.loss > floor)
  claim left_after(layers, large) == left_after(layers, year)
  claim insured(layers, large, cause) == insured(layers, year, cause)

  if year.last() is some(last) {
    before = year[..year.size - 1]
    small_losses_are_unpaid(layers, before, floor, cause)
  }
}
