// Helper lemmas about the definitions in src/settlement.stet, which other proofs call.
part of settlement

// A layer never takes a payment back, or pays more for a loss than it covers of it.
pub proof fn paying_for_more(before: Int, after: Int, percent: PercentPaid) {
  require 0 <= before <= after
  claim 0 <= paid_for(after, percent) - paid_for(before, percent) <= after - before
}

proof fn takes_within_reach(layers: [Layer], year: [Event], i: Int) {
  require 0 <= i < layers.size

  spec left = left_after(layers, year)[i]
  claim layers[i].yearly_deductible - left.deductible + layers[i].yearly_cap - left.cap
    <= year.sum(event => within_reach(layers[i], event))

  if not year.is_empty() { takes_within_reach(layers, year[..year.size - 1], i) }
}

pub proof fn one_layer_pays(layers: [Layer], before: [Left], after: [Left], i: Int, count: Int) {
  require before.size == layers.size,
    after.size == layers.size,
    0 <= i < layers.size,
    0 <= count <= layers.size
  require every other in 0..layers.size { other == i or after[other] == before[other] }
  claim paid_by_first(layers, after, count) - paid_by_first(layers, before, count)
    == if i < count { paid(layers[i], after[i]) - paid(layers[i], before[i]) } else { 0 }
}

pub proof fn reached_rises(layers: [Layer], left: [Left], event: Event, from: Int, to: Int) {
  require left.size == layers.size, 0 <= from <= to <= layers.size
  claim reached(layers, left, event, from) <= reached(layers, left, event, to)
}

pub proof fn excluded_layers_are_skipped(
  layers: [Layer],
  left: [Left],
  event: Event,
  from: Int,
  to: Int,
) {
  require left.size == layers.size, 0 <= from <= to <= layers.size
  require every i in from..to { layers[i].excluded.has(event.cause) }
  claim reached(layers, left, event, to) == reached(layers, left, event, from)
}

// Losses that are within every deductible change nothing.
pub proof fn small_losses_are_unpaid(layers: [Layer], year: [Event], floor: Int, cause: Int) {
  require every layer in layers { floor <= layer.deductible }

  spec large = year.filter(event => event.loss > floor)
  claim left_after(layers, large) == left_after(layers, year)
  claim insured(layers, large, cause) == insured(layers, year, cause)

  if year.last() is some(last) {
    before = year[..year.size - 1]
    small_losses_are_unpaid(layers, before, floor, cause)
  }
}
