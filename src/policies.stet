// Settles a year's losses one at a time, as `Coverage` does, but passes quickly over the losses and
// the layers that can't lead to a payment.
import ./coverage { Cause, Dollars, Layer, Left, PercentPaid, Program, max_dollars, paid_for }
import ./events { Event }
import ./settlement

// What a policy needs of a layer that covers some cause, which is at `number` in its program.
data CoveringLayer {
  number: Size,
  deductible: Dollars,
  event_limit: Dollars,
  yearly_cap: Dollars,
  percent_paid: PercentPaid,
  sublimit: Size?,
}

// Whether these are just the layers that cover a cause, of the first `count`.
spec fn lists_covering(covering: [CoveringLayer], layers: [Layer], cause: Int, count: Int) -> Bool {
  count <= layers.size
    and (every own in covering {
      own.number < count
        and own.deductible == layers[own.number].deductible
        and own.event_limit == layers[own.number].event_limit
        and own.yearly_cap == layers[own.number].yearly_cap
        and own.percent_paid == layers[own.number].percent_paid
        and own.sublimit == layers[own.number].sublimit_for(cause)
        and not layers[own.number].excluded.has(cause)
    })
    and every j in 0..covering.size + 1 {
      from = if j == 0 { 0 } else { covering[j - 1].number + 1 }
      to = if j == covering.size { count } else { covering[j].number }
      from <= to and every i in from..to { layers[i].excluded.has(cause) }
    }
}

// A program, with the layers that cover each cause. None pays for a loss at or below `floor`.
pub type Policy {
  pub readonly floor: Dollars,
  whole: List<Left>,
  by_cause: List<List<CoveringLayer>>,
  pub readonly layers: ProofOnly<List<Layer>>,
}
  claim settlement.is_in_order(@layers), every layer in @layers { @floor <= layer.deductible }
  claim @whole == settlement.left_after(@layers, [])
  claim every cause, covering in @by_cause {
    lists_covering(covering, @layers, cause, @layers.size)
  }

pub fn Policy.new(program: Program, cause_count: Size) -> Policy {
  claim result.layers == program.layers

  var by_cause = List.filled(cause_count, List<CoveringLayer>())
  for number, layer in program.layers {
    add_layer(edit by_cause, program.layers, number, layer.cover(cause_count))
  }

  Policy {
    floor: program.layers.first()?.deductible else max_dollars,
    whole: program.layers.map(layer => layer.whole()),
    by_cause,
    layers: proof_only(program.layers),
  }
}

fn add_layer(edit by_cause: [List<CoveringLayer>], layers: [Layer], number: Size, cover: [Bool]) {
  require number < layers.size, cover.size == by_cause.size
  proved require every cause, is_covered in cover {
    is_covered == not layers[number].excluded.has(cause)
  }

  proved require every cause, covering in by_cause {
    lists_covering(covering, layers, cause, number)
  }

  claim every cause, covering in by_cause { lists_covering(covering, layers, cause, number + 1) }

  Layer { deductible, event_limit, yearly_cap, percent_paid, .. } = layers[number]
  for cause, is_covered in cover {
    sublimit = layers[number].sublimit_for(cause)
    own = CoveringLayer { number, deductible, event_limit, yearly_cap, percent_paid, sublimit }
    if is_covered { by_cause[cause].push(own) }
  }
}

// Claims a loss from each layer that covers it, and returns what they pay.
inline fn Policy.settle(self, event: Event, edit left: [Left]) -> Int {
  proved require settlement.is_state(@layers, left)
  claim left == settlement.settled(@layers, old left, event)
  claim result == settlement.paid_by_all(@layers, left) - settlement.paid_by_all(@layers, old left)

  covering = @by_cause[event.cause]
  var reached = 0, paid = 0
  spec var done = 0
  for j, layer in covering {
    invariant done == if j == 0 { 0 } else { covering[j - 1].number + 1 }
    invariant 0 <= done <= left.size, reached == settlement.reached(@layers, old left, event, done)
    invariant every i in 0..left.size {
      left[i]
        == if i < done { settlement.settled(@layers, old left, event)[i] } else { (old left)[i] }
    }

    spec earlier = left
    proof settlement.excluded_layers_are_skipped(@layers, old left, event, done, layer.number)
    start = max(reached, layer.deductible)
    if event.loss <= start {
      prove every i in layer.number..left.size {
        settlement.offered(@layers, old left, event, i) == 0
      } by {
        settlement.reached_rises(@layers, old left, event, layer.number, i)
      }

      return paid
    }

    edit own = left[layer.number]
    offered = min(event.loss - start, layer.event_limit)
    borne = min(offered, own.deductible)
    var covered = min(offered - borne, own.cap)
    if layer.sublimit is some(place) {
      covered = min(covered, own.sublimits[place])
      own.sublimits[place] -= covered
    }

    before = layer.yearly_cap - own.cap
    own.deductible -= borne
    own.cap -= covered
    paid += if layer.percent_paid == 100 {
      covered
    } else {
      paid_for(before + covered, layer.percent_paid) - paid_for(before, layer.percent_paid)
    }

    proof settlement.one_layer_pays(@layers, earlier, left, layer.number, left.size)
    reached = start + borne + covered
    spec done = layer.number + 1
  }

  paid
}

// Takes what the layers pay for a year's events off each cause's `retained`.
fn Policy.settle_year(self, year: [Event], edit retained: [Int]) {
  claim every cause, amount in retained {
    amount == (old retained)[cause] - settlement.insured(@layers, year, cause)
  }

  var left = copy @whole
  for i, event in year {
    invariant left == settlement.left_after(@layers, year[..i])

    paid = @settle(event, edit left)

    retained[event.cause] -= paid
  }
}

// A year's losses, with each cause's total. Only the events above `floor` are still kept.
pub type Losses {
  pub readonly by_cause: List<Int>,
  pub readonly floor: Int,
  large: List<Event>,
  pub readonly year: ProofOnly<List<Event>>,
}
  claim @large == @year.filter(event => event.loss > @floor)
  claim every cause, total in @by_cause { total == total_of(@year, cause) }

pub spec fn total_of(year: [Event], cause: Int) -> Int {
  year.sum(event => if event.cause == cause { Int(event.loss) } else { 0 })
}

pub fn Losses.new(take year: List<Event>, cause_count: Size) -> Losses {
  claim result.year == year, result.by_cause.size == cause_count

  var by_cause = List.filled(cause_count, 0)
  for event in year { by_cause[event.cause] += event.loss }

  Losses { by_cause, floor: -1, year: proof_only(year), large: year }
}

// This is `retain` without a branch, which would often be mispredicted.
fn keep_above(edit year: List<Event>, floor: Dollars) {
  claim year == (old year).filter(event => event.loss > floor)

  var count: Size = 0
  for i in 0..year.size {
    invariant count <= i, year.size == (old year).size, year[i..] == (old year)[i..]
    invariant year[..count] == (old year)[..i].filter(event => event.loss > floor)

    event = copy year[i]
    year[count] = event
    count += Int(event.loss > floor)
  }

  year.truncate(count)
}

// Returns what the bank retains of each cause. This drops the losses that the policy can't pay for,
// so policies have to come in order of their floors.
pub fn Losses.retained(edit self, policy: Policy) -> List<Int> {
  require @floor <= policy.floor
  claim @year == old @year, result.size == @by_cause.size
  claim every cause, amount in result {
    amount == total_of(@year, cause) - settlement.insured(policy.layers, @year, cause)
  }

  proof raising_the_floor(@year, @floor, policy.floor)
  keep_above(edit @large, policy.floor)
  @floor = policy.floor
  prove every cause in 0..@by_cause.size {
    settlement.insured(policy.layers, @large, cause)
      == settlement.insured(policy.layers, @year, cause)
  } by {
    settlement.small_losses_are_unpaid(policy.layers, @year, policy.floor, cause)
  }

  var retained = copy @by_cause
  policy.settle_year(@large, edit retained)
  retained
}

proof fn raising_the_floor(year: [Event], low: Int, high: Int) {
  require low <= high
  claim year.filter(event => event.loss > low).filter(event => event.loss > high)
    == year.filter(event => event.loss > high)
}
