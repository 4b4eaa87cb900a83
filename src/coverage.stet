// What insurance pays. This is the plain statement of the rules, one loss at a time.
import ./events { Event }
import ./settlement

// A trillion dollars. It keeps a year's total well inside 64 bits.
pub const max_dollars = 1_000_000_000_000

pub type Dollars = Int where 0 <= it <= max_dollars

// The position of a kind of loss in the model's list.
pub type Cause = Size

pub type Hundredths = Decimal(2)
pub type PercentPaid = Hundredths where 1 <= it <= 100, "must be from 1 to 100"

// Returns what a layer has paid in a year, once it has covered this much.
pub fn paid_for(covered: Dollars, percent: PercentPaid) -> Dollars {
  claim result == settlement.paid_for(covered, percent)
  claim result * 10_000 <= covered * percent.units < (result + 1) * 10_000

  covered * percent.units / 10_000
}

// The most that a layer covers in a year, for some kinds of loss together.
pub data Sublimit { name: Text, yearly_cap: Dollars }

pub data Layer {
  name: Text,
  deductible: Dollars,
  event_limit: Dollars,
  yearly_cap: Dollars,
  premium: Dollars = 0,
  excluded: List<Cause> = [],
  yearly_deductible: Dollars = 0,
  percent_paid: PercentPaid = 100,
  sublimits: List<Sublimit> = [],
  sublimit_by_cause: List<Size?> = [],  // Positions in `sublimits`. A cause past the end has none.
}
  where every own in sublimit_by_cause {
    if own is some(place) { place < sublimits.size }
  }

// Whether it pays 100%, and has no yearly deductible or sublimit.
pub fn Layer.is_simple(self) -> Bool {
  @yearly_deductible == 0 and @sublimits.is_empty() and @percent_paid == 100
}

pub fn Layer.sublimit_for(self, cause: Int) -> Size? {
  claim if result is some(place) { place < @sublimits.size }

  try @sublimit_by_cause.get(cause)
}

// What's left of a layer's yearly deductible, its yearly cap and each of its sublimits.
pub data Left { deductible: Dollars, cap: Dollars, sublimits: List<Dollars> = [] }

pub fn Layer.whole(self) -> Left {
  claim result == settlement.whole(self)

  Left {
    deductible: @yearly_deductible,
    cap: @yearly_cap,
    sublimits: @sublimits.map(sublimit => sublimit.yearly_cap),
  }
}

// Returns how much of an offer the layer takes. That's what the bank bears toward the yearly
// deductible, and then what the layer covers.
inline fn Left.take_from(edit self, offered: Dollars, sublimit: Size?) -> Dollars {
  proved require if sublimit is some(place) { place < @sublimits.size }
  claim never panics
  claim self == settlement.after(old self, sublimit, offered)
  claim result == settlement.share(old self, sublimit, offered),
    result == in_all(old self) - in_all(self)

  borne = min(offered, @deductible)
  var covered = min(offered - borne, @cap)
  if sublimit is some(place) {
    covered = min(covered, @sublimits[place])
    @sublimits[place] -= covered
  }

  @deductible -= borne
  @cap -= covered
  borne + covered
}

// Returns whether the layer covers each cause.
pub fn Layer.cover(self, cause_count: Size) -> List<Bool> {
  claim result.size == cause_count
  claim every cause, is_covered in result { is_covered == not @excluded.has(cause) }

  var cover = List.filled(cause_count, true)
  for cause in @excluded { cover[cause] = false }
  cover
}

// Layers pay in this order, from the lowest deductible up.
pub data Program { name: Text, layers: List<Layer> }
  where every i in 1..layers.size { layers[i - 1].deductible <= layers[i].deductible }

// One year of a program, with what's left of each layer's terms and what each has paid so far.
pub type Coverage {
  pub readonly program: read Program,
  pub readonly left: List<Left>,
  pub readonly paid: List<Dollars>,
}
  claim @paid.size == @program.layers.size, settlement.is_state(@program.layers, @left)
  // Each layer has paid exactly its percent of what it has covered, rounded down.
  claim every i, layer in @program.layers { @paid[i] == settlement.paid(layer, @left[i]) }
  // No layer pays past its yearly cap.
  claim every i in 0..@paid.size { @paid[i] <= @program.layers[i].yearly_cap }

pub fn Coverage.new(program: Program) -> Coverage {
  claim result.program == program, result.left == settlement.left_after(program.layers, [])
  claim every paid in result.paid { paid == 0 }

  Coverage {
    program,
    left: program.layers.map(layer => layer.whole()),
    paid: List.filled(program.layers.size, 0),
  }
}

// Whether a layer's terms allow it to take or pay this much of one loss.
spec fn is_allowed(layer: Layer, cause: Cause, loss: Int, amount: Int) -> Bool {
  0 <= amount <= layer.event_limit
    and amount <= max(loss - layer.deductible, 0)
    and (amount == 0 or not layer.excluded.has(cause))
}

spec fn in_all(left: Left) -> Int { left.deductible + left.cap }

// Whether a layer would have taken more of a loss, had there been more to take.
spec fn has_room(layer: Layer, cause: Cause, before: Left, after: Left) -> Bool {
  not layer.excluded.has(cause)
    and in_all(before) - in_all(after) < layer.event_limit
    and after.deductible + settlement.room(after, layer.sublimit_for(cause)) > 0
}

// How much of a loss some layers took, whether they paid it or left it to the bank as its part.
spec fn taken(before: [Left], after: [Left]) -> Int {
  before.sum(left => in_all(left)) - after.sum(left => in_all(left))
}

// Claims a loss from each layer in turn, and returns the part that the bank retains.
pub fn Coverage.settle(edit self, cause: Cause, loss: Dollars) -> Dollars {
  claim never panics
  claim @program == old @program

  // The loss splits exactly into what's insured and what's retained.
  claim @paid.sum() - (old @paid).sum() + result == loss

  claim every i in 0..@paid.size {
    is_allowed(@program.layers[i], cause, loss, @paid[i] - (old @paid)[i])
  }

  // While a layer has room, the bank keeps no more than that layer's deductible, besides its own
  // part of what the layers took.
  claim every i in 0..@paid.size {
    if has_room(@program.layers[i], cause, (old @left)[i], @left[i]) {
      loss - taken(old @left, @left) <= @program.layers[i].deductible
    }
  }

  // No dollar is paid twice, so the layers from any one up pay no more than they take, and take no
  // more than the part of the loss that's above its deductible.
  claim every i in 0..@paid.size {
    @paid[i..].sum() - (old @paid)[i..].sum()
      <= taken((old @left)[i..], @left[i..])
      <= max(loss - @program.layers[i].deductible, 0)
  }

  claim @left == settlement.settled(@program.layers, old @left, Event { cause, loss })

  spec layers = @program.layers
  spec event = Event { cause, loss }
  prove settlement.is_in_order(layers)

  // Each dollar of the loss below `reached` has been taken, or is under the deductibles to come.
  var retained = loss, reached: Dollars = 0
  for i, layer in @program.layers {
    invariant every later in i..@paid.size {
      reached - taken(old @left, @left) <= layers[later].deductible
    }

    invariant every earlier in 0..i {
      @paid[earlier..].sum() - (old @paid)[earlier..].sum()
        <= taken((old @left)[earlier..], @left[earlier..])
        <= max(reached - layers[earlier].deductible, 0)
    }

    invariant loss - reached <= retained <= loss
    invariant reached <= loss, @paid[i..] == (old @paid)[i..], @left[i..] == (old @left)[i..]
    invariant every later in i..@paid.size {
      max(reached, layers[later].deductible)
        == max(settlement.reached(layers, old @left, event, i), layers[later].deductible)
    }

    invariant every earlier in 0..i {
      @left[earlier] == settlement.settled(layers, old @left, event)[earlier]
    }

    start = max(reached, layer.deductible)
    if loss <= start or layer.excluded.has(cause) { continue }

    spec left_before = @left
    took = @left[i].take_from(min(loss - start, layer.event_limit), layer.sublimit_for(cause))
    reached = start + took

    paid = paid_for(layer.yearly_cap - @left[i].cap, layer.percent_paid)
    proof settlement.paying_for_more(
      layer.yearly_cap - left_before[i].cap,
      layer.yearly_cap - @left[i].cap,
      layer.percent_paid,
    )
    prove 0 <= paid - @paid[i] <= took
    retained -= paid - @paid[i]
    @paid[i] = paid
    prove every from in 0..i + 1 {
      taken((old @left)[from..], @left[from..])
        == taken((old @left)[from..], left_before[from..]) + took
    }

    prove taken(old @left, @left) == taken(old @left, left_before) + took
  }

  retained
}
