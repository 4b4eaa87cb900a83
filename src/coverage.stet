// What insurance pays. This is the plain statement of the rules, one loss at a time.
import ./events { Event }
import ./settlement

// A trillion dollars. It keeps a year's total well inside 64 bits.
pub const max_dollars = 1_000_000_000_000

pub type Dollars = Int where 0 <= it <= max_dollars

// The position of a kind of loss in the model's list.
pub type Cause = Size

pub data Layer {
  name: Text,
  deductible: Dollars,
  event_limit: Dollars,
  yearly_cap: Dollars,
  premium: Dollars = 0,
  excluded: List<Cause> = [],
}

// Returns whether the layer covers each cause.
pub fn Layer.cover(self, cause_count: Size) -> List<Bool> {
  claim result.size == cause_count
  claim every cause, is_covered in result { is_covered == not @excluded.has(cause) }

  var cover = List.filled(cause_count, true)
  for cause in @excluded { cover[cause] = false }
  cover
}

// Layers pay in this order, from the lowest deductible up.
pub data Program { name: Text, layers: List<Layer> }
  where every i in 1..layers.size { layers[i - 1].deductible <= layers[i].deductible }

// One year of a program, with what each of its layers has paid so far.
pub type Coverage { pub readonly program: read Program, pub readonly paid: List<Dollars> }
  claim @paid.size == @program.layers.size
  // No layer pays past its yearly cap.
  claim every i in 0..@paid.size { @paid[i] <= @program.layers[i].yearly_cap }

// What's left of each layer's cap.
pub spec fn Coverage.left(self) -> [Int] {
  opaque

  claim result.size == @paid.size
  claim every i in 0..@paid.size { result[i] == @program.layers[i].yearly_cap - @paid[i] }

  range_list(0, @paid.size).map(i => @program.layers[i].yearly_cap - @paid[i])
}

pub fn Coverage.new(program: Program) -> Coverage {
  claim result.program == program
  claim every paid in result.paid { paid == 0 }

  Coverage { program, paid: List.filled(program.layers.size, 0) }
}

// Whether a layer's terms allow this payment for one loss.
spec fn is_allowed(layer: Layer, cause: Cause, loss: Int, payment: Int) -> Bool {
  0 <= payment <= layer.event_limit
    and payment <= max(loss - layer.deductible, 0)
    and (payment == 0 or not layer.excluded.has(cause))
}

// Whether a layer would have paid more for a loss, had there been more to pay.
spec fn has_room(layer: Layer, cause: Cause, paid_before: Int, paid_after: Int) -> Bool {
  not layer.excluded.has(cause)
    and paid_after - paid_before < layer.event_limit
    and paid_after < layer.yearly_cap
}

// Claims a loss from each layer in turn, and returns the part that the bank retains.
pub fn Coverage.settle(edit self, cause: Cause, loss: Dollars) -> Dollars {
  claim never panics
  claim @program == old @program

  // The loss splits exactly into what's insured and what's retained.
  claim @paid.sum() - (old @paid).sum() + result == loss

  claim every i in 0..@paid.size {
    is_allowed(@program.layers[i], cause, loss, @paid[i] - (old @paid)[i])
  }

  // While a layer has room, the bank keeps no more than that layer's deductible.
  claim every i in 0..@paid.size {
    if has_room(@program.layers[i], cause, (old @paid)[i], @paid[i]) {
      result <= @program.layers[i].deductible
    }
  }

  // No dollar is paid twice, so the layers from any one up pay no more than the part of the loss
  // that's above its deductible.
  claim every i in 0..@paid.size {
    @paid[i..].sum() - (old @paid)[i..].sum() <= max(loss - @program.layers[i].deductible, 0)
  }

  claim @left() == settlement.settled(@program.layers, (old self).left(), Event { cause, loss })

  spec layers = @program.layers
  spec left = @left()
  spec event = Event { cause, loss }
  prove settlement.is_in_order(layers)

  // Each dollar of the loss below `reached` has been paid, or is under the deductibles to come.
  var retained = loss, reached: Dollars = 0
  for i, layer in @program.layers {
    invariant every later in i..@paid.size {
      retained - (loss - reached) <= @program.layers[later].deductible
    }

    invariant every earlier in 0..i {
      @paid[earlier..].sum() - (old @paid)[earlier..].sum()
        <= max(reached - layers[earlier].deductible, 0)
    }

    invariant reached <= loss, @paid[i..] == (old @paid)[i..]
    invariant every later in i..@paid.size {
      max(reached, layers[later].deductible)
        == max(settlement.reached(layers, left, event, i), layers[later].deductible)
    }

    invariant every earlier in 0..i {
      @paid[earlier] == (old @paid)[earlier] + settlement.payment(layers, left, event, earlier)
    }

    if layer.excluded.has(cause) { continue }
    start = max(reached, layer.deductible)
    if loss <= start { continue }
    prove retained - (loss - start) <= layer.deductible
    prove every later in i..@paid.size { layer.deductible <= @program.layers[later].deductible }

    payment = min(loss - start, min(layer.event_limit, layer.yearly_cap - @paid[i]))
    @paid[i] += payment
    retained -= payment
    reached = start + payment
  }

  retained
}
