// Layers that look like two insurers' shares of one band. A model can't say whether they share it
// or follow each other, and settling them in turn would lose the second one's cover.
import ./coverage { Cause, Layer, Program }
import ./settlement

spec fn share_for(a: Layer, b: Layer, cause: Int) -> Bool {
  a.deductible == b.deductible
    and a.percent_paid.units + b.percent_paid.units <= 10_000
    and not a.excluded.has(cause)
    and not b.excluded.has(cause)
}

pub spec fn share_a_band(a: Layer, b: Layer, cause_count: Int) -> Bool {
  any cause in 0..cause_count { share_for(a, b, cause) }
}

pub spec fn has_none_shared(program: Program, cause_count: Int) -> Bool {
  every j in 0..program.layers.size {
    every i in 0..j {
      not share_a_band(program.layers[i], program.layers[j], cause_count)
    }
  }
}

// Returns the positions of two layers that share a band, if any do.
pub fn find_shared(program: Program, cause_count: Size) -> (Size, Size)? {
  spec layers = program.layers
  claim if result is some((i, j)) {
    i < j < layers.size and share_a_band(layers[i], layers[j], cause_count)
  } else {
    has_none_shared(program, cause_count)
  }

  // One of any such pair pays half or less, so most programs need no search.
  if program.layers.all(layer => layer.percent_paid > 50) { return none }

  covers = program.layers.map(layer => layer.cover(cause_count))
  for cause in 0..cause_count {
    if find_for_cause(program, covers, cause) is some(pair) { return pair }
  }

  none
}

// Whether no two of the first `count` layers share a band for this cause.
spec fn are_apart(layers: [Layer], cause: Int, count: Int) -> Bool {
  count <= layers.size and every j in 0..count {
    every i in 0..j { not share_for(layers[i], layers[j], cause) }
  }
}

fn find_for_cause(program: Program, covers: [List<Bool>], cause: Cause) -> (Size, Size)? {
  proved require covers.size == program.layers.size
  proved require every i, cover in covers {
    cause < cover.size and cover[cause] == not program.layers[i].excluded.has(cause)
  }

  claim if result is some((i, j)) {
    i < j < covers.size and share_for(program.layers[i], program.layers[j], cause)
  } else {
    are_apart(program.layers, cause, covers.size)
  }

  layers = program.layers
  prove settlement.is_in_order(layers)

  // Layers with one deductible are next to each other. Any that shares a band with an earlier one
  // shares it with the one that pays the smallest percent, so only that is remembered.
  var smallest: Size? = none
  for j, layer in layers {
    invariant if smallest is some(i) { i < j and not layers[i].excluded.has(cause) }
    invariant every k in 0..j {
      layers[k].excluded.has(cause)
        or (smallest is some(i)
          and (layers[k].deductible < layers[i].deductible
            or (layers[k].deductible == layers[i].deductible
              and layers[k].percent_paid >= layers[i].percent_paid)))
    }

    if not covers[j][cause] { continue }
    if smallest is some(i) and layers[i].deductible == layer.deductible {
      if layers[i].percent_paid + layer.percent_paid <= 100 { return (i, j) }
      if layers[i].percent_paid <= layer.percent_paid { continue }
    }

    smallest = j
  }

  none
}
