// Layers that look like two insurers' shares of one band. A model can't say whether they share it
// or follow each other, and settling them in turn would lose the second one's cover.
import ./coverage { Layer, Program }

pub spec fn share_a_band(a: Layer, b: Layer, cause_count: Int) -> Bool {
  a.deductible == b.deductible
    and a.percent_paid.units + b.percent_paid.units <= 10_000
    and any cause in 0..cause_count { not a.excluded.has(cause) and not b.excluded.has(cause) }
}

pub spec fn has_none_shared(program: Program, cause_count: Int) -> Bool {
  every j in 0..program.layers.size {
    every i in 0..j {
      not share_a_band(program.layers[i], program.layers[j], cause_count)
    }
  }
}
