// The coverage of every program, in each lane's year.
import cpu/simd
import cpu/simd512
import ./coverage { Cause, Dollars, Program }
import ./draws { Amounts, Priced, Tables, narrow_limit, width }

// A layer's terms. An excluded cause has a limit of 0.
data Terms { deductible: Dollars, limit_by_cause: List<Dollars>, yearly_cap: Dollars }

// What doesn't change from year to year. Layers are numbered through all the programs in turn.
pub type Policies {
  layers: List<Terms>,
  programs: List<List<Size>>,
  pub readonly floor: u32,  // No layer pays for a narrow loss that's at or below this.
}

pub fn Policies.new(programs: [Program], cause_count: Size) -> Policies {
  var layers = List<Terms>(), numbers = List<List<Size>>(), floor = narrow_limit
  for program in programs {
    numbers.push(List.filled_by(program.layers.size, i => layers.size + i))
    for layer in program.layers {
      var limit_by_cause: List<Dollars> = List.filled(cause_count, layer.event_limit)
      for cause in layer.excluded { limit_by_cause[cause] = 0 }
      layers.push(Terms {
        deductible: layer.deductible,
        limit_by_cause,
        yearly_cap: layer.yearly_cap,
      })

      floor = min(floor, layer.deductible)
    }
  }

  Policies { layers, programs: numbers, floor: u32(floor) }
}

// `left` has what's left of each layer's cap.
pub type LaneCoverage { policies: read Policies, pub readonly left: List<Amounts> }

pub fn LaneCoverage.new(policies: Policies) -> LaneCoverage {
  LaneCoverage { policies, left: policies.layers.map(terms => [terms.yearly_cap; width]) }
}

// Makes the caps whole again.
pub simd fn LaneCoverage.renew(edit self) {
  simd512.enable()

  for layer, terms in @policies.layers { @left[layer] = [terms.yearly_cap; width] }
}

// Claims a loss in each lane from these layers in turn.
inline fn settle_in_turn(
  terms: [Terms],
  layers: [Size],
  edit left: [Amounts],
  causes: [Cause; width],
  losses: Amounts,
) {
  var reached: Amounts = [0; width]
  for layer in layers {
    deductible = terms[layer].deductible

    // Most losses are small, and the deductibles only rise from here.
    var lanes_above: u32 = 0
    for k in 0..width {
      lanes_above |= if losses[k] > deductible { u32(1) << k } else { 0 }
    }

    if lanes_above == 0 { return }

    limit_by_cause = terms[layer].limit_by_cause[..]
    var limits: Amounts = [0; width], room = left[layer]
    for k in 0..width { limits[k] = limit_by_cause[causes[k]] }
    for k in 0..width {
      start = max(reached[k], deductible)
      payment = min(max(losses[k] - start, 0), min(limits[k], room[k]))
      room[k] -= payment
      reached[k] = start + payment
    }

    left[layer] = room
  }
}

pub inline fn LaneCoverage.settle_wide(edit self, causes: [Cause; width], losses: Amounts) {
  for layers in @policies.programs {
    settle_in_turn(@policies.layers, layers, edit @left, causes, losses)
  }
}

pub simd fn LaneCoverage.settle_narrow(edit self, tables: Tables, rows: [Priced]) {
  simd.enable_gathers()
  simd512.enable()

  for row in rows {
    var losses: Amounts = [0; width]
    for k in 0..width { losses[k] = row.losses[k] }
    @settle_wide(tables.causes(row.spots), losses)
  }
}
