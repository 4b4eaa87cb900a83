// The fast run. Each SIMD lane draws one year's events in order and wears down that year's
// coverage, until its events run out.
import cpu/simd
import cpu/simd512
import ./coverage { Program }
import ./draws { Amounts, Draw, Generators, Priced, Row, Tables, width }
import ./events { Source, Year }
import ./lane_coverage { LaneCoverage, Policies }
import ./plain { LayerUse, Outcome }

// Events are drawn and priced this many at a time in each lane.
const block_size = 32

type Totals = [Int; width]

// A model that's been laid out for the lanes, which all cores share.
pub type Lanes { source: read Source, programs: [Program], tables: Tables?, policies: Policies }
  where source.suits(programs)

pub fn Lanes.new(source: Source, programs: [Program]) -> Lanes {
  require source.suits(programs)

  policies = Policies(programs, source.curves.size)
  Lanes { source, programs, tables: Tables.of(source), policies }
}

// Room for one core's events.
data Scratch { block: List<Draw>, kept: List<Priced> }

// Settles a block that's too large for 32 bits, and adds its losses to `totals`.
simd fn run_wide(
  source: Source,
  tables: Tables,
  block: [Draw],
  live: Row,
  edit coverage: LaneCoverage,
  edit totals: Totals,
) {
  simd.enable_gathers()
  simd512.enable()

  for row, draw in block {
    var losses = tables.wide_losses(source.curves, draw)

    // A lane whose events have run out has losses of 0, which change nothing.
    for k in 0..width {
      losses[k] = if row < Int(live[k]) { losses[k] } else { 0 }
    }

    for k in 0..width { totals[k] += losses[k] }
    coverage.settle_wide(tables.causes(draw.spots), losses)
  }
}

// Runs a year in each lane through every program, and returns each year's total loss.
simd fn Lanes.run_years(
  self,
  tables: Tables,
  edit generators: Generators,
  counts: Row,
  edit coverage: LaneCoverage,
  edit scratch: Scratch,
) -> Totals {
  simd512.enable()

  var totals = [0; width], live = copy counts, longest: u32 = 0
  for count in counts { longest = max(longest, count) }
  for done in 0..Int(longest) by block_size {
    edit block = scratch.block[..min(longest - done, block_size)]
    tables.draw(edit generators, edit block)
    if tables.price_narrow(block, live, @policies.floor, edit scratch.kept) is some(pricing) {
      for k in 0..width { totals[k] += pricing.totals[k] }
      coverage.settle_narrow(tables, scratch.kept[..pricing.kept])
    } else {
      run_wide(@source, tables, block, live, edit coverage, edit totals)
    }

    for k in 0..width { live[k] = max(live[k], block_size) - block_size }
  }

  totals
}

// Adds the lanes' years to a program's outcome. `left` has what's left of its layers' caps, and
// `places` says where each lane's year goes.
fn close_years(
  program: Program,
  left: [Amounts],
  totals: Totals,
  places: [Size],
  edit outcome: Outcome,
) {
  var retained = copy totals
  for i, layer in program.layers {
    var paid = 0, used_up = 0
    for k in 0..places.size {
      retained[k] -= layer.yearly_cap - left[i][k]
      paid += layer.yearly_cap - left[i][k]
      used_up += Int(left[i][k] == 0)
    }

    outcome.layers[i].paid += paid
    outcome.layers[i].years_used_up += used_up
  }

  for k, place in places { outcome.retained[place] = retained[k] }
}

// Returns an outcome for each program, over `count` years that begin with `first`.
pub fn Lanes.simulate(self, first: Year, count: Size) -> List<Outcome> {
  tested claim result == plain.simulate(@source, @programs, first, count)

  some(tables) = @tables else return plain.simulate(@source, @programs, first, count)
  var coverage = LaneCoverage(@policies)
  var scratch = Scratch {
    block: List.filled(block_size, Draw {}),
    kept: List.filled(block_size, Priced {}),
  }

  var outcomes = @programs.map(program => Outcome {
    retained: List.filled(count, 0),
    layers: List.filled(program.layers.size, LayerUse {}),
  })

  // Years with about as many events run side by side, so that few lanes sit idle.
  beginnings = List.filled_by(count, place => @source.begin(first + place))
  var order: List<Size> = List.filled_by(count, place => place)
  order.sort_by_int(place => beginnings[place].0)

  for places in order.chunks(width) {
    var counts = [u32(0); width]
    var generators = Generators { a: [0; width], b: [0; width], c: [0; width], d: [0; width] }
    for k, place in places {
      counts[k] = u32(beginnings[place].0)
      (generators.a[k], generators.b[k], generators.c[k], generators.d[k]) =
        beginnings[place].1.stand_in()
    }

    totals = @run_years(tables, edit generators, counts, edit coverage, edit scratch)
    var first_layer = 0
    for p, program in @programs {
      close_years(program, coverage.left[first_layer..], totals, places, edit outcomes[p])
      first_layer += program.layers.size
    }

    coverage.renew()
  }

  outcomes
}
