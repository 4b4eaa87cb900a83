// The fast run. Each SIMD lane draws one year's events in order and wears down that year's
// coverage, until its events run out.
import cpu/simd512
import ./coverage { Dollars, Program, max_dollars }
import ./draws { Generators, Tables }
import ./events { Source, Year }
import ./lane_coverage { Backlog }
import ./plain { LayerUse, Outcome }
import ./rows { Amounts, Row, any_lane, narrow_limit, width }
import ./towers { Arrangement }

// Events are drawn and then settled this many at a time in each lane.
const block_size = 256

type Totals = [Int; width]

// A model that's been laid out for the lanes, which all cores share.
pub type Lanes {
  source: read Source,
  programs: [Program],
  tables: Tables?,
  layers: Arrangement,
  caps: List<Dollars>,
  floor: Dollars,  // No layer pays for a loss that's at or below this.
} where source.suits(programs)

pub fn Lanes.new(source: Source, programs: [Program]) -> Lanes {
  require source.suits(programs)

  all = programs.flat_map(program => program.layers)
  layers = towers.arrange(programs, source.curves.size)
  Lanes {
    source,
    programs,
    tables: Tables.of(source, cause => layers.label(cause)),
    layers,
    caps: all.map(layer => layer.yearly_cap),
    floor: all.map(layer => layer.deductible).min() else max_dollars,
  }
}

// Room for one core's events. After a block that was too large to be narrow, the next is likely to
// be.
data Scratch { narrow: Backlog<u32>, wide: Backlog<Int>, was_large: Bool = false }

// Runs a year in each lane through every program, and returns each year's total loss. `left` gets
// what's left of each layer's cap.
simd fn Lanes.run_years(
  self,
  tables: Tables,
  edit generators: Generators,
  counts: Row,
  edit left: [Amounts],
  edit scratch: Scratch,
) -> Totals {
  simd512.enable()

  for layer, cap in @caps { left[layer] = [cap; width] }
  edit narrow = scratch.narrow
  edit wide = scratch.wide
  narrow_floor = u32(min(@floor, narrow_limit))

  var totals = [0; width], live = copy counts, longest: u32 = 0
  for count in counts { longest = max(longest, count) }
  for done in 0..Int(longest) by block_size {
    size = min(longest - done, block_size)
    if not scratch.was_large
        and tables.narrow_block(edit generators, live, narrow_floor, edit narrow.rows[..size])
          is some(block) {
      narrow.settle(@layers, block.kept, edit left)
      for k in 0..width { totals[k] += block.totals[k] }
    } else {
      block =
        tables.wide_block(@source.curves, edit generators, live, @floor, edit wide.rows[..size])
      wide.settle(@layers, block.kept, edit left)
      for k in 0..width { totals[k] += block.totals[k] }
      scratch.was_large = any_lane(k => block.totals[k] >= narrow_limit)
    }

    for k in 0..width { live[k] = max(live[k], block_size) - block_size }
  }

  totals
}

// Adds the lanes' years to a program's outcome. `left` has what's left of its layers' caps, and
// `places` says where each lane's year goes.
fn close_years(
  program: Program,
  left: [Amounts],
  totals: Totals,
  places: [Size],
  edit outcome: Outcome,
) {
  var retained = copy totals
  for i, layer in program.layers {
    var paid = 0, used_up = 0
    for k in 0..places.size {
      retained[k] -= layer.yearly_cap - left[i][k]
      paid += layer.yearly_cap - left[i][k]
      used_up += Int(left[i][k] == 0)
    }

    outcome.layers[i].paid += paid
    outcome.layers[i].years_used_up += used_up
  }

  for k, place in places { outcome.retained[place] = retained[k] }
}

// Returns an outcome for each program, over `count` years that begin with `first`.
pub fn Lanes.simulate(self, first: Year, count: Size) -> List<Outcome> {
  tested claim result == plain.simulate(@source, @programs, first, count)

  some(tables) = @tables else return plain.simulate(@source, @programs, first, count)
  var left: List<Amounts> = List.filled(@caps.size, [0; width])
  var scratch = Scratch { narrow: Backlog(block_size), wide: Backlog(block_size) }

  var outcomes = @programs.map(program => Outcome {
    retained: List.filled(count, 0),
    layers: List.filled(program.layers.size, LayerUse {}),
  })

  // Years with about as many events run side by side, so that few lanes sit idle.
  beginnings = List.filled_by(count, place => @source.begin(first + place))
  var order: List<Size> = List.filled_by(count, place => place)
  order.sort_by_int(place => beginnings[place].0)

  for places in order.chunks(width) {
    var counts = [u32(0); width]
    var generators = Generators { a: [0; width], b: [0; width], c: [0; width], d: [0; width] }
    for k, place in places {
      counts[k] = u32(beginnings[place].0)
      (generators.a[k], generators.b[k], generators.c[k], generators.d[k]) =
        beginnings[place].1.stand_in()
    }

    totals = @run_years(tables, edit generators, counts, edit left, edit scratch)
    var first_layer = 0
    for p, program in @programs {
      close_years(program, left[first_layer..], totals, places, edit outcomes[p])
      first_layer += program.layers.size
    }
  }

  outcomes
}
