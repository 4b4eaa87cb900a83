// The fast run. Each SIMD lane draws one year's events in order and wears down that year's
// coverage, until its events run out.
import masks
import cpu/simd512
import ./coverage { Dollars, Program, max_dollars }
import ./draws { Tables }
import ./events { Source, Year }
import ./generators { Generators }
import ./lane_coverage { Backlog, Caps }
import ./plain { LayerUse, Outcome }
import ./rows { Row, any_lane, narrow_limit, width }
import ./soundness
import ./towers { Arrangement, Seat }

// Events are drawn and then settled this many at a time in each lane.
const block_size = 256

type Totals = [Int; width]

// A model that's been laid out for the lanes, which all cores share.
pub type Lanes {
  pub readonly source: read Source,
  pub readonly programs: [Program],
  tables: Tables?,
  layers: Arrangement,
  floor: Dollars,  // No layer pays for a loss that's at or below this.
} where source.suits(programs)

pub fn Lanes.new(source: Source, programs: [Program]) -> Lanes {
  require source.suits(programs)

  layers = towers.arrange(programs, source.curves.size)
  if not soundness.check(layers, programs, source.curves.size) {
    panic("the layers were arranged wrongly")
  }

  Lanes {
    source,
    programs,
    tables: Tables.of(source, List.filled_by(source.curves.size, cause => layers.label(cause))),
    floor: layers.towers.first()?.deductible() else max_dollars,
    layers,
  }
}

// One core's working state.
data Scratch {
  left: List<List<Caps>>,  // For each pile of each tower.
  narrow: Backlog<u32>,
  wide: Backlog<Int>,
  // If the last block was too large to be narrow, the next is likely to be.
  was_large: Bool = false,
}

// Makes every cap whole again.
inline fn renew(layers: Arrangement, edit left: [List<Caps>]) {
  for t, tower in layers.towers {
    for p, pile in tower.piles {
      for i, layer in pile.layers { left[t][p][i] = [layer.yearly_cap; width] }
    }
  }
}

// Runs a year in each lane through every program, and returns each year's total loss.
simd fn Lanes.run_years(
  self,
  tables: Tables,
  edit lanes: Generators,
  counts: Row,
  edit scratch: Scratch,
) -> Totals {
  simd512.enable()

  edit left = scratch.left[..]
  renew(@layers, edit left)
  edit narrow = scratch.narrow
  edit wide = scratch.wide
  narrow_floor = u32(min(@floor, narrow_limit))

  var totals = [0; width], live = copy counts, longest: u32 = 0
  for count in counts { longest = max(longest, count) }
  for done in 0..Int(longest) by block_size {
    size = min(longest - done, block_size)
    if not scratch.was_large
        and tables.narrow_block(edit lanes, live, narrow_floor, edit narrow.room(size))
          is some(block) {
      narrow.settle(@layers, block.kept, edit left)
      for k in 0..width { totals[k] += block.totals[k] }
    } else {
      block = tables.wide_block(edit lanes, live, @floor, edit wide.room(size))
      wide.settle(@layers, block.kept, edit left)
      for k in 0..width { totals[k] += block.totals[k] }
      scratch.was_large = any_lane(k => block.totals[k] >= narrow_limit)
    }

    for k in 0..width { live[k] = max(live[k], block_size) - block_size }
  }

  totals
}

// Adds the lanes' years to a program's outcome. `seats` says where its layers are in `left`, and
// `places` says where each lane's year goes.
inline fn close_years(
  program: Program,
  seats: [Seat],
  left: [List<Caps>],
  totals: Totals,
  places: [u32],
  edit outcome: Outcome,
) {
  require places.size <= width

  in_use = (u32(1) << places.size) - 1
  var retained = copy totals
  for i, seat in seats {
    cap = program.layers[i].yearly_cap
    room = copy left[seat.tower][seat.pile][seat.position]
    var paid = 0
    for k in 0..width { paid += cap - room[k] }
    for k in 0..width { retained[k] -= cap - room[k] }
    outcome.layers[i].paid += paid
    outcome.layers[i].years_used_up += (masks.bitmask_x16(k => room[k] == 0) & in_use).count_ones()
  }

  for k, place in places { outcome.retained[place] = retained[k] }
}

// Runs up to one year for each lane, and adds them to the outcomes. The other lanes have no events.
simd fn Lanes.add_years(
  self,
  tables: Tables,
  first: Year,
  places: [u32],
  edit scratch: Scratch,
  edit outcomes: [Outcome],
) {
  require 0 < places.size <= width

  simd512.enable()

  var padded = [places[0]; width]
  padded[..places.size].copy_from(places)
  (all_counts, start) = generators.begin(@source, first, padded)
  var lanes = copy start, counts = [u32(0); width]
  for k in 0..width {
    counts[k] = if k < places.size { all_counts[k] } else { 0 }
  }

  totals = @run_years(tables, edit lanes, counts, edit scratch)
  for p, program in @programs {
    close_years(program, @layers.seats[p], scratch.left, totals, places, edit outcomes[p])
  }
}

// Returns an outcome for each program, over `count` years that begin with `first`.
pub fn Lanes.simulate(self, first: Year, count: Size) -> List<Outcome> {
  tested claim result == plain.simulate(@source, @programs, first, count)

  some(tables) = @tables else return plain.simulate(@source, @programs, first, count)
  var scratch = Scratch {
    left: @layers.towers.map(
      tower => tower.piles.map(pile => Caps.filled(pile.layers.size, [0; width]))
    ),
    narrow: Backlog(),
    wide: Backlog(),
  }

  var outcomes = @programs.map(program => Outcome {
    retained: List.filled(count, 0),
    layers: List.filled(program.layers.size, LayerUse {}),
  })

  // Years with about as many events run side by side, so that few lanes sit idle.
  for places in generators.by_event_count(@source.seed, first, count).chunks(width) {
    @add_years(tables, first, places, edit scratch, edit outcomes)
  }

  outcomes
}
