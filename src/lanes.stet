// The fast run. Each SIMD lane draws one year's events in order and wears down that year's
// coverage, until its events run out.
part proofs/lanes

import masks
import cpu/simd512
import ./coverage { Dollars, Layer, Left, Program, max_dollars, paid_for }
import ./draws { Block, Priced, Tables }
import ./events { Event, Source, State, Year, after_events, max_years }
import ./generators { Generators }
import ./lane_coverage { Backlog, PileBalances, has_all_balances, is_settled, row_claims }
import ./plain { LayerUse, Outcome, year_at }
import ./rows { Amount, Amounts, Balances, Row, any_lane, lanes_in, largest, narrow_limit, width }
import ./settlement
import ./soundness { claim_for, picked }
import ./towers { Arrangement, Seat, PiledLayer }
import ./wear { Claim }

// Events are drawn and then settled this many at a time in each lane.
const block_size = 256

type Totals = [Int; width]

// A model that's been laid out for the lanes, which all cores share.
pub type Lanes {
  pub readonly source: read Source,
  pub readonly programs: [Program],
  tables: Tables?,
  layers: Arrangement,
  floor: Dollars,  // No layer pays for a loss that's at or below this.
} where source.suits(programs)
  claim soundness.is_sound(@layers, @programs, @source.curves.size)
  claim every tower in @layers.towers { @floor <= tower.deductible() }
  claim if @tables is some(tables) {
    identical(tables.source, @source) and has_labels(tables, @layers)
  }

pub fn Lanes.new(source: Source, programs: [Program]) -> Lanes {
  require source.suits(programs)
  claim identical(result.source, source), result.programs == programs

  layers = towers.arrange(programs, source.curves.size)
  if not soundness.check(layers, programs, source.curves.size) {
    panic("the layers were arranged wrongly")
  }

  Lanes {
    source,
    programs,
    tables: Tables.of(source, List.filled_by(source.curves.size, cause => layers.label(cause))),
    floor: layers.towers.first()?.deductible() else max_dollars,
    layers,
  }
}

// One core's working state.
data Scratch {
  left: List<List<PileBalances>>,  // For each pile of each tower.
  narrow: Backlog<u32>,
  wide: Backlog<Int>,
  // If the last block was too large to be narrow, the next is likely to be.
  was_large: Bool = false,
}

inline fn in_every_lane(amount: Dollars) -> Amounts {
  // A literal would be stored a lane at a time.
  var row: Amounts = [0; width]
  for k in 0..width { row[k] = amount }
  row
}

inline fn make_whole(layer: PiledLayer, edit left: Balances) {
  claim every k in 0..width { left.in_lane(k) == whole_of(layer) }

  left.cap = in_every_lane(layer.yearly_cap)
  if layer.yearly_deductible > 0 {
    left.deductible = in_every_lane(layer.yearly_deductible)
  } else {
    left.deductible = none
  }

  if layer.sublimits.is_empty() and left.sublimits.is_empty() { return }
  left.sublimits.clear()
  for amount in layer.sublimits { left.sublimits.push(in_every_lane(amount)) }
}

// Makes every layer whole again.
inline fn renew(layers: Arrangement, edit left: [List<PileBalances>]) {
  proved require has_all_balances(layers, left)
  claim has_all_balances(layers, left),
    every t, tower in layers.towers {
      every p, pile in tower.piles { is_whole(pile.layers, left[t][p]) }
    }

  for t, tower in layers.towers {
    edit piles = left[t]
    for p, pile in tower.piles {
      edit balances = piles[p][..]
      for i, layer in pile.layers { make_whole(layer, edit balances[i]) }
    }
  }
}

// Draws and settles the next `size` events in each lane, whose year runs out after `live` more.
// Returns each lane's total loss.
inline fn Lanes.run_block(
  self,
  tables: Tables,
  edit lanes: Generators,
  live: Row,
  size: Size,
  edit scratch: Scratch,
) -> Totals {
  require 0 < size <= block_size
  proved require has_labels(tables, @layers), has_all_balances(@layers, scratch.left)
  spec coming = upcoming(tables.source, old lanes, live, size)
  claim lanes.is_after(old lanes, size), are_totals(result, coming)
  claim is_settled(@layers, old scratch.left, scratch.left, claims_for(@layers, coming))

  narrow_floor = u32(min(@floor, narrow_limit))
  if not scratch.was_large
      and tables.narrow_block(
        edit lanes,
        live,
        narrow_floor,
        edit scratch.narrow.rows_to_fill(size),
      ) is some(block) {
    spec rows = scratch.narrow.rows[..size]
    spec kept = row_claims(@layers, rows[..block.kept])
    proof block_has_the_claims(tables, @layers, block, old lanes, live, narrow_floor, rows)
    scratch.narrow.settle(@layers, block.kept, edit scratch.left)
    proof kept_rows_settle_all(
      @layers,
      old scratch.left,
      scratch.left,
      kept,
      claims_for(@layers, coming),
      narrow_floor,
    )

    var totals = [0; width]
    for k in 0..width { totals[k] = block.totals[k] }
    return totals
  }

  block = tables.wide_block(edit lanes, live, @floor, edit scratch.wide.rows_to_fill(size))
  spec rows = scratch.wide.rows[..size]
  spec kept = row_claims(@layers, rows[..block.kept])
  proof block_has_the_claims(tables, @layers, block, old lanes, live, Int(@floor), rows)
  scratch.wide.settle(@layers, block.kept, edit scratch.left)
  proof kept_rows_settle_all(
    @layers,
    old scratch.left,
    scratch.left,
    kept,
    claims_for(@layers, coming),
    @floor,
  )

  scratch.was_large = any_lane(k => block.totals[k] >= narrow_limit)
  block.totals
}

// Runs a year in each lane through every program, and returns each year's total loss.
simd fn Lanes.run_years(
  self,
  tables: Tables,
  edit lanes: Generators,
  counts: Row,
  edit scratch: Scratch,
) -> Totals {
  proved require has_labels(tables, @layers), has_all_balances(@layers, scratch.left)
  spec years = upcoming(tables.source, old lanes, counts, u32.max_value())
  claim has_all_balances(@layers, scratch.left), are_totals(result, years)
  claim is_worn_from_whole(@layers, scratch.left, claims_for(@layers, years))

  simd512.enable()

  renew(@layers, edit scratch.left)
  var totals = [0; width], live = copy counts, longest: u32 = 0, done: Size = 0
  for count in counts { longest = max(longest, count) }
  prove every k in 0..width { counts[k] <= longest }
  while done < longest {
    spec so_far = upcoming(tables.source, old lanes, counts, done)

    // The generators, the totals and the balances are all as they'd be after `done` events.
    invariant done <= longest, lanes.is_after(old lanes, done), are_totals(totals, so_far)
    invariant every k in 0..width { live[k] == max(counts[k] - done, 0) }
    invariant has_all_balances(@layers, scratch.left),
      is_worn_from_whole(@layers, scratch.left, claims_for(@layers, so_far))

    size = min(longest - done, block_size)
    spec (now, before, earlier) = (lanes, scratch.left, totals)
    spec more = upcoming(tables.source, lanes, live, size)
    spec all = upcoming(tables.source, old lanes, counts, done + size)
    proof one_more_block(tables.source, old lanes, now, counts, live, done, size)

    block_totals = @run_block(tables, edit lanes, live, size, edit scratch)
    for k in 0..width { totals[k] += block_totals[k] }
    for k in 0..width { live[k] = max(live[k], u32(size)) - u32(size) }
    proof adding_a_block(
      old lanes,
      now,
      lanes,
      done,
      size,
      earlier,
      block_totals,
      totals,
      so_far,
      more,
      all,
    )
    proof settling_a_block(@layers, before, scratch.left, so_far, more, all)
    done += size
  }

  prove upcoming(tables.source, old lanes, counts, done) == years
  totals
}

// Returns what a layer has paid in each lane. It pays in full if it `is_simple`.
inline fn payments(is_simple: Bool, layer: Layer, balances: Balances) -> Totals {
  proved require not is_simple or layer.percent_paid == 100
  claim every k in 0..width { result[k] == settlement.paid(layer, balances.in_lane(k)) }

  var paid = [0; width]
  for k in 0..width { paid[k] = layer.yearly_cap - balances.cap[k] }
  if not is_simple {
    for k in 0..width { paid[k] = paid_for(paid[k], layer.percent_paid) }
  }

  paid
}

// Returns how many of the first `count` lanes have nothing left.
inline fn lanes_used_up(amounts: Amounts, count: Size) -> Size {
  require count <= width
  claim result == amounts[..count].count(left => left == 0)

  in_use = u16((1 << count) - 1)
  lanes_in(masks.bitmask_x16(k => amounts[k] == 0) & in_use, amounts[..count], left => left == 0)
}

// Adds what a layer did in the first `count` lanes, and takes its payments off what's `retained`.
// The other lanes have paid nothing.
inline fn add_use(
  is_simple: Bool,
  layer: Layer,
  balances: Balances,
  count: Size,
  edit used: LayerUse,
  edit retained: Totals,
) {
  require count <= width
  proved require is_simple == layer.is_simple(), balances.sublimits.size == layer.sublimits.size
  proved require every k in count..width { balances.cap[k] == layer.yearly_cap }
  claim has_added_lanes(used, old used, layer, balances, count)
  claim every k in 0..width {
    retained[k] == (old retained)[k] - settlement.paid(layer, balances.in_lane(k))
  }

  paid = payments(is_simple, layer, balances)
  for k in 0..width { retained[k] -= paid[k] }

  var total = 0
  for k in 0..width {
    invariant total
      == range_list(0, min(k, count)).sum(j => settlement.paid(layer, balances.in_lane(j)))

    total += paid[k]
  }

  used.paid += total
  used.years_cap_used_up += lanes_used_up(balances.cap, count)
  if is_simple { return }
  if layer.yearly_deductible > 0 {
    amounts = balances.deductible else panic("the year began with a yearly deductible")
    used.years_deductible_used_up += lanes_used_up(amounts, count)
    prove amounts[..count].count(left => left == 0)
      == range_list(0, count).count(k => plain.has_used_deductible(layer, balances.in_lane(k)))
  }

  spec before = used
  for s, amounts in balances.sublimits {
    invariant used == LayerUse { ..before, years_sublimit_used_up: used.years_sublimit_used_up }
    invariant used.years_sublimit_used_up.size == before.years_sublimit_used_up.size
    invariant every at, years in used.years_sublimit_used_up {
      years
        == before.years_sublimit_used_up[at]
          + if at < s {
            range_list(0, count).count(k => plain.has_used_sublimit(balances.in_lane(k), at))
          } else {
            0
          }
    }

    prove amounts[..count].count(left => left == 0)
      == range_list(0, count).count(k => plain.has_used_sublimit(balances.in_lane(k), s))
    used.years_sublimit_used_up[s] += lanes_used_up(amounts, count)
  }
}

// Adds the lanes' years to the outcome of program `p`. `places` says where each lane's year goes.
inline fn Lanes.close_years(
  self,
  p: Size,
  first: Year,
  left: [List<PileBalances>],
  totals: Totals,
  places: [u32],
  edit outcome: Outcome,
) {
  require places.size <= width, p < @programs.size
  spec layers = @programs[p].layers
  spec years = years_at(@source, first, places)
  proved require are_totals(totals, years),
    is_worn_from_whole(@layers, left, claims_for(@layers, years))
  proved require outcome.layers.size == layers.size
  claim has_added(outcome, old outcome, @source, layers, first, places)

  var retained = copy totals
  for i, seat in @layers.seats[p] {
    invariant outcome.layers[i..] == (old outcome.layers)[i..]
    invariant every done in 0..i {
      has_added_use(
        outcome.layers[done],
        (old outcome.layers)[done],
        @source,
        layers,
        first,
        places,
        done,
      )
    }

    invariant every k in 0..width {
      retained[k]
        == totals[k] - settlement.paid_by_first(layers, settlement.left_after(layers, years[k]), i)
    }

    balances = left[seat.tower][seat.pile][seat.position]
    prove every k in 0..width {
      balances.in_lane(k) == settlement.left_after(layers, years[k])[i]
    } by {
      seat_has_what_is_left(@layers, @layers.seats[p], layers, @source, left, first, places, i, k)
    }

    // Vectors can't divide, so a simple layer gets its own copy.
    layer = @programs[p].layers[i]
    spec before = outcome.layers[i]
    prove balances.sublimits.size == layer.sublimits.size by {
      prove balances.in_lane(0) == settlement.left_after(layers, years[0])[i]
    }

    if layer.is_simple() {
      add_use(true, layer, balances, places.size, edit outcome.layers[i], edit retained)
    } else {
      add_use(false, layer, balances, places.size, edit outcome.layers[i], edit retained)
    }

    proof lanes_are_years(outcome.layers[i], before, balances, @source, layers, first, places, i)
  }

  prove every k in 0..places.size {
    retained[k] == settlement.retained(layers, year_at(@source, first, places[k]))
  }

  edit amounts = outcome.retained[..]
  for k, place in places {
    invariant every at, amount in amounts {
      amount
        == if is_among(places[..k], at) {
          settlement.retained(layers, year_at(@source, first, at))
        } else {
          (old outcome.retained)[at]
        }
    }

    amounts[place] = retained[k]
  }
}

// Runs up to one year for each lane, and adds them to the outcomes. The other lanes have no events.
simd fn Lanes.add_years(
  self,
  tables: Tables,
  first: Year,
  places: [u32],
  edit scratch: Scratch,
  edit outcomes: [Outcome],
) {
  require 0 < places.size <= width
  proved require identical(tables.source, @source),
    has_labels(tables, @layers),
    has_all_balances(@layers, scratch.left)
  proved require every place in places { first + place <= max_years }
  proved require outcomes.size == @programs.size,
    every p, outcome in outcomes { outcome.layers.size == @programs[p].layers.size }
  claim has_all_balances(@layers, scratch.left)
  claim every p, outcome in outcomes {
    has_added(outcome, (old outcomes)[p], @source, @programs[p].layers, first, places)
  }

  simd512.enable()

  var padded = [places[0]; width]
  padded[..places.size].copy_from(places)
  (all_counts, start) = generators.begin(@source, first, padded)
  var lanes = copy start, counts = [u32(0); width]
  for k in 0..width {
    counts[k] = if k < places.size { all_counts[k] } else { 0 }
  }

  proof lanes_begin_their_years(@source, start, counts, first, places)
  totals = @run_years(tables, edit lanes, counts, edit scratch)
  for p in 0..@programs.size {
    @close_years(p, first, scratch.left, totals, places, edit outcomes[p])
  }
}

// Returns an outcome for each program, over `count` years that begin with `first`.
pub fn Lanes.simulate(self, first: Year, count: Size) -> List<Outcome> {
  require first + count - 1 <= max_years

  // The lanes match the plain run to the dollar, in every year and for every layer.
  claim if plain.simulate(@source, @programs, first, count) returns expected { result == expected }
  claim result.size == @programs.size
  claim every p, outcome in result {
    plain.is_outcome(outcome, @source, @programs[p].layers, first, count)
  }

  some(tables) = @tables else return plain.simulate(@source, @programs, first, count)
  var scratch = Scratch {
    left: @layers.towers.map(
      tower => tower.piles.map(pile => PileBalances.filled(pile.layers.size, Balances {
        cap: [0; width],
      }))
    ),
    narrow: Backlog(),
    wide: Backlog(),
  }

  var outcomes = @programs.map(program => Outcome {
    retained: List.filled(count, 0),
    layers: program.layers.map(layer => plain.unused(layer)),
  })

  // Years with about as many events run side by side, so that few lanes sit idle.
  order = generators.by_event_count(@source.seed, first, count)
  var at: Size = 0
  while at < count {
    invariant every p, outcome in outcomes {
      has_years(outcome, @source, @programs[p].layers, first, count, order[..at])
    }

    end = min(at + width, count)
    spec before = outcomes
    @add_years(tables, first, order[at..end], edit scratch, edit outcomes)
    prove every p, outcome in outcomes {
      has_years(outcome, @source, @programs[p].layers, first, count, order[..end])
    } by {
      adding_years(
        outcome,
        before[p],
        @source,
        @programs[p].layers,
        first,
        count,
        order[..at],
        order[at..end],
      )
    }

    at = end
  }

  prove every p, outcome in outcomes {
    plain.is_outcome(outcome, @source, @programs[p].layers, first, count)
  } by {
    order_makes_no_difference(outcome, @source, @programs[p].layers, first, count, order)
  }

  proof if plain.simulate(@source, @programs, first, count) returns expected {
    outcomes_are_unique(outcomes, expected, @source, @programs, first, count)
  }

  outcomes
}
