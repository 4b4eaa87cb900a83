// The terms and lemmas that the proofs in src/lanes.stet use. Where they take `years`, that has a
// list of events for each lane.
part of lanes

spec fn has_labels(tables: Tables, layers: Arrangement) -> Bool {
  every cause, label in tables.cause_labels { layers.words_of(label) == layers.words_for(cause) }
}

// Each lane's next `size` events, or as many as it has left.
spec fn upcoming(source: Source, lanes: Generators, live: Row, size: Int) -> [[Event]] {
  range_list(0, width).map(k => source.drawn(lanes.state(k), min(Int(live[k]), size)))
}

spec fn claims_for(layers: Arrangement, years: [[Event]]) -> [[Claim]] {
  years.map(year => year.map(event => claim_for(layers, event)))
}

spec fn are_totals(totals: Totals, years: [[Event]]) -> Bool {
  years.size == width
    and every k in 0..width { totals[k] == years[k].sum(event => Int(event.loss)) }
}

// Losses of 0 at the end of a lane make no difference.
proof fn padding_is_harmless(padded: [Claim], claims: [Claim], floor: Int) {
  require floor >= 0, claims.size <= padded.size, padded[..claims.size] == claims
  require every i in claims.size..padded.size { padded[i].loss == 0 }
  claim wear.above(padded, floor) == wear.above(claims, floor),
    wear.total(padded) == wear.total(claims)
}

proof fn lane_has_the_claims<T: Amount>(
  tables: Tables,
  layers: Arrangement,
  all: [Priced<T>],
  start: Generators,
  live: Row,
  floor: Int,
  k: Int,
) {
  require has_labels(tables, layers), floor >= 0, 0 <= k < width
  require every i, row in all { tables.is_priced(row, start, i, live) }

  spec year = upcoming(tables.source, start, live, all.size)[k]
  spec claims = year.map(event => claim_for(layers, event))
  spec padded = row_claims(layers, all)[k]
  claim wear.above(padded, floor) == wear.above(claims, floor),
    wear.fits(padded, draws.lane_total(all, k))
  claim draws.lane_total(all, k) == year.sum(event => Int(event.loss))

  prove every i in 0..all.size {
    if i < claims.size { padded[i] == claims[i] } else { padded[i].loss == 0 }
  } by {
    prove tables.is_priced(all[i], start, i, live)
    unfold tables.is_priced(all[i], start, i, live)
    event = tables.source.event_at(after_events(start.state(k), i))
    prove all[i].labels[k] == tables.cause_labels[event.cause]
    prove layers.words_of(all[i].labels[k]) == layers.words_for(event.cause)
    prove padded[i] == lane_coverage.row_claim(layers, all[i], k)
  }

  padding_is_harmless(padded, claims, floor)
  prove wear.total(padded) == draws.lane_total(all, k)
}

proof fn block_has_the_claims<T: Amount>(
  tables: Tables,
  layers: Arrangement,
  block: Block<T>,
  start: Generators,
  live: Row,
  floor: T,
  rows: [Priced<T>],
) {
  require has_labels(tables, layers),
    floor.dollars() >= 0,
    tables.is_block(block, start, live, floor, rows)

  spec coming = upcoming(tables.source, start, live, rows.size)
  spec kept = row_claims(layers, rows[..block.kept])
  claim wear.all_fit(kept, largest<T>()),
    wear.stand_for(kept, claims_for(layers, coming), floor.dollars())
  claim every k in 0..width {
    block.totals[k].dollars() == coming[k].sum(event => Int(event.loss))
  }

  all = row_claims(layers, block.all)
  prove every k in 0..width {
    wear.above(all[k], floor.dollars())
        == wear.above(claims_for(layers, coming)[k], floor.dollars())
      and wear.fits(all[k], largest<T>())
      and block.totals[k].dollars() == coming[k].sum(event => Int(event.loss))
  } by {
    lane_has_the_claims(tables, layers, block.all, start, live, floor.dollars(), k)
  }

  lane_coverage.thinning_rows(layers, block.all, floor)
}

proof fn kept_rows_settle_all(
  layers: Arrangement,
  before: [List<PileBalances>],
  after: [List<PileBalances>],
  kept: [[Claim]],
  all: [[Claim]],
  floor: Int,
) {
  require is_settled(layers, before, after, kept), wear.stand_for(kept, all, floor)
  require every tower in layers.towers { floor <= tower.deductible() }
  claim is_settled(layers, before, after, all)

  prove every t, tower in layers.towers {
    lane_coverage.are_worn(tower.piles, before[t], after[t], all, tower.piles.size)
  } by {
    lane_coverage.thinning_for_a_tower(tower, before[t], after[t], kept, all, floor)
  }
}

spec fn whole_of(own: PiledLayer) -> Left {
  Left { deductible: own.yearly_deductible, cap: own.yearly_cap, sublimits: own.sublimits }
}

spec fn whole(pile: [PiledLayer]) -> [Left] { pile.map(own => whole_of(own)) }

spec fn is_whole(pile: [PiledLayer], left: [Balances]) -> Bool {
  left.size == pile.size and every k in 0..width { wear.lane(left, k) == whole(pile) }
}

spec fn is_pile_worn(pile: [PiledLayer], left: [Balances], claims: [[Claim]]) -> Bool {
  opaque
  left.size == pile.size and claims.size == width and every k in 0..width {
    wear.lane(left, k) == wear.worn_by(pile, whole(pile), claims[k])
  }
}

// Whether every layer was whole, and has been worn down by these claims.
spec fn is_worn_from_whole(
  layers: Arrangement,
  left: [List<PileBalances>],
  claims: [[Claim]],
) -> Bool {
  has_all_balances(layers, left) and every t, tower in layers.towers {
    every p, pile in tower.piles { is_pile_worn(pile.layers, left[t][p], claims) }
  }
}

proof fn events_add_up(state: State, first: Int, second: Int) {
  require first >= 0, second >= 0
  claim after_events(after_events(state, first), second) == after_events(state, first + second)

  if second > 0 { events_add_up(state, first, second - 1) }
}

spec fn are_joined(first: [[Event]], second: [[Event]], all: [[Event]]) -> Bool {
  first.size == width
    and second.size == width
    and all.size == width
    and every k in 0..width { all[k] == first[k] + second[k] }
}

proof fn drawing_on(source: Source, state: State, done: Int, more: Int) {
  require done >= 0, more >= 0
  claim source.drawn(state, done + more)
    == source.drawn(state, done) + source.drawn(after_events(state, done), more)

  prove every i in 0..more {
    source.drawn(after_events(state, done), more)[i] == source.drawn(state, done + more)[done + i]
  } by {
    events_add_up(state, done, i)
  }
}

proof fn one_more_block(
  source: Source,
  start: Generators,
  now: Generators,
  counts: Row,
  live: Row,
  done: Int,
  size: Int,
) {
  require done >= 0,
    size >= 0,
    now.is_after(start, done),
    every k in 0..width { live[k] == max(counts[k] - done, 0) }

  spec so_far = upcoming(source, start, counts, done)
  spec more = upcoming(source, now, live, size)
  spec all = upcoming(source, start, counts, done + size)
  claim are_joined(so_far, more, all)

  prove every k in 0..width { all[k] == so_far[k] + more[k] } by {
    if counts[k] > done {
      drawing_on(source, start.state(k), done, min(Int(live[k]), size))
    }
  }
}

proof fn adding_a_block(
  start: Generators,
  now: Generators,
  next: Generators,
  done: Int,
  size: Int,
  earlier: Totals,
  added: Totals,
  totals: Totals,
  so_far: [[Event]],
  more: [[Event]],
  all: [[Event]],
) {
  require done >= 0, size >= 0, now.is_after(start, done), next.is_after(now, size)
  require are_joined(so_far, more, all), are_totals(earlier, so_far), are_totals(added, more)
  require every k in 0..width { totals[k] == earlier[k] + added[k] }
  claim next.is_after(start, done + size), are_totals(totals, all)

  prove every k in 0..width { next.state(k) == after_events(start.state(k), done + size) } by {
    events_add_up(start.state(k), done, size)
  }
}

proof fn wearing_on(pile: [PiledLayer], left: [Left], first: [Claim], second: [Claim]) {
  require left.size == pile.size
  claim wear.worn_by(pile, wear.worn_by(pile, left, first), second)
    == wear.worn_by(pile, left, first + second)

  if second.last() is some(last) {
    before = second[..second.size - 1]
    wearing_on(pile, left, first, before)
  }
}

proof fn settling_a_pile(
  layers: Arrangement,
  pile: [PiledLayer],
  before: [Balances],
  after: [Balances],
  so_far: [[Event]],
  more: [[Event]],
  all: [[Event]],
) {
  require are_joined(so_far, more, all), is_pile_worn(pile, before, claims_for(layers, so_far))
  require wear.is_worn(pile, before, after, claims_for(layers, more))
  claim is_pile_worn(pile, after, claims_for(layers, all))

  prove every k in 0..width {
    wear.lane(after, k) == wear.worn_by(pile, whole(pile), claims_for(layers, all)[k])
  } by {
    prove claims_for(layers, all)[k] == claims_for(layers, so_far)[k] + claims_for(layers, more)[k]
    wearing_on(pile, whole(pile), claims_for(layers, so_far)[k], claims_for(layers, more)[k])
  }
}

proof fn settling_a_block(
  layers: Arrangement,
  before: [List<PileBalances>],
  after: [List<PileBalances>],
  so_far: [[Event]],
  more: [[Event]],
  all: [[Event]],
) {
  require are_joined(so_far, more, all),
    is_worn_from_whole(layers, before, claims_for(layers, so_far))
  require is_settled(layers, before, after, claims_for(layers, more))
  claim is_worn_from_whole(layers, after, claims_for(layers, all))

  prove every t, tower in layers.towers {
    every p, pile in tower.piles {
      after[t][p].size == pile.layers.size
        and is_pile_worn(pile.layers, after[t][p], claims_for(layers, all))
    }
  } by {
    settling_a_pile(layers, pile.layers, before[t][p], after[t][p], so_far, more, all)
  }
}

// The years at these places, and then an empty one for each lane that's left over.
spec fn years_at(source: Source, first: Year, places: [u32]) -> [[Event]] {
  years_in_lanes(source, first, places, width)
}

spec fn years_in_lanes(source: Source, first: Year, places: [u32], count: Int) -> [[Event]] {
  claim result.size == max(count, 0)
  claim every k in 0..count { result[k] == year_in_lane(source, first, places, k) }

  if count <= 0 { return [] }
  years_in_lanes(source, first, places, count - 1)
    + [year_in_lane(source, first, places, count - 1)]
}

spec fn year_in_lane(source: Source, first: Year, places: [u32], k: Int) -> [Event] {
  if not (0 <= k < places.size) { return [] }
  year_at(source, first, places[k])
}

proof fn lanes_begin_their_years(
  source: Source,
  start: Generators,
  counts: Row,
  first: Year,
  places: [u32],
) {
  require places.size <= width, every k in places.size..width { counts[k] == 0 }
  require every k, place in places {
    first + place <= max_years
      and counts[k] == source.event_count(first + place)
      and start.state(k) == events.advanced(source.first_state(first + place))
  }

  claim upcoming(source, start, counts, u32.max_value()) == years_at(source, first, places)
}

// A sound pile pays the same over a year by itself as in its program.
proof fn pile_follows_its_program(
  arranged: Arrangement,
  pile: [PiledLayer],
  layers: [Layer],
  cause_count: Size,
  year: [Event],
) {
  require soundness.is_sound_pile(arranged, pile, layers, cause_count),
    every event in year { event.cause < cause_count }
  claim wear.worn_by(pile, whole(pile), year.map(event => claim_for(arranged, event)))
    == picked(pile, settlement.left_after(layers, year))

  if year.last() is some(last) {
    before = year[..year.size - 1]
    pile_follows_its_program(arranged, pile, layers, cause_count, before)
    soundness.pays_as_in_its_program(
      arranged,
      pile,
      layers,
      cause_count,
      settlement.left_after(layers, before),
      last,
    )
  }
}

proof fn seat_has_what_is_left(
  arranged: Arrangement,
  seats: [Seat],
  layers: [Layer],
  source: Source,
  left: [List<PileBalances>],
  first: Year,
  places: [u32],
  i: Int,
  k: Int,
) {
  spec years = years_at(source, first, places)

  require soundness.are_seated(arranged, seats, layers, source.curves.size),
    0 <= i < seats.size,
    0 <= k < width
  require is_worn_from_whole(arranged, left, claims_for(arranged, years))

  spec seat = seats[i]
  claim left[seat.tower][seat.pile][seat.position].in_lane(k)
    == settlement.left_after(layers, years[k])[i]

  pile = soundness.pile_at(arranged, seat)
  if k < places.size { unfold year_at(source, first, places[k]) }
  pile_follows_its_program(arranged, pile, layers, source.curves.size, years[k])
  prove is_pile_worn(pile, left[seat.tower][seat.pile], claims_for(arranged, years))
}

spec fn is_among(places: [u32], at: Int) -> Bool {
  any place in places { place == at }
}

spec fn has_added_use(
  used: LayerUse,
  before: LayerUse,
  source: Source,
  layers: [Layer],
  first: Year,
  places: [u32],
  i: Int,
) -> Bool {
  require 0 <= i < layers.size

  used.paid
      == before.paid + places.sum(
        place => settlement.paid(layers[i], plain.left_at(source, layers, first, place, i))
      )
    and used.years_cap_used_up
      == before.years_cap_used_up
        + places.count(place => plain.left_at(source, layers, first, place, i).cap == 0)
    and used.years_deductible_used_up
      == before.years_deductible_used_up + places.count(
        place => plain.has_used_deductible(
          layers[i],
          plain.left_at(source, layers, first, place, i),
        )
      )
    and used.years_sublimit_used_up.size == before.years_sublimit_used_up.size
    and every s, years in used.years_sublimit_used_up {
      years
        == before.years_sublimit_used_up[s] + places.count(
          place => plain.has_used_sublimit(plain.left_at(source, layers, first, place, i), s)
        )
    }
}

// The same, for the years in the first `count` lanes.
spec fn has_added_lanes(
  used: LayerUse,
  before: LayerUse,
  layer: Layer,
  balances: Balances,
  count: Int,
) -> Bool {
  require 0 <= count <= width

  in_use = range_list(0, count)
  used.paid == before.paid + in_use.sum(k => settlement.paid(layer, balances.in_lane(k)))
    and used.years_cap_used_up
      == before.years_cap_used_up + in_use.count(k => balances.in_lane(k).cap == 0)
    and used.years_deductible_used_up
      == before.years_deductible_used_up
        + in_use.count(k => plain.has_used_deductible(layer, balances.in_lane(k)))
    and used.years_sublimit_used_up.size == before.years_sublimit_used_up.size
    and every s, years in used.years_sublimit_used_up {
      years
        == before.years_sublimit_used_up[s]
          + in_use.count(k => plain.has_used_sublimit(balances.in_lane(k), s))
    }
}

proof fn lanes_are_years(
  used: LayerUse,
  before: LayerUse,
  balances: Balances,
  source: Source,
  layers: [Layer],
  first: Year,
  places: [u32],
  i: Int,
) {
  require 0 <= i < layers.size, places.size <= width
  require every k in 0..width {
    balances.in_lane(k) == settlement.left_after(layers, years_at(source, first, places)[k])[i]
  }

  require has_added_lanes(used, before, layers[i], balances, places.size)
  claim has_added_use(used, before, source, layers, first, places, i)

  prove every k, place in places {
    balances.in_lane(k) == plain.left_at(source, layers, first, place, i)
  }
}

// Whether an outcome is `before`, with the years at these places added.
spec fn has_added(
  outcome: Outcome,
  before: Outcome,
  source: Source,
  layers: [Layer],
  first: Year,
  places: [u32],
) -> Bool {
  opaque
  outcome.retained.size == before.retained.size
    and outcome.layers.size == layers.size
    and before.layers.size == layers.size
    and (every i, used in outcome.layers {
      has_added_use(used, before.layers[i], source, layers, first, places, i)
    })
    and every at, amount in outcome.retained {
      amount
        == if is_among(places, at) {
          settlement.retained(layers, year_at(source, first, at))
        } else {
          before.retained[at]
        }
    }
}

// Whether an outcome has room for `count` years, and has those at these places.
spec fn has_years(
  outcome: Outcome,
  source: Source,
  layers: [Layer],
  first: Year,
  count: Int,
  places: [u32],
) -> Bool {
  outcome.retained.size == count
    and outcome.layers.size == layers.size
    and (every i, used in outcome.layers {
      has_added_use(used, plain.unused(layers[i]), source, layers, first, places, i)
    })
    and every at, amount in outcome.retained {
      not is_among(places, at) or amount == settlement.retained(layers, year_at(source, first, at))
    }
}

proof fn adding_years(
  outcome: Outcome,
  before: Outcome,
  source: Source,
  layers: [Layer],
  first: Year,
  count: Int,
  done: [u32],
  more: [u32],
) {
  require has_years(before, source, layers, first, count, done),
    has_added(outcome, before, source, layers, first, more)
  claim has_years(outcome, source, layers, first, count, done + more)
}

proof fn each_year_is_placed(order: [u32], count: Int) {
  require count >= 0, is_permutation(order.map(place => Int(place)), range_list(0, count))
  claim order.size == count, every place in order { place < count }
  claim every at in 0..count { is_among(order, at) }
}

proof fn order_makes_no_difference(
  outcome: Outcome,
  source: Source,
  layers: [Layer],
  first: Year,
  count: Int,
  order: [u32],
) {
  require count >= 0, is_permutation(order.map(place => Int(place)), range_list(0, count))
  require has_years(outcome, source, layers, first, count, order)
  claim plain.is_outcome(outcome, source, layers, first, count)

  each_year_is_placed(order, count)
  prove plain.are_uses(outcome.layers, source, layers, first, order.map(place => Int(place)))
}

proof fn outcomes_are_unique(
  a: [Outcome],
  b: [Outcome],
  source: Source,
  programs: [Program],
  first: Year,
  count: Int,
) {
  require a.size == programs.size, b.size == programs.size
  require every p, program in programs {
    plain.is_outcome(a[p], source, program.layers, first, count)
      and plain.is_outcome(b[p], source, program.layers, first, count)
  }

  claim a == b
}
