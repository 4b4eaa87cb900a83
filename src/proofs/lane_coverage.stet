// The terms and lemmas that the proofs in src/lane_coverage.stet use.
part of lane_coverage

// What proofs see in each kind of row.
pub spec fn priced_claim<T: Amount>(layers: Arrangement, row: Priced<T>, k: Int) -> Claim {
  if not (0 <= k < width) { return Claim { loss: 0 } }
  Claim { covers: layers.covers_of(row.labels[k]), loss: row.losses[k].dollars() }
}

spec fn queued_claim<T: Amount>(row: [T; width], k: Int) -> Claim {
  Claim { loss: if 0 <= k < width { row[k].dollars() } else { 0 } }
}

spec fn unpaid_claim<T: Amount>(
  layers: Arrangement,
  is_mixed: Bool,
  row: Unpaid<T>,
  k: Int,
) -> Claim {
  if not (0 <= k < width) { return Claim { loss: 0 } }
  covers = if is_mixed { layers.covers_of(row.labels[k]) } else { [] }
  Claim { covers, loss: row.losses[k].dollars(), reached: row.reached[k].dollars() }
}

pub spec fn priced_claims<T: Amount>(layers: Arrangement, rows: [Priced<T>]) -> [[Claim]] {
  by_lane(rows, (row, k) => priced_claim(layers, row, k))
}

spec fn queued_claims<T: Amount>(rows: [[T; width]]) -> [[Claim]] {
  by_lane(rows, (row, k) => queued_claim(row, k))
}

spec fn unpaid_claims<T: Amount>(
  layers: Arrangement,
  is_mixed: Bool,
  rows: [Unpaid<T>],
) -> [[Claim]] {
  by_lane(rows, (row, k) => unpaid_claim(layers, is_mixed, row, k))
}

// Whether `kept` has all the claims that are above `floor`, and they still fit in a T.
spec fn is_thinned<T: Amount>(kept: [[Claim]], all: [[Claim]], floor: T) -> Bool {
  stand_for(kept, all, floor.dollars()) and all_fit(kept, largest<T>())
}

proof fn thinning_a_queue<T: Amount>(rows: [[T; width]], floor: T) {
  require all_fit(queued_claims(rows), largest<T>())
  claim is_thinned(
    queued_claims(rows.filter(row => has_loss_above(row, floor))),
    queued_claims(rows),
    floor,
  )

  wear.thinning(
    rows,
    row => has_loss_above(row, floor),
    (row, k) => queued_claim(row, k),
    floor.dollars(),
    largest<T>(),
  )
}

pub proof fn thinning_priced_rows<T: Amount>(layers: Arrangement, rows: [Priced<T>], floor: T) {
  require all_fit(priced_claims(layers, rows), largest<T>())

  spec kept = rows.filter(row => has_loss_above(row.losses, floor))
  claim is_thinned(priced_claims(layers, kept), priced_claims(layers, rows), floor)

  wear.thinning(
    rows,
    row => has_loss_above(row.losses, floor),
    (row, k) => priced_claim(layers, row, k),
    floor.dollars(),
    largest<T>(),
  )
}

// What a layer has left in one lane, once that's been cut down to fit.
spec data Cut { deductible: Int, cap: Int }

spec fn Room.in_lane(self, k: Int) -> Cut {
  require 0 <= k < width

  Cut { deductible: @deductible[k].dollars(), cap: @cap[k].dollars() }
}

spec fn Cut.borne(self, offered: Int) -> Int { min(offered, @deductible) }

spec fn Cut.covered(self, offered: Int) -> Int { min(offered - @borne(offered), @cap) }

spec fn Cut.share(self, offered: Int) -> Int { @borne(offered) + @covered(offered) }

spec fn Cut.after(self, offered: Int) -> Cut {
  Cut { deductible: @deductible - @borne(offered), cap: @cap - @covered(offered) }
}

// What's really left of an amount, if it was cut down to `most` and then worn down to `room`.
spec fn restored(amount: Int, most: Int, room: Int) -> Int { amount - (min(amount, most) - room) }

// Whether `room` stands for an amount that has gone from `first` to `now`, by no more than `total`.
spec fn mirrors(room: Int, first: Int, now: Int, most: Int, total: Int) -> Bool {
  room >= 0 and now == restored(first, most, room) and 0 <= first - now <= total
}

spec fn Cut.mirrors(self, first: Left, now: Left, most: Int, total: Int) -> Bool {
  mirrors(@deductible, first.deductible, now.deductible, most, total)
    and mirrors(@cap, first.cap, now.cap, most, total)
}

// Whether the first layer has passed on the claims that are done, and has this `room` left.
spec fn is_partway(
  terms: [Terms],
  left: [Left],
  most: Int,
  room: Cut,
  done: [Claim],
  passed: [Claim],
) -> Bool {
  require terms.size == left.size, terms.size > 0

  now = wear.worn_by(terms, left, done)[0]
  room.mirrors(left[0], now, most, wear.total(done))
    and wear.is_passed_on(terms, left, now, done, passed)
}

// The lanes cut a layer's terms down to the `most` that they can hold. That changes no payment,
// since the losses add up to no more.
proof fn clamping_is_harmless(
  terms: [Terms],
  left: [Left],
  most: Int,
  room: Cut,
  new_room: Cut,
  all: [Claim],
  i: Int,
  passed: [Claim],
  rest: Claim,
  is_kept: Bool,
) {
  require terms.size == left.size, terms.size > 0, 0 <= i < all.size, wear.fits(all, most)
  require is_partway(terms, left, most, room, all[..i], passed)

  spec start = max(all[i].reached, min(terms[0].deductible, most))
  spec claimed = if applies(all[i].covers, terms[0].cover) { all[i].loss } else { 0 }
  spec offered = settlement.offer(claimed, start, min(terms[0].event_limit, most))

  require new_room == room.after(offered), rest.loss == all[i].loss, rest.covers == all[i].covers
  require terms.size == 1
    or rest.reached == max(start + room.share(offered), min(terms[1].deductible, most))
  require is_kept or rest.reached >= rest.loss

  claim is_partway(
    terms,
    left,
    most,
    new_room,
    all[..i + 1],
    if is_kept { passed + [rest] } else { passed },
  )

  now = wear.worn_by(terms, left, all[..i])[0]
  wear.passing_one_on(terms, left, now, all[..i], passed, all[i], rest, is_kept)
}

// The piles from one on are settled already if they're used up, or if no claim reaches them.
proof fn skipping_piles(
  piles: [Pile],
  before: [Caps],
  after: [Caps],
  claims: [[Claim]],
  from: Int,
  to: Int,
) {
  require has_caps(piles, before),
    are_worn(piles, before, after, claims, from),
    0 <= from <= to <= piles.size
  require claims.size == width, every i in from..to { wear.is_used_up(after[i]) }
  claim are_worn(piles, before, after, claims, to)

  prove every i in from..to { is_worn(piles[i].layers, before[i], after[i], claims) } by {
    wear.used_up_pile_stays_so(piles[i].layers, before[i], claims)
  }
}

proof fn running_out(
  tower: Tower,
  before: [Caps],
  after: [Caps],
  kept: [[Claim]],
  claims: [[Claim]],
  from: Int,
  floor: Int,
) {
  spec piles = tower.piles

  require has_caps(piles, before),
    are_worn(piles, before, after, claims, from),
    0 <= from < piles.size
  require stand_for(kept, claims, floor),
    floor <= piles[from].deductible(),
    every own in kept { own.is_empty() }

  claim are_worn(piles, before, after, claims, piles.size)

  prove every i in from..piles.size { is_worn(piles[i].layers, before[i], after[i], claims) } by {
    wear.thinning_is_harmless(piles[i].layers, before[i], before[i], kept, claims, floor)
  }
}

pub proof fn thinning_for_a_tower(
  tower: Tower,
  before: [Caps],
  after: [Caps],
  kept: [[Claim]],
  claims: [[Claim]],
  floor: Int,
) {
  require are_worn(tower.piles, before, after, kept, tower.piles.size)
  require stand_for(kept, claims, floor), floor <= tower.deductible()
  claim are_worn(tower.piles, before, after, claims, tower.piles.size)

  prove every i, pile in tower.piles { is_worn(pile.layers, before[i], after[i], claims) } by {
    wear.thinning_is_harmless(pile.layers, before[i], after[i], kept, claims, floor)
  }
}
