// The terms and lemmas that the proofs in src/lane_coverage.stet use.
part of lane_coverage

// What proofs see in each kind of row.
pub spec fn priced_claim<T: Amount>(layers: Arrangement, row: Priced<T>, k: Int) -> Claim {
  if not (0 <= k < width) { return Claim { loss: 0 } }
  Claim { covers: layers.covers_of(row.labels[k]), loss: row.losses[k].dollars() }
}

spec fn queued_claim<T: Amount>(row: [T; width], k: Int) -> Claim {
  Claim { loss: if 0 <= k < width { row[k].dollars() } else { 0 } }
}

spec fn unpaid_claim<T: Amount>(
  layers: Arrangement,
  is_mixed: Bool,
  row: Unpaid<T>,
  k: Int,
) -> Claim {
  if not (0 <= k < width) { return Claim { loss: 0 } }
  covers = if is_mixed { layers.covers_of(row.labels[k]) } else { [] }
  Claim { covers, loss: row.losses[k].dollars(), reached: row.reached[k].dollars() }
}

pub spec fn priced_claims<T: Amount>(layers: Arrangement, rows: [Priced<T>]) -> [[Claim]] {
  by_lane(rows, (row, k) => priced_claim(layers, row, k))
}

spec fn queued_claims<T: Amount>(rows: [[T; width]]) -> [[Claim]] {
  by_lane(rows, (row, k) => queued_claim(row, k))
}

spec fn unpaid_claims<T: Amount>(
  layers: Arrangement,
  is_mixed: Bool,
  rows: [Unpaid<T>],
) -> [[Claim]] {
  by_lane(rows, (row, k) => unpaid_claim(layers, is_mixed, row, k))
}

// Whether `kept` has all the claims that are above `floor`, and they still fit in a T.
spec fn is_thinned<T: Amount>(kept: [[Claim]], all: [[Claim]], floor: T) -> Bool {
  stand_for(kept, all, floor.dollars()) and all_fit(kept, largest<T>())
}

proof fn thinning_a_queue<T: Amount>(rows: [[T; width]], floor: T) {
  require all_fit(queued_claims(rows), largest<T>())
  claim is_thinned(
    queued_claims(rows.filter(row => has_loss_above(row, floor))),
    queued_claims(rows),
    floor,
  )

  wear.thinning(
    rows,
    row => has_loss_above(row, floor),
    (row, k) => queued_claim(row, k),
    floor.dollars(),
    largest<T>(),
  )
}

pub proof fn thinning_priced_rows<T: Amount>(layers: Arrangement, rows: [Priced<T>], floor: T) {
  require all_fit(priced_claims(layers, rows), largest<T>())

  spec kept = rows.filter(row => has_loss_above(row.losses, floor))
  claim is_thinned(priced_claims(layers, kept), priced_claims(layers, rows), floor)

  wear.thinning(
    rows,
    row => has_loss_above(row.losses, floor),
    (row, k) => priced_claim(layers, row, k),
    floor.dollars(),
    largest<T>(),
  )
}

// Whether the first layer has passed on the claims that are done, where its `room` began as its cap
// or as `most`, whichever is less.
spec fn is_partway(
  terms: [Terms],
  left: [Int],
  most: Int,
  room: Int,
  done: [Claim],
  passed: [Claim],
) -> Bool {
  require terms.size == left.size, terms.size > 0

  paid = min(left[0], most) - room
  room >= 0
    and 0 <= paid <= wear.total(done)
    and wear.is_passed_on(terms, left, left[0] - paid, done, passed)
}

// The lanes cut a layer's terms and its cap down to the `most` that they can hold. That changes no
// payment, since the losses add up to no more.
proof fn clamping_is_harmless(
  terms: [Terms],
  left: [Int],
  most: Int,
  room: Int,
  new_room: Int,
  all: [Claim],
  i: Int,
  passed: [Claim],
  rest: Claim,
  is_kept: Bool,
) {
  require terms.size == left.size, terms.size > 0, 0 <= i < all.size, wear.fits(all, most)
  require is_partway(terms, left, most, room, all[..i], passed)

  spec start = max(all[i].reached, min(terms[0].deductible, most))
  spec claimed = if applies(all[i].covers, terms[0].cover) { all[i].loss } else { 0 }
  spec payment = settlement.share(claimed, start, min(terms[0].event_limit, most), room)

  require new_room == room - payment, rest.loss == all[i].loss, rest.covers == all[i].covers
  require terms.size == 1 or rest.reached == max(start + payment, min(terms[1].deductible, most))
  require is_kept or rest.reached >= rest.loss

  claim is_partway(
    terms,
    left,
    most,
    new_room,
    all[..i + 1],
    if is_kept { passed + [rest] } else { passed },
  )

  true_room = left[0] - (min(left[0], most) - room)
  wear.passing_one_on(terms, left, true_room, all[..i], passed, all[i], rest, is_kept)
}

// The piles from one on are settled already if they're used up, or if no claim reaches them.
proof fn skipping_piles(
  piles: [Pile],
  before: [Caps],
  after: [Caps],
  claims: [[Claim]],
  from: Int,
  to: Int,
) {
  require has_caps(piles, before),
    are_worn(piles, before, after, claims, from),
    0 <= from <= to <= piles.size
  require claims.size == width, every i in from..to { wear.is_used_up(after[i]) }
  claim are_worn(piles, before, after, claims, to)

  prove every i in from..to { is_worn(piles[i].layers, before[i], after[i], claims) } by {
    wear.used_up_pile_stays_so(piles[i].layers, before[i], claims)
  }
}

proof fn running_out(
  tower: Tower,
  before: [Caps],
  after: [Caps],
  kept: [[Claim]],
  claims: [[Claim]],
  from: Int,
  floor: Int,
) {
  spec piles = tower.piles

  require has_caps(piles, before),
    are_worn(piles, before, after, claims, from),
    0 <= from < piles.size
  require stand_for(kept, claims, floor),
    floor <= piles[from].deductible(),
    every own in kept { own.is_empty() }

  claim are_worn(piles, before, after, claims, piles.size)

  prove every i in from..piles.size { is_worn(piles[i].layers, before[i], after[i], claims) } by {
    wear.thinning_is_harmless(piles[i].layers, before[i], before[i], kept, claims, floor)
  }
}

pub proof fn thinning_for_a_tower(
  tower: Tower,
  before: [Caps],
  after: [Caps],
  kept: [[Claim]],
  claims: [[Claim]],
  floor: Int,
) {
  require are_worn(tower.piles, before, after, kept, tower.piles.size)
  require stand_for(kept, claims, floor), floor <= tower.deductible()
  claim are_worn(tower.piles, before, after, claims, tower.piles.size)

  prove every i, pile in tower.piles { is_worn(pile.layers, before[i], after[i], claims) } by {
    wear.thinning_is_harmless(pile.layers, before[i], after[i], kept, claims, floor)
  }
}
