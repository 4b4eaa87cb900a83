// The terms and lemmas that the proofs in src/lane_coverage.stet use.
part of lane_coverage

// What proofs see in each kind of row.
pub spec fn row_claim<R: Queued>(layers: Arrangement, row: R, k: Int) -> Claim {
  if not (0 <= k < width) { return Claim { loss: 0 } }
  words = if R.has_labels { layers.words_of(row.label_row()[k]) } else { [] }
  Claim { words, loss: row.amounts()[k].dollars() }
}

spec fn unpaid_claim<T: Amount>(
  layers: Arrangement,
  has_labels: Bool,
  row: Unpaid<T>,
  k: Int,
) -> Claim {
  if not (0 <= k < width) { return Claim { loss: 0 } }
  words = if has_labels { layers.words_of(row.labels[k]) } else { [] }
  Claim { words, loss: row.losses[k].dollars(), reached: row.reached[k].dollars() }
}

pub spec fn row_claims<R: Queued>(layers: Arrangement, rows: [R]) -> [[Claim]] {
  by_lane(rows, (row, k) => row_claim(layers, row, k))
}

spec fn unpaid_claims<T: Amount>(
  layers: Arrangement,
  has_labels: Bool,
  rows: [Unpaid<T>],
) -> [[Claim]] {
  by_lane(rows, (row, k) => unpaid_claim(layers, has_labels, row, k))
}

// Whether `kept` has all the claims that are above `floor`, and they still fit in a T.
spec fn is_thinned<T: Amount>(kept: [[Claim]], all: [[Claim]], floor: T) -> Bool {
  stand_for(kept, all, floor.dollars()) and all_fit(kept, largest<T>())
}

pub proof fn thinning_rows<T: Amount, R: Queued of T>(layers: Arrangement, rows: [R], floor: T) {
  require all_fit(row_claims(layers, rows), largest<T>())

  spec kept = rows.filter(row => has_loss_above(row.amounts(), floor))
  claim is_thinned(row_claims(layers, kept), row_claims(layers, rows), floor)

  wear.thinning(
    rows,
    row => has_loss_above(row.amounts(), floor),
    (row, k) => row_claim(layers, row, k),
    floor.dollars(),
    largest<T>(),
  )
}

// Whether these rows have no loss that a cover leaves out.
spec fn are_covered<R: Queued>(layers: Arrangement, rows: [R], cover: Int) -> Bool {
  every row in rows {
    every k in 0..width {
      own = row_claim(layers, row, k)
      own.loss == 0 or applies(own.words, cover)
    }
  }
}

// Whether each amount has been held to its sublimit, if that's one of the first `count`.
spec fn are_limited<T: Amount>(
  numbers: Row,
  wanted: [T; width],
  amounts: [T; width],
  before: [[T; width]],
  after: [[T; width]],
  count: Int,
) -> Bool {
  0 <= count <= before.size
    and after.size == before.size
    and (every k in 0..width {
      amounts[k].dollars()
        == if 0 < numbers[k] <= count {
          min(wanted[k].dollars(), before[numbers[k] - 1][k].dollars())
        } else {
          wanted[k].dollars()
        }
    })
    and every place in 0..before.size {
      every k in 0..width {
        after[place][k].dollars()
          == before[place][k].dollars()
            - if place < count and numbers[k] == place + 1 { amounts[k].dollars() } else { 0 }
      }
    }
}

// One lane of CutBalances, as a Left is of Balances.
spec data CutLeft { deductible: Int, cap: Int, sublimits: List<Int> }

spec fn CutBalances.in_lane(self, k: Int) -> CutLeft {
  require 0 <= k < width

  CutLeft {
    deductible: @deductible[k].dollars(),
    cap: @cap[k].dollars(),
    sublimits: @sublimits.map(row => row[k].dollars()),
  }
}

spec fn CutLeft.is_possible(self, is_cap_only: Bool) -> Bool {
  @deductible >= 0
    and @cap >= 0
    and (every amount in @sublimits { amount >= 0 })
    and (not is_cap_only or (@deductible == 0 and @sublimits.is_empty()))
}

spec fn CutLeft.borne(self, offered: Int) -> Int { min(offered, @deductible) }

spec fn CutLeft.covered(self, sublimit: Size?, offered: Int) -> Int {
  wanted = min(offered - @borne(offered), @cap)
  if sublimit is some(place) and place < @sublimits.size {
    min(wanted, @sublimits[place])
  } else {
    wanted
  }
}

spec fn CutLeft.share(self, sublimit: Size?, offered: Int) -> Int {
  @borne(offered) + @covered(sublimit, offered)
}

// Whether this is what `before` becomes when it's offered this much.
spec fn CutLeft.follows(self, before: CutLeft, sublimit: Size?, offered: Int) -> Bool {
  amount = before.covered(sublimit, offered)
  @deductible == before.deductible - before.borne(offered)
    and @cap == before.cap - amount
    and @sublimits.size == before.sublimits.size
    and every place in 0..@sublimits.size {
      @sublimits[place] == before.sublimits[place] - if sublimit == place { amount } else { 0 }
    }
}

// Whether it could have been worn down from `first`, once that was cut down to `most`.
spec fn CutLeft.is_within(self, first: Left, most: Int) -> Bool {
  0 <= @deductible <= min(first.deductible, most)
    and 0 <= @cap <= min(first.cap, most)
    and @sublimits.size == first.sublimits.size
    and every place in 0..@sublimits.size {
      0 <= @sublimits[place] <= min(first.sublimits[place], most)
    }
}

// What's really left of an amount, if it was cut down to `most` and then worn down to `cut`.
spec fn restored(amount: Int, most: Int, cut: Int) -> Int { amount - (min(amount, most) - cut) }

// Whether `now` is what's really left.
spec fn CutLeft.stands_for(self, first: Left, now: Left, most: Int) -> Bool {
  now.deductible == restored(first.deductible, most, @deductible)
    and now.cap == restored(first.cap, most, @cap)
    and @sublimits.size == first.sublimits.size
    and now.sublimits.size == first.sublimits.size
    and every place in 0..@sublimits.size {
      now.sublimits[place] == restored(first.sublimits[place], most, @sublimits[place])
    }
}

// The same, where nothing has worn down by more than `total`.
spec fn CutLeft.mirrors(self, first: Left, now: Left, most: Int, total: Int) -> Bool {
  @is_within(first, most)
    and @stands_for(first, now, most)
    and first.deductible - now.deductible <= total
    and first.cap - now.cap <= total
    and every place in 0..@sublimits.size { first.sublimits[place] - now.sublimits[place] <= total }
}

// Cutting a layer's terms down to `most` changes no payment, while the losses add up to no more.
proof fn cutting_is_harmless(
  cut: CutLeft,
  new_cut: CutLeft,
  first: Left,
  now: Left,
  most: Int,
  total: Int,
  sublimit: Size?,
  offered: Int,
  loss: Int,
) {
  require cut.mirrors(first, now, most, total), new_cut.follows(cut, sublimit, offered)
  require 0 <= offered <= loss, total + loss <= most
  claim cut.share(sublimit, offered) == settlement.share(now, sublimit, offered)
  claim new_cut.mirrors(first, settlement.after(now, sublimit, offered), most, total + loss)
}

// Whether the first layer is left with `cut` after the claims that are done.
spec fn has_followed(
  remaining: [PiledLayer],
  left: [Left],
  most: Int,
  cut: CutLeft,
  done: [Claim],
) -> Bool {
  require remaining.size == left.size, remaining.size > 0

  cut.mirrors(left[0], wear.worn_by(remaining, left, done)[0], most, wear.total(done))
}

// What the lanes offer a layer of a claim, if they begin at `start`.
spec fn cut_offer(layer: PiledLayer, most: Int, own: Claim, start: Int) -> Int {
  claimed = if applies(own.words, layer.cover) { own.loss } else { 0 }
  settlement.offer(claimed, start, min(layer.event_limit, most))
}

proof fn following_one_more(
  remaining: [PiledLayer],
  left: [Left],
  most: Int,
  cut: CutLeft,
  new_cut: CutLeft,
  all: [Claim],
  i: Int,
) {
  require remaining.size == left.size, remaining.size > 0, 0 <= i < all.size, wear.fits(all, most)
  require has_followed(remaining, left, most, cut, all[..i])

  spec offered =
    cut_offer(remaining[0], most, all[i], max(all[i].reached, min(remaining[0].deductible, most)))
  spec sublimit = wear.sublimit_in(all[i].words, remaining[0])
  spec now = wear.worn_by(remaining, left, all[..i])[0]

  require new_cut.follows(cut, sublimit, offered)

  claim has_followed(remaining, left, most, new_cut, all[..i + 1])
  claim offered == all[i].offer(remaining[0]),
    cut.share(sublimit, offered) == settlement.share(now, sublimit, offered)
  claim wear.worn_by(remaining, left, all[..i + 1])[0] == all[i].leaves(remaining[0], now)

  cutting_is_harmless(
    cut,
    new_cut,
    left[0],
    now,
    most,
    wear.total(all[..i]),
    sublimit,
    offered,
    all[i].loss,
  )
}

proof fn saving_is_exact(
  remaining: [PiledLayer],
  left: [Left],
  most: Int,
  cut: CutLeft,
  all: [Claim],
  saved: Left,
) {
  require remaining.size == left.size, remaining.size > 0
  require has_followed(remaining, left, most, cut, all), cut.stands_for(left[0], saved, most)
  claim saved == wear.worn_by(remaining, left, all)[0]
}

// Whether it has also passed them on.
spec fn is_partway(
  remaining: [PiledLayer],
  left: [Left],
  most: Int,
  cut: CutLeft,
  done: [Claim],
  passed: [Claim],
) -> Bool {
  require remaining.size == left.size, remaining.size > 0

  has_followed(remaining, left, most, cut, done)
    and wear.is_passed_on(remaining, left, wear.worn_by(remaining, left, done)[0], done, passed)
}

proof fn clamping_is_harmless(
  remaining: [PiledLayer],
  left: [Left],
  most: Int,
  cut: CutLeft,
  new_cut: CutLeft,
  all: [Claim],
  i: Int,
  passed: [Claim],
  rest: Claim,
  is_kept: Bool,
) {
  require remaining.size == left.size, remaining.size > 0, 0 <= i < all.size, wear.fits(all, most)
  require is_partway(remaining, left, most, cut, all[..i], passed)

  spec start = max(all[i].reached, min(remaining[0].deductible, most))
  spec offered = cut_offer(remaining[0], most, all[i], start)
  spec sublimit = wear.sublimit_in(all[i].words, remaining[0])

  require new_cut.follows(cut, sublimit, offered),
    rest.loss == all[i].loss,
    rest.words == all[i].words
  require remaining.size == 1
    or rest.reached == max(start + cut.share(sublimit, offered), min(remaining[1].deductible, most))
  require is_kept or rest.reached >= rest.loss

  claim is_partway(
    remaining,
    left,
    most,
    new_cut,
    all[..i + 1],
    if is_kept { passed + [rest] } else { passed },
  )

  now = wear.worn_by(remaining, left, all[..i])[0]
  following_one_more(remaining, left, most, cut, new_cut, all, i)
  wear.passing_one_on(remaining, left, now, all[..i], passed, all[i], rest, is_kept)
}

// The piles from one on are settled already if they're used up, or if no claim reaches them.
proof fn skipping_piles(
  piles: [Pile],
  before: [PileBalances],
  after: [PileBalances],
  claims: [[Claim]],
  from: Int,
  to: Int,
) {
  require has_balances(piles, before),
    are_worn(piles, before, after, claims, from),
    0 <= from <= to <= piles.size
  require claims.size == width, every i in from..to { wear.is_used_up(after[i]) }
  claim are_worn(piles, before, after, claims, to)

  prove every i in from..to { is_worn(piles[i].layers, before[i], after[i], claims) } by {
    wear.used_up_pile_stays_so(piles[i].layers, before[i], claims)
  }
}

proof fn running_out(
  tower: Tower,
  before: [PileBalances],
  after: [PileBalances],
  kept: [[Claim]],
  claims: [[Claim]],
  from: Int,
  floor: Int,
) {
  spec piles = tower.piles

  require has_balances(piles, before),
    are_worn(piles, before, after, claims, from),
    0 <= from < piles.size
  require stand_for(kept, claims, floor),
    floor <= piles[from].deductible(),
    every own in kept { own.is_empty() }

  claim are_worn(piles, before, after, claims, piles.size)

  prove every i in from..piles.size { is_worn(piles[i].layers, before[i], after[i], claims) } by {
    wear.thinning_is_harmless(piles[i].layers, before[i], before[i], kept, claims, floor)
  }
}

pub proof fn thinning_for_a_tower(
  tower: Tower,
  before: [PileBalances],
  after: [PileBalances],
  kept: [[Claim]],
  claims: [[Claim]],
  floor: Int,
) {
  require are_worn(tower.piles, before, after, kept, tower.piles.size)
  require stand_for(kept, claims, floor), floor <= tower.deductible()
  claim are_worn(tower.piles, before, after, claims, tower.piles.size)

  prove every i, pile in tower.piles { is_worn(pile.layers, before[i], after[i], claims) } by {
    wear.thinning_is_harmless(pile.layers, before[i], after[i], kept, claims, floor)
  }
}
