// Wears down the coverage of every program, in each lane's year.
//
// Rows of losses are settled a few hundred at a time. Each tower takes the rows in which it has a
// loss above its lowest deductible, and each of its layers passes on only the rows that reach the
// next. Most losses are small, so the rows soon run out.
//
// src/towers.stet explains piles, covers and towers. Each pile takes one of these paths:
//
//   The pile has                       Its rows come from   It's settled by
//   one layer, with no sublimits       `settle_tower`       `claim_alone`, in lone_layers.stet
//   one layer, with sublimits          `settle_tower`       `claim_in_order`, in lone_layers.stet
//   several layers, with one cover     `settle_tower`       `claim_in_turn`, in overlaps.stet
//   several covers, so it's *mixed*    `settle_mixed`       `claim_in_turn`, in overlaps.stet
part lane_coverage/queues
part lane_coverage/cut_balances
part lane_coverage/lone_layers
part lane_coverage/overlaps
part proofs/lane_coverage

import cpu/simd
import cpu/simd512
import ./coverage { Left }
import ./draws { Priced }
import ./rows { Amount, Amounts, Balances, Row, any_lane, has_loss_above, largest, width }
import ./settlement
import ./towers { Arrangement, Pile, PiledLayer, Tower }
import ./wear { Claim, all_fit, applies, by_lane, is_worn, lane, masked, stand_for }

// What each of a pile's layers has left.
pub type PileBalances = List<Balances>

// Rows that wait to be settled, in order, with lists to work on them in. In each lane their losses
// have to add up to an amount that fits in a T.
pub type Backlog<T: Amount> {
  pub readonly rows: List<Priced<T>> = [],
  unlabeled: List<Unlabeled<T>> = [],
  labeled: List<Priced<T>> = [],
  unpaid: List<Unpaid<T>> = [],
}

// Most runs need few of the lists, so each is only grown when it's used.
pub fn Backlog.new<T: Amount>() -> Backlog<T> { Backlog {} }

// Returns this many rows, for the caller to fill.
pub fn Backlog.rows_to_fill(edit self, size: Size) -> edit [Priced<T>] {
  @rows.grow_to(size, Priced { labels: [0; width], losses: [T.at_most(0); width] })
  @rows[..size]
}

// Whether there are balances for each layer of each pile.
pub spec fn has_balances(piles: [Pile], left: [PileBalances]) -> Bool {
  left.size == piles.size and every i in 0..piles.size { left[i].size == piles[i].layers.size }
}

pub spec fn has_all_balances(layers: Arrangement, left: [List<PileBalances>]) -> Bool {
  left.size == layers.towers.size
    and every t, tower in layers.towers { has_balances(tower.piles, left[t]) }
}

// Whether each of the first `count` piles has been worn down by these claims, and no other changed.
pub spec fn are_worn(
  piles: [Pile],
  before: [PileBalances],
  after: [PileBalances],
  claims: [[Claim]],
  count: Int,
) -> Bool {
  before.size == piles.size and after.size == piles.size and every i in 0..piles.size {
    if i < count {
      is_worn(piles[i].layers, before[i], after[i], claims)
    } else {
      after[i] == before[i]
    }
  }
}

// Whether every pile has been worn down by these claims.
pub spec fn is_settled(
  layers: Arrangement,
  before: [List<PileBalances>],
  after: [List<PileBalances>],
  claims: [[Claim]],
) -> Bool {
  before.size == layers.towers.size
    and after.size == layers.towers.size
    and every t, tower in layers.towers {
      are_worn(tower.piles, before[t], after[t], claims, tower.piles.size)
    }
}

// Thinning the rows costs about as much as one tower's look at them, so it needs a few to gain from
// it.
const towers_worth_thinning_for = 3

// Settles the first `size` rows. `left` has the balances of each pile of each tower.
pub fn Backlog.settle(edit self, layers: Arrangement, size: Size, edit left: [List<PileBalances>]) {
  require size <= @rows.size
  spec claims = row_claims(layers, (old @rows)[..size])
  proved require has_all_balances(layers, left), all_fit(claims, largest<T>())
  claim is_settled(layers, old left, left, claims)

  var count = size, floor = layers.towers.first()?.deductible() else return
  spec var low = T.at_most(floor).dollars()
  for t, tower in layers.towers {
    invariant count <= @rows.size, 0 <= floor, low == T.at_most(floor).dollars()
    invariant every later in t..left.size {
      floor <= layers.towers[later].deductible() and left[later] == (old left)[later]
    }

    invariant stand_for(row_claims(layers, @rows[..count]), claims, low)

    if tower.deductible() > 2 * floor and layers.towers.size - t >= towers_worth_thinning_for {
      floor = tower.deductible()
      spec rows = @rows[..count]
      count = keep_above(edit @rows[..count], T.at_most(floor))
      proof thinning_rows(layers, rows, T.at_most(floor))
      proof wear.thinning_again(
        row_claims(layers, @rows[..count]),
        row_claims(layers, rows),
        claims,
        low,
        T.at_most(floor).dollars(),
      )
      spec low = T.at_most(floor).dollars()
    }

    spec kept = row_claims(layers, @rows[..count])
    if count == 0 {
      prove every later in t..left.size {
        are_worn(
          layers.towers[later].piles,
          (old left)[later],
          left[later],
          claims,
          layers.towers[later].piles.size,
        )
      } by {
        running_out(layers.towers[later], left[later], left[later], kept, claims, 0, low)
      }

      return
    }

    @settle_in(layers, tower, count, edit left[t])
    proof thinning_for_a_tower(tower, (old left)[t], left[t], kept, claims, low)
  }
}

// Moves the rows that have a loss above `floor` to the front, and returns how many there are.
simd fn keep_above<T: Amount>(edit rows: [Priced<T>], floor: T) -> Size {
  claim result <= rows.size,
    rows[..result] == (old rows).filter(row => has_loss_above(row.losses, floor))

  simd512.enable()

  var count: Size = 0
  for i in 0..rows.size {
    invariant count <= i, rows[i..] == (old rows)[i..]

    priced = copy rows[i]
    rows[count] = priced
    count += Int(any_lane(k => priced.losses[k] > floor))
  }

  count
}

// Settles the first `size` rows in one tower.
fn Backlog.settle_in(
  edit self,
  layers: Arrangement,
  tower: Tower,
  size: Size,
  edit left: [PileBalances],
) {
  require size <= @rows.size
  spec claims = row_claims(layers, (old @rows)[..size])
  proved require has_balances(tower.piles, left), all_fit(claims, largest<T>())
  claim @rows == old @rows, are_worn(tower.piles, old left, left, claims, left.size)

  if tower.cover is some(cover) and tower.has_sublimits {
    @labeled.grow_to(size, Priced { labels: [0; width], losses: [T.at_most(0); width] })
    settle_tower(
      layers,
      tower,
      cover,
      @rows[..size],
      edit left,
      edit @labeled[..size],
      edit @unpaid,
    )
    return
  }

  if tower.cover is some(cover) {
    @unlabeled.grow_to(size, Unlabeled { losses: [T.at_most(0); width] })
    settle_tower(
      layers,
      tower,
      cover,
      @rows[..size],
      edit left,
      edit @unlabeled[..size],
      edit @unpaid,
    )
    return
  }

  for i, pile in tower.piles {
    settle_mixed(layers, pile, @rows[..size], edit left[i], edit @unpaid)
  }
}

// Settles a tower whose layers all have this cover, from its lowest pile up.
simd fn settle_tower<T: Amount, R: Queued of T>(
  layers: Arrangement,
  tower: Tower,
  cover: Size,
  rows: [Priced<T>],
  edit left: [PileBalances],
  edit queue: [R],
  edit spare: List<Unpaid<T>>,
) {
  require left.size == tower.piles.size, queue.size == rows.size
  spec claims = row_claims(layers, rows)
  proved require tower.cover == cover,
    R.has_labels == tower.has_sublimits,
    has_balances(tower.piles, left),
    all_fit(claims, largest<T>())
  claim are_worn(tower.piles, old left, left, claims, left.size)

  simd.enable_gathers()
  simd512.enable()

  var current = next_pile(left, 0), count: Size = 0
  if current == left.size { return }

  floor = floor_of<T>(tower, current)

  // Each kind of label gets its own copy of the loop, for speed.
  if layers.labels_are_bits() {
    count = sift(layers, true, cover, rows, floor, edit queue)
  } else {
    count = sift(layers, false, cover, rows, floor, edit queue)
  }

  spec all = masked(claims, cover, R.has_labels)
  while count > 0 and current < left.size {
    invariant count <= queue.size,
      current <= left.size,
      are_worn(tower.piles, old left, left, all, current)

    pile = tower.piles[current]
    following = next_pile(left, current + 1)
    next = floor_of<T>(tower, following)
    spec waiting = row_claims(layers, queue[..count])
    spec low = floor_of<T>(tower, current).dollars()
    count = claim_pile(layers, pile, edit left[current], edit queue[..count], next, edit spare)

    proof {
      wear.thinning_is_harmless(pile.layers, (old left)[current], left[current], waiting, all, low)
      wear.thinning_again(row_claims(layers, queue[..count]), waiting, all, low, next.dollars())
      skipping_piles(tower.piles, old left, left, all, current + 1, following)
    }

    current = following
  }

  proof if current < left.size {
    running_out(
      tower,
      old left,
      left,
      row_claims(layers, queue[..count]),
      all,
      current,
      floor_of<T>(tower, current).dollars(),
    )
  }

  prove every i, pile in tower.piles { is_worn(pile.layers, (old left)[i], left[i], claims) } by {
    wear.masking_is_harmless(pile.layers, (old left)[i], left[i], claims, cover, R.has_labels)
  }
}

inline fn has_any_left(left: Balances) -> Bool {
  claim result == not wear.is_used_up([left])

  any_lane(k => left.cap[k] > 0) or (left.deductible is some(own) and any_lane(k => own[k] > 0))
}

// Returns the first pile from this one on that isn't used up in every lane.
inline fn next_pile(left: [PileBalances], from: Size) -> Size {
  require from <= left.size
  claim from <= result <= left.size, every i in from..result { wear.is_used_up(left[i]) }

  for i in from..left.size {
    for own in left[i] {
      if has_any_left(own) { return i }
    }
  }

  left.size
}

inline fn floor_of<T: Amount>(tower: Tower, pile: Size) -> T {
  T.at_most(if pile < tower.piles.size { tower.piles[pile].deductible() } else { Int.max_value() })
}

// Claims these losses from one of a tower's piles. Moves the rows with a loss above `next` to the
// front, and returns how many there are.
inline fn claim_pile<T: Amount, R: Queued of T>(
  layers: Arrangement,
  pile: Pile,
  edit left: [Balances],
  edit queue: [R],
  next: T,
  edit spare: List<Unpaid<T>>,
) -> Size {
  require left.size == pile.layers.size
  spec all = row_claims(layers, old queue)
  spec cover = pile.layers[0].cover
  proved require all_fit(all, largest<T>()), are_covered(layers, queue, cover)
  claim is_worn(pile.layers, old left, left, all)
  claim result <= queue.size, are_covered(layers, queue[..result], cover)
  claim is_thinned(row_claims(layers, queue[..result]), all, next)

  proof thinning_rows(layers, queue, next)
  if pile.layers is [layer] {
    count = if R.has_labels {
      claim_in_order(layers, layer, edit left[0], edit queue, next)
    } else {
      claim_alone(layers, layer, edit left[0], edit queue, next)
    }

    prove pile.layers == [layer], old left == [(old left)[0]], left == [left[0]]
    return count
  }

  grow_unpaid(edit spare, queue.size)
  edit unpaid = spare[..queue.size]
  var count: Size = 0
  for i in 0..queue.size {
    invariant count <= i, queue[i..] == (old queue)[i..]
    invariant queue[..count] == (old queue)[..i].filter(own => has_loss_above(own.amounts(), next))
    invariant every j in 0..i {
      unpaid[j].losses == (old queue)[j].amounts()
        and unpaid[j].reached == [T.at_most(0); width]
        and (not R.has_labels or unpaid[j].labels == (old queue)[j].label_row())
    }

    row = copy queue[i]
    losses = row.amounts()
    if R.has_labels { unpaid[i].labels = row.label_row() }
    unpaid[i].losses = losses
    unpaid[i].reached = [T.at_most(0); width]
    queue[count] = row
    count += Int(any_lane(k => losses[k] > next))
  }

  prove every k in 0..width { unpaid_claims(layers, R.has_labels, unpaid)[k] == all[k] }
  prove unpaid_claims(layers, R.has_labels, unpaid) == all
  claim_in_turn(layers, R.has_labels, pile, edit left, edit unpaid)
  count
}

// Settles a mixed pile. Its layers cover different causes, so it can't share a queue.
simd fn settle_mixed<T: Amount>(
  layers: Arrangement,
  pile: Pile,
  rows: [Priced<T>],
  edit left: [Balances],
  edit spare: List<Unpaid<T>>,
) {
  require left.size == pile.layers.size
  spec claims = row_claims(layers, rows)
  proved require all_fit(claims, largest<T>())
  claim is_worn(pile.layers, old left, left, claims)

  simd.enable_gathers()
  simd512.enable()

  grow_unpaid(edit spare, rows.size)
  edit unpaid = spare[..rows.size]
  floor = T.at_most(pile.deductible())
  var count: Size = 0
  for i, row in rows {
    invariant unpaid[..count]
      == rows[..i].filter(own => has_loss_above(own.losses, floor)).map(own => fresh(own))

    unpaid[count] = fresh(row)
    count += Int(any_lane(k => row.losses[k] > floor))
  }

  spec kept = row_claims(layers, rows.filter(row => has_loss_above(row.losses, floor)))
  proof thinning_rows(layers, rows, floor)
  prove every k in 0..width { unpaid_claims(layers, true, unpaid[..count])[k] == kept[k] }
  claim_in_turn(layers, true, pile, edit left, edit unpaid[..count])
  proof wear.thinning_is_harmless(pile.layers, old left, left, kept, claims, floor.dollars())
}
