// Wears down the coverage of every program, in each lane's year.
//
// Rows of losses are settled a few hundred at a time. Each tower takes the rows in which it has a
// loss above its lowest deductible, and each of its layers passes on only the rows that reach the
// next. Most losses are small, so the rows soon run out.
import cpu/simd
import cpu/simd512
import ./draws { Priced }
import ./rows { Amount, Amounts, Row, any_lane, width }
import ./towers { Arrangement, Pile, Terms, Tower }

// Losses that a pile hasn't finished with. Each dollar below `reached` has been paid, or is under
// the deductibles to come.
data Unpaid<T: Amount> { losses: [T; width], reached: [T; width] }

// Room to settle a pile in. `places` says which row of the backlog each unpaid one is.
data PileRoom<T: Amount> { unpaid: List<Unpaid<T>> = [], places: List<Size> = [] }

fn PileRoom.grow_to(edit self, size: Size) {
  zeros = [T.at_most(0); width]
  @unpaid.grow_to(size, Unpaid { losses: zeros, reached: zeros })
  @places.grow_to(size, 0)
}

// Rows that wait to be settled, in order, with room to work on them. In each lane their losses have
// to add up to an amount that fits in a T.
pub type Backlog<T: Amount> {
  rows: List<Priced<T>> = [],
  queue: List<[T; width]> = [],
  pile: PileRoom<T> = PileRoom {},
}

// Most runs need few of the lists, so each is only grown when it's used.
pub fn Backlog.new<T: Amount>() -> Backlog<T> { Backlog {} }

// Returns room for this many rows, for the caller to fill.
pub fn Backlog.room(edit self, size: Size) -> edit [Priced<T>] {
  @rows.grow_to(size, Priced { labels: [0; width], losses: [T.at_most(0); width] })
  @rows[..size]
}

// Returns the losses whose `bits` include a cover's, and 0 in the other lanes.
inline fn only<T: Amount>(cover: Size, bits: Row, losses: [T; width]) -> [T; width] {
  bit = u32(1) << (cover % 32)
  var kept = [T.at_most(0); width]
  for k in 0..width {
    kept[k] = if bits[k] & bit != 0 { losses[k] } else { T.at_most(0) }
  }

  kept
}

// Does the same for a row with either kind of label.
inline fn covered<T: Amount>(layers: Arrangement, cover: Size, row: Priced<T>) -> [T; width] {
  var bits = copy row.labels
  if not layers.labels_are_bits() {
    by_cause = layers.cover_bits[cover / 32][..]
    for k in 0..width { bits[k] = by_cause[row.labels[k]] }
  }

  only(cover, bits, row.losses)
}

// Fills the front of `queue` with the rows of `losses_of` that have a loss above `floor`, and
// returns how many there are.
inline fn sift<T: Amount>(
  edit queue: [[T; width]],
  floor: T,
  losses_of: fn(Size) -> [T; width],
) -> Size {
  var count: Size = 0
  for row in 0..queue.size {
    losses = losses_of(row)
    queue[count] = losses
    count += Int(any_lane(k => losses[k] > floor))
  }

  count
}

// Claims these losses from a layer that overlaps no other, so their order makes no difference to
// what it pays. Moves the rows with a loss above `next` to the front, and returns how many there
// are.
inline fn claim_alone<T: Amount>(
  layer: Terms,
  edit left: Amounts,
  edit queue: [[T; width]],
  next: T,
) -> Size {
  bottom = T.at_most(layer.deductible)
  top = T.at_most(layer.deductible + layer.event_limit)

  // The deductibles are all taken off first. That may wrap, but the claims end up no larger than
  // the losses' total, which fits.
  var claims = [T.wrapped(-bottom.dollars() * queue.size); width], count: Size = 0
  for row in 0..queue.size {
    losses = copy queue[row]
    for k in 0..width { claims[k] = claims[k].plus(min(max(losses[k], bottom), top)) }
    queue[count] = losses
    count += Int(any_lane(k => losses[k] > next))
  }

  for k in 0..width { left[k] = max(left[k] - claims[k].dollars(), 0) }
  count
}

// Claims these losses from each of a pile's layers in turn.
inline fn claim_in_turn<T: Amount>(
  pile: Pile,
  edit left: [Amounts],
  edit unpaid: [Unpaid<T>],
  edit places: [Size],
  covered_part: fn(Size, Size, [T; width]) -> [T; width],
) {
  var waiting = unpaid.size
  for position, layer in pile.layers {
    if waiting == 0 { return }
    if not any_lane(k => left[layer.number][k] > 0) { continue }

    // A cap that's too large for a T can't be used up by losses whose total fits in one.
    deductible = T.at_most(layer.deductible)
    limit = T.at_most(layer.event_limit)
    next = T.at_most(pile.layers.get(position + 1)?.deductible else Int.max_value())
    var before = [limit; width]
    for k in 0..width { before[k] = T.at_most(left[layer.number][k]) }

    var room = copy before, count: Size = 0
    for i in 0..waiting {
      losses = copy unpaid[i].losses
      claimed = covered_part(layer.cover, places[i], losses)
      var reached = copy unpaid[i].reached
      for k in 0..width {
        start = max(reached[k], deductible)
        payment = min(max(claimed[k], start).minus(start), min(limit, room[k]))
        room[k] = room[k].minus(payment)
        reached[k] = max(start.plus(payment), next)
      }

      unpaid[count] = Unpaid { losses, reached }
      places[count] = places[i]
      count += Int(any_lane(k => losses[k] > reached[k]))
    }

    for k in 0..width { left[layer.number][k] -= before[k].minus(room[k]).dollars() }
    waiting = count
  }
}

// Returns the first pile from this one on that isn't used up in every lane.
inline fn next_pile(tower: Tower, left: [Amounts], from: Size) -> Size {
  for i in from..tower.piles.size {
    for layer in tower.piles[i].layers {
      if any_lane(k => left[layer.number][k] > 0) { return i }
    }
  }

  tower.piles.size
}

inline fn floor_of<T: Amount>(tower: Tower, pile: Size) -> T {
  T.at_most(if pile < tower.piles.size { tower.piles[pile].deductible() } else { Int.max_value() })
}

simd fn Backlog.settle_tower(
  edit self,
  layers: Arrangement,
  tower: Tower,
  size: Size,
  edit left: [Amounts],
) {
  simd.enable_gathers()
  simd512.enable()

  var current = next_pile(tower, left, 0), count: Size = 0
  if current == tower.piles.size { return }

  floor = floor_of<T>(tower, current)
  rows = @rows[..size]
  edit queue = @queue[..size]
  if layers.labels_are_bits() {
    cover = tower.cover
    count = sift(edit queue, floor, row => only(cover, rows[row].labels, rows[row].losses))
  } else {
    count = sift(edit queue, floor, row => covered(layers, tower.cover, rows[row]))
  }

  while count > 0 and current < tower.piles.size {
    pile = tower.piles[current]
    current = next_pile(tower, left, current + 1)
    next = floor_of<T>(tower, current)
    if pile.layers is [layer] {
      count = claim_alone(layer, edit left[layer.number], edit queue[..count], next)
      continue
    }

    @pile.grow_to(count)
    edit unpaid = @pile.unpaid[..count]
    var kept: Size = 0
    for row in 0..count {
      losses = copy queue[row]
      unpaid[row] = Unpaid { losses, reached: [T.at_most(0); width] }
      queue[kept] = losses
      kept += Int(any_lane(k => losses[k] > next))
    }

    claim_in_turn(pile, edit left, edit unpaid, edit @pile.places, (_, _, losses) => losses)
    count = kept
  }
}

simd fn Backlog.settle_mixed(
  edit self,
  layers: Arrangement,
  pile: Pile,
  size: Size,
  edit left: [Amounts],
) {
  simd.enable_gathers()
  simd512.enable()

  @pile.grow_to(size)
  floor = T.at_most(pile.deductible())
  rows = @rows[..size]
  edit places = @pile.places[..size]
  var count: Size = 0
  for row in 0..size {
    places[count] = row
    count += Int(any_lane(k => rows[row].losses[k] > floor))
  }

  edit unpaid = @pile.unpaid[..count]
  for i in 0..count {
    unpaid[i] = Unpaid { losses: rows[places[i]].losses, reached: [floor; width] }
  }

  claim_in_turn(pile, edit left, edit unpaid, edit places, (cover, row, _) => {
    covered(layers, cover, rows[row])
  })
}

// Moves the rows that have a loss above `floor` to the front, and returns how many there are.
simd fn keep_above<T: Amount>(edit rows: [Priced<T>], floor: T) -> Size {
  simd512.enable()

  var count: Size = 0
  for row in 0..rows.size {
    priced = copy rows[row]
    rows[count] = priced
    count += Int(any_lane(k => priced.losses[k] > floor))
  }

  count
}

// Thinning the rows costs about as much as one tower's look at them, so it needs a few to gain from
// it.
const towers_worth_thinning_for = 3

// Settles the first `size` rows. `left` has what's left of each layer's cap.
pub fn Backlog.settle(edit self, layers: Arrangement, size: Size, edit left: [Amounts]) {
  if size == 0 { return }
  for pile in layers.mixed { @settle_mixed(layers, pile, size, edit left) }

  @queue.grow_to(size, [T.at_most(0); width])
  var count = size, floor = layers.towers.first()?.deductible() else return
  for i, tower in layers.towers {
    if tower.deductible() > 2 * floor and layers.towers.size - i >= towers_worth_thinning_for {
      floor = tower.deductible()
      count = keep_above(edit @rows[..count], T.at_most(floor))
    }

    if count == 0 { return }
    @settle_tower(layers, tower, count, edit left)
  }
}
