// Wears down the coverage of every program, in each lane's year.
//
// Rows of losses are settled a few hundred at a time. Each tower takes the rows in which it has a
// loss above its lowest deductible, and each of its layers passes on only the rows that reach the
// next. Most losses are small, so the rows soon run out.
import cpu/simd
import cpu/simd512
import ./draws { Priced }
import ./rows { Amount, Amounts, Row, any_lane, width }
import ./towers { Arrangement, Pile, Terms, Tower }

// Losses that a pile hasn't finished with. Each dollar below `reached` has been paid, or is under
// the deductibles to come.
data Unpaid<T: Amount> { losses: [T; width], reached: [T; width] }

// Room to settle a pile in. `places` says which row of the backlog each unpaid one is.
data PileRoom<T: Amount> { unpaid: List<Unpaid<T>> = [], places: List<Size> = [] }

fn PileRoom.grow_to(edit self, size: Size) {
  zeros = [T.at_most(0); width]
  @unpaid.grow_to(size, Unpaid { losses: zeros, reached: zeros })
  @places.grow_to(size, 0)
}

// Rows that wait to be settled, in order, with room to work on them. In each lane their losses have
// to add up to an amount that fits in a T.
pub type Backlog<T: Amount> {
  rows: List<Priced<T>> = [],
  queue: List<[T; width]> = [],
  pile: PileRoom<T> = PileRoom {},
}

// Most runs need few of the lists, so each is only grown when it's used.
pub fn Backlog.new<T: Amount>() -> Backlog<T> { Backlog {} }

// Returns room for this many rows, for the caller to fill.
pub fn Backlog.room(edit self, size: Size) -> edit [Priced<T>] {
  @rows.grow_to(size, Priced { labels: [0; width], losses: [T.at_most(0); width] })
  @rows[..size]
}

// Returns the losses whose labels pass a test, and 0 in the other lanes.
inline fn only<T: Amount>(row: Priced<T>, passes: fn(u32) -> Bool) -> [T; width] {
  var losses = [T.at_most(0); width]
  for k in 0..width {
    losses[k] = if passes(row.labels[k]) { row.losses[k] } else { T.at_most(0) }
  }

  losses
}

inline fn covered<T: Amount>(layers: Arrangement, cover: Size, row: Priced<T>) -> [T; width] {
  if layers.labels_are_bits() {
    bit = u32(1) << cover
    only(row, label => label & bit != 0)
  } else {
    causes = layers.covers[cover][..]
    only(row, label => causes[label])
  }
}

// Fills the front of `queue` with the rows of `losses_of` that have a loss above `floor`, and
// returns how many there are.
inline fn sift<T: Amount>(
  edit queue: [[T; width]],
  floor: T,
  losses_of: fn(Size) -> [T; width],
) -> Size {
  var count: Size = 0
  for row in 0..queue.size {
    losses = losses_of(row)
    queue[count] = losses
    count += Int(any_lane(k => losses[k] > floor))
  }

  count
}

// Claims these losses from a layer that overlaps no other, so their order makes no difference to
// what it pays. Moves the rows with a loss above `next` to the front, and returns how many there
// are.
inline fn claim_alone<T: Amount>(
  layer: Terms,
  edit left: Amounts,
  edit queue: [[T; width]],
  next: T,
) -> Size {
  bottom = T.at_most(layer.deductible)
  top = T.at_most(layer.deductible + layer.event_limit)

  // The deductibles are all taken off first. That may wrap, but the claims end up no larger than
  // the losses' total, which fits.
  var claims = [T.wrapped(-bottom.dollars() * queue.size); width], count: Size = 0
  for row in 0..queue.size {
    losses = copy queue[row]
    for k in 0..width { claims[k] = claims[k].plus(min(max(losses[k], bottom), top)) }
    queue[count] = losses
    count += Int(any_lane(k => losses[k] > next))
  }

  for k in 0..width { left[k] = max(left[k] - claims[k].dollars(), 0) }
  count
}

// Claims these losses from each of a pile's layers in turn.
inline fn claim_in_turn<T: Amount>(
  pile: Pile,
  edit left: [Amounts],
  edit unpaid: [Unpaid<T>],
  edit places: [Size],
  covered_part: fn(Size, Size, [T; width]) -> [T; width],
) {
  var waiting = unpaid.size
  for layer in pile.layers {
    if waiting == 0 { return }
    if not any_lane(k => left[layer.number][k] > 0) { continue }

    // A cap that's too large for a T can't be used up by losses whose total fits in one.
    deductible = T.at_most(layer.deductible)
    limit = T.at_most(layer.event_limit)
    var before = [limit; width]
    for k in 0..width { before[k] = T.at_most(left[layer.number][k]) }

    var room = copy before, count: Size = 0
    for i in 0..waiting {
      losses = copy unpaid[i].losses
      claimed = covered_part(layer.cover, places[i], losses)
      var reached = copy unpaid[i].reached
      for k in 0..width {
        start = max(reached[k], deductible)
        payment = min(max(claimed[k], start).minus(start), min(limit, room[k]))
        room[k] = room[k].minus(payment)
        reached[k] = start.plus(payment)
      }

      unpaid[count] = Unpaid { losses, reached }
      places[count] = places[i]
      count += Int(any_lane(k => losses[k] > reached[k]))
    }

    for k in 0..width { left[layer.number][k] -= before[k].minus(room[k]).dollars() }
    waiting = count
  }
}

// Returns the first pile from this one on that isn't used up in every lane.
inline fn next_pile(tower: Tower, left: [Amounts], from: Size) -> Size {
  for i in from..tower.piles.size {
    for layer in tower.piles[i].layers {
      if any_lane(k => left[layer.number][k] > 0) { return i }
    }
  }

  tower.piles.size
}

inline fn floor_of<T: Amount>(tower: Tower, pile: Size) -> T {
  T.at_most(if pile < tower.piles.size { tower.piles[pile].deductible() } else { Int.max_value() })
}

simd fn Backlog.settle_tower(
  edit self,
  layers: Arrangement,
  tower: Tower,
  size: Size,
  edit left: [Amounts],
) {
  simd.enable_gathers()
  simd512.enable()

  var current = next_pile(tower, left, 0), count: Size = 0
  if current == tower.piles.size { return }

  floor = floor_of<T>(tower, current)
  rows = @rows[..size]
  edit queue = @queue[..size]
  if layers.labels_are_bits() {
    bit = u32(1) << tower.cover
    count = sift(edit queue, floor, row => only(rows[row], label => label & bit != 0))
  } else {
    count = sift(edit queue, floor, row => covered(layers, tower.cover, rows[row]))
  }

  while count > 0 and current < tower.piles.size {
    pile = tower.piles[current]
    current = next_pile(tower, left, current + 1)
    next = floor_of<T>(tower, current)
    if pile.layers is [layer] {
      count = claim_alone(layer, edit left[layer.number], edit queue[..count], next)
      continue
    }

    @pile.grow_to(count)
    var kept: Size = 0
    for row in 0..count {
      losses = copy queue[row]
      @pile.unpaid[row] = Unpaid { losses, reached: [T.at_most(0); width] }
      queue[kept] = losses
      kept += Int(any_lane(k => losses[k] > next))
    }

    claim_in_turn(
      pile,
      edit left,
      edit @pile.unpaid[..count],
      edit @pile.places,
      (_, _, losses) => losses,
    )
    count = kept
  }
}

simd fn Backlog.settle_mixed(
  edit self,
  layers: Arrangement,
  pile: Pile,
  size: Size,
  edit left: [Amounts],
) {
  simd.enable_gathers()
  simd512.enable()

  @pile.grow_to(size)
  floor = T.at_most(pile.deductible())
  var count: Size = 0
  for row in 0..size {
    losses = @rows[row].losses
    @pile.unpaid[count] = Unpaid { losses, reached: [floor; width] }
    @pile.places[count] = row
    count += Int(any_lane(k => losses[k] > floor))
  }

  rows = @rows[..]
  claim_in_turn(pile, edit left, edit @pile.unpaid[..count], edit @pile.places, (cover, row, _) => {
    covered(layers, cover, rows[row])
  })
}

// Settles the first `size` rows. `left` has what's left of each layer's cap.
pub fn Backlog.settle(edit self, layers: Arrangement, size: Size, edit left: [Amounts]) {
  if size == 0 { return }
  @queue.grow_to(size, [T.at_most(0); width])
  for tower in layers.towers { @settle_tower(layers, tower, size, edit left) }
  for pile in layers.mixed { @settle_mixed(layers, pile, size, edit left) }
}
