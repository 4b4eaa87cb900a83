// Wears down the coverage of every program, in each lane's year.
//
// Rows of losses are settled a few hundred at a time. Each tower takes the rows in which it has a
// loss above its lowest deductible, and each of its layers passes on only the rows that reach the
// next. Most losses are small, so the rows soon run out.
import cpu/simd
import cpu/simd512
import ./draws { Priced }
import ./rows { Amount, Amounts, Row, any_lane, width }
import ./towers { Arrangement, Pile, Terms, Tower }

// Losses that a pile hasn't finished with. Each dollar below `reached` has been paid, or is under
// the deductibles to come.
data Unpaid<T: Amount> { labels: Row, losses: [T; width], reached: [T; width] }

// What's left of the cap of each of a pile's layers.
pub type Caps = List<Amounts>

// Rows that wait to be settled, in order, with room to work on them. In each lane their losses have
// to add up to an amount that fits in a T.
pub type Backlog<T: Amount> {
  rows: List<Priced<T>> = [],
  queue: List<[T; width]> = [],
  unpaid: List<Unpaid<T>> = [],
}

// Most runs need few of the lists, so each is only grown when it's used.
pub fn Backlog.new<T: Amount>() -> Backlog<T> { Backlog {} }

// Returns room for this many rows, for the caller to fill.
pub fn Backlog.room(edit self, size: Size) -> edit [Priced<T>] {
  @rows.grow_to(size, Priced { labels: [0; width], losses: [T.at_most(0); width] })
  @rows[..size]
}

// Returns the losses whose `bits` include a cover's, and 0 in the other lanes.
inline fn only<T: Amount>(cover: Size, bits: Row, losses: [T; width]) -> [T; width] {
  bit = u32(1) << (cover % 32)
  var kept = [T.at_most(0); width]
  for k in 0..width {
    kept[k] = if bits[k] & bit != 0 { losses[k] } else { T.at_most(0) }
  }

  kept
}

// Does the same for either kind of label.
inline fn covered<T: Amount>(
  layers: Arrangement,
  cover: Size,
  labels: Row,
  losses: [T; width],
) -> [T; width] {
  var bits = copy labels
  if not layers.labels_are_bits() {
    by_cause = layers.cover_bits[cover / 32][..]
    for k in 0..width { bits[k] = by_cause[labels[k]] }
  }

  only(cover, bits, losses)
}

// Fills the front of `queue` with the rows of `losses_of` that have a loss above `floor`, and
// returns how many there are.
inline fn sift<T: Amount>(
  edit queue: [[T; width]],
  floor: T,
  losses_of: fn(Size) -> [T; width],
) -> Size {
  var count: Size = 0
  for row in 0..queue.size {
    losses = losses_of(row)
    queue[count] = losses
    count += Int(any_lane(k => losses[k] > floor))
  }

  count
}

// Claims these losses from a layer that overlaps no other, so their order makes no difference to
// what it pays. Moves the rows with a loss above `next` to the front, and returns how many there
// are.
inline fn claim_alone<T: Amount>(
  layer: Terms,
  edit left: Amounts,
  edit queue: [[T; width]],
  next: T,
) -> Size {
  bottom = T.at_most(layer.deductible)
  top = T.at_most(layer.deductible + layer.event_limit)

  // The deductibles are all taken off first. That may wrap, but the claims end up no larger than
  // the losses' total, which fits.
  var claims = [T.wrapped(-bottom.dollars() * queue.size); width], count: Size = 0
  for row in 0..queue.size {
    losses = copy queue[row]
    for k in 0..width { claims[k] = claims[k].plus(min(max(losses[k], bottom), top)) }
    queue[count] = losses
    count += Int(any_lane(k => losses[k] > next))
  }

  for k in 0..width { left[k] = max(left[k] - claims[k].dollars(), 0) }
  count
}

// Claims these losses from one layer of a pile. Moves the rows that have more to pay above `next`
// to the front, and returns how many there are. Labels only matter if the pile `is_mixed`.
inline fn claim_next<T: Amount>(
  layers: Arrangement,
  is_mixed: Bool,
  layer: Terms,
  edit left: Amounts,
  edit unpaid: [Unpaid<T>],
  next: T,
) -> Size {
  // A cap that's too large for a T can't be used up by losses whose total fits in one.
  deductible = T.at_most(layer.deductible)
  limit = T.at_most(layer.event_limit)
  var before = [limit; width]
  for k in 0..width { before[k] = T.at_most(left[k]) }

  var room = copy before, count: Size = 0
  for i in 0..unpaid.size {
    losses = copy unpaid[i].losses
    claimed = if is_mixed { covered(layers, layer.cover, unpaid[i].labels, losses) } else { losses }
    var reached = copy unpaid[i].reached
    for k in 0..width {
      start = max(reached[k], deductible)
      payment = min(max(claimed[k], start).minus(start), min(limit, room[k]))
      room[k] = room[k].minus(payment)
      reached[k] = max(start.plus(payment), next)
    }

    if is_mixed { unpaid[count].labels = unpaid[i].labels }
    unpaid[count].losses = losses
    unpaid[count].reached = reached
    count += Int(any_lane(k => losses[k] > reached[k]))
  }

  for k in 0..width { left[k] -= before[k].minus(room[k]).dollars() }
  count
}

// Claims these losses from each of a pile's layers in turn.
inline fn claim_in_turn<T: Amount>(
  layers: Arrangement,
  is_mixed: Bool,
  pile: Pile,
  edit left: [Amounts],
  edit unpaid: [Unpaid<T>],
) {
  var waiting = unpaid.size
  for i, layer in pile.layers {
    if waiting == 0 { return }
    if not any_lane(k => left[i][k] > 0) { continue }

    next = T.at_most(pile.layers.get(i + 1)?.deductible else Int.max_value())
    waiting = claim_next(layers, is_mixed, layer, edit left[i], edit unpaid[..waiting], next)
  }
}

// Returns the first pile from this one on that isn't used up in every lane.
inline fn next_pile(left: [Caps], from: Size) -> Size {
  for i in from..left.size {
    for cap in left[i] {
      if any_lane(k => cap[k] > 0) { return i }
    }
  }

  left.size
}

inline fn floor_of<T: Amount>(tower: Tower, pile: Size) -> T {
  T.at_most(if pile < tower.piles.size { tower.piles[pile].deductible() } else { Int.max_value() })
}

fn make_room<T: Amount>(edit unpaid: List<Unpaid<T>>, size: Size) {
  zeros = [T.at_most(0); width]
  unpaid.grow_to(size, Unpaid { labels: [0; width], losses: zeros, reached: zeros })
}

// Does for a pile of any size what `claim_alone` does for one layer.
inline fn claim_pile<T: Amount>(
  layers: Arrangement,
  pile: Pile,
  edit left: [Amounts],
  edit queue: [[T; width]],
  next: T,
  edit room: List<Unpaid<T>>,
) -> Size {
  if pile.layers is [layer] { return claim_alone(layer, edit left[0], edit queue, next) }

  make_room(edit room, queue.size)
  edit unpaid = room[..queue.size]
  var count: Size = 0
  for row in 0..queue.size {
    losses = copy queue[row]
    unpaid[row].losses = losses
    unpaid[row].reached = [T.at_most(0); width]
    queue[count] = losses
    count += Int(any_lane(k => losses[k] > next))
  }

  claim_in_turn(layers, false, pile, edit left, edit unpaid)
  count
}

simd fn settle_tower<T: Amount>(
  layers: Arrangement,
  tower: Tower,
  cover: Size,
  rows: [Priced<T>],
  edit left: [Caps],
  edit queue: [[T; width]],
  edit room: List<Unpaid<T>>,
) {
  require left.size == tower.piles.size, queue.size == rows.size

  simd.enable_gathers()
  simd512.enable()

  var current = next_pile(left, 0), count: Size = 0
  if current == left.size { return }

  floor = floor_of<T>(tower, current)
  if layers.labels_are_bits() {
    count = sift(edit queue, floor, row => only(cover, rows[row].labels, rows[row].losses))
  } else {
    count =
      sift(edit queue, floor, row => covered(layers, cover, rows[row].labels, rows[row].losses))
  }

  while count > 0 and current < left.size {
    following = next_pile(left, current + 1)
    next = floor_of<T>(tower, following)
    count = claim_pile(
      layers,
      tower.piles[current],
      edit left[current],
      edit queue[..count],
      next,
      edit room,
    )
    current = following
  }
}

simd fn settle_mixed<T: Amount>(
  layers: Arrangement,
  pile: Pile,
  rows: [Priced<T>],
  edit left: [Amounts],
  edit room: List<Unpaid<T>>,
) {
  simd.enable_gathers()
  simd512.enable()

  make_room(edit room, rows.size)
  edit unpaid = room[..rows.size]
  floor = T.at_most(pile.deductible())
  var count: Size = 0
  for row in rows {
    unpaid[count] = Unpaid {
      labels: row.labels,
      losses: row.losses,
      reached: [T.at_most(0); width],
    }

    count += Int(any_lane(k => row.losses[k] > floor))
  }

  claim_in_turn(layers, true, pile, edit left, edit unpaid[..count])
}

// Settles the first `size` rows in one tower.
fn Backlog.settle_in(edit self, layers: Arrangement, tower: Tower, size: Size, edit left: [Caps]) {
  if tower.cover is some(cover) {
    @queue.grow_to(size, [T.at_most(0); width])
    settle_tower(layers, tower, cover, @rows[..size], edit left, edit @queue[..size], edit @unpaid)
    return
  }

  for i, pile in tower.piles {
    settle_mixed(layers, pile, @rows[..size], edit left[i], edit @unpaid)
  }
}

// Moves the rows that have a loss above `floor` to the front, and returns how many there are.
simd fn keep_above<T: Amount>(edit rows: [Priced<T>], floor: T) -> Size {
  simd512.enable()

  var count: Size = 0
  for row in 0..rows.size {
    priced = copy rows[row]
    rows[count] = priced
    count += Int(any_lane(k => priced.losses[k] > floor))
  }

  count
}

// Thinning the rows costs about as much as one tower's look at them, so it needs a few to gain from
// it.
const towers_worth_thinning_for = 3

// Settles the first `size` rows. `left` has the caps of each pile of each tower.
pub fn Backlog.settle(edit self, layers: Arrangement, size: Size, edit left: [List<Caps>]) {
  var count = size, floor = layers.towers.first()?.deductible() else return
  for i, tower in layers.towers {
    if tower.deductible() > 2 * floor and layers.towers.size - i >= towers_worth_thinning_for {
      floor = tower.deductible()
      count = keep_above(edit @rows[..count], T.at_most(floor))
    }

    if count == 0 { return }
    @settle_in(layers, tower, count, edit left[i])
  }
}
