// Draws events in SIMD lanes, one year in each. It shares the plain run's tables but none of its
// arithmetic, so that each is a check on the other.
part proofs/draws

import cpu/simd
import cpu/simd512
import ./coverage { Cause }
import ./events { Source, State, advanced, after_events, output }
import ./frequencies { Causes, ticket_bits }
import ./generators { Generators }
import ./rows { Amount, Amounts, Bits, Row, any_lane, has_loss_above, narrow_limit, width }
import ./sizes { Curve, Height, Point, chance_bits, fraction_bits, knot_bits }

// An event in each lane, which hasn't been priced yet. The low bits of a pick are its cause.
//
// From its top bits down, a *spot* says how many times the event's chance halves, what its cause
// is, and which knot of that halving it lies after. That order keeps the commonest knots of all the
// causes together in the cache. A fraction says how far the event is toward the next knot.
data Draw { spots: Row, fractions: Row, picks: Row }

// An event in each lane, with its cause's label and its loss.
pub data Priced<T: Amount> { labels: Row, losses: [T; width] }

const steps = 1 << knot_bits

// A fraction is left where it's found in 32 bits of chance, below the leading one and the knot.
const fraction_shift = 31 - knot_bits - fraction_bits

// This makes a drop times a fraction come out in the top half of 64 bits.
const drop_shift = 32 - fraction_bits - fraction_shift

// The narrow table ends after this many halvings, and leaves one event in 4 million to be wide.
const narrow_halvings = 22

// A spot has room for this many bits of cause.
const max_cause_bits = 19

// This many columns of the alias table fit in a register.
const few_columns = 8

type CauseBits = Int where 0 <= it <= max_cause_bits

// `cause_labels` has the label that each cause's losses carry.
pub type Tables {
  pub readonly source: read Source,
  pub readonly cause_labels: List<u32>,
  cause_bits: CauseBits,
  edges: List<Int> where few_columns <= it.size <= 1 << max_cause_bits,
  labels: List<u32>,                                  // One for each edge.
  stretches: List<u64> where 0 < it.size <= 1 << 30,  // One for each spot, and then `too_wide`.
} where labels.size == edges.size, cause_labels.size == source.curves.size
  claim are_edges(@edges, @source.causes, @cause_bits)
  claim every i, label in @labels {
    cause = i % (1 << @cause_bits)
    cause >= @cause_labels.size or label == @cause_labels[cause]
  }

  claim are_stretches(@stretches, @source.curves, @cause_bits)

// Puts a column of the alias table in one number, its edge. That lies above the last ticket that
// the column keeps and no higher than the first that it gives away, and its low bits are the other
// cause. A ticket's low bits are its column, so the lower of the two ends in the ticket's cause.
fn edges(causes: Causes) -> List<Int> {
  claim result.size == max(causes.columns.size, few_columns)
  claim every i, edge in result { edge == edge_for(causes, i % causes.columns.size) }

  size = causes.columns.size
  List.filled_by(max(size, few_columns), i => {
    own = i % size
    column = causes.columns[own]
    column.height * size + own - (own - column.other).floor_mod(size)
  })
}

const too_wide: u64 = narrow_limit << 32

// A stretch of a curve is the size at a knot, packed above its drop to the next. The one that
// crosses the curve's largest isn't a straight line, so it's left to be wide.
fn stretch(curve: Curve, knot: Size) -> u64 {
  claim is_stretch(result, curve, knot)

  (high, low) = (curve.knots[knot], curve.knots[knot + 1])
  if min(high, low) < curve.largest < max(high, low) { return too_wide }
  above = min(high, curve.largest)
  drop = above - min(low, curve.largest)
  if above >= narrow_limit or not (0 <= drop < 1 << (32 - drop_shift)) { return too_wide }
  (u64(above) << 32) | (u64(drop) << drop_shift)
}

inline fn cause_at(cause_bits: CauseBits, spot: u32) -> Int {
  (Int(spot) >> knot_bits) & ((1 << cause_bits) - 1)
}

inline fn knot_at(cause_bits: CauseBits, spot: u32) -> Int {
  halvings = Int(spot) >> (cause_bits + knot_bits)
  (chance_bits - 1 - halvings) * steps + (Int(spot) & (steps - 1))
}

fn stretches_of(curves: [Curve], cause_bits: CauseBits) -> List<u64> {
  claim are_stretches(result, curves, cause_bits)

  var found = List.filled((narrow_halvings << cause_bits) * steps + 1, too_wide)
  for spot in 0..found.size - 1 {
    cause = cause_at(cause_bits, u32(spot))
    if cause < curves.size {
      found[spot] = stretch(curves[cause], knot_at(cause_bits, u32(spot)))
    }
  }

  found
}

// Returns none if there are too many kinds of loss for a spot to name.
pub fn Tables.of(source: Source, take cause_labels: List<u32>) -> Tables? {
  claim (result is none) == (source.causes.columns.size > 524_288)
  claim if result is some(tables) {
    identical(tables.source, source) and tables.cause_labels == cause_labels
  }

  cause_bits = CauseBits.of(source.causes.columns.size.trailing_zeros()) else return none
  column_edges = edges(source.causes)
  labels = List.filled_by(column_edges.size, i => {
    cause = i % (1 << cause_bits)
    if cause < cause_labels.size { cause_labels[cause] } else { 0 }
  })

  stretches = stretches_of(source.curves, cause_bits)
  Tables { source, cause_labels, cause_bits, edges: column_edges, labels, stretches }
}

// Returns numbers whose low bits are the causes for these random bits.
inline fn pick_causes(random_bits: Bits, edge_of: fn(Int) -> Int) -> Row {
  claim every k in 0..width {
    ticket = Int(random_bits[k] >> (64 - ticket_bits))
    result[k] == u32.wrap(min(ticket, edge_of(ticket)))
  }

  var tickets = [0; width], found = [0; width], picks = [u32(0); width]
  for k in 0..width { tickets[k] = Int(random_bits[k] >> (64 - ticket_bits)) }
  for k in 0..width { found[k] = edge_of(tickets[k]) }
  for k in 0..width { picks[k] = u32.wrap(min(tickets[k], found[k])) }
  picks
}

inline fn locate(cause_bits: CauseBits, picks: Row, random_bits: Bits) -> Draw {
  claim result.picks == picks
  claim every k in 0..width { result.is_at(cause_bits, k, Point.of(random_bits[k])) }

  lowest = u64(1) << (64 - chance_bits)
  var chances = [u64(0); width], zeros = [0; width]
  for k in 0..width { chances[k] = (random_bits[k] & ~(lowest - 1)) | lowest }
  for k in 0..width { zeros[k] = chances[k].leading_zeros() }
  for k in 0..width { chances[k] = chances[k] <<% zeros[k] }

  var halvings = [u32(0); width], leading = [u32(0); width]
  for k in 0..width { halvings[k] = u32(zeros[k]) }
  for k in 0..width { leading[k] = u32(chances[k] >> 32) }
  prove every k in 0..width { is_point(halvings[k], leading[k], Point.of(random_bits[k])) } by {
    normalizing(random_bits[k])
  }

  cause_field = ((u32(1) << cause_bits) - 1) << knot_bits
  var spots = [u32(0); width], fractions = [u32(0); width]
  for k in 0..width {
    spots[k] = (halvings[k] << (cause_bits + knot_bits))
      | ((picks[k] <<% knot_bits) & cause_field)
      | ((leading[k] >> (31 - knot_bits)) & (steps - 1))
    fractions[k] = leading[k] & (((1 << fraction_bits) - 1) << fraction_shift)
  }

  drawn = Draw { spots, fractions, picks }
  prove every k in 0..width { drawn.is_at(cause_bits, k, Point.of(random_bits[k])) } by {
    packing(cause_bits, halvings[k], picks[k], leading[k], spots[k])
  }

  drawn
}

// Draws the next event in each lane.
inline fn Tables.draw(
  self,
  edit generators: Generators,
  cause_bits: CauseBits,
  edge_of: fn(Int) -> Int,
) -> Draw {
  proved require cause_bits == @cause_bits, @is_edge_of(edge_of)
  claim @is_drawn(result, old generators, 0), generators.is_after(old generators, 1)

  cause_draws = generators.next()
  picks = pick_causes(cause_draws, edge_of)
  prove every k in 0..width {
    Int(picks[k]) % (1 << cause_bits) == @source.causes.cause(cause_draws[k])
  } by {
    picking(@edges, @source.causes, cause_bits, cause_draws[k])
  }

  locate(cause_bits, picks, generators.next())
}

inline fn Draw.labels(self, label_of: fn(u32) -> u32) -> Row {
  claim every k in 0..width { result[k] == label_of(@picks[k]) }

  var labels = [u32(0); width]
  for k in 0..width { labels[k] = label_of(@picks[k]) }
  labels
}

inline fn fetch(stretches: [u64], spots: Row) -> Bits {
  require 0 < stretches.size <= 1 << 30
  claim every k in 0..width {
    result[k] == stretches[min(Int(spots[k]), stretches.size - 1)]
  }

  // A gather's indexes are signed, so any other type would cost it more instructions.
  last = i32(stretches.size - 1)
  var found = [u64(0); width]
  for k in 0..width { found[k] = stretches[i32(min(spots[k], u32(last)))] }
  found
}

// A loss that doesn't fit comes out as `narrow_limit`.
inline fn narrow_losses(stretches: Bits, fractions: Row) -> Row {
  claim every k in 0..width { result[k] == narrow_loss(stretches[k], fractions[k]) }

  var drops = [u64(0); width], losses = [u32(0); width]
  for k in 0..width {
    drops[k] = u64(u32.wrap(stretches[k])) * u64(fractions[k]) + (1 << 31)
  }

  // A size never drops by more than itself, so this doesn't wrap.
  for k in 0..width { losses[k] = u32(stretches[k] >> 32) -% u32(drops[k] >> 32) }
  losses
}

inline fn wide_losses(cause_bits: CauseBits, curves: [Curve], drawn: Draw) -> Amounts {
  claim every k in 0..width {
    is_wide_loss(result[k], cause_bits, curves, drawn.spots[k], drawn.fractions[k])
  }

  var causes = [0; width], knots = [0; width]
  for k in 0..width {
    causes[k] = cause_at(cause_bits, drawn.spots[k])
    knots[k] = knot_at(cause_bits, drawn.spots[k])
  }

  var above: [Height; width] = [0; width], below: [Height; width] = [0; width]
  var largest: Amounts = [0; width], losses: Amounts = [0; width]
  for k in 0..width { above[k] = curves[causes[k]].knots[knots[k]] }
  for k in 0..width { below[k] = curves[causes[k]].knots[knots[k] + 1] }
  for k in 0..width { largest[k] = curves[causes[k]].largest }
  for k in 0..width {
    fraction = Int(drawn.fractions[k] >> fraction_shift) & ((1 << fraction_bits) - 1)
    drop = (above[k] - below[k]) * fraction
    losses[k] = min(above[k] - ((drop + (1 << (fraction_bits - 1))) >> fraction_bits), largest[k])
  }

  losses
}

// Each lane's total for a block of events, and how many of its rows were kept. Proofs see `all` the
// rows.
pub data Block<T: Amount> {
  totals: [T; width],
  kept: Size,
  all: ProofOnly<List<Priced<T>>> = proof_only([]),
}

// Whether a block has the events that a plain run would draw next in each lane, and their exact
// totals, and whether the rows that it kept are just those with a loss above `floor`.
pub spec fn Tables.is_block<T: Amount>(
  self,
  block: Block<T>,
  start: Generators,
  live: Row,
  floor: T,
  rows: [Priced<T>],
) -> Bool {
  block.all.size == rows.size
    and block.kept <= rows.size
    and rows[..block.kept] == block.all.filter(row => has_loss_above(row.losses, floor))
    and (every i, row in block.all { @is_priced(row, start, i, live) })
    and every k in 0..width { block.totals[k].dollars() == lane_total(block.all, k) }
}

// Whether this is row `i` of a block. A lane whose events have run out has losses of 0.
pub spec fn Tables.is_priced<T: Amount>(
  self,
  row: Priced<T>,
  start: Generators,
  i: Int,
  live: Row,
) -> Bool {
  opaque
  every k in 0..width {
    event = @source.event_at(after_events(start.state(k), i))
    row.labels[k] == @cause_labels[event.cause]
      and row.losses[k].dollars() == if i < live[k] { Int(event.loss) } else { 0 }
  }
}

pub spec fn lane_total<T: Amount>(rows: [Priced<T>], k: Int) -> Int {
  require 0 <= k < width

  rows.sum(row => row.losses[k].dollars())
}

// A narrow block so far. A total can't wrap until it or a loss has reached the limit, and `seen`
// has all their bits, to show whether one did.
data Progress {
  totals: Row = [0; width],
  seen: Row = [0; width],
  kept: Size = 0,
  all: ProofOnly<List<Priced<u32>>> = proof_only([]),
}

inline fn Progress.add(edit self, labels: Row, losses: Row, floor: u32, edit rows: [Priced<u32>]) {
  proved require @is_right(rows, floor)
  claim @is_right(rows, floor), @all == old @all + [Priced { labels, losses }]
  claim if @is_narrow() {
    (old self).is_narrow() and every k in 0..width { losses[k] < narrow_limit }
  }

  for k in 0..width { @totals[k] = @totals[k] +% losses[k] }
  for k in 0..width { @seen[k] |= @totals[k] | losses[k] }
  prove every k in 0..width {
    if @seen[k] < narrow_limit {
      (old @seen)[k] < narrow_limit and @totals[k] < narrow_limit and losses[k] < narrow_limit
    }
  }

  rows[@kept] = Priced { labels, losses }
  @kept += Int(any_lane(k => losses[k] > floor))
  @all = proof_only(@all + [Priced { labels, losses }])
}

// A lane whose events have run out has losses of 0, which change nothing.
inline fn while_live(losses: Row, row: Size, live: Row) -> Row {
  claim if row <= u32.max_value() {
    every k in 0..width {
      result[k] == if row < live[k] { losses[k] } else { 0 }
    }
  }

  var kept = [u32(0); width]
  for k in 0..width {
    kept[k] = if u32.wrap(row) < live[k] { losses[k] } else { 0 }
  }

  kept
}

inline fn Tables.narrow_block_with(
  self,
  edit saved: Generators,
  live: Row,
  floor: u32,
  edit rows: [Priced<u32>],
  edge_of: fn(Int) -> Int,
  label_of: fn(u32) -> u32,
) -> Block<u32>? {
  require 0 < rows.size <= u32.max_value()
  proved require @is_edge_of(edge_of), @is_label_of(label_of)
  claim @is_narrow_block(result, old saved, saved, live, floor, rows)

  cause_bits = @cause_bits
  stretches = @stretches[..]
  var fewest = u32.max_value()
  for count in live { fewest = min(fewest, count) }
  full_rows = min(Int(fewest), rows.size - 1)
  prove every k in 0..width { full_rows <= live[k] }

  // Each event is drawn while the one before waits for its knots.
  var generators = copy saved, progress = Progress {}
  var drawn = @draw(edit generators, cause_bits, edge_of)
  for row in 0..full_rows {
    invariant progress.all.size == row,
      progress.is_right(rows, floor),
      @are_priced(progress, saved, live)

    spec (before, so_far) = (generators, progress)
    found = fetch(stretches, drawn.spots)
    labels = drawn.labels(label_of)
    next = @draw(edit generators, cause_bits, edge_of)
    losses = narrow_losses(found, drawn.fractions)
    progress.add(labels, losses, floor, edit rows)
    proof pricing_narrowly(self, drawn, saved, row, live, Priced { labels, losses })
    proof drawing_again(self, next, saved, before, generators, row + 1)
    drawn = next
  }

  var row = full_rows
  loop {
    invariant progress.all.size == row,
      row < rows.size,
      progress.is_right(rows, floor),
      @are_priced(progress, saved, live)

    labels = drawn.labels(label_of)
    losses = while_live(narrow_losses(fetch(stretches, drawn.spots), drawn.fractions), row, live)
    progress.add(labels, losses, floor, edit rows)
    proof pricing_narrowly(self, drawn, saved, row, live, Priced { labels, losses })
    row += 1
    if row == rows.size { break }

    spec before = generators
    drawn = @draw(edit generators, cause_bits, edge_of)
    proof drawing_again(self, drawn, saved, before, generators, row)
  }

  if any_lane(k => progress.seen[k] >= narrow_limit) { return none }
  block = Block { totals: progress.totals, kept: progress.kept, all: progress.all }

  // Assigning the record whole would keep the generators in memory throughout the loop.
  for k in 0..width {
    (saved.a[k], saved.b[k]) = (generators.a[k], generators.b[k])
    (saved.c[k], saved.d[k]) = (generators.c[k], generators.d[k])
  }

  block
}

pub spec fn Tables.is_narrow_block(
  self,
  found: Block<u32>?,
  before: Generators,
  after: Generators,
  live: Row,
  floor: u32,
  rows: [Priced<u32>],
) -> Bool {
  block = found else return after == before
  @is_block(block, before, live, floor, rows) and after.is_after(before, rows.size)
}

// Draws as many events in each lane as there are `rows`, and keeps each row that has a loss above
// `floor`. A lane's events run out after `live` more. Returns none, and leaves the generators as
// they were, if the block has to be wide.
pub simd fn Tables.narrow_block(
  self,
  edit generators: Generators,
  live: Row,
  floor: u32,
  edit rows: [Priced<u32>],
) -> Block<u32>? {
  require 0 < rows.size <= u32.max_value()
  claim @is_narrow_block(result, old generators, generators, live, floor, rows)

  simd.enable_gathers()
  simd512.enable()

  all_edges = @edges[..]
  all_labels = @labels[..]
  if all_edges.size > few_columns {
    last = all_edges.size - 1
    return @narrow_block_with(
      edit generators,
      live,
      floor,
      edit rows,
      ticket => all_edges[ticket & last],
      pick => all_labels[pick & u32(last)],
    )
  }

  var few_edges = [0; few_columns], few_labels = [u32(0); width]
  for i in 0..few_columns { few_edges[i] = all_edges[i] }
  for i in 0..width { few_labels[i] = all_labels[i % few_columns] }
  @narrow_block_with(
    edit generators,
    live,
    floor,
    edit rows,
    ticket => few_edges[ticket & (few_columns - 1)],
    pick => few_labels[pick % width],
  )
}

// Does the same for losses of any size.
pub simd fn Tables.wide_block(
  self,
  edit saved: Generators,
  live: Row,
  floor: Int,
  edit rows: [Priced<Int>],
) -> Block<Int> {
  claim @is_block(result, old saved, live, floor, rows), saved.is_after(old saved, rows.size)

  simd.enable_gathers()
  simd512.enable()

  cause_bits = @cause_bits
  curves = @source.curves[..]
  all_edges = @edges[..]
  all_labels = @labels[..]
  last = all_edges.size - 1
  proof masking(@edges, @source.causes, @cause_bits)
  var generators = copy saved, totals = [0; width], kept: Size = 0
  spec var all: [Priced<Int>] = []
  for row in 0..rows.size {
    invariant all.size == row, kept <= row, generators.is_after(saved, row)

    spec before = generators
    drawn = @draw(edit generators, cause_bits, ticket => all_edges[ticket & last])
    proof drawing_again(self, drawn, saved, before, generators, row)
    amounts = wide_losses(cause_bits, curves, drawn)
    var losses = [0; width]
    for k in 0..width {
      losses[k] = if row < Int(live[k]) { amounts[k] } else { 0 }
    }

    for k in 0..width { totals[k] += losses[k] }
    priced = Priced { labels: drawn.labels(pick => all_labels[pick & u32(last)]), losses }
    proof pricing_widely(self, drawn, saved, row, live, amounts, priced)
    rows[kept] = priced
    kept += Int(any_lane(k => losses[k] > floor))
    spec all = all + [priced]
  }

  saved = generators
  Block { totals, kept, all: proof_only(all) }
}
