// Draws events in SIMD lanes, one year in each. It shares the plain run's tables but none of its
// arithmetic, so that each is a check on the other.
import cpu/simd
import cpu/simd512
import ./coverage { Cause }
import ./events { Source }
import ./frequencies { Causes, ticket_bits }
import ./generators { Generators }
import ./rows { Amount, Amounts, Bits, Row, any_lane, narrow_limit, width }
import ./sizes { Curve, chance_bits, fraction_bits, knot_bits }

// An event in each lane, which hasn't been priced yet. The low bits of a pick are its cause.
//
// From its top bits down, a *spot* says how many times the event's chance halves, what its cause
// is, and which knot of that halving it lies after. That order keeps the commonest knots of all the
// causes together in the cache. A fraction says how far the event is toward the next knot.
data Draw { spots: Row, fractions: Row, picks: Row }

// An event in each lane, with its cause's label and its loss.
pub data Priced<T: Amount> { labels: Row, losses: [T; width] }

const steps = 1 << knot_bits

// A fraction is left where it's found in 32 bits of chance, below the leading one and the knot.
const fraction_shift = 31 - knot_bits - fraction_bits

// This makes a drop times a fraction come out in the top half of 64 bits.
const drop_shift = 32 - fraction_bits - fraction_shift

// The narrow table ends after this many halvings, and leaves one event in 4 million to be wide.
const narrow_halvings = 22

// A spot has room for this many bits of cause.
const max_cause_bits = 19

// This many columns of the alias table fit in a register.
const few_columns = 8

pub type Tables {
  cause_bits: Int where 0 <= it <= max_cause_bits,
  edges: List<Int> where few_columns <= it.size <= 1 << max_cause_bits,
  labels: List<u32>,                                  // One for each edge.
  stretches: List<u64> where 0 < it.size <= 1 << 30,  // One for each spot, and then `too_wide`.
} where labels.size == edges.size

// Puts each column of the alias table in one number, its edge. That lies above the last ticket that
// the column keeps and no higher than the first that it gives away, and its low bits are the other
// cause. A ticket's low bits are its column, so the lower of the two ends in the ticket's cause.
fn edges(causes: Causes) -> List<Int> {
  size = causes.columns.size
  List.filled_by(max(size, few_columns), i => {
    own = i % size
    column = causes.columns[own]
    column.height * size + own - (own - column.other).floor_mod(size)
  })
}

const too_wide: u64 = narrow_limit << 32

// A stretch of a curve is the size at a knot, packed above its drop to the next.
fn stretch(curve: Curve, knot: Size) -> u64 {
  above = curve.knots[knot]
  drop = above - curve.knots[knot + 1]
  if above >= narrow_limit or not (0 <= drop < 1 << (32 - drop_shift)) { return too_wide }
  (u64(above) << 32) | (u64(drop) << drop_shift)
}

inline fn knot_at(halvings: Int, step: Int) -> Int { (chance_bits - 1 - halvings) * steps + step }

// Returns none if there are too many kinds of loss for a spot to name.
pub fn Tables.of(source: Source, label_of: fn(Cause) -> u32) -> Tables? {
  cause_bits = u64(source.causes.columns.size - 1).bit_width()
  if cause_bits > max_cause_bits { return none }

  var stretches = List.filled((narrow_halvings << cause_bits) * steps + 1, too_wide)
  for halvings in 0..narrow_halvings {
    for cause, curve in source.curves {
      first = ((halvings << cause_bits) + cause) * steps
      for step in 0..steps {
        stretches[first + step] = stretch(curve, knot_at(halvings, step))
      }
    }
  }

  column_edges = edges(source.causes)
  labels = List.filled_by(column_edges.size, i => {
    cause = i % source.causes.columns.size
    if cause < source.causes.count { label_of(cause) } else { 0 }
  })

  Tables { cause_bits, edges: column_edges, labels, stretches }
}

// Returns numbers whose low bits are the causes for these random bits.
inline fn pick_causes(random_bits: Bits, edge_of: fn(Int) -> Int) -> Row {
  var tickets = [0; width], found = [0; width], picks = [u32(0); width]
  for k in 0..width { tickets[k] = Int(random_bits[k] >> (64 - ticket_bits)) }
  for k in 0..width { found[k] = edge_of(tickets[k]) }
  for k in 0..width { picks[k] = u32.wrap(min(tickets[k], found[k])) }
  picks
}

inline fn locate(cause_bits: Int, picks: Row, random_bits: Bits) -> Draw {
  require 0 <= cause_bits <= max_cause_bits

  lowest = u64(1) << (64 - chance_bits)
  var chances = [u64(0); width], zeros = [0; width]
  for k in 0..width { chances[k] = (random_bits[k] & ~(lowest - 1)) | lowest }
  for k in 0..width { zeros[k] = chances[k].leading_zeros() }
  for k in 0..width { chances[k] = chances[k] <<% zeros[k] }

  var halvings = [u32(0); width], leading = [u32(0); width]
  for k in 0..width { halvings[k] = u32(zeros[k]) }
  for k in 0..width { leading[k] = u32(chances[k] >> 32) }

  cause_field = ((u32(1) << cause_bits) - 1) << knot_bits
  var spots = [u32(0); width], fractions = [u32(0); width]
  for k in 0..width {
    spots[k] = (halvings[k] << (cause_bits + knot_bits))
      | ((picks[k] <<% knot_bits) & cause_field)
      | ((leading[k] >> (31 - knot_bits)) & (steps - 1))
    fractions[k] = leading[k] & (((1 << fraction_bits) - 1) << fraction_shift)
  }

  Draw { spots, fractions, picks }
}

// Draws the next event in each lane.
inline fn draw(edit generators: Generators, cause_bits: Int, edge_of: fn(Int) -> Int) -> Draw {
  require 0 <= cause_bits <= max_cause_bits

  picks = pick_causes(generators.next(), edge_of)
  locate(cause_bits, picks, generators.next())
}

inline fn Draw.labels(self, label_of: fn(u32) -> u32) -> Row {
  var labels = [u32(0); width]
  for k in 0..width { labels[k] = label_of(@picks[k]) }
  labels
}

inline fn fetch(stretches: [u64], spots: Row) -> Bits {
  require 0 < stretches.size <= 1 << 30

  // A gather's indexes are signed, so any other type would cost it more instructions.
  last = i32(stretches.size - 1)
  var found = [u64(0); width]
  for k in 0..width { found[k] = stretches[i32(min(spots[k], u32(last)))] }
  found
}

// A loss that doesn't fit comes out as `narrow_limit`.
inline fn narrow_losses(stretches: Bits, fractions: Row) -> Row {
  var drops = [u64(0); width], losses = [u32(0); width]
  for k in 0..width {
    drops[k] = u64(u32.wrap(stretches[k])) * u64(fractions[k]) + (1 << 31)
  }

  // A size never drops by more than itself, so this doesn't wrap.
  for k in 0..width { losses[k] = u32(stretches[k] >> 32) -% u32(drops[k] >> 32) }
  losses
}

inline fn wide_losses(cause_bits: Int, curves: [Curve], drawn: Draw) -> Amounts {
  require 0 <= cause_bits <= max_cause_bits

  var causes = [0; width], knots = [0; width]
  for k in 0..width {
    spot = Int(drawn.spots[k])
    causes[k] = (spot >> knot_bits) & ((1 << cause_bits) - 1)
    knots[k] = knot_at(spot >> (cause_bits + knot_bits), spot & (steps - 1))
  }

  var above: Amounts = [0; width], below: Amounts = [0; width], losses: Amounts = [0; width]
  for k in 0..width { above[k] = curves[causes[k]].knots[knots[k]] }
  for k in 0..width { below[k] = curves[causes[k]].knots[knots[k] + 1] }
  for k in 0..width {
    fraction = Int(drawn.fractions[k] >> fraction_shift) & ((1 << fraction_bits) - 1)
    drop = (above[k] - below[k]) * fraction
    losses[k] = above[k] - ((drop + (1 << (fraction_bits - 1))) >> fraction_bits)
  }

  losses
}

// Each lane's total for a block of events, and how many of its rows were kept.
pub data Block<T: Amount> { totals: [T; width], kept: Size }

// A narrow block so far. A total can't wrap until it or a loss has reached the limit, and `seen`
// has all their bits, to show whether one did.
data Progress { totals: Row = [0; width], seen: Row = [0; width], kept: Size = 0 }

inline fn Progress.add(edit self, labels: Row, losses: Row, floor: u32, edit rows: [Priced<u32>]) {
  for k in 0..width { @totals[k] = @totals[k] +% losses[k] }
  for k in 0..width { @seen[k] |= @totals[k] | losses[k] }
  rows[@kept] = Priced { labels, losses }
  @kept += Int(any_lane(k => losses[k] > floor))
}

// A lane whose events have run out has losses of 0, which change nothing.
inline fn while_live(losses: Row, row: Size, live: Row) -> Row {
  var kept = [u32(0); width]
  for k in 0..width {
    kept[k] = if u32.wrap(row) < live[k] { losses[k] } else { 0 }
  }

  kept
}

inline fn Tables.narrow_block_with(
  self,
  edit saved: Generators,
  live: Row,
  floor: u32,
  edit rows: [Priced<u32>],
  edge_of: fn(Int) -> Int,
  label_of: fn(u32) -> u32,
) -> Block<u32>? {
  require rows.size > 0

  cause_bits = @cause_bits
  stretches = @stretches[..]
  var fewest = u32.max_value()
  for count in live { fewest = min(fewest, count) }
  full_rows = min(Int(fewest), rows.size - 1)

  // Each event is drawn while the one before waits for its knots.
  var generators = copy saved, progress = Progress {}
  var drawn = draw(edit generators, cause_bits, edge_of)
  for _ in 0..full_rows {
    found = fetch(stretches, drawn.spots)
    labels = drawn.labels(label_of)
    next = draw(edit generators, cause_bits, edge_of)
    progress.add(labels, narrow_losses(found, drawn.fractions), floor, edit rows)
    drawn = next
  }

  var row = full_rows
  loop {
    losses = narrow_losses(fetch(stretches, drawn.spots), drawn.fractions)
    progress.add(drawn.labels(label_of), while_live(losses, row, live), floor, edit rows)
    row += 1
    if row == rows.size { break }
    drawn = draw(edit generators, cause_bits, edge_of)
  }

  if any_lane(k => progress.seen[k] >= narrow_limit) { return none }

  // Assigning the record whole would keep the generators in memory throughout the loop.
  for k in 0..width {
    (saved.a[k], saved.b[k]) = (generators.a[k], generators.b[k])
    (saved.c[k], saved.d[k]) = (generators.c[k], generators.d[k])
  }

  Block { totals: progress.totals, kept: progress.kept }
}

// Draws as many events in each lane as there are `rows`, and keeps each row that has a loss above
// `floor`. A lane's events run out after `live` more. Returns none, and leaves the generators as
// they were, if the block has to be wide.
pub simd fn Tables.narrow_block(
  self,
  edit generators: Generators,
  live: Row,
  floor: u32,
  edit rows: [Priced<u32>],
) -> Block<u32>? {
  require rows.size > 0

  simd.enable_gathers()
  simd512.enable()

  all_edges = @edges[..]
  all_labels = @labels[..]
  if all_edges.size > few_columns {
    last = all_edges.size - 1
    return @narrow_block_with(
      edit generators,
      live,
      floor,
      edit rows,
      ticket => all_edges[ticket & last],
      pick => all_labels[pick & u32(last)],
    )
  }

  var few_edges = [0; few_columns], few_labels = [u32(0); width]
  for i in 0..few_columns { few_edges[i] = all_edges[i] }
  for i in 0..width { few_labels[i] = all_labels[i % few_columns] }
  @narrow_block_with(
    edit generators,
    live,
    floor,
    edit rows,
    ticket => few_edges[ticket & (few_columns - 1)],
    pick => few_labels[pick % width],
  )
}

// Does the same for losses of any size.
pub simd fn Tables.wide_block(
  self,
  curves: [Curve],
  edit saved: Generators,
  live: Row,
  floor: Int,
  edit rows: [Priced<Int>],
) -> Block<Int> {
  simd.enable_gathers()
  simd512.enable()

  cause_bits = @cause_bits
  all_edges = @edges[..]
  all_labels = @labels[..]
  last = all_edges.size - 1
  var generators = copy saved, totals = [0; width], kept: Size = 0
  for row in 0..rows.size {
    drawn = draw(edit generators, cause_bits, ticket => all_edges[ticket & last])
    amounts = wide_losses(cause_bits, curves, drawn)
    var losses = [0; width]
    for k in 0..width {
      losses[k] = if row < Int(live[k]) { amounts[k] } else { 0 }
    }

    for k in 0..width { totals[k] += losses[k] }
    rows[kept] = Priced { labels: drawn.labels(pick => all_labels[pick & u32(last)]), losses }
    kept += Int(any_lane(k => losses[k] > floor))
  }

  saved = generators
  Block { totals, kept }
}
