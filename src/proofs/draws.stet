// The terms and lemmas that the proofs in src/draws.stet use.
part of draws

spec fn edge_for(causes: Causes, own: Int) -> Int {
  require 0 <= own < causes.columns.size

  (size, column) = (causes.columns.size, causes.columns[own])
  column.height * size + own - (own - column.other).floor_mod(size)
}

spec fn are_edges(found: [Int], causes: Causes, cause_bits: CauseBits) -> Bool {
  causes.columns.size == 1 << cause_bits
    and found.size == max(causes.columns.size, few_columns)
    and every i, edge in found { edge == edge_for(causes, i % causes.columns.size) }
}

spec fn Tables.is_edge_of(self, edge_of: fn(Int) -> Int) -> Bool {
  every ticket: Int {
    ticket < 0 or edge_of(ticket) == @edges[ticket % @edges.size]
  }
}

spec fn Tables.is_label_of(self, label_of: fn(u32) -> u32) -> Bool {
  every pick: u32 { label_of(pick) == @labels[Int(pick) % @labels.size] }
}

proof fn masking(found: [Int], causes: Causes, cause_bits: CauseBits) {
  require are_edges(found, causes, cause_bits)
  claim every ticket: Int {
    ticket < 0 or ticket & (found.size - 1) == ticket % found.size
  }

  claim every pick: u32 { Int(pick & u32(found.size - 1)) == Int(pick) % found.size }
}

proof fn same_column(number: Int, cause_bits: CauseBits) {
  require number >= 0
  claim number % max(1 << cause_bits, few_columns) % (1 << cause_bits) == number % (1 << cause_bits)
}

// The lower of a ticket and its column's edge ends in the ticket's cause.
proof fn lower_ends_in_cause(ticket: Int, height: Int, other: Int, cause_bits: CauseBits) {
  spec size = 1 << cause_bits
  spec own = ticket % size

  require 0 <= ticket, 0 <= height, 0 <= other < size

  spec edge = height * size + own - (own - other).floor_mod(size)
  claim min(ticket, edge).floor_mod(1 << 32) % size
    == if ticket / size < height { own } else { other }
}

proof fn picking(found: [Int], causes: Causes, cause_bits: CauseBits, random_bits: u64) {
  require are_edges(found, causes, cause_bits),
    every edge in found { Int.min_value() <= edge <= Int.max_value() }

  spec ticket = Int(random_bits >> (64 - ticket_bits))
  claim Int(u32.wrap(min(ticket, found[ticket % found.size]))) % (1 << cause_bits)
    == causes.cause(random_bits)

  same_column(ticket, cause_bits)
  column = causes.columns[ticket % (1 << cause_bits)]
  prove found[ticket % found.size] == edge_for(causes, ticket % (1 << cause_bits))
  lower_ends_in_cause(ticket, column.height, column.other, cause_bits)
}

// Whether a chance that halves this many times, and then has these leading bits, is at this point.
spec fn is_point(halvings: u32, leading: u32, point: Point) -> Bool {
  halvings < chance_bits
    and point.knot
      == (chance_bits - 1 - halvings) * steps + Int((leading >> (31 - knot_bits)) & (steps - 1))
    and point.fraction << fraction_shift
      == Int(leading & (((1 << fraction_bits) - 1) << fraction_shift))
}

proof fn normalizing(random_bits: u64) {
  spec lowest = u64(1) << (64 - chance_bits)
  spec chance = (random_bits & ~(lowest - 1)) | lowest
  spec zeros = chance.leading_zeros()
  claim is_point(u32(zeros), u32((chance <<% zeros) >> 32), Point.of(random_bits))

  prove zeros == chance_bits - ((random_bits >> (64 - chance_bits)) | 1).bit_width()
}

proof fn packing(cause_bits: CauseBits, halvings: u32, pick: u32, leading: u32, spot: u32) {
  spec step = (leading >> (31 - knot_bits)) & (steps - 1)

  require halvings < chance_bits
  require spot
    == (halvings << (cause_bits + knot_bits))
      | ((pick <<% knot_bits) & (((u32(1) << cause_bits) - 1) << knot_bits))
      | step

  claim cause_at(cause_bits, spot) == Int(pick) % (1 << cause_bits)
  claim knot_at(cause_bits, spot) == (chance_bits - 1 - halvings) * steps + Int(step)
}

spec fn Draw.is_at(self, cause_bits: CauseBits, k: Int, point: Point) -> Bool {
  require 0 <= k < width

  cause_at(cause_bits, @spots[k]) == Int(@picks[k]) % (1 << cause_bits)
    and knot_at(cause_bits, @spots[k]) == point.knot
    and Int(@fractions[k]) == point.fraction << fraction_shift
}

spec fn Tables.is_drawn_from(self, drawn: Draw, k: Int, state: State) -> Bool {
  require 0 <= k < width

  Int(drawn.picks[k]) % (1 << @cause_bits) == @source.causes.cause(output(state))
    and drawn.is_at(@cause_bits, k, Point.of(output(advanced(state))))
}

// Whether each lane has drawn its event number `i` since `start`.
spec fn Tables.is_drawn(self, drawn: Draw, start: Generators, i: Int) -> Bool {
  opaque
  every k in 0..width { @is_drawn_from(drawn, k, after_events(start.state(k), i)) }
}

proof fn drawing_again(
  tables: Tables,
  drawn: Draw,
  start: Generators,
  before: Generators,
  after: Generators,
  i: Int,
) {
  require i >= 0,
    before.is_after(start, i),
    tables.is_drawn(drawn, before, 0),
    after.is_after(before, 1)
  claim tables.is_drawn(drawn, start, i), after.is_after(start, i + 1)
}

spec fn is_stretch(packed: u64, curve: Curve, knot: Int) -> Bool {
  if packed == too_wide { return true }
  if not (0 <= knot < curve.knots.size - 1) { return false }
  (high, low) = (curve.knots[knot], curve.knots[knot + 1])
  (above, below) = (min(high, curve.largest), min(low, curve.largest))
  not (min(high, low) < curve.largest < max(high, low))
    and Int(packed >> 32) == above
    and Int(u32.wrap(packed)) == (above - below) * (1 << drop_shift)
}

spec fn is_stretch_for(packed: u64, curves: [Curve], cause_bits: CauseBits, spot: u32) -> Bool {
  cause = cause_at(cause_bits, spot)
  packed == too_wide
    or (0 <= cause < curves.size and is_stretch(packed, curves[cause], knot_at(cause_bits, spot)))
}

spec fn are_stretches(found: [u64], curves: [Curve], cause_bits: CauseBits) -> Bool {
  0 < found.size <= 1 << 30
    and found[found.size - 1] == too_wide
    and every spot, packed in found { is_stretch_for(packed, curves, cause_bits, u32(spot)) }
}

spec fn narrow_loss(packed: u64, fraction: u32) -> Int {
  opaque
  (Int(packed >> 32) - (Int(u32.wrap(packed)) * fraction + (1 << 31)) / (1 << 32)).floor_mod(
    1 << 32
  )
}

proof fn narrow_loss_is_exact(packed: u64, curve: Curve, point: Point, fraction: u32) {
  require is_stretch(packed, curve, point.knot), Int(fraction) == point.fraction << fraction_shift
  claim narrow_loss(packed, fraction)
    == if packed == too_wide { narrow_limit } else { curve.at(point) }
}

spec fn is_wide_loss(
  loss: Int,
  cause_bits: CauseBits,
  curves: [Curve],
  spot: u32,
  shifted: u32,
) -> Bool {
  (cause, knot) = (cause_at(cause_bits, spot), knot_at(cause_bits, spot))
  fraction = Int(shifted >> fraction_shift) & ((1 << fraction_bits) - 1)
  if 0 <= cause < curves.size and 0 <= knot < sizes.knot_count - 1 {
    curve = curves[cause]
    loss == min(sizes.between(curve.knots[knot], curve.knots[knot + 1], fraction), curve.largest)
  } else {
    true
  }
}

spec fn Tables.are_labels(self, labels: Row, drawn: Draw) -> Bool {
  every k in 0..width { labels[k] == @labels[Int(drawn.picks[k]) % @labels.size] }
}

proof fn labelling(tables: Tables, drawn: Draw, k: Int, state: State) {
  require 0 <= k < width, tables.is_drawn_from(drawn, k, state)

  spec event = tables.source.event_at(state)
  claim tables.labels[Int(drawn.picks[k]) % tables.labels.size] == tables.cause_labels[event.cause]
  claim cause_at(tables.cause_bits, drawn.spots[k]) == event.cause
  claim event.loss == tables.source.curves[event.cause].at(Point.of(output(advanced(state))))

  same_column(drawn.picks[k], tables.cause_bits)
}

proof fn pricing_narrowly(
  tables: Tables,
  drawn: Draw,
  start: Generators,
  i: Int,
  live: Row,
  row: Priced<u32>,
) {
  require tables.is_drawn(drawn, start, i), tables.are_labels(row.labels, drawn)
  require every k in 0..width {
    packed = tables.stretches[min(Int(drawn.spots[k]), tables.stretches.size - 1)]
    Int(row.losses[k]) == if i < live[k] { narrow_loss(packed, drawn.fractions[k]) } else { 0 }
  }

  claim if every k in 0..width { row.losses[k] < narrow_limit } {
    tables.is_priced(row, start, i, live)
  }

  prove every k in 0..width {
    event = tables.source.event_at(after_events(start.state(k), i))
    row.labels[k] == tables.cause_labels[event.cause]
      and (i >= live[k] or row.losses[k] == narrow_limit or Int(row.losses[k]) == event.loss)
  } by {
    state = after_events(start.state(k), i)
    labelling(tables, drawn, k, state)
    packed = tables.stretches[min(Int(drawn.spots[k]), tables.stretches.size - 1)]
    curve = tables.source.curves[tables.source.event_at(state).cause]
    narrow_loss_is_exact(packed, curve, Point.of(output(advanced(state))), drawn.fractions[k])
  }
}

proof fn pricing_widely(
  tables: Tables,
  drawn: Draw,
  start: Generators,
  i: Int,
  live: Row,
  amounts: Amounts,
  row: Priced<Int>,
) {
  require tables.is_drawn(drawn, start, i), tables.are_labels(row.labels, drawn)
  require every k in 0..width {
    is_wide_loss(
      amounts[k],
      tables.cause_bits,
      tables.source.curves,
      drawn.spots[k],
      drawn.fractions[k],
    ) and row.losses[k] == if i < live[k] { Int(amounts[k]) } else { 0 }
  }

  claim tables.is_priced(row, start, i, live)

  prove every k in 0..width {
    event = tables.source.event_at(after_events(start.state(k), i))
    row.labels[k] == tables.cause_labels[event.cause] and amounts[k] == event.loss
  } by {
    state = after_events(start.state(k), i)
    labelling(tables, drawn, k, state)
  }
}

spec fn Progress.is_narrow(self) -> Bool {
  every k in 0..width { @seen[k] < narrow_limit }
}

// Whether it has kept the right rows, and has exact totals unless it has seen one that's too large.
spec fn Progress.is_right(self, rows: [Priced<u32>], floor: u32) -> Bool {
  @kept <= rows.size
    and rows[..@kept] == @all.filter(row => has_loss_above(row.losses, floor))
    and (not @is_narrow() or every k in 0..width {
      @totals[k] < narrow_limit and Int(@totals[k]) == lane_total(@all, k)
    })
}

spec fn Tables.are_priced(self, progress: Progress, start: Generators, live: Row) -> Bool {
  not progress.is_narrow() or every i, row in progress.all { @is_priced(row, start, i, live) }
}
