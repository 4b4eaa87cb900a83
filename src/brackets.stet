// Finds the amount at one rank of a long run, without keeping every year.
//
// Years are independent, so the ones that have been seen show roughly where the answer will be. A
// bracket keeps only the amounts near there, and counts those below. That takes about the square
// root of the run's memory. It's a matter of luck only whether there's an answer: if there is, it's
// exact.
import masks
import cpu/simd512
import sorted/numbers
import ./events { Year }
import ./rows { lanes_in, width }

// A bracket that reaches this many standard deviations each way misses about one run in 50 million.
pub const usual_reach = 6

// Whether sorting the amounts would put this one at this rank, counting from 0.
pub spec fn is_at_rank(amounts: [Int], rank: Int, found: Int) -> Bool {
  amounts.count(amount => amount < found) <= rank < amounts.count(amount => amount <= found)
}

// What's known of some amounts, from `low` to `high`. Amounts often tie, so those at the ends are
// only counted. If the ends are equal, those are in `at_low`.
data Window {
  low: Int = Int.min_value(),
  high: Int = Int.max_value(),
  below: Size = 0,
  at_low: Size = 0,
  inside: List<Int> = [],
  at_high: Size = 0,
}

spec fn Window.is_valid(self) -> Bool {
  @low <= @high and every amount in @inside { @low < amount < @high }
}

// How many of the amounts are below `limit`. A window knows that from `low` to just past `high`.
spec fn Window.under(self, limit: Int) -> Int {
  @below
    + (if @low < limit { @at_low } else { 0 })
    + @inside.count(amount => amount < limit)
    + (if @high < limit { @at_high } else { 0 })
}

// Whether the window is `before`, with these amounts added.
spec fn Window.has_added(self, before: Window, amounts: [Int]) -> Bool {
  @is_valid() and @low == before.low and @high == before.high and every limit in @low..@high + 2 {
    @under(limit) == before.under(limit) + amounts.count(amount => amount < limit)
  }
}

// Adds an amount that came this many times, unless it's strictly inside, and returns whether it is.
fn Window.count(edit self, amount: Int, times: Size) -> Bool {
  if amount < @low {
    @below += times
  } else if amount == @low {
    @at_low += times
  } else if amount == @high {
    @at_high += times
  }

  @low < amount < @high
}

fn Window.place(edit self, amount: Int) {
  proved require @is_valid()
  claim @has_added(old self, [amount])

  if @count(amount, 1) { @inside.push(amount) }
}

// Adds the amounts of a row that are above the low end.
inline fn Window.place_above_low(edit self, row: [Int], lanes: u16) {
  proved require @is_valid(), row.size == width
  proved require every k in 0..64 { has_bit(lanes, k) == (k < width and @low < row[k] <= @high) }
  spec low = old @low
  claim @is_valid(), @low == low, @high == old @high
  claim every limit in low..@high + 2 {
    @under(limit) == (old self).under(limit) + row.count(amount => low < amount < limit)
  }

  var others = u64(lanes)
  spec var from = 0
  while others != 0 {
    invariant 0 <= from <= width, @is_valid(), @low == low, @high == old @high
    invariant every k in 0..64 { has_bit(others, k) == (k >= from and has_bit(lanes, k)) }
    invariant every limit in low..@high + 2 {
      @under(limit) == (old self).under(limit) + row[..from].count(amount => low < amount < limit)
    }

    k = masks.first_set_bit(others)
    prove from <= k < width, low < row[k] <= @high
    prove every limit in low..@high + 2 {
      row[..k].count(amount => low < amount < limit)
        == row[..from].count(amount => low < amount < limit)
    } by {
      none_between(row, from, k, low, limit)
    }

    @place(row[k])
    others = masks.clear_first_set_bit(others)
    spec from = k + 1
  }

  prove every i in from..width { not (low < row[i] <= @high) }
}

proof fn none_between(row: [Int], from: Int, to: Int, low: Int, limit: Int) {
  require 0 <= from <= to <= row.size, every i in from..to { not (low < row[i] < limit) }
  claim row[..to].count(amount => low < amount < limit)
    == row[..from].count(amount => low < amount < limit)
}

proof fn count_in_parts(row: [Int], low: Int, limit: Int) {
  require low <= limit
  claim row.count(amount => amount < limit)
    == row.size
      - row.count(amount => amount >= low)
      + (if low < limit { row.count(amount => amount == low) } else { 0 })
      + row.count(amount => low < amount < limit)
}

// Adds a row, apart from its amounts that are below the window, and returns how many those are.
inline fn Window.place_row(edit self, row: [Int], low: Int, high: Int) -> Int {
  require row.size == width
  proved require @is_valid(), @low == low, @high == high
  claim @is_valid(), @low == low, @high == high
  claim every limit in low..high + 2 {
    result + @under(limit) == (old self).under(limit) + row.count(amount => amount < limit)
  } by {
    count_in_parts(row, low, limit)
  }

  not_below = masks.bitmask_x16(k => row[k] >= low)
  below = width - lanes_in(not_below, row, amount => amount >= low)
  within = not_below & masks.bitmask_x16(k => row[k] <= high)
  if within == 0 {
    prove every k in 0..width { not (low <= row[k] <= high) }
    return below
  }

  at_low = masks.bitmask_x16(k => row[k] == low)
  @at_low += lanes_in(at_low, row, amount => amount == low)
  @place_above_low(row, within & ~at_low)
  below
}

// Nearly all amounts are outside, so they're compared a row at a time.
simd fn Window.place_all(edit self, amounts: [Int]) {
  proved require @is_valid()
  claim @has_added(old self, amounts)

  simd512.enable()

  (low, high) = (@low, @high)

  // A window closes on an amount that many years tie at, and then there's nothing to keep.
  if low == high {
    @below += amounts.count(amount => amount < low)
    @at_low += amounts.count(amount => amount == low)
    return
  }

  var at: Size = 0, below = 0
  while at + width <= amounts.size {
    // With `below`, the window has all the rows so far.
    invariant at <= amounts.size and @is_valid() and @low == low and @high == high
    invariant every limit in low..high + 2 {
      below + @under(limit)
        == (old self).under(limit) + amounts[..at].count(amount => amount < limit)
    }

    below += @place_row(amounts[at..at + width], low, high)
    at += width
  }

  @below += below
  for i in at..amounts.size {
    invariant @has_added(old self, amounts[..i])

    @place(amounts[i])
  }
}

// Returns the amount at this rank of those seen, if it's within the window.
fn Window.at(self, rank: Int) -> Int? {
  proved require @is_valid(), @inside.is_sorted()
  claim if result is some(found) {
    @low <= found <= @high and @under(found) <= rank < @under(found + 1)
  }

  claim (result is not none) == (@under(@low) <= rank < @under(@high + 1))

  past_low = rank - @below - @at_low
  if rank < @below { return none }
  if past_low < 0 { return @low }
  if past_low < @inside.size { return @inside[past_low] }
  if past_low < @inside.size + @at_high { @high } else { none }
}

fn Window.sort(edit self) {
  proved require @is_valid()
  claim @inside.is_sorted(), @has_added(old self, [])

  numbers.sort_ints(edit @inside)
}

// Forgets what lies outside these ends.
fn Window.narrow(edit self, low: Int, high: Int) {
  proved require @is_valid(), @low <= low <= high <= @high
  claim @is_valid(), @low == low, @high == high
  claim every limit in low..high + 2 { @under(limit) == (old self).under(limit) }

  (old_low, at_old_low, old_high, at_old_high) = (@low, @at_low, @high, @at_high)
  (@low, @high, @at_low, @at_high) = (low, high, 0, 0)
  _ = @count(old_low, at_old_low)
  _ = @count(old_high, at_old_high)

  spec ends = Window { ..self, inside: [] }
  for i in 0..@inside.size {
    invariant every limit in low..high + 2 {
      Window { ..self, inside: [] }.under(limit)
        == ends.under(limit)
          + @inside[..i].count(amount => amount < limit and not (low < amount < high))
    }

    _ = @count(@inside[i], 1)
  }

  @inside.retain(amount => low < amount < high)
}

// `rank` counts from 0 for the smallest of all the `years`. Proofs see all the `amounts` so far.
pub type Bracket {
  pub readonly rank: Size,
  pub readonly years: Year,
  reach: Size,
  pub readonly seen: Size = 0,
  next_narrowing: Size = 0,
  window: Window = Window {},
  pub readonly amounts: ProofOnly<List<Int>> = proof_only([]),
}
  claim @seen == @amounts.size, @window.is_valid()
  claim every limit in @window.low..@window.high + 2 {
    @window.under(limit) == @amounts.count(amount => amount < limit)
  }

pub fn Bracket.new(rank: Size, years: Year, reach: Size) -> Bracket {
  require rank < years
  claim result.rank == rank, result.years == years, result.amounts.is_empty()

  Bracket { rank, years, reach }
}

// The answer, if there is one, will be at least this.
pub fn Bracket.low(self) -> Int { @window.low }

// Returns the lowest and the highest rank, of the years seen, that the answer is likely to have.
fn Bracket.likely_ranks(self) -> (Int, Int) {
  claim result.0 <= result.1

  // How many of the years seen will end up below the answer is a hypergeometric count. The extra
  // margin allows for its long tail when few are expected.
  share = F64(@rank) / F64(@years)
  variance = F64(@seen) * share * (1.0 - share) * F64(@years - @seen) / F64(@years)
  margin: Size = @reach * (variance.sqrt().to_int_clamped() + 4)
  expected = @seen * @rank / @years
  (expected - margin, expected + margin)
}

fn Bracket.narrow(edit self) {
  claim @amounts == old @amounts,
    @rank == old @rank,
    @years == old @years,
    @low() >= (old self).low()

  (lowest, highest) = @likely_ranks()
  @window.sort()
  low = @window.at(lowest) else @window.low
  high = @window.at(highest) else @window.high
  @window.narrow(low, high)
}

// Adds some more of the years, in any order.
pub fn Bracket.add(edit self, amounts: [Int]) {
  require amounts.size <= @years - @seen
  claim @amounts == old @amounts + amounts
  claim @rank == old @rank, @years == old @years, @low() >= (old self).low()

  @window.place_all(amounts)
  @seen += amounts.size
  @amounts = proof_only(@amounts + amounts)
  if @seen >= @next_narrowing and @seen < @years {
    @narrow()
    @next_narrowing = @seen + @seen / 4
  }
}

// Returns the amount at the bracket's rank, or none if it was unlucky and has missed it.
pub fn Bracket.finish(edit self) -> Int? {
  require @seen == @years

  // Whenever a bracket gives an answer, it's the amount at that rank.
  claim if result is some(found) { is_at_rank(old @amounts, old @rank, found) }
  claim if result is some(found) { found >= (old self).low() }

  @window.sort()
  @window.at(@rank)
}
