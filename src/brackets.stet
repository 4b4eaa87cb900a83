// Finds the amount at one rank of a long run, without keeping every year.
//
// Years are independent, so the ones that have been seen show roughly where the answer will be. A
// bracket keeps only the amounts near there, and counts those below. That takes about the square
// root of the run's memory. It's a matter of luck only whether there's an answer: if there is, it's
// exact.
import masks
import cpu/simd512
import sorted/numbers
import ./events { Year }
import ./rows { width }

// A bracket that reaches this many standard deviations each way misses about one run in 50 million.
pub const usual_reach = 6

// `rank` counts from 0 for the smallest of all the `years`. Amounts often tie, so those at the ends
// are only counted. If the ends are equal, those are in `at_low`.
pub type Bracket {
  rank: Size,
  years: Year,
  reach: Size,
  seen: Size = 0,
  next_narrowing: Size = 0,
  pub readonly low: Int = Int.min_value(),
  high: Int = Int.max_value(),
  below: Size = 0,
  at_low: Size = 0,
  inside: List<Int> = [],
  at_high: Size = 0,
}

pub fn Bracket.new(rank: Size, years: Year, reach: Size) -> Bracket {
  require rank < years

  Bracket { rank, years, reach }
}

// Adds an amount that came this many times, unless it's strictly inside, and returns whether it is.
fn Bracket.count(edit self, amount: Int, times: Size) -> Bool {
  if amount < @low {
    @below += times
  } else if amount == @low {
    @at_low += times
  } else if amount == @high {
    @at_high += times
  }

  @low < amount < @high
}

fn Bracket.place(edit self, amount: Int) {
  if @count(amount, 1) { @inside.push(amount) }
}

// Nearly all amounts are outside, so they're compared a row at a time.
simd fn Bracket.place_all(edit self, amounts: [Int]) {
  simd512.enable()

  (low, high) = (@low, @high)
  var at: Size = 0, below = 0
  while at + width <= amounts.size {
    row = amounts[at..at + width]
    at += width
    not_below = masks.bitmask_x16(k => row[k] >= low)
    below += width - not_below.count_ones()
    within = not_below & masks.bitmask_x16(k => row[k] <= high)
    if within == 0 { continue }

    at_low = masks.bitmask_x16(k => row[k] == low)
    @at_low += at_low.count_ones()
    var others = u64(within & ~at_low)
    while others != 0 {
      @place(row[masks.first_set_bit(others)])
      others = masks.clear_first_set_bit(others)
    }
  }

  @below += below
  for amount in amounts[at..] { @place(amount) }
}

// Returns the amount at this rank of those seen, if it's within the bracket. `inside` must be
// sorted.
fn Bracket.seen_at(self, rank: Int) -> Int? {
  past_low = rank - @below - @at_low
  if rank < @below { return none }
  if past_low < 0 { return @low }
  if past_low < @inside.size { return @inside[past_low] }
  if past_low < @inside.size + @at_high { @high } else { none }
}

fn Bracket.narrow(edit self) {
  // How many of the years seen will end up below the answer is a hypergeometric count. The extra
  // margin allows for its long tail when few are expected.
  share = F64(@rank) / F64(@years)
  variance = F64(@seen) * share * (1.0 - share) * F64(@years - @seen) / F64(@years)
  margin = @reach * (variance.sqrt().to_int_clamped() + 4)
  expected = @seen * @rank / @years

  numbers.sort_ints(edit @inside)
  low = @seen_at(expected - margin) else @low
  high = @seen_at(expected + margin) else @high

  ends = [(@low, @at_low), (@high, @at_high)]
  (@low, @high, @at_low, @at_high) = (low, high, 0, 0)
  for (amount, times) in ends { _ = @count(amount, times) }

  var inside = replace(edit @inside, [])
  inside.retain(amount => @count(amount, 1))
  @inside = inside
}

// Adds some more of the years, in any order.
pub fn Bracket.add(edit self, amounts: [Int]) {
  require amounts.size <= @years - @seen

  @place_all(amounts)
  @seen += amounts.size
  if @seen >= @next_narrowing and @seen < @years {
    @narrow()
    @next_narrowing = @seen + @seen / 4
  }
}

// Returns the amount at the bracket's rank, or none if it was unlucky and has missed it.
pub fn Bracket.finish(edit self) -> Int? {
  require @seen == @years

  numbers.sort_ints(edit @inside)
  @seen_at(@rank)
}
