// Percentiles of the simulated years, and whether there are enough years to trust them.
import sorted/numbers
import ./events { Year }

// With this many years beyond a percentile, the chance of a worse year is known to about 10%.
pub const enough_years_beyond = 100

pub type Millionths = Decimal(6)

// These describe bad years, so a number below 50 is likely to be a fraction, such as 0.999.
pub type Percent = Millionths where 50 <= it < 100, "must be at least 50 and below 100"

pub const all_units = 100_000_000  // This is 100%, in the units of a Percent.

// Returns how many of the years rank above this percentile.
pub fn years_beyond(percent: Percent, years: Year) -> Size {
  claim result < years
  claim 0 <= years * (100_000_000 - percent.units) - result * 100_000_000 < 100_000_000

  years * (all_units - percent.units) / all_units
}

pub fn is_reliable(percent: Percent, years: Year) -> Bool {
  // At least 100 years' worth of the run lies beyond the percentile.
  claim result == (years * (100_000_000 - percent.units) >= 100 * 100_000_000)

  years_beyond(percent, years) >= enough_years_beyond
}

// Returns the shortest run in which this percentile is reliable.
pub fn years_needed(percent: Percent) -> Int {
  claim every years: Year { is_reliable(percent, years) == (years >= result) }

  (enough_years_beyond * all_units).ceil_div(all_units - percent.units)
}

// An amount for each simulated year, from the smallest up.
pub type Ranking { pub readonly amounts: List<Int> }
  claim Year.of(@amounts.size) is not none
  claim @amounts.is_sorted()

pub fn Ranking.new(take amounts: List<Int>) -> Ranking {
  require Year.of(amounts.size) is not none
  claim is_permutation(result.amounts, old amounts)

  numbers.sort_ints(edit amounts)
  Ranking { amounts }
}

// Whether this is the smallest amount that at least this percent of the years stay within.
pub spec fn is_percentile(amounts: [Int], percent: Percent, found: Int) -> Bool {
  amounts.count(amount => amount <= found) * 100_000_000 >= amounts.size * percent.units
    and amounts.count(amount => amount < found) * 100_000_000 < amounts.size * percent.units
}

pub fn Ranking.at(self, percent: Percent) -> Int {
  claim is_percentile(@amounts, percent, result)

  @amounts[@amounts.size - 1 - years_beyond(percent, @amounts.size)]
}
