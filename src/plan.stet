// What a study is asked for, and how it splits its years into batches.
import ./events { Year }
import ./percentiles { Percent }
import ./plain { Outcome }

pub data Plan {
  years: Year,
  seed: u64,
  percentiles: List<Percent>,
  worst_beyond: Percent = 99.9,
  is_plain: Bool = false,
}

// How many years count as the worst. A short run still shows its one worst year.
pub fn Plan.worst_count(self) -> Size {
  claim result == max(@years * (100_000_000 - @worst_beyond.units) / 100_000_000, 1)

  max(percentiles.years_beyond(@worst_beyond, @years), 1)
}

// A run of years that one core simulates, with an outcome for each program.
pub data Batch { first: Year, outcomes: List<Outcome> }

// Batches are small enough to stay in a core's cache, and to give every core some of a short run.
// Their size has no effect on the results.
pub fn Plan.batch_size(self) -> Size { min(@years.ceil_div(64).round_up(16), 1024) }
