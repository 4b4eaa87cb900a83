// What a study finds out about each program, for the report.
import ./events { Year }
import ./plain { LayerUse }

// What follows from a program's outcome in each year.
pub data Figures {
  total_retained: i128,
  at_percentiles: List<Int>,  // What's retained in a year, at each of the plan's percentiles.
  worst_year: Year,
  worst_retained: Int,
  retaining_count: Size,  // How many of the worst years have anything retained.
  layers: List<LayerUse>,
}

// One of a program's worst years.
pub data BadYear { year: Year, retained: Int }

// One kind of loss, added up over the bad years. It leads a year if the bank retains more of it
// than of any other kind, or as much as a later kind.
pub data Blame { losses: i128 = 0, retained: i128 = 0, years_led: Size = 0 }

pub data Summary {
  figures: Figures,
  blame: List<Blame>,  // For each kind of loss, over the worst years.
}
