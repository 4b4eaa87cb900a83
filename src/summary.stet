// What a study finds out about each program, for the report.
import ./blame { Blame }
import ./events { Year }
import ./plain { LayerUse }

// What follows from a program's outcome in each year.
pub data Figures {
  total_retained: i128,
  at_percentiles: List<Int>,  // What's retained in a year, at each of the plan's percentiles.
  worst_year: Year,
  worst_retained: Int,
  retaining_count: Size,  // How many of the worst years have anything retained.
  layers: List<LayerUse>,
}

pub data Summary {
  figures: Figures,
  blame: List<Blame>,  // For each kind of loss, over the worst years.
}
