// The plain run: one year at a time, and one loss at a time.
import ./coverage { Coverage, Program }
import ./events { Source, Year }

// What a layer did over a run of years.
pub data LayerUse { paid: i128 = 0, years_used_up: Size = 0 }

// What a program did over a run of years, with what the bank retained in each.
pub data Outcome { retained: List<Int>, layers: List<LayerUse> }

// Returns an outcome for each program, over `count` years that begin with `first`.
pub fn simulate(source: Source, programs: [Program], first: Year, count: Size) -> List<Outcome> {
  require source.suits(programs)

  var outcomes = programs.map(program => Outcome {
    retained: [],
    layers: List.filled(program.layers.size, LayerUse {}),
  })

  for year in first..first + count {
    losses = source.events(year)
    for p, program in programs {
      var coverage = Coverage(program), retained = 0
      for event in losses { retained += coverage.settle(event.cause, event.loss) }

      outcomes[p].retained.push(retained)
      for i, layer in program.layers {
        outcomes[p].layers[i].paid += coverage.paid[i]
        outcomes[p].layers[i].years_used_up += Int(coverage.paid[i] == layer.yearly_cap)
      }
    }
  }

  outcomes
}
