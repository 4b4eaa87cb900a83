// The plain run: one year at a time, and one loss at a time.
import ./coverage { Coverage, Dollars, Program }
import ./events { Event, Source, Year }
import ./settlement

// What a layer did over a run of years.
pub data LayerUse { paid: i128 = 0, years_used_up: Size = 0 }

// What a program did over a run of years, with what the bank retained in each.
pub data Outcome { retained: List<Int>, layers: List<LayerUse> }

// Returns what the bank retains of a year's losses, and what each layer pays.
fn settle_year(program: Program, year: [Event]) -> (Int, List<Dollars>) {
  claim result.0 == settlement.retained(program.layers, year)
  claim result.1.size == program.layers.size,
    every i, layer in program.layers {
      result.1[i] == layer.yearly_cap - settlement.left_after(program.layers, year)[i]
    }

  var coverage = Coverage(program), retained = 0
  for i, event in year {
    invariant coverage.program == program
    invariant coverage.left() == settlement.left_after(program.layers, year[..i])
    invariant retained + coverage.paid.sum() == year[..i].sum(done => Int(done.loss))

    retained += coverage.settle(event.cause, event.loss)
  }

  prove every n in 0..coverage.paid.size + 1 {
    coverage.paid[..n].sum()
      == settlement.left_after(program.layers, [])[..n].sum() - coverage.left()[..n].sum()
  }

  (retained, coverage.paid)
}

// Returns an outcome for each program, over `count` years that begin with `first`.
pub fn simulate(source: Source, programs: [Program], first: Year, count: Size) -> List<Outcome> {
  require source.suits(programs)

  var outcomes = programs.map(program => Outcome {
    retained: [],
    layers: List.filled(program.layers.size, LayerUse {}),
  })

  for year in first..first + count {
    losses = source.events(year)
    for p, program in programs {
      (retained, paid) = settle_year(program, losses)
      outcomes[p].retained.push(retained)
      for i, layer in program.layers {
        outcomes[p].layers[i].paid += paid[i]
        outcomes[p].layers[i].years_used_up += Int(paid[i] == layer.yearly_cap)
      }
    }
  }

  outcomes
}
