// Sums up each of a model's programs, by the fast study or the plain one. They give the same
// answers, and are written apart so that each checks the other.
import ./events { Source }
import ./fast_study
import ./model { Model }
import ./plain_study
import ./plan { Plan }
import ./summary { Summary }

// Returns a summary for each of the model's programs.
pub fn run(bank: Model, plan: Plan) -> List<Summary> {
  source = Source(bank, plan.seed)
  if plan.is_plain {
    plain_study.run(source, bank.programs, plan)
  } else {
    fast_study.run(source, bank.programs, plan)
  }
}
