// The oploss command. Only this module reads or prints anything.
import cli
import io
import system
import ./events { Source, Year }
import ./ledger
import ./model { Model }
import ./percentiles { Percent }
import ./plan { Plan }
import ./report
import ./study

// Simulates years of operational losses through layers of insurance.
data Options {
  seed: u64 = 1,  // the same seed gives the same years
  command: Command,
}

type Command =
  | report(model: cli.File, ReportOptions)              // compare the model's insurance programs
  | year(model: cli.File, number: Year, program: Text)  // list one year's losses and who pays them

data ReportOptions {
  years: Year = 1_000_000,     // how many years to simulate
  percentiles: List<Percent>,  // show this in place of 50, 90, 99, 99.9 and 99.99
  worst: Percent = 99.9,       // the years beyond this percentile count as the worst
  plain: Bool,                 // use no SIMD, which is slower and gives the same report
  csv: Bool,                   // print just the comparison, as comma-separated values
}

Options is cli.Cli { command as "COMMAND" }

ReportOptions is cli.Cli {
  percentiles as "-p --percentile PERCENT", worst as "--worst PERCENT"
}

const usual_percentiles: List<Percent> = [50, 90, 99, 99.9, 99.99]

// No loss is ever drawn for a model in which two layers of a program share a band.
claim before Source.new(bank, _) { bank.has_no_shared_band() }

data Refused { message: Text }

fn read_model(file: cli.File) -> Model {
  source = io.read(file.path()) catch e { fail Refused { message: "{e.unquoted()}" } }
  model.parse(source) catch e { fail Refused { message: "{file.text()}: {e.reason}" } }
}

fn report_text(bank: Model, seed: u64, options: ReportOptions) -> Text {
  chosen = if options.percentiles.is_empty() { usual_percentiles } else { options.percentiles }
  var rising = chosen.sorted()
  rising.dedup()
  plan = Plan {
    years: options.years,
    seed,
    percentiles: rising,
    worst_beyond: options.worst,
    is_plain: options.plain,
  }

  summaries = study.run(bank, plan)
  if options.csv {
    report.csv(bank.programs, plan, summaries)
  } else {
    report.text(bank, plan, summaries)
  }
}

fn year_text(bank: Model, seed: u64, number: Year, name: Str) -> Text {
  program = bank.program_named(name) else {
    names = bank.programs.map(program => "\"{program.name}\"").join(", ")
    fail Refused { message: "no program is named \"{name}\". The model has {names}" }
  }

  "Year {number} of seed {seed}, with {program.name}. Amounts are in dollars.\n\n"
    + ledger.text(bank.kinds, program, Source(bank, seed).events(number))
}

fn run(options: Options) -> Text {
  match options.command {
    :report(file, chosen) => report_text(read_model(file), options.seed, chosen)
    :year(file, number, program) => year_text(read_model(file), options.seed, number, program)
  }
}

fn main() -> u8 {
  options = cli.read<Options>("oploss") catch e { return cli.report(e) }
  output = run(options) catch e {
    return io.report(1, "oploss: {system.unquoted_line(e.message)}")
  }

  io.with_stdout(add => add(output)) catch e { return io.report(3, "oploss: output was lost: {e}") }
  0
}
