// The oploss command. Only this module reads or prints anything.
import cli
import io
import system
import ./events { Source, Year }
import ./ledger
import ./model { Model }

// Simulates years of operational losses through layers of insurance.
data Options {
  seed: u64 = 1,  // the same seed gives the same years
  command: Command,
}

type Command =
  | year(model: cli.File, number: Year, program: Text)  // list one year's losses and who pays them

Options is cli.Cli { command as "COMMAND" }

data Refused { message: Text }

fn read_model(file: cli.File) -> Model {
  source = io.read(file.path()) catch e { fail Refused { message: "{e.unquoted()}" } }
  model.parse(source) catch e { fail Refused { message: "{file.text()}: {e.reason}" } }
}

fn year_text(bank: Model, seed: u64, number: Year, name: Str) -> Text {
  program = bank.programs.first_where(program => program.name == name) else {
    names = bank.programs.map(program => "\"{program.name}\"").join(", ")
    fail Refused { message: "no program is named \"{name}\". The model has {names}" }
  }

  "Year {number} of seed {seed}, with {program.name}. Amounts are in dollars.\n\n"
    + ledger.text(bank.kinds, program, Source(bank, seed).events(number))
}

fn run(options: Options) -> Text {
  match options.command {
    :year(file, number, program) => year_text(read_model(file), options.seed, number, program)
  }
}

fn main() -> u8 {
  options = cli.read<Options>("oploss") catch e { return cli.report(e) }
  output = run(options) catch e {
    return io.report(1, "oploss: {system.unquoted_line(e.message)}")
  }

  io.with_stdout(add => add(output)) catch e { return io.report(3, "oploss: output was lost: {e}") }
  0
}
