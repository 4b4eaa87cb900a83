// The tests in this folder run the real main on a simulated machine. Each file has one subject, and
// this one has what they share.
import server/scenarios { CommandResult, run_command }
import ../main

// Runs the command, on a machine whose only file is model.json.
pub fn oploss(model: Str, arguments: Str) -> CommandResult {
  var ended: CommandResult? = none
  scenarios.run(main.main, autostart: false, files: [("model.json", model.bytes)], () => {
    ended = run_command(arguments)
  })

  ended else panic("the scene has run")
}

pub fn printed(stdout: Str) -> CommandResult { CommandResult { exit_code: 0, stdout } }

pub fn refused(message: Str) -> CommandResult {
  CommandResult { exit_code: 1, stderr: "oploss: {message}\n" }
}

// Returns a model's file, given the items of its two lists.
pub fn model_of(losses: Str, programs: Str) -> Text {
  `{"losses": [` + losses + `], "programs": [` + programs + "]}"
}

// Each of these kinds always costs the same, so a ledger is easy to check by hand.
pub const three_kinds = `
  {"name": "outages", "per_year": 1.5, "median": 900, "one_in_100": 900, "largest": 900},
  {"name": "breaches", "per_year": 1.5, "median": 700, "one_in_100": 700, "largest": 700},
  {"name": "lawsuits", "per_year": 1, "median": 800, "one_in_100": 800, "largest": 800}
  `

pub const lawsuits_and_outages = `
  {"name": "lawsuits", "per_year": 1, "median": 5000000, "one_in_100": 5000000, "largest": 5000000},
  {"name": "outages", "per_year": 2, "median": 2000000, "one_in_100": 30000000, "largest": 90000000}
  `

// The first layer has a cap of 0, but keeps its yearly deductible.
pub const zero_cap_json = `
  {"losses": [
    {"name": "outages", "per_year": 2, "median": 900, "one_in_100": 900, "largest": 900}
  ], "programs": [
    {"name": "Quote", "layers": [
      {"name": "off", "deductible": 100, "event_limit": 500, "yearly_cap": 0,
        "yearly_deductible": 700},
      {"name": "live", "deductible": 100, "event_limit": 800, "yearly_cap": 1500}
    ]}
  ]}
  `
