// These tests run the real main on a simulated machine.
import server/scenarios { CommandResult, run_command }
import ./samples { small_json }

fn with_tool(scene: fn()) {
  bad = small_json.replace(`["suit"]`, `["suits"]`)
  files = [("small.json", small_json.bytes), ("bad.json", bad.bytes)]
  scenarios.run(main, autostart: false, files: files, scene)
}

fn refused(message: Str) -> CommandResult {
  CommandResult { exit_code: 1, stderr: "oploss: {message}\n" }
}

test "a year is listed loss by loss" with scenarios {
  with_tool(() => {
    expect run_command("year small.json 3 A --seed 7").stdout == """
      Year 3 of seed 7, with A. Amounts are in dollars.

      Event  Kind    Loss  low  top  Retained
          1  outage    10    5    0         5
          2  outage     3    0    0         3
          3  outage     7    2    0         5
          4  outage    17   12    0         5
             Total     37   19    0        18

      """
  })
}

test "a report marks just the percentiles with fewer than 100 years beyond" with scenarios {
  with_tool(() => {
    marked = run_command("report small.json --years 10000 --worst 99").stdout
      .lines()
      .filter(line => line.ends_with("UNRELIABLE"))
      .map(line => "{line.trim().cut(' ').0}")
    expect marked == ["99.9%", "99.99%"]

    expect not run_command("report small.json --years 200 -p 50").stdout.contains("50% has")
    expect run_command("report small.json --years 199 -p 50").stdout.contains("50% has 99 years")
  })
}

test "percentiles are shown in order, and once each" with scenarios {
  with_tool(() => {
    shown = run_command("report small.json --years 2000 -p 95 -p 75 -p 95.0").stdout
      .lines()
      .filter(line => line.contains("1 in "))
      .map(line => "{line.trim().cut(' ').0}")
    expect shown == ["75%", "95%"]
  })
}

test "a plain run prints the same report" with scenarios {
  with_tool(() => {
    fast = run_command("report small.json --years 5000 --seed 3")
    expect fast.exit_code == 0
    expect run_command("report small.json --years 5000 --seed 3 --plain") == fast
  })
}

test "a model that can't be used is refused" with scenarios {
  with_tool(() => {
    expect run_command("year none.json 1 A") == refused("none.json: no such file or folder")
    expect run_command("year bad.json 1 A")
      == refused(`bad.json: layer "top" excludes "suits", which isn't one of the losses`)
    expect run_command("year small.json 1 B")
      == refused(`no program is named "B". The model has "No insurance", "A"`)
  })
}

test "a wrong command line exits with 2" with scenarios {
  with_tool(() => {
    expect run_command(each("", "year small.json 0 A", "year small.json 1")).exit_code == 2
    option = each("--years 0", "--years 1000000001", "-p 0.999", "-p 100", "--seed -1")
    expect run_command("report small.json {option}").exit_code == 2
  })
}
