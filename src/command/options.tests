// The command line.
import server/scenarios
import ../samples { small_json }
import ./harness { oploss, zero_cap_json }

test "a wrong command line exits with 2" with scenarios {
  expect oploss(small_json, each("", "year model.json 0 A", "year model.json 1")).exit_code == 2
  option = each("--years 0", "--years 1000000001", "-p 0.999", "-p 100", "--seed -1")
  expect oploss(small_json, "report model.json {option}").exit_code == 2
}

test "a percentile that's written as a fraction is refused, with its range" with scenarios {
  ended = oploss(zero_cap_json, "report model.json -p 0.999")
  expect ended.exit_code == 2 and ended.stdout == ""
  expect ended.stderr == "oploss: --percentile: must be at least 50 and below 100 (see --help)\n"
}
