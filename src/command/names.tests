// Names that read the same are the same name.
import sim
import server/scenarios
import ../events { Year }
import ../samples { small_json }
import ./harness { lawsuits_and_outages, model_of, oploss, printed, refused }

test "year finds a program however its accents and spaces were typed, but case counts"
    with scenarios {
  source = model_of(lawsuits_and_outages, `
    {"name": "Ge\u0301ne\u0301rale\u00a0B", "layers": [
      {"name": "primary", "deductible": 1000000, "event_limit": 10000000, "yearly_cap": 100000000,
        "percent_paid": 90}
    ]},
    {"name": "g\u00e9n\u00e9rale b", "layers": [
      {"name": "other", "deductible": 1000000, "event_limit": 10000000, "yearly_cap": 100000000,
        "percent_paid": 60}
    ]}
    `)

  stdout = """
    Year 5 of seed 1, with Ge\u{301}ne\u{301}rale\u{a0}B. Amounts are in dollars.

    Event  Kind            Loss     primary   Retained
        1  lawsuits   5,000,000   3,600,000  1,400,000
        2  outages    4,289,639   2,960,675  1,328,964
        3  outages    4,340,717   3,006,645  1,334,072
        4  lawsuits   5,000,000   3,600,000  1,400,000
        5  outages    7,156,485   5,540,836  1,615,649
        6  lawsuits   5,000,000   3,600,000  1,400,000
           Total     30,786,841  22,308,156  8,478,685

    """

  expect oploss(source, "year model.json 5 'G\u{e9}n\u{e9}rale  B'") == printed(stdout)
  expect oploss(source, "year model.json 5 'G\u{e9}n\u{e9}rale b'") == refused(
    "no program is named \"G\u{e9}n\u{e9}rale b\". The model has \"No insurance\", "
      + "\"Ge\u{301}ne\u{301}rale\u{a0}B\", \"g\u{e9}n\u{e9}rale b\""
  )
}

// Returns one of the ways to type a name that all read the same.
fn any_spelling(name: Str) -> Text {
  ends: List<Text> = ["", " ", "\u{a0}"]
  var typed = sim.one_of(ends)
  for c in name.chars {
    ways: List<Text> = match c {
      ' ' => [" ", "  ", "\u{a0}", "\u{3000}", " \u{200b} "]
      '\u{e9}' => ["\u{e9}", "e\u{301}", "e\u{ad}\u{301}"]
      else => ["{c}", "{c}\u{200b}"]
    }

    typed += sim.one_of(ways)
  }

  typed + sim.one_of(ends)
}

test "any spelling of a program's name gives the year that the model's own does" (number: Year)
    with scenarios {
  name = "G\u{e9}n A"
  own = any_spelling(name)
  source = small_json.replace(`"A"`, "\"{own}\"")
  for (asked, listed) in [(name, own[..]), ("No insurance", "No insurance")] {
    exact = oploss(source, "year model.json {number} '{listed}'")
    expect exact.stdout.contains("with {listed}.")
    expect oploss(source, "year model.json {number} '{any_spelling(asked)}'") == exact
  }
}

test "no program can have a name that reads as No insurance" with scenarios {
  source = `
    {"losses": [
      {"name": "outages", "per_year": 2, "median": 900, "one_in_100": 900, "largest": 900}
    ], "programs": [{"name": "No  insurance", "layers": []}]}
    `

  expect oploss(source, "report model.json")
    == refused(`model.json: two programs are named "No  insurance"`)
}
