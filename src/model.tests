import sim
import ./frequencies { Counts }
import ./samples { bank_json, small_json }

// Returns why a model is refused.
fn reason_for(source: Str) -> Text {
  _ = parse(source) catch e { return e.reason }
  "accepted"
}

// The same, for the small model after this edit.
fn refusal(from: Str, to: Str) -> Text { reason_for(small_json.replace(from, to)) }

fn decimal(hundredths: Int) -> Text { "{hundredths / 100}.{(hundredths % 100).zero_pad(2)}" }

// A whole model.

test "a model is read, with its layers in the order that they pay" {
  outage = Severity { shape: :lognormal, median: 10, one_in_100: 50, largest: 90 }
  suit = Severity { shape: :pareto, median: 40, one_in_100: 400, largest: 5000 }
  low = Layer { name: "low", deductible: 5, event_limit: 25, yearly_cap: 75, premium: 3 }
  top = Layer { name: "top", deductible: 30, event_limit: 40, yearly_cap: 60, excluded: [1] }
  expect parse(small_json) == Model {
    kinds: [
      Kind { name: "outage", per_year: 2.0, severity: outage },
      Kind { name: "suit", per_year: 0.5, severity: suit },
    ],
    programs: [
      Program { name: "No insurance", layers: [] },
      Program { name: "A", layers: [low, top] },
    ],
  }
}

test "layers with the same deductible stay as they were listed" {
  layers = parse(small_json.replace(`"deductible": 5`, `"deductible": 30`)).programs[1].layers
  expect layers.map(layer => layer.name) == ["top", "low"]
}

test "a mistake in a model is refused, with its place" {
  expect refusal(`"excludes"`, `"exclude"`)
    == `"programs[0].layers[0]": line 9: exclude isn't allowed here. Did you mean excludes?`
  expect refusal(": 5,", each(": -5,", ": 1000000000001,"))
    == `"programs[0].layers[1].deductible": must be 0 to 1000000000000`
  expect refusal(": 5,", ": 5.5,") == `"programs[0].layers[1].deductible": must be a whole number`
  expect refusal(`"yearly_cap": 75, `, "") == `"programs[0].layers[1].yearly_cap": is needed`
  expect refusal(": 90", ": 49") == `"losses[0]": must have 1 <= median <= one_in_100 <= largest`
  expect refusal("0.5", each("-1", `"NaN"`)) == `"losses[1].per_year": must be from 0 to 1,000,000`
  expect refusal("pareto", "normal") == `"losses[1].shape": must be lognormal or pareto`
  expect refusal("top", each(" ", `a\nb`, `a\u001bb`))
    == `"programs[0].layers[0].name": can't be blank or have control characters`
}

test "a damaged model is read or refused, and never panics" (position: u16, new_byte: u8?) {
  var source = copy bank_json.bytes
  at = Int(position) % source.size
  if new_byte is some(byte) { source[at] = byte } else { source.truncate(at) }
  _ = parse(source) catch _ { return }
}

// How often losses come.

const bad_total = "the losses' per_year must add up to above 0, and at most 1,000,000"

test "there have to be some losses, and not too many" {
  expect parse(small_json.replace("0.5", "0").replace(": 2,", ": 0,")) fails Invalid {
    reason: bad_total,
  }

  expect refusal("0.5", "999999") == bad_total
  expect refusal("0.5", "999998") == "accepted"
  expect parse(`{"losses": [], "programs": []}`) fails Invalid { reason: bad_total }
}

// Reads a model whose losses have these rates.
fn with_rates(rates: [Text]) -> Model {
  losses = List.filled_by(rates.size, i => {
    `{"median": 1, "one_in_100": 1, "largest": 1, ` + "\"name\": \"{i}\", \"per_year\": {rates[i]}}"
  })

  parse(`{"programs": [], "losses": [` + losses.join(", ") + "]}")
}

test "rates that add up to exactly a million are accepted" {
  expect with_rates(["999999.4", "0.3", "0.3"]) succeeds
}

test "any split of a million events a year can be run, and a hundredth more is refused" (
  parts: [u16],
) {
  hundredths: List<Int> = parts.first_items(40).map(part => Int(part))
  rest = 100_000_000 - hundredths.sum()
  rates = ([rest] + hundredths).map(amount => decimal(amount))
  expect Counts(with_rates(rates).events_per_year()).count(0.5) == 1_000_000
  expect with_rates(rates + [decimal(1)]) fails Invalid { reason: bad_total }
}

// A layer's yearly deductible and percent.

// The small model's layer "top" gets these fields.
fn refusal_of_terms(fields: Str) -> Text { refusal(`"excludes"`, fields + `, "excludes"`) }

fn top_with(fields: Str) -> Layer {
  parse(small_json.replace(`"excludes"`, fields + `, "excludes"`)).programs[1].layers[1]
}

test "a yearly deductible is whole dollars, from 0 to a trillion" {
  amount: Int = each(0, 1_000_000_000_000)
  expect top_with("\"yearly_deductible\": {amount}").yearly_deductible == amount

  field = `"programs[0].layers[0].yearly_deductible": `
  expect refusal_of_terms(`"yearly_deductible": ` + each("-1", "1000000000001"))
    == field + "must be 0 to 1000000000000"
  expect refusal_of_terms(`"yearly_deductible": 0.5`) == field + "must be a whole number"
}

test "every percent with two decimals is read exactly" {
  for units in 100..=10_000 {
    expect top_with(`"percent_paid": ` + decimal(units)).percent_paid.units == units
  }
}

test "a percent that's out of range or too fine is refused" {
  field = `"programs[0].layers[0].percent_paid": `
  expect refusal_of_terms(`"percent_paid": ` + each("0", "0.9", "0.99", "100.01", "-90"))
    == field + "must be from 1 to 100"
  expect refusal_of_terms(
    `"percent_paid": ` + each("57.355", "99.999999999999999999", "null", "1e30")
  ).starts_with(field)
}

// Sublimits.

fn sublimit(name: Str, losses: Str, yearly_cap: Str = "9") -> Text {
  "\{\"name\": \"{name}\", \"losses\": [{losses}], \"yearly_cap\": {yearly_cap}}"
}

fn refusal_of_sublimits(listed: [Text]) -> Text {
  refusal_of_terms(`"sublimits": [` + listed.join(", ") + "]")
}

test "sublimits stay as they were listed, and a layer can name one as another does" {
  listed = [sublimit("legal", `"suit"`, "1000000000000"), sublimit("cyber", `"outage"`, "1")]
  source = small_json
    .replace(`"premium"`, `"sublimits": [` + listed.join(", ") + `], "premium"`)
    .replace(`"excludes"`, `"sublimits": [` + listed[1] + `], "excludes"`)
  [low, top] = parse(source).programs[1].layers else panic("there are two layers")
  cyber = Sublimit { name: "cyber", yearly_cap: 1 }
  expect low.sublimits == [Sublimit { name: "legal", yearly_cap: max_dollars }, cyber]
  expect low.sublimit_for(0) == 1 and low.sublimit_for(1) == 0
  expect top.sublimits == [cyber]
  expect top.sublimit_for(0) == 0 and top.sublimit_for(1) is none
}

test "a sublimit needs an amount, some losses and a name of its own" {
  field = `"programs[0].layers[0].sublimits[0].`
  expect refusal_of_sublimits([sublimit("a", `"outage"`, each("0", "-1", "1000000000001"))])
    == field + `yearly_cap": must be 1 to 1000000000000`
  expect refusal_of_sublimits([sublimit("a", "")]) == field + `losses": can't be empty`
  expect refusal_of_sublimits([sublimit(" ", `"outage"`)])
    == field + `name": can't be blank or have control characters`
  expect refusal_of_sublimits([sublimit(each("a", "a "), `"outage"`), sublimit("a", `"suit"`)])
    == `two sublimits of layer "top" are named "a"`
}

test "a sublimit's loss has to be known, covered and listed once" {
  expect refusal_of_sublimits([sublimit("a", `"outages"`)])
    == `sublimit "a" of layer "top" lists "outages", which isn't one of the losses`
  expect refusal_of_sublimits([sublimit("a", `"outage", "suit"`)])
    == `sublimit "a" of layer "top" lists "suit", which that layer excludes`
  expect refusal_of_sublimits([sublimit("a", `"outage", "outage"`)])
    == `sublimit "a" of layer "top" lists "outage", which is already in "a"`
  expect refusal_of_sublimits([sublimit("a", `"outage"`), sublimit("b", `"outage"`)])
    == `sublimit "b" of layer "top" lists "outage", which is already in "a"`
}

// Shared bands.

// A layer's terms that decide whether it shares a band. `units` are hundredths of a percent.
data Stake { name: Text, deductible: Int, units: Int, excludes: Text }

fn any_stake(name: Str) -> Stake {
  exclusions: List<Text> = ["", `"outage"`, `"suit"`, `"suit", "suit"`, `"suit", "outage"`]
  Stake {
    name,
    deductible: Sim.below(2),
    units: sim.one_of([100, 4999, 5000, 5001, 9900, 10_000]),
    excludes: sim.one_of(exclusions),
  }
}

fn Stake.with_any_terms(self) -> Text {
  "\{\"name\": \"{@name}\", \"deductible\": {@deductible}, \"excludes\": [{@excludes}], "
    + "\"percent_paid\": {decimal(@units)}, \"event_limit\": {Sim.below(3)}, "
    + "\"yearly_cap\": {Sim.below(3)}, \"yearly_deductible\": {Sim.below(3)}}"
}

fn Stake.shares_with(self, other: Stake) -> Bool {
  @name != other.name
    and @deductible == other.deductible
    and @units + other.units <= 10_000
    and ["outage", "suit"].any(kind => not (@excludes + other.excludes).contains(kind))
}

test "a model is refused just when two layers share a band, and those are named" (has_suits: Bool) {
  stakes = List.filled_by(2 + Sim.below(7), i => any_stake("{i}"))
  layers = stakes.map(stake => stake.with_any_terms()).join(", ")
  source = small_json
    .replace("0.5", if has_suits { "0.5" } else { "0" })
    .replace(`"A",`, "\"B\", \"layers\": [{layers}] }, \{ \"name\": \"A\",")
  pairs = stakes.flat_map(a => {
    stakes.filter(b => a.shares_with(b)).map(b => "layers \"{a.name}\" and \"{b.name}\" of \"B\"")
  })

  _ = parse(source) catch e {
    expect pairs.any(pair => e.reason.starts_with(pair))
    return
  }

  expect pairs == []
}

// Names.

test "names have to be distinct, and an exclusion has to name a loss" {
  expect refusal(`["suit"]`, `["suits"]`)
    == `layer "top" excludes "suits", which isn't one of the losses`
  expect refusal(`"outage"`, `"suit"`) == `two losses are named "suit"`
  expect refusal(`"top"`, `"low"`) == `two layers of "A" are named "low"`
  expect refusal(`"A"`, `"No insurance"`) == `two programs are named "No insurance"`
}

test "a name that's repeated with a space after it is refused" {
  expect refusal(`"outage"`, `"suit "`) == `two losses are named "suit"`
}

// Returns the small model, with these names for its losses, its layers or its programs.
fn with_names(list: Str, first: Str, second: Str) -> Text {
  match list {
    "losses" => small_json.replace("outage", first).replace("suit", second)
    "layers" => small_json.replace("top", first).replace("low", second)
    else => small_json.replace(`"A",`, "\"{first}\", \"layers\": [] }, \{ \"name\": \"{second}\",")
  }
}

test "no two names in a list can read the same, however they were typed" {
  list = each("losses", "layers", "programs")
  spellings = [
    `caf\u00e9 fire`,
    ` caf\u00e9 fire`,
    `caf\u00e9 fire\u3000`,
    `caf\u00e9  fire`,
    `caf\u00e9\u00a0fire`,
    `caf\u00e9 fi\u00adre\u200b`,
    `cafe\u0301 fire`,
  ]

  for first in spellings {
    for second in spellings {
      expect reason_for(with_names(list, first, second)).starts_with("two {list}")
    }

    for other in ["cafe fire", `caf\u00e9fire`, `Caf\u00e9 fire`] {
      expect reason_for(with_names(list, first, other)) == "accepted"
    }
  }
}

test "an exclusion or a sublimit has to spell its loss exactly" {
  typed = each(`"outage "`, `"out\u00adage"`)
  expect refusal(`["suit"]`, "[{typed}]").ends_with("which isn't one of the losses")
  expect refusal_of_sublimits([sublimit("a", typed)]).ends_with("which isn't one of the losses")
}
