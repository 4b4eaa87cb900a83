// The committee's model: the kinds of loss, and the insurance programs to compare.
import json { Json }
import unicode
import ./bands
import ./coverage { Cause, Dollars, Layer, PercentPaid, Program, Sublimit, max_dollars }
import ./frequencies { Rate, TotalRate }
import ./sizes { Severity, Shape }

pub data Kind { name: Text, per_year: Rate, severity: Severity }

// The first program is always the one with no insurance.
pub data Model { kinds: List<Kind>, programs: List<Program> }

pub data Invalid { reason: Text }

pub fn Model.events_per_year(self) -> F64 { @kinds.sum(kind => kind.per_year) }

// These are the records of the model's file.
data ModelEntry is Json { losses: List<LossEntry>, programs: List<ProgramEntry> }

data LossEntry is Json {
  name: Name,
  per_year: Rate,
  shape: Shape = :lognormal,
  median: Dollars,
  one_in_100: Dollars,
  largest: Dollars,
} where 1 <= median <= one_in_100 <= largest, "must have 1 <= median <= one_in_100 <= largest"

data ProgramEntry is Json { name: Name, layers: List<LayerEntry> }

data LayerEntry is Json {
  name: Name,
  deductible: Dollars,
  event_limit: Dollars,
  yearly_cap: Dollars,
  premium: Dollars = 0,
  excludes: List<Name> = [],
  yearly_deductible: Dollars = 0,
  percent_paid: PercentPaid = 100,
  sublimits: List<SublimitEntry> = [],
}

data SublimitEntry is Json {
  name: Name,
  losses: List<Name> where not it.is_empty(), "can't be empty",
  yearly_cap: Int where 1 <= it <= max_dollars,
}

type Name = Text where is_printable(it), "can't be blank or have control characters"

fn is_printable(name: Str) -> Bool {
  not name.is_blank() and name.char_list().all(c => not c.is_unsafe_to_print() and c >= ' ')
}

// Names that differ only in their spacing, in invisible characters or in how an accent was typed
// would read the same in a report.
fn as_read(name: Str) -> Text {
  var visible = ""
  for c in name.chars {
    if not unicode.is_default_ignorable(c) { visible.push_char(c) }
  }

  unicode.nfc(unicode.words(visible).join(" "))
}

pub fn Model.program_named(self, name: Str) -> read Program? {
  wanted = as_read(name)
  @programs.first_where(program => as_read(program.name) == wanted)
}

// Returns the position of each name. `plural` says what they name, for the message.
fn index_names(names: [Text], plural: Str) -> Map<Text, Size> {
  var positions = Map<Text, Size>(), seen = Set<Text>()
  for position, name in names {
    if not seen.add(as_read(name)) { fail Invalid { reason: "two {plural} are named \"{name}\"" } }
    positions[name] = position
  }

  positions
}

fn LossEntry.kind(self) -> Kind {
  severity = Severity { shape: @shape, median: @median, one_in_100: @one_in_100, largest: @largest }
  Kind { name: @name, per_year: @per_year, severity }
}

fn LayerEntry.sublimit_by_cause(self, causes: Map<Text, Cause>) -> List<Size?> {
  if @sublimits.is_empty() { return [] }

  var places = List<Size?>.filled(causes.size, none), excluded = Set.of(@excludes)
  for place, sublimit in @sublimits {
    for name in sublimit.losses {
      listing = "sublimit \"{sublimit.name}\" of layer \"{@name}\" lists \"{name}\""
      cause = causes.get(name)
        else fail Invalid { reason: "{listing}, which isn't one of the losses" }
      if excluded.has(name) {
        fail Invalid { reason: "{listing}, which that layer excludes" }
      }

      if places[cause] is some(other) {
        fail Invalid { reason: "{listing}, which is already in \"{@sublimits[other].name}\"" }
      }

      places[cause] = place
    }
  }

  places
}

fn LayerEntry.layer(self, causes: Map<Text, Cause>) -> Layer {
  // A misspelled exclusion would quietly widen the coverage, so it's refused.
  excluded: List<Cause> = @excludes.map(name => causes.get(name) else fail Invalid {
    reason: "layer \"{@name}\" excludes \"{name}\", which isn't one of the losses",
  })

  _ = index_names(@sublimits.map(entry => entry.name), "sublimits of layer \"{@name}\"")
  Layer {
    name: @name,
    deductible: @deductible,
    event_limit: @event_limit,
    yearly_cap: @yearly_cap,
    premium: @premium,
    excluded,
    yearly_deductible: @yearly_deductible,
    percent_paid: @percent_paid,
    sublimits: @sublimits.map(entry => Sublimit { name: entry.name, yearly_cap: entry.yearly_cap }),
    sublimit_by_cause: @sublimit_by_cause(causes),
  }
}

fn ProgramEntry.program(self, causes: Map<Text, Cause>) -> Program {
  _ = index_names(@layers.map(entry => entry.name), "layers of \"{@name}\"")
  layers = @layers.map(entry => entry.layer(causes))
  Program { name: @name, layers: layers.sorted_by(layer => layer.deductible) }
}

pub spec fn Model.has_no_shared_band(self) -> Bool {
  every program in @programs { bands.has_none_shared(program, @kinds.size) }
}

fn Model.refuse_shared_bands(self) {
  claim succeeds == @has_no_shared_band()

  for program in @programs {
    (i, j) = bands.find_shared(program, @kinds.size) else continue
    fail Invalid {
      reason: "layers \"{program.layers[i].name}\" and \"{program.layers[j].name}\" of "
        + "\"{program.name}\" may share a band, since they have the same deductible, a kind of "
        + "loss in common and percents that add up to 100 or less. Write shares of one band as "
        + "one layer with their percents added",
    }
  }
}

pub fn parse(source: [u8]) -> Model {
  claim if succeeds { result.has_no_shared_band() }

  file = json.decode_strict<ModelEntry>(source) catch e { fail Invalid { reason: "{e}" } }
  causes = index_names(file.losses.map(entry => entry.name), "losses")

  var programs: List<Program> = [Program { name: "No insurance", layers: [] }]
  for entry in file.programs { programs.push(entry.program(causes)) }
  _ = index_names(programs.map(program => program.name), "programs")

  model = Model { kinds: file.losses.map(entry => entry.kind()), programs }
  if TotalRate.of(model.events_per_year()) is none {
    fail Invalid { reason: "the losses' per_year must add up to above 0, and at most 1,000,000" }
  }

  model.refuse_shared_bands()
  model
}
