// The report for the committee.
import unicode
import ./coverage { Dollars, Program }
import ./events { Year }
import ./model { Kind, Model }
import ./percentiles { Percent, all_units }
import ./plain { LayerUse }
import ./plan { Plan }
import ./summary { Blame, Figures, Summary }

const unreliable = "UNRELIABLE"

// Lines up a column of labels, this many columns of numbers, and then any remarks.
fn aligned(rows: [List<Text>], numbers: Size) -> Text {
  unicode.format_table(rows, List.filled_by(numbers + 1, i => if i == 0 { :left } else { :right }))
}

fn row(label: Str, cells: [Text]) -> List<Text> {
  var all: List<Text> = [label]
  all.extend(cells)
  all
}

fn dollars_row(label: Str, amounts: [Int]) -> List<Text> {
  row(label, amounts.map(amount => amount.with_commas()))
}

// Divides to the nearest whole number.
fn rounded(total: i128, count: i128) -> Int {
  Int(total.div_round(count, :half_even) else panic("the count is above 0"))
}

fn share(part: i128, whole: i128) -> Text {
  hundredths = rounded(part * 10_000, whole)
  "{hundredths / 100}.{(hundredths % 100).zero_pad(2)}%"
}

fn percent_text(percent: Percent) -> Text { "{percent.text().without_trailing_zeros()}%" }

fn odds_text(percent: Percent) -> Text {
  units_beyond = all_units - percent.units
  about = if all_units % units_beyond == 0 { "" } else { "about " }
  "{about}1 in {rounded(all_units, units_beyond).with_commas()}"
}

fn years_text(years: Int) -> Text {
  if years == 1 { "1 year" } else { "{years.with_commas()} years" }
}

// Explains why what rests on the years beyond this percentile can't be trusted.
fn warning(percent: Percent, years: Year) -> Text {
  beyond = years_text(percentiles.years_beyond(percent, years))
  needed = percentiles.years_needed(percent).with_commas()
  "{unreliable}: {percent_text(percent)} has {beyond} beyond it, and needs "
    + "{percentiles.enough_years_beyond}, which takes a run of {needed}.\n"
}

// The amounts of an average year. Each list has one for every program.
data Averages {
  losses: List<Int>,
  insured: List<Int>,
  retained: List<Int>,
  premiums: List<Int>,
  costs: List<Int>,
}

fn Averages.new(programs: [Program], figures: [Figures], years: Year) -> Averages {
  retained = figures.map(own => rounded(own.total_retained, years))
  premiums = programs.map(program => program.layers.sum(layer => Int(layer.premium)))
  costs = List.filled_by(programs.size, p => retained[p] + premiums[p])

  // The first program has no insurance, so it retains every loss. What's insured is the difference,
  // so that the columns add up after rounding.
  losses = retained[0]
  insured = retained.map(amount => losses - amount)
  Averages { losses: List.filled(programs.size, losses), insured, retained, premiums, costs }
}

fn average_rows(programs: [Program], figures: [Figures], years: Year) -> List<List<Text>> {
  averages = Averages(programs, figures, years)
  [
    row("An average year", programs.map(program => program.name)),
    dollars_row("  Losses", averages.losses),
    dollars_row("  Insured", averages.insured),
    dollars_row("  Retained", averages.retained),
    dollars_row("  Premiums", averages.premiums),
    dollars_row("  Retained plus premiums", averages.costs),
  ]
}

fn percentile_row(plan: Plan, index: Size, figures: [Figures]) -> List<Text> {
  // The row has a mark after its amounts just when there are too few years beyond the percentile.
  claim result[figures.size + 1..]
    == if percentiles.is_reliable(plan.percentiles[index], plan.years) { [] } else { [unreliable] }

  percent = plan.percentiles[index]
  label = "  {percent_text(percent)} ({odds_text(percent)})"
  var cells = dollars_row(label, figures.map(own => own.at_percentiles[index]))
  if not percentiles.is_reliable(percent, plan.years) { cells.push(unreliable) }
  cells
}

fn comparison(programs: [Program], plan: Plan, figures: [Figures]) -> Text {
  var rows = average_rows(programs, figures, plan.years)
  rows.push([])
  rows.push(row("Retained in a bad year", programs.map(program => program.name)))
  for index in 0..plan.percentiles.size { rows.push(percentile_row(plan, index, figures)) }
  rows.push(dollars_row("  Worst simulated", figures.map(own => own.worst_retained)))
  rows.push(row("    in year", figures.map(summary => "{summary.worst_year}")))

  shaky = plan.percentiles.filter(percent => not percentiles.is_reliable(percent, plan.years))
  aligned(rows, programs.size) + shaky.map(percent => warning(percent, plan.years)).join("")
}

fn count_text(count: Size, years: Year) -> Text { "{count.with_commas()} ({share(count, years)})" }

fn layers_table(program: Program, usage: [LayerUse], years: Year) -> Text {
  var rows: List<List<Text>> = [["  Layer", "Premium", "Average paid", "Years with cap used up"]]
  for i, layer in program.layers {
    used = usage[i]
    rows.push(row("  {layer.name}", [
      layer.premium.with_commas(),
      rounded(used.paid, years).with_commas(),
      count_text(used.years_cap_used_up, years),
    ]))
  }

  aligned(rows, 3)
}

// Returns none if the program has no such terms.
fn terms_table(program: Program, usage: [LayerUse], years: Year) -> Text? {
  var terms = List<(Text, Dollars, Size)>()
  for i, layer in program.layers {
    used = usage[i]
    if layer.yearly_deductible > 0 {
      terms.push(
        ("{layer.name}: yearly deductible", layer.yearly_deductible, used.years_deductible_used_up)
      )
    }

    for s, sublimit in layer.sublimits {
      terms.push(
        (
          "{layer.name}: {sublimit.name} sublimit",
          sublimit.yearly_cap,
          used.years_sublimit_used_up[s],
        )
      )
    }
  }

  if terms.is_empty() { return none }
  var rows: List<List<Text>> = [["  Term", "Amount", "Years used up"]]
  for (name, amount, count) in terms {
    rows.push(row("  {name}", [amount.with_commas(), count_text(count, years)]))
  }

  aligned(rows, 2)
}

fn blame_table(kinds: [Kind], totals: [Blame], years: Size) -> Text {
  all = Blame {
    losses: totals.sum(kind => kind.losses),
    retained: totals.sum(kind => kind.retained),
    years_led: totals.sum(kind => Int(kind.years_led)),
  }

  var named = List.filled_by(kinds.size, cause => (kinds[cause].name, totals[cause]))
  named.sort_by(((_, total)) => -total.retained)
  named.push(("All", all))

  var rows: List<List<Text>> = [
    ["  Kind of loss", "Average loss", "Retained", "Share", "Years as the largest"],
  ]

  for (name, total) in named {
    rows.push(row("  {name}", [
      rounded(total.losses, years).with_commas(),
      rounded(total.retained, years).with_commas(),
      if all.retained == 0 { "-" } else { share(total.retained, all.retained) },
      total.years_led.with_commas(),
    ]))
  }

  aligned(rows, 4)
}

// With fewer years that have anything retained, the split by kind rests on too few losses.
const enough_retaining_years = 100

fn worst_heading(program: Program, plan: Plan, figures: Figures) -> Text {
  // The heading ends with a mark just when fewer than 100 of the years have anything retained.
  claim result.ends_with("UNRELIABLE\n") == (figures.retaining_count < 100)

  has_enough = figures.retaining_count >= enough_retaining_years
  mark = if has_enough { "" } else { "  {unreliable}" }
  "{program.name}: its worst {years_text(plan.worst_count())} "
    + "(beyond {percent_text(plan.worst_beyond)}){mark}\n"
}

pub fn text(bank: Model, plan: Plan, summaries: [Summary]) -> Text {
  var out = "{years_text(plan.years)} simulated with seed {plan.seed}. Amounts are in dollars.\n\n"
  out += comparison(bank.programs, plan, summaries.map(summary => summary.figures))
  for p, program in bank.programs {
    Summary { figures, blame } = summaries[p]
    if not program.layers.is_empty() {
      out += "\n{program.name}: its layers\n{layers_table(program, figures.layers, plan.years)}"
    }

    if terms_table(program, figures.layers, plan.years) is some(terms) {
      out += "\n{program.name}: its yearly deductibles and sublimits\n{terms}"
    }

    out += "\n{worst_heading(program, plan, figures)}"
    out += blame_table(bank.kinds, blame, plan.worst_count())
  }

  out
}

// A spreadsheet takes a cell that begins with one of these for a formula.
const formula_signs = ascii_set("=+-@")

// The csv package would mark or quote some names that have to be printed as they are.
fn csv_name(name: Str) -> Text {
  mark = if name.get(0) is some(first) and formula_signs.has(first) { "'" } else { "" }
  cell = "{mark}{name}"
  if cell.has(',') or cell.has('"') { "\"{cell.replace(`"`, `""`)}\"" } else { cell }
}

fn csv_line(label: Str, cells: [Text]) -> Text { "{row(label, cells).join(",")}\n" }

fn csv_dollars(label: Str, amounts: [Int]) -> Text {
  csv_line(label, amounts.map(amount => "{amount}"))
}

// The mark goes in the label, so that every line has as many cells and the amounts can be charted.
fn csv_percentile_label(percent: Percent, years: Year) -> Text {
  // The label ends with a mark just when fewer than 100 years lie beyond the percentile.
  claim result.ends_with(" (UNRELIABLE)") == (percentiles.years_beyond(percent, years) < 100)

  mark = if percentiles.is_reliable(percent, years) { "" } else { " ({unreliable})" }
  "Retained at {percent_text(percent)}{mark}"
}

// Returns just the comparison at the top of the report, as comma-separated values.
pub fn csv(programs: [Program], plan: Plan, summaries: [Summary]) -> Text {
  figures = summaries.map(summary => summary.figures)
  averages = Averages(programs, figures, plan.years)
  var out = csv_line("Figure", programs.map(program => csv_name(program.name)))
  out += csv_dollars("Average losses", averages.losses)
  out += csv_dollars("Average insured", averages.insured)
  out += csv_dollars("Average retained", averages.retained)
  out += csv_dollars("Premiums", averages.premiums)
  out += csv_dollars("Average retained plus premiums", averages.costs)
  for index, percent in plan.percentiles {
    amounts = figures.map(own => own.at_percentiles[index])
    out += csv_dollars(csv_percentile_label(percent, plan.years), amounts)
  }

  out + csv_dollars("Worst simulated", figures.map(own => own.worst_retained))
}
