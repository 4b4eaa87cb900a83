# oploss

Simulates years of outages, errors and lawsuits through layered insurance, and shows a risk
committee what the bank would still have to pay.

    stet build
    tmp/main report examples/bank.json --years 200000
    tmp/main year examples/bank.json 44759 Tower

`report` sets the programs side by side, with no insurance as the first. For each it also shows how
the layers were used, and which kinds of loss make up its worst years. Here's part of that:

    Retained in a bad year     No insurance        Current          Tower
      50% (1 in 2)               15,867,502     13,218,015     15,264,372
      90% (1 in 10)              31,846,335     23,254,544     22,692,831
      99% (1 in 100)             81,819,233     68,663,128     31,906,998
      99.9% (1 in 1,000)        242,382,414    230,505,464    105,598,468
      99.99% (1 in 10,000)      704,395,305    694,395,305    602,640,563  UNRELIABLE
      Worst simulated         2,029,047,889  2,009,727,013  2,026,708,692
        in year                      198161         198161          44759
    UNRELIABLE: 99.99% has 20 years beyond it, and needs 100, which takes a run of 1,000,000.

    Tower: its worst 200 years (beyond 99.9%)
      Kind of loss       Average loss     Retained    Share  Years as the largest
      rogue trading       247,237,095  247,237,095   74.14%                   142
      data breaches       103,832,444   46,714,708   14.01%                    39

A program's worst years are marked UNRELIABLE if the bank retains something in fewer than 100 of
them, even in none, since their split then rests on too few losses.

`year` lists every loss of one simulated year, with what each layer paid and what the bank retained.
It finds the program however its name's spaces, accents and invisible characters were typed, and
prints the model's spelling. Case counts.

| Option | What it does |
|-|-|
| `--seed N` | Chooses the years, for both commands. It's 1 by default. |
| `--years N` | How many years to simulate. It's a million by default, and a billion at most. |
| `-p PERCENT` | Shows this percentile in place of the usual five. It can be repeated. |
| `--worst PERCENT` | The years beyond this percentile count as the worst. It's 99.9 by default. |
| `--plain` | Settles one loss at a time, in place of a year in each SIMD lane, and sorts all the years. |
| `--csv` | Prints just the report's comparison, as a table for a spreadsheet. |

It exits with 1 if the model can't be used, 2 for a wrong command line, and 3 if output was lost.
If one of its checks on itself fails, it prints no report and exits with 101. A closed pipe, as
with `| head`, ends it quietly with 141.

### For a spreadsheet
`tmp/main report examples/bank.json --csv -p 99 -p 99.9` prints the comparison as comma-separated
values, with the report's own amounts in whole dollars:

    Figure,No insurance,Current,Tower
    Average losses,20181743,20181743,20181743
    Average insured,0,3670595,3808780
    Average retained,20181743,16511148,16372963
    Premiums,0,4200000,5300000
    Average retained plus premiums,20181743,20711148,21672963
    Retained at 99%,82249642,69205972,31983440
    Retained at 99.9%,255835503,243840997,114863832
    Worst simulated,2050684512,2029320180,2027698045

A percentile with too few years beyond it is labeled as in `Retained at 99.99% (UNRELIABLE)`, and
the report without `--csv` says how long a run it needs. `--worst` changes nothing in the table,
but the run does the same work and checks as the report's, so it still affects time and memory.

A program's name that begins with `=`, `+`, `-` or `@` gets a `'` in front, so that it isn't taken
for a formula. One with a comma or a double quote is put in double quotes, with its own doubled.

## The model
A model is a JSON file, like [examples/bank.json](examples/bank.json), with a list of `losses` and a
list of `programs`. Amounts are whole dollars, up to a trillion.

| A kind of loss has | |
|-|-|
| `name` | |
| `per_year` | The average number of events in a year. All kinds together can have a million. |
| `median` | Half of the events cost more than this. |
| `one_in_100` | One event in 100 costs more than this. |
| `largest` | The most that one event can cost. One that would cost more costs this. |
| `shape` | `lognormal` (the default), or `pareto` for a heavier tail. |

A program has a `name` and `layers`.

| A layer has | |
|-|-|
| `name` | |
| `deductible` | It's offered only the part of each event that's above this, counting from the loss's first dollar. A layer of "$20M excess of $5M" has a deductible of $5M. |
| `event_limit` | The most that it's offered of one event. |
| `yearly_cap` | The most that it covers in a year. |
| `premium` | Its price for a year (optional). |
| `excludes` | The names of the kinds of loss that it doesn't cover (optional). |
| `yearly_deductible` | The bank bears this much of what the layer is offered in a year. It's 0 by default. |
| `sublimits` | Smaller caps for some kinds of loss, within the layer's own (optional). |
| `percent_paid` | The percent that it pays of what it covers, from 1 to 100 (the default), with two decimals at most. |

A sublimit is written as `{"name": "cyber", "losses": ["outages", "data breaches"], "yearly_cap":
25000000}`, and those kinds share that amount, which is at least $1. It needs a name of its own in
its layer, and at least one loss. A loss can be listed only once among a layer's sublimits, and not
at all if the layer excludes it.

### How a loss is settled
Layers go from the lowest deductible up, and in the order that they're listed if they tie. For each
loss that a layer doesn't exclude:
1. It's *offered* the dollars above both its deductible and whatever earlier layers took, up to its
   event limit.
2. The bank bears the first of those, until the yearly deductible is used up. They wear down neither
   the cap nor a sublimit.
3. It *covers* the rest, as far as what's left of its cap and of the kind's sublimit allows. Both
   wear down by that much. So they're for 100% of the layer, and 90% of a $20M cap pays $18M at most.
4. It *pays* whatever brings its payments for the year to its percent of all that it has covered,
   rounded down. At 50%, covering $1 twice pays $0 and then $1.

The layer has *taken* the dollars of steps 2 and 3, so no later layer pays the bank's part of them.
A later layer can drop down to those that a cap or a sublimit cut off. The bank retains whatever no
layer pays, and all terms are whole again each year.

`year`, "Insured" and "Average paid" show what's really paid. A cap counts as used up when the layer
has covered that much.

[examples/quoted.json](examples/quoted.json) gives the Tower a $10M yearly deductible on its primary,
$25M for data breaches on each excess layer, and 90% paid throughout. That takes its 1-in-1,000 year
from $115M to $157M. `tmp/main report examples/quoted.json` also shows how many years ended with
nothing left of each yearly deductible and sublimit:

    Tower as quoted: its yearly deductibles and sublimits
      Term                               Amount   Years used up
      primary: yearly deductible     10,000,000  98,116 (9.81%)
      first excess: cyber sublimit   25,000,000   2,228 (0.22%)
      second excess: cyber sublimit  25,000,000     743 (0.07%)

### Insurers who share a band
The percents of overlapping layers never add up, since a later layer isn't offered what an earlier
one took. So write shares of one band as one layer with their percents added. Two insurers who each
pay 50% of $10M excess of $1M are one layer that pays 100%.

A model can't say whether layers share a band or follow each other, so both commands refuse it if
two layers of one program have:
- the same `deductible`,
- `percent_paid` values that add up to 100 or less, and
- some kind of loss that neither excludes.

Their other terms and their places in the list don't matter. Any other overlap is settled as above,
with no warning, so a layer that pays a part and is settled first can leave the bank worse off. If
one that pays 50% is listed before one that pays 100% of the same band, the bank gets only half of
the dollars that the first takes, where the second alone would have paid them all.

## Speed
These are for four cores. The large bank is the model that `examples/large_bank.sh` prints, with 56
kinds of loss, 2,000 events a year and eight programs.

| Report | Losses | AVX-512 | AVX2 | Memory |
|-|-|-|-|-|
| The large bank, 2 million years | 4 billion | 2.3 s | 5.8 s | 9 MB |
| The same with `--worst 99` | 4 billion | 2.4 s | 5.9 s | 11 MB |
| The example, 20 million years | 5 billion | 1.9 s | 5.9 s | 7 MB |
| The example, a billion years | 250 billion | 94 s | | 63 MB |

Layers that overlap take about twice as long as stacked ones, and so do losses that average more
than about $8 million, or common ones whose `largest` is hardly above their `one_in_100`.

The quoted example takes about as long as it would without its terms. With a yearly deductible,
three sublimits and 90% paid on every layer (`examples/large_bank.sh stacked quoted`), the large
bank takes twice as long. Each sublimit adds to that: 2.5 times with eight on every layer, and
nearly 4 times with one for each kind of loss. Its 65 layers take about 3 times as long with those
three sublimits if there are only a few events a year.

Years that tie don't slow a run down. A billion years of eight programs take 25 to 30 s and under
200 MB, with rare losses (test/rare.json) or with stop-loss cover (test/stop_loss.json).

A report keeps each program's worst years, at 16 bytes each, and only the few others that lie near a
percentile. Very rarely those turn out to be the wrong ones, and it runs the years again, which takes
longer and changes no answer.

Checking some years against a plain run adds up to about 2% to a long report. It adds 0.01 s to even
the shortest one of the large bank, and more with more layers.

`--plain` takes 2 s for a million years of the example, and keeps 16 bytes for each year and program.

## What's proved, and what's tested
The proofs hold for any layers and any losses. They don't cover reading the model, printing the
answers, or that a report finishes. Those are only tested, along with the other steps in the last
list below.

**Proved of a model,** once it's read: no loss is drawn for one in which two layers share a band,
and that check refuses no other model.

**Proved of settling a loss,** in `year`, `--plain` and the default report:
- The loss splits exactly into insured and retained whole dollars, and neither is negative.
- A layer has paid exactly its percent of what it has covered so far that year, rounded down.
- No layer covers anything until its yearly deductible is used up, or past its yearly cap or a
  sublimit. Over a year, the kinds under a sublimit get no more than it between them.
- No layer pays past its per-event limit, more than the part of the loss above its deductible, or
  anything for a cause that it excludes.
- No dollar is paid twice, however the layers overlap, and no layer pays the bank's part of what an
  earlier one took.
- If a layer covers the cause, and still has room under its event limit, cap and sublimit afterward,
  the bank retains no more than that layer's deductible. The only extra is what the layers' yearly
  deductibles and percents leave to the bank.
- In `year`, each loss's payments are exactly what the rules give, after the year's earlier losses.

**Proved of the SIMD run,** which the default report uses:
- It matches the plain run. For any batch of years, it gives the same retained amount in each year,
  the same total paid by each layer, and the same number of years in which each cap, yearly
  deductible and sublimit is used up.
- For speed, it first sorts the layers into groups. That step isn't proved, but is checked at the
  start of every run, and any grouping that passes is proved to pay the right amounts.

**Proved of percentiles,** given what's retained in each year:
- With or without `--plain`, a percentile is the smallest amount that at least that percent of the
  years stay within.
- In the default report, the total behind the average retained is exact, and so is the worst amount.
  The worst years have the largest amounts, and the year that's named as the very worst is one of
  them. That those amounts belong to those years is checked, as below.
- A percentile's row, or its label with `--csv`, is marked unreliable just when fewer than 100 years
  lie beyond it. That goes by rank, so years that tie with it can count, even ones with no loss.
- In the default report, the heading of a program's worst years is marked just when fewer than 100
  of them have anything retained.

**Checked on every default report,** which stops if there's a difference. The proofs are about the
source, so these also watch the compiled code on your processor:
- Every program's worst years are drawn and settled again without SIMD, by code that's proved to
  follow the same rules. Their totals have to match, and none can be listed twice. Each is settled
  for the other programs too, to catch a year that should have been among their worst.
- The first 16 years, 16 more in each half million, and each program's very worst year go through
  the plain run too. Each year's retained amount and each layer's total payments have to match.

**Only tested:**
- That each batch of years is counted once, whatever order the cores finish in, and that a report
  prints each number and mark in its place. The default report is compared with `--plain` on
  generated models of up to 70 kinds, 1,500 events a year, 60,000 years and more than 32 different
  lists of exclusions. test/by_hand.py, which needs Python, works out short reports with none of
  the program's code.
- That the `--csv` table has the report's amounts and marks in their places, and how it writes
  names.
- That a report seldom has to run its years again, and that the layers' grouping passes its check.
- That years that tie don't slow a run down. test/speed.py times short runs, and slow/billion.sh,
  which is run by hand, the longest.
- Which of the years that tie count as the worst, adding up the worst years by kind of loss, and
  adding up the layers' payments and used-up years across batches. With `--plain`, gathering the
  years, choosing the worst ones and counting those that have anything retained.
- That losses come as often, and are as large, as the model says, against published tables and the
  distributions' formulas.
- Reading the model. That includes its percents, which losses an exclusion or a sublimit names, what
  a refusal says, and that layers with the same deductible pay in the order that they're listed.
- The averages, the shares and the layout, in the report and in `year`.

[src/settlement.stet](src/settlement.stet) states exactly what each layer pays. `stet doc FILE --code`
prints a file without its proofs.
