# oploss

Simulates years of outages, errors and lawsuits through layered insurance, and shows a risk
committee what the bank would still have to pay.

    stet build
    tmp/main report examples/bank.json --years 200000
    tmp/main year examples/bank.json 44759 Tower

`report` sets the programs side by side, with no insurance as the first. For each it also shows how
the layers were used, and which kinds of loss make up its worst years. Here's part of that:

    Retained in a bad year     No insurance        Current          Tower
      50% (1 in 2)               15,867,502     13,218,015     15,264,372
      90% (1 in 10)              31,846,335     23,254,544     22,692,831
      99% (1 in 100)             81,819,233     68,663,128     31,906,998
      99.9% (1 in 1,000)        242,382,414    230,505,464    105,598,468
      99.99% (1 in 10,000)      704,395,305    694,395,305    602,640,563  UNRELIABLE
      Worst simulated         2,029,047,889  2,009,727,013  2,026,708,692
        in year                      198161         198161          44759
    UNRELIABLE: 99.99% has 20 years beyond it, and needs 100, which takes a run of 1,000,000.

    Tower: its worst 200 years (beyond 99.9%)
      Kind of loss       Average loss     Retained    Share  Years as the largest
      rogue trading       247,237,095  247,237,095   74.14%                   142
      data breaches       103,830,680   46,712,943   14.01%                    39

`year` lists every loss of one simulated year, with what each layer paid and what the bank retained.

| Option | What it does |
|-|-|
| `--seed N` | Chooses the years, for both commands. It's 1 by default. |
| `--years N` | How many years to simulate. It's a million by default, and a billion at most. |
| `-p PERCENT` | Shows this percentile in place of the usual five. It can be repeated. |
| `--worst PERCENT` | The years beyond this percentile count as the worst. It's 99.9 by default. |
| `--plain` | Settles one loss at a time, in place of a year in each SIMD lane, and sorts all the years. |

It exits with 1 if the model can't be used, 2 for a wrong command line, and 3 if output was lost.

## The model
A model is a JSON file, like [examples/bank.json](examples/bank.json), with a list of `losses` and a
list of `programs`. Amounts are whole dollars, up to a trillion.

| A kind of loss has | |
|-|-|
| `name` | |
| `per_year` | The average number of events in a year. All kinds together can have a million. |
| `median` | Half of the events cost more than this. |
| `one_in_100` | One event in 100 costs more than this. |
| `largest` | The most that one event can cost. One that would cost more costs this. |
| `shape` | `lognormal` (the default), or `pareto` for a heavier tail. |

A program has a `name` and `layers`.

| A layer has | |
|-|-|
| `name` | |
| `deductible` | It pays only for the part of an event that's above this. |
| `event_limit` | The most that it pays for one event. |
| `yearly_cap` | The most that it pays in a year. |
| `premium` | Its price for a year (optional). |
| `excludes` | The names of the kinds of loss that it doesn't cover (optional). |

## Speed
These are for four cores. The large bank is the model that `examples/large_bank.sh` prints, with 56
kinds of loss, 2,000 events a year and eight programs.

| Report | Losses | AVX-512 | AVX2 | Memory |
|-|-|-|-|-|
| The large bank, 2 million years | 4 billion | 2.3 s | 5.8 s | 9 MB |
| The same with `--worst 99` | 4 billion | 2.4 s | 5.9 s | 11 MB |
| The example, 20 million years | 5 billion | 1.9 s | 5.9 s | 7 MB |
| The example, a billion years | 250 billion | 94 s | | 63 MB |

Layers that overlap take about twice as long as stacked ones, and so do losses that average more
than about $8 million.

A report keeps each program's worst years, at 16 bytes each, and only the few others that lie near a
percentile. Very rarely those turn out to be the wrong ones, and it runs the years again, which takes
longer and changes no answer.

`--plain` takes 2 s for a million years of the example, and keeps 16 bytes for each year and program.

## What's proved, and what's tested
Proved of the plain code that settles a loss, for any layers and any losses:
- The loss splits exactly into insured and retained whole dollars, and neither is negative.
- No layer pays past its yearly cap or its per-event limit, more than the part of the loss above its
  deductible, or anything for a cause that it excludes.
- If a layer covers the cause and ends short of both its limit and its cap, the bank retains no more
  than that layer's deductible.

Proved of percentiles:
- With `--plain`, given each year's amount, a percentile is the smallest amount that at least that
  percent of the years stay within.
- In any report, its row is marked unreliable just when fewer than 100 years lie beyond it.

Only tested:
- **That the SIMD run matches the plain one,** year by year and to the dollar, on generated models.
  So the rules for settling a loss are proved for `year` and `--plain`, and tested for the default
  report. Every report also draws and settles its worst years again without SIMD, and stops if a
  total differs.
- **That the default report's percentiles, worst years and their kinds of loss are those of
  `--plain`,** on generated models, and whatever order the cores finish in.
- That overlapping layers never pay the same dollar, against a model that pays a dollar at a time.
- That losses come as often, and are as large, as the model says, against published tables.
- Reading the model, adding up the years, choosing and marking the worst ones, and the layout.
