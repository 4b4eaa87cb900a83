# oploss

Simulates years of outages, errors and lawsuits through layered insurance, and shows a risk
committee what the bank would still have to pay.

    stet build
    tmp/main report examples/bank.json --years 200000
    tmp/main year examples/bank.json 44759 Tower

`report` sets the programs side by side, with no insurance as the first. For each it also shows how
the layers were used, and which kinds of loss make up its worst years. Here's part of that:

    Retained in a bad year     No insurance        Current          Tower
      50% (1 in 2)               15,867,502     13,218,015     15,264,372
      90% (1 in 10)              31,846,335     23,254,544     22,692,831
      99% (1 in 100)             81,819,233     68,663,128     31,906,998
      99.9% (1 in 1,000)        242,382,414    230,505,464    105,598,468
      99.99% (1 in 10,000)      704,395,305    694,395,305    602,640,563  UNRELIABLE
      Worst simulated         2,029,047,889  2,009,727,013  2,026,708,692
        in year                      198161         198161          44759
    UNRELIABLE: 99.99% has 20 years beyond it, and needs 100, which takes a run of 1,000,000.

    Tower: its worst 200 years (beyond 99.9%)
      Kind of loss       Average loss     Retained    Share  Years as the largest
      rogue trading       247,237,095  247,237,095   74.14%                   142
      data breaches       103,830,680   46,712,943   14.01%                    39

`year` lists every loss of one simulated year, with what each layer paid and what the bank retained.

| Option | What it does |
|-|-|
| `--seed N` | Chooses the years, for both commands. It's 1 by default. |
| `--years N` | How many years to simulate. It's a million by default, and a billion at most. |
| `-p PERCENT` | Shows this percentile in place of the usual five. It can be repeated. |
| `--worst PERCENT` | The years beyond this percentile count as the worst. It's 99.9 by default. |
| `--plain` | Settles one loss at a time, in place of a year in each SIMD lane. |

It exits with 1 if the model can't be used, 2 for a wrong command line, and 3 if output was lost.

## The model
A model is a JSON file, like [examples/bank.json](examples/bank.json), with a list of `losses` and a
list of `programs`. Amounts are whole dollars, up to a trillion.

| A kind of loss has | |
|-|-|
| `name` | |
| `per_year` | The average number of events in a year. All kinds together can have a million. |
| `median` | Half of the events cost more than this. |
| `one_in_100` | One event in 100 costs more than this. |
| `largest` | The most that one event can cost. One that would cost more costs this. |
| `shape` | `lognormal` (the default), or `pareto` for a heavier tail. |

A program has a `name` and `layers`.

| A layer has | |
|-|-|
| `name` | |
| `deductible` | It pays only for the part of an event that's above this. |
| `event_limit` | The most that it pays for one event. |
| `yearly_cap` | The most that it pays in a year. |
| `premium` | Its price for a year (optional). |
| `excludes` | The names of the kinds of loss that it doesn't cover (optional). |

## Speed
A million years of the example are 250 million losses. On four cores they take 0.26 s with AVX-512,
0.47 s with AVX2 and 2.4 s with `--plain`. A run needs about 16 bytes of memory for each year and
program, so 20 million years of the example take 0.9 GB.

## What's proved, and what's tested
Proved of the plain code that settles a loss, for any layers and any losses:
- The loss splits exactly into insured and retained whole dollars, and neither is negative.
- No layer pays past its yearly cap or its per-event limit, more than the part of the loss above its
  deductible, or anything for a cause that it excludes.
- If a layer covers the cause and ends short of both its limit and its cap, the bank retains no more
  than that layer's deductible.

Proved of percentiles, given each year's amount:
- A percentile is the smallest amount that at least that percent of the years stay within.
- Its row in the report is marked unreliable just when fewer than 100 years lie beyond it.

Only tested:
- **That the SIMD run matches the plain one,** year by year and to the dollar, on generated models.
  So the rules above are proved for `year` and `--plain`, and tested for the default report. Every
  report also settles its worst years again plainly, and stops if a total differs.
- That overlapping layers never pay the same dollar, against a model that pays a dollar at a time.
- That losses come as often, and are as large, as the model says, against published tables.
- Reading the model, adding up the years, choosing and marking the worst ones, and the layout.
