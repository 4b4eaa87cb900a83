# oploss

oploss shows a bank's risk committee how bad a year of outages, errors and lawsuits could be, and
how much of it the bank would still have to pay under each insurance program that it might buy.

You give it a *model*, which says how often each kind of loss happens, how large it tends to be, and
what the programs are. A *program* is a set of insurance policies, which are called *layers*. oploss
simulates many years of losses, and puts the same losses through every program. Whatever no layer
pays is *retained* by the bank.

## A first report
Run `stet build` in this folder, which builds the command as `tmp/main`.

This is a whole model, which you can copy to begin your own. It has two kinds of loss, and one
program whose only layer covers lawsuits.

    $ cat examples/first.json
    {
      "losses": [
        { "name": "outages", "per_year": 3,
          "median": 100000, "one_in_100": 3000000, "largest": 20000000 },
        { "name": "lawsuits", "per_year": 1,
          "median": 300000, "one_in_100": 10000000, "largest": 50000000 }
      ],
      "programs": [
        { "name": "Basic", "layers": [
          { "name": "liability", "premium": 600000, "excludes": ["outages"],
            "deductible": 500000, "event_limit": 10000000, "yearly_cap": 15000000 }
        ] }
      ]
    }

It says that there are three outages in an average year, that half of them cost more than $100,000,
and that one in 100 costs more than $3 million. The layer pays the part of each lawsuit that's above
$500,000, up to $10 million for one lawsuit and $15 million in a year.

The `report` command simulates the years, and sets the programs beside having no insurance.

    $ tmp/main report examples/first.json --years 200000
    200,000 years simulated with seed 1. Amounts are in dollars.

    An average year           No insurance       Basic
      Losses                     1,795,079   1,795,079
      Insured                            0     552,327
      Retained                   1,795,079   1,242,752
      Premiums                           0     600,000
      Retained plus premiums     1,795,079   1,842,752

    Retained in a bad year    No insurance       Basic
      50% (1 in 2)                 973,448     817,163
      90% (1 in 10)              4,023,955   2,485,637
      99% (1 in 100)            13,370,382   8,001,799
      99.9% (1 in 1,000)        33,403,648  22,841,143
      99.99% (1 in 10,000)      52,349,190  41,810,576  UNRELIABLE
      Worst simulated           66,151,238  51,151,238
        in year                     135731      135731
    UNRELIABLE: 99.99% has 20 years beyond it, and needs 100, which takes a run of 1,000,000.

    No insurance: its worst 200 years (beyond 99.9%)
      Kind of loss  Average loss    Retained    Share  Years as the largest
      lawsuits        42,595,715  42,595,715   96.89%                   200
      outages          1,365,162   1,365,162    3.11%                     0
      All             43,960,876  43,960,876  100.00%                   200

    Basic: its layers
      Layer      Premium  Average paid  Years with cap used up
      liability  600,000       552,328              65 (0.03%)

    Basic: its worst 200 years (beyond 99.9%)
      Kind of loss  Average loss    Retained    Share  Years as the largest
      lawsuits        40,922,149  30,819,926   92.55%                   188
      outages          2,481,789   2,481,789    7.45%                    12
      All             43,403,938  33,301,715  100.00%                   200

### Reading the report
**An average year** shows what each program costs in the long run. Here the premium is a little more
than the layer pays on average.

**Retained in a bad year** shows percentiles of what the bank retains in a year. The row for 99%
says that one year in 100 leaves it with more than about $8 million to pay under Basic, against $13
million with no insurance.

A percentile is marked UNRELIABLE if fewer than 100 simulated years lie beyond it, and the report
says how long a run it needs. **A percentile with no mark is still an estimate, and varies with the
seed,** which is the number that chooses the random years. With
[examples/bank.json](examples/bank.json), 100,000 years leave the Tower's 99.9% unmarked, yet it's
$92 million with `--seed 60` and $152 million with `--seed 76`. Ten million years put it at $112
million. So try a few seeds, and simulate more years if they disagree.

**Its layers** shows what each layer of a program paid, and how often its yearly cap ran out.

**Its worst years** are those in which the bank retains the most under that program. By default they
are the worst one in 1,000. The table shows which kinds of loss make them up: what each kind cost in
an average one of those years, how much of that was retained, its share of all that was retained,
and in how many of the years it was the largest part.

The worst years are marked UNRELIABLE if the bank retains something in fewer than 100 of them, even
in none, since their split then rests on too few losses.

### Looking into one year
The `year` command lists every loss of one simulated year, with what each layer paid and what the
bank retained. This is the worst year of the report above, in which the cap runs out at the fifth
loss.

    $ tmp/main year examples/first.json 135731 Basic
    Year 135731 of seed 1, with Basic. Amounts are in dollars.

    Event  Kind            Loss   liability    Retained
        1  lawsuits  17,646,710  10,000,000   7,646,710
        2  lawsuits   1,629,299   1,129,299     500,000
        3  lawsuits     940,361     440,361     500,000
        4  outages      349,117           0     349,117
        5  lawsuits  45,520,157   3,430,340  42,089,817
        6  lawsuits      12,554           0      12,554
        7  outages       11,577           0      11,577
        8  lawsuits      41,463           0      41,463
           Total     66,151,238  15,000,000  51,151,238

It finds the program however its name's spaces, accents and invisible characters were typed, and
prints the model's spelling. Capital letters have to match.

### For a spreadsheet
With `--csv`, the report prints just its comparison as comma-separated values, with the same amounts
in whole dollars.

    $ tmp/main report examples/first.json --years 200000 --csv -p 99 -p 99.99
    Figure,No insurance,Basic
    Average losses,1795079,1795079
    Average insured,0,552327
    Average retained,1795079,1242752
    Premiums,0,600000
    Average retained plus premiums,1795079,1842752
    Retained at 99%,13370382,8001799
    Retained at 99.99% (UNRELIABLE),52349190,41810576
    Worst simulated,66151238,51151238

The report without `--csv` says how long a run a marked percentile needs. `--worst` changes nothing
in the table, but the run does the same work and checks as the report's, so it still affects time
and memory.

A program's name that begins with `=`, `+`, `-` or `@` gets a `'` in front, so that it isn't taken
for a formula. One with a comma or a double quote is put in double quotes, with its own doubled.

## Options and exit codes
`--seed` is for both commands, and the other options are for `report`.

| Option | What it does |
|-|-|
| `--seed N` | Chooses the years. The same seed always gives the same ones, and it's 1 by default. |
| `--years N` | Sets how many years to simulate. It's a million by default, and a billion at most. |
| `-p PERCENT` | Shows this percentile in place of the usual five. It can be repeated. |
| `--worst PERCENT` | Counts the years beyond this percentile as the worst. It's 99.9 by default. |
| `--plain` | Works out the same report in a slower and simpler way, one loss at a time. |
| `--csv` | Prints just the report's comparison, as a table for a spreadsheet. |

| Exit code | What it means |
|-|-|
| 0 | The answer was printed. |
| 1 | The model can't be used, or doesn't have the program that `year` was asked for. |
| 2 | The command line is wrong. |
| 3 | The output couldn't be written. |
| 101 | One of the command's checks on itself failed, so it printed no report. |
| 102 | It ran out of memory. |
| 141 | Its output was a pipe that closed, as with `\| head`, so it ended quietly. |

## The model
A model is a JSON file with a list of `losses` and a list of `programs`. Amounts are whole dollars,
up to a trillion. [examples/bank.json](examples/bank.json) is a fuller one, which compares two
programs over six kinds of loss.

| A kind of loss has | |
|-|-|
| `name` | What the report calls it. |
| `per_year` | The average number of events in a year. All kinds together can have a million. |
| `median` | Half of the events cost more than this. |
| `one_in_100` | One event in 100 costs more than this. |
| `largest` | The most that one event can cost. One that would cost more costs this. |
| `shape` | `lognormal` (the default), or `pareto` for a heavier tail. |

A program has a `name` and a list of `layers`.

| A layer has | |
|-|-|
| `name` | What the report calls it. |
| `deductible` | It's offered only the part of each event that's above this, counting from the loss's first dollar. A layer of "$20M excess of $5M" has a deductible of $5M. |
| `event_limit` | The most that it's offered of one event. |
| `yearly_cap` | The most that it covers in a year. |
| `premium` | Its price for a year (optional). |
| `excludes` | The names of the kinds of loss that it doesn't cover (optional). |
| `yearly_deductible` | The bank bears this much of what the layer is offered in a year. It's 0 by default. |
| `sublimits` | Smaller caps for some kinds of loss, within the layer's own (optional). |
| `percent_paid` | The percent that it pays of what it covers, from 1 to 100 (the default), with two decimals at most. |

A sublimit is written as `{"name": "cyber", "losses": ["outages", "data breaches"], "yearly_cap":
25000000}`, and those kinds share that amount, which is at least $1. It needs a name of its own in
its layer, and at least one loss. A loss can be listed only once among a layer's sublimits, and not
at all if the layer excludes it.

### How a loss is settled
Layers go from the lowest deductible up, and in the order that they're listed if they tie. For each
loss that a layer doesn't exclude:
1. It's *offered* the dollars above both its deductible and whatever earlier layers took, up to its
   event limit.
2. The bank bears the first of those, until the yearly deductible is used up. They wear down neither
   the cap nor a sublimit.
3. It *covers* the rest, as far as what's left of its cap and of the kind's sublimit allows. Both
   wear down by that much. So they're for 100% of the layer, and 90% of a $20M cap pays $18M at
   most.
4. It *pays* whatever brings its payments for the year to its percent of all that it has covered,
   rounded down. At 50%, covering $1 twice pays $0 and then $1.

The layer has *taken* the dollars of steps 2 and 3, so no later layer pays the bank's part of them.
A later layer can drop down to those that a cap or a sublimit cut off. The bank retains whatever no
layer pays, and all terms are whole again each year.

`year`, "Insured" and "Average paid" show what's really paid. A cap counts as used up when the layer
has covered that much.

[examples/quoted.json](examples/quoted.json) gives the Tower of examples/bank.json a $10M yearly
deductible on its primary layer, $25M for data breaches on each excess layer, and 90% paid
throughout. That takes its 1-in-1,000 year from $115M to $157M. For a program like this, the report
also shows how many years ended with nothing left of each yearly deductible and sublimit.

    $ tmp/main report examples/quoted.json | grep -A 4 'yearly deductibles'
    Tower as quoted: its yearly deductibles and sublimits
      Term                               Amount   Years used up
      primary: yearly deductible     10,000,000  98,116 (9.81%)
      first excess: cyber sublimit   25,000,000   2,228 (0.22%)
      second excess: cyber sublimit  25,000,000     743 (0.07%)

### Insurers who share a band
The percents of overlapping layers never add up, since a later layer isn't offered what an earlier
one took. So write shares of one band as one layer with their percents added. Two insurers who each
pay 50% of $10M excess of $1M are one layer that pays 100%.

A model can't say whether layers share a band or follow each other, so both commands refuse it if
two layers of one program have:
- the same `deductible`,
- `percent_paid` values that add up to 100 or less, and
- some kind of loss that neither excludes.

Their other terms and their places in the list don't matter. Any other overlap is settled as above,
with no warning, so a layer that pays a part and is settled first can leave the bank worse off. If
one that pays 50% is listed before one that pays 100% of the same band, the bank gets only half of
the dollars that the first takes, where the second alone would have paid them all.

## The fast run and the plain run
There are two ways to work out a report, which are written apart so that each checks the other.

- The *plain run*, which `--plain` asks for, settles one loss at a time. It keeps every year, and
  sorts them to find the percentiles.
- The *fast run* is the default. It uses *SIMD*, the processor's instructions that do the same
  arithmetic on several numbers at once. Each of those numbers is in a *lane*, and each lane works
  on a year of its own. The fast run keeps only the years that could matter to the report.

Both split the years into *batches* of up to 1,024 in a row, and share those among the cores.

## What's proved, and what's tested
A rule is *proved* if the Stet compiler has shown that the source keeps it for any layers and any
losses. A rule that's only *tested* has been tried on chosen or generated examples. The proofs don't
cover reading the model, printing the answers, or that a report finishes.

**These are proved of settling a loss,** in `year`, the plain run and the fast run:
- The loss splits exactly into insured and retained whole dollars, and neither is negative.
- A layer has paid exactly its percent of what it has covered so far that year, rounded down.
- No layer covers anything until its yearly deductible is used up, or past its yearly cap or a
  sublimit. Over a year, the kinds under a sublimit get no more than it between them.
- No layer pays past its per-event limit, more than the part of the loss above its deductible, or
  anything for a cause that it excludes.
- No dollar is paid twice, however the layers overlap, and no layer pays the bank's part of what an
  earlier one took.
- If a layer covers the cause, and still has room under its event limit, cap and sublimit afterward,
  the bank retains no more than that layer's deductible. The only extra is what the layers' yearly
  deductibles and percents leave to the bank.
- In `year`, each loss's payments are exactly what the rules give, after the year's earlier losses.

**These are proved of the fast run:**
- It matches the plain run. For any batch of years, it gives the same retained amount in each year,
  the same total paid by each layer, and the same number of years in which each cap, yearly
  deductible and sublimit is used up.
- For speed, it first sorts the layers into groups. That step isn't proved, but is checked at the
  start of every run, and any grouping that passes is proved to pay the right amounts.

**These are proved of percentiles and worst years,** given what's retained in each year:
- In both runs, a percentile is the smallest amount that at least that percent of the years stay
  within.
- In the fast run, the total behind the average retained is exact, and so is the worst amount. The
  worst years have the largest amounts, and the year that's named as the very worst is one of them.
  That those amounts belong to those years is checked, as below.
- A percentile's row, or its label with `--csv`, is marked unreliable just when fewer than 100 years
  lie beyond it. That goes by rank, so years that tie with it can count, even ones with no loss.
- In the fast run, the heading of a program's worst years is marked just when fewer than 100 of them
  have anything retained.

**This is proved of a model,** once it's read: no loss is drawn for one in which two layers share a
band, and that check refuses no other model.

**These are checked on every fast run,** which stops if there's a difference. The proofs are about
the source, so these also watch the compiled code on your processor:
- Every program's worst years are drawn and settled again without SIMD, by code that's proved to
  follow the same rules. Their totals have to match, and none can be listed twice. Each is settled
  for the other programs too, to catch a year that should have been among their worst.
- The first 16 years, 16 more in each half million, and each program's very worst year go through
  the plain run too. Each year's retained amount and each layer's total payments have to match.

**These are only tested:**
- That each batch of years is counted once, whatever order the cores finish in, and that a report
  prints each number and mark in its place. The fast run is compared with the plain run on
  generated models of up to 70 kinds, 1,500 events a year, 60,000 years and more than 32 different
  lists of exclusions. test/by_hand.py, which needs Python, works out short reports with none of
  the program's code.
- That the `--csv` table has the report's amounts and marks in their places, and how it writes
  names.
- That a report seldom has to run its years again, and that the layers' grouping passes its check.
- That years that tie don't slow a run down. test/speed.py times short runs, and slow/billion.sh,
  which is run by hand, the longest.
- Which of the years that tie count as the worst, adding up the worst years by kind of loss, and
  adding up the layers' payments and used-up years across batches. In the plain run, gathering the
  years, choosing the worst ones and counting those that have anything retained.
- That losses come as often, and are as large, as the model says, against published tables and the
  distributions' formulas.
- Reading the model. That includes its percents, which losses an exclusion or a sublimit names, what
  a refusal says, and that layers with the same deductible pay in the order that they're listed.
- The averages, the shares and the layout, in the report and in `year`.

## Speed
These times were measured on four cores, and vary by half or more between machines. AVX-512 and AVX2
are two sets of SIMD instructions, and the command uses the first if the processor has it. The large
bank is the model that `examples/large_bank.sh` prints, with 56 kinds of loss, 2,000 events a year
and eight programs.

| Report | Losses | AVX-512 | AVX2 | Memory |
|-|-|-|-|-|
| The large bank, 2 million years | 4 billion | 2.5 s | 3.4 s | 10 MB |
| The same with `--worst 99` | 4 billion | 2.7 s | 3.4 s | 12 MB |
| examples/bank.json, 20 million years | 5 billion | 1.3 s | 2.8 s | 7 MB |
| examples/bank.json, a billion years | 250 billion | 53 s | 147 s | 63 MB |

Some models take longer for the same number of losses:
- Layers that overlap take up to twice as long as ones that each begin where the last one ends.
- Losses that average more than about $8 million take two or three times as long, and so can common
  ones whose `largest` is hardly above their `one_in_100`.
- With a yearly deductible, three sublimits and 90% paid on every layer (`examples/large_bank.sh
  stacked quoted`), the large bank takes up to twice as long. It takes about 2.5 times as long with
  eight sublimits on every layer, and nearly 4 times with one for each kind of loss. If there are
  only a few events a year, those three sublimits make it take nearly 3 times as long. But
  examples/quoted.json takes about as long as it would without its terms.

Years that tie don't slow a run down. A billion years of eight programs take about 20 s and under
200 MB, with rare losses (test/rare.json) or with cover that holds most years to the same amount
(test/stop_loss.json).

The fast run keeps each program's worst years, at 16 bytes each, and only the few others that lie
near a percentile. Very rarely those turn out to be the wrong ones, and it runs the years again,
which takes longer and changes no answer. Checking some years against the plain run adds about 2% at
most to a long report. It adds under 0.01 s to the shortest one of the large bank, and more with
more layers.

The plain run takes about a second for a million years of examples/bank.json, and keeps 16 bytes for
each year and program.

## Working on the code
`stet prove` checks the proofs, and `stet test --scripts` runs the tests. [NOTES.md](NOTES.md) lists
the rules that must always hold, and a few finer ones that aren't given here. Each file in src/
begins by saying what it's for, and `stet doc FILE --code` prints one without its proofs.

| To find | Begin with |
|-|-|
| Exactly what each layer pays | src/settlement.stet, which ends with the theorems of the bank's rules |
| How a model is read | src/model.stet |
| The plain run | src/plain_study.stet, then src/plain.stet and src/coverage.stet |
| The fast run | src/fast_study.stet, then src/lanes.stet and src/lane_coverage.stet |
| What's printed | src/report.stet, and src/ledger.stet for `year` |
| The tests of a rule | src/command/, which has a file for each subject, or the .tests beside a module |
| The tests of the built command | test/, where readme.sh runs the examples on this page |
