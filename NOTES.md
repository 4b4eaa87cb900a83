# Notes

## Rules that must always hold
1. Every loss splits exactly into insured and retained whole dollars, and neither is negative.
2. No layer covers anything past its yearly cap, a sublimit or its per-event limit, below its
   deductible, before its yearly deductible is used up, or for a cause that it excludes.
3. The bank is never left with a dollar that a layer owes, and a layer has always paid exactly its
   percent of what it has covered that year, rounded down.
4. No dollar is paid twice, and no layer pays the bank's part of what an earlier layer took.
5. The default report, `--plain`, `--csv` and `year` agree to the dollar for the same model and
   options, in every year and on any number of cores.
6. A percentile is exactly the amount at its rank.
7. A percentile is marked unreliable just when fewer than 100 years lie beyond it, and a program's
   worst years just when the bank retains something in fewer than 100 of them.
8. Losses come as often, and are as large, as the committee said, and every program faces the same
   ones.
9. No model is ever run in which two layers of one program have the same deductible, percents that
   add up to 100 or less, and a kind of loss that neither excludes.

## Other rules
### Drawing losses
- Events are independent: each kind's count is Poisson, and the kinds come in a random order. So one
  incident never causes several losses, and real bad years may be worse than simulated ones.
- A year's losses depend on the seed, the year's number and the list of losses. Editing a program
  leaves them alone, but editing or reordering the losses draws different years.
- Sizes are read from a table with straight lines between its points, rounded to whole dollars, and
  then held to the kind's `largest`. So a tiny loss can be $0.

### Reading a model
- A model is refused for an unknown field, a repeated name, or an exclusion or a sublimit that
  doesn't spell one of the losses exactly. The program name "No insurance" is taken.
- Two names are the same if they differ only in the amount or kind of space, in invisible characters
  or in how an accent was typed. Case counts.
- A kind's `per_year` can be 0, but not every kind's. Two layers can still share a band through such
  a kind.
- A cap of 0 doesn't switch a layer off. Its yearly deductible still takes dollars from later
  layers, and it can still share a band.
- A sublimit can be above its layer's cap, and is then never used up.

### The report
- A percentile is at least 50 and below 100, so that 0.999 isn't mistaken for 99.9.
- Percentiles and worst years go by what's retained, without premiums.
- Of years that tie for a place among a program's worst, the earliest count, even if nothing is
  retained in them. A run that's too short to have a year beyond `--worst` shows its one worst year.
- A year's largest kind is the one that the bank retains most of, or the first listed if they tie. A
  year with nothing retained has none.
- Averages are rounded to the dollar, so the layers' or the kinds' may miss their total by a few.
- The `--csv` table is UTF-8 with no byte-order mark.
