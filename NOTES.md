# Notes

## Open questions about the spec
None.

## Rules that must always hold
1. Every loss splits exactly into insured and retained whole dollars, and neither is negative.
2. No layer covers anything past its yearly cap, a sublimit or its per-event limit, below its
   deductible, before its yearly deductible is used up, or for a cause that it excludes.
3. A layer has always paid exactly its percent of what it has covered that year, rounded down.
4. No dollar is paid twice, and no layer pays the bank's part of what an earlier layer took.
5. The bank is never left with a dollar that a layer owes.
6. The SIMD run matches a plain run and `year` to the dollar, in every year, on any number of cores.
7. A percentile is exactly the amount at its rank. One with too few simulated years beyond it is
   marked unreliable.
8. Losses come as often, and are as large, as the committee said, and every program faces the same
   ones.
9. Every amount in the `--csv` table is the one that the report gives for the same model and
   options.
10. No model is ever run in which two layers of one program have the same deductible, percents that
    add up to 100 or less, and a kind of loss that neither excludes.
11. A program's worst years go unmarked just when the bank retains something in at least 100 of
    them.

## Other rules
- Events are independent: each kind's count is Poisson, and the kinds come in a random order. So one
  incident never causes several losses, and real bad years may be worse than simulated ones.
- A year's losses depend on the seed, the year's number and the list of losses. Editing a program
  leaves them alone, but editing or reordering the losses draws different years.
- Sizes are read from a table with straight lines between its points, rounded to whole dollars, and
  then held to the kind's `largest`. So a tiny loss can be $0.
- Layers are settled from the lowest deductible up, and in the order that they're listed if they
  tie. One that overlaps another drops down, as far as its own deductible, to the dollars that the
  other's cap or sublimit cut off.
- A `deductible` is for each event, and is measured from the loss's first dollar. A layer of "$20M
  excess of $5M" has a deductible of $5M.
- Caps, sublimits and yearly deductibles are whole again each year. The loss that uses up a cap or a
  sublimit is covered in part.
- A yearly deductible wears down only by what the layer is offered, so by no more than the event
  limit for one loss. It does so even if the cap is 0, and no later layer pays those dollars.
- A sublimit can be above its layer's cap, and is then never used up. Once the cap is used up, the
  sublimits stop wearing down.
- A percentile is unreliable with fewer than 100 years beyond it. Years are counted by rank, so one
  that ties with the percentile can be beyond it.
- Years with nothing retained can count as worst years.
- Percentiles and worst years go by what's retained, without premiums. Each program has its own
  worst years, and of years that tie, the earliest count.
- A percentile is at least 50 and below 100, so that 0.999 isn't mistaken for 99.9.
- A run that's too short to have a year beyond `--worst` shows its one worst year.
- A year's largest kind is the one that the bank retains most of, or the first listed if they tie. A
  year with nothing retained has none.
- Averages are rounded to the dollar, so the layers' or the kinds' may miss their total by a few.
- A model is refused for an unknown field, a repeated name, or an exclusion that names no loss. The
  program name "No insurance" is taken. A kind's `per_year` can be 0, but not every kind's.
- Two layers can share a band through a kind whose `per_year` is 0, or with a cap of 0, and are
  refused all the same.
- Two names are the same if they differ only in the amount or kind of space, in invisible characters
  or in how an accent was typed. Case counts. An exclusion or a sublimit has to spell its loss
  exactly.
- `--csv` runs the same simulation and checks as the report, so `--worst` still affects its time and
  memory.
- The `--csv` table is UTF-8 with no byte-order mark. Only a name's very first character can earn it
  a `'`, so one that begins with a space is printed as it is.
