# Notes

## Open questions about the spec
- **How few years is "too few"?** A percentile is unreliable with fewer than 100 years beyond it. At
  100, the chance of a worse year is known to about 10%. Years are counted by rank, so one that ties
  with the percentile can be beyond it.
- **Should years with nothing retained count as worst years?** They do. So if only 11 of 100,000
  years have a loss, the 99.9th percentile is $0 and the "worst 100 years" aren't marked, though
  their split by kind rests on those 11. The $0 is sound, but the split may name the wrong kind. The
  alternative is to count only years that are strictly worse, which would also mark every percentile
  of a program that leaves the bank nothing to pay. Or just the worst years could be marked so.
- **What if two layers could pay the same dollar?** The one with the lower deductible pays first, or
  the one that's listed first if they tie. The other pays for what's above that, so it drops down
  to its own deductible once the first is used up. No dollar is paid twice.
- **Is a deductible for each event, or for the year?** For each event, and it's measured from the
  loss's first dollar. A layer of "$20M excess of $5M" has a deductible of $5M.

## Rules that must always hold
1. Every loss splits exactly into insured and retained whole dollars, and neither is negative.
2. No layer pays past its yearly cap or its per-event limit, below its deductible, or for a cause
   that it excludes. No dollar is paid twice.
3. The bank is never left with a dollar that a layer owes.
4. The SIMD run matches a plain run to the dollar, in every year, on any number of cores.
5. A percentile is exactly the amount at its rank. One with too few simulated years beyond it is
   marked unreliable.
6. Losses come as often, and are as large, as the committee said, and every program faces the same
   ones.

## Other rules
- Events are independent: each kind's count is Poisson, and the kinds come in a random order. So one
  incident never causes several losses, and real bad years may be worse than simulated ones.
- A year's losses depend on the seed, the year's number and the list of losses. Editing a program
  leaves them alone, but editing or reordering the losses draws different years.
- Sizes are read from a table with straight lines between its points, rounded to whole dollars, and
  then held to the kind's `largest`. So a tiny loss can be $0.
- Caps are whole again each year. The loss that uses one up is paid in part.
- Percentiles and worst years go by what's retained, without premiums. Each program has its own
  worst years, and of years that tie, the earliest count.
- A percentile is at least 50 and below 100, so that 0.999 isn't mistaken for 99.9.
- A run that's too short to have a year beyond `--worst` shows its one worst year. Fewer than 100
  worst years are marked unreliable.
- A year's largest kind is the one that the bank retains most of, or the first listed if they tie. A
  year with nothing retained has none.
- Averages are rounded to the dollar, so the layers' or the kinds' may miss their total by a few.
- A model is refused for an unknown field, a repeated name, or an exclusion that names no loss. The
  program name "No insurance" is taken. A kind's `per_year` can be 0, but not every kind's.
- Two names are the same if they differ only in the amount or kind of space, in invisible characters
  or in how an accent was typed. Case counts. An exclusion has to spell its loss exactly.
