# Notes

## Open questions about the spec
- **How few years is "too few"?** A percentile is unreliable with fewer than 100 years beyond it. At
  100, the chance of a worse year is known to about 10%. Years are counted by rank, so one that ties
  with the percentile can be beyond it.
- **What if two layers could pay the same dollar?** The one with the lower deductible pays first, or
  the one that's listed first if they tie. The other pays for what's above that, so it drops down
  to its own deductible once the first is used up. No dollar is paid twice.
- **Is a deductible for each event, or for the year?** For each event, and it's measured from the
  loss's first dollar. A layer of "$20M excess of $5M" has a deductible of $5M.

## Rules that must always hold
1. Every loss splits exactly into insured and retained whole dollars, and neither is negative.
2. No layer pays past its yearly cap or its per-event limit, below its deductible, or for a cause
   that it excludes.
3. The bank is never left with a dollar that a layer owes.
4. The SIMD run matches a plain run to the dollar, in every year, on any number of cores.
5. A percentile with too few simulated years beyond it is marked unreliable.
6. Losses come as often, and are as large, as the committee said, and every program faces the same
   ones.
