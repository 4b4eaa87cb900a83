#!/bin/sh
# The compiled vector code gives the plain run's report, on generated models that are too large for
# the unoptimized tests: up to 70 kinds, 150 layers, 1,500 events a year and 60,000 years.
set -eu

# Prints how many years to run, and then a model. It has its own generator, since awks differ. The
# later seeds have yearly deductibles, sublimits and percents paid.
generate() {
  awk -v state="$1" -v is_quoted="$(($1 > 120))" '
  function below(n) { state = state * 48271 % 2147483647; return int(state / 2147483647 * n) }
  function one_of(choices,  all) { return all[1 + below(split(choices, all))] + 0 }
  function dollars(n) { return sprintf("%.0f", n < 1e12 ? n : 1e12) }
  function exclusions(  k, chance, names) {
    chance = one_of("0 20 70")
    for (k = 0; k < kinds; k++) if (below(100) < chance) names = names ", \"k" k "\""
    return substr(names, 3)
  }
  # A layer that would share a band with an earlier one, and so be refused, pays 99.99% instead.
  function unshared(percent, excludes,  k, band, bands) {
    for (k = 0; k < kinds; k++) {
      if (!index(excludes, "\"k" k "\"")) bands[p, dollars(deductible), k] = 1
    }
    for (band in bands) if (percent <= unpaid[band]) return 99.99
    for (band in bands) if (100 - percent > unpaid[band]) unpaid[band] = 100 - percent
    return percent
  }
  function terms(limit, excludes,  count, s, k, losses, listed) {
    if (!is_quoted || !below(4)) return ""
    count = one_of("0 1 2 5")
    for (k = 0; k < kinds; k++) {
      s = below(count + 1)
      if (s && !index(excludes, "\"k" k "\"")) losses[s] = losses[s] ", \"k" k "\""
    }
    for (s = 1; s <= count; s++) if (losses[s]) {
      listed = listed ", {\"name\": \"s" s "\", \"losses\": [" substr(losses[s], 3) "], "
      listed = listed "\"yearly_cap\": " dollars(1 + limit * one_of("0 1 4 30 500")) "}"
    }
    listed = ", \"sublimits\": [" substr(listed, 3) "]"
    listed = listed ", \"yearly_deductible\": " dollars(limit * one_of("0 0 0.5 3 40"))
    return listed ", \"percent_paid\": " unshared(one_of("1 57.35 90 100"), excludes)
  }

  BEGIN {
    for (i = 0; i < 5; i++) below(1)
    scale = one_of("4 1000 2e6 8e6 3e7 2e9 2e11")
    kinds = one_of("1 3 8 9 17 40 70")
    events = one_of("3 30 256 512 1500")
    varies = below(2)
    print int(180000 / events) + below(16)

    printf "{\"losses\": ["
    for (k = 0; k < kinds; k++) {
      median = 1 + below(scale)
      one_in_100 = median * one_of("1 3 40")
      printf "%s\n{\"name\": \"k%d\", \"per_year\": %g, \"shape\": \"%s\", ", (k ? "," : ""), k,
        events / kinds, (below(2) ? "pareto" : "lognormal")
      printf "\"median\": %s, \"one_in_100\": %s, \"largest\": %s}",
        dollars(median), dollars(one_in_100), dollars(one_in_100 * one_of("1 1000"))
    }

    # A program has a few stacks of layers, which overlap, just miss or leave gaps.
    printf "],\n\"programs\": ["
    for (p = one_of("1 3 5"); p > 0; p--) {
      printf "{\"name\": \"p%d\", \"layers\": [", p
      for (stack = one_of("1 2 3"); stack > 0; stack--) {
        deductible = int(scale * one_of("0 0.5 3 10"))
        excludes = exclusions()
        for (i = 1 + below(10); i > 0; i--) {
          if (varies) excludes = exclusions()
          limit = 1 + below(3 * scale)
          printf "\n{\"name\": \"%d %d\", \"deductible\": %s, \"event_limit\": %s, ", stack, i,
            dollars(deductible), dollars(limit)
          printf "\"yearly_cap\": %s, \"excludes\": [%s]",
            dollars(limit * one_of("0 1 5 40 1000") + below(2)), excludes
          printf "%s}%s", terms(limit, excludes), (stack + i > 2 ? "," : "")
          deductible += below(6) ? limit * one_of("0 1 1 1 3") : limit - 1
        }
      }
      printf "]}%s\n", (p > 1 ? "," : "")
    }
    print "]}"
  }'
}

for seed in $(seq 1 240); do
  generate "$seed" > generated
  tail -n +2 generated > model.json
  options="--years $(head -n 1 generated) --seed $seed --worst 95"
  "$PROGRAM" report model.json $options > fast
  "$PROGRAM" report model.json $options --plain > plain
  diff plain fast || { echo "model $seed differs"; exit 1; }
done
