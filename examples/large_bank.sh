#!/bin/sh
# Prints the model of a large bank: seven types of loss in each of eight lines of business, about
# 2,000 events a year, and eight programs of three towers each.
#
# Each layer begins where the one below it ends. With the argument `overlapping`, all the layers of a
# tower have the same deductible, so that each drops down as the one below is used up. With a
# second argument, `quoted`, each layer has a yearly deductible and three sublimits, and pays 90%.
set -eu
awk -v overlapping="$(test "${1:-}" = overlapping && echo 1)" \
  -v quoted="$(test "${2:-}" = quoted && echo 1)" 'BEGIN {
  split("corporate finance,trading,retail,commercial,payments,agency,funds,brokerage", line, ",")
  split("60 200 840 260 240 100 120 180", events)
  split("1.6 2 1 1.3 1.1 1.2 1.5 1.4", scale)

  split("internal fraud,external fraud,employment,lawsuits,damage,outages,processing", type, ",")
  split("0.02 0.33 0.07 0.04 0.02 0.03 0.49", share)
  split("pareto lognormal lognormal lognormal pareto pareto lognormal", shape)
  split("90000 10000 22000 200000 24000 70000 11000", median)
  split("60 22 20 60 30 35 28", spread)
  split("2000 200 150 5000 500 800 500", largest_millions)
  split("1 1 2 2 3 3 2", tower_of)

  split("crime liability property", tower)
  split("1 2 1.5", tower_scale)
  split("25000 100000 250000 500000 1000000 2500000 5000000 10000000", lowest)
  split("10 9 9 8 8 7 6 6", layer_count)
  split("4 2 2 1", limits_in_cap)

  printf "{\"losses\": ["
  for (l = 1; l <= 8; l++) for (t = 1; t <= 7; t++) {
    name = "\"" line[l] ": " type[t] "\""
    for (w = 1; w <= 3; w++) if (w != tower_of[t]) excludes[w] = excludes[w] ", " name
    in_line[tower_of[t], l] = in_line[tower_of[t], l] ", " name
    size = median[t] * scale[l]
    printf "%s\n{\"name\": %s, \"per_year\": %g, \"shape\": \"%s\", ",
      (l + t > 2 ? "," : ""), name, events[l] * share[t], shape[t]
    printf "\"median\": %.0f, \"one_in_100\": %.0f, \"largest\": %.0f}",
      size, size * spread[t], largest_millions[t] * 1000000
  }

  printf "],\n\"programs\": ["
  for (p = 1; p <= 8; p++) {
    printf "%s\n{\"name\": \"P%d\", \"layers\": [", (p > 1 ? "," : ""), p
    for (i = 0; i < layer_count[p]; i++) {
      w = i % 3 + 1
      height = int(i / 3) + 1
      if (height == 1) deductible[w] = lowest[p] * tower_scale[w]
      limit = (lowest[p] < 5000000 ? 5000000 : 2 * lowest[p]) * 3 ^ (height - 1)
      printf "%s\n{\"name\": \"%s %d\", \"premium\": %.0f, \"deductible\": %.0f, ",
        (i > 0 ? "," : ""), tower[w], height, limit / 20, deductible[w]
      printf "\"event_limit\": %.0f, \"yearly_cap\": %.0f, \"excludes\": [%s]",
        limit, limit * limits_in_cap[height], substr(excludes[w], 3)
      if (quoted) {
        printf ", \"yearly_deductible\": %.0f, \"percent_paid\": 90, \"sublimits\": [", limit / 4
        for (l = 2; l <= 4; l++) {
          printf "{\"name\": \"%s\", \"losses\": [%s], \"yearly_cap\": %.0f}%s",
            line[l], substr(in_line[w, l], 3), limit / 2, (l < 4 ? ", " : "]")
        }
      }
      printf "}"
      if (!overlapping) deductible[w] += limit
    }
    printf "]}"
  }
  print "]}"
}'
