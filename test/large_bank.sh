#!/bin/sh
# A large bank's report matches a plain run, whether its layers are stacked or overlap, and with
# or without the terms of a quote.
set -eu

for towers in stacked overlapping "stacked quoted" "overlapping quoted"; do
  sh "$(dirname "$0")/../examples/large_bank.sh" $towers > bank.json
  "$PROGRAM" report bank.json --years 2000 --worst 95 > fast
  "$PROGRAM" report bank.json --years 2000 --worst 95 --plain > plain
  diff plain fast
done
