#!/bin/sh
# Pins the reports of two models in which most years tie for a place among the worst.
set -eu
here="$(dirname "$0")"

for model in rare stop_loss; do
  "$PROGRAM" report "$here/$model.json" --years 3000000 > report
  diff "$here/$model.txt" report
done
