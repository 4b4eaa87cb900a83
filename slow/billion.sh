#!/bin/sh
# Over a billion years, a model whose years mostly tie takes about as long as a similar one with
# fewer ties. This takes four minutes, and needs a quiet machine:
#
#     stet build && PROGRAM=tmp/main slow/billion.sh
set -eu
models="$(dirname "$0")/../test"
work=$(mktemp -d)
trap 'rm -r "$work"' EXIT

sed 's/0\.0005/0.005/' "$models/rare.json" > "$work/rare.json"
sed 's/"only"/&, "percent_paid": 99/' "$models/stop_loss.json" > "$work/stop_loss.json"

seconds() {
  start=$(date +%s)
  "$PROGRAM" report "$@" --years 1000000000 > /dev/null && echo $(($(date +%s) - start))
}

for model in rare.json stop_loss.json; do
  for option in "" --csv; do
    tied=$(seconds "$models/$model" $option)
    similar=$(seconds "$work/$model" $option)
    echo "$tied s against $similar s for $model $option"
    test $((4 * tied)) -le $((5 * similar))
  done
done
