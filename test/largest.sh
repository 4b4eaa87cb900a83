#!/bin/sh
# Runs the largest model that's allowed: a million losses a year, of a trillion dollars each.
set -eu
largest="$(dirname "$0")/largest.json"

"$PROGRAM" report "$largest" --years 100 > fast
"$PROGRAM" report "$largest" --years 100 --plain > plain
diff plain fast
grep -q '^  Insured  *0  *1,000,000,000,000$' fast
grep -q '^  only .* 100 (100.00%)$' fast

# The last year's total is exactly a trillion dollars for each line of its ledger.
"$PROGRAM" year "$largest" 1000000000 Token | tr -d , | tail -n 2 > end
count=$(awk 'NR == 1 { print $1 }' end)
test "$(awk 'NR == 2 { print $2, $3, $4 }' end)" \
  = "${count}000000000000 1000000000000 $((count - 1))000000000000"
