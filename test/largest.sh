#!/bin/sh
# Runs the largest model that's allowed: a million losses a year, of a trillion dollars each.
set -eu
largest="$(dirname "$0")/largest.json"

"$PROGRAM" report "$largest" --years 100 > fast
"$PROGRAM" report "$largest" --years 100 --plain > plain
diff plain fast
grep -q '^  Insured  *0  *1,000,000,000,000$' fast
grep -q '^  only .* 100 (100.00%)$' fast

# The CSV table has amounts of a quintillion to the dollar.
"$PROGRAM" report "$largest" --years 100 --csv > table
grep -qx 'Average insured,0,1000000000000' table
grep -qx "$(tr -d , < fast | awk '$1 == "Worst" { print "Worst simulated," $3 "," $4 }')" table

# The last year's total is exactly a trillion dollars for each line of its ledger.
"$PROGRAM" year "$largest" 1000000000 Token | tr -d , | tail -n 2 > end
count=$(awk 'NR == 1 { print $1 }' end)
test "$(awk 'NR == 2 { print $2, $3, $4 }' end)" \
  = "${count}000000000000 1000000000000 $((count - 1))000000000000"

# The first loss goes to the yearly deductible, and the next use up the sublimit but not the cap.
terms='"yearly_deductible": 1000000000000, "percent_paid": 99.99, "sublimits":'
terms="$terms"' [{"name": "all", "losses": ["ruin"], "yearly_cap": 999999999999}]'
sed "s/\"deductible\"/$terms, &/" "$largest" > quoted.json
"$PROGRAM" report quoted.json --years 100 > fast
"$PROGRAM" report quoted.json --years 100 --plain > plain
diff plain fast
grep -q '^  only .* 999,899,999,999  *0 (0.00%)$' fast
test "$(grep -c '^  only: .* 100 (100.00%)$' fast)" = 2
"$PROGRAM" year quoted.json 1000000000 Token | tail -n 1 | grep -q ' 999,899,999,999 '
