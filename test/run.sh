#!/bin/sh
# Runs the built program, $PROGRAM, on the example model.
set -eu
bank="$(dirname "$0")/../examples/bank.json"

# In each line of a ledger, the two layers' payments and the retained part add up to the loss.
"$PROGRAM" year "$bank" 1 Current | tr -d , | tail -n +4 > ledger
test "$(wc -l < ledger)" -gt 150
awk '$(NF - 3) != $(NF - 2) + $(NF - 1) + $NF { print "bad split: " $0; exit 1 }' ledger

# The compiled vector code gives the plain run's report, over 50 million losses.
"$PROGRAM" report "$bank" --years 200000 > fast
"$PROGRAM" report "$bank" --years 200000 --plain > plain
diff plain fast
test "$(grep -c UNRELIABLE fast)" = 2
grep -q '^  99.99% .* UNRELIABLE$' fast

# Integrating the example's curves gives an average of $20,184,964 a year. The margin is four standard
# errors of a million years.
"$PROGRAM" report "$bank" | tr -d , > million
awk '$1 == "Losses" { ok = $2 > 20089000 && $2 < 20281000 } END { exit !ok }' million

# The worst year's ledger retains what the report said.
worst=$(awk '$1 == "Worst" { print $NF }' million)
year=$(awk '$1 == "in" { print $NF }' million)
test "$("$PROGRAM" year "$bank" "$year" Tower | tr -d , | awk 'END { print $NF }')" = "$worst"

# As it's quoted, the Tower leaves about $160M in a 1-in-1,000 year, and not $110M.
quoted="$(dirname "$0")/../examples/quoted.json"
"$PROGRAM" report "$quoted" --years 200000 > fast
"$PROGRAM" report "$quoted" --years 200000 --plain > plain
diff plain fast
"$PROGRAM" report "$quoted" | tr -d , \
  | awk '$1 == "99.9%" { ok = $6 > 1e8 && $6 < 1.2e8 && $7 > 1.5e8 && $7 < 1.7e8 } END { exit !ok }'
