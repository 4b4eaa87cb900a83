#!/bin/sh
# Runs the built program, $PROGRAM, on the example model.
set -eu
bank="$(dirname "$0")/../examples/bank.json"

# In each line of a ledger, the two layers' payments and the retained part add up to the loss.
"$PROGRAM" year "$bank" 1 Current | tr -d , | tail -n +4 > ledger
test "$(wc -l < ledger)" -gt 150
awk '$(NF - 3) != $(NF - 2) + $(NF - 1) + $NF { print "bad split: " $0; exit 1 }' ledger
