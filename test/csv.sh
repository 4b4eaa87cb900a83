#!/bin/sh
# Pins the --csv tables of two models over a million years, which is too long for the other tests.
set -eu
here="$(dirname "$0")"

"$PROGRAM" report "$here/../examples/bank.json" --csv -p 99 -p 99.9 > table
diff - table <<'END'
Figure,No insurance,Current,Tower
Average losses,20181743,20181743,20181743
Average insured,0,3670595,3808780
Average retained,20181743,16511148,16372963
Premiums,0,4200000,5300000
Average retained plus premiums,20181743,20711148,21672963
Retained at 99%,82249642,69205972,31983440
Retained at 99.9%,255835503,243840997,114863832
Worst simulated,2050684512,2029320180,2027698045
END

"$PROGRAM" report "$here/two_quotes.json" --csv > table
diff - table <<'END'
Figure,No insurance,Tower,As quoted
Average losses,23186418,23186418,23186418
Average insured,0,8247939,1947570
Average retained,23186418,14938479,21238848
Premiums,0,4700000,2100000
Average retained plus premiums,23186418,19638479,23338848
Retained at 50%,16766088,13480275,16761974
Retained at 90%,44745184,23402657,36818039
Retained at 99%,116109785,40790081,100963808
Retained at 99.9%,277394600,176519009,260674447
Retained at 99.99%,655877188,552944643,639130669
Worst simulated,974636171,869636171,947636171
END
