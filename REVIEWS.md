# Reviews

## 2027-01-07, at 52d1cab
I found no wrong amount and no panic. There's one bug, which only costs time.

### Bug: a long run of rare losses takes minutes where seconds would do
Input: one rare kind of loss, and eight programs of one layer each.

    python3 -c 'import json; M = 10**6; print(json.dumps({
      "losses": [{"name": "a", "per_year": 0.0005,
        "median": 10*M, "one_in_100": 100*M, "largest": 1000*M}],
      "programs": [{"name": f"p{i}", "layers": [{"name": "l", "deductible": M*(i+1),
        "event_limit": 1000*M, "yearly_cap": 10000*M}]} for i in range(8)]}))' > rare.json
    tmp/main report rare.json --csv --years 1000000000

It should take about 30 s on four cores. With `--worst 99.999` it prints the same bytes in 26 s, and
with ten times as many losses (`per_year` 0.005) it takes 33 s. Rare losses are just the ones that
call for a long run.

It took 319 s. With 100 million years, it took 21 s, against 3.3 s and 4.8 s for those two. The full
report is slow too: a billion years of one program took 78 s with `per_year` 0.0000001, and 10 s
with `per_year` 1. At the default million years, it isn't noticeable.

### For the owner to decide
Each of these follows README.md or NOTES.md, but could mislead a user, and none gives a warning.
1. **Two insurers can't share a band.** Take a loss of $5M once a year, and two layers that each
   have a $1M deductible, a $10M limit, a $100M cap and `percent_paid` 50. They insure $1,999,412
   in an average year, half of the $3,998,824 that one layer at 100% does, since the second is never
   offered the first's dollars. Should shares of one band add up, or such a model get a warning?
2. **Adding a layer can leave the bank worse off.** Put one of those 50% layers before the 100% one,
   and the program insures $1,999,412. Listed after it, the program insures $3,998,824. A layer
   that's "switched off" with a cap of 0, but keeps a $10M yearly deductible, cuts that to $254,690
   if it's listed first.
3. **The worst years can be mostly years with no loss.** Take two kinds with `per_year` 0.00008 and
   0.00004, each with a median of $10M, a `one_in_100` of $100M and a `largest` of $1B. With
   `--years 100000`, the "worst 100 years" split 65% to 35% and aren't marked unreliable, though
   only 8 of them have a loss.
4. **`--csv` pays for worst years that it doesn't print.** For 20 million years of the example,
   `--worst 50` takes it from 1.9 s and under 15 MB to 13.9 s and 469 MB, for the same table. At
   that rate, a billion years would need over 20 GB. I didn't run that.
5. **An unreliable row changes its label in the table,** which is the open question in NOTES.md.
   `--years 999999` gives `Retained at 99.99% (UNRELIABLE)`, so a lookup by the plain label fails.
6. **Some names could still be taken for formulas.** ` =1+1` and `a;=1+1` are printed as they are,
   as the ticket asks. A spreadsheet that trims spaces or splits at semicolons might work them out,
   and one that needs a byte-order mark might garble `ü`. I didn't try a spreadsheet.

### What I tried
- About 4,600 generated models, 700 of them in a build without AVX-512. They had up to 300 kinds, 40
  layers a program and 1.2 million years, with every term, many ties, and amounts around 2^31, 2^32
  and a trillion. The report always matched `--plain`, and `--csv` on one to three cores had the
  report's amounts and marks, with its names quoted properly.
- 500 new seeds of test/by_hand.py, and the 15 given cases.
- The average size of 14 curves against their formulas, and five Poisson rates against their exact
  percentiles. The only one that's off by over 0.5% is a curve with a median of $1, by 3%.
- About 100 odd models and command lines: repeated and misspelled fields, odd numbers and names,
  other encodings, a file that's cut short or doubled, a link, a pipe and a full disk.
- The largest model, a billion years, 5,000 kinds, 1,000 programs and 5,000 percentiles.

## 2027-01-07, a second review, at 072714d
I found no wrong amount and no panic. There's one bug, which only costs time. It may be the one
above, but it needs no rare losses, so try any fix on both inputs.

### Bug: a long run of stop-loss programs takes minutes where seconds would do
Input: the example's last three kinds of loss, which make 3.4 events a year, and eight programs that
each pay everything past a yearly deductible.

    python3 -c 'import json; m = json.load(open("examples/bank.json")); T = 10**12; print(
      json.dumps({"losses": m["losses"][3:], "programs": [{"name": f"p{i}", "layers": [
        {"name": "l", "deductible": 0, "event_limit": T, "yearly_cap": T,
          "yearly_deductible": (i+1) * 10**6}]} for i in range(8)]}))' > stop.json
    tmp/main report stop.json --csv --years 1000000000

It should take about 30 s on four cores. With `"percent_paid": 99` on each layer, there's no less to
draw or settle, and it takes 28 s.

It took 177 s. With 100 million years it took 14 s, against 2.9 s at 99%, and still 8.9 s with
`--worst 99.999`. At the default million years it takes 0.1 s. Three runs of 3 million years matched
`--plain`.

### For the owner to decide
None of these gives a wrong amount, but each could mislead a user.
1. **A figure with no mark can still be far off.** With `--years 100000`, the example's 99.9% row
   has the 100 years that it needs. Yet the Tower retains $91.8M with `--seed 60` and $151.8M with
   `--seed 76`, the extremes of seeds 1 to 100, against $111.8M in 10 million years. Averages are
   never marked: with `--years 1000`, its second excess pays $336 a year with seed 33, and $967,078
   with seed 81. Should the report give a range?
2. **The advice can be impossible to follow.** `-p 99.999999` says that it "takes a run of
   10,000,000,000", and `--years` refuses more than a billion.
3. **A name can pass for a total.** A kind named `All` gives the worst years two rows with that
   label. In `year`, a kind named `Total` or a layer named `Retained` does much the same.
4. **`year` can refuse a name that looks right.** If the model's accent is a separate character and
   the command's isn't, it says `no program is named "Gén". The model has "No insurance", "Gén"`.
   NOTES.md calls those the same name, and asks for exact spelling only of exclusions and sublimits.

### What I tried
- A separate simulation in C, with its own generator, an arrival time for each event and the exact
  size formulas. Over 10 million years of examples/quoted.json, the averages, percentiles, layers'
  payments, used-up counts and worst years' shares all agreed, allowing for chance.
- 600 generated models that state the same cover in two ways, such as a layer split by height, by
  cap or by cause, or a sublimit in place of a cap. Each pair matched to the dollar, and dropping or
  reordering programs changed no other's amounts. The release build printed the same reports.
- 1,200 seeds, consecutive or differing only in their top bits, whose averages had the right spread
  and no correlation. A kind that's one event in 10 million came as often as it should.
- 24 runs, eight at once, that were stopped and resumed throughout and had their model overwritten.
  All printed the usual report. SIGINT, SIGTERM and SIGHUP end a run with no partial output.
- 900,000 events a year through 200 programs, 4,000 layers in one program, a layer or a sublimit for
  each of 300 kinds, and rates down to 5e-324.
- Names that are wide, right-to-left or like options, and README.md's sample reports and three of
  its timings.
