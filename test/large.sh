#!/bin/sh
# Runs the largest standard plate, of 1,536 wells, through the built program, $PROGRAM.
set -eu

# Each row has six short series in pairs of rows, a blank and five lone samples.
awk 'BEGIN {
  for (row = 0; row < 32; row++) for (column = 0; column < 48; column++) {
    factor = 2 ^ (column % 7)
    if (column < 42) { label = "s" int(row / 2) "_" int(column / 7) " 1:" factor; value = 2 / factor }
    else if (column == 42) { label = "blank"; value = 0 }
    else { label = "u" row "_" column; value = 1 }
    printf "%s%s", label, (column == 47 ? "\n" : ",") > "plan"
    values[row * 48 + column] = value + 0.04
  }
  for (well = 1535; well >= 0; well--) printf "%.4f%s", values[well], (well % 48 ? " " : "\n") > "readings"
}'

code=0
"$PROGRAM" plan readings > table 2> report || code=$?
test "$code" = 1
grep -q '^Suspected: rotated or mirrored-left-right\.' report

"$PROGRAM" plan readings --accept rotated > table 2> report
grep -qx 'AF48,2.0400,series,s0_0,1,u31_47' table

# Every well is there once, with its own reading.
test "$(tail -n +2 table | cut -d, -f1 | sort -u | wc -l)" -eq 1536
tr ' ' '\n' < readings > expected
tail -n +2 table | cut -d, -f2 | diff expected -

# If the whole plate overflows, each of its 32 blanks fails and is named.
sed 's/[0-9.][0-9.]*/OVRFLW/g' readings > overflowing
code=0
"$PROGRAM" plan overflowing > table 2> report || code=$?
test "$code" = 1
test "$(grep -c '^    [A-Z]*43 (blank) reads OVRFLW' report)" -eq 32

# Half of the plate is a curve of 768 points, and the rest are repeats that lie all along it.
awk 'BEGIN {
  for (well = 0; well < 1536; well++) {
    end = (well % 48 == 47 ? "\n" : ",")
    printf "%s%s", (well < 768 ? "std " well " nM" : "a"), end > "plan"
    printf "%.4f%s", (well < 768 ? well : (well - 768) % 767 + 0.5) / 1000, end > "readings"
  }
}'

code=0
"$PROGRAM" plan readings --standard std > table 2> report || code=$?
test "$code" = 1
grep -qx 'AF47,0.7665,sample,a,,a,766.5,383,57.9,' table
test "$(grep -c '^  [0-9]* reads ' report)" -eq 768
grep -q 'may be wrong' report

# With every well ignored but the ends of the curve and one repeat, it passes, and all are listed.
ignores=$(tail -n +2 table | cut -d, -f1 | grep -vxE 'A1|P48|AF47' | sed 's/^/--ignore /')
"$PROGRAM" plan readings --standard std $ignores > table 2> report
grep -qx 'AF47,0.7665,sample,a,,a,766.5,766.5,,' table
test "$(grep -c ',ignored$' table)" -eq 1533
test "$(grep -c '^  [A-Z]*[0-9]* (.*) reads ' report)" -eq 1533

# Each row but the first is a copy of a series of 48 steps, and the first holds spares of one step.
# The copies are backward, level in the middle, and overflow at their strong end.
awk 'BEGIN {
  for (row = 0; row < 32; row++) for (column = 0; column < 48; column++) {
    end = (column == 47 ? "\n" : "\t")
    printf "std %d%s", (row ? 47 - column : 0), end > "plan"
    amount = (row ? column : 0)
    if (amount > 44) printf "> 100,000%s", end > "readings"
    else printf "%d,000%s", (amount == 20 || amount == 21 ? 23 : amount + 1), end > "readings"
  }
}'

code=0
"$PROGRAM" plan readings --standard std > table 2> report || code=$?
test "$code" = 1
test "$(grep -c '^    [A-Z]*4[678] (std [012]) reads > 100,000, too high' report)" -eq 93
grep -q '^  It gives the same labels as .*backward-series:std' report

code=0
"$PROGRAM" plan readings --standard std --accept backward-series:std > table 2> report || code=$?
test "$code" = 1
test "$(grep -c '^A[0-9]*,"1,000",standard,std 0,' table)" -eq 48
grep -q '^  Each dilution step falls: 1302 of 1364$' report

# Each row is a blank and a series that rises to the plate's edge. Column 25 was skipped, so every
# copy's strongest step ran off, and the next one overflows.
awk 'BEGIN {
  for (row = 0; row < 32; row++) for (column = 0; column < 48; column++) {
    end = (column == 47 ? "\n" : "\t")
    printf "%s%s", (column ? "std " column : "blank"), end > "plan"
    amount = (column < 24 ? column : column == 24 ? 0 : column - 1)
    if (amount == 46) printf ">=100,000%s", end > "readings"
    else printf "%s%s", (amount ? 2 * amount ",000" : 60), end > "readings"
  }
}'

code=0
"$PROGRAM" plan readings --standard std > table 2> report || code=$?
test "$code" = 1
grep -q '^Suspected slip skipped-column:25:' report

"$PROGRAM" plan readings --standard std --accept skipped-column:25 > table 2> report
test "$(grep -c '^[A-Z]*25,60,empty,' table)" -eq 32
