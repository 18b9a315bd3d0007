# Reviews

## 2027-01-08, at b7e0be9

Each case is a plan, its readings and any options, run through the built program.

### Bugs, worst first

**1. Ignoring a plate's one spoiled well can fail its sound blanks.**

    a,a,b,blank,blank,blank
    1.30,0.20,0.4,0.003,-0.002,-0.001
    --ignore A2

- Right: exit 0. The ticket says that "a plate whose only fault is one ignored sample exits with 0,
  if anything is left to check". With 1.31 in A2 and no option, this plate passes all 7 checks.
- Seen: exit 1, with "Repeats agree: 0 of 3", "A5 (blank) reads -0.002, far from A6 (blank) at
  -0.001", and weak evidence for `skipped-column:6`. It doesn't ask for `--noise`, though
  `--noise 0.026` passes it. `NA` in A2 also exits with 1.
- Ignoring one of two high controls does the same. That failed 7,351 of 7,427 generated plates of 12
  to 96 wells that had passed, with the background subtracted and no other repeats or series. So
  does a sound plate with one high control and nothing ignored: `high control,a,b,blank,blank,blank`
  reading `1.30,0.8,0.4,0.003,-0.002,-0.001`.

**2. A sound curve fails if its lowest standards have extra repeats.**

    std 100,std 50,std 25,std 1,std 0,a
    -,-,-,std 1,std 0,a

    2.04,1.04,0.54,0.06,0.04,0.80
    0.04,0.04,0.04,0.06,0.04,0.80
    --standard std

- Right: exit 0. The standards lie exactly on a line, their repeats are equal, and README.md lets a
  series level off at its ends. The same curve passes with every standard once, or every one twice.
  Extra wells of the lowest standards are a usual way to find a detection limit.
- Seen: exit 1, with "B5 (std 0) reads 0.04, no real fall from B4 (std 1) at 0.06" under "Each series
  falls overall", and "The concentrations may be wrong". All 200 generated 96-well plates failed
  that had eight standards in duplicate, and one or two more wells of the lowest two.

**3. A blank line that holds a space or a tab gets a comma-separated file refused.** The plan is
`a,a,blank` and `b,b,blank`. The readings are two lines of `1.0,1.1,0.04`, then a line of one space.

- Right: exit 0, as with an empty line, or with readings that are separated by spaces. NOTES.md says
  "Blank lines are skipped, and never stand for a row."
- Seen: exit 2, "row C has 1 cell, but row A has 3". Such a line in the plan is refused too. With a
  tab for the space, it's "row C has 2 cells, but row A has 1".

**4. A reading of `> 4` can get a comma-separated file refused.** The plan is `a,a,a` and `b,b,b`.
The readings are `1.0,1.1,1.0` and `> 4,4.1,4.0`.

- Right: exit 0, as with `>4`. A reading may start with `>`, and `> 4` is taken in other files.
- Seen: exit 2, "row B has 2 cells, but row A has 1". It was seen only on plates of one or two rows.

### Gaps for the owner to decide

These follow README.md or NOTES.md, but could hurt a user.

- **A dilution that's spelled another way isn't multiplied in.** With `std 100` at 2 and `std 10` at
  0.2, a reading of 1 gives `x 1:100` 5000. It gives `x (1:100)`, `x 1/100` and `x 1:10 000` each
  50, with no note and exit 0.
- **A reading that's out of range is no evidence, even where it's plainly wrong.** "Every check
  passes" for a backward series, `s 1:1,s 1:2,s 1:4,s 1:8,blank,blank` reading
  `1.5,OVER,OVER,OVER,0.04,0.04`. So it does when both high controls read `<0.01`. The report only
  says that those wells were left out.
- **A repeat that's below the reader's range drops out of `mean`.** Repeats that read 0.8 and `<0.01`
  get the first one's concentration as their mean, with exit 0. A number below the curve would have
  left the mean empty.
- **A missed lowest standard passes, and changes concentrations.** `std 8,std 4,std 2,std 1,a,blank`
  reading `2,1,0.5,0.04,0.3,0.04` exits with 0, and gives `a` 1.565 where it should be 1.2.
- **One well can change what every comma means, and the report doesn't say which was meant.** With
  tabs between the cells, `std 2`, `std 1`, `a`, `blank` reading `2`, `1,200`, `1,500`, `0,050` gives
  `a` 1.375. Add `--ignore A4`, and `1,200` is taken for 1200, so `a` is `above curve` and the plate
  fails. An unrepeated sample can change the checks in the same way.
- **An ignored blank that overflows still fails the plate,** so only typing `NA` over it helps. This
  is the open question in NOTES.md.

### What else was tried, and held

- 18,189 generated plates that pass, of 6 to 96 wells, each with one well spoiled in four ways. None
  became a suspected slip or crashed. Ignoring the well gave the same exit code and suspects as
  `NA`, but for the overflow above.
- 10,918 plates with a turn, mirror, reversal, swap or skipped column. Wherever accepting that slip
  changed the table and passed, the report with `--all` had named it.
- 60 plates of 384 and 1,536 wells, as planned, turned, skipped, shuffled and half reversed. The
  slowest took 8 s.
- Extreme and malformed numbers, quotes, a byte order mark, rows of empty cells, bad option values, a
  link, a pipe, a folder, a full disk, a doubled file, and the table fed back in. A file that's cut
  short inside its last number is taken as it stands.

## 2027-01-08, at 5ddad1b

A second look at the same code, mostly at the shapes of series, headings and combined slips. The
bugs above are still there, and aren't repeated.

### Bugs, worst first

**1. A series that's flat in the middle passes, if it's flat for three wells or more.**

    std 16,std 8,std 4,std 2,std 1,a,blank
    2.0,1.0,1.0,1.0,0.125,0.5,0.04
    --standard std

- Right: exit 1, with "may be wrong". README.md says that a series "may level off only at its ends".
  The milder fault, with 0.25 in A4, does fail.
- Seen: exit 0 and "Every check passes". `a` gets 1.429 with no note, where a sound curve gives 4.
  A middle that rises, `1.0,1.1,1.2`, passes too.
- On generated 96-well plates with eight standards in duplicate, all 200 failed where two middle
  amounts read alike, and all 400 passed where three or four did.

**2. A backward correction relabels wells that aren't part of what was loaded backward.** Here both
copies of the curve are backward, and there are two spare zero standards.

    a,a,b,std 0,std 0
    std 8,std 4,std 2,std 1,std 0
    std 8,std 4,std 2,std 1,std 0

    0.7,0.7,1.5,0.04,0.04
    0.04,0.29,0.54,1.04,2.04
    0.04,0.29,0.54,1.04,2.04
    --standard std --accept backward-series:std

- Right: rows B and C are reversed, `a` is 2.64, and the exit code is 0. That's what happens if row A
  is moved to the bottom of both files.
- Seen: A4 and A5, which read 0.04, become `std 8`. B5 and C5, which read 2.04, stay `std 0`. No
  sample gets a concentration, and it exits with 1. Without `--accept`, no slip is suspected.
- The correction failed on all 400 generated 96-well plates with backward curves in columns 1 and 2
  and two spare zeros in column 12, and on none of 200 without the spares.
- `backward-run` errs too if one copy is a row and the other a column. With `s 1:1` to `s 1:4` in
  A1 to C1 and in A2 to A4, `--accept backward-run:A2` exchanges A2 with C1, and not with A4.

**3. A reading of `> 100,000` turns every thousands comma into a decimal point.** The readings are
separated by tabs.

    std 100,std 10,std 1,a,b,c
    90,000	9,000	1,000	45,000	60	> 100,000
    --standard std

- Right: `b` is `below curve`, as it is with `>100,000`. NOTES.md says that commas "mark thousands if
  all of them could", and here all could.
- Seen: `b`, which reads 60, gets 66.67, while `a`, which reads 45,000, gets 50. It exits with 0 and
  "Every check passes". On a like plate, sound blanks fail: "reads 450, well above A2 (std 10) at
  9,000". `> 99,000` does no harm.

**4. Column numbers become wells if both files number their rows too.**

    ,1,2,3
    1,a,a,blank
    2,b,b,blank

    ,1,2,3
    1,1.0,1.1,0.04
    2,0.5,0.5,0.04

- Right: exit 2. NOTES.md says "If both files have column numbers and no row letters, they're
  refused."
- Seen: exit 0 and "Every check passes", with 12 wells in the table for 6. The headings are samples,
  and each real well is one row and one column off, so A1 is called B2. The example plate, written
  this way, passes with 117 wells that end at I13. Empty row headings also give exit 0.

### Gaps for the owner to decide

No rule plainly forbids these, but they could hurt a user.

- **Two slipped repeats outvote the sound third.** Reverse columns 3 and 4 of
  examples/as-planned.txt, and `reversed-column:5` is suspected. Accepting it exits with 0, and all
  24 WT wells have the wrong time. README.md leaves out layouts that are two changes away, but the
  report gives no hint of that.
- **On a wide curve, the default noise hides swapped wells.** Take two rows of
  `std 1000,std 10,std 0,a,blank`, reading `1000000,10000,50,15000,50` and
  `1000000,10000,50,50,15000`. With `--standard std` every check passes, though one blank reads above
  `std 10`. The mean of `a` is halved.
- **A negative sample at two dilutions fails the plate.** `std 100,std 10,x 1:10,x 1:100,blank`
  reading `2,0.24,0.04,0.04,0.04` exits with 1, and offers a swap that would make `x` positive.
- **Ignoring a series' first well can leave just its flat end, which fails.** The plan
  `s 1:1,s 1:10,s 1:100,s 1:1000,high control,high control,blank` passes with
  `0.50,0.085,0.045,0.04,2,2,0.04`. If A1 was missed and is ignored, it exits with 1.
- **A second `--standard` silently replaces the first.** The first curve's wells become samples, and
  they and all the others are read off the second curve.
- **A comma at the end of every line of two bare files adds a column.** The turned example then has
  only weak evidence for `rotated`, which would put every label one column off.
- **`s 1:10.000` is taken for 1:10,** though `s 1:1,000` is refused.

### What else was tried, and held

- 23,747 passing plates with irregular or scattered layouts, other tolerances and noises, unread and
  ignored wells, and sometimes an accepted turn. Each had one well spoiled, six times over. No slip
  was suspected, and nothing crashed.
- 4,000 plates with scattered standards, an accepted skip and turn, and ignored and overflowing wells
  all at once. Their four concentration columns matched a separate model in exact fractions.
- 1,225 pairs of slips on the example plate, accepting the first suspect each time. 756 passed with
  the right labels, and 197 still failed. 244 passed with wrong labels, but named a slip that gives
  the right ones. The other 28 passed without naming one, as in the first gap.
- Many corrections at once, on 384 and 1,536 wells. The slowest, with 192 of them, took 56 s.
