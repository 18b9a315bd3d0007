# Notes

## Open questions
None.

## Rules that must always hold
1. Every well is in my table exactly once, with the value that the reader gave it.
2. No reading is relabeled unless I accept a correction by its name.
3. A correction never gives one planned sample to two wells, and never drops one without telling me.
4. Only controls, repeats and dilution order decide between layouts. What I call a sample, and
   which sample I'd like to read higher, never do.
5. One bad well is never reported as a suspected slip, even one that overflows.
6. When my controls can't tell two layouts apart, I'm told so.
7. I'm never told that every check passes while a well that my table calls a blank, low control or
   empty reads too high, even if I ignore it.
8. Where my high controls or series set the noise, no repeated sample's reading changes it.
9. No concentration is extrapolated, and at one dilution a higher reading never gets a lower
   concentration.
10. A well's concentration depends only on itself and the wells that my table calls standards.
11. Concentrations never decide between layouts.
12. No well is ignored unless I name it, and the report names each one that is.
13. Which number an ignored well reads never changes another well's row, the suspected slips or the
    exit code.
14. I'm never told that every check passes while a step overflows after a stronger one in its copy
    has a number, unless I ignore one of them.
15. In no layout is an empty well compared as a step of a series.

## Other rules
- A series has to fall, and blanks read lowest. Assays that rise with dilution aren't supported.
- Each step that stays level or rises in the middle of a series fails one check. A middle that falls
  at every step passes, however slightly, as in 2.0, 1.0, 0.99, 0.98, 0.125.
- A skip on a full plate pushes the last row or column off it.
- Pushing a step off the plate doesn't by itself mend a failure to fall. Where that check is gone,
  the reading that failed has to be checked under its new label, and pass.
- Where either a slip or one bad well would explain a plate, no slip is suspected.
- Keywords in a plan ignore case. Sample names don't, and runs of any kind of space count as one.
- A plan's labels may hold commas and semicolons. Tabs separate its cells if they can, and otherwise
  whichever of the two gives it the readings' size. If both do, it's refused.
- A label whose last word starts with `1:` has to be a dilution of 1:1 or weaker, or it's refused.
  The number of a wrongly spaced dilution may have a sign or commas, so `std1:1,000` is refused too.
- A file's commas inside numbers mark thousands if all of them could, and decimals otherwise.
  Ignored wells have no say in that.
- A reading may be empty, `-`, NA, N/A, NaN, OVER, OVERFLOW, OVRFLW, #SAT or asterisks, or start
  with `<` or `>`. Any other text that isn't a number is refused, even in an ignored well.
- Where commas, semicolons or tabs separate the cells, spaces after a reading's `>` or `<` change
  only its text. So `> 4,5` alone is two cells that a comma separates.
- A reading that starts with `>=` or `<=` is taken just as it is without the `=`, but keeps its text.
- Empty lines are skipped, and never stand for a row. A line of only a space or a tab isn't skipped
  where commas, semicolons or tabs separate the cells. In a bare plate of one column, a blank line
  before the last well is refused, so an empty or unread well there has to be `-`.
- If the first row of wells counts 1, 2, 3 and so on in both files, they're refused for lack of row
  letters. In the readings, that goes by the wells that aren't ignored, and needs at least one.
  Where both files number their rows as well as their columns, they aren't refused, and the headings
  become wells.
- A pair of repeats is one check. Each well of a larger group is compared with the group's median.
- Without blanks, empty wells are compared with the lowest group. If they are that group, they have
  to agree with each other.
- High controls are compared with the low controls, or else the blanks, or else the empty wells.
- Every well that fails by reading too high is listed, even without `--all`. A slip mends that
  failure only if it gives the blank, low control, empty well or step a number, or leaves the step
  among the overflows before its copy's first number. If a skip pushes it off the plate, the well
  that was skipped stands in for it.
- An ignored well that's too high fails only where the table calls it a blank, low control or empty.
  When layouts are weighed it's like `NA`, so it isn't among the checks that a slip or a correction
  mends, breaks or leaves failing.
- A dilution is a step of a series only if the plan has that name at another ratio too. Otherwise
  it's a sample, so two wells of `serum 1:100` are repeats.
- Where leftover wells of a series are paired off in reading order, and one step has more wells than
  any other, its spares are those that share a row or column with the fewest steps. In a tie,
  they're the last.
- Whether `--noise` is asked for depends on the plan as written, whatever corrections are accepted.
- A slip is suspected if it mends at least three checks for each that it breaks, or gives new
  readings and still fails, and no one well could explain them all. The suspected slips together
  also have to mend as many checks as they leave failing. Short of that, the evidence is weak.
- A slip gets no credit for mending a check that would pass with the noise taken from the controls
  and series alone.
- One well explains some failures if it's compared in them all, or if some other reading of it would
  mend them and break nothing. That may be an ignored well, or one with no number. For the first
  number in a copy of a series, that other reading may be an overflow. No slip is suspected if each
  failure would pass with the noise taken from the largest reading, or from the third largest.
- Another slip is named beside it if that leaves no more checks failing, or if it gains over half as
  much and trails by at most two checks. One that gains more than a second suspected slip, and
  leaves no more failing, is listed as not ruled out.
- Corrections apply in a fixed order: backward series, reversed lines, swapped lines, skipped lines,
  mirrors, turns. So beside `skipped-column:1`, `reversed-column:2` means the plan's column 2.
- An accepted correction is applied even if the evidence is against it, with a warning.
- The NAME of `--standard` is matched as a sample's name is, and may be several words. Units heed
  case too, so `mM` isn't `mm`.
- An amount's point may come first or last, as in `.5` and `5.`. A ratio isn't a unit, so
  `std 5 1:2` is refused.
- `std 5` and `std 5.0` are repeats of one step, and each keeps its own spelling in the table.
- An amount whose wells all run off the plate is reported as left off the curve.
- A reading such as `<0.01` has no number, so its note is `no reading`.
- Concentrations are exact for numbers of up to 15 significant digits. A longer reading, amount or
  dilution is first rounded as it is for the checks, to a 64-bit float. In printing, a half rounds up.
- The report lists every point and every amount that's left off, even without `--all`.
- The report counts the note `ignored` only if some well has it.
