# Notes

## Open questions
None.

## Rules that must always hold
1. Every well is in my table exactly once, with the value that the reader gave it.
2. No reading is relabeled unless I accept a correction by its name.
3. A correction never gives one planned sample to two wells, and never drops one without telling me.
4. Only controls, repeats and dilution order decide between layouts. What I call a sample, and
   which sample I'd like to read higher, never do.
5. One bad well is never reported as a suspected slip, even one that overflows.
6. When my controls can't tell two layouts apart, I'm told so.
7. I'm never told that every check passes while a well that my table calls a blank, low control or
   empty reads too high, even if I ignore it.
8. Where my high controls or series set the noise, no repeated sample's reading changes it.
9. No concentration is extrapolated, and at one dilution a higher reading never gets a lower
   concentration.
10. A well's concentration depends only on itself and the wells that my table calls standards.
11. Concentrations never decide between layouts.
12. No well is ignored unless I name it, and the report names each one that is.
13. Which number an ignored well reads never changes another well's row, the suspected slips or the
    exit code.
14. I'm never told that every check passes while a step overflows after a stronger one in its copy
    has a number, unless I ignore one of them.
15. In no layout is an empty well compared as a step of a series.

## Other rules

### The files
- Empty lines are skipped, and never stand for a row. A line of only a space or a tab isn't skipped
  where commas, semicolons or tabs separate the cells. In a bare plate of one column, a blank line
  before the last well is refused, so an empty or unread well there has to be `-`.
- If the first row of wells counts 1, 2, 3 and so on in both files, they're refused for lack of row
  letters. In the readings, that goes by the wells that aren't ignored, and needs at least one.
  Where both files number their rows as well as their columns, they aren't refused, and the headings
  become wells.
- A plan's labels may hold commas and semicolons. Tabs separate its cells if they can, and otherwise
  whichever of the two gives it the readings' size. If both do, it's refused.
- Besides a number or an overflow, a reading may be empty, `-`, NA, N/A, NaN or asterisks, or start
  with `<`. Any other text is refused, even in an ignored well.
- An `=` after a reading's `>` or `<` changes only its text. So do spaces there, where commas,
  semicolons or tabs separate the cells. So `> 4,5` alone is two cells that a comma separates.

### Labels
- Keywords in a plan ignore case. Sample names, units and the NAME of `--standard` don't. That NAME
  may be several words, and runs of any kind of space count as one, there and in every label.
- A label whose last word starts with `1:` has to be a dilution of 1:1 or weaker, or it's refused.
  The number of a wrongly spaced dilution may have a sign or commas, so `std1:1,000` is refused too.
- A dilution is a step of a series only if the plan has that name at another ratio too. Otherwise
  it's a sample, so two wells of `serum 1:100` are repeats.
- An amount's point may come first or last, as in `.5` and `5.`. `std 5` and `std 5.0` are repeats
  of one step, and each keeps its own spelling in the table. A ratio isn't a unit, so `std 5 1:2` is
  refused.
- Where leftover wells of a series are paired off in reading order, and one step has more wells than
  any other, its spares are those that share a row or column with the fewest steps. In a tie,
  they're the last.

### Checks
- A pair of repeats is one check. Each well of a larger group is compared with the group's median.
- Each step that stays level or rises in the middle of a series fails one check. A middle that falls
  slightly for two steps or more is no stall, so 2.0, 1.0, 0.99, 0.98, 0.125 passes.
- Without blanks, empty wells are compared with the lowest group. If they are that group, they have
  to agree with each other.
- Without low controls or blanks, high controls are compared with the empty wells.
- Whether `--noise` is asked for depends on the plan as written, whatever corrections are accepted.

### Slips
- A slip is suspected if it mends at least three checks for each that it breaks, or gives new
  readings and still fails, and no one well could explain them all. The suspected slips together
  also have to mend as many checks as they leave failing. Short of that, the evidence is weak.
- A slip gets no credit for mending a check that would pass with the noise taken from the controls
  and series alone. No slip is suspected if each failure would pass with the noise taken from the
  largest reading, or from the third largest.
- A slip mends an overflow only if it gives the blank, low control, empty well or step a number, or
  leaves the step among the overflows before its copy's first number. If a skip pushes it off the
  plate, the well that was skipped stands in for it.
- Pushing a step off the plate doesn't by itself mend a failure to fall. Where that check is gone,
  the reading that failed has to be checked under its new label, and pass.
- One well explains some failures if it's compared in them all, or if some other reading of it would
  mend them and break nothing. That may be an ignored well, or one with no number. For the first
  number in a copy of a series, that other reading may be an overflow.
- Another slip is named beside a suspected one if it leaves no more checks failing, or if it gains
  over half as much and trails by at most two checks. One that gains more than a second suspected
  slip, and leaves no more failing, is listed as not ruled out.
- An accepted correction is applied even if the evidence is against it, with a warning.

### Concentrations and the report
- Concentrations are exact for numbers of up to 15 significant digits. A longer reading, amount or
  dilution is first rounded as it is for the checks, to a 64-bit float. In printing, a half rounds up.
- Even without `--all`, the report lists every well that fails by reading too high, every point of
  the curve and every amount that's left off it, including one whose wells all run off the plate.
- The report counts the note `ignored` only if some well has it.
