# Notes

## Open questions
- Does every assay read higher with more sample? SPEC.md says that a series falls, so blanks are
  taken to read lowest. An assay that runs the other way, such as a competitive ELISA, fails its
  checks.
- When a column is skipped and the plan fills the last column, where did that column's samples go?
  They're taken to be off the plate. The report names them, and no reading gets their labels.

## Rules that must always hold
1. Every well is in my table exactly once, with the value that the reader gave it.
2. No reading is relabeled unless I accept a correction by its name.
3. A correction never gives one planned sample to two wells, and never drops one without telling me.
4. Only controls, repeats and dilution order decide between layouts. What I call a sample, and
   which sample I'd like to read higher, never do.
5. One bad well is never reported as a suspected slip.
6. When my controls can't tell two layouts apart, I'm told so.
