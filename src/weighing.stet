// Compares two layouts, by their evidence alone.
import ./bad_well { Excuse }
import ./checks { Check, CheckId, Margin, Rule, Tolerance }
import ./evidence { Evidence, Role }
import ./plate { Well }

// A check that fails in the present layout and passes in the other.
pub data Mend { before: Check, after: Check }

pub data Comparison {
  mended: List<Mend>,
  broken: List<Check>,     // These fail only in the other layout.
  unmended: Size,          // How many checks get new readings, and fail with those too.
  failing: Size,           // How many fail in the other layout, in all.
  excuse: Excuse? = none,  // How a well could cause the mended failures without being in them all.
}

pub fn compare(present: Evidence, other: Evidence, tolerance: Tolerance) -> Comparison {
  claim result.failing == checks.failing(other, tolerance.margin(other)).size
  claim if result.support() is :strong {
    bad_well.excuse(present, tolerance, blamed(result.mended)) is none
  }

  var weighed = differences(present, other, tolerance)

  // The search for one bad well is slow, and all that it can do is weaken a strong case.
  if weighed.support() is :strong {
    weighed.excuse = bad_well.excuse(present, tolerance, blamed(weighed.mended))
  }

  weighed
}

// What the other layout mends, breaks and leaves failing.
fn differences(present: Evidence, other: Evidence, tolerance: Tolerance) -> Comparison {
  other_margin = tolerance.margin(other)
  before = checks.failing(present, tolerance.margin(present))
  after = checks.make_all(other, other_margin)
  failing = after.filter(made => made.has_failed())

  // Handing the same bad reading to another well with the same label mends and breaks nothing.
  (gone, fresh) = (unlike(before, failing), unlike(failing, before))
  mended = mends(worth_mending(gone, present, tolerance, other_margin), after, other)
  failed_before = checks.ids(before)
  broken = fresh.filter(made => not failed_before.has(made.id()))
  Comparison { mended, unmended: fresh.size - broken.size, broken, failing: failing.size }
}

// A layout gets no credit for a check that its own margin would have passed anyway, or that fails
// only because strong samples raise the noise.
fn worth_mending(
  failed: [Check],
  present: Evidence,
  tolerance: Tolerance,
  other_margin: Margin,
) -> List<Check> {
  if failed.is_empty() { return [] }  // This saves checking a sound plate twice more.
  still_wrong = checks.ids(checks.failing(present, other_margin))
    .intersection(checks.ids(checks.failing(present, tolerance.margin_without_samples(present))))
  failed.filter(made => still_wrong.has(made.id()))
}

// The failures whose symptom none of the `others` has.
fn unlike(failed: [Check], others: [Check]) -> List<Check> {
  symptoms = Set.of(others.map(made => symptom(made)))
  failed.filter(made => not symptoms.has(symptom(made)))
}

// What the student sees: which rule is asked of which reading, under which label.
fn symptom(made: Check) -> (Rule, Well, Role) { (made.rule, made.subject.well, made.subject.role) }

fn blamed(mended: [Mend]) -> List<Check> { mended.map(mend => mend.before) }

// Pairs each failure with its check in the other layout, if that passes. A control that a skip
// pushes off the plate has no check there, so its reading has to pass under its new label.
fn mends(failed: [Check], after: [Check], other: Evidence) -> List<Mend> {
  by_id = Map.of(after + checks.mended_overflows(failed, other), made => (made.id(), made))
  by_well = after.group_by(made => made.subject.well)
  failed.filter_map(before => {
    counterparts: List<Check> = if by_id.get(before.id()) is some(same) {
      [same]
    } else {
      try by_well.get(before.subject.well)
    }

    if counterparts.any(made => made.has_failed()) { return none }
    Mend { before, after: counterparts[0] }
  })
}

pub fn Comparison.gain(self) -> Int { @mended.size - @broken.size }

// A well that could have caused every mended failure by itself, if there is one.
pub fn Comparison.sole_culprit(self) -> Well? {
  if @excuse is some(:well(well)) { return well }
  first = try @mended.first()
  culprits = first.before.culprits()
  copy culprits.first_where(well => @mended.all(mend => mend.before.could_be_caused_by(well)))
}

pub type Support = unsupported | weak | strong

// On a plate that's simply a mess, some slip will mend a few checks by luck. A real slip leaves
// little wrong in the wells that it moves.
const mends_per_objection = 3

pub fn Comparison.support(self) -> Support {
  // One bad well never makes a strong case.
  claim every well: Well {
    if every mend in @mended { mend.before.could_be_caused_by(well) } { result is not :strong }
  }

  claim if @excuse is not none { result is not :strong }

  // Nothing speaks for a layout that breaks as much as it mends.
  claim if @broken.size >= @mended.size { result is :unsupported }

  objections = @broken.size + @unmended
  if @mended.size <= objections { return :unsupported }
  if @mended.size < mends_per_objection * objections
      or @sole_culprit() is not none
      or @excuse is not none {
    :weak
  } else {
    :strong
  }
}
