// Looks for one bad well behind some failed checks. A well can fail checks that it takes no part
// in, by moving its group's median or the default noise. So this gives a well other readings, and
// runs the real checks again.
import ./checks { Check, CheckId, Tolerance, ids }
import ./evidence { Evidence, Place, Signal }
import ./plate { Well }

pub type Excuse =
  | well(Well)  // A fault in this well explains the failures.
  | noise       // Every failure is within what one well can do to the default noise.

// Finds a way that one well could have caused all of `blamed`, which are failures of `found`.
pub fn excuse(found: Evidence, tolerance: Tolerance, blamed: [Check]) -> Excuse? {
  failed = checks.failing(found, tolerance.margin(found))
  (narrowest, widest) = tolerance.extreme_margins(found)
  at_others = ids(checks.failing(found, narrowest)).intersection(ids(failed))

  // These are taken at the widest margin, so that their grounds hold at any other.
  firm = checks.failing(found, widest).filter(made => at_others.has(made.id()))

  retrial = Retrial { found, tolerance, unrelated: ids(failed).difference(ids(blamed)) }
  copies = copy_by_well(found)
  for place in worth_trying(found, copies) {
    is_in_reach = blamed.all(made => can_sway(place, made, copies))
      or (not firm.is_empty() and firm.all(made => can_sway(place, made, copies)))
    if is_in_reach
        and (retrial.passing_value(place) is not none or retrial.passes_too_high(place)) {
      return :well(place.well)
    }
  }

  if firm.is_empty() { :noise } else { none }
}

// For each well that's in a copy of a series, that copy's position.
type CopyByWell = Map<Well, Size>

fn copy_by_well(found: Evidence) -> CopyByWell {
  var copies = Map<Well, Size>()
  for at, steps in found.copies {
    for step in steps { copies[step.place.well] = at }
  }

  copies
}

// Whether the check depends on this well, other than through the noise.
fn can_sway(place: Place, made: Check, copies: CopyByWell) -> Bool {
  match made.rule {
    :in_range => place.well == made.subject.well
    :agrees => place.role == made.subject.role

    // A blank or low control with no number would have been the background if it had one. Any
    // lower group would be, for empty wells that are their own.
    :blank_is_low | :empty_is_low | :high_is_high => place.well == made.subject.well
      or place.role == made.reference?.role
      or place.role is :blank | :low_control
      or made.subject.role == made.reference?.role
    :step_falls if made.outcome is :failed_as_level(culprits, falls) =>
      culprits.has(place.well) or falls.has(place.well)
    :step_falls | :copy_falls | :step_in_range =>
      copies.get(place.well) == copies.get(made.subject.well)
  }
}

// The two largest readings set the noise, so the third from an end is the first ordinary one.
const wells_per_end = 3

// Outside a series, repeats differ only in their readings. So if any well of a large group is to
// blame, then so is one at its ends or its middle. Wells with no number are the likeliest, so go
// first.
fn worth_trying(found: Evidence, copies: CopyByWell) -> List<Place> {
  var places = List<Place>(), numberless = List<Place>()
  for seen in found.sightings {
    if seen.is_low_overflow(is_ignored: false) {
      places.push(seen.place)
    } else if seen.signal is not :number(_) {
      numberless.push(seen.place)
    }
  }

  for _, alike in numberless.group_by(place => place.role) {
    places += alike.filter(place => copies.has(place.well))
    places.extend(alike.filter(place => not copies.has(place.well)).first_items(1))
  }

  for group in checks.groups(found) {
    is_dilution = group.members.any(seen => copies.has(seen.well))
    for rank, seen in group.members {
      is_inner = wells_per_end <= rank < group.members.size - wells_per_end
      if is_dilution or not is_inner or group.middle().has(seen) { places.push(seen.place()) }
    }
  }

  places
}

// The `unrelated` checks failed for some other reason, and may go on failing.
type Retrial { found: read Evidence, tolerance: Tolerance, unrelated: Set<CheckId> }

// What would be wrong if a well had read `value`.
type Attempt { value: F64, failed: List<Check> }

fn Retrial.attempt(self, place: Place, value: F64) -> Attempt {
  Attempt { value, failed: @objections(place, :number(value)) }
}

fn Retrial.objections(self, place: Place, signal: Signal) -> List<Check> {
  changed = @found.with_signal(place.well, signal)
  checks.failing(changed, @tolerance.margin(changed)).filter(made => {
    made.could_be_caused_by(place.well) or not @unrelated.has(made.id())
  })
}

// A copy's first number may be a spoiled overflow. Then no number in its place mends the overflows
// that follow it.
fn Retrial.passes_too_high(self, place: Place) -> Bool {
  is_first_number = @found.copies.any(steps => {
    evidence.find_first_number(steps) is some(at) and steps[at].place.well == place.well
  })

  is_first_number and @objections(place, :overflow(is_ignored: false)).is_empty()
}

// Searches every number. The range is cut at zero, where the noise is least, and where the group's
// median passes from one well to another. Between two cuts, a comparison changes only one way.
fn Retrial.passing_value(self, place: Place) -> F64? {
  var cuts: List<F64> = [-F64.max_value(), 0.0, F64.max_value()]
  for group in checks.groups(@found) {
    if group.role == place.role { cuts += group.middle().map(seen => seen.value) }
  }

  attempts = cuts.sorted_by(value => value).map(value => @attempt(place, value))
  for at in 1..attempts.size {
    if @search(place, attempts[at - 1], attempts[at]) is some(value) { return value }
  }

  none
}

fn Retrial.search(self, place: Place, low: Attempt, high: Attempt) -> F64? {
  if low.failed.is_empty() { return low.value }
  if high.failed.is_empty() { return high.value }

  // What fails in the same way at both ends fails all the way between them.
  if low.failed.any(one => high.failed.any(other => fail_alike(one, other))) { return none }
  middle = @attempt(place, try halfway(low.value, high.value))
  @search(place, low, middle) else @search(place, middle, high)
}

fn fail_alike(one: Check, other: Check) -> Bool {
  one.id() == other.id()
    and one.reference?.well == other.reference?.well
    and one.outcome == other.outcome
    and one.reads_above == other.reads_above
}

// Halves the count of floats between two that are on one side of zero, so a search is at most 63
// levels deep. Returns none for neighbors.
fn halfway(low: F64, high: F64) -> F64? {
  (one, other) = (low.abs().bits(), high.abs().bits())
  middle = (one + other) / 2
  if middle == one or middle == other { return none }
  if low < 0.0 { -F64.from_bits(middle) } else { F64.from_bits(middle) }
}
