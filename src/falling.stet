// The checks that each copy of a series falls. Here a copy is just its steps that have a number.
part of checks

fn fall_checks(found: Evidence, margin: Margin) -> List<Check> {
  claim every made in result { made.compares_only_steps() }

  found.copies.flat_map(steps => dilution_order(evidence.witnesses_among(steps), margin))
}

// One check for each step after the first, and one for the whole copy.
fn dilution_order(steps: [Witness], margin: Margin) -> List<Check> {
  proved require every seen in steps { seen.role is :step(_) }

  claim every each in result { each.compares_only_steps() }

  if steps.size < 2 { return [] }
  middle = Middle.of(steps, margin)
  var made = List<Check>()
  var two_lowest: List<Witness> = [steps[0]]
  for at in 1..steps.size {
    invariant every seen in two_lowest { seen.role is :step(_) }

    made.push(step_check(steps, at, two_lowest[two_lowest.size - 1], middle, margin))
    two_lowest.push(steps[at])
    two_lowest.sort_by(seen => seen.value)
    two_lowest.truncate(2)
  }

  made + [overall_fall(steps, margin)]
}

// A step fails as the first of these that it is: a stall, a rise or a level middle.
fn step_check(
  steps: [Witness],
  at: Size,
  second_lowest: Witness,
  middle: Middle?,
  margin: Margin,
) -> Check {
  if stall(steps, at, margin) is some(stalled) { return stalled }
  rise = rise_check(steps[at], steps[at - 1], second_lowest, margin)
  if rise.has_failed() { return rise }
  level_middle(steps, at, middle) else rise
}

// Fails a step that hardly falls, though the one before it and the one after it clearly do.
fn stall(steps: [Witness], at: Size, margin: Margin) -> Check? {
  if not (2 <= at < steps.size - 1) { return none }
  (earlier, previous, subject, next) = (steps[at - 2], steps[at - 1], steps[at], steps[at + 1])
  smaller_fall = min(earlier.value - previous.value, subject.value - next.value)
  stalls = margin.is_above(earlier, previous)
    and margin.is_above(subject, next)
    and previous.value - subject.value < smaller_fall / 10.0
  if not stalls { return none }
  comparison(:step_falls, subject, previous, outcome(stalls, [earlier, previous, subject, next]))
}

// Looking back past the previous step catches a rise that's gentle. The lowest step so far isn't
// used, or one well that was missed would fail all that follow it.
fn rise_check(
  subject: Witness,
  previous: Witness,
  second_lowest: Witness,
  margin: Margin,
) -> Check {
  looks_back = second_lowest.value < previous.value and not margin.is_above(subject, previous)
  reference = if looks_back { second_lowest } else { previous }
  rises = margin.is_above(subject, reference)
  comparison(:step_falls, subject, reference, outcome(rises, [subject, reference]))
}

// Fails a step in the middle that doesn't fall at all. A series may level off at either end, where
// the reader saturates or the signal runs out, but not between.
fn level_middle(steps: [Witness], at: Size, middle: Middle?) -> Check? {
  Middle { opening, closing } = try middle
  (subject, previous) = (steps[at], steps[at - 1])
  if subject.value < previous.value or not (opening.to < at <= closing.from) { return none }
  falls = [opening.from, opening.to, closing.from, closing.to].map(step => steps[step].well)
  comparison(:step_falls, subject, previous, :failed_as_level([subject.well, previous.well], falls))
}

fn overall_fall(steps: [Witness], margin: Margin) -> Check {
  (first, last) = (steps[0], steps[steps.size - 1])
  is_flat = not margin.is_above(first, last)
  comparison(:copy_falls, last, first, outcome(is_flat, [first, last]))
}

// The middle of a copy is what lies between its first clear fall and its last.
type Middle { opening: Fall, closing: Fall }

fn Middle.of(steps: [Witness], margin: Margin) -> Middle? {
  Middle { opening: try first_fall(steps, margin), closing: try last_fall(steps, margin) }
}

// Two positions in a copy, of which the later reads clearly lower. They needn't be neighbors.
type Fall { from: Size, to: Size }

// The clear fall that ends first.
fn first_fall(steps: [Witness], margin: Margin) -> Fall? {
  var highest: Size? = none
  for to, seen in steps {
    from = highest else to
    if margin.is_above(steps[from], seen) { return Fall { from, to } }
    if seen.value >= steps[from].value { highest = to }
  }

  none
}

// The clear fall that starts last.
fn last_fall(steps: [Witness], margin: Margin) -> Fall? {
  var lowest_after: Size? = none
  for from, seen in reverse steps {
    to = lowest_after else from
    if margin.is_above(seen, steps[to]) { return Fall { from, to } }
    if seen.value <= steps[to].value { lowest_after = from }
  }

  none
}
