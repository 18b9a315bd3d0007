// Tests one layout's evidence. No check expects one sample to read higher than another.
part falling, overflows

import ./evidence { Design, Evidence, Place, Role, Sighting, Witness }
import ./layout { Layout }
import ./plate { Well }
import ./readings { Reading }

pub table Rule  | title: Str {
  in_range      | "Wells that should be low don't overflow"
  agrees        | "Repeats agree"
  blank_is_low  | "Blanks read lowest"
  empty_is_low  | "Empty wells show nothing"
  high_is_high  | "High controls read high"
  step_falls    | "Each dilution step falls"
  copy_falls    | "Each series falls overall"
  step_in_range | "A series overflows only at its strong end"
}

// One comparison of `subject` with `reference`. Only a check of a range may have no reference.
pub data Check {
  rule: Rule,
  subject: Place,
  reference: Place? = none,
  outcome: Outcome,
  reads_above: Bool = false,  // Both have numbers, and the subject's is the larger.
}

// A fault in any one of the culprits, such as a bubble, could cause the failure by itself. These
// are only the wells that are compared. The module bad_well finds those that act from further off.
pub type Outcome =
  | passed
  | failed(culprits: List<Well>)
  // A level middle. `falls` are the wells that show a clear fall before it, and another after it.
  | failed_as_level(culprits: List<Well>, falls: List<Well>)

// The same in every layout: which rule is asked of which planned well.
pub type CheckId = (Rule, Well)

pub fn Check.id(self) -> CheckId { (@rule, @subject.origin) }

pub fn ids(made: [Check]) -> Set<CheckId> { Set.of(made.map(each => each.id())) }

pub fn Check.has_failed(self) -> Bool { @outcome is not :passed }

pub fn Check.culprits(self) -> [Well] {
  match @outcome {
    :passed => []
    :failed(culprits) | :failed_as_level(culprits, _) => culprits
  }
}

pub fn Check.could_be_caused_by(self, well: Well) -> Bool { @culprits().has(well) }

// Two readings differ clearly if they're apart by more than `fraction` of the larger, plus `noise`.
pub data Margin { fraction: F64, noise: F64 }

fn Margin.is_above(self, high: Witness, low: Witness) -> Bool {
  high.value - low.value > @fraction * max(high.value.abs(), low.value.abs()) + @noise
}

fn Margin.differ(self, one: Witness, other: Witness) -> Bool {
  @is_above(one, other) or @is_above(other, one)
}

// The wells that share a label, from the lowest reading to the highest.
pub data Group { role: Role, members: List<Witness> } where members.size >= 1

fn Group.low_median(self) -> Witness { @members[(@members.size - 1) / 2] }
fn Group.high_median(self) -> Witness { @members[@members.size / 2] }

// The wells that could be a median if one reading changed.
pub fn Group.middle(self) -> [Witness] {
  @members[max((@members.size - 1) / 2 - 1, 0)..min(@members.size / 2 + 2, @members.size)]
}

pub fn groups(found: Evidence) -> List<Group> {
  found.witnesses.group_by(seen => seen.role).map((role, members) => {
    Group { role, members: members.sorted_by(seen => seen.value) }
  })
}

// How much scatter the student allows.
pub data Tolerance { fraction: F64, noise: F64? = none }

// Readings near zero can differ by a large fraction and still be alike. So unless the noise is
// given, it's this share of the second largest reading. The largest may be one wild well, which
// would then make every other well look alike.
const noise_share = 0.02

// With fewer high controls and steps than this, the second largest control would be a low one.
const enough_signal_wells = 2

fn noise_sources(found: Evidence) -> List<Witness> {
  controls = found.controls_and_steps()
  signal_wells = controls.count(seen => seen.role.shows_signal())
  if signal_wells >= enough_signal_wells { controls } else { found.witnesses }
}

pub fn Tolerance.margin(self, found: Evidence) -> Margin {
  @margin_at(noise_sources(found), rank: 1)
}

// The margin that the controls and series would set, whatever the repeated samples read.
pub fn Tolerance.margin_without_samples(self, found: Evidence) -> Margin {
  @margin_at(found.controls_and_steps(), rank: 1)
}

// The narrowest and the widest that the margin could be, if one well's number had been another.
pub fn Tolerance.extreme_margins(self, found: Evidence) -> (Margin, Margin) {
  sources = noise_sources(found)
  (@margin_at(sources, rank: 2), @margin_at(sources, rank: 0))
}

// Takes the signal from the reading of this rank, where the largest is 0.
fn Tolerance.margin_at(self, witnesses: [Witness], rank: Size) -> Margin {
  sizes = witnesses.map(seen => seen.value.abs()).sorted_by(size => -size)
  signal = if rank < sizes.size { sizes[rank] } else { 0.0 }
  Margin { fraction: @fraction, noise: @noise else (noise_share * signal) }
}

pub spec fn Check.compares_only_steps(self) -> Bool {
  @subject.role is :step(_) and if @reference is some(other) { other.role is :step(_) }
}

pub fn make_all(found: Evidence, margin: Margin) -> List<Check> {
  // No empty well is compared as a step of a series.
  claim every made in result {
    if made.rule is :step_falls | :copy_falls | :step_in_range { made.compares_only_steps() }
  }

  claim every seen in found.sightings {
    if seen.is_low_overflow(is_ignored: false) {
      any made in result { made.subject.well == seen.place.well and made.has_failed() }
    }
  }

  claim every steps in found.copies {
    every at, step in steps {
      if evidence.is_late_overflow(steps, at) {
        any made in result {
          made.subject.origin == step.place.origin and made.has_failed()
        }
      }
    }
  }

  low_overflows(found, is_ignored: false)
    + group_checks(found, margin)
    + fall_checks(found, margin)
    + step_overflows(found)
}

fn group_checks(found: Evidence, margin: Margin) -> List<Check> {
  claim every made in result {
    made.rule is :agrees | :blank_is_low | :empty_is_low | :high_is_high
  }

  grouped = groups(found)
  grouped.flat_map(group => agreement(group, margin))
    + grouped.flat_map(group => control_level(group, grouped, margin))
}

pub fn failing(found: Evidence, margin: Margin) -> List<Check> {
  make_all(found, margin).filter(made => made.has_failed())
}

fn comparison(rule: Rule, subject: Witness, reference: Witness, take outcome: Outcome) -> Check {
  reads_above = subject.value > reference.value
  Check { rule, subject: subject.place(), reference: reference.place(), outcome, reads_above }
}

fn outcome(has_failed: Bool, culprits: [Witness]) -> Outcome {
  if has_failed { :failed(culprits.map(seen => seen.well)) } else { :passed }
}

fn agreement(group: Group, margin: Margin) -> List<Check> {
  claim every made in result { made.rule is :agrees }

  if group.role is :empty or group.members.size == 1 { return [] }

  // A pair is one comparison. Its subject is the same planned well in every layout.
  if group.members.size == 2 {
    pair = group.members.sorted_by(seen => seen.origin)
    differs = margin.differ(pair[0], pair[1])
    return [comparison(:agrees, pair[0], pair[1], outcome(differs, pair))]
  }

  // Each well is compared with the median, and the median with the well that's closest to it.
  median = group.low_median()
  others = group.members.filter(seen => seen.well != median.well)
  closest =
    others.min_by(seen => (seen.value - median.value).abs()) else panic("there are two others")
  group.members.map(subject => {
    reference = if subject.well == median.well { closest } else { median }
    differs = margin.differ(subject, reference)
    comparison(:agrees, subject, reference, outcome(differs, [subject]))
  })
}

// Compares each well of a control with the plate's background.
fn control_level(group: Group, grouped: [Group], margin: Margin) -> List<Check> {
  claim every made in result { made.rule is :blank_is_low | :empty_is_low | :high_is_high }

  (rule, found) = match group.role {
    :blank => (Rule.blank_is_low, lowest(grouped, role => role is not :blank | :empty))
    :empty =>
      (Rule.empty_is_low, lowest(grouped, role => role is :blank) else lowest(grouped, _ => true))
    :high_control => (
      Rule.high_is_high,
      lowest(grouped, role => role is :low_control)
        else lowest(grouped, role => role is :blank)
        else lowest(grouped, role => role is :empty),
    )
    :low_control | :step(_) | :repeat(_) | :lone => return []
  }

  background = found else return []

  // Of an even group's two middle wells, take the one that favors the control.
  reference = if rule is :high_is_high { background.low_median() } else { background.high_median() }

  // Empty wells can be their own background. If most were filled, the rest read below it.
  is_own = background.role == group.role
  rests_on_one_well = background.members.size == (if is_own { 2 } else { 1 })
  group.members.filter(seen => seen.well != reference.well).map(subject => {
    is_wrong = if is_own {
      margin.differ(subject, reference)
    } else {
      margin.is_above(subject, reference) != (rule is :high_is_high)
    }

    culprits: List<Witness> = if rests_on_one_well { [subject, reference] } else { [subject] }
    comparison(rule, subject, reference, outcome(is_wrong, culprits))
  })
}

fn lowest(grouped: [Group], is_wanted: fn(Role) -> Bool) -> Group? {
  grouped.filter(group => is_wanted(group.role)).min_by(group => group.high_median().value)
}

// With numbers in two high controls or steps, no repeated sample's reading changes the noise.
pub proof fn Tolerance.repeats_dont_set_the_noise(
  self,
  design: Design,
  layout: Layout,
  hoped: [Reading],
  feared: [Reading],
) {
  require hoped.size == design.roles.size == layout.origins.size
  require evidence.differ_only_in_repeats(design, layout, hoped, feared)

  claim if evidence.gather(design, layout, hoped) returns one
      and evidence.gather(design, layout, feared) returns other
      and one.witnesses.count(seen => seen.role is :high_control | :step(_)) >= 2 {
    identical(@margin(one), @margin(other))
      and identical(@extreme_margins(one), @extreme_margins(other))
  }

  evidence.repeats_are_not_controls(design, layout, hoped, feared)
}
