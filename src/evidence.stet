// Cuts a plate down to what may decide between layouts: controls, repeats and dilution order.
// The checks see nothing else, so they can't favor a result that the student hopes for.
import ./layout { Layout }
import ./plan { Label, Plan }
import ./plate { Well }
import ./readings { Reading }
import ./series

pub type Role =
  | empty
  | blank
  | low_control
  | high_control
  | step(first: Well)    // A step of a series, known only by the first well with its label.
  | repeat(first: Well)  // A repeated sample, known in the same way.
  | lone                 // Any other sample. Nothing is known about what it should read.

pub fn Role.should_read_low(self) -> Bool { self is :empty | :blank | :low_control }

// Whether its reading shows how large the assay's signal is, however the samples turn out.
pub fn Role.shows_signal(self) -> Bool { self is :high_control | :step(_) }

// A plan without its names. Both fields are in terms of planned wells.
pub data Design { roles: List<Role>, copies: List<List<Well>> }

pub spec fn is_repeated(planned: Plan, well: Int) -> Bool {
  0 <= well < planned.labels.size and any other in 0..planned.labels.size {
    other != well and planned.labels[other].key() == planned.labels[well].key()
  }
}

// A spare well of a step is in no copy, but is still a step.
pub spec fn is_step(planned: Plan, copies: [List<Well>], well: Int) -> Bool {
  0 <= well < planned.labels.size and any other in 0..planned.labels.size {
    copies.any(origins => origins.has(other))
      and planned.labels[other].key() == planned.labels[well].key()
  }
}

pub fn Design.of(planned: Plan) -> Design {
  claim result.roles.size == planned.labels.size
  claim every well, role in result.roles {
    match planned.labels[well] {
      :empty => role is :empty
      :blank => role is :blank
      :low_control => role is :low_control
      :high_control => role is :high_control
      :sample(_) => if is_repeated(planned, well) { role is :repeat(_) } else { role is :lone }
      :standard(_) => role is :step(_)
      :dilution(_, _) => if is_step(planned, result.copies, well) {
        role is :step(_)
      } else if is_repeated(planned, well) {
        role is :repeat(_)
      } else {
        role is :lone
      }
    }
  }

  copies = series.all(planned).flat_map(found => found.copies)
  keys = planned.labels.map(label => label.key())
  steps = Set.of(copies.flat_map(origins => origins).map(well => keys[well]))
  alike = label_uses(keys)
  roles = List.filled_by(planned.labels.size, well => {
    role_of(planned.labels[well], alike[well], steps.has(keys[well]))
  })

  Design { roles, copies }
}

// The first well with a label, and whether there's a second.
type LabelUse { first: Well, is_repeated: Bool }

fn label_uses(labels: [Text]) -> List<LabelUse> {
  claim result.size == labels.size
  claim every well, each in result {
    each.is_repeated
      == any other in 0..labels.size { other != well and labels[other] == labels[well] }
  }

  var spans = Map<Text, (Well, Well)>()  // Each label's first and last well.
  for well, label in labels {
    invariant every at in 0..well {
      spans.get(labels[at]) is some(span) and span.0 <= at <= span.1
    }

    invariant every text, span in spans {
      span.0 <= span.1 < well and labels[span.0] == text and labels[span.1] == text
    }

    spans[label] = (spans.get(label)?.0 else well, well)
  }

  labels.map(label => {
    (first, last) = spans.get(label) else panic("every label was added")
    LabelUse { first, is_repeated: first != last }
  })
}

fn role_of(label: Label, alike: LabelUse, is_in_a_series: Bool) -> Role {
  match label {
    :empty => :empty
    :blank => :blank
    :low_control => :low_control
    :high_control => :high_control
    :standard(_) => :step(alike.first)
    :dilution(_, _) if is_in_a_series => :step(alike.first)
    :sample(_) | :dilution(_, _) => if alike.is_repeated { :repeat(alike.first) } else { :lone }
  }
}

pub fn Design.role(self, layout: Layout, well: Well) -> Role {
  if layout.source(well) is some(source) { @roles[source] } else { :empty }
}

// Whether two layouts give every well the same label.
pub fn Design.labels_match(self, one: Layout, other: Layout) -> Bool {
  every well in 0..@roles.size {
    @role(one, well) == @role(other, well)
      and (@role(one, well) is not :lone or one.origins[well] == other.origins[well])
  }
}

// A well whose reading counts as evidence. `origin` is the planned well that it answers for, which
// matches its checks with those of another layout. A skipped well answers for what ran off the
// plate, though its role is `empty`.
pub data Place { well: Well, origin: Well, role: Role }

// What the checks may know of a reading.
pub type Signal =
  | number(F64)
  | overflow(is_ignored: Bool)
  | unread  // Anything else, including a number that's ignored.

pub data Sighting { place: Place, signal: Signal }

// A sighting that has a number.
pub data Witness { well: Well, origin: Well, role: Role, value: F64 }

pub fn Witness.place(self) -> Place { Place { well: @well, origin: @origin, role: @role } }

fn Sighting.witness(self) -> Witness? {
  :number(value) = @signal else return none
  Witness { well: @place.well, origin: @place.origin, role: @place.role, value }
}

pub fn witnesses_among(sightings: [Sighting]) -> List<Witness> {
  sightings.filter_map(seen => seen.witness())
}

pub fn find_first_number(steps: [Sighting]) -> Size? {
  steps.find_where(step => step.signal is :number(_))
}

// Whether it's too high for a well that should be low, and is or isn't ignored.
pub fn Sighting.is_low_overflow(self, is_ignored: Bool) -> Bool {
  @signal is :overflow(ignored) and ignored == is_ignored and @place.role.should_read_low()
}

pub type Evidence {
  pub readonly sightings: List<Sighting>,  // Every well that isn't lone, in reading order.
  pub readonly witnesses: List<Witness>,   // Those of them that have a number.
  // Each copy of a series, as its steps that are on the plate, from the strongest to the weakest.
  pub readonly copies: List<List<Sighting>>,
}
  // Nothing but a step is ever taken for one.
  claim every steps in @copies { are_steps(steps) }

fn Evidence.of(take sightings: List<Sighting>, take copies: List<List<Sighting>>) -> Evidence {
  proved require every steps in copies { are_steps(steps) }

  Evidence { witnesses: witnesses_among(sightings), sightings, copies }
}

pub spec fn are_steps(sightings: [Sighting]) -> Bool {
  every seen in sightings { seen.place.role is :step(_) }
}

// Whether the layout has this planned well as a step, in `well`.
pub spec fn has_step_in(design: Design, layout: Layout, origin: Well, well: Well) -> Bool {
  layout.origins[well] == origin and design.role(layout, well) is :step(_)
}

// Whether this step of the copy is too high, though a stronger one has a number.
pub spec fn overflows_late(
  design: Design,
  layout: Layout,
  measured: [Reading],
  origins: [Well],
  at: Int,
) -> Bool {
  (any well in 0..measured.size {
    has_step_in(design, layout, origins[at], well)
      and measured[well].is_too_high()
      and not measured[well].is_ignored
  })
    and any stronger in 0..at {
      any well in 0..measured.size {
        has_step_in(design, layout, origins[stronger], well) and measured[well].value is not none
      }
    }
}

// The evidence as it would be if the plate had this layout.
pub fn gather(design: Design, layout: Layout, measured: [Reading]) -> Evidence {
  require measured.size == design.roles.size == layout.origins.size

  claim every well in 0..measured.size {
    if design.role(layout, well).should_read_low() and measured[well].is_too_high() {
      any seen in result.sightings {
        seen.place.well == well and seen.is_low_overflow(measured[well].is_ignored)
      }
    }
  }

  // The copies hold only wells that this layout calls steps, and lose no step that has a number.
  claim every steps in result.copies {
    (every step in steps { design.role(layout, step.place.well) is :step(_) })
      and every seen in witnesses_among(steps) { design.role(layout, seen.well) is :step(_) }
  }

  claim every at, origins in design.copies {
    every origin in origins {
      every well in 0..measured.size {
        if has_step_in(design, layout, origin, well) and measured[well].value is not none {
          any seen in witnesses_among(result.copies[at]) { seen.origin == origin }
        }
      }
    }
  }

  // They're the plan's copies, and no step strays into another.
  claim result.copies.size == design.copies.size
  claim every at, steps in result.copies {
    every step in steps { design.copies[at].has(step.place.origin) }
  }

  claim every origins in design.copies {
    every at in 0..origins.size {
      if overflows_late(design, layout, measured, origins, at) {
        result.shows_late_overflow(origins[at])
      }
    }
  }

  by_well = sightings_by_well(design, layout, measured)
  by_origin = steps_by_origin(by_well)

  // No two wells have one origin, so no step takes another's place.
  prove every well in 0..measured.size {
    if design.role(layout, well) is :step(_) {
      identical(by_origin[layout.origins[well]], by_well[well])
    }
  }

  copies = design.copies.map(origins => steps_on_plate(origins, by_origin))
  Evidence.of(by_well.filter_map(seen => seen), copies)
}

pub spec fn Evidence.shows_late_overflow(self, origin: Well) -> Bool {
  any steps in @copies { has_late_overflow(steps, origin) }
}

pub spec fn has_late_overflow(steps: [Sighting], origin: Well) -> Bool {
  any at in 0..steps.size {
    steps[at].place.origin == origin and is_late_overflow(steps, at)
  }
}

pub spec fn is_late_overflow(steps: [Sighting], at: Int) -> Bool {
  steps[at].signal is :overflow(is_ignored: false)
    and any stronger in 0..at { steps[stronger].signal is :number(_) }
}

fn sightings_by_well(design: Design, layout: Layout, measured: [Reading]) -> List<Sighting?> {
  List.filled_by(measured.size, well => sighting(design, layout, well, measured[well]))
}

fn sighting(design: Design, layout: Layout, well: Well, reading: Reading) -> Sighting? {
  role = design.role(layout, well)
  if role is :lone { return none }
  Sighting { place: Place { well, origin: layout.origins[well], role }, signal: signal_of(reading) }
}

fn signal_of(reading: Reading) -> Signal {
  if reading.value is some(number) { return :number(number) }
  if reading.is_too_high() { :overflow(reading.is_ignored) } else { :unread }
}

// Has each step at its planned well. A skipped well may answer for a step, but it isn't one.
fn steps_by_origin(by_well: [Sighting?]) -> List<Sighting?> {
  claim result.size == by_well.size
  claim every origin, found in result {
    if found is some(step) {
      step.place.role is :step(_)
        and step.place.origin == origin
        and any given in by_well { identical(given, found) }
    }
  }

  claim every found in by_well {
    if found is some(seen) and seen.place.role is :step(_) {
      seen.place.origin < result.size and result[seen.place.origin] is not none
    }
  }

  var by_origin: List<Sighting?> = List.filled(by_well.size, none)
  for found in by_well {
    if found is some(seen) and seen.place.role is :step(_) { by_origin[seen.place.origin] = seen }
  }

  by_origin
}

fn steps_on_plate(origins: [Well], by_origin: [Sighting?]) -> List<Sighting> {
  // The steps keep their order, so an overflow that's late stays late.
  claim every at, origin in origins {
    every stronger in 0..at {
      if by_origin[origin] is some(late)
          and late.signal is :overflow(is_ignored: false)
          and by_origin[origins[stronger]] is some(early)
          and early.signal is :number(_) {
        has_late_overflow(result, late.place.origin)
      }
    }
  }

  origins.filter_map(origin => by_origin[origin])
}

pub fn Evidence.controls_and_steps(self) -> List<Witness> {
  @witnesses.filter(seen => seen.role is not :repeat(_))
}

// The evidence as it would be if one well had given another signal.
pub fn Evidence.with_signal(self, well: Well, signal: Signal) -> Evidence {
  Evidence.of(reread(@sightings, well, signal), @copies.map(steps => reread(steps, well, signal)))
}

fn reread(sightings: [Sighting], well: Well, signal: Signal) -> List<Sighting> {
  sightings.map(seen => if seen.place.well == well { Sighting { ..seen, signal } } else { seen })
}

pub spec fn differ_only_in_lone_samples(
  design: Design,
  layout: Layout,
  one: [Reading],
  other: [Reading],
) -> Bool {
  one.size == other.size and every well in 0..one.size {
    design.role(layout, well) is :lone or one[well].counts_as(other[well])
  }
}

// However the lone samples turn out, a layout's evidence is the same.
pub proof fn lone_samples_are_not_evidence(
  design: Design,
  layout: Layout,
  hoped: [Reading],
  feared: [Reading],
) {
  require hoped.size == design.roles.size == layout.origins.size
  require differ_only_in_lone_samples(design, layout, hoped, feared)

  claim if gather(design, layout, hoped) returns one
      and gather(design, layout, feared) returns other {
    identical(one, other)
  }
}

pub spec fn differ_only_in_repeats(
  design: Design,
  layout: Layout,
  one: [Reading],
  other: [Reading],
) -> Bool {
  one.size == other.size and every well in 0..one.size {
    design.role(layout, well) is :repeat(_) or identical(one[well], other[well])
  }
}

pub proof fn repeats_are_not_controls(
  design: Design,
  layout: Layout,
  hoped: [Reading],
  feared: [Reading],
) {
  require hoped.size == design.roles.size == layout.origins.size
  require differ_only_in_repeats(design, layout, hoped, feared)

  claim if gather(design, layout, hoped) returns one
      and gather(design, layout, feared) returns other {
    identical(one.controls_and_steps(), other.controls_and_steps())
  }

  if sightings_by_well(design, layout, hoped) returns one
      and sightings_by_well(design, layout, feared) returns other {
    same_controls(one, other)
  }
}

spec fn controls_among(by_well: [Sighting?]) -> [Witness] {
  by_well
    .filter_map(seen => seen)
    .filter_map(seen => seen.witness())
    .filter(seen => seen.role is not :repeat(_))
}

spec fn is_control(found: Sighting?) -> Bool {
  found is some(seen) and seen.signal is :number(_) and seen.place.role is not :repeat(_)
}

proof fn same_controls(one: [Sighting?], other: [Sighting?]) {
  require one.size == other.size
  require every at in 0..one.size {
    if is_control(one[at]) or is_control(other[at]) { identical(one[at], other[at]) }
  }

  decreases one.size

  claim identical(controls_among(one), controls_among(other))

  if one.size > 0 { same_controls(one[..one.size - 1], other[..one.size - 1]) }
}
