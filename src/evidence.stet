// Cuts a plate down to what may decide between layouts: controls, repeats and dilution order.
// The checks see nothing else, so they can't favor a result that the student hopes for.
import ./layout { Layout }
import ./plan { Label, Plan }
import ./plate { Well }
import ./readings { Reading }
import ./series

pub type Role =
  | empty
  | blank
  | low_control
  | high_control
  | step(first: Well)    // A step of a series, known only by the first well with its label.
  | repeat(first: Well)  // A repeated sample, known in the same way.
  | lone                 // Any other sample. Nothing is known about what it should read.

pub fn Role.should_read_low(self) -> Bool { self is :empty | :blank | :low_control }

// Whether its reading shows how large the assay's signal is, however the samples turn out.
pub fn Role.shows_signal(self) -> Bool { self is :high_control | :step(_) }

// A plan without its names. Both fields are in terms of planned wells.
pub data Design { roles: List<Role>, runs: List<List<Well>> }

pub spec fn is_repeated(planned: Plan, well: Int) -> Bool {
  0 <= well < planned.labels.size and any other in 0..planned.labels.size {
    other != well and planned.labels[other].key() == planned.labels[well].key()
  }
}

// A spare copy of a step is in no run, but is still a step.
pub spec fn is_step(planned: Plan, runs: [List<Well>], well: Int) -> Bool {
  0 <= well < planned.labels.size and any other in 0..planned.labels.size {
    runs.any(run => run.has(other)) and planned.labels[other].key() == planned.labels[well].key()
  }
}

pub fn Design.of(planned: Plan) -> Design {
  claim result.roles.size == planned.labels.size
  claim every well, role in result.roles {
    match planned.labels[well] {
      :empty => role is :empty
      :blank => role is :blank
      :low_control => role is :low_control
      :high_control => role is :high_control
      :sample(_) => if is_repeated(planned, well) { role is :repeat(_) } else { role is :lone }
      :standard(_) => role is :step(_)
      :dilution(_, _) => if is_step(planned, result.runs, well) {
        role is :step(_)
      } else if is_repeated(planned, well) {
        role is :repeat(_)
      } else {
        role is :lone
      }
    }
  }

  runs = series.all(planned).flat_map(found => found.runs)
  keys = planned.labels.map(label => label.key())
  steps = Set.of(runs.flat_map(run => run).map(well => keys[well]))
  tallies = tally(keys)
  roles = List.filled_by(planned.labels.size, well => {
    role_of(planned.labels[well], tallies[well], steps.has(keys[well]))
  })

  Design { roles, runs }
}

// The first well with a label, and whether there's a second.
type Tally { first: Well, is_repeated: Bool }

fn tally(labels: [Text]) -> List<Tally> {
  claim result.size == labels.size
  claim every well, each in result {
    each.is_repeated
      == any other in 0..labels.size { other != well and labels[other] == labels[well] }
  }

  var spans = Map<Text, (Well, Well)>()  // Each label's first and last well.
  for well, label in labels {
    invariant every at in 0..well {
      spans.get(labels[at]) is some(span) and span.0 <= at <= span.1
    }

    invariant every text, span in spans {
      span.0 <= span.1 < well and labels[span.0] == text and labels[span.1] == text
    }

    spans[label] = (spans.get(label)?.0 else well, well)
  }

  labels.map(label => {
    (first, last) = spans.get(label) else panic("every label was added")
    Tally { first, is_repeated: first != last }
  })
}

fn role_of(label: Label, alike: Tally, is_in_a_series: Bool) -> Role {
  match label {
    :empty => :empty
    :blank => :blank
    :low_control => :low_control
    :high_control => :high_control
    :standard(_) => :step(alike.first)
    :dilution(_, _) if is_in_a_series => :step(alike.first)
    :sample(_) | :dilution(_, _) => if alike.is_repeated { :repeat(alike.first) } else { :lone }
  }
}

pub fn Design.role(self, layout: Layout, well: Well) -> Role {
  if layout.source(well) is some(source) { @roles[source] } else { :empty }
}

// Whether two layouts give every well the same label.
pub fn Design.labels_match(self, one: Layout, other: Layout) -> Bool {
  every well in 0..@roles.size {
    @role(one, well) == @role(other, well)
      and (@role(one, well) is not :lone or one.origins[well] == other.origins[well])
  }
}

// A reading that counts as evidence. It was read in `well`, whose contents were planned for
// `origin`.
pub data Witness { well: Well, origin: Well, role: Role, value: F64 }

// A well whose reading would count as evidence.
pub data Place { well: Well, origin: Well, role: Role }

pub fn Witness.place(self) -> Place { Place { well: @well, origin: @origin, role: @role } }

fn Place.reading(self, value: F64) -> Witness {
  Witness { well: @well, origin: @origin, role: @role, value }
}

pub type Evidence {
  pub readonly witnesses: List<Witness>,
  pub readonly runs: List<List<Witness>>,
  pub readonly unread: List<Place>,  // These have no number, and are left out.
  // These should be low, and overflow.
  pub readonly too_high: List<Place>,
  // So do these, but they're ignored, and so are among the unread as well.
  pub readonly ignored_too_high: List<Place>,
  // Steps that overflow and aren't ignored. These are among the unread too.
  pub readonly steps_too_high: List<Place>,
  pub readonly planned_runs: List<List<Well>>,
}
  // Nothing but a step is ever taken for one.
  claim every run in @runs {
    every seen in run { seen.role is :step(_) }
  }
  claim every seen in @steps_too_high { seen.role is :step(_) }

// Whether the layout has this planned well as a step, in `well`.
pub spec fn has_step_in(design: Design, layout: Layout, origin: Well, well: Well) -> Bool {
  layout.origins[well] == origin and design.role(layout, well) is :step(_)
}

// Whether this step of the run is too high, though a stronger one has a number.
pub spec fn overflows_late(
  design: Design,
  layout: Layout,
  measured: [Reading],
  run: [Well],
  at: Int,
) -> Bool {
  (any well in 0..measured.size {
    has_step_in(design, layout, run[at], well)
      and measured[well].is_too_high()
      and not measured[well].is_ignored
  })
    and any stronger in 0..at {
      any well in 0..measured.size {
        has_step_in(design, layout, run[stronger], well) and measured[well].value is not none
      }
    }
}

// The evidence as it would be if the plate had this layout.
pub fn gather(design: Design, layout: Layout, measured: [Reading]) -> Evidence {
  require measured.size == design.roles.size == layout.origins.size

  claim every well in 0..measured.size {
    if design.role(layout, well).should_read_low() and measured[well].is_too_high() {
      (any seen in result.too_high { seen.well == well })
        or (any seen in result.ignored_too_high { seen.well == well })
    }
  }

  // The runs hold only wells that this layout calls steps, and lose no step that has a number.
  claim every run in result.runs {
    every seen in run { design.role(layout, seen.well) is :step(_) }
  }

  claim every at, run in design.runs {
    every origin in run {
      every well in 0..measured.size {
        if has_step_in(design, layout, origin, well) and measured[well].value is not none {
          any seen in result.runs[at] { seen.origin == origin }
        }
      }
    }
  }

  claim result.planned_runs == design.runs
  claim every run in design.runs {
    every at in 0..run.size {
      if overflows_late(design, layout, measured, run, at) { result.shows_late_overflow(run, at) }
    }
  }

  sort_out(design, sightings(design, layout, measured))
}

pub spec fn Evidence.shows_late_overflow(self, run: [Well], at: Int) -> Bool {
  (any seen in @steps_too_high { seen.origin == run[at] }) and any stronger in 0..at {
    any seen in @witnesses { seen.role is :step(_) and seen.origin == run[stronger] }
  }
}

type Sighting =
  | measured(Witness)
  | unread(Place)
  | too_high(Place)
  | ignored_too_high(Place)
  | step_too_high(Place)
  | lone

fn sightings(design: Design, layout: Layout, measured: [Reading]) -> List<Sighting> {
  List.filled_by(measured.size, well => sighting(design, layout, well, measured[well]))
}

fn sighting(design: Design, layout: Layout, well: Well, reading: Reading) -> Sighting {
  role = design.role(layout, well)
  if role is :lone { return :lone }
  place = Place { well, origin: layout.origins[well], role }
  if role.should_read_low() and reading.is_too_high() {
    return if reading.is_ignored { :ignored_too_high(place) } else { :too_high(place) }
  }

  if role is :step(_) and reading.is_too_high() and not reading.is_ignored {
    return :step_too_high(place)
  }

  if reading.value is some(number) { :measured(place.reading(number)) } else { :unread(place) }
}

fn sort_out(design: Design, by_well: [Sighting]) -> Evidence {
  proved require every each in by_well {
    if each is :step_too_high(seen) { seen.role is :step(_) }
  }

  witnesses = by_well.filter_map(each => if each is :measured(seen) { seen } else { none })
  unread = by_well.filter_map(each => match each {
    :unread(place) => place
    :ignored_too_high(seen) | :step_too_high(seen) => seen
    else => none
  })

  too_high = by_well.filter_map(each => if each is :too_high(seen) { seen } else { none })
  ignored_too_high =
    by_well.filter_map(each => if each is :ignored_too_high(seen) { seen } else { none })
  steps_too_high =
    by_well.filter_map(each => if each is :step_too_high(seen) { seen } else { none })
  arrange(witnesses, unread, too_high, ignored_too_high, steps_too_high, design.runs)
}

fn arrange(
  take witnesses: List<Witness>,
  take unread: List<Place>,
  take too_high: List<Place>,
  take ignored_too_high: List<Place>,
  take steps_too_high: List<Place>,
  planned_runs: [List<Well>],
) -> Evidence {
  proved require every seen in steps_too_high { seen.role is :step(_) }

  claim every run in result.runs {
    every seen in run {
      any given in witnesses { given.well == seen.well and given.role is :step(_) }
    }
  }

  claim every at, run in planned_runs {
    every origin in run {
      if any given in witnesses { given.origin == origin and given.role is :step(_) } {
        any seen in result.runs[at] { seen.origin == origin }
      }
    }
  }

  // A well that a skip left empty has the origin of what ran off the plate, but isn't that step.
  steps = witnesses.filter(seen => seen.role is :step(_))
  by_origin = Map.of(steps, seen => (seen.origin, seen))
  runs = planned_runs.map(run => run.filter_map(origin => copy by_origin.get(origin)))
  Evidence { witnesses, runs, unread, too_high, ignored_too_high, steps_too_high, planned_runs }
}

pub fn Evidence.controls_and_steps(self) -> List<Witness> {
  @witnesses.filter(seen => seen.role is not :repeat(_))
}

// The evidence as it would be if one well had read `value`.
pub fn Evidence.with_reading(self, place: Place, value: F64) -> Evidence {
  var witnesses = @witnesses.filter(seen => seen.well != place.well)
  witnesses.insert(witnesses.partition_point(seen => seen.well < place.well), place.reading(value))
  too_high = @too_high.filter(seen => seen.well != place.well)
  unread = @unread.filter(other => other != place)
  steps_too_high = @steps_too_high.filter(seen => seen.well != place.well)
  arrange(witnesses, unread, too_high, @ignored_too_high, steps_too_high, @planned_runs)
}

// The evidence as it would be if a step that has a number had been too high.
pub fn Evidence.with_overflow(self, step: Witness) -> Evidence {
  require step.role is :step(_)

  witnesses = @witnesses.filter(seen => seen.well != step.well)
  unread = @unread + [step.place()]
  steps_too_high = @steps_too_high + [step.place()]
  arrange(witnesses, unread, @too_high, @ignored_too_high, steps_too_high, @planned_runs)
}

pub spec fn differ_only_in_lone_samples(
  design: Design,
  layout: Layout,
  one: [Reading],
  other: [Reading],
) -> Bool {
  one.size == other.size and every well in 0..one.size {
    design.role(layout, well) is :lone or one[well].counts_as(other[well])
  }
}

// However the lone samples turn out, a layout's evidence is the same.
pub proof fn lone_samples_are_not_evidence(
  design: Design,
  layout: Layout,
  hoped: [Reading],
  feared: [Reading],
) {
  require hoped.size == design.roles.size == layout.origins.size
  require differ_only_in_lone_samples(design, layout, hoped, feared)

  claim if gather(design, layout, hoped) returns one
      and gather(design, layout, feared) returns other {
    identical(one, other)
  }
}

pub spec fn differ_only_in_repeats(
  design: Design,
  layout: Layout,
  one: [Reading],
  other: [Reading],
) -> Bool {
  one.size == other.size and every well in 0..one.size {
    design.role(layout, well) is :repeat(_) or identical(one[well], other[well])
  }
}

pub proof fn repeats_are_not_controls(
  design: Design,
  layout: Layout,
  hoped: [Reading],
  feared: [Reading],
) {
  require hoped.size == design.roles.size == layout.origins.size
  require differ_only_in_repeats(design, layout, hoped, feared)

  claim if gather(design, layout, hoped) returns one
      and gather(design, layout, feared) returns other {
    identical(one.controls_and_steps(), other.controls_and_steps())
  }

  if sightings(design, layout, hoped) returns one
      and sightings(design, layout, feared) returns other {
    same_controls(one, other)
  }
}

spec fn controls_among(by_well: [Sighting]) -> [Witness] {
  by_well
    .filter_map(each => if each is :measured(seen) { seen } else { none })
    .filter(seen => seen.role is not :repeat(_))
}

spec fn Sighting.is_control(self) -> Bool {
  self is :measured(seen) and seen.role is not :repeat(_)
}

proof fn same_controls(one: [Sighting], other: [Sighting]) {
  require one.size == other.size
  require every at in 0..one.size {
    if one[at].is_control() or other[at].is_control() { identical(one[at], other[at]) }
  }

  decreases one.size

  claim identical(controls_among(one), controls_among(other))

  if one.size > 0 { same_controls(one[..one.size - 1], other[..one.size - 1]) }
}
