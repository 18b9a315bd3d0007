// Puts what was found into words.
import printf
import shlex
import unicode/wrapping
import ./checks { Check, Rule }
import ./concentrations { Concentrations }
import ./curve { Curve, Note }
import ./diagnosis { Candidate, Diagnosis, Suspicion }
import ./layout { Layout }
import ./plan { Plan }
import ./plate { Well }
import ./readings { Reading }
import ./slips { Slip, SlipId }
import ./weighing { Comparison }

const line_width = 100.0
const examples_per_rule = 2
const items_per_list = 12

pub data Report {
  planned: read Plan,
  measured: [Reading],
  catalog: [Slip],
  found: read Diagnosis,
  quantified: Concentrations? = none,
  shows_all: Bool,
}

// The verdict comes last, where it stays on the screen.
pub fn Report.text(self) -> Text {
  var sections: List<Text> = [@overview(), @ignored(), @corrections(), @checks()]
  sections += @found.suspicions.map(suspicion => @suspicion(suspicion))
  sections += [@blind_spots(), @concentrations(), paragraph(@verdict())]
  sections.filter(section => not section.is_empty()).join("\n")
}

// Shows how the plan was understood, so that a misspelled blank or repeat gets noticed.
fn Report.overview(self) -> Text {
  roles = @found.design.roles
  counts: List<(Int, Text)> = [
    (roles.count(role => role is :blank), "blank"),
    (roles.count(role => role is :low_control | :high_control), "control"),
    (roles.count(role => role is :repeat(_) | :step(_)), "repeated or in a series"),
    (roles.count(role => role is :lone), "unrepeated"),
    (roles.count(role => role is :empty), "empty"),
  ]
  kinds = counts.map(((count, kind)) => "{count} {kind}").join(", ")
  var text = paragraph("The plan has {roles.size.with_noun("well", "wells")}: {kinds}.")
  unread = List.filled_by(roles.size, well => well).filter(well => @is_left_out(well))
  if not unread.is_empty() {
    wells = unread.map(well => @well(@found.layout, well))
    text += paragraph("These have no number, so the checks leave them out: {@list(wells)}.")
  }

  text
}

fn Report.is_left_out(self, well: Well) -> Bool {
  @measured[well].value is none
    and not @measured[well].is_ignored
    and not @found.checks.any(made => made.subject.well == well)
}

fn Report.ignored(self) -> Text {
  var lines = ""
  for well, reading in @measured {
    if not reading.is_ignored { continue }
    shown: Str = if reading.text.is_empty() { "nothing" } else { reading.text }
    lines += paragraph("{@well(@found.layout, well)} reads {shown}", 2)
  }

  if lines.is_empty() { return "" }
  if @found.checks.any(made => @measured[made.subject.well].is_ignored) {
    rule = "A blank, low control or empty well that's too high fails even if it's ignored"
    lines += paragraph("{rule}, but then it doesn't count for or against any slip.", 2)
  }

  paragraph("Ignored, as you asked:") + lines
}

fn Report.corrections(self) -> Text {
  var text = ""
  for review in @found.reviews {
    weighed = review.comparison
    text += paragraph("Accepted {@name_and_story(review.slip)}.")
    warning = if weighed.gain() < 0 { " The evidence is against it." } else { "" }
    text += paragraph("It {effect_on_checks(weighed)}.{warning}", 2)
    if review.fits_without {
      text += paragraph("Your controls fit at least as well without it.", 2)
    }

    if not review.substitutes.is_empty() {
      names = @list(@names(review.substitutes.reversed()))
      text += paragraph(
        "In its place, these give other labels and fit at least as well: {names}.",
        2,
      )
    }
  }

  text + @losses(@found.layout)
}

fn Report.losses(self, layout: Layout) -> Text {
  lost = layout.lost(@planned).map(well => {
    "{@planned.shape.well_name(well)} ({@planned.labels[well].text()})"
  })

  if lost.is_empty() { return "" }
  paragraph("These run off the plate, and have no reading: {lost.join(", ")}.", 2)
}

fn Report.checks(self) -> Text {
  if @found.checks.is_empty() { return "" }
  basis = if @found.reviews.is_empty() { "planned" } else { "corrected" }
  var text = paragraph("Checks that pass, as {basis}:")
  for rule in Rule.all {
    made = @found.checks.filter(each => each.rule == rule)
    if made.is_empty() { continue }
    failed = made.filter(each => each.has_failed())
    text += paragraph("{rule.title}: {made.size - failed.size} of {made.size}", 2)
    lines = failed.map(each => paragraph(@describe(@found.layout, each), 4))

    // The overview doesn't name the wells that overflow, so they're all given here.
    text += if rule is :in_range | :step_in_range {
      lines.join("")
    } else {
      @examples(lines, line => line)
    }
  }

  text
}

fn Report.suspicion(self, suspicion: Suspicion) -> Text {
  best = suspicion.best
  heading = if suspicion.is_strong { "Suspected slip" } else { "Weak evidence for" }
  var text = paragraph("{heading} {@name_and_story(best.slip)}.")
  text += paragraph("It {effect_on_checks(best.comparison)}.", 2)
    + @evidence(best)
    + @losses(best.layout)
  if best.comparison.sole_culprit() is some(well) {
    text += paragraph("One bad well, {@planned.shape.well_name(well)}, would explain as much.", 2)
  }

  if not suspicion.aliases.is_empty() {
    text += paragraph("It gives the same labels as {@names(suspicion.aliases).join(", ")}.", 2)
  }

  if not suspicion.rivals.is_empty() {
    text += paragraph("These give other labels and fit about as well, so check your notes:", 2)
  }

  for rival in suspicion.rivals {
    text += paragraph("{@name(rival.slip)} {effect_on_checks(rival.comparison)}", 4)
  }

  // This is there to be pasted, so it isn't wrapped.
  quoted = printf.replace_control_chars(shlex.quote(@name(best.slip)))
  text + "  If that's what happened, add --accept {quoted}\n"
}

fn Report.evidence(self, candidate: Candidate) -> Text {
  var text = ""
  for rule in Rule.all {
    mended = candidate.comparison.mended.filter(mend => mend.before.rule == rule)
    broken = candidate.comparison.broken.filter(made => made.rule == rule)
    if mended.is_empty() and broken.is_empty() { continue }
    text += paragraph("{rule.title}:", 2)
    text += @examples(mended, mend => {
      paragraph("now: {@describe(@found.layout, mend.before)}", 4)
        + paragraph("corrected: {@describe(candidate.layout, mend.after)}", 6)
    })

    text += @examples(broken, made => paragraph("breaks: {@describe(candidate.layout, made)}", 4))
  }

  text
}

fn effect_on_checks(weighed: Comparison) -> Text {
  mended = weighed.mended.size.with_noun("check", "checks")
  "mends {mended}, breaks {weighed.broken.size} and leaves {weighed.failing} failing"
}

fn Report.blind_spots(self) -> Text {
  names = @names(@found.not_ruled_out)
  if names.is_empty() or @found.verdict() is :unchecked { return "" }
  paragraph("Your controls can't rule out: {@list(names)}.")
}

fn Report.concentrations(self) -> Text {
  quantified = @quantified else return ""
  counts: List<Text> = Note.all.filter_map(note => {
    count = quantified.estimates.count(each => each is some(:note(given)) and given == note)
    if note is :ignored and count == 0 { none } else { "{count} {note.text}" }
  })

  var text = @curve(quantified.curve) + paragraph("Wells with notes: {counts.join(", ")}.")
  if @found.checks.any(made => made.has_failed()) {
    text += paragraph("The concentrations may be wrong, since a check fails.")
  }

  text
}

fn Report.curve(self, drawn: Curve) -> Text {
  standard = @planned.standards()[0]
  unit: Text = if standard.unit is some(name) { "in {name}" } else { "with no unit" }
  var text = paragraph("The curve of {standard.series}, {unit}:"), left_off = List<Text>()
  for amount in @planned.amounts().reversed() {
    if drawn.point(amount) is some(point) {
      text += paragraph("{amount.without_exponent()} reads {point.reading.rounded_text()}", 2)
    } else {
      left_off.push(amount.without_exponent())
    }
  }

  if left_off.is_empty() { return text }
  reasons = if @measured.any(reading => reading.is_ignored) {
    "ignored, too high"
  } else {
    "too high"
  }

  text + paragraph("Left off, as {reasons} or with no number: {left_off.join(", ")}.", 2)
}

fn Report.list(self, items: [Text]) -> Text {
  if @shows_all or items.size <= items_per_list { return items.join(", ") }
  "{items[..items_per_list].join(", ")} {and_more(items.size - items_per_list)}"
}

fn Report.verdict(self) -> Text {
  finding: Text = match @found.verdict() {
    :fits => "Every check passes."
    :unchecked => "Nothing could be checked, for lack of controls, repeats or series with readings."
    :unexplained => "Some checks fail, and no slip that was tested clearly explains them."
    :slip_suspected => "Suspected: {@suspects().join("; ")}."
  }

  names = @found.reviews.map(review => @name(review.slip))
  labels: Text = if names.is_empty() { "as planned" } else { "corrected for {names.join(", ")}" }
  "{finding} The table's labels are {labels}."
}

fn Report.suspects(self) -> List<Text> {
  @found.suspicions.filter(suspicion => suspicion.is_strong).map(suspicion => {
    ([@name(suspicion.best.slip)] + suspicion.rivals.map(rival => @name(rival.slip))).join(" or ")
  })
}

fn Report.examples<T>(self, items: [T], lines: fn(T) -> Text) -> Text {
  shown = if @shows_all { items } else { items.first_items(examples_per_rule) }
  text = shown.map(item => lines(item)).join("")
  if shown.size == items.size { return text }
  text + paragraph(and_more(items.size - shown.size), 4)
}

fn and_more(count: Int) -> Text { "and {count} more (--all lists them)" }

table relation(rule: Rule, has_failed: Bool) -> Str {
  :in_range                                     | true  => "too high to measure"
  :in_range                                     | false => "within the reader's range"
  :agrees                                       | true  => "far from"
  :agrees                                       | false => "close to"
  :blank_is_low or :empty_is_low                | true  => "well above"
  :blank_is_low or :empty_is_low or :step_falls | false => "near or below"
  :high_is_high                                 | true  => "not clearly above"
  :high_is_high                                 | false => "well above"
  :step_falls or :copy_falls                    | true  => "no real fall from"
  :copy_falls                                   | false => "well below"
  :step_in_range                                | true  => "too high to follow"
  :step_in_range                                | false => "not too high for its place in the series"
}

fn Report.describe(self, layout: Layout, made: Check) -> Text {
  subject = "{@well(layout, made.subject.well)} reads {@measured[made.subject.well].text}"
  other = made.reference else return "{subject}, {relation(made.rule, made.has_failed())}"
  reference = "{@well(layout, other.well)} at {@measured[other.well].text}"

  // Wells with the same label, such as two empty ones, are only asked to be alike.
  rule = if made.subject.role == other.role { Rule.agrees } else { made.rule }
  "{subject}, {relation(rule, made.has_failed())} {reference}"
}

fn Report.name(self, slip: SlipId) -> Text { @catalog[slip].name }

fn Report.names(self, ids: [SlipId]) -> List<Text> { ids.map(slip => @name(slip)) }

fn Report.name_and_story(self, slip: SlipId) -> Text { "{@name(slip)}: {@catalog[slip].story}" }

fn Report.well(self, layout: Layout, well: Well) -> Text {
  "{@planned.shape.well_name(well)} ({layout.label(@planned, well).text()})"
}

// Wraps the text, and makes any labels in it safe for a terminal.
fn paragraph(text: Str, indent: Size = 0) -> Text {
  safe = printf.replace_control_chars(text)
  lines = wrapping.at_spaces(safe, line_width - F64(indent + 2), word => F64(word.char_count()))
  margin = " ".repeat(indent)
  "{margin}{lines.join("\n  {margin}")}\n"
}
