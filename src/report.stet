// Puts what was found into words.
import printf
import unicode/wrapping
import ./checks { Check, Rule }
import ./evidence { Design, Witness }
import ./layout { Layout }
import ./plan { Plan }
import ./readings { Reading }
import ./slips { Slip }

const line_width = 100.0
const examples_per_rule = 2

pub data Report { planned: read Plan, measured: [Reading], shows_all: Bool }

pub fn Report.text(self, design: Design, accepted: [Slip], layout: Layout, made: [Check]) -> Text {
  sections = [@overview(design), @corrections(accepted, layout), @checks(layout, made)]
  sections.filter(section => not section.is_empty()).join("\n")
}

// Shows how the plan was understood, so that a misspelled blank or repeat gets noticed.
fn Report.overview(self, design: Design) -> Text {
  roles = design.roles
  counts: List<(Int, Text)> = [
    (roles.count(role => role is :blank), "blank"),
    (roles.count(role => role is :low_control | :high_control), "control"),
    (roles.count(role => role is :grouped(_)), "repeated or in a series"),
    (roles.count(role => role is :lone), "unrepeated"),
    (roles.count(role => role is :empty), "empty"),
  ]
  kinds = counts.map(((count, kind)) => "{count} {kind}").join(", ")
  var text = paragraph("The plan has {roles.size.with_noun("well", "wells")}: {kinds}.")
  unread = @measured.count(reading => reading.value is none)
  if unread > 0 {
    text += paragraph("The checks leave out {unread.with_noun("well", "wells")} with no number.")
  }

  text
}

fn Report.corrections(self, accepted: [Slip], layout: Layout) -> Text {
  var text = ""
  for slip in accepted { text += paragraph("Accepted {slip.name}: {slip.story}.") }
  text + @losses(layout)
}

fn Report.losses(self, layout: Layout) -> Text {
  lost = layout.lost(@planned).map(well => {
    "{@planned.shape.well_name(well)} ({@planned.labels[well].text()})"
  })

  if lost.is_empty() { return "" }
  paragraph("These run off the plate, and have no reading: {lost.join(", ")}.", 2)
}

fn Report.checks(self, layout: Layout, made: [Check]) -> Text {
  var text = ""
  for rule in Rule.all {
    total = made.count(each => each.rule == rule)
    if total == 0 { continue }
    failed = made.filter(each => each.rule == rule and each.has_failed())
    text += paragraph("{rule.title}: {total - failed.size} of {total}")
    text += @examples(failed, 2, each => paragraph(@describe(layout, each), 2))
  }

  text
}

fn Report.examples<T>(self, items: [T], indent: Size, lines: fn(T) -> Text) -> Text {
  shown = if @shows_all { items } else { items.first_items(examples_per_rule) }
  text = shown.map(item => lines(item)).join("")
  if shown.size == items.size { return text }
  text + paragraph("and {items.size - shown.size} more (--all lists them)", indent)
}

table relation(rule: Rule, has_failed: Bool) -> Str {
  :agrees                                       | true  => "far from"
  :agrees                                       | false => "close to"
  :blank_is_low or :empty_is_low                | true  => "well above"
  :blank_is_low or :empty_is_low or :step_falls | false => "near or below"
  :high_is_high                                 | true  => "not clearly above"
  :high_is_high                                 | false => "well above"
  :step_falls or :run_falls                     | true  => "no real fall from"
  :run_falls                                    | false => "well below"
}

fn Report.describe(self, layout: Layout, made: Check) -> Text {
  subject = "{@well(layout, made.subject)} reads {@measured[made.subject.well].text}"
  reference = "{@well(layout, made.reference)} at {@measured[made.reference.well].text}"
  "{subject}, {relation(made.rule, made.has_failed())} {reference}"
}

fn Report.well(self, layout: Layout, seen: Witness) -> Text {
  "{@planned.shape.well_name(seen.well)} ({layout.label(@planned, seen.well).text()})"
}

// Wraps the text, and makes any labels in it safe for a terminal.
fn paragraph(text: Str, indent: Size = 0) -> Text {
  safe = printf.replace_control_chars(text)
  lines = wrapping.at_spaces(safe, line_width - F64(indent + 2), word => F64(word.char_count()))
  margin = " ".repeat(indent)
  "{margin}{lines.join("\n  {margin}")}\n"
}
