// Puts what was found into words.
import printf
import unicode/wrapping
import ./layout { Layout }
import ./plan { Plan }
import ./slips { Slip }

const line_width = 100.0

pub data Report { planned: read Plan, accepted: [Slip], layout: read Layout }

pub fn Report.text(self) -> Text {
  [@corrections()].filter(section => not section.is_empty()).join("\n")
}

fn Report.corrections(self) -> Text {
  var text = ""
  for slip in @accepted { text += paragraph("Accepted {slip.name}: {slip.story}.") }
  lost = @layout.lost(@planned).map(well => {
    "{@planned.shape.well_name(well)} ({@planned.labels[well].text()})"
  })

  if not lost.is_empty() {
    text += paragraph("These ran off the plate, and have no reading: {lost.join(", ")}.")
  }

  text
}

// Wraps the text, and makes any labels in it safe for a terminal.
fn paragraph(text: Str, indent: Size = 0) -> Text {
  safe = printf.replace_control_chars(text)
  lines = wrapping.at_spaces(safe, line_width - F64(indent + 2), word => F64(word.char_count()))
  margin = " ".repeat(indent)
  "{margin}{lines.join("\n  {margin}")}\n"
}
