expect parse_label(each("", "-", "Empty")) == :empty
expect parse_label("BLANK") == :blank
expect parse_label("Low  control") == :low_control
expect parse_label("high control") == :high_control
expect parse_label("BSA std  1:2.5") == :dilution("BSA std", 2.5)
expect parse_label(each("1:2", "std 1:", "std 1:x", "std 1:0", "std 1:-2")) is none

test "a no-break space is a space" {
  expect parse_label("BSA\u{a0}1:2") == :dilution("BSA", 2.0)
  expect parse_label("high\u{202f}control") == :high_control
}

test "a name that hints at a result is an ordinary sample" {
  name = each("high", "low", "positive", "control", "treated")
  expect parse_label(name) == :sample(name)
}

test "a mistyped dilution is refused by its well" {
  expect from_grid(grid.from_csv("blank,std 1:1O")) fails BadInput {
    message: `A2 has "std 1:1O", but a dilution is a name and a ratio, as in "std 1:8"`,
  }
}

test "however a dilution is spaced, it's a step of its series or it's refused" {
  name = each("std", "BSA std", "µg", "no.", "a:b")
  (lead, before, after) = (each("", " "), each("", " ", "\u{a0}"), each("", "  "))
  (written, factor) = each(("8", 8.0), ("2.5", 2.5), ("1e3", 1000.0))
  label = parse_label("{name}{lead}1{before}:{after}{written}")
  if (lead, before, after) == (" ", "", "") {
    expect label == :dilution(name, factor)
  } else {
    expect label is none
  }
}

test "a wrongly spaced ratio is refused, whatever its number" {
  number = each("100", "0", "0.5", "-2", "2,5", "1,000,000")
  expect parse_label("{each("chr1:", "IL-6 1: ", "1 : ")}{number}") is none
}

test "other names with a colon are samples" {
  name = each("t 11:30", "t 01 : 30", "mix 2:1", "1:8 std", "std 1/8", "day1:", "day 1: WT", ":8")
  expect parse_label(name) == :sample(name)
}

test "a label's text reads back as that label" (cell: Text) {
  if parse_label(cell) is some(label) { expect parse_label(label.text()) == label }
}
