import ./parsing { parse_plan }

expect parse_label(each("", "-", "Empty")) == :empty
expect parse_label("BLANK") == :blank
expect parse_label("Low  control") == :low_control
expect parse_label("high control") == :high_control
expect parse_label("BSA std  1:2.5") == :dilution("BSA std", 2.5)
expect parse_label(each("1:2", "std 1:", "std 1:x", "std 1:0", "std 1:-2")) is none

test "a no-break space is a space" {
  expect parse_label("BSA\u{a0}1:2") == :dilution("BSA", 2.0)
  expect parse_label("high\u{202f}control") == :high_control
}

test "a name that hints at a result is an ordinary sample" {
  name = each("high", "low", "positive", "control", "treated")
  expect parse_label(name) == :sample(name)
}

test "a mistyped dilution is refused by its well" {
  expect parse_plan("blank,std 1:1O") fails BadInput {
    message: `A2 has "std 1:1O", but a dilution is a name and a ratio, as in "std 1:8"`,
  }
}

test "however a dilution is spaced, it's a step of its series or it's refused" {
  name = each("std", "BSA std", "µg", "no.", "a:b")
  (lead, before, after) = (each("", " "), each("", " ", "\u{a0}"), each("", "  "))
  (written, factor) = each(("8", 8.0), ("2.5", 2.5), ("1e3", 1000.0))
  label = parse_label("{name}{lead}1{before}:{after}{written}")
  if (lead, before, after) == (" ", "", "") {
    expect label == :dilution(name, factor)
  } else {
    expect label is none
  }
}

test "a wrongly spaced ratio is refused, whatever its number" {
  number = each("100", "0", "0.5", "-2", "2,5", "1,000,000")
  expect parse_label("{each("chr1:", "IL-6 1: ", "1 : ")}{number}") is none
}

test "a name with a colon is a sample if it doesn't end as a dilution does" {
  name = each("t 11:30", "t 01 : 30", "mix 2:1", "1:8 std", "std 1/8", "day1:", "day 1: WT", ":8")
  expect parse_label(name) == :sample(name)
}

test "a label's text reads back as that label" (cell: Text) {
  if parse_label(cell) is some(label) { expect parse_label(label.text()) == label }
}

fn with_standards(written: Str, name: Text = "std") -> Plan { parse_plan(written, name) }

test "a standard has an amount and perhaps a unit, and keeps its spelling" {
  (digits, amount) = each(("500", 500.0), ("05.0", 5.0), ("5.", 5.0), (".5", 0.5), ("0", 0.0))
  expect with_standards("std {digits},std 7").labels[0]
    == :standard(Standard { series: "std", amount, unit: none, text: "std {digits}" })
  expect with_standards("IL 6\u{a0}{digits}  µM,IL 6 7 µM", " IL  6").labels[0]
    == :standard(Standard { series: "IL 6", amount, unit: "µM", text: "IL 6 {digits} µM" })
}

test "a label that doesn't start as a standard means the same as without --standard" {
  cell = each("std", "std mix", "std5", "Std 5", "std2 5", "old std 5", "std b 1:2", "blank", "-")
  expect with_standards("{cell},std 2,std 1").labels[0] == parse_label(cell)
}

test "a mistyped standard is refused by its first well, before the units are compared" {
  rest = each(
    "500pg/mL",
    "1:8",
    "1: 8",
    "1 :8",
    "5 1:2",
    "-5",
    "+5",
    "−5",
    ".",
    "1.2.3",
    "1e3",
    "1,000",
    "5 pg mL",
  )
  form = `a name, an amount and perhaps a unit, as in "std 500 pg/mL"`
  expect with_standards("std 2 nM,std 1 uM,\"std {rest}\",std 1:x") fails BadInput {
    message: "A3 has \"std {rest}\", but a standard is {form}",
  }
}

test "a unit that differs from the first is refused, before the amounts are counted" {
  other = each("std 5", "std 5 uM", "std 5 nm")
  expect with_standards("a,std 5 nM,{other},{other}") fails BadInput {
    message: "A3 has \"{other}\", but the first standard is in nM",
  }

  expect with_standards("std 5,std 2 nM") fails BadInput {
    message: `A2 has "std 2 nM", but the first standard has no unit`,
  }
}

test "a plan with fewer than two amounts is refused" {
  expect with_standards(each("a,b", "STD 5,STD 2", "std 5,a", "std 5,std 5.0")) fails BadInput {
    message: `--standard needs two or more amounts, as in "std 10" and "std 5"`,
  }
}

test "with standards, a ratio anywhere in a label is its dilution, or the label is refused" {
  (lead, joins_the_one) = each(
    ("", false),
    ("x ", false),
    ("x (", false),
    ("x-", false),
    ("ERK1/2 x_", false),
    ("1:x ", false),
    ("x\u{a0}", false),
    ("ERK", true),
    ("TGFβ", true),
    ("t 1", true),
    ("x 0.", true),
  )

  (before, mark, after) = (each("", " "), each(":", "/"), each("", "\u{a0} "))
  (rest, has_digit) = each(("100", true), ("10 000", true), ("5) b", true), ("b 5", false))
  cell = "{lead}1{before}{mark}{after}{rest}"
  plain = parse_label(cell)
  if plain is none or (plain is some(:sample(_)) and has_digit and not joins_the_one) {
    expect with_standards("std 2,std 1,{cell}") fails BadInput { .. }
  } else {
    expect with_standards("std 2,std 1,{cell}").labels[2] == plain
  }
}

test "a standard or a proper dilution may hold another ratio" {
  expect with_standards("mix 1/2 5,mix 1/2 2,mix 1/3 1:8", "mix 1/2").labels[2]
    == :dilution("mix 1/3", 8.0)
}
