// How the command splits and reads its two files, and which ones it refuses.
import csv
import random
import server/scenarios { run_command, write_file }
import ../main { refusal, with_files }
import ./fixtures { Width, as_planned, grid_file, small_plan }

test "headings are dropped, and a reading keeps its decimal comma" with scenarios {
  labels = ",1,2,3\nA,a,a,blank\nB,b,b,blank\n"
  values = ";1;2;3\nA;1,0;1,1;0,04\nB;0,5;0,52;0,04\n"
  printed = """
    well,reading,kind,sample,dilution,planned
    A1,"1,0",sample,a,,a
    A2,"1,1",sample,a,,a
    A3,"0,04",blank,,,blank
    B1,"0,5",sample,b,,b
    B2,"0,52",sample,b,,b
    B3,"0,04",blank,,,blank

    """
  with_files(labels, values, () => {
    outcome = run_command("plan readings")
    expect outcome.exit_code == 0 and outcome.stdout == printed
    expect outcome.stderr.contains("Every check passes")
  })
}

test "inputs that can't be paired are refused, and no table is printed" with scenarios {
  with_files(small_plan, "1 2\n3 4", () => {
    expect run_command("plan missing") == refusal("missing: no such file or folder")
    expect run_command("plan plan") == refusal(`plan: A1 has "blank", which isn't a number`)
    expect run_command("plan readings")
      == refusal("the plan has 3 rows by 6 columns, but the readings have 2 rows by 2 columns")
    write_file("plan", "1,2\nleaf,root")
    expect run_command("plan readings")
      == refusal("both files have column numbers, so they need row letters too")
  })
}

test "a dilution with a space missing or added is refused by its first well" with scenarios {
  advice = `but a dilution is a name and a ratio, as in "std 1:8"`
  with_files("std1:1,std1:2,std1:4,std1:8,blank,blank", "0.25,0.5,1.0,2.0,0.04,0.04", () => {
    expect run_command("plan readings") == refusal("plan: A1 has \"std1:1\", {advice}")
    write_file("plan", "t 11:30,mix 2:1,std 1:4,std 1: 8,blank,blank")
    write_file("readings", "1.0,0.7,0.5,1.9,0.04,0.04")
    expect run_command("plan readings") == refusal("plan: A4 has \"std 1: 8\", {advice}")
  })
}

test "a label may hold another file's separator" with scenarios {
  with_files("WT, 1h\tWT, 1h\nKO, 1h\tKO, 1h", "1 1\n2 2", () => {
    expect run_command("plan readings").stdout.contains(`A2,1,sample,"WT, 1h",`)
    write_file("plan", each("WT|1h,WT|1h\nKO|1h,KO|1h", "w;CyO,w;CyO\nw;TM3,w;TM3"))
    expect run_command("plan readings").exit_code == 0
  })
}

test "a plan that can be split into the plate's wells in two ways is refused" with scenarios {
  with_files("w;CyO,w;CyO,blank", "1 1 0.04", () => {
    expect run_command("plan readings") == refusal(
      "plan: it could be split at its commas or its semicolons, so add column numbers and row letters"
    )
    write_file("plan", ",1,2,3\nA,w;CyO,w;CyO,blank")
    expect run_command("plan readings").exit_code == 0
  })
}

test "whatever punctuation the labels hold, each well gets its own, or the plan is refused" (
  seed: u64,
  width: Width,
  has_headings: Bool,
) with scenarios {
  var rng = random.new(seed)
  (separator, padding) = (each(",", ";", "\t"), ["", " ", "\t"][rng.below(3)])
  marks: List<Str> = [",", ", ", ";", "|", " "]
  palette = List.filled_by(2, _ => marks[rng.below(marks.size)])
  labels = List.filled_by(width * (1 + rng.below(2)), well => "w{palette[rng.below(2)]}{well}")
  cells = labels.map(label => if label.contains(separator) { "\"{label}\"" } else { label })
  var lines = cells.chunks(width).map(row => copy row)
  if has_headings {
    for row in 0..lines.size { lines[row].insert(0, "{Char(u8(row) + 'A')}") }
    lines.insert(0, List.filled_by(width + 1, at => "{at}"))
  }

  between = if separator == "\t" { "\t" } else { "{separator}{padding}" }
  written = lines.map(line => line.join(between)).join("\n")
  with_files(written, grid_file(labels.map(_ => "1"), width), () => {
    outcome = run_command("plan readings")
    if outcome.stderr.contains("could be split") {
      expect outcome.exit_code == 2 and not has_headings and separator != "\t"
    } else {
      expect csv.rows(outcome.stdout, ',').map(row => row[5]) == ["planned"] + labels
    }
  })
}

test "a blank line in a plate of one column is refused" with scenarios {
  with_files("a\n\nb\nc\n", "1\n0.04\n2\n\n", () => {
    expect run_command("plan readings")
      == refusal("plan: line 2 is blank, so write - if it's a well, or else remove it")
  })
}

test "cells that are left out never move a well to another row" (
  has_label: [Bool; 3],
  has_reading: [Bool; 3],
) with scenarios {
  (columns, line_end) = (each(1, 2), each("\n", "\r\n", "\r"))
  labels = List.filled_by(4, row => if row == 3 or has_label[row] { "s{row}" } else { "" })
  values = List.filled_by(4, row => if row == 3 or has_reading[row] { "{row}" } else { "" })
  written = [labels, values].map(cells => {
    cells.map(cell => List.filled(columns, cell).join(",")).join(line_end) + line_end.repeat(2)
  })

  with_files(written[0], written[1], () => {
    outcome = run_command("plan readings")
    expect (outcome.exit_code == 2) == (columns == 1 and (labels.has("") or values.has("")))
    for at, row in csv.rows(outcome.stdout, ',') {
      if at == 0 { continue }
      expect row[1] == values[(at - 1) / columns] and row[3] == labels[(at - 1) / columns]
    }
  })
}

test "a damaged file gives a table or a refusal" (in_plan: Bool, position: u16, new_byte: u8?)
    with scenarios {
  var input = copy (if in_plan { small_plan } else { as_planned }).bytes
  index = Int(position) % input.size
  if new_byte is some(byte) { input[index] = byte } else { input.truncate(index) }
  with_files(small_plan, as_planned, () => {
    write_file(if in_plan { "plan" } else { "readings" }, input)
    outcome = run_command("plan readings")
    expect outcome.exit_code <= 2
    expect outcome.stdout.is_empty() == (outcome.exit_code == 2)
  })
}

test "a space after > doesn't turn thousands commas into decimal points" with scenarios {
  labels = "std 100,std 10,std 1,a,b,c"
  values = "90,000\t9,000\t1,000\t45,000\t60\t> 100,000\n"
  printed = """
    well,reading,kind,sample,dilution,planned,concentration,mean,cv,note
    A1,"90,000",standard,std 100,,std 100,,,,
    A2,"9,000",standard,std 10,,std 10,,,,
    A3,"1,000",standard,std 1,,std 1,,,,
    A4,"45,000",sample,a,,a,50,50,,
    A5,60,sample,b,,b,,,,below curve
    A6,"> 100,000",sample,c,,c,,,,above curve

    """
  with_files(labels, values, () => {
    outcome = run_command("plan readings --standard std")
    expect outcome.exit_code == 0 and outcome.stdout == printed
    expect outcome.stderr.contains("1 below curve")
  })
}

test "a space after > doesn't make a comma-separated file look as if spaces separate it"
    with scenarios {
  with_files("a,a,a\nb,b,b\n", "1.0,1.1,1.0\n> 4,4.1,4.0\n", () => {
    outcome = run_command("plan readings")
    expect outcome.exit_code == 0 and outcome.stdout.contains("B1,> 4,sample,b,,b\n")
  })
}

test "a reading with >= doesn't turn thousands commas into decimal points" with scenarios {
  labels = "std 100,std 10,std 1,a,b,c"
  values = "90,000\t9,000\t1,000\t45,000\t60\t>=100,000"
  printed = """
    well,reading,kind,sample,dilution,planned,concentration,mean,cv,note
    A1,"90,000",standard,std 100,,std 100,,,,
    A2,"9,000",standard,std 10,,std 10,,,,
    A3,"1,000",standard,std 1,,std 1,,,,
    A4,"45,000",sample,a,,a,50,50,,
    A5,60,sample,b,,b,,,,below curve
    A6,">=100,000",sample,c,,c,,,,above curve

    """
  with_files(labels, values, () => {
    outcome = run_command("plan readings --standard std")
    expect outcome.exit_code == 0 and outcome.stdout == printed
    expect outcome.stderr.contains("1 below curve")
  })
}

test "a reading with <= and a space doesn't turn thousands commas into decimal points"
    with scenarios {
  labels = "std 100,std 10,a,b,c"
  values = "900,000;90,000;450,000;600;<= 10,000"
  printed = """
    well,reading,kind,sample,dilution,planned,concentration,mean,cv,note
    A1,"900,000",standard,std 100,,std 100,,,,
    A2,"90,000",standard,std 10,,std 10,,,,
    A3,"450,000",sample,a,,a,50,50,,
    A4,600,sample,b,,b,,,,below curve
    A5,"<= 10,000",sample,c,,c,,,,no reading

    """
  with_files(labels, values, () => {
    outcome = run_command("plan readings --standard std")
    expect outcome.exit_code == 0 and outcome.stdout == printed
    expect outcome.stderr.contains("1 below curve")
  })
}

test "a space after >= doesn't make a comma-separated file look as if spaces separate it"
    with scenarios {
  with_files("a,a,a\nb,b,b\n", "1.0,1.1,1.0\n>= 4,4.1,4.0\n", () => {
    outcome = run_command("plan readings")
    expect outcome.exit_code == 0 and outcome.stdout.contains("B1,>= 4,sample,b,,b\n")
  })
}
