// What accepting a correction does to the table and the report.
import csv
import random
import server/scenarios { run_command }
import ../by_hand
import ../grid
import ../main { refusal, with_files }
import ../parsing { parse_plan }
import ../plan
import ../sample_plates { SamplePlate }
import ../slips
import ./fixtures { Content, Width, as_planned, grid_file, label_in, rotated, small_plan }

test "labels change only when the correction is accepted" with scenarios {
  with_files(small_plan, rotated, () => {
    expect run_command("plan readings").stdout.ends_with("C6,0.040,empty,,,empty\n")
    outcome = run_command("plan readings --accept rotated")
    expect outcome.stdout.contains("A6,2.000,control,high control,,empty\n")
    expect outcome.stdout.ends_with("C6,0.040,blank,,,empty\n")
    expect outcome.stderr.contains("Accepted rotated: the plate was turned by 180 degrees.")
  })
}

test "a correction is applied even against the evidence, with a warning" with scenarios {
  with_files(small_plan, as_planned, () => {
    outcome = run_command("plan readings --accept rotated")
    expect outcome.exit_code == 1 and outcome.stdout.contains("A1,0.040,empty,,,blank\n")
    expect outcome.stderr.contains("The evidence is against it.")
  })
}

test "accepting one of two layouts that fit alike doesn't hide the other" with scenarios {
  with_files("blank,u,v,high control,high control,-", "0.04 0.04 0.04 0.9 2.0 2.0", () => {
    outcome = run_command("plan readings --accept skipped-column:2")
    expect outcome.exit_code == 0
    expect outcome.stderr.contains("other labels and fit at least as well: skipped-column:3,")
    told = run_command("plan readings --accept swapped-columns:2-3").stderr
    expect told.contains("Your controls fit at least as well without it.")
  })
}

test "the order of the corrections doesn't matter, and nor does naming one twice" with scenarios {
  with_files(small_plan, rotated, () => {
    expect run_command("plan readings --accept rotated --accept reversed-row:A --accept rotated")
      == run_command("plan readings --accept reversed-row:A --accept rotated")
  })
}

test "a correction that this plate can't have is refused" with scenarios {
  name = each("rotate", "rotated-left", "reversed-row:D", "skipped-column:0")
  with_files(small_plan, as_planned, () => {
    expect run_command("plan readings --accept {name}")
      == refusal("this plan has no correction called \"{name}\"")
  })
}

test "any corrections keep every well and its value, and copy no label" (
  contents: [Content; 12],
  width: Width,
  picks: List<u8>,
) with scenarios {
  labels = contents.map(content => content.label)
  values = contents.reversed().map(content => content.reading)
  catalog = slips.catalog(parse_plan(grid_file(labels, width)))
  accepts = picks.first_items(3).map(pick => " --accept {catalog[Int(pick) % catalog.size].name}")
  with_files(grid_file(labels, width), grid_file(values, width), () => {
    outcome = run_command("plan readings{accepts.join("")}")
    rows = csv.rows(outcome.stdout, ',')
    expect rows.size == 13
    var given = List<Text>()
    for at, row in rows[1..] {
      expect row[0] == "{Char("ABCDEF"[at / width])}{at % width + 1}"
      expect row[1] == contents[11 - at].reading and row[5] == labels[at]
      given.push(label_in(row))
      if accepts.is_empty() { expect given[at] == labels[at] }
    }

    for label in labels.filter(each => each != "empty") {
      missing = labels.count(each => each == label) - given.count(each => each == label)
      expect missing == 0 or (missing > 0 and outcome.stderr.contains("run off the plate"))
    }
  })
}

test "the table and the lost wells are those of a plate that's moved by hand" (seed: u64)
    with scenarios {
  var rng = random.new(seed)
  sample = SamplePlate.draw(edit rng).spoiled(edit rng)
  shape = sample.plan().shape
  names = by_hand.names(shape).filter(_ => rng.below(8) == 0)
  sources = by_hand.sources(shape, names)
  with_files(sample.plan_file(), sample.readings_file(), () => {
    accepts = names.reversed().map(name => " --accept {name}").join("")
    outcome = run_command("plan readings --noise 0.01{accepts}")
    rows = csv.rows(outcome.stdout, ',')
    expect rows.size == sources.size + 1
    var lost = List<Text>()
    for well, row in rows[1..] {
      expect row[1] == sample.readings()[well].text
      expect label_in(row) == (sources[well].map(source => copy sample.labels[source]) else "empty")
      if not sources.has(well) and sample.labels[well] != "empty" {
        lost.push("{row[0]} ({sample.labels[well]})")
      }
    }

    // The second paragraph is about the accepted corrections, if there are any.
    told = outcome.stderr.split_text("\n\n").list()[1].words().list().join(" ")
    listed = told.cut_text("have no reading: ").1
    if lost.is_empty() { expect listed is none } else { expect listed == "{lost.join(", ")}." }
  })
}

test "accepting a left-right mirror reverses every row" with scenarios {
  labels = "s 1:1,s 1:2,s 1:4,blank\na,a,b,c\n"
  values = "0.04,0.5,1.0,2.0\n0.3,1.4,0.8,0.8\n"
  printed = """
    well,reading,kind,sample,dilution,planned
    A1,0.04,blank,,,s 1:1
    A2,0.5,series,s,4,s 1:2
    A3,1.0,series,s,2,s 1:4
    A4,2.0,series,s,1,blank
    B1,0.3,sample,c,,a
    B2,1.4,sample,b,,a
    B3,0.8,sample,a,,b
    B4,0.8,sample,a,,c

    """
  with_files(labels, values, () => {
    outcome = run_command("plan readings --accept mirrored-left-right")
    expect outcome.exit_code == 0 and outcome.stdout == printed
    expect outcome.stderr.contains("corrected for mirrored-left-right")
  })
}

test "accepting a quarter turn relabels a square plate" with scenarios {
  labels = "s 1:1,s 1:2,s 1:4\na,a,b\nblank,c,d\n"
  values = "0.5,1.4,0.6\n1.0,0.8,0.3\n2.0,0.8,0.04\n"
  printed = """
    well,reading,kind,sample,dilution,planned
    A1,0.5,series,s,4,s 1:1
    A2,1.4,sample,b,,s 1:2
    A3,0.6,sample,d,,s 1:4
    B1,1.0,series,s,2,a
    B2,0.8,sample,a,,a
    B3,0.3,sample,c,,b
    C1,2.0,series,s,1,blank
    C2,0.8,sample,a,,c
    C3,0.04,blank,,,d

    """
  with_files(labels, values, () => {
    outcome = run_command("plan readings --accept rotated-left")
    expect outcome.exit_code == 0 and outcome.stdout == printed
    expect outcome.stderr.contains("corrected for rotated-left")
  })
}

test "a quarter turn is refused for a plate that isn't square" with scenarios {
  labels = "a,a,blank\nb,b,blank\n"
  values = "1.0,1.1,0.04\n0.5,0.5,0.04\n"
  with_files(labels, values, () => {
    expect run_command("plan readings --accept rotated-left")
      == refusal(`this plan has no correction called "rotated-left"`)
  })
}

test "accepting a reversed row relabels just that row" with scenarios {
  labels = "a,a,b,blank\nc,c,d,blank\n"
  values = "1.0,1.1,0.3,0.04\n0.04,1.5,0.6,0.6\n"
  printed = """
    well,reading,kind,sample,dilution,planned
    A1,1.0,sample,a,,a
    A2,1.1,sample,a,,a
    A3,0.3,sample,b,,b
    A4,0.04,blank,,,blank
    B1,0.04,blank,,,c
    B2,1.5,sample,d,,c
    B3,0.6,sample,c,,d
    B4,0.6,sample,c,,blank

    """
  with_files(labels, values, () => {
    outcome = run_command("plan readings --accept reversed-row:B")
    expect outcome.exit_code == 0 and outcome.stdout == printed
    expect outcome.stderr.contains("corrected for reversed-row:B")
  })
}

test "accepting a series that's backward with its blank moves the blank too" with scenarios {
  labels = "s 1:1,s 1:2,s 1:4,blank,a,a\n"
  values = "0.04,0.5,1.0,2.0,0.8,0.8\n"
  printed = """
    well,reading,kind,sample,dilution,planned
    A1,0.04,blank,,,s 1:1
    A2,0.5,series,s,4,s 1:2
    A3,1.0,series,s,2,s 1:4
    A4,2.0,series,s,1,blank
    A5,0.8,sample,a,,a
    A6,0.8,sample,a,,a

    """
  with_files(labels, values, () => {
    outcome = run_command("plan readings --accept backward-with-blank:s")
    expect outcome.exit_code == 0 and outcome.stdout == printed
    expect outcome.stderr.contains("corrected for backward-with-blank:s")
  })
}
