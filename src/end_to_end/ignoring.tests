// What --ignore does to the checks, the slips and the report.
import csv
import random
import server/scenarios { run_command, write_file }
import ../by_hand
import ../main { refusal, with_files }
import ../plate
import ../sample_plates { SamplePlate }
import ./fixtures { Content, Width, grid_file, label_in, not_read, repeated, too_high }

test "an ignored well isn't checked, but keeps its row" with scenarios {
  labels = "BSA 1:1,BSA 1:2,BSA 1:4,blank\na,a,a,blank\n"
  with_files(labels, "1.600,0.800,0.400,0.050\n0.700,0.213,0.720,0.052\n", () => {
    expect run_command("plan readings").exit_code == 1
    outcome = run_command("plan readings --ignore B2")
    expect outcome.exit_code == 0
    expect outcome.stderr.contains("\nIgnored, as you asked:\n  B2 (a) reads 0.213\n\n")
    expect outcome.stdout == """
      well,reading,kind,sample,dilution,planned
      A1,1.600,series,BSA,1,BSA 1:1
      A2,0.800,series,BSA,2,BSA 1:2
      A3,0.400,series,BSA,4,BSA 1:4
      A4,0.050,blank,,,blank
      B1,0.700,sample,a,,a
      B2,0.213,sample,a,,a
      B3,0.720,sample,a,,a
      B4,0.052,blank,,,blank

      """
    expect run_command("plan readings --ignore b2 --ignore B2") == outcome
  })
}

test "the first value of --ignore that isn't a well is refused" with scenarios {
  name = each("C1", "b02", "B2,B3", "")
  labels = "BSA 1:1,BSA 1:2,BSA 1:4,blank\na,a,a,blank\n"
  with_files(labels, "1.600,0.800,0.400,0.050\n0.700,0.213,0.720,0.052\n", () => {
    expect run_command("plan readings --ignore B2 --ignore '{name}' --ignore Z9")
      == refusal("readings: there's no well called \"{name}\" to ignore")
  })
}

test "a plate doesn't pass if ignoring a well leaves nothing to check" with scenarios {
  with_files("a,a", "0.7,0.2", () => {
    outcome = run_command("plan readings --ignore A2")
    expect outcome.exit_code == 1 and outcome.stderr.contains("Nothing could be checked")
  })
}

test "an ignored number below zero doesn't call for --noise" with scenarios {
  with_files("blank,blank,blank", "0.04,0.04,-0.5", () => {
    expect run_command("plan readings --ignore A3").exit_code == 0
  })
}

test "an ignored number doesn't decide whether the first row is column numbers" with scenarios {
  spoiled = each("2", "7")
  with_files("1,2,3\n1,2,3\n1,2,3", "1,{spoiled},3\n1,2,3\n1,2,3", () => {
    expect run_command("plan readings --ignore A2")
      == refusal("both files have column numbers, so they need row letters too")
    expect run_command("plan readings --ignore A1 --ignore A2 --ignore A3").exit_code == 0
  })
}

test "the report lists just the wells that I name, as the table has them" (
  contents: [Content; 24],
  width: Width,
  seed: u64,
) with scenarios {
  var rng = random.new(seed)
  markers = too_high + not_read
  values = contents.map(content => {
    if rng.below(4) == 0 { markers[rng.below(markers.size)][..] } else { content.reading }
  })

  shape = plate.Shape { rows: 24 / width, columns: width }
  accepts = repeated("--accept", by_hand.names(shape).filter(_ => rng.below(20) == 0))
  named = List.filled_by(1 + rng.below(40), _ => shape.well_name(rng.below(24)))
  labels = contents.map(content => content.label)
  with_files(grid_file(labels, width), grid_file(values, width), () => {
    outcome = run_command("plan readings{accepts}{repeated("--ignore", named)}")
    expect outcome.stdout == run_command("plan readings{accepts}").stdout
    lines = csv.rows(outcome.stdout, ',').filter(row => named.has(row[0])).map(row => {
      "\n  {row[0]} ({label_in(row)}) reads {if row[1] == "" { "nothing" } else { row[1][..] }}"
    })

    sections = outcome.stderr.split_text("\n\n")
    expect sections[1].cut_text("\n  A blank, ").0 == "Ignored, as you asked:{lines.join("")}"
    expect not sections[0].words().any(word => named.has(word))
  })
}

test "a well that should be low and is too high fails even if it's ignored" with scenarios {
  (label, exit_code) = each(("blank", 1), ("low control", 1), ("empty", 1), ("high control", 0))
  with_files("a,a,{label}", "0.7,0.7,OVER", () => {
    outcome = run_command("plan readings --ignore A3")
    expect outcome.exit_code == exit_code
    expect outcome.stderr.contains("\n    A3 ({label}) reads OVER, too high") == (exit_code == 1)
    expect outcome.stderr.contains("fails even if it's ignored") == (exit_code == 1)
  })
}

test "whether an ignored overflow fails goes by the table's labels" with scenarios {
  with_files("b,a,a,blank", "0.04,0.7,0.7,OVER", () => {
    expect run_command("plan readings --ignore A4 --accept rotated").exit_code == 0
    write_file("plan", "blank,a,a,b")
    expect run_command("plan readings --ignore A4 --accept rotated").exit_code == 1
  })
}

// The parts of a report that are about corrections and slips.
fn about_slips(told: Str) -> List<Text> {
  openings: List<Str> = ["Accepted", "Suspected slip", "Weak evidence", "Your controls"]
  told.split_text("\n\n")
    .filter(section => openings.any(opening => section.starts_with(opening)))
    .map(section => "{section}")
}

test "whatever ignored wells read, layouts are weighed as if they read NA" (seed: u64)
    with scenarios {
  var rng = random.new(seed), unread = SamplePlate.draw(edit rng)
  slip = unread.any_slip(edit rng)
  if rng.below(4) > 0 { unread.suffer(slip) }
  command = "plan readings --all{if rng.below(3) == 0 { " --accept {slip.name}" } else { "" }}"
  wells: List<plate.Well> = List.filled_by(1 + rng.below(3), _ => rng.below(unread.values.size))
  ignores = repeated("--ignore", wells.map(well => unread.plan().shape.well_name(well)))
  var wild = copy unread
  for well in wells {
    unread.values[well] = none
    wild.values[well] = 200.0 * (rng.float() - 0.5)
  }

  with_files(unread.plan_file(), unread.readings_file(), () => {
    expected = run_command(command)
    write_file("readings", wild.readings_file())
    outcome = run_command(command + ignores)
    expect outcome.exit_code == expected.exit_code
    expect outcome.stderr.split_text("\n\n")[2..] == expected.stderr.split_text("\n\n")[1..]

    write_file("readings", SamplePlate { ..unread, overflows: wells }.readings_file())
    overflowed = run_command(command + ignores)
    is_low = csv.rows(overflowed.stdout, ',').any(row => {
      row[1] == "OVRFLW" and label_in(row) is "blank" | "low control" | "empty"
    })

    expect overflowed.exit_code == if is_low { 1 } else { expected.exit_code }

    // With nothing to check, a report doesn't list the slips that it can't rule out.
    if is_low and expected.stderr.contains("Nothing could be checked") {
      expect about_slips(overflowed.stderr).filter(section => not section.starts_with("Your"))
        == about_slips(expected.stderr)
    } else {
      expect about_slips(overflowed.stderr) == about_slips(expected.stderr)
    }
  })
}
