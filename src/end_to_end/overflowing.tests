// Wells that read too high to measure.
import csv
import random
import server/scenarios { run_command }
import ../by_hand
import ../main { with_files }
import ../plate
import ../sample_plates { SamplePlate }
import ./fixtures { Content, Width, grid_file, label_in, not_read, repeated, too_high }

test "a turned plate whose blanks overflow is suspected" with scenarios {
  with_files("blank,blank,a,b,high control,high control", "OVRFLW,OVRFLW,0.5,0.6,0.04,0.04", () => {
    outcome = run_command("plan readings")
    expect outcome.exit_code == 1 and outcome.stdout.contains("A1,OVRFLW,blank,,,blank\n")
    expect outcome.stderr.contains("Suspected: rotated. ")
    expect outcome.stderr.contains("now: A1 (blank) reads OVRFLW, too high to measure\n")
    expect outcome.stderr.contains("corrected: A6 (blank) reads 0.04, within the reader's range\n")

    corrected = run_command("plan readings --accept rotated")
    expect corrected.exit_code == 0
    expect corrected.stdout.contains("A1,OVRFLW,control,high control,,blank\n")
    expect corrected.stderr.contains("leave them out: A1 (high control), A2 (high control).")
  })
}

test "a low control that overflows fails, with nothing to compare it with" with scenarios {
  with_files("a,a,low control,low control", "1.30,1.31,>4.0,0.10", () => {
    outcome = run_command("plan readings")
    expect outcome.exit_code == 1 and outcome.stderr.contains("A3 (low control) reads >4.0")
    expect not outcome.stderr.contains("leave them out")
    expect not outcome.stderr.contains("Suspected")
  })
}

test "a well that's too high fails if it should be low or follows a number, or else is left out" (
  contents: [Content; 12],
  width: Width,
  seed: u64,
) with scenarios {
  var rng = random.new(seed)
  markers = too_high + not_read
  values = contents.map(content => {
    if rng.below(3) == 0 { markers[rng.below(markers.size)][..] } else { content.reading }
  })

  shape = plate.Shape { rows: 12 / width, columns: width }
  names = by_hand.names(shape).filter(_ => rng.below(20) == 0)
  accepts = repeated("--accept", names)
  wells: List<plate.Well> = List.filled_by(12, well => well)
  late = SamplePlate {
    columns: width,
    labels: contents[..].map(content => "{content.label}"),
    values: values[..].map(value => value.to_float()),
    overflows: wells.filter(well => too_high.has(values[well])),
  }.late_overflows(by_hand.sources(shape, names))

  leeway = each("", " --tolerance 99 --noise 1e300")
  labels = contents.map(content => content.label)
  with_files(grid_file(labels, width), grid_file(values, width), () => {
    outcome = run_command("plan readings{accepts}{leeway}")
    overview = outcome.stderr.cut_text("\n\n").0.words().list().join(" ")
    for at, row in csv.rows(outcome.stdout, ',')[1..] {
      (label, reading) = (label_in(row), row[1])
      well = "{row[0]} ({label})"
      should_be_low = label is "blank" | "low control" | "empty"
      should_fail = too_high.has(reading) and (should_be_low or late.has(at))
      expect outcome.stderr.contains("\n    {well} reads {reading}, too high") == should_fail
      expect overview.contains(well) == (markers.has(reading) and not should_fail)
      if should_fail {
        expect outcome.exit_code == 1 and not outcome.stderr.contains("Every check passes")
      }
    }
  })
}

test "steps that overflow after a stronger one has a number fail, and are all named"
    with scenarios {
  labels = "s 1:1,s 1:2,s 1:4,s 1:8,blank,blank"
  values = "1.5,OVER,OVER,OVER,0.04,0.04"
  printed = """
    well,reading,kind,sample,dilution,planned
    A1,1.5,series,s,1,s 1:1
    A2,OVER,series,s,2,s 1:2
    A3,OVER,series,s,4,s 1:4
    A4,OVER,series,s,8,s 1:8
    A5,0.04,blank,,,blank
    A6,0.04,blank,,,blank

    """
  with_files(labels, values, () => {
    outcome = run_command("plan readings")
    expect outcome.exit_code == 1 and outcome.stdout == printed
    for step in ["A2 (s 1:2)", "A3 (s 1:4)", "A4 (s 1:8)"] {
      expect outcome.stderr.contains(
        "\n    {step} reads OVER, too high to follow A1 (s 1:1) at 1.5\n"
      )
    }

    expect not outcome.stderr.contains("leave them out")
      and not outcome.stderr.contains("Suspected")
  })
}

test "a swap that hands the blanks' overflows to a standard isn't suspected" with scenarios {
  labels = "std 8,std 8,a,a\nstd 4,std 4,b,b\nstd 2,std 2,c,c\nblank,blank,d,d"
  values = "2.0,2.0,1.5,1.5\n1.0,1.0,1.25,1.25\n0.5,0.5,1.75,1.75\nOVRFLW,OVRFLW,1.1,1.1"
  printed = """
    well,reading,kind,sample,dilution,planned,concentration,mean,cv,note
    A1,2.0,standard,std 8,,std 8,,,,
    A2,2.0,standard,std 8,,std 8,,,,
    A3,1.5,sample,a,,a,6,6,0.0,
    A4,1.5,sample,a,,a,6,6,0.0,
    B1,1.0,standard,std 4,,std 4,,,,
    B2,1.0,standard,std 4,,std 4,,,,
    B3,1.25,sample,b,,b,5,5,0.0,
    B4,1.25,sample,b,,b,5,5,0.0,
    C1,0.5,blank,,,std 2,,,,
    C2,0.5,blank,,,std 2,,,,
    C3,1.75,sample,d,,c,7,7,0.0,
    C4,1.75,sample,d,,c,7,7,0.0,
    D1,OVRFLW,standard,std 2,,blank,,,,
    D2,OVRFLW,standard,std 2,,blank,,,,
    D3,1.1,sample,c,,d,4.4,4.4,0.0,
    D4,1.1,sample,c,,d,4.4,4.4,0.0,

    """
  with_files(labels, values, () => {
    outcome = run_command("plan readings --standard std --accept swapped-rows:C-D")
    expect outcome.exit_code == 1 and outcome.stdout == printed
    expect outcome.stderr.contains("may be wrong")
    told = run_command("plan readings --standard std").stderr
    expect not told.contains("Suspected")
  })
}

test "ignoring the overflow, or the stronger step, lets a series pass" with scenarios {
  with_files("s 1:1,s 1:2,s 1:4,s 1:8,s 1:16", "OVER,3.9,OVER,2.0,1.0", () => {
    expect run_command("plan readings").exit_code == 1
    expect run_command("plan readings --ignore {each("A2", "A3")}").exit_code == 0
  })
}

test "overflows at the weak end of two copies make a case for a backward series" with scenarios {
  labels = "s 1:1,s 1:2,s 1:4,s 1:8,blank\n".repeat(2)
  with_files(labels, "1.5,OVER,OVER,OVER,0.04\n".repeat(2), () => {
    told = run_command("plan readings").stderr
    expect told.contains("Suspected slip backward-series:s: ")
    expect told.contains("It mends 6 checks, breaks 0 and leaves 0 failing.")
    expect told.contains("corrected: A3 (s 1:2) reads OVER, not too high for its place")
    expect run_command("plan readings --accept backward-series:s").exit_code == 0
  })
}
