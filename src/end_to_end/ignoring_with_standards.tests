// What --ignore does to the curve and the concentrations.
import random
import server/scenarios { run_command }
import ../by_hand
import ../main { with_files }
import ../plate
import ./fixtures { repeated }

test "a point comes from the standards that aren't ignored" with scenarios {
  labels = """
    std 100 nM,std 50 nM,std 0 nM,a,blank
    std 100 nM,std 50 nM,std 0 nM,a,blank
    """
  values = "2.100,1.100,0.100,0.580,0.100\n2.100,0.104,0.100,0.620,0.910\n"
  with_files(labels, values, () => {
    outcome = run_command("plan readings --standard std --ignore B2 --ignore B5")
    expect outcome.exit_code == 0
    expect outcome.stderr.contains("  B2 (std 50 nM) reads 0.104\n  B5 (blank) reads 0.910\n")
    expect outcome.stdout == """
      well,reading,kind,sample,dilution,planned,concentration,mean,cv,note
      A1,2.100,standard,std 100 nM,,std 100 nM,,,,
      A2,1.100,standard,std 50 nM,,std 50 nM,,,,
      A3,0.100,standard,std 0 nM,,std 0 nM,,,,
      A4,0.580,sample,a,,a,24,25,5.7,
      A5,0.100,blank,,,blank,,,,
      B1,2.100,standard,std 100 nM,,std 100 nM,,,,
      B2,0.104,standard,std 50 nM,,std 50 nM,,,,ignored
      B3,0.100,standard,std 0 nM,,std 0 nM,,,,
      B4,0.620,sample,a,,a,26,25,5.7,
      B5,0.910,blank,,,blank,,,,ignored

      """
  })
}

test "an ignored well shows its label's mean and cv, and has no part in them" with scenarios {
  labels = """
    std 100 nM,std 50 nM,std 0 nM,a,a
    std 100 nM,std 50 nM,std 0 nM,a,b
    """
  values = "2.100,1.100,0.100,1.080,2.750\n2.100,1.100,0.100,1.120,0.600\n"
  with_files(labels, values, () => {
    outcome = run_command("plan readings --standard std --ignore a5 --ignore A5 --ignore b5")
    expect outcome.exit_code == 0
    expect outcome.stderr.contains("\n  A5 (a) reads 2.750\n  B5 (b) reads 0.600\n")
    expect outcome.stderr.contains("Wells with notes: 2 ignored, 0 no reading,")
    expect outcome.stdout == """
      well,reading,kind,sample,dilution,planned,concentration,mean,cv,note
      A1,2.100,standard,std 100 nM,,std 100 nM,,,,
      A2,1.100,standard,std 50 nM,,std 50 nM,,,,
      A3,0.100,standard,std 0 nM,,std 0 nM,,,,
      A4,1.080,sample,a,,a,49,50,2.8,
      A5,2.750,sample,a,,a,,50,2.8,ignored
      B1,2.100,standard,std 100 nM,,std 100 nM,,,,
      B2,1.100,standard,std 50 nM,,std 50 nM,,,,
      B3,0.100,standard,std 0 nM,,std 0 nM,,,,
      B4,1.120,sample,a,,a,51,50,2.8,
      B5,0.600,sample,b,,b,,,,ignored

      """
  })
}

test "an ignored overflow doesn't take its amount off the curve" with scenarios {
  labels = """
    std 100 nM,std 50 nM,std 0 nM,a
    std 100 nM,std 50 nM,std 0 nM,a
    """
  values = "2.100,1.100,0.100,1.580\nOVER,1.100,0.100,1.620\n"
  with_files(labels, values, () => {
    outcome = run_command("plan readings --standard std --ignore B1")
    expect outcome.exit_code == 0
    expect outcome.stderr.contains("  B1 (std 100 nM) reads OVER\n")
    expect outcome.stdout == """
      well,reading,kind,sample,dilution,planned,concentration,mean,cv,note
      A1,2.100,standard,std 100 nM,,std 100 nM,,,,
      A2,1.100,standard,std 50 nM,,std 50 nM,,,,
      A3,0.100,standard,std 0 nM,,std 0 nM,,,,
      A4,1.580,sample,a,,a,74,75,1.9,
      B1,OVER,standard,std 100 nM,,std 100 nM,,,,ignored
      B2,1.100,standard,std 50 nM,,std 50 nM,,,,
      B3,0.100,standard,std 0 nM,,std 0 nM,,,,
      B4,1.620,sample,a,,a,76,75,1.9,

      """
  })
}

test "an amount whose wells are all ignored is left off the curve" with scenarios {
  labels = """
    std 100 nM,std 50 nM,std 0 nM,a
    std 100 nM,std 50 nM,std 0 nM,b
    """
  values = "2.100,1.100,0.100,1.600\n2.100,1.100,0.100,0.600\n"
  with_files(labels, values, () => {
    outcome = run_command("plan readings --standard std --ignore A1 --ignore B1")
    expect outcome.exit_code == 0
    expect outcome.stderr.contains("  B1 (std 100 nM) reads 2.100\n")
    expect outcome.stderr.contains("Left off, as ignored, too high or with no number: 100.\n")
    expect outcome.stdout == """
      well,reading,kind,sample,dilution,planned,concentration,mean,cv,note
      A1,2.100,standard,std 100 nM,,std 100 nM,,,,ignored
      A2,1.100,standard,std 50 nM,,std 50 nM,,,,
      A3,0.100,standard,std 0 nM,,std 0 nM,,,,
      A4,1.600,sample,a,,a,,,,above curve
      B1,2.100,standard,std 100 nM,,std 100 nM,,,,ignored
      B2,1.100,standard,std 50 nM,,std 50 nM,,,,
      B3,0.100,standard,std 0 nM,,std 0 nM,,,,
      B4,0.600,sample,b,,b,25,25,,

      """
  })
}

test "an ignored well is named as the plate was read, whatever I accept" with scenarios {
  labels = """
    std 100 nM,std 50 nM,std 0 nM,a,blank
    std 100 nM,std 50 nM,std 0 nM,a,blank
    """
  values = "0.100,0.620,0.100,0.104,2.100\n0.100,0.580,0.100,1.100,2.100\n"
  with_files(labels, values, () => {
    outcome = run_command("plan readings --standard std --accept rotated --ignore A4")
    expect outcome.exit_code == 0
    expect outcome.stderr.contains("  A4 (std 50 nM) reads 0.104\n")
    expect outcome.stdout == """
      well,reading,kind,sample,dilution,planned,concentration,mean,cv,note
      A1,0.100,blank,,,std 100 nM,,,,
      A2,0.620,sample,a,,std 50 nM,26,25,5.7,
      A3,0.100,standard,std 0 nM,,std 0 nM,,,,
      A4,0.104,standard,std 50 nM,,a,,,,ignored
      A5,2.100,standard,std 100 nM,,blank,,,,
      B1,0.100,blank,,,std 100 nM,,,,
      B2,0.580,sample,a,,std 50 nM,24,25,5.7,
      B3,0.100,standard,std 0 nM,,std 0 nM,,,,
      B4,1.100,standard,std 50 nM,,a,,,,
      B5,2.100,standard,std 100 nM,,blank,,,,

      """
  })
}

test "ignoring one well doesn't excuse another" with scenarios {
  labels = """
    std 100 nM,std 50 nM,std 0 nM,a,b
    std 100 nM,std 50 nM,std 0 nM,a,b
    """
  values = "2.100,1.100,0.100,0.600,0.500\n2.100,1.100,0.100,1.900,1.500\n"
  with_files(labels, values, () => {
    outcome = run_command("plan readings --standard std --ignore B4")
    expect outcome.exit_code == 1
    expect outcome.stderr.contains("may be wrong")
    expect outcome.stdout == """
      well,reading,kind,sample,dilution,planned,concentration,mean,cv,note
      A1,2.100,standard,std 100 nM,,std 100 nM,,,,
      A2,1.100,standard,std 50 nM,,std 50 nM,,,,
      A3,0.100,standard,std 0 nM,,std 0 nM,,,,
      A4,0.600,sample,a,,a,25,25,,
      A5,0.500,sample,b,,b,20,45,78.6,
      B1,2.100,standard,std 100 nM,,std 100 nM,,,,
      B2,1.100,standard,std 50 nM,,std 50 nM,,,,
      B3,0.100,standard,std 0 nM,,std 0 nM,,,,
      B4,1.900,sample,a,,a,,25,,ignored
      B5,1.500,sample,b,,b,70,45,78.6,

      """
  })
}

test "which number an ignored well reads changes nothing else that's printed" (seed: u64)
    with scenarios {
  var rng = random.new(seed)
  labels = """
    std 9,std 3,std 0,a,b,blank
    std 9,std 3,std 0,a,b,-
    """

  // Numbers like 1,500 would shrink a thousandfold if an ignored 0,25 had a say.
  usual: List<Text> = ["9,000", "3,000", "50", "1,500", "800", ["40", "0,5"][rng.below(2)]]
  var cells =
    List.filled_by(12, at => copy usual[if rng.below(8) == 0 { rng.below(6) } else { at % 6 }])
  if rng.below(2) == 0 { cells.reverse() }
  (shape, well) = (plate.Shape { rows: 2, columns: 6 }, rng.below(12))
  accepts = repeated("--accept", by_hand.names(shape).filter(_ => rng.below(40) == 0))
  var outcomes = List<(Int, Text, Text)>()
  for number in ["123456", "-0.654321", "1e300", "0,25", "7,000", "7,000,000.5"] {
    cells[well] = number
    with_files(labels, cells.chunks(6).map(row => row.join(";")).join("\n"), () => {
      outcome =
        run_command("plan readings --standard std --all --ignore {shape.well_name(well)}{accepts}")
      quoted: Text = if number.has(',') { "\"{number}\"" } else { number }
      told = outcome.stderr.replace(number, "#")
      outcomes.push((outcome.exit_code, outcome.stdout.replace(quoted, "#"), told))
    })
  }

  for outcome in outcomes { expect outcome == outcomes[0] and outcome.0 <= 1 }
}
