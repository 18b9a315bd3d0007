// How the command checks and corrects the copies of a series.
import server/scenarios { run_command, write_file }
import ../main { with_files }

test "a curve that's flat in the middle fails" with scenarios {
  labels = "std 16,std 8,std 4,std 2,std 1,a,blank"
  values = "2.0,1.0,1.0,1.0,0.125,0.5,0.04"
  printed = """
    well,reading,kind,sample,dilution,planned,concentration,mean,cv,note
    A1,2.0,standard,std 16,,std 16,,,,
    A2,1.0,standard,std 8,,std 8,,,,
    A3,1.0,standard,std 4,,std 4,,,,
    A4,1.0,standard,std 2,,std 2,,,,
    A5,0.125,standard,std 1,,std 1,,,,
    A6,0.5,sample,a,,a,1.429,1.429,,
    A7,0.04,blank,,,blank,,,,

    """
  with_files(labels, values, () => {
    outcome = run_command("plan readings --standard std")
    expect outcome.exit_code == 1 and outcome.stdout == printed
    expect outcome.stderr.contains("A3 (std 4) reads 1.0, no real fall from A2 (std 8) at 1.0\n")
    expect outcome.stderr.contains("may be wrong")
    write_file("readings", "2.0,1.0,1.1,1.2,0.125,0.5,0.04")
    expect run_command("plan readings --standard std").exit_code == 1
  })
}

test "a backward series is corrected within its copies, and spare wells keep their labels"
    with scenarios {
  labels = """
    a,a,b,std 0,std 0
    std 8,std 4,std 2,std 1,std 0
    std 8,std 4,std 2,std 1,std 0
    """
  values = """
    0.7,0.7,1.5,0.04,0.04
    0.04,0.29,0.54,1.04,2.04
    0.04,0.29,0.54,1.04,2.04
    """
  printed = """
    well,reading,kind,sample,dilution,planned,concentration,mean,cv,note
    A1,0.7,sample,a,,a,2.64,2.64,0.0,
    A2,0.7,sample,a,,a,2.64,2.64,0.0,
    A3,1.5,sample,b,,b,5.84,5.84,,
    A4,0.04,standard,std 0,,std 0,,,,
    A5,0.04,standard,std 0,,std 0,,,,
    B1,0.04,standard,std 0,,std 8,,,,
    B2,0.29,standard,std 1,,std 4,,,,
    B3,0.54,standard,std 2,,std 2,,,,
    B4,1.04,standard,std 4,,std 1,,,,
    B5,2.04,standard,std 8,,std 0,,,,
    C1,0.04,standard,std 0,,std 8,,,,
    C2,0.29,standard,std 1,,std 4,,,,
    C3,0.54,standard,std 2,,std 2,,,,
    C4,1.04,standard,std 4,,std 1,,,,
    C5,2.04,standard,std 8,,std 0,,,,

    """
  with_files(labels, values, () => {
    outcome = run_command("plan readings --standard std --accept backward-series:std")
    expect outcome.exit_code == 0 and outcome.stdout == printed
    expect run_command("plan readings --standard std").stderr
      .contains("Suspected: backward-series:std")
  })
}

test "one copy may be a row and another a column" with scenarios {
  labels = "s 1:1,s 1:1,s 1:2,s 1:4\ns 1:2,a,a,blank\ns 1:4,b,b,blank"
  values = "2,0.5,1,2\n1,0.7,0.7,0.04\n0.5,1.4,1.4,0.04"
  printed = """
    well,reading,kind,sample,dilution,planned
    A1,2,series,s,1,s 1:1
    A2,0.5,series,s,4,s 1:1
    A3,1,series,s,2,s 1:2
    A4,2,series,s,1,s 1:4
    B1,1,series,s,2,s 1:2
    B2,0.7,sample,a,,a
    B3,0.7,sample,a,,a
    B4,0.04,blank,,,blank
    C1,0.5,series,s,4,s 1:4
    C2,1.4,sample,b,,b
    C3,1.4,sample,b,,b
    C4,0.04,blank,,,blank

    """
  with_files(labels, values, () => {
    outcome = run_command("plan readings --accept backward-run:A2")
    expect outcome.exit_code == 0 and outcome.stdout == printed
  })
}
