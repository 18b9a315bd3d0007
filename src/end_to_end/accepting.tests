// What accepting a correction does to the table and the report.
import server/scenarios { run_command }
import ../main { refusal, with_files }

test "accepting a left-right mirror reverses every row" with scenarios {
  labels = "s 1:1,s 1:2,s 1:4,blank\na,a,b,c\n"
  values = "0.04,0.5,1.0,2.0\n0.3,1.4,0.8,0.8\n"
  printed = """
    well,reading,kind,sample,dilution,planned
    A1,0.04,blank,,,s 1:1
    A2,0.5,series,s,4,s 1:2
    A3,1.0,series,s,2,s 1:4
    A4,2.0,series,s,1,blank
    B1,0.3,sample,c,,a
    B2,1.4,sample,b,,a
    B3,0.8,sample,a,,b
    B4,0.8,sample,a,,c

    """
  with_files(labels, values, () => {
    outcome = run_command("plan readings --accept mirrored-left-right")
    expect outcome.exit_code == 0 and outcome.stdout == printed
    expect outcome.stderr.contains("corrected for mirrored-left-right")
  })
}

test "accepting a quarter turn relabels a square plate" with scenarios {
  labels = "s 1:1,s 1:2,s 1:4\na,a,b\nblank,c,d\n"
  values = "0.5,1.4,0.6\n1.0,0.8,0.3\n2.0,0.8,0.04\n"
  printed = """
    well,reading,kind,sample,dilution,planned
    A1,0.5,series,s,4,s 1:1
    A2,1.4,sample,b,,s 1:2
    A3,0.6,sample,d,,s 1:4
    B1,1.0,series,s,2,a
    B2,0.8,sample,a,,a
    B3,0.3,sample,c,,b
    C1,2.0,series,s,1,blank
    C2,0.8,sample,a,,c
    C3,0.04,blank,,,d

    """
  with_files(labels, values, () => {
    outcome = run_command("plan readings --accept rotated-left")
    expect outcome.exit_code == 0 and outcome.stdout == printed
    expect outcome.stderr.contains("corrected for rotated-left")
  })
}

test "a quarter turn is refused for a plate that isn't square" with scenarios {
  labels = "a,a,blank\nb,b,blank\n"
  values = "1.0,1.1,0.04\n0.5,0.5,0.04\n"
  with_files(labels, values, () => {
    expect run_command("plan readings --accept rotated-left")
      == refusal(`this plan has no correction called "rotated-left"`)
  })
}

test "accepting a reversed row relabels just that row" with scenarios {
  labels = "a,a,b,blank\nc,c,d,blank\n"
  values = "1.0,1.1,0.3,0.04\n0.04,1.5,0.6,0.6\n"
  printed = """
    well,reading,kind,sample,dilution,planned
    A1,1.0,sample,a,,a
    A2,1.1,sample,a,,a
    A3,0.3,sample,b,,b
    A4,0.04,blank,,,blank
    B1,0.04,blank,,,c
    B2,1.5,sample,d,,c
    B3,0.6,sample,c,,d
    B4,0.6,sample,c,,blank

    """
  with_files(labels, values, () => {
    outcome = run_command("plan readings --accept reversed-row:B")
    expect outcome.exit_code == 0 and outcome.stdout == printed
    expect outcome.stderr.contains("corrected for reversed-row:B")
  })
}

test "accepting a series that's backward with its blank moves the blank too" with scenarios {
  labels = "s 1:1,s 1:2,s 1:4,blank,a,a\n"
  values = "0.04,0.5,1.0,2.0,0.8,0.8\n"
  printed = """
    well,reading,kind,sample,dilution,planned
    A1,0.04,blank,,,s 1:1
    A2,0.5,series,s,4,s 1:2
    A3,1.0,series,s,2,s 1:4
    A4,2.0,series,s,1,blank
    A5,0.8,sample,a,,a
    A6,0.8,sample,a,,a

    """
  with_files(labels, values, () => {
    outcome = run_command("plan readings --accept backward-with-blank:s")
    expect outcome.exit_code == 0 and outcome.stdout == printed
    expect outcome.stderr.contains("corrected for backward-with-blank:s")
  })
}
