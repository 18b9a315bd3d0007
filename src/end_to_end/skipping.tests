// Skipped rows and columns, and what they push off the plate.
import server/scenarios { run_command }
import ../main { with_files }
import ./fixtures { as_planned, small_plan }

test "samples that a correction pushes off the plate are named" with scenarios {
  with_files(small_plan, as_planned, () => {
    outcome = run_command("plan readings --accept skipped-row:B")
    expect not outcome.stdout.contains("sample,root")
    expect outcome.stderr.contains(
      "have no reading: C1 (high control), C2 (leaf), C3 (leaf), C4\n    (root), C5 (stem)."
    )
  })
}

test "a skipped column is found even though it pushed the blanks off the plate" with scenarios {
  labels = "s 1:1,s 1:2,s 1:4,high control,blank\n".repeat(3)
  with_files(labels, "8 0.1 4 2 9\n8 0.1 4 2 9\n8 0.1 4 2 9", () => {
    told = run_command("plan readings").stderr
    expect told.contains("Suspected: skipped-column:2. ")
    expect told.contains("no reading: A5 (blank), B5 (blank), C5 (blank).")
  })
}

test "a skip that pushes the blanks off is found from the overflows in their wells alone"
    with scenarios {
  with_files("a,high control,blank\nb,high control,blank", "0.1 0.1 OVER\n0.1 0.1 OVER", () => {
    expect run_command("plan readings").stderr.contains("Suspected: skipped-column:2 or ")
  })
}

test "a skip doesn't fit just because it pushes every control off the plate" with scenarios {
  with_files("a,a,b,b", "1 2 1 2", () => {
    expect run_command("plan readings").stderr.contains("Suspected: swapped-columns:2-3. ")
  })
}

test "the right skip passes when it pushes a whole series off the plate" with scenarios {
  labels = """
    p 1:1,q 1:1,r 1:1
    p 1:2,q 1:2,r 1:2
    p 1:4,q 1:4,r 1:4
    blank,blank,blank
    """
  values = """
    2.0,0.04,1.6
    1.0,0.04,0.8
    0.5,0.04,0.4
    0.04,0.04,0.04
    """
  printed = """
    well,reading,kind,sample,dilution,planned
    A1,2.0,series,p,1,p 1:1
    A2,0.04,empty,,,q 1:1
    A3,1.6,series,q,1,r 1:1
    B1,1.0,series,p,2,p 1:2
    B2,0.04,empty,,,q 1:2
    B3,0.8,series,q,2,r 1:2
    C1,0.5,series,p,4,p 1:4
    C2,0.04,empty,,,q 1:4
    C3,0.4,series,q,4,r 1:4
    D1,0.04,blank,,,blank
    D2,0.04,empty,,,blank
    D3,0.04,blank,,,blank

    """
  with_files(labels, values, () => {
    outcome = run_command("plan readings --accept skipped-column:2")
    expect outcome.exit_code == 0 and outcome.stdout == printed
    expect outcome.stderr.contains("A3 (r 1:1)")
  })
}

test "the right skip passes when one copy of the curve runs off" with scenarios {
  labels = """
    a,a,std 8,std 8
    b,b,std 4,std 4
    c,c,std 2,std 2
    d,d,blank,blank
    """
  values = """
    0.04,1.5,1.5,2.0
    0.04,1.25,1.25,1.0
    0.04,0.75,0.75,0.5
    0.04,1.75,1.75,0.04
    """
  printed = """
    well,reading,kind,sample,dilution,planned,concentration,mean,cv,note
    A1,0.04,empty,,,a,,,,
    A2,1.5,sample,a,,a,6,6,0.0,
    A3,1.5,sample,a,,std 8,6,6,0.0,
    A4,2.0,standard,std 8,,std 8,,,,
    B1,0.04,empty,,,b,,,,
    B2,1.25,sample,b,,b,5,5,0.0,
    B3,1.25,sample,b,,std 4,5,5,0.0,
    B4,1.0,standard,std 4,,std 4,,,,
    C1,0.04,empty,,,c,,,,
    C2,0.75,sample,c,,c,3,3,0.0,
    C3,0.75,sample,c,,std 2,3,3,0.0,
    C4,0.5,standard,std 2,,std 2,,,,
    D1,0.04,empty,,,d,,,,
    D2,1.75,sample,d,,d,7,7,0.0,
    D3,1.75,sample,d,,blank,7,7,0.0,
    D4,0.04,blank,,,blank,,,,

    """
  with_files(labels, values, () => {
    outcome = run_command("plan readings --standard std --accept skipped-column:1")
    expect outcome.exit_code == 0 and outcome.stdout == printed
    expect outcome.stderr.contains("Every check passes")
    expect not outcome.stderr.contains("may be wrong")
  })
}

test "a skip that pushes the strongest step off the plate is suspected" with scenarios {
  labels = """
    blank,s 1:16,s 1:8,s 1:4,s 1:2,s 1:1
    blank,s 1:16,s 1:8,s 1:4,s 1:2,s 1:1
    """
  values = """
    0.04,0.25,0.5,0.04,1.0,2.0
    0.04,0.25,0.5,0.04,1.0,2.0
    """
  printed = """
    well,reading,kind,sample,dilution,planned
    A1,0.04,blank,,,blank
    A2,0.25,series,s,16,s 1:16
    A3,0.5,series,s,8,s 1:8
    A4,0.04,series,s,4,s 1:4
    A5,1.0,series,s,2,s 1:2
    A6,2.0,series,s,1,s 1:1
    B1,0.04,blank,,,blank
    B2,0.25,series,s,16,s 1:16
    B3,0.5,series,s,8,s 1:8
    B4,0.04,series,s,4,s 1:4
    B5,1.0,series,s,2,s 1:2
    B6,2.0,series,s,1,s 1:1

    """
  with_files(labels, values, () => {
    outcome = run_command("plan readings")
    expect outcome.exit_code == 1 and outcome.stdout == printed
    expect outcome.stderr.contains("Suspected slip skipped-column:4")
  })
}

test "a skip in a single row's series is only weak, since one bad well would explain as much"
    with scenarios {
  labels = "blank,s 1:16,s 1:8,s 1:4,s 1:2,s 1:1"
  with_files(labels, "0.04,0.25,0.5,{each("0.04,1.0,2.0", "1.0,2.0,0.04")}", () => {
    told = run_command("plan readings").stderr
    expect told.contains("Weak evidence for skipped-column:") and not told.contains("Suspected")
  })
}

test "the right skip passes when it pushes the strongest step off the plate" with scenarios {
  labels = """
    blank,s 1:16,s 1:8,s 1:4,s 1:2,s 1:1
    blank,s 1:16,s 1:8,s 1:4,s 1:2,s 1:1
    """
  values = """
    0.04,0.25,0.5,0.04,1.0,2.0
    0.04,0.25,0.5,0.04,1.0,2.0
    """
  printed = """
    well,reading,kind,sample,dilution,planned
    A1,0.04,blank,,,blank
    A2,0.25,series,s,16,s 1:16
    A3,0.5,series,s,8,s 1:8
    A4,0.04,empty,,,s 1:4
    A5,1.0,series,s,4,s 1:2
    A6,2.0,series,s,2,s 1:1
    B1,0.04,blank,,,blank
    B2,0.25,series,s,16,s 1:16
    B3,0.5,series,s,8,s 1:8
    B4,0.04,empty,,,s 1:4
    B5,1.0,series,s,4,s 1:2
    B6,2.0,series,s,2,s 1:1

    """
  with_files(labels, values, () => {
    outcome = run_command("plan readings --accept skipped-column:4")
    expect outcome.exit_code == 0 and outcome.stdout == printed
    expect outcome.stderr.contains("Every check passes")
    expect not outcome.stderr.contains("against it")
  })
}

test "the right skip passes when it loses the strongest standard of a turned plate" with scenarios {
  labels = """
    blank,a,a
    std 2,b,b
    std 4,c,c
    std 8,d,d
    """
  values = """
    0.9,0.9,1.0
    0.6,0.6,0.5
    0.04,0.04,0.04
    0.75,0.75,0.04
    """
  printed = """
    well,reading,kind,sample,dilution,planned,concentration,mean,cv,note
    A1,0.9,sample,c,,blank,3.6,3.6,0.0,
    A2,0.9,sample,c,,a,3.6,3.6,0.0,
    A3,1.0,standard,std 4,,a,,,,
    B1,0.6,sample,b,,std 2,2.4,2.4,0.0,
    B2,0.6,sample,b,,b,2.4,2.4,0.0,
    B3,0.5,standard,std 2,,b,,,,
    C1,0.04,empty,,,std 4,,,,
    C2,0.04,empty,,,c,,,,
    C3,0.04,empty,,,c,,,,
    D1,0.75,sample,a,,std 8,3,3,0.0,
    D2,0.75,sample,a,,d,3,3,0.0,
    D3,0.04,blank,,,d,,,,

    """
  with_files(labels, values, () => {
    outcome = run_command("plan readings --standard std --accept rotated --accept skipped-row:B")
    expect outcome.exit_code == 0 and outcome.stdout == printed
    expect outcome.stderr.contains("Every check passes")
  })
}

test "the steps that a skip leaves on the plate still have to fall" with scenarios {
  labels = "s 1:1,s 1:2,s 1:4"
  values = "0.04,1.0,1.0"
  printed = """
    well,reading,kind,sample,dilution,planned
    A1,0.04,empty,,,s 1:1
    A2,1.0,series,s,1,s 1:2
    A3,1.0,series,s,2,s 1:4

    """
  with_files(labels, values, () => {
    outcome = run_command("plan readings --accept skipped-column:1")
    expect outcome.exit_code == 1 and outcome.stdout == printed
    expect outcome.stderr.contains("A3 (s 1:2) reads 1.0")
  })
}

test "a level end stays an end when a skip pushes the last step off the plate" with scenarios {
  with_files("s 1:1,s 1:2,s 1:4,s 1:8,s 1:16,s 1:32", "0.04,2.0,1.0,0.5,0.5,0.5", () => {
    expect run_command("plan readings --accept skipped-column:1").exit_code == 0
  })
}

test "a skip mends a step's overflow that it pushes off, if the skipped well has a number"
    with scenarios {
  labels = "a,s 1:1,s 1:2\nb,t 1:1,t 1:2\nblank,blank,blank"
  with_files(labels, "0.04,2,OVER\n0.04,2,OVER\n0.04,0.04,0.04", () => {
    told = run_command("plan readings --accept skipped-column:1").stderr
    expect told.contains("It mends 2 checks, breaks 0 and leaves 0 failing.")
    unread = run_command("plan readings --accept skipped-column:1 --ignore A1").stderr
    expect unread.contains("It mends 1 check, breaks 0 and leaves 0 failing.")
  })
}

test "standards that a skip pushes off the plate are left off the curve" with scenarios {
  with_files("a,std 20\na,std 10", "0.04,1.5\n0.04,1.5", () => {
    outcome = run_command("plan readings --standard std --accept skipped-column:1")
    expect outcome.stdout.ends_with("B1,0.04,empty,,,a,,,,\nB2,1.5,sample,a,,std 10,,,,no curve\n")
    expect outcome.stderr.contains("no unit:\n  Left off, as too high or with no number: 20, 10.\n")
  })
}
