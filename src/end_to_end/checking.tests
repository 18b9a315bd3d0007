// What the command makes of controls and repeats, with the tolerance and the noise.
import server/scenarios { run_command, write_file }
import ../main { with_files }
import ./fixtures { as_planned, small_plan }

test "a failed check is reported with its readings, and exits with 1" with scenarios {
  with_files(small_plan, as_planned.replace("0.62", "0.90"), () => {
    outcome = run_command("plan readings")
    expect outcome.exit_code == 1
    expect outcome.stderr.contains(
      "Repeats agree: 5 of 6\n    C2 (leaf) reads 0.60, far from C3 (leaf) at 0.90\n"
    )
    expect run_command("plan readings --tolerance 35").exit_code == 0
    expect run_command("plan readings --noise 0.15").exit_code == 0
    expect run_command("plan readings --tolerance 100").exit_code == 2
    expect run_command("plan readings --noise -1").exit_code == 2
  })
}

test "empty wells that are half full don't pass for lack of other controls" with scenarios {
  with_files("a,b,-,-,-\nc,d,-,-,-", "0.04 0.04 0.04 1.0 1.1\n0.04 0.04 0.04 1.0 1.1", () => {
    outcome = run_command("plan readings")
    expect outcome.exit_code == 1
    expect outcome.stderr.contains("A3 (empty) reads 0.04, far from B4 (empty) at 1.0\n")
    expect run_command("plan readings --accept rotated").exit_code == 0
  })
}

test "a strong result doesn't fail the controls" with scenarios {
  with_files("blank,blank,high control,high control,t,t", "50,52,5000,5100,900000,910000", () => {
    outcome = run_command("plan readings")
    expect outcome.exit_code == 0 and outcome.stdout.ends_with("A6,910000,sample,t,,t\n")
  })
}

test "a plate that can't show its noise is refused until I give it" with scenarios {
  with_files("a,b,c,blank,blank,blank", "1.30,0.8,0.4,0.003,-0.002,-0.001", () => {
    outcome = run_command("plan readings")
    expect outcome.exit_code == 2 and outcome.stdout == "" and outcome.stderr.contains("--noise")
    expect run_command("plan readings --noise 0.01").exit_code == 0

    write_file("readings", "1.30,0.8,0.4,0.003,-0.002,NA")
    given = run_command("plan readings --noise 0.01")
    expect given.exit_code == 0 and given.stdout.ends_with("A6,NA,blank,,,blank\n")
  })
}

test "--noise is asked for just when only low wells are checked and a number is negative"
    with scenarios {
  low = each("blank", "low control", "-", "u")
  (others, are_lone) = each(
    ("a,b", true),
    ("s 1:2,t 1:4", true),
    ("a,a", false),
    ("s 1:2,s 1:2", false),
    ("s 1:2,s 1:4", false),
    ("a,high control", false),
  )

  plates: List<(Str, Bool)> = [("-0.01,1,2", true), ("0.01,1,-2E-9", true), ("-0.0,<-1,-", false)]
  for (values, is_below_zero) in plates {
    is_asked = low != "u" and are_lone and is_below_zero
    with_files("{low},{others}", values, () => {
      // It's the plan that counts, though a skip adds an empty well and pushes another off.
      for options in ["--tolerance 50", "--accept skipped-column:2"] {
        outcome = run_command("plan readings {options}")
        expect (outcome.exit_code == 2) == is_asked and outcome.stdout.is_empty() == is_asked
        expect outcome.stderr.contains("--noise") == is_asked
      }

      expect run_command("plan readings --noise 0").exit_code <= 1
    })
  }
}

test "a well with no number stays in the table, and is named in the report" with scenarios {
  with_files(small_plan, as_planned.replace("0.040", "NA"), () => {
    outcome = run_command("plan readings")
    expect outcome.stdout.contains("A1,NA,blank,")
    expect outcome.stderr.contains("so the checks leave them out: A1 (blank).")
  })
}

test "a plan with nothing to check isn't said to fit" with scenarios {
  with_files("a,b,c", "1 5 3", () => {
    outcome = run_command("plan readings")
    expect outcome.exit_code == 1 and outcome.stderr.contains("Nothing could be checked")
  })
}

test "a wider tolerance lets repeats that are further apart agree" with scenarios {
  labels = "a,a,blank\n"
  values = "1.0,0.7,0.04\n"
  printed = """
    well,reading,kind,sample,dilution,planned
    A1,1.0,sample,a,,a
    A2,0.7,sample,a,,a
    A3,0.04,blank,,,blank

    """
  with_files(labels, values, () => {
    outcome = run_command("plan readings --tolerance 35")
    expect outcome.exit_code == 0 and outcome.stdout == printed
    expect outcome.stderr.contains("Every check passes")
  })
}

test "--all lists every failed check" with scenarios {
  labels = "a,a\nb,b\nc,c\nd,d\ne,e\nf,f\ng,g\nh,h\ni,i\nj,j\nk,k\nl,l\n"
  values = """
    4,7
    12,21
    36,63
    108,189
    324,567
    972,1701
    2916,5103
    8748,15309
    26244,45927
    78732,137781
    236196,413343
    708588,1240029

    """
  printed = """
    well,reading,kind,sample,dilution,planned
    A1,4,sample,a,,a
    A2,7,sample,a,,a
    B1,12,sample,b,,b
    B2,21,sample,b,,b
    C1,36,sample,c,,c
    C2,63,sample,c,,c
    D1,108,sample,d,,d
    D2,189,sample,d,,d
    E1,324,sample,e,,e
    E2,567,sample,e,,e
    F1,972,sample,f,,f
    F2,1701,sample,f,,f
    G1,2916,sample,g,,g
    G2,5103,sample,g,,g
    H1,8748,sample,h,,h
    H2,15309,sample,h,,h
    I1,26244,sample,i,,i
    I2,45927,sample,i,,i
    J1,78732,sample,j,,j
    J2,137781,sample,j,,j
    K1,236196,sample,k,,k
    K2,413343,sample,k,,k
    L1,708588,sample,l,,l
    L2,1240029,sample,l,,l

    """
  with_files(labels, values, () => {
    outcome = run_command("plan readings --noise 0 --all")
    expect outcome.exit_code == 1 and outcome.stdout == printed
    expect outcome.stderr.contains("L1 (l) reads 708588")
  })
}
