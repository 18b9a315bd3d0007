// The curve and the concentrations that --standard gives.
import server/scenarios { run_command }
import ../main { refusal, with_files }

test "standards that are loaded backward only fail once they're named" with scenarios {
  labels = "BSA 80,BSA 40,BSA 20,BSA 10,a,a,blank,blank"
  with_files(labels, "0.25,0.5,1.0,2.0,0.70,0.75,0.04,0.04", () => {
    unnamed = run_command("plan readings")
    expect unnamed.exit_code == 0 and unnamed.stdout.contains("A1,0.25,sample,BSA 80,,BSA 80\n")
    named = run_command("plan readings --standard BSA")
    expect named.exit_code == 1 and named.stdout.contains("A1,0.25,standard,BSA 80,,BSA 80")
    expect named.stderr.contains("Suspected: backward-series:BSA")
    expect named.stderr.contains("may be wrong")
  })
}

test "two spellings of an amount are repeats" with scenarios {
  with_files("std 10,std 5,std 5.0", "2.0,1.0,0.5", () => {
    expect run_command("plan readings --standard std").stderr
      .contains("A2 (std 5) reads 1.0, far from A3 (std 5.0) at 0.5\n")
  })
}

test "standards that can't make a curve are refused, and no table is printed" with scenarios {
  (labels, values, named) = each(
    ("std 1000 pg/mL,std 250 ng/mL,std 500pg/mL,a", "2.0,0.5,1.0,0.7", "A3"),
    ("std 5,std 5.0,a,blank", "1.0,1.0,0.7,0.04", "--standard"),
  )

  with_files(labels, values, () => {
    outcome = run_command("plan readings --standard std")
    expect outcome.exit_code == 2 and outcome.stdout == "" and outcome.stderr.contains(named)
  })
}

test "with standards, a dilution that would be dropped is refused by its first well"
    with scenarios {
  label = each("x 1/100", "x (1:100)", "x 1:10 000", "1:100 x")
  advice = `but a dilution is a name and a ratio, as in "serum 1:100"`
  with_files("std 100,std 10,ERK1/2,{label},y (1:100)\n", "2,0.2,1,1,1\n", () => {
    expect run_command("plan readings --standard std")
      == refusal("plan: A4 has \"{label}\", {advice}")
    expect run_command("plan readings").stdout.contains("A4,1,sample,{label},,{label}\n")
  })
}

test "samples, dilutions and controls get concentrations" with scenarios {
  labels = """
    std 400 pg/mL,std 200 pg/mL,std 100 pg/mL,std 0 pg/mL,a,serum 1:100,high control,blank
    std 400 pg/mL,std 200 pg/mL,std 100 pg/mL,std 0 pg/mL,a,b,drug 5 uM,-
    """
  values = """
    1.78,1.08,0.59,0.100,0.85,1.5,1.45,0.09
    1.82,1.12,0.61,0.104,0.90,0.102,0.35,0.04
    """
  printed = """
    well,reading,kind,sample,dilution,planned,concentration,mean,cv,note
    A1,1.78,standard,std 400 pg/mL,,std 400 pg/mL,,,,
    A2,1.08,standard,std 200 pg/mL,,std 200 pg/mL,,,,
    A3,0.59,standard,std 100 pg/mL,,std 100 pg/mL,,,,
    A4,0.100,standard,std 0 pg/mL,,std 0 pg/mL,,,,
    A5,0.85,sample,a,,a,150,155,4.6,
    A6,1.5,series,serum,100,serum 1:100,31430,31430,,
    A7,1.45,control,high control,,high control,300,300,,
    A8,0.09,blank,,,blank,,,,
    B1,1.82,standard,std 400 pg/mL,,std 400 pg/mL,,,,
    B2,1.12,standard,std 200 pg/mL,,std 200 pg/mL,,,,
    B3,0.61,standard,std 100 pg/mL,,std 100 pg/mL,,,,
    B4,0.104,standard,std 0 pg/mL,,std 0 pg/mL,,,,
    B5,0.90,sample,a,,a,160,155,4.6,
    B6,0.102,sample,b,,b,0,0,,
    B7,0.35,sample,drug 5 uM,,drug 5 uM,49.8,49.8,,
    B8,0.04,empty,,,empty,,,,

    """
  with_files(labels, values, () => {
    outcome = run_command("plan readings --standard std")
    expect outcome.exit_code == 0 and outcome.stdout == printed
  })
}

test "a name whose colon or slash marks no dilution gets a concentration" with scenarios {
  labels = "std 32,std 16,std 8,std 4,std 2,std 1,std 0,ERK1/2,t 11:30,x 1:100"
  values = "OVER,OVER,2.0,1.0,0.06,0.05,0.04,1.5,1.25,1.0"
  printed = """
    well,reading,kind,sample,dilution,planned,concentration,mean,cv,note
    A1,OVER,standard,std 32,,std 32,,,,
    A2,OVER,standard,std 16,,std 16,,,,
    A3,2.0,standard,std 8,,std 8,,,,
    A4,1.0,standard,std 4,,std 4,,,,
    A5,0.06,standard,std 2,,std 2,,,,
    A6,0.05,standard,std 1,,std 1,,,,
    A7,0.04,standard,std 0,,std 0,,,,
    A8,1.5,sample,ERK1/2,,ERK1/2,6,6,,
    A9,1.25,sample,t 11:30,,t 11:30,5,5,,
    A10,1.0,series,x,100,x 1:100,400,400,,

    """
  with_files(labels, values, () => {
    outcome = run_command("plan readings --standard std")
    expect outcome.exit_code == 0 and outcome.stdout == printed
  })
}

test "a backward curve gives no concentrations" with scenarios {
  labels = "BSA 80,BSA 40,BSA 20,BSA 10,a,a,blank,blank"
  values = "0.25,0.5,1.0,2.0,0.70,0.75,0.04,0.04"
  printed = """
    well,reading,kind,sample,dilution,planned,concentration,mean,cv,note
    A1,0.25,standard,BSA 80,,BSA 80,,,,
    A2,0.5,standard,BSA 40,,BSA 40,,,,
    A3,1.0,standard,BSA 20,,BSA 20,,,,
    A4,2.0,standard,BSA 10,,BSA 10,,,,
    A5,0.70,sample,a,,a,,,,unclear
    A6,0.75,sample,a,,a,,,,unclear
    A7,0.04,blank,,,blank,,,,
    A8,0.04,blank,,,blank,,,,

    """
  with_files(labels, values, () => {
    outcome = run_command("plan readings --standard BSA")
    expect outcome.exit_code == 1 and outcome.stdout == printed
  })
}

test "the curve goes by the corrected labels" with scenarios {
  labels = "BSA 80,BSA 40,BSA 20,BSA 10,a,a,blank,blank"
  values = "0.25,0.5,1.0,2.0,0.70,0.75,0.04,0.04"
  printed = """
    well,reading,kind,sample,dilution,planned,concentration,mean,cv,note
    A1,0.25,standard,BSA 10,,BSA 80,,,,
    A2,0.5,standard,BSA 20,,BSA 40,,,,
    A3,1.0,standard,BSA 40,,BSA 20,,,,
    A4,2.0,standard,BSA 80,,BSA 10,,,,
    A5,0.70,sample,a,,a,28,29,4.9,
    A6,0.75,sample,a,,a,30,29,4.9,
    A7,0.04,blank,,,blank,,,,
    A8,0.04,blank,,,blank,,,,

    """
  with_files(labels, values, () => {
    outcome = run_command("plan readings --standard BSA --accept backward-series:BSA")
    expect outcome.exit_code == 0 and outcome.stdout == printed
  })
}

test "a well that's off the curve takes away its label's mean, and an unread one doesn't"
    with scenarios {
  labels = """
    std 8 nM,std 4 nM,std 2 nM,std 0.5 nM,a,b,c,d
    std 8 nM,std 4 nM,std 2 nM,std 0.5 nM,a,b,c,e
    """
  values = """
    3.9,2.0,1.0,0.25,1.9,NA,0.26,OVRFLW
    OVRFLW,2.0,NA,0.25,2.1,0.5,0.24,2.0
    """
  printed = """
    well,reading,kind,sample,dilution,planned,concentration,mean,cv,note
    A1,3.9,standard,std 8 nM,,std 8 nM,,,,
    A2,2.0,standard,std 4 nM,,std 4 nM,,,,
    A3,1.0,standard,std 2 nM,,std 2 nM,,,,
    A4,0.25,standard,std 0.5 nM,,std 0.5 nM,,,,
    A5,1.9,sample,a,,a,3.8,,,
    A6,NA,sample,b,,b,,1,,no reading
    A7,0.26,sample,c,,c,0.52,,,
    A8,OVRFLW,sample,d,,d,,,,above curve
    B1,OVRFLW,standard,std 8 nM,,std 8 nM,,,,
    B2,2.0,standard,std 4 nM,,std 4 nM,,,,
    B3,NA,standard,std 2 nM,,std 2 nM,,,,
    B4,0.25,standard,std 0.5 nM,,std 0.5 nM,,,,
    B5,2.1,sample,a,,a,,,,above curve
    B6,0.5,sample,b,,b,1,1,,
    B7,0.24,sample,c,,c,,,,below curve
    B8,2.0,sample,e,,e,4,4,,

    """
  with_files(labels, values, () => {
    outcome = run_command("plan readings --standard std")
    expect outcome.exit_code == 0 and outcome.stdout == printed
  })
}

test "a dip in the curve is unclear only where it is" with scenarios {
  labels = "std 100,std 50,std 10,std 5,std 0,a,b,x 1:2,x 1:8"
  values = "2.0,1.0,0.20,0.09,0.11,0.10,0.15,1.5,0.4"
  printed = """
    well,reading,kind,sample,dilution,planned,concentration,mean,cv,note
    A1,2.0,standard,std 100,,std 100,,,,
    A2,1.0,standard,std 50,,std 50,,,,
    A3,0.20,standard,std 10,,std 10,,,,
    A4,0.09,standard,std 5,,std 5,,,,
    A5,0.11,standard,std 0,,std 0,,,,
    A6,0.10,sample,a,,a,,,,unclear
    A7,0.15,sample,b,,b,7.727,7.727,,
    A8,1.5,series,x,2,x 1:2,150,150,,
    A9,0.4,series,x,8,x 1:8,160,160,,

    """
  with_files(labels, values, () => {
    outcome = run_command("plan readings --standard std")
    expect outcome.exit_code == 0 and outcome.stdout == printed
  })
}

test "a curve of one point gives notes, which don't change the exit code" with scenarios {
  labels = "std 10,std 5,a,a,b,c"
  values = "OVER,1.0,1.0,1.1,NA,>4"
  printed = """
    well,reading,kind,sample,dilution,planned,concentration,mean,cv,note
    A1,OVER,standard,std 10,,std 10,,,,
    A2,1.0,standard,std 5,,std 5,,,,
    A3,1.0,sample,a,,a,,,,no curve
    A4,1.1,sample,a,,a,,,,no curve
    A5,NA,sample,b,,b,,,,no reading
    A6,>4,sample,c,,c,,,,no curve

    """
  with_files(labels, values, () => {
    outcome = run_command("plan readings --standard std")
    expect outcome.exit_code == 0 and outcome.stdout == printed
  })
}

test "the report gives the curve and counts the notes, before the verdict" with scenarios {
  labels = "std 8 pg/mL,std 3.90625 pg/mL,std .5 pg/mL,std 0.50 pg/mL,a,b,c,d"
  with_files(labels, "OVER,2.0,0.25,0.26,NA,3.0,>4,1.0", () => {
    expect run_command("plan readings --standard std").stderr.ends_with("""

      The curve of std, in pg/mL:
        3.90625 reads 2
        0.5 reads 0.255
        Left off, as too high or with no number: 8.
      Wells with notes: 1 no reading, 0 no curve, 2 above curve, 0 below curve, 0 unclear.

      Every check passes. The table's labels are as planned.

      """)
  })
}

test "any failed check puts the concentrations in doubt, but they're still given" with scenarios {
  with_files("std 20,std 10,a,a", "2.0,1.0,1.1,1.9", () => {
    outcome = run_command("plan readings --standard std")
    expect outcome.exit_code == 1 and outcome.stdout.ends_with("A4,1.9,sample,a,,a,19,15,37.7,\n")
    expect outcome.stderr.contains("may be wrong")
    expect not run_command("plan readings").stderr.contains("may be wrong")
  })
}
