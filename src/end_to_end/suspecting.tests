// Which slips the command suspects, and which it names beside them.
import server/scenarios { run_command, write_file }
import ../main { with_files }
import ./fixtures { Content, Width, grid_file, rotated, small_plan }

test "a suspected slip comes with its evidence, and the way to accept it" with scenarios {
  with_files(small_plan, rotated, () => {
    outcome = run_command("plan readings")
    expect outcome.exit_code == 1
    expect outcome.stderr.contains("Suspected slip rotated: the plate was turned by 180 degrees.")
    expect outcome.stderr.contains("now: C1 (high control) reads 0.038, not clearly above A1")
    expect outcome.stderr.contains("corrected: A6 (high control) reads 2.000, well above C6")
    expect outcome.stderr.ends_with(
      "add --accept rotated\n\nSuspected: rotated. The table's labels are as planned.\n"
    )
    expect run_command("plan readings --accept rotated").exit_code == 0
    expect outcome.stderr.contains("more (--all")
    expect not run_command("plan readings --all").stderr.contains("more (--all")
  })
}

test "the way to accept a slip stays on one line" with scenarios {
  name = "recombinant human IL-6 standard from lot 2026 B"
  with_files("{name} 1:1,{name} 1:2,{name} 1:4,a,a,blank,blank", "1 2 4 3 3 0.1 0.1", () => {
    expect run_command("plan readings").stderr.contains("--accept 'backward-series:{name}'\n")
  })
}

test "slips that the controls can't tell apart are all named" with scenarios {
  with_files("s 1:1,s 1:2,s 1:4,s 1:8,a\ns 1:1,s 1:2,s 1:4,s 1:8,b", "5 1 2 4 8\n6 1 2 4 8", () => {
    expect run_command("plan readings").stderr.contains("Suspected: rotated or mirrored-left-right")
  })
}

test "a slip that gives the same labels as a rival is named too" with scenarios {
  with_files("s 1:1,s 1:2,s 1:4,s 1:8\nu,v,w,x", "0.2,0.4,0.8,1.6\n0.5,0.5,0.5,0.5", () => {
    expect run_command("plan readings").stderr
      .contains("Suspected: mirrored-left-right or reversed-row:A or backward-series:s or")
  })
}

test "a slip that fits as well as a second suspected slip is named" with scenarios {
  with_files("s 1:1,s 1:2,s 1:4,s 1:8\nt 1:1,t 1:2,t 1:4,t 1:8", "2 4 16 8\n2 4 16 8", () => {
    told = run_command("plan readings").stderr
    expect told.contains("; swapped-columns:1-2") and told.contains("rule out: reversed-row:B,")

    // Here the second has only weak evidence.
    write_file("readings", "2 1 4 8\n1 2 8 4")
    weaker = run_command("plan readings").stderr
    expect weaker.contains("Weak evidence for") and not weaker.contains("rule out")
  })
}

test "on any plan, one bad well isn't a suspected slip" (
  contents: [Content; 12],
  width: Width,
  well: u8,
  hundredths: i16,
) with scenarios {
  bad = "{F64(hundredths) / 100.0}"
  labels = contents.map(content => content.label)
  var values = contents.map(content => content.reading)
  values[well % 12] = bad
  with_files(grid_file(labels, width), grid_file(values, width), () => {
    expect not run_command("plan readings").stderr.contains("Suspected")
  })
}
