// These tests run the real main on a simulated machine.
import server/scenarios { CommandResult, run_command, start_command, write_file }

const small_plan = """
  blank,std 1:1,std 1:2,std 1:4,std 1:8,-
  blank,std 1:1,std 1:2,std 1:4,std 1:8,-
  high control,leaf,leaf,root,stem,-
  """

const as_planned = """
  0.040 1.60 0.82 0.43 0.24 0.038
  0.042 1.64 0.85 0.44 0.23 0.039
  2.000 0.60 0.62 1.10 0.33 0.037
  """

fn with_plate(measured: Str, scene: fn()) {
  scenarios.run(
    main,
    autostart: false,
    files: [("plan", small_plan), ("readings", measured)],
    scene,
  )
}

fn refusal(message: Str) -> CommandResult {
  CommandResult { exit_code: 2, stderr: "platemap: {message}\n" }
}

test "each reading gets its planned label" with scenarios {
  with_plate(as_planned, () => {
    outcome = run_command("plan readings")
    expect outcome.exit_code == 0
    expect outcome.stdout == """
      well,reading,kind,sample,dilution
      A1,0.040,blank,,
      A2,1.60,series,std,1
      A3,0.82,series,std,2
      A4,0.43,series,std,4
      A5,0.24,series,std,8
      A6,0.038,empty,,
      B1,0.042,blank,,
      B2,1.64,series,std,1
      B3,0.85,series,std,2
      B4,0.44,series,std,4
      B5,0.23,series,std,8
      B6,0.039,empty,,
      C1,2.000,control,high control,
      C2,0.60,sample,leaf,
      C3,0.62,sample,leaf,
      C4,1.10,sample,root,
      C5,0.33,sample,stem,
      C6,0.037,empty,,

      """
  })
}

test "inputs that can't be paired are refused, and no table is printed" with scenarios {
  with_plate("1 2\n3 4", () => {
    expect run_command("plan missing") == refusal("missing: no such file or folder")
    expect run_command("plan plan") == refusal(`plan: A1 has "blank", which isn't a number`)
    expect run_command("plan readings")
      == refusal("the plan has 3 rows by 6 columns, but the readings have 2 rows by 2 columns")
    write_file("plan", "1,2\nleaf,root")
    expect run_command("plan readings")
      == refusal("both files have column numbers, so they need row letters too")
  })
}

test "a damaged file gives a table or a refusal" (in_plan: Bool, position: u16, new_byte: u8?)
    with scenarios {
  var input = copy (if in_plan { small_plan } else { as_planned }).bytes
  index = Int(position) % input.size
  if new_byte is some(byte) { input[index] = byte } else { input.truncate(index) }
  with_plate(as_planned, () => {
    write_file(if in_plan { "plan" } else { "readings" }, input)
    outcome = run_command("plan readings")
    expect outcome.exit_code <= 2
    expect outcome.stdout.is_empty() == (outcome.exit_code == 2)
  })
}

test "a reader that goes away ends the tool with 141" with scenarios {
  with_plate(as_planned, () => {
    process = start_command("plan readings")
    process.close_output()
    expect process.wait_for_exit(1m) == 141
  })
}
