// These tests run the real main on a simulated machine. The rest are in end_to_end/, by subject.
import server/scenarios { CommandResult, run_command, start_command }
import ./end_to_end/fixtures { as_planned, small_plan }

// Runs the scene on a machine that has the files `plan` and `readings`.
pub fn with_files(labels: Str, values: Str, scene: fn()) {
  scenarios.run(main, autostart: false, files: [("plan", labels), ("readings", values)], scene)
}

pub fn refusal(message: Str) -> CommandResult {
  CommandResult { exit_code: 2, stderr: "platemap: {message}\n" }
}

test "each reading gets its planned label" with scenarios {
  with_files(small_plan, as_planned, () => {
    outcome = run_command("plan readings")
    expect outcome.exit_code == 0
    expect outcome.stdout == """
      well,reading,kind,sample,dilution,planned
      A1,0.040,blank,,,blank
      A2,1.60,series,std,1,std 1:1
      A3,0.82,series,std,2,std 1:2
      A4,0.43,series,std,4,std 1:4
      A5,0.24,series,std,8,std 1:8
      A6,0.038,empty,,,empty
      B1,0.042,blank,,,blank
      B2,1.64,series,std,1,std 1:1
      B3,0.85,series,std,2,std 1:2
      B4,0.44,series,std,4,std 1:4
      B5,0.23,series,std,8,std 1:8
      B6,0.039,empty,,,empty
      C1,2.000,control,high control,,high control
      C2,0.60,sample,leaf,,leaf
      C3,0.62,sample,leaf,,leaf
      C4,1.10,sample,root,,root
      C5,0.33,sample,stem,,stem
      C6,0.037,empty,,,empty

      """
  })
}

test "a reader that goes away ends the tool with 141" with scenarios {
  with_files(small_plan, as_planned, () => {
    process = start_command("plan readings")
    process.close_output()
    expect process.wait_for_exit(1m) == 141
  })
}
