// How the command splits and reads its two files, and which ones it refuses.
import server/scenarios { run_command }
import ../main { with_files }

test "headings are dropped, and a reading keeps its decimal comma" with scenarios {
  labels = ",1,2,3\nA,a,a,blank\nB,b,b,blank\n"
  values = ";1;2;3\nA;1,0;1,1;0,04\nB;0,5;0,52;0,04\n"
  printed = """
    well,reading,kind,sample,dilution,planned
    A1,"1,0",sample,a,,a
    A2,"1,1",sample,a,,a
    A3,"0,04",blank,,,blank
    B1,"0,5",sample,b,,b
    B2,"0,52",sample,b,,b
    B3,"0,04",blank,,,blank

    """
  with_files(labels, values, () => {
    outcome = run_command("plan readings")
    expect outcome.exit_code == 0 and outcome.stdout == printed
    expect outcome.stderr.contains("Every check passes")
  })
}
