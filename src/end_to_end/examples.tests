// The commands that README.md shows, on the files in examples/.
import server/scenarios { run_command }
import ../main { with_files }

const labels: Str = embed "../../examples/plan.csv"
const as_planned: Str = embed "../../examples/as-planned.txt"
const rotated: Str = embed "../../examples/rotated.txt"
const spoiled: Str = embed "../../examples/spoiled.txt"
const standard_labels: Str = embed "../../examples/standards-plan.csv"
const standard_values: Str = embed "../../examples/standards.txt"

test "the example plate passes as planned" with scenarios {
  with_files(labels, as_planned, () => { expect run_command("plan readings").exit_code == 0 })
}

test "the turned example is suspected, and passes once that's accepted" with scenarios {
  with_files(labels, rotated, () => {
    outcome = run_command("plan readings")
    expect outcome.exit_code == 1 and outcome.stderr.contains("Suspected: rotated. ")
    expect outcome.stderr.contains("It mends 36 checks, breaks 0 and leaves 0 failing.")
    expect run_command("plan readings --accept rotated").exit_code == 0
  })
}

test "the spoiled example passes once its two bad wells are ignored" with scenarios {
  with_files(labels, spoiled, () => {
    expect run_command("plan readings").exit_code == 1
    expect run_command("plan readings --ignore C2 --ignore D7").exit_code == 0
  })
}

test "the example with standards passes, and gets concentrations" with scenarios {
  with_files(standard_labels, standard_values, () => {
    outcome = run_command("plan readings --standard std")
    expect outcome.exit_code == 0
    expect outcome.stdout.contains("\nA3,0.851,sample,WT,,WT,150.2,150.9,2.4,\n")
  })
}
