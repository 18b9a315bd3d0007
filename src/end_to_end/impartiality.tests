// Neither a sample's name nor its result decides between layouts.
import random
import server/scenarios { run_command, write_file }
import ../main { with_files }
import ../sample_plates { SamplePlate }
import ./fixtures { Content, Width, grid_file }

test "a result that looks backward is no evidence of a slip" with scenarios {
  with_files("blank,control,control,treated,treated,blank", "0.04 0.3 0.3 1.5 1.5 0.04", () => {
    hoped = run_command("plan readings")
    write_file("readings", "0.04 1.5 1.5 0.3 0.3 0.04")
    expect run_command("plan readings").stderr == hoped.stderr
    expect hoped.exit_code == 0 and hoped.stderr.contains("can't rule out: rotated")
  })
}

test "a result that dwarfs the controls is no evidence of a slip" with scenarios {
  labels = "blank,high control,treated\n".repeat(3)
  with_files(labels, "50 5000 900000\n52 5100 910000\n49 4900 890000", () => {
    told = run_command("plan readings").stderr
    expect not told.contains("Suspected") and not told.contains("--accept")
    expect run_command("plan readings --noise 10").exit_code == 0
  })
}

test "exchanging the samples' names doesn't change the verdict" (
  contents: [Content; 12],
  loaded: [Content; 12],
  width: Width,
) with scenarios {
  labels = contents.map(content => content.label)
  values = loaded.map(content => content.reading)
  with_files(grid_file(labels, width), grid_file(values, width), () => {
    write_file("renamed", grid_file(contents.map(content => content.alias), width))
    (one, other) = (run_command("plan readings"), run_command("renamed readings"))
    expect one.stderr.split_text("\n\n").last() == other.stderr.split_text("\n\n").last()
  })
}

// Gives each sample and series of a SamplePlate another name.
fn renamed(text: Str, new_names: [Str]) -> Text {
  var changed = "{text}"
  for at, name in ["leaf", "root", "lone", "std", "dye"] {
    changed = changed.replace(name, new_names[at])
  }

  changed
}

test "renaming the samples and series changes nothing that's printed but their names" (seed: u64)
    with scenarios {
  var rng = random.new(seed), sample = SamplePlate.draw(edit rng)
  sample.suffer(sample.any_slip(edit rng))
  var new_names: List<Str> = ["treated", "control", "positive", "high", "Zinc", "rotated"]
  rng.shuffle(edit new_names)
  accept = "--accept {sample.any_slip(edit rng).name}"
  with_files(sample.plan_file(), sample.readings_file(), () => {
    write_file("renamed", renamed(sample.plan_file(), new_names))
    for options in ["--all", accept[..]] {
      one = run_command("plan readings {options}")
      other = run_command("renamed readings {renamed(options, new_names)}")
      expect one.exit_code <= 1 and other.exit_code == one.exit_code
      expect other.stdout == renamed(one.stdout, new_names)
      expect other.stderr.words().list() == renamed(one.stderr, new_names).words().list()
    }
  })
}
