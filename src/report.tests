import random
import shlex
import ./bench { Bench }
import ./checks { Tolerance }
import ./corrections
import ./evidence { Design }
import ./sample_plates { SamplePlate }

const usual = Tolerance { fraction: 0.2 }

// How a plate looks with some corrections, worked out with none of the weighing or ranking.
data Fit { labels: List<Text>, failing: Size }

fn fit(sample: SamplePlate, accepted: [Slip]) -> Fit {
  planned = sample.plan()
  moved = Layout.after(planned.labels.size, accepted.map(slip => slip.moves))
  found = evidence.gather(Design.of(planned), moved, sample.readings())
  Fit {
    labels: List.filled_by(planned.labels.size, well => moved.label(planned, well).text()),
    failing: checks.make_all(found, usual.margin(found)).count(made => made.has_failed()),
  }
}

fn Fit.rivals(self, other: Fit) -> Bool { @labels != other.labels and @failing <= other.failing }

fn full_report(sample: SamplePlate, accepted: [Text]) -> Text {
  (planned, measured) = (sample.plan(), sample.readings())
  catalog = slips.catalog(planned)
  found = diagnosis.diagnose(Bench.of(planned, measured, usual), corrections.ids(catalog, accepted))
  Report { planned, measured, catalog, found, shows_all: true }.text()
}

const punctuation = ascii_set(",.:;")

fn mentions(told: Str, name: Str) -> Bool {
  told.words().any(word => word.trim_chars(punctuation) == name)
}

// Returns a plate with up to two slips and perhaps a bad well, and some corrections to accept,
// which may be the wrong ones.
fn troubled_plate(seed: u64) -> (SamplePlate, List<Text>) {
  var rng = random.new(seed), sample = SamplePlate.draw(edit rng), accepted = List<Text>()
  sample.scatter(usual, edit rng)
  for _ in 0..rng.below(3) {
    slip = sample.any_slip(edit rng)
    sample.suffer(slip)
    if rng.below(3) == 0 { accepted.push(slip.name) }
  }

  if rng.below(4) == 0 { accepted.push(sample.any_slip(edit rng).name) }
  (if rng.below(3) == 0 { sample.spoiled(edit rng) } else { sample }, accepted)
}

test "every slip that fits as well as the table's layout, or a suspected one, is named" (
  seed: u64,
) {
  (sample, accepted) = troubled_plate(seed)
  told = full_report(sample, accepted)
  if told.contains("Nothing could be checked") { return }
  catalog = slips.catalog(sample.plan())
  present = fit(sample, corrections.named(catalog, accepted))
  fits = Map.of(
    catalog,
    slip => (slip.name, fit(sample, corrections.named(catalog, [slip.name] + accepted))),
  )
  suspected = fits.filter_map((name, each) => if told.contains("Suspected slip {name}: ") {
    each.failing
  } else {
    none
  })

  most_failing = copy suspected.max() else present.failing
  for name, each in fits {
    if each.labels != present.labels and each.failing <= most_failing {
      expect mentions(told, name)
    }
  }
}

test "every layout that fits as well without an accepted correction is named" (seed: u64) {
  (sample, accepted) = troubled_plate(seed)
  told = full_report(sample, accepted)
  catalog = slips.catalog(sample.plan())
  present = fit(sample, corrections.named(catalog, accepted))
  for name in accepted {
    (_, some(from_heading)) = told.cut_text("Accepted {name}: ") else panic("{name} has no heading")
    section = from_heading.cut_text("\n\n").0.cut_text("\nAccepted ").0
    rest = accepted.filter(other => other != name)
    without = fit(sample, corrections.named(catalog, rest))
    expect section.contains("as well without it") == without.rivals(present)
    for slip in catalog {
      instead = fit(sample, corrections.named(catalog, [slip.name] + rest))
      expect mentions(section, slip.name) == instead.rivals(present)
    }
  }
}

test "when every check passes, no slip that would fail one is named" (seed: u64) {
  var rng = random.new(seed)
  sample = SamplePlate.draw(edit rng)
  told = full_report(sample, [])
  if not told.contains("Every check passes") { return }
  for slip in slips.catalog(sample.plan()) {
    if mentions(told, slip.name) { expect fit(sample, [slip]).failing == 0 }
  }
}

test "a shell reads the suggested option as the slip's name, whatever the series is called" (
  seed: u64,
) {
  var rng = random.new(seed)
  words: List<Str> = ["standard", "Ann's", "IL-6", "$2", "(µM)", "*"]
  name = List.filled_by(1 + rng.below(30), _ => words[rng.below(words.size)]).join(" ")
  labels: List<Text> = ["{name} 1:1", "{name} 1:2", "{name} 1:4", "a", "a", "blank", "blank"]
  sample = SamplePlate { columns: 7, labels, values: [1.0, 2.0, 4.0, 3.0, 3.0, 0.1, 0.1] }
  (_, some(advice)) = full_report(sample, []).cut_text(" add ") else panic("nothing is suggested")
  expect shlex.split(advice.cut_text("\n\n").0) == ["--accept", "backward-series:{name}"]
}
