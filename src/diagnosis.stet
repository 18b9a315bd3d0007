// Tries every slip on top of the accepted corrections, and ranks those that the evidence favors.
import ./checks { Check, Tolerance }
import ./corrections
import ./evidence { Design }
import ./layout { Layout }
import ./plan { Plan }
import ./plate { Well }
import ./readings { Reading }
import ./slips { Slip }
import ./weighing { Comparison }

pub data Candidate {
  slip: Slip,
  layout: Layout,
  comparison: Comparison,
  aliases: List<Text> = [],  // Other slips that would give every well the same label.
}

// `rivals` do about as well as `best`, and add little to it.
pub data Suspicion { best: Candidate, is_strong: Bool, rivals: List<Candidate> = [] }

// An accepted correction, weighed against the layout without it.
pub data Accepted { slip: Slip, comparison: Comparison }

pub data Diagnosis {
  design: Design,
  accepted: List<Accepted>,
  layout: Layout,  // With the accepted corrections, and no others.
  checks: List<Check>,
  suspicions: List<Suspicion>,
  not_ruled_out: List<Text>,  // The other slips that fit as well as `layout` does.
}

// What every layout is weighed with.
type Bench {
  planned: read Plan,
  measured: [Reading],
  design: Design,
  catalog: List<Slip>,
  tolerance: Tolerance,
}

fn Bench.layout(self, names: [Text]) -> Layout {
  Layout.after(@measured.size, corrections.named(@catalog, names))
}

fn Bench.layout_with(self, names: [Text], slip: Slip) -> Layout { @layout(names + [slip.name]) }

fn Bench.compare(self, present: Layout, other: Layout) -> Comparison {
  weighing.compare(
    evidence.gather(@design, present, @measured),
    evidence.gather(@design, other, @measured),
    @tolerance,
  )
}

pub fn diagnose(
  planned: Plan,
  measured: [Reading],
  applied: [Slip],
  tolerance: Tolerance,
) -> Diagnosis {
  design = Design.of(planned)
  bench = Bench { planned, measured, design, catalog: slips.catalog(planned), tolerance }
  names = applied.map(slip => slip.name)
  layout = bench.layout(names)
  accepted = applied.map(slip => {
    without = bench.layout(names.filter(name => name != slip.name))
    Accepted { slip, comparison: bench.compare(without, layout) }
  })

  present = evidence.gather(design, layout, measured)
  made = checks.run_all(present, tolerance.margin(present))
  (suspicions, not_ruled_out) = bench.rank(names, bench.fitting_candidates(names))
  Diagnosis { design, accepted, layout, checks: made, suspicions, not_ruled_out }
}

// The slips that would change a label and do no worse than the accepted ones alone, best first.
fn Bench.fitting_candidates(self, accepted: [Text]) -> List<Candidate> {
  present = @layout(accepted)
  var candidates = Map<List<(Well, Text)>, Candidate>()

  // The catalog ends with the broadest slips, which are the likeliest, so they go first here.
  for slip in reverse @catalog {
    layout = @layout_with(accepted, slip)
    changes = relabeled(@planned, present, layout)
    if changes.is_empty() { continue }
    if edit candidates.get(changes) is some(same) {
      same.aliases.push(slip.name)
      continue
    }

    comparison = @compare(present, layout)
    if comparison.gain() >= 0 { candidates[changes] = Candidate { slip, layout, comparison } }
  }

  candidates.values().sorted_by(each => (-each.comparison.gain(), each.comparison.failing))
}

// The wells whose labels differ in `other`, with their new labels.
fn relabeled(planned: Plan, present: Layout, other: Layout) -> List<(Well, Text)> {
  var changes = List<(Well, Text)>()
  for well in 0..planned.labels.size {
    if present.source(well) == other.source(well) { continue }
    label = other.label(planned, well)
    if label != present.label(planned, well) { changes.push((well, label.text())) }
  }

  changes
}

// One bad well can fail two checks, so a lead that small doesn't settle which slip it was.
const indecisive_lead = 2

fn is_rival(follower: Comparison, leader: Comparison) -> Bool {
  lead = leader.gain() - follower.gain()
  follower.failing <= leader.failing or (lead <= indecisive_lead and lead < follower.gain())
}

fn Bench.rank(self, accepted: [Text], candidates: [Candidate]) -> (List<Suspicion>, List<Text>) {
  var suspicions = List<Suspicion>(), others = List<Text>()
  var assumed = copy accepted  // With the strong suspicions so far.
  for candidate in candidates {
    // A further slip has to mend something that the better ones leave wrong.
    further = @compare(@layout(assumed), @layout_with(assumed, candidate.slip)).support()
    alone = candidate.comparison.support()
    if further is :strong and alone is :strong {
      suspicions.push(Suspicion { best: candidate, is_strong: true })
      assumed.push(candidate.slip.name)
    } else if edit suspicions.first_where(
      earlier => is_rival(candidate.comparison, earlier.best.comparison)
    ) is some(leader) {
      leader.rivals.push(candidate)
    } else if further is not :unsupported
        and alone is not :unsupported
        and suspicions.all(earlier => earlier.is_strong) {
      suspicions.push(Suspicion { best: candidate, is_strong: false })
    } else {
      others.push(candidate.slip.name)
    }
  }

  // With the wrong plan for a plate, a few slips will look good by luck, and leave most of it
  // wrong.
  together = @compare(@layout(accepted), @layout(assumed))
  if together.failing > together.mended.size {
    for edit suspicion in suspicions { suspicion.is_strong = false }
  }

  (suspicions, others)
}

pub type Verdict = fits | unchecked | slip_suspected | unexplained

pub fn Diagnosis.verdict(self) -> Verdict {
  claim (result is :fits) == (@checks.size > 0 and every made in @checks { not made.has_failed() })

  if @checks.is_empty() { return :unchecked }
  if not @checks.any(made => made.has_failed()) { return :fits }
  if @suspicions.any(each => each.is_strong) { :slip_suspected } else { :unexplained }
}
