// Tries every slip on top of the accepted corrections, and ranks those that the evidence favors.
import ./checks { Check, Tolerance }
import ./corrections
import ./evidence { Design }
import ./layout { Layout }
import ./plan { Plan }
import ./plate { Well }
import ./readings { Reading }
import ./slips { Slip }
import ./weighing { Comparison }

pub data Candidate {
  slip: Slip,
  layout: Layout,
  comparison: Comparison,
  aliases: List<Text> = [],  // Other slips that would give every well the same label.
}

// `rivals` mend much the same checks as `best`, and do about as well.
pub data Suspicion { best: Candidate, rivals: List<Candidate> }

// An accepted correction, weighed against the layout `without` it.
pub data Accepted { slip: Slip, without: Layout, comparison: Comparison }

pub data Diagnosis {
  design: Design,
  accepted: List<Accepted>,
  layout: Layout,  // With the accepted corrections, and no others.
  checks: List<Check>,
  suspicions: List<Suspicion>,
  not_ruled_out: List<Text>,  // The other slips that fit as well as `layout` does.
}

pub fn diagnose(
  planned: Plan,
  measured: [Reading],
  applied: [Slip],
  tolerance: Tolerance,
) -> Diagnosis {
  design = Design.of(planned)
  layout = Layout.after(measured.size, applied)
  present = evidence.gather(design, layout, measured)
  accepted = applied.map(slip => {
    without = Layout.after(measured.size, applied.filter(other => other.name != slip.name))
    comparison = weighing.compare(evidence.gather(design, without, measured), present, tolerance)
    Accepted { slip, without, comparison }
  })

  // The catalog ends with the broadest slips, which are the likeliest, so they go first here.
  catalog = slips.catalog(planned)
  names = applied.map(slip => slip.name)
  var candidates = Map<List<(Well, Text)>, Candidate>()
  for slip in reverse catalog {
    other = Layout.after(measured.size, corrections.named(catalog, [slip.name] + names[..]))
    changes = relabeled(planned, layout, other)
    if changes.is_empty() { continue }
    if edit candidates.get(changes) is some(same) {
      same.aliases.push(slip.name)
      continue
    }

    comparison = weighing.compare(present, evidence.gather(design, other, measured), tolerance)
    candidates[changes] = Candidate { slip, layout: other, comparison }
  }

  fitting = candidates.values().filter(candidate => candidate.comparison.gain() >= 0)
  (suspicions, not_ruled_out) = rank(fitting)
  made = checks.run_all(present, tolerance.margin(present))
  Diagnosis { design, accepted, layout, checks: made, suspicions, not_ruled_out }
}

// The wells whose labels differ in `other`, with their new labels.
fn relabeled(planned: Plan, present: Layout, other: Layout) -> List<(Well, Text)> {
  var changes = List<(Well, Text)>()
  for well in 0..planned.labels.size {
    if present.source(well) == other.source(well) { continue }
    label = other.label(planned, well)
    if label != present.label(planned, well) { changes.push((well, label.text())) }
  }

  changes
}

// One bad well can fail two checks, so a lead that small doesn't settle which slip it was.
const indecisive_lead = 2

fn is_rival(follower: Comparison, leader: Comparison) -> Bool {
  leader.gain() - follower.gain() <= indecisive_lead or follower.failing <= leader.failing
}

// Slips that mend different checks are separate suspicions, since both may have happened.
fn rank(fitting: [Candidate]) -> (List<Suspicion>, List<Text>) {
  var suspicions = List<Suspicion>(), others = List<Text>()
  for candidate in fitting.sorted_by(each => (-each.comparison.gain(), each.comparison.failing)) {
    weighed = candidate.comparison
    if edit suspicions.first_where(earlier => earlier.best.comparison.covers(weighed))
        is some(leader) {
      if is_rival(weighed, leader.best.comparison) { leader.rivals.push(candidate) }
    } else if weighed.support() is :unsupported {
      others.push(candidate.slip.name)
    } else {
      suspicions.push(Suspicion { best: candidate, rivals: [] })
    }
  }

  (suspicions, others)
}

pub type Verdict = fits | unchecked | slip_suspected | unexplained

pub fn Diagnosis.verdict(self) -> Verdict {
  claim (result is :fits) == (@checks.size > 0 and every made in @checks { not made.has_failed() })

  if @checks.is_empty() { return :unchecked }
  if not @checks.any(made => made.has_failed()) { return :fits }
  if @suspicions.any(each => each.is_strong()) { :slip_suspected } else { :unexplained }
}

pub fn Suspicion.is_strong(self) -> Bool { @best.comparison.support() is :strong }
