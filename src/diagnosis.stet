// Tries every slip on top of the accepted corrections, and ranks those that the evidence favors.
import ./bench { Bench }
import ./checks { Check }
import ./evidence { Design }
import ./layout { Layout }
import ./slips { SlipId }
import ./weighing { Comparison }

pub data Candidate {
  slip: SlipId,
  layout: Layout,
  comparison: Comparison,
  aliases: List<SlipId> = [],  // Other slips that would give every well the same label.
}

// `rivals` do about as well as `best`, and add little to it.
pub data Suspicion { best: Candidate, is_strong: Bool, rivals: List<Candidate> = [] }

// An accepted correction, weighed against the layout without it.
pub data Accepted { slip: SlipId, comparison: Comparison }

pub data Diagnosis {
  design: Design,
  accepted: List<Accepted>,
  layout: Layout,  // With the accepted corrections, and no others.
  checks: List<Check>,
  suspicions: List<Suspicion>,
  not_ruled_out: List<SlipId>,  // The other slips that fit as well as `layout` does.
}

fn compare(bench: Bench, present: Layout, other: Layout) -> Comparison {
  weighing.compare(bench.evidence(present), bench.evidence(other), bench.tolerance)
}

pub fn diagnose(bench: Bench, applied: [SlipId]) -> Diagnosis {
  layout = bench.layout(applied)
  accepted = applied.map(slip => {
    without = bench.layout(applied.filter(other => other != slip))
    Accepted { slip, comparison: compare(bench, without, layout) }
  })

  present = bench.evidence(layout)
  made = checks.run_all(present, bench.tolerance.margin(present))
  (suspicions, not_ruled_out) = rank(bench, applied, fitting_candidates(bench, applied))
  Diagnosis { design: bench.design, accepted, layout, checks: made, suspicions, not_ruled_out }
}

// The slips that would change a label and do no worse than the accepted ones alone, best first.
fn fitting_candidates(bench: Bench, accepted: [SlipId]) -> List<Candidate> {
  present = bench.layout(accepted)
  var candidates = List<Candidate>()

  // The catalog ends with the broadest slips, which are the likeliest, so they go first here.
  for slip in reverse bench.slip_ids() {
    layout = bench.layout_with(accepted, slip)
    if bench.design.labels_match(present, layout) { continue }
    if edit candidates.first_where(each => bench.design.labels_match(each.layout, layout))
        is some(same) {
      same.aliases.push(slip)
      continue
    }

    comparison = compare(bench, present, layout)
    if comparison.gain() >= 0 { candidates.push(Candidate { slip, layout, comparison }) }
  }

  candidates.sorted_by(each => (-each.comparison.gain(), each.comparison.failing))
}

// One bad well can fail two checks, so a lead that small doesn't settle which slip it was.
const indecisive_lead = 2

fn is_rival(follower: Comparison, leader: Comparison) -> Bool {
  lead = leader.gain() - follower.gain()
  follower.failing <= leader.failing or (lead <= indecisive_lead and lead < follower.gain())
}

fn rank(
  bench: Bench,
  accepted: [SlipId],
  candidates: [Candidate],
) -> (List<Suspicion>, List<SlipId>) {
  var suspicions = List<Suspicion>(), others = List<SlipId>()
  var assumed = copy accepted  // With the strong suspicions so far.
  for candidate in candidates {
    // A further slip has to mend something that the better ones leave wrong.
    further =
      compare(bench, bench.layout(assumed), bench.layout_with(assumed, candidate.slip)).support()
    alone = candidate.comparison.support()
    if further is :strong and alone is :strong {
      suspicions.push(Suspicion { best: candidate, is_strong: true })
      assumed.push(candidate.slip)
    } else if edit suspicions.first_where(
      earlier => is_rival(candidate.comparison, earlier.best.comparison)
    ) is some(leader) {
      leader.rivals.push(candidate)
    } else if further is not :unsupported
        and alone is not :unsupported
        and suspicions.all(earlier => earlier.is_strong) {
      suspicions.push(Suspicion { best: candidate, is_strong: false })
    } else {
      others.push(candidate.slip)
    }
  }

  // With the wrong plan for a plate, a few slips will look good by luck, and leave most of it
  // wrong.
  together = compare(bench, bench.layout(accepted), bench.layout(assumed))
  if together.failing > together.mended.size {
    for edit suspicion in suspicions { suspicion.is_strong = false }
  }

  (suspicions, others)
}

pub type Verdict = fits | unchecked | slip_suspected | unexplained

pub fn Diagnosis.verdict(self) -> Verdict {
  claim (result is :fits) == (@checks.size > 0 and every made in @checks { not made.has_failed() })

  if @checks.is_empty() { return :unchecked }
  if not @checks.any(made => made.has_failed()) { return :fits }
  if @suspicions.any(each => each.is_strong) { :slip_suspected } else { :unexplained }
}
