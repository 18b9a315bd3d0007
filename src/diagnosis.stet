// Tries every slip on top of the accepted corrections, and ranks those that the evidence favors.
import ./bench { Bench }
import ./checks { Check }
import ./evidence { Design }
import ./layout { Layout }
import ./slips { SlipId }
import ./weighing { Comparison }

pub data Candidate { slip: SlipId, layout: Layout, comparison: Comparison }

pub data Suspicion {
  best: Candidate,
  is_strong: Bool,
  aliases: List<SlipId>,    // Other slips that would give every well the same label.
  rivals: List<Candidate>,  // These give other labels, do about as well, and add little to `best`.
}

// An accepted correction, weighed against the layout without it.
pub data Accepted {
  slip: SlipId,
  comparison: Comparison,
  fits_without: Bool,         // Leaving it out gives other labels that fit as well.
  substitutes: List<SlipId>,  // So does each of these, in its place.
}

pub data Diagnosis {
  design: Design,
  accepted: List<Accepted>,
  layout: Layout,  // With the accepted corrections, and no others.
  checks: List<Check>,
  suspicions: List<Suspicion>,
  not_ruled_out: List<SlipId>,  // The other slips that fit as well as `layout` or a suspicion.
}

fn compare(bench: Bench, present: Layout, other: Layout) -> Comparison {
  weighing.compare(bench.evidence(present), bench.evidence(other), bench.tolerance)
}

pub fn diagnose(bench: Bench, applied: [SlipId]) -> Diagnosis {
  layout = bench.layout(applied)
  accepted = applied.map(slip => review(bench, applied, slip))
  present = bench.evidence(layout)
  made = checks.run_all(present, bench.tolerance.margin(present))
  candidates = fitting_candidates(bench, applied)
  (suspicions, not_ruled_out) =
    sort_out(bench.design, candidates, leaders(bench, applied, candidates))
  Diagnosis { design: bench.design, accepted, layout, checks: made, suspicions, not_ruled_out }
}

fn review(bench: Bench, applied: [SlipId], slip: SlipId) -> Accepted {
  present = bench.layout(applied)
  failing = bench.failing(present)
  rest = applied.filter(other => other != slip)
  Accepted {
    slip,
    comparison: compare(bench, bench.layout(rest), present),
    fits_without: is_alternative(bench, bench.layout(rest), present, failing),
    substitutes: bench.slip_ids().filter(other => {
      is_alternative(bench, bench.layout_with(rest, other), present, failing)
    }),
  }
}

// Whether `other` labels some well differently, and leaves at most `most_failing` checks failing.
fn is_alternative(bench: Bench, other: Layout, present: Layout, most_failing: Size) -> Bool {
  not bench.design.labels_match(present, other) and bench.failing(other) <= most_failing
}

// The slips that would change a label and do no worse than the accepted ones alone, best first.
fn fitting_candidates(bench: Bench, accepted: [SlipId]) -> List<Candidate> {
  present = bench.layout(accepted)
  found = bench.evidence(present)
  failing = bench.failing(present)
  candidates = bench.slip_ids().filter_map(slip => {
    layout = bench.layout_with(accepted, slip)
    if bench.design.labels_match(present, layout) { return none }
    comparison = weighing.compare(found, bench.evidence(layout), bench.tolerance)
    if comparison.gain() < 0 and comparison.failing > failing { return none }
    Candidate { slip, layout, comparison }
  })

  // The catalog ends with the broadest slips, which are the likeliest, so they win a tie.
  candidates.sorted_by(each => (-each.comparison.gain(), each.comparison.failing, -each.slip))
}

// One bad well can fail two checks, so a lead that small doesn't settle which slip it was.
const indecisive_lead = 2

fn is_rival(follower: Comparison, leader: Comparison) -> Bool {
  lead = leader.gain() - follower.gain()
  follower.failing <= leader.failing or (lead <= indecisive_lead and lead < follower.gain())
}

// A slip that gets a section of the report.
type Leader { best: Candidate, is_strong: Bool }

fn leaders(bench: Bench, accepted: [SlipId], candidates: [Candidate]) -> List<Leader> {
  var chosen = List<Leader>()
  var assumed = copy accepted  // With the strong leaders so far.
  for candidate in candidates {
    alone = candidate.comparison.support()
    if alone is :unsupported or twin(bench.design, chosen, candidate) is not none { continue }

    // A further slip has to mend something that the better ones leave wrong.
    further =
      compare(bench, bench.layout(assumed), bench.layout_with(assumed, candidate.slip)).support()
    if further is :strong and alone is :strong {
      chosen.push(Leader { best: candidate, is_strong: true })
      assumed.push(candidate.slip)
    } else if further is not :unsupported and chosen.all(earlier => {
      earlier.is_strong and not is_rival(candidate.comparison, earlier.best.comparison)
    }) {
      chosen.push(Leader { best: candidate, is_strong: false })
    }
  }

  // With the wrong plan for a plate, a few slips will look good by luck, and leave most of it
  // wrong.
  together = compare(bench, bench.layout(accepted), bench.layout(assumed))
  if together.failing > together.mended.size {
    for edit leader in chosen { leader.is_strong = false }
  }

  chosen
}

// The position of the leader that gives every well the same label as this candidate does.
fn twin(design: Design, chosen: [Leader], candidate: Candidate) -> Size? {
  chosen.find_where(leader => design.labels_match(leader.best.layout, candidate.layout))
}

// The position of the leader that this candidate is named beside. A later leader explains only a
// part of the plate, so a slip that gains more than it does is about some other part.
fn home(design: Design, chosen: [Leader], candidate: Candidate) -> Size? {
  twin(design, chosen, candidate) else chosen.find_where(leader => {
    is_rival(candidate.comparison, leader.best.comparison)
      and (leader.best.slip == chosen[0].best.slip
        or candidate.comparison.gain() <= leader.best.comparison.gain())
  })
}

// Puts each candidate beside a leader, or else among those that aren't ruled out.
fn sort_out(
  design: Design,
  candidates: [Candidate],
  chosen: [Leader],
) -> (List<Suspicion>, List<SlipId>) {
  suspicions = List.filled_by(chosen.size, at => {
    suspicion(design, chosen[at], candidates.filter(each => home(design, chosen, each) == at))
  })

  // Once a slip is suspected, it's no news that others fit as badly as the plan does.
  others = candidates.filter(each => {
    home(design, chosen, each) is none
      and (chosen.all(leader => not leader.is_strong)
        or chosen.any(leader => each.comparison.failing <= leader.best.comparison.failing))
  })

  (suspicions, others.map(each => each.slip))
}

fn suspicion(design: Design, leader: Leader, beside: [Candidate]) -> Suspicion {
  best = leader.best
  aliases =
    beside.filter(each => each.slip != best.slip and design.labels_match(best.layout, each.layout))
  Suspicion {
    best,
    is_strong: leader.is_strong,
    aliases: aliases.map(each => each.slip),
    rivals: beside.filter(each => not design.labels_match(best.layout, each.layout)),
  }
}

pub type Verdict = fits | unchecked | slip_suspected | unexplained

pub fn Diagnosis.verdict(self) -> Verdict {
  claim (result is :fits) == (@checks.size > 0 and every made in @checks { not made.has_failed() })

  if @checks.is_empty() { return :unchecked }
  if not @checks.any(made => made.has_failed()) { return :fits }
  if @suspicions.any(each => each.is_strong) { :slip_suspected } else { :unexplained }
}
