// Tries every slip on top of the accepted corrections, and ranks those that the evidence favors.
part fairness

import ./bench { Bench }
import ./checks { Check }
import ./evidence { Design, Evidence }
import ./layout { Layout }
import ./readings
import ./slips { SlipId }
import ./weighing { Comparison, Support }

pub data Candidate { slip: SlipId, layout: Layout, comparison: Comparison }

pub data Suspicion {
  best: Candidate,
  is_strong: Bool,
  aliases: List<SlipId>,    // Other slips that would give every well the same label.
  rivals: List<Candidate>,  // These give other labels, do about as well, and add little to `best`.
}

// An accepted correction, weighed against the layout without it.
pub data Review {
  slip: SlipId,
  comparison: Comparison,
  fits_without: Bool,         // Leaving it out gives other labels that fit as well.
  substitutes: List<SlipId>,  // So does each of these, in its place.
}

pub data Diagnosis {
  design: Design,
  reviews: List<Review>,
  layout: Layout,  // With the accepted corrections, and no others.
  checks: List<Check>,
  suspicions: List<Suspicion>,
  not_ruled_out: List<SlipId>,  // The other slips that fit as well as `layout` or a suspect.
}

fn compare(bench: Bench, present: Layout, other: Layout) -> Comparison {
  weighing.compare(bench.evidence(present), bench.evidence(other), bench.tolerance)
}

// Whether `other` labels some well differently, and leaves no more checks failing.
pub spec fn fits_as_well(bench: Bench, other: Layout, present: Layout) -> Bool {
  not bench.design.labels_match(present, other) and bench.failing(other) <= bench.failing(present)
}

pub spec fn is_in_contention(suspicions: [Suspicion], failing: Int) -> Bool {
  (every each in suspicions { not each.is_strong })
    or (any each in suspicions { each.is_strong and failing <= each.best.comparison.failing })
}

pub spec fn Suspicion.names(self, slip: Int) -> Bool {
  @best.slip == slip
    or (any alias in @aliases { alias == slip })
    or (any rival in @rivals { rival.slip == slip })
}

pub spec fn is_named(suspicions: [Suspicion], not_ruled_out: [SlipId], slip: Int) -> Bool {
  (any each in suspicions { each.names(slip) }) or (any other in not_ruled_out { other == slip })
}

pub fn diagnose(bench: Bench, accepted: [SlipId]) -> Diagnosis {
  claim identical(result.layout, bench.layout(accepted))

  // A blank, low control or empty well that's too high fails a check.
  claim every well in 0..bench.measured.size {
    if bench.design.role(result.layout, well) is :blank | :low_control | :empty
        and bench.measured[well].is_too_high() {
      any made in result.checks { made.subject.well == well and made.has_failed() }
    }
  }

  // So does a step that overflows after a stronger one has a number, unless either is ignored.
  claim every origins in bench.design.copies {
    every at in 0..origins.size {
      if evidence.overflows_late(bench.design, result.layout, bench.measured, origins, at) {
        any made in result.checks { made.subject.origin == origins[at] and made.has_failed() }
      }
    }
  }

  // Any further slip that fits as well as the table's layout is named, unless a slip is suspected
  // and this one fits worse than every suspected one.
  claim every slip in 0..bench.catalog.size {
    if bench.layout_with(accepted, slip) returns other
        and fits_as_well(bench, other, result.layout)
        and is_in_contention(result.suspicions, bench.failing(other)) {
      is_named(result.suspicions, result.not_ruled_out, slip)
    }
  }

  claim every each in result.suspicions {
    each.best.comparison.failing == bench.failing(each.best.layout)
  }

  // The ranking never makes more of a slip than its own evidence does.
  claim every each in result.suspicions {
    if each.is_strong { each.best.comparison.support() is :strong }
  }

  claim identical(result.reviews, accepted.map(slip => review(bench, accepted, slip)))

  layout = bench.layout(accepted)
  reviews = accepted.map(slip => review(bench, accepted, slip))
  present = bench.evidence(layout)
  made =
    checks.make_all(present, bench.tolerance.margin(present)) + checks.ignored_overflows(present)
  candidates = fitting_candidates(bench, accepted)
  (suspicions, not_ruled_out) =
    group_by_leader(bench.design, candidates, leaders(bench, accepted, candidates))
  Diagnosis { design: bench.design, reviews, layout, checks: made, suspicions, not_ruled_out }
}

fn review(bench: Bench, accepted: [SlipId], slip: SlipId) -> Review {
  claim result.slip == slip
  claim result.fits_without
    == fits_as_well(bench, bench.layout(all_but(accepted, slip)), bench.layout(accepted))
  claim every other in 0..bench.catalog.size {
    if bench.layout_with(all_but(accepted, slip), other) returns instead {
      result.substitutes.has(other) == fits_as_well(bench, instead, bench.layout(accepted))
    }
  }

  present = Baseline.of(bench, accepted)
  rest = all_but(accepted, slip)
  Review {
    slip,
    comparison: compare(bench, bench.layout(rest), present.layout),
    fits_without: present.is_matched_by(bench, bench.layout(rest)),
    substitutes: slips.ids_where(try_in_place(bench, present, rest)),
  }
}

fn try_in_place(bench: Bench, present: Baseline, rest: [SlipId]) -> List<Bool> {
  List.filled_by(bench.catalog.size, slip => is_substitute(bench, present, rest, slip))
}

fn is_substitute(bench: Bench, present: Baseline, rest: [SlipId], slip: SlipId) -> Bool {
  present.is_matched_by(bench, bench.layout_with(rest, slip))
}

fn all_but(ids: [SlipId], left_out: SlipId) -> List<SlipId> { ids.filter(id => id != left_out) }

// The slips that would change a label and do no worse than the accepted ones alone, best first.
fn fitting_candidates(bench: Bench, accepted: [SlipId]) -> List<Candidate> {
  claim every each in result { each.comparison.failing == bench.failing(each.layout) }
  claim every slip in 0..bench.catalog.size {
    if bench.layout_with(accepted, slip) returns other
        and fits_as_well(bench, other, bench.layout(accepted)) {
      any each in result { each.slip == slip and identical(each.layout, other) }
    }
  }

  best_first(weigh_all(bench, Baseline.of(bench, accepted)))
}

// The catalog ends with the broadest slips, which are the likeliest, so they win a tie.
fn best_first(weighed: [Candidate?]) -> List<Candidate> {
  candidates = weighed.filter_map(each => each)
  candidates.sorted_by(each => (-each.comparison.gain(), each.comparison.failing, -each.slip))
}

// The plate with the accepted corrections, which each further slip is weighed against.
type Baseline { accepted: List<SlipId>, layout: Layout, evidence: Evidence, failing: Size }

fn Baseline.of(bench: Bench, accepted: [SlipId]) -> Baseline {
  layout = bench.layout(accepted)
  Baseline { accepted, layout, evidence: bench.evidence(layout), failing: bench.failing(layout) }
}

fn Baseline.is_matched_by(self, bench: Bench, other: Layout) -> Bool {
  not bench.design.labels_match(@layout, other) and bench.failing(other) <= @failing
}

fn weigh_all(bench: Bench, present: Baseline) -> List<Candidate?> {
  List.filled_by(bench.catalog.size, slip => weigh(bench, present, slip))
}

fn weigh(bench: Bench, present: Baseline, slip: SlipId) -> Candidate? {
  layout = bench.layout_with(present.accepted, slip)
  if bench.design.labels_match(present.layout, layout) { return none }
  comparison = weighing.compare(present.evidence, bench.evidence(layout), bench.tolerance)
  if comparison.gain() < 0 and comparison.failing > present.failing { return none }
  Candidate { slip, layout, comparison }
}

// One bad well can fail two checks, so a lead that small doesn't settle which slip it was.
const indecisive_lead = 2

fn is_rival(follower: Comparison, leader: Comparison) -> Bool {
  lead = leader.gain() - follower.gain()
  follower.failing <= leader.failing or (lead <= indecisive_lead and lead < follower.gain())
}

// A slip that gets a section of the report.
type Leader { best: Candidate, is_strong: Bool }

fn leaders(bench: Bench, accepted: [SlipId], candidates: [Candidate]) -> List<Leader> {
  claim every leader in result {
    any each in candidates { identical(leader.best, each) }
  }

  claim every leader in result {
    if leader.is_strong { leader.best.comparison.support() is :strong }
  }

  choice = choose(bench, accepted, candidates)
  choice.settled(compare(bench, bench.layout(accepted), bench.layout(choice.assumed)))
}

// `assumed` has the accepted slips and the strong leaders.
type Choice { leaders: List<Leader>, assumed: List<SlipId> }

fn choose(bench: Bench, accepted: [SlipId], candidates: [Candidate]) -> Choice {
  var choice = Choice { leaders: [], assumed: accepted }
  for candidate in candidates { choice = choice.considering(bench, candidate) }
  choice
}

fn Choice.considering(take self, bench: Bench, candidate: Candidate) -> Choice {
  if candidate.comparison.support() is :unsupported
      or twin(bench.design, @leaders, candidate) is not none {
    return self
  }

  // A further slip has to mend something that the better ones leave wrong.
  further = compare(bench, bench.layout(@assumed), bench.layout_with(@assumed, candidate.slip))
  @admitting(candidate, further.support())
}

fn Choice.admitting(take self, candidate: Candidate, further: Support) -> Choice {
  if further is :strong and candidate.comparison.support() is :strong {
    @leaders.push(Leader { best: candidate, is_strong: true })
    @assumed.push(candidate.slip)
  } else if further is not :unsupported and @leaders.all(earlier => {
    earlier.is_strong and not is_rival(candidate.comparison, earlier.best.comparison)
  }) {
    @leaders.push(Leader { best: candidate, is_strong: false })
  }

  self
}

// With the wrong plan for a plate, a few slips will look good by luck, and `together` they leave
// most of it wrong.
fn Choice.settled(self, together: Comparison) -> List<Leader> {
  if together.failing <= together.mended.size { return @leaders }
  @leaders.map(leader => Leader { ..leader, is_strong: false })
}

// The position of the leader that gives every well the same label as this candidate does.
fn twin(design: Design, chosen: [Leader], candidate: Candidate) -> Size? {
  chosen.find_where(leader => design.labels_match(leader.best.layout, candidate.layout))
}

// The position of the leader that this candidate is named beside. A later leader explains only a
// part of the plate, so a slip that gains more than it does is about some other part.
fn home(design: Design, chosen: [Leader], candidate: Candidate) -> Size? {
  twin(design, chosen, candidate) else chosen.find_where(leader => {
    is_rival(candidate.comparison, leader.best.comparison)
      and (leader.best.slip == chosen[0].best.slip
        or candidate.comparison.gain() <= leader.best.comparison.gain())
  })
}

// Puts each candidate beside a leader, or else among those that aren't ruled out.
fn group_by_leader(
  design: Design,
  candidates: [Candidate],
  chosen: [Leader],
) -> (List<Suspicion>, List<SlipId>) {
  claim every each in candidates {
    if is_in_contention(result.0, each.comparison.failing) {
      is_named(result.0, result.1, each.slip)
    }
  }

  claim every each in result.0 {
    any leader in chosen {
      identical(each.best, leader.best) and each.is_strong == leader.is_strong
    }
  }

  suspicions = List.filled_by(chosen.size, at => {
    suspicion(design, chosen[at], candidates.filter(each => home(design, chosen, each) == at))
  })

  // Once a slip is suspected, it's no news that others fit as badly as the plan does.
  others = candidates.filter(each => {
    home(design, chosen, each) is none
      and (chosen.all(leader => not leader.is_strong)
        or chosen.any(
          leader => leader.is_strong and each.comparison.failing <= leader.best.comparison.failing
        ))
  })

  (suspicions, others.map(each => each.slip))
}

fn suspicion(design: Design, leader: Leader, beside: [Candidate]) -> Suspicion {
  claim identical(result.best, leader.best) and result.is_strong == leader.is_strong
  claim every each in beside { result.names(each.slip) }

  best = leader.best
  aliases =
    beside.filter(each => each.slip != best.slip and design.labels_match(best.layout, each.layout))
  Suspicion {
    best,
    is_strong: leader.is_strong,
    aliases: aliases.map(each => each.slip),
    rivals: beside.filter(each => not design.labels_match(best.layout, each.layout)),
  }
}

pub type Verdict = fits | unchecked | slip_suspected | unexplained

pub fn Diagnosis.verdict(self) -> Verdict {
  claim (result is :fits) == (@checks.size > 0 and every made in @checks { not made.has_failed() })
  claim if result is :slip_suspected {
    any each in @suspicions { each.is_strong }
  }

  if @checks.is_empty() { return :unchecked }
  if not @checks.any(made => made.has_failed()) { return :fits }
  if @suspicions.any(each => each.is_strong) { :slip_suspected } else { :unexplained }
}
