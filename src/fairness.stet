// Proofs that a sample's reading has no say about a layout in which it's lone, and that an ignored
// number has none at all. The rules are the four public proofs, and the lemmas after them follow
// `diagnose` a call at a time.
part of diagnosis

// One plate with two sets of readings. `candidates` are the slips that fit the first.
pub data TwoOutcomes {
  hoped: Bench,
  feared: Bench,
  accepted: List<SlipId>,
  candidates: List<Candidate>,
}

pub spec fn TwoOutcomes.are_of_one_plate(self) -> Bool {
  identical(@hoped.design, @feared.design)
    and identical(@hoped.catalog, @feared.catalog)
    and identical(@hoped.tolerance, @feared.tolerance)
    and @hoped.measured.size == @feared.measured.size == @hoped.design.roles.size
}

pub spec fn TwoOutcomes.differ_only_where_lone(self, layout: Layout) -> Bool {
  evidence.differ_only_in_lone_samples(@hoped.design, layout, @hoped.measured, @feared.measured)
}

// The table's lone samples don't affect its checks, and so not whether they all pass.
pub proof fn TwoOutcomes.results_dont_decide_the_checks(self) {
  require @are_of_one_plate()
  require if @hoped.layout(@accepted) returns layout { @differ_only_where_lone(layout) }

  claim if diagnose(@hoped, @accepted) returns one and diagnose(@feared, @accepted) returns other {
    identical(one.checks, other.checks)
  }

  if @hoped.layout(@accepted) returns layout {
    evidence.lone_samples_are_not_evidence(@hoped.design, layout, @hoped.measured, @feared.measured)
  }
}

// A well that's lone both with and without a slip counts neither for it nor against it.
pub proof fn TwoOutcomes.results_dont_weigh_on(self, slip: SlipId) {
  require @are_of_one_plate()
  require if @hoped.layout(@accepted) returns layout { @differ_only_where_lone(layout) }
  require if @hoped.layout_with(@accepted, slip) returns slipped {
    @differ_only_where_lone(slipped)
  }

  claim if weigh(@hoped, Baseline.of(@hoped, @accepted), slip) returns one
      and weigh(@feared, Baseline.of(@feared, @accepted), slip) returns other {
    identical(one, other)
  }

  // A slip is weighed on the evidence of two layouts, and neither changes.
  if @hoped.layout(@accepted) returns present {
    evidence.lone_samples_are_not_evidence(
      @hoped.design, present, @hoped.measured, @feared.measured,
    )
  }

  if @hoped.layout_with(@accepted, slip) returns moved {
    evidence.lone_samples_are_not_evidence(@hoped.design, moved, @hoped.measured, @feared.measured)
  }
}

// The readings differ only in wells that hold a lone sample in every layout that's weighed.
pub spec fn TwoOutcomes.differ_only_in_results(self) -> Bool {
  @are_of_one_plate() and every chosen: List<SlipId> {
    if @is_weighed(chosen) and @hoped.layout(chosen) returns layout {
      @differ_only_where_lone(layout)
    }
  }
}

// Beyond the accepted slips, the diagnosis tries any one, and combines only those with support.
pub spec fn TwoOutcomes.is_weighed(self, chosen: [SlipId]) -> Bool {
  (every at in 0..chosen.size - 1 { @accepted.has(chosen[at]) }) or @are_supported(chosen)
}

pub spec fn TwoOutcomes.are_supported(self, chosen: [SlipId]) -> Bool {
  every slip in chosen {
    @accepted.has(slip) or any each in @candidates {
      each.slip == slip and each.comparison.support() is not :unsupported
    }
  }
}

// No real plate has such a well, since some skip would leave it empty. But this holds for any
// catalog, so it keeps the ranking from using a reading other than as evidence about a layout.
pub proof fn TwoOutcomes.results_dont_decide(self) {
  require fitting_candidates(@hoped, @accepted) returns _
  require identical(fitting_candidates(@hoped, @accepted), @candidates)
  require @differ_only_in_results()

  claim if diagnose(@hoped, @accepted) returns one and diagnose(@feared, @accepted) returns other {
    identical(one, other)
  }

  @same_evidence(@accepted)
  @same_candidates()
  @same_leaders()
  prove every slip in @accepted {
    if review(@hoped, @accepted, slip) returns one
        and review(@feared, @accepted, slip) returns other {
      identical(one, other)
    }
  } by {
    @same_review(slip)
  }
}

// The checks, the suspected slips and so the verdict are the same, whichever numbers are ignored.
pub proof fn TwoOutcomes.ignored_numbers_dont_decide(self) {
  require fitting_candidates(@hoped, @accepted) returns _
  require identical(fitting_candidates(@hoped, @accepted), @candidates)
  require @are_of_one_plate()
  require readings.differ_only_where_ignored(@hoped.measured, @feared.measured)

  claim if diagnose(@hoped, @accepted) returns one and diagnose(@feared, @accepted) returns other {
    identical(one, other)
  }

  @results_dont_decide()
}

proof fn TwoOutcomes.same_evidence(self, chosen: [SlipId]) {
  require @differ_only_in_results()
  require @is_weighed(chosen)

  claim if @hoped.layout(chosen) returns layout and @feared.layout(chosen) returns same {
    identical(layout, same)
      and if @hoped.evidence(layout) returns one and @feared.evidence(layout) returns other {
        identical(one, other)
      }
  }
}

proof fn TwoOutcomes.same_evidence_with(self, chosen: [SlipId], slip: SlipId) {
  require @differ_only_in_results()
  require @is_weighed(chosen + [slip])

  claim if @hoped.layout_with(chosen, slip) returns layout
      and @hoped.evidence(layout) returns one
      and @feared.evidence(layout) returns other {
    identical(one, other)
  }

  if @hoped.layout_with(chosen, slip) returns layout {
    evidence.lone_samples_are_not_evidence(@hoped.design, layout, @hoped.measured, @feared.measured)
  }
}

proof fn TwoOutcomes.same_weight(self, present: Baseline, slip: SlipId) {
  require @differ_only_in_results(), present.accepted == @accepted

  claim if weigh(@hoped, present, slip) returns one
      and weigh(@feared, present, slip) returns other {
    identical(one, other)
  }

  @same_evidence_with(@accepted, slip)
}

proof fn TwoOutcomes.same_candidates(self) {
  require @differ_only_in_results()

  claim if fitting_candidates(@hoped, @accepted) returns one
      and fitting_candidates(@feared, @accepted) returns other {
    identical(one, other)
  }

  @same_baseline()
  if Baseline.of(@hoped, @accepted) returns present { @same_weights(present) }
}

proof fn TwoOutcomes.same_baseline(self) {
  require @differ_only_in_results()

  claim if Baseline.of(@hoped, @accepted) returns one
      and Baseline.of(@feared, @accepted) returns other {
    identical(one, other)
  }

  @same_evidence(@accepted)
}

proof fn TwoOutcomes.same_weights(self, present: Baseline) {
  require @differ_only_in_results()
  require present.accepted == @accepted

  claim if weigh_all(@hoped, present) returns one and weigh_all(@feared, present) returns other {
    identical(one, other)
  }

  prove every slip in 0..@hoped.catalog.size {
    if weigh(@hoped, present, slip) returns one and weigh(@feared, present, slip) returns other {
      identical(one, other)
    }
  } by {
    @same_weight(present, slip)
  }
}

proof fn TwoOutcomes.same_review(self, slip: SlipId) {
  require @differ_only_in_results()

  claim if review(@hoped, @accepted, slip) returns one
      and review(@feared, @accepted, slip) returns other {
    identical(one, other)
  }

  rest = all_but(@accepted, slip)
  @same_baseline()
  @same_evidence(@accepted)
  @same_evidence(rest)
  if Baseline.of(@hoped, @accepted) returns present { @same_substitutes(present, rest) }
}

proof fn TwoOutcomes.same_substitutes(self, present: Baseline, rest: [SlipId]) {
  require @differ_only_in_results()
  require every slip in rest { @accepted.has(slip) }

  claim if try_in_place(@hoped, present, rest) returns one
      and try_in_place(@feared, present, rest) returns other {
    identical(one, other)
  }

  prove every slip in 0..@hoped.catalog.size {
    if is_substitute(@hoped, present, rest, slip) returns one
        and is_substitute(@feared, present, rest, slip) returns other {
      identical(one, other)
    }
  } by {
    @same_evidence_with(rest, slip)
  }
}

proof fn TwoOutcomes.same_step(self, choice: Choice, at: Int) {
  require @differ_only_in_results()
  require 0 <= at < @candidates.size, @are_supported(choice.assumed)

  claim if choice.considering(@hoped, @candidates[at]) returns one
      and choice.considering(@feared, @candidates[at]) returns other {
    identical(one, other)
  }

  claim if choice.considering(@hoped, @candidates[at]) returns next { @are_supported(next.assumed) }

  @same_evidence(choice.assumed)
  if @candidates[at].comparison.support() is not :unsupported {
    @same_evidence_with(choice.assumed, @candidates[at].slip)
  }
}

proof fn TwoOutcomes.same_choice(self, count: Int) {
  require @differ_only_in_results()
  require 0 <= count <= @candidates.size
  decreases count

  claim if choose.given(@hoped, @accepted, @candidates).reaches(count)
      and choose.given(@feared, @accepted, @candidates).reaches(count) {
    identical(
      choose.given(@hoped, @accepted, @candidates).after(count).choice,
      choose.given(@feared, @accepted, @candidates).after(count).choice,
    ) and @are_supported(choose.given(@hoped, @accepted, @candidates).after(count).choice.assumed)
  }

  if count > 0
      and choose.given(@hoped, @accepted, @candidates).reaches(count)
      and choose.given(@feared, @accepted, @candidates).reaches(count) {
    @same_choice(count - 1)
    @same_step(choose.given(@hoped, @accepted, @candidates).after(count - 1).choice, count - 1)
  }
}

proof fn TwoOutcomes.same_final_choice(self) {
  require @differ_only_in_results()

  claim if choose(@hoped, @accepted, @candidates) returns one
      and choose(@feared, @accepted, @candidates) returns other {
    identical(one, other) and @are_supported(one.assumed)
  }

  @same_choice(@candidates.size)
}

proof fn TwoOutcomes.same_comparison(self, chosen: [SlipId]) {
  require @differ_only_in_results()
  require @is_weighed(chosen)

  claim if compare(@hoped, @hoped.layout(@accepted), @hoped.layout(chosen)) returns one
      and compare(@feared, @feared.layout(@accepted), @feared.layout(chosen)) returns other {
    identical(one, other)
  }

  @same_evidence(@accepted)
  @same_evidence(chosen)
}

proof fn TwoOutcomes.same_leaders(self) {
  require @differ_only_in_results()

  claim if leaders(@hoped, @accepted, @candidates) returns one
      and leaders(@feared, @accepted, @candidates) returns other {
    identical(one, other)
  }

  @same_final_choice()
  if choose(@hoped, @accepted, @candidates) returns choice
      and choose(@feared, @accepted, @candidates) returns _ {
    @same_comparison(choice.assumed)
  }
}
