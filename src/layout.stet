// Where the planned wells ended up, after some slips.
import ./plan { Label, Plan }
import ./plate { Well }
import ./slips { Moves, Swap }

pub type Layout {
  pub readonly origins: List<Well>,  // For each well, where its contents were planned to go.
  pub readonly unloaded: Set<Well>,  // Planned wells whose contents never reached the plate.
}
  // Every planned well is accounted for exactly once.
  claim is_permutation(@origins, range_list(0, @origins.size))

pub fn Layout.after(well_count: Size, slips: [Moves]) -> Layout {
  claim result.origins.size == well_count
  claim every well in 0..well_count {
    if every slip in slips { slip.leaves_alone(well) } {
      result.origins[well] == well and not result.unloaded.has(well)
    }
  }

  claim every well in 0..well_count { result.origins[well] == traced_back(slips, well) }

  // Only a slip that leaves wells empty can push anything off the plate.
  claim if every slip in slips { slip.left_empty.size == 0 } { result.unloaded.size == 0 }

  var origins: List<Well> = List.filled_by(well_count, well => well)
  var unloaded = Set<Well>()
  for done, slip in slips {
    invariant every well in 0..well_count { origins[well] == traced_back(slips[..done], well) }

    for at, (first, second) in slip.swaps {
      invariant every well in 0..well_count {
        origins[well] == traced_back(slips[..done], unswapped(slip.swaps[..at], well))
      }

      origins.swap(first, second)
    }

    for well in slip.left_empty { unloaded.add(origins[well]) }
  }

  Layout { origins, unloaded }
}

// Where the contents of a well were before these slips.
pub spec fn traced_back(slips: [Moves], well: Int) -> Int {
  claim if every slip in slips { slip.leaves_alone(well) } { result == well }

  last = slips.last() else return well
  traced_back(slips[..slips.size - 1], unswapped(last.swaps, well))
}

pub spec fn unswapped(swaps: [Swap], well: Int) -> Int {
  claim if every pair in swaps { pair.0 != well and pair.1 != well } { result == well }

  (first, second) = swaps.last() else return well
  before = if well == first { second } else if well == second { first } else { well }
  unswapped(swaps[..swaps.size - 1], before)
}

// The planned well whose contents are in `well`, or none if a slip left it empty.
pub fn Layout.source(self, well: Well) -> Well? {
  if @unloaded.has(@origins[well]) { none } else { @origins[well] }
}

// Whether what was planned for `origin` is in `well`.
pub spec fn Layout.holds(self, well: Int, origin: Well) -> Bool {
  0 <= well < @origins.size and @origins[well] == origin and not @unloaded.has(origin)
}

pub proof fn Layout.no_well_is_copied(self, origin: Well, one: Well, other: Well) {
  claim if @holds(one, origin) and @holds(other, origin) { one == other }
}

pub fn Layout.label(self, planned: Plan, well: Well) -> Label {
  claim if @holds(well, @origins[well]) {
    identical(result, planned.labels[@origins[well]])
  } else {
    result is :empty
  }

  if @source(well) is some(source) { planned.labels[source] } else { :empty }
}

// The planned wells that held something, and that no well of the plate holds.
pub fn Layout.lost(self, planned: Plan) -> List<Well> {
  require planned.labels.size == @origins.size

  claim every well in @unloaded { planned.labels[well] is :empty or result.has(well) }
  claim every origin in 0..planned.labels.size {
    result.has(origin)
      == (planned.labels[origin] is not :empty
        and every well in 0..@origins.size { not @holds(well, origin) })
  }

  @unloaded.keys().filter(well => planned.labels[well] is not :empty).sorted()
}
