// Where the planned wells ended up, after some slips.
import ./plan { Label, Plan }
import ./plate { Well }
import ./slips { Moves }

pub type Layout {
  pub readonly origins: List<Well>,  // For each well, where its contents were planned to go.
  pub readonly unloaded: Set<Well>,  // Planned wells whose contents never reached the plate.
}
  // Every planned well is accounted for exactly once.
  claim is_permutation(@origins, range_list(0, @origins.size))

pub fn Layout.after(well_count: Size, slips: [Moves]) -> Layout {
  claim result.origins.size == well_count
  claim every well in 0..well_count {
    if every slip in slips { slip.leaves_alone(well) } {
      result.origins[well] == well and not result.unloaded.has(well)
    }
  }

  var origins: List<Well> = List.filled_by(well_count, well => well)
  var unloaded = Set<Well>()
  for slip in slips {
    for (first, second) in slip.swaps { origins.swap(first, second) }
    for well in slip.left_empty { unloaded.add(origins[well]) }
  }

  Layout { origins, unloaded }
}

// The planned well whose contents are in `well`, or none if a slip left it empty.
pub fn Layout.source(self, well: Well) -> Well? {
  if @unloaded.has(@origins[well]) { none } else { @origins[well] }
}

pub fn Layout.label(self, planned: Plan, well: Well) -> Label {
  if @source(well) is some(source) { planned.labels[source] } else { :empty }
}

// The planned wells that held something, and that no well of the plate holds.
pub fn Layout.lost(self, planned: Plan) -> List<Well> {
  claim every well in @unloaded { planned.labels[well] is :empty or result.has(well) }

  @unloaded.keys().filter(well => planned.labels[well] is not :empty).sorted()
}
