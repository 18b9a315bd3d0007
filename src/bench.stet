// What layouts are weighed with. A Bench has no name of a sample, a series or a slip, so nothing
// that's worked out from one can depend on what the student calls them.
import ./checks { Tolerance }
import ./corrections
import ./evidence { Design, Evidence }
import ./layout { Layout }
import ./plan { Plan }
import ./readings { Reading }
import ./slips { Moves, Slip, SlipId }

pub data Bench {
  design: Design,
  catalog: List<Moves>,
  measured: List<Reading>,
  tolerance: Tolerance,
}

pub fn Bench.of(planned: Plan, measured: [Reading], tolerance: Tolerance) -> Bench {
  catalog = slips.catalog(planned).map(slip => slip.moves)
  Bench { design: Design.of(planned), catalog, measured, tolerance }
}

// A number below zero shows that the background was subtracted. The low wells then scatter around
// zero, and a share of their own readings says nothing about the noise.
pub fn Bench.needs_noise(self) -> Bool {
  @tolerance.noise is none
    and @design.roles.any(role => role.should_read_low())
    and @design.roles.all(role => role.should_read_low() or role is :lone)
    and @measured.any(reading => reading.value is some(number) and number < 0.0)
}

// The layout after these slips, which happen in the catalog's order.
pub fn Bench.layout(self, chosen: [SlipId]) -> Layout {
  in_order = @slip_ids().filter(slip => chosen.has(slip))
  Layout.after(@design.roles.size, in_order.map(slip => @catalog[slip]))
}

pub fn Bench.layout_with(self, chosen: [SlipId], slip: SlipId) -> Layout {
  @layout(chosen + [slip])
}

pub fn Bench.slip_ids(self) -> List<SlipId> { List.filled_by(@catalog.size, slip => slip) }

pub fn Bench.evidence(self, layout: Layout) -> Evidence {
  evidence.gather(@design, layout, @measured)
}

// How many checks fail with this layout.
pub fn Bench.failing(self, layout: Layout) -> Size {
  found = @evidence(layout)
  checks.failing(found, @tolerance.margin(found)).size
}

// The table is made from the named slips, and the checks from their ids.
pub proof fn Bench.has_the_tables_layout(self, catalog: [Slip], names: [Text]) {
  require @catalog == catalog.map(slip => slip.moves)

  claim if corrections.ids(catalog, names) returns ids
      and corrections.named(catalog, names) returns named
      and @layout(ids) returns checked
      and Layout.after(@design.roles.size, named.map(slip => slip.moves)) returns printed {
    identical(checked, printed)
  }

  if corrections.ids(catalog, names) returns ids and @slip_ids() returns every_id {
    @same_moves(catalog, names, ids, every_id, catalog.size)
  }
}

proof fn Bench.same_moves(
  self,
  catalog: [Slip],
  names: [Text],
  ids: [SlipId],
  every_id: [SlipId],
  count: Int,
) {
  require @catalog == catalog.map(slip => slip.moves)
  require 0 <= count <= catalog.size, every_id.size == catalog.size
  require every id, slip in catalog { every_id[id] == id and ids.has(id) == names.has(slip.name) }
  decreases count

  claim identical(
    every_id[..count].filter(id => ids.has(id)).map(id => @catalog[id]),
    catalog[..count].filter(slip => names.has(slip.name)).map(slip => slip.moves),
  )

  if count > 0 { @same_moves(catalog, names, ids, every_id, count - 1) }
}
