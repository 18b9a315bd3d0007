// The corrections that the student has accepted.
import ./slips { Slip, SlipId }

pub data UnknownCorrection { name: Text }

// Returns the named slips in the catalog's order, so the order of the names doesn't matter.
pub fn accepted(catalog: [Slip], names: [Text]) -> List<Slip> {
  claim fails == any name in names {
    every slip in catalog { slip.name != name }
  }

  claim if succeeds { result == named(catalog, names) }

  for name in names {
    if catalog.all(slip => slip.name != name) { fail UnknownCorrection { name } }
  }

  named(catalog, names)
}

pub fn named(catalog: [Slip], names: [Text]) -> List<Slip> {
  claim every slip in result { names.has(slip.name) }
  claim every slip in catalog {
    if names.has(slip.name) { result.has(slip) }
  }

  catalog.filter(slip => names.has(slip.name))
}

pub fn ids(catalog: [Slip], names: [Text]) -> List<SlipId> {
  claim every id in 0..catalog.size { result.has(id) == names.has(catalog[id].name) }

  slips.ids_where(catalog.map(slip => names.has(slip.name)))
}
