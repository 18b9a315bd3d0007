// The wells that the student has set aside.
import ./plate { Shape, Well }

pub data UnknownWell { name: Text }

// Fails with the first name that isn't a well of this plate.
pub fn wells(shape: Shape, names: [Text]) -> Set<Well> {
  claim if succeeds {
    every well in result {
      any name in names { name.upper_ascii() == shape.well_name(well) }
    }
  }

  claim if succeeds {
    every name in names {
      any well in 0..shape.well_count() {
        result.has(well) and name.upper_ascii() == shape.well_name(well)
      }
    }
  }

  well_names = List.filled_by(shape.well_count(), well => shape.well_name(well))
  var named = Set<Well>()
  for name in names {
    well = well_names.find(name.upper_ascii()) else fail UnknownWell { name }
    named.add(well)
  }

  named
}
