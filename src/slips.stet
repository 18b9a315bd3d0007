// The slips that are tested. Each has a name, by which the student accepts it as a correction.
import ./plan { Plan }
import ./plate { Shape, Well, row_name }
import ./series { Series }

pub type Swap = (Well, Well)

// A slip moves wells by a sequence of swaps, so that none can copy or lose a planned well.
pub data Moves {
  swaps: List<Swap>,
  left_empty: List<Well> = [],  // What the swaps bring to these wells was never loaded.
}

pub data Slip {
  name: Text,
  story: Text,  // What happened at the bench.
  moves: Moves,
}

// A slip's position in the catalog.
pub type SlipId = Size

// Takes a flag for each slip of the catalog.
pub fn ids_where(flags: [Bool]) -> List<SlipId> {
  claim every id: SlipId { result.has(id) == (id < flags.size and flags[id]) }

  every_id: List<SlipId> = List.filled_by(flags.size, id => id)
  every_id.filter(id => flags[id])
}

pub spec fn Moves.leaves_alone(self, well: Int) -> Bool {
  (every pair in @swaps { pair.0 != well and pair.1 != well })
    and (every emptied in @left_empty { emptied != well })
}

// Every slip that this plan allows, in the order that they'd happen: the plate is loaded before
// it's turned. So a turn doesn't change the row or column in a name, though a skip or a mirror
// moves a line that was reversed or swapped before it.
pub fn catalog(planned: Plan) -> List<Slip> {
  shape = planned.shape
  rows = Lines {
    noun: "row",
    names: List.filled_by(shape.rows, row => row_name(row)),
    wells: shape.all_rows(),
  }

  columns = Lines {
    noun: "column",
    names: List.filled_by(shape.columns, column => "{column + 1}"),
    wells: shape.all_columns(),
  }

  series.all(planned).flat_map(found => backward(planned, found))
    + rows.reversals()
    + columns.reversals()
    + rows.exchanges()
    + columns.exchanges()
    + rows.skips()
    + columns.skips()
    + whole_plate(shape)
}

fn backward(planned: Plan, found: Series) -> List<Slip> {
  var slips = List<Slip>()
  if found.copies.size > 1 {
    for wells in found.copies {
      start = planned.shape.well_name(wells[0])
      slips.push(Slip {
        name: "backward-run:{start}",
        story: "the copy of {found.name} that should start at {start} was loaded backward",
        moves: Moves { swaps: reversal(wells) },
      })
    }
  }

  // A standard curve often ends in its blank, which is then loaded as part of it.
  extended = found.copies.filter_map(wells => series.with_blank(planned, wells))
  if extended.size == found.copies.size {
    slips.push(Slip {
      name: "backward-with-blank:{found.name}",
      story: "the series {found.name} was loaded backward, starting with its blank",
      moves: Moves { swaps: extended.flat_map(wells => reversal(wells)) },
    })
  }

  slips.push(Slip {
    name: "backward-series:{found.name}",
    story: "the series {found.name} was loaded backward",
    moves: Moves { swaps: found.copies.flat_map(wells => reversal(wells)) },
  })

  slips
}

// All of a plate's rows, or all of its columns.
type Lines { noun: Text, names: List<Text>, wells: List<List<Well>> }

fn Lines.reversals(self) -> List<Slip> {
  List.filled_by(@names.size, line => Slip {
    name: "reversed-{@noun}:{@names[line]}",
    story: "{@noun} {@names[line]} was loaded from the wrong end",
    moves: Moves { swaps: reversal(@wells[line]) },
  })
}

fn Lines.exchanges(self) -> List<Slip> {
  List.filled_by(@names.size - 1, line => Slip {
    name: "swapped-{@noun}s:{@names[line]}-{@names[line + 1]}",
    story: "{@noun}s {@names[line]} and {@names[line + 1]} were loaded in each other's places",
    moves: Moves { swaps: @exchange_with_next(line) },
  })
}

fn Lines.skips(self) -> List<Slip> {
  List.filled_by(@names.size, skipped => {
    // This carries the last line, which has run off the plate, back to the skipped one.
    var swaps = List<Swap>()
    for line in reverse skipped..@names.size - 1 { swaps += @exchange_with_next(line) }
    Slip {
      name: "skipped-{@noun}:{@names[skipped]}",
      story: "{@noun} {@names[skipped]} was left empty, and the rest were loaded one {@noun} late",
      moves: Moves { swaps, left_empty: @wells[skipped] },
    }
  })
}

fn Lines.exchange_with_next(self, line: Int) -> List<Swap> {
  List.filled_by(@wells[line].size, at => (@wells[line][at], @wells[line + 1][at]))
}

fn reversal(wells: [Well]) -> List<Swap> {
  List.filled_by(wells.size / 2, at => (wells[at], wells[wells.size - 1 - at]))
}

fn whole_plate(shape: Shape) -> List<Slip> {
  left_right = shape.all_rows().flat_map(row => reversal(row))
  top_bottom = shape.all_columns().flat_map(column => reversal(column))
  var slips: List<Slip> = [
    Slip {
      name: "mirrored-top-bottom",
      story: "every column was loaded from the wrong end",
      moves: Moves { swaps: top_bottom },
    },
    Slip {
      name: "mirrored-left-right",
      story: "every row was loaded from the wrong end",
      moves: Moves { swaps: left_right },
    },
  ]

  // Only a square plate fits the reader after a quarter turn.
  if shape.rows == shape.columns {
    slips.push(Slip {
      name: "rotated-left",
      story: "the plate was turned a quarter turn counterclockwise",
      moves: Moves { swaps: transposition(shape) + top_bottom },
    })

    slips.push(Slip {
      name: "rotated-right",
      story: "the plate was turned a quarter turn clockwise",
      moves: Moves { swaps: transposition(shape) + left_right },
    })
  }

  slips.push(Slip {
    name: "rotated",
    story: "the plate was turned by 180 degrees",
    moves: Moves { swaps: left_right + top_bottom },
  })

  slips
}

fn transposition(square: Shape) -> List<Swap> {
  var swaps = List<Swap>()
  for row in 0..square.rows {
    for column in 0..row {
      swaps.push((square.well(row, column), square.well(column, row)))
    }
  }

  swaps
}
