// platemap PLAN READINGS [--standard NAME] [--accept NAME]... [--ignore WELL]...
//
// Only this module reads files or prints.
import cli
import io
import system
import ./bench { Bench }
import ./checks { Tolerance }
import ./corrections
import ./diagnosis
import ./grid { BadInput }
import ./ignoring
import ./measurements
import ./plan { Plan }
import ./readings { Reading }
import ./report { Report }
import ./slips

// Labels a plate reader's results from your plan, and prints them as CSV. On standard error, it
// reports whether your controls suggest a slip, such as a rotated plate.
//
// A cell of PLAN is blank, low control, high control, a sample's name, a dilution such as
// "std 1:8", or - for an empty well. Wells with the same label are repeats.
data Options {
  plan: cli.File,             // a CSV grid of what you meant to put in each well
  readings: cli.File,         // the reader's grid of numbers
  standard: Text?,            // read concentrations off the standards, such as "NAME 500 pg/mL"
  accept: List<Text>,         // relabel by this correction, such as rotated or reversed-row:C
  ignore: List<Text>,         // set this spoiled well aside, such as C2 on the plate as it was read
  tolerance: Percent = 20.0,  // how far apart two readings may be and still count as alike
  noise: Amount?,             // more to allow, in the reader's units (default: 2% of the signal)
  all: Bool,                  // list all the evidence, and not just a few examples
}

Options is cli.Cli {
  plan as "PLAN",
  readings as "READINGS",
  standard as "--standard NAME",
  accept as "--accept NAME",
  ignore as "--ignore WELL",
  tolerance as "--tolerance PERCENT",
  noise as "--noise AMOUNT"
}

type Percent = F64 where 0.0 <= it < 100.0, "must be at least 0 and under 100"
type Amount = F64 where it >= 0.0, "can't be negative"

type Failure = refused(Text) | output_lost(Text)

fn parse_file<T: Owned>(file: cli.File, parse: fn(Str) -> T fails BadInput) -> T {
  text = io.read_text(file.path()) catch e { fail Failure.refused("{e.unquoted()}") }
  parse(text) catch e { fail Failure.refused("{file.text()}: {e.message}") }
}

fn read_inputs(options: Options) -> (Plan, List<Reading>) {
  // The readings are the cells of the file that was named, and it has the plan's shape.
  claim if succeeds {
    any io.read_text(path, _) returned text {
      path == options.readings.path()
        and if readings.split(text) returns written {
          written.shape == result.0.shape
            and result.1.size == written.cells.size
            and every well, reading in result.1 { reading.text == written.cells[well] }
        }
    }
  }

  // No well is ignored unless the command line names it.
  claim if succeeds {
    every well, reading in result.1 {
      if reading.is_ignored {
        any name in options.ignore { name.upper_ascii() == result.0.shape.well_name(well) }
      }
    }
  }

  // Each name is that of an ignored well.
  claim if succeeds {
    every name in options.ignore {
      any well, reading in result.1 {
        reading.is_ignored and name.upper_ascii() == result.0.shape.well_name(well)
      }
    }
  }

  (measured, reading_cells, ignored) = parse_file(options.readings, text => {
    cells = readings.split(text)
    named = ignoring.wells(cells.shape, options.ignore) catch e {
      fail BadInput { message: "there's no well called \"{e.name}\" to ignore" }
    }

    (readings.from_grid(cells, named), cells, named)
  })

  (planned, plan_cells) = parse_file(options.plan, text => {
    cells = grid.from_csv(text, expected: reading_cells.shape)
    (plan.from_grid(cells, options.standard), cells)
  })

  grid.require_aligned(plan_cells, reading_cells, ignored) catch e {
    fail Failure.refused(e.message)
  }

  (planned, measured)
}

fn run(options: Options) -> u8 {
  // The table is only ever made with corrections that the command line names.
  claim before measurements.pair(_, _, accepted) {
    every slip in accepted { options.accept.has(slip.name) }
  }

  // What's printed is that table, for what the two files hold, and nothing else.
  claim if succeeds {
    any read_inputs(_) returned inputs {
      named = corrections.named(slips.catalog(inputs.0), options.accept)
      paired = measurements.pair(inputs.0, inputs.1, named)
      io.printed()
        == measurements.to_csv(
          inputs.0.shape,
          paired,
          measurements.quantify(paired, inputs.1),
        ).bytes
    }
  }

  // The diagnosis is of the same plate, with the same corrections.
  claim before diagnosis.diagnose(weighed, accepted) {
    any read_inputs(_) returned inputs {
      identical(weighed, Bench.of(inputs.0, inputs.1, weighed.tolerance))
        and accepted == corrections.ids(slips.catalog(inputs.0), options.accept)
    }
  }

  // That diagnosis alone sets the exit code, so no concentration or note can.
  claim if succeeds {
    any diagnosis.diagnose(_, _) returned found {
      result == if found.verdict() is :fits { 0 } else { 1 }
    }
  }

  // No plate passes while a well that the table calls a blank, low control or empty is too high.
  claim if succeeds and result == 0 {
    any measurements.pair(_, measured, _) returned rows {
      every well, row in rows {
        if row.label is :blank | :low_control | :empty { not measured[well].is_too_high() }
      }
    }
  }

  (planned, measured) = read_inputs(options)
  catalog = slips.catalog(planned)
  accepted = corrections.accepted(catalog, options.accept) catch e {
    fail Failure.refused("this plan has no correction called \"{e.name}\"")
  }

  tolerance = Tolerance { fraction: options.tolerance / 100.0, noise: options.noise }
  bench = Bench.of(planned, measured, tolerance)
  if bench.needs_noise() {
    problem = "a reading is below zero, and no high control, series or repeat shows the noise"
    fail Failure.refused("{problem}, so give --noise, as how far apart your blanks may read")
  }

  rows = measurements.pair(planned, measured, accepted)
  quantified = measurements.quantify(rows, measured)
  io.with_stdout(add => add(measurements.to_csv(planned.shape, rows, quantified))) catch e {
    fail Failure.output_lost("the table is incomplete: {e.text()}")
  }

  found = diagnosis.diagnose(bench, corrections.ids(catalog, options.accept))
  proof bench.has_the_tables_layout(catalog, options.accept)
  told = Report { planned, measured, catalog, found, quantified, shows_all: options.all }
  io.print_error(told.text().trim_end())
  if found.verdict() is :fits { 0 } else { 1 }
}

fn report_error(exit_code: u8, message: Str) -> u8 {
  io.report(exit_code, "platemap: {system.unquoted_line(message)}")
}

fn main() -> u8 {
  options = cli.read<Options>("platemap") catch e { return cli.report(e) }
  run(options) catch failure {
    match failure {
      :refused(message) => report_error(2, message)
      :output_lost(message) => report_error(3, message)
    }
  }
}
