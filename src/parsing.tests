// Lets a test write a plan or some readings as it would in a file.
import ./grid
import ./plan { Plan }
import ./readings { Reading }

pub fn parse_plan(written: Str, standard_name: Text? = none) -> Plan {
  plan.from_grid(grid.from_csv(written), standard_name)
}

pub fn parse_readings(written: Str) -> List<Reading> { readings.from_grid(readings.split(written)) }
