// monsoon POLICY READINGS --area HECTARES [--json]
// monsoon POLICY READINGS --roll ROLL [--farm NAME] [--json]
import cli
import io
import json
import system
import ../monsoon { Area, Policy, Register, Statement }

// Works out a rainfall insurance payout, and prints its statement, or a register for a roll.
data Options {
  policy: cli.File,  // the policy's terms and tables, in JSON
  // a CSV file with the columns date, main_mm and backup_mm, and for a roll, station
  readings: cli.File,
  area: Area?,      // the insured area of one farm
  roll: cli.File?,  // a CSV file of farms, with the columns farm, station, area_ha and paid
  farm: Text?,      // with a roll, print this farm's statement instead of the register
  json: Bool,       // print JSON, in which a statement has each day's reading
}

Options is cli.Cli {
  policy as "POLICY",
  readings as "READINGS",
  area as "--area HECTARES",
  roll as "--roll ROLL",
  farm as "--farm NAME"
}

type Job = area(Area) | roll(cli.File)

fn Options.job(self) -> Job {
  match (@area, @roll) {
    (some(_), none) if @farm is not none => fail cli.invalid("monsoon", "--farm needs --roll")
    (some(area), none) => :area(area)
    (none, some(file)) => :roll(file)
    else => fail cli.invalid("monsoon", "either --area or --roll is needed, but not both")
  }
}

const invalid_input: u8 = 1
const unreadable_input: u8 = 2
const lost_output: u8 = 3
const held_station: u8 = 4

fn warn(message: Str) { Log.line("monsoon: {system.unquoted_line(message)}") }

fn report(exit_code: u8, message: Str) -> u8 {
  warn(message)
  exit_code
}

fn main() -> u8 {
  options = cli.read<Options>("monsoon") catch e { return cli.report(e) }
  job = options.job() catch e { return cli.report(e) }
  policy_json = io.read_text(options.policy.path()) catch e {
    return report(unreadable_input, "{e}")
  }

  readings_csv = io.read_text(options.readings.path()) catch e {
    return report(unreadable_input, "{e}")
  }

  terms = monsoon.parse_policy(policy_json) catch e { return report(invalid_input, "policy: {e}") }
  match job {
    :area(area) => run_area(options, terms, readings_csv, area)
    :roll(file) => run_roll(options, terms, readings_csv, file)
  }
}

fn run_area(options: Options, terms: Policy, readings_csv: Str, area: Area) -> u8 {
  readings = monsoon.parse_readings(readings_csv) catch e {
    return report(invalid_input, "readings: {e}")
  }

  print_statement(monsoon.settle(terms, readings, area), options.json)
}

fn run_roll(options: Options, terms: Policy, readings_csv: Str, roll_file: cli.File) -> u8 {
  roll_csv = io.read_text(roll_file.path()) catch e { return report(unreadable_input, "{e}") }
  farms = monsoon.parse_roll(roll_csv) catch e {
    return report(invalid_input, "roll: {e} (in {roll_file.text()})")
  }

  stations = monsoon.parse_stations(readings_csv) catch e {
    return report(invalid_input, "readings: {e} (in {options.readings.text()})")
  }

  if options.farm is some(name) {
    statement = monsoon.farm_statement(terms, stations, farms, name) catch e {
      return report(invalid_input, "farm {name}: {e}")
    }

    return print_statement(statement, options.json)
  }

  print_register(monsoon.settle_roll(terms, stations, farms), options.json)
}

fn print_statement(statement: Statement, as_json: Bool) -> u8 {
  output = if as_json { "{json.encode(statement)}\n" } else { monsoon.describe(statement) }
  io.write_stdout(output) catch e {
    return report(lost_output, "the statement is incomplete: {e}")
  }

  0
}

fn print_register(settled: Register, as_json: Bool) -> u8 {
  output = if as_json {
    "{monsoon.register_json(settled)}\n"
  } else {
    monsoon.register_csv(settled)
  }

  io.write_stdout(output) catch e {
    return report(lost_output, "the register is incomplete: {e}")
  }

  for hold in settled.held { warn("{hold}") }
  io.print_error(monsoon.describe_total(settled))
  if settled.held.is_empty() { 0 } else { held_station }
}
