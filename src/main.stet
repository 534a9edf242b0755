// monsoon POLICY READINGS --area HECTARES [--json]
import cli
import io
import json
import system
import ../monsoon { Area, describe, parse_policy, parse_readings, settle }

// Works out a rainfall insurance payout, and prints its statement.
data Options {
  policy: cli.File,    // the policy's terms and tables, in JSON
  readings: cli.File,  // a CSV file with the columns date, main_mm and backup_mm
  area: Area,          // the insured area
  json: Bool,          // print the statement as JSON, with each day's reading
}

Options is cli.Cli {
  policy as "POLICY", readings as "READINGS", area as "--area HECTARES"
}

const invalid_input: u8 = 1
const unreadable_input: u8 = 2
const lost_output: u8 = 3

fn report(exit_code: u8, message: Str) -> u8 {
  io.report(exit_code, "monsoon: {system.unquoted_line(message)}")
}

fn main() -> u8 {
  options = cli.read<Options>("monsoon") catch e { return cli.report(e) }
  policy_json = io.read_text(options.policy.path()) catch e {
    return report(unreadable_input, "{e}")
  }

  readings_csv = io.read_text(options.readings.path()) catch e {
    return report(unreadable_input, "{e}")
  }

  terms = parse_policy(policy_json) catch e { return report(invalid_input, "policy: {e}") }
  readings = parse_readings(readings_csv) catch e { return report(invalid_input, "readings: {e}") }

  statement = settle(terms, readings, options.area)
  output = if options.json { "{json.encode(statement)}\n" } else { describe(statement) }
  io.write_stdout(output) catch e {
    return report(lost_output, "the statement is incomplete: {e}")
  }

  0
}
