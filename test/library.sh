#!/bin/sh
# Adds the library to another project, and settles the README's example from there.
set -e
library=$(cd "$(dirname "$0")/.." && pwd)
work=$(mktemp -d)
trap 'rm -rf "$work"' EXIT

stet new "$work/caller" tool empty
cd "$work/caller"
stet add "$library" insurer/monsoon
cp "$library/examples/groundnut.json" "$library/examples/readings.csv" src/

cat > src/main.stet <<'END'
import json
import insurer/monsoon { Report, Statement, describe, is_provisional, parse_policy, parse_readings, settle }

const policy_json: Str = embed "groundnut.json"
const readings_csv: Str = embed "readings.csv"

fn main() {
  terms = parse_policy(policy_json)
  var readings = parse_readings(readings_csv)
  readings[terms.sowing.opens] = Report { main: 0, backup: 90 }  // This changes nothing.
  statement = json.decode<Statement>(json.encode(settle(terms, readings, 1.5)))
  if not is_provisional(statement) { panic("the example has a missing day") }
  Console.print(describe(statement).trim_end())
}
END

stet run > statement.txt
diff "$library/examples/statement.txt" statement.txt
