#!/bin/sh
# Adds the library to another project, and settles the README's example from there.
set -e
library=$(cd "$(dirname "$0")/.." && pwd)
work=$(mktemp -d)
trap 'rm -rf "$work"' EXIT

stet new "$work/caller" tool empty
cd "$work/caller"
stet add "$library" insurer/monsoon
cp "$library/examples/groundnut.json" "$library/examples/readings.csv" src/

cat > src/main.stet <<'END'
import insurer/monsoon { Report, describe, parse_policy, parse_readings, settle }

const policy_json: Str = embed "groundnut.json"
const readings_csv: Str = embed "readings.csv"

fn main() {
  terms = parse_policy(policy_json)
  var readings = parse_readings(readings_csv)
  readings[terms.sowing.opens] = Report { main: 0, backup: 90 }  // This changes nothing.
  Console.print(describe(settle(terms, readings, 1.5)).trim_end())
}
END

stet run > statement.txt
diff "$library/examples/statement.txt" statement.txt
