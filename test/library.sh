#!/bin/sh
# Adds the library to another project, and settles the README's example and a roll from there.
set -e
library=$(cd "$(dirname "$0")/.." && pwd)
work=$(mktemp -d)
trap 'rm -rf "$work"' EXIT

stet new "$work/caller" tool empty
cd "$work/caller"
stet add "$library" insurer/monsoon
cp "$library/examples/groundnut.json" "$library/examples/readings.csv" src/

cat > src/main.stet <<'END'
import json
import insurer/monsoon { Report, Statement, describe, is_provisional, parse_policy, parse_readings, settle }

const policy_json: Str = embed "groundnut.json"
const readings_csv: Str = embed "readings.csv"

fn main() {
  terms = parse_policy(policy_json)
  var readings = parse_readings(readings_csv)
  readings[terms.sowing.opens] = Report { main: 0, backup: 90 }  // This changes nothing.
  statement = json.decode<Statement>(json.encode(settle(terms, readings, 1.5)))
  if not is_provisional(statement) { panic("the example has a missing day") }
  Console.print(describe(statement).trim_end())

  // Kadiri's readings are built in code, and Gooty's are read from a file with a mistake.
  var stations = monsoon.parse_stations("station,date,main_mm,backup_mm\nGooty,2026-06-10,1O,")
  stations[monsoon.name_key("Kadiri")] = :readable(readings)
  farms = monsoon.parse_roll("farm,station,area_ha,paid\nF1,kadiri,1.5,")
    + [monsoon.Farm { name: "F2", station: "Gooty", area_ha: 1 }]
  if monsoon.farm_statement(terms, stations, farms, "f1") != statement { panic("F1 is the example") }
  settled = monsoon.settle_roll(terms, stations, farms)
  if settled.farms[0].pay_now != monsoon.assured(statement) { panic("F1 was unpaid") }
  if not monsoon.register_json(settled).ends_with(":6281.25}") { panic("F1's is the total") }
  Console.print(monsoon.register_csv(settled) + monsoon.describe_total(settled))
  for hold in settled.held { Console.print("{hold}") }

  with_minimum = monsoon.Policy { ..terms, minimum_payout: 1000 }
  small = settle(with_minimum, readings, 0.05)
  Console.print("{small.payout} includes {small.top_up}")
  saved = json.decode<Statement>(json.encode(settle(with_minimum, readings, 0.2)))
  Console.print("{monsoon.assured(saved)} of {saved.payout} is assured")
}
END

cat "$library/examples/statement.txt" - > expected.txt <<'END'
farm,station,area_ha,status,payout,assured,paid_before,pay_now,paid,overpaid
F1,kadiri,1.5,provisional,24281.25,6281.25,0.00,6281.25,6281.25,0.00
F2,Gooty,1,held,,0.00,0.00,0.00,0.00,0.00
2 farms, Rs 6,281.25 to pay now
station Gooty is held: readings: line 2: main_mm must be a number with at most two decimal places, or NA
1000.00 includes 190.62
1000.00 of 3237.50 is assured
END

stet run > printed.txt
diff expected.txt printed.txt
