#!/bin/sh
# From another project, does all that a caller can with a state's roll, in under 10 seconds.
set -e
library=$(cd "$(dirname "$0")/.." && pwd)
work=$(mktemp -d)
trap 'rm -rf "$work"' EXIT

stet new "$work/caller" tool empty
cd "$work/caller"
stet add "$library" insurer/monsoon
cp "$library/examples/groundnut.json" "$library/examples/readings.csv" src/

cat > src/main.stet <<'END'
import insurer/monsoon { Roll, Rupees, Stations }

const policy_json: Str = embed "groundnut.json"
const readings_csv: Str = embed "readings.csv"

fn stations_with_rows(count: Int) -> Stations {
  var text = "station,date,main_mm,backup_mm\n"
  for row in readings_csv.lines()[1..] {
    for station in 0..count { text += "S{station},{row}\n" }
  }

  monsoon.parse_stations(text)
}

fn farms_around(station_count: Int) -> Roll {
  var text = "farm,station,area_ha,paid\n"
  for farm in 0..200_000 { text += "F{farm},S{farm % station_count},1.5,\n" }
  monsoon.parse_roll(text)
}

fn print_totals(stations: Stations, farms: Roll) {
  terms = monsoon.parse_policy(policy_json)
  example = monsoon.settle(terms, monsoon.parse_readings(readings_csv), 1.5)
  var total: Rupees = 0, held = 0
  for farm in farms {
    statement = monsoon.settle_farm(terms, stations, farm) catch hold {
      why = "station {farm.station} is held: readings: there are no rows for it"
      if "{hold}" != why { panic("a farm is held for its own station") }
      held += 1
      continue
    }

    if statement != example { panic("every farm is like the example's") }
    total += statement.payout
  }

  Console.print("Rs {total.text().with_commas()} in statements, and {held} farms held")

  settled = monsoon.settle_roll(terms, stations, farms)
  if monsoon.parse_roll(monsoon.register_csv(settled)).size != farms.size { panic("a row is lost") }
  if monsoon.register_json(settled).count(`"held"`) != held { panic("the same farms are held") }
  Console.print(monsoon.describe_total(settled))
}

fn main() {
  print_totals(stations_with_rows(1000), farms_around(1000))
  print_totals(stations_with_rows(999), farms_around(1000))
  print_totals(stations_with_rows(1000), farms_around(200_000))
}
END

cat > expected.txt <<'END'
Rs 4,856,250,000.00 in statements, and 0 farms held
200,000 farms, Rs 1,256,250,000.00 to pay now
Rs 4,851,393,750.00 in statements, and 200 farms held
200,000 farms, Rs 1,254,993,750.00 to pay now
Rs 24,281,250.00 in statements, and 199000 farms held
200,000 farms, Rs 6,281,250.00 to pay now
END

stet build
timeout 10 tmp/main > printed.txt
diff expected.txt printed.txt
