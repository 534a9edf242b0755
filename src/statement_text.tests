import ./gauge_csv { parse_readings }
import ./gauges { Readings, Report }
import ./helpers { june }
import ./policy { Policy, parse_policy }
import ./season { settle }

const groundnut: Str = embed "../examples/groundnut.json"
const readings_csv: Str = embed "../examples/readings.csv"
const expected: Str = embed "../examples/statement.txt"

test "the example's statement is as it was worked out by hand" {
  expect describe(settle(parse_policy(groundnut), parse_readings(readings_csv), 1.5)) == expected
}

test "a cap is shown where it cuts a payment" {
  drought = Map.of(june(1).through(june(120)), date => (date, Report { main: 0, backup: none }))
  terms = Policy { ..parse_policy(groundnut), season_cap_per_ha: 15_000 }
  text = describe(settle(terms, drought, 2)).words().list().join(" ")
  expect text.contains("Phase total 17,000.00 Capped at 12,000.00")
  expect text.ends_with("Season total 20,000.00 Capped at 15,000.00 Payout for 2 ha: Rs 30,000.00")
}

test "a sowing date that rests on missing readings says so" {
  lines = describe(settle(parse_policy(groundnut), Readings(), 1)).lines().map(line => Text(line))
  expect lines[3] == "No sowing rain was measured by 2026-06-30, so the phases start the next day"
  expect lines[4] == "  Sowing may have been earlier. No reading: 2026-06-10 to 2026-06-29"
}

test "a name can't add a line to the statement" {
  terms = Policy { ..parse_policy(groundnut), name: "A\nPayout" }
  expect describe(settle(terms, Readings(), 1)).count("\nPayout") == 1
}

test "dates in a row are listed as a range" {
  expect note("Days", [june(1), june(30), june(31), june(33)])
    == "  Days: 2026-06-01, 2026-06-30 to 2026-07-01, 2026-07-03\n"
}
