import ./examples { example_policy }

fn refusal(from: Str, to: Str, text: Str = example_policy) -> Text {
  _ = parse_policy(text.replace(from, to)) catch e { return "{e}" }
  "accepted"
}

test "the example policy is read" {
  terms = parse_policy(example_policy)
  expect terms.limit_per_ha() == 25_000
  expect terms.phases.map(phase => phase.days) == [20, 30, 15]
  expect terms.phases[2].downpour?.pays == :worst
}

test "a misspelled cover is refused" {
  expect refusal("dry_spell", "dryspell").contains("dryspell isn't allowed here")
}

test "a field that is given twice is refused" {
  expect refusal(`"days": 20`, `"days": 20, "days": 2`) == `"phases[0].days": appears twice`
}

test "a number that is out of range or too fine is refused" {
  expect refusal("30000", "-1") == `"sum_insured_per_ha": must be 0 to 100000000`
  expect refusal(`"days": 20`, `"days": 0`) == `"phases[0].days": must be 1 to 1000`
  expect refusal("2.5", "2.555") == `"dry_below_mm": must have at most 2 digits after the point`
  expect refusal("2.5", each("0", "601"))
    == "must have dry_below_mm above 0 and at most max_daily_mm"
  expect refusal(`"rain_mm": 40`, `"rain_mm": 0`) == `"sowing": must have rain_mm above 0`
}

test "a minimum payout is optional, and has the limits of the other amounts" {
  expect parse_policy(example_policy).minimum_payout == 0

  (minimum, outcome) = each(
    ("0", "accepted"),
    ("100000000", "accepted"),
    ("-1", `"minimum_payout": must be 0 to 100000000`),
    ("100000000.01", `"minimum_payout": must be 0 to 100000000`),
    ("1000.005", `"minimum_payout": must have at most 2 digits after the point`),
  )
  expect refusal(`"sowing"`, "\"minimum_payout\": {minimum}, \"sowing\"") == outcome
}

test "a scale that doesn't rise is refused" {
  expect refusal(`"pay": 3000`, `"pay": 30`).starts_with(`"phases[1].shortfall.scale": must`)
  expect refusal(`"from_days": 12`, `"from_days": 7`)
    .starts_with(`"phases[1].dry_spell.scale": must`)
}

test "days that don't fit together are refused" {
  expect refusal(`"days": 15`, `"days": 1`)
    == `"phases[2]": must last at least its downpour's over_days`
  expect refusal("06-30", "06-09") == `"sowing": must be open for 1 to 1000 days`
  expect refusal("2026-06", "9999-11") == "must end by the year 9999"
}

test "a scale with no rows is refused" {
  (path, rows) = each(
    ("phases[0].shortfall", `{ "from_mm": 0, "per_mm": 80 }, { "from_mm": 60, "pay": 8000 }`),
    ("phases[1].dry_spell", `{ "from_days": 7, "pay": 2000 }, { "from_days": 12, "pay": 5000 }`),
    (
      "phases[2].downpour",
      `{ "from_mm": 80, "pay": 1000, "per_mm": 75 }, { "from_mm": 200, "pay": 10000 }`,
    ),
  )
  expect refusal(rows, "") == "\"{path}.scale\": must have at least one row"
}

test "a dry spell may be as long as its phase, and no longer" {
  expect refusal(`"from_days": 12`, `"from_days": 30`) == "accepted"
  expect refusal(`"from_days": 12`, each(`"from_days": 31`, `"from_days": 120`))
    == `"phases[1]": must have no dry_spell from_days above its days`
}

test "a shortfall may be all of the need, and no more" {
  expect refusal(`"from_mm": 60`, `"from_mm": 70`) == "accepted"
  expect refusal(`"from_mm": 60`, `"from_mm": 70.01`)
    == `"phases[0].shortfall": must have no from_mm above need_mm`
}

test "a downpour may be all that the gauges can report, and no more" {
  row = `"from_mm": 200, "pay": 10000`
  expect refusal(row, `"from_mm": 1200, "pay": 90000`) == "accepted"
  expect refusal(row, `"from_mm": 1200.01, "pay": 90000`)
    == `"phases[2].downpour": must have no from_mm above over_days times max_daily_mm`
  expect parse_policy(
    example_policy.replace(`"max_daily_mm": 600`, `"max_daily_mm": 99`)
  ) fails json.Error { path: "phases[2].downpour", .. }
}

test "a downpour's phase isn't named in the message for another fault" {
  (from, to, message): (Str, Str, Str) = each(
    ("2.5", "0", "must have dry_below_mm"),
    ("2026-06", "9999-11", "must end by"),
    (`"rain_mm": 40`, `"rain_mm": 298`, "must have sowing rain_mm"),
    ("30000", "-1", `"sum_insured_per_ha": must`),
  )
  unreachable = example_policy.replace(`"max_daily_mm": 600`, `"max_daily_mm": 99`)
  expect refusal(from, to, unreachable).starts_with(message)
}

test "sowing rain may be all that the gauges can report, and no more" {
  (closes, most) = each(("06-30", "1800"), ("06-11", "1200"))
  rule = `06-30", "rain_mm": 40`
  expect refusal(rule, "{closes}\", \"rain_mm\": {most}") == "accepted"
  expect refusal(rule, "{closes}\", \"rain_mm\": {most}.01")
    == "must have sowing rain_mm at most max_daily_mm times the smaller of within_days and the window's days"
}
