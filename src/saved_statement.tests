// Statements that were saved as JSON, by this version or an older one, and are read back.
import json
import ./examples { example_policy, example_readings }
import ./gauge_csv { parse_readings }
import ./policy { Policy, parse_policy }
import ./season { settle }
import ./statement_text { describe }

test "a saved statement keeps its topped-up assured amount" {
  terms = Policy { ..parse_policy(example_policy), minimum_payout: 1000 }
  saved = json.encode(settle(terms, parse_readings(example_readings), 0.2))
  statement = json.decode_strict<Statement>(saved)
  expect statement.payout == 3237.50 and statement.top_up == 0 and statement.assured() == 1000
}

fn saved_example() -> Text {
  json.encode(settle(parse_policy(example_policy), parse_readings(example_readings), 1.5))
}

test "a saved statement whose sowing rain cites no days is refused" {
  (before, rest) = saved_example().cut('[')
  saved = "{before}[]{(rest else "").cut(']').1 else ""}"
  outcome = describe(json.decode<Statement>(saved)) catch e { "{e}" }
  expect outcome == `"sowing.rain": must list 1 to 1000 days`
}

// The command wrote this before statements had `provisional`.
const before_provisional: Str = `{"policy":"Old","area_ha":1.0000,"sum_insured":100.00,"sowing":{"date":"2026-06-11","rain":[{"date":"2026-06-11","rain":{"main":50.00}}],"missing":[]},"phases":[{"name":"Growth","days":[{"date":"2026-06-12","rain":{"backup":3.00}}],"dry_spells":[],"downpours":[],"due_per_ha":0.00,"paid_per_ha":0.00}],"due_per_ha":0.00,"paid_per_ha":0.00,"payout":0.00}`

test "a saved statement is judged by its days, with or without `provisional`" {
  ending = each("}", `,"provisional":false}`, `,"provisional":true}`)
  saved = before_provisional.trim_suffix("}") + ending
  expect not json.decode_strict<Statement>(saved).is_provisional()

  with_gap = each(
    saved.replace(`"missing":[]`, `"missing":["2026-06-10"]`),
    saved.replace(`{"backup":3.00}`, `"missing"`),
  )
  statement = json.decode_strict<Statement>(with_gap)
  expect statement.is_provisional()
  expect json.encode(statement).ends_with(`"provisional":true}`)
}

// The command wrote this for 0.2 ha of the example, before policies had a minimum.
const before_minimum: Str = embed "../test/data/statement_before_minimum.json"

test "a statement that was saved before there were minimums keeps its amounts" {
  statement = json.decode_strict<Statement>(before_minimum)
  expect statement.payout == 3237.50 and statement.top_up == 0 and statement.assured() == 837.50
}

// The command wrote these before a sowing had `backup`. The backup gauge supplied 11, 12 and 15
// June, but only the last is among the days of the sowing rain.
const before_backup_json: Str = embed "../test/data/statement_before_backup.json"
const before_backup_text: Str = embed "../test/data/statement_before_backup.txt"

test "a statement that was saved without `backup` prints as it did, even if it's saved again" {
  statement = json.decode_strict<Statement>(before_backup_json)
  expect describe(statement) == before_backup_text
  expect json.encode(statement) == before_backup_json.trim()
}
