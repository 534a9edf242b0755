# Monsoon rainfall insurance payout

A Stet library that turns daily rain gauge readings into a crop insurance payout, with a small
command that drives it. It starts the crop's phases when sowing rain arrives, prices each phase's
shortfall, dry spells and downpours, applies the caps, and cites the days behind each payment.

    stet build
    tmp/main examples/groundnut.json examples/readings.csv --area 1.5

That prints [this statement](examples/statement.txt) for 1.5 hectares. Add `--json` to get it as
data, with every day's reading. The exit code is 1 for an invalid policy or readings, 2 for a bad
option or an unreadable file, and 3 if the statement couldn't be written.

## The library

From a module in src/:

```stet
import ./gauge_csv { parse_readings }
import ./policy { parse_policy }
import ./season { settle }
import ./statement_text { describe }

fn statement_for(policy_json: Str, readings_csv: Str) -> Text {
  statement = settle(parse_policy(policy_json), parse_readings(readings_csv), 1.5)
  describe(statement)  // Or read statement.payout, statement.phases and the rest.
}
```

`settle` does no input or output, and you can build its `Policy` and `Readings` in code.

## Readings

A CSV file with the columns `date` (YYYY-MM-DD), `main_mm` and `backup_mm`.

- A reading is valid from 0 to the policy's `max_daily_mm`. `NIL`, `T`, `TR` and `trace` are 0 mm.
- A blank, any other word in ASCII such as `NA`, or a number such as `-999` is no valid reading.
- A day is missing if neither gauge has a valid reading, or the file has no row for it. It ends a
  dry spell, and is credited with rain in a shortfall. It adds nothing toward sowing rain or a
  downpour, which have to be measured. [NOTES.md](NOTES.md) has the reasons.

## Policies

A JSON file such as [examples/groundnut.json](examples/groundnut.json), whose figures are made up.
Money is in rupees for each hectare. Money and rain have up to two decimal places, and the area four.

| Field | Meaning |
|-|-|
| `sum_insured_per_ha`, `season_cap_per_ha` | The season pays at most the smaller. The cap is optional. |
| `dry_below_mm` | A day with less rain is dry. |
| `max_daily_mm` | A higher reading is a fault in the gauge. |
| `sowing` | The phases start the day after `rain_mm` has fallen within `within_days` days, between `opens` and `closes`. Failing that, they start the day after `closes`. |
| `phases` | They follow one another. Each has a `name`, a length in `days`, a `cap_per_ha`, and any of the three covers below. |
| `shortfall` | Its `scale` is read at the millimetres by which the phase's rain fell short of `need_mm`. |
| `dry_spell` | Its `scale` is read at the length of a run of dry days. |
| `downpour` | Its `scale` is read at the rain of `over_days` days in a row. |
| `pays` | Whether `each` dry spell or downpour in the phase is paid, or only the `worst`. |
| `scale` | The last row whose `from_mm` or `from_days` is reached gives its `pay`, plus any `per_mm` for each millimetre beyond `from_mm`. |

## What's proved

For every statement that `settle` returns:

- No dry spell includes a missing day, and a shortfall credits each missing day with more rain than
  a dry day has.
- A phase's day uses the backup gauge exactly when only the backup has a valid reading.
- No date is in two phases.
- The payout never exceeds the sum insured. A phase pays the total of its cited payments up to its
  cap, and the season pays the total of its phases up to its own, times the area.
- Each dry spell and downpour cites days of its own phase, and no two on one scale share a day.

It's also proved that a scale pays by the last row reached, and never less for a larger measurement.

## What's only tested

- That the phases start on the right day, that no dry spell or downpour is overlooked, and that
  downpours are chosen and priced rightly. Generated seasons are compared with a separate model.
- Reading CSV and JSON, writing the statement, and the command.
- That `settle` doesn't stop on an overflow. Ranges are checked as input is read, arithmetic is
  checked at run time, and a script settles a season with every number at its limit.
