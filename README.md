# Monsoon rainfall insurance payout

A Stet library that turns daily rain gauge readings into a crop insurance payout, with a small
command that drives it. It starts the crop's phases when sowing rain arrives, prices each phase's
shortfall, dry spells and downpours, applies the caps, and cites the days behind each payment.

    stet build
    tmp/main examples/groundnut.json examples/readings.csv --area 1.5

That prints [this statement](examples/statement.txt) for 1.5 hectares. Add `--json` to get it as
data, with the reading for each day of the sowing rain and the phases. The exit code is 1 for an
invalid policy or readings, 2 for a bad option or an unreadable file, and 3 if the statement couldn't
be written. To settle many farms at once, give [a roll](#a-roll-of-farms) in place of the area.

## Provisional and final payouts

A statement is **provisional** if any day is missing in the sowing window, up to and including the
sowing date, or in any phase. Otherwise it's **final**. A day that the backup gauge supplies isn't
missing. A provisional statement's last line counts the missing days:

    Provisional payout for 1.5 ha: Rs 24,281.25 (1 day has no reading)

That payout may go up or down once the readings are supplied. Until then, a missing day adds no rain
toward sowing or a downpour. The exit code is 0 either way, so a program should read `provisional`
in the JSON, or call `is_provisional(statement)`. A statement that's read back from JSON is judged
by its days, so that also works for one that was saved without `provisional`.

A late main reading for a day that the backup supplied can change even a final payout, so a statement
names those days on its "Backup gauge" lines. The one under sowing covers the window up to and
including the sowing date, and the JSON has those dates as `sowing.backup`. A statement that was saved
without that list reads back with none, and its line covers only the days of its sowing rain.

## A minimum payout

If the policy has a `minimum_payout`, a payout that's above 0.00 but under it, once the area is applied
and it's rounded, is topped up:

    Small payout of Rs 809.38, topped up by Rs 190.62
    Provisional payout for 0.05 ha: Rs 1,000.00 (1 day has no reading)

**A top-up stops at the farm's sum insured, or at the season's cap times its area,** so a tiny plot may
get less than the minimum. With the example's cap of Rs 25,000 a hectare, 0.02 ha gets at most Rs 500.

In a statement and its JSON, `top_up` is the sum that was added, or 0, and `payout` includes it.
`farm_minimum` is the minimum after those limits. Both are 0 in a statement that was saved without them.

## A roll of farms

    tmp/main POLICY READINGS --roll ROLL > register.csv

The roll is CSV with the columns `farm`, `station`, `area_ha` and `paid`, which is the rupees already
paid this season, or blank for 0. The readings then need a `station` column, and each station is
settled from its own rows.

When names of farms or stations are matched, U+200B, U+2060 and U+FEFF are ignored, and then any run of
white space counts as one space. Surrounding spaces and the capitals A to Z don't matter, and a name
with nothing left is blank. **Other look-alikes are different names,** such as a Latin and a Cyrillic
`a`, or `é` as one character and as two. A farm that's listed both ways is paid twice.

Stations' files may be joined end to end. A later row is a header if any cell reads `main_mm`, or its
date reads `date`. It's skipped if it has `station`, `date`, `main_mm` and `backup_mm` just where the
first header does, and otherwise it refuses the run. Capitals, surrounding spaces and a byte-order
mark don't matter. `--area` refuses any second header.

The output is a register, with a row for each farm in the roll's order:

    farm,station,area_ha,status,payout,assured,paid_before,pay_now,paid,overpaid
    F1,Kadiri,1.5,provisional,24281.25,6281.25,0.00,6281.25,6281.25,0.00

| Column | Meaning |
|-|-|
| `status` | `final`, `provisional` or `held`. |
| `payout` | What `--area` gives on the station's readings. It's blank for a held farm. |
| `assured` | The same, counting only the phases with no missing day, and topped up in the same way. It's 0 if a day is missing up to and including the sowing date, or the farm is held. |
| `pay_now` | `assured` less `paid_before`, and never below 0. |
| `paid` | `paid_before` plus `pay_now`. So once the payments are made, the register is the next roll. |
| `overpaid` | On a final statement, what was paid beyond the payout. It's never set against another farm. |

Standard error ends with a total, such as "3 farms, Rs 24,281.25 to pay now". `--json` gives the rows
under `farms` and the total under `pay_now`. `--farm NAME` prints one farm's statement instead, or
exits with 1 if that farm is unknown or held.

A station is **held** if it has no rows, an unreadable date or reading, or two differing rows for one
date. If a farm uses it, standard error says why and the exit code is 4, but the register is complete
and the other farms can be paid. Any other fault in the readings, or any in the roll, gives exit code
1 and no register.

- A corrected reading, or a late main one for a day that the backup supplied, can lower an amount
  that was assured and paid. The excess shows as `overpaid` once the statement is final.
- Write each register to a new file, since `>` would empty the roll before it's read.
- Names are written as they are, so a spreadsheet may run one that starts with `=`, or turn `007`
  into 7.

## The library

In your own project, run `stet add DIR insurer/monsoon`, where DIR is this folder and `insurer` is any
scope that you like. [monsoon.stet](monsoon.stet) lists all that you can then use.

```stet
import insurer/monsoon { describe, parse_policy, parse_readings, settle }

fn statement_for(policy_json: Str, readings_csv: Str) -> Text {
  statement = settle(parse_policy(policy_json), parse_readings(readings_csv), 1.5)
  describe(statement)  // Or read statement.payout, statement.phases and the rest.
}
```

`settle` does no input or output, and you can build its `Policy` and `Readings` in code.
`assured(statement)` is the part of its payout that's already certain.

```stet
import insurer/monsoon { Policy, parse_roll, parse_stations, register_csv, settle_roll }

fn register_for(terms: Policy, readings_csv: Str, roll_csv: Str) -> Text {
  settled = settle_roll(terms, parse_stations(readings_csv), parse_roll(roll_csv))
  register_csv(settled)  // Or read settled.farms. Any held stations are in settled.held.
}
```

To get every farm's statement, or why it's held, call `settle_farm` on each farm of the roll. That takes
about a second for 200,000 farms.

```stet
import insurer/monsoon { Policy, Roll, Stations, describe, settle_farm }

fn print_statements(terms: Policy, stations: Stations, farms: Roll) {
  for farm in farms {
    statement = settle_farm(terms, stations, farm) catch hold {
      Console.print("{farm.name}: {hold}")
      continue
    }

    Console.print("{farm.name}: {describe(statement)}")
  }
}
```

`farm_statement` gives the same for a farm's name, as `--farm` does. It searches the roll each time, so
it's far too slow for all of a large one.

There are also `register_json` and `describe_total`. In code, a `Roll` is a list of `Farm`s, and a
station is added by `stations[name_key("Kadiri")] = :readable(readings)`. A farm's name and station
can't have a line break.

## Readings

A CSV file with the columns `date` (YYYY-MM-DD), `main_mm` and `backup_mm`. Here and in a roll, a row
whose cells are all blank is skipped.

**A row is one line.** A line break in any cell refuses a roll or readings, even in a header, an
ignored column, an unused station's row or an earlier register. That's because ditto marks (`"`) on
two rows can't be told from a quoted address on two lines. The message gives the row's first line.

- A reading is valid from 0 to the policy's `max_daily_mm`. `NIL`, `T`, `TR` and `trace` are 0 mm.
- A lost reading is a blank, a number out of range such as `-999`, a run of `-`, `*` or `?`, or one
  of `NA`, `N/A`, `#N/A`, `NaN`, `null`, `ND`, `NR`, `M`, `missing`, `no data`, `ERR` and `error`.
- Capitals and full stops in those words don't matter. A file with any other word for a reading is
  refused, since it may be a measurement, such as `zero` or the letter `O`.
- A day is missing if neither gauge has a valid reading, or the file has no row for it. It ends a
  dry spell, and is credited with rain in a shortfall. It adds nothing toward sowing rain or a
  downpour, which have to be measured. [NOTES.md](NOTES.md) has the rules.

## Policies

A JSON file such as [examples/groundnut.json](examples/groundnut.json), whose figures are made up.
Money is in rupees for each hectare, apart from the minimum. Money and rain have up to two decimal
places, and the area four.

| Field | Meaning |
|-|-|
| `sum_insured_per_ha`, `season_cap_per_ha` | The season pays at most the smaller. The cap is optional. |
| `minimum_payout` | An optional [minimum](#a-minimum-payout), in rupees for a farm's whole season. 0 is the same as none. |
| `dry_below_mm` | A day with less rain is dry. |
| `max_daily_mm` | A higher reading is a fault in the gauge. |
| `sowing` | The phases start the day after `rain_mm` has fallen within `within_days` days, between `opens` and `closes`. Failing that, they start the day after `closes`. |
| `phases` | They follow one another. Each has a `name`, a length in `days`, a `cap_per_ha`, and any of the three covers below. |
| `shortfall` | Its `scale` is read at the millimetres by which the phase's rain fell short of `need_mm`. |
| `dry_spell` | Its `scale` is read at the length of a run of dry days. |
| `downpour` | Its `scale` is read at the rain of `over_days` days in a row. |
| `pays` | Whether `each` dry spell or downpour in the phase is paid, or only the `worst`. |
| `scale` | The last row whose `from_mm` or `from_days` is reached gives its `pay`, plus any `per_mm` for each millimetre beyond `from_mm`. |

A term that can never be met is probably a typing error, so a policy is refused if it has:

- a scale with no rows;
- a dry spell row whose `from_days` is more than its phase's `days`;
- a shortfall row whose `from_mm` is more than `need_mm`;
- a downpour row whose `from_mm` is more than `over_days` times `max_daily_mm`;
- a sowing `rain_mm` that's more than `max_daily_mm` times the smaller of `within_days` and the
  window's days.

Exactly reaching a limit is allowed. The message names the term, and its phase by position, where
`phases[0]` is the first.

## What's proved

For any valid policy, readings and area, `settle` ends without a panic or an overflow, and all of
this is true of its statement:

- **Gauges.** In the sowing window and in every phase, a day uses the backup gauge exactly when only
  the backup has a valid reading, and is missing exactly when neither has.
- **Sowing.** It's on the first day of the window that the measured rain was enough, and cites that
  rain. Failing that, it's on the day the window closes. It names the window's missing days up to
  and including that date, and no others. The same goes for the days that the backup supplied.
- **Phases.** Each has the policy's length. They follow one another from the day after sowing, and
  no date is in two of them.
- **Shortfalls.** Each pays what its table gives for the need, less the measured rain and the credit
  for missing days. A missing day is credited with its share of the need, and with at least
  `dry_below_mm`. A phase with no readings has no shortfall payment.
- **Dry spells.** Each is a whole run of its phase's days that were all measured below
  `dry_below_mm`, so none was missing, and pays what its table gives. Under `each`, every run that
  earns something is listed. Under `worst`, it's the longest of those, and the earliest of equals.
- **Downpours.** Each is `over_days` of its phase's days in a row, and pays what its table gives for
  their measured rain. No other choice of downpours that the cover allows would pay more.
- **No double payment.** No two events on one scale share a day, a `worst` cover pays for at most
  one, and a cover that the phase lacks pays nothing.
- **Totals.** A phase pays the total of its cited payments up to its cap. The payout is the total of
  the phases times the area, plus any top-up. It stops at two limits: the sum insured, and the
  season's cap times the area.
- **Top-ups.** A payout that's above 0 but under `minimum_payout` is raised to it, as far as those two
  limits allow. No other payout has a top-up. The phases' caps don't limit a top-up.

These are proved too:

- `is_provisional` is true exactly when a statement names a missing day, up to the sowing date or
  in a phase.
- A final statement stays just as it is, whatever readings are supplied for missing days. A corrected
  reading, or a late main one for a day that the backup supplied, can still change it.
- Compared with the same policy without it, a minimum never lowers a payout or an assured amount,
  never raises one from 0, and changes no figure for each hectare.
- A scale pays by the last row reached, and never less for a larger measurement. A shortfall or a
  downpour of 0 mm pays nothing, even on a scale that starts at 0.
- If a dry day's readings are lost from both gauges, its phase's shortfall shrinks, if it had one, and
  pays no more. If only the main one is lost, the backup's counts, and the shortfall may grow.
- More measured rain on a phase's days never earns less for its downpours.
- `settle_farm` fails exactly when the farm's station is faulty or has no rows. Otherwise it gives
  what `settle` does for that station's readings and the farm's area.
- `describe` never panics, even on a statement that was read back from JSON.

And so are these, of a register that `settle_roll` returns:

- **Every farm once.** It has one row for each farm, in the roll's order, and that row depends only
  on the policy, that farm and its own station.
- **Payouts.** A farm is held exactly when its station is faulty or has no rows, and then gets
  nothing. Otherwise its payout, assured amount and status are those of `settle` for its own area.
- **Assured amounts.** Each is what the phases with no missing day pay, up to the caps and times the
  area, topped up as a payout is, or 0 if a day is missing up to the sowing date. It's at most the
  payout, equals it on a final statement, and never falls when readings are supplied for days that
  had none.
- **Payments.** `pay_now`, `paid` and `overpaid` are as in the table above.
- **No overpayment.** A farm that starts unpaid, and is paid from each register in turn, never gets
  more than its final payout, and has had exactly that once its row is final. This holds as long as
  new readings only fill missing days, and the policy and the farm's area and station stay the same.

## Where the proofs stop

- They start from a `Policy` and `Readings`, and end at the `Statement`. Files and the text's wording
  are outside them, and so is running out of memory.
- Those about a roll start from a `Roll` and `Stations`, and end at the `Register`'s rows. That
  every farm in the file reaches the `Roll`, and that its station's name finds the right readings, is
  only tested. Nor do the proofs rule out a panic in `settle_roll` or `settle_farm`.
- They show that the rules above are followed. Where the spec is silent, those rules are the choices
  in NOTES.md. For one, a missing day adds no rain toward sowing or a downpour, so there it pays
  just as a day of 0 mm would, though the statement names it.
- The proofs about lost readings and about more rain compare one cover on one phase, and not whole
  seasons. Rain in the sowing window can move the sowing date, and with it every phase. A lost
  reading can also split a dry spell into two that pay more.

## What's checked at run time

A policy's and an area's limits, such as that a scale rises, that its rows can be reached and that
the season ends by the year 9999, are checked as each value is read or built. So is that a
statement's phases, events and sowing rain each cite 1 to 1,000 days, and that a roll has no blank
name, line break or repeated farm. Bad input is refused, and a bad value that's built in code panics.
The proofs rely on those checks.

## What's only tested

- Which downpours are cited when several choices pay the same, and that missing and backup dates are
  listed once each, in order. Whole statements are compared with a separate slow model, on generated
  policies, scales, readings and areas. Their phases last up to 10 days.
- Reading CSV and JSON, and which inputs are accepted or refused. On generated policies, each term
  is tried at, and just beyond, the most that the driest or wettest season reaches. In generated rolls
  and readings, each line must be read as it would be alone.
- Writing the statement, with its top-up line, its last line, its count of missing days and the
  JSON's `provisional`. On generated seasons, the text is read back for each payment and its days, and
  the command's text and JSON are compared with the library's statement. The days on its "Backup
  gauge" lines are compared with the readings.
- Reading back a saved statement, with or without `provisional`, `top_up`, `farm_minimum` and
  `sowing.backup`, and that it keeps its assured amount.
- Reading a roll, matching names, and sorting rows into stations, with their faults. On generated
  files, each station is compared with a file of its own rows. Spellings of names, and the headers of
  joined files, are generated too.
- Which held stations are reported and why, the total, `--farm`, and writing the register so that it
  reads back as the next roll.
- That another project can add the library and call it, and gets 200,000 farms' statements within
  10 seconds.
- The command's exit codes, and that the built program settles a season with every number at its
  limit, and a roll of 200,000 farms around 1,000 stations.
