# Monsoon rainfall insurance payout

This program works out what rainfall insurance owes a farmer. It's a Stet library, with a small command
that drives it.

You give it a **policy**, which has the insurance's terms and tables, and **readings**, which are each
day's rain at a main gauge and a backup gauge. It starts the crop's growth phases when sowing rain
arrives. In each phase, it prices the shortfall of rain, the dry spells and the downpours. Then it
applies the caps, and cites the days behind each payment. A missing reading is never taken for a dry
day, and the backup gauge counts only when the main one has no valid reading.

The command has two jobs: it settles one farm, or a whole roll of farms. To try them, first build it
from this folder:

    stet build

## Settling one farm

Give the command a policy, the readings and the farm's area in hectares:

    tmp/main examples/groundnut.json examples/readings.csv --area 1.5

It prints a **statement**, which lists every payment with its days. [This one](examples/statement.txt)
ends:

    Harvest, 2026-08-05 to 2026-08-19                              Rs per ha
      Backup gauge: 2026-08-09
      Downpour of 122.5 mm, 2026-08-09 to 2026-08-10                4,187.50
      Phase total                                                   4,187.50

    Season total                                                   16,187.50

    Provisional payout for 1.5 ha: Rs 24,281.25 (1 day has no reading)

A statement is **provisional** if a day has no reading, either in a phase or in the sowing window up to
and including the sowing date. Its payout may go up or down once that reading is supplied. Otherwise
the statement is **final**. A day that the backup gauge supplies isn't missing.

Add `--json` to get the statement as data, with the reading for each day of the sowing rain and the
phases. The exit code is 0 even for a provisional statement, so a program should read `provisional`
there.

## Settling a roll of farms

A **roll** lists the insured farms. It gives each one's rain gauge station, its area, and the rupees
that it has already been paid this season, where a blank means 0. This is
[examples/roll.csv](examples/roll.csv):

    farm,station,area_ha,paid
    F1,Kadiri,1.5,
    F2,Gooty,1.5,6281.25
    F3,Gooty,0.4,

The readings now need a `station` column, since each farm is settled from its own station's rows:

    tmp/main examples/groundnut.json examples/stations.csv --roll examples/roll.csv > tmp/register.csv

That writes a **register**, with a row for each farm in the roll's order. Its total, "3 farms,
Rs 30,756.25 to pay now", goes to standard error.

    farm,station,area_ha,status,payout,assured,paid_before,pay_now,paid,overpaid
    F1,Kadiri,1.5,provisional,24281.25,6281.25,0.00,6281.25,6281.25,0.00
    F2,Gooty,1.5,final,24281.25,24281.25,6281.25,18000.00,24281.25,0.00
    F3,Gooty,0.4,final,6475.00,6475.00,0.00,6475.00,6475.00,0.00

Kadiri has no reading for one day, so for now F1 gets only its **assured** amount, which is the part of
its payout that the missing reading can't take away.

| Column | Meaning |
|-|-|
| `status` | It's `final` or `provisional`, as the farm's statement is, or `held`. |
| `payout` | This is what `--area` gives on the station's readings. It's blank for a held farm. |
| `assured` | This is the same, counting only the phases with no missing day. It's 0 if a day is missing up to and including the sowing date, or the farm is held. |
| `paid_before` | This is the roll's `paid`. |
| `pay_now` | This is `assured` less `paid_before`, and is never below 0. |
| `paid` | This is `paid_before` plus `pay_now`. |
| `overpaid` | On a final row, this is what was paid beyond the payout. It's never set against another farm. |

Once the payments are made, the register is the next roll, and the next run pays only what new readings
add. Here there are none, so the total is Rs 0.00:

    tmp/main examples/groundnut.json examples/stations.csv --roll tmp/register.csv > tmp/next.csv

Write each register to a new file, since `>` would empty the roll before it's read.

A station and its farms are **held** if it has no rows, an unreadable date or reading, or two differing
rows for one date. If a farm uses that station, standard error says why it's held. The register is still
complete, and the other farms can be paid. Any other fault in the readings, or any in the roll, refuses
the whole run.

With `--json`, the rows are under `farms` and the total is under `pay_now`. With `--farm NAME`, the
command prints that farm's statement in place of the register.

## Exit codes

| Code | Meaning |
|-|-|
| 0 | The statement or the register was written. |
| 1 | The policy, the roll or the readings were refused, or `--farm` named an unknown or held farm. They're checked in that order, and no statement or register is written. |
| 2 | An option was wrong, or a file couldn't be read. |
| 3 | The statement or the register couldn't be written in full. |
| 4 | The register was written, but some farms are held. |

## Limits to know before you pay

- **A file that's cut short can pass for whole,** if the cut is at a row's end or inside its last cell.
  A `paid` of `24281.25` that's cut to `24` gets the farm nearly all of its payout again.
- **`--area` ignores `station`.** It reads all the rows as one station's, even if they name several.
- **Rows under a misspelt station aren't reported.** They belong to a station that no farm uses, so
  those days are missing at the real one, whose farms may then be paid nothing for now.
- **A late reading must replace its day's row.** A second row that differs refuses the readings, or
  holds the station, even if the first one had no valid reading.
- **A final payout can still change,** if a reading is corrected, or a late main one arrives for a day
  that the backup supplied. So a statement names the backup's days on its "Backup gauge" lines. If the
  farm has had too much, the excess shows as `overpaid` once its row is final.
- **The last of a repeated option wins.** `--roll a.csv --roll b.csv` settles only `b.csv`, and gives no
  warning.
- **A register doesn't record its policy.** If the next run has another policy, the farms are settled
  under that one, which can leave them overpaid.
- **The [minimum](#a-minimum-payout) is for each row of the roll.** A holding that's listed as five small
  farms can get five minimums.
- **Names that only look alike are different names,** such as ones with a Latin and a Cyrillic `a`, or
  with `é` as one character and as two. A farm that's listed both ways is paid twice.
- **Names go into the register as they are,** so a spreadsheet may run one that starts with `=`, or turn
  `007` into 7.

The library has [two more](#limits-of-the-library).

## Policies

A policy is a JSON file such as [examples/groundnut.json](examples/groundnut.json), whose figures are
made up. Money is in rupees for each hectare, apart from the minimum. Money and rain have up to two
decimal places, and an area has up to four.

| Field | Meaning |
|-|-|
| `sum_insured_per_ha`, `season_cap_per_ha` | The season pays at most the smaller. The cap is optional. |
| `minimum_payout` | This optional [minimum](#a-minimum-payout) is in rupees for a farm's whole season. 0 is the same as none. |
| `dry_below_mm` | A day with less rain is dry. |
| `max_daily_mm` | A higher reading is a fault in the gauge. |
| `sowing` | The phases start the day after `rain_mm` has fallen within `within_days` days, between `opens` and `closes`. Failing that, they start the day after `closes`. |
| `phases` | They follow one another. Each has a `name`, a length in `days`, a `cap_per_ha`, and any of the three covers below. |
| `shortfall` | Its `scale` is read at the millimetres by which the phase's rain fell short of `need_mm`. |
| `dry_spell` | Its `scale` is read at the length of a run of dry days. |
| `downpour` | Its `scale` is read at the rain of `over_days` days in a row. |
| `pays` | This says whether `each` dry spell or downpour in the phase is paid, or only the `worst`. |
| `scale` | The last row whose `from_mm` or `from_days` is reached gives its `pay`, plus any `per_mm` for each millimetre beyond `from_mm`. |

A term that can never be met is probably a typing error, so a policy is refused if it has:

- a scale with no rows;
- a dry spell row whose `from_days` is more than its phase's `days`;
- a shortfall row whose `from_mm` is more than `need_mm`;
- a downpour row whose `from_mm` is more than `over_days` times `max_daily_mm`;
- a sowing `rain_mm` that's more than `max_daily_mm` times the smaller of `within_days` and the
  window's days.

Exactly reaching a limit is allowed. The message names the term, and its phase by position, where
`phases[0]` is the first.

### A minimum payout

If the policy has a `minimum_payout`, a payout that's above 0.00 but under it, once the area is applied
and it's rounded, is topped up. So is an assured amount. With a minimum of Rs 1,000, the example's
statement for 0.05 ha ends:

    Small payout of Rs 809.38, topped up by Rs 190.62
    Provisional payout for 0.05 ha: Rs 1,000.00 (1 day has no reading)

A top-up stops at the farm's sum insured, or at the season's cap times its area, so a tiny plot may get
less than the minimum. With the example's cap of Rs 25,000 a hectare, 0.02 ha gets at most Rs 500.

In a statement's JSON, `top_up` is the sum that was added, or 0, and `payout` includes it.
`farm_minimum` is the minimum after those limits.

## Readings

Readings are a CSV file such as [examples/readings.csv](examples/readings.csv), with the columns `date`
(YYYY-MM-DD), `main_mm` and `backup_mm`. A date may have a second row only if its readings are the same.

- A reading is valid from 0 to the policy's `max_daily_mm`. `NIL`, `T`, `TR` and `trace` are 0 mm.
- A lost reading is a blank, a number out of range such as `-999`, a run of `-`, `*` or `?`, or one
  of `NA`, `N/A`, `#N/A`, `NaN`, `null`, `ND`, `NR`, `M`, `missing`, `no data`, `ERR` and `error`.
- Capitals and full stops in those words don't matter. Any other word is refused, since it may be a
  measurement, such as `zero` or the letter `O`. So is a number that can't be read exactly.
- A day is missing if neither gauge has a valid reading, or the file has no row for it, as when the
  season isn't over yet. A missing day ends a dry spell, and is credited with rain in a shortfall. It
  adds nothing toward sowing rain or a downpour, which have to be measured.

For a roll, stations' files may be joined end to end. A later row is a header if any cell reads
`main_mm`, or its date reads `date`. It's skipped if it has `station`, `date`, `main_mm` and `backup_mm`
just where the first header does, and otherwise it refuses the run. Capitals, surrounding spaces and a
byte-order mark don't matter. `--area` refuses any second header.

## Rows and names in readings and rolls

Rows and columns may be in any order, and other columns are ignored. A row whose cells are all blank is
skipped.

A row is one line. A line break in any cell refuses the file, even in a header, an ignored column, an
unused station's row or an earlier register. That's because ditto marks (`"`) on two rows can't be told
from a quoted address on two lines. The message gives the row's first line.

When names of farms or stations are matched, surrounding spaces and the capitals A to Z don't matter.
The zero-width characters U+200B, U+2060 and U+FEFF are ignored, and then any run of white space counts
as one space. A name with nothing left is blank. A roll is refused if it has a blank name, or lists a
farm twice.

[NOTES.md](NOTES.md) has the finer rules, such as how amounts are rounded.

## The library

In your own project, run `stet add DIR insurer/monsoon`, where DIR is this folder and `insurer` is any
scope that you like. [monsoon.stet](monsoon.stet) lists all that you can then use. This settles one farm:

```stet
import insurer/monsoon { describe, parse_policy, parse_readings, settle }

fn statement_for(policy_json: Str, readings_csv: Str) -> Text {
  statement = settle(parse_policy(policy_json), parse_readings(readings_csv), 1.5)
  describe(statement)  // Or read statement.payout, statement.phases and the rest.
}
```

`settle` does no input or output. `is_provisional(statement)` says whether a day is missing, and
`assured(statement)` gives the assured amount.

This settles a roll. There are also `register_json` and `describe_total`.

```stet
import insurer/monsoon { Policy, parse_roll, parse_stations, register_csv, settle_roll }

fn register_for(terms: Policy, readings_csv: Str, roll_csv: Str) -> Text {
  settled = settle_roll(terms, parse_stations(readings_csv), parse_roll(roll_csv))
  register_csv(settled)  // Or read settled.farms. Any held stations are in settled.held.
}
```

To get every farm's statement, or why it's held, call `settle_farm` on each farm of the roll. That takes
about a second for 200,000 farms.

```stet
import insurer/monsoon { Policy, Roll, Stations, describe, settle_farm }

fn print_statements(terms: Policy, stations: Stations, farms: Roll) {
  for farm in farms {
    statement = settle_farm(terms, stations, farm) catch hold {
      Console.print("{farm.name}: {hold}")
      continue
    }

    Console.print("{farm.name}: {describe(statement)}")
  }
}
```

`farm_statement` gives the same for a farm's name, as `--farm` does. It searches the roll each time, so
it's far too slow for all of a large one.

You can also build a `Policy`, `Readings`, `Stations` and a `Roll` in code. A station is added by
`stations[name_key("Kadiri")] = :readable(readings)`. A `Roll` is a list of `Farm`s, whose names and
stations can't have a line break.

### Saved statements

`json.encode(statement)` saves a statement, as `--json` does, and `json.decode<Statement>(text)` reads it
back. Its `sowing.backup` lists the days that the backup supplied, up to and including the sowing date.

Statements from older versions still open. One without `provisional` is judged by its days, and one
without `top_up` and `farm_minimum` has 0 for both. One without `sowing.backup` has none there, so its
"Backup gauge" line under sowing covers only the days of its sowing rain.

### Limits of the library

- **A saved statement's amounts aren't checked against each other.** One whose `payout` was edited opens
  and prints that payout, even if it's above the sum insured.
- **Build a large roll in code as a `List<Farm>` first,** and then pass that as the `Roll`. A `Roll` is
  searched for repeated farms after every change, so pushing 200,000 farms onto one takes many minutes.

## What's proved

The compiler proves the rules below for every input, so they don't depend on which cases the tests try.
They cover the arithmetic from a policy and its readings to a statement or a register. Reading and
writing files is [only tested](#whats-only-tested). These two commands check it all:

    stet prove --thorough
    stet test --thorough --scripts

For any valid policy, readings and area, `settle` ends without a panic or an overflow, and all of
this is true of its statement:

- **Gauges.** In the sowing window and in every phase, a day uses the backup gauge exactly when only
  the backup has a valid reading, and is missing exactly when neither has.
- **Sowing.** It's on the first day of the window that the measured rain was enough, and cites that
  rain. Failing that, it's on the day the window closes. It names the window's missing days up to
  and including that date, and no others. The same goes for the days that the backup supplied.
- **Phases.** Each has the policy's length. They follow one another from the day after sowing, and
  no date is in two of them.
- **Shortfalls.** Each pays what its table gives for the need, less the measured rain and the credit
  for missing days. A missing day is credited with its share of the need, and with at least
  `dry_below_mm`. A phase with no readings has no shortfall payment.
- **Dry spells.** Each is a whole run of its phase's days that were all measured below
  `dry_below_mm`, so none was missing, and pays what its table gives. Under `each`, every run that
  earns something is listed. Under `worst`, it's the longest of those, and the earliest of equals.
- **Downpours.** Each is `over_days` of its phase's days in a row, and pays what its table gives for
  their measured rain. No other choice of downpours that the cover allows would pay more.
- **No double payment.** No two events on one scale share a day, a `worst` cover pays for at most
  one, and a cover that the phase lacks pays nothing.
- **Totals.** A phase pays the total of its cited payments up to its cap. The payout is the total of
  the phases times the area, plus any top-up. It stops at two limits: the sum insured, and the
  season's cap times the area.
- **Top-ups.** A payout that's above 0 but under `minimum_payout` is raised to it, as far as those two
  limits allow. No other payout has a top-up. The phases' caps don't limit a top-up.

These are proved too:

- `is_provisional` is true exactly when a statement names a missing day, up to the sowing date or
  in a phase.
- A final statement stays just as it is, whatever readings are supplied for missing days. A corrected
  reading, or a late main one for a day that the backup supplied, can still change it.
- Compared with the same policy without it, a minimum never lowers a payout or an assured amount,
  never raises one from 0, and changes no figure for each hectare.
- A scale pays by the last row reached, and never less for a larger measurement. A shortfall or a
  downpour of 0 mm pays nothing, even on a scale that starts at 0.
- If a dry day's readings are lost from both gauges, its phase's shortfall shrinks, if it had one, and
  pays no more. If only the main one is lost, the backup's counts, and the shortfall may grow.
- More measured rain on a phase's days never earns less for its downpours.
- `settle_farm` fails exactly when the farm's station is faulty or has no rows. Otherwise it gives
  what `settle` does for that station's readings and the farm's area.
- `describe` never panics, even on a statement that was read back from JSON.

And so are these, of a register that `settle_roll` returns:

- **Every farm once.** It has one row for each farm, in the roll's order, and that row depends only
  on the policy, that farm and its own station.
- **Payouts.** A farm is held exactly when its station is faulty or has no rows, and then gets
  nothing. Otherwise its payout, assured amount and status are those of `settle` for its own area.
- **Assured amounts.** Each is what the phases with no missing day pay, up to the caps and times the
  area, topped up as a payout is, or 0 if a day is missing up to the sowing date. It's at most the
  payout, equals it on a final statement, and never falls when readings are supplied for days that
  had none.
- **Payments.** `pay_now`, `paid` and `overpaid` are as in the table above.
- **No overpayment.** A farm that starts unpaid, and is paid from each register in turn, never gets
  more than its final payout, and has had exactly that once its row is final. This holds as long as
  new readings only fill missing days, and the policy and the farm's area and station stay the same.

## Where the proofs stop

- They start from a `Policy` and `Readings`, and end at the `Statement`. Files and the text's wording
  are outside them, and so is running out of memory.
- Those about a roll start from a `Roll` and `Stations`, and end at the `Register`'s rows. That
  every farm in the file reaches the `Roll`, and that its station's name finds the right readings, is
  only tested. Nor do the proofs rule out a panic in `settle_roll` or `settle_farm`.
- They show that the rules above are followed. Where the spec is silent, those rules are the choices
  in NOTES.md. For one, a missing day adds no rain toward sowing or a downpour, so there it pays
  just as a day of 0 mm would, though the statement names it.
- The proofs about lost readings and about more rain compare one cover on one phase, and not whole
  seasons. Rain in the sowing window can move the sowing date, and with it every phase. A lost
  reading can also split a dry spell into two that pay more.

## What's checked at run time

A policy's and an area's limits, such as that a scale rises, that its rows can be reached and that
the season ends by the year 9999, are checked as each value is read or built. So is that a
statement's phases, events and sowing rain each cite 1 to 1,000 days, and that a roll has no blank
name, line break or repeated farm. Bad input is refused, and a bad value that's built in code panics.
The proofs rely on those checks.

## What's only tested

- Whole statements are compared with a separate slow model, on generated policies, scales, readings and
  areas, with phases of up to 10 days. That tests which downpours are cited when several choices pay the
  same, and that missing and backup dates are listed once each, in order.
- Tests cover reading CSV and JSON, and which inputs are accepted or refused. On generated policies,
  each term is tried at, and just beyond, the most that the driest or wettest season reaches. In
  generated rolls and readings, each line must be read as it would be alone.
- Matching names and sorting rows into stations, with their faults, are tested on generated files, where
  each station is compared with a file of its own rows. Spellings of names, and the headers of joined
  files, are generated too.
- A statement's text is tested on generated seasons. It's read back for each payment and its days, its
  top-up, its last line and its count of missing days, and its "Backup gauge" lines are compared with
  the readings. The command's text and JSON, with `provisional`, are compared with the library's
  statement.
- Saved statements are read back, with and without `provisional`, `top_up`, `farm_minimum` and
  `sowing.backup`. Tests also check that they keep their assured amounts.
- Tests cover which held stations are reported and why, the total, `--farm`, and writing the register
  so that it reads back as the next roll.
- A script adds the library to another project and calls it. Another gets 200,000 farms' statements
  that way within 10 seconds.
- The command's exit codes are tested. The built program is run on the examples above, on a season with
  every number at its limit, and on a roll of 200,000 farms around 1,000 stations.

## Where the code is

| Files in src/ | What they do |
|-|-|
| `season` | It has `settle`, and is the place to start reading. |
| `gauges`, `sowing`, `phases` | They choose each day's reading, find the sowing date and assess a phase. |
| `shortfall`, `dry_spells`, `downpours`, `events`, `scales` | They price the three covers. |
| `farm_amounts`, `units` | They apply a farm's area and minimum, and define the quantities. |
| `statements`, `saved_statement`, `statement_text` | They define a statement, its JSON and its text. |
| `register`, `register_text` | They settle a roll, and write its register. |
| `policy`, `gauge_csv`, `roll`, `sheet`, `names` | They read the files, and match names. |
| `main` | It's the command. |
| `proofs/` | It has the proofs that compare several calls, and the lemmas that they need. |

Tests are in the .tests files beside them, and the scripts in test/ try the library and the built
program from outside.
