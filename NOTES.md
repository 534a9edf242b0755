# Notes

## Open questions
None.

## Rules that must always hold
1. A missing reading is never treated as a dry day.
2. The backup gauge is used only when the main one has no valid reading.
3. Each day belongs to at most one phase.
4. The payout never exceeds the sum insured, and no phase or season pays more than its cap. A top-up
   stops at the sum insured and the season's cap, even if that leaves a tiny plot under the minimum.
5. I'm paid all that the policy's tables give me, up to those caps.
6. Every payment cites the days behind it, and no day is paid twice on the same scale.
7. A final statement rests on measured days alone: supplying a reading for any day that lacks one
   never changes it.
8. A statement is provisional exactly when it names a missing day.
9. A farm that starts unpaid, and is settled from each register in turn as readings arrive for days
   that had none, is never overpaid, and ends with exactly its final payout.
10. Every farm is listed once, and no other farm or station affects its amounts.
11. A minimum never lowers a payout, and never pays a farm that earned nothing.
12. A farm's payout in the register is the one on its own statement.
13. Each line below an accepted roll's header is a blank row or one farm, and the register is
    accepted as the next roll.
14. A new statement names every day that the backup supplied, from the window's opening to the last
    phase's end.

## Other rules
- A day that the backup gauge supplies isn't missing. A corrected reading, or a late main one, may
  change a final statement.
- A phase that the backup gauge completed is paid without waiting for the main one, so a late main
  reading may leave a farm overpaid.
- A term that can be met, but pays nothing, is accepted, as with a cap of 0, a `need_mm` of 0, or a
  rain scale whose rows have neither `pay` nor `per_mm`.
- In a shortfall, a missing day is credited with its daily share of the phase's need, rounded up to
  0.01 mm, and never with less than a rainy day. Otherwise it would count as dry.
- Without sowing rain, the phases start the day after the window closes, so the worst drought is
  still covered.
- Dry spells and downpours stop at a phase's end, so a spell that straddles two phases may be too
  short to pay in either.
- Under `each`, overlapping downpours are chosen to share no day and together pay the most. One long
  storm can then count as two.
- A broken drought pays what the table gives for each run, even if that's more than for an unbroken
  one. Where a lost reading broke it, the statement is provisional.
- A reading above `max_daily_mm` is a fault, even on both gauges, and the day is then missing.
- `-` is a lost reading, and not a day of no rain. README.md lists all such marks.
- Each payment for a hectare is rounded to the nearest paisa, with halves going up. The area is
  applied once, after the caps, and rounded the same way. So is the sum insured.
- A farm's minimum is the least of the policy's `minimum_payout`, its sum insured, and the season's
  cap times its area. A payout or an assured amount that's under it once rounded is topped up to it,
  unless it rounds to 0.00.
- A top-up belongs to the season, so it counts toward no phase's cap and cites no days of its own.
- A saved statement keeps its farm's minimum. One that was saved without a minimum has none.
- A statement that was saved without its sowing's `backup` is saved again without it.
- Days after the file's last row are missing days, so a statement made before the season ends, or
  from last year's file, lists them and is provisional.
- A saved statement's `provisional` is worked out again when it's read, whatever the file says.
- A count of missing days has commas, as in "1,200 days have no reading".
- A day may count on different scales, such as in a shortfall and in a dry spell.
- Of events that pay the same, the longest or heaviest is cited, and then the earliest. Events that
  pay nothing aren't listed.
- A shortfall or a downpour of 0 mm pays nothing, even on a scale that starts at 0.
- Readings are refused if a date has two rows that differ, or a number can't be read exactly, such
  as `1O` or `2.499`. So is a mark that README.md doesn't list, such as `—`, a row with too few or
  too many cells, and a column name that's used twice. That holds even for a row outside the season,
  or a backup reading that isn't needed. With a roll, a bad date, a bad reading or two rows that
  differ only hold their station.
- A line break is a line feed or a carriage return. One in quotes is refused even in a row that's
  otherwise blank, and a quote that's still open at a line's end is reported as a line break.
- A later header in the readings may have more or fewer other columns than the first, but the rows
  below it may not.
- A byte-order mark before a quote is dropped at the start of any line.
- Rows and columns may be in any order, and other columns are ignored.
- A row whose cells are all blank is skipped, in a roll and in readings, however many cells it has,
  and even above the header. It still counts in line numbers.
- A farm's assured amount counts only the phases with no missing day, and none if a day is missing
  in the sowing window, up to and including the sowing date. It's paid that with any top-up, less
  what it has had, however little is left.
- Only a final statement shows an overpayment, which is never set against another farm.
- The joiners U+200C and U+200D count in a name, but a name that has nothing else is blank.
- A held station is reported with its first fault, and spelled as on that line. One with no rows is
  spelled as for its first farm. They're reported in the roll's order.
- A roll is also refused for a row with too few or too many cells, or a column name that's used twice.
- `paid` is a plain number, so `6,281.25`, `Rs 500` and `NA` are refused.
- `--farm` checks the whole roll and readings, but prints no total, and ignores other held stations.
- In the register's JSON, a held farm's `payout` is null. The count of farms has commas, as in
  "200,000 farms".
- A policy is refused if it has an unknown or repeated field, a scale that is out of order or dips,
  or a downpour that is longer than its phase. If it has several faults, the message names one.
- So that the arithmetic stays exact, a policy's amounts are at most Rs 100,000,000, its depths
  100,000 mm, each phase and the sowing window 1,000 days, and the area 100,000,000 ha.
