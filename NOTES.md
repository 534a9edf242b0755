# Notes

## Open questions
None.

## Rules that must always hold
1. A missing reading is never treated as a dry day.
2. The backup gauge is used only when the main one has no valid reading.
3. Each day belongs to at most one phase.
4. The payout never exceeds the sum insured, and no phase or season pays more than its cap.
5. A farm is paid all that the policy's tables give it, up to those caps.
6. A minimum never lowers a payout, and never pays a farm that earned nothing. Its top-up stops at
   the sum insured and the season's cap, even if that leaves a tiny plot under the minimum. The top-up
   belongs to the season, so it counts toward no phase's cap and cites no days of its own.
7. Every payment cites the days behind it, and no day is paid twice on the same scale.
8. A statement is provisional exactly when it names a missing day. A final one rests on measured days
   alone, so supplying a reading for a day that lacks one never changes it.
9. A new statement names every day that the backup supplied, from the window's opening to the last
   phase's end.
10. A farm that starts unpaid, and is settled from each register in turn as readings arrive for days
    that had none, is never overpaid, and ends with exactly its final payout.
11. A register lists every farm once, with the payout on its own statement. No other farm or station
    affects its amounts.
12. Each line below an accepted roll's header is a blank row or one farm, and the register is
    accepted as the next roll.

## Other rules

### Payments
- In a shortfall, a missing day is credited with its daily share of the phase's need, rounded up to
  0.01 mm, and never with less than a rainy day. Otherwise it would count as dry.
- Dry spells and downpours stop at a phase's end, so a spell that straddles two phases may be too
  short to pay in either.
- Under `each`, overlapping downpours are chosen to share no day and together pay the most. One long
  storm can then count as two.
- A day may count on different scales, such as in a shortfall and in a dry spell.
- Of events that pay the same, the longest or heaviest is cited, and then the earliest. Events that
  pay nothing aren't listed.
- Each payment for a hectare is rounded to the nearest paisa, with halves going up. The area is
  applied once, after the caps, and rounded the same way. So is the sum insured.
- A phase that the backup gauge completed is paid without waiting for a late main reading.

### Statements and registers
- A saved statement keeps its farm's minimum, and its `provisional` is worked out again when it's
  read, whatever the file says. One that lacks its sowing's `backup` is saved again without it.
- A held station is reported with its first fault, and spelled as on that line. One with no rows is
  spelled as for its first farm. They're reported in the roll's order.
- `--farm` checks the whole roll and readings, but prints no total, and ignores other held stations.
- In the register's JSON, a held farm's `payout` is null.
- Counts have commas, as in "1,200 days have no reading" and "200,000 farms".

### Readings and rolls
- Either file is refused for a row with too few or too many cells, or a column name that's used twice.
- A blank row is skipped however many cells it has, and even above the header. It still counts in
  line numbers.
- A line break is a line feed or a carriage return. One in quotes is refused even in a row that's
  otherwise blank, and a quote that's still open at a line's end is reported as a line break.
- A byte-order mark before a quote is dropped at the start of any line.
- A later header in the readings may have more or fewer other columns than the first, but the rows
  below it may not.
- A number that can't be read exactly is a bad reading, such as `1O` or `2.499`. That holds even if
  it's out of range, as `-999.999` and `1e20` are.
- A bad date, a bad reading or a date with two rows that differ is a fault even outside the season,
  or in a backup reading that isn't needed.
- `paid` is a plain number, so `6,281.25`, `Rs 500` and `NA` are refused.
- The joiners U+200C and U+200D count in a name, but a name that has nothing else is blank.

### Policies
- A policy is refused if it has an unknown or repeated field, a scale that is out of order or dips,
  or a downpour that is longer than its phase. If it has several faults, the message names one.
- A term may pay nothing, as with a cap of 0, a `need_mm` of 0, or a rain scale whose rows have
  neither `pay` nor `per_mm`.
- So that the arithmetic stays exact, a policy's amounts are at most Rs 100,000,000, its depths
  100,000 mm, each phase and the sowing window 1,000 days, and the area 100,000,000 ha.
