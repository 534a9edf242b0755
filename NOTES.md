# Notes

## Open questions
The spec is silent on these, and each changes what a farmer is paid.

1. **What is a shortfall when a day has no reading?** Adding up only the measured days would count
   the missing day as dry, and paying nothing would let one lost reading cancel a drought. So a
   missing day is credited with its daily share of the rain that the phase needs, and never with
   less than a rainy day.
2. **What if a reading is missing while we wait for sowing rain?** Only measured rain can show that
   it came, so the phases start from the first date that the readings prove, and the statement is
   provisional. A missing day adds nothing to a downpour either.
3. **What if sowing rain never comes?** The phases start the day after the sowing window closes, so
   the worst drought is still covered.
4. **Does a dry spell or a downpour carry on into the next phase?** No. Each phase is measured on
   its own days, so a spell that straddles two phases may be too short to pay in either.
5. **Which overlapping downpours are paid under `each`?** Those that share no day and together pay
   the most, so more rain never earns less on that scale. One long storm can then count as two. A
   policy that doesn't want that can pay only the `worst`.
6. **May a broken drought pay more than an unbroken one?** Under `each`, it does. On the example's
   scale, 30 dry days earn Rs 5,000 a hectare, but Rs 10,000 if the 15th is wet or its reading is
   lost. So withholding a reading can pay. The alternative is to price a run by its best split.
7. **What if both gauges agree on more than `max_daily_mm`?** The day is missing, so a record storm
   earns nothing. The alternative is to count it at the limit.
8. **Does `-` mean a lost reading, or no rain?** It's taken as lost. If a monitor uses it for no
   rain, their dry days go to the backup gauge, or are missing.

## Rules that must always hold
1. A missing reading is never treated as a dry day.
2. The backup gauge is used only when the main one has no valid reading.
3. Each day belongs to at most one phase.
4. The payout never exceeds the sum insured, and no phase or season pays more than its cap.
5. I'm paid all that the policy's tables give me, up to those caps.
6. Every payment cites the days behind it, and no day is paid twice on the same scale.
7. A final statement rests on measured days alone: supplying a reading for any day that lacks one
   never changes it.
8. A statement is provisional exactly when it names a missing day.

## Other rules
- A missing day's share of the need is rounded up to 0.01 mm.
- Each payment for a hectare is rounded to the nearest paisa, with halves going up. The area is
  applied once, after the caps, and rounded the same way. So is the sum insured.
- Days after the file's last row are missing days, so a statement made before the season ends, or
  from last year's file, lists them and is provisional.
- A saved statement's `provisional` is worked out again when it's read, whatever the file says.
- A count of missing days has commas, as in "1,200 days have no reading".
- A day may count on different scales, such as in a shortfall and in a dry spell.
- Of events that pay the same, the longest or heaviest is cited, and then the earliest. Events that
  pay nothing aren't listed.
- A shortfall or a downpour of 0 mm pays nothing, even on a scale that starts at 0.
- Readings are refused if a date has two rows that differ, or a number can't be read exactly, such
  as `1O` or `2.499`. So is a mark that README.md doesn't list, such as `—`, a row with too few or
  too many cells, and a column name that's used twice. That holds even for a row outside the season,
  or a backup reading that isn't needed.
- Readings are refused if stray quotes, such as ditto marks, join rows together. A quoted remark may
  run over several lines, unless a date stands alone in it between commas or line ends.
- Rows and columns may be in any order, and other columns are ignored.
- A policy is refused if it has an unknown or repeated field, a scale that is out of order or dips,
  or a downpour that is longer than its phase.
- So that the arithmetic stays exact, a policy's amounts are at most Rs 100,000,000, its depths
  100,000 mm, each phase and the sowing window 1,000 days, and the area 100,000,000 ha.
