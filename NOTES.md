# Notes

## Open questions
The spec is silent on these, and each changes what a farmer is paid.

1. **What is a shortfall when a day has no reading?** Adding up only the measured days would count
   the missing day as dry, and paying nothing would let one lost reading cancel a drought. So a
   missing day is credited with its daily share of the rain that the phase needs, and never with
   less than a rainy day.
2. **What if a reading is missing while we wait for sowing rain?** Only measured rain can show that
   it came, so the real date may have been earlier. The statement then says so, and names the days.
3. **What if sowing rain never comes?** The phases start the day after the sowing window closes, so
   the worst drought is still covered.
4. **Does a dry spell or a downpour carry on into the next phase?** No. Each phase is measured on
   its own days, so a spell that straddles two phases may be too short to pay in either.

## Rules that must always hold
1. A missing reading is never treated as a dry day.
2. The backup gauge is used only when the main one has no valid reading.
3. Each day belongs to at most one phase.
4. The payout never exceeds the sum insured, and no phase or season pays more than its cap.
5. I'm paid all that the policy's tables give me, up to those caps.
6. Every payment cites the days behind it, and no day is paid twice on the same scale.
