# Notes

## Open questions about the spec
- **Are litres and cubic metres "mismatched units"?** We take it that they are. Any two different
  units are refused, and the analyst converts one with `as`. Converting silently would let a unit
  that was typed wrongly through.
- **Does one error hide every balance, or just those that it touches?** Every balance. A missing
  reading is an error even if its meter is unused or cancels.
- **What if the analyst chooses no multiple?** That's an error. There's no default.

## Rules that must always hold
1. Each meter counts once in a balance, with its net coefficient. One that leaves a district and
   enters its neighbor cancels completely when they're combined, however deeply the formulas nest.
2. A balance is the sum of each meter's reading times its net coefficient, and its uncertainty is
   the square root of the sum of each meter's squared contribution.
3. A loss is flagged exactly when it exceeds my chosen multiple of its uncertainty. A tie isn't
   flagged, nor is a gain, and rounding never decides.
4. Amounts in different units are never added or subtracted.
5. A missing reading, a circular definition or a mismatch of units gives me an error that points to
   its place in my file, and no balance is shown.
