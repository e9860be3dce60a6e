# Notes

## Open questions about the spec
1. **What does a policy hold before it's written?** The spec says that its unearned amount never
   rises. Counting it as zero would make it rise in the writing month, and counting it in full would
   book a reserve for premium that doesn't exist yet. So it has no amount until its writing month:
   its cell is blank, and it adds nothing to the reserve. The reserve as a whole does rise when new
   business is written.
2. **Does the rule of 78 count the writing month as a whole month?** Here it does, whatever the day.
   A 12-month policy has 66/78 unearned at the end of its writing month. Counting only completed
   months would hold a larger reserve for policies written after the 1st.
3. **Is "the booked reserve" a figure from a ledger?** The spec defines it as the sum of the
   per-policy amounts, so it's worked out here, and no ledger is read.

## Rules that must always hold
1. A policy's unearned amount is a whole number of cents, from zero to its written premium.
2. Once a policy is written, its unearned amount never rises as the valuation month advances.
3. A policy's amount is its method's share of the premium, to the nearest cent, and nothing is held
   for a policy whose term has run out.
4. Each column's cells sum exactly to that month's booked reserve, which is the sum of the
   per-policy amounts. Every policy is counted once, in the row of its writing month.
5. A larger amount is never shaded lighter than a smaller one.
6. A policy that can't be read stops the run. It's never left out of the reserve in silence.
