# Notes

## Open questions about the spec
1. **What does a policy hold before it's written?** The spec says that its unearned amount never
   rises. Counting it as zero would make it rise in the writing month, and counting it in full would
   book a reserve for premium that doesn't exist yet. So it has no amount until its writing month:
   its cell is blank, and it adds nothing to the reserve. The reserve as a whole does rise when new
   business is written.
2. **Does the rule of 78 count the writing month as a whole month?** Here it does, whatever the day.
   A 12-month policy has 66/78 unearned at the end of its writing month. Counting only completed
   months would hold a larger reserve for policies written after the 1st. As it is, a one-month
   policy that's written on the 31st has nothing unearned that evening.
3. **Is "the booked reserve" a figure from a ledger?** The spec defines it as the sum of the
   per-policy amounts, so it's worked out here, and no ledger is read.
4. **Should a very long range be refused?** The spec gives no limit, so there's none. With the
   example's policies, `--to 3026-12` in place of 2026-12 saves a PPM of 1 GB.
5. **Should two ignored columns be allowed the same name?** The file is refused, so one has to be
   renamed. The alternative is to refuse a repeat only among the four columns that are read.

## Rules that must always hold
1. A policy's unearned amount is a whole number of cents, from zero to its written premium.
2. Once a policy is written, its unearned amount never rises as the valuation month advances.
3. A policy's amount is its method's share of the premium, to the nearest cent, and nothing is held
   for a policy whose term has run out.
4. Each column's cells sum exactly to that month's booked reserve, which is the sum of the
   per-policy amounts. Every policy is counted once, in the row of its writing month.
5. A larger amount is never shaded lighter than a smaller one. The cells and the legend share one
   scale, and each cell is shaded by its own amount.
6. A policy that can't be read stops the run. It's never left out of the reserve in silence. In an
   accepted file, every line after the header that isn't empty is exactly one policy in the reserve.
7. The printed table and the picture, in either format, show the same figures.

## Other rules that a user would notice
- A writing month has no row if it has nothing unearned in any of the valuation months.
- Amounts are read in cents, and shown in whole units with two decimals and no currency sign.
- A negative premium, such as a refund, is refused. A premium of zero is accepted.
- A policy has to expire by the end of 9999, and a file's premiums have to add up to at most
  2^63 - 1 cents.
- Column names and methods may be in any case, `rule-of-78` is accepted too, and spaces around a
  value are ignored.
- Two identical lines are two policies.
- Only a line with nothing on it is empty. One of just spaces or commas is refused.
- A file is refused if two columns have the same name, even ones that would be ignored. Any number
  may have no name.
- The color scale is linear from zero to the picture's own largest cell, so shades can't be compared
  between pictures.
- With up to 18 valuation months, each cell shows its amount. With more, the cells are plain squares.
- The heatmap replaces any file of that name, apart from the file of policies. It's saved before the
  table is printed, and if it can't be saved, nothing is printed.
- A run that's interrupted while it saves leaves the old heatmap as it was, and a hidden file ending
  in `.saving~` beside it, until the next save under that name.
