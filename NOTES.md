# Notes

## Rules that must always hold
1. A policy's unearned amount is a whole number of cents, from zero to its written premium.
2. Once a policy is written, its unearned amount never rises as the valuation month advances.
3. A policy's amount is its method's share of the premium, to the nearest cent. Nothing is held
   for a policy whose term has run out, or from the end of the month in which it's cancelled.
4. Each column's cells sum exactly to that month's booked reserve, which is the sum of the
   per-policy amounts. Every policy is counted once, in the row of its writing month.
5. A larger amount is never shaded lighter than a smaller one. The cells and the legend share one
   scale, and each cell is shaded by its own amount. A cell that holds premium never looks like one
   that holds none: it's darker than zero by a WCAG contrast ratio of at least 1.2.
6. A policy that can't be read stops the run. It's never left out of the reserve in silence. In an
   accepted file, every line after the header that isn't empty is exactly one policy in the reserve.
7. The printed table and the picture, in either format, show the same figures.
8. Each policy is read from the one column of each of the four names, and from the one column of
   cancellations and the one of refunds if there are any, whatever the other columns are called.
   A header with `cancel` or `refund` in a name is refused if it lacks that column.
9. A refused run prints no table, and leaves any old heatmap as it was.
10. In every column of the roll-forward, Opening + Written − Earned − Returned = Closing, to the
    cent. Closing is the booked reserve, and the next month's Opening.
11. A policy earns a negative amount only in its month of cancellation, by as much as its refund
    exceeds what was unearned at the end of the month before. It never returns a negative amount.
    Over its life, what it earns and returns adds up to exactly its premium.
12. A cancellation changes no amount for any month before its own.
13. Asking for the roll-forward changes neither the reserve table nor the picture.
14. A refund that's given is counted once, in the month of its policy's cancellation.
15. A refund changes no amount in the reserve table or the heatmap.
16. The line on standard error counts each of the file's policies once, whatever the range. Every
    run that prints a table and succeeds writes it, and no refused run does.

## Other rules that a user would notice
- A policy has no amount before its writing month, which isn't the same as zero. So its amount never
  rises, though the reserve as a whole does when new business is written.
- The rule of 78 counts the writing month whole, whatever the day. So a one-month policy that's
  written on the 31st has nothing unearned that evening.
- Unless its refund is given, a 24ths policy that's cancelled in its writing month returns its whole
  premium, whatever the days, and a rule-of-78 one that's cancelled a day after it's written earns a
  whole month.
- A wrong cancellation date or refund stops the run, even if it's outside the range, and with or
  without `--roll-forward`.
- In a file with no column of cancellations, no policy is cancelled, so a refund above zero is
  refused.
- The booked reserve is worked out from the policies, and no ledger is read.
- A range of more than 600 valuation months is refused before the policies are read. Terms and
  writing dates aren't held to that limit.
- A writing month has no row if it has nothing unearned in any of the valuation months. Its
  policies still count in the roll-forward.
- A roll-forward from 0000-01, which has no month before it, opens at zero.
- Amounts are read in cents, and shown in whole units with two decimals and no currency sign.
- A negative premium, such as a refund, is refused. A premium of zero is accepted.
- A policy has to expire by the end of 9999, and a file's premiums have to add up to at most
  2^63 - 1 cents.
- Column names and methods may be in any case, `rule-of-78` is accepted too, and spaces around a
  value are ignored. A space outside a value's quotes is refused, though.
- Two identical lines are two policies.
- Only a line with nothing on it is empty. One of just spaces or commas is refused.
- A header that repeats one of the four names, `refund_cents`, or `cancelled` in either spelling, is
  refused, even in another case or with spaces around it, and even if the two columns agree. Ignored
  columns may share a name, or have none.
- Above zero, the color scale is linear up to the picture's own largest cell, so shades can't be
  compared between pictures.
- The legend's bar starts with a sliver of zero's shade, which also has a key, "None unearned".
- With up to 18 valuation months, each cell shows its amount. With more, the cells are plain squares.
- The heatmap replaces any file of that name, apart from the file of policies. It's saved before the
  table is printed, and if it can't be saved, nothing is printed.
- The line on standard error comes after the table. If it can't be written, the run exits with 1,
  though the heatmap is saved and the table is printed.
- A run that's interrupted while it saves leaves the old heatmap as it was, and a hidden file ending
  in `.saving~` beside it, until the next save under that name.
