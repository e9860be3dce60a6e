# Notes

## Rules that must always hold
1. A policy's unearned amount is its method's share of the premium, to the nearest cent, and so a
   whole number of cents from zero to its written premium. Nothing is held for a policy whose term
   has run out, or from the end of the month in which it's cancelled.
2. A policy has no amount before its writing month, which isn't the same as zero. From then on, its
   amount never rises as the valuation month advances.
3. Each column's cells sum exactly to that month's booked reserve, which is the sum of the
   per-policy amounts. Every policy is counted once, in the row of its writing month.
4. A larger amount is never shaded lighter than a smaller one. The cells and the legend share one
   scale, and each cell is shaded by its own amount. A cell that holds premium never looks like one
   that holds none: it's darker than zero by a WCAG contrast ratio of at least 1.2.
5. The printed table and the picture, in either format, show the same figures. Asking for the
   roll-forward changes neither.
6. A policy that can't be read stops the run, whatever the range and with or without the
   roll-forward. It's never left out of the reserve in silence. In an accepted file, every line
   after the header that isn't empty is exactly one policy, even if two lines are identical.
7. Each of a policy's values is read from the only column of its name, whatever the other columns
   are called. A header is refused if it repeats a column that's read, in any case or spelling and
   even if the two agree, or if it has `cancel` or `refund` in a name but lacks that column.
8. A refused run prints no table and no summary line, and leaves any old heatmap as it was.
9. Every run that prints a table and succeeds writes the summary line to standard error. It counts
   each of the file's policies once, whatever the range.
10. In every column of the roll-forward, Opening + Written − Earned − Returned = Closing, to the
    cent. Closing is the booked reserve, and the next month's Opening.
11. A policy earns a negative amount only in its month of cancellation, by as much as its refund
    exceeds what was unearned at the end of the month before. It never returns a negative amount.
    Over its life, what it earns and returns adds up to exactly its premium.
12. A cancellation changes no amount for any month before its own.
13. A refund that's given is counted once, in the month of its policy's cancellation, and changes no
    amount in the reserve table or the heatmap.

## Other rules that a user would notice
- Column names and methods may be in any case, `rule-of-78` is accepted too, and spaces around a
  name or a value are ignored. A space outside a value's quotes is refused, though.
- An ignored column may have no name.
- Only a line with nothing on it is empty. One of just spaces or commas is refused.
- A premium may be zero, but not negative.
- A policy has to expire by the end of 9999.
- A writing month has no row if it has nothing unearned in any of the valuation months. Its
  policies still count in the roll-forward.
- A roll-forward from 0000-01, which has no month before it, opens at zero.
- The color scale ends at the picture's own largest cell, so shades can't be compared between
  pictures.
- The legend's bar starts with a sliver of zero's shade, which also has a key, "None unearned".
- With more than 18 valuation months, the cells are plain squares that show no amount.
- The heatmap replaces any file of that name, apart from the file of policies.
- The heatmap is saved first, and if it can't be, nothing is printed. If only the summary line can't
  be written, the run exits with 1, though the heatmap is saved and the table is printed.
- A run that's interrupted while it saves leaves the old heatmap as it was, and a hidden file ending
  in `.saving~` beside it, until the next save under that name.
