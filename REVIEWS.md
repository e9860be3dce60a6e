# Reviews

## 2027-01-07, at 7cf02d1
**No bug found.** Three things could hurt a user, and are for the owner to decide.

### For the owner
Each was run from 2026-01 to 2026-03, with `--roll-forward`.

**1. Should a column that's nearly `cancelled` or `refund_cents` be ignored in silence?**

    written,term_months,premium_cents,method,cancelled_on
    2026-01-01,12,36500,daily,2026-02-01

This exits with 0 and books 306.00 for February. Under the name `cancelled`, it books 0.00 and
returns 334.00. README.md does say that other columns are ignored. But the same happens to a name
that looks right on screen: `cancelled` with a no-break space (U+00A0) after it, or with a
byte-order mark before it that isn't the file's first character. Likewise, a refund of 100 under
`refund`, `refund cents`, or `refund_cents` with a no-break space, gives a Returned of 334.00 and
not 1.00. Nothing that's printed says which of the optional columns were found.

**2. Should a refund that was really paid stop the run?** This is the open question in NOTES.md. It
reaches further than the full refund there, since a plain pro rata refund can be refused too. With
the columns `written,term_months,premium_cents,method,cancelled,refund_cents`, each of these lines
exits with 1:

    2026-01-31,12,36500,daily,2026-02-02,36500
    2026-01-31,12,36500,24ths,2026-02-02,36300
    2026-01-01,12,36500,rule of 78,2026-07-01,18400

The first is paid back in full after two days, and the other two for just the days that were left.
The ticket allows all three, and rule 11 allows none. One such line also stops a run without
`--roll-forward`, or for months after the policy has ended, though a refund changes nothing that
such a run shows. The analyst then has no reserve table until she alters the ledger's figure.

**3. Should a last line with no line ending be accepted?** A file that's cut short in its last value
is read as if it were whole. Under `written,term_months,method,premium_cents`, the line
`2026-01-01,12,daily,36500` cut to `…,365` exits with 0, and books 3.34 for January and not 334.00.
A refund that's cut short, or a cancellation that's cut off whole, passes in the same way. Many good
files end without a line ending, though, and a cut between two lines couldn't be seen in any case.

### What I tried
- **Amounts.** 3,000 random books against a model written from README.md, with both tables compared
  figure by figure. They had month ends, leap days, years from 3 to the 9990s, cancellations at both
  ends of the term, and refunds at the limit and a cent over. Also the longest term with the largest
  premium, and the 24 given cases.
- **Text.** Byte-order marks, CR and CRLF, stray quotes, Latin-1, UTF-16, odd numbers and dates, two
  files joined, 100,000 columns, a value of 50 MB, and the program's own outputs as its input.
- **Files.** `--out` as a link or a hard link to the policies, policies from a pipe or replaced
  during a run, six runs saving to one name, a kill during the save, and a full standard output.
- **Pictures.** Wide and compact ones in both formats, and SVGs of an empty book and of the largest
  amounts, all looked at.
- **Size.** 2,000,000 policies with the roll-forward take 1.4 s for 12 months and 19 s for 600, in
  252 MB. A century of business over 600 months makes a PPM of 1.4 GB, as README.md warns, in 4 s.
- **Rules in NOTES.md that might surprise.** The rule of 78 on the 31st, and 24ths and rule-of-78
  cancellations near the writing date, all do as it says.
