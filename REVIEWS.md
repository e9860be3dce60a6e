# Reviews

## 2027-01-07, at 7cf02d1
**No bug found.** Three things could hurt a user, and are for the owner to decide.

### For the owner
Each was run from 2026-01 to 2026-03, with `--roll-forward`.

**1. Should a column that's nearly `cancelled` or `refund_cents` be ignored in silence?**

    written,term_months,premium_cents,method,cancelled_on
    2026-01-01,12,36500,daily,2026-02-01

This exits with 0 and books 306.00 for February. Under the name `cancelled`, it books 0.00 and
returns 334.00. README.md does say that other columns are ignored. But the same happens to a name
that looks right on screen: `cancelled` with a no-break space (U+00A0) after it, or with a
byte-order mark before it that isn't the file's first character. Likewise, a refund of 100 under
`refund`, `refund cents`, or `refund_cents` with a no-break space, gives a Returned of 334.00 and
not 1.00. Nothing that's printed says which of the optional columns were found.

**2. Should a refund that was really paid stop the run?** This is the open question in NOTES.md. It
reaches further than the full refund there, since a plain pro rata refund can be refused too. With
the columns `written,term_months,premium_cents,method,cancelled,refund_cents`, each of these lines
exits with 1:

    2026-01-31,12,36500,daily,2026-02-02,36500
    2026-01-31,12,36500,24ths,2026-02-02,36300
    2026-01-01,12,36500,rule of 78,2026-07-01,18400

The first is paid back in full after two days, and the other two for just the days that were left.
The ticket allows all three, and rule 11 allows none. One such line also stops a run without
`--roll-forward`, or for months after the policy has ended, though a refund changes nothing that
such a run shows. The analyst then has no reserve table until she alters the ledger's figure.

**3. Should a last line with no line ending be accepted?** A file that's cut short in its last value
is read as if it were whole. Under `written,term_months,method,premium_cents`, the line
`2026-01-01,12,daily,36500` cut to `…,365` exits with 0, and books 3.34 for January and not 334.00.
A refund that's cut short, or a cancellation that's cut off whole, passes in the same way. Many good
files end without a line ending, though, and a cut between two lines couldn't be seen in any case.

### What I tried
- **Amounts.** 3,000 random books against a model written from README.md, with both tables compared
  figure by figure. They had month ends, leap days, years from 3 to the 9990s, cancellations at both
  ends of the term, and refunds at the limit and a cent over. Also the longest term with the largest
  premium, and the 24 given cases.
- **Text.** Byte-order marks, CR and CRLF, stray quotes, Latin-1, UTF-16, odd numbers and dates, two
  files joined, 100,000 columns, a value of 50 MB, and the program's own outputs as its input.
- **Files.** `--out` as a link or a hard link to the policies, policies from a pipe or replaced
  during a run, six runs saving to one name, a kill during the save, and a full standard output.
- **Pictures.** Wide and compact ones in both formats, and SVGs of an empty book and of the largest
  amounts, all looked at.
- **Size.** 2,000,000 policies with the roll-forward take 1.4 s for 12 months and 19 s for 600, in
  252 MB. A century of business over 600 months makes a PPM of 1.4 GB, as README.md warns, in 4 s.
- **Rules in NOTES.md that might surprise.** The rule of 78 on the 31st, and 24ths and rule-of-78
  cancellations near the writing date, all do as it says.

## 2027-01-07, at bf9b499
**No bug found.** This review looked where the one above didn't. Its three questions still stand,
and here are three smaller ones.

### For the owner
**4. Should a small cell look like an empty one?** The scale is linear, as NOTES.md says, so one
large policy washes out the rest. Run this from 2026-01 to 2027-12:

    written,term_months,premium_cents,method
    2026-01-01,12,500000000,daily
    2026-02-01,12,1900000,daily

The second row runs from 17,542.47 down to nothing. Its cells are `#edf5f9` while it holds premium
and `#eef5f9` once it doesn't, which no eye can tell apart. With more than 18 months the cells show
no amounts, so only the printed table shows that this business is there.

**5. Should spaces outside a value's quotes be ignored?** NOTES.md says that spaces around a value
are ignored, and they are in `2026-01-01,12,36500," daily "`. But under the same header as above,
`2026-01-01, 12, 36500, "rule of 78"` exits with 1. Its message says to put the whole cell in quotes,
which seems to be done already. A space after the closing quote is refused too, and so is
`12" pipe` in an ignored column. That's strict CSV, and each message gives the right line.

**6. Should a run say how many policies fell outside its range?** A policy whose year is mistyped,
as in `0026-01-01,12,36500,daily` or `2062-01-01,…`, shows in neither table for 2026, and the run
exits with 0. That follows from the ruling that writing dates have no limit, but nothing that's
printed lets the analyst check the file's count or total premium against her ledger.

### What I tried
- **Every day.** 336,434 policies against a model in exact fractions: each writing day from November
  to March around 1900, 2000, 2028 and 2100, with terms of 1, 2, 3 and 12 months, cancelled on each
  day of the term or not at all. Shuffling the lines, splitting the book and splitting the range
  changed no figure.
- **Earlier versions.** On 1,000,000 policies with neither optional column, the builds from before
  cancellations and before refunds give the same table, SVG and PPM, byte for byte. Today's takes
  at most 9% longer.
- **The command line.** Two files, badly written months, odd endings of `--out`, and names that are
  255 bytes long, aren't UTF-8 or start with a dash. If an option is repeated, the last one counts.
- **Outputs.** `--out` as a folder, a named pipe, a dangling or looping link, and the policies by way
  of `..` or standard input. Also a private heatmap, a save that runs out of room, a closed standard
  output, and other time zones. Only `--out h.svg > h.svg` loses anything: the picture replaces the
  table, and the run exits with 0.
- **Exports.** A byte-order mark before a quoted header, semicolons, tabs, a line of totals, `NULL`,
  times of day, `100.0`, control characters, and ignored values that look like a header or a comment.
  Each is read rightly or refused.
- **SVGs in a browser.** Six pictures in two fonts, with each label measured. None overlaps another
  or leaves the picture.
- **Other shapes of book.** 500,000 policies with 154 columns (523 MB) take 1.8 s. For 12 months,
  1,200 rows take 0.4 s as a PPM of 379 MB. For one month, 119,000 rows take 0.3 s as SVG, and 80 s
  as a PPM of 11 GB, but no real book has that many writing months.
