// Cancellations, and the roll-forward that shows what they return.
import server/scenarios
import ../main { expect_refused, header, run, saved_heatmap, success }

// This is README.md's example, and these are the answers that it shows.
const cancelled_book: Str = embed "../../examples/small.csv"

const cancelled_table = """
  Unearned premium at each month's end

  Written   2026-01   2026-02   2026-03  2026-04
  2026-01  2,648.00  2,420.00  1,900.00     0.00
  2026-02         -    740.00    612.00   552.00
  Reserve  2,648.00  3,160.00  2,512.00   552.00

  """

const cancelled_summary =
  "policies: 4, cancelled: 3, premium: 3,573.00, written: 2026-01-15 to 2026-02-10"

const to_april = "--from 2026-01 --to 2026-04"

test "a cancelled policy leaves the reserve at the end of its month" with scenarios {
  expect run(cancelled_book, to_april, each("map.svg", "map.ppm"))
    == success(cancelled_table, cancelled_summary)
}

test "a policy may be cancelled on its writing date, or later that month" with scenarios {
  book = """
     Canceled ,written,term_months,premium_cents,method
    2026-01-15,2026-01-15,12,36500,daily
    2026-01-15,2026-01-15,12,2400,24ths
    2026-01-15,2026-01-15,12,7800,rule of 78
    2026-02-16,2026-02-15,12,7800,rule of 78
    2026-02-28,2026-02-01,12,240000,24ths
     ,2026-02-01,12,4800,24ths

    """
  tables = """
    Unearned premium at each month's end

    Written  2026-01  2026-02
    2026-02        -    46.00
    Reserve     0.00    46.00

    Roll-forward of the reserve

    Month     2026-01   2026-02     Total
    Opening      0.00      0.00      0.00
    Written    467.00  2,526.00  2,993.00
    Earned       0.00     14.00     14.00
    Returned   467.00  2,466.00  2,933.00
    Closing      0.00     46.00     46.00

    """
  summary = "policies: 6, cancelled: 5, premium: 2,993.00, written: 2026-01-15 to 2026-02-15"
  expect run(book, "--from 2026-01 --to 2026-02 --roll-forward") == success(tables, summary)
}

test "a policy may be cancelled at either end of a month, or on its expiry date" with scenarios {
  book = """
    written,term_months,premium_cents,method,cancelled
    2026-01-01,12,36500,daily,2026-02-01
    2026-01-01,12,365000,daily,2026-03-31
    2026-01-31,1,2800,daily,2026-02-28
    2026-01-10,2,600,rule of 78,2026-03-10
    2026-01-10,2,101,24ths,2026-02-10
    2025-11-01,12,2400,24ths,2025-12-31
    2026-02-01,12,2400,24ths,2026-04-01

    """
  tables = """
    Unearned premium at each month's end

    Written   2026-01   2026-02  2026-03
    2026-01  3,703.76  3,060.00     0.00
    2026-02         -     23.00    21.00
    Reserve  3,703.76  3,083.00    21.00

    Roll-forward of the reserve

    Month      2026-01   2026-02   2026-03     Total
    Opening       0.00  3,703.76  3,083.00      0.00
    Written   4,050.01     24.00      0.00  4,074.01
    Earned      346.25    310.25    302.00    958.50
    Returned      0.00    334.51  2,760.00  3,094.51
    Closing   3,703.76  3,083.00     21.00     21.00

    """
  summary = "policies: 7, cancelled: 7, premium: 4,098.01, written: 2025-11-01 to 2026-02-01"
  expect run(book, "--from 2026-01 --to 2026-03 --roll-forward") == success(tables, summary)
}

test "a policy may be written or cancelled on a leap day" with scenarios {
  book = """
    written,term_months,premium_cents,method,cancelled
    2028-01-31,1,2900,daily,
    2028-02-29,12,36500,daily,
    2028-01-01,12,36600,daily,2028-02-29

    """
  tables = """
    Unearned premium at each month's end

    Written  2028-01  2028-02  2028-03
    2028-01   363.00     0.00     0.00
    2028-02        -   364.00   333.00
    Reserve   363.00   364.00   333.00

    Roll-forward of the reserve

    Month     2028-01  2028-02  2028-03   Total
    Opening      0.00   363.00   364.00    0.00
    Written    395.00   365.00     0.00  760.00
    Earned      32.00    57.00    31.00  120.00
    Returned     0.00   307.00     0.00  307.00
    Closing    363.00   364.00   333.00  333.00

    """
  summary = "policies: 3, cancelled: 1, premium: 760.00, written: 2028-01-01 to 2028-02-29"
  expect run(book, "--from 2028-01 --to 2028-03 --roll-forward") == success(tables, summary)
}

test "a wrong cancellation stops the run, whatever the range" with scenarios {
  outside = "cancelled must be from the writing date to the expiry date"
  expect_refused(
    "{header},cancelled\n2026-01-15,12,2400,24ths,\n2027-06-15,12,2400,24ths,2027-06-14\n",
    "line 3: {outside}",
  )
  expect_refused("{header},cancelled\n2026-01-31,1,2400,24ths,2026-03-01\n", "line 2: {outside}")
}

test "a second column of cancellations stops the run" with scenarios {
  expect_refused(
    "{header},cancelled,Canceled\n2026-01-15,12,2400,24ths,,\n",
    "line 1: the header has more than one column cancelled or canceled",
  )
}

test "the roll-forward follows the table, and changes neither it nor the picture" with scenarios {
  out = each("map.svg", "map.ppm")
  tables = cancelled_table + """

    Roll-forward of the reserve

    Month      2026-01   2026-02   2026-03   2026-04     Total
    Opening       0.00  2,648.00  3,160.00  2,512.00      0.00
    Written   2,765.00    808.00      0.00      0.00  3,573.00
    Earned      117.00    296.00    282.00    160.00    855.00
    Returned      0.00      0.00    366.00  1,800.00  2,166.00
    Closing   2,648.00  3,160.00  2,512.00    552.00    552.00

    """
  options = "{to_april} --roll-forward"
  expect run(cancelled_book, options, out) == success(tables, cancelled_summary)
  expect saved_heatmap(cancelled_book, options, out) == saved_heatmap(cancelled_book, to_april, out)
}

test "the roll-forward needs no cancellations, and opens with the month before" with scenarios {
  book = """
    written,term_months,premium_cents,method
    2025-01-20,12,2400,24ths
    2025-12-01,12,36500,daily
    2026-02-28,1,5000,rule of 78
    2026-03-01,12,99900,daily

    """
  tables = """
    Unearned premium at each month's end

    Written  2026-01  2026-02
    2025-12   303.00   275.00
    Reserve   303.00   275.00

    Roll-forward of the reserve

    Month     2026-01  2026-02   Total
    Opening    335.00   303.00  335.00
    Written      0.00    50.00   50.00
    Earned      32.00    78.00  110.00
    Returned     0.00     0.00    0.00
    Closing    303.00   275.00  275.00

    """
  summary = "policies: 4, cancelled: 0, premium: 1,438.00, written: 2025-01-20 to 2026-03-01"
  expect run(book, "--from 2026-01 --to 2026-02 --roll-forward") == success(tables, summary)
}
