// Refunds, which replace the return that a cancellation's method would give.
import server/scenarios
import ../main { expect_refused, refund_header, run, saved_heatmap, success }

test "a refund is returned as it was paid, and changes no table or picture" with scenarios {
  out = each("map.svg", "map.ppm")
  range = "--from 2026-01 --to 2026-04"
  paid = """
    {refund_header}
    2026-01-01,12,36500,daily,2026-03-11,26640
    2026-01-01,12,73000,daily,2026-04-11,

    """
  ignored = paid.replace("refund_cents", "note")
  reserves = """
    Unearned premium at each month's end

    Written   2026-01  2026-02  2026-03  2026-04
    2026-01  1,002.00   918.00   550.00     0.00
    Reserve  1,002.00   918.00   550.00     0.00

    """
  summary = "policies: 2, cancelled: 2, premium: 1,095.00, written: 2026-01-01 to 2026-01-01"
  expect run(ignored, range, out) == success(reserves, summary)
  expect run(paid, range, out) == success(reserves, summary)
  expect saved_heatmap(paid, range, out) == saved_heatmap(ignored, range, out)

  tables = reserves + """

    Roll-forward of the reserve

    Month      2026-01   2026-02  2026-03  2026-04     Total
    Opening       0.00  1,002.00   918.00   550.00      0.00
    Written   1,095.00      0.00     0.00     0.00  1,095.00
    Earned       93.00     84.00   101.60    20.00    298.60
    Returned      0.00      0.00   266.40   530.00    796.40
    Closing   1,002.00    918.00   550.00     0.00      0.00

    """
  expect run(paid, "{range} --roll-forward", out) == success(tables, summary)
}

test "a refund of zero returns nothing, and one before the range isn't counted" with scenarios {
  book = """
    {refund_header}
    2026-01-20,12,240000,24ths,2026-03-05,0
    2026-01-10,12,78000,rule of 78,2026-04-02,40000
    2025-12-01,12,36500,daily,2026-01-15,100
    2026-02-01,6,120000,24ths,,0

    """
  tables = """
    Unearned premium at each month's end

    Written   2026-02   2026-03  2026-04
    2026-01  2,650.00    450.00     0.00
    2026-02  1,100.00    900.00   700.00
    Reserve  3,750.00  1,350.00   700.00

    Roll-forward of the reserve

    Month      2026-02   2026-03   2026-04     Total
    Opening   2,960.00  3,750.00  1,350.00  2,960.00
    Written   1,200.00      0.00      0.00  1,200.00
    Earned      410.00  2,400.00    250.00  3,060.00
    Returned      0.00      0.00    400.00    400.00
    Closing   3,750.00  1,350.00    700.00    700.00

    """
  summary = "policies: 4, cancelled: 3, premium: 4,745.00, written: 2025-12-01 to 2026-02-01"
  expect run(book, "--from 2026-02 --to 2026-04 --roll-forward") == success(tables, summary)
}

test "a refund is used on the writing date, and later that month" with scenarios {
  book = """
     Refund_Cents ,written,term_months,premium_cents,method,canceled
    47500,2026-01-15,12,50000,daily,2026-01-15
     78000 ,2026-02-03,12,78000,rule of 78,2026-02-12
      ,2026-02-10,12,24000,24ths,2026-02-10

    """
  tables = """
    Unearned premium at each month's end

    Written  2026-01  2026-02
    Reserve     0.00     0.00

    Roll-forward of the reserve

    Month     2026-01   2026-02     Total
    Opening      0.00      0.00      0.00
    Written    500.00  1,020.00  1,520.00
    Earned      25.00      0.00     25.00
    Returned   475.00  1,020.00  1,495.00
    Closing      0.00      0.00      0.00

    """
  summary = "policies: 3, cancelled: 3, premium: 1,520.00, written: 2026-01-15 to 2026-02-10"
  expect run(book, "--from 2026-01 --to 2026-02 --roll-forward") == success(tables, summary)
}

test "a refund may take back premium that was earned in an earlier month" with scenarios {
  book = """
    {refund_header}
    2026-01-31,12,36500,daily,2026-02-02,36500
    2026-01-31,12,36500,24ths,2026-02-02,36300
    2026-01-01,12,36500,rule of 78,2026-07-01,18400

    """
  tables = """
    Unearned premium at each month's end

    Written   2026-01  2026-02  2026-03  2026-04  2026-05  2026-06  2026-07
    2026-01  1,022.64   257.37   210.58   168.46   131.03    98.27     0.00
    Reserve  1,022.64   257.37   210.58   168.46   131.03    98.27     0.00

    Roll-forward of the reserve

    Month      2026-01   2026-02  2026-03  2026-04  2026-05  2026-06  2026-07     Total
    Opening       0.00  1,022.64   257.37   210.58   168.46   131.03    98.27      0.00
    Written   1,095.00      0.00     0.00     0.00     0.00     0.00     0.00  1,095.00
    Earned       72.36     37.27    46.79    42.12    37.43    32.76   -85.73    183.00
    Returned      0.00    728.00     0.00     0.00     0.00     0.00   184.00    912.00
    Closing   1,022.64    257.37   210.58   168.46   131.03    98.27     0.00      0.00

    """
  summary = "policies: 3, cancelled: 3, premium: 1,095.00, written: 2026-01-01 to 2026-01-31"
  expect run(book, "--from 2026-01 --to 2026-07 --roll-forward") == success(tables, summary)
}

test "a negative Earned or Total is printed with its sign" with scenarios {
  book = """
    {refund_header}
    2026-01-31,12,1825,daily,2026-02-02,1825
    2026-03-10,1,250000,rule of 78,2026-04-10,250000

    """
  tables = """
    Unearned premium at each month's end

    Written  2026-02  2026-03  2026-04
    Reserve     0.00     0.00     0.00

    Roll-forward of the reserve

    Month     2026-02   2026-03    2026-04     Total
    Opening     18.20      0.00       0.00     18.20
    Written      0.00  2,500.00       0.00  2,500.00
    Earned      -0.05  2,500.00  -2,500.00     -0.05
    Returned    18.25      0.00   2,500.00  2,518.25
    Closing      0.00      0.00       0.00      0.00

    """
  summary = "policies: 2, cancelled: 2, premium: 2,518.25, written: 2026-01-31 to 2026-03-10"
  expect run(book, "--from 2026-02 --to 2026-04 --roll-forward") == success(tables, summary)
}

test "the largest premium may be earned and then refunded whole" with scenarios {
  book = """
    {refund_header}
    2026-01-10,1,9223372036854775807,rule of 78,2026-02-10,9223372036854775807

    """
  tables = """
    Unearned premium at each month's end

    Written  2026-02
    Reserve     0.00

    Roll-forward of the reserve

    Month                        2026-02                       Total
    Opening                         0.00                        0.00
    Written                         0.00                        0.00
    Earned    -92,233,720,368,547,758.07  -92,233,720,368,547,758.07
    Returned   92,233,720,368,547,758.07   92,233,720,368,547,758.07
    Closing                         0.00                        0.00

    """
  summary = "policies: 1, cancelled: 1, premium: 92,233,720,368,547,758.07"
    + ", written: 2026-01-10 to 2026-01-10"
  expect run(book, "--from 2026-02 --to 2026-02 --roll-forward") == success(tables, summary)
}

const annual = "2026-01-01,12,36500,daily"
const bad_amount = "refund_cents must be empty or a whole number of cents, from 0 to the premium"

test "a refund above the premium stops the run, whatever the range" with scenarios {
  to_come = "2026-06-01,12,36500,daily,2026-06-01,36501"
  expect_refused("{refund_header}\n{annual},2026-01-01,36500\n{to_come}\n", "line 3: {bad_amount}")
  expect_refused(
    "{refund_header}\n{annual},2026-03-11,36500\n{annual},2026-03-11,36501\n",
    "line 3: {bad_amount}",
  )
}

test "a wrong refund is reported before a cancellation that's outside the term" with scenarios {
  expect_refused("{refund_header}\n{annual},2027-01-02,36501\n", "line 2: {bad_amount}")
}

test "a refund that isn't in whole cents stops the run" with scenarios {
  expect_refused("{refund_header}\n{annual},2026-03-11,266.40\n", "line 2: {bad_amount}")
}

test "a refund above zero stops the run if its policy isn't cancelled" with scenarios {
  expect_refused(
    "{refund_header}\n{annual},,0\n{annual},,\n{annual},,1\n",
    "line 4: refund_cents must be empty or 0 for a policy that isn't cancelled",
  )
}

test "a second column of refunds stops the run" with scenarios {
  expect_refused(
    "{refund_header},REFUND_CENTS\n{annual},2026-03-11,100,100\n",
    "line 1: the header has more than one column refund_cents",
  )
}
