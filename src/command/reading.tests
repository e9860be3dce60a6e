// Which files the command reads, and how it refuses the rest.
import server/scenarios
import ../main { expect_refused, header, run, sample_book, success }

test "a wrong policy stops the run, and its line is named" with scenarios {
  expect_refused(
    "{sample_book}\n2026-01-01,12,100,weekly",
    "line 6: method must be daily, 24ths or rule of 78",
  )
  expect_refused(
    "{sample_book}\n2026-01-01,12,-100,daily",
    "line 6: premium_cents must be a whole number of cents, from 0 to 2^63 - 1",
  )
}

test "premiums that add up to more than 2^63 - 1 cents stop the run" with scenarios {
  book = "{header}\n2026-01-15,12,9223372036854775807,daily\n\n2026-02-15,12,1,daily\n"
  expect_refused(book, "line 4: the premiums add up to more than 2^63 - 1 cents")
}

test "an export is read in any order and case, with its repeated lines" with scenarios {
  book = """
    \u{feff}Insured, Method ,premium_cents,written,term_months
    Ames,Rule-of-78, 7800 ,2026-01-15,12
    Ames,Rule-of-78, 7800 ,2026-01-15,12
    Bell,24THS,0,2025-12-01,6
    Cole,24ths,5,2026-02-01,1

    """
  tables = """
    Unearned premium at each month's end

    Written  2026-01  2026-02
    2026-01   132.00   110.00
    2026-02        -     0.03
    Reserve   132.00   110.03

    """
  summary = "policies: 4, cancelled: 0, premium: 156.05, written: 2025-12-01 to 2026-02-01"
  expect run(book, "--from 2026-01 --to 2026-02", "map.PPM") == success(tables, summary)
}

test "ignored columns may share a name" with scenarios {
  book = """
    name,written,term_months,Name,premium_cents,method,name
    Ames,2026-01-15,12,Hull,2400,24ths,999
    Bell,2026-02-01,12,York,36500,daily,daily
    """
  tables = """
    Unearned premium at each month's end

    Written  2026-01  2026-02
    2026-01    23.00    21.00
    2026-02        -   337.00
    Reserve    23.00   358.00

    """
  summary = "policies: 2, cancelled: 0, premium: 389.00, written: 2026-01-15 to 2026-02-01"
  expect run(book, "--from 2026-01 --to 2026-02") == success(tables, summary)
}

test "a required column may not be repeated" with scenarios {
  expect_refused(
    "{header}, Method\n2026-01-15,12,2400,24ths,24ths",
    "line 1: the header repeats written, term_months, premium_cents or method",
  )
}

test "a misnamed column of cancellations or refunds stops the run" with scenarios {
  line = "2026-01-01,12,36500,daily,2026-02-01"
  for name in ["cancelled_on", "cancelled\u{a0}"] {
    expect_refused(
      "{header},{name}\n{line}\n",
      "line 1: the header has no column cancelled, but has \"{name}\"",
    )
  }

  for name in ["refund cents", "Refund Cents"] {
    expect_refused(
      "{header},cancelled,{name}\n{line},100\n",
      "line 1: the header has no column refund_cents, but has \"{name}\"",
    )
  }
}

test "a repeated column is reported before a misnamed one" with scenarios {
  book = """

    {header},cancelled_on,refund_cents,Refund_Cents
    2026-01-01,12,36500,daily,2026-02-01,100,100

    """
  expect_refused(book, "line 2: the header has more than one column refund_cents")
}

test "a name like cancel_reason is ignored beside the proper column" with scenarios {
  book = """
    written,term_months,premium_cents,method,cancel_reason,Canceled,refund_date,refund_cents
    2026-01-01,12,36500,daily,sold,2026-02-01,2026-02-09,100
    2026-01-10,12,24000,24ths,,,,0

    """
  tables = """
    Unearned premium at each month's end

    Written  2026-01  2026-02  2026-03
    2026-01   564.00   210.00   190.00
    Reserve   564.00   210.00   190.00

    Roll-forward of the reserve

    Month     2026-01  2026-02  2026-03   Total
    Opening      0.00   564.00   210.00    0.00
    Written    605.00     0.00     0.00  605.00
    Earned      41.00   353.00    20.00  414.00
    Returned     0.00     1.00     0.00    1.00
    Closing    564.00   210.00   190.00  190.00

    """
  summary = "policies: 2, cancelled: 1, premium: 605.00, written: 2026-01-01 to 2026-01-10"
  expect run(book, "--from 2026-01 --to 2026-03 --roll-forward") == success(tables, summary)
}

test "quoted values on one line are read, with CRLF endings and empty lines" with scenarios {
  lines: List<Text> = [
    "{header},note",
    `2026-01-15,12,36500,daily,"1 High St, Leeds"`,
    "",
    `2026-01-31,1,5000,rule of 78,"6"" pipe"`,
    `2026-02-10,12,7800,"rule of 78",""`,
  ]
  tables = """
    Unearned premium at each month's end

    Written  2026-01  2026-02
    2026-01   348.00   320.00
    2026-02        -    66.00
    Reserve   348.00   386.00

    """
  summary = "policies: 3, cancelled: 0, premium: 493.00, written: 2026-01-15 to 2026-02-10"
  expect run(lines.join("\r\n") + "\r\n", "--from 2026-01 --to 2026-02") == success(tables, summary)
}

test "a space may be inside a value's quotes, but not outside them" with scenarios {
  book = """
    {header}
    2026-01-01,12,36500," daily "
    2026-01-01,12,36500, "daily"

    """
  advice = "put the whole cell in quotes, and double any quote inside it"
  expect_refused(book, "\"an unquoted cell contains a quote, on line 3 ({advice})\"")
}

const line_break = "a quoted value has to end on its own line"

test "stray quotes stop the run, even around a short line and a mistyped date" with scenarios {
  book = """
    {header},note,broker
    2026-01-15,12,2400,24ths,"
    15/01/2026,12,240000,24ths,",Ames

    """
  expect_refused(book, "line 2: {line_break}")
}

test "an address or a column name of two lines is refused, with its first line" with scenarios {
  in_address = """
    {header},address
    2026-01-15,12,2400,24ths,Hull
    2026-02-01,12,36500,daily,"1 High St
    Leeds"
    """
  expect_refused(in_address, "line 3: {line_break}")

  in_name = """
    {header},"broker
    name"
    2026-01-15,12,2400,24ths,Ames
    """
  expect_refused(in_name, "line 1: {line_break}")
}
