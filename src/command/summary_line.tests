// The line on standard error, which lets the analyst check the file against her ledger.
import server/scenarios
import ../main { refund_header, run, success }

test "a mistyped year shows on standard error, whatever the range" with scenarios {
  book = """
    {refund_header}
    2026-01-31,12,36500,daily,2026-02-02,36500
    2062-01-01,12,36500,daily,,
    0026-01-01,12,36500,daily,,

    """
  tables = """
    Unearned premium at each month's end

    Written  2026-01  2026-02
    2026-01   364.00     0.00
    Reserve   364.00     0.00

    """
  summary = "policies: 3, cancelled: 1, premium: 1,095.00, written: 0026-01-01 to 2062-01-01"
  expect run(book, "--from 2026-01 --to 2026-02") == success(tables, summary)
}

test "a file that's cut short shows in the premium on standard error" with scenarios {
  book = "written,term_months,method,premium_cents\n2026-01-01,12,daily,365"
  tables = """
    Unearned premium at each month's end

    Written  2026-01  2026-02
    2026-01     3.34     3.06
    Reserve     3.34     3.06

    """
  summary = "policies: 1, cancelled: 0, premium: 3.65, written: 2026-01-01 to 2026-01-01"
  expect run(book, "--from 2026-01 --to 2026-02") == success(tables, summary)
}

test "a file with no policies has no dates on standard error" with scenarios {
  book = "written,term_months,method,premium_cents\n"
  tables = "Unearned premium at each month's end\n\nWritten  2026-01\nReserve     0.00\n"
  expect run(book, "--from 2026-01 --to 2026-01")
    == success(tables, "policies: 0, cancelled: 0, premium: 0.00")
}

test "a file with no policies still has a roll-forward and a picture" with scenarios {
  book = """

    {refund_header}


    """
  tables = """
    Unearned premium at each month's end

    Written  2026-01  2026-02
    Reserve     0.00     0.00

    Roll-forward of the reserve

    Month     2026-01  2026-02  Total
    Opening      0.00     0.00   0.00
    Written      0.00     0.00   0.00
    Earned       0.00     0.00   0.00
    Returned     0.00     0.00   0.00
    Closing      0.00     0.00   0.00

    """
  summary = "policies: 0, cancelled: 0, premium: 0.00"
  expect run(book, "--from 2026-01 --to 2026-02 --roll-forward", "map.ppm")
    == success(tables, summary)
}

// There are few of these, so that a drawn file often repeats one. Some are in no month of the
// range.
table Entry | written: Str | premium: Int | cancelled: Str | refund: Str {
  in_force  | "2026-01-15" | 36_500       | ""             | ""
  same_day  | "2026-01-15" | 1            | "2026-01-15"   | ""
  refunded  | "2026-01-02" | 100_000      | "2026-02-10"   | "100000"
  free      | "2026-02-28" | 0            | ""             | "0"
  ancient   | "0026-12-31" | 250          | "0027-12-31"   | "0"
  to_come   | "2062-01-01" | 99_999_999   | "2062-06-01"   | ""
}

test "the line on standard error counts each of the file's policies once" (
  lines: List<Entry?>,
  rolls_forward: Bool,
) with scenarios {
  var text = "{refund_header}\n"
  for line in lines {
    if line is some(it) {
      text.add("{it.written},12,{it.premium},daily,{it.cancelled},{it.refund}")
    }

    text.add("\n")
  }

  entries = lines.filter_map(line => line)
  cents = entries.sum(it => it.premium)
  var expected = "policies: {entries.size}, cancelled: {entries.count(it => it.cancelled != "")}"
    + ", premium: {(cents / 100).with_commas()}.{(cents % 100).zero_pad(2)}"
  dates = entries.map(it => "{it.written}").sorted()
  if not dates.is_empty() {
    expected.add(", written: {dates[0]} to {dates[dates.size - 1]}")
  }

  flag = if rolls_forward { "--roll-forward" } else { "" }
  outcome = run(text, "--from 2026-01 --to 2026-03 {flag}")
  expect outcome.exit_code == 0 and outcome.stderr == "{expected}\n"
}
