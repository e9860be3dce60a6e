import server/scenarios { CommandResult, run_command, write_file }

const book = """
  written,term_months,premium_cents,method
  2026-03-10,6,100000,rule of 78
  2026-01-15,12,36500,daily
  2025-12-01,2,10001,24ths
  2026-01-31,12,240000,24ths
  """

const printed = """
  Unearned premium at each month's end

  Written   2026-01   2026-02   2026-03
  2025-12     25.00      0.00      0.00
  2026-01  2,648.00  2,420.00  2,189.00
  2026-03         -         -    714.29
  Reserve  2,673.00  2,420.00  2,903.29

  """

const quarter = "--from 2026-01 --to 2026-03"

fn with_book(scene: fn()) {
  scenarios.run(main, autostart: false, files: [("book.csv", book)], scene)
}

fn failure(message: Str) -> CommandResult {
  CommandResult { exit_code: 1, stderr: "unearned: {message}\n" }
}

fn expect_usage_error(arguments: Str, message: Str) {
  outcome = run_command(arguments)
  expect outcome.exit_code == 2 and outcome.stdout == ""
  expect outcome.stderr.contains(message)
}

test "prints the reserve table" with scenarios {
  with_book(() => {
    expect run_command("book.csv {quarter}") == CommandResult { stdout: printed }
  })
}

test "a month with no business has a reserve of zero" with scenarios {
  with_book(() => {
    expect run_command("book.csv --from 2020-01 --to 2020-01").stdout
      .ends_with("\nWritten  2020-01\nReserve     0.00\n")
  })
}

test "a file that can't be read prints no table" with scenarios {
  with_book(() => {
    expect run_command("gone.csv {quarter}") == failure("\"gone.csv\": no such file or folder")
    write_file("bad.csv", "{book}\n2026-01-01,12,100,weekly")
    expect run_command("bad.csv {quarter}")
      == failure("bad.csv: line 6: method must be daily, 24ths or rule of 78")
  })
}

test "a wrong range is refused" with scenarios {
  with_book(() => {
    expect_usage_error("book.csv --from 2026-03 --to 2026-01", "--from is after --to")
    expect_usage_error("book.csv --from 2026-13 --to 2027-01", "--from")
    expect_usage_error("book.csv --from 2026-01", "--to")
  })
}
