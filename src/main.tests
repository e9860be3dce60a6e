import server/scenarios { CommandResult, read_file, read_file_bytes, run_command, write_file }

pub const sample_book = """
  written,term_months,premium_cents,method
  2026-03-10,6,100000,rule of 78
  2026-01-15,12,36500,daily
  2025-12-01,2,10001,24ths
  2026-01-31,12,240000,24ths
  """

const printed = """
  Unearned premium at each month's end

  Written   2026-01   2026-02   2026-03
  2025-12     25.00      0.00      0.00
  2026-01  2,648.00  2,420.00  2,189.00
  2026-03         -         -    714.29
  Reserve  2,673.00  2,420.00  2,903.29

  """

const book_summary =
  "policies: 4, cancelled: 0, premium: 3,865.01, written: 2025-12-01 to 2026-03-10\n"

pub const header = "written,term_months,premium_cents,method"
pub const refund_header = "written,term_months,premium_cents,method,cancelled,refund_cents"

const quarter = "--from 2026-01 --to 2026-03 --out map.svg"

fn with_book(scene: fn()) {
  scenarios.run(main, autostart: false, files: [("book.csv", sample_book)], scene)
}

fn failure(message: Str) -> CommandResult {
  CommandResult { exit_code: 1, stderr: "unearned: {message}\n" }
}

// Runs a scene on a new machine, on which book.csv holds these policies.
fn with_policies(policies: Str, scene: fn()) {
  scenarios.run(main, autostart: false, files: [("book.csv", policies)], scene)
}

pub fn run(policies: Str, options: Str, out: Str = "map.svg") -> CommandResult {
  var outcome = CommandResult {}
  with_policies(policies, () => { outcome = run_command("book.csv {options} --out {out}") })
  outcome
}

pub fn saved_heatmap(policies: Str, options: Str, out: Str) -> List<u8> {
  var saved = List<u8>()
  with_policies(policies, () => {
    expect run_command("book.csv {options} --out {out}").exit_code == 0
    saved = read_file_bytes("{out}") else panic("it wasn't saved")
  })

  saved
}

pub fn success(tables: Str, summary: Str) -> CommandResult {
  CommandResult { stdout: tables, stderr: "{summary}\n" }
}

// A refused file gives only its message, with or without the roll-forward. It makes no heatmap, and
// leaves an old one as it was.
pub fn expect_refused(policies: Str, message: Str) {
  with_policies(policies, () => {
    for old_heatmap in [none, "last month's"] {
      if old_heatmap is some(text) { write_file("map.svg", text) }
      for flag in ["", "--roll-forward"] {
        expect run_command("book.csv --from 2026-01 --to 2026-02 --out map.svg {flag}")
          == failure("book.csv: {message}")
        expect read_file("map.svg") == old_heatmap
      }
    }
  })
}

fn expect_usage_error(arguments: Str, message: Str) {
  outcome = run_command(arguments)
  expect outcome.exit_code == 2 and outcome.stdout == ""
  expect outcome.stderr.contains(message) and not outcome.stderr.contains("policies: ")
}

test "prints the reserve table and saves the heatmap" with scenarios {
  with_book(() => {
    expect run_command("book.csv {quarter}")
      == CommandResult { stdout: printed, stderr: book_summary }
    saved = read_file("map.svg") else panic("it wasn't saved")
    expect saved.starts_with("<svg ") and saved.ends_with("</svg>\n")
    expect saved.contains(">2,903.29</text>")
  })
}

test "saves a PPM if the name ends in that" with scenarios {
  with_book(() => {
    expect run_command("book.csv --from 2026-01 --to 2026-03 -o map.PPM")
      == CommandResult { stdout: printed, stderr: book_summary }
    saved = read_file_bytes("map.PPM") else panic("it wasn't saved")
    expect saved.starts_with("P6\n")
  })
}

test "a month with no business has a reserve of zero" with scenarios {
  with_book(() => {
    expect run_command("book.csv --from 2020-01 --to 2020-01 -o map.svg").stdout
      .ends_with("\nWritten  2020-01\nReserve     0.00\n")
  })
}

test "a file that's missing gives no table and no heatmap" with scenarios {
  with_book(() => {
    expect run_command("gone.csv {quarter}") == failure("\"gone.csv\": no such file or folder")
    expect read_file("map.svg") is none
  })
}

test "a wrong range is refused" with scenarios {
  with_book(() => {
    expect_usage_error("book.csv --from 2026-03 --to 2026-01 -o map.svg", "--from is after --to")
    expect_usage_error("book.csv --from 2026-13 --to 2027-01 -o map.svg", "--from")
    expect_usage_error("book.csv --from 2026-01 -o map.svg", "--to")
  })
}

test "a range of 600 months is accepted" with scenarios {
  with_book(() => {
    write_file("one.csv", "written,term_months,premium_cents,method\n2026-01-15,12,2400,24ths\n")
    var months = "", amounts = ""
    for at in 0..600 {
      months.add("  {2026 + at / 12}-{(at % 12 + 1).zero_pad(2)}")
      amounts.add("{max(23 - 2 * at, 0)}.00".pad_start(9))
    }

    expect run_command("one.csv --from 2026-01 --to 2075-12 --out map.svg") == CommandResult {
      stdout: "Unearned premium at each month's end\n\n"
        + "Written{months}\n2026-01{amounts}\nReserve{amounts}\n",
      stderr: "policies: 1, cancelled: 0, premium: 24.00, written: 2026-01-15 to 2026-01-15\n",
    }
  })
}

test "a longer range is refused in either format, before the policies are read" with scenarios {
  with_book(() => {
    out = each("map.svg", "map.ppm")
    write_file("{out}", "last month's")
    for range in [
      "2026-01 --to 2076-01",
      "2026-12 --to 2076-12",
      "2026-01 --to 3026-12",
      "0000-01 --to 9999-12",
    ] {
      for input in ["book.csv", "gone.csv"] {
        expect_usage_error("{input} --from {range} --out {out}", "600 valuation months at most")
      }
    }

    expect read_file("{out}") == "last month's"
  })
}

test "a term or a writing date may be far outside the range" with scenarios {
  with_book(() => {
    write_file("old.csv", "written,term_months,premium_cents,method\n1926-01-15,2400,4800,24ths")
    expect run_command("old.csv {quarter}").stdout
      .ends_with("\n1926-01    23.99    23.97    23.95\nReserve    23.99    23.97    23.95\n")
  })
}

test "the heatmap is only saved in a known format, and never over the policies" with scenarios {
  with_book(() => {
    expect_usage_error("book.csv --from 2026-01 --to 2026-03 -o map.png", "--out must end in")
    expect_usage_error("book.csv --from 2026-01 --to 2026-03 -o svg", "--out must end in")
    write_file("map.svg", sample_book)
    expect_usage_error("./map.svg {quarter}", "--out is the file of policies")
    expect read_file("map.svg") == sample_book
  })
}

test "a heatmap that can't be saved is a failure" with scenarios {
  with_book(() => {
    expect run_command("book.csv --from 2026-01 --to 2026-03 -o gone/map.svg")
      == failure("\"gone/map.svg\": no such file or folder")
  })
}

test "a small row is printed in full beside a large one" with scenarios {
  with_book(() => {
    write_file(
      "book.csv",
      """
        written,term_months,premium_cents,method
        2026-01-01,12,500000000,daily
        2026-02-01,12,1900000,daily

        """,
    )
    outcome = run_command("book.csv --from 2026-01 --to 2027-12 --out map.ppm")
    expect outcome.exit_code == 0
      and outcome.stderr
        == "policies: 2, cancelled: 0, premium: 5,019,000.00, written: 2026-01-01 to 2026-02-01\n"
    expect outcome.stdout.lines()[4].words().list().join(" ")
      == "2026-02 - 17,542.47 15,928.77 14,367.12 12,753.42 11,191.78 9,578.08 7,964.38 6,402.74"
        + " 4,789.04 3,227.40 1,613.70{" 0.00".repeat(12)}"
  })
}

test "the help mentions the roll-forward and the optional columns" with scenarios {
  with_book(() => {
    help = run_command("--help")
    expect help.exit_code == 0
    expect help.stdout.contains("--roll-forward") and help.stdout.contains("cancelled")
    expect help.stdout.contains("refund_cents")
  })
}
