// The command's outputs, its range of months and its command line. The tests of what's in the file
// of policies are in command/, and use the helpers here.
import server/scenarios { CommandResult, read_file, read_file_bytes, run_command, write_file }

pub const sample_book = """
  written,term_months,premium_cents,method
  2026-03-10,6,100000,rule of 78
  2026-01-15,12,36500,daily
  2025-12-01,2,10001,24ths
  2026-01-31,12,240000,24ths
  """

const sample_table = """
  Unearned premium at each month's end

  Written   2026-01   2026-02   2026-03
  2025-12     25.00      0.00      0.00
  2026-01  2,648.00  2,420.00  2,189.00
  2026-03         -         -    714.29
  Reserve  2,673.00  2,420.00  2,903.29

  """

const sample_summary =
  "policies: 4, cancelled: 0, premium: 3,865.01, written: 2025-12-01 to 2026-03-10"

pub const header = "written,term_months,premium_cents,method"
pub const refund_header = "written,term_months,premium_cents,method,cancelled,refund_cents"

const quarter = "--from 2026-01 --to 2026-03"

// Runs a scene on a new machine that has only these files.
fn with_files(files: [(Str, [u8])], scene: fn()) {
  scenarios.run(main, autostart: false, files: files, scene)
}

fn with_book(policies: Str, scene: fn()) { with_files([("book.csv", policies)], scene) }

pub fn run(policies: Str, options: Str, out: Str = "map.svg") -> CommandResult {
  var outcome = CommandResult {}
  with_book(policies, () => { outcome = run_command("book.csv {options} --out {out}") })
  outcome
}

pub fn saved_heatmap(policies: Str, options: Str, out: Str) -> List<u8> {
  var saved = List<u8>()
  with_book(policies, () => {
    expect run_command("book.csv {options} --out {out}").exit_code == 0
    saved = read_file_bytes("{out}") else panic("it wasn't saved")
  })

  saved
}

pub fn success(tables: Str, summary: Str) -> CommandResult {
  CommandResult { stdout: tables, stderr: "{summary}\n" }
}

fn failure(message: Str) -> CommandResult {
  CommandResult { exit_code: 1, stderr: "unearned: {message}\n" }
}

// A refused file gives only its message, with or without the roll-forward. It makes no heatmap, and
// leaves an old one as it was.
pub fn expect_refused(policies: Str, message: Str) {
  with_book(policies, () => {
    for old_heatmap in [none, "last month's"] {
      if old_heatmap is some(text) { write_file("map.svg", text) }
      for flag in ["", "--roll-forward"] {
        expect run_command("book.csv --from 2026-01 --to 2026-02 --out map.svg {flag}")
          == failure("book.csv: {message}")
        expect read_file("map.svg") == old_heatmap
      }
    }
  })
}

fn expect_usage_error(arguments: Str, message: Str) {
  outcome = run_command(arguments)
  expect outcome.exit_code == 2 and outcome.stdout == ""
  expect outcome.stderr.contains(message) and not outcome.stderr.contains("policies: ")
}

// The table and the heatmap

test "prints the reserve table and saves the heatmap" with scenarios {
  expect run(sample_book, quarter) == success(sample_table, sample_summary)
  saved = saved_heatmap(sample_book, quarter, "map.svg").utf8() else panic("SVG is text")
  expect saved.starts_with("<svg ") and saved.ends_with("</svg>\n")
  expect saved.contains(">2,903.29</text>")
}

test "saves a PPM if the name ends in that" with scenarios {
  expect run(sample_book, quarter, "map.PPM") == success(sample_table, sample_summary)
  expect saved_heatmap(sample_book, quarter, "map.PPM").starts_with("P6\n")
}

test "a small row is printed in full beside a large one" with scenarios {
  book = """
    {header}
    2026-01-01,12,500000000,daily
    2026-02-01,12,1900000,daily

    """
  outcome = run(book, "--from 2026-01 --to 2027-12", "map.ppm")
  expect outcome.exit_code == 0
    and outcome.stderr
      == "policies: 2, cancelled: 0, premium: 5,019,000.00, written: 2026-01-01 to 2026-02-01\n"
  expect outcome.stdout.lines()[4].words().list().join(" ")
    == "2026-02 - 17,542.47 15,928.77 14,367.12 12,753.42 11,191.78 9,578.08 7,964.38 6,402.74"
      + " 4,789.04 3,227.40 1,613.70{" 0.00".repeat(12)}"
}

// The range of months

test "a month with no business has a reserve of zero" with scenarios {
  expect run(sample_book, "--from 2020-01 --to 2020-01").stdout
    .ends_with("\nWritten  2020-01\nReserve     0.00\n")
}

test "a term or a writing date may be far outside the range" with scenarios {
  expect run("{header}\n1926-01-15,2400,4800,24ths", quarter).stdout
    .ends_with("\n1926-01    23.99    23.97    23.95\nReserve    23.99    23.97    23.95\n")
}

test "a range of 600 months is accepted" with scenarios {
  var months = "", amounts = ""
  for at in 0..600 {
    months.add("  {2026 + at / 12}-{(at % 12 + 1).zero_pad(2)}")
    amounts.add("{max(23 - 2 * at, 0)}.00".pad_start(9))
  }

  book = "{header}\n2026-01-15,12,2400,24ths\n"
  tables = "Unearned premium at each month's end\n\n"
    + "Written{months}\n2026-01{amounts}\nReserve{amounts}\n"
  summary = "policies: 1, cancelled: 0, premium: 24.00, written: 2026-01-15 to 2026-01-15"
  expect run(book, "--from 2026-01 --to 2075-12") == success(tables, summary)
}

test "a longer range is refused in either format, before the policies are read" with scenarios {
  out = each("map.svg", "map.ppm")
  with_files([("book.csv", sample_book), (out, "last month's")], () => {
    for range in [
      "2026-01 --to 2076-01",
      "2026-12 --to 2076-12",
      "2026-01 --to 3026-12",
      "0000-01 --to 9999-12",
    ] {
      for input in ["book.csv", "gone.csv"] {
        expect_usage_error("{input} --from {range} --out {out}", "600 valuation months at most")
      }
    }

    expect read_file("{out}") == "last month's"
  })
}

test "a wrong range is refused" with scenarios {
  with_book(sample_book, () => {
    expect_usage_error("book.csv --from 2026-03 --to 2026-01 -o map.svg", "--from is after --to")
    expect_usage_error("book.csv --from 2026-13 --to 2027-01 -o map.svg", "--from")
    expect_usage_error("book.csv --from 2026-01 -o map.svg", "--to")
  })
}

// The files that the command line names, and the help

test "a file that's missing gives no table and no heatmap" with scenarios {
  with_files([], () => {
    expect run_command("gone.csv {quarter} --out map.svg")
      == failure("\"gone.csv\": no such file or folder")
    expect read_file("map.svg") is none
  })
}

test "-o is short for --out" with scenarios {
  with_book(sample_book, () => {
    expect run_command("book.csv {quarter} -o map.PPM") == success(sample_table, sample_summary)
    expect read_file_bytes("map.PPM") is not none
  })
}

test "the heatmap is only saved in a known format" with scenarios {
  with_book(sample_book, () => {
    expect_usage_error("book.csv {quarter} -o map.png", "--out must end in")
    expect_usage_error("book.csv {quarter} -o svg", "--out must end in")
  })
}

test "the heatmap is never saved over the policies" with scenarios {
  with_files([("map.svg", sample_book)], () => {
    expect_usage_error("./map.svg {quarter} --out map.svg", "--out is the file of policies")
    expect read_file("map.svg") == sample_book
  })
}

test "a heatmap that can't be saved is a failure" with scenarios {
  expect run(sample_book, quarter, "gone/map.svg")
    == failure("\"gone/map.svg\": no such file or folder")
}

test "the help mentions the roll-forward and the optional columns" with scenarios {
  with_files([], () => {
    help = run_command("--help")
    expect help.exit_code == 0
    expect help.stdout.contains("--roll-forward") and help.stdout.contains("cancelled")
    expect help.stdout.contains("refund_cents")
  })
}
