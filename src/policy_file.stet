// Reads the analyst's CSV file of policies.
import csv
import time { Date }
import ./earning { Cents, Method, Policy, Term }

const columns: List<Text> = ["written", "term_months", "premium_cents", "method"]

pub table Problem  | message: LogLine {
  missing_column   | "the header needs the columns written, term_months, premium_cents and method"
  bad_date         | "written must be a date, such as 2026-01-15"
  bad_term         | "term_months must be a whole number, 1 or more"
  late_expiry      | "the policy runs past the year 9999"
  bad_premium      | "premium_cents must be a whole number of cents, from 0 to 2^63 - 1"
  bad_method       | "method must be daily, 24ths or rule of 78"
  policy_in_quotes | "a quote runs on over another policy's line"
  total_too_high   | "the premiums add up to more than 2^63 - 1 cents"
}

pub data InvalidLine { line: Int, problem: Problem }

InvalidLine is Shown {
  fn text(self) -> LogLine { "line {@line}: {@problem.message}" }
}

// Fails at the first line that's wrong, since a reserve that leaves a policy out would mislead.
pub fn parse(text: Str) -> List<Policy> {
  spec rows = csv.table_of(csv.without_bom(text, true), ',')
  spec names = (rows.first() else []).map(name => name.trim().lower_ascii())

  // Each line after the header that isn't empty is one policy, whatever quotes the file has.
  claim if succeeds { result.size == text.lines().count(line => line != "") - 1 }

  // Each row after the header gives one policy, in order, and that's the policy which it spells.
  claim if succeeds { result.size == rows.size - 1 }
  claim if succeeds {
    every at, policy in result { spells(names, rows[at + 1], policy) }
  }

  claim if succeeds { earning.total_fits(result) }

  var reader = csv.named_reader(text, ',')

  // This comes before the names are trimmed, which could take away a line break.
  if hides_policy(reader.names) {
    fail InvalidLine { line: reader.line, problem: :policy_in_quotes }
  }

  reader.rename_columns(name => name.trim().lower_ascii())
  if not columns.all(name => reader.names.has(name)) {
    fail InvalidLine { line: reader.line, problem: :missing_column }
  }

  prove reader.names == names
  prove csv.table_of(reader.remaining(), ',') == rows[1..]
  read_policies(reader)
}

fn read_policies(take reader: csv.Reader) -> List<Policy> {
  proved require reader.separator_byte() == ',' and not reader.is_exact()
  spec rows = csv.table_of((old reader).remaining(), ',')
  claim if succeeds { result.size == rows.size }
  claim if succeeds {
    every at, policy in result { spells((old reader).names, rows[at], policy) }
  }

  claim if succeeds { earning.total_fits(result) }

  var policies = List<Policy>(), total = 0
  while reader.next() {
    invariant total == policies.sum(policy => policy.premium)

    // Each row that's been read has its policy, and the reader is at the next one.
    invariant every at, policy in policies { spells(reader.names, rows[at], policy) }
    invariant csv.table_of(reader.remaining(), ',') == rows[policies.size..]

    line = reader.line
    policy = parse_row(reader) catch problem { fail InvalidLine { line, problem } }
    total = total.checked_add(policy.premium)
      else fail InvalidLine { line, problem: :total_too_high }
    policies.push(policy)
  }

  policies
}

// True if a row with these cells, under these column names, describes the policy.
spec fn spells(names: [[u8]], cells: [[u8]], policy: Policy) -> Bool {
  time.parsed_date(value_under("written", names, cells)) == policy.written
    and parsed_int(value_under("term_months", names, cells)) == policy.term
    and parsed_int(value_under("premium_cents", names, cells)) == policy.premium
    and value_under("method", names, cells).lower_ascii().replace("-", " ") == match policy.method {
      :daily => "daily"
      :twenty_fourths => "24ths"
      :rule_of_78 => "rule of 78"
    }
}

spec fn value_under(column: [u8], names: [[u8]], cells: [[u8]]) -> [u8] {
  at = names.find_where(name => name == column) else return []
  if at < cells.size { cells[at].trim() } else { [] }
}

fn parse_row(row: csv.Reader) -> Policy {
  claim if succeeds { spells(row.names, row.row, result) }

  if hides_policy(row.row) { fail Problem.policy_in_quotes }
  written = Date.parse(cell(row, "written")) else fail Problem.bad_date
  months = cell(row, "term_months").to_int() else fail Problem.bad_term
  term = Term.of(months) else fail Problem.bad_term
  if not earning.fits_calendar(written, term) { fail Problem.late_expiry }
  cents = cell(row, "premium_cents").to_int() else fail Problem.bad_premium
  premium = Cents.of(cents) else fail Problem.bad_premium
  method = parse_method(cell(row, "method")) else fail Problem.bad_method
  Policy { written, term, premium, method }
}

// CSV reads all that's between two stray quotes, such as ditto marks, as one cell. If they're on
// different lines, those lines become one row. Either sign of that is enough, since a line may be
// mistyped, or may be short of cells.
fn hides_policy(cells: [Text]) -> Bool {
  cells.any(value => value.has('\n'))
    and (full_lines(cells) > 1 or cells.any(value => runs_over_date_and_method(value)))
}

// How many of a row's lines have enough commas to be a row by themselves.
fn full_lines(cells: [Text]) -> Int {
  cells.join(",").lines().count(line => line.count(",") >= cells.size - 1)
}

const separators = ascii_set(",\n")

fn runs_over_date_and_method(value: Str) -> Bool {
  value.has('\n')
    and value.split_in(separators).any(part => Date.parse(part.trim()) is not none)
    and value.split_in(separators).any(part => parse_method(part.trim()) is not none)
}

fn cell(row: csv.Reader, column: Str) -> Str {
  claim result == value_under(column, row.names, row.row)

  (row.get(column) else panic("the header has every column")).trim()
}

fn parse_method(text: Str) -> Method? {
  label = text.lower_ascii().replace("-", " ")
  Method.all.first_where(method => method.label == label)
}
