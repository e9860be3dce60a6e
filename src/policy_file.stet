// Reads the analyst's CSV file of policies.
import csv
import time { Date }
import ./earning { Cents, Method, Policy, Term }

const columns: List<Text> = ["written", "term_months", "premium_cents", "method"]

pub table Problem | message: LogLine {
  missing_column  | "the header needs the columns written, term_months, premium_cents and method"
  bad_date        | "written must be a date, such as 2026-01-15"
  bad_term        | "term_months must be a whole number, 1 or more"
  late_expiry     | "the policy runs past the year 9999"
  bad_premium     | "premium_cents must be a whole number of cents, from 0 to 2^63 - 1"
  bad_method      | "method must be daily, 24ths or rule of 78"
  total_too_high  | "the premiums add up to more than 2^63 - 1 cents"
}

pub data InvalidLine { line: Int, problem: Problem }

InvalidLine is Shown {
  fn text(self) -> LogLine { "line {@line}: {@problem.message}" }
}

// Fails at the first line that's wrong, since a reserve that leaves a policy out would mislead.
pub fn parse(text: Str) -> List<Policy> {
  var reader = csv.named_reader(text, ',')
  reader.rename_columns(name => name.trim().lower_ascii())
  if not columns.all(name => reader.names.has(name)) {
    fail InvalidLine { line: reader.line, problem: :missing_column }
  }

  var policies = List<Policy>(), total = 0
  while reader.next() {
    line = reader.line
    policy = parse_row(reader) catch problem { fail InvalidLine { line, problem } }

    // No cell or reserve is above this total, so none of them can overflow.
    total = total.checked_add(policy.premium)
      else fail InvalidLine { line, problem: :total_too_high }
    policies.push(policy)
  }

  policies
}

fn parse_row(row: csv.Reader) -> Policy {
  written = Date.parse(cell(row, "written")) else fail Problem.bad_date
  months = cell(row, "term_months").to_int() else fail Problem.bad_term
  term = Term.of(months) else fail Problem.bad_term
  if not earning.fits_calendar(written, term) { fail Problem.late_expiry }
  cents = cell(row, "premium_cents").to_int() else fail Problem.bad_premium
  premium = Cents.of(cents) else fail Problem.bad_premium
  method = parse_method(cell(row, "method")) else fail Problem.bad_method
  Policy { written, term, premium, method }
}

fn cell(row: csv.Reader, column: Str) -> Str {
  (row.get(column) else panic("the header has every column")).trim()
}

fn parse_method(text: Str) -> Method? {
  label = text.lower_ascii().replace("-", " ")
  Method.all.first_where(method => method.label == label)
}
