// Reads the analyst's CSV file of policies.
part policy_file_terms

import csv
import time { Date }
import ./earning { Cancellation, Cents, Method, Policy, Term }

// The columns that are read, in the order that a header is checked for them. A column with a
// keyword is optional, but a header may only leave it out if none of its names contains that word.
table Column    | spellings: List<Text>     | keyword: Str? | if_repeated: Problem {
  written       | ["written"]               | none          | :repeated_column
  term_months   | ["term_months"]           | none          | :repeated_column
  premium_cents | ["premium_cents"]         | none          | :repeated_column
  method        | ["method"]                | none          | :repeated_column
  cancelled     | ["cancelled", "canceled"] | "cancel"      | :two_cancelled
  refund_cents  | ["refund_cents"]          | "refund"      | :two_refunds
}

fn Column.is_called(self, name: Str) -> Bool { @spellings.has(name) }

fn Column.position_in(self, names: [Text]) -> Int? { names.find_where(name => @is_called(name)) }

fn Column.problem_in(self, names: [Text]) -> Problem? {
  count = names.count(name => @is_called(name))
  if count == 0 and @keyword is none { return :missing_column }
  if count > 1 { @if_repeated } else { none }
}

// If the column is missing, the position of the first name that may have been meant for it.
fn Column.misnamed_in(self, names: [Text]) -> Int? {
  keyword = try @keyword
  if @position_in(names) is not none { return none }
  names.find_where(name => name.contains(keyword))
}

pub table Problem | message: LogLine {
  missing_column  | "the header needs the columns written, term_months, premium_cents and method"
  repeated_column | "the header repeats written, term_months, premium_cents or method"
  two_cancelled   | "the header has more than one column cancelled or canceled"
  two_refunds     | "the header has more than one column refund_cents"
  bad_date        | "written must be a date, such as 2026-01-15"
  bad_term        | "term_months must be a whole number, 1 or more"
  late_expiry     | "the policy runs past the year 9999"
  bad_premium     | "premium_cents must be a whole number of cents, from 0 to 2^63 - 1"
  bad_method      | "method must be daily, 24ths or rule of 78"
  bad_cancelled   | "cancelled must be empty or a date, such as 2026-03-10"
  outside_term    | "cancelled must be from the writing date to the expiry date"
  bad_refund      | "refund_cents must be empty or a whole number of cents, from 0 to the premium"
  not_cancelled   | "refund_cents must be empty or 0 for a policy that isn't cancelled"
  line_break      | "a quoted value has to end on its own line"
  total_too_high  | "the premiums add up to more than 2^63 - 1 cents"
}

pub data InvalidLine { line: Int, problem: Problem }

InvalidLine is Shown {
  fn text(self) -> LogLine { "line {@line}: {@problem.message}" }
}

// The header lacks an optional column, but has a name that may have been meant for it.
pub data MisnamedColumn { line: Int, found: Text, expected: Text }

MisnamedColumn is Shown {
  fn text(self) -> LogLine {
    "line {@line}: the header has no column {@expected}, but has {quoted_line(@found)}"
  }
}

// Each column's position is found once, and not again for every line.
type Header { names: List<Text>, positions: List<Int?> }
  claim @positions.size == Column.all.size
    and every column: Column { @positions[Int(column)] == column.position_in(@names) }

// An optional column that the header leaves out is blank on every line.
fn Header.value(self, column: Column, cells: [Text]) -> Str {
  claim result == value_under(column.spellings, @names, cells)

  at = @positions[Int(column)] else return ""
  cells[at].trim()
}

// Fails at the first line that's wrong, since a reserve that leaves a policy out would mislead.
pub fn parse(text: Str) -> List<Policy> {
  spec filled = text.lines().filter(line => line != "")

  // Each line after the header that isn't empty is one policy, whatever quotes the file has.
  claim if succeeds { result.size == text.lines().count(line => line != "") - 1 }

  // There's no choice of column for any of a policy's values.
  claim if succeeds { has_each_column_once(names_in(filled[0])) }

  // Cancellations and refunds aren't passed over for being under another name.
  claim if succeeds { overlooks_no_column(names_in(filled[0])) }

  // The policies are in order, and each is the one that its line spells.
  claim if succeeds {
    every at, policy in result {
      spells(names_in(filled[0]), csv.cells_of(filled[at + 1], ','), policy)
    }
  }

  // No value or column name runs past its line's end, or holds a CR.
  claim if succeeds {
    every line in filled { is_whole_row(line) }
  }

  claim if succeeds { earning.total_fits(result) }

  lines = text.lines()
  header_at = lines.find_where(line => line != "")
    else fail InvalidLine { line: 1, problem: :missing_column }
  header = read_header(lines[header_at], header_at + 1)

  var policies = List<Policy>(), total = 0
  for at in header_at + 1..lines.size {
    invariant total == policies.sum(policy => policy.premium)

    // The lines so far are the header and one line for each policy, apart from empty ones.
    invariant lines[..at].count(line => line != "") == policies.size + 1
    invariant every i, policy in policies {
      spells(header.names, csv.cells_of(filled[i + 1], ','), policy)
    }

    invariant every i in 0..at { lines[i] == "" or is_whole_row(lines[i]) }

    if lines[at].is_empty() { continue }
    prove filled[policies.size + 1] == lines[at] by {
      filter_join(lines[..at], lines[at..], line => line != "")
      filter_join([lines[at]], lines[at + 1..], line => line != "")
    }

    line = at + 1
    cells = read_cells(lines[at], line)
    if cells.size != header.names.size { fail csv.ParseError { line, kind: :wrong_cell_count } }
    policy = parse_row(header, cells) catch problem { fail InvalidLine { line, problem } }
    total = total.checked_add(policy.premium)
      else fail InvalidLine { line, problem: :total_too_high }
    policies.push(policy)
  }

  policies
}

fn read_header(text: Str, line: Size) -> Header {
  proved require text != ""
  claim if succeeds { is_whole_row(text) and result.names == names_in(text) }
  claim if succeeds {
    has_each_column_once(result.names) and overlooks_no_column(result.names)
  }

  headings = read_cells(text, line)
  names = headings.map(name => name.trim().lower_ascii())
  for column in Column.all {
    if column.problem_in(names) is some(problem) { fail InvalidLine { line, problem } }
  }

  // A misnamed column is only reported if the header has no other mistake.
  for done, column in Column.all {
    invariant every i in 0..done { Column.all[i].misnamed_in(names) is none }

    if column.misnamed_in(names) is some(at) {
      fail MisnamedColumn { line, found: headings[at].trim(), expected: column.name }
    }
  }

  proof checks_are_enough(names)
  Header { names, positions: Column.all.map(column => column.position_in(names)) }
}

// The table of columns agrees with the names that the claims spell out.
proof fn checks_are_enough(names: [Text]) {
  require every column in Column.all {
    column.problem_in(names) is none and column.misnamed_in(names) is none
  }

  claim has_each_column_once(names)
  claim overlooks_no_column(names)

  // The prover only looks at the columns that are named here.
  prove Column.written.problem_in(names) is none
  prove Column.term_months.problem_in(names) is none
  prove Column.premium_cents.problem_in(names) is none
  prove Column.method.problem_in(names) is none
  prove Column.cancelled.problem_in(names) is none
  prove Column.refund_cents.problem_in(names) is none
  prove Column.cancelled.misnamed_in(names) is none
  prove Column.refund_cents.misnamed_in(names) is none
}

// The CSV reader is given one line at a time, so that two stray quotes can't join lines into a row.
fn read_cells(text: Str, line: Size) -> List<Text> {
  proved require text != ""
  claim if succeeds { is_whole_row(text) and result == csv.cells_of(text, ',') }

  // Unlike csv.reader, this one doesn't drop a byte-order mark, which only the file may begin with.
  var reader = csv.reader_with_blank_lines(text, ',')
  _ = reader.next() catch e {
    if e.kind is :unclosed_quote { fail InvalidLine { line, problem: :line_break } }
    fail csv.ParseError { line, kind: e.kind }
  }

  if text.has('\r') { fail InvalidLine { line, problem: :line_break } }
  reader.row
}

fn parse_row(header: Header, cells: [Text]) -> Policy {
  claim if succeeds { spells(header.names, cells, result) }

  written = Date.parse(header.value(:written, cells)) else fail Problem.bad_date
  months = header.value(:term_months, cells).to_int() else fail Problem.bad_term
  term = Term.of(months) else fail Problem.bad_term
  if not earning.fits_calendar(written, term) { fail Problem.late_expiry }
  cents = header.value(:premium_cents, cells).to_int() else fail Problem.bad_premium
  premium = Cents.of(cents) else fail Problem.bad_premium
  method = parse_method(header.value(:method, cells)) else fail Problem.bad_method
  day = parse_cancelled(header.value(:cancelled, cells))
  refund = parse_refund(header.value(:refund_cents, cells), premium)

  // These two are only checked together once both have been read, so a wrong refund is reported
  // before a day that's outside the term.
  Policy { written, term, premium, method, cancelled: cancellation(written, term, day, refund) }
}

fn parse_method(value: Str) -> Method? {
  label = value.lower_ascii().replace("-", " ")
  Method.all.first_where(method => method.label == label)
}

fn parse_cancelled(value: Str) -> Date? {
  claim if succeeds { spells_cancellation(value, result) }

  if value.is_empty() { return none }
  Date.parse(value) else fail Problem.bad_cancelled
}

fn parse_refund(value: Str, premium: Cents) -> Cents? {
  if value.is_empty() { return none }
  cents = value.to_int() else fail Problem.bad_refund
  if cents < 0 or cents > premium { fail Problem.bad_refund }
  cents
}

fn cancellation(
  written: Date,
  term: Term,
  cancelled: Date?,
  refund: Cents?,
) -> Frozen<Cancellation>? {
  if cancelled is some(day) {
    if not earning.can_cancel(written, term, day) { fail Problem.outside_term }
    return Frozen.of(Cancellation { day, refund })
  }

  if refund is some(paid) and paid > 0 { fail Problem.not_cancelled }
  none
}
