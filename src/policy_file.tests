import ./earning { DrawnCover, cancel, policy }

const required_names: List<Text> = ["written", "term_months", "premium_cents", "method"]
const header = "written,term_months,premium_cents,method\n"
const cancelled_header = "written,term_months,premium_cents,method,cancelled\n"
const refund_header = "written,term_months,premium_cents,method,cancelled,refund_cents\n"

// Where a fifth column may go among the four that are required.
type Position = Int where 0 <= it <= 4

fn with_column(take cells: List<Text>, position: Position, value: Text) -> Text {
  cells.insert(position, value)
  cells.join(",")
}

test "any policy that's written out reads back the same" (original: Policy) {
  row = "{original.written},{original.term},{original.premium},{original.method.label}"
  expect parse("{header}{row}") == [Policy { ..original, cancelled: none }]
  cancelled = original.cancelled.map(ending => "{ending.day}") else ""
  expect parse("{cancelled_header}{row},{cancelled}")
    == [if cancelled == "" { original } else { cancel(original, cancelled) }]
  refund = original.cancelled?.refund.map(paid => "{paid}") else ""
  expect parse("{refund_header}{row},{cancelled},{refund}") == [original]
}

test "a spreadsheet's export is read, with its other columns and in any order" {
  text = "\u{feff}Insured, Method ,premium_cents,written,term_months\r\n"
    + "\"Ames, J\",Rule-of-78, 7800 ,2026-01-15,12\r\n\r\nBell,24ths,0,2025-03-01,6\r\n"
  expect parse(text)
    == [policy("2026-01-15", 12, 7800, :rule_of_78), policy("2025-03-01", 6, 0, :twenty_fourths)]
}

table Mistake   | row: Str                                   | problem: Problem {
  no_such_day   | "2026-02-29,12,100,daily"                  | :bad_date
  local_date    | "01/02/2026,12,100,daily"                  | :bad_date
  no_term       | "2026-01-01,0,100,daily"                   | :bad_term
  part_month    | "2026-01-01,1.5,100,daily"                 | :bad_term
  last_year     | "9999-01-01,12,100,daily"                  | :late_expiry
  endless       | "2026-01-01,9223372036854775807,100,daily" | :late_expiry
  below_zero    | "2026-01-01,12,-1,daily"                   | :bad_premium
  dollars       | "2026-01-01,12,100.00,daily"               | :bad_premium
  blank_premium | "2026-01-01,12,,daily"                     | :bad_premium
  huge_premium  | "2026-01-01,12,9223372036854775808,daily"  | :bad_premium
  other_method  | "2026-01-01,12,100,8ths"                   | :bad_method
  huge_total    | "2026-01-01,12,9223372036854775807,daily"  | :total_too_high
}

test "a wrong policy is refused, with its line" {
  mistake = each(Mistake.all)
  expect parse("{header}2026-01-01,12,1,daily\n\n{mistake.row}\n") fails InvalidLine {
    line: 4,
    problem: mistake.problem,
  }
}

// Each row mends the mistake that the one above is refused for, and still has later ones.
table Muddle   | row: Str                                 | problem: Problem {
  from_date    | "x,0,-1,x,x,x"                           | :bad_date
  from_term    | "9999-01-01,0,-1,x,x,x"                  | :bad_term
  from_expiry  | "9999-01-01,12,-1,x,x,x"                 | :late_expiry
  from_premium | "2026-01-01,12,-1,x,x,x"                 | :bad_premium
  from_method  | "2026-01-01,12,100,x,x,x"                | :bad_method
  from_day     | "2026-01-01,12,100,daily,x,x"            | :bad_cancelled
  from_refund  | "2026-01-01,12,100,daily,2030-01-01,x"   | :bad_refund
  high_refund  | "2026-01-01,12,100,daily,2030-01-01,101" | :bad_refund
  from_cover   | "2026-01-01,12,100,daily,2030-01-01,100" | :outside_term
  in_force     | "2026-01-01,12,100,daily,,100"           | :not_cancelled
}

test "a line with several mistakes is refused for the first that's checked" {
  muddle = each(Muddle.all)

  // After this line, any more premium is a mistake too.
  full = "2026-01-01,12,{Int.max_value()},daily,,\n"
  expect parse("{refund_header}{full}{muddle.row}") fails InvalidLine {
    line: 3,
    problem: muddle.problem,
  }
}

test "a header with several mistakes is refused for the first that's checked" {
  required = header.trim()
  doubled = "refund_cents,refund_cents,canceled,cancelled"
  expect parse("{doubled},written,written") fails InvalidLine { line: 1, problem: :repeated_column }
  expect parse("{doubled},method,method") fails InvalidLine { line: 1, problem: :missing_column }
  expect parse("{doubled},{required}") fails InvalidLine { line: 1, problem: :two_cancelled }
  expect parse("cancelled_on,refund_cents,refund_cents,{required}") fails InvalidLine {
    line: 1,
    problem: :two_refunds,
  }

  expect parse("refund, Cancel ,cancelled_on,{required}") fails MisnamedColumn {
    line: 1,
    found: "Cancel",
    expected: "cancelled",
  }
}

expect parse(header).is_empty()
expect parse(each("", "written,method\n")) fails InvalidLine { line: 1, problem: :missing_column }

expect parse("{header}2026-01-01,12,1,000,daily") fails csv.ParseError {
  line: 2,
  kind: :wrong_cell_count,
}

test "a repeat of one of the four names is refused, even if the two columns agree" {
  at = each(0..4)
  var names = copy required_names
  var cells: List<Text> = ["2026-01-15", "12", "2400", "24ths"]
  name = copy names[at]
  value = copy cells[at]
  position = each(0..=4)
  names.insert(position, each(name, name.upper_ascii(), " {name} ", "\"{name}\""))
  cells.insert(position, value)
  text = "{names.join(",")}\n{cells.join(",")}\n"
  expect parse(text) fails InvalidLine { line: 1, problem: :repeated_column }
  expect parse("\n\n{text}") fails InvalidLine { line: 3, problem: :repeated_column }
}

test "the column of cancellations has either spelling, in any case, and may be blank" {
  name = each("cancelled", "canceled", " Canceled ", "\"CANCELLED\"")
  blank = each("", "  ", "\"\"")
  annual = policy("2026-01-15", 12, 100, :daily)
  expect parse(
    "{name},{header} 2026-03-10 ,2026-01-15,12,100,daily\n{blank},2026-01-15,12,100,daily"
  ) == [cancel(annual, "2026-03-10"), annual]
}

test "a header with two columns of cancellations is refused, in either spelling" {
  text = "{each("cancelled", "canceled")},{header.trim()},{each("cancelled", " Canceled")}\n"
  expect parse(text) fails InvalidLine { line: 1, problem: :two_cancelled }
  expect parse("\n{text},2026-01-15,12,100,daily,") fails InvalidLine {
    line: 2,
    problem: :two_cancelled,
  }
}

test "a cancellation that isn't a date is refused" {
  value = each("no", "0", "2026-03", "2026-02-29", "10/03/2026")
  expect parse("{cancelled_header}\n2026-01-15,12,100,daily,{value}") fails InvalidLine {
    line: 3,
    problem: :bad_cancelled,
  }
}

table Cover   | written: Str | term: Term | day_before: Str | expiry: Str  | day_after: Str {
  annual      | "2026-01-15" | 12         | "2026-01-14"    | "2027-01-15" | "2027-01-16"
  from_first  | "2026-01-01" | 1          | "2025-12-31"    | "2026-02-01" | "2026-02-02"
  short_month | "2026-01-31" | 1          | "2026-01-30"    | "2026-02-28" | "2026-03-01"
  leap_year   | "2028-01-31" | 1          | "2028-01-30"    | "2028-02-29" | "2028-03-01"
}

test "a cancellation may be from the writing date to the expiry date, and no further" {
  cover = each(Cover.all)
  method = each(Method.all)
  start = "{cancelled_header}{cover.written},{cover.term},100,{method.label}"
  for day in [cover.written, cover.expiry] {
    expect parse("{start},{day}") == [cancel(policy(cover.written, cover.term, 100, method), day)]
  }

  for day in [cover.day_before, cover.day_after] {
    expect parse("{start},{day}") fails InvalidLine { line: 2, problem: :outside_term }
  }
}

test "the column of refunds may be in any case, and a blank isn't the same as zero" {
  name = each("refund_cents", " Refund_Cents ", "\"REFUND_CENTS\"")
  annual = policy("2026-01-15", 12, 100, :daily)
  rows = [each("", "  ", "\"\""), "0", each("60", " 60 ", "060", "+60", "\"60\"")].map(
    value => "{value},2026-01-15,12,100,daily,2026-03-10"
  )
  expect parse("{name},{cancelled_header}{rows.join("\n")}") == [
    cancel(annual, "2026-03-10"),
    cancel(annual, "2026-03-10", 0),
    cancel(annual, "2026-03-10", 60),
  ]
}

test "a header with two columns of refunds is refused, even if they agree" {
  text =
    "{each("refund_cents", " REFUND_CENTS")},{refund_header}1,2026-01-15,12,9,daily,2026-03-10,1"
  expect parse(text) fails InvalidLine { line: 1, problem: :two_refunds }
  expect parse("\n{text}") fails InvalidLine { line: 2, problem: :two_refunds }
}

test "a refund has to be a whole number of cents, from zero to the premium" {
  value = each("none", "1.00", "1e1", "\"1,0\"", "-1", "101", "9223372036854775808")
  cancelled = each("", "2026-01-15", "2026-03-10")
  expect parse("{refund_header}\n2026-01-15,12,100,daily,{cancelled},{value}") fails InvalidLine {
    line: 3,
    problem: :bad_refund,
  }
}

test "a policy that isn't cancelled has no refund, even in a file with no cancellations" {
  start = each(
    "{refund_header}2026-01-15,12,100,daily,",
    "{header.trim()},refund_cents\n2026-01-15,12,100,daily",
  )
  expect parse("{start},{each("", " ", "0", " 00 ")}") == [policy("2026-01-15", 12, 100, :daily)]
  expect parse("{start},1") fails InvalidLine { line: 2, problem: :not_cancelled }
}

// Each is for a year from 2026-01-15.
table Cancelled | premium: Cents | method: Method  | day: Str     | part: Cents {
  next_month    | 36_500         | :daily          | "2026-02-01" | 34_800
  by_halves     | 2_400          | :twenty_fourths | "2026-03-31" | 2_100
  small         | 100            | :rule_of_78     | "2026-02-28" | 85
  at_expiry     | 36_500         | :daily          | "2027-01-15" | 1_400
  last_month    | 7_800          | :rule_of_78     | "2027-01-01" | 0
}

test "a refund may be part of the premium or all of it, but not a cent more" {
  one = each(Cancelled.all)
  start = "{refund_header}2026-01-15,12,{one.premium},{one.method.label},{one.day}"
  paid = each(one.part, one.part + 1, one.premium)
  expect parse("{start},{paid}")
    == [cancel(policy("2026-01-15", 12, one.premium, one.method), one.day, paid)]
  expect parse("{start},{one.premium + 1}") fails InvalidLine { line: 2, problem: :bad_refund }
}

// This starts from a line of the file, since a drawn Policy only has the refunds that it allows.
test "a cancelled policy may have any refund from zero to its premium, on any day of its term" (
  cover: DrawnCover,
  premium: Cents,
  drawn: Cents,
) {
  stopped = each(cover.stopped(), cover.expiry())
  paid = each(0, drawn % max(premium, 1), premium)
  row = "{cover.written()},{cover.term},{premium},{cover.method.label},{stopped},{paid}"
  expect parse("{refund_header}{row}") == [cancel(cover.policy(premium), "{stopped}", paid)]
}

test "even the largest premium may be refunded whole" {
  most = Int.max_value()
  method = each(Method.all)
  expect parse("{refund_header}2026-01-01,1,{most},{method.label},2026-01-31,{most}")
    == [cancel(policy("2026-01-01", 1, most, method), "2026-01-31", most)]
}

// There are few of these, so that a generated header often repeats one. Each value would pass for a
// policy's.
table Ignored | heading: Str   | value: Str {
  lower       | "name"         | "999"
  upper       | " Name"        | "daily"
  unnamed     | ""             | "6"
  longer      | "written_by"   | "2025-03-01"
  shorter     | "premium"      | "1"
  requested   | "cancelled_on" | "2026-03-01"
  repaid      | "refund"       | "5"
}

test "ignored columns change nothing, wherever they are and whatever names they share" (
  others: List<(Ignored, u8)>,
) {
  var names = copy required_names
  var cells: List<Text> = ["2026-01-15", "12", "2400", "24ths"]

  // These two are only ignored beside the proper column.
  for (other, proper) in [(Ignored.requested, "cancelled"), (Ignored.repaid, "refund_cents")] {
    if others.any(((drawn, _)) => drawn == other) {
      names.push(proper)
      cells.push("")
    }
  }

  for (other, place) in others {
    at = place % (names.size + 1)
    names.insert(at, other.heading)
    cells.insert(at, other.value)
  }

  expect parse("{names.join(",")}\n{cells.join(",")}")
    == [policy("2026-01-15", 12, 2400, :twenty_fourths)]
}

// What may come before or after the word in a column's name. None of them makes the proper name.
const padding: List<Text> = ["", " ", "_on", "is_", "lation date", " cents", "\u{a0}", "\u{feff}"]

test "a name that has cancel or refund in it is refused, unless the proper column is there" (
  before: u8,
  after: u8,
  capitals: u8,
  place: u8,
) {
  (word, proper) = each(("cancel", "cancelled"), ("cancel", "Canceled"), ("refund", "refund_cents"))
  var name = copy padding[before % padding.size]
  for at, letter in word.bytes {
    name.push_char(Char(if ((capitals >> at) & 1) == 1 { letter.upper_ascii() } else { letter }))
  }

  name.add(padding[after % padding.size])
  names = with_column(required_names, place % 5, name)
  cells = with_column(["2026-01-15", "12", "2400", "24ths"], place % 5, "1")
  expect refused_line("\n{names}\n{cells}") == 2
  expect parse("{names},{proper}\n{cells},") == [policy("2026-01-15", 12, 2400, :twenty_fourths)]

  // The other optional column is no substitute.
  other = if word == "cancel" { "refund_cents" } else { "cancelled" }
  expect refused_line("{names},{other}\n{cells},") == 1
}

test "two identical lines are two policies" {
  line = "2026-01-15,12,100,daily\n"
  other = "2026-01-15,12,101,daily\n"
  expect parse("{header}{line}{line}{other}{line}").map(one => one.premium) == [100, 100, 101, 100]
}

// There are few of these, so that a generated file often repeats one.
table Sample | row: Str                  | term: Term | premium: Cents | method: Method {
  annual     | "2026-01-15,12,100,daily" | 12         | 100            | :daily
  short      | "2026-01-15,6,100,daily"  | 6          | 100            | :daily
  free       | "2026-01-15,12,0,daily"   | 12         | 0              | :daily
  by_halves  | "2026-01-15,12,100,24ths" | 12         | 100            | :twenty_fourths
}

test "every line is read, in order, whatever comes before it" (
  lines: List<Sample?>,
  is_crlf: Bool,
) {
  ending = if is_crlf { "\r\n" } else { "\n" }
  expect parse(header + lines.map(line => "{line?.row else ""}").join(ending))
    == lines
      .filter_map(line => line)
      .map(one => policy("2026-01-15", one.term, one.premium, one.method))
}

test "the premiums may add up to exactly 2^63 - 1 cents, and no more" {
  full = "{header}2026-01-15,12,{Int.max_value() - 1},daily\n2026-02-15,12,1,daily\n"
  expect parse(full).map(one => one.premium) == [Int.max_value() - 1, 1]
  expect parse("{full}2026-03-15,12,1,daily") fails InvalidLine {
    line: 4,
    problem: :total_too_high,
  }
}

fn expect_stray_quote_on(line: Int, text: Str) {
  expect parse(text) fails InvalidLine { line, problem: :line_break }
}

test "a policy can't vanish between two stray quotes, such as ditto marks" {
  after_a_good_line = """
    written,term_months,premium_cents,method,insured
    2026-01-15,12,100,daily,Ames
    2026-01-16,12,200,daily,"
    2026-01-17,12,300,24ths,"
    """
  expect_stray_quote_on(3, after_a_good_line)

  in_a_middle_column = """
    written,term_months,insured,premium_cents,method
    2026-01-16,12,",200, Rule-of-78\r
    2026-01-17,12,",300,daily
    """
  expect_stray_quote_on(2, in_a_middle_column)

  around_a_typo = """
    written,term_months,premium_cents,method,insured
    2026-01-15,12,2400,24ths,"
    {each("2026-02-30,12,240000,24ths", "2026-01-30,12,240000,24th")},"
    """
  expect_stray_quote_on(2, around_a_typo)

  ending_a_short_line = """
    written,term_months,premium_cents,method,insured,broker
    2026-01-15,12,2400,24ths,"
    2026-01-30,12,240000,24ths,",Bell
    """
  expect_stray_quote_on(2, ending_a_short_line)

  in_the_header = """
    written,term_months,premium_cents,method,"insured
    2026-01-15,12,100,daily,Ames"
    """
  expect_stray_quote_on(1, in_the_header)

  ending_the_header = """
    written,term_months,premium_cents,method,"
    2026-01-15,12,240000,24ths,"
    """
  expect_stray_quote_on(1, ending_the_header)
}

// Which of a line's values are written in a way that can't be read.
data Typos { date: Bool, term: Bool, premium: Bool, method: Bool }

fn Typos.cells(self) -> List<Text> {
  [
    if @date { "15/01/2026" } else { "2026-01-15" },
    if @term { "1 year" } else { "12" },
    if @premium { "24.00" } else { "2400" },
    if @method { "monthly" } else { "24ths" },
  ]
}

test "no line is lost between two stray quotes, wherever they are and whatever it says" (
  first: Typos,
  between: List<Typos?>,
  last: Typos,
  position: Position,
  opens_in_header: Bool,
  is_crlf: Bool,
) {
  opening = each("\"", "\"Ames")
  closing = each("\"", "Bell\"")
  heading = if opens_in_header { opening } else { "note" }
  var lines: List<Text> = [with_column(required_names, position, heading)]
  if not opens_in_header { lines.push(with_column(first.cells(), position, opening)) }
  for line in between {
    lines.push(line.map(one => with_column(one.cells(), position, "")) else "")
  }

  lines.push(with_column(last.cells(), position, closing))

  text = lines.join(if is_crlf { "\r\n" } else { "\n" })
  opening_line = if opens_in_header { 1 } else { 2 }
  expect parse(text) fails InvalidLine { line: opening_line, problem: :line_break }
}

test "a quoted value on one line may have commas, doubled quotes, or a date and a method" {
  note = each("1 High St, Leeds", "6\"\" pipe", "", "2025-01-15, daily")
  expect parse("note,{header}\"{note}\",2026-01-15,12,100,\"daily\"\n")
    == [policy("2026-01-15", 12, 100, :daily)]
}

test "a line break is refused in any value or column name, at the line where that starts" {
  ending = each("\n", "\r\n")
  line_break = each("\n", "\r\n", "\r", "\n\n")
  var rows: List<List<Text>> = [
    ["written", "term_months", "premium_cents", "method", "address"],
    ["2026-01-15", "12", "100", "daily", "Hull"],
    ["2026-01-15", "12", "100", "daily", "Leeds"],
  ]
  row = each(0..3)
  edit value = rows[row][each(0..5)]

  // At either end of a value, trimming would take the break away.
  value.insert(each(0, 1, value.size), line_break)
  value = "\"{value}\""

  // An empty line comes before each row.
  text = rows.map(cells => ending + cells.join(",")).join(ending)
  expect parse(text) fails InvalidLine { line: 2 * row + 2, problem: :line_break }
}

test "a CR outside quotes is refused too, even at the end of a line" {
  rest = each("Ames\rBell\n", "Ames\r\r\n", "Ames\r")
  expect parse(
    "written,term_months,premium_cents,method,note\n2026-01-15,12,100,daily,{rest}"
  ) fails csv.ParseError { line: 2, kind: :bare_cr }
}

test "a space outside a value's quotes is refused" {
  method = each(" \"rule of 78\"", "\"rule of 78\" ")
  expect parse("{header}2026-01-01,12,36500,{method}\n") fails csv.ParseError { line: 2, .. }
}

test "a line that only looks empty is refused" {
  expect parse("{header}\n{each(" ", "\"\"", "\u{feff}")}\n") fails csv.ParseError {
    line: 3,
    kind: :wrong_cell_count,
  }
}

// How the two ignored columns may be written. Some leave a line short of cells, or give it too
// many.
table Notes   | text: Str                     | is_valid: Bool {
  plain       | ",Ames,"                      | true
  quoted      | ",\"Ames, J\",\"6\"\" pipe\"" | true
  left_out    | ""                            | false
  short_ditto | ",\""                         | false
  first_ditto | ",\",Ames"                    | false
  last_ditto  | ",Ames,\""                    | false
  long_ditto  | ",Ames,Bell,\""               | false
  two_lines   | ",\"1 High St\nLeeds\",Ames"  | false
  carriage    | ",Ames,\"1 High St\rLeeds\""  | false
}

data Line { has_typo: Bool, notes: Notes }

fn Line.written_out(self) -> Text {
  "{if @has_typo { "15/01/2026" } else { "2026-01-15" }},12,2400,24ths{@notes.text}"
}

// The line at which a file is refused, or none if it's accepted.
fn refused_line(text: Str) -> Int? {
  _ = parse(text) catch e {
    return match e {
      InvalidLine(invalid) => invalid.line
      MisnamedColumn(misnamed) => misnamed.line
      csv.ParseError(invalid) => invalid.line
    }
  }

  none
}

test "each line is one policy, or the file is refused at the first that isn't" (
  lines: List<Line?>,
  is_crlf: Bool,
) {
  ending = if is_crlf { "\r\n" } else { "\n" }
  text = "written,term_months,premium_cents,method,note,broker{ending}"
    + lines.map(line => line.map(one => one.written_out()) else "").join(ending)
  first_wrong =
    lines.find_where(line => line is some(one) and (one.has_typo or not one.notes.is_valid))
  if first_wrong is some(at) {
    expect refused_line(text) == at + 2
  } else {
    expect parse(text).size == lines.count(line => line is not none)
  }
}
