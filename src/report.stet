// The reserve table, the roll-forward and the file's summary as text.
import unicode
import ./earning { Cents }
import ./reserve { Table }
import ./roll_forward { RollForward }
import ./summary { Summary }

type Money = Decimal(2)

// Every cent is shown, so that a reader can add up a column and get its total.
pub fn money(amount: Int) -> Text { Money.units(amount).text().with_commas() }

pub fn render(reserves: Table, movements: RollForward?) -> Text {
  var text = reserve_text(reserves)
  if movements is some(rolled) { text.add("\n{roll_forward_text(rolled)}") }
  text
}

pub fn summary_line(file: Summary) -> Text {
  totals = "policies: {file.policies}, cancelled: {file.cancelled}, premium: {money(file.premium)}"
  if file.written is some(span) {
    "{totals}, written: {span.earliest} to {span.latest}\n"
  } else {
    "{totals}\n"
  }
}

fn reserve_text(reserves: Table) -> Text {
  var lines: List<List<Text>> = [line("Written", reserves.months.map(month => "{month}"))]
  for row in reserves.rows { lines.push(line("{row.written}", row.cells.map(cell_text))) }
  lines.push(line("Reserve", reserves.reserves.map(money)))
  titled_table("Unearned premium at each month's end", lines)
}

fn roll_forward_text(rolled: RollForward) -> Text {
  columns = rolled.columns + [rolled.total]
  lines = [
    line("Month", rolled.months.map(month => "{month}") + ["Total"]),
    line("Opening", columns.map(column => money(column.opening))),
    line("Written", columns.map(column => money(column.written))),
    line("Earned", columns.map(column => money(column.earned))),
    line("Returned", columns.map(column => money(column.returned))),
    line("Closing", columns.map(column => money(column.closing))),
  ]
  titled_table("Roll-forward of the reserve", lines)
}

fn titled_table(title: Str, lines: [List<Text>]) -> Text {
  alignments = [unicode.Align.left] + List.filled(lines[0].size - 1, unicode.Align.right)
  "{title}\n\n{unicode.format_table(lines, alignments)}"
}

fn line(heading: Text, cells: List<Text>) -> List<Text> { [heading] + cells }

fn cell_text(cell: Cents?) -> Text {
  if cell is some(amount) { money(amount) } else { "-" }
}
