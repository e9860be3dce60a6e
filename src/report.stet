// The reserve table as text.
import unicode
import ./earning { Cents }
import ./reserve { Table }

type Money = Decimal(2)

// Every cent is shown, so that a reader can add up a column and get its total.
pub fn money(amount: Cents) -> Text { Money.units(amount).text().with_commas() }

pub fn render(reserves: Table) -> Text {
  var lines: List<List<Text>> = [line("Written", reserves.months.map(month => "{month}"))]
  for row in reserves.rows { lines.push(line("{row.written}", row.cells.map(cell_text))) }
  lines.push(line("Reserve", reserves.reserves.map(money)))

  alignments = [unicode.Align.left] + List.filled(reserves.months.size, unicode.Align.right)
  "Unearned premium at each month's end\n\n{unicode.format_table(lines, alignments)}"
}

fn line(heading: Text, cells: List<Text>) -> List<Text> { [heading] + cells }

fn cell_text(cell: Cents?) -> Text {
  if cell is some(amount) { money(amount) } else { "-" }
}
