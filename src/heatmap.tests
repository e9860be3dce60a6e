import ./earning { month, policy }
import ./reserve { sample_table }

fn label_of(picture: Drawing, text: Str) -> Label {
  picture.labels.filter(label => label.text == text).last() else panic("no such label")
}

fn color_at(picture: Drawing, x: Int, y: Int) -> Color {
  top = picture.rectangles.last_where(area => {
    area.x <= x < area.x + area.width and area.y <= y < area.y + area.height
  })

  top?.color else scale.white
}

test "a cell is across from its writing month and under its valuation month, in its own shade" {
  sample = sample_table()
  picture = draw(sample)
  for row in sample.rows {
    y = label_of(picture, "{row.written}").y
    for column, cell in row.cells {
      heading = picture.labels.first_where(label => label.text == "{sample.months[column]}")
        else panic("no heading")
      texts = picture.labels
        .filter(label => label.x == heading.x and label.y == y)
        .map(label => label.text)
      if cell is some(amount) {
        expect color_at(picture, heading.x, y) == scale.shade(amount, 264_800)
        expect texts == [money(amount)]
      } else {
        expect color_at(picture, heading.x, y) == scale.white
        expect texts.is_empty()
      }
    }
  }
}

test "each column ends in its reserve" {
  picture = draw(sample_table())
  under = label_of(picture, "2026-02").x
  expect picture.labels
      .filter(label => label.x == under)
      .sorted_by(label => label.y)
      .map(label => label.text)
    == ["2026-02", "0.00", "2,420.00", "2,420.00"]
  bottom = label_of(picture, "Reserve").y
  expect picture.labels.filter(label => label.y == bottom).map(label => label.text)
    == ["Reserve", "2,673.00", "2,420.00", "2,903.29"]
}

test "the legend runs from zero to the largest cell" {
  picture = draw(sample_table())
  ticks = picture.labels.filter(label => label.y == label_of(picture, "1,324.00").y)
  expect ticks.map(label => label.text) == ["0.00", "1,324.00", "2,648.00"]
  expect color_at(picture, ticks[0].x, legend_top) == scale.shade(0, 1)
  expect color_at(picture, ticks[2].x - 1, legend_top) == scale.shade(1, 1)
}

// The left, top, right and bottom of a label's room.
fn bounds(label: Label) -> (Int, Int, Int, Int) {
  half = 4 * label.size.dot
  (label.left(), label.y - half, label.left() + text_width(label.text, label.size), label.y + half)
}

test "no label overlaps another or leaves the picture" {
  policies = [policy("2026-01-15", 36, each(0, 1, 123_456_789, Int.max_value()), :daily)]
  last = month(each("2025-12", "2026-03", "2028-12"))
  picture = draw(reserve.tabulate(policies, month("2025-12").through(last)))
  rooms = picture.labels.map(bounds)
  for index, (left, top, right, bottom) in rooms {
    expect 0 <= left and right <= picture.width and 0 <= top and bottom <= picture.height
    expect rooms[..index].all(other => {
      other.2 <= left or right <= other.0 or other.3 <= top or bottom <= other.1
    })
  }
}
