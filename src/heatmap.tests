import ./earning { month, policy }
import ./reserve { sample_table }
import ./scale { contrast }

fn label_of(picture: Drawing, text: Str) -> Label {
  picture.labels.filter(label => label.text == text).last() else panic("no such label")
}

fn color_at(picture: Drawing, x: Int, y: Int) -> Color {
  top = picture.rectangles.last_where(area => {
    area.x <= x < area.x + area.width and area.y <= y < area.y + area.height
  })

  top?.color else scale.white
}

test "a cell is across from its writing month and under its valuation month, in its own shade" {
  sample = sample_table()
  picture = draw(sample)
  for row in sample.rows {
    y = label_of(picture, "{row.written}").y
    for column, cell in row.cells {
      heading = picture.labels.first_where(label => label.text == "{sample.months[column]}")
        else panic("no heading")
      texts = picture.labels
        .filter(label => label.x == heading.x and label.y == y)
        .map(label => label.text)
      if cell is some(amount) {
        expect color_at(picture, heading.x, y) == scale.shade(amount, 264_800)
        expect texts == [money(amount)]
      } else {
        expect color_at(picture, heading.x, y) == scale.white
        expect texts.is_empty()
      }
    }
  }
}

test "an amount is white on a dark cell and black on a pale one" {
  picture = draw(sample_table())
  expect label_of(picture, "2,648.00").color == scale.white
  expect label_of(picture, "25.00").color == scale.black
}

test "each column ends in its reserve" {
  picture = draw(sample_table())
  under = label_of(picture, "2026-02").x
  expect picture.labels
      .filter(label => label.x == under)
      .sorted_by(label => label.y)
      .map(label => label.text)
    == ["2026-02", "0.00", "2,420.00", "2,420.00"]
  bottom = label_of(picture, "Reserve").y
  expect picture.labels.filter(label => label.y == bottom).map(label => label.text)
    == ["Reserve", "2,673.00", "2,420.00", "2,903.29"]
}

test "the legend runs from zero to the largest cell" {
  picture = draw(sample_table())
  ticks = picture.labels.filter(label => label.y == label_of(picture, "1,324.00").y)
  expect ticks.map(label => label.text) == ["0.00", "1,324.00", "2,648.00"]
  expect color_at(picture, ticks[0].x, legend_top) == scale.shade(0, 1)
  expect color_at(picture, ticks[2].x - 1, legend_top) == scale.shade(1, 1)
}

test "the legend has a key for blank cells, and one in zero's shade" {
  policies = [policy("2026-01-15", 12, each(0, 1, Int.max_value()), :daily)]
  picture = draw(reserve.tabulate(policies, [month("2026-01")]))
  (caption, color) = each(("Not yet written", "#ffffff"), ("None unearned", "#eef5f9"))
  label = label_of(picture, caption)
  expect color_at(picture, label.x - padding - legend_height / 2, label.y).hex() == color
}

test "the legend's bar darkens steadily from left to right" {
  picture = draw(sample_table())
  ticks = picture.labels.filter(label => label.y == label_of(picture, "1,324.00").y)
  (left, right) = (ticks[0].x, ticks[2].x)
  for x in left + 1..right {
    color = color_at(picture, x, legend_top)
    expect color.is_no_lighter_than(color_at(picture, x - 1, legend_top))

    // A place on the bar stands for its own share of the largest cell, to within one percent.
    percent = 100 * (x - left) / (right - left)
    expect color.is_no_lighter_than(scale.shade(max(percent - 1, 0), 100))
    expect scale.shade(min(percent + 2, 100), 100).is_no_lighter_than(color)
  }
}

test "a long range has plain cells, with each column's month and reserve turned" {
  policies = [policy("2026-01-15", 24, 4_800, :twenty_fourths)]
  picture = draw(reserve.tabulate(policies, month("2026-01").through(month("2027-07"))))
  x = label_of(picture, "2026-03").x
  turned = picture.labels.filter(label => label.is_turned and label.x == x)
  expect turned.map(label => label.text) == ["2026-03", "43.00"]

  y = label_of(picture, "Written").y + line_height
  expect turned[0].y < y < turned[1].y
  expect color_at(picture, x, y) == scale.shade(4_300, 4_700)
  expect picture.labels.count(label => label.text == "43.00") == 1
}

test "a small cell doesn't look empty beside a large one" {
  policies = [
    policy("2026-01-01", 12, 500_000_000, :daily),
    policy("2026-02-01", 12, 1_900_000, :daily),
  ]
  reserves = reserve.tabulate(policies, month("2026-01").through(month("2027-12")))
  expect reserves.rows[1].cells[1] == 1_754_247 and reserves.rows[1].cells[11] == 161_370
  picture = draw(reserves)
  grid = grid_for(reserves)
  colors = List.filled_by(24, column => color_at(picture, grid.x(column), grid.y(1)))
  expect colors[0] == scale.white
  for color in colors[12..] { expect color.hex() == "#eef5f9" }
  for color in colors[1..12] { expect contrast(colors[12], color) >= 1.2 }
}

fn are_apart(a: Rectangle, b: Rectangle) -> Bool {
  a.x + a.width <= b.x or b.x + b.width <= a.x or a.y + a.height <= b.y or b.y + b.height <= a.y
}

test "no label overlaps another or leaves the picture" {
  policies = [policy("2026-01-15", 36, each(0, 1, 123_456_789, Int.max_value()), :daily)]
  last = month(each("2025-12", "2026-03", "2028-12"))
  picture = draw(reserve.tabulate(policies, month("2025-12").through(last)))
  rooms = picture.labels.map(label => label.room())
  for index, room in rooms {
    expect 0 <= room.x and room.x + room.width <= picture.width
    expect 0 <= room.y and room.y + room.height <= picture.height
    expect rooms[..index].all(other => are_apart(room, other))
  }
}
