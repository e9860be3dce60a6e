// Lays out the reserve table as a heatmap.
part heatmap_terms

import ./drawing { Drawing, Label, Rectangle, text_width }
import ./earning { Cents }
import ./report { money }
import ./reserve { Row, Table }
import ./scale { Color }

const title = "Unearned premium reserve"
const across_caption = "Valuation month"
const blank_caption = "Not yet written"
const zero_caption = "None unearned"

const margin = 40
const padding = 10
const line_height = 36
const cell_gap = 2
const rule_thickness = 2
const gray = Color { red: 0x59, green: 0x63, blue: 0x6e }

// With more columns than this, a picture that had amounts in its cells would be too wide to take
// in. So its cells are plain squares, and the columns' labels are turned.
const most_wide_columns = 18
const compact_cell_side = 28

const legend_top = margin + 56
const legend_height = 24
const legend_slices = 120
const captions_top = legend_top + legend_height + 2 * line_height

// The grid starts after the longest heading of a row.
const grid_left = margin + text_width("Written") + 2 * padding

data Grid { top: Int, cell_width: Int, cell_height: Int, totals_height: Int, is_compact: Bool }
  where top >= captions_top + 2 * line_height
    and min(cell_width, cell_height) >= if is_compact { compact_cell_side } else { line_height }

fn Grid.x(self, column: Int) -> Int { grid_left + column * @cell_width }
fn Grid.y(self, row: Int) -> Int { @top + row * @cell_height }

// The label of a column, or one of its amounts, in the line of text that starts at `top`.
fn Grid.column_label(self, column: Int, top: Int, text: Text) -> Label {
  if @is_compact {
    x = @x(column) + (@cell_width - cell_gap) / 2
    Label { x, y: top + padding, text, anchor: :end, is_turned: true }
  } else {
    Label { x: @x(column + 1) - cell_gap - padding, y: top + line_height / 2, text, anchor: :end }
  }
}

fn grid_for(reserves: Table) -> Grid {
  month_room = text_width("YYYY-MM") + 2 * padding

  // No cell is larger than the total under it.
  amount_room = text_width(money(reserves.reserves.max() else 0)) + 2 * padding
  if reserves.months.size > most_wide_columns {
    return Grid {
      top: captions_top + line_height + month_room,
      cell_width: compact_cell_side,
      cell_height: compact_cell_side,
      totals_height: amount_room,
      is_compact: true,
    }
  }

  Grid {
    top: captions_top + 2 * line_height,
    cell_width: max(month_room, amount_room) + cell_gap,
    cell_height: line_height + cell_gap,
    totals_height: line_height,
    is_compact: false,
  }
}

pub fn draw(reserves: Table) -> Drawing {
  spec layout = grid_for(reserves)
  spec darkest = reserves.largest_cell()

  // Each cell is in the shade of its own amount, and a blank one is left white.
  claim fills_cells(result.rectangles, reserves.rows, layout)
  claim every area in result.rectangles { respects_cells(area, reserves.rows, layout, darkest) }

  // The legend's bar is on the same scale, and nothing is painted over it.
  claim starts_with_legend(result.rectangles, darkest)

  // The legend, the rows, the columns and the cells are labeled with their own figures.
  claim has_ticks(result.labels, legend_slices * result.rectangles[0].width, darkest)
  claim has_headings(result.labels, reserves, layout)
  claim has_totals(result.labels, reserves, layout)

  // The limit is README.md's, and is written out so that a change to the layout can't move it.
  claim reserves.months.size > 18 or has_amounts(result.labels, reserves, layout)

  grid = grid_for(reserves)
  largest = reserves.largest_cell()
  var picture = Drawing { width: 0, height: 0 }
  picture.labels.push(Label { x: margin, y: margin + padding, text: title, size: :large })
  legend_right = add_legend(edit picture, largest)
  add_headings(edit picture, reserves, grid)
  add_cells(edit picture, reserves, grid, largest)
  spec with_cells = picture.labels
  totals_bottom = add_totals(edit picture, reserves, grid)
  proof later_labels_keep(with_cells, picture.labels, reserves, grid)
  picture.width = max(legend_right, grid.x(reserves.months.size)) + margin
  picture.height = totals_bottom + margin
  picture
}

fn legend_bar(largest: Cents, slice_width: Int) -> List<Rectangle> {
  require slice_width > 0
  claim is_legend_bar(result, largest) and result[0].width == slice_width

  // Going right, the bar never gets lighter.
  claim every left in result {
    every right in result {
      if left.x <= right.x { right.color.is_no_lighter_than(left.color) }
    }
  }

  List.filled_by(legend_slices, slice => {
    amount = largest.mul_div(slice, legend_slices - 1, :half_up) else panic("it's a share")
    Rectangle {
      x: margin + slice * slice_width,
      y: legend_top,
      width: slice_width,
      height: legend_height,
      color: scale.shade(amount, largest),
    }
  })
}

// Returns the x at which the legend ends.
fn add_legend(edit picture: Drawing, largest: Cents) -> Int {
  proved require picture.rectangles.is_empty()
  claim starts_with_legend(picture.rectangles, largest)
  claim has_ticks(picture.labels, legend_slices * picture.rectangles[0].width, largest)
  claim every area in picture.rectangles { area.y + area.height <= captions_top }

  // There has to be room for three amounts under the bar, one of them centered.
  slice_width = max(4, (3 * text_width(money(largest)) + 4 * padding).ceil_div(legend_slices))
  picture.rectangles.append(legend_bar(largest, slice_width))

  bar_right = margin + legend_slices * slice_width
  y = legend_top + legend_height + line_height / 2
  picture.labels.append([
    Label { x: margin, y, text: money(0), color: gray },
    Label {
      x: (margin + bar_right) / 2,
      y,
      text: money(largest / 2),
      anchor: :middle,
      color: gray,
    },
    Label { x: bar_right, y, text: money(largest), anchor: :end, color: gray },
  ])

  // Zero has a key too, since its shade is only a sliver at the start of the bar.
  x = bar_right + margin
  blank_right = add_key(edit picture, x, legend_top, scale.white, blank_caption)
  zero_top = legend_top + line_height
  zero_right = add_key(edit picture, x, zero_top, scale.shade(0, largest), zero_caption)
  max(blank_right, zero_right)
}

// Explains the cells of one color, and returns the x at which that ends.
fn add_key(edit picture: Drawing, x: Int, y: Int, color: Color, caption: Str) -> Int {
  side = legend_height
  picture.rectangles.append([
    Rectangle { x, y, width: side, height: side, color: gray },
    Rectangle {
      x: x + rule_thickness,
      y: y + rule_thickness,
      width: side - 2 * rule_thickness,
      height: side - 2 * rule_thickness,
      color,
    },
  ])

  text_left = x + side + padding
  picture.labels.push(Label { x: text_left, y: y + side / 2, text: caption, color: gray })
  text_left + text_width(caption)
}

fn add_headings(edit picture: Drawing, reserves: Table, grid: Grid) {
  claim (old picture).labels.is_prefix_of(picture.labels)
  claim has_headings(picture.labels, reserves, grid)
  claim picture.rectangles == (old picture).rectangles

  picture.labels.append([
    Label { x: grid_left, y: captions_top + line_height / 2, text: across_caption, color: gray },
    Label { x: margin, y: grid.top - line_height / 2, text: "Written", color: gray },
  ])

  for column, month in reserves.months {
    picture.labels.push(grid.column_label(column, captions_top + line_height, "{month}"))
  }

  for index, row in reserves.rows {
    y = grid.y(index) + (grid.cell_height - cell_gap) / 2
    picture.labels.push(Label { x: margin, y, text: "{row.written}" })
  }
}

fn add_cells(edit picture: Drawing, reserves: Table, grid: Grid, largest: Cents) {
  spec earlier = (old picture).rectangles
  claim (old picture).labels.is_prefix_of(picture.labels)
  claim grid.is_compact or has_amounts(picture.labels, reserves, grid)
  claim earlier.is_prefix_of(picture.rectangles)
  claim fills_cells(picture.rectangles, reserves.rows, grid)
  claim every area in picture.rectangles[earlier.size..] {
    area.y >= grid.top and respects_cells(area, reserves.rows, grid, largest)
  }

  for index, row in reserves.rows {
    for column, cell in row.cells {
      // The earlier rows are painted.
      invariant fills_cells(picture.rectangles, reserves.rows[..index], grid)

      // So is this one up to this column, apart from blanks.
      invariant every done in 0..column {
        row.cells[done] is none
          or any area in picture.rectangles { grid.is_cell(area, index, done) }
      }

      amount = cell else continue
      color = scale.shade(amount, largest)
      picture.rectangles.push(Rectangle {
        x: grid.x(column),
        y: grid.y(index),
        width: grid.cell_width - cell_gap,
        height: grid.cell_height - cell_gap,
        color,
      })

      if grid.is_compact { continue }
      label = grid.column_label(column, grid.y(index), money(amount))
      picture.labels.push(Label { ..label, color: color.ink() })
    }
  }
}

// Returns the y at which the totals end.
fn add_totals(edit picture: Drawing, reserves: Table, grid: Grid) -> Int {
  claim (old picture).labels.is_prefix_of(picture.labels)
  claim has_totals(picture.labels, reserves, grid)
  claim picture.rectangles.last() is some(rule)
    and picture.rectangles == (old picture).rectangles + [rule]
    and rule.y >= grid.top + reserves.rows.size * grid.cell_height

  rule_top = grid.y(reserves.rows.size) + cell_gap
  picture.rectangles.push(Rectangle {
    x: margin,
    y: rule_top,
    width: grid.x(reserves.months.size) - cell_gap - margin,
    height: rule_thickness,
    color: scale.black,
  })

  top = rule_top + rule_thickness
  picture.labels.push(Label { x: margin, y: top + line_height / 2, text: "Reserve" })
  for column, total in reserves.reserves {
    picture.labels.push(grid.column_label(column, top, money(total)))
  }

  top + grid.totals_height
}
