// The terms that the heatmap's claims use. They work out places for themselves, and not by the
// layout's code.
part of heatmap

// True if these are the slices of a bar on which amounts run evenly from zero at the left to
// `largest` at the right, each to the nearest cent.
spec fn is_legend_bar(bar: [Rectangle], largest: Cents) -> Bool {
  opaque
  bar.size == legend_slices and every slice, area in bar {
    amount = (2 * largest * slice + legend_slices - 1) / (2 * (legend_slices - 1))
    has_shade(area, amount, largest)
      and area.x == margin + slice * area.width
      and area.width == bar[0].width
      and area.width > 0
      and area.y == legend_top
      and area.height == legend_height
  }
}

// True if the legend's bar is painted first, and all the rest is below it or to its right.
spec fn starts_with_legend(areas: [Rectangle], largest: Cents) -> Bool {
  areas.size >= legend_slices
    and is_legend_bar(areas[..legend_slices], largest)
    and every at in legend_slices..areas.size {
      areas[at].y >= legend_top + legend_height
        or areas[at].x >= margin + legend_slices * areas[0].width
    }
}

spec fn has_shade(area: Rectangle, amount: Int, largest: Cents) -> Bool {
  0 <= amount <= largest and area.color == scale.shade(amount, largest)
}

// True if the area is exactly the cell in that row and column.
spec fn Grid.is_cell(self, area: Rectangle, index: Int, column: Int) -> Bool {
  area.x == grid_left + column * @cell_width
    and area.width == @cell_width - cell_gap
    and area.y == @top + index * @cell_height
    and area.height == @cell_height - cell_gap
}

// True if the area has no pixel in the cell in that row and column.
spec fn Grid.misses_cell(self, area: Rectangle, index: Int, column: Int) -> Bool {
  left = grid_left + column * @cell_width
  top = @top + index * @cell_height
  area.x + area.width <= left
    or left + @cell_width - cell_gap <= area.x
    or area.y + area.height <= top
    or top + @cell_height - cell_gap <= area.y
}

// True if each cell that has an amount is painted.
spec fn fills_cells(areas: [Rectangle], rows: [Row], grid: Grid) -> Bool {
  every index, row in rows {
    every column, cell in row.cells {
      cell is none or any area in areas { grid.is_cell(area, index, column) }
    }
  }
}

// True if the area paints no blank cell, and paints no other in anything but its amount's shade.
spec fn respects_cells(area: Rectangle, rows: [Row], grid: Grid, largest: Cents) -> Bool {
  opaque

  claim if area.y + area.height <= grid.top or area.y >= grid.top + rows.size * grid.cell_height {
    result
  }

  every index, row in rows {
    every column, cell in row.cells {
      grid.misses_cell(area, index, column)
        or (cell is some(amount) and has_shade(area, amount, largest))
    }
  }
}

spec fn Grid.is_in_column(self, label: Label, column: Int) -> Bool {
  column * @cell_width <= label.x - grid_left < (column + 1) * @cell_width
}

spec fn Grid.is_in_row(self, label: Label, index: Int) -> Bool {
  index * @cell_height <= label.y - @top < (index + 1) * @cell_height
}

// True if each column has its month above it, and each row has its month beside it.
spec fn has_headings(labels: [Label], reserves: Table, grid: Grid) -> Bool {
  opaque
  every column, month in reserves.months {
    any label in labels {
      label.text == "{month}"
        and grid.is_in_column(label, column)
        and captions_top < label.y < grid.top
    }
  }
    and every index, row in reserves.rows {
      any label in labels {
        label.text == "{row.written}" and grid.is_in_row(label, index) and label.x < grid_left
      }
    }
}

// True if each cell that isn't blank has its amount written in it.
spec fn has_amounts(labels: [Label], reserves: Table, grid: Grid) -> Bool {
  opaque
  every index, row in reserves.rows {
    every column, cell in row.cells {
      if cell is some(amount) {
        any label in labels {
          label.text == money(amount)
            and grid.is_in_row(label, index)
            and grid.is_in_column(label, column)
        }
      }
    }
  }
}

// True if each column has its reserve under its last row.
spec fn has_totals(labels: [Label], reserves: Table, grid: Grid) -> Bool {
  opaque
  bottom = grid.top + reserves.rows.size * grid.cell_height
  every column, total in reserves.reserves {
    any label in labels {
      label.text == money(total) and grid.is_in_column(label, column) and label.y > bottom
    }
  }
}

// True if the ends and the middle of a legend's bar of this width are marked with their amounts.
spec fn has_ticks(labels: [Label], width: Int, largest: Cents) -> Bool {
  opaque
  has_tick(labels, 0, money(0))
    and has_tick(labels, width / 2, money(largest / 2))
    and has_tick(labels, width, money(largest))
}

spec fn has_tick(labels: [Label], along: Int, text: [u8]) -> Bool {
  any label in labels {
    label.text == text
      and label.x == margin + along
      and legend_top + legend_height < label.y < captions_top
  }
}

// Adding more labels takes away none of those that are there.
proof fn later_labels_keep(before: [Label], after: [Label], reserves: Table, grid: Grid) {
  require before.is_prefix_of(after)
  claim if has_headings(before, reserves, grid) { has_headings(after, reserves, grid) }
  claim if has_amounts(before, reserves, grid) { has_amounts(after, reserves, grid) }
}
