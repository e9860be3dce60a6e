// The terms that the heatmap's claims use. They work out places for themselves, and not by the
// layout's code.
part of heatmap

// True if these are the slices of a bar on which amounts run evenly from zero at the left to
// `largest` at the right, each to the nearest cent.
spec fn is_legend_bar(bar: [Rectangle], largest: Cents) -> Bool {
  bar.size == legend_slices and every slice, area in bar {
    amount = (2 * largest * slice + legend_slices - 1) / (2 * (legend_slices - 1))
    has_shade(area, amount, largest)
      and area.x == margin + slice * area.width
      and area.width == bar[0].width
      and area.width > 0
      and area.y == legend_top
      and area.height == legend_height
  }
}

spec fn has_shade(area: Rectangle, amount: Int, largest: Cents) -> Bool {
  0 <= amount <= largest and area.color == scale.shade(amount, largest)
}

// True if the area is exactly the cell in that row and column.
spec fn Grid.is_cell(self, area: Rectangle, index: Int, column: Int) -> Bool {
  area.x == grid_left + column * @cell_width
    and area.width == @cell_width - cell_gap
    and area.y == @top + index * @cell_height
    and area.height == @cell_height - cell_gap
}

// True if the area has no pixel in the cell in that row and column.
spec fn Grid.misses_cell(self, area: Rectangle, index: Int, column: Int) -> Bool {
  left = grid_left + column * @cell_width
  top = @top + index * @cell_height
  area.x + area.width <= left
    or left + @cell_width - cell_gap <= area.x
    or area.y + area.height <= top
    or top + @cell_height - cell_gap <= area.y
}

// True if each cell that has an amount is painted.
spec fn fills_cells(areas: [Rectangle], rows: [Row], grid: Grid) -> Bool {
  every index, row in rows {
    every column, cell in row.cells {
      cell is none or any area in areas { grid.is_cell(area, index, column) }
    }
  }
}

// True if the area paints no blank cell, and paints no other in anything but its amount's shade.
spec fn respects_cells(area: Rectangle, rows: [Row], grid: Grid, largest: Cents) -> Bool {
  every index, row in rows {
    every column, cell in row.cells {
      grid.misses_cell(area, index, column)
        or (cell is some(amount) and has_shade(area, amount, largest))
    }
  }
}
