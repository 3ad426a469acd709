// How a cell's number gives its place, for the proofs in grid.stet.
part of grid

spec fn Grid.column_of(self, cell: Int) -> Int {
  opaque

  claim 0 <= result < @columns.size

  cell.floor_mod(@columns.size)
}

spec fn Grid.row_of(self, cell: Int) -> Int {
  opaque

  claim 0 <= result < @rows.size

  (cell / @columns.size).floor_mod(@rows.size)
}

spec fn Grid.slice_of(self, cell: Int) -> Int {
  opaque

  claim if @has_cell(cell) { 0 <= result < @slices.size }

  cell / (@columns.size * @rows.size)
}

pub spec fn Grid.has_cell(self, cell: Int) -> Bool {
  opaque
  0 <= cell < @columns.size * @rows.size * @slices.size
}

spec fn Grid.is_before(self, cell: Int, column: Int, row: Int, slice: Int) -> Bool {
  @slice_of(cell) < slice
    or (@slice_of(cell) == slice
      and (@row_of(cell) < row or (@row_of(cell) == row and @column_of(cell) < column)))
}

// Each place in the grid has a number of its own.
proof fn numbering(grid: Grid, column: Int, row: Int, slice: Int) {
  require 0 <= column < grid.columns.size, 0 <= row < grid.rows.size, 0 <= slice < grid.slices.size
  claim every cell: Int {
    (cell == (slice * grid.rows.size + row) * grid.columns.size + column)
      == (grid.has_cell(cell)
        and grid.column_of(cell) == column
        and grid.row_of(cell) == row
        and grid.slice_of(cell) == slice)
  }
}

spec fn Grid.block_of(self, cell: Int) -> Block {
  Block {
    x: @columns[@column_of(cell)],
    y: @rows[@row_of(cell)],
    depth: @slices[@slice_of(cell).clamp(0, @slices.size - 1)],
  }
}

// The cell of a tiling that a position is in.
spec fn index_at(cells: [Span], at: Int) -> Int {
  claim if is_tiling(cells) and 0 <= at < end_of(cells) {
    0 <= result < cells.size and cells[result].has(at)
  }

  cells.find_where(cell => at < cell.end) else 0
}
