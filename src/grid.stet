// Cuts a wall into cells. There's a cut along every face of every layer and feature, with and
// without its lagging. So a cell is wholly inside a feature or wholly outside it, and a thin cable
// keeps its true size.
part proofs/grid

import ./description { Length }
import ./geometry { Block, Shape, Span, Spot }
import ./layout
import ./wall { Placed, Wall }

pub type Grid {
  pub readonly columns: List<Span>,
  pub readonly rows: List<Span>,
  pub readonly slices: List<Span>,
}
  claim is_tiling(@columns) and is_tiling(@rows) and is_tiling(@slices)

// The cells start at 0, and follow each other with no gap or overlap.
spec fn is_tiling(cells: [Span]) -> Bool {
  cells.size > 0 and cells[0].start == 0 and is_chain(cells)
}

spec fn is_chain(cells: [Span]) -> Bool {
  every i in 1..cells.size { cells[i - 1].end == cells[i].start } and every j in 0..cells.size {
    every i in 0..j { cells[i].end <= cells[j].start }
  }
}

spec fn end_of(cells: [Span]) -> Int {
  if cells.size == 0 { 0 } else { cells[cells.size - 1].end }
}

// No cell reaches across either end of the span.
spec fn is_cut_at(cells: [Span], span: Span) -> Bool {
  every cell in cells {
    not (cell.start < span.start < cell.end) and not (cell.start < span.end < cell.end)
  }
}

spec fn Grid.is_cut_along(self, shape: Shape) -> Bool {
  every block in shape.blocks {
    is_cut_at(@columns, block.x) and is_cut_at(@rows, block.y) and is_cut_at(@slices, block.depth)
  }
}

// The cells fill this wall, and none is partly in one of its features, or in a pipe's water.
pub spec fn Grid.is_cut_for(self, wall: Wall) -> Bool {
  end_of(@columns) == wall.description.width_mm
    and end_of(@rows) == wall.description.height_mm
    and end_of(@slices) == layout.depth_behind(wall.description, wall.description.layers.size)
    and every placed in wall.hidden { @is_cut_along(placed.shape) and @is_cut_along(placed.bare) }
}

// The count can be more than an Int holds.
pub data TooManyCells { needed: i128 }

pub fn Grid.new(wall: Wall, max_cells: Size = Size.max_items()) -> Grid {
  claim if succeeds { result.is_cut_for(wall) and result.cell_count() <= max_cells }

  // Only a grid that's too large is refused, and none of its cells is made first.
  claim if fails TooManyCells { needed } { needed > max_cells }
  claim if fails { cut never called }

  described = wall.description
  blocks = wall.hidden.flat_map(placed => placed.shape.blocks + placed.bare.blocks)
  prove every placed in wall.hidden {
    every block in placed.shape.blocks { blocks.has(block) }
  }

  prove every placed in wall.hidden {
    every block in placed.shape.blocks {
      placed.shape.has(block.far_corner()) and layout.is_in_wall(described, block.far_corner())
    }
  }

  prove every block in blocks { layout.is_in_wall(described, block.far_corner()) }
  (xs, ys) = (blocks.map(block => block.x), blocks.map(block => block.y))
  depths = blocks.map(block => block.depth) + described.layer_depths()
  prove every block in blocks {
    xs.has(block.x) and ys.has(block.y) and depths.has(block.depth)
  }

  (width, height, thickness) = (described.width_mm, described.height_mm, described.thickness_mm())
  longest = described.cell_mm
  needed = i128(count_along(width, xs, longest)) * count_along(height, ys, longest)
    * count_along(thickness, depths, longest)
  if needed > max_cells { fail TooManyCells { needed } }

  Grid {
    columns: cut(width, xs, longest),
    rows: cut(height, ys, longest),
    slices: cut(thickness, depths, longest),
  }
}

// The two ends of an edge and of each span on it, in order.
fn marks_on(edge: Size, spans: [Span]) -> List<Int> {
  proved require edge > 0 and every span in spans { span.end <= edge }
  claim result.is_sorted() and result.has(0) and result.has(edge)
  claim every span in spans { result.has(span.start) and result.has(span.end) }
  claim every mark in result { 0 <= mark <= edge }

  var marks: List<Int> = spans.map(span => span.start) + spans.map(span => span.end)
  marks.extend([0, edge])
  marks.sort()
  marks
}

// How many cells lie between each mark and the next.
fn piece_counts(marks: [Int], longest: Length) -> List<Int> {
  List.filled_by(marks.size - 1, i => (marks[i + 1] - marks[i]).ceil_div(longest))
}

fn count_along(edge: Size, spans: [Span], longest: Length) -> Int {
  proved require edge > 0 and every span in spans { span.end <= edge }

  piece_counts(marks_on(edge, spans), longest).sum()
}

// Cuts an edge at both ends of each span, and then evenly wherever a piece is still too long.
fn cut(edge: Size, spans: [Span], longest: Length) -> List<Span> {
  proved require edge > 0 and every span in spans { span.end <= edge }
  claim is_tiling(result) and end_of(result) == edge
  claim every span in spans { is_cut_at(result, span) }
  claim result.size == count_along(edge, spans, longest)

  marks = marks_on(edge, spans)
  counts = piece_counts(marks, longest)
  var cells = List<Span>()
  for i in 1..marks.size {
    invariant cells.size == counts[..i - 1].sum()
    invariant is_chain(cells) and end_of(cells) == marks[i - 1]
    invariant cells.size == 0 or cells[0].start == 0
    invariant every cell in cells {
      every mark in marks { not (cell.start < mark < cell.end) }
    }

    (start, length) = (marks[i - 1], marks[i] - marks[i - 1])
    count = counts[i - 1]
    prove every mark in marks { mark <= start or mark >= start + length }
    for piece in 0..count {
      invariant end_of(cells) == if count == 0 { start } else { start + length * piece / count }

      cells.push(Span {
        start: start + length * piece / count,
        end: start + length * (piece + 1) / count,
      })
    }
  }

  cells
}

pub fn Grid.slice_size(self) -> Size { @columns.size * @rows.size }
pub fn Grid.cell_count(self) -> Size { @slice_size() * @slices.size }

// Cells are numbered as a Network's are.
pub fn Grid.cell(self, column: Int, row: Int, slice: Int) -> Int {
  (slice * @rows.size + row) * @columns.size + column
}

pub fn Grid.block(self, cell: Int) -> Block {
  claim if @has_cell(cell) { result == @block_of(cell) }

  Block {
    x: @columns[cell % @columns.size],
    y: @rows[cell / @columns.size % @rows.size],
    depth: @slices[cell / @slice_size()],
  }
}

// A cell is counted as in a block if its near corner is.
spec fn Grid.starts_in(self, cell: Int, block: Block) -> Bool {
  @has_cell(cell)
    and block.x.has(@columns[@column_of(cell)].start)
    and block.y.has(@rows[@row_of(cell)].start)
    and block.depth.has(@slices[@slice_of(cell)].start)
}

pub spec fn Grid.is_cell_of(self, cell: Int, shape: Shape) -> Bool {
  claim result == (@has_cell(cell) and shape.has(@block_of(cell).near_corner()))

  any block in shape.blocks { @starts_in(cell, block) }
}

// Lists each of a shape's cells once.
pub fn Grid.cells_in(self, shape: Shape) -> List<Int> {
  claim every cell: Int { result.has(cell) == @is_cell_of(cell, shape) }

  claim every i in 1..result.size { result[i - 1] < result[i] }

  var cells = List<Int>()
  for at, block in shape.blocks {
    invariant every cell: Int {
      cells.has(cell) == any done in shape.blocks[..at] { @starts_in(cell, done) }
    }

    cells.append(@cells_in_block(block))
  }

  cells.sort()
  cells.dedup()
  cells
}

fn Grid.cells_in_block(self, block: Block) -> List<Int> {
  claim every cell: Int { result.has(cell) == @starts_in(cell, block) }

  (columns, rows, slices) =
    (indexes_in(@columns, block.x), indexes_in(@rows, block.y), indexes_in(@slices, block.depth))
  var cells = List<Int>()
  for slice in slices.0..slices.1 {
    invariant every cell: Int {
      cells.has(cell) == (@starts_in(cell, block) and @slice_of(cell) < slice)
    }

    for row in rows.0..rows.1 {
      for column in columns.0..columns.1 {
        invariant every cell: Int {
          cells.has(cell) == (@starts_in(cell, block) and @is_before(cell, column, row, slice))
        }

        proof numbering(self, column, row, slice)
        cells.push(@cell(column, row, slice))
      }
    }
  }

  cells
}

// Returns the range of the cells that start within a span.
fn indexes_in(cells: [Span], span: Span) -> (Int, Int) {
  proved require is_tiling(cells)
  claim 0 <= result.0 <= result.1 <= cells.size
  claim every i, cell in cells { span.has(cell.start) == (result.0 <= i < result.1) }

  (
    cells.partition_point(cell => cell.start < span.start),
    cells.partition_point(cell => cell.start < span.end),
  )
}

// A feature's cells hold just the spots where the instructor put it: no more and no fewer.
pub proof fn cells_are_as_described(wall: Wall, grid: Grid, placed: Placed, cell: Int, spot: Spot) {
  require grid.is_cut_for(wall), any each in wall.hidden { identical(each, placed) }
  require grid.has_cell(cell), grid.block_of(cell).has(spot)
  claim grid.is_cell_of(cell, placed.shape) == layout.fills(placed.feature, wall.description, spot)
  claim grid.is_cell_of(cell, placed.bare)
    == layout.fills_bare(placed.feature, wall.description, spot)

  prove every block in placed.shape.blocks { grid.starts_in(cell, block) == block.has(spot) }
  prove every block in placed.bare.blocks { grid.starts_in(cell, block) == block.has(spot) }
}

// So no feature can slip between the cells.
pub proof fn every_spot_has_a_cell(wall: Wall, grid: Grid, spot: Spot) {
  require grid.is_cut_for(wall), layout.is_in_wall(wall.description, spot)
  claim any cell in 0..grid.columns.size * grid.rows.size * grid.slices.size {
    grid.block_of(cell).has(spot)
  }

  column = index_at(grid.columns, spot.x)
  row = index_at(grid.rows, spot.y)
  slice = index_at(grid.slices, spot.depth)
  numbering(grid, column, row, slice)
  cell = (slice * grid.rows.size + row) * grid.columns.size + column
  prove 0 <= cell < grid.columns.size * grid.rows.size * grid.slices.size
  prove grid.has_cell(cell)
    and grid.column_of(cell) == column
    and grid.row_of(cell) == row
    and grid.slice_of(cell) == slice
}

// A pipe and a cable never share a cell, whatever the grid.
pub proof fn no_cell_is_shared(wall: Wall, grid: Grid, pipe: Placed, cable: Placed, cell: Int) {
  require pipe.feature is :pipe(_), any each in wall.hidden { identical(each, pipe) }
  require cable.feature is :cable(_), any each in wall.hidden { identical(each, cable) }
  claim not (grid.is_cell_of(cell, pipe.shape) and grid.is_cell_of(cell, cable.shape))

  // The corner of a shared cell would be a spot in both, and no Wall has one.
  if grid.has_cell(cell) {
    corner = grid.block_of(cell).near_corner()
    prove not (pipe.shape.has(corner) and cable.shape.has(corner))
  }
}
