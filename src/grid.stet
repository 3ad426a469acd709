// Cuts a wall into cells. There's a cut along every face of every layer and feature, so a cell is
// wholly inside a feature or wholly outside it, and a thin cable keeps its true size.
import ./description { Length }
import ./geometry { Block, Shape, Span, Spot }
import ./layout
import ./wall { Wall }

pub type Grid {
  pub readonly columns: List<Span>,
  pub readonly rows: List<Span>,
  pub readonly slices: List<Span>,
}
  claim is_tiling(@columns) and is_tiling(@rows) and is_tiling(@slices)

// The cells start at 0, and follow each other with no gap or overlap.
spec fn is_tiling(cells: [Span]) -> Bool {
  cells.size > 0 and cells[0].start == 0 and is_chain(cells)
}

spec fn is_chain(cells: [Span]) -> Bool {
  every i in 1..cells.size { cells[i - 1].end == cells[i].start } and every j in 0..cells.size {
    every i in 0..j { cells[i].end <= cells[j].start }
  }
}

spec fn end_of(cells: [Span]) -> Int {
  if cells.size == 0 { 0 } else { cells[cells.size - 1].end }
}

// No cell reaches across either end of the span.
spec fn is_cut_at(cells: [Span], span: Span) -> Bool {
  every cell in cells {
    not (cell.start < span.start < cell.end) and not (cell.start < span.end < cell.end)
  }
}

pub spec fn Grid.is_cut_along(self, shape: Shape) -> Bool {
  every block in shape.blocks {
    is_cut_at(@columns, block.x) and is_cut_at(@rows, block.y) and is_cut_at(@slices, block.depth)
  }
}

pub fn Grid.new(wall: Wall) -> Grid {
  // The cells fill the wall, and none is partly in a feature.
  claim end_of(result.columns) == wall.description.width_mm
  claim end_of(result.rows) == wall.description.height_mm
  claim end_of(result.slices) == layout.depth_behind(wall.description, wall.description.layers.size)
  claim every placed in wall.hidden { result.is_cut_along(placed.shape) }

  described = wall.description
  blocks = wall.hidden.flat_map(placed => placed.shape.blocks)
  prove every placed in wall.hidden {
    every block in placed.shape.blocks { blocks.has(block) }
  }

  prove every placed in wall.hidden {
    every block in placed.shape.blocks {
      placed.shape.has(block.far_corner()) and layout.is_in_wall(described, block.far_corner())
    }
  }

  prove every block in blocks { layout.is_in_wall(described, block.far_corner()) }
  (xs, ys) = (blocks.map(block => block.x), blocks.map(block => block.y))
  depths = blocks.map(block => block.depth) + described.layer_depths()
  prove every block in blocks {
    xs.has(block.x) and ys.has(block.y) and depths.has(block.depth)
  }

  Grid {
    columns: cut(described.width_mm, xs, described.cell_mm),
    rows: cut(described.height_mm, ys, described.cell_mm),
    slices: cut(described.thickness_mm(), depths, described.cell_mm),
  }
}

// Cuts an edge at both ends of each span, and then evenly wherever a piece is still too long.
fn cut(edge: Size, spans: [Span], longest: Length) -> List<Span> {
  proved require edge > 0 and every span in spans { span.end <= edge }
  claim is_tiling(result) and end_of(result) == edge
  claim every span in spans { is_cut_at(result, span) }

  var marks = spans.map(span => span.start) + spans.map(span => span.end), cells = List<Span>()
  marks.extend([0, edge])
  marks.sort()
  prove every span in spans { marks.has(span.start) and marks.has(span.end) }
  prove every mark in marks { 0 <= mark <= edge }
  prove marks.has(0) and marks.has(edge)
  prove marks[0] == 0 and marks[marks.size - 1] == edge
  for i in 1..marks.size {
    invariant is_chain(cells) and end_of(cells) == marks[i - 1]
    invariant cells.size == 0 or cells[0].start == 0
    invariant every cell in cells {
      every mark in marks { not (cell.start < mark < cell.end) }
    }

    (start, length) = (marks[i - 1], marks[i] - marks[i - 1])
    count = length.ceil_div(longest)
    prove every mark in marks { mark <= start or mark >= start + length }
    for piece in 0..count {
      invariant is_chain(cells)
      invariant end_of(cells) == if count == 0 { start } else { start + length * piece / count }
      invariant cells.size == 0 or cells[0].start == 0
      invariant every cell in cells {
        every mark in marks { not (cell.start < mark < cell.end) }
      }

      prove length * (piece + 1) / count <= length
      cells.push(Span {
        start: start + length * piece / count,
        end: start + length * (piece + 1) / count,
      })
    }
  }

  cells
}

pub fn Grid.slice_size(self) -> Size { @columns.size * @rows.size }
pub fn Grid.cell_count(self) -> Size { @slice_size() * @slices.size }

// Cells are numbered as a Network's are.
pub fn Grid.cell(self, column: Int, row: Int, slice: Int) -> Int {
  (slice * @rows.size + row) * @columns.size + column
}

pub fn Grid.block(self, cell: Int) -> Block {
  Block {
    x: @columns[cell % @columns.size],
    y: @rows[cell / @columns.size % @rows.size],
    depth: @slices[cell / @slice_size()],
  }
}

// Lists each of a shape's cells once.
pub fn Grid.cells_in(self, shape: Shape) -> List<Int> {
  var cells = List<Int>()
  for block in shape.blocks {
    for slice in first_from(@slices, block.depth.start)..first_from(@slices, block.depth.end) {
      for row in first_from(@rows, block.y.start)..first_from(@rows, block.y.end) {
        for column in first_from(@columns, block.x.start)..first_from(@columns, block.x.end) {
          cells.push(@cell(column, row, slice))
        }
      }
    }
  }

  cells.sort()
  cells.dedup()
  cells
}

fn first_from(cells: [Span], mark: Int) -> Int { cells.partition_point(cell => cell.start < mark) }
