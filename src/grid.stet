// Cuts a wall into cells. There's a cut along every face of every layer and feature, so a cell is
// wholly inside a feature or wholly outside it, and a thin cable keeps its true size.
import ./geometry { Block, Shape, Span }
import ./wall { Wall }

pub data Grid { columns: List<Span>, rows: List<Span>, slices: List<Span> }

pub fn Grid.new(wall: Wall) -> Grid {
  described = wall.description
  blocks = wall.hidden.flat_map(placed => placed.shape.blocks)
  width = Span { start: 0, end: described.width_mm }
  height = Span { start: 0, end: described.height_mm }
  Grid {
    columns: cut(blocks.map(block => block.x) + [width], described.cell_mm),
    rows: cut(blocks.map(block => block.y) + [height], described.cell_mm),
    slices: cut(blocks.map(block => block.depth) + described.layer_depths(), described.cell_mm),
  }
}

// Cuts at both ends of each span, and then evenly wherever a piece is still too long.
fn cut(spans: [Span], longest: Int) -> List<Span> {
  var marks = spans.map(span => span.start) + spans.map(span => span.end), cells = List<Span>()
  marks.sort()
  for i in 1..marks.size {
    (start, length) = (marks[i - 1], marks[i] - marks[i - 1])
    count = length.ceil_div(longest)
    for piece in 0..count {
      cells.push(Span {
        start: start + length * piece / count,
        end: start + length * (piece + 1) / count,
      })
    }
  }

  cells
}

pub fn Grid.slice_size(self) -> Size { @columns.size * @rows.size }
pub fn Grid.cell_count(self) -> Size { @slice_size() * @slices.size }

// Cells are numbered as a Network's are.
pub fn Grid.cell(self, column: Int, row: Int, slice: Int) -> Int {
  (slice * @rows.size + row) * @columns.size + column
}

pub fn Grid.block(self, cell: Int) -> Block {
  Block {
    x: @columns[cell % @columns.size],
    y: @rows[cell / @columns.size % @rows.size],
    depth: @slices[cell / @slice_size()],
  }
}

// Lists each of a shape's cells once.
pub fn Grid.cells_in(self, shape: Shape) -> List<Int> {
  var cells = List<Int>()
  for block in shape.blocks {
    for slice in first_from(@slices, block.depth.start)..first_from(@slices, block.depth.end) {
      for row in first_from(@rows, block.y.start)..first_from(@rows, block.y.end) {
        for column in first_from(@columns, block.x.start)..first_from(@columns, block.x.end) {
          cells.push(@cell(column, row, slice))
        }
      }
    }
  }

  cells.sort()
  cells.dedup()
  cells
}

fn first_from(cells: [Span], mark: Int) -> Int { cells.partition_point(cell => cell.start < mark) }
