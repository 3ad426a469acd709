import ./description { Description }
import ./geometry { Spot }
import ./samples { Sketch }

type CellSize = Int where 15 <= it <= 300

expect cut(25, [Span { start: 3, end: 4 }], 10).map(cell => cell.end) == [3, 4, 11, 18, 25]

test "the cells fill the wall, and none is too long" (sketches: List<Sketch>, cell_mm: CellSize) {
  grid = Grid(Wall(Description { ..samples.sketched_wall(samples.buildable(sketches)), cell_mm }))
  for (cells, length) in [(grid.columns, 200), (grid.rows, 200), (grid.slices, 85)] {
    expect cells[0].start == 0 and cells[cells.size - 1].end == length
    for i in 1..cells.size { expect cells[i].start == cells[i - 1].end }
    expect cells.all(cell => cell.length() <= cell_mm)
  }
}

test "a grid is refused just when it has a cell too many" (
  sketches: List<Sketch>,
  cell_mm: CellSize,
) {
  wall = Wall(Description { ..samples.sketched_wall(samples.buildable(sketches)), cell_mm })
  count = Grid(wall).cell_count()
  expect Grid(wall, count).cell_count() == count
  expect Grid(wall, count - 1) fails TooManyCells { needed } and needed == count
}

test "a feature gets just the cells that it fills" (sketch: Sketch, cell_mm: CellSize) {
  wall = Wall(Description { ..samples.sketched_wall([sketch]), cell_mm })
  (grid, shape) = (Grid(wall), wall.hidden[0].shape)
  var filled = List<Int>()
  for cell in 0..grid.cell_count() {
    Block { x, y, depth } = grid.block(cell)
    is_inside = shape.has(Spot { x: x.start, y: y.start, depth: depth.start })
    expect shape.has(Spot { x: x.end - 1, y: y.end - 1, depth: depth.end - 1 }) == is_inside
    if is_inside { filled.push(cell) }
  }

  expect filled.size > 0
  expect grid.cells_in(shape) == filled
}

test "a pipe and a cable that touch share no cell, however coarse the grid" (cell_mm: CellSize) {
  features = [samples.pipe("Pipe", 100, 20), samples.cable("Cable", 50, 35)]
  wall = Wall(Description { ..samples.winter_wall(features), cell_mm })
  grid = Grid(wall)
  pipe_cells = Set.of(grid.cells_in(wall.hidden[0].shape))
  expect not grid.cells_in(wall.hidden[1].shape).any(cell => pipe_cells.has(cell))
}

test "the grid is cut along the faces of both a pipe and its lagging" {
  features = [samples.pipe("Pipe", 100, 30, lagging_mm: 13)]
  grid = Grid(Wall(Description { ..samples.winter_wall(features), cell_mm: 200 }))
  expect grid.columns.map(cell => cell.end) == [80, 93, 108, 121, 200]
  expect grid.slices.map(cell => cell.end) == [12, 17, 30, 45, 58, 72, 85]
}
