// Steady heat flow through a wall, by finite volumes. Heat passes between each face and its air,
// and none crosses the wall's four edges.
import ./description { Description, Side }
import ./filling { Filling }
import ./geometry { Block, meters }
import ./grid { Grid }
import ./network { Axis, Network }
import ./wall { Placed }

// The resistance between a face and its air, in m² K/W, from ISO 6946. Wind lowers it outside.
table film_resistance(side: Side) -> F64 {
  :inside  => 0.13
  :outside => 0.04
}

fn air_celsius(described: Description, side: Side) -> F64 {
  match side {
    :inside => described.inside_c
    :outside => described.outside_c
  }
}

// In °C. A face has a value for each of the grid's columns in each of its rows.
pub data Temperatures { cells: List<F64>, inside_face: List<F64>, outside_face: List<F64> }

pub fn Temperatures.face(self, side: Side) -> [F64] {
  match side {
    :inside => @inside_face
    :outside => @outside_face
  }
}

// Solves a wall that has only the features in `present`. A guess from a similar wall saves time.
pub fn solve(
  described: Description,
  grid: Grid,
  present: [Placed],
  take guess: List<F64>? = none,
) -> Temperatures {
  proved require wall.keeps_pipes_from_cables(present)

  model = Model { described, grid, filling: Filling(described, grid, present) }
  cells = model.network().solve(guess else List.filled(grid.cell_count(), described.inside_c))
  Temperatures {
    inside_face: model.face(:inside, cells),
    outside_face: model.face(:outside, cells),
    cells,
  }
}

// A wall's filled cells, and the air on each side of them.
type Model { described: read Description, grid: read Grid, filling: Filling }

fn extent(block: Block, axis: Axis) -> F64 {
  match axis {
    :across => meters(block.x.length())
    :up => meters(block.y.length())
    :through => meters(block.depth.length())
  }
}

fn volume(block: Block) -> F64 {
  extent(block, :across) * extent(block, :up) * extent(block, :through)
}

// The area through which heat leaves a cell along an axis.
fn Model.area(self, cell: Int, axis: Axis) -> F64 {
  block = @grid.block(cell)
  volume(block) / extent(block, axis)
}

// The resistance from a cell's center to its side, in m² K/W.
fn Model.half_resistance(self, cell: Int, axis: Axis) -> F64 {
  extent(@grid.block(cell), axis) / (2.0 * @filling.conductivity[cell])
}

fn Model.network(self) -> Network {
  var network = Network(@grid.columns.size, @grid.rows.size, @grid.slices.size)
  for slice in 0..@grid.slices.size {
    for row in 0..@grid.rows.size {
      for column in 0..@grid.columns.size {
        cell = @grid.cell(column, row, slice)
        if column + 1 < @grid.columns.size { @join(edit network, cell, :across) }
        if row + 1 < @grid.rows.size { @join(edit network, cell, :up) }
        if slice + 1 < @grid.slices.size { @join(edit network, cell, :through) }
      }
    }
  }

  for side in Side.all {
    for cell in @cells_at(side) {
      resistance = film_resistance(side) + @half_resistance(cell, :through)
      network.anchor(cell, @area(cell, :through) / resistance, air_celsius(@described, side))
    }
  }

  for cell, watts in @filling.cable_watts { network.heat(cell, watts) }

  // Flowing water keeps the whole of a pipe at one temperature.
  for cell, celsius in @filling.water_celsius { network.hold(cell, celsius) }

  network
}

fn Model.join(self, edit network: Network, cell: Int, axis: Axis) {
  next = network.next(cell, axis)
  resistance = @half_resistance(cell, axis) + @half_resistance(next, axis)
  network.link(cell, axis, @area(cell, axis) / resistance)
}

fn Model.cells_at(self, side: Side) -> List<Int> {
  first = match side {
    :inside => 0
    :outside => @grid.cell_count() - @grid.slice_size()
  }

  List.filled_by(@grid.slice_size(), i => first + i)
}

// A face's temperature lies between its air's and that of the center of the cell behind it.
fn Model.face(self, side: Side, cells: [F64]) -> List<F64> {
  (air, film) = (air_celsius(@described, side), film_resistance(side))
  @cells_at(side)
    .map(cell => air + (cells[cell] - air) * film / (film + @half_resistance(cell, :through)))
}
