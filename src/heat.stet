// Steady heat flow through a wall, by finite volumes. Heat passes between each face and its air,
// and none crosses the wall's four edges.
import ./description { Cable, Description, Feature, Layer, Side }
import ./geometry { Block, Shape, Span, meters }
import ./grid { Grid }
import ./materials
import ./network { Axis, Network }
import ./wall { Placed }

// The resistance between a face and its air, in m² K/W, from ISO 6946. Wind lowers it outside.
table film_resistance(side: Side) -> F64 {
  :inside  => 0.13
  :outside => 0.04
}

fn air_celsius(described: Description, side: Side) -> F64 {
  match side {
    :inside => described.inside_c
    :outside => described.outside_c
  }
}

// In °C. A face has a value for each of the grid's columns in each of its rows.
pub data Temperatures { cells: List<F64>, inside_face: List<F64>, outside_face: List<F64> }

pub fn Temperatures.face(self, side: Side) -> [F64] {
  match side {
    :inside => @inside_face
    :outside => @outside_face
  }
}

// Solves a wall that has only the features in `present`. A guess from a similar wall saves time.
pub fn solve(
  described: Description,
  grid: Grid,
  present: [Placed],
  take guess: List<F64>? = none,
) -> Temperatures {
  proved require wall.keeps_pipes_from_cables(present)

  model = Model(described, grid, present)
  cells = model.network().solve(guess else List.filled(grid.cell_count(), described.inside_c))
  Temperatures {
    inside_face: model.face(:inside, cells),
    outside_face: model.face(:outside, cells),
    cells,
  }
}

// What each cell is filled with.
type Model {
  described: read Description,
  grid: read Grid,
  conductivity: List<F64> = [],
  steel_cells: Set<Int> = Set(),
  cable_watts: Map<Int, F64> = Map(),
  water_celsius: Map<Int, F64> = Map(),
}

fn Model.new(described: Description, grid: Grid, present: [Placed]) -> Model {
  proved require wall.keeps_pipes_from_cables(present)

  // The water is in just the bare pipes' cells and the current in just the cables', and no cell has
  // both.
  claim every cell: Int {
    result.water_celsius.has(cell) == has_water(grid, present, cell)
  }

  claim every cell: Int {
    result.cable_watts.has(cell) == has_cable(grid, present, cell)
  }

  claim every cell: Int {
    not (result.water_celsius.has(cell) and result.cable_watts.has(cell))
  }

  // Lagging never displaces water, and displaces all else, whatever the order of the features.
  claim result.has_pipes_in_place(present)

  var model = Model { described, grid }
  depths = described.layer_depths()
  for slice in grid.slices {
    layer = described.layers[depths.partition_point(depth => depth.end <= slice.start)]
    model.conductivity.grow_by(grid.slice_size(), conductivity_of(layer))
  }

  in_order = present.sorted_by(placed => precedence(placed.feature))
  for at, placed in in_order {
    invariant every cell: Int {
      model.water_celsius.has(cell) == has_water(grid, in_order[..at], cell)
    }

    invariant every cell: Int {
      model.cable_watts.has(cell) == has_cable(grid, in_order[..at], cell)
    }

    invariant model.has_pipes_in_place(in_order[..at])

    model.install(placed)
  }

  model
}

fn conductivity_of(layer: Layer) -> F64 {
  layer.conductivity else match layer.material {
    :air => materials.air_space_conductivity(meters(layer.thickness_mm))
    else => layer.material.conductivity
  }
}

spec fn has_water(grid: Grid, present: [Placed], cell: Int) -> Bool {
  any placed in present {
    placed.feature is :pipe(_) and grid.is_cell_of(cell, placed.bare)
  }
}

spec fn has_pipe(grid: Grid, present: [Placed], cell: Int) -> Bool {
  any placed in present {
    placed.feature is :pipe(_) and grid.is_cell_of(cell, placed.shape)
  }
}

// A cell with water conducts as copper, and any other cell of a pipe as foam.
spec fn Model.has_pipes_in_place(self, present: [Placed]) -> Bool {
  every cell, conductivity in @conductivity {
    if has_pipe(@grid, present, cell) {
      conductivity == if @water_celsius.has(cell) { 380.0 } else { 0.035 }
    }
  }
}

spec fn has_cable(grid: Grid, present: [Placed], cell: Int) -> Bool {
  any placed in present {
    placed.feature is :cable(_) and grid.is_cell_of(cell, placed.shape)
  }
}

// Features go in from the least to the greatest, in whatever order they were listed. So a stud
// stands in a gap, and a pipe with its lagging, or a cable, is drilled through both. Steel comes
// before wood, so that it adds to the gap or the layer, and wood only fills what it leaves.
fn precedence(feature: Feature) -> (Int, F64) {
  match feature {
    :gap(_) => (0, 0.0)
    :stud(stud) => (1, if stud.material == :steel { 0.0 } else { 1.0 })
    :cable(_) => (2, 0.0)
    :pipe(pipe) => (3, pipe.water_c)
  }
}

fn Model.install(edit self, placed: Placed) {
  claim identical(@grid, old @grid)
  claim every cell: Int {
    @water_celsius.has(cell)
      == ((old @water_celsius).has(cell)
        or (placed.feature is :pipe(_) and @grid.is_cell_of(cell, placed.bare)))
  }

  claim every cell: Int {
    @cable_watts.has(cell)
      == ((old @cable_watts).has(cell)
        or (placed.feature is :cable(_) and @grid.is_cell_of(cell, placed.shape)))
  }

  claim @conductivity.size == (old @conductivity).size
  claim every cell, conductivity in @conductivity {
    if placed.feature is :pipe(_) and @grid.is_cell_of(cell, placed.bare) {
      conductivity == 380.0
    } else if @water_celsius.has(cell) or not @grid.is_cell_of(cell, placed.shape) {
      identical(conductivity, (old @conductivity)[cell])
    } else if placed.feature is :pipe(_) {
      conductivity == 0.035
    }
  }

  cells = @grid.cells_in(placed.shape)
  match placed.feature {
    :gap(gap) => {
      depth = meters(@described.layers[gap.layer - 1].thickness_mm)
      @fill_dry(cells, materials.air_space_conductivity(depth))
    }
    :stud(stud) => match stud.material {
      :steel => @add_steel(cells)
      :wood =>
        @fill_dry(cells.filter(cell => not @steel_cells.has(cell)), stud.material.conductivity)
    }
    :cable(cable) => {
      @fill_dry(cells, materials.cable_conductivity)
      for cell in cells {
        @cable_watts.get_or_insert(cell, 0.0) += watts_in(@grid.block(cell), cable, placed.shape)
      }
    }
    :pipe(pipe) => {
      @fill_dry(cells, materials.lagging_conductivity)
      @fill_with_water(@grid.cells_in(placed.bare), pipe.water_c)
    }
  }
}

// Steel passes heat alongside what's already in a cell. Where two studs overlap, it counts once.
fn Model.add_steel(edit self, cells: [Int]) {
  claim @conductivity.size == (old @conductivity).size
  claim every cell, now in @conductivity {
    if @water_celsius.has(cell) or not cells.has(cell) { identical(now, (old @conductivity)[cell]) }
  }

  for cell in cells {
    if not @water_celsius.has(cell) and @steel_cells.add(cell) {
      @conductivity[cell] += materials.Framing.steel.conductivity
    }
  }
}

// Nothing that's solid displaces water.
fn Model.fill_dry(edit self, cells: [Int], conductivity: F64) {
  claim @conductivity.size == (old @conductivity).size
  claim every cell, now in @conductivity {
    is_filled = cells.has(cell) and not @water_celsius.has(cell)
    identical(now, if is_filled { conductivity } else { (old @conductivity)[cell] })
  }

  for cell in cells {
    if not @water_celsius.has(cell) { @conductivity[cell] = conductivity }
  }
}

fn Model.fill_with_water(edit self, cells: [Int], celsius: F64) {
  claim every cell: Int {
    @water_celsius.has(cell) == ((old @water_celsius).has(cell) or cells.has(cell))
  }

  claim @conductivity.size == (old @conductivity).size
  claim every cell, now in @conductivity {
    identical(
      now,
      if cells.has(cell) { materials.pipe_conductivity } else { (old @conductivity)[cell] },
    )
  }

  for cell in cells {
    @conductivity[cell] = materials.pipe_conductivity
    @water_celsius[cell] = celsius
  }
}

// Each leg gives off its heat evenly between its two points, so a cell that two legs pass through
// gets the heat of both.
fn watts_in(cell: Block, cable: Cable, shape: Shape) -> F64 {
  var wire_meters = 0.0
  for leg, bar in shape.blocks {
    (start, end) = (cable.route_mm[leg], cable.route_mm[leg + 1])
    (x, y) = (Span.between(start.0, end.0), Span.between(start.1, end.1))
    heated = Block { x: x else bar.x, y: y else bar.y, depth: bar.depth }
    length = (end.0 - start.0).abs() + (end.1 - start.1).abs()
    wire_meters += meters(length) * heated.fraction_in(cell)
  }

  wire_meters * materials.cable_watts_per_meter(cable.amps, cable.wire_mm2)
}

fn extent(block: Block, axis: Axis) -> F64 {
  match axis {
    :across => meters(block.x.length())
    :up => meters(block.y.length())
    :through => meters(block.depth.length())
  }
}

fn volume(block: Block) -> F64 {
  extent(block, :across) * extent(block, :up) * extent(block, :through)
}

// The area through which heat leaves a cell along an axis.
fn Model.area(self, cell: Int, axis: Axis) -> F64 {
  block = @grid.block(cell)
  volume(block) / extent(block, axis)
}

// The resistance from a cell's center to its side, in m² K/W.
fn Model.half_resistance(self, cell: Int, axis: Axis) -> F64 {
  extent(@grid.block(cell), axis) / (2.0 * @conductivity[cell])
}

fn Model.network(self) -> Network {
  var network = Network(@grid.columns.size, @grid.rows.size, @grid.slices.size)
  for slice in 0..@grid.slices.size {
    for row in 0..@grid.rows.size {
      for column in 0..@grid.columns.size {
        cell = @grid.cell(column, row, slice)
        if column + 1 < @grid.columns.size { @join(edit network, cell, :across) }
        if row + 1 < @grid.rows.size { @join(edit network, cell, :up) }
        if slice + 1 < @grid.slices.size { @join(edit network, cell, :through) }
      }
    }
  }

  for side in Side.all {
    for cell in @cells_at(side) {
      resistance = film_resistance(side) + @half_resistance(cell, :through)
      network.anchor(cell, @area(cell, :through) / resistance, air_celsius(@described, side))
    }
  }

  for cell, watts in @cable_watts { network.heat(cell, watts) }

  // Flowing water keeps the whole of a pipe at one temperature.
  for cell, celsius in @water_celsius { network.hold(cell, celsius) }

  network
}

fn Model.join(self, edit network: Network, cell: Int, axis: Axis) {
  next = network.next(cell, axis)
  resistance = @half_resistance(cell, axis) + @half_resistance(next, axis)
  network.link(cell, axis, @area(cell, axis) / resistance)
}

fn Model.cells_at(self, side: Side) -> List<Int> {
  first = match side {
    :inside => 0
    :outside => @grid.cell_count() - @grid.slice_size()
  }

  List.filled_by(@grid.slice_size(), i => first + i)
}

// A face's temperature lies between its air's and that of the center of the cell behind it.
fn Model.face(self, side: Side, cells: [F64]) -> List<F64> {
  (air, film) = (air_celsius(@described, side), film_resistance(side))
  @cells_at(side)
    .map(cell => air + (cells[cell] - air) * film / (film + @half_resistance(cell, :through)))
}
