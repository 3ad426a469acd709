// Decides what fills each cell of the grid: how well it conducts, and any water or current in it.
import ./description { Cable, Description, Feature, Layer, Stud }
import ./geometry { Block, Shape, Span, meters }
import ./grid { Grid }
import ./materials
import ./wall { Placed }

// Each field is indexed by a cell's number.
pub type Filling {
  pub readonly conductivity: List<F64>,
  pub readonly cable_watts: Map<Int, F64>,
  pub readonly water_celsius: Map<Int, F64>,
}

pub fn Filling.new(described: Description, grid: Grid, present: [Placed]) -> Filling {
  proved require wall.keeps_pipes_from_cables(present)

  // The water is in just the bare pipes' cells and the current in just the cables', and no cell has
  // both.
  claim every cell: Int {
    result.water_celsius.has(cell) == has_water(grid, present, cell)
  }

  claim every cell: Int {
    result.cable_watts.has(cell) == has_cable(grid, present, cell)
  }

  claim every cell: Int {
    not (result.water_celsius.has(cell) and result.cable_watts.has(cell))
  }

  // Lagging never displaces water, and displaces all else, whatever the order of the features.
  claim result.has_pipes_in_place(grid, present)

  Filling {
    conductivity: conductivities(described, grid, present),
    cable_watts: cable_heat(grid, present),
    water_celsius: water_temperatures(grid, present),
  }
}

spec fn has_water(grid: Grid, present: [Placed], cell: Int) -> Bool {
  any placed in present {
    placed.feature is :pipe(_) and grid.is_cell_of(cell, placed.bare)
  }
}

spec fn has_pipe(grid: Grid, present: [Placed], cell: Int) -> Bool {
  any placed in present {
    placed.feature is :pipe(_) and grid.is_cell_of(cell, placed.shape)
  }
}

spec fn has_cable(grid: Grid, present: [Placed], cell: Int) -> Bool {
  any placed in present {
    placed.feature is :cable(_) and grid.is_cell_of(cell, placed.shape)
  }
}

// A cell with water conducts as copper, and any other cell of a pipe as foam.
spec fn Filling.has_pipes_in_place(self, grid: Grid, present: [Placed]) -> Bool {
  every cell, conductivity in @conductivity {
    if has_pipe(grid, present, cell) { conductivity == copper_or_foam(@water_celsius.has(cell)) }
  }
}

// These two numbers repeat materials.stet's on purpose. If the claims used its constants, a slip
// there would change them along with the code, and they would still be proved.
spec fn copper_or_foam(is_wet: Bool) -> F64 {
  if is_wet { 380.0 } else { 0.035 }
}

// Everything that was put in one cell, before any of it displaces the rest.
data Contents {
  has_water: Bool = false,
  has_pipe: Bool = false,  // Either its water or its lagging.
  has_cable: Bool = false,
  has_steel: Bool = false,
  has_wood: Bool = false,
  has_gap: Bool = false,
}

// What displaces what: each of these displaces all that come after it.
fn Contents.conductivity(self, layer: Layer) -> F64 {
  if @has_water { return materials.pipe_conductivity }
  if @has_pipe { return materials.lagging_conductivity }
  if @has_cable { return materials.cable_conductivity }
  if @has_steel {
    return materials.steel_stud_conductivity(@gap_or_layer(layer))
  }

  if @has_wood { return materials.wood_stud_conductivity }
  @gap_or_layer(layer)
}

// The cell's conductivity if it had no stud, pipe or cable.
fn Contents.gap_or_layer(self, layer: Layer) -> F64 {
  air_space = materials.air_space_conductivity(meters(layer.thickness_mm))
  if @has_gap { return air_space }

  layer.conductivity else match layer.material {
    :air => air_space
    else => layer.material.conductivity
  }
}

fn conductivities(described: Description, grid: Grid, present: [Placed]) -> List<F64> {
  claim every cell, conductivity in result {
    if has_pipe(grid, present, cell) {
      conductivity == copper_or_foam(has_water(grid, present, cell))
    }
  }

  depths = described.layer_depths()
  layer_of_slice =
    grid.slices.map(slice => depths.partition_point(depth => depth.end <= slice.start))
  contents = contents_of_cells(grid, present)
  List.filled_by(contents.size, cell => {
    layer = described.layers[layer_of_slice[cell / grid.slice_size()]]
    contents[cell].conductivity(layer)
  })
}

fn contents_of_cells(grid: Grid, present: [Placed]) -> List<Contents> {
  claim every cell, here in result {
    here.has_pipe == has_pipe(grid, present, cell)
      and here.has_water == has_water(grid, present, cell)
  }

  var contents = List.filled(grid.cell_count(), Contents {})
  for placed in present { put_in(edit contents, grid, placed) }
  contents
}

fn put_in(edit contents: [Contents], grid: Grid, placed: Placed) {
  spec is_pipe = placed.feature is :pipe(_)
  claim every cell, here in contents {
    before = (old contents)[cell]
    here.has_pipe == (before.has_pipe or (is_pipe and grid.is_cell_of(cell, placed.shape)))
      and here.has_water == (before.has_water or (is_pipe and grid.is_cell_of(cell, placed.bare)))
  }

  for cell in grid.cells_in(placed.shape) { contents[cell].add(placed.feature) }
  if placed.feature is :pipe(_) {
    for cell in grid.cells_in(placed.bare) { contents[cell].has_water = true }
  }
}

fn Contents.add(edit self, feature: Feature) {
  match feature {
    :pipe(_) => @has_pipe = true
    :cable(_) => @has_cable = true
    :stud(Stud { material: :steel, .. }) => @has_steel = true
    :stud(Stud { material: :wood, .. }) => @has_wood = true
    :gap(_) => @has_gap = true
  }
}

type Water { celsius: F64, shape: Shape }

// Where pipes meet, the hottest water goes in last, and so displaces the rest.
fn water_temperatures(grid: Grid, present: [Placed]) -> Map<Int, F64> {
  claim every cell: Int { result.has(cell) == has_water(grid, present, cell) }

  waters = waters_in(present).sorted_by(water => water.celsius)
  var celsius = Map<Int, F64>()
  for water in waters {
    for cell in grid.cells_in(water.shape) { celsius[cell] = water.celsius }
  }

  prove every cell: Int {
    celsius.has(cell) == any water in waters { grid.is_cell_of(cell, water.shape) }
  }

  celsius
}

fn waters_in(present: [Placed]) -> List<Water> {
  claim every water in result {
    any placed in present {
      placed.feature is :pipe(_) and identical(water.shape, placed.bare)
    }
  }

  claim every placed in present {
    if placed.feature is :pipe(_) {
      any water in result { identical(water.shape, placed.bare) }
    }
  }

  var waters = List<Water>()
  for placed in present {
    if placed.feature is :pipe(pipe) {
      waters.push(Water { celsius: pipe.water_c, shape: placed.bare })
    }
  }

  waters
}

// Where cables meet, their heat adds up.
fn cable_heat(grid: Grid, present: [Placed]) -> Map<Int, F64> {
  claim every cell: Int { result.has(cell) == has_cable(grid, present, cell) }

  var watts = Map<Int, F64>()
  for placed in present {
    :cable(cable) = placed.feature else continue
    for cell in grid.cells_in(placed.shape) {
      watts.get_or_insert(cell, 0.0) += watts_in(grid.block(cell), cable, placed.shape)
    }
  }

  watts
}

// Each leg gives off its heat evenly between its two points, so a cell that two legs pass through
// gets the heat of both.
fn watts_in(cell: Block, cable: Cable, shape: Shape) -> F64 {
  var wire_meters = 0.0
  for leg, bar in shape.blocks {
    (start, end) = (cable.route_mm[leg], cable.route_mm[leg + 1])
    (x, y) = (Span.between(start.0, end.0), Span.between(start.1, end.1))
    heated = Block { x: x else bar.x, y: y else bar.y, depth: bar.depth }
    length = (end.0 - start.0).abs() + (end.1 - start.1).abs()
    wire_meters += meters(length) * heated.fraction_in(cell)
  }

  wire_meters * materials.cable_watts_per_meter(cable.amps, cable.wire_mm2)
}
