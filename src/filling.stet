// Decides what fills each cell of the grid: how well it conducts, and any water or current in it.
import ./description { Cable, Description, Feature, Layer }
import ./geometry { Block, Shape, Span, meters }
import ./grid { Grid }
import ./materials
import ./wall { Placed }

pub type Filling {
  described: read Description,
  grid: read Grid,
  pub readonly conductivity: List<F64> = [],
  steel_cells: Set<Int> = Set(),
  pub readonly cable_watts: Map<Int, F64> = Map(),
  pub readonly water_celsius: Map<Int, F64> = Map(),
}

pub fn Filling.new(described: Description, grid: Grid, present: [Placed]) -> Filling {
  proved require wall.keeps_pipes_from_cables(present)

  // The water is in just the bare pipes' cells and the current in just the cables', and no cell has
  // both.
  claim every cell: Int {
    result.water_celsius.has(cell) == has_water(grid, present, cell)
  }

  claim every cell: Int {
    result.cable_watts.has(cell) == has_cable(grid, present, cell)
  }

  claim every cell: Int {
    not (result.water_celsius.has(cell) and result.cable_watts.has(cell))
  }

  // Lagging never displaces water, and displaces all else, whatever the order of the features.
  claim result.has_pipes_in_place(present)

  var filling = Filling { described, grid }
  depths = described.layer_depths()
  for slice in grid.slices {
    layer = described.layers[depths.partition_point(depth => depth.end <= slice.start)]
    filling.conductivity.grow_by(grid.slice_size(), conductivity_of(layer))
  }

  in_order = present.sorted_by(placed => precedence(placed.feature))
  for at, placed in in_order {
    invariant every cell: Int {
      filling.water_celsius.has(cell) == has_water(grid, in_order[..at], cell)
    }

    invariant every cell: Int {
      filling.cable_watts.has(cell) == has_cable(grid, in_order[..at], cell)
    }

    invariant filling.has_pipes_in_place(in_order[..at])

    filling.install(placed)
  }

  filling
}

fn conductivity_of(layer: Layer) -> F64 {
  layer.conductivity else match layer.material {
    :air => materials.air_space_conductivity(meters(layer.thickness_mm))
    else => layer.material.conductivity
  }
}

spec fn has_water(grid: Grid, present: [Placed], cell: Int) -> Bool {
  any placed in present {
    placed.feature is :pipe(_) and grid.is_cell_of(cell, placed.bare)
  }
}

spec fn has_pipe(grid: Grid, present: [Placed], cell: Int) -> Bool {
  any placed in present {
    placed.feature is :pipe(_) and grid.is_cell_of(cell, placed.shape)
  }
}

// A cell with water conducts as copper, and any other cell of a pipe as foam.
spec fn Filling.has_pipes_in_place(self, present: [Placed]) -> Bool {
  every cell, conductivity in @conductivity {
    if has_pipe(@grid, present, cell) {
      conductivity == if @water_celsius.has(cell) { 380.0 } else { 0.035 }
    }
  }
}

spec fn has_cable(grid: Grid, present: [Placed], cell: Int) -> Bool {
  any placed in present {
    placed.feature is :cable(_) and grid.is_cell_of(cell, placed.shape)
  }
}

// Features go in from the least to the greatest, in whatever order they were listed. So a stud
// stands in a gap, and a pipe with its lagging, or a cable, is drilled through both. Steel comes
// before wood, so that it adds to the gap or the layer, and wood only fills what it leaves.
fn precedence(feature: Feature) -> (Int, F64) {
  match feature {
    :gap(_) => (0, 0.0)
    :stud(stud) => (1, if stud.material == :steel { 0.0 } else { 1.0 })
    :cable(_) => (2, 0.0)
    :pipe(pipe) => (3, pipe.water_c)
  }
}

fn Filling.install(edit self, placed: Placed) {
  claim identical(@grid, old @grid)
  claim every cell: Int {
    @water_celsius.has(cell)
      == ((old @water_celsius).has(cell)
        or (placed.feature is :pipe(_) and @grid.is_cell_of(cell, placed.bare)))
  }

  claim every cell: Int {
    @cable_watts.has(cell)
      == ((old @cable_watts).has(cell)
        or (placed.feature is :cable(_) and @grid.is_cell_of(cell, placed.shape)))
  }

  claim @conductivity.size == (old @conductivity).size
  claim every cell, conductivity in @conductivity {
    if placed.feature is :pipe(_) and @grid.is_cell_of(cell, placed.bare) {
      conductivity == 380.0
    } else if @water_celsius.has(cell) or not @grid.is_cell_of(cell, placed.shape) {
      identical(conductivity, (old @conductivity)[cell])
    } else if placed.feature is :pipe(_) {
      conductivity == 0.035
    }
  }

  cells = @grid.cells_in(placed.shape)
  match placed.feature {
    :gap(gap) => {
      depth = meters(@described.layers[gap.layer - 1].thickness_mm)
      @fill_dry(cells, materials.air_space_conductivity(depth))
    }
    :stud(stud) => match stud.material {
      :steel => @add_steel(cells)
      :wood =>
        @fill_dry(cells.filter(cell => not @steel_cells.has(cell)), stud.material.conductivity)
    }
    :cable(cable) => {
      @fill_dry(cells, materials.cable_conductivity)
      for cell in cells {
        @cable_watts.get_or_insert(cell, 0.0) += watts_in(@grid.block(cell), cable, placed.shape)
      }
    }
    :pipe(pipe) => {
      @fill_dry(cells, materials.lagging_conductivity)
      @fill_with_water(@grid.cells_in(placed.bare), pipe.water_c)
    }
  }
}

// Steel passes heat alongside what's already in a cell. Where two studs overlap, it counts once.
fn Filling.add_steel(edit self, cells: [Int]) {
  claim @conductivity.size == (old @conductivity).size
  claim every cell, now in @conductivity {
    if @water_celsius.has(cell) or not cells.has(cell) { identical(now, (old @conductivity)[cell]) }
  }

  for cell in cells {
    if not @water_celsius.has(cell) and @steel_cells.add(cell) {
      @conductivity[cell] += materials.Framing.steel.conductivity
    }
  }
}

// Nothing that's solid displaces water.
fn Filling.fill_dry(edit self, cells: [Int], conductivity: F64) {
  claim @conductivity.size == (old @conductivity).size
  claim every cell, now in @conductivity {
    is_filled = cells.has(cell) and not @water_celsius.has(cell)
    identical(now, if is_filled { conductivity } else { (old @conductivity)[cell] })
  }

  for cell in cells {
    if not @water_celsius.has(cell) { @conductivity[cell] = conductivity }
  }
}

fn Filling.fill_with_water(edit self, cells: [Int], celsius: F64) {
  claim every cell: Int {
    @water_celsius.has(cell) == ((old @water_celsius).has(cell) or cells.has(cell))
  }

  claim @conductivity.size == (old @conductivity).size
  claim every cell, now in @conductivity {
    identical(
      now,
      if cells.has(cell) { materials.pipe_conductivity } else { (old @conductivity)[cell] },
    )
  }

  for cell in cells {
    @conductivity[cell] = materials.pipe_conductivity
    @water_celsius[cell] = celsius
  }
}

// Each leg gives off its heat evenly between its two points, so a cell that two legs pass through
// gets the heat of both.
fn watts_in(cell: Block, cable: Cable, shape: Shape) -> F64 {
  var wire_meters = 0.0
  for leg, bar in shape.blocks {
    (start, end) = (cable.route_mm[leg], cable.route_mm[leg + 1])
    (x, y) = (Span.between(start.0, end.0), Span.between(start.1, end.1))
    heated = Block { x: x else bar.x, y: y else bar.y, depth: bar.depth }
    length = (end.0 - start.0).abs() + (end.1 - start.1).abs()
    wire_meters += meters(length) * heated.fraction_in(cell)
  }

  wire_meters * materials.cable_watts_per_meter(cable.amps, cable.wire_mm2)
}
