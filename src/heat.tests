import math { pi }
import ./description { Cable, Feature, Gap, Layer, Pipe, Point, Stud }
import ./geometry { Spot }
import ./materials
import ./samples { CavityDepth, Sketch, UpTo10Sketches, is_steel, winter_wall }
import ./wall { Wall }

fn solved(described: Description) -> (Grid, Temperatures) {
  wall = Wall(described)
  grid = Grid(wall)
  (grid, solve(described, grid, wall.hidden))
}

// The watts that the wall gives to the air inside, and to the air outside.
fn watts_given(described: Description) -> (F64, F64) {
  (grid, celsius) = solved(described)
  var inward = 0.0, outward = 0.0
  for cell in 0..grid.slice_size() {
    area = F64(grid.block(cell).x.length() * grid.block(cell).y.length()) / 1.0e6
    inward += area * (celsius.inside_face[cell] - described.inside_c) / 0.13
    outward += area * (celsius.outside_face[cell] - described.outside_c) / 0.04
  }

  (inward, outward)
}

fn is_near(a: F64, b: F64) -> Bool { (a - b).abs() < 1.0e-5 }

// Compares a winter wall with the sum of its resistances, given that of its middle layer.
fn expect_layered(described: Description, middle_resistance: F64) {
  flux = 25.0 / (0.13 + 0.012 / 0.25 + middle_resistance + 0.013 / 0.13 + 0.04)
  (_, celsius) = solved(described)
  expect celsius.inside_face.all(face => is_near(face, 20.0 - flux * 0.13))
  expect celsius.outside_face.all(face => is_near(face, -5.0 + flux * 0.04))
}

test "a plain wall matches the sum of its resistances" {
  expect_layered(winter_wall([]), 0.06 / 0.04)
}

test "a solid layer conducts as its material does" {
  var described = winter_wall([])
  described.layers[1].material = each(materials.Material.all.filter(material => material != :air))
  expect_layered(described, 0.06 / described.layers[1].material.conductivity)
}

test "a layer can have a conductivity of its own" {
  var described = winter_wall([])
  described.layers[1].material = each(materials.Material.fiberglass, :air)
  described.layers[1].conductivity = 0.015
  expect_layered(described, 0.06 / 0.015)
}

test "a gap leaves an air space" {
  expect_layered(winter_wall([samples.gap("Gap", 0, 200)]), 1.0 / (1.25 + 4.2))
}

test "a cavity is the same, whether it's a layer of air or missing insulation" (
  sketches: [Sketch; 3],
  thickness_mm: CavityDepth,
) {
  var stripped = samples.sketched_wall(samples.buildable(sketches))
  stripped.cell_mm = 60
  stripped.layers[1].thickness_mm = thickness_mm
  stripped.features.retain(feature => feature is not :gap(_))

  var hollow = copy stripped
  hollow.layers[1].material = :air
  stripped.features.push(samples.gap("Everywhere", 0, 200))
  (by_layer, by_gap) = (solved(hollow).1, solved(stripped).1)
  for cell, celsius in by_layer.cells { expect is_near(celsius, by_gap.cells[cell]) }
}

test "a layer of air resists heat as ISO 6946 lists, however deep it is" {
  (thickness_mm, listed) =
    each((5, "0.11"), (7, "0.13"), (10, "0.15"), (15, "0.17"), (25, "0.18"), (300, "0.18"))
  var described = winter_wall([])
  described.layers = [Layer { material: :air, thickness_mm }]
  flux = watts_given(described).1 / (0.2 * 0.2)
  expect (25.0 / flux - 0.13 - 0.04).to_fixed(2) == listed
}

test "a stud stands in a gap" {
  stud = Stud { name: "Stud", layer: 2, left_mm: 0, width_mm: 200 }
  expect_layered(winter_wall([:stud(stud), samples.gap("Gap", 0, 200)]), 0.06 / 0.13)
}

test "a gap is as deep as its own layer" {
  var described = winter_wall([])
  described.layers = [
    Layer { material: :cellulose, thickness_mm: 5 },
    Layer { material: :fiberglass, thickness_mm: 60 },
  ]

  described.features = [:gap(Gap { name: "Gap", layer: 1, left_mm: 0, width_mm: 200 })]
  flux = 25.0 / (0.13 + 1.0 / (0.025 / 0.005 + 4.2) + 0.06 / 0.04 + 0.04)
  expect solved(described).1.inside_face.all(face => is_near(face, 20.0 - flux * 0.13))
}

test "steel displaces wood, whichever is listed first" {
  wood = Stud { name: "Wood", layer: 2, left_mm: 0, width_mm: 200 }
  studs: List<Feature> = [:stud(wood), :stud(Stud { ..wood, name: "Steel", material: :steel })]
  expect_layered(winter_wall(each(studs, studs.reversed())), 0.06 / (0.04 + 1.05))
}

test "hotter water displaces cooler, whichever is listed first" {
  hot = Pipe { name: "Hot", route_mm: [(100, 0), (100, 200)], depth_mm: 20, water_c: 60.0 }
  pipes: List<Feature> = [:pipe(hot), :pipe(Pipe { ..hot, name: "Cool", water_c: 10.0 })]
  (_, both) = solved(winter_wall(each(pipes, pipes.reversed())))
  (_, alone) = solved(winter_wall([:pipe(hot)]))
  for cell, celsius in both.cells { expect is_near(celsius, alone.cells[cell]) }
}

// The pipe is as wide as the wall, so its heat goes straight through 5 mm of foam to each side.
test "lagging conducts as foam, in place of a layer, a stud or a gap" {
  pipe = Pipe {
    name: "Pipe",
    route_mm: [(7, 0), (7, 200)],
    depth_mm: 5,
    water_c: 60.0,
    lagging_mm: 5,
  }

  stud = Stud { name: "Stud", layer: 1, left_mm: 0, width_mm: 15, material: :steel }
  gap = Gap { name: "Gap", layer: 1, left_mm: 0, width_mm: 15 }
  features: List<Feature> =
    each([:pipe(pipe)], [:pipe(pipe), :stud(stud)], [:gap(gap), :pipe(pipe)])
  var described = Description { ..winter_wall(features), width_mm: 15 }
  described.layers = [Layer { material: :fiberglass, thickness_mm: 25 }]
  (inward, outward) = watts_given(described)
  to_face = 0.0075 / 380.0 + 0.005 / 0.035  // From the middle of the copper.
  expect is_near(inward, 0.015 * 0.2 * 40.0 / (to_face + 0.13))
  expect is_near(outward, 0.015 * 0.2 * 65.0 / (to_face + 0.04))
}

// A plain model of one cell of a sketched wall, from README.md and NOTES.md. It shares no code with
// filling.stet or heat.stet.
type PlainCell { meters: List<F64>, conductivity: F64, water_c: F64? = none, watts: F64 = 0.0 }

fn PlainCell.volume(self) -> F64 { @meters[0] * @meters[1] * @meters[2] }
fn PlainCell.to_side(self, axis: Int) -> F64 { @meters[axis] / 2.0 / @conductivity }

fn plain_cells(wall: Wall, grid: Grid) -> List<PlainCell> {
  var cells = List<PlainCell>(), blocks = List<Block>()
  for depth in grid.slices {
    for y in grid.rows {
      for x in grid.columns {
        corner = Spot { x: x.start, y: y.start, depth: depth.start }
        here = wall.hidden.filter(placed => placed.shape.has(corner)).map(placed => placed.feature)
        water_c = here
          .filter_map(feature => if feature is :pipe(pipe) { water_at(pipe, corner) } else { none })
          .max_by(celsius => celsius)
        blocks.push(Block { x, y, depth })
        cells.push(PlainCell {
          meters: [x, y, depth].map(span => F64(span.end - span.start) / 1000.0),
          conductivity: if water_c is none { plain_conductivity(here, depth.start) } else { 380.0 },
          water_c,
        })
      }
    }
  }

  // Each millimeter of a cable's route heats the cells across the cable at that place, by area.
  for placed in wall.hidden {
    :cable(cable) = placed.feature else continue
    watts = cable.amps * cable.amps * 0.0172 * 2.0 * 0.001 / 2.5
    (x, y) = cable.route_mm[1]
    own = List
      .filled_by(cells.size, at => at)
      .filter(at => cable.depth_mm <= blocks[at].depth.start < cable.depth_mm + 10)
    riser = own.filter(at => x - 5 <= blocks[at].x.start < x + 5)
    branch = own.filter(at => y - 5 <= blocks[at].y.start < y + 5)
    for mm in y..200 {
      share(edit cells, riser.filter(at => blocks[at].y.has(mm)), 0, watts)
    }

    for mm in x..x + 60 {
      share(edit cells, branch.filter(at => blocks[at].x.has(mm)), 1, watts)
    }
  }

  cells
}

// A sketched pipe is 15 mm wide, however it's lagged. It comes down, and then goes 60 mm right.
fn water_at(pipe: Pipe, spot: Spot) -> F64? {
  (x, y) = pipe.route_mm[1]
  is_on_route =
    spot.x >= x - 7 and spot.y >= y - 7 and (spot.x < x + 8 or (spot.x < x + 68 and spot.y < y + 8))
  if is_on_route and 0 <= spot.depth - pipe.depth_mm < 15 { pipe.water_c } else { none }
}

fn share(edit cells: [PlainCell], section: [Int], sideways: Int, watts: F64) {
  areas = section.map(at => cells[at].meters[sideways] * cells[at].meters[2])
  for i, at in section { cells[at].watts += watts * areas[i] / areas.sum() }
}

fn plain_conductivity(here: [Feature], depth_mm: Int) -> F64 {
  if here.any(feature => feature is :pipe(_)) { return 0.035 }
  if here.any(feature => feature is :cable(_)) { return 0.19 }
  if here.any(feature => is_steel(feature)) {
    return 1.05 + plain_conductivity(here.filter(feature => feature is :gap(_)), depth_mm)
  }

  if here.any(feature => feature is :stud(_)) { return 0.13 }
  if here.any(feature => feature is :gap(_)) { return 0.06 * (1.25 + 4.2) }
  if depth_mm < 12 { 0.25 } else if depth_mm < 72 { 0.04 } else { 0.13 }
}

test "every cell of a crowded wall is as hot as its water, or loses what it gains" (
  sketches: UpTo10Sketches,
) {
  described = Description { ..samples.sketched_wall(samples.buildable(sketches)), cell_mm: 60 }
  (grid, Temperatures { cells: celsius, .. }) = solved(described)
  cells = plain_cells(Wall(described), grid)
  counts = [grid.columns.size, grid.rows.size, grid.slices.size]
  strides = [1, counts[0], counts[0] * counts[1]]
  for at, cell in cells {
    if cell.water_c is some(water_c) {
      expect is_near(celsius[at], water_c)
      continue
    }

    var gained = cell.watts
    for axis in 0..3 {
      area = cell.volume() / cell.meters[axis]
      for (step, film, air_c) in [(-1, 0.13, 20.0), (1, 0.04, -5.0)] {
        if 0 <= at / strides[axis] % counts[axis] + step < counts[axis] {
          other = at + step * strides[axis]
          resistance = cell.to_side(axis) + cells[other].to_side(axis)
          gained += area * (celsius[other] - celsius[at]) / resistance
        } else if axis == 2 {
          gained += area * (air_c - celsius[at]) / (cell.to_side(axis) + film)
        }
      }
    }

    expect gained.abs() < 1.0e-8
  }
}

test "the heat that leaves the wall is what its cables make" (sketches: List<Sketch>) {
  dry = samples.buildable(sketches.filter(sketch => sketch.kind != :pipe))
  made = dry.filter(sketch => sketch.kind == :cable).sum(cable => {
    (amps, length) = (5.0 * F64(cable.y), F64(260 - 35 * cable.y) / 1000.0)
    amps * amps * 0.0172 * 2.0 * length / 2.5
  })

  (inward, outward) = watts_given(samples.sketched_wall(dry))
  expect is_near(inward + outward, made)
}

test "a cable's heat goes by its own wire and its whole length, whichever way it runs" {
  route: List<Point> = [(180, 30), (20, 30), (20, 150), (90, 150), (90, 100)]
  route_mm = each(route, route.reversed())
  cable = Cable { name: "Cable", route_mm, depth_mm: 20, amps: 10.0, wire_mm2: 1.5 }
  (inward, outward) = watts_given(winter_wall([:cable(cable)]))
  expect is_near(inward + outward, 10.0 * 10.0 * 0.0172 * 2.0 * 0.4 / 1.5)
}

// A route turns or carries on at each move, so it can double back, cross itself and follow an edge.
type Move { is_level: Bool, to: samples.Step }

test "a cable heats each place as its legs would, if each were a cable of its own" (
  moves: [Move; 5],
) {
  var route_mm: List<Point> = [(100, 0), (100, 100)]
  for move in moves {
    (x, y) = route_mm[route_mm.size - 1]
    route_mm.push(if move.is_level { (50 * move.to, y) } else { (x, 50 * move.to) })
  }

  route_mm.dedup()
  cable = Cable { name: "Whole", route_mm, depth_mm: 20, amps: 16.0 }
  legs = List.filled_by(route_mm.size - 1, i => Feature.cable(Cable {
    ..cable,
    name: "Leg {i}",
    route_mm: route_mm[i..i + 2],
  }))

  (whole, in_pieces) = (solved(winter_wall([:cable(cable)])).1, solved(winter_wall(legs)).1)
  for cell, celsius in whole.cells { expect is_near(celsius, in_pieces.cells[cell]) }
}

test "with no cable, nothing is hotter than the water or colder than the air" (
  sketches: List<Sketch>,
) {
  unwired = samples.buildable(sketches.filter(sketch => sketch.kind != :cable))
  (_, celsius) = solved(samples.sketched_wall(unwired))
  expect celsius.cells.all(cell => -5.0 < cell < 70.00001)
}

test "the order of the features doesn't matter" (drawn: List<Sketch>) {
  sketches = samples.buildable(drawn)
  (_, forward) = solved(samples.sketched_wall(sketches))
  (_, backward) = solved(samples.sketched_wall(sketches.reversed()))
  for cell, celsius in forward.cells { expect is_near(celsius, backward.cells[cell]) }
}

// A meter of round pipe midway between two planes loses 2π k ΔT / ln(8z / πD). A square bar acts
// as a round one that's 1.18 times as wide, and the air films add about 3.4 mm of fiberglass to z.
test "a buried pipe loses what the textbook says" {
  pipe = Pipe {
    name: "Pipe",
    route_mm: [(400, 0), (400, 2)],
    depth_mm: 90,
    diameter_mm: 20,
    water_c: 50.0,
  }

  (inward, outward) = watts_given(Description {
    width_mm: 800,
    height_mm: 2,
    cell_mm: 4,
    inside_c: 0.0,
    outside_c: 0.0,
    layers: [Layer { material: :fiberglass, thickness_mm: 200 }],
    features: [:pipe(pipe)],
  })

  textbook = 0.002 * 2.0 * pi * 0.04 * 50.0 / (8.0 * 103.4 / (pi * 1.18 * 20.0)).ln()
  expect 0.98 < (inward + outward) / textbook < 1.02
}
