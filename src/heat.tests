import math { pi }
import ./description { Layer, Pipe, Stud }
import ./samples { Sketch, winter_wall }
import ./wall { Wall }

fn solved(described: Description) -> (Grid, Temperatures) {
  built = Wall(described)
  cells = Grid(built)
  (cells, solve(described, cells, built.hidden))
}

// The watts that the wall gives to the air inside, and to the air outside.
fn watts_given(described: Description) -> (F64, F64) {
  (cells, celsius) = solved(described)
  var inward = 0.0, outward = 0.0
  for cell in 0..cells.slice_size() {
    area = F64(cells.block(cell).x.length() * cells.block(cell).y.length()) / 1.0e6
    inward += area * (celsius.inside_face[cell] - described.inside_c) / 0.13
    outward += area * (celsius.outside_face[cell] - described.outside_c) / 0.04
  }

  (inward, outward)
}

fn is_near(a: F64, b: F64) -> Bool { (a - b).abs() < 1.0e-5 }

// Compares a winter wall with the sum of its resistances, given that of its middle layer.
fn expect_layered(described: Description, middle_resistance: F64) {
  flux = 25.0 / (0.13 + 0.012 / 0.25 + middle_resistance + 0.013 / 0.13 + 0.04)
  (_, celsius) = solved(described)
  expect celsius.inside_face.all(face => is_near(face, 20.0 - flux * 0.13))
  expect celsius.outside_face.all(face => is_near(face, -5.0 + flux * 0.04))
}

test "a plain wall matches the sum of its resistances" {
  expect_layered(winter_wall([]), 0.06 / 0.04)
}

test "a layer can have a conductivity of its own" {
  var described = winter_wall([])
  described.layers[1].conductivity = 0.015
  expect_layered(described, 0.06 / 0.015)
}

test "a gap leaves an air space" {
  expect_layered(winter_wall([samples.gap("Gap", 0, 200)]), 1.0 / (1.25 + 4.2))
}

test "a stud stands in a gap" {
  stud = Stud { name: "Stud", layer: 2, left_mm: 0, width_mm: 200 }
  expect_layered(winter_wall([:stud(stud), samples.gap("Gap", 0, 200)]), 0.06 / 0.13)
}

test "the heat that leaves the wall is what its cables make" (sketches: List<Sketch>) {
  dry = sketches.filter(sketch => sketch.kind != :pipe)
  made = dry.filter(sketch => sketch.kind == :cable).sum(cable => {
    (amps, length) = (5.0 * F64(cable.y), F64(260 - 35 * cable.y) / 1000.0)
    amps * amps * 0.0172 * 2.0 * length / 2.5
  })

  (inward, outward) = watts_given(samples.sketched_wall(dry))
  expect is_near(inward + outward, made)
}

test "with no cable, nothing is hotter than the water or colder than the air" (
  sketches: List<Sketch>,
) {
  (_, celsius) = solved(samples.sketched_wall(sketches.filter(sketch => sketch.kind != :cable)))
  expect celsius.cells.all(cell => -5.0 < cell < 70.00001)
}

test "the order of the features doesn't matter" (sketches: List<Sketch>) {
  (_, forward) = solved(samples.sketched_wall(sketches)) catch wall.Refusal(:clash(_, _, _)) {
    return
  }

  (_, backward) = solved(samples.sketched_wall(sketches.reversed()))
  for cell, celsius in forward.cells { expect is_near(celsius, backward.cells[cell]) }
}

// A meter of round pipe midway between two planes loses 2π k ΔT / ln(8z / πD). A square bar acts
// as a round one that's 1.18 times as wide, and the air films add about 3.4 mm of fiberglass to z.
test "a buried pipe loses what the textbook says" {
  pipe = Pipe {
    name: "Pipe",
    route_mm: [(400, 0), (400, 2)],
    depth_mm: 90,
    diameter_mm: 20,
    water_c: 50.0,
  }

  (inward, outward) = watts_given(Description {
    width_mm: 800,
    height_mm: 2,
    cell_mm: 4,
    inside_c: 0.0,
    outside_c: 0.0,
    layers: [Layer { material: :fiberglass, thickness_mm: 200 }],
    features: [:pipe(pipe)],
  })

  textbook = 0.002 * 2.0 * pi * 0.04 * 50.0 / (8.0 * 103.4 / (pi * 1.18 * 20.0)).ln()
  expect 0.98 < (inward + outward) / textbook < 1.02
}
