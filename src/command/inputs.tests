// The walls and reports that the command's tests give it.
//
// These types are kept apart from the program's own, so that the tests check each field's name and
// default, and can write a number that's out of range. A field that's none is left out of the file.
import json { Json }

pub data WallFile {
  title: Text? = none,
  width_mm: Int,
  height_mm: Int,
  cell_mm: Int? = none,
  inside_c: Int,
  outside_c: Int,
  layers: List<Layer>,
  features: List<Feature>? = none,
  camera: Camera? = none,
  reach_mm: Int? = none,
}

pub data Layer { material: Text, thickness_mm: Int, conductivity: F64? = none }

pub data Camera {
  side: Text? = none,
  pixels: Int? = none,
  noise_c: F64? = none,
  blur_mm: Int? = none,
  seed: Int? = none,
  scale_c: (F64, F64)? = none,
}

// It has the fields of every kind of feature, so make one with `stud`, `gap`, `pipe` or `cable`.
pub data Feature {
  kind: Text,
  name: Text,
  layer: Int? = none,
  left_mm: Int? = none,
  width_mm: Int? = none,
  bottom_mm: Int? = none,
  height_mm: Int? = none,
  material: Text? = none,
  route_mm: List<(Int, Int)>? = none,
  depth_mm: Int? = none,
  diameter_mm: Int? = none,
  water_c: Int? = none,
  lagging_mm: Int? = none,
  amps: F64? = none,
  wire_mm2: F64? = none,
}

WallFile is Json

pub fn WallFile.as_json(self) -> Text { json.encode(self) }

pub fn layer(material: Str, thickness_mm: Int, conductivity: F64? = none) -> Layer {
  Layer { material, thickness_mm, conductivity }
}

pub const insulated_brick: List<Layer> = [
  layer("drywall", 13),
  layer("fiberglass", 90),
  layer("brick", 100),
]

pub const timber_frame: List<Layer> = [
  layer("drywall", 13),
  layer("fiberglass", 90),
  layer("plywood", 12),
]

pub const plastered_brick: List<Layer> = [layer("plaster", 15), layer("brick", 100)]

// A wall in winter. It's low, so that it's quick to solve.
pub fn wall_file(
  width_mm: Int,
  features: [Feature],
  layers: [Layer] = insulated_brick,
  height_mm: Int = 300,
  camera: Camera? = none,
) -> WallFile {
  WallFile {
    width_mm,
    height_mm,
    inside_c: 21,
    outside_c: -5,
    layers,
    features: if features.is_empty() { none } else { features },
    camera,
  }
}

pub fn stud(
  name: Str,
  left_mm: Int,
  width_mm: Int? = none,
  bottom_mm: Int? = none,
  height_mm: Int? = none,
  material: Text? = none,
) -> Feature {
  Feature { kind: "stud", name, layer: 2, left_mm, width_mm, bottom_mm, height_mm, material }
}

pub fn gap(
  name: Str,
  left_mm: Int,
  width_mm: Int,
  bottom_mm: Int? = none,
  height_mm: Int? = none,
  layer: Int = 2,
) -> Feature {
  Feature { kind: "gap", name, layer, left_mm, width_mm, bottom_mm, height_mm }
}

pub fn pipe(
  name: Str,
  route_mm: [(Int, Int)],
  depth_mm: Int = 40,
  water_c: Int = 55,
  diameter_mm: Int? = none,
  lagging_mm: Int? = none,
) -> Feature {
  Feature { kind: "pipe", name, route_mm, depth_mm, water_c, diameter_mm, lagging_mm }
}

pub fn cable(
  name: Str,
  route_mm: [(Int, Int)],
  amps: F64,
  depth_mm: Int = 20,
  wire_mm2: F64? = none,
) -> Feature {
  Feature { kind: "cable", name, route_mm, depth_mm, amps, wire_mm2 }
}

pub const post = stud("Post", 0)
pub const hole = gap("Hole", 150, 50)
pub const riser = pipe("Riser", [(90, 0), (90, 100)], depth_mm: 20, water_c: 60)
pub const bell = cable("Bell", [(0, 50), (200, 50)], 0.0, depth_mm: 92)

// A tiny wall with a feature of each kind, for tests in which any wall will do.
pub const hall = WallFile {
  title: "Hall",
  width_mm: 200,
  height_mm: 100,
  cell_mm: 50,
  inside_c: 20,
  outside_c: -5,
  layers: [layer("drywall", 12), layer("mineral_wool", 90)],
  features: [post, hole, riser, bell],
  camera: Camera { pixels: 16 },
}

// A kind, and a place across and up.
pub type Finding = (Str, Int, Int)

pub fn report_of(findings: [Finding]) -> Text {
  items = findings.map(((kind, x, y)) => "\{\"kind\": \"{kind}\", \"at_mm\": [{x}, {y}]}")
  "\{\"trainee\": \"Trainee 7\", \"findings\": [{items.join(", ")}]}"
}
