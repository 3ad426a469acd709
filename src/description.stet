// The file that an instructor writes. Each number's range is checked as it's read.
//
// Positions are as seen from inside: x runs from the left edge, y from the floor, and depth from
// the inside face.
import json { Json }
import unicode
import ./geometry { Span }
import ./layout { depth_behind }
import ./materials { Framing, Material }

const max_mm = 100_000

pub type Position = Int where 0 <= it <= max_mm
pub type Length = Int where 1 <= it <= max_mm
pub type Diameter = Int where 2 <= it <= max_mm
pub type Celsius = F64 where -273.15 <= it <= 1000.0, "must be -273.15 to 1000"
pub type Conductivity = F64 where 0.001 <= it <= 500.0, "must be 0.001 to 500"
pub type Amps = F64 where 0.0 <= it <= 1000.0, "must be 0 to 1000"
pub type WireArea = F64 where 0.1 <= it <= 1000.0, "must be 0.1 to 1000"
pub type Pixels = Int where 1 <= it <= 4096

// A difference between two temperatures. It's exact, so a verdict agrees with the printed numbers.
pub type Degrees = Decimal(3)
pub type Noise = Degrees where 0 <= it <= 100, "must be 0 to 100"

pub type Name = Text where is_one_line(it), "must be one line, and not blank"

fn is_one_line(text: Str) -> Bool {
  not name_key(text).is_empty() and not text.chars.any(char => char.is_unsafe_to_print())
}

// Names that read alike have the same key, whatever their case, spacing and invisible characters.
pub fn name_key(name: Str) -> Text {
  var visible = ""
  for char in name.chars {
    if not unicode.is_default_ignorable(char) { visible.push_char(char) }
  }

  unicode.name_key(unicode.words(visible).join(" "))
}

pub data Description {
  title: Name = "Practice wall",
  width_mm: Length,
  height_mm: Length,
  cell_mm: Length = 15,  // No cell of the grid is longer than this in any direction.
  inside_c: Celsius,
  outside_c: Celsius,
  layers: Layers,
  features: List<Feature> = [],
  camera: Camera = Camera {},
  reach_mm: Position = 50,  // How far from a feature a trainee's finding may be.
}

pub type Layers = List<Layer> where it.size > 0, "needs at least one layer"  // From the inside out.

pub data Layer { material: Material, thickness_mm: Length, conductivity: Conductivity? = none }

pub type Feature = stud(Stud) | gap(Gap) | pipe(Pipe) | cable(Cable)

// A stud or a gap goes right through one layer, where 1 is the innermost. With no height, it
// reaches the top of the wall.
pub data Stud {
  name: Name,
  layer: Int,
  left_mm: Position,
  width_mm: Length = 38,
  bottom_mm: Position = 0,
  height_mm: Length? = none,
  material: Framing = :wood,
}

pub data Gap {
  name: Name,
  layer: Int,
  left_mm: Position,
  width_mm: Length,
  bottom_mm: Position = 0,
  height_mm: Length? = none,
}

// A pipe's or a cable's depth is to its nearest side, and its route follows its center.
pub data Pipe {
  name: Name,
  route_mm: Route,
  depth_mm: Position,
  diameter_mm: Diameter = 15,
  water_c: Celsius,
  lagging_mm: Position = 0,  // Foam on every side. The depth and the diameter are the bare pipe's.
}

pub data Cable {
  name: Name,
  route_mm: Route,
  depth_mm: Position,
  diameter_mm: Diameter = 10,
  amps: Amps,
  wire_mm2: WireArea = 2.5,
}

pub type Point = (Position, Position)

pub type Route = List<Point>
  where is_route(it),
    "needs two or more points, each straight above, below or beside the one before"

fn is_route(points: [Point]) -> Bool {
  for i in 1..points.size {
    (start, end) = (points[i - 1], points[i])
    if (start.0 == end.0) == (start.1 == end.1) { return false }
  }

  points.size >= 2
}

pub type Side = inside | outside

pub type Tenths = Decimal(1)

pub type ScaleEnds = (Tenths, Tenths)
  where -273.1 <= it.0 < it.1 <= 1000,
    "must be a lower and then a higher temperature, from -273.1 to 1000"

// The noise and the blur are standard deviations.
pub data Camera {
  side: Side = :inside,
  pixels: Pixels = 320,  // Along the wall's longer edge.
  noise_c: Noise = 0.05,
  blur_mm: Position = 10,
  seed: Int = 1,
  scale_c: ScaleEnds? = none,
}

pub Description is Json
pub Feature is Json { tag = :member("kind") }

pub fn Description.thickness_mm(self) -> Int { @layers.sum(layer => layer.thickness_mm) }

pub fn Description.layer_depths(self) -> List<Span> {
  claim result.size == @layers.size
  claim every i, depth in result {
    depth.start == depth_behind(self, i) and depth.end == depth_behind(self, i + 1)
  }

  var depths = List<Span>(), start = 0
  for layer in @layers {
    depths.push(Span { start, end: start + layer.thickness_mm })
    start += layer.thickness_mm
  }

  depths
}

pub fn Feature.name(self) -> Str {
  match self {
    :stud(stud) => stud.name
    :gap(gap) => gap.name
    :pipe(pipe) => pipe.name
    :cable(cable) => cable.name
  }
}

// A misspelled field is refused, since it would otherwise quietly get its default.
pub fn parse(source: [u8]) -> Description { json.decode_strict<Description>(source) }
