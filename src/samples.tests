// Small walls and features that several modules' tests share.
import codec
import colors { Color }
import ./camera { Frame }
import ./description { Cable, Degrees, Description, Feature, Gap, Layer, Pipe, Point, Stud }
import ./grid { Grid }
import ./page { Area, Dot }
import ./report { Finding }
import ./survey { Answer, Effect, Survey, Verdict }
import ./wall { Wall }

// A 200 mm square of a framed wall in winter. Its insulation is from 12 to 72 mm deep.
pub fn winter_wall(features: [Feature]) -> Description {
  Description {
    width_mm: 200,
    height_mm: 200,
    cell_mm: 25,
    inside_c: 20.0,
    outside_c: -5.0,
    layers: [
      Layer { material: :drywall, thickness_mm: 12 },
      Layer { material: :fiberglass, thickness_mm: 60 },
      Layer { material: :plywood, thickness_mm: 13 },
    ],
    features: copy features,
    camera: description.Camera { pixels: 20 },
  }
}

pub fn stud(name: Str, left_mm: Int) -> Feature { :stud(Stud { name, layer: 2, left_mm }) }

pub fn gap(name: Str, left_mm: Int, width_mm: Int) -> Feature {
  :gap(Gap { name, layer: 2, left_mm, width_mm })
}

// A 15 mm pipe from the floor to the ceiling.
pub fn pipe(name: Str, x: Int, depth_mm: Int, lagging_mm: Int = 0) -> Feature {
  :pipe(Pipe { name, route_mm: [(x, 0), (x, 200)], depth_mm, water_c: 60.0, lagging_mm })
}

// A 10 mm cable from one side to the other.
pub fn cable(name: Str, y: Int, depth_mm: Int, amps: F64 = 16.0) -> Feature {
  :cable(Cable { name, route_mm: [(0, y), (200, y)], depth_mm, amps })
}

// A feature to generate. There are few places for it, so that features often meet.
pub data Sketch { kind: Kind, x: Step, y: Step, depth: Step, is_lagged: Bool }
pub type Kind = pipe | cable | stud | gap
pub type Step = Int where 0 <= it <= 4

// A test whose work grows quickly with the features takes one of these in place of a plain list.
pub type UpTo6Sketches = List<Sketch> where it.size <= 6
pub type UpTo10Sketches = List<Sketch> where it.size <= 10
pub type UpTo12Sketches = List<Sketch> where it.size <= 12

// A deeper pipe has room for thicker lagging.
pub fn Sketch.lagging_mm(self) -> Int {
  if @is_lagged { 5 * @depth } else { 0 }
}

pub fn sketched_wall(sketches: [Sketch]) -> Description {
  var features = List<Feature>()
  for i, sketch in sketches {
    (name, x, y, depth_mm) = ("<part {i}>", 35 * sketch.x, 35 * sketch.y, 12 * sketch.depth)
    route_mm: List<Point> = [(x, 200), (x, y), (x + 60, y)]
    features.push(match sketch.kind {
      :pipe => :pipe(Pipe {
        name,
        route_mm,
        depth_mm,
        water_c: 10.0 + 15.0 * F64(sketch.y),
        lagging_mm: sketch.lagging_mm(),
      })
      :cable => :cable(Cable { name, route_mm, depth_mm, amps: 5.0 * F64(sketch.y) })
      :stud => :stud(Stud {
        name,
        layer: 2,
        left_mm: x,
        bottom_mm: y,
        material: if sketch.depth == 4 { :steel } else { :wood },
      })
      :gap => :gap(Gap { name, layer: 2, left_mm: x, width_mm: 60, bottom_mm: y, height_mm: 60 })
    })
  }

  winter_wall(features)
}

// Leaves out each sketch that clashes with an earlier one or is its twin, so that crowded walls get
// tested too.
pub fn buildable(sketches: [Sketch]) -> List<Sketch> {
  var kept = List<Sketch>()
  for sketch in sketches {
    _ = Wall(sketched_wall(kept + [sketch])) catch :clash(_, _, _) | :twins(_, _, _) { continue }
    kept.push(sketch)
  }

  kept
}

pub fn surveyed(described: Description) -> Survey {
  built = Wall(described)
  Survey(built, Grid(built))
}

// A survey with made-up answers, which all differ, so that a mix-up between two of them shows.
pub fn made_up_survey(
  described: Description,
  verdicts: [Verdict],
  marks: [Bool] = [false],
) -> Survey {
  hidden = Wall(described).hidden
  Survey {
    picture: Frame { width: 1, height: 1, celsius: [20.0] },
    answers: List.filled_by(hidden.size, i => Answer {
      placed: hidden[i],
      effect: Effect {
        on_surface: Degrees.units(101 + i),
        after_blur: Degrees.units(-201 - i),
        within_scale: Degrees.units(301 + i),
      },
      verdict: verdicts[i % verdicts.size],
      is_close: marks[i % marks.size],
    }),
  }
}

pub fn finding(kind: report.Kind, x: Int, y: Int) -> Finding { Finding { kind, at_mm: (x, y) } }

// Returns each stretch of text that follows an `open`, as far as the next `close`.
pub fn between(text: Str, open: Str, close: Str) -> List<Text> {
  text.split_text(open).list()[1..].map(rest => "{rest.cut_text(close).0}")
}

pub fn number(text: Str) -> F64 { text.to_float() else panic("not a number: {text}") }

pub fn dot(text: Str, separator: Str = " ") -> Dot {
  (x, y) = text.cut_text(separator)
  Dot { x: number(x), y: number(y else "") }
}

// Reads where the photo is from the page itself.
pub fn photo_area(svg: Str) -> Area {
  photo = between(svg, "<svg x=", ">")[0]
  [left, top, width, height, ..] = between("x={photo}", `="`, `"`) else panic("no photo")
  Area { left: number(left), top: number(top), width: number(width), height: number(height) }
}

// Reads the colors of a PNG file that has a palette, and no compression or filters.
pub fn png_rows(file: [u8]) -> List<List<Color>> {
  var chunks = Map<Text, List<u8>>(), at = 8
  while file.be32(at) is some(size) {
    chunks[file[at + 4..at + 8].utf8_lossy()] = file[at + 8..at + 8 + size]
    at += Int(size) + 12
  }

  [header, channels, stream] = ["IHDR", "PLTE", "IDAT"].map(
    kind => chunks.get(kind) else panic("no {kind}")
  ) else panic("no chunks")
  var rows = List<u8>(), start = 2
  loop {
    size = Int(stream.le16(start + 1) else panic("no last block"))
    rows.extend(stream[start + 5..start + 5 + size])
    if stream[start] == 1 { break }
    start += 5 + size
  }

  palette = channels.chunks(3).map(rgb => colors.rgb(rgb[0], rgb[1], rgb[2]))
  width = Int(header.be32(0) else panic("no width"))
  rows.chunks(width + 1).map(row => row[1..].map(pixel => palette[pixel]))
}

// Reads the colors of the photo's pixels from the page itself.
pub fn photo_rows(svg: Str) -> List<List<Color>> {
  [encoded] = between(svg, "data:image/png;base64,", `"`) else panic("a page has one photo")
  png_rows(codec.from_base64(encoded) else panic("not base64"))
}
