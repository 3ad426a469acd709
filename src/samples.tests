// Small walls, with their features, surveys and findings, that several modules' tests share.
import ./camera { Frame }
import ./description { Cable, Degrees, Description, Feature, Gap, Layer, Pipe, Point, Stud }
import ./effects { Effect }
import ./grid { Grid }
import ./report { Finding }
import ./survey { Answer, Survey }
import ./verdicts { Verdict }
import ./wall { Wall }

// A 200 mm square of a framed wall in winter. Its insulation is from 12 to 72 mm deep.
pub fn winter_wall(features: [Feature]) -> Description {
  Description {
    width_mm: 200,
    height_mm: 200,
    cell_mm: 25,
    inside_c: 20.0,
    outside_c: -5.0,
    layers: [
      Layer { material: :drywall, thickness_mm: 12 },
      Layer { material: :fiberglass, thickness_mm: 60 },
      Layer { material: :plywood, thickness_mm: 13 },
    ],
    features: copy features,
    camera: description.Camera { pixels: 20 },
  }
}

pub fn stud(name: Str, left_mm: Int) -> Feature { :stud(Stud { name, layer: 2, left_mm }) }

pub fn gap(name: Str, left_mm: Int, width_mm: Int) -> Feature {
  :gap(Gap { name, layer: 2, left_mm, width_mm })
}

// A 15 mm pipe from the floor to the ceiling.
pub fn pipe(name: Str, x: Int, depth_mm: Int, lagging_mm: Int = 0) -> Feature {
  :pipe(Pipe { name, route_mm: [(x, 0), (x, 200)], depth_mm, water_c: 60.0, lagging_mm })
}

// A 10 mm cable from one side to the other.
pub fn cable(name: Str, y: Int, depth_mm: Int, amps: F64 = 16.0) -> Feature {
  :cable(Cable { name, route_mm: [(0, y), (200, y)], depth_mm, amps })
}

pub fn is_steel(feature: Feature) -> Bool { feature is :stud(Stud { material: :steel, .. }) }

// A thickness to generate for a wall's middle layer.
pub type CavityDepth = Int where 60 <= it <= 300

// A feature to generate. There are few places for it, so that features often meet.
pub data Sketch { kind: Kind, x: Step, y: Step, depth: Step, is_lagged: Bool }
pub type Kind = pipe | cable | stud | gap
pub type Step = Int where 0 <= it <= 4

// A test whose work grows quickly with the features takes one of these in place of a plain list.
pub type UpTo6Sketches = List<Sketch> where it.size <= 6
pub type UpTo10Sketches = List<Sketch> where it.size <= 10
pub type UpTo12Sketches = List<Sketch> where it.size <= 12

// A deeper pipe has room for thicker lagging.
pub fn Sketch.lagging_mm(self) -> Int {
  if @is_lagged { 5 * @depth } else { 0 }
}

pub fn sketched_wall(sketches: [Sketch]) -> Description {
  var features = List<Feature>()
  for i, sketch in sketches {
    (name, x, y, depth_mm) = ("<part {i}>", 35 * sketch.x, 35 * sketch.y, 12 * sketch.depth)
    route_mm: List<Point> = [(x, 200), (x, y), (x + 60, y)]
    features.push(match sketch.kind {
      :pipe => :pipe(Pipe {
        name,
        route_mm,
        depth_mm,
        water_c: 10.0 + 15.0 * F64(sketch.y),
        lagging_mm: sketch.lagging_mm(),
      })
      :cable => :cable(Cable { name, route_mm, depth_mm, amps: 5.0 * F64(sketch.y) })
      :stud => :stud(Stud {
        name,
        layer: 2,
        left_mm: x,
        bottom_mm: y,
        material: if sketch.depth == 4 { :steel } else { :wood },
      })
      :gap => :gap(Gap { name, layer: 2, left_mm: x, width_mm: 60, bottom_mm: y, height_mm: 60 })
    })
  }

  winter_wall(features)
}

// Leaves out each sketch that clashes with an earlier one or is its twin, so that crowded walls get
// tested too.
pub fn buildable(sketches: [Sketch]) -> List<Sketch> {
  var kept = List<Sketch>()
  for sketch in sketches {
    _ = Wall(sketched_wall(kept + [sketch])) catch :clash(_, _, _) | :twins(_, _, _) { continue }
    kept.push(sketch)
  }

  kept
}

pub fn surveyed(described: Description) -> Survey {
  wall = Wall(described)
  Survey(wall, Grid(wall))
}

// A survey with made-up answers, which all differ, so that a mix-up between two of them shows.
pub fn made_up_survey(
  described: Description,
  verdicts: [Verdict],
  marks: [Bool] = [false],
) -> Survey {
  hidden = Wall(described).hidden
  Survey {
    picture: Frame { width: 1, height: 1, celsius: [20.0] },
    answers: List.filled_by(hidden.size, i => Answer {
      placed: hidden[i],
      effect: Effect {
        on_surface: Degrees.units(101 + i),
        after_blur: Degrees.units(-201 - i),
        within_scale: Degrees.units(301 + i),
      },
      verdict: verdicts[i % verdicts.size],
      is_close: marks[i % marks.size],
    }),
  }
}

pub fn finding(kind: report.Kind, x: Int, y: Int) -> Finding { Finding { kind, at_mm: (x, y) } }
