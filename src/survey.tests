import ./description { Cable, Camera, Degrees, Description, Feature, ScaleEnds, Side, Stud, Tenths }
import ./picture
import ./read_back { photo_rows }
import ./samples { Sketch, surveyed, winter_wall }

fn seen_by(settings: Camera, features: [Feature]) -> Survey {
  surveyed(Description { ..winter_wall(features), camera: Camera { ..settings, pixels: 20 } })
}

fn Survey.verdicts(self) -> List<Verdict> { @answers.map(answer => answer.verdict) }

// The wall passes 25 / 1.818 W/m² with its insulation, and 25 / 0.50149 without. The two air films
// take 0.13 and 0.04 of the difference.
test "a gap's effect on each face matches a sum done by hand" {
  (side, change) = each((Side.inside, Degrees.units(-4693)), (Side.outside, Degrees.units(1444)))
  survey = seen_by(Camera { side }, [samples.gap("Gap", 0, 200)])
  expect survey.answers[0].effect
    == Effect { on_surface: change, after_blur: change, within_scale: change }
}

// Wood insulates better than an empty cavity, which is how an inspector knows that it's empty.
test "in winter, a stud in an empty cavity is warm from inside" {
  var described = winter_wall([samples.stud("Stud", 80)])
  described.layers[1].material = :air
  expect surveyed(described).answers[0].effect.on_surface > 0
}

fn face_seen(described: Description) -> List<F64> {
  wall = Wall(described)
  celsius = heat.solve(described, Grid(wall), wall.hidden)
  if described.camera.side == :inside { celsius.inside_face } else { celsius.outside_face }
}

fn peak_change(before: [F64], after: [F64]) -> Degrees? {
  var peak = 0.0
  for at, celsius in before {
    if (celsius - after[at]).abs() > peak.abs() { peak = celsius - after[at] }
  }

  Degrees.from_float(peak, :half_even)
}

test "an effect is what deleting the feature from the description does to the surface and picture" {
  features = [
    samples.stud("Stud", 20),
    samples.gap("Gap", 40, 60),
    samples.pipe("Pipe", 150, 30),
    samples.cable("Cable", 0, 15),
  ]

  gone = each(0..4)

  // Cells of 1 mm make the same grid with or without the feature, and a low wall keeps that quick.
  var described = Description { ..winter_wall(features), cell_mm: 1, height_mm: 1 }
  described.camera.noise_c = 0
  described.camera.side = each(Side.all)
  if edit described.features[2] is :pipe(pipe) { pipe.route_mm = [(150, 0), (150, 1)] }
  if edit described.features[3] is :cable(cable) { cable.route_mm = [(115, 0), (115, 1)] }

  (before, face_before) = (surveyed(described), face_seen(described))
  _ = described.features.remove(gone)
  effect = before.answers[gone].effect
  expect effect.on_surface == peak_change(face_before, face_seen(described))
  expect effect.after_blur
    == peak_change(before.picture.celsius, surveyed(described).picture.celsius)
}

test "a lagged pipe's effect is what deleting it, lagging and all, does to the surface" {
  var described = winter_wall([samples.pipe("Pipe", 100, 15, lagging_mm: 13)])
  described = Description { ..described, cell_mm: 1, height_mm: 1 }
  if edit described.features[0] is :pipe(pipe) { pipe.route_mm = [(100, 0), (100, 1)] }

  without = face_seen(Description { ..described, features: [] })
  expect surveyed(described).answers[0].effect.on_surface
    == peak_change(face_seen(described), without)
}

test "a loaded cable shows, and a nearly idle one deep in the wall doesn't" {
  survey = seen_by(Camera {}, [samples.cable("Oven", 50, 12), samples.cable("Lamp", 150, 72, 1.0)])
  expect survey.verdicts() == [:noticeable, :lost_in_noise]
}

test "a cable is twice as warm where it runs back along itself" {
  var described = Description { ..winter_wall([]), width_mm: 2000, height_mm: 20, outside_c: 20.0 }
  cable = Cable { name: "Cable", route_mm: [(0, 10), (2000, 10)], depth_mm: 12, amps: 5.0 }
  described.features = [:cable(cable)]
  once = surveyed(described).answers[0].effect.on_surface
  described.features = [:cable(Cable { ..cable, route_mm: [(0, 10), (2000, 10), (1200, 10)] })]
  twice = surveyed(described).answers[0].effect.on_surface
  expect (twice - once - once).abs() <= 0.002
}

test "with no difference across the wall, even a perfect camera sees no stud or gap" {
  var described = winter_wall([samples.stud("Stud", 20), samples.gap("Gap", 100, 80)])
  described.outside_c = described.inside_c
  described.camera.noise_c = 0
  survey = surveyed(described)
  expect survey.verdicts() == [:lost_in_noise, :lost_in_noise]
  expect not survey.answers.any(answer => answer.is_close)
}

test "a blurry camera loses a thin line that a sharp one shows" {
  features = [samples.cable("Oven", 100, 12)]
  expect seen_by(Camera { noise_c: 3, blur_mm: 0 }, features).verdicts() == [:noticeable]
  expect seen_by(Camera { noise_c: 3, blur_mm: 150 }, features).verdicts() == [:lost_in_blur]
}

test "a feature that another one covers changes nothing, and is still listed" {
  wide = Stud { name: "Wide", layer: 2, left_mm: 0, width_mm: 150, material: :steel }
  survey = seen_by(Camera { noise_c: 0 }, [:stud(wide), samples.stud("Within", 50)])
  expect survey.verdicts() == [:noticeable, :lost_in_noise]
}

test "the seed changes the picture, and never an answer" (
  sketches: [Sketch; 3],
  scale: ScaleSketch?,
) {
  var described = samples.sketched_wall(samples.buildable(sketches))
  described.camera.scale_c = scale?.ends()
  first = surveyed(described)
  described.camera.seed += 1
  second = surveyed(described)
  expect first.answers == second.answers
  expect first.picture != second.picture
}

// A scale to generate. It starts between -10 and 30 °C, and spans from 0.1 to 409.6 °C.
data ScaleSketch { low_tenths: LowTenths, doublings: Doublings }
type LowTenths = Int where -100 <= it <= 300
type Doublings = Int where 0 <= it <= 12

fn ScaleSketch.ends(self) -> ScaleEnds {
  (Tenths.units(@low_tenths), Tenths.units(@low_tenths + (1 << @doublings)))
}

type AirCelsius = Int where -30 <= it <= 40

// The middle of a scale lies between two shades, and that's just where an even wall is.
test "with no noise, an even wall is all one color, whatever its temperatures and scale" (
  inside_c: AirCelsius,
  outside_c: AirCelsius,
  side: Side,
) {
  var described = Description {
    ..winter_wall([]),
    inside_c: F64(inside_c),
    outside_c: F64(outside_c),
  }

  described.camera = Camera { ..described.camera, side, noise_c: 0 }
  if each(false, true) {
    described.outside_c = described.inside_c
    described.camera.scale_c = (Tenths.units(10 * inside_c - 1), Tenths.units(10 * inside_c + 1))
  }

  rows = photo_rows(picture.practice(described, surveyed(described).picture))
  expect rows.all(row => row.all(color => color == rows[0][0]))
}

// The blurred pictures with a feature and without it, on one grid and with no noise.
fn pictures_of(feature: Int, described: Description) -> (Frame, Frame) {
  wall = Wall(described)
  grid = Grid(wall)
  whole = heat.solve(described, grid, wall.hidden)
  others = wall.hidden[..feature] + wall.hidden[feature + 1..]
  without = heat.solve(described, grid, others, whole.cells)
  (lens, side) = (Lens(described, grid), described.camera.side)
  (lens.view(whole.face(side)), lens.view(without.face(side)))
}

test "whatever the scale, the trainee's page would look different without a noticeable feature" (
  sketches: [Sketch; 3],
  scale: ScaleSketch,
  side: Side,
) {
  var described = samples.sketched_wall(samples.buildable(sketches))
  described.camera = Camera { ..described.camera, side, scale_c: scale.ends() }
  for i, verdict in surveyed(described).verdicts() {
    if verdict != :noticeable { continue }

    (with_it, without) = pictures_of(i, described)
    looks_different = picture.practice(described, with_it) != picture.practice(described, without)
    expect looks_different
  }
}

test "a scale only loses the noticeable features that change it by no more than the noise or a shade" (
  sketches: [Sketch; 3],
  scale: ScaleSketch,
  side: Side,
  noise_units: u8,
) {
  var described = samples.sketched_wall(samples.buildable(sketches))
  described.camera = Camera { ..described.camera, side, noise_c: Degrees.units(noise_units) }
  unscaled = surveyed(described)
  described.camera.scale_c = scale.ends()
  scaled = surveyed(described)
  expect scaled.picture == unscaled.picture

  (low, high) = (F64(scale.ends().0.units) / 10.0, F64(scale.ends().1.units) / 10.0)
  for i, answer in scaled.answers {
    plain = unscaled.answers[i]
    expect answer.effect.on_surface == plain.effect.on_surface
    expect answer.effect.after_blur == plain.effect.after_blur
    expect answer.is_close == plain.is_close

    (with_it, without) = pictures_of(i, described)
    peak = peak_change(
      with_it.celsius.map(pixel => min(max(pixel, low), high)),
      without.celsius.map(pixel => min(max(pixel, low), high)),
    ) else panic("a picture's temperatures are finite")
    thousandths = F64(peak.units.abs())
    one_shade = 100.0 * F64(1 << scale.doublings) / 256.0
    is_hidden = thousandths <= F64(noise_units) or thousandths <= one_shade
    expect plain.verdict != :lost_in_colors
    expect answer.verdict
      == if plain.verdict == :noticeable and is_hidden {
        Verdict.lost_in_colors
      } else {
        plain.verdict
      }
  }
}
