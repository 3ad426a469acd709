import ./description { Cable, Gap, Layer, Pipe, Stud }
import ./samples { winter_wall }

fn refusal(features: [Feature]) -> Text {
  _ = Wall(winter_wall(features)) catch e { return e.message() }
  "accepted"
}

test "a pipe and a cable that cross are refused by name, in either order" {
  (pipe, cable) = (samples.pipe("Hot feed", 100, 20), samples.cable("Oven", 50, 30))
  message = `pipe "Hot feed" and cable "Oven" claim the same cell, at x 93, y 45, depth 30 mm`
  expect refusal([pipe, cable]) == message
  expect refusal([cable, samples.pipe("Bystander", 20, 50), pipe]) == message
}

test "a cable may touch a pipe, but not enter it by a millimeter" {
  depth = each(0..50)
  outcome = refusal([samples.pipe("Pipe", 100, 20), samples.cable("Cable", 50, depth)])
  expect (outcome == "accepted") == (depth <= 10 or depth >= 35)
}

test "every leg of a route counts, and the inside of its bend doesn't" {
  pipe = Pipe { name: "P", route_mm: [(20, 0), (20, 150), (200, 150)], depth_mm: 20, water_c: 60.0 }
  cable = Cable { name: "C", route_mm: [(100, 100), (100, 0)], depth_mm: 20, amps: 1.0 }
  expect refusal([:pipe(pipe), :cable(cable)]) == "accepted"
  expect refusal([:pipe(pipe), :cable(Cable { ..cable, route_mm: [(100, 200), (100, 0)] })])
    == `pipe "P" and cable "C" claim the same cell, at x 95, y 143, depth 20 mm`
}

test "other features may overlap" {
  pipes = [samples.pipe("a", 100, 20), samples.pipe("b", 100, 20)]
  cables = [samples.cable("c", 50, 40), samples.cable("d", 50, 40)]
  expect refusal(pipes[..] + cables + [samples.stud("e", 90), samples.gap("f", 0, 200)])
    == "accepted"
}

test "names have to differ by more than their case" {
  expect refusal([samples.stud("Left", 0), samples.gap("left", 50, 50)])
    == `two features are named "left"`
}

test "names have to differ by more than the spaces between their words" {
  expect refusal([samples.stud("Stud A", 0), samples.stud("Stud  A", 100)])
    == `two features are named "Stud  A"`
}

// What can be typed or pasted into a name, and what a reader makes of it.
table Keystroke  | typed: Str | seen: Str {
  small_a        | "a"        | "a"
  capital_a      | "A"        | "a"
  small_b        | "b"        | "b"
  space          | " "        | " "
  no_break_space | "\u{a0}"   | " "
  zero_width     | "\u{200b}" | ""
  soft_hyphen    | "\u{ad}"   | ""
}

fn as_seen(keys: [Keystroke]) -> List<Text> {
  "x{keys.map(key => key.seen).join("")}y".words().map(word => "{word}")
}

test "two names are accepted just when a reader can tell them apart" (keys: [[Keystroke; 3]; 2]) {
  names = keys.map(name => "x{name.map(key => key.typed).join("")}y")
  outcome = refusal([samples.stud(names[0], 0), samples.stud(names[1], 100)])
  expect (outcome == "accepted") == (as_seen(keys[0]) != as_seen(keys[1]))
}

test "a feature has to fit in the wall" {
  expect refusal([samples.stud("a", 162), samples.pipe("b", 200, 70)]) == "accepted"
  misfit = each(
    samples.stud("a", 163),
    samples.pipe("a", 201, 20),
    samples.pipe("a", 100, 71),
    samples.cable("a", 201, 20),
    Feature.stud(Stud { name: "a", layer: 2, left_mm: 0, bottom_mm: 200 }),
    Feature.stud(Stud { name: "a", layer: 2, left_mm: 0, height_mm: 201 }),
  )
  expect refusal([misfit]) == `"a" sticks out of the wall`
}

test "a gap has to be in a layer of insulation" {
  gap = Gap { name: "a", layer: 1, left_mm: 0, width_mm: 50 }
  expect refusal([:gap(gap)]) == `gap "a" is in layer 1, which isn't insulation`
  layer = each(Int.min_value(), 0, 4)
  expect refusal([:gap(Gap { ..gap, layer })])
    == "\"a\" is in layer {layer}, which the wall doesn't have"
}

// The blocks' left, right, bottom, top, near and far sides.
fn sides(shape: Shape) -> List<List<Int>> {
  shape.blocks.map(block => [block.x, block.y, block.depth].flat_map(span => [
    span.start,
    span.end,
  ]))
}

test "lagging is as thick on every side and at the ends, and the pipe stays where it was" {
  pipe = Pipe {
    name: "P",
    route_mm: [(50, 50), (50, 150), (120, 150)],
    depth_mm: 20,
    water_c: 60.0,
  }

  placed = Wall(winter_wall([:pipe(Pipe { ..pipe, lagging_mm: 13 })])).hidden[0]
  expect sides(placed.shape) == [[30, 71, 30, 171, 7, 48], [30, 141, 130, 171, 7, 48]]
  expect placed.bare == Wall(winter_wall([:pipe(pipe)])).hidden[0].shape
}

test "lagging is cut off at all four edges, even if it's the thickest that's allowed" {
  var described = winter_wall([samples.pipe("P", 100, 100_000, lagging_mm: 100_000)])
  described.layers = List.filled(3, Layer { material: :brick, thickness_mm: 100_000 })
  expect sides(Wall(described).hidden[0].shape) == [[0, 200, 0, 200, 0, 200_015]]
}

// The wall is 85 mm thick, and the pipe 15 mm.
test "lagging may reach either face, but not go beyond it" {
  (depth, most) = each((0, 0), (13, 13), (35, 35), (57, 13), (70, 0))
  expect refusal([samples.pipe("a", 100, depth, most)]) == "accepted"
  expect refusal([samples.pipe("a", 100, depth, each(most + 1, 100_000))])
    == `the lagging of pipe "a" sticks out of the wall`
}

test "lagging isn't blamed for a pipe that wouldn't fit bare" {
  misfit = each(samples.pipe("a", 201, 20, 5), samples.pipe("a", 100, 71, 5))
  expect refusal([misfit]) == `"a" sticks out of the wall`
}

// The lagging is from 17 to 58 mm deep, and the cable is 10 mm thick.
test "a cable may touch a pipe's lagging, but not enter it by a millimeter" {
  depth = each(0..70)
  features = [samples.pipe("Pipe", 100, 30, lagging_mm: 13), samples.cable("Cable", 50, depth)]
  expect refusal(each(features, features.reversed()))
    == if depth <= 7 or depth >= 58 {
      "accepted"
    } else {
      "pipe \"Pipe\" and cable \"Cable\" claim the same cell, at x 80, y 45, depth {max(depth, 17)} mm"
    }
}

const as_one = "together make one rectangle, so describe them as one"

// Every stretch of an edge that's 4 mm long, as a start and a length.
fn stretches() -> List<(Int, Int)> {
  [0, 1, 2, 3].flat_map(start => List.filled_by(4 - start, i => (start, i + 1)))
}

fn patch(name: Str, x: (Int, Int), y: (Int, Int)) -> Feature {
  :gap(Gap { name, layer: 2, left_mm: x.0, width_mm: x.1, bottom_mm: y.0, height_mm: y.1 })
}

fn squares(x: (Int, Int), y: (Int, Int)) -> List<(Int, Int)> {
  List.filled_by(x.1 * y.1, i => (x.0 + i % x.1, y.0 + i / x.1))
}

// Squares make a rectangle if they're every crossing of their columns and rows, and none is
// skipped.
fn is_rectangle(filled: [(Int, Int)]) -> Bool {
  lines = [filled.map(at => at.0), filled.map(at => at.1)].map(ats => Set.of(ats).keys().sorted())
  Set.of(filled).size == lines[0].size * lines[1].size
    and lines.all(ats => ats[ats.size - 1] - ats[0] == ats.size - 1)
}

test "two gaps are refused just when the squares that they fill make a rectangle" {
  places = stretches().flat_map(x => stretches().map(y => (x, y)))
  for (x, y) in places {
    for (other_x, other_y) in places {
      is_one = is_rectangle(squares(x, y) + squares(other_x, other_y))
      expect refusal([patch("a", x, y), patch("b", other_x, other_y)])
        == if is_one { "gaps \"a\" and \"b\" {as_one}" } else { "accepted" }
    }
  }
}

test "twins are of one kind, material and layer, with anything listed between them" {
  steel = Stud { name: "a", layer: 2, left_mm: 0, material: :steel }
  beside = Stud { ..steel, name: "b", left_mm: 38, height_mm: 200 }
  expect refusal([:stud(steel), samples.gap("c", 0, 76), :stud(beside)])
    == "studs \"a\" and \"b\" {as_one}"

  other = each(
    Feature.stud(Stud { ..beside, material: :wood }),
    Feature.stud(Stud { ..beside, layer: 1 }),
    Feature.stud(Stud { ..steel, name: "b", layer: 3 }),
    samples.gap("b", 38, 38),
  )
  expect refusal([:stud(steel), other]) == "accepted"
}

test "two gaps that are back to back aren't twins" {
  gap = Gap { name: "a", layer: 1, left_mm: 0, width_mm: 50 }
  var described = winter_wall([:gap(gap), :gap(Gap { ..gap, name: "b", layer: 2 })])
  described.layers[0].material = :cellulose
  expect Wall(described).hidden.size == 2
}

test "any other fault is reported ahead of twins, even if it's listed after them" {
  faulty: List<Feature> = each(
    [samples.pipe("Pipe", 100, 20), samples.cable("Cable", 50, 30)],
    [samples.stud("c", 100), samples.stud("C", 150)],
    [samples.stud("c", 163)],
    [samples.pipe("c", 100, 20, lagging_mm: 21)],
    [:gap(Gap { name: "c", layer: 1, left_mm: 0, width_mm: 50 })],
  )

  twins = [samples.stud("a", 0), samples.stud("b", 38)]
  expect refusal(twins[..] + faulty) == refusal(faulty) and refusal(faulty) != "accepted"
}
