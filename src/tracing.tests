// Most of these read the tracing back from an answer sheet.
import ./answer_page
import ./description { Pipe, Side }
import ./read_back { between, dot, number, photo_area }
import ./samples { Sketch, UpTo12Sketches, made_up_survey, surveyed }

// A sketch's route, or its corners, in millimeters.
fn line_of(sketch: Sketch) -> List<(Int, Int)> {
  (x, y) = (35 * sketch.x, 35 * sketch.y)
  match sketch.kind {
    :pipe | :cable => [(x, 200), (x, y), (x + 60, y)]
    :stud => [(x, y), (x + 38, y), (x + 38, 200), (x, 200), (x, y)]
    :gap => [(x, y), (x + 60, y), (x + 60, y + 60), (x, y + 60), (x, y)]
  }
}

// Every leg is level or plumb. A badge is drawn at the nearest whole unit.
fn is_on_line(at: Dot, line: [Dot]) -> Bool {
  List.filled_by(line.size - 1, i => (line[i], line[i + 1])).any(((a, b)) => {
    min(a.x, b.x) - 0.6 <= at.x <= max(a.x, b.x) + 0.6
      and min(a.y, b.y) - 0.6 <= at.y <= max(a.y, b.y) + 0.6
  })
}

// A badge points at the far end of its leader, or else at where it is.
fn pointed_at(svg: Str, place: Dot) -> Dot {
  for element in between(svg, "<line ", "/>") {
    [x1, y1, x2, y2, ..] = between(element, `="`, `"`) else panic("a leader has two ends")
    if (number(x2), number(y2)) == (place.x, place.y) {
      return Dot { x: number(x1), y: number(y1) }
    }
  }

  place
}

type WallWidth = Int where 200 <= it <= 20_000

test "each feature is traced where it was described, with its own number on that line or joined to it" (
  drawn: UpTo12Sketches,
  width_mm: WallWidth,
  side: Side,
) {
  sketches = samples.buildable(drawn)
  var described = Description { ..samples.sketched_wall(sketches), width_mm }
  described.camera.side = side
  svg = answer_page.draw(described, made_up_survey(described, Verdict.all))
  (photo, tracings) = (photo_area(svg), between(svg, `<g fill="none"`, "</g>"))
  badges = between(svg, `<g transform="translate(`, "</g>")
  expect (photo.width / photo.height - F64(width_mm) / 200.0).abs() < 1.0e-9
  expect tracings.size == sketches.size
  for i, sketch in sketches {
    line = line_of(sketch).map(((x, y)) => Dot {
      x: photo.left
        + photo.width * F64(if side == :inside { x } else { width_mm - x }) / F64(width_mm),
      y: photo.top + photo.height * F64(200 - y) / 200.0,
    })

    strokes = between(tracings[i], `points="`, `"`)
    expect strokes.size == 2 and strokes[0] == strokes[1]  // A line and its dark edge.
    traced = strokes[1].split(' ').map(point => dot(point, ","))
    expect traced.size == line.size
    for at, corner in line { expect traced[at].distance(corner) < 0.1 }

    expect badges[i].contains(">{i + 1}</text>")
    expect is_on_line(pointed_at(svg, dot(badges[i].cut(')').0)), line)
  }
}

test "a pipe is traced where the picture is hottest, from either side" {
  var described = samples.winter_wall([samples.pipe("Pipe", 55, 30)])
  described.camera.side = each(Side.all)
  described.camera.noise_c = 0  // From outside, the peak leads its neighbors by only 0.05 °C.
  hottest = surveyed(described).picture.celsius[..20].find_max_by(pixel => pixel)
  area = Area { left: 0.0, top: 0.0, width: 20.0, height: 20.0 }
  traced = picture.on_page(as_seen((55, 200), described), described, area)
  expect traced.x.floor().to_int() == hottest and traced.y == 0.0
}

test "two features in one place get badges that don't cover each other" {
  line = [Dot { x: 0.0, y: 0.0 }, Dot { x: 10.0, y: 0.0 }, Dot { x: 10.0, y: 100.0 }]
  first = badge_place(line, [])
  expect first == Dot { x: 10.0, y: 50.0 }
  expect badge_place(line, [first]).distance(first) >= 2.0 * badge_radius
}

test "two pipes, one behind the other, both have their numbers showing on the sheet" {
  described = samples.winter_wall([samples.pipe("Hot", 100, 20), samples.pipe("Cold", 100, 40)])
  svg = answer_page.draw(described, made_up_survey(described, Verdict.all))
  badges = between(svg, "translate(", ")").map(place => dot(place))
  expect badges[0].distance(badges[1]) >= 2.0 * badge_radius
}

test "two pipe stubs side by side in a wide wall both have their numbers showing" {
  hot = Pipe { name: "Hot", route_mm: [(1000, 90), (1000, 110)], depth_mm: 20, water_c: 55.0 }
  cold = Pipe { ..hot, name: "Cold", route_mm: [(1020, 90), (1020, 110)] }
  described = Description { ..samples.winter_wall([:pipe(hot), :pipe(cold)]), width_mm: 4000 }
  svg = answer_page.draw(described, made_up_survey(described, Verdict.all))
  badges = between(svg, "translate(", ")").map(place => dot(place))
  expect badges[0].distance(badges[1]) >= 2.0 * badge_radius
}

test "no number on the picture covers another, however small and close the features are" (
  drawn: UpTo12Sketches,
  width_mm: WallWidth,
  side: Side,
) {
  sketches = samples.buildable(drawn)
  var described = Description { ..samples.sketched_wall(sketches), width_mm }
  described.camera.side = side
  svg = answer_page.draw(described, made_up_survey(described, Verdict.all))
  photo = photo_area(svg)
  badges = between(svg, "translate(", ")")[..sketches.size].map(place => dot(place))
  for i, at in badges {
    expect badges[..i].all(other => at.distance(other) >= 2.0 * badge_radius)
    expect photo.left - 0.6 <= at.x <= photo.left + photo.width + 0.6
    expect photo.top - 0.6 <= at.y <= photo.top + photo.height + 0.6
  }
}
