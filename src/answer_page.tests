import ./description { Feature, Pipe, Side, Stud }
import ./grid { Grid }
import ./page { page_width }
import ./samples { Sketch, UpTo12Sketches, between, made_up_survey, number, photo_area }
import ./wall { Wall }

fn surveyed(described: Description) -> Survey {
  built = Wall(described)
  Survey(built, Grid(built))
}

test "both sheets have every feature exactly once, with its own verdict" (
  drawn: UpTo12Sketches,
  has_scale: Bool,
) {
  sketches = samples.buildable(drawn)
  var described = Description { ..samples.sketched_wall(sketches), cell_mm: 200 }
  if has_scale { described.camera.scale_c = (18.5, 20.5) }
  found = surveyed(described)
  (svg, text) = (draw(described, found), sheet.as_text(described, found.answers))
  expect svg.count("stroke-dasharray") == sketches.size
  for i in 0..sketches.size {
    (name, escaped) = ("<part {i}>", "&lt;part {i}&gt;")
    expect text.count(name) == 1 and svg.count(escaped) == 1
    expect svg.count(">{i + 1}</text>") == 2  // One badge on the picture, and one in the table.

    answer = found.answers[i]
    verdict = "{answer.verdict.words}{if answer.is_close { " (close)" } else { "" }}"
    expect text.lines().any(row => row.contains(name) and row.ends_with(verdict))
    expect svg.split_text("</g>").any(row => row.contains(escaped) and row.contains(">{verdict}<"))
  }
}

// A sketch's route, or its corners, in millimeters.
fn line_of(sketch: Sketch) -> List<(Int, Int)> {
  (x, y) = (35 * sketch.x, 35 * sketch.y)
  match sketch.kind {
    :pipe | :cable => [(x, 200), (x, y), (x + 60, y)]
    :stud => [(x, y), (x + 38, y), (x + 38, 200), (x, 200), (x, y)]
    :gap => [(x, y), (x + 60, y), (x + 60, y + 60), (x, y + 60), (x, y)]
  }
}

fn dot(text: Str, separator: Str) -> Dot {
  (x, y) = text.cut_text(separator)
  Dot { x: number(x), y: number(y else "") }
}

// Every leg is level or plumb. A badge is drawn at the nearest whole unit.
fn is_on_line(at: Dot, line: [Dot]) -> Bool {
  List.filled_by(line.size - 1, i => (line[i], line[i + 1])).any(((a, b)) => {
    min(a.x, b.x) - 0.6 <= at.x <= max(a.x, b.x) + 0.6
      and min(a.y, b.y) - 0.6 <= at.y <= max(a.y, b.y) + 0.6
  })
}

// A badge points at the far end of its leader, or else at where it is.
fn pointed_at(svg: Str, place: Dot) -> Dot {
  for element in between(svg, "<line ", "/>") {
    [x1, y1, x2, y2, ..] = between(element, `="`, `"`) else panic("a leader has two ends")
    if (number(x2), number(y2)) == (place.x, place.y) {
      return Dot { x: number(x1), y: number(y1) }
    }
  }

  place
}

type WallWidth = Int where 200 <= it <= 20_000

test "each feature is traced where it was described, with its own number on that line or joined to it" (
  drawn: UpTo12Sketches,
  width_mm: WallWidth,
  side: Side,
) {
  sketches = samples.buildable(drawn)
  var described = Description { ..samples.sketched_wall(sketches), width_mm }
  described.camera.side = side
  svg = draw(described, made_up_survey(described, Verdict.all))
  (photo, tracings) = (photo_area(svg), between(svg, `<g fill="none"`, "</g>"))
  badges = between(svg, `<g transform="translate(`, "</g>")
  expect (photo.width / photo.height - F64(width_mm) / 200.0).abs() < 1.0e-9
  expect tracings.size == sketches.size
  for i, sketch in sketches {
    line = line_of(sketch).map(((x, y)) => Dot {
      x: photo.left
        + photo.width * F64(if side == :inside { x } else { width_mm - x }) / F64(width_mm),
      y: photo.top + photo.height * F64(200 - y) / 200.0,
    })

    strokes = between(tracings[i], `points="`, `"`)
    expect strokes.size == 2 and strokes[0] == strokes[1]  // A line and its dark edge.
    traced = strokes[1].split(' ').map(point => dot(point, ","))
    expect traced.size == line.size
    for at, corner in line { expect traced[at].distance(corner) < 0.1 }

    expect badges[i].contains(">{i + 1}</text>")
    expect is_on_line(pointed_at(svg, dot(badges[i].cut(')').0, " ")), line)
  }
}

test "just the noticeable features are solid and green, and the rest are dashed and white" (
  drawn: UpTo12Sketches,
  verdicts: [Verdict; 4],
  marks: [Bool; 3],
) {
  described = samples.sketched_wall(samples.buildable(drawn))
  found = made_up_survey(described, verdicts, marks)
  svg = draw(described, found)
  (tracings, fills) = (between(svg, `<g fill="none"`, "</g>"), between(svg, "<circle", "/>"))
  for i, answer in found.answers {
    (dashes, color) = if answer.verdict == :noticeable {
      ("none", "#5ff5d2")
    } else {
      ("6 5", "#ffffff")
    }

    expect between(tracings[i], `stroke-dasharray="`, `"`) == [dashes]
    expect between(tracings[i], ` stroke="`, `"`) == ["#000", color]
    for badge in [fills[i], fills[found.answers.size + i]] {
      expect between(badge, `fill="`, `"`) == [color]
    }
  }
}

test "the table has each feature's own numbers, under the right headings" {
  described = samples.winter_wall([
    samples.cable("Oven", 50, 40),
    samples.stud("Post", 0),
    samples.pipe("Riser", 100, 20),
    samples.gap("Hole", 150, 50),
    samples.stud("Jamb", 40),
  ])

  svg = draw(described, made_up_survey(described, Verdict.all))
  rows = between(svg, "<g font-weight=", "</g>").map(row => between(row, "'>", "<").join("|"))
  expect rows == [
    "No.|Feature|What it is|Surface °C|Blurred °C|Verdict",
    "|Oven|16 A cable, 40 mm deep|+0.101|-0.201|noticeable",
    "|Post|wood stud in layer 2|+0.102|-0.202|lost in blur",
    "|Riser|60 °C pipe, 20 mm deep|+0.103|-0.203|lost in noise",
    "|Hole|no insulation in layer 2|+0.104|-0.204|lost in colors",
    "|Jamb|wood stud in layer 2|+0.105|-0.205|noticeable",
  ]
  expect between(svg, `text-anchor="middle">`, "<")[5..] == ["1", "2", "3", "4", "5"]
  expect svg.contains(">2 of 5 hidden features could be noticed.<")
}

test "a lagged pipe is described on one line, and only then does its column widen" {
  (lagging_mm, what, what_x) =
    each((0, "60 °C pipe, 40 mm deep", "436"), (13, "60 °C pipe, 40 mm deep, 13 mm lagging", "326"))

  described =
    samples.winter_wall([samples.stud("Post", 0), samples.pipe("Riser", 100, 40, lagging_mm)])
  rows = between(draw(described, made_up_survey(described, Verdict.all)), "<g font-weight=", "</g>")
  expect between(rows[2], "'>", "<").join("|") == "|Riser|{what}|+0.102|-0.202|lost in blur"
  for row in rows {
    expect between(row, "<text x='", "'") == ["28", "66", what_x, "710", "810", "910"]
  }
}

test "both sheets mark the close verdicts and count them, after a score that ignores the marks" (
  verdicts: [Verdict; 4],
  marks: [Bool; 4],
) {
  described = samples.winter_wall(List.filled_by(4, i => samples.stud("Post {i}", 40 * i)))
  found = made_up_survey(described, verdicts, marks)
  svg = draw(described, found)
  printed = sheet.as_text(described, found.answers).lines()
  rows = between(svg, "<g font-weight=", "</g>")
  for i, verdict in verdicts {
    words = "{verdict.words}{if marks[i] { " (close)" } else { "" }}"
    expect printed[5 + i].ends_with("  {words}")
    expect between(rows[1 + i], "font-size='15.0'>", "<").last() == words
  }

  score =
    "{verdicts.count(verdict => verdict == :noticeable)} of 4 hidden features could be noticed."
  summary: List<Text> = match marks.count(mark => mark) {
    0 => [score]
    1 => [score, "1 verdict is close, and could change with smaller cells."]
    count => [score, "{count} verdicts are close, and could change with smaller cells."]
  }

  expect printed[10..].join("|") == summary.join("|")
  expect between(between(svg, "plywood.<", "<g ")[0], "'>", "<") == summary
}

test "the sheet gives the layers, a stud's material, and the meaning of the lines" {
  described =
    samples.winter_wall([:stud(Stud { name: "Post", layer: 2, left_mm: 0, material: :steel })])
  svg = draw(described, made_up_survey(described, [:noticeable]))
  expect svg.contains(">Layers from the inside: 12 mm drywall, 60 mm fiberglass, 13 mm plywood.<")
  expect svg.contains(">steel stud in layer 2<")
  expect svg.contains(">Solid lines trace what could be noticed, and dashed lines what couldn")
  key = between(svg, "font-size='13.0'>", "<").join(" ")
  expect key.contains("A feature is lost in colors if")
  expect key.contains("A verdict is marked (close) if")
  expect key.contains("from half the noise to three times the noise")
}

test "no answer is written over another, or off the page, even with long names" {
  described = samples.winter_wall(List.filled_by(30, i => Feature.stud(Stud {
    name: "{"long ".repeat(i)}post",
    layer: 2,
    left_mm: 2 * i,
    width_mm: 1,
  })))

  svg = draw(described, made_up_survey(described, Verdict.all))
  var bottom = 0.0
  for row in between(svg, "<g font-weight=", "</g>") {
    starts = between(row, "<text x='", "' font-size").map(place => dot(place, "' y='"))
    expect starts.all(start => start.y >= bottom + text_size)
    expect Set.of(starts.map(start => "{start.x}")).size == Column.all.size
    expect starts.all(start => start.x < page_width - 100.0)
    bottom = starts.max_by(start => start.y)?.y else panic("an empty row")
  }

  expect number(between(svg, ` height="`, `"`)[0]) > bottom
}

test "a pipe is traced where the picture is hottest, from either side" {
  var described = samples.winter_wall([samples.pipe("Pipe", 55, 30)])
  described.camera.side = each(Side.all)
  described.camera.noise_c = 0  // From outside, the peak leads its neighbors by only 0.05 °C.
  hottest = surveyed(described).picture.celsius[..20].find_max_by(pixel => pixel)
  traced = on_page((55, 200), described, Area { left: 0.0, top: 0.0, width: 20.0, height: 20.0 })
  expect traced.x.floor().to_int() == hottest and traced.y == 0.0
}

test "two features in one place get badges that don't cover each other" {
  line = [Dot { x: 0.0, y: 0.0 }, Dot { x: 10.0, y: 0.0 }, Dot { x: 10.0, y: 100.0 }]
  first = badge_place(line, [])
  expect first == Dot { x: 10.0, y: 50.0 }
  expect badge_place(line, [first]).distance(first) >= 2.0 * badge_radius
}

test "two pipes, one behind the other, both have their numbers showing on the sheet" {
  described = samples.winter_wall([samples.pipe("Hot", 100, 20), samples.pipe("Cold", 100, 40)])
  svg = draw(described, made_up_survey(described, Verdict.all))
  badges = between(svg, "translate(", ")").map(place => dot(place, " "))
  expect badges[0].distance(badges[1]) >= 2.0 * badge_radius
}

test "two pipe stubs side by side in a wide wall both have their numbers showing" {
  hot = Pipe { name: "Hot", route_mm: [(1000, 90), (1000, 110)], depth_mm: 20, water_c: 55.0 }
  cold = Pipe { ..hot, name: "Cold", route_mm: [(1020, 90), (1020, 110)] }
  described = Description { ..samples.winter_wall([:pipe(hot), :pipe(cold)]), width_mm: 4000 }
  svg = draw(described, made_up_survey(described, Verdict.all))
  badges = between(svg, "translate(", ")").map(place => dot(place, " "))
  expect badges[0].distance(badges[1]) >= 2.0 * badge_radius
}

test "no number on the picture covers another, however small and close the features are" (
  drawn: UpTo12Sketches,
  width_mm: WallWidth,
  side: Side,
) {
  sketches = samples.buildable(drawn)
  var described = Description { ..samples.sketched_wall(sketches), width_mm }
  described.camera.side = side
  svg = draw(described, made_up_survey(described, Verdict.all))
  photo = photo_area(svg)
  badges = between(svg, "translate(", ")")[..sketches.size].map(place => dot(place, " "))
  for i, at in badges {
    expect badges[..i].all(other => at.distance(other) >= 2.0 * badge_radius)
    expect photo.left - 0.6 <= at.x <= photo.left + photo.width + 0.6
    expect photo.top - 0.6 <= at.y <= photo.top + photo.height + 0.6
  }
}
