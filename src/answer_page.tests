import ./description { Feature, Stud }
import ./page { page_width }
import ./read_back { between, dot, number }
import ./samples { UpTo12Sketches, made_up_survey, surveyed }
import ./verdicts { Verdict }

test "both sheets have every feature exactly once, with its own verdict" (
  drawn: UpTo12Sketches,
  has_scale: Bool,
) {
  sketches = samples.buildable(drawn)
  var described = Description { ..samples.sketched_wall(sketches), cell_mm: 200 }
  if has_scale { described.camera.scale_c = (18.5, 20.5) }
  survey = surveyed(described)
  (svg, text) = (draw(described, survey), sheet.as_text(described, survey.answers))
  expect svg.count("stroke-dasharray") == sketches.size
  for i in 0..sketches.size {
    (name, escaped) = ("<part {i}>", "&lt;part {i}&gt;")
    expect text.count(name) == 1 and svg.count(escaped) == 1
    expect svg.count(">{i + 1}</text>") == 2  // One badge on the picture, and one in the table.

    answer = survey.answers[i]
    verdict = "{answer.verdict.words}{if answer.is_close { " (close)" } else { "" }}"
    expect text.lines().any(row => row.contains(name) and row.ends_with(verdict))
    expect svg.split_text("</g>").any(row => row.contains(escaped) and row.contains(">{verdict}<"))
  }
}

test "just the noticeable features are solid and green, and the rest are dashed and white" (
  drawn: UpTo12Sketches,
  verdicts: [Verdict; 4],
  marks: [Bool; 3],
) {
  described = samples.sketched_wall(samples.buildable(drawn))
  survey = made_up_survey(described, verdicts, marks)
  svg = draw(described, survey)
  (tracings, fills) = (between(svg, `<g fill="none"`, "</g>"), between(svg, "<circle", "/>"))
  for i, answer in survey.answers {
    (dashes, color) = if answer.verdict == :noticeable {
      ("none", "#5ff5d2")
    } else {
      ("6 5", "#ffffff")
    }

    expect between(tracings[i], `stroke-dasharray="`, `"`) == [dashes]
    expect between(tracings[i], ` stroke="`, `"`) == ["#000", color]
    for badge in [fills[i], fills[survey.answers.size + i]] {
      expect between(badge, `fill="`, `"`) == [color]
    }
  }
}

test "the table has each feature's own numbers, under the right headings" {
  described = samples.winter_wall([
    samples.cable("Oven", 50, 40),
    samples.stud("Post", 0),
    samples.pipe("Riser", 100, 20),
    samples.gap("Hole", 150, 50),
    samples.stud("Jamb", 40),
  ])

  svg = draw(described, made_up_survey(described, Verdict.all))
  rows = between(svg, "<g font-weight=", "</g>").map(row => between(row, "'>", "<").join("|"))
  expect rows == [
    "No.|Feature|What it is|Surface °C|Blurred °C|Verdict",
    "|Oven|16 A cable, 40 mm deep|+0.101|-0.201|noticeable",
    "|Post|wood stud in layer 2|+0.102|-0.202|lost in blur",
    "|Riser|60 °C pipe, 20 mm deep|+0.103|-0.203|lost in noise",
    "|Hole|no insulation in layer 2|+0.104|-0.204|lost in colors",
    "|Jamb|wood stud in layer 2|+0.105|-0.205|noticeable",
  ]
  expect between(svg, `text-anchor="middle">`, "<")[5..] == ["1", "2", "3", "4", "5"]
  expect svg.contains(">2 of 5 hidden features could be noticed.<")
}

test "a lagged pipe is described on one line, and only then does its column widen" {
  (lagging_mm, what, what_x) =
    each((0, "60 °C pipe, 40 mm deep", "436"), (13, "60 °C pipe, 40 mm deep, 13 mm lagging", "326"))

  described =
    samples.winter_wall([samples.stud("Post", 0), samples.pipe("Riser", 100, 40, lagging_mm)])
  rows = between(draw(described, made_up_survey(described, Verdict.all)), "<g font-weight=", "</g>")
  expect between(rows[2], "'>", "<").join("|") == "|Riser|{what}|+0.102|-0.202|lost in blur"
  for row in rows {
    expect between(row, "<text x='", "'") == ["28", "66", what_x, "710", "810", "910"]
  }
}

test "both sheets mark the close verdicts and count them, after a score that ignores the marks" (
  verdicts: [Verdict; 4],
  marks: [Bool; 4],
) {
  described = samples.winter_wall(List.filled_by(4, i => samples.stud("Post {i}", 40 * i)))
  survey = made_up_survey(described, verdicts, marks)
  svg = draw(described, survey)
  printed = sheet.as_text(described, survey.answers).lines()
  rows = between(svg, "<g font-weight=", "</g>")
  for i, verdict in verdicts {
    words = "{verdict.words}{if marks[i] { " (close)" } else { "" }}"
    expect printed[5 + i].ends_with("  {words}")
    expect between(rows[1 + i], "font-size='15.0'>", "<").last() == words
  }

  score =
    "{verdicts.count(verdict => verdict == :noticeable)} of 4 hidden features could be noticed."
  summary: List<Text> = match marks.count(mark => mark) {
    0 => [score]
    1 => [score, "1 verdict is close, and could change with smaller cells."]
    count => [score, "{count} verdicts are close, and could change with smaller cells."]
  }

  expect printed[10..].join("|") == summary.join("|")
  expect between(between(svg, "plywood.<", "<g ")[0], "'>", "<") == summary
}

test "the sheet gives the layers, a stud's material, and the meaning of the lines" {
  described =
    samples.winter_wall([:stud(Stud { name: "Post", layer: 2, left_mm: 0, material: :steel })])
  svg = draw(described, made_up_survey(described, [:noticeable]))
  expect svg.contains(">Layers from the inside: 12 mm drywall, 60 mm fiberglass, 13 mm plywood.<")
  expect svg.contains(">steel stud in layer 2<")
  expect svg.contains(">Solid lines trace what could be noticed, and dashed lines what couldn")
  key = between(svg, "font-size='13.0'>", "<").join(" ")
  expect key.contains("A feature is lost in colors if")
  expect key.contains("A verdict is marked (close) if")
  expect key.contains("from half the noise to three times the noise")
}

test "no answer is written over another, or off the page, even with long names" {
  described = samples.winter_wall(List.filled_by(30, i => Feature.stud(Stud {
    name: "{"long ".repeat(i)}post",
    layer: 2,
    left_mm: 2 * i,
    width_mm: 1,
  })))

  svg = draw(described, made_up_survey(described, Verdict.all))
  var bottom = 0.0
  for row in between(svg, "<g font-weight=", "</g>") {
    starts = between(row, "<text x='", "' font-size").map(place => dot(place, "' y='"))
    expect starts.all(start => start.y >= bottom + text_size)
    expect Set.of(starts.map(start => "{start.x}")).size == Column.all.size
    expect starts.all(start => start.x < page_width - 100.0)
    bottom = starts.max_by(start => start.y)?.y else panic("an empty row")
  }

  expect number(between(svg, ` height="`, `"`)[0]) > bottom
}
