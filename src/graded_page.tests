import html
import ./answer_page
import ./description { Side }
import ./read_back { between, dot, number, photo_area }
import ./samples { Sketch, UpTo12Sketches, finding, made_up_survey }
import ./verdicts { Verdict }

type WallSize = Int where 200 <= it <= 20_000

fn page_for(described: Description, findings: [Finding], trainee: Str = "Kim") -> Text {
  survey = made_up_survey(described, Verdict.all)
  draw(described, survey, Report { trainee, findings }, Grades(described, survey.answers, findings))
}

fn tags_in(svg: Str) -> List<Text> { between(svg, `<g class="tag"`, "</g>") }

fn box_of(tag: Str) -> Area {
  corner = dot(between(tag, "translate(", ")")[0])
  size = ["width", "height"].map(name => number(between(tag, " {name}=\"", `"`)[0]))
  Area { left: corner.x, top: corner.y, width: size[0], height: size[1] }
}

fn are_apart(a: Area, b: Area) -> Bool {
  a.left + a.width < b.left
    or b.left + b.width < a.left
    or a.top + a.height < b.top
    or b.top + b.height < a.top
}

fn square(center: Dot, radius: F64) -> Area {
  Area {
    left: center.x - radius,
    top: center.y - radius,
    width: 2.0 * radius,
    height: 2.0 * radius,
  }
}

fn expect_findings_drawn(described: Description, findings: [Finding]) {
  svg = page_for(described, findings)
  (photo, tags) = (photo_area(svg), tags_in(svg))
  (spots, leaders) = (between(svg, "<circle cx=", "/>"), between(svg, `"leader"><path d="M`, `"`))
  expect spots.size == findings.size and leaders.size == findings.size
  expect tags.size == findings.size + 3  // The key has three.

  boxes = tags.map(tag => box_of(tag))
  badges = between(svg, `<g transform="translate(`, ")").map(place => dot(place))
  grades_top = number(between(svg.cut_text(">Grades: ").0, " y='", "'").last() else "") - 15.0
  for i, seen in findings {
    [x, y, ..] = between("={spots[i]}", `="`, `"`) else panic("a dot has a place")
    at = Dot { x: number(x), y: number(y) }
    expect (at.x - photo.left - photo.width * F64(seen.at_mm.0) / F64(described.width_mm)).abs()
      < 0.06
    expect (
      photo.top + photo.height - at.y - photo.height * F64(seen.at_mm.1) / F64(described.height_mm)
    ).abs() < 0.06

    (start, end) = leaders[i].cut('L')
    expect dot(start) == at and not are_apart(square(dot(end else ""), 0.6), boxes[i])
    expect tags[i].contains(">finding {i + 1}</text>")

    expect boxes.all(box => are_apart(box, square(at, 3.0)))
    expect boxes[..i].all(box => are_apart(box, boxes[i]))
    expect badges.all(badge => distance(badge, boxes[i]) > 12.5)
    expect boxes[i].left + boxes[i].width < page_width
    expect boxes[i].top + boxes[i].height < grades_top
  }
}

test "each finding is drawn at its place, and joined to a tag that covers no number or dot" (
  drawn: UpTo12Sketches,
  seen: List<Sketch>,
  width_mm: WallSize,
  height_mm: WallSize,
  side: Side,
) {
  var described = Description {
    ..samples.sketched_wall(samples.buildable(drawn)),
    width_mm,
    height_mm,
  }

  described.camera.side = side
  expect_findings_drawn(
    described,
    seen.map(sketch => finding(:stud, width_mm * sketch.x / 4, height_mm * sketch.y / 4)),
  )
}

test "that holds when there are more findings than the picture has room for" {
  described = Description { ..samples.winter_wall([samples.stud("Post", 0)]), width_mm: 1200 }
  expect_findings_drawn(described, List.filled_by(150, i => finding(:stud, 8 * i, i % 3)))
}

test "the picture is traced and numbered just as on the answer sheet" (
  drawn: UpTo12Sketches,
  side: Side,
) {
  var described = samples.sketched_wall(samples.buildable(drawn))
  described.camera.side = side
  answers_svg = answer_page.draw(described, made_up_survey(described, Verdict.all))
  svg = page_for(described, drawn.map(sketch => finding(:gap, 35 * sketch.x, 35 * sketch.y)))
  expect between(svg, "<svg x=", "The wall is") == between(answers_svg, "<svg x=", "The wall is")
  expect between(svg, `<g fill="none"`, "</g>") == between(answers_svg, `<g fill="none"`, "</g>")
  expect between(svg, "<line ", "/>") == between(answers_svg, "<line ", "/>")
  expect between(svg, "<g transform=", "</g>")
    == between(answers_svg, "<g transform=", "</g>")[..described.features.size]
}

const one_of_each = [finding(:gap, 150, 50), finding(:stud, 20, 50), finding(:stud, 20, 150)]

test "each grade has its own symbol, in black and white, as the key shows" {
  svg = page_for(samples.winter_wall([samples.stud("Post", 0)]), one_of_each)
  looks = tags_in(svg).map(tag => between(tag, ` height="18"`, ">finding")[0])
  expect looks[..3] == [looks[5], looks[3], looks[4]]
  expect Set.of(looks.map(look => between(look, `<path d="`, `"`)[0])).size == 3
  expect looks.all(look => between(look, "#", `"`).all(color => color is "000" | "fff"))

  meanings = between(svg, ">finding</text></g>", ":").map(text => "{text.cut('>').1 else ""}")
  expect meanings == ["Paired", "Spare", "False alarm"]
}

test "the page has the grades as they're printed, and a name can't add markup" {
  svg = page_for(samples.winter_wall([samples.stud("<Post>", 0)]), one_of_each, "<Kim> & co")
  expect not svg.contains("<Kim>") and not svg.contains("<Post>")
  expect between(svg, "font-size='15.0'>", "<")[2..].map(line => html.unescape(line)) == [
    "Grades: <Kim> & co",
    "Feature 1, <Post>: found by finding 2",
    "Finding 1, gap at [150, 50]: false alarm",
    "Finding 3, stud at [20, 150]: spare",
    "Found 1 of 1, with 1 false alarm.",
    "Key",
  ]
}
