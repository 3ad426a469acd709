// Draws the page that's handed back to a trainee: the traced picture with their findings on it,
// and their grades.
import markup
import ./description { Description }
import ./grade_sheet
import ./grading { FindingGrade, Grades }
import ./page { Area, Dot, Page, margin, page_width, wrapped_text }
import ./picture
import ./report { Finding, Report }
import ./survey { Survey }
import ./tracing

const dot_radius = 2.5
const tag_height = 18.0
const tag_gap = 4.0
const key_size = 13.0
const black = "#000"
const white = "#fff"

// The symbols are a check, a dash and a cross. A tag has no color, so a printout loses nothing.
type Look { symbol: Str, paper: Str, ink: Str, dashes: Str }

table look_of(grade: FindingGrade) -> Look {
  :paired      => Look { symbol: "M5 9l3 4l6 -8", paper: white, ink: black, dashes: "none" }
  :spare       => Look { symbol: "M5 9h9", paper: white, ink: black, dashes: "3 2" }
  :false_alarm => Look { symbol: "M5.5 5l8 8m0 -8l-8 8", paper: black, ink: white, dashes: "none" }
}

table meaning_of(grade: FindingGrade) -> Str {
  :paired      => "Paired: it found a feature."
  :spare       => "Spare: it fits a feature that's already found, or isn't counted. It costs nothing."
  :false_alarm => "False alarm: it fits no feature."
}

pub fn draw(described: Description, survey: Survey, report: Report, grades: Grades) -> Text {
  var page = Page {}
  area = picture.add_photo(edit page, "Graded: {described.title}", described, survey.picture)
  traced = tracing.draw(survey.answers, described, area)
  dots = report.findings.map(finding => picture.on_page(finding.at_mm, described, area))
  boxes = place_tags(edit page, dots, traced.badge_places, area)

  // No line crosses a number, and nothing hides a finding's place.
  page.parts.append(traced.lines)
  for i, at in dots { page.parts.push(leader(at, boxes[i])) }
  page.parts.append(traced.badges)
  for i, grade in grades.findings { page.parts.push(tag("finding {i + 1}", grade, boxes[i])) }
  for at in dots { page.parts.push(spot(at)) }

  page.bottom += 12.0
  for line in grade_sheet.lines(report, survey.answers, grades) { page.add_paragraph(line) }
  page.bottom += 12.0
  add_key(edit page, described)
  page.svg()
}

// Gives each dot the nearest free slot on the picture that covers no dot or badge. Once those run
// out, the tags go in rows at the foot of the page.
fn place_tags(edit page: Page, dots: [Dot], badges: [Dot], area: Area) -> List<Area> {
  width = tag_width("{dots.size}".size)
  var free = slots_in(area, width).filter(slot => {
    dots.all(at => distance(at, slot) >= dot_radius + 2.0 * tag_gap)
      and badges.all(at => distance(at, slot) >= tracing.badge_radius + tag_gap)
  })

  var boxes = List<Area>()
  for at in dots {
    if free.is_empty() {
      room = page_width - 2.0 * margin
      row = Area { left: margin, top: page.bottom + tag_gap, width: room, height: tag_height }

      free = slots_in(row, width)
      page.bottom = row.top + row.height
    }

    nearest = free.find_min_by(slot => distance(at, slot)) else panic("a row has room for a tag")
    boxes.push(free.remove(nearest))
  }

  boxes
}

// Room for a symbol, the word "finding" and a number.
fn tag_width(digit_count: Int) -> F64 { 64.0 + 7.0 * F64(digit_count) }

fn slots_in(room: Area, width: F64) -> List<Area> {
  lefts = starts_within(room.left, room.width, width)
  starts_within(room.top, room.height, tag_height)
    .flat_map(top => lefts.map(left => Area { left, top, width, height: tag_height }))
}

// Where each of as many tags as fit would start, along one side.
fn starts_within(start: F64, length: F64, size: F64) -> List<F64> {
  var starts = List<F64>(), offset = 0.0
  while offset + size <= length {
    starts.push(start + offset)
    offset += size + tag_gap
  }

  starts
}

fn nearest_in(box: Area, at: Dot) -> Dot {
  Dot {
    x: at.x.clamp(box.left, box.left + box.width),
    y: at.y.clamp(box.top, box.top + box.height),
  }
}

fn distance(at: Dot, box: Area) -> F64 { at.distance(nearest_in(box, at)) }

// Joins a dot to its tag. It's black with a white edge, so that it shows on any shade.
fn leader(at: Dot, box: Area) -> Html {
  end = nearest_in(box, at)
  path = "M{at.x.to_fixed(1)} {at.y.to_fixed(1)}L{end.x.to_fixed(1)} {end.y.to_fixed(1)}"
  """
    <g class="leader"><path d="{path}" stroke="#fff" stroke-width="3"/><path d="{path}" stroke="#000"/></g>

    """
}

// It's small, so that a feature's number can still be read under it.
fn spot(at: Dot) -> Html {
  """
    <circle cx="{at.x.to_fixed(1)}" cy="{at.y.to_fixed(1)}" r="{dot_radius}" fill="#000" stroke="#fff"/>

    """
}

fn tag(words: Str, grade: FindingGrade, box: Area) -> Html {
  look = look_of(grade)
  """
    <g class="tag" transform="translate({box.left.round()} {box.top.round()})">
    <rect width="{box.width}" height="{box.height}" fill="{look.paper}" stroke="{look.ink}" stroke-dasharray="{look.dashes}"/>
    <path d="{look.symbol}" fill="none" stroke="{look.ink}" stroke-width="2"/>
    <text x="19" y="13" font-size="12" fill="{look.ink}">{words}</text></g>

    """
}

fn add_key(edit page: Page, described: Description) {
  page.add_paragraph("Key")
  page.add_paragraph(
    "A number in a circle is a feature's. Solid lines trace what could be noticed, and dashed lines "
      + "what couldn't. A feature is counted only if it could be noticed, and that wasn't a close "
      + "call. A dot is a finding's place, and a line joins it to its tag. A finding fits a feature "
      + "of its kind within {described.reach_mm} mm, and either word fits a pipe or a cable.",
    key_size,
  )

  for grade in FindingGrade.all {
    box = Area { left: margin, top: page.bottom + 8.0, width: tag_width(0), height: tag_height }

    left = box.left + box.width + 10.0
    room = page_width - margin - left
    page.parts.push(tag("finding", grade, box))
    page.parts.append(wrapped_text(meaning_of(grade), left, box.top, room, key_size))
    page.bottom = box.top + box.height
  }
}
