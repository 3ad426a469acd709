// Draws the answer sheet as SVG: the picture with each feature traced and numbered, and a table.
import markup
import ./description { Description, Point }
import ./page { Area, Dot, Page, line_spacing, margin, text_size, wrapped_text }
import ./picture
import ./sheet { Column }
import ./survey { Answer, Survey, Verdict }
import ./wall { Placed }

pub const badge_radius = 12.0
const badge_spacing = 60.0  // Badges this far apart can't be mistaken for each other's.
const badge_clearance = 2.0 * badge_radius + 2.0  // Any closer, and one covers part of the other.
const leader_step = 3.0 * badge_radius
const row_padding = 6.0

// Together these fill the page between its margins. A lagged pipe takes more room to describe.
table column_width(column: Column, has_lagging: Bool) -> F64 {
  :number                    | _     => 38.0
  :feature                   | false => 370.0
  :feature                   | true  => 260.0
  :what                      | false => 274.0
  :what                      | true  => 384.0
  :on_surface or :after_blur | _     => 100.0
  :verdict                   | _     => 192.0
}

// How a feature is traced. The dashes tell the verdicts apart on a black-and-white printout too.
type Pen { color: Str, dashes: Str }

table pen_for(verdict: Verdict) -> Pen {
  :noticeable                                        => Pen { color: "#5ff5d2", dashes: "none" }
  :lost_in_blur or :lost_in_noise or :lost_in_colors => Pen { color: "#ffffff", dashes: "6 5" }
}

pub fn draw(described: Description, survey: Survey) -> Text {
  var page = Page {}
  area = picture.add_photo(edit page, "Answers: {described.title}", described, survey.picture)
  traced = tracings(survey.answers, described, area)
  page.parts.append(traced.lines + traced.badges)
  page.add_paragraph(sheet.layers(described))
  page.bottom += 12.0
  page.add_paragraph(sheet.score(survey.answers), 19.0)
  if sheet.caution(survey.answers) is some(line) { page.add_paragraph(line) }
  if not survey.answers.is_empty() {
    add_table(edit page, survey.answers)
    page.bottom += 12.0
    page.add_paragraph(
      "Solid lines trace what could be noticed, and dashed lines what couldn't. {sheet.key}",
      13.0,
    )
  }

  page.svg()
}

// All of the badges go on top of all of the lines.
pub data Tracings { lines: List<Html>, badges: List<Html>, badge_places: List<Dot> }

pub fn tracings(answers: [Answer], described: Description, area: Area) -> Tracings {
  var lines = List<Html>(), badges = List<Html>(), taken = List<Dot>()
  for index, answer in answers {
    dots = outline(answer.placed).map(point => on_page(point, described, area))
    points = dots.map(dot => "{dot.x.to_fixed(1)},{dot.y.to_fixed(1)}").join(" ")
    pen = pen_for(answer.verdict)
    lines.push("""
      <g fill="none" stroke-dasharray="{pen.dashes}">
      <polyline points="{points}" stroke="#000" stroke-opacity="0.45" stroke-width="3.2"/>
      <polyline points="{points}" stroke="{pen.color}" stroke-width="1.4"/></g>

      """)

    anchor = badge_place(dots, taken)
    place = clear_place(anchor, taken, area)
    if place != anchor { lines.push(leader(anchor, place, pen)) }
    taken.push(place)
    badges.push(badge(index, answer, place))
  }

  Tracings { lines, badges, badge_places: taken }
}

// A pipe or a cable is traced along its center, and anything else around its edge.
fn outline(placed: Placed) -> List<Point> {
  match placed.feature {
    :pipe(pipe) => pipe.route_mm
    :cable(cable) => cable.route_mm
    :stud(_) | :gap(_) => {
      (x, y) = (placed.shape.blocks[0].x, placed.shape.blocks[0].y)
      [(x.start, y.start), (x.end, y.start), (x.end, y.end), (x.start, y.end), (x.start, y.start)]
    }
  }
}

fn on_page(point: Point, described: Description, area: Area) -> Dot {
  from_left = match described.camera.side {
    :inside => point.0
    :outside => described.width_mm - point.0
  }

  Dot {
    x: area.left + area.width * F64(from_left) / F64(described.width_mm),
    y: area.top + area.height * (1.0 - F64(point.1) / F64(described.height_mm)),
  }
}

// Picks a place on a line's longest leg, as near to its middle as the other badges allow.
fn badge_place(line: [Dot], taken: [Dot]) -> Dot {
  legs = List.filled_by(line.size - 1, i => (line[i], line[i + 1]))
  (start, end) = legs.min_by(leg => -leg.0.distance(leg.1)) else panic("a line has a leg")
  places = [0.5, 0.4, 0.6, 0.3, 0.7, 0.2, 0.8, 0.1, 0.9, 0.0, 1.0].map(along => Dot {
    x: start.x + along * (end.x - start.x),
    y: start.y + along * (end.y - start.y),
  })

  places.min_by(
    place => taken.sum(other => max(badge_spacing - place.distance(other), 0.0).powi(2))
  ) else panic("there are places to choose from")
}

// A small feature has no room for a second badge, so that one steps aside to the nearest clear
// place on the picture. It only stays put if the whole picture is full of badges.
fn clear_place(wanted: Dot, taken: [Dot], area: Area) -> Dot {
  if is_clear(wanted, taken) { return wanted }

  xs = steps_through(wanted.x, area.left, area.width)
  places = steps_through(wanted.y, area.top, area.height).flat_map(y => xs.map(x => Dot { x, y }))
  places.filter(place => is_clear(place, taken)).min_by(place => place.distance(wanted)) else wanted
}

fn is_clear(place: Dot, taken: [Dot]) -> Bool {
  taken.all(other => place.distance(other) >= badge_clearance)
}

// The positions along one side of the picture that are a whole number of steps from `at`.
fn steps_through(at: F64, start: F64, length: F64) -> List<F64> {
  var positions = List<F64>(), position = at - leader_step * ((at - start) / leader_step).floor()
  while position <= start + length {
    positions.push(position)
    position += leader_step
  }

  positions
}

// Joins a badge that has stepped aside to its feature.
fn leader(feature: Dot, place: Dot, pen: Pen) -> Html {
  """
    <line x1="{feature.x.round()}" y1="{feature.y.round()}" x2="{place.x.round()}" y2="{place.y.round()}"
      stroke="{pen.color}" stroke-width="1.4"/>

    """
}

fn badge(index: Int, answer: Answer, at: Dot) -> Html {
  """
    <g transform="translate({at.x.round()} {at.y.round()})">
    <circle r="{badge_radius}" fill="{pen_for(answer.verdict).color}" stroke="#1c1c24"/>
    <text y="4.5" font-size="13" text-anchor="middle">{sheet.cell(:number, index, answer)}</text></g>

    """
}

fn add_table(edit page: Page, answers: [Answer]) {
  has_lagging = answers.any(answer => answer.placed.feature is :pipe(pipe) and pipe.lagging_mm > 0)
  add_row(edit page, "bold", has_lagging, column => column.heading)
  for index, answer in answers {
    place = Dot { x: margin + badge_radius, y: page.bottom + badge_radius + 4.0 }
    page.parts.push(badge(index, answer, place))
    add_row(edit page, "normal", has_lagging, column => if column == :number {
      ""
    } else {
      sheet.cell(column, index, answer)
    })
  }
}

fn add_row(edit page: Page, weight: Str, has_lagging: Bool, text_in: fn(Column) -> Text) {
  var texts = List<Html>(), x = margin, line_count = 1
  for column in Column.all {
    width = column_width(column, has_lagging)
    lines =
      wrapped_text(text_in(column), x, page.bottom + row_padding, width - row_padding, text_size)
    line_count = max(line_count, lines.size)
    texts.append(lines)
    x += width
  }

  page.bottom += F64(line_count) * text_size * line_spacing + 2.0 * row_padding
  page.parts.push("""
    <g font-weight="{weight}">{texts}</g>
    <path d="M{margin} {page.bottom.round() + 0.5}H{x}" stroke="#d8d8e0"/>

    """)
}
