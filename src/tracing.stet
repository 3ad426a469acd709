// Traces each feature on the photo, and numbers it with a round badge. The answer sheet and the
// graded page both show this.
import markup
import ./description { Description, Point }
import ./page { Area, Dot }
import ./picture
import ./sheet
import ./survey { Answer }
import ./verdicts { Verdict }
import ./wall { Placed }

pub const badge_radius = 12.0
const badge_spacing = 60.0  // Badges this far apart can't be mistaken for each other's.
const badge_clearance = 2.0 * badge_radius + 2.0  // Any closer, and one covers part of the other.
const leader_step = 3.0 * badge_radius

// How a feature is traced. The dashes tell the verdicts apart on a black-and-white printout too.
type Pen { color: Str, dashes: Str }

table pen_for(verdict: Verdict) -> Pen {
  :noticeable                                        => Pen { color: "#5ff5d2", dashes: "none" }
  :lost_in_blur or :lost_in_noise or :lost_in_colors => Pen { color: "#ffffff", dashes: "6 5" }
}

// All of the badges go on top of all of the lines.
pub data Tracings { lines: List<Html>, badges: List<Html>, badge_places: List<Dot> }

pub fn draw(answers: [Answer], described: Description, area: Area) -> Tracings {
  var lines = List<Html>(), badges = List<Html>(), taken = List<Dot>()
  for index, answer in answers {
    places_mm = outline(answer.placed).map(point => as_seen(point, described))
    dots = places_mm.map(at_mm => picture.on_page(at_mm, described, area))
    points = dots.map(dot => "{dot.x.to_fixed(1)},{dot.y.to_fixed(1)}").join(" ")
    pen = pen_for(answer.verdict)
    lines.push("""
      <g fill="none" stroke-dasharray="{pen.dashes}">
      <polyline points="{points}" stroke="#000" stroke-opacity="0.45" stroke-width="3.2"/>
      <polyline points="{points}" stroke="{pen.color}" stroke-width="1.4"/></g>

      """)

    anchor = badge_place(dots, taken)
    place = clear_place(anchor, taken, area)
    if place != anchor { lines.push(leader(anchor, place, pen)) }
    taken.push(place)
    badges.push(badge(index, answer, place))
  }

  Tracings { lines, badges, badge_places: taken }
}

// A pipe or a cable is traced along its center, and anything else around its edge.
fn outline(placed: Placed) -> List<Point> {
  match placed.feature {
    :pipe(pipe) => pipe.route_mm
    :cable(cable) => cable.route_mm
    :stud(_) | :gap(_) => {
      (x, y) = (placed.shape.blocks[0].x, placed.shape.blocks[0].y)
      [(x.start, y.start), (x.end, y.start), (x.end, y.end), (x.start, y.end), (x.start, y.start)]
    }
  }
}

// A feature is described from inside, so from outside its left is on the right.
fn as_seen(point: Point, described: Description) -> (Int, Int) {
  match described.camera.side {
    :inside => (point.0, point.1)
    :outside => (described.width_mm - point.0, point.1)
  }
}

// Picks a place on a line's longest leg, as near to its middle as the other badges allow.
fn badge_place(line: [Dot], taken: [Dot]) -> Dot {
  legs = List.filled_by(line.size - 1, i => (line[i], line[i + 1]))
  (start, end) = legs.min_by(leg => -leg.0.distance(leg.1)) else panic("a line has a leg")
  places = [0.5, 0.4, 0.6, 0.3, 0.7, 0.2, 0.8, 0.1, 0.9, 0.0, 1.0].map(along => Dot {
    x: start.x + along * (end.x - start.x),
    y: start.y + along * (end.y - start.y),
  })

  places.min_by(
    place => taken.sum(other => max(badge_spacing - place.distance(other), 0.0).powi(2))
  ) else panic("there are places to choose from")
}

// A small feature has no room for a second badge, so that one steps aside to the nearest clear
// place on the picture. It only stays put if the whole picture is full of badges.
fn clear_place(wanted: Dot, taken: [Dot], area: Area) -> Dot {
  if is_clear(wanted, taken) { return wanted }

  xs = steps_through(wanted.x, area.left, area.width)
  places = steps_through(wanted.y, area.top, area.height).flat_map(y => xs.map(x => Dot { x, y }))
  places.filter(place => is_clear(place, taken)).min_by(place => place.distance(wanted)) else wanted
}

fn is_clear(place: Dot, taken: [Dot]) -> Bool {
  taken.all(other => place.distance(other) >= badge_clearance)
}

// The positions along one side of the picture that are a whole number of steps from `at`.
fn steps_through(at: F64, start: F64, length: F64) -> List<F64> {
  var positions = List<F64>(), position = at - leader_step * ((at - start) / leader_step).floor()
  while position <= start + length {
    positions.push(position)
    position += leader_step
  }

  positions
}

// Joins a badge that has stepped aside to its feature.
fn leader(feature: Dot, place: Dot, pen: Pen) -> Html {
  """
    <line x1="{feature.x.round()}" y1="{feature.y.round()}" x2="{place.x.round()}" y2="{place.y.round()}"
      stroke="{pen.color}" stroke-width="1.4"/>

    """
}

pub fn badge(index: Int, answer: Answer, at: Dot) -> Html {
  """
    <g transform="translate({at.x.round()} {at.y.round()})">
    <circle r="{badge_radius}" fill="{pen_for(answer.verdict).color}" stroke="#1c1c24"/>
    <text y="4.5" font-size="13" text-anchor="middle">{sheet.cell(:number, index, answer)}</text></g>

    """
}
