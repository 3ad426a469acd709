// Draws the rulers that a trainee reads a place from. They lie outside the picture, and start at
// its own bottom left corner, whichever side it's seen from.
import markup
import ./description { Length }
import ./page { Area }

// The room that they take, to the left of the picture and below it.
pub const room_left = 44.0
pub const room_below = 30.0

const label_size = 12.0
const digit_width = 0.56 * label_size
const label_offset = 14.0  // This clears a feature's number that sits on the picture's edge.
const easy_label_gap = 56.0
const least_tick_gap = 6.0

// `at` is how far along the ruler it is on the page.
type Tick { mm: Int, at: F64, has_label: Bool }

// It's given only the wall's size, so it can't give anything away.
pub fn draw(width_mm: Length, height_mm: Length, area: Area) -> Html {
  bottom = area.top + area.height
  (baseline, label_end) = (bottom + label_offset + 0.8 * label_size, area.left - label_offset)
  var strokes = "", below = List<Html>(), beside = List<Html>()
  for tick in ticks(width_mm, area.width, digit_width * F64("{width_mm}".size + 1)) {
    x = (area.left + tick.at).to_fixed(1)
    strokes.add("M{x} {bottom}v{tick.length()}")
    if tick.has_label { below.push(label(x, baseline, "{tick.mm}")) }
  }

  for tick in ticks(height_mm, area.height, label_size + 2.0) {
    y = bottom - tick.at
    strokes.add("M{area.left} {y.to_fixed(1)}h-{tick.length()}")
    if tick.has_label {
      beside.push(label("{label_end}", y + label_size / 3.0, "{tick.mm}"))
    }
  }

  """
    <g id="rulers" font-size="{label_size}">
    <path stroke="#1c1c24" d="{strokes}"/>
    <g text-anchor="middle" id="across">{below}</g>
    <g text-anchor="end" id="up">{beside}</g>
    <g text-anchor="end" id="unit">{label("{label_end}", baseline, "mm")}</g></g>

    """
}

fn label(x: Str, baseline: F64, text: Str) -> Html {
  """
    <text x="{x}" y="{baseline.to_fixed(1)}">{text}</text>

    """
}

fn Tick.length(self) -> Int {
  if @has_label { 10 } else { 5 }
}

// `label_room` is how much of the ruler's length one label needs.
fn ticks(length_mm: Length, length: F64, label_room: F64) -> List<Tick> {
  zoom = length / F64(length_mm)

  // A short ruler has its labels closer together, so as to have more than just 0. One round number
  // is at most 2.5 times the last.
  label_gap = max(label_room, min(easy_label_gap, length / 2.5))
  label_step = first_round(mm => F64(mm) * zoom >= label_gap)
  tick_step = first_round(mm => F64(mm) * zoom >= least_tick_gap and label_step % mm == 0)
  List.filled_by(length_mm / tick_step + 1, i => {
    mm = i * tick_step
    Tick { mm, at: F64(mm) * zoom, has_label: mm % label_step == 0 }
  })
}

// Returns the first of 1, 2, 5, 10, 20, 50 and so on that will do.
fn first_round(will_do: fn(Int) -> Bool) -> Int {
  var power = 1
  loop {
    for digit in [1, 2, 5] {
      if will_do(digit * power) { return digit * power }
    }

    power *= 10
  }
}
