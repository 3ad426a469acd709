// False colors: the "iron" palette that most thermal cameras use, from black through purple and
// orange to white.
import colors { Color }
import ./camera { Frame }
import ./description { Degrees, ScaleEnds }

pub const shade_count = 256
pub type Shade = Int where 0 <= it < shade_count

const iron = [
  [0, 0, 12],
  [32, 0, 112],
  [112, 0, 156],
  [176, 16, 144],
  [220, 60, 64],
  [242, 116, 0],
  [253, 172, 0],
  [255, 222, 56],
  [255, 255, 240],
]

pub fn color(shade: Shade) -> Color {
  position = shade * (iron.size - 1)
  (stop, past) = (position / shade_count, position % shade_count)
  mixed = List.filled_by(
    3,
    channel => u8(
      (iron[stop][channel] * (shade_count - past) + iron[stop + 1][channel] * past) / shade_count
    ),
  )
  colors.rgb(mixed[0], mixed[1], mixed[2])
}

// The temperatures at the two ends of the palette.
pub data Scale { low: F64, high: F64 } where low < high

// Like a real camera, it won't stretch the noise of an even wall over the whole palette.
const narrowest_scale = 2.0

// The scale takes in every pixel, so that no feature is lost off either end.
pub fn Scale.fitting(frame: Frame) -> Scale {
  coldest = frame.celsius.min_by(pixel => pixel) else panic("a picture has at least one pixel")
  hottest = frame.celsius.max_by(pixel => pixel) else panic("a picture has at least one pixel")
  slack = max(narrowest_scale - (hottest - coldest), 0.0) / 2.0
  Scale { low: coldest - slack, high: hottest + slack }
}

pub fn Scale.between(ends: ScaleEnds) -> Scale {
  Scale { low: F64(ends.0.units) / 10.0, high: F64(ends.1.units) / 10.0 }
}

// How much of a scale one shade covers. It's rounded down, so a change in whole thousandths of a
// degree is more than this just when it's more than a shade.
pub fn shade_width(ends: ScaleEnds) -> Degrees {
  Degrees.units(100 * (ends.1 - ends.0).units / shade_count)
}

pub fn Scale.clamp(self, celsius: F64) -> F64 { celsius.clamp(@low, @high) }

// Returns how far up the scale a temperature is, from 0 to 1.
pub fn Scale.fraction(self, celsius: F64) -> F64 { (celsius - @low) / (@high - @low) }

// A temperature beyond the scale gets the shade at its end.
pub fn Scale.shade(self, celsius: F64) -> Shade {
  (@fraction(celsius) * F64(shade_count)).to_int_clamped(0, shade_count - 1)
}

// A smaller difference is only the solver's last digits, and is less than any scale's shade.
const even_within = 0.0001

// An even wall gets one shade throughout, even if it lies just between two.
pub fn Scale.shades(self, frame: Frame) -> List<u8> {
  first = frame.celsius[0]
  is_even = frame.celsius.all(celsius => (celsius - first).abs() < even_within)
  frame.celsius.map(celsius => u8(@shade(if is_even { first } else { celsius })))
}

// Returns up to 11 round temperatures to label.
pub fn Scale.ticks(self) -> List<F64> {
  tenth = (@high - @low) / 10.0
  power = F64(10).pow(tenth.log10().floor())
  step = power * ([1.0, 2.0, 5.0].first_where(digit => digit * power >= tenth) else 10.0)
  var ticks = List<F64>(), multiple = (@low / step).ceil()
  while multiple * step <= @high {
    ticks.push(multiple * step + 0.0)  // Adding 0 turns -0 into 0.
    multiple += 1.0
  }

  ticks
}

test "a warmer shade is always lighter" {
  for shade in 1..shade_count {
    expect color(shade).to_oklab().0 > color(shade - 1).to_oklab().0
  }
}

test "the scale reaches from the coldest pixel to the hottest" {
  scale = Scale.fitting(Frame { width: 3, height: 1, celsius: [4.0, -1.0, 14.0] })
  expect [-1.0, 6.5, 14.0].map(celsius => scale.shade(celsius)) == [0, 128, 255]
  expect scale.ticks().map(tick => tick.to_fixed(0)).join(" ") == "0 2 4 6 8 10 12 14"
}

expect Scale.fitting(Frame { width: 1, height: 1, celsius: [20.0] })
  == Scale { low: 19.0, high: 21.0 }
