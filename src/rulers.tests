import ./camera { Frame }
import ./description { Camera, Description, Side }
import ./page { text_size }
import ./picture
import ./read_back { between, number, photo_area }
import ./samples

const frame = Frame { width: 1, height: 1, celsius: [20.0] }

fn page_for(width_mm: Length, height_mm: Length, side: Side = :inside) -> Text {
  var described = Description { ..samples.winter_wall([]), width_mm, height_mm }
  described.camera.side = side
  picture.practice(described, frame)
}

type Label { x: F64, baseline: F64, text: Text }

fn labels(svg: Str, ruler: Str) -> List<Label> {
  between(between(svg, "id=\"{ruler}\">", "</g>")[0], "<text ", "</text>").map(element => {
    [x, y] = between(element, `="`, `"`) else panic("a label has a place")
    Label { x: number(x), baseline: number(y), text: element.cut('>').1 else "" }
  })
}

fn readings(svg: Str, ruler: Str) -> Text { labels(svg, ruler).map(label => label.text).join(" ") }

test "the rulers count millimeters from the picture's bottom left, from either side" {
  svg = page_for(1200, 300, each(Side.all))
  expect readings(svg, "across") == "0 100 200 300 400 500 600 700 800 900 1000 1100 1200"
  expect readings(svg, "up") == "0 100 200 300"
  expect readings(svg, "unit") == "mm"
}

test "a short side has a second label if there's room for one" {
  expect readings(page_for(3000, 150), "up") == "0 100"
  expect readings(page_for(200, 3000), "across") == "0 200"
  expect readings(page_for(20_000, 200), "up") == "0"
}

// A digit in Helvetica at size 12 is 6.7 wide, and rises 8.6 above its baseline.
fn expect_good_rulers(width_mm: Length, height_mm: Length, side: Side) {
  svg = page_for(width_mm, height_mm, side)
  photo = photo_area(svg)
  bottom = photo.top + photo.height
  strokes = between(svg, `<path stroke="#1c1c24" d="`, `"`)[0]
  (across, up) = (labels(svg, "across"), labels(svg, "up"))
  for (ruler, length_mm) in [(across, width_mm), (up, height_mm)] {
    expect ruler[0].text == "0"
    if ruler.get(1) is some(second) {
      step = second.text.to_int() else panic("a label is a whole number")
      expect ["1", "2", "5"].has(second.text.trim_chars("0"))
      expect ruler.map(label => label.text)
        == List.filled_by(length_mm / step + 1, i => "{i * step}")
    }
  }

  // Each label is at its own place, on a long tick, and clear of the others and the color scale.
  scale_left = number(between(svg, `<rect x="`, `"`)[0])
  var right = labels(svg, "unit")[0].x, top = across[0].baseline - 8.6
  for label in across {
    half = 3.35 * F64(label.text.size)
    expect (label.x - photo.left - photo.width * number(label.text) / F64(width_mm)).abs() < 0.06
    expect strokes.contains("M{label.x.to_fixed(1)} {bottom}v10")
    expect label.x - half > right + 2.0 and label.x + half < scale_left
    expect bottom < label.baseline - 8.6
    right = label.x + half
  }

  for label in up {
    y = label.baseline - 4.0
    expect (bottom - y - photo.height * number(label.text) / F64(height_mm)).abs() < 0.06
    expect between(strokes, "M{photo.left} ", "M").any(tick => {
      tick.strip_suffix("h-10") is some(at) and (number(at) - y).abs() < 0.11
    })

    expect label.baseline < top - 2.0
    expect 0.0 < label.x - 6.7 * F64(label.text.size) and label.x < photo.left
    top = label.baseline - 8.6
  }

  // Every tick starts on an edge and points away from the pixels, and the caption comes after.
  for tick in strokes.split('M').list()[1..] {
    expect tick.cut(' ').1 is some(rest)
      and (rest.starts_with("{bottom}v") and not rest.contains("-")
        or tick.starts_with("{photo.left} ") and rest.contains("h-"))
  }

  caption = between(svg, "<text x='", "</text>").last() else panic("no caption")
  expect number(between(caption, "y='", "'")[0]) - text_size > across[0].baseline
}

test "labels are round, true and apart, and nothing covers a pixel" (
  width_mm: Length,
  height_mm: Length,
  side: Side,
) {
  expect_good_rulers(width_mm, height_mm, side)
}

test "that holds for the most extreme walls too" {
  sizes = [1, 2, 7, 99, 1000, 2800, 9999, 10_000, 99_999, 100_000]
  for width_mm in sizes {
    for height_mm in sizes { expect_good_rulers(width_mm, height_mm, :inside) }
  }
}

test "the camera doesn't change the rulers" (camera: Camera) {
  other = picture.practice(Description { ..samples.winter_wall([]), camera }, frame)
  expect between(other, `id="rulers"`, "</g></g>")
    == between(page_for(200, 200), `id="rulers"`, "</g></g>")
}
