import ./description { Side }
import ./read_back { between, photo_rows }
import ./samples { Sketch }

const frame = Frame { width: 2, height: 2, celsius: [10.0, 30.0, 10.0, 10.0] }

fn shades_in(svg: Str) -> List<List<Int>> {
  colors = List.filled_by(256, shade => palette.color(shade))
  photo_rows(svg).map(row => row.map(color => colors.find(color) else panic("no shade")))
}

test "each pixel is drawn once, in its temperature's color" {
  svg = practice(samples.winter_wall([]), frame)
  expect shades_in(svg) == [[0, 255], [0, 0]]
  expect svg.contains(">10 °C<") and svg.contains(">30 °C<")
}

test "a picture that isn't square keeps its rows, and fits on the page" {
  (width_mm, height_mm, size) = each(
    (300, 200, `width="940" height="626.6666666666666"`),
    (200, 400, `width="380" height="760"`),
  )

  wide = Frame { width: 3, height: 2, celsius: [10.0, 10.0, 30.0, 30.0, 10.0, 10.0] }
  svg = practice(Description { ..samples.winter_wall([]), width_mm, height_mm }, wide)
  expect shades_in(svg) == [[0, 0, 255], [255, 0, 0]]
  expect svg.contains(size)
}

test "a pixel's color can be read off the scale bar" {
  bar = Area { left: 0.0, top: 100.0, width: 16.0, height: 200.0 }
  svg = scale_bar(Scale { low: 10.0, high: 30.0 }, bar).text()

  // The colors run from the coldest at the bottom to the hottest at the top.
  expect svg.contains(`x1="0" y1="1" x2="0" y2="0"`)
  (offsets, colors) = (between(svg, "offset='", "'"), between(svg, "stop-color='", "'"))
  expect offsets.first() == "0.000" and offsets.last() == "1.000"
  for i, offset in offsets {
    shade = (255.0 * (offset.to_float() else panic("no offset"))).round().to_int_clamped(0, 255)
    expect colors[i] == "{palette.color(shade)}"
  }

  // So do the labels.
  expect between(svg, `font-size="13">`, " °C") == List.filled_by(11, i => "{10 + 2 * i}")
  expect between(svg, `d="M16 `, "h5") == List.filled_by(11, i => "{300 - 20 * i}")
  expect between(svg, `<text x="24" y="`, `"`) == List.filled_by(11, i => "{304 - 20 * i}")
}

test "the trainee is told just what an inspector would know on the spot" {
  var described = Description { ..samples.winter_wall([samples.stud("Post", 0)]), width_mm: 300 }
  described.camera.side = each(Side.all)
  expect between(practice(described, frame), "<text x='", "</text>")
      .map(line => "{line.cut('>').1 else ""}")
    == [
      "Practice wall",
      "Seen from {described.camera.side.name}. Air 20 °C inside, -5 °C outside. Camera noise 0.050 °C, blur 10 mm.",
      "The wall is 300 mm wide and 200 mm high.",
    ]
}

test "an instructor's own scale is used, and what's beyond it gets an end's color" {
  var described = samples.winter_wall([])
  described.camera.scale_c = (9.9, 10.3)
  svg = practice(described, Frame { ..frame, celsius: [10.101, 30.0, 0.0, 0.0] })
  expect shades_in(svg) == [[128, 255], [0, 0]]
  expect svg.contains(">10.05 °C<") and not svg.contains(">30 °C<")
}

test "only the pixels tell what's in the wall" (sketches: List<Sketch>) {
  expect practice(samples.sketched_wall(sketches), frame)
    == practice(samples.winter_wall([]), frame)
}

test "a title can't add markup" {
  svg = practice(Description { ..samples.winter_wall([]), title: "<script> & co" }, frame)
  expect svg.contains("&lt;script&gt; &amp; co")
}

// In Helvetica this is 45 ems, or 1,080 units at the heading's size.
test "a title in capitals that's wider than the page is wrapped" {
  title = "MODULE 4: NORTH WALL OF A WOOD-FRAMED HOUSE ON A COLD WINDY MARCH MORNING"
  svg = practice(Description { ..samples.winter_wall([]), title }, frame)
  expect svg.count("font-size='24.0'") == 2
}
