import ./samples { Sketch }

const frame = Frame { width: 2, height: 2, celsius: [10.0, 30.0, 10.0, 10.0] }

test "each pixel is drawn once, in its temperature's color" {
  svg = practice(samples.winter_wall([]), frame)
  expect svg.contains("<path stroke='{palette.color(0)}' d='M0 0h1M0 1h1M1 1h1'/>")
  expect svg.contains("<path stroke='{palette.color(255)}' d='M1 0h1'/>")
  expect svg.count("h1") == 4
  expect svg.contains(">10 °C<") and svg.contains(">30 °C<")
}

test "an instructor's own scale is used, and what's beyond it gets an end's color" {
  var described = samples.winter_wall([])
  described.camera.scale_c = (9.9, 10.3)
  svg = practice(described, Frame { ..frame, celsius: [10.101, 30.0, 0.0, 0.0] })
  expect svg.contains("<path stroke='{palette.color(128)}' d='M0 0h1'/>")
  expect svg.contains("<path stroke='{palette.color(255)}' d='M1 0h1'/>")
  expect svg.contains("<path stroke='{palette.color(0)}' d='M0 1h1M1 1h1'/>")
  expect svg.contains(">10.05 °C<") and not svg.contains(">30 °C<")
}

test "only the pixels tell what's in the wall" (sketches: List<Sketch>) {
  expect practice(samples.sketched_wall(sketches), frame)
    == practice(samples.winter_wall([]), frame)
}

test "a title can't add markup" {
  svg = practice(Description { ..samples.winter_wall([]), title: "<script> & co" }, frame)
  expect svg.contains("&lt;script&gt; &amp; co")
}

test "text wraps at spaces, and a long word shrinks to fit" {
  lines = wrapped_text("one two {"x".repeat(20)}", 0.0, 0.0, 56.0, 10.0)
  expect lines.size == 2
  expect lines[0].text().contains("font-size='10.0'>one two<")
  expect lines[1].text().contains("font-size='5.0'>xx")
}
