import ./description { Side }
import ./grid { Grid }
import ./samples { Sketch }
import ./wall { Wall }

fn surveyed(described: Description) -> Survey {
  built = Wall(described)
  Survey(built, Grid(built))
}

type FewSketches = List<Sketch> where it.size <= 12

test "both sheets have every feature exactly once, with its own verdict" (sketches: FewSketches) {
  described = Description { ..samples.sketched_wall(sketches), cell_mm: 200 }
  found = surveyed(described) catch wall.Refusal(:clash(_, _, _)) { return }
  (svg, text) = (draw(described, found), sheet.as_text(described, found.answers))
  expect svg.count("stroke-dasharray") == sketches.size
  for i in 0..sketches.size {
    (name, escaped) = ("<part {i}>", "&lt;part {i}&gt;")
    expect text.count(name) == 1 and svg.count(escaped) == 1
    expect svg.count(">{i + 1}</text>") == 2  // One badge on the picture, and one in the table.

    verdict = found.answers[i].verdict.words
    expect text.lines().any(row => row.contains(name) and row.ends_with(verdict))
    expect svg.split_text("</g>").any(row => row.contains(escaped) and row.contains(">{verdict}<"))
  }
}

test "a pipe is traced where the picture is hottest, from either side" {
  var described = samples.winter_wall([samples.pipe("Pipe", 55, 30)])
  described.camera.side = each(Side.all)
  described.camera.noise_c = 0  // From outside, the peak leads its neighbors by only 0.05 °C.
  hottest = surveyed(described).picture.celsius[..20].find_max_by(pixel => pixel)
  traced = on_page((55, 200), described, Area { left: 0.0, top: 0.0, width: 20.0, height: 20.0 })
  expect traced.x.floor().to_int() == hottest and traced.y == 0.0
}

test "two features in one place get badges that don't cover each other" {
  line = [Dot { x: 0.0, y: 0.0 }, Dot { x: 10.0, y: 0.0 }, Dot { x: 10.0, y: 100.0 }]
  first = badge_place(line, [])
  expect first == Dot { x: 10.0, y: 50.0 }
  expect badge_place(line, [first]).distance(first) >= 2.0 * badge_radius
}
