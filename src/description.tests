const sample = `
  {"width_mm": 600, "height_mm": 400, "inside_c": 20, "outside_c": -5.5,
  "layers": [{"material": "fiberglass", "thickness_mm": 90}],
  "features": [
    {"kind": "stud", "name": "Stud", "layer": 1, "left_mm": 100},
    {"kind": "gap", "name": "Gap", "layer": 1, "left_mm": 200, "width_mm": 50},
    {"kind": "pipe", "name": "Pipe", "route_mm": [[9, 0], [9, 400]], "depth_mm": 20, "water_c": 60},
    {"kind": "cable", "name": "Cable", "route_mm": [[0, 7], [600, 7]], "depth_mm": 50, "amps": 16}
  ],
  "camera": {"noise_c": 0.08}}
  `

fn complaint(good: Str, bad: Str) -> Text {
  _ = parse(sample.replace(good, bad)) catch e { return "{e}" }
  "accepted"
}

test "reads a description, and fills in what's left out" {
  described = parse(sample)
  expect described.outside_c == -5.5
  expect described.features.map(feature => "{feature.name()}") == ["Stud", "Gap", "Pipe", "Cable"]
  expect described.features[0] == :stud(Stud { name: "Stud", layer: 1, left_mm: 100, width_mm: 38 })
  expect described.camera
    == Camera { side: :inside, pixels: 320, noise_c: 0.08, blur_mm: 10, seed: 1 }
}

test "the defaults are those that README.md gives" {
  [:stud(stud), :gap(gap), :pipe(pipe), :cable(cable)] =
    parse(sample).features else panic("the sample has one feature of each kind")
  expect (stud.width_mm, stud.bottom_mm, stud.height_mm, stud.material) == (38, 0, none, :wood)
  expect (gap.bottom_mm, gap.height_mm) == (0, none)
  expect (pipe.diameter_mm, cable.diameter_mm, cable.wire_mm2) == (15, 10, 2.5)
  expect pipe.lagging_mm == 0
  expect parse(sample).cell_mm == 15 and parse(sample).reach_mm == 50
  expect parse(sample.replace(`"noise_c": 0.08`, "")).camera.noise_c == 0.05
}

test "says which value is wrong" {
  expect complaint("-5.5", "-300") == `"outside_c": must be -273.15 to 1000`
  expect complaint("-5.5", `"NaN"`) == `"outside_c": must be -273.15 to 1000`
  expect complaint("90", "0") == `"layers[0].thickness_mm": must be 1 to 100000`
  expect complaint("0.08", "-1") == `"camera.noise_c": must be 0 to 100`
  expect complaint("0.08", `0, "scale_c": [20, 20]`)
    .starts_with(`"camera.scale_c": must be a lower`)
  expect complaint("noise_c", "noise").contains("noise")
  expect complaint("Stud", each(" ", `a\nb`, "\u{200b}"))
    == `"features[0].name": must be one line, and not blank`
}

test "the reach is a whole number from 0 to 100000" {
  with_reach = `"reach_mm": N, "camera"`
  expect complaint(`"camera"`, with_reach.replace("N", each("0", "100000"))) == "accepted"
  expect complaint(`"camera"`, with_reach.replace("N", each("-1", "100001", "1.5")))
    .starts_with(`"reach_mm": must be`)
}

test "lagging is a whole number from 0 to 100000" {
  lagged = `"lagging_mm": N, "water_c"`
  expect complaint(`"water_c"`, lagged.replace("N", each("0", "100000"))) == "accepted"
  expect complaint(`"water_c"`, lagged.replace("N", each("-1", "100001", "1.5")))
    .starts_with(`"features[2].lagging_mm": must be`)
}

test "only a pipe has lagging" {
  (kind, index) = each((`"stud"`, 0), (`"gap"`, 1), (`"cable"`, 3))
  message = complaint(kind, "{kind}, \"lagging_mm\": 0")
  expect message.starts_with("\"features[{index}]\"") and message.ends_with("isn't allowed here")
}

test "a route has to go somewhere, level or plumb" {
  expect complaint(
    "[[9, 0], [9, 400]]",
    each("[]", "[[9, 0]]", "[[9, 0], [9, 0]]", "[[9, 0], [8, 1]]"),
  ).starts_with(`"features[2].route_mm": needs two or more points`)
}
