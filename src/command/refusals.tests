// Walls that are refused, and what the instructor is told.
import server/scenarios { CommandResult, run_command }
import ../main { expect_refused, refused, with_wall, with_wall_in_little_memory }
import ./inputs {
  Feature, WallFile, bell, gap, hall, hole, layer, post, riser, stud, timber_frame, wall_file,
}

test "says what's wrong with a description or its file" with scenarios {
  with_wall(WallFile { ..hall, layers: [layer("drywall", 0), layer("mineral_wool", 90)] }, () => {
    expect run_command("wall.json -o out")
      == refused(`"layers[0].thickness_mm": must be 1 to 100000`)
    expect run_command("none.json -o out") == CommandResult {
      exit_code: 2,
      stderr: "warm-shapes: \"none.json\": no such file or folder\n",
    }
  })
}

test "refuses two names that differ only in case and spacing" with scenarios {
  features = [stud("Stud A", 20), stud("stud  a", 200)]
  file = wall_file(300, features, timber_frame, height_mm: 60)
  expect_refused(file, `two features are named "stud  a"`)
}

test "refuses a gap in a layer that isn't insulation" with scenarios {
  file = wall_file(300, [gap("Hole", 100, 50, layer: 1)], timber_frame, height_mm: 60)
  expect_refused(file, `gap "Hole" is in layer 1, which isn't insulation`)
}

test "refuses a pipe and a cable in one cell, and names both" with scenarios {
  expect_refused(
    WallFile { ..hall, features: [post, hole, riser, Feature { ..bell, depth_mm: 25 }] },
    `pipe "Riser" and cable "Bell" claim the same cell, at x 83, y 45, depth 25 mm`,
  )
}

test "refuses two studs or two gaps that the picture would show as one" with scenarios {
  (features, names) = each(
    ([stud("King", 400), stud("Jack", 438)], `studs "King" and "Jack"`),
    (
      [gap("Lower batt", 100, 300, height_mm: 200), gap("Upper batt", 100, 300, bottom_mm: 150)],
      `gaps "Lower batt" and "Upper batt"`,
    ),
  )

  message = "{names} together make one rectangle, so describe them as one"
  expect_refused(wall_file(600, features), message)
}

test "refuses a grid that's larger than it was told to allow" with scenarios {
  one_stud = wall_file(300, [stud("Stud", 130)], timber_frame, height_mm: 60)
  (file, needed) = each((hall, 108), (one_stud, 672))
  with_wall(file, () => {
    expect run_command("wall.json -o out --max-cells {needed - 1}")
      == refused("the grid needs {needed} cells, so raise cell_mm or --max-cells")
    expect run_command("wall.json -o out --max-cells {needed}").exit_code == 0
  })
}

test "refuses a grid whose cells are too many to number" with scenarios {
  (count, needed) = each((73, "73,000,000,000,000,000"), (10_000, "10,000,000,000,000,000,000"))
  var file = wall_file(100_000, [], List.filled(count, layer("brick", 100_000)), height_mm: 100_000)
  file.cell_mm = 1
  expect_refused(file, "the grid needs {needed} cells, so raise cell_mm or --max-cells")
}

test "refuses a grid that's too large before it uses up the memory" with scenarios {
  var file = wall_file(1, [], List.filled(200, layer("brick", 100_000)), height_mm: 1)
  file.cell_mm = 1
  with_wall_in_little_memory(file, () => {
    expect run_command("wall.json -o out")
      == refused("the grid needs 20,000,000 cells, so raise cell_mm or --max-cells")
  })
}
