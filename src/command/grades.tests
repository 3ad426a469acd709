// Grading a trainee's report, and refusing a bad one.
import server/scenarios { CommandResult, read_file, run_command, write_file }
import ../main { hall_answers, printed_for, refused, with_wall }
import ./inputs {
  Camera, Finding, WallFile, cable, gap, hall, pipe, plastered_brick, report_of, stud, wall_file,
}

test "features are found, missed or not counted, and other findings are spare or false"
    with scenarios {
  features = [
    stud("Stud", 400),
    gap("Missing batt", 0, 200),
    pipe("Hot feed", [(700, 0), (700, 300)]),
    cable("Porch light", [(1000, 0), (1000, 300)], 0.5, depth_mm: 90),
  ]
  findings: List<Finding> = [
    ("cable", 710, 200),
    ("stud", 420, 150),
    ("stud", 100, 150),
    ("cable", 1000, 100),
    ("stud", 450, 20),
  ]
  expect printed_for(wall_file(1200, features), findings) == """
    No.  Feature       What it is                Surface °C  Blurred °C  Verdict
      1  Stud          wood stud in layer 2          -1.231      -1.126  noticeable
      2  Missing batt  no insulation in layer 2      -5.186      -5.185  noticeable
      3  Hot feed      55 °C pipe, 40 mm deep        +3.421      +3.227  noticeable
      4  Porch light   0.5 A cable, 90 mm deep       -0.010      -0.010  lost in noise

    3 of 4 hidden features could be noticed.

    Grades: Trainee 7
    Feature 1, Stud: found by finding 2
    Feature 2, Missing batt: missed
    Feature 3, Hot feed: found by finding 1
    Feature 4, Porch light: not counted
    Finding 3, stud at [100, 150]: false alarm
    Finding 4, cable at [1000, 100]: spare
    Finding 5, stud at [450, 20]: spare
    Found 2 of 3, with 1 false alarm.
    """
}

test "exactly the reach is within it, in a straight line to a feature's full width" with scenarios {
  features = [
    stud("Stud", 100),
    gap("Hole", 400, 100, bottom_mm: 100, height_mm: 100),
    pipe("Hot feed", [(800, 0), (800, 200), (1100, 200)]),
  ]
  findings: List<Finding> = [
    ("stud", 189, 150),
    ("stud", 188, 300),
    ("gap", 531, 240),
    ("gap", 530, 240),
    ("pipe", 742, 50),
    ("pipe", 1158, 200),
    ("pipe", 950, 100),
  ]
  expect printed_for(wall_file(1200, features), findings) == """
    No.  Feature   What it is                Surface °C  Blurred °C  Verdict
      1  Stud      wood stud in layer 2          -1.240      -1.134  noticeable
      2  Hole      no insulation in layer 2      -4.932      -4.848  noticeable
      3  Hot feed  55 °C pipe, 40 mm deep        +3.787      +3.650  noticeable

    3 of 3 hidden features could be noticed.

    Grades: Trainee 7
    Feature 1, Stud: found by finding 2
    Feature 2, Hole: found by finding 4
    Feature 3, Hot feed: found by finding 6
    Finding 1, stud at [189, 150]: false alarm
    Finding 3, gap at [531, 240]: false alarm
    Finding 5, pipe at [742, 50]: false alarm
    Finding 7, pipe at [950, 100]: false alarm
    Found 3 of 3, with 4 false alarms.
    """
}

test "a trainee's reach is measured to the outside of the lagging, at its end too" with scenarios {
  feed = pipe("Feed", [(300, 0), (300, 150)], diameter_mm: 16, lagging_mm: 13)
  findings: List<Finding> = [
    ("pipe", 372, 100),
    ("pipe", 371, 100),
    ("pipe", 300, 221),
    ("pipe", 300, 222),
  ]
  expect printed_for(wall_file(600, [feed], plastered_brick), findings) == """
    No.  Feature  What it is                             Surface °C  Blurred °C  Verdict
      1  Feed     55 °C pipe, 40 mm deep, 13 mm lagging      +4.714      +4.535  noticeable

    1 of 1 hidden feature could be noticed.

    Grades: Trainee 7
    Feature 1, Feed: found by finding 2
    Finding 1, pipe at [372, 100]: false alarm
    Finding 3, pipe at [300, 221]: spare
    Finding 4, pipe at [300, 222]: false alarm
    Found 1 of 1, with 2 false alarms.
    """
}

test "from outside, a place is read from the picture's own left" with scenarios {
  features = [stud("Steel stud", 200, material: "steel"), gap("Missing batt", 700, 300)]
  file = wall_file(1200, features, camera: Camera { side: "outside" })
  findings: List<Finding> = [
    ("stud", 219, 150),
    ("stud", 1050, 150),
    ("gap", 850, 150),
    ("gap", 200, 150),
  ]
  expect printed_for(file, findings) == """
    No.  Feature       What it is                Surface °C  Blurred °C  Verdict
      1  Steel stud    steel stud in layer 2         +0.558      +0.552  noticeable
      2  Missing batt  no insulation in layer 2      +1.328      +1.327  noticeable

    2 of 2 hidden features could be noticed.

    Grades: Trainee 7
    Feature 1, Steel stud: found by finding 2
    Feature 2, Missing batt: found by finding 4
    Finding 1, stud at [219, 150]: false alarm
    Finding 3, gap at [850, 150]: false alarm
    Found 2 of 2, with 2 false alarms.
    """
}

test "the nearest pairs are settled first, unless fewer features would be found" with scenarios {
  features = [
    stud("Left stud", 100),
    stud("Right stud", 200),
    stud("King stud", 700),
    stud("Jack stud", 760),
    stud("Corner stud", 1100),
  ]
  findings: List<Finding> = [
    ("stud", 150, 150),
    ("stud", 60, 150),
    ("stud", 770, 150),
    ("stud", 1148, 50),
    ("stud", 1090, 250),
  ]
  expect printed_for(wall_file(1200, features), findings) == """
    No.  Feature      What it is            Surface °C  Blurred °C  Verdict
      1  Left stud    wood stud in layer 2      -1.232      -1.126  noticeable
      2  Right stud   wood stud in layer 2      -1.234      -1.129  noticeable
      3  King stud    wood stud in layer 2      -1.217      -1.110  noticeable
      4  Jack stud    wood stud in layer 2      -1.214      -1.107  noticeable
      5  Corner stud  wood stud in layer 2      -1.239      -1.134  noticeable

    5 of 5 hidden features could be noticed.

    Grades: Trainee 7
    Feature 1, Left stud: found by finding 2
    Feature 2, Right stud: found by finding 1
    Feature 3, King stud: missed
    Feature 4, Jack stud: found by finding 3
    Feature 5, Corner stud: found by finding 4
    Finding 5, stud at [1090, 250]: spare
    Found 4 of 5, with 0 false alarms.
    """
}

test "a wall may set its reach, and what's close or lost in colors isn't counted" with scenarios {
  features = [
    stud("Stud", 900),
    gap("Missing batt", 0, 600),
    cable("Heater", [(300, 0), (300, 300)], 12.0),
    cable("Lamp", [(1100, 0), (1100, 300)], 2.4),
  ]
  var file = wall_file(1200, features, camera: Camera { scale_c: (18.5, 20.5) })
  file.reach_mm = 10
  findings: List<Finding> = [("stud", 949, 150), ("cable", 300, 150), ("gap", 610, 0)]
  expect printed_for(file, findings) == """
    No.  Feature       What it is                Surface °C  Blurred °C  Verdict
      1  Stud          wood stud in layer 2          -1.237      -1.131  noticeable
      2  Missing batt  no insulation in layer 2      -6.348      -6.170  noticeable
      3  Heater        12 A cable, 20 mm deep        +1.391      +1.245  lost in colors
      4  Lamp          2.4 A cable, 20 mm deep       +0.062      +0.057  noticeable (close)

    3 of 4 hidden features could be noticed.
    1 verdict is close, and could change with smaller cells.

    Grades: Trainee 7
    Feature 1, Stud: missed
    Feature 2, Missing batt: found by finding 3
    Feature 3, Heater: not counted
    Feature 4, Lamp: not counted
    Finding 1, stud at [949, 150]: false alarm
    Finding 2, cable at [300, 150]: spare
    Found 1 of 2, with 1 false alarm.
    """
}

test "a report may have no findings" with scenarios {
  expect printed_for(wall_file(600, [stud("Stud", 400)]), []) == """
    No.  Feature  What it is            Surface °C  Blurred °C  Verdict
      1  Stud     wood stud in layer 2      -1.246      -1.141  noticeable

    1 of 1 hidden feature could be noticed.

    Grades: Trainee 7
    Feature 1, Stud: missed
    Found 0 of 1, with 0 false alarms.
    """
}

test "a finding at the very corner of an empty wall is a false alarm" with scenarios {
  expect printed_for(wall_file(600, []), [("gap", 600, 300)]) == """
    Nothing is hidden in this wall.

    Grades: Trainee 7
    Finding 1, gap at [600, 300]: false alarm
    Found 0 of 0, with 1 false alarm.
    """
}

test "the seed changes no grade" (seed: Int) with scenarios {
  with_wall(WallFile { ..hall, camera: Camera { pixels: 16, seed } }, () => {
    write_file("report.json", report_of([("cable", 90, 90), ("stud", 150, 0), ("pipe", 200, 50)]))
    expect run_command("wall.json -o out --grade report.json").stdout == hall_answers + """

      Grades: Trainee 7
      Feature 1, Post: missed
      Feature 2, Hole: missed
      Feature 3, Riser: found by finding 1
      Feature 4, Bell: not counted
      Finding 2, stud at [150, 0]: false alarm
      Finding 3, pipe at [200, 50]: spare
      Found 1 of 3, with 1 false alarm.

      """
  })
}

test "the first place that's off the picture is named, and nothing is printed or saved"
    with scenarios {
  (x, y) = each((100, 301), (-1, 0), (1_000_000, 0))
  with_wall(wall_file(600, [stud("Stud", 400)]), () => {
    write_file("report.json", report_of([("stud", 420, 150), ("gap", x, y), ("gap", 601, 0)]))
    expect run_command("wall.json -o out --grade report.json") == refused(
      "finding 2, gap at [{x}, {y}], is off the picture, which is 600 mm wide and 300 mm high"
    )
    expect read_file("out/picture.svg") is none
  })
}

test "says what's wrong with a report or its file" with scenarios {
  with_wall(hall, () => {
    write_file("report.json", `{"trainee": "Kim"}`)
    expect run_command("wall.json -o out --grade report.json")
      == refused(`in the report, "findings": is needed`)
    expect run_command("wall.json -o out --grade none.json") == CommandResult {
      exit_code: 2,
      stderr: "warm-shapes: \"none.json\": no such file or folder\n",
    }

    expect read_file("out/picture.svg") is none
  })
}
