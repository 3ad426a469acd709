// These tests run the real main on a simulated machine.
import file_details
import tasks
import server/scenarios { CommandResult, check_concurrent, read_file, run_command, write_file }
import ./camera
import ./command/inputs {
  Camera, Feature, Finding, WallFile, bell, cable, gap, hall, hole, layer, pipe, plastered_brick,
  post, report_of, riser, stud, wall_file,
}
import ./heat
import ./samples

const hall_answers = """
  Answers: Hall
  Seen from inside. Air 20 °C inside, -5 °C outside. Camera noise 0.050 °C, blur 10 mm.
  Layers from the inside: 12 mm drywall, 90 mm mineral wool.

  No.  Feature  What it is                Surface °C  Blurred °C  Verdict
    1  Post     wood stud in layer 2          -1.741      -1.716  noticeable
    2  Hole     no insulation in layer 2      -5.893      -5.870  noticeable
    3  Riser    60 °C pipe, 20 mm deep        +7.816      +6.525  noticeable
    4  Bell     0 A cable, 92 mm deep         +0.038      +0.037  lost in noise

  3 of 4 hidden features could be noticed.

  """

// Runs a scene on a machine that has this wall in wall.json.
fn with_wall(file: WallFile, scene: fn()) {
  scenarios.run(main, autostart: false, files: [("wall.json", file.as_json())], scene)
}

fn pages() -> List<Text?> {
  ["picture", "answers", "graded"].map(name => read_file("out/{name}.svg"))
}

// Returns the lines that a run prints below the answers' heading. With findings, it grades a report
// of them.
fn printed_for(file: WallFile, findings: [Finding]? = none) -> Text? {
  var stdout = ""
  with_wall(file, () => {
    var command = "wall.json -o out"
    if findings is some(reported) {
      write_file("report.json", report_of(reported))
      command.add(" --grade report.json")
    }

    result = run_command(command)
    expect result.exit_code == 0 and result.stderr == ""
    stdout = result.stdout
  })

  below_heading = try stdout.cut_text("\n\n").1
  below_heading.strip_suffix("\n")
}

fn expect_refused(file: WallFile, message: Str) {
  with_wall(file, () => {
    expect run_command("wall.json -o out") == refused(message)
    expect pages() == [none, none, none]
  })
}

fn refused(message: Str) -> CommandResult {
  CommandResult { exit_code: 1, stderr: "warm-shapes: {message}\n" }
}

test "saves the picture and the answer sheet, and prints the answers" with scenarios {
  with_wall(hall, () => {
    expect run_command("wall.json -o out") == CommandResult { stdout: hall_answers }
    expect read_file("out/answers.svg") is some(answers) and answers.contains(">Riser<")
    expect read_file("out/picture.svg") is some(svg)
      and svg.contains(">Hall<")
      and not svg.contains("Riser")
  })
}

// The pixels and their scale, as a page has them.
fn photo_in(file: Str) -> Text {
  svg = read_file(file) else panic("{file} wasn't saved")
  samples.between(svg, "<svg x=", "The wall is")[0]
}

test "both pages show one picture, which has the camera's noise just once" with scenarios {
  built = Wall(description.parse(hall.as_json()))
  (described, cells) = (built.description, Grid(built))
  face = heat.solve(described, cells, built.hidden).inside_face
  recorded = camera.Lens(described, cells).view(face).with_noise(described.camera)
  with_wall(hall, () => {
    expect run_command("wall.json -o out").exit_code == 0
    expect read_file("out/picture.svg") == picture.practice(described, recorded)
    expect photo_in("out/answers.svg") == photo_in("out/picture.svg")
  })
}

test "refuses a pipe and a cable in one cell, and names both" with scenarios {
  expect_refused(
    WallFile { ..hall, features: [post, hole, riser, Feature { ..bell, depth_mm: 25 }] },
    `pipe "Riser" and cable "Bell" claim the same cell, at x 83, y 45, depth 25 mm`,
  )
}

test "says what's wrong with a description or its file" with scenarios {
  with_wall(WallFile { ..hall, layers: [layer("drywall", 0), layer("mineral_wool", 90)] }, () => {
    expect run_command("wall.json -o out")
      == refused(`"layers[0].thickness_mm": must be 1 to 100000`)
    expect run_command("none.json -o out") == CommandResult {
      exit_code: 2,
      stderr: "warm-shapes: \"none.json\": no such file or folder\n",
    }
  })
}

test "refuses a grid that's larger than it was told to allow" with scenarios {
  with_wall(hall, () => {
    expect run_command("wall.json -o out --max-cells 107")
      == refused("the grid needs 108 cells, so raise cell_mm or --max-cells")
    expect run_command("wall.json -o out --max-cells 108").exit_code == 0
  })
}

test "refuses a grid whose cells are too many to number" with scenarios {
  (count, needed) = each((73, "73,000,000,000,000,000"), (10_000, "10,000,000,000,000,000,000"))
  var file = wall_file(100_000, [], List.filled(count, layer("brick", 100_000)), height_mm: 100_000)
  file.cell_mm = 1
  expect_refused(file, "the grid needs {needed} cells, so raise cell_mm or --max-cells")
}

fn main_in_little_memory() -> u8 {
  tasks.isolated(limits: tasks.Limits { memory: 32 << 20 }, () => main()) catch _ { 102 }
}

test "refuses a grid that's too large before it uses up the memory" with scenarios {
  var file = wall_file(1, [], List.filled(200, layer("brick", 100_000)), height_mm: 1)
  file.cell_mm = 1
  deep = file.as_json()
  scenarios.run(main_in_little_memory, autostart: false, files: [("wall.json", deep)], () => {
    expect run_command("wall.json -o out")
      == refused("the grid needs 20,000,000 cells, so raise cell_mm or --max-cells")
  })
}

test "never writes over the description" with scenarios {
  with_wall(hall, () => {
    file = each("picture.svg", "answers.svg", "graded.svg")
    write_file(file, hall.as_json())
    expect run_command("{file} -o .") == refused("the output would overwrite the description")
    expect read_file(file) == hall.as_json()
  })
}

test "reports a folder that can't be made" with scenarios {
  with_wall(hall, () => {
    result = run_command("wall.json -o wall.json")
    expect result.exit_code == 3 and result.stdout == ""
  })
}

fn write_other_wall() {
  write_file("other.json", WallFile { ..hall, title: "Porch" }.as_json())
}

test "two runs into one folder act as if one ran after the other" with scenarios {
  with_wall(hall, () => {
    write_other_wall()
    check_concurrent("wall.json -o out", "other.json -o out")
  })
}

test "whatever fails, answers are never left with another wall's picture" with scenarios {
  with_wall(hall, () => {
    write_other_wall()
    expect run_command("other.json -o out").exit_code == 0

    result = simulate(() => run_command("wall.json -o out"))
    has_new_picture = read_file("out/picture.svg") is some(svg) and svg.contains("Hall")
    if read_file("out/answers.svg") is some(answers) {
      expect answers.contains("Hall") == has_new_picture
    }

    if result.exit_code == 0 {
      expect has_new_picture and read_file("out/answers.svg") is not none
    }
  })
}

test "a cable in a batt that's colder than the whole scale is lost in colors" with scenarios {
  features = [
    stud("Stud", 900),
    gap("Missing batt", 0, 600),
    cable("Heater", [(300, 0), (300, 300)], 12.0),
  ]
  file = wall_file(1200, features, camera: Camera { scale_c: (18.5, 20.5) })
  expect printed_for(file) == """
    No.  Feature       What it is                Surface °C  Blurred °C  Verdict
      1  Stud          wood stud in layer 2          -1.238      -1.132  noticeable
      2  Missing batt  no insulation in layer 2      -6.348      -6.170  noticeable
      3  Heater        12 A cable, 20 mm deep        +1.391      +1.245  lost in colors

    2 of 3 hidden features could be noticed.
    """
}

test "a cable that comes out of such a batt is noticeable" with scenarios {
  features = [
    stud("Stud", 900),
    gap("Missing batt", 0, 600),
    cable("Heater", [(300, 0), (300, 150), (750, 150)], 10.0),
  ]
  file = wall_file(1200, features, camera: Camera { scale_c: (18.5, 20.5) })
  expect printed_for(file) == """
    No.  Feature       What it is                Surface °C  Blurred °C  Verdict
      1  Stud          wood stud in layer 2          -1.237      -1.131  noticeable
      2  Missing batt  no insulation in layer 2      -5.992      -5.923  noticeable
      3  Heater        10 A cable, 20 mm deep        +1.730      +1.505  noticeable

    3 of 3 hidden features could be noticed.
    """
}

test "a scale that misses the wall only loses what would have been noticeable" with scenarios {
  features = [stud("Stud", 100), cable("Doorbell", [(450, 0), (450, 300)], 0.5, depth_mm: 90)]
  file = wall_file(600, features, camera: Camera { scale_c: (30.0, 40.0) })
  expect printed_for(file) == """
    No.  Feature   What it is               Surface °C  Blurred °C  Verdict
      1  Stud      wood stud in layer 2         -1.240      -1.136  lost in colors
      2  Doorbell  0.5 A cable, 90 mm deep      -0.010      -0.010  lost in noise

    0 of 2 hidden features could be noticed.
    """
}

test "a scale that's very wide loses a change of less than a shade" with scenarios {
  features = [stud("Stud", 450), gap("Missing batt", 0, 200)]
  file = wall_file(600, features, camera: Camera { scale_c: (-100.0, 300.0) })
  expect printed_for(file) == """
    No.  Feature       What it is                Surface °C  Blurred °C  Verdict
      1  Stud          wood stud in layer 2          -1.238      -1.133  lost in colors
      2  Missing batt  no insulation in layer 2      -5.188      -5.186  noticeable

    1 of 2 hidden features could be noticed.
    """
}

test "a feature that the scale only partly cuts off is noticeable" with scenarios {
  features = [stud("Stud", 281)]
  file = wall_file(600, features, camera: Camera { scale_c: (19.6, 22.0) })
  expect printed_for(file) == """
    No.  Feature  What it is            Surface °C  Blurred °C  Verdict
      1  Stud     wood stud in layer 2      -1.247      -1.141  noticeable

    1 of 1 hidden feature could be noticed.
    """
}

test "a pipe in a wall that's warmer than the whole scale is lost in colors" with scenarios {
  features = [gap("Missing batt", 0, 200), pipe("Hot feed", [(450, 0), (450, 300)])]
  file = wall_file(600, features, camera: Camera { scale_c: (14.0, 19.5) })
  expect printed_for(file) == """
    No.  Feature       What it is                Surface °C  Blurred °C  Verdict
      1  Missing batt  no insulation in layer 2      -5.181      -5.179  noticeable
      2  Hot feed      55 °C pipe, 40 mm deep        +3.417      +3.226  lost in colors

    1 of 2 hidden features could be noticed.
    """
}

test "verdicts near the noise are marked as close, whichever they are" with scenarios {
  features = [
    cable("Lamp", [(150, 0), (150, 300)], 2.15),
    cable("Fan", [(450, 0), (450, 300)], 2.3),
    cable("Fridge", [(750, 0), (750, 300)], 2.45),
    cable("Clock", [(1050, 0), (1050, 300)], 1.9),
  ]
  expect printed_for(wall_file(1200, features)) == """
    No.  Feature  What it is                Surface °C  Blurred °C  Verdict
      1  Lamp     2.15 A cable, 20 mm deep      +0.044      +0.039  lost in noise (close)
      2  Fan      2.3 A cable, 20 mm deep       +0.054      +0.049  lost in blur (close)
      3  Fridge   2.45 A cable, 20 mm deep      +0.065      +0.060  noticeable (close)
      4  Clock    1.9 A cable, 20 mm deep       +0.029      +0.027  lost in noise

    1 of 4 hidden features could be noticed.
    3 verdicts are close, and could change with smaller cells.
    """
}

test "five quarters of the noise is close, and a thousandth more isn't" with scenarios {
  features = [stud("Stud A", 200), stud("Stud B", 800)]
  file = wall_file(1200, features, camera: Camera { noise_c: 0.912 })
  expect printed_for(file) == """
    No.  Feature  What it is            Surface °C  Blurred °C  Verdict
      1  Stud A   wood stud in layer 2      -1.246      -1.140  noticeable (close)
      2  Stud B   wood stud in layer 2      -1.246      -1.141  noticeable

    2 of 2 hidden features could be noticed.
    1 verdict is close, and could change with smaller cells.
    """
}

test "features are found, missed or not counted, and other findings are spare or false"
    with scenarios {
  features = [
    stud("Stud", 400),
    gap("Missing batt", 0, 200),
    pipe("Hot feed", [(700, 0), (700, 300)]),
    cable("Porch light", [(1000, 0), (1000, 300)], 0.5, depth_mm: 90),
  ]
  findings: List<Finding> = [
    ("cable", 710, 200),
    ("stud", 420, 150),
    ("stud", 100, 150),
    ("cable", 1000, 100),
    ("stud", 450, 20),
  ]
  expect printed_for(wall_file(1200, features), findings) == """
    No.  Feature       What it is                Surface °C  Blurred °C  Verdict
      1  Stud          wood stud in layer 2          -1.231      -1.126  noticeable
      2  Missing batt  no insulation in layer 2      -5.186      -5.185  noticeable
      3  Hot feed      55 °C pipe, 40 mm deep        +3.421      +3.227  noticeable
      4  Porch light   0.5 A cable, 90 mm deep       -0.010      -0.010  lost in noise

    3 of 4 hidden features could be noticed.

    Grades: Trainee 7
    Feature 1, Stud: found by finding 2
    Feature 2, Missing batt: missed
    Feature 3, Hot feed: found by finding 1
    Feature 4, Porch light: not counted
    Finding 3, stud at [100, 150]: false alarm
    Finding 4, cable at [1000, 100]: spare
    Finding 5, stud at [450, 20]: spare
    Found 2 of 3, with 1 false alarm.
    """
}

test "exactly the reach is within it, in a straight line to a feature's full width" with scenarios {
  features = [
    stud("Stud", 100),
    gap("Hole", 400, 100, bottom_mm: 100, height_mm: 100),
    pipe("Hot feed", [(800, 0), (800, 200), (1100, 200)]),
  ]
  findings: List<Finding> = [
    ("stud", 189, 150),
    ("stud", 188, 300),
    ("gap", 531, 240),
    ("gap", 530, 240),
    ("pipe", 742, 50),
    ("pipe", 1158, 200),
    ("pipe", 950, 100),
  ]
  expect printed_for(wall_file(1200, features), findings) == """
    No.  Feature   What it is                Surface °C  Blurred °C  Verdict
      1  Stud      wood stud in layer 2          -1.240      -1.134  noticeable
      2  Hole      no insulation in layer 2      -4.932      -4.848  noticeable
      3  Hot feed  55 °C pipe, 40 mm deep        +3.787      +3.650  noticeable

    3 of 3 hidden features could be noticed.

    Grades: Trainee 7
    Feature 1, Stud: found by finding 2
    Feature 2, Hole: found by finding 4
    Feature 3, Hot feed: found by finding 6
    Finding 1, stud at [189, 150]: false alarm
    Finding 3, gap at [531, 240]: false alarm
    Finding 5, pipe at [742, 50]: false alarm
    Finding 7, pipe at [950, 100]: false alarm
    Found 3 of 3, with 4 false alarms.
    """
}

test "from outside, a place is read from the picture's own left" with scenarios {
  features = [stud("Steel stud", 200, material: "steel"), gap("Missing batt", 700, 300)]
  file = wall_file(1200, features, camera: Camera { side: "outside" })
  findings: List<Finding> = [
    ("stud", 219, 150),
    ("stud", 1050, 150),
    ("gap", 850, 150),
    ("gap", 200, 150),
  ]
  expect printed_for(file, findings) == """
    No.  Feature       What it is                Surface °C  Blurred °C  Verdict
      1  Steel stud    steel stud in layer 2         +0.558      +0.552  noticeable
      2  Missing batt  no insulation in layer 2      +1.328      +1.327  noticeable

    2 of 2 hidden features could be noticed.

    Grades: Trainee 7
    Feature 1, Steel stud: found by finding 2
    Feature 2, Missing batt: found by finding 4
    Finding 1, stud at [219, 150]: false alarm
    Finding 3, gap at [850, 150]: false alarm
    Found 2 of 2, with 2 false alarms.
    """
}

test "the nearest pairs are settled first, unless fewer features would be found" with scenarios {
  features = [
    stud("Left stud", 100),
    stud("Right stud", 200),
    stud("King stud", 700),
    stud("Jack stud", 760),
    stud("Corner stud", 1100),
  ]
  findings: List<Finding> = [
    ("stud", 150, 150),
    ("stud", 60, 150),
    ("stud", 770, 150),
    ("stud", 1148, 50),
    ("stud", 1090, 250),
  ]
  expect printed_for(wall_file(1200, features), findings) == """
    No.  Feature      What it is            Surface °C  Blurred °C  Verdict
      1  Left stud    wood stud in layer 2      -1.232      -1.126  noticeable
      2  Right stud   wood stud in layer 2      -1.234      -1.129  noticeable
      3  King stud    wood stud in layer 2      -1.217      -1.110  noticeable
      4  Jack stud    wood stud in layer 2      -1.214      -1.107  noticeable
      5  Corner stud  wood stud in layer 2      -1.239      -1.134  noticeable

    5 of 5 hidden features could be noticed.

    Grades: Trainee 7
    Feature 1, Left stud: found by finding 2
    Feature 2, Right stud: found by finding 1
    Feature 3, King stud: missed
    Feature 4, Jack stud: found by finding 3
    Feature 5, Corner stud: found by finding 4
    Finding 5, stud at [1090, 250]: spare
    Found 4 of 5, with 0 false alarms.
    """
}

test "a wall may set its reach, and what's close or lost in colors isn't counted" with scenarios {
  features = [
    stud("Stud", 900),
    gap("Missing batt", 0, 600),
    cable("Heater", [(300, 0), (300, 300)], 12.0),
    cable("Lamp", [(1100, 0), (1100, 300)], 2.4),
  ]
  var file = wall_file(1200, features, camera: Camera { scale_c: (18.5, 20.5) })
  file.reach_mm = 10
  findings: List<Finding> = [("stud", 949, 150), ("cable", 300, 150), ("gap", 610, 0)]
  expect printed_for(file, findings) == """
    No.  Feature       What it is                Surface °C  Blurred °C  Verdict
      1  Stud          wood stud in layer 2          -1.237      -1.131  noticeable
      2  Missing batt  no insulation in layer 2      -6.348      -6.170  noticeable
      3  Heater        12 A cable, 20 mm deep        +1.391      +1.245  lost in colors
      4  Lamp          2.4 A cable, 20 mm deep       +0.062      +0.057  noticeable (close)

    3 of 4 hidden features could be noticed.
    1 verdict is close, and could change with smaller cells.

    Grades: Trainee 7
    Feature 1, Stud: missed
    Feature 2, Missing batt: found by finding 3
    Feature 3, Heater: not counted
    Feature 4, Lamp: not counted
    Finding 1, stud at [949, 150]: false alarm
    Finding 2, cable at [300, 150]: spare
    Found 1 of 2, with 1 false alarm.
    """
}

test "a report may have no findings" with scenarios {
  expect printed_for(wall_file(600, [stud("Stud", 400)]), []) == """
    No.  Feature  What it is            Surface °C  Blurred °C  Verdict
      1  Stud     wood stud in layer 2      -1.246      -1.141  noticeable

    1 of 1 hidden feature could be noticed.

    Grades: Trainee 7
    Feature 1, Stud: missed
    Found 0 of 1, with 0 false alarms.
    """
}

test "a finding at the very corner of an empty wall is a false alarm" with scenarios {
  expect printed_for(wall_file(600, []), [("gap", 600, 300)]) == """
    Nothing is hidden in this wall.

    Grades: Trainee 7
    Finding 1, gap at [600, 300]: false alarm
    Found 0 of 0, with 1 false alarm.
    """
}

test "the first place that's off the picture is named, and nothing is printed or saved"
    with scenarios {
  (x, y) = each((100, 301), (-1, 0), (1_000_000, 0))
  with_wall(wall_file(600, [stud("Stud", 400)]), () => {
    write_file("report.json", report_of([("stud", 420, 150), ("gap", x, y), ("gap", 601, 0)]))
    expect run_command("wall.json -o out --grade report.json") == refused(
      "finding 2, gap at [{x}, {y}], is off the picture, which is 600 mm wide and 300 mm high"
    )
    expect read_file("out/picture.svg") is none
  })
}

test "says what's wrong with a report or its file" with scenarios {
  with_wall(hall, () => {
    write_file("report.json", `{"trainee": "Kim"}`)
    expect run_command("wall.json -o out --grade report.json")
      == refused(`in the report, "findings": is needed`)
    expect run_command("wall.json -o out --grade none.json") == CommandResult {
      exit_code: 2,
      stderr: "warm-shapes: \"none.json\": no such file or folder\n",
    }

    expect read_file("out/picture.svg") is none
  })
}

test "never writes over the report" with scenarios {
  with_wall(hall, () => {
    file = each("picture.svg", "answers.svg", "graded.svg")
    write_file(file, report_of([]))
    expect run_command("wall.json -o . --grade {file}")
      == refused("the output would overwrite the report")
    expect read_file(file) == report_of([])
  })
}

test "the seed changes no grade" (seed: Int) with scenarios {
  with_wall(WallFile { ..hall, camera: Camera { pixels: 16, seed } }, () => {
    write_file("report.json", report_of([("cable", 90, 90), ("stud", 150, 0), ("pipe", 200, 50)]))
    expect run_command("wall.json -o out --grade report.json").stdout == hall_answers + """

      Grades: Trainee 7
      Feature 1, Post: missed
      Feature 2, Hole: missed
      Feature 3, Riser: found by finding 1
      Feature 4, Bell: not counted
      Finding 2, stud at [150, 0]: false alarm
      Finding 3, pipe at [200, 50]: spare
      Found 1 of 3, with 1 false alarm.

      """
  })
}

// Leaves a report in report.json, and its graded page in out.
fn grade_hall() {
  write_file("report.json", report_of([("stud", 20, 50)]))
  expect run_command("wall.json -o out --grade report.json").exit_code == 0
}

test "grading adds a page and changes no other, and the next run removes it" with scenarios {
  with_wall(hall, () => {
    grade_hall()
    with_grades = pages()
    expect with_grades[2] is some(svg) and svg.contains(">Feature 1, Post: found by finding 1<")
    expect photo_in("out/graded.svg") == photo_in("out/picture.svg")

    expect run_command("wall.json -o out") == CommandResult { stdout: hall_answers }
    expect pages() == [with_grades[0], with_grades[1], none]
  })
}

test "a run that's refused leaves all three pages as they were" with scenarios {
  with_wall(hall, () => {
    grade_hall()
    earlier = pages()
    write_other_wall()
    write_file("stray.json", report_of([("stud", 201, 50)]))
    (inputs, exit_code) = each(
      ("other.json --grade stray.json", 1),
      ("other.json --grade wall.json", 1),
      ("other.json --grade none.json", 2),
      ("other.json --grade report.json --max-cells 1", 1),
      ("report.json", 1),
    )

    result = run_command("{inputs} -o out")
    expect result.exit_code == exit_code and result.stdout == ""
    expect pages() == earlier
  })
}

test "a run that grades and one that doesn't act as if one ran after the other" with scenarios {
  with_wall(hall, () => {
    write_other_wall()
    write_file("report.json", report_of([]))
    check_concurrent("wall.json -o out --grade report.json", "other.json -o out")
  })
}

test "whatever fails, a graded page is never left with another wall's picture" with scenarios {
  with_wall(hall, () => {
    grade_hall()
    write_other_wall()

    grade = each("", " --grade report.json")
    result = simulate(() => run_command("other.json -o out{grade}"))
    has_new_picture = read_file("out/picture.svg") is some(svg) and svg.contains("Porch")
    graded = read_file("out/graded.svg")
    if graded is some(page) { expect page.contains("Porch") == has_new_picture }
    if result.exit_code == 0 {
      expect has_new_picture and (graded is none) == grade.is_empty()
    }
  })
}

test "a lagged pipe is fainter than a bare one, and its row says so" with scenarios {
  features = [
    pipe("Bare feed", [(300, 0), (300, 300)]),
    pipe("Lagged feed", [(900, 0), (900, 300)], lagging_mm: 13),
  ]
  expect printed_for(wall_file(1200, features, plastered_brick)) == """
    No.  Feature      What it is                             Surface °C  Blurred °C  Verdict
      1  Bare feed    55 °C pipe, 40 mm deep                    +22.443     +21.625  noticeable
      2  Lagged feed  55 °C pipe, 40 mm deep, 13 mm lagging      +4.691      +4.402  noticeable

    2 of 2 hidden features could be noticed.
    """
}

test "a pipe with a lagging of 0 reads as a bare one" with scenarios {
  feed = pipe("Feed", [(300, 0), (300, 300)], lagging_mm: 0)
  expect printed_for(wall_file(600, [feed], plastered_brick)) == """
    No.  Feature  What it is              Surface °C  Blurred °C  Verdict
      1  Feed     55 °C pipe, 40 mm deep     +22.408     +21.602  noticeable

    1 of 1 hidden feature could be noticed.
    """
}

test "a lagging of 0 changes nothing that's printed or saved" with scenarios {
  with_wall(hall, () => {
    grade_hall()
    command = "wall.json -o out --grade report.json"
    bare = (run_command(command), pages())
    lagged = WallFile { ..hall, features: [post, hole, Feature { ..riser, lagging_mm: 0 }, bell] }
    write_file("wall.json", lagged.as_json())
    expect (run_command(command), pages()) == bare
  })
}

test "lagging passes through a stud and a gap" with scenarios {
  features = [
    stud("Stud", 300),
    gap("Missing batt", 0, 300),
    pipe("Feed", [(0, 150), (600, 150)], lagging_mm: 19),
  ]
  expect printed_for(wall_file(600, features)) == """
    No.  Feature       What it is                             Surface °C  Blurred °C  Verdict
      1  Stud          wood stud in layer 2                       -1.005      -0.916  noticeable
      2  Missing batt  no insulation in layer 2                   -4.577      -4.574  noticeable
      3  Feed          55 °C pipe, 40 mm deep, 19 mm lagging      +5.223      +4.886  noticeable

    3 of 3 hidden features could be noticed.
    """
}

test "a bare branch tees into a lagged main" with scenarios {
  features = [
    pipe("Branch", [(300, 150), (300, 300)], water_c: 50),
    pipe("Main", [(0, 150), (600, 150)], water_c: 60, lagging_mm: 13),
  ]
  expect printed_for(wall_file(600, features, plastered_brick)) == """
    No.  Feature  What it is                             Surface °C  Blurred °C  Verdict
      1  Branch   50 °C pipe, 40 mm deep                    +19.202     +18.465  noticeable
      2  Main     60 °C pipe, 40 mm deep, 13 mm lagging      +4.903      +4.609  noticeable

    2 of 2 hidden features could be noticed.
    """
}

const corner_feed = pipe("Corner feed", [(0, 0), (0, 300)], depth_mm: 13, lagging_mm: 13)

test "lagging is cut off at the wall's edges, and may reach its face" with scenarios {
  expect printed_for(wall_file(600, [corner_feed], plastered_brick)) == """
    No.  Feature      What it is                             Surface °C  Blurred °C  Verdict
      1  Corner feed  55 °C pipe, 13 mm deep, 13 mm lagging     +16.077     +13.583  noticeable

    1 of 1 hidden feature could be noticed.
    """
}

test "refuses lagging that goes beyond a face, is negative or meets a cable" with scenarios {
  feed = pipe("Feed", [(300, 0), (300, 300)], lagging_mm: 13)
  (features, message): (List<Feature>, Str) = each(
    (
      [Feature { ..corner_feed, lagging_mm: 14 }],
      `the lagging of pipe "Corner feed" sticks out of the wall`,
    ),
    ([Feature { ..feed, lagging_mm: -1 }], `"features[0].lagging_mm": must be 0 to 100000`),
    (
      [feed, cable("Oven", [(0, 150), (600, 150)], 16.0)],
      `pipe "Feed" and cable "Oven" claim the same cell, at x 280, y 145, depth 27 mm`,
    ),
  )

  expect_refused(wall_file(600, features, plastered_brick), message)
}

test "a trainee's reach is measured to the outside of the lagging, at its end too" with scenarios {
  feed = pipe("Feed", [(300, 0), (300, 150)], diameter_mm: 16, lagging_mm: 13)
  findings: List<Finding> = [
    ("pipe", 372, 100),
    ("pipe", 371, 100),
    ("pipe", 300, 221),
    ("pipe", 300, 222),
  ]
  expect printed_for(wall_file(600, [feed], plastered_brick), findings) == """
    No.  Feature  What it is                             Surface °C  Blurred °C  Verdict
      1  Feed     55 °C pipe, 40 mm deep, 13 mm lagging      +4.714      +4.535  noticeable

    1 of 1 hidden feature could be noticed.

    Grades: Trainee 7
    Feature 1, Feed: found by finding 2
    Finding 1, pipe at [372, 100]: false alarm
    Finding 3, pipe at [300, 221]: spare
    Finding 4, pipe at [300, 222]: false alarm
    Found 1 of 1, with 2 false alarms.
    """
}

test "only the answers mention lagging, and not the trainee's page" with scenarios {
  with_wall(wall_file(600, [corner_feed], plastered_brick), () => {
    expect run_command("wall.json -o out").exit_code == 0
    expect read_file("out/answers.svg") is some(answers) and answers.contains("lagging")
    expect read_file("out/picture.svg") is some(svg) and not svg.contains("lag")
  })
}

test "a steel stud in concrete is a cold stripe" with scenarios {
  steel = stud("Steel", 400, material: "steel")
  layers = [layer("plaster", 13), layer("concrete", 150)]
  expect printed_for(wall_file(1200, [steel], layers, height_mm: 60)) == """
    No.  Feature  What it is             Surface °C  Blurred °C  Verdict
      1  Steel    steel stud in layer 2      -0.603      -0.568  noticeable

    1 of 1 hidden feature could be noticed.
    """
}

test "a steel stud in a deep, empty bay is a cold stripe" with scenarios {
  features = [stud("Steel", 281, material: "steel"), gap("Empty bay", 150, 300)]
  layers = [layer("drywall", 13), layer("fiberglass", 300), layer("plywood", 12)]
  expect printed_for(wall_file(600, features, layers, height_mm: 60)) == """
    No.  Feature    What it is                Surface °C  Blurred °C  Verdict
      1  Steel      steel stud in layer 2         -0.393      -0.374  noticeable
      2  Empty bay  no insulation in layer 2      -5.915      -5.893  noticeable

    2 of 2 hidden features could be noticed.
    """
}

test "a faint lagged pipe, which smaller cells lose in noise, isn't counted" with scenarios {
  feed = pipe("Feed", [(600, 0), (600, 60)], depth_mm: 60, water_c: 30, lagging_mm: 25)
  layers = [layer("plaster", 13), layer("brick", 215)]
  file = wall_file(1200, [feed], layers, height_mm: 60, camera: Camera { side: "outside" })
  expect printed_for(file, []) == """
    No.  Feature  What it is                             Surface °C  Blurred °C  Verdict
      1  Feed     30 °C pipe, 60 mm deep, 25 mm lagging      -0.072      -0.070  noticeable (close)

    1 of 1 hidden feature could be noticed.
    1 verdict is close, and could change with smaller cells.

    Grades: Trainee 7
    Feature 1, Feed: not counted
    Found 0 of 0, with 0 false alarms.
    """
}

test "a narrow gap, which smaller cells lose in blur, isn't counted" with scenarios {
  joint = gap("Joint", 600, 1, layer: 1)
  layers = [layer("polystyrene", 50), layer("concrete", 200)]
  var file = wall_file(1200, [joint], layers, height_mm: 60)
  file.inside_c = 20
  file.outside_c = 18
  expect printed_for(file, []) == """
    No.  Feature  What it is                Surface °C  Blurred °C  Verdict
      1  Joint    no insulation in layer 1      -0.217      -0.071  noticeable (close)

    1 of 1 hidden feature could be noticed.
    1 verdict is close, and could change with smaller cells.

    Grades: Trainee 7
    Feature 1, Joint: not counted
    Found 0 of 0, with 0 false alarms.
    """
}

test "three times the noise is close for a gap under a cell wide, and a whole cell isn't narrow"
    with scenarios {
  features = [gap("Slit", 100, 14), gap("Slot", 480, 15, height_mm: 30)]
  file = wall_file(600, features, height_mm: 60, camera: Camera { noise_c: 0.621 })
  expect printed_for(file) == """
    No.  Feature  What it is                Surface °C  Blurred °C  Verdict
      1  Slit     no insulation in layer 2      -2.415      -1.863  noticeable (close)
      2  Slot     no insulation in layer 2      -2.132      -1.555  noticeable

    2 of 2 hidden features could be noticed.
    1 verdict is close, and could change with smaller cells.
    """
}

test "refuses two studs or two gaps that the picture would show as one" with scenarios {
  (features, names) = each(
    ([stud("King", 400), stud("Jack", 438)], `studs "King" and "Jack"`),
    (
      [gap("Lower batt", 100, 300, height_mm: 200), gap("Upper batt", 100, 300, bottom_mm: 150)],
      `gaps "Lower batt" and "Upper batt"`,
    ),
  )

  message = "{names} together make one rectangle, so describe them as one"
  expect_refused(wall_file(600, features), message)
}

test "studs that make an L, or are of two materials, are still two" with scenarios {
  features = [
    stud("King", 100),
    stud("Jack", 138, height_mm: 200),
    stud("Timber post", 400),
    stud("Steel post", 438, material: "steel"),
  ]
  expect printed_for(wall_file(600, features)) == """
    No.  Feature      What it is             Surface °C  Blurred °C  Verdict
      1  King         wood stud in layer 2       -1.235      -1.131  noticeable
      2  Jack         wood stud in layer 2       -1.168      -1.066  noticeable
      3  Timber post  wood stud in layer 2       -1.244      -1.124  noticeable
      4  Steel post   steel stud in layer 2      -5.652      -5.251  noticeable

    4 of 4 hidden features could be noticed.
    """
}

test "if picture.svg is a link to a page with answers, the run fails and leaves none there"
    with scenarios {
  page: Path = each("answers.svg", "graded.svg")
  with_wall(hall, () => {
    write_file("report.json", report_of([]))
    io.make_folders("out")
    file_details.make_symlink(page, "out/picture.svg")
    expect run_command("wall.json -o out --grade report.json") == CommandResult {
      exit_code: 3,
      stderr: "warm-shapes: picture.svg is a link to another of the pages, so remove the link\n",
    }

    expect pages() == [none, none, none]
  })
}

// What a name in the folder can be before a run. The fourth name isn't a page.
type Entry = missing | file | link(FileNumber) | hard_link(FileNumber)
type FileNumber = Int where 0 <= it < 4

const file_names: List<Text> = ["picture.svg", "answers.svg", "graded.svg", "other.svg"]

fn lay_out(entries: [Entry; 4]) {
  folder = io.Folder.open_or_create("out")
  for i, entry in entries {
    if entry == :file { io.save("out/{file_names[i]}", "old") }
  }

  for i, entry in entries {
    match entry {
      :link(to) => file_details.make_symlink_below(folder, file_names[i], file_names[to])
      :hard_link(to) if entries[to] == :file =>
        file_details.make_hard_link("out/{file_names[to]}", "out/{file_names[i]}")
      else => {}
    }
  }
}

// Follows links, as a browser would.
fn opened(file: Path) -> Text? {
  io.read_text(file) catch _ { return none }
}

test "whatever links the folder has, a run leaves each page under its own name, or exits with 3" (
  entries: [Entry; 4],
  is_graded: Bool,
) with scenarios {
  with_wall(hall, () => {
    write_file("report.json", report_of([]))
    inputs = if is_graded { "wall.json --grade report.json" } else { "wall.json" }
    clean = run_command("{inputs} -o clean")
    lay_out(entries)
    result = run_command("{inputs} -o out")

    // Even a run that fails puts no answers where a trainee would look.
    expect [none, "old", opened("clean/picture.svg")].has(opened("out/picture.svg"))
    if result.exit_code == 0 {
      expect result == clean
      for i in 0..3 {
        expect opened("out/{file_names[i]}") == opened("clean/{file_names[i]}")
      }
    } else {
      expect result.exit_code == 3 and result.stdout == ""
      expect entries.any(entry => entry is :link(_))
    }
  })
}

test "picture.svg may be a link to a file that isn't a page" with scenarios {
  with_wall(hall, () => {
    lay_out([:link(3), :missing, :missing, each(Entry.missing, :file)])
    expect run_command("wall.json -o out") == CommandResult { stdout: hall_answers }
    expect opened("out/other.svg") is some(svg) and svg.contains(">Hall<")
  })
}
