// Pipes that are wrapped in foam.
import server/scenarios { read_file, run_command, write_file }
import ../main { expect_refused, grade_hall, pages, printed_for, with_wall }
import ./inputs {
  Feature, WallFile, bell, cable, gap, hall, hole, pipe, plastered_brick, post, riser, stud,
  timber_frame, wall_file,
}

test "a lagged pipe is fainter than a bare one, and its row says so" with scenarios {
  features = [
    pipe("Bare feed", [(300, 0), (300, 300)]),
    pipe("Lagged feed", [(900, 0), (900, 300)], lagging_mm: 13),
  ]
  expect printed_for(wall_file(1200, features, plastered_brick)) == """
    No.  Feature      What it is                             Surface °C  Blurred °C  Verdict
      1  Bare feed    55 °C pipe, 40 mm deep                    +22.443     +21.625  noticeable
      2  Lagged feed  55 °C pipe, 40 mm deep, 13 mm lagging      +4.691      +4.402  noticeable

    2 of 2 hidden features could be noticed.
    """
}

test "a pipe with a lagging of 0 reads as a bare one" with scenarios {
  feed = pipe("Feed", [(300, 0), (300, 300)], lagging_mm: 0)
  expect printed_for(wall_file(600, [feed], plastered_brick)) == """
    No.  Feature  What it is              Surface °C  Blurred °C  Verdict
      1  Feed     55 °C pipe, 40 mm deep     +22.408     +21.602  noticeable

    1 of 1 hidden feature could be noticed.
    """
}

test "a lagging of 0 changes nothing that's printed or saved" with scenarios {
  with_wall(hall, () => {
    grade_hall()
    command = "wall.json -o out --grade report.json"
    bare = (run_command(command), pages())
    lagged = WallFile { ..hall, features: [post, hole, Feature { ..riser, lagging_mm: 0 }, bell] }
    write_file("wall.json", lagged.as_json())
    expect (run_command(command), pages()) == bare
  })
}

test "lagging passes through a stud and a gap" with scenarios {
  features = [
    stud("Stud", 300),
    gap("Missing batt", 0, 300),
    pipe("Feed", [(0, 150), (600, 150)], lagging_mm: 19),
  ]
  expect printed_for(wall_file(600, features)) == """
    No.  Feature       What it is                             Surface °C  Blurred °C  Verdict
      1  Stud          wood stud in layer 2                       -1.005      -0.916  noticeable
      2  Missing batt  no insulation in layer 2                   -4.577      -4.574  noticeable
      3  Feed          55 °C pipe, 40 mm deep, 19 mm lagging      +5.223      +4.886  noticeable

    3 of 3 hidden features could be noticed.
    """
}

test "a bare branch tees into a lagged main" with scenarios {
  features = [
    pipe("Branch", [(300, 150), (300, 300)], water_c: 50),
    pipe("Main", [(0, 150), (600, 150)], water_c: 60, lagging_mm: 13),
  ]
  expect printed_for(wall_file(600, features, plastered_brick)) == """
    No.  Feature  What it is                             Surface °C  Blurred °C  Verdict
      1  Branch   50 °C pipe, 40 mm deep                    +19.202     +18.465  noticeable
      2  Main     60 °C pipe, 40 mm deep, 13 mm lagging      +4.903      +4.609  noticeable

    2 of 2 hidden features could be noticed.
    """
}

const corner_feed = pipe("Corner feed", [(0, 0), (0, 300)], depth_mm: 13, lagging_mm: 13)

test "lagging is cut off at the wall's edges, and may reach its face" with scenarios {
  expect printed_for(wall_file(600, [corner_feed], plastered_brick)) == """
    No.  Feature      What it is                             Surface °C  Blurred °C  Verdict
      1  Corner feed  55 °C pipe, 13 mm deep, 13 mm lagging     +16.077     +13.583  noticeable

    1 of 1 hidden feature could be noticed.
    """
}

test "refuses lagging that goes beyond a face, is negative or meets a cable" with scenarios {
  feed = pipe("Feed", [(300, 0), (300, 300)], lagging_mm: 13)
  (features, message): (List<Feature>, Str) = each(
    (
      [Feature { ..corner_feed, lagging_mm: 14 }],
      `the lagging of pipe "Corner feed" sticks out of the wall`,
    ),
    ([Feature { ..feed, lagging_mm: -1 }], `"features[0].lagging_mm": must be 0 to 100000`),
    (
      [feed, cable("Oven", [(0, 150), (600, 150)], 16.0)],
      `pipe "Feed" and cable "Oven" claim the same cell, at x 280, y 145, depth 27 mm`,
    ),
  )

  expect_refused(wall_file(600, features, plastered_brick), message)
}

// Its lagging starts 27 mm deep, and a cable is 10 mm thick.
const hot_feed = pipe("Hot feed", [(200, 0), (200, 60)], lagging_mm: 13)

test "a cable may touch a pipe's lagging" with scenarios {
  oven = cable("Oven", [(120, 30), (300, 30)], 16.0, depth_mm: 17)
  expect printed_for(wall_file(300, [hot_feed, oven], timber_frame, height_mm: 60)) == """
    No.  Feature   What it is                             Surface °C  Blurred °C  Verdict
      1  Hot feed  55 °C pipe, 40 mm deep, 13 mm lagging      +2.440      +2.262  noticeable
      2  Oven      16 A cable, 17 mm deep                     +7.453      +6.759  noticeable

    2 of 2 hidden features could be noticed.
    """
}

test "a cable that's 1 mm into lagging is refused, ahead of two studs that make one"
    with scenarios {
  oven = cable("Oven", [(120, 30), (300, 30)], 16.0, depth_mm: 18)
  features = [stud("King", 20), stud("Jack", 58), hot_feed, oven]
  expect_refused(
    wall_file(300, features, timber_frame, height_mm: 60),
    `pipe "Hot feed" and cable "Oven" claim the same cell, at x 180, y 25, depth 27 mm`,
  )
}

test "only the answers mention lagging, and not the trainee's page" with scenarios {
  with_wall(wall_file(600, [corner_feed], plastered_brick), () => {
    expect run_command("wall.json -o out").exit_code == 0
    expect read_file("out/answers.svg") is some(answers) and answers.contains("lagging")
    expect read_file("out/picture.svg") is some(svg) and not svg.contains("lag")
  })
}
