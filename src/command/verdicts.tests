// Verdicts that the scale hides, and those that are marked as close.
import server/scenarios
import ../main { printed_for }
import ./inputs { Camera, cable, gap, layer, pipe, stud, wall_file }

test "a cable in a batt that's colder than the whole scale is lost in colors" with scenarios {
  features = [
    stud("Stud", 900),
    gap("Missing batt", 0, 600),
    cable("Heater", [(300, 0), (300, 300)], 12.0),
  ]
  file = wall_file(1200, features, camera: Camera { scale_c: (18.5, 20.5) })
  expect printed_for(file) == """
    No.  Feature       What it is                Surface °C  Blurred °C  Verdict
      1  Stud          wood stud in layer 2          -1.238      -1.132  noticeable
      2  Missing batt  no insulation in layer 2      -6.348      -6.170  noticeable
      3  Heater        12 A cable, 20 mm deep        +1.391      +1.245  lost in colors

    2 of 3 hidden features could be noticed.
    """
}

test "a cable that comes out of such a batt is noticeable" with scenarios {
  features = [
    stud("Stud", 900),
    gap("Missing batt", 0, 600),
    cable("Heater", [(300, 0), (300, 150), (750, 150)], 10.0),
  ]
  file = wall_file(1200, features, camera: Camera { scale_c: (18.5, 20.5) })
  expect printed_for(file) == """
    No.  Feature       What it is                Surface °C  Blurred °C  Verdict
      1  Stud          wood stud in layer 2          -1.237      -1.131  noticeable
      2  Missing batt  no insulation in layer 2      -5.992      -5.923  noticeable
      3  Heater        10 A cable, 20 mm deep        +1.730      +1.505  noticeable

    3 of 3 hidden features could be noticed.
    """
}

test "a scale that misses the wall only loses what would have been noticeable" with scenarios {
  features = [stud("Stud", 100), cable("Doorbell", [(450, 0), (450, 300)], 0.5, depth_mm: 90)]
  file = wall_file(600, features, camera: Camera { scale_c: (30.0, 40.0) })
  expect printed_for(file) == """
    No.  Feature   What it is               Surface °C  Blurred °C  Verdict
      1  Stud      wood stud in layer 2         -1.240      -1.136  lost in colors
      2  Doorbell  0.5 A cable, 90 mm deep      -0.010      -0.010  lost in noise

    0 of 2 hidden features could be noticed.
    """
}

test "a scale that's very wide loses a change of less than a shade" with scenarios {
  features = [stud("Stud", 450), gap("Missing batt", 0, 200)]
  file = wall_file(600, features, camera: Camera { scale_c: (-100.0, 300.0) })
  expect printed_for(file) == """
    No.  Feature       What it is                Surface °C  Blurred °C  Verdict
      1  Stud          wood stud in layer 2          -1.238      -1.133  lost in colors
      2  Missing batt  no insulation in layer 2      -5.188      -5.186  noticeable

    1 of 2 hidden features could be noticed.
    """
}

test "a feature that the scale only partly cuts off is noticeable" with scenarios {
  features = [stud("Stud", 281)]
  file = wall_file(600, features, camera: Camera { scale_c: (19.6, 22.0) })
  expect printed_for(file) == """
    No.  Feature  What it is            Surface °C  Blurred °C  Verdict
      1  Stud     wood stud in layer 2      -1.247      -1.141  noticeable

    1 of 1 hidden feature could be noticed.
    """
}

test "a pipe in a wall that's warmer than the whole scale is lost in colors" with scenarios {
  features = [gap("Missing batt", 0, 200), pipe("Hot feed", [(450, 0), (450, 300)])]
  file = wall_file(600, features, camera: Camera { scale_c: (14.0, 19.5) })
  expect printed_for(file) == """
    No.  Feature       What it is                Surface °C  Blurred °C  Verdict
      1  Missing batt  no insulation in layer 2      -5.181      -5.179  noticeable
      2  Hot feed      55 °C pipe, 40 mm deep        +3.417      +3.226  lost in colors

    1 of 2 hidden features could be noticed.
    """
}

test "verdicts near the noise are marked as close, whichever they are" with scenarios {
  features = [
    cable("Lamp", [(150, 0), (150, 300)], 2.15),
    cable("Fan", [(450, 0), (450, 300)], 2.3),
    cable("Fridge", [(750, 0), (750, 300)], 2.45),
    cable("Clock", [(1050, 0), (1050, 300)], 1.9),
  ]
  expect printed_for(wall_file(1200, features)) == """
    No.  Feature  What it is                Surface °C  Blurred °C  Verdict
      1  Lamp     2.15 A cable, 20 mm deep      +0.044      +0.039  lost in noise (close)
      2  Fan      2.3 A cable, 20 mm deep       +0.054      +0.049  lost in blur (close)
      3  Fridge   2.45 A cable, 20 mm deep      +0.065      +0.060  noticeable (close)
      4  Clock    1.9 A cable, 20 mm deep       +0.029      +0.027  lost in noise

    1 of 4 hidden features could be noticed.
    3 verdicts are close, and could change with smaller cells.
    """
}

test "five quarters of the noise is close, and a thousandth more isn't" with scenarios {
  features = [stud("Stud A", 200), stud("Stud B", 800)]
  file = wall_file(1200, features, camera: Camera { noise_c: 0.912 })
  expect printed_for(file) == """
    No.  Feature  What it is            Surface °C  Blurred °C  Verdict
      1  Stud A   wood stud in layer 2      -1.246      -1.140  noticeable (close)
      2  Stud B   wood stud in layer 2      -1.246      -1.141  noticeable

    2 of 2 hidden features could be noticed.
    1 verdict is close, and could change with smaller cells.
    """
}

test "a faint lagged pipe, which smaller cells lose in noise, isn't counted" with scenarios {
  feed = pipe("Feed", [(600, 0), (600, 60)], depth_mm: 60, water_c: 30, lagging_mm: 25)
  layers = [layer("plaster", 13), layer("brick", 215)]
  file = wall_file(1200, [feed], layers, height_mm: 60, camera: Camera { side: "outside" })
  expect printed_for(file, []) == """
    No.  Feature  What it is                             Surface °C  Blurred °C  Verdict
      1  Feed     30 °C pipe, 60 mm deep, 25 mm lagging      -0.072      -0.070  noticeable (close)

    1 of 1 hidden feature could be noticed.
    1 verdict is close, and could change with smaller cells.

    Grades: Trainee 7
    Feature 1, Feed: not counted
    Found 0 of 0, with 0 false alarms.
    """
}

test "a narrow gap, which smaller cells lose in blur, isn't counted" with scenarios {
  joint = gap("Joint", 600, 1, layer: 1)
  layers = [layer("polystyrene", 50), layer("concrete", 200)]
  var file = wall_file(1200, [joint], layers, height_mm: 60)
  file.inside_c = 20
  file.outside_c = 18
  expect printed_for(file, []) == """
    No.  Feature  What it is                Surface °C  Blurred °C  Verdict
      1  Joint    no insulation in layer 1      -0.217      -0.071  noticeable (close)

    1 of 1 hidden feature could be noticed.
    1 verdict is close, and could change with smaller cells.

    Grades: Trainee 7
    Feature 1, Joint: not counted
    Found 0 of 0, with 0 false alarms.
    """
}

test "three times the noise is close for a gap under a cell wide, and a whole cell isn't narrow"
    with scenarios {
  features = [gap("Slit", 100, 14), gap("Slot", 480, 15, height_mm: 30)]
  file = wall_file(600, features, height_mm: 60, camera: Camera { noise_c: 0.621 })
  expect printed_for(file) == """
    No.  Feature  What it is                Surface °C  Blurred °C  Verdict
      1  Slit     no insulation in layer 2      -2.415      -1.863  noticeable (close)
      2  Slot     no insulation in layer 2      -2.132      -1.555  noticeable

    2 of 2 hidden features could be noticed.
    1 verdict is close, and could change with smaller cells.
    """
}
