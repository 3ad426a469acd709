// Studs, gaps and cables, alone and where they meet.
import server/scenarios { CommandResult, run_command }
import ../main { printed_for, with_wall }
import ./inputs { Camera, cable, gap, layer, stud, timber_frame, wall_file }

test "a steel stud in concrete is a cold stripe" with scenarios {
  steel = stud("Steel", 400, material: "steel")
  layers = [layer("plaster", 13), layer("concrete", 150)]
  expect printed_for(wall_file(1200, [steel], layers, height_mm: 60)) == """
    No.  Feature  What it is             Surface °C  Blurred °C  Verdict
      1  Steel    steel stud in layer 2      -0.603      -0.568  noticeable

    1 of 1 hidden feature could be noticed.
    """
}

test "a steel stud in a deep, empty bay is a cold stripe" with scenarios {
  features = [stud("Steel", 281, material: "steel"), gap("Empty bay", 150, 300)]
  layers = [layer("drywall", 13), layer("fiberglass", 300), layer("plywood", 12)]
  expect printed_for(wall_file(600, features, layers, height_mm: 60)) == """
    No.  Feature    What it is                Surface °C  Blurred °C  Verdict
      1  Steel      steel stud in layer 2         -0.393      -0.374  noticeable
      2  Empty bay  no insulation in layer 2      -5.915      -5.893  noticeable

    2 of 2 hidden features could be noticed.
    """
}

test "steel studs may cross, and wood that's wholly inside one changes nothing" with scenarios {
  features = [
    stud("Post", 130, material: "steel"),
    stud("Rail", 0, width_mm: 300, bottom_mm: 20, height_mm: 20, material: "steel"),
    stud("Packing", 140, width_mm: 20),
  ]
  expect printed_for(wall_file(300, features, timber_frame, height_mm: 60)) == """
    No.  Feature  What it is             Surface °C  Blurred °C  Verdict
      1  Post     steel stud in layer 2      -2.440      -2.161  noticeable
      2  Rail     steel stud in layer 2      -4.592      -4.192  noticeable
      3  Packing  wood stud in layer 2        0.000       0.000  lost in noise

    2 of 3 hidden features could be noticed.
    """
}

test "a wooden stud in an empty cavity is a warm stripe" with scenarios {
  layers = [layer("drywall", 13), layer("air", 90), layer("brick", 100, conductivity: 0.6)]
  var file = wall_file(300, [stud("Stud", 130)], layers, height_mm: 60)
  file.title = "An empty cavity"
  file.camera = Camera { blur_mm: 0 }
  stdout = """
    Answers: An empty cavity
    Seen from inside. Air 21 °C inside, -5 °C outside. Camera noise 0.050 °C, blur 0 mm.
    Layers from the inside: 13 mm drywall, 90 mm air, 100 mm brick.

    No.  Feature  What it is            Surface °C  Blurred °C  Verdict
      1  Stud     wood stud in layer 2      +1.383      +1.381  noticeable

    1 of 1 hidden feature could be noticed.

    """
  with_wall(file, () => {
    expect run_command("wall.json -o out") == CommandResult { stdout }
  })
}

test "studs that make an L, or are of two materials, are still two" with scenarios {
  features = [
    stud("King", 100),
    stud("Jack", 138, height_mm: 200),
    stud("Timber post", 400),
    stud("Steel post", 438, material: "steel"),
  ]
  expect printed_for(wall_file(600, features)) == """
    No.  Feature      What it is             Surface °C  Blurred °C  Verdict
      1  King         wood stud in layer 2       -1.235      -1.131  noticeable
      2  Jack         wood stud in layer 2       -1.168      -1.066  noticeable
      3  Timber post  wood stud in layer 2       -1.244      -1.124  noticeable
      4  Steel post   steel stud in layer 2      -5.652      -5.251  noticeable

    4 of 4 hidden features could be noticed.
    """
}

test "two cables may share a route, and one may run back along itself" with scenarios {
  features = [
    cable("Heater", [(0, 30), (300, 30), (150, 30)], 8.0, wire_mm2: 1.5),
    cable("Lamp", [(0, 30), (300, 30)], 1.0, wire_mm2: 1.5),
  ]
  file = wall_file(300, features, timber_frame, height_mm: 60, camera: Camera { noise_c: 0.0 })
  expect printed_for(file) == """
    No.  Feature  What it is             Surface °C  Blurred °C  Verdict
      1  Heater   8 A cable, 20 mm deep      +5.887      +5.498  noticeable
      2  Lamp     1 A cable, 20 mm deep      +0.046      +0.043  noticeable

    2 of 2 hidden features could be noticed.
    """
}
