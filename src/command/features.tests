// Studs, gaps and cables, alone and where they meet.
import server/scenarios
import ../main { printed_for }
import ./inputs { gap, layer, stud, wall_file }

test "a steel stud in concrete is a cold stripe" with scenarios {
  steel = stud("Steel", 400, material: "steel")
  layers = [layer("plaster", 13), layer("concrete", 150)]
  expect printed_for(wall_file(1200, [steel], layers, height_mm: 60)) == """
    No.  Feature  What it is             Surface °C  Blurred °C  Verdict
      1  Steel    steel stud in layer 2      -0.603      -0.568  noticeable

    1 of 1 hidden feature could be noticed.
    """
}

test "a steel stud in a deep, empty bay is a cold stripe" with scenarios {
  features = [stud("Steel", 281, material: "steel"), gap("Empty bay", 150, 300)]
  layers = [layer("drywall", 13), layer("fiberglass", 300), layer("plywood", 12)]
  expect printed_for(wall_file(600, features, layers, height_mm: 60)) == """
    No.  Feature    What it is                Surface °C  Blurred °C  Verdict
      1  Steel      steel stud in layer 2         -0.393      -0.374  noticeable
      2  Empty bay  no insulation in layer 2      -5.915      -5.893  noticeable

    2 of 2 hidden features could be noticed.
    """
}

test "studs that make an L, or are of two materials, are still two" with scenarios {
  features = [
    stud("King", 100),
    stud("Jack", 138, height_mm: 200),
    stud("Timber post", 400),
    stud("Steel post", 438, material: "steel"),
  ]
  expect printed_for(wall_file(600, features)) == """
    No.  Feature      What it is             Surface °C  Blurred °C  Verdict
      1  King         wood stud in layer 2       -1.235      -1.131  noticeable
      2  Jack         wood stud in layer 2       -1.168      -1.066  noticeable
      3  Timber post  wood stud in layer 2       -1.244      -1.124  noticeable
      4  Steel post   steel stud in layer 2      -5.652      -5.251  noticeable

    4 of 4 hidden features could be noticed.
    """
}
