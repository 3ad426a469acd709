// The ranges are what builders expect of each material, in W/m·K. They aren't derived from the
// program's own table, so a slip there shows here. A new material doesn't compile without a row.
table usual_range(material: Material) -> (F64, F64) {
  :drywall      => (0.16, 0.25)
  :plaster      => (0.4, 0.8)
  :wood         => (0.1, 0.18)
  :plywood      => (0.09, 0.17)
  :stucco       => (0.7, 1.0)
  :tile         => (1.0, 1.5)
  :brick        => (0.55, 1.0)
  :concrete     => (1.15, 2.0)
  :stone        => (1.4, 3.5)
  :air          => (0.024, 0.027)
  :fiberglass   => (0.032, 0.046)
  :mineral_wool => (0.033, 0.042)
  :cellulose    => (0.037, 0.042)
  :polystyrene  => (0.028, 0.04)
  :polyurethane => (0.021, 0.028)
}

test "each material conducts as the real one does" {
  material = each(Material.all)
  (low, high) = usual_range(material)
  expect low <= material.conductivity <= high
}

test "the insulations are the five that README.md lists" {
  expect Material.all.filter(material => material.is_insulation)
    == [:fiberglass, :mineral_wool, :cellulose, :polystyrene, :polyurethane]
}

test "a wooden stud is wood, and a steel one passes what its web does" {
  expect wood_stud_conductivity == Material.wood.conductivity

  (steel, web_mm, stud_mm) = (50.0, 0.8, 38.0)
  expect (steel_stud_conductivity(0.0) - steel * web_mm / stud_mm).abs() < 0.01
}

test "a cable's heat goes with the square of its current, and falls with a thicker wire" {
  watts = cable_watts_per_meter(16.0, 2.5)
  expect cable_watts_per_meter(32.0, 2.5) == 4.0 * watts
  expect cable_watts_per_meter(16.0, 5.0) == watts / 2.0
}
