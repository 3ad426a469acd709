import random

type Extent = Int where 1 <= it <= 4

// Solves equations by Gauss-Jordan elimination. Each row ends with its right-hand side.
fn eliminate(take rows: List<List<F64>>) -> List<F64> {
  size = rows.size
  for pivot in 0..size {
    for row in 0..size {
      if row == pivot { continue }
      factor = rows[row][pivot] / rows[pivot][pivot]
      for column in 0..=size { rows[row][column] -= factor * rows[pivot][column] }
    }
  }

  List.filled_by(size, row => rows[row][size] / rows[row][row])
}

test "equal conductances in a row share the drop equally" {
  var network = Network(2, 1, 1)
  network.anchor(0, 1.0, 30.0)
  network.link(0, :across, 1.0)
  network.anchor(1, 1.0, 0.0)
  expect network.solve([0.0, 0.0]).map(celsius => celsius.to_fixed(6)) == ["20.000000", "10.000000"]
}

test "heat with nowhere to go never settles" {
  var network = Network(1, 1, 1)
  network.heat(0, 1.0)
  expect network.solve([0.0]) fails Unsettled {}
}

test "matches elimination" (columns: Extent, rows: Extent, slices: Extent, seed: u16) {
  size = columns * rows * slices
  var rng = random.new(seed), network = Network(columns, rows, slices)
  var equations = List.filled(size, List.filled(size + 1, 0.0))
  for cell in 0..size {
    watts = rng.float()
    network.heat(cell, watts)
    equations[cell][size] += watts
    if cell == 0 or rng.chance(0.2) {
      celsius = 50.0 * rng.float()
      network.anchor(cell, 2.0, celsius)
      equations[cell][cell] += 2.0
      equations[cell][size] += 2.0 * celsius
    }

    for (axis, stride, extent) in [
      (Axis.across, 1, columns),
      (Axis.up, columns, rows),
      (Axis.through, columns * rows, slices),
    ] {
      if cell / stride % extent == extent - 1 { continue }
      conductance = (10.0 * rng.float() - 5.0).exp()
      network.link(cell, axis, conductance)
      for (one, other) in [(cell, cell + stride), (cell + stride, cell)] {
        equations[one][one] += conductance
        equations[one][other] -= conductance
      }
    }
  }

  for cell in 0..size {
    if not rng.chance(0.15) { continue }
    celsius = 80.0 * rng.float()
    network.hold(cell, celsius)
    equations[cell].fill(0.0)
    equations[cell][cell] = 1.0
    equations[cell][size] = celsius
  }

  solved = network.solve(List.filled_by(size, _ => 100.0 * rng.float()))
  for cell, exact in eliminate(equations) { expect (solved[cell] - exact).abs() < 1.0e-6 }
}
