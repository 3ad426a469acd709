// A box of cells joined by thermal conductances, and the solver that finds their steady
// temperatures. It knows nothing about walls. Conductances are in watts per kelvin.
import math

// The solver stops once no cell gains or loses more heat than this. Even through the face of a
// 1 mm cell, that is worth about a hundredth of the 0.001 °C to which answers are rounded.
const balanced_watts = 1.0e-10

// Ordinary walls take about a hundred steps. This only stops a solve that is going nowhere.
const max_steps = 100_000

pub type Axis = across | up | through

pub data Unsettled {}

Unsettled is Shown {
  fn text(self) -> LogLine { "the heat flow didn't settle" }
}

// Cells are numbered across first, then up, and then through.
pub type Network {
  columns: Size,
  slice_size: Size,
  links: [List<F64>; 3],  // For each axis, from each cell to the next. It's 0 at the box's edge.
  total_conductance: List<F64>,
  inflow_at_zero: List<F64>,  // The watts that each cell would gain if all were at 0 °C.
}

pub fn Network.new(columns: Size, rows: Size, slices: Size) -> Network {
  zeros = List.filled(columns * rows * slices, 0.0)
  Network {
    columns,
    slice_size: columns * rows,
    links: [zeros, zeros, zeros],
    total_conductance: zeros,
    inflow_at_zero: zeros,
  }
}

fn Network.stride(self, axis: Axis) -> Int {
  match axis {
    :across => 1
    :up => @columns
    :through => @slice_size
  }
}

// Returns the cell that comes after this one along an axis.
pub fn Network.next(self, cell: Int, axis: Axis) -> Int { cell + @stride(axis) }

// Joins a cell to the next one along an axis.
pub fn Network.link(edit self, cell: Int, axis: Axis, conductance: F64) {
  next = @next(cell, axis)
  @links[Int(axis)][cell] += conductance
  @total_conductance[cell] += conductance
  @total_conductance[next] += conductance
}

// Joins a cell to something that stays at one temperature.
pub fn Network.anchor(edit self, cell: Int, conductance: F64, celsius: F64) {
  @total_conductance[cell] += conductance
  @inflow_at_zero[cell] += conductance * celsius
}

pub fn Network.heat(edit self, cell: Int, watts: F64) { @inflow_at_zero[cell] += watts }

// Keeps a cell at one temperature, by cutting its links and making it an anchor for its neighbors.
// So this has to come after all of the cell's links, anchors and heat.
pub fn Network.hold(edit self, cell: Int, celsius: F64) {
  for axis in Axis.all {
    (previous, next) = (cell - @stride(axis), cell + @stride(axis))
    for (link, neighbor) in [(previous, previous), (cell, next)] {
      if not (0 <= neighbor < @total_conductance.size) { continue }
      conductance = replace(edit @links[Int(axis)][link], 0.0)
      @inflow_at_zero[neighbor] += conductance * celsius
    }
  }

  @total_conductance[cell] = 1.0
  @inflow_at_zero[cell] = celsius
}

// Returns the temperatures at which every cell loses as much heat as it gains, by preconditioned
// conjugate gradients. Every cell needs a path to an anchor. A good guess only saves time.
pub fn Network.solve(self, take guess: List<F64>) -> List<F64> {
  require guess.size == @inflow_at_zero.size

  size = guess.size
  pivots = @inverse_pivots()
  var celsius = guess, surplus = copy @inflow_at_zero
  var outflow = List.filled(size, 0.0), correction = List.filled(size, 0.0)
  var direction = List.filled(size, 0.0), last_energy = 1.0
  @find_outflow(celsius, edit outflow)
  add_scaled(edit surplus, outflow, -1.0)

  for _ in 0..max_steps {
    if surplus.all(watts => watts.abs() <= balanced_watts) { return celsius }

    @estimate_correction(pivots, surplus, edit correction)
    energy = math.dot(surplus, correction)
    momentum = energy / last_energy
    for cell in 0..size {
      direction[cell] = correction[cell] + momentum * direction[cell]
    }

    last_energy = energy

    @find_outflow(direction, edit outflow)
    distance = energy / math.dot(direction, outflow)
    add_scaled(edit celsius, direction, distance)
    add_scaled(edit surplus, outflow, -distance)
  }

  fail Unsettled {}
}

simd fn add_scaled(edit totals: [F64], amounts: [F64], scale: F64) {
  require totals.size == amounts.size

  for i in 0..totals.size { totals[i] += scale * amounts[i] }
}

// Adds up `term(conductance, neighbor)` over the three neighbors that are numbered before a cell.
// The nearest comes last, since a sweep has only just worked it out.
inline fn Network.sum_before(self, cell: Size, term: fn(F64, Int) -> F64) -> F64 {
  var sum = 0.0
  (left, below, front) = (cell - 1, cell - @columns, cell - @slice_size)
  if front >= 0 { sum += term(@links[2][front], front) }
  if below >= 0 { sum += term(@links[1][below], below) }
  if left >= 0 { sum += term(@links[0][left], left) }
  sum
}

// The same, over the three neighbors that are numbered after it.
inline fn Network.sum_after(self, cell: Size, term: fn(F64, Int) -> F64) -> F64 {
  var sum = 0.0
  size = @total_conductance.size
  (right, above, behind) = (cell + 1, cell + @columns, cell + @slice_size)
  if behind < size { sum += term(@links[2][cell], behind) }
  if above < size { sum += term(@links[1][cell], above) }
  if right < size { sum += term(@links[0][cell], right) }
  sum
}

// Finds the watts that each cell would lose at these temperatures, if every anchor were at 0 °C.
fn Network.find_outflow(self, celsius: [F64], edit outflow: [F64]) {
  for cell in 0..outflow.size {
    outflow[cell] = @total_conductance[cell] * celsius[cell]
      - @sum_before(cell, (link, other) => link * celsius[other])
      - @sum_after(cell, (link, other) => link * celsius[other])
  }
}

// The preconditioner is an incomplete Cholesky factorization, which copes with thin cells in any
// direction. On this grid it differs from the network only in its pivots.
fn Network.inverse_pivots(self) -> List<F64> {
  var pivots = List.filled(@total_conductance.size, 0.0)
  for cell, total in @total_conductance {
    pivots[cell] = 1.0 / (total - @sum_before(cell, (link, other) => link * link * pivots[other]))
  }

  pivots
}

// Estimates how much warmer each cell has to be to shed its surplus, in one sweep each way.
fn Network.estimate_correction(self, pivots: [F64], surplus: [F64], edit correction: [F64]) {
  for cell in 0..correction.size {
    passed_on = @sum_before(cell, (link, other) => link * correction[other])
    correction[cell] = (surplus[cell] + passed_on) * pivots[cell]
  }

  for cell in reverse 0..correction.size {
    passed_back = @sum_after(cell, (link, other) => link * correction[other])
    correction[cell] += passed_back * pivots[cell]
  }
}
