// Turns the temperatures on a wall's face into what a thermal camera would record.
import random
import ./description { Camera, Description }
import ./geometry { Span }
import ./grid { Grid }

// A temperature for each pixel, by rows from the top left.
pub data Frame { width: Size, height: Size, celsius: List<F64> }
  where celsius.size == width * height

// How much of each of a run of cells one pixel sees, along one axis. The weights add up to 1.
type Footprint { first_cell: Int, weights: List<F64> }

pub type Lens { grid_columns: Size, across: List<Footprint>, down: List<Footprint> }

// The wall just fills the picture. From outside, its left is on the right.
pub fn Lens.new(described: Description, grid: Grid) -> Lens {
  var across = footprints(described, grid.columns, described.width_mm)
  if described.camera.side == :outside { across.reverse() }
  down = footprints(described, grid.rows, described.height_mm).reversed()
  Lens { grid_columns: grid.columns.size, across, down }
}

fn footprints(described: Description, cells: [Span], length: Int) -> List<Footprint> {
  longer_edge = max(described.width_mm, described.height_mm)
  count = (described.camera.pixels * length).ceil_div(longer_edge)
  pitch = F64(length) / F64(count)

  // A pixel averages over its own width too, which adds a twelfth of its square to the variance.
  spread = (F64(described.camera.blur_mm).powi(2) + pitch * pitch / 12.0).sqrt()
  List.filled_by(count, pixel => Footprint(cells, (F64(pixel) + 0.5) * pitch, spread))
}

// Samples a Gaussian every millimeter, and shares each sample between the two nearest cells, so
// that the grid doesn't show as steps. What falls beyond the wall's edge is left out.
fn Footprint.new(cells: [Span], center: F64, spread: F64) -> Footprint {
  reach = (4.0 * spread).ceil().to_int() else panic("a blur is at most as wide as the widest wall")
  edge = F64(cells[cells.size - 1].end)
  (first_cell, _) = cells_around(cells, center - F64(reach))
  (_, last_cell) = cells_around(cells, center + F64(reach))
  var weights = List.filled(last_cell - first_cell + 1, 0.0)
  for offset in -reach..=reach {
    at = center + F64(offset)
    if not (0.0 <= at <= edge) { continue }

    weight = (-0.5 * (F64(offset) / spread).powi(2)).exp()
    (before, after) = cells_around(cells, at)
    (low, high) = (cells[before].middle(), cells[after].middle())
    share = if before == after { 0.0 } else { (at - low) / (high - low) }
    weights[before - first_cell] += weight * (1.0 - share)
    weights[after - first_cell] += weight * share
  }

  total = weights.sum()
  Footprint { first_cell, weights: weights.map(weight => weight / total) }
}

// Returns the cells whose middles lie on either side of a position. Near an edge they're the same.
fn cells_around(cells: [Span], at: F64) -> (Int, Int) {
  after = cells.partition_point(cell => cell.middle() <= at)
  (max(after - 1, 0), min(after, cells.size - 1))
}

fn Footprint.average(self, value_of: fn(Int) -> F64) -> F64 {
  var sum = 0.0
  for i, weight in @weights { sum += weight * value_of(@first_cell + i) }
  sum
}

// Returns a face as the lens blurs it, with no noise.
pub fn Lens.view(self, face: [F64]) -> Frame {
  width = @across.size
  var narrowed = List<F64>(), celsius = List<F64>()
  for row in face.chunks(@grid_columns) {
    for footprint in @across { narrowed.push(footprint.average(column => row[column])) }
  }

  for footprint in @down {
    for x in 0..width {
      celsius.push(footprint.average(row => narrowed[row * width + x]))
    }
  }

  Frame { width, height: @down.size, celsius }
}

// The noise comes from the sensor, behind the lens, so it isn't blurred.
pub fn Frame.with_noise(take self, camera: Camera) -> Frame {
  var rng = random.new(camera.seed)
  deviation = F64(camera.noise_c.units) / 1000.0
  for edit pixel in @celsius { pixel += deviation * rng.normal() }
  self
}
