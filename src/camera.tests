import ./description { Side }
import ./samples
import ./wall { Wall }

type FewPixels = Int where 1 <= it <= 40

// Views a 200 by 100 mm face with uneven cells, whose temperature is given by x and y.
fn view_of(camera: Camera, celsius_at: fn(F64, F64) -> F64, cell_mm: Int = 10) -> Frame {
  described = Description {
    ..samples.winter_wall([samples.stud("Stud", 3)]),
    height_mm: 100,
    cell_mm,
    camera,
  }

  grid = Grid(Wall(described))
  face = grid.rows.flat_map(y => grid.columns.map(x => celsius_at(x.middle(), y.middle())))
  Lens(described, grid).view(face)
}

test "an even wall looks even, right to its edges" (pixels: FewPixels, blur_mm: u8, side: Side) {
  frame = view_of(Camera { pixels, blur_mm, side }, (_, _) => 18.0)
  expect (frame.width, frame.height) == (pixels, (pixels + 1) / 2)
  expect frame.celsius.all(pixel => (pixel - 18.0).abs() < 1.0e-9)
}

test "the pixels are counted along the longer edge, if that's the height too" {
  described = Description { ..samples.winter_wall([]), width_mm: 50 }
  grid = Grid(Wall(described))
  frame = Lens(described, grid).view(List.filled(grid.slice_size(), 18.0))
  expect (frame.width, frame.height) == (5, 20)
}

test "a steady slope shows no steps" {
  frame = view_of(Camera { pixels: 100, blur_mm: 0 }, (x, _) => x)
  for x in 5..95 { expect (frame.celsius[x] - F64(2 * x + 1)).abs() < 1.0e-9 }
}

test "the floor is at the bottom, and the view from outside is mirrored" {
  (side, corner) = each((Side.inside, 40), (Side.outside, 49))
  frame = view_of(Camera { pixels: 10, side }, (x, y) => -x - y)
  expect frame.celsius.find_max_by(pixel => pixel) == corner
}

test "a thin line spreads into a Gaussian as wide as the blur" {
  line =
    view_of(Camera { pixels: 200, blur_mm: 8 }, (x, _) => if x == 100.5 { 1.0 } else { 0.0 }, 1)
  for x in 0..200 {
    gaussian = (-F64((x - 100) * (x - 100)) / 128.0).exp() / (8.0 * 2.506628)
    expect (line.celsius[x] - gaussian).abs() < 1.0e-4
  }
}

test "the noise is as strong as the camera says, and repeats with its seed" {
  still = Frame { width: 100, height: 100, celsius: List.filled(10_000, 0.0) }
  noise = still.with_noise(Camera { noise_c: 0.2 }).celsius
  expect (noise.sum() / 10_000.0).abs() < 0.006
  expect 0.195 < (noise.sum(pixel => pixel * pixel) / 10_000.0).sqrt() < 0.205
  expect still.with_noise(Camera { noise_c: 0.2 }).celsius == noise
  expect still.with_noise(Camera { noise_c: 0.2, seed: 2 }).celsius != noise
  expect still.with_noise(Camera { noise_c: 0 }) == still
}
