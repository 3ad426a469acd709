import ./description { Gap, Stud, Tenths }
import ./samples { winter_wall }

test "a change that only equals the noise isn't noticeable, warm or cold" {
  (tie, more) =
    each((Degrees.units(50), Degrees.units(51)), (Degrees.units(-50), Degrees.units(-51)))
  settings = Camera { noise_c: 0.05 }
  expect judge(Effect { on_surface: tie, after_blur: tie, within_scale: tie }, settings)
    == :lost_in_noise
  expect judge(Effect { on_surface: more, after_blur: tie, within_scale: tie }, settings)
    == :lost_in_blur
  expect judge(Effect { on_surface: more, after_blur: more, within_scale: more }, settings)
    == :noticeable
}

test "a change within the scale has to be more than both the noise and a shade, warm or cold" {
  // The noise is 0.05, and the shades are 0.0078125, exactly 0.1, and 0.10078125.
  (high_tenths, most_lost) = each((20, 50), (256, 100), (258, 100))
  settings = Camera { scale_c: (Tenths.units(0), Tenths.units(high_tenths)) }
  sign = each(1, -1)
  lost = Effect { on_surface: 5, after_blur: 4, within_scale: Degrees.units(sign * most_lost) }
  seen = Effect { ..lost, within_scale: Degrees.units(sign * (most_lost + 1)) }
  expect judge(lost, settings) == :lost_in_colors
  expect judge(seen, settings) == :noticeable
}

// Tries both ends of a band, and a thousandth beyond each. A winter wall's cells are 25 mm.
fn expect_band(feature: Feature, noise: Int, least: Int, most: Int) {
  var described = winter_wall([feature])
  described.camera.noise_c = Degrees.units(noise)
  sign = each(1, -1)
  marks = [least - 1, least, most, most + 1].map(size => {
    effect = Effect { on_surface: 200, after_blur: Degrees.units(sign * size), within_scale: 0 }
    is_close(effect, feature, described)
  })

  expect marks == [false, noise > 0, noise > 0, false]
}

const square_gap = Gap { name: "Gap", layer: 2, left_mm: 0, width_mm: 25, height_mm: 25 }

test "a verdict is close from three quarters to five quarters of the noise, warm or cold" {
  (noise, least, most) = each((100, 75, 125), (50, 38, 62), (1, 1, 1), (100_000, 75_000, 125_000))
  feature = each(
    Feature.stud(Stud { name: "Thin stud", layer: 2, left_mm: 0, width_mm: 1 }),
    samples.cable("Cable", 50, 20),
    samples.pipe("Bare pipe", 100, 20),
    Feature.gap(square_gap),
    Feature.gap(Gap { ..square_gap, bottom_mm: 175, height_mm: none }),
  )

  expect_band(feature, noise, least, most)
}

test "for a lagged pipe or a narrow gap, it's from half the noise to three times the noise" {
  (noise, least, most) = each((100, 50, 300), (51, 26, 153), (1, 1, 3), (0, 0, 0))
  feature = each(
    samples.pipe("Lagged pipe", 100, 20, lagging_mm: 1),
    Feature.gap(Gap { ..square_gap, width_mm: 24 }),
    Feature.gap(Gap { ..square_gap, height_mm: 24 }),
    Feature.gap(Gap { ..square_gap, bottom_mm: 176, height_mm: none }),
  )

  expect_band(feature, noise, least, most)
}
