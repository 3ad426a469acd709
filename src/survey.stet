// Photographs a wall, and finds which of its features could be noticed, by solving it again
// without each one.
import parallel
import ./camera { Frame, Lens }
import ./description { Camera, Degrees, Description, Feature, ScaleEnds }
import ./grid { Grid }
import ./heat { Temperatures }
import ./layout
import ./palette { Scale }
import ./wall { Placed, Wall }

pub table Verdict | words: Str {
  noticeable      | "noticeable"
  lost_in_blur    | "lost in blur"
  lost_in_noise   | "lost in noise"
  lost_in_colors  | "lost in colors"
}

// The largest change that a feature makes anywhere on the camera's face of the wall, before and
// after the blur. It's positive if the feature warms the face.
pub data Effect {
  on_surface: Degrees,
  after_blur: Degrees,
  // What's left after the blur, once `scale_c` has cut off what's beyond it.
  within_scale: Degrees,
}

// A close verdict is one that smaller cells could change.
pub data Answer { placed: Placed, effect: Effect, verdict: Verdict, is_close: Bool }

pub data Survey { picture: Frame, answers: List<Answer> }

pub fn Survey.new(wall: Wall, grid: Grid) -> Survey {
  proved require grid.is_cut_for(wall)
  spec features = wall.description.features

  // There's one answer for each feature that was described, in the same order.
  claim if succeeds { result.answers.size == features.size }
  claim if succeeds {
    every i, answer in result.answers { identical(answer.placed.feature, features[i]) }
  }

  // An answer's effect is what taking out its own feature, and no other, does to the camera's face.
  claim if succeeds {
    whole = heat.solve(wall.description, grid, wall.hidden)
    lens = Lens(wall.description, grid)
    picture = lens.view(whole.face(wall.description.camera.side))
    every i, answer in result.answers {
      identical(answer.placed, wall.hidden[i])
        and is_effect_of(answer.effect, i, wall, grid, lens, whole, picture)
    }
  }

  // Nobody is expected to spot a change that's no greater than the noise.
  claim if succeeds {
    every answer in result.answers {
      if answer.verdict == :noticeable {
        exceeds(answer.effect.on_surface, wall.description.camera.noise_c)
      }
    }
  }

  // Nor one that the blur or the colors hide, but every other change counts. So a scale can only
  // turn a noticeable feature into one that's lost in colors.
  claim if succeeds {
    every answer in result.answers {
      is_verdict_on(answer.verdict, answer.effect, wall.description.camera)
    }
  }

  // Just the verdicts whose blurred number is near the noise are close, whichever they are.
  claim if succeeds {
    every answer in result.answers {
      answer.is_close == is_near(answer.effect.after_blur, answer.placed.feature, wall.description)
    }
  }

  // Nobody is marked down over a number that the cells could have put on the wrong side of the
  // noise.
  claim if succeeds {
    every answer in result.answers {
      if is_rough(answer.placed.feature, wall.description) and not answer.is_close {
        survives_rough_cells(answer.effect.after_blur, wall.description.camera.noise_c)
      }
    }
  }

  settings = wall.description.camera
  lens = Lens(wall.description, grid)
  whole = heat.solve(wall.description, grid, wall.hidden)
  picture = lens.view(whole.face(settings.side))
  answers = parallel.filled_by(wall.hidden.size, i => {
    effect = effect_of(i, wall, grid, lens, whole, picture)
    Answer {
      placed: wall.hidden[i],
      effect,
      verdict: judge(effect, settings),
      is_close: is_close(effect, wall.hidden[i].feature, wall.description),
    }
  })

  Survey { picture: picture.with_noise(settings), answers }
}

spec fn exceeds(change: Degrees, noise: Degrees) -> Bool { not (-noise <= change <= noise) }

spec fn shows(effect: Effect, noise: Degrees) -> Bool {
  exceeds(effect.on_surface, noise) and exceeds(effect.after_blur, noise)
}

// A shade is 1/256 of the scale's span. A change is in thousandths, and the ends are in tenths.
spec fn exceeds_a_shade(change: Degrees, ends: ScaleEnds) -> Bool {
  span = 100 * (ends.1.units - ends.0.units)
  not (-span <= 256 * change.units <= span)
}

spec fn colors_hide(effect: Effect, settings: Camera) -> Bool {
  settings.scale_c is some(ends)
    and not (exceeds(effect.within_scale, settings.noise_c)
      and exceeds_a_shade(effect.within_scale, ends))
}

spec fn is_verdict_on(verdict: Verdict, effect: Effect, settings: Camera) -> Bool {
  noise = settings.noise_c
  match verdict {
    :noticeable => shows(effect, noise) and not colors_hide(effect, settings)
    :lost_in_colors => shows(effect, noise) and colors_hide(effect, settings)
    :lost_in_blur => exceeds(effect.on_surface, noise) and not exceeds(effect.after_blur, noise)
    :lost_in_noise => not exceeds(effect.on_surface, noise)
  }
}

fn judge(effect: Effect, settings: Camera) -> Verdict {
  claim is_verdict_on(result, effect, settings)

  noise = settings.noise_c
  if effect.on_surface.abs() <= noise { return :lost_in_noise }
  if effect.after_blur.abs() <= noise { return :lost_in_blur }

  ends = settings.scale_c else return :noticeable
  if effect.within_scale.abs() <= max(noise, palette.shade_width(ends)) {
    :lost_in_colors
  } else {
    :noticeable
  }
}

// The cells only give a rough number for a lagged pipe, or a gap that's under a cell wide or high.
spec fn is_rough(feature: Feature, wall: Description) -> Bool {
  match feature {
    :pipe(pipe) => pipe.lagging_mm != 0
    :gap(gap) => gap.width_mm < wall.cell_mm
      or layout.top_of(wall, gap.bottom_mm, gap.height_mm) < gap.bottom_mm + wall.cell_mm
    :stud(_) | :cable(_) => false
  }
}

// Its size is from three quarters to five quarters of the noise, if there is any. For a rough
// number, it's from half the noise to three times the noise.
spec fn is_near(change: Degrees, feature: Feature, wall: Description) -> Bool {
  (size, noise) = (max(change.units, -change.units), wall.camera.noise_c.units)
  noise != 0
    and if is_rough(feature, wall) {
      noise <= 2 * size and size <= 3 * noise
    } else {
      3 * noise <= 4 * size <= 5 * noise
    }
}

// Whether it beats the noise stays the same if it's three times too strong, or only half as strong
// as it should be.
spec fn survives_rough_cells(change: Degrees, noise: Degrees) -> Bool {
  size = max(change.units, -change.units)
  every truth: Int {
    if size <= 3 * truth and truth <= 2 * size { (truth > noise.units) == (size > noise.units) }
  }
}

fn is_close(effect: Effect, feature: Feature, described: Description) -> Bool {
  spec noise_c = described.camera.noise_c
  claim result == is_near(effect.after_blur, feature, described)

  // No verdict that hangs on a tie, or on the last digit of a noise that's not tiny, looks certain.
  claim if noise_c > 0 and effect.after_blur.abs() == noise_c { result }
  claim if noise_c >= 0.004 and effect.after_blur.abs() == noise_c + 0.001 { result }

  (size, noise) = (effect.after_blur.abs(), described.camera.noise_c)
  noise > 0
    and if needs_small_cells(feature, described) {
      noise.div(2, :up) <= size <= noise * 3
    } else {
      (size - noise).abs() <= noise.div(4, :down)
    }
}

fn needs_small_cells(feature: Feature, described: Description) -> Bool {
  match feature {
    :pipe(pipe) => pipe.lagging_mm > 0
    :gap(gap) => {
      height_mm = gap.height_mm else (described.height_mm - gap.bottom_mm)
      min(gap.width_mm, height_mm) < described.cell_mm
    }
    :stud(_) | :cable(_) => false
  }
}

// The effect is the peak difference between the whole wall and the one that lacks just this
// feature. `picture` is the whole wall through the lens, with no noise.
spec fn is_effect_of(
  effect: Effect,
  feature: Int,
  wall: Wall,
  grid: Grid,
  lens: Lens,
  whole: Temperatures,
  picture: Frame,
) -> Bool {
  opaque

  side = wall.description.camera.side
  if 0 <= feature < wall.hidden.size
      and heat.solve(
        wall.description,
        grid,
        wall.hidden.without(feature),
        whole.cells,
      ) returns without {
    change = difference(whole.face(side), without.face(side))
    is_peak(effect.on_surface, change)
      and is_peak(effect.after_blur, lens.view(change).celsius)
      and match wall.description.camera.scale_c {
        some(ends) => is_peak(
          effect.within_scale,
          difference_within(Scale.between(ends), picture, lens.view(without.face(side))),
        )
        none => effect.within_scale == effect.after_blur
      }
  } else {
    false
  }
}

// The wall without the feature keeps the same grid, so that a change of cells can't pass for a
// change of temperature.
fn effect_of(
  feature: Int,
  wall: Wall,
  grid: Grid,
  lens: Lens,
  whole: Temperatures,
  picture: Frame,
) -> Effect {
  proved require 0 <= feature < wall.hidden.size
  claim if succeeds {
    is_effect_of(result, feature, wall, grid, lens, whole, picture)
  }

  others = wall.hidden[..feature] + wall.hidden[feature + 1..]
  without = heat.solve(wall.description, grid, others, whole.cells)
  side = wall.description.camera.side
  change = difference(whole.face(side), without.face(side))
  after_blur = largest(lens.view(change).celsius)
  within_scale = match wall.description.camera.scale_c {
    some(ends) =>
      largest(difference_within(Scale.between(ends), picture, lens.view(without.face(side))))
    none => after_blur
  }

  Effect { on_surface: largest(change), after_blur, within_scale }
}

fn difference(with_feature: [F64], without: [F64]) -> List<F64> {
  claim result.size == with_feature.size
  claim every at, change in result { identical(change, with_feature[at] - without[at]) }

  List.filled_by(with_feature.size, at => with_feature[at] - without[at])
}

// A temperature beyond the scale counts as the end that it passes.
spec fn as_shown(celsius: F64, scale: Scale) -> F64 {
  if celsius < scale.low { scale.low } else if celsius > scale.high { scale.high } else { celsius }
}

fn difference_within(scale: Scale, with_feature: Frame, without: Frame) -> List<F64> {
  claim result.size == with_feature.celsius.size
  claim every at, change in result {
    identical(
      change,
      as_shown(with_feature.celsius[at], scale) - as_shown(without.celsius[at], scale),
    )
  }

  // A pixel that stays off one end of the scale is the same flat color, so it's no sign of
  // anything.
  claim every at, change in result {
    (a, b) = (with_feature.celsius[at], without.celsius[at])
    is_off_one_end = (a <= scale.low and b <= scale.low) or (a >= scale.high and b >= scale.high)
    if is_off_one_end and scale.low.is_finite() and scale.high.is_finite() { change == 0.0 }
  }

  List.filled_by(
    with_feature.celsius.size,
    at => scale.clamp(with_feature.celsius[at]) - scale.clamp(without.celsius[at]),
  )
}

// It's one of the changes, rounded, and no other is larger, whether warm or cold.
spec fn is_peak(peak: Degrees, changes: [F64]) -> Bool {
  any change in changes {
    Degrees.from_float(change, :half_even) == peak
      and every other in changes { not (other.abs() > change.abs()) }
  }
}

fn largest(changes: [F64]) -> Degrees {
  claim is_peak(result, changes)

  change = changes.max_by(change => change.abs()) else panic("a face has at least one cell")
  Degrees.from_float(change, :half_even)
    else panic("a wall that has settled has finite temperatures")
}
