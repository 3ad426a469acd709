// Measures what a feature does to the camera's face of the wall, by solving the wall without it.
import ./camera { Frame, Lens }
import ./description { Degrees }
import ./grid { Grid }
import ./heat { Temperatures }
import ./palette { Scale }
import ./wall { Wall }

// The largest change that a feature makes anywhere on the camera's face of the wall, before and
// after the blur. It's positive if the feature warms the face.
pub data Effect {
  on_surface: Degrees,
  after_blur: Degrees,
  // What's left after the blur, once `scale_c` has cut off what's beyond it. With no `scale_c`
  // nothing is cut off, so this just repeats `after_blur`.
  within_scale: Degrees,
}

// A wall that's been solved with all of its features. Each effect is measured against this.
pub data Baseline {
  wall: read Wall,
  grid: read Grid,
  lens: Lens,
  temperatures: Temperatures,
  picture: Frame,  // The camera's face through the lens, with no noise.
}

// The effect is the peak difference between the whole wall and the one that lacks just this
// feature. This is the spec of `effect_of`.
pub spec fn is_effect_of(effect: Effect, feature: Int, baseline: Baseline) -> Bool {
  opaque

  Baseline { wall, grid, lens, temperatures: whole, picture } = baseline
  side = wall.description.camera.side
  if 0 <= feature < wall.hidden.size
      and heat.solve(
        wall.description,
        grid,
        wall.hidden.without(feature),
        whole.cells,
      ) returns without {
    change = difference(whole.face(side), without.face(side))
    is_peak(effect.on_surface, change)
      and is_peak(effect.after_blur, lens.view(change).celsius)
      and match wall.description.camera.scale_c {
        some(ends) => is_peak(
          effect.within_scale,
          difference_within(Scale.between(ends), picture, lens.view(without.face(side))),
        )
        none => effect.within_scale == effect.after_blur
      }
  } else {
    false
  }
}

// The wall without the feature keeps the same grid, so that a change of cells can't pass for a
// change of temperature.
pub fn effect_of(feature: Int, baseline: Baseline) -> Effect {
  proved require 0 <= feature < baseline.wall.hidden.size
  claim if succeeds { is_effect_of(result, feature, baseline) }

  Baseline { wall, grid, lens, temperatures: whole, picture } = baseline
  others = wall.hidden[..feature] + wall.hidden[feature + 1..]
  without = heat.solve(wall.description, grid, others, whole.cells)
  side = wall.description.camera.side
  change = difference(whole.face(side), without.face(side))
  after_blur = largest(lens.view(change).celsius)
  within_scale = match wall.description.camera.scale_c {
    some(ends) =>
      largest(difference_within(Scale.between(ends), picture, lens.view(without.face(side))))
    none => after_blur
  }

  Effect { on_surface: largest(change), after_blur, within_scale }
}

fn difference(with_feature: [F64], without: [F64]) -> List<F64> {
  claim result.size == with_feature.size
  claim every at, change in result { identical(change, with_feature[at] - without[at]) }

  List.filled_by(with_feature.size, at => with_feature[at] - without[at])
}

// A temperature beyond the scale counts as the end that it passes.
spec fn as_shown(celsius: F64, scale: Scale) -> F64 {
  if celsius < scale.low { scale.low } else if celsius > scale.high { scale.high } else { celsius }
}

fn difference_within(scale: Scale, with_feature: Frame, without: Frame) -> List<F64> {
  claim result.size == with_feature.celsius.size
  claim every at, change in result {
    identical(
      change,
      as_shown(with_feature.celsius[at], scale) - as_shown(without.celsius[at], scale),
    )
  }

  // A pixel that stays off one end of the scale is the same flat color, so it's no sign of
  // anything.
  claim every at, change in result {
    (a, b) = (with_feature.celsius[at], without.celsius[at])
    is_off_one_end = (a <= scale.low and b <= scale.low) or (a >= scale.high and b >= scale.high)
    if is_off_one_end and scale.low.is_finite() and scale.high.is_finite() { change == 0.0 }
  }

  List.filled_by(
    with_feature.celsius.size,
    at => scale.clamp(with_feature.celsius[at]) - scale.clamp(without.celsius[at]),
  )
}

// It's one of the changes, rounded, and no other is larger, whether warm or cold.
spec fn is_peak(peak: Degrees, changes: [F64]) -> Bool {
  any change in changes {
    Degrees.from_float(change, :half_even) == peak
      and every other in changes { not (other.abs() > change.abs()) }
  }
}

fn largest(changes: [F64]) -> Degrees {
  claim is_peak(result, changes)

  change = changes.max_by(change => change.abs()) else panic("a face has at least one cell")
  Degrees.from_float(change, :half_even)
    else panic("a wall that has settled has finite temperatures")
}
