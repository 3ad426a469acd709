// Photographs a wall, and finds which of its features could be noticed, by solving it again
// without each one.
import parallel
import ./camera { Frame, Lens }
import ./description { Degrees, Noise }
import ./grid { Grid }
import ./heat { Temperatures }
import ./wall { Placed, Wall }

pub table Verdict | words: Str {
  noticeable      | "noticeable"
  lost_in_blur    | "lost in blur"
  lost_in_noise   | "lost in noise"
}

// The largest change that a feature makes anywhere on the camera's face of the wall, before and
// after the blur. It's positive if the feature warms the face.
pub data Effect { on_surface: Degrees, after_blur: Degrees }

pub data Answer { placed: Placed, effect: Effect, verdict: Verdict }

pub data Survey { picture: Frame, answers: List<Answer> }

pub fn Survey.new(wall: Wall, grid: Grid) -> Survey {
  proved require grid.is_cut_for(wall)
  spec features = wall.description.features

  // There's one answer for each feature that was described, in the same order.
  claim if succeeds { result.answers.size == features.size }
  claim if succeeds {
    every i, answer in result.answers { identical(answer.placed.feature, features[i]) }
  }

  // An answer's effect is what taking out its own feature, and no other, does to the camera's face.
  claim if succeeds {
    whole = heat.solve(wall.description, grid, wall.hidden)
    lens = Lens(wall.description, grid)
    every i, answer in result.answers {
      identical(answer.placed, wall.hidden[i])
        and is_effect_of(answer.effect, i, wall, grid, lens, whole)
    }
  }

  // Nobody is expected to spot a change that's no greater than the noise.
  claim if succeeds {
    every answer in result.answers {
      if answer.verdict == :noticeable {
        exceeds(answer.effect.on_surface, wall.description.camera.noise_c)
      }
    }
  }

  // Nor one that the blur hides, but every other change counts.
  claim if succeeds {
    every answer in result.answers {
      (answer.verdict == :noticeable) == shows(answer.effect, wall.description.camera.noise_c)
    }
  }

  settings = wall.description.camera
  lens = Lens(wall.description, grid)
  whole = heat.solve(wall.description, grid, wall.hidden)
  answers = parallel.filled_by(wall.hidden.size, i => {
    effect = effect_of(i, wall, grid, lens, whole)
    Answer { placed: wall.hidden[i], effect, verdict: judge(effect, settings.noise_c) }
  })

  Survey { picture: lens.view(whole.face(settings.side)).with_noise(settings), answers }
}

spec fn exceeds(change: Degrees, noise: Degrees) -> Bool { not (-noise <= change <= noise) }

spec fn shows(effect: Effect, noise: Degrees) -> Bool {
  exceeds(effect.on_surface, noise) and exceeds(effect.after_blur, noise)
}

fn judge(effect: Effect, noise: Noise) -> Verdict {
  claim (result == :lost_in_noise) == not exceeds(effect.on_surface, noise)
  claim (result == :noticeable) == shows(effect, noise)

  if effect.on_surface.abs() <= noise { return :lost_in_noise }
  if effect.after_blur.abs() <= noise { :lost_in_blur } else { :noticeable }
}

// The effect is the peak difference between the whole wall and the one that lacks just this
// feature.
spec fn is_effect_of(
  effect: Effect,
  feature: Int,
  wall: Wall,
  grid: Grid,
  lens: Lens,
  whole: Temperatures,
) -> Bool {
  opaque

  side = wall.description.camera.side
  if 0 <= feature < wall.hidden.size
      and heat.solve(
        wall.description,
        grid,
        wall.hidden.without(feature),
        whole.cells,
      ) returns without {
    change = difference(whole.face(side), without.face(side))
    is_peak(effect.on_surface, change) and is_peak(effect.after_blur, lens.view(change).celsius)
  } else {
    false
  }
}

// The wall without the feature keeps the same grid, so that a change of cells can't pass for a
// change of temperature.
fn effect_of(feature: Int, wall: Wall, grid: Grid, lens: Lens, whole: Temperatures) -> Effect {
  proved require 0 <= feature < wall.hidden.size
  claim if succeeds { is_effect_of(result, feature, wall, grid, lens, whole) }

  others = wall.hidden[..feature] + wall.hidden[feature + 1..]
  without = heat.solve(wall.description, grid, others, whole.cells)
  side = wall.description.camera.side
  change = difference(whole.face(side), without.face(side))
  Effect { on_surface: largest(change), after_blur: largest(lens.view(change).celsius) }
}

fn difference(with_feature: [F64], without: [F64]) -> List<F64> {
  claim result.size == with_feature.size
  claim every at, change in result { identical(change, with_feature[at] - without[at]) }

  List.filled_by(with_feature.size, at => with_feature[at] - without[at])
}

// It's one of the changes, rounded, and no other is larger, whether warm or cold.
spec fn is_peak(peak: Degrees, changes: [F64]) -> Bool {
  any change in changes {
    Degrees.from_float(change, :half_even) == peak
      and every other in changes { not (other.abs() > change.abs()) }
  }
}

fn largest(changes: [F64]) -> Degrees {
  claim is_peak(result, changes)

  change = changes.max_by(change => change.abs()) else panic("a face has at least one cell")
  Degrees.from_float(change, :half_even)
    else panic("a wall that has settled has finite temperatures")
}
