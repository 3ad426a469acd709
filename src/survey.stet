// Photographs a wall, and finds which of its features could be noticed, by solving it again
// without each one.
import parallel
import ./camera { Frame, Lens }
import ./effects { Baseline, Effect, effect_of, is_effect_of }
import ./grid { Grid }
import ./heat
import ./verdicts {
  Verdict, exceeds, is_close, is_near, is_rough, is_verdict_on, judge, survives_rough_cells,
}
import ./wall { Placed, Wall }

// A close verdict is one that smaller cells could change.
pub data Answer { placed: Placed, effect: Effect, verdict: Verdict, is_close: Bool }

pub data Survey { picture: Frame, answers: List<Answer> }

pub fn Survey.new(wall: Wall, grid: Grid) -> Survey {
  proved require grid.is_cut_for(wall)
  spec features = wall.description.features

  // There's one answer for each feature that was described, in the same order.
  claim if succeeds { result.answers.size == features.size }
  claim if succeeds {
    every i, answer in result.answers { identical(answer.placed.feature, features[i]) }
  }

  // An answer's effect is what taking out its own feature, and no other, does to the camera's face.
  claim if succeeds {
    temperatures = heat.solve(wall.description, grid, wall.hidden)
    lens = Lens(wall.description, grid)
    picture = lens.view(temperatures.face(wall.description.camera.side))
    baseline = Baseline { wall, grid, lens, temperatures, picture }
    every i, answer in result.answers {
      identical(answer.placed, wall.hidden[i]) and is_effect_of(answer.effect, i, baseline)
    }
  }

  // Nobody is expected to spot a change that's no greater than the noise.
  claim if succeeds {
    every answer in result.answers {
      if answer.verdict == :noticeable {
        exceeds(answer.effect.on_surface, wall.description.camera.noise_c)
      }
    }
  }

  // Nor one that the blur or the colors hide, but every other change counts. So a scale can only
  // turn a noticeable feature into one that's lost in colors.
  claim if succeeds {
    every answer in result.answers {
      is_verdict_on(answer.verdict, answer.effect, wall.description.camera)
    }
  }

  // Just the verdicts whose blurred number is near the noise are close, whichever they are.
  claim if succeeds {
    every answer in result.answers {
      answer.is_close == is_near(answer.effect.after_blur, answer.placed.feature, wall.description)
    }
  }

  // Nobody is marked down over a number that the cells could have put on the wrong side of the
  // noise.
  claim if succeeds {
    every answer in result.answers {
      if is_rough(answer.placed.feature, wall.description) and not answer.is_close {
        survives_rough_cells(answer.effect.after_blur, wall.description.camera.noise_c)
      }
    }
  }

  settings = wall.description.camera
  lens = Lens(wall.description, grid)
  temperatures = heat.solve(wall.description, grid, wall.hidden)
  picture = lens.view(temperatures.face(settings.side))
  baseline = Baseline { wall, grid, lens, temperatures, picture }
  answers = parallel.filled_by(wall.hidden.size, i => {
    effect = effect_of(i, baseline)
    Answer {
      placed: wall.hidden[i],
      effect,
      verdict: judge(effect, settings),
      is_close: is_close(effect, wall.hidden[i].feature, wall.description),
    }
  })

  Survey { picture: baseline.picture.with_noise(settings), answers }
}
