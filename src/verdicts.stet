// The rules that turn a feature's effect into a verdict, and that mark a verdict as close.
//
// Each rule is written twice: as a spec function for the claims, and as the code that they judge.
// Keep the two apart, so that one slip can't change both.
import ./description { Camera, Degrees, Description, Feature, ScaleEnds }
import ./effects { Effect }
import ./layout
import ./palette

pub table Verdict | words: Str {
  noticeable      | "noticeable"
  lost_in_blur    | "lost in blur"
  lost_in_noise   | "lost in noise"
  lost_in_colors  | "lost in colors"
}

pub spec fn exceeds(change: Degrees, noise: Degrees) -> Bool { not (-noise <= change <= noise) }

spec fn shows(effect: Effect, noise: Degrees) -> Bool {
  exceeds(effect.on_surface, noise) and exceeds(effect.after_blur, noise)
}

// A shade is 1/256 of the scale's span. A change is in thousandths, and the ends are in tenths.
spec fn exceeds_a_shade(change: Degrees, ends: ScaleEnds) -> Bool {
  span = 100 * (ends.1.units - ends.0.units)
  not (-span <= 256 * change.units <= span)
}

spec fn colors_hide(effect: Effect, settings: Camera) -> Bool {
  settings.scale_c is some(ends)
    and not (exceeds(effect.within_scale, settings.noise_c)
      and exceeds_a_shade(effect.within_scale, ends))
}

pub spec fn is_verdict_on(verdict: Verdict, effect: Effect, settings: Camera) -> Bool {
  noise = settings.noise_c
  match verdict {
    :noticeable => shows(effect, noise) and not colors_hide(effect, settings)
    :lost_in_colors => shows(effect, noise) and colors_hide(effect, settings)
    :lost_in_blur => exceeds(effect.on_surface, noise) and not exceeds(effect.after_blur, noise)
    :lost_in_noise => not exceeds(effect.on_surface, noise)
  }
}

pub fn judge(effect: Effect, settings: Camera) -> Verdict {
  claim is_verdict_on(result, effect, settings)

  noise = settings.noise_c
  if effect.on_surface.abs() <= noise { return :lost_in_noise }
  if effect.after_blur.abs() <= noise { return :lost_in_blur }

  ends = settings.scale_c else return :noticeable
  if effect.within_scale.abs() <= max(noise, palette.shade_width(ends)) {
    :lost_in_colors
  } else {
    :noticeable
  }
}

// The cells only give a rough number for a lagged pipe, or a gap that's under a cell wide or high.
// This is the spec of `needs_small_cells`.
pub spec fn is_rough(feature: Feature, described: Description) -> Bool {
  match feature {
    :pipe(pipe) => pipe.lagging_mm != 0
    :gap(gap) => gap.width_mm < described.cell_mm
      or layout.top_of(described, gap.bottom_mm, gap.height_mm) < gap.bottom_mm + described.cell_mm
    :stud(_) | :cable(_) => false
  }
}

// Its size is from three quarters to five quarters of the noise, if there is any. For a rough
// number, it's from half the noise to three times the noise.
pub spec fn is_near(change: Degrees, feature: Feature, described: Description) -> Bool {
  (size, noise) = (max(change.units, -change.units), described.camera.noise_c.units)
  noise != 0
    and if is_rough(feature, described) {
      noise <= 2 * size and size <= 3 * noise
    } else {
      3 * noise <= 4 * size <= 5 * noise
    }
}

// Whether it beats the noise stays the same if it's three times too strong, or only half as strong
// as it should be.
pub spec fn survives_rough_cells(change: Degrees, noise: Degrees) -> Bool {
  size = max(change.units, -change.units)
  every truth: Int {
    if size <= 3 * truth and truth <= 2 * size { (truth > noise.units) == (size > noise.units) }
  }
}

pub fn is_close(effect: Effect, feature: Feature, described: Description) -> Bool {
  spec noise_c = described.camera.noise_c
  claim result == is_near(effect.after_blur, feature, described)

  // No verdict that hangs on a tie, or on the last digit of a noise that's not tiny, looks certain.
  claim if noise_c > 0 and effect.after_blur.abs() == noise_c { result }
  claim if noise_c >= 0.004 and effect.after_blur.abs() == noise_c + 0.001 { result }

  (size, noise) = (effect.after_blur.abs(), described.camera.noise_c)
  noise > 0
    and if needs_small_cells(feature, described) {
      noise.div(2, :up) <= size <= noise * 3
    } else {
      (size - noise).abs() <= noise.div(4, :down)
    }
}

fn needs_small_cells(feature: Feature, described: Description) -> Bool {
  claim result == is_rough(feature, described)

  match feature {
    :pipe(pipe) => pipe.lagging_mm > 0
    :gap(gap) => {
      height_mm = gap.height_mm else (described.height_mm - gap.bottom_mm)
      min(gap.width_mm, height_mm) < described.cell_mm
    }
    :stud(_) | :cable(_) => false
  }
}
