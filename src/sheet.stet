// The wording of the answer sheet.
import unicode
import ./description { Degrees, Description, Feature, Point }
import ./survey { Answer }

pub table Column | heading: Str | is_number: Bool {
  number         | "No."        | true
  feature        | "Feature"    | false
  what           | "What it is" | false
  on_surface     | "Surface °C" | true
  after_blur     | "Blurred °C" | true
  verdict        | "Verdict"    | false
}

pub const key = "The two temperatures are the most that a feature warms (+) or cools (-) any part "
  + "of the surface, before and after the camera's blur. Both have to exceed the camera's noise. "
  + "A feature is lost in colors if they do, but the picture's scale hides it: what's left of its "
  + "change between the scale's ends is no more than the noise, or no more than one shade. "
  + "A verdict is marked (close) if the size of its blurred number is from three quarters to "
  + "five quarters of the noise. For a lagged pipe, or a gap that's less than a cell wide or high, "
  + "it's from half the noise to three times the noise. Smaller cells could change such a verdict."

pub fn cell(column: Column, index: Int, answer: Answer) -> Text {
  match column {
    :number => "{index + 1}"
    :feature => answer.placed.feature.name()
    :what => what_it_is(answer.placed.feature)
    :on_surface => signed(answer.effect.on_surface)
    :after_blur => signed(answer.effect.after_blur)
    :verdict => if answer.is_close {
      "{answer.verdict.words} (close)"
    } else {
      answer.verdict.words
    }
  }
}

fn signed(change: Degrees) -> Text {
  if change > 0 { "+{change}" } else { "{change}" }
}

fn what_it_is(feature: Feature) -> Text {
  match feature {
    :stud(stud) => "{stud.material.name} stud in layer {stud.layer}"
    :gap(gap) => "no insulation in layer {gap.layer}"
    :pipe(pipe) => {
      bare = "{pipe.water_c} °C pipe, {pipe.depth_mm} mm deep"
      if pipe.lagging_mm == 0 { bare } else { "{bare}, {pipe.lagging_mm} mm lagging" }
    }
    :cable(cable) => "{cable.amps} A cable, {cable.depth_mm} mm deep"
  }
}

// What an inspector would know on the spot, so it's safe to show to a trainee.
pub fn conditions(described: Description) -> Text {
  camera = described.camera
  "Seen from {camera.side.name}. Air {described.inside_c} °C inside, {described.outside_c} °C outside. "
    + "Camera noise {camera.noise_c} °C, blur {camera.blur_mm} mm."
}

pub fn layers(described: Description) -> Text {
  each_layer =
    described.layers.map(layer => "{layer.thickness_mm} mm {layer.material.name.replace("_", " ")}")
  "Layers from the inside: {each_layer.join(", ")}."
}

pub fn score(answers: [Answer]) -> Text {
  if answers.is_empty() { return "Nothing is hidden in this wall." }
  noticeable = answers.count(answer => answer.verdict == :noticeable)
  "{noticeable} of {answers.size.with_noun("hidden feature", "hidden features")} could be noticed."
}

// The line that follows the score, if any verdict is close.
pub fn caution(answers: [Answer]) -> Text? {
  close = answers.count(answer => answer.is_close)
  if close == 0 { return none }
  "{close.with_noun("verdict is", "verdicts are")} close, and could change with smaller cells."
}

pub fn as_text(described: Description, answers: [Answer]) -> Text {
  var text = "Answers: {described.title}\n{conditions(described)}\n{layers(described)}\n\n"
  if not answers.is_empty() {
    var rows: List<List<Text>> = [Column.all.map(column => "{column.heading}")]
    for index, answer in answers {
      rows.push(Column.all.map(column => cell(column, index, answer)))
    }

    alignments =
      Column.all.map(column => if column.is_number { unicode.Align.right } else { :left })
    text.add("{unicode.format_table(rows, alignments)}\n")
  }

  text.add("{score(answers)}\n")
  if caution(answers) is some(line) { text.add("{line}\n") }
  text
}
