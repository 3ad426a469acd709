import random
import ./description { Side }
import ./samples { Sketch, UpTo6Sketches, finding, made_up_survey }
import ./verdicts { Verdict }

fn graded(described: Description, findings: [Finding]) -> Grades {
  Grades(described, made_up_survey(described, [:noticeable]).answers, findings)
}

test "a pipe and a cable take either word, and a stud and a gap only their own" {
  (feature, kinds) = each(
    (samples.stud("Post", 80), "stud"),
    (samples.gap("Hole", 80, 40), "gap"),
    (samples.pipe("Riser", 100, 20), "pipe cable"),
    (samples.cable("Oven", 100, 20), "pipe cable"),
  )

  described = samples.winter_wall([feature])
  fitting =
    Kind.all.filter(kind => graded(described, [finding(kind, 100, 100)]).features == [:found(0)])
  expect fitting.map(kind => kind.name).join(" ") == kinds
}

// The pipe is 15 mm wide, so it reaches from 93 to 108.
test "with no reach, a finding has to be on the feature, whose edges count" {
  described = Description { ..samples.winter_wall([samples.pipe("Riser", 100, 20)]), reach_mm: 0 }
  expect graded(described, [92, 93, 100, 108, 109].map(x => finding(:pipe, x, 200))).findings
    == [:false_alarm, :paired, :spare, :spare, :false_alarm]
}

// With its lagging, the pipe reaches from 80 to 121.
test "reach is measured to the outside of a pipe's lagging" {
  described = samples.winter_wall([samples.pipe("Riser", 100, 20, lagging_mm: 13)])
  expect graded(described, [29, 30, 100, 171, 172].map(x => finding(:pipe, x, 100))).findings
    == [:false_alarm, :spare, :paired, :spare, :false_alarm]
}

test "only a feature that's noticeable and not close is found or missed" {
  (verdict, is_close) = (each(Verdict.all), each(false, true))
  described = samples.winter_wall([samples.stud("Post", 80)])
  answers = made_up_survey(described, [verdict], [is_close]).answers
  (silent, seen) =
    (Grades(described, answers, []), Grades(described, answers, [finding(:stud, 99, 9)]))
  if verdict == :noticeable and not is_close {
    expect silent.features == [:missed] and seen.features == [:found(0)]
  } else {
    expect silent.features == [:not_counted]
    expect seen == Grades { features: [:not_counted], findings: [:spare] }
  }
}

test "a tie goes to the earlier feature, and then the earlier finding" {
  described = samples.winter_wall([samples.stud("Right", 120), samples.stud("Left", 42)])
  expect graded(described, [finding(:stud, 100, 0)]).features == [:found(0), :missed]
  expect graded(described, [finding(:stud, 100, 9), finding(:stud, 100, 0)]).features
    == [:found(0), :found(1)]
}

// A slow model of README.md's rules for grading. Keep it apart from the code that it checks.

// The left, right, bottom and top of each rectangle that a sketch covers.
fn rectangles(sketch: Sketch) -> List<(Int, Int, Int, Int)> {
  (x, y) = (35 * sketch.x, 35 * sketch.y)
  match sketch.kind {
    :stud => [(x, x + 38, y, 200)]
    :gap => [(x, x + 60, y, y + 60)]
    :pipe => [(x - 7, x + 8, y - 7, 200), (x - 7, x + 68, y - 7, y + 8)].map(bare => {
      foam = sketch.lagging_mm()
      (bare.0 - foam, bare.1 + foam, bare.2 - foam, bare.3 + foam)
    })
    :cable => [(x - 5, x + 5, y - 5, 200), (x - 5, x + 65, y - 5, y + 5)]
  }
}

fn model_fit(seen: Finding, sketch: Sketch, described: Description) -> Int? {
  if seen.kind.name.replace("cable", "pipe") != sketch.kind.name.replace("cable", "pipe") {
    return none
  }

  (x, y) =
    (if described.camera.side == :inside { seen.at_mm.0 } else { 200 - seen.at_mm.0 }, seen.at_mm.1)
  rectangles(sketch)
    .map(
      ((left, right, bottom, top)) => (x - x.clamp(left, right)).pow(2)
        + (y - y.clamp(bottom, top)).pow(2)
    )
    .filter(squared => squared <= described.reach_mm.pow(2))
    .min()
}

// Each fit is a squared distance, a feature and a finding. It tries with and without the first.
fn model_pairs(fits: [(Int, Int, Int)]) -> List<(Int, Int, Int)> {
  first = fits.first() else return []
  settled = model_pairs(fits.filter(other => other.1 != first.1 and other.2 != first.2)) + [first]
  skipped = model_pairs(fits[1..])
  if settled.size < skipped.size { skipped } else { settled }
}

fn model(
  described: Description,
  sketches: [Sketch],
  answers: [Answer],
  findings: [Finding],
) -> Grades {
  var fits = List<(Int, Int, Int)>()
  var features = List.filled(sketches.size, FeatureGrade.not_counted)
  var grades = List.filled(findings.size, FindingGrade.false_alarm)
  for i, sketch in sketches {
    if (answers[i].verdict, answers[i].is_close) == (:noticeable, false) { features[i] = :missed }
    for j, seen in findings {
      squared = model_fit(seen, sketch, described) else continue
      grades[j] = :spare
      if features[i] == :missed { fits.push((squared, i, j)) }
    }
  }

  for (_, i, j) in model_pairs(fits.sorted()) {
    features[i] = :found(j)
    grades[j] = :paired
  }

  Grades { features, findings: grades }
}

fn score(grades: Grades) -> (Int, Int) {
  (
    grades.features.count(grade => grade is :found(_)),
    grades.findings.count(grade => grade == :false_alarm),
  )
}

type Reach = Int where 0 <= it <= 150

test "agrees with the model, and the findings' order doesn't change the score" (
  drawn: UpTo6Sketches,
  reach_mm: Reach,
  side: Side,
  seed: Int,
) {
  sketches = samples.buildable(drawn)
  var described = Description { ..samples.sketched_wall(sketches), reach_mm }
  var rng = random.new(seed)
  described.camera.side = side
  for _ in 0..20 {
    verdicts =
      List.filled_by(6, _ => if rng.below(4) > 0 { :noticeable } else { Verdict.all[rng.below(4)] })
    answers = made_up_survey(described, verdicts, List.filled_by(6, _ => rng.below(6) == 0)).answers
    var findings = List.filled_by(
      rng.below(9),
      _ => finding(Kind.all[rng.below(4)], 5 * rng.below(41), 5 * rng.below(41)),
    )
    grades = Grades(described, answers, findings)
    expect grades == model(described, sketches, answers, findings)

    rng.shuffle(edit findings)
    expect score(Grades(described, answers, findings)) == score(grades)
  }
}
