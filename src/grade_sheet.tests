import ./read_back { between }
import ./samples { Sketch, UpTo12Sketches, finding, made_up_survey }

test "every feature and every finding is printed exactly once" (
  drawn: UpTo12Sketches,
  seen: List<Sketch>,
  marks: [Bool; 3],
) {
  described = samples.sketched_wall(samples.buildable(drawn))
  answers = made_up_survey(described, [:noticeable, :noticeable, :lost_in_blur], marks).answers
  findings = (drawn + seen).map(
    sketch => finding(report.Kind.all[Int(sketch.kind)], 50 * sketch.x, 50 * sketch.y)
  )
  text = as_text(Report { trainee: "Kim", findings }, answers, Grades(described, answers, findings))
  expect between(text, "\nFeature ", ":")
    == List.filled_by(answers.size, i => "{i + 1}, <part {i}>")

  numbers = between(text, "found by finding ", "\n") + between(text, "\nFinding ", ",")
  expect numbers.sorted() == List.filled_by(findings.size, i => "{i + 1}").sorted()
}

test "only one false alarm is singular, and a large number is written plainly" {
  (count, words) = each((0, "0 false alarms"), (1, "1 false alarm"), (1001, "1001 false alarms"))
  grades = Grades {
    features: [:found(0), :not_counted, :missed],
    findings: List.filled(count, grading.FindingGrade.false_alarm) + [:spare],
  }

  expect score(grades) == "Found 1 of 2, with {words}."
}
