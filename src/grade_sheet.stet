// The wording of a trainee's grades.
import ./grading { Grades }
import ./report { Report }
import ./survey { Answer }

pub fn lines(report: Report, answers: [Answer], grades: Grades) -> List<Text> {
  var all: List<Text> = ["Grades: {report.trainee}"]
  for index, grade in grades.features {
    words = match grade {
      :found(finding) => "found by finding {finding + 1}"
      :missed => "missed"
      :not_counted => "not counted"
    }

    all.push("Feature {index + 1}, {answers[index].placed.feature.name()}: {words}")
  }

  for index, grade in grades.findings {
    if grade != :paired {
      all.push("Finding {index + 1}, {report.findings[index].words()}: {grade.words}")
    }
  }

  all + [score(grades)]
}

fn score(grades: Grades) -> Text {
  found = grades.features.count(grade => grade is :found(_))
  counted = grades.features.count(grade => grade != :not_counted)
  alarms = grades.findings.count(grade => grade == :false_alarm)
  "Found {found} of {counted}, with {alarms} false {if alarms == 1 { "alarm" } else { "alarms" }}."
}

// It's printed after the answers, so it starts with a blank line.
pub fn as_text(report: Report, answers: [Answer], grades: Grades) -> Text {
  "\n{lines(report, answers, grades).join("\n")}\n"
}
