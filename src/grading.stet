// Grades a trainee's findings against the answers.
import ./description { Description, Feature }
import ./pairing { Pair }
import ./report { Finding, Kind }
import ./survey { Answer }
import ./wall { Placed }

// `found` has the index of the finding.
pub type FeatureGrade = found(Size) | missed | not_counted

pub table FindingGrade | words: Str {
  paired               | "paired"
  spare                | "spare"
  false_alarm          | "false alarm"
}

// There's a grade for each answer and for each finding, in their own orders.
pub data Grades { features: List<FeatureGrade>, findings: List<FindingGrade> }

type Candidate { pair: Pair, squared_distance: Int }

pub fn Grades.new(wall: Description, answers: [Answer], findings: [Finding]) -> Grades {
  finding_of = pairing.choose(answers.size, candidates(wall, answers, findings))
  Grades {
    features: List.filled_by(answers.size, i => match finding_of[i] {
      some(finding) => FeatureGrade.found(finding)
      none => if is_counted(answers[i]) { :missed } else { :not_counted }
    }),
    findings: List.filled_by(findings.size, i => if finding_of.has(i) {
      FindingGrade.paired
    } else if answers.any(answer => fit(findings[i], answer.placed, wall) is not none) {
      :spare
    } else {
      :false_alarm
    }),
  }
}

fn is_counted(answer: Answer) -> Bool { answer.verdict == :noticeable and not answer.is_close }

// Each counted feature with each finding that fits it, nearest first. The sort is stable, so ties
// go to the earlier feature, and then the earlier finding.
fn candidates(wall: Description, answers: [Answer], findings: [Finding]) -> List<Pair> {
  var fitting = List<Candidate>()
  for feature, answer in answers {
    if not is_counted(answer) { continue }
    for finding, seen in findings {
      if fit(seen, answer.placed, wall) is some(squared_distance) {
        fitting.push(Candidate { pair: Pair { feature, finding }, squared_distance })
      }
    }
  }

  fitting.sort_by_int(candidate => candidate.squared_distance)
  fitting.map(candidate => candidate.pair)
}

// Returns the square of the distance between them if the finding fits the feature.
fn fit(finding: Finding, placed: Placed, wall: Description) -> Int? {
  if not looks_like(placed.feature, finding.kind) { return none }

  (from_left, y) = finding.at_mm
  x = if wall.camera.side == :outside { wall.width_mm - from_left } else { from_left }
  squared_distance = placed.shape.squared_distance(x, y)
  if squared_distance <= wall.reach_mm * wall.reach_mm { squared_distance } else { none }
}

fn looks_like(feature: Feature, kind: Kind) -> Bool {
  match feature {
    :stud(_) => kind == :stud
    :gap(_) => kind == :gap
    :pipe(_) | :cable(_) => kind is :pipe | :cable
  }
}
