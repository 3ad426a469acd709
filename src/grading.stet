// Grades a trainee's findings against the answers.
import ./description { Description, Feature }
import ./geometry { Spot }
import ./layout
import ./pairing { Pair, size_of }
import ./report { Finding, Kind }
import ./survey { Answer }
import ./wall { Placed, is_shape_of }

// `found` has the index of the finding.
pub type FeatureGrade = found(Size) | missed | not_counted

pub table FindingGrade | words: Str {
  paired               | "paired"
  spare                | "spare"
  false_alarm          | "false alarm"
}

// There's a grade for each answer and for each finding, in their own orders.
pub data Grades { features: List<FeatureGrade>, findings: List<FindingGrade> }

type Candidate { pair: Pair, squared_distance: Int }

// README.md's rules for grading, for the claims. They share nothing with the code that they judge.
spec fn fits(finding: Finding, feature: Feature, described: Description) -> Bool {
  opaque

  is_its_kind = match finding.kind {
    :stud => feature is :stud(_)
    :gap => feature is :gap(_)
    :pipe | :cable => feature is :pipe(_) | :cable(_)
  }

  x = match described.camera.side {
    :inside => finding.at_mm.0
    :outside => described.width_mm - finding.at_mm.0
  }

  is_its_kind and any spot: Spot {
    layout.fills(feature, described, spot)
      and spot.squared_distance(x, finding.at_mm.1) <= described.reach_mm * described.reach_mm
  }
}

spec fn counts(answer: Answer) -> Bool { answer.verdict is :noticeable and not answer.is_close }

spec fn may_pair(
  described: Description,
  answers: [Answer],
  findings: [Finding],
  i: Int,
  j: Int,
) -> Bool {
  0 <= i < answers.size
    and 0 <= j < findings.size
    and counts(answers[i])
    and fits(findings[j], answers[i].placed.feature, described)
}

// It gives counted features findings that fit them, one to one.
spec fn is_allowed(
  finding_of: [Size?],
  described: Description,
  answers: [Answer],
  findings: [Finding],
) -> Bool {
  finding_of.size == answers.size
    and pairing.is_one_to_one(finding_of)
    and every i, paired in finding_of {
      if paired is some(j) { may_pair(described, answers, findings, i, j) }
    }
}

// The answers are this wall's, so each shape is where its feature was described.
spec fn are_placed_in(answers: [Answer], described: Description) -> Bool {
  every answer in answers {
    is_shape_of(answer.placed.shape, answer.placed.feature, described)
  }
}

pub fn Grades.new(described: Description, answers: [Answer], findings: [Finding]) -> Grades {
  proved require are_placed_in(answers, described)
  claim result.features.size == answers.size and result.findings.size == findings.size

  // Just the counted features are found or missed, and only a finding that fits can find one.
  claim every i, grade in result.features {
    match grade {
      :found(j) => may_pair(described, answers, findings, i, j)
      :missed => counts(answers[i])
      :not_counted => not counts(answers[i])
    }
  }

  // A finding that's paired has found exactly one feature, and any other has found none.
  claim every j, grade in result.findings { (grade == :paired) == result.features.has(:found(j)) }
  claim every i, grade in result.features {
    every earlier in 0..i { grade is not :found(_) or grade != result.features[earlier] }
  }

  // Just the findings that fit no feature at all, counted or not, are false alarms.
  claim every j, grade in result.findings {
    (grade == :false_alarm)
      == every answer in answers { not fits(findings[j], answer.placed.feature, described) }
  }

  // No other pairing finds more features.
  claim every other: List<Size?> {
    if is_allowed(other, described, answers, findings) {
      size_of(other) <= result.features.count(grade => grade is :found(_))
    }
  }

  pairs = candidates(described, answers, findings)
  finding_of = pairing.choose(answers.size, pairs)
  features = List.filled_by(answers.size, i => match finding_of[i] {
    some(finding) => FeatureGrade.found(finding)
    none => if is_counted(answers[i]) { :missed } else { :not_counted }
  })

  prove features.count(grade => grade is :found(_)) == size_of(finding_of)

  Grades {
    features,
    findings: List.filled_by(findings.size, i => if finding_of.has(i) {
      FindingGrade.paired
    } else if answers.any(answer => fit(findings[i], answer.placed, described) is not none) {
      :spare
    } else {
      :false_alarm
    }),
  }
}

fn is_counted(answer: Answer) -> Bool { answer.verdict == :noticeable and not answer.is_close }

// Each counted feature with each finding that fits it, nearest first.
fn candidates(described: Description, answers: [Answer], findings: [Finding]) -> List<Pair> {
  proved require are_placed_in(answers, described)
  claim every pair in result {
    may_pair(described, answers, findings, pair.feature, pair.finding)
  }

  claim every i in 0..answers.size {
    every j in 0..findings.size {
      if may_pair(described, answers, findings, i, j) { pairing.is_among(result, i, j) }
    }
  }

  var fitting = List<Candidate>()
  for feature, answer in answers {
    if not is_counted(answer) { continue }
    for finding, seen in findings {
      invariant every each in fitting {
        may_pair(described, answers, findings, each.pair.feature, each.pair.finding)
      }

      invariant every i in 0..feature {
        every j in 0..findings.size {
          if may_pair(described, answers, findings, i, j) { is_listed(fitting, i, j) }
        }
      }

      invariant every j in 0..finding {
        if may_pair(described, answers, findings, feature, j) { is_listed(fitting, feature, j) }
      }

      if fit(seen, answer.placed, described) is some(squared_distance) {
        fitting.push(Candidate { pair: Pair { feature, finding }, squared_distance })
      }
    }
  }

  nearest_first(fitting)
}

spec fn is_listed(fitting: [Candidate], feature: Int, finding: Int) -> Bool {
  any each in fitting {
    each.pair.feature == feature and each.pair.finding == finding
  }
}

// The sort is stable, so ties go to the earlier feature, and then the earlier finding.
fn nearest_first(take fitting: List<Candidate>) -> List<Pair> {
  claim every pair in result {
    any each in old fitting { each.pair == pair }
  }

  claim every each in old fitting { result.has(each.pair) }

  fitting.sort_by_int(candidate => candidate.squared_distance)
  fitting.map(candidate => candidate.pair)
}

// Returns the square of the distance between them if the finding fits the feature.
fn fit(finding: Finding, placed: Placed, described: Description) -> Int? {
  proved require is_shape_of(placed.shape, placed.feature, described)
  claim (result is not none) == fits(finding, placed.feature, described)

  if not looks_like(placed.feature, finding.kind) { return none }

  (from_left, y) = finding.at_mm
  x = if described.camera.side == :outside { described.width_mm - from_left } else { from_left }
  squared_distance = placed.shape.squared_distance(x, y)
  if squared_distance <= described.reach_mm * described.reach_mm { squared_distance } else { none }
}

fn looks_like(feature: Feature, kind: Kind) -> Bool {
  match feature {
    :stud(_) => kind == :stud
    :gap(_) => kind == :gap
    :pipe(_) | :cable(_) => kind is :pipe | :cable
  }
}
