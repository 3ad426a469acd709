// Why a pairing is one of the largest once the search for moves fails, for pairing.stet.
part of pairing

spec fn is_within(finding_of: [Size?], choices: [List<Size>]) -> Bool {
  finding_of.size == choices.size and every feature, paired in finding_of {
    if paired is some(finding) { choices[feature].has(finding) }
  }
}

spec fn is_choice(pair: Pair, choices: [List<Size>]) -> Bool {
  pair.feature < choices.size and choices[pair.feature].has(pair.finding)
}

spec fn is_largest(finding_of: [Size?], choices: [List<Size>]) -> Bool {
  every other: List<Size?> {
    if is_within(other, choices) and is_one_to_one(other) { size_of(other) <= size_of(finding_of) }
  }
}

// The reached features include all that are unpaired, and between them hold every finding that any
// of them could take.
spec fn is_dead_end(pairing: Pairing, choices: [List<Size>], is_reached: [Bool]) -> Bool {
  is_reached.size == choices.size
    and pairing.finding_of.size == choices.size
    and every feature in 0..choices.size {
      if is_reached[feature] {
        every finding in choices[feature] { is_held_by(pairing, finding, is_reached) }
      } else {
        pairing.finding_of[feature] is not none
      }
    }
}

spec fn is_held_by(pairing: Pairing, finding: Size, is_reached: [Bool]) -> Bool {
  pairing.feature_of.get(finding) is some(holder)
    and holder < is_reached.size
    and is_reached[holder]
}

// Each feature that another pairing finds stands for a different one that this pairing finds: the
// holder of its finding if it was reached, or else itself.
proof fn none_is_larger(
  pairing: Pairing,
  choices: [List<Size>],
  is_reached: [Bool],
  other: [Size?],
) {
  require is_dead_end(pairing, choices, is_reached), is_within(other, choices), is_one_to_one(other)
  claim size_of(other) <= size_of(pairing.finding_of)

  pigeonhole(
    found_in(other),
    feature => stand_in(pairing, is_reached, other, feature),
    found_in(pairing.finding_of),
  )
}

spec fn stand_in(pairing: Pairing, is_reached: [Bool], other: [Size?], feature: Int) -> Int {
  if is_reached.get(feature) == true
      and other.get(feature) is some(some(finding))
      and pairing.feature_of.get(finding) is some(holder) {
    holder
  } else {
    feature
  }
}

// The features that have a finding, in order.
spec fn found_in(finding_of: [Size?]) -> [Int] {
  claim result.size == size_of(finding_of)
  claim result.all_distinct(feature => feature)
  claim every feature in result {
    0 <= feature < finding_of.size and finding_of[feature] is not none
  }

  claim every feature, paired in finding_of { paired is none or result.has(feature) }

  if finding_of.size == 0 { return [] }
  last = finding_of.size - 1
  if finding_of[last] is none {
    found_in(finding_of[..last])
  } else {
    found_in(finding_of[..last]) + [last]
  }
}
