// Pairs features with findings, one to one. Both are known here only by their indexes.
part proofs/pairing

pub data Pair { feature: Size, finding: Size }

// Each feature has one of its candidates or none, and no two have the same finding.
pub spec fn is_pairing(finding_of: [Size?], candidates: [Pair]) -> Bool {
  is_one_to_one(finding_of) and every feature, paired in finding_of {
    if paired is some(finding) { is_among(candidates, feature, finding) }
  }
}

pub spec fn is_one_to_one(finding_of: [Size?]) -> Bool {
  every i in 0..finding_of.size {
    every j in 0..i { finding_of[i] is none or finding_of[i] != finding_of[j] }
  }
}

pub spec fn is_among(candidates: [Pair], feature: Int, finding: Int) -> Bool {
  any pair in candidates { pair.feature == feature and pair.finding == finding }
}

pub spec fn size_of(finding_of: [Size?]) -> Int { finding_of.count(paired => paired is not none) }

// Returns each feature's finding, in a pairing that's as large as the candidates allow. Where
// there's a choice, each candidate in turn is settled, unless that would make the pairing smaller.
pub fn choose(feature_count: Size, candidates: [Pair]) -> List<Size?> {
  claim result.size == feature_count and is_pairing(result, candidates)
  claim every other: List<Size?> {
    if other.size == feature_count and is_pairing(other, candidates) {
      size_of(other) <= size_of(result)
    }
  }

  choices = choices_in(feature_count, candidates)
  var is_settled = List.filled(feature_count, false)
  var best = Pairing { finding_of: List.filled(feature_count, none), feature_of: Map() }
  best.fill(choices, is_settled)

  // `best` is always one of the largest pairings that have all of the settled pairs.
  for pair in candidates {
    invariant is_within(best.finding_of, choices) and is_largest(best.finding_of, choices)

    prove is_choice(pair, choices)
    is_taken = best.feature_of.get(pair.finding) is some(holder) and is_settled[holder]
    if is_settled[pair.feature] or is_taken { continue }

    var trial = copy best
    trial.join(pair)
    is_settled[pair.feature] = true
    if trial.size() < best.size() { trial.fill(choices, is_settled) }
    if trial.size() < best.size() { is_settled[pair.feature] = false } else { best = trial }
  }

  prove every other: List<Size?> {
    if other.size == feature_count and is_pairing(other, candidates) { is_within(other, choices) }
  }

  best.finding_of
}

// The findings that each feature may be paired with.
fn choices_in(feature_count: Size, candidates: [Pair]) -> List<List<Size>> {
  claim result.size == feature_count
  claim every pair in candidates { is_choice(pair, result) }
  claim every feature, findings in result {
    every finding in findings { is_among(candidates, feature, finding) }
  }

  var choices = List.filled(feature_count, List<Size>())
  for pair in candidates { choices[pair.feature].push(pair.finding) }
  choices
}

type Pairing { finding_of: List<Size?>, feature_of: Map<Size, Size> }
  // Each is the other's inverse.
  claim every feature, paired in @finding_of {
    if paired is some(finding) { @feature_of.get(finding) == feature }
  }
  claim every finding, feature in @feature_of {
    feature < @finding_of.size and @finding_of[feature] == finding
  }

fn Pairing.size(self) -> Int { @finding_of.count(finding => finding is not none) }

// Whatever either of them was paired with is left unpaired.
fn Pairing.join(edit self, pair: Pair) {
  claim @finding_of.size == (old @finding_of).size
  claim every feature, paired in @finding_of {
    paired is none
      or paired == (old @finding_of)[feature]
      or (feature == pair.feature and paired == pair.finding)
  }

  if @finding_of[pair.feature] is some(finding) { _ = @feature_of.swap_remove(finding) }
  if @feature_of.get(pair.finding) is some(feature) { @finding_of[feature] = none }
  @finding_of[pair.feature] = pair.finding
  @feature_of[pair.finding] = pair.feature
}

// Adds as many pairs as it can without moving a settled feature.
fn Pairing.fill(edit self, choices: [List<Size>], is_settled: [Bool]) {
  proved require is_within(@finding_of, choices)
  claim is_within(@finding_of, choices)
  claim if not is_settled.has(true) { is_largest(@finding_of, choices) }

  while @find_moves(choices, is_settled) is some(moves) {
    for pair in moves { @join(pair) }
  }
}

// Searches breadth first for an augmenting path: a feature moves to a free finding, another moves
// to the one that it left, and so on, until the last to move is one that had none.
fn Pairing.find_moves(self, choices: [List<Size>], is_settled: [Bool]) -> List<Pair>? {
  proved require @finding_of.size == choices.size
  claim if result is some(moves) {
    every pair in moves { is_choice(pair, choices) }
  }

  claim if result is none and not is_settled.has(true) { is_largest(@finding_of, choices) }

  var is_reached = @finding_of.map(finding => finding is none), queue = List<Size>()
  for feature, is_unpaired in is_reached {
    if is_unpaired { queue.push(feature) }
  }

  // For each paired feature that's been reached, the move that would take over its finding.
  var next_move: List<Pair?> = List.filled(@finding_of.size, none), done = 0
  while done < queue.size {
    invariant every move in next_move {
      if move is some(pair) { is_choice(pair, choices) }
    }

    invariant every f in 0..choices.size { is_reached[f] or @finding_of[f] is not none }
    invariant every f in 0..choices.size {
      if is_reached[f] { queue.has(f) }
    }

    invariant if not is_settled.has(true) {
      every f in queue[..done] {
        f < choices.size and every g in choices[f] { is_held_by(self, g, is_reached) }
      }
    }

    feature = queue[done]
    for at, finding in choices[feature] {
      invariant if not is_settled.has(true) {
        every i in 0..at { is_held_by(self, choices[feature][i], is_reached) }
      }

      pair = Pair { feature, finding }
      holder = @feature_of.get(finding) else return moves_from(pair, next_move)
      if not is_reached[holder] and not is_settled[holder] {
        is_reached[holder] = true
        next_move[holder] = pair
        queue.push(holder)
      }
    }

    done += 1
  }

  // The search has run out of features to try, so no pairing can be larger.
  prove if not is_settled.has(true) { is_dead_end(self, choices, is_reached) }
  prove every other: List<Size?> {
    if not is_settled.has(true) and is_within(other, choices) and is_one_to_one(other) {
      size_of(other) <= size_of(@finding_of)
    }
  } by {
    none_is_larger(self, choices, is_reached, other)
  }

  none
}

fn moves_from(first: Pair, next_move: [Pair?]) -> List<Pair> {
  claim every pair in result { pair == first or next_move.has(pair) }

  var moves: List<Pair> = [first], last = first
  while next_move[last.feature] is some(pair) {
    moves.push(pair)
    last = pair
  }

  moves
}
