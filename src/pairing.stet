// Pairs features with findings, one to one. Both are known here only by their indexes.

pub data Pair { feature: Size, finding: Size }

// Returns each feature's finding, in a pairing that's as large as the candidates allow. Where
// there's a choice, each candidate in turn is settled, unless that would make the pairing smaller.
pub fn choose(feature_count: Size, candidates: [Pair]) -> List<Size?> {
  var choices = List.filled(feature_count, List<Size>())
  for pair in candidates { choices[pair.feature].push(pair.finding) }

  var is_settled = List.filled(feature_count, false)
  var best = Pairing { finding_of: List.filled(feature_count, none), feature_of: Map() }
  best.fill(choices, is_settled)

  // `best` is always one of the largest pairings that have all of the settled pairs.
  for pair in candidates {
    is_taken = best.feature_of.get(pair.finding) is some(holder) and is_settled[holder]
    if is_settled[pair.feature] or is_taken { continue }

    var trial = copy best
    trial.join(pair)
    is_settled[pair.feature] = true
    if trial.size() < best.size() { trial.fill(choices, is_settled) }
    if trial.size() < best.size() { is_settled[pair.feature] = false } else { best = trial }
  }

  best.finding_of
}

type Pairing { finding_of: List<Size?>, feature_of: Map<Size, Size> }

fn Pairing.size(self) -> Int { @finding_of.count(finding => finding is not none) }

// Whatever either of them was paired with is left unpaired.
fn Pairing.join(edit self, pair: Pair) {
  if @finding_of[pair.feature] is some(finding) { _ = @feature_of.swap_remove(finding) }
  if @feature_of.get(pair.finding) is some(feature) { @finding_of[feature] = none }
  @finding_of[pair.feature] = pair.finding
  @feature_of[pair.finding] = pair.feature
}

// Adds as many pairs as it can without moving a settled feature.
fn Pairing.fill(edit self, choices: [List<Size>], is_settled: [Bool]) {
  while @find_moves(choices, is_settled) is some(moves) {
    for pair in moves { @join(pair) }
  }
}

// Searches breadth first for an augmenting path: a feature moves to a free finding, another moves
// to the one that it left, and so on, until the last to move is one that had none.
fn Pairing.find_moves(self, choices: [List<Size>], is_settled: [Bool]) -> List<Pair>? {
  var is_reached = @finding_of.map(finding => finding is none), queue = List<Size>()
  for feature, is_unpaired in is_reached {
    if is_unpaired { queue.push(feature) }
  }

  // For each paired feature that's been reached, the move that would take over its finding.
  var next_move: List<Pair?> = List.filled(@finding_of.size, none), done = 0
  while done < queue.size {
    feature = queue[done]
    for finding in choices[feature] {
      pair = Pair { feature, finding }
      holder = @feature_of.get(finding) else return moves_from(pair, next_move)
      if not is_reached[holder] and not is_settled[holder] {
        is_reached[holder] = true
        next_move[holder] = pair
        queue.push(holder)
      }
    }

    done += 1
  }

  none
}

fn moves_from(first: Pair, next_move: [Pair?]) -> List<Pair> {
  var moves: List<Pair> = [first], last = first
  while next_move[last.feature] is some(pair) {
    moves.push(pair)
    last = pair
  }

  moves
}
