import random

fn pairs(list: [(Size, Size)]) -> List<Pair> {
  list.map(((feature, finding)) => Pair { feature, finding })
}

test "the earlier candidate wins where there's a choice" {
  expect choose(2, pairs([(1, 0), (0, 0)])) == [none, 0]
  expect choose(1, pairs([(0, 1), (0, 0)])) == [1]
  expect choose(2, pairs([(0, 1), (0, 0), (1, 1), (1, 0)])) == [1, 0]
  expect choose(2, []) == [none, none]
}

test "a candidate is skipped if it would leave a feature unfound, however long the chain" {
  var candidates = List.filled_by(49, i => Pair { feature: i, finding: i + 1 })
  for i in 0..50 { candidates.push(Pair { feature: i, finding: i }) }
  for feature, finding in choose(50, candidates) { expect finding == feature }
}

// Settles each candidate in turn unless that would make the pairing smaller, by trying both ways.
// Keep it apart from the code that it checks.
fn model(candidates: [Pair]) -> List<Pair> {
  first = candidates.first() else return []
  apart = candidates.filter(pair => pair.feature != first.feature and pair.finding != first.finding)
  (settled, skipped) = (model(apart) + [first], model(candidates[1..]))
  if settled.size < skipped.size { skipped } else { settled }
}

fn expect_as_model(feature_count: Size, candidates: [Pair]) {
  expected = model(candidates)
  expect choose(feature_count, candidates)
    == List.filled_by(feature_count, i => expected.first_where(pair => pair.feature == i)?.finding)
}

type Few = Int where 0 <= it <= 4

test "agrees with trying every pairing" (drawn: List<(Few, Few)>) {
  expect_as_model(5, drawn.map(((feature, finding)) => Pair { feature, finding }))
}

test "agrees with trying every pairing on thousands of tangles, sparse and dense" {
  var rng = random.new(1)
  for _ in 0..3000 {
    (features, findings) = (1 + rng.below(6), 1 + rng.below(6))
    var all = List.filled_by(features * findings, i => Pair {
      feature: i % features,
      finding: i / features,
    })

    rng.shuffle(edit all)
    expect_as_model(features, all.first_items(rng.below(16)))
  }
}
