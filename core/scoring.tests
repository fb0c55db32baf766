import ./text_scorer { TextScorer }

const late: TermId = 0
const bakery: TermId = 1

// Looks for a bakery, which should preferably be open late.
fn late_bakery() -> Scorer {
  Scorer {
    origin: Position { x: 0.0, y: 0.0 },
    clauses: [
      Clause { choices: [Choice { term: late, weight: 2.0 }], is_required: false },
      Clause { choices: [Choice { term: bakery, weight: 1.0 }], is_required: true },
    ],
    falloff: Falloff { curve: :linear, half_distance: 10.0 },
    distance_weight: 4.0,
  }
}

fn rated(id: Int, x: F64, y: F64, terms: [(TermId, Weight)]) -> Hit? {
  (ids, values) = (terms.map(term => term.0), terms.map(term => term.1))
  weights = Weights { terms: ids, values }
  scorer = late_bakery()
  text_score = try TextScorer.new(scorer).score(scorer, weights)
  scorer.hit_with(Entry { id, position: Position { x, y }, weights }, text_score)
}

test "a score is the sum of a text part and a distance part" {
  expect rated(7, 3.0, 4.0, [(late, 0.25), (bakery, 1.0), (9, 5.0)])
    == Hit { id: 7, score: 4.5, text_score: 1.5, distance_score: 3.0, distance: 5.0 }
}

test "a required term has to be there, but may weigh nothing" {
  expect rated(1, 0.0, 0.0, [(late, 9.0)]) is none
  expect rated(1, 0.0, 0.0, [(bakery, 0.0)]) is not none
}

test "equal scores are ranked by distance, and then by id" {
  near = try rated(2, 30.0, 0.0, [(bakery, 1.0)])
  twin = try rated(3, 0.0, 30.0, [(bakery, 1.0)])
  far = try rated(1, 40.0, 0.0, [(bakery, 1.0)])
  expect near.score == far.score
  expect near.ranks_above(twin) and twin.ranks_above(far) and not far.ranks_above(near)
}

test "the falloff starts at the edge of the walking radius" {
  var scorer = late_bakery()
  scorer.walking_radius = 30.0
  expect [0.0, 29.0, 30.0, 35.0, 40.0, 50.0].map(distance => scorer.distance_score(distance))
    == [4.0, 4.0, 4.0, 3.0, 2.0, 0.0]
}
