const late: TermId = 0
const bakery: TermId = 1

// Looks for a bakery, which should preferably be open late.
fn late_bakery() -> Scorer {
  Scorer {
    origin: Position { x: 0.0, y: 0.0 },
    terms: [
      Wanted { term: late, weight: 2.0, is_required: false },
      Wanted { term: bakery, weight: 1.0, is_required: true },
    ],
    falloff: Falloff { curve: :linear, half_distance: 10.0 },
    distance_weight: 4.0,
  }
}

fn shop(id: Int, x: F64, y: F64, take weights: List<(TermId, Weight)>) -> Entry {
  Entry { id, position: Position { x, y }, weights: Map.of_pairs(weights) }
}

fn summary_of(entries: [Entry]) -> Summary {
  var all = Summary.empty()
  for entry in entries {
    all.include(Area.at(entry.position), entry.id, entry.weights)
  }

  all
}

test "a score is the sum of a text part and a distance part" {
  expect late_bakery().hit(shop(7, 3.0, 4.0, [(late, 0.25), (bakery, 1.0), (9, 5.0)]))
    == Hit { id: 7, score: 4.5, text_score: 1.5, distance_score: 3.0, distance: 5.0 }
}

test "a required term has to be there, but may weigh nothing" {
  expect late_bakery().hit(shop(1, 0.0, 0.0, [(late, 9.0)])) is none
  expect late_bakery().hit(shop(1, 0.0, 0.0, [(bakery, 0.0)])) is not none
}

test "equal scores are ranked by distance, and then by id" {
  near = try late_bakery().hit(shop(2, 30.0, 0.0, [(bakery, 1.0)]))
  twin = try late_bakery().hit(shop(3, 0.0, 30.0, [(bakery, 1.0)]))
  far = try late_bakery().hit(shop(1, 40.0, 0.0, [(bakery, 1.0)]))
  expect near.score == far.score
  expect near.ranks_above(twin) and twin.ranks_above(far) and not far.ranks_above(near)
}

test "a bound takes the best of each part from different items" {
  shops = [shop(5, 3.0, 9.0, [(late, 1.0), (bakery, 0.5)]), shop(2, 8.0, 4.0, [(bakery, 1.0)])]
  expect late_bakery().bound(summary_of(shops))
    == Hit { id: 2, score: 6.0, text_score: 3.0, distance_score: 3.0, distance: 5.0 }
}

test "no item ranks above its summary's bound" (scorer: Scorer, entries: List<Entry>) {
  bound = scorer.bound(summary_of(entries))
  for entry in entries {
    hit = scorer.hit(entry) else continue
    expect bound is some(best) and not hit.ranks_above(best)
  }
}
