import ./falloff { Falloff }
import ./geometry { Distance, Position }
import ./level { ceiling_of, level_of }
import ./scoring { Choice, Clause }
import ./wanted { all_words }

fn by_distance(falloff: Falloff, distance_weight: Weight) -> Scorer {
  Scorer { origin: Position { x: 0.0, y: 0.0 }, clauses: [], falloff, distance_weight }
}

fn check_estimate(scorer: Scorer, distance: Distance) -> F32 {
  estimator = Estimator.new(scorer, all_words(scorer.clauses).size)
  estimate = estimator.distance_scores([distance * distance; row_size])[0]
  expect estimate >= estimator.threshold_for(scorer.distance_score((distance * distance).sqrt()))
  estimate
}

test "an estimate is never under its score's threshold" (
  origin: Position,
  lists: List<List<Choice>>,
  falloff: Falloff,
  distance_weight: Weight,
  distance: Distance,
  walking_radius: Distance,
) {
  clauses = lists.map(choices => Clause { choices, is_required: false })
  var scorer = Scorer { origin, clauses, falloff, distance_weight }
  _ = check_estimate(scorer, min(distance, 2.9e20))
  scorer.walking_radius = walking_radius
  _ = check_estimate(scorer, min(distance, 2.9e20))
}

test "an estimate is just above the score, along the whole of each curve" {
  half = each(1e-20, 3.0, 1e17)
  falloff = Falloff { curve: each(Curve.all), half_distance: half }
  var scorer = by_distance(falloff, distance_weight: 1e9)
  scorer.walking_radius = half * each(0.0, 0.6, 500.0)
  for step in 0..3000 {
    distance = half * F64(step * step) / 9000.0
    expect F64(check_estimate(scorer, distance)) <= scorer.distance_score(distance) + 0.003 * 1e9
  }
}

test "an estimate is high enough where the whole falloff is in the radius's last few digits" {
  radius = each(1e-4, 300.0, 1e19)
  falloff = Falloff { curve: each(Curve.all), half_distance: radius * each(2e-16, 1e-12, 1e-8) }
  var scorer = by_distance(falloff, distance_weight: 1.0)
  scorer.walking_radius = radius
  for step in -20..200 {
    _ = check_estimate(scorer, radius + falloff.half_distance * F64(step) / 8.0)
  }
}

test "an estimate of a product reaches its threshold, though it may underflow or overflow" {
  falloff = Falloff { curve: :linear, half_distance: 1.0 }
  scorer = by_distance(falloff, distance_weight: 1.0)
  weight = each(5e-324, 1.3e-44, 1.1e-22, 0.7, 1e20)
  var other = 1e20
  while other > 1e-50 {
    threshold = Estimator.new(scorer, 0).threshold_for(weight * other)
    expect threshold.is_finite() and factor_of(weight) * ceiling_of(level_of(other)) >= threshold
    other *= 0.93
  }
}
