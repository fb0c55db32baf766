import ./falloff { Falloff }
import ./geometry { Distance, Position }

fn check_estimate(scorer: Scorer, distance: Distance) -> F32 {
  estimator = Estimator.new(scorer)
  estimate = estimator.distance_scores([distance * distance; row_size])[0]
  expect estimate >= estimator.threshold_for(scorer.distance_score((distance * distance).sqrt()))
  estimate
}

test "an estimate is never under its score's threshold" (scorer: Scorer, distance: Distance) {
  _ = check_estimate(scorer, min(distance, 2.9e20))
}

test "an estimate is just above the score, along the whole of each curve" {
  half = each(1e-20, 3.0, 1e17)
  falloff = Falloff { curve: each(Curve.all), half_distance: half }
  scorer = Scorer { origin: Position { x: 0.0, y: 0.0 }, terms: [], falloff, distance_weight: 1e9 }
  for step in 0..3000 {
    distance = half * F64(step * step) / 9000.0
    expect F64(check_estimate(scorer, distance)) <= scorer.distance_score(distance) + 0.003 * 1e9
  }
}
