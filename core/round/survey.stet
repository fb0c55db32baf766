// Prepares a search, by working out once what all of its rounds need.
//
// The estimates know only of single words. A cap bounds a list of alternatives more closely, and
// quotas rule out the items that miss a required list or the minimum.

part of round

// What every round of a search starts from. The rows have a place for each district.
pub type Survey {
  pub readonly inquiry: Inquiry,
  rare: RareItems,
  cap: Cap?,
  quotas: List<Quota>,
  // No item is a result without one of the rare terms.
  needs_a_rare_term: Bool,
  squared_distances: List<Row>,
  nearness: List<Row>,
  // The nearness plus the common terms' parts. It isn't at least 0 if a required one is missing.
  estimates: List<Row>,
}
  claim @rare.is_for(@inquiry) and every quota in @quotas { quota.is_for(@inquiry) }
  claim if @cap is some(cap) { cap.is_for(@inquiry) }
  claim if @needs_a_rare_term { has_every_goal(@rare, @inquiry) }
  claim @estimates.size == (@inquiry.root.districts.size + row_size - 1) / row_size
  claim are_high_enough(@nearness, @estimates, @inquiry)

internal simd fn Survey.new(root: Root, store: Store, take scorer: Scorer) -> Survey {
  proved require root.is_valid() and are_stored(root.entries, store)
  claim identical(result.inquiry.root, root) and identical(result.inquiry.scorer, scorer)

  inquiry = Inquiry.new(root, store, scorer)
  rare = RareItems.new(inquiry)
  cap = Cap.of(root, inquiry)
  quotas = quotas_for(root, inquiry)
  needs_a_rare_term = rare.is_any_required or quotas.any(quota => quota.needs_a_rare_term())
  proof if quotas.first_where(quota => quota.needs_a_rare_term()) is some(quota) {
    no_goal_is_without_a_rare_term(quota, rare, inquiry)
  }

  row_count = root.extents.size.ceil_div(row_size)
  var squared_distances = List<Row>(), nearness = List<Row>(), estimates = List<Row>()
  squared_distances.reserve(row_count)
  nearness.reserve(row_count)
  estimates.reserve(row_count)
  proof every_goal_is_housed(inquiry)
  for at in 0..row_count {
    invariant estimates.size == at and are_high_enough(nearness, estimates, inquiry)

    extents = root.extents[at * row_size..].first_items(row_size)
    (squares, row) = distances_to(extents, inquiry)
    squared_distances.push(squares)
    nearness.push(row)
    estimates.push(with_common_terms(row, at * row_size, extents.size, inquiry))
  }

  Survey { inquiry, rare, cap, quotas, needs_a_rare_term, squared_distances, nearness, estimates }
}

// Returns the squared distances to a row of branches, and estimates of their best distance scores.
// The estimate is `nothing` for a branch that's beyond the distance limit.
inline fn distances_to(extents: [Extent], inquiry: Inquiry) -> (Row, Row) {
  require extents.size <= row_size
  claim every number: Int {
    every k, extent in extents {
      if inquiry.goal(number) is some(goal) and extent.covers(goal.entry.position, goal.entry.id) {
        goal.is_met(result.1[k], goal.nearness())
      }
    }
  }

  var squares = [0.0; row_size], narrowed = [F32(0); row_size]
  for k, extent in extents {
    squares[k] = extent.area.squared_distance_from(inquiry.scorer.origin)
  }

  for k in 0..row_size { narrowed[k] = F32(squares[k]) }
  prove every number: Int {
    every k, extent in extents {
      if inquiry.goal(number) is some(goal) and extent.covers(goal.entry.position, goal.entry.id) {
        goal.is_met(inquiry.estimator.at_square(squares[k]), goal.nearness())
          and inquiry.scorer.reaches(extent.area)
      }
    }
  } by {
    if inquiry.goal(number) is some(goal) and extent.covers(goal.entry.position, goal.entry.id) {
      an_area_is_no_further(extent.area, goal.entry.position, inquiry.scorer.origin)
      a_square_is_near_enough(inquiry, number, squares[k])
      a_goal_is_in_reach(inquiry, number, extent.area)
    }
  }

  var nearness = inquiry.estimator.distance_scores(squares)
  if inquiry.scorer.distance_limit is not none { cut_off(edit nearness, extents, inquiry.scorer) }
  (narrowed, nearness)
}

// It measures exactly, since the squares of tiny distances underflow.
fn cut_off(edit nearness: Row, extents: [Extent], scorer: Scorer) {
  require extents.size <= row_size
  claim every k, extent in extents {
    if scorer.reaches(extent.area) { identical(nearness[k], (old nearness)[k]) }
  }

  for k, extent in extents {
    if not scorer.reaches(extent.area) { nearness[k] = nothing }
  }
}

// Adds the common terms' parts to the nearness of the `count` districts from `start`.
inline fn with_common_terms(nearness: Row, start: Int, count: Size, inquiry: Inquiry) -> Row {
  require start >= 0, count <= row_size
  proved require start + count <= inquiry.root.districts.size
  claim every k in 0..count {
    takes_in(result[k], nearness[k], start + k, inquiry.leads, inquiry)
  }

  var row = nearness
  for done, lead in inquiry.leads {
    invariant every k in 0..count {
      takes_in(row[k], nearness[k], start + k, inquiry.leads[..done], inquiry)
    }

    spec before = row
    tops = lead.district_tops[start..start + row_size]
    for k in 0..row_size { row[k] += lead.estimate_or_veto(tops[k]) }

    prove every k in 0..count {
      takes_in(row[k], nearness[k], start + k, inquiry.leads[..done + 1], inquiry)
    } by {
      a_district_takes_in_a_lead(before[k], nearness[k], start + k, done, inquiry)
    }
  }

  for k in count..row_size { row[k] = nothing }

  row
}

inline fn at_district(rows: [Row], index: Int) -> F32 { rows[index / row_size][index % row_size] }
