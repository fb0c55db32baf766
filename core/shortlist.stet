// Scores the items that a round puts forward. They wait in queues, so that their
// cache misses overlap, and each queue's test spares some of them from the next.

import masks
import ./best { Best }
import ./district { District, Place, each_bit, leaf_size, nobody }
import ./entry { Entry, Weights }
import ./estimate { lesser, row_size }
import ./geometry { Position }
import ./inquiry { Inquiry }
import ./scoring { Hit }
import ./store { Number }

// An item, with estimates of its text score, and of the part of that which no grade tells of.
pub data Candidate { district: u32, place: u32, text: F32, ungraded: F32 }

// An item with a rare term. `rest` estimates all of its score but those and the ungraded terms.
data RareCandidate { district: u32, place: u32, rare: F32, rest: F32 }

// An item, with an estimate of its own distance score.
data Finalist { position: Position, number: Number, nearness: F32 }

pub type Shortlist {
  pub readonly best: Best,
  unprobed: List<RareCandidate> = [],
  candidates: List<Candidate> = [],
  finalists: List<Finalist> = [],
  scored: Int = 0,
}

pub fn Shortlist.new(take best: Best) -> Shortlist {
  var shortlist = Shortlist { best }
  shortlist.candidates.reserve(64)
  shortlist.finalists.reserve(64)
  shortlist
}

pub inline fn Shortlist.add(edit self, district: District, candidate: Candidate) {
  district.members.prefetch(candidate.place)
  @candidates.push(candidate)
}

// Adds an item, given estimates of its rare terms' part and of the best distance score near it.
pub inline fn Shortlist.add_rare(
  edit self,
  inquiry: Inquiry,
  index: Int,
  place: Place,
  rare: F32,
  nearness: F32,
) {
  district = inquiry.root.districts[index]
  if inquiry.ungraded.is_empty() {
    return @add(district, Candidate {
      district: u32(index),
      place: u32(place),
      text: F32.infinity(),
      ungraded: rare,
    })
  }

  var rest = nearness
  for lead in inquiry.graded { rest += lead.estimate(lead.district_tops[index]) }
  for lead in inquiry.ungraded { lead.column_in(district).lanes.prefetch(place / leaf_size) }

  @unprobed.push(RareCandidate { district: u32(index), place: u32(place), rare, rest })
}

// The floor rises fast at first, so batches start small.
pub inline fn Shortlist.catch_up_if_due(edit self, inquiry: Inquiry) {
  batch_size = if @scored < 2 * @best.count { 8 } else { 16 }
  if @unprobed.size >= batch_size { @probe(inquiry) }
  if @candidates.size >= 2 * batch_size { @locate(inquiry) }
  if @finalists.size >= batch_size { @score(inquiry) }
}

// Deals with every item that's waiting.
pub fn Shortlist.catch_up(edit self, inquiry: Inquiry) {
  @probe(inquiry)
  @locate(inquiry)
  @score(inquiry)
}

// Returns the hits in order, once the arrivals have had their chance too, and how many it scored.
pub fn Shortlist.finish(take self, inquiry: Inquiry) -> (List<Hit>, Int) {
  @catch_up(inquiry)
  for member in inquiry.root.arrivals {
    @finalists.push(Finalist {
      position: member.position,
      number: member.number,
      nearness: inquiry.estimator.best_distance_score(),
    })
  }

  @score(inquiry)
  (@best.in_order(), @scored)
}

// Asks the columns which of the ungraded common terms each item has.
fn Shortlist.probe(edit self, inquiry: Inquiry) {
  for at in 0..@unprobed.size {
    RareCandidate { district: index, place, rare, rest } = @unprobed[at]
    district = inquiry.root.districts[index]
    var ungraded = rare, has_required = true
    for lead in inquiry.ungraded {
      has_it = lead.column_in(district).has(Place(place))
      ungraded += lead.estimate(lead.district_tops[index] * u16(has_it))
      has_required &= has_it | (not lead.is_required)
    }

    if has_required & (ungraded + rest >= @best.threshold) {
      @add(district, Candidate { district: index, place, text: F32.infinity(), ungraded })
    }
  }

  @unprobed.clear()
}

// Estimates each item's score by its own position and grades.
simd fn Shortlist.locate(edit self, inquiry: Inquiry) {
  districts = inquiry.root.districts
  for start in 0..@candidates.size by row_size {
    row = @candidates[start..].first_items(row_size)
    var squares = [0.0; row_size], texts = [F32(0); row_size], possible: u16 = 0
    for k, each in row {
      member = districts[each.district].members[each.place]
      var text = each.ungraded, is_possible = member.number != nobody
      for lead in inquiry.graded {
        grade = lead.grade_in(member.grades)
        text += lead.estimate_by_grade(grade)
        is_possible &= (grade != 0) | (not lead.is_required)
      }

      squares[k] = member.position.squared_distance_from(inquiry.scorer.origin)
      texts[k] = lesser(text, each.text)
      possible |= u16(is_possible) << k
    }

    nearness = inquiry.estimator.distance_scores(squares)
    each_bit(possible & masks.bitmask_x16(k => texts[k] + nearness[k] >= @best.threshold), k => {
      member = districts[row[k].district].members[row[k].place]
      inquiry.store.prefetch_record(member.number)
      @finalists.push(Finalist {
        position: member.position,
        number: member.number,
        nearness: nearness[k],
      })
    })
  }

  @candidates.clear()
}

// Reads each item's own weights.
simd fn Shortlist.score(edit self, inquiry: Inquiry) {
  store = inquiry.store
  for each in @finalists { store.prefetch_terms(each.number) }
  for at in 0..@finalists.size {
    Finalist { position, number, nearness } = @finalists[at]
    var text = 0.0
    for wanted in inquiry.scorer.terms {
      if wanted.term is some(term) { text += wanted.weight * store.weight_or_zero(number, term) }
    }

    if F32(text) + nearness < @best.threshold { continue }
    weights = Weights { terms: store.terms_of(number), values: store.weights_of(number) }

    entry = Entry { id: store.id_of(number), position, weights }
    if inquiry.scorer.hit(entry) is some(hit) { @best.offer(hit) }
  }

  @scored += @finalists.size
  @finalists.clear()
}
