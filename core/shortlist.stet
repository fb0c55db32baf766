// Keeps the best hits of a round. The items that are put forward wait in queues, so that their
// cache misses overlap, and each queue's test spares some of them from the next.

import ./district { District, Member, Place, leaf_size, nobody }
import ./entry { Entry, Weights }
import ./estimate { Estimator, row_size }
import ./lead { Lead }
import ./root { Root }
import ./scoring { Hit, Scorer }
import ./store { Store }

// A query, and the index that it's put to.
pub data Inquiry {
  root: read Root,
  store: read Store,
  scorer: Scorer,
  estimator: Estimator,
  leads: List<Lead>,
}

// An item, with estimates of its text score and of the best distance score in its district.
pub data Candidate { district: u32, place: u32, text: F32, nearness: F32 }

// An item, with an estimate of its own distance score.
data Finalist { member: Member, nearness: F32 }

pub type Shortlist {
  after: Hit?,
  count: Size,
  // The worst is on top.
  best: Heap<Hit> = Heap(),
  // Only what ranks above this can be among the best, and its estimate is at least `threshold`.
  pub readonly floor: Hit = Hit {
    id: 0,
    score: -1.0,
    text_score: 0.0,
    distance_score: 0.0,
    distance: 0.0,
  },
  pub readonly threshold: F32 = -1.0,
  // The text estimates of these leave out the common terms.
  unprobed: List<Candidate> = [],
  candidates: List<Candidate> = [],
  finalists: List<Finalist> = [],
  pub readonly scored: Int = 0,
}

// It keeps the best `count` of the hits that rank below `after`.
pub fn Shortlist.new(after: Hit?, count: Size) -> Shortlist {
  var shortlist = Shortlist { after, count }
  shortlist.candidates.reserve(64)
  shortlist.finalists.reserve(64)
  shortlist.best.reserve(min(count, 128))
  shortlist
}

pub inline fn Shortlist.add(edit self, district: District, candidate: Candidate) {
  district.positions.prefetch(candidate.place)
  district.numbers.prefetch(candidate.place)
  @candidates.push(candidate)
}

// Adds an item whose text estimate is only that of its rare terms.
pub inline fn Shortlist.add_rare(edit self, inquiry: Inquiry, candidate: Candidate) {
  district = inquiry.root.districts[candidate.district]
  if inquiry.leads.is_empty() { return @add(district, candidate) }
  for lead in inquiry.leads {
    lead.column_in(district).lanes.prefetch(candidate.place / leaf_size)
  }

  @unprobed.push(candidate)
}

// The floor rises fast at first, so batches start small.
pub inline fn Shortlist.catch_up_if_due(edit self, inquiry: Inquiry) {
  batch_size = if @scored < 2 * @count { 12 } else { 32 }
  if @unprobed.size >= batch_size { @probe(inquiry) }
  if @candidates.size >= batch_size { @catch_up(inquiry) }
}

// Deals with every item that's waiting.
pub fn Shortlist.catch_up(edit self, inquiry: Inquiry) {
  @probe(inquiry)
  @locate(inquiry)
  @score(inquiry)
}

// Returns the hits in order, once the arrivals have had their chance too.
pub fn Shortlist.finish(edit self, inquiry: Inquiry) -> List<Hit> {
  @catch_up(inquiry)
  for member in inquiry.root.arrivals {
    @finalists.push(Finalist { member, nearness: inquiry.estimator.best_distance_score() })
  }

  @score(inquiry)
  var hits = replace(edit @best, Heap()).into_list()
  hits.sort_with((a, b) => a.ranks_above(b))
  hits
}

// Asks the columns which of the common terms each item has.
fn Shortlist.probe(edit self, inquiry: Inquiry) {
  for at in 0..@unprobed.size {
    var candidate = copy @unprobed[at], has_required = true
    district = inquiry.root.districts[candidate.district]
    place = Place(candidate.place)
    for lead in inquiry.leads {
      has_it = lead.column_in(district).has(place)
      candidate.text += lead.estimate(lead.district_tops[candidate.district] * u16(has_it))
      has_required &= has_it | (not lead.is_required)
    }

    if has_required & (candidate.text + candidate.nearness >= @threshold) {
      @add(district, candidate)
    }
  }

  @unprobed.clear()
}

// Estimates each item's own distance score.
simd fn Shortlist.locate(edit self, inquiry: Inquiry) {
  districts = inquiry.root.districts
  for start in 0..@candidates.size by row_size {
    row = @candidates[start..].first_items(row_size)
    var squares = [0.0; row_size]
    for k, each in row {
      squares[k] =
        districts[each.district].positions[each.place].squared_distance_from(inquiry.scorer.origin)
    }

    nearness = inquiry.estimator.distance_scores(squares)
    for k, each in row {
      district = districts[each.district]
      number = district.numbers[each.place]
      if (number != nobody) & (each.text + nearness[k] >= @threshold) {
        inquiry.store.prefetch_record(number)
        member = Member { position: district.positions[each.place], number }
        @finalists.push(Finalist { member, nearness: nearness[k] })
      }
    }
  }

  @candidates.clear()
}

// Reads each item's own weights.
simd fn Shortlist.score(edit self, inquiry: Inquiry) {
  store = inquiry.store
  for each in @finalists { store.prefetch_terms(each.member.number) }
  for at in 0..@finalists.size {
    Finalist { member, nearness } = @finalists[at]
    var text = 0.0
    for wanted in inquiry.scorer.terms {
      if wanted.term is some(term) {
        text += wanted.weight * store.weight_or_zero(member.number, term)
      }
    }

    if F32(text) + nearness < @threshold { continue }
    weights = Weights {
      terms: store.terms_of(member.number),
      values: store.weights_of(member.number),
    }

    entry = Entry { id: store.id_of(member.number), position: member.position, weights }
    if inquiry.scorer.hit(entry) is some(hit) { @offer(hit, inquiry.estimator) }
  }

  @scored += @finalists.size
  @finalists.clear()
}

fn is_worse(a: Hit, b: Hit) -> Bool { b.ranks_above(a) }

inline fn Shortlist.offer(edit self, hit: Hit, estimator: Estimator) {
  if not hit.ranks_above(@floor) { return }
  if @after is some(last) and not last.ranks_above(hit) { return }

  if @best.size < @count { @best.push(hit, is_worse) } else { @best.replace_first(hit, is_worse) }
  if @best.size == @count {
    @floor = @best.peek() else panic("the count isn't 0")
    @threshold = estimator.threshold_for(@floor.score)
  }
}
