// Finds the next few results by branch and bound. It opens the most promising branches first, and
// skips each one whose bound is no better than the worst of the hits that it has.
//
// A bound goes through the same operations as a score, in the same order, and each operation keeps
// the order of its arguments as it rounds. So a bound needs no margin for error.

import ./district { Extent, Member, leaf_size, nobody }
import ./entry { Entry, Weights }
import ./lead { Lead }
import ./level { Level }
import ./root { Root }
import ./scoring { Hit, Scorer }
import ./store { Store }

// What every round of a search starts from.
pub type Survey { root: read Root, store: read Store, scorer: Scorer, leads: List<Lead> }

type Round {
  after: Hit?,
  count: Size,
  // The worst is on top.
  best: Heap<Hit> = Heap(),
  // Only what ranks above this can be among the best.
  floor: Hit = Hit { id: 0, score: -1.0, text_score: 0.0, distance_score: 0.0, distance: 0.0 },
  scored: Int = 0,
}

pub fn Survey.new(root: Root, store: Store, take scorer: Scorer) -> Survey {
  leads = scorer.terms.filter_map(wanted => Lead.new(root, wanted, try wanted.term))
  Survey { root, store, scorer, leads }
}

// Returns the best `count` hits that rank below `after`, in order, and how many items it scored.
pub fn Survey.best_after(edit self, after: Hit?, count: Size) -> (List<Hit>, Int) {
  if @scorer.terms.any(wanted => wanted.is_required and wanted.term is none) { return ([], 0) }

  var round = Round { after, count }
  for member in @root.arrivals { @score(edit round, member) }
  var bounds = List.filled_by(@root.extents.size, index => {
    (@bound(@root.extents[index], lead => lead.district_tops(@root)[index]), index)
  })

  bounds.retain(each => each.0.score >= 0.0)
  bounds.sort_with((a, b) => a.0.ranks_above(b.0))
  for (bound, index) in bounds {
    if not bound.ranks_above(round.floor) { break }
    @open(edit round, index)
  }

  var hits = round.best.into_list()
  hits.sort_with((a, b) => a.ranks_above(b))
  (hits, round.scored)
}

// Returns a hit that nothing in a branch ranks above. Its score is negative if nothing there can be
// a result.
inline fn Survey.bound(self, extent: Extent, top_of: fn(Lead) -> Level) -> Hit {
  text_score = @text_bound(top_of)
  distance = extent.area.distance_from(@scorer.origin)
  distance_score = @scorer.distance_score(distance)
  score = text_score + distance_score
  Hit { id: extent.least_id, score, text_score, distance_score, distance }
}

inline fn Survey.text_bound(self, top_of: fn(Lead) -> Level) -> F64 {
  var total = 0.0
  for lead in @leads {
    top = top_of(lead)
    total += if top == 0 and lead.is_required { -F64.infinity() } else { lead.bound(top) }
  }

  total
}

fn Survey.open(edit self, edit round: Round, index: Int) {
  for edit lead in @leads { lead.enter(index) }
  district = @root.districts[index]
  var bounds = List.filled_by(district.extents.size, leaf => {
    (@bound(district.extents[leaf], lead => lead.column_in(@root, index).tops[leaf]), leaf)
  })

  bounds.retain(each => each.0.ranks_above(round.floor))
  bounds.sort_with((a, b) => a.0.ranks_above(b.0))
  for (bound, leaf) in bounds {
    if not bound.ranks_above(round.floor) { break }
    for place in leaf * leaf_size..min((leaf + 1) * leaf_size, district.numbers.size) {
      number = district.numbers[place]
      item_bound = @text_bound(lead => lead.column_in(@root, index).top_at(place))
      if number != nobody and item_bound + bound.distance_score >= round.floor.score {
        @score(edit round, Member { position: district.positions[place], number })
      }
    }
  }
}

fn Survey.score(self, edit round: Round, member: Member) {
  round.scored += 1
  weights = Weights {
    terms: @store.terms_of(member.number),
    values: @store.weights_of(member.number),
  }

  entry = Entry { id: @store.id_of(member.number), position: member.position, weights }
  if @scorer.hit(entry) is some(hit) { round.offer(hit) }
}

fn is_worse(a: Hit, b: Hit) -> Bool { b.ranks_above(a) }

fn Round.offer(edit self, hit: Hit) {
  if not hit.ranks_above(@floor) { return }
  if @after is some(last) and not last.ranks_above(hit) { return }

  if @best.size < @count { @best.push(hit, is_worse) } else { @best.replace_first(hit, is_worse) }
  if @best.size == @count { @floor = @best.peek() else panic("the count isn't 0") }
}
