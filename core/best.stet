// Keeps the best few of the hits that a round offers it.

import ./estimate { Estimator }
import ./scoring { Hit, are_in_order, is_among }

// It ranks below every hit.
const no_floor = Hit { id: 0, score: -1.0, text_score: 0.0, distance_score: 0.0, distance: 0.0 }

pub type Best {
  pub readonly after: Hit?,
  pub readonly count: Size,
  pub readonly estimator: Estimator,
  // The worst is on top.
  hits: Heap<Hit> = Heap(),
  // Only what ranks above this can be among the best, and its estimate is at least `threshold`.
  pub readonly floor: Hit = no_floor,
  pub readonly threshold: F32 = -1.0,
  // By id.
  pub readonly offered: ProofOnly<SpecMap<Int, Hit>> = proof_only(SpecMap<Int, Hit>()),
}
  claim @count > 0 and @hits.size <= @count and is_heap(@hits.items(), is_worse)
  claim @hits.items().all_distinct(hit => hit.id)
  claim every hit in @hits.items() {
    hit.is_ordered() and hit.is_after(@after) and identical(@offered.get(hit.id), some(hit))
  }
  claim every _, hit in @offered {
    not hit.is_after(@after) or not hit.ranks_above(@floor) or is_among(hit, @hits.items())
  }
  claim identical(@floor, if @hits.size == @count { @hits.items()[0] } else { no_floor })
  claim -1.0 <= @floor.score <= 2e59 and @floor.distance >= 0.0
  claim @threshold == -1.0 or identical(@threshold, @estimator.threshold_for(@floor.score))

// It keeps the best `count` of the hits that rank below `after`.
pub fn Best.new(after: Hit?, count: Size, estimator: Estimator) -> Best {
  require count > 0
  claim identical(result.after, after) and result.count == count and result.offered.size() == 0
  claim identical(result.estimator, estimator)

  var best = Best { after, count, estimator }
  best.hits.reserve(min(count, 128))
  best
}

fn is_worse(a: Hit, b: Hit) -> Bool { b.ranks_above(a) }

internal inline fn Best.offer(edit self, hit: Hit) {
  proved require hit.is_ordered() and not @offered.has(hit.id)
  claim identical(@offered.get(hit.id), some(hit))
  claim every id: Int {
    id == hit.id or identical(@offered.get(id), (old @offered).get(id))
  }

  claim @floor.is_no_worse_than(old @floor)

  @offered = proof_only(@offered.with_entry(hit.id, hit))
  if not hit.ranks_above(@floor) { return }
  if @after is some(last) and not last.ranks_above(hit) { return }

  spec before = @hits.items()
  spec kept = if before.size < @count { before + [hit] } else { before.with_item_at(0, hit) }
  proof {
    hits_are_ordered(before)
    hits_are_ordered(kept)
    heap_root_is_minimum(before, is_worse)
  }

  if @hits.size < @count { @hits.push(hit, is_worse) } else { @hits.replace_first(hit, is_worse) }
  proof {
    permutation_has_same_items(@hits.items(), kept)
    permutation_distinct(@hits.items(), kept, each => each.id)
  }

  if @hits.size == @count {
    @floor = @hits.peek() else panic("the count isn't 0")
    @threshold = @estimator.threshold_for(@floor.score)
  }
}

// Returns the hits that it has kept, best first.
pub fn Best.in_order(take self) -> List<Hit> {
  claim are_in_order(result) and result.size <= @count
  claim every hit in result {
    hit.is_after(@after) and identical(@offered.get(hit.id), some(hit))
  }

  claim every _, hit in @offered {
    not hit.is_after(@after) or not hit.ranks_above(@floor) or is_among(hit, result)
  }

  claim if result.size == @count {
    identical(result[@count - 1], @floor)
  } else {
    @floor.score < 0.0
  }

  spec unsorted = @hits.items()
  proof hits_are_ordered(unsorted)

  var hits = @hits.into_list()
  hits.sort_with((a, b) => a.ranks_above(b))
  proof permutation_distinct(hits, unsorted, each => each.id)

  hits
}

proof fn hits_are_ordered(hits: [Hit]) {
  require every hit in hits { hit.is_ordered() }
  claim is_strict_weak_order(hits, is_worse)
}
