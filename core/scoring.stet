// Scores an item for a query, and bounds the scores in a branch.

import ./falloff { Falloff }
import ./geometry { Area, Position }
import ./summary { Entry, Summary, TermId, Weight, Weights }

// One of a query's terms. Its id is none if no item has the word.
pub data Wanted { term: TermId?, weight: Weight, is_required: Bool }

// A query that has been checked, and whose words have been looked up.
pub data Scorer { origin: Position, terms: List<Wanted>, falloff: Falloff, distance_weight: Weight }

// How well an item matches a query.
pub data Hit {
  id: Int,
  // This is `text_score + distance_score`.
  score: F64,
  // The sum, over the query's terms, of the query's weight times the item's.
  text_score: F64,
  // The query's distance weight, times the falloff at `distance`.
  distance_score: F64,
  distance: F64,
}

// The order of results. Distance breaks a tie, since a falloff can be flat and a sum can round.
pub fn Hit.ranks_above(self, other: Hit) -> Bool {
  if @score != other.score { return @score > other.score }
  if @distance != other.distance { return @distance < other.distance }
  @id < other.id
}

// Returns none if the item isn't a result.
pub fn Scorer.hit(self, entry: Entry) -> Hit? {
  @rate(Area.at(entry.position), entry.id, entry.weights)
}

// Returns a hit that nothing in the summary ranks above, or none if nothing in it can be a result.
pub fn Scorer.bound(self, summary: Summary) -> Hit? {
  @rate(summary.area, summary.least_id, summary.weights)
}

// Items and summaries go through the same operations in the same order, and each operation keeps
// the order of its arguments as it rounds. So a bound needs no margin for error.
fn Scorer.rate(self, area: Area, id: Int, weights: Weights) -> Hit? {
  text_score = try text_score_of(@terms, weights)
  distance = area.distance_from(@origin)
  distance_score = @distance_weight * @falloff.closeness(distance)
  Hit { id, score: text_score + distance_score, text_score, distance_score, distance }
}

// Returns none if a required term is missing.
fn text_score_of(terms: [Wanted], weights: Weights) -> F64? {
  var total = 0.0
  for wanted in terms {
    if wanted.weight_in(weights) is some(weight) {
      total += wanted.weight * weight
    } else if wanted.is_required {
      return none
    }
  }

  total
}

fn Wanted.weight_in(self, weights: Weights) -> Weight? { try weights.get(try @term) }
