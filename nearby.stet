// Ranks items by a blend of word relevance and distance.
//
// Put items in an Index, each with a position and weighted terms. A search gives them back one at a
// time, best first, and skips the areas that can't hold the next result.
//
// This file has what you give an index. Its calls are in core/index.stet, and those of its results
// in core/search.stet. The parts in rules/ are only for proofs.

pub module

part rules/definitions, rules/laws, rules/lemmas

import ./core/index
import ./core/scoring
import ./core/search

// A place in the plane, in any unit. Each coordinate has to be from -1e20 to 1e20.
pub data Point { x: F64, y: F64 }

// Each term is a word and its weight, which has to be from 0 to 1e20. Words are compared exactly.
pub data Item { id: Int, position: Point, terms: List<(Text, F64)> }

pub data Query {
  near: Point,
  terms: List<QueryTerm>,
  falloff: Falloff,
  // What an item scores for being exactly at `near`. It has to be from 0 to 1e20.
  distance_weight: F64 = 1.0,
  // No item that's further away than this is a result. It has to be from 0 to 1e20.
  distance_limit: F64? = none,
  // No item that has one of these words is a result.
  excluded: List<Text> = [],
  // No item that meets fewer of the preferred terms is a result. It can't be negative.
  minimum: Int = 0,
  // Every item that's within this distance gets the whole distance weight, and the falloff starts
  // at its edge. It has to be from 0 to 1e20.
  walking_radius: F64 = 0.0,
}

// An item that has the word scores its own weight for it times this one, which has to be from 0 to
// 1e20.
pub data QueryTerm {
  word: Text,
  weight: F64,
  is_required: Bool,
  // If there's a list, it has the words and weights, so `word` has to be empty and `weight` 1.
  alternatives: List<Alternative>? = none,
}

// One of several words that can meet a term. Its weight has to be from 0 to 1e20.
pub data Alternative { word: Text, weight: F64 = 1.0 }

// A term that adds to the score of the items that have it.
pub fn preferred(word: Str, weight: F64 = 1.0) -> QueryTerm {
  claim result.word == word and identical(result.weight, weight) and not result.is_required
  claim result.alternatives is none

  QueryTerm { word, weight, is_required: false }
}

// A term that adds to the score, and also rules out the items that don't have it.
pub fn required(word: Str, weight: F64 = 1.0) -> QueryTerm {
  claim result.word == word and identical(result.weight, weight) and result.is_required
  claim result.alternatives is none

  QueryTerm { word, weight, is_required: true }
}

// A preferred term that any one of the words meets. It scores once, by the word that scores most.
pub fn preferred_any(take alternatives: List<Alternative>) -> QueryTerm {
  claim identical(result.alternatives, some(alternatives)) and not result.is_required
  claim result.has_nothing_beside_a_list()

  QueryTerm { ..preferred(""), alternatives }
}

// The same, but it also rules out the items that have none of the words.
pub fn required_any(take alternatives: List<Alternative>) -> QueryTerm {
  claim identical(result.alternatives, some(alternatives)) and result.is_required
  claim result.has_nothing_beside_a_list()

  QueryTerm { ..required(""), alternatives }
}

pub fn alternative(word: Str, weight: F64 = 1.0) -> Alternative {
  claim result.word == word and identical(result.weight, weight)

  Alternative { word, weight }
}

// How the distance score falls beyond the walking radius. Each case holds the distance at which it
// has halved, which has to be from 1e-20 to 1e20. At r times that distance, what's left of it is:
// - linear: 1 - r / 2, or 0 once r is over 2
// - reciprocal: 1 / (1 + r)
// - exponential: 2^-r
// - gaussian: 2^-(r * r)
pub type Falloff = linear(F64) | reciprocal(F64) | exponential(F64) | gaussian(F64)

pub type Index = index.Index
pub type Hit = scoring.Hit
pub type Results = search.Results

// Why an item or a query was refused.
pub type Problem =
  | bad_position
  | bad_weight(Text)
  | repeated_word(Text)
  | word_or_weight_beside_list
  | bad_falloff
  | bad_distance_weight
  | bad_distance_limit
  | bad_minimum
  | bad_walking_radius

pub Problem is Shown {
  fn text(self) -> Text {
    match self {
      :bad_position => "a coordinate has to be from -1e20 to 1e20"
      :bad_weight(word) => "the weight of \"{word}\" has to be from 0 to 1e20"
      :repeated_word(word) => "the item has \"{word}\" more than once"
      :word_or_weight_beside_list =>
        "a term with a list can't have its own word or weight: these belong on the alternatives"
      :bad_falloff => "a falloff's distance has to be from 1e-20 to 1e20"
      :bad_distance_weight => "the distance weight has to be from 0 to 1e20"
      :bad_distance_limit => "the distance limit has to be from 0 to 1e20"
      :bad_minimum => "the minimum can't be negative"
      :bad_walking_radius => "the walking radius has to be from 0 to 1e20"
    }
  }
}
