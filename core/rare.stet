// Turns the postings of a query's rare terms into their part of each district's summary.

import ./district { Place }
import ./estimate { factor_of, greater, nothing, row_size }
import ./level { ceiling_of }
import ./root { Posting, Root, district_of, place_of }
import ./scoring { Wanted }
import ./store { Number }

const lookahead = 24

// An item, and an estimate of what the rare terms add to its score.
data Match { number: Number, estimate: F32 }

// The same, in a chain of those in one district. `next` counts from 1, and is 0 at the end.
data Link { next: u32, place: u32, estimate: F32 }

// The items that have one of the rare terms, and every one that's required.
pub type RareItems {
  pub readonly is_any_required: Bool,
  // By district, padded to whole rows.
  pub readonly best_estimates: List<F32>,
  first_links: List<u32>,
  links: List<Link>,
}

pub fn RareItems.new(root: Root, terms: [Wanted]) -> RareItems {
  // The required terms go first, so that each other list only has to be searched for their items.
  var lists = terms.filter_map(wanted => {
    term = try wanted.term
    if root.column_of(term) == 0 { (wanted, root.postings[term][..]) } else { none }
  })

  for (_, postings) in lists { postings.prefetch(0) }
  lists.sort_by(((wanted, postings)) => (not wanted.is_required, postings.size))

  var matches = List<Match>(), is_any_required = false
  for (wanted, postings) in lists {
    if is_any_required {
      add_to_matches(edit matches, postings, wanted)
    } else {
      matches = united(matches, postings, factor_of(wanted.weight))
      is_any_required = wanted.is_required
    }
  }

  // The items that have been removed go to a spare district past the end.
  spare = root.districts.size.round_up(row_size)
  var best_estimates = List.filled(spare + 1, nothing), first_links = List.filled(spare + 1, u32(0))
  for each in matches.first_items(lookahead) { root.slots.prefetch(each.number) }
  links = List.filled_by(matches.size, at => {
    root.slots.prefetch(matches[min(at + lookahead, matches.size - 1)].number)
    Match { number, estimate } = matches[at]
    slot = root.slots[number]
    index = min(district_of(slot), spare)
    best_estimates[index] = greater(best_estimates[index], estimate)
    Link {
      next: replace(edit first_links[index], u32(at + 1)),
      place: u32(place_of(slot)),
      estimate,
    }
  })

  RareItems { is_any_required, best_estimates, first_links, links }
}

// Merges two lists that are in order of number. No branch could be predicted, so it has none.
fn united(matches: [Match], postings: [Posting], factor: F32) -> List<Match> {
  var all = List<Match>(), ours = 0, theirs = 0
  all.reserve(matches.size + postings.size)
  while ours < matches.size and theirs < postings.size {
    (our, their) = (matches[ours], match_of(postings[theirs], factor))
    (is_ours, is_theirs) = (u32(our.number <= their.number), u32(their.number <= our.number))
    estimate = kept_if(is_ours, our.estimate) + kept_if(is_theirs, their.estimate)
    all.push(Match { number: min(our.number, their.number), estimate })
    ours += is_ours
    theirs += is_theirs
  }

  all.extend(matches[ours..])
  for posting in postings[theirs..] { all.push(match_of(posting, factor)) }
  all
}

inline fn match_of(posting: Posting, factor: F32) -> Match {
  Match { number: posting.number(), estimate: factor * ceiling_of(posting.level) }
}

inline fn kept_if(flag: u32, estimate: F32) -> F32 { [F32(0), estimate][flag] }

// Adds a term's part to the matches that have it. If it's required, it drops the others.
fn add_to_matches(edit matches: List<Match>, postings: [Posting], wanted: Wanted) {
  factor = factor_of(wanted.weight)
  var rest = postings, kept = 0
  for at in 0..matches.size {
    Match { number, estimate } = matches[at]
    rest = from_number(rest, number)
    if rest.first() is some(posting) and posting.number() == number {
      matches[kept] = Match { number, estimate: estimate + match_of(posting, factor).estimate }
      kept += 1
    } else if not wanted.is_required {
      kept += 1
    }
  }

  matches.truncate(kept)
}

// Skips the postings with smaller numbers, by strides and then by halves of one.
inline fn from_number(postings: [Posting], number: Number) -> [Posting] {
  stride = 16
  var at = 0
  while at + stride <= postings.size and postings[at + stride - 1].number() < number {
    at += stride
  }

  for step in [8, 4, 2, 1] {
    if at + step <= postings.size { at += step * Int(postings[at + step - 1].number() < number) }
  }

  postings[at..]
}

// Calls `visit` with the place and the estimate of each of the items in a district.
pub inline fn RareItems.each_in(self, index: Int, visit: fn(Place, F32)) {
  var next = @first_links[index]
  while next != 0 {
    link = @links[next - 1]
    visit(Place(link.place), link.estimate)
    next = link.next
  }
}
