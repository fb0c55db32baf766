// Turns the postings of a query's rare terms into their part of each district's summary.

part lemmas/rare

import ./entry { Weight }
import ./estimate { a_product_is_close, factor_of, greater, nothing, row_size }
import ./goal { Goal, a_close_part_is_worth_its_word, is_rare }
import ./inquiry { Inquiry }
import ./level { ceiling_of, ceilings_rise, reaches }
import ./points {
  a_higher_estimate_is_worth_more, a_sum_loses_little, every_sum_loses_little, rounding,
}
import ./root { Posting, Root, are_in_order, district_of, has_posting, nowhere, place_of }
import ./store { Number }
import ./wanted { Wanted }

const lookahead = 24

// Searching the matches for one item takes about as long as going through this many of them.
const steps_per_search = 16

// An item, and an estimate of what the rare terms add to its score.
data Match { number: Number, estimate: F32 }

// The same, in a chain of those in one district. `next` counts from 1, and is 0 at the end.
pub data Link { next: u32, place: u32, estimate: F32 }

// The items that have one of the rare terms, and every one that's required.
pub type RareItems {
  pub readonly is_any_required: Bool,
  // By district, padded to whole rows.
  pub readonly best_estimates: List<F32>,
  pub readonly first_links: List<u32>,
  pub readonly links: List<Link>,
  // Each link's item.
  pub readonly numbers: ProofOnly<List<Number>>,
}

pub spec fn RareItems.has(self, number: Int) -> Bool {
  any each in @numbers { each == number }
}

// No item is there twice, and none that's a result with a rare term is missing or underestimated.
pub spec fn RareItems.is_for(self, inquiry: Inquiry) -> Bool {
  @numbers.all_distinct(number => number)
    and @numbers.size == @links.size
    and are_chained(@links, @first_links, @best_estimates, @numbers, inquiry.root)
    and (every at, number in @numbers {
      if inquiry.goal(number) is some(goal) and goal.slot != nowhere {
        goal.is_met(@links[at].estimate, inquiry.rare_points(goal))
      }
    })
    and every number: Int {
      if inquiry.goal(number) is some(goal) and goal.slot != nowhere and not @has(number) {
        inquiry.has_no_rare_term(goal) and not @is_any_required
      }
    }
}

// Of the links before `end`, this is the last that's in the district.
pub spec fn is_latest(next: Int, end: Int, index: Int, numbers: [Number], root: Root) -> Bool {
  0 <= next <= end <= numbers.size
    and (next == 0 or home_of(numbers[next - 1], root) == index)
    and every at in next..end { home_of(numbers[at], root) != index }
}

pub spec fn home_of(number: Number, root: Root) -> Int {
  district_of(root.slots.get(number) else nowhere)
}

pub fn RareItems.new(inquiry: Inquiry) -> RareItems {
  claim result.is_for(inquiry)

  (matches, is_any_required) = matches_for(inquiry)
  chained(matches, is_any_required, inquiry.root)
}

inline fn matches_for(inquiry: Inquiry) -> (List<Match>, Bool) {
  claim are_ascending(result.0)
  claim every number: Int {
    if inquiry.goal(number) is some(goal) and goal.slot != nowhere {
      account_for(result.0, result.1, number, goal, inquiry.rare_words())
    }
  }

  // The required terms go first, so that each other list only has to be searched for their items.
  root = inquiry.root
  var words =
    inquiry.words.filter(wanted => wanted.term is some(term) and root.column_of(term) == 0)
  for wanted in words { postings_for(wanted, root).prefetch(0) }
  prove identical(words, inquiry.rare_words())
  words.sort_by(wanted => (not wanted.is_required, postings_for(wanted, root).size))
  proof permutation_has_same_items(words, inquiry.rare_words())

  is_any_required = words.first() is some(first) and first.is_required
  united_count = if is_any_required { 1 } else { words.size }
  var matches = having_any(inquiry, words[..united_count])
  for at in united_count..words.size {
    invariant are_ascending(matches)
    invariant every number: Int {
      if inquiry.goal(number) is some(goal) and goal.slot != nowhere {
        account_for(matches, is_any_required, number, goal, words[..at])
      }
    }

    spec before = matches
    wanted = words[at]
    postings = postings_for(wanted, root)
    if wanted.is_required or postings.size * steps_per_search >= matches.size {
      add_to_matches(edit matches, postings, wanted)
    } else {
      add_to_a_few_matches(edit matches, postings, wanted.weight)
    }

    prove every number: Int {
      if inquiry.goal(number) is some(goal) and goal.slot != nowhere {
        account_for(matches, is_any_required, number, goal, words[..at] + [wanted])
      }
    } by {
      another_word_is_accounted_for(inquiry, number, words[..at], wanted, postings, before, matches)
    }

    prove identical(words[..at] + [wanted], words[..at + 1])
  }

  prove identical(words[..words.size], words)
  prove every number: Int {
    if inquiry.goal(number) is some(goal) {
      goal.points_in(words) == goal.points_in(inquiry.rare_words())
    }
  } by {
    if inquiry.goal(number) is some(goal) {
      any_order_has_the_same_points(goal, words, inquiry.rare_words())
    }
  }

  (matches, is_any_required)
}

// Returns the items that have any of some rare terms. Merging by halves copies each posting a few
// times, where merging a term at a time would copy it once for each later term.
// allow(deep-input): each level halves the terms.
fn having_any(inquiry: Inquiry, words: [Wanted]) -> List<Match> {
  proved require every wanted in words { is_rare(inquiry.root, wanted) }
  decreases words.size
  claim are_ascending(result)
  claim every number: Int {
    if inquiry.goal(number) is some(goal) and goal.slot != nowhere {
      add_up(result, number, goal, words)
    }
  }

  if words.is_empty() { return [] }
  if words.size == 1 { return having(inquiry, words[0]) }

  half = words.size / 2
  (left, right) = (having_any(inquiry, words[..half]), having_any(inquiry, words[half..]))
  all = united(left, right)
  prove every number: Int {
    if inquiry.goal(number) is some(goal) and goal.slot != nowhere {
      add_up(all, number, goal, words[..half] + words[half..])
    }
  } by {
    if inquiry.goal(number) is some(goal) and goal.slot != nowhere {
      the_halves_add_up(goal, number, left, words[..half], right, words[half..], all)
    }
  }

  all
}

inline fn having(inquiry: Inquiry, wanted: Wanted) -> List<Match> {
  proved require is_rare(inquiry.root, wanted)
  claim are_ascending(result)
  claim every number: Int {
    if inquiry.goal(number) is some(goal) and goal.slot != nowhere {
      add_up(result, number, goal, [wanted])
    }
  }

  postings = postings_for(wanted, inquiry.root)
  matches = postings.map(posting => match_of(posting, wanted.weight))
  prove every number: Int {
    if inquiry.goal(number) is some(goal) and goal.slot != nowhere {
      add_up(matches, number, goal, [wanted])
    }
  } by {
    one_term_adds_up(inquiry, number, wanted, postings, matches)
  }

  matches
}

inline fn postings_for(wanted: Wanted, root: Root) -> [Posting] {
  from root
  claim wanted.term is some(term) and term < root.postings.size and result == root.postings[term]

  root.postings[wanted.term else panic("a rare term has an id")]
}

// Sorts the matches into their districts.
inline fn chained(matches: [Match], is_any_required: Bool, root: Root) -> RareItems {
  proved require are_ascending(matches) and root.is_valid()
  claim result.is_any_required == is_any_required
  claim result.links.size == matches.size and result.numbers.size == matches.size
  claim every at, each in matches {
    result.numbers[at] == each.number and identical(result.links[at].estimate, each.estimate)
  }

  claim are_chained(result.links, result.first_links, result.best_estimates, result.numbers, root)

  // The items that have been removed go to a spare district past the end.
  spare = root.districts.size.round_up(row_size)
  var best_estimates = List.filled(spare + 1, nothing), first_links = List.filled(spare + 1, u32(0))
  for each in matches.first_items(lookahead) { root.slots.prefetch(each.number) }
  spec numbers = matches.map(each => each.number)
  var links = List<Link>()
  links.reserve(matches.size)
  for at, each in matches {
    invariant links.size == at
      and every k, link in links { identical(link.estimate, matches[k].estimate) }

    root.slots.prefetch(matches[min(at + lookahead, matches.size - 1)].number)
    slot = root.slots[each.number]
    index = min(district_of(slot), spare)
    best_estimates[index] = greater(best_estimates[index], each.estimate)
    next = replace(edit first_links[index], u32(at + 1))
    links.push(Link { next, place: u32(place_of(slot)), estimate: each.estimate })
  }

  RareItems { is_any_required, best_estimates, first_links, links, numbers: proof_only(numbers) }
}

// Merges two lists that are in order of number. No branch could be predicted, so it has none.
fn united(left: [Match], right: [Match]) -> List<Match> {
  proved require are_ascending(left) and are_ascending(right)
  claim are_ascending(result) and every each in result { unites(each, left, right) }
  claim every our in left { has_match(result, our.number) }
  claim every their in right { has_match(result, their.number) }

  var all = List<Match>(), ours = 0, theirs = 0
  all.reserve(left.size + right.size)
  while ours < left.size and theirs < right.size {
    invariant has_united(all, left, ours, right, theirs)

    (our, their) = (left[ours], right[theirs])
    (is_ours, is_theirs) = (u32(our.number <= their.number), u32(their.number <= our.number))
    estimate = kept_if(is_ours, our.estimate) + kept_if(is_theirs, their.estimate)
    proof every_sum_loses_little()
    all.push(Match { number: min(our.number, their.number), estimate })
    ours += is_ours
    theirs += is_theirs
  }

  all.extend(left[ours..])
  all.extend(right[theirs..])
  all
}

inline fn match_of(posting: Posting, weight: Weight) -> Match {
  claim result.number == posting.number() and result.estimate >= 0.0
  claim identical(result.estimate, estimate_for(posting, weight))

  proof a_product_is_close(weight, ceiling_of(posting.level), 0.0)

  Match { number: posting.number(), estimate: factor_of(weight) * ceiling_of(posting.level) }
}

inline fn kept_if(flag: u32, estimate: F32) -> F32 { [F32(0), estimate][flag] }

// Adds a term's part to the matches that have it. If it's required, it drops the others.
fn add_to_matches(edit matches: List<Match>, postings: [Posting], wanted: Wanted) {
  proved require are_ascending(matches) and are_in_order(postings)
  claim are_ascending(matches)
    and every each in matches { merges(each, old matches, postings, wanted.weight) }
  claim every each in matches { has_match(old matches, each.number) }
  claim every our in old matches {
    has_match(matches, our.number) or is_dropped(our, postings, wanted)
  }

  var passed = 0, kept = 0
  for at in 0..matches.size {
    invariant matches.size == old matches.size
      and 0 <= kept <= at
      and (wanted.is_required or kept == at)
    invariant every k in at..matches.size { identical(matches[k], (old matches)[k]) }
    invariant every k in at..matches.size {
      every posting in postings[..passed] { posting.number() < matches[k].number }
    }

    invariant are_ascending(matches[..kept]) and every each in matches[..kept] {
      merges(each, old matches, postings, wanted.weight)
        and has_match((old matches)[..at], each.number)
    }

    Match { number, estimate } = matches[at]
    passed = first_from(postings, passed, number)
    if postings.get(passed) is some(posting) and posting.number() == number {
      matches[kept] = Match {
        number,
        estimate: estimate + match_of(posting, wanted.weight).estimate,
      }

      kept += 1
    } else if not wanted.is_required {
      kept += 1
    }
  }

  matches.truncate(kept)
}

// The same for a preferred term, but it goes through the postings, and searches the matches.
fn add_to_a_few_matches(edit matches: [Match], postings: [Posting], weight: Weight) {
  proved require are_ascending(matches) and are_in_order(postings)
  claim are_ascending(matches)
    and every each in matches { merges(each, old matches, postings, weight) }
  claim every at, each in matches { each.number == (old matches)[at].number }

  for done, posting in postings {
    invariant every at, each in matches {
      is_raised(each, (old matches)[at], postings[..done], weight)
    }

    at = matches.partition_point(each => each.number < posting.number())
    if at < matches.size and matches[at].number == posting.number() {
      matches[at].estimate += match_of(posting, weight).estimate
    }
  }

  proof every_sum_loses_little()
}

// Skips the postings with smaller numbers, by strides and then by halves of one.
inline fn first_from(postings: [Posting], start: Int, number: Number) -> Int {
  proved require are_in_order(postings) and 0 <= start <= postings.size
  proved require every posting in postings[..start] { posting.number() < number }
  claim start <= result <= postings.size
  claim every at, posting in postings { (posting.number() < number) == (at < result) }

  stride = 16
  var at = start
  while at + stride <= postings.size and postings[at + stride - 1].number() < number {
    at += stride
  }

  for step in [8, 4, 2, 1] {
    if at + step <= postings.size { at += step * Int(postings[at + step - 1].number() < number) }
  }

  at
}
