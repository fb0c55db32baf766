// A k-d tree in which every node has a summary of the entries beneath it.
//
// A fork cuts its entries into equal slabs along their longer side. A node that a change leaves
// out of shape is rebuilt, as in a scapegoat tree, so the depth is logarithmic in whatever order
// the changes come.

import sorted
import ./geometry { Area, Position }
import ./summary { Entry, Summary, TermId, Weight }

const leaf_capacity = 48
const fanout = 6

pub type Node {
  pub readonly summary: Summary,
  pub readonly size: Size,
  pub readonly contents: Contents,
}
  // A node's summary covers every entry beneath it, at any depth.
  claim covers_all(@summary, @contents)

pub type Contents = leaf(List<Entry>) | fork(Cuts, List<Node>)

// Says which child of a fork an entry belongs to. Each child but the first starts at one of the
// keys.
pub type Cuts { axis: Axis, keys: List<SortKey> }

type Axis = x | y

// The id is part of the key, so that entries at one position can be divided too.
type SortKey = (F64, F64, Int)

fn Axis.key(self, position: Position, id: Int) -> SortKey {
  match self {
    :x => (position.x, position.y, id)
    :y => (position.y, position.x, id)
  }
}

fn Cuts.child_for(self, position: Position, id: Int) -> Size {
  key = @axis.key(position, id)
  @keys.count(start => start <= key)
}

pub fn Node.empty() -> Node {
  claim every entry: Entry { result.contents.copies_of(entry) == 0 }

  Node { summary: Summary.empty(), size: 0, contents: :leaf([]) }
}

// Adds an entry, whose id mustn't be in the tree already.
pub fn Node.insert(edit self, take entry: Entry) {
  claim every each: Entry {
    @contents.copies_of(each)
      == (old self).contents.copies_of(each) + Int(identical(each, old entry))
  }

  @summary.include(Area.at(entry.position), entry.id, entry.weights)
  @size += 1
  match edit @contents {
    :leaf(entries) => entries.push(entry)
    :fork(cuts, children) => children[cuts.child_for(entry.position, entry.id)].insert(entry)
  }

  if @is_out_of_shape() { @rebuild() }
}

// Takes out the entry that was inserted with this position and id, if there is one.
pub fn Node.remove(edit self, position: Position, id: Int) -> Entry? {
  claim if result is some(removed) { removed.id == id }
  claim every each: Entry {
    @contents.copies_of(each)
      == (old self).contents.copies_of(each) - Int(identical(some(each), result))
  }

  entry = match edit @contents {
    :leaf(entries) => entries.swap_remove(try entries.find_where(each => each.id == id))
    :fork(cuts, children) => try children[cuts.child_for(position, id)].remove(position, id)
  }

  @size -= 1
  tighten(edit @summary, @contents, entry)
  if @is_out_of_shape() { @rebuild() }
  entry
}

// Narrows a summary to the contents that are left. Only the removed entry's terms can have changed,
// so the cost doesn't depend on the size of the vocabulary.
fn tighten(edit summary: Summary, contents: Contents, removed: Entry) {
  proved require covers_all(summary, contents)
  claim covers_all(summary, contents)

  (summary.area, summary.least_id) = contents.extent()
  for term, weight in removed.weights {
    if summary.weights.get(term) is some(top) and top > weight { continue }
    match contents.top_weight(term) {
      some(top) => summary.weights[term] = top
      none => summary.weights.swap_remove(term)
    }
  }
}

// Returns the area that the contents lie in, and their least id.
fn Contents.extent(self) -> (Area, Int) {
  claim every entry: Entry {
    if @copies_of(entry) > 0 {
      result.0.encloses(Area.at(entry.position)) and result.1 <= entry.id
    }
  }

  var area = Area.empty(), least_id = Int.max_value()
  match self {
    :leaf(entries) => for entry in entries {
      area = area.joined(Area.at(entry.position))
      least_id = min(least_id, entry.id)
    }
    :fork(_, children) => for at, child in children {
      invariant every entry: Entry {
        if copies_in(children[..at], entry) > 0 {
          area.encloses(Area.at(entry.position)) and least_id <= entry.id
        }
      }

      area = area.joined(child.summary.area)
      least_id = min(least_id, child.summary.least_id)
    }
  }

  (area, least_id)
}

fn Contents.top_weight(self, term: TermId) -> Weight? {
  claim every entry: Entry {
    if @copies_of(entry) > 0 and entry.weights.get(term) is some(weight) {
      result is some(top) and weight <= top
    }
  }

  var top: Weight? = none
  match self {
    :leaf(entries) => for entry in entries { top = greater(top, entry.weights.get(term)) }
    :fork(_, children) => for at, child in children {
      invariant every entry: Entry {
        if copies_in(children[..at], entry) > 0 and entry.weights.get(term) is some(weight) {
          top is some(so_far) and weight <= so_far
        }
      }

      top = greater(top, child.summary.weights.get(term))
    }
  }

  top
}

fn greater(top: Weight?, other: Weight?) -> Weight? {
  weight = other else return top
  max(top else weight, weight)
}

// A fork lasts until it's well under a leaf's capacity, so that adding and removing one entry
// doesn't rebuild it each time.
fn Node.is_out_of_shape(self) -> Bool {
  match @contents {
    :leaf(_) => @size > leaf_capacity
    :fork(_, children) =>
      @size <= leaf_capacity / 2 or children.any(child => child.size > @size / 2)
  }
}

fn Node.rebuild(edit self) {
  claim every entry: Entry {
    @contents.copies_of(entry) == (old self).contents.copies_of(entry)
  }

  var entries = List<Entry>()
  move_entries(replace(edit self, Node.empty()), edit entries)
  self = build(entries)
}

// allow(deep-input): no child holds more than half of its parent's entries.
fn move_entries(take node: Node, edit into: List<Entry>) {
  claim terminates
  claim every entry: Entry {
    into.count_of(entry) == (old into).count_of(entry) + (old node).contents.copies_of(entry)
  }

  match take node.contents {
    :leaf(entries) => into.append(entries)
    :fork(_, children) => for child in take children { move_entries(child, edit into) }
  }
}

// Returns a balanced tree of the entries.
// allow(deep-input): each level divides the number of entries by the fanout.
fn build(take entries: List<Entry>) -> Node {
  decreases (entries.size, 1)
  claim terminates
  claim every entry: Entry {
    result.contents.copies_of(entry) == (old entries).count_of(entry)
  }

  size = entries.size
  contents: Contents = if size <= leaf_capacity { :leaf(entries) } else { divide(entries) }
  Node { summary: contents.summarize(), size, contents }
}

// Cuts the slabs off one at a time, starting with the last.
fn divide(take entries: List<Entry>) -> Contents {
  proved require entries.size > leaf_capacity
  decreases (entries.size, 0)
  claim every entry: Entry { result.copies_of(entry) == (old entries).count_of(entry) }

  axis = longer_axis(entries)
  var keys = List<SortKey>(), children = List<Node>()
  for slabs in reverse 2..fanout + 1 {
    invariant every entry: Entry {
      entries.count_of(entry) + copies_in(children, entry) == (old entries).count_of(entry)
    }

    start = entries.size - entries.size / slabs
    sorted.select_nth(edit entries, start, (a, b) => {
      axis.key(a.position, a.id) < axis.key(b.position, b.id)
    })

    keys.insert(0, axis.key(entries[start].position, entries[start].id))
    children.insert(0, build(entries.split_off(start)))
  }

  entries.shrink_to_fit()
  children.insert(0, build(entries))
  :fork(Cuts { axis, keys }, children)
}

fn longer_axis(entries: [Entry]) -> Axis {
  var area = Area.empty()
  for entry in entries { area = area.joined(Area.at(entry.position)) }
  if area.high.x - area.low.x >= area.high.y - area.low.y { :x } else { :y }
}

fn Contents.summarize(self) -> Summary {
  claim covers_all(result, self)

  var all = Summary.empty()
  match self {
    :leaf(entries) => for entry in entries {
      all.include(Area.at(entry.position), entry.id, entry.weights)
    }
    :fork(_, children) => for at, child in children {
      invariant every entry: Entry {
        if copies_in(children[..at], entry) > 0 { all.covers_entry(entry) }
      }

      all.include(child.summary.area, child.summary.least_id, child.summary.weights)
    }
  }

  all
}

// How many times an entry is in the leaves.
pub spec fn Contents.copies_of(self, entry: Entry) -> Int {
  claim result >= 0

  match self {
    :leaf(entries) => entries.count_of(entry)
    :fork(_, children) => children.sum(child => child.contents.copies_of(entry))
  }
}

spec fn copies_in(children: [Node], entry: Entry) -> Int {
  children.sum(child => child.contents.copies_of(entry))
}

pub spec fn covers_all(summary: Summary, contents: Contents) -> Bool {
  every entry: Entry {
    if contents.copies_of(entry) > 0 { summary.covers_entry(entry) }
  }
}
