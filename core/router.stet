// Chooses the district that a new item joins, by a k-d tree of cuts.
//
// A district's summary covers whatever it's given, so no answer depends on this choice. It only
// keeps districts compact, and so it can be redrawn without moving any item.

import sorted
import ./geometry { Area, Axis, Position }

// A position goes to `sides[0]` if it's before the cut, and otherwise to `sides[1]`.
data Cut { at: F64, axis: Axis, sides: [Link; 2] }

// A district's number, or else the bitwise inverse of a cut's.
type Link = i32

pub type Router { root: Link, cuts: List<Cut> }

// Sends everything to district 0.
pub fn Router.new() -> Router { Router { root: 0, cuts: [] } }

fn Cut.side_for(self, position: Position) -> Int { Int(position.along(@axis) >= @at) }

pub fn Router.district_for(self, position: Position) -> Int {
  var link = @root
  while link < 0 {
    cut = @cuts[~link]
    link = cut.sides[cut.side_for(position)]
  }

  link
}

// Cuts the district that `inside` goes to. What's past the cut goes to a new district, whose number
// is the next. Returns false if that leaves the router too deep, so that it should be redrawn.
pub fn Router.divide(edit self, inside: Position, axis: Axis, at: F64) -> Bool {
  cut_link = ~Link(@cuts.size)
  var link = @root, depth = 0
  if link >= 0 { @root = cut_link }
  while link < 0 {
    edit cut = @cuts[~link]
    side = cut.side_for(inside)
    link = cut.sides[side]
    if link >= 0 { cut.sides[side] = cut_link }
    depth += 1
  }

  @cuts.push(Cut { at, axis, sides: [link, Link(@cuts.size + 1)] })
  depth <= 2 * u64(@cuts.size).bit_width() + 4
}

// Returns a balanced router, given a position in each district.
pub fn Router.among(centers: [Position]) -> Router {
  require not centers.is_empty()

  var router = Router.new()
  var districts = List.filled_by(centers.size, at => (centers[at], Link(at)))
  router.root = router.separate(edit districts)
  router
}

// allow(deep-input): each level halves the districts.
fn Router.separate(edit self, edit districts: [(Position, Link)]) -> Link {
  require not districts.is_empty()
  decreases districts.size

  if districts.size == 1 { return districts[0].1 }

  var area = Area.empty()
  for (center, _) in districts { area = area.joined(Area.at(center)) }
  axis = area.longer_axis()
  half = districts.size / 2
  sorted.select_nth(edit districts, half, (a, b) => a.0.along(axis) < b.0.along(axis))

  var before = area.low.along(axis)
  for (center, _) in districts[..half] { before = max(before, center.along(axis)) }
  at = (before + districts[half].0.along(axis)) / 2.0
  sides = [@separate(edit districts[..half]), @separate(edit districts[half..])]
  @cuts.push(Cut { at, axis, sides })
  ~Link(@cuts.size - 1)
}
