// Positions in the plane, and the rectangles that enclose them.

part lemmas/geometry

// The limit keeps the squares of distances far from overflowing. It also rules out a NaN.
pub const max_coordinate = 1e20

pub type Coordinate = F64 where -max_coordinate <= it <= max_coordinate

// The longest possible distance is a little under this limit.
pub type Distance = F64 where 0.0 <= it <= 3e20

// Under this, a distance's squares may underflow, so its sides are magnified first.
const tiny = 1e-150

// This is 2^563, so it scales without rounding, and gives even the least F64 a normal square.
const magnifier = 3.019169939857233e169

pub data Position { x: Coordinate, y: Coordinate }

pub type Axis = x | y

pub fn Position.along(self, axis: Axis) -> Coordinate { [@x, @y][Int(axis)] }

// A rectangle that includes its edges.
pub data Area { low: Position, high: Position }

// Its corners are inside out, so that joining it to an area gives that area.
pub fn Area.empty() -> Area {
  Area {
    low: Position { x: max_coordinate, y: max_coordinate },
    high: Position { x: -max_coordinate, y: -max_coordinate },
  }
}

pub fn Area.at(position: Position) -> Area { Area { low: position, high: position } }

// Returns the smallest area that encloses both.
pub fn Area.joined(self, other: Area) -> Area {
  claim result.encloses(self) and result.encloses(other)

  Area {
    low: Position { x: min(@low.x, other.low.x), y: min(@low.y, other.low.y) },
    high: Position { x: max(@high.x, other.high.x), y: max(@high.y, other.high.y) },
  }
}

pub fn Area.center(self) -> Position {
  Position { x: (@low.x + @high.x) / 2.0, y: (@low.y + @high.y) / 2.0 }
}

pub fn Area.longer_axis(self) -> Axis {
  if @high.x - @low.x >= @high.y - @low.y { :x } else { :y }
}

// Returns the distance to the area's nearest point. Items and branches are both measured by this,
// so that rounding can't put a branch further away than an item inside it. It doesn't use `hypot`,
// which isn't known to grow with its arguments in the last digit.
pub fn Area.distance_from(self, origin: Position) -> Distance {
  claim never panics

  across = gap(origin.x, @low.x, @high.x)
  up = gap(origin.y, @low.y, @high.y)
  proof a_hypotenuse_is_in_range(across, up)
  length = length_of(across, up)
  if length >= tiny { return length }

  // The `min` keeps it from rounding past a length that wasn't magnified.
  min(length_of(across * magnifier, up * magnifier) / magnifier, tiny)
}

inline fn length_of(across: F64, up: F64) -> F64 { (across * across + up * up).sqrt() }

// The square of `distance_from`, without the steps that `max` takes for a NaN or a negative zero.
pub inline fn Area.squared_distance_from(self, origin: Position) -> F64 {
  across = quick_gap(origin.x, @low.x, @high.x)
  up = quick_gap(origin.y, @low.y, @high.y)
  across * across + up * up
}

inline fn quick_gap(at: F64, low: F64, high: F64) -> F64 {
  outside = if low - at > at - high { low - at } else { at - high }
  if outside > 0.0 { outside } else { 0.0 }
}

pub inline fn Position.squared_distance_from(self, origin: Position) -> F64 {
  (@x - origin.x) * (@x - origin.x) + (@y - origin.y) * (@y - origin.y)
}

// Returns how far a distance reaches past the edge of a circle, or 0 if it doesn't.
pub inline fn distance_beyond(radius: Distance, distance: Distance) -> Distance {
  max(distance - radius, 0.0)
}

// The square of `distance_beyond`, from that of the distance. It errs low, since a small error in a
// distance is a large one in the little that's left of it just past the edge.
pub inline fn square_beyond(radius: Distance, square: F64) -> F64 {
  outside = square.sqrt() * (1.0 - 1e-9) - 1e-27 - radius
  if outside > 0.0 { outside * outside } else { 0.0 }
}

// Returns how far a coordinate is outside a range.
fn gap(at: Coordinate, low: Coordinate, high: Coordinate) -> F64 {
  max(max(low - at, at - high), 0.0)
}

pub spec fn Position.straight_line_to(self, other: Position) -> F64 {
  claim 0.0 <= result <= 3e20

  (across, up) = (apart(@x, other.x), apart(@y, other.y))
  proof a_hypotenuse_is_in_range(across, up)
  hypotenuse(across, up)
}

spec fn hypotenuse(across: F64, up: F64) -> F64 {
  plain = (across * across + up * up).sqrt()
  (wide, high) = (across * magnifier, up * magnifier)
  if plain >= tiny { plain } else { min((wide * wide + high * high).sqrt() / magnifier, tiny) }
}

spec fn apart(a: Coordinate, b: Coordinate) -> F64 {
  if a > b { a - b } else { b - a }
}

pub spec fn Area.encloses(self, inner: Area) -> Bool {
  @low.x <= inner.low.x
    and inner.high.x <= @high.x
    and @low.y <= inner.low.y
    and inner.high.y <= @high.y
}

// The distance to an area that's a single point is the straight line to it.
pub proof fn distance_to_a_point(position: Position, origin: Position) {
  claim Area.at(position).distance_from(origin) == position.straight_line_to(origin)

  gap_to_a_point(origin.x, position.x)
  gap_to_a_point(origin.y, position.y)
  (across, up) = (gap(origin.x, position.x, position.x), gap(origin.y, position.y, position.y))
  a_hypotenuse_rises(across, up, apart(position.x, origin.x), apart(position.y, origin.y))
  a_hypotenuse_rises(apart(position.x, origin.x), apart(position.y, origin.y), across, up)
}

pub proof fn only_the_same_position_is_no_distance_away(position: Position, origin: Position) {
  claim (position.straight_line_to(origin) == 0.0) == (position == origin)

  only_the_same_coordinate_is_not_apart(position.x, origin.x)
  only_the_same_coordinate_is_not_apart(position.y, origin.y)
  only_no_sides_have_no_hypotenuse(apart(position.x, origin.x), apart(position.y, origin.y))
}

// Even after rounding, an area is no further away than anything inside it.
pub proof fn enclosing_is_no_further(outer: Area, inner: Area, origin: Position) {
  require outer.encloses(inner)
  claim outer.distance_from(origin) <= inner.distance_from(origin)

  wider_is_no_further(origin.x, outer.low.x, outer.high.x, inner.low.x, inner.high.x)
  wider_is_no_further(origin.y, outer.low.y, outer.high.y, inner.low.y, inner.high.y)
  a_hypotenuse_rises(
    gap(origin.x, outer.low.x, outer.high.x),
    gap(origin.y, outer.low.y, outer.high.y),
    gap(origin.x, inner.low.x, inner.high.x),
    gap(origin.y, inner.low.y, inner.high.y),
  )
}

// The square may stand in for the distance's in an estimate, since it's hardly any greater.
pub spec fn is_no_further(square: F64, distance: Distance) -> Bool {
  0.0 <= square <= 1e41 and square <= distance * distance * 1.000000001 + 1e-55
}

pub proof fn a_position_is_no_further(position: Position, origin: Position) {
  claim is_no_further(position.squared_distance_from(origin), position.straight_line_to(origin))

  a_square_of_a_difference(position.x, origin.x)
  a_square_of_a_difference(position.y, origin.y)
  (across, up) = (apart(position.x, origin.x), apart(position.y, origin.y))
  (x, y) = (position.x - origin.x, position.y - origin.y)
  squares_add_up(x * x, y * y, across, up)
  a_hypotenuse_squares_back(position.squared_distance_from(origin), across, up)
}

pub proof fn an_area_is_no_further(area: Area, position: Position, origin: Position) {
  require area.encloses(Area.at(position))
  claim is_no_further(area.squared_distance_from(origin), position.straight_line_to(origin))

  a_quick_gap_is_no_wider(origin.x, area.low.x, area.high.x, position.x)
  a_quick_gap_is_no_wider(origin.y, area.low.y, area.high.y, position.y)
  (across, up) = (apart(position.x, origin.x), apart(position.y, origin.y))
  x = quick_gap(origin.x, area.low.x, area.high.x)
  y = quick_gap(origin.y, area.low.y, area.high.y)
  shorter_sides_add_up(x, y, across, up)
  a_hypotenuse_squares_back(area.squared_distance_from(origin), across, up)
}

// Even after rounding, a shorter distance reaches no further past a wider circle.
pub proof fn nearer_is_no_further_beyond(
  wide: Distance,
  near: Distance,
  narrow: Distance,
  far: Distance,
) {
  require narrow <= wide, near <= far
  claim distance_beyond(wide, near) <= distance_beyond(narrow, far)
}

pub proof fn a_square_beyond_is_no_further(radius: Distance, square: F64, distance: Distance) {
  require is_no_further(square, distance)
  claim is_no_further(square_beyond(radius, square), distance_beyond(radius, distance))
  claim if radius == 0.0 { is_no_further(square, distance_beyond(radius, distance)) }

  a_lowered_root_is_no_further(square, distance)
}
