// Positions on the survey grid, and how far along a transect's line they are, or to one side of it.
// It's all done in whole numbers, so a result never depends on how floating point rounds.
must not panic

import bytes { Bytes }

// In millimetres. 100,000 km covers any projected grid, even with a zone number before the easting.
pub const max_coordinate = 100_000_000_000

// How far a transect may reach along each axis of the grid, in millimetres. That's 10 km.
const max_span = 10_000_000

pub type Coordinate = Int where -max_coordinate <= it <= max_coordinate
type Span = Int where -max_span <= it <= max_span

// In centimetres from a transect's landward end. The longest transect is about 14.1 km.
pub type Distance = Int where 0 <= it <= 1_500_000

pub data Position { easting: Coordinate, northing: Coordinate }

// A line starts at its landward end, and its seaward end is `east` and `north` from there.
pub type Line { start: Position, east: Span, north: Span } where east != 0 or north != 0

pub Position is Bytes
pub Line is Bytes

// Returns none if the ends are the same, or too far apart.
pub fn Line.between(landward: Position, seaward: Position) -> Line? {
  // Any two different ends are accepted, if they're within 10 km of each other along both axes.
  claim (result is not none)
    == (landward != seaward
      and -10_000_000 <= seaward.easting - landward.easting <= 10_000_000
      and -10_000_000 <= seaward.northing - landward.northing <= 10_000_000)

  claim if result is some(line) {
    line.start == landward
      and line.start.easting + line.east == seaward.easting
      and line.start.northing + line.north == seaward.northing
  }

  east = try Span.of(seaward.easting - landward.easting)
  north = try Span.of(seaward.northing - landward.northing)
  if east == 0 and north == 0 { return none }
  Line { start: landward, east, north }
}

pub type End = landward | seaward

// A position is off one end of a transect, by this much along its line.
pub data Miss { end: End, centimetres: Int }

// Returns how far along the transect a position is, measured at the nearest point on its line.
// Rounding comes first, so a position that's less than half a centimetre out isn't a miss of 0.
pub fn Line.locate(self, position: Position) -> Distance fails Miss {
  spec measured = @along(position)

  // **Ends.** A position is accepted exactly when it's between the ends, which count as inside.
  claim succeeds == (0 <= measured <= @length())
  claim if succeeds { result == measured }
  claim if measured < 0 {
    fails Miss(miss) and miss.end is :landward and miss.centimetres == -measured
  }

  claim if measured > @length() {
    fails Miss(miss) and miss.end is :seaward and miss.centimetres == measured - @length()
  }

  distance = @along(position)
  length = @length()
  if distance < 0 { fail Miss { end: :landward, centimetres: -distance } }
  if distance > length { fail Miss { end: :seaward, centimetres: distance - length } }
  distance
}

// A walker who stands on either of the ends that the coordinator gave is never turned away.
pub proof fn ends_are_on_the_line(landward: Position, seaward: Position) {
  claim if Line.between(landward, seaward) is some(line) {
    line.locate(landward) == 0
      and line.locate(seaward) == line.length()
      and line.offset(landward) == 0
      and line.offset(seaward) == 0
  }
}

// In whole centimetres.
pub fn Line.length(self) -> Distance {
  claim is_nearest_centimetre(result, @squared_length(), @squared_length())

  nearest_centimetre(@squared_length(), @squared_length())
}

// In whole centimetres, which are negative behind the landward end.
pub fn Line.along(self, position: Position) -> Int {
  spec dot =
    (position.easting - @start.easting) * @east + (position.northing - @start.northing) * @north

  // **Distances.** It's the projection onto the line, to the nearest centimetre.
  claim if dot >= 0 { is_nearest_centimetre(result, dot, @squared_length()) }
  claim if dot < 0 { is_nearest_centimetre(-result, -dot, @squared_length()) }

  east = position.easting - @start.easting
  north = position.northing - @start.northing
  proof projection_stays_on_the_grid(east, north, @east, @north)
  product = east * @east + north * @north
  size = nearest_centimetre(product.abs(), @squared_length())
  if product < 0 { -size } else { size }
}

// How far a position is from the line, at right angles and on either side, in whole centimetres.
pub fn Line.offset(self, position: Position) -> Int {
  spec cross =
    (position.easting - @start.easting) * @north - (position.northing - @start.northing) * @east

  // **Offsets.** It's the projection onto a line at right angles, to the nearest centimetre.
  claim is_nearest_centimetre(result, cross, @squared_length())

  east = position.easting - @start.easting
  north = position.northing - @start.northing
  proof projection_stays_on_the_grid(east, north, @north, -@east)
  nearest_centimetre((east * @north - north * @east).abs(), @squared_length())
}

// Whether a position is less than `millimetres` from the line. This goes by Pythagoras and not by
// `offset`, with both sides multiplied by the squared length.
pub spec fn Line.passes_within(self, millimetres: Int, position: Position) -> Bool {
  east = position.easting - @start.easting
  north = position.northing - @start.northing
  dot = east * @east + north * @north
  (east * east + north * north) * @squared_length() - dot * dot
    < millimetres * millimetres * @squared_length()
}

// A position is less than half a centimetre beyond any limit that its offset is within.
pub proof fn offset_bounds_the_gap(line: Line, position: Position, limit: Int) {
  require line.offset(position) <= limit
  claim line.passes_within(10 * limit + 5, position)

  spec east = position.easting - line.start.easting
  spec north = position.northing - line.start.northing
  spec dot = east * line.east + north * line.north
  spec cross = east * line.north - north * line.east
  spec high = 10 * line.offset(position) + 5
  prove (east * east + north * north) * line.squared_length() - dot * dot == cross * cross
  prove cross * cross < high * high * line.squared_length()
}

fn Line.squared_length(self) -> Int {
  claim result == @east * @east + @north * @north

  @east * @east + @north * @north
}

// Whether dot / sqrt(squared_length) millimetres is at most 5 below `centimetres`, and less than 5
// above. Both sides are squared, to leave out the root.
spec fn is_nearest_centimetre(centimetres: Int, dot: Int, squared_length: Int) -> Bool {
  low = 10 * centimetres - 5
  high = 10 * centimetres + 5
  centimetres >= 0
    and (centimetres == 0 or low * low * squared_length <= dot * dot)
    and dot * dot < high * high * squared_length
}

// No two positions are this many centimetres apart.
const beyond_the_grid = 30_000_000_000

// A projection is no longer than what's projected, which is the Cauchy-Schwarz inequality.
proof fn projection_stays_on_the_grid(east: Int, north: Int, line_east: Int, line_north: Int) {
  require -2 * max_coordinate <= east <= 2 * max_coordinate
  require -2 * max_coordinate <= north <= 2 * max_coordinate

  spec dot = east * line_east + north * line_north
  spec squared_length = line_east * line_east + line_north * line_north
  claim dot * dot <= 8 * max_coordinate * max_coordinate * squared_length

  spec cross = east * line_north - north * line_east
  spec squared_offset = east * east + north * north

  // By Pythagoras, the offset splits into a part along the line and a part across it.
  prove dot * dot + cross * cross == squared_offset * squared_length
  prove cross * cross >= 0 and squared_length >= 0
  prove squared_offset <= 8 * max_coordinate * max_coordinate
}

// Rounds dot / sqrt(squared_length) millimetres to centimetres, by a binary search.
fn nearest_centimetre(dot: Int, squared_length: Int) -> Int {
  require 0 <= dot <= 4 * max_coordinate * max_span
  require 1 <= squared_length <= 2 * max_span * max_span
  require not rounds_up_to(beyond_the_grid, dot, squared_length)
  claim result < beyond_the_grid and is_nearest_centimetre(result, dot, squared_length)

  var reached = 0, missed = beyond_the_grid
  while missed - reached > 1 {
    // The answer is at least `reached`, and less than `missed`.
    invariant (reached == 0 or rounds_up_to(reached, dot, squared_length))
      and not rounds_up_to(missed, dot, squared_length)

    middle = (reached + missed) / 2
    if rounds_up_to(middle, dot, squared_length) { reached = middle } else { missed = middle }
  }

  reached
}

fn rounds_up_to(centimetres: Int, dot: Int, squared_length: Int) -> Bool {
  require 1 <= centimetres <= beyond_the_grid
  require 1 <= squared_length <= 2 * max_span * max_span

  threshold = i128(10 * centimetres - 5)
  threshold * threshold * squared_length <= i128(dot) * dot
}
