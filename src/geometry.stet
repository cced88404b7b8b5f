// Positions on the survey grid, and the straight lines that transects follow.
import bytes { Bytes }

// In millimetres. 100,000 km covers any projected grid, even with a zone number before the easting.
pub const max_coordinate = 100_000_000_000

// How far a transect may reach along each axis of the grid, in millimetres. That's 10 km.
const max_span = 10_000_000

pub type Coordinate = Int where -max_coordinate <= it <= max_coordinate
type Span = Int where -max_span <= it <= max_span

pub data Position { easting: Coordinate, northing: Coordinate }

// A line starts at its landward end, and its seaward end is `east` and `north` from there.
pub type Line { start: Position, east: Span, north: Span } where east != 0 or north != 0

pub Position is Bytes
pub Line is Bytes

// Returns none if the ends are the same, or too far apart.
pub fn Line.between(landward: Position, seaward: Position) -> Line? {
  east = try Span.of(seaward.easting - landward.easting)
  north = try Span.of(seaward.northing - landward.northing)
  if east == 0 and north == 0 { return none }
  Line { start: landward, east, north }
}
