// A transect and some positions on it, for the tests of the coast and of its memory.
import ./geometry { Coordinate, Line, Position }

// An easting is in millimetres.
pub fn at(easting: Coordinate) -> Position { Position { easting, northing: 0 } }

pub const eastward = Line.between(at(0), at(100_000)) else panic("those ends are allowed")
