// Coordinates here are in millimetres, and distances in centimetres.

fn at(easting: Coordinate, northing: Coordinate) -> Position { Position { easting, northing } }

fn line(landward: Position, seaward: Position) -> Line {
  Line.between(landward, seaward) else panic("those ends are allowed")
}

// 100 m long, and heading south-west.
const slanted = line(at(500_000_000, 6_000_000_000), at(499_940_000, 5_999_920_000))
const eastward = line(at(0, 0), at(100_000, 0))

expect slanted.length() == 10_000
expect slanted.locate(at(499_970_000, 5_999_960_000)) == 5_000
expect line(at(0, 0), at(1_000, 1_000)).length() == 141

test "a position to one side is measured at the nearest point on the line" {
  expect slanted.locate(at(499_970_000 + 8_000, 5_999_960_000 - 6_000)) == 5_000
}

test "half a centimetre rounds up" {
  expect eastward.locate(at(12_344, 7)) == 1_234
  expect eastward.locate(at(12_345, 7)) == 1_235
}

test "the ends are on the transect, and anything that rounds to beyond them is a miss" {
  expect eastward.locate(at(-4, 0)) == 0
  expect eastward.locate(at(100_004, 0)) == 10_000
  expect eastward.locate(at(-5, 0)) fails Miss { end: :landward, centimetres: 1 }
  expect eastward.locate(at(100_005, 0)) fails Miss { end: :seaward, centimetres: 1 }
  expect slanted.locate(at(499_937_000, 5_999_916_000)) fails Miss {
    end: :seaward,
    centimetres: 500,
  }
}

test "a miss is exact from one corner of the grid to the other" {
  corner = at(-max_coordinate, -max_coordinate)
  longest = line(corner, at(max_span - max_coordinate, max_span - max_coordinate))
  expect longest.length() == 1_414_214
  expect longest.locate(at(max_coordinate, max_coordinate)) fails Miss {
    end: :seaward,
    centimetres: 28_284_271_247 - 1_414_214,
  }
}

test "an offset is the same on either side, and half a centimetre rounds away from zero" {
  side = each(1, -1)
  expect eastward.offset(at(50_000, side * 4)) == 0
  expect eastward.offset(at(50_000, side * 20_004)) == 2_000
  expect eastward.offset(at(50_000, side * 20_005)) == 2_001
  expect slanted.offset(at(499_970_000 + side * 8_000, 5_999_960_000 - side * 6_000)) == 1_000
}

test "an offset is rounded once, and not to millimetres first" {
  // This is 20,004.8 mm to one side.
  expect line(at(0, 0), at(60_000, 80_000)).offset(at(25_006, 0)) == 2_000
}

test "an offset is exact from one corner of the grid to the other" {
  corner = at(-max_coordinate, -max_coordinate)
  across = line(corner, at(1 - max_coordinate, -max_coordinate))
  expect across.offset(at(max_coordinate, max_coordinate)) == 20_000_000_000

  near_corner = at(max_span - max_coordinate, -max_coordinate)
  longest = line(near_corner, at(-max_coordinate, max_span - max_coordinate))
  expect longest.offset(at(max_coordinate, max_coordinate)) == 28_283_564_141
}

test "a transect's own ends are never rejected" (transect: Line) {
  expect transect.locate(transect.start) == 0
  easting = Coordinate.of(transect.start.easting + transect.east) else return
  northing = Coordinate.of(transect.start.northing + transect.north) else return
  expect transect.locate(at(easting, northing)) == transect.length()
}

test "distances agree with trigonometry" (transect: Line, position: Position) {
  bearing = F64(transect.north).atan2(F64(transect.east))
  millimetres = F64(position.easting - transect.start.easting) * bearing.cos()
    + F64(position.northing - transect.start.northing) * bearing.sin()
  expect (F64(transect.along(position)) - millimetres / 10.0).abs() <= 0.5001
}

test "offsets agree with trigonometry" (transect: Line, position: Position) {
  bearing = F64(transect.north).atan2(F64(transect.east))
  millimetres = F64(position.easting - transect.start.easting) * bearing.sin()
    - F64(position.northing - transect.start.northing) * bearing.cos()
  expect (F64(transect.offset(position)) - millimetres.abs() / 10.0).abs() <= 0.5001
}
