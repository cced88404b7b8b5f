// Each point is a day number and a distance in centimetres.
fn rates_of(points: [(DayNumber, Distance)]) -> Rates? {
  var trend = Trend.new()
  for (day, distance) in points { trend.add(Point { day, distance }) }
  trend.rates()
}

fn both(rate: i128) -> Rates { Rates { end_point: rate, regression: rate } }

test "there are no rates until there are two dates" {
  expect rates_of([]) is none
  expect rates_of([(7, 100)]) is none
  expect rates_of([(7, 100), (7, 900)]) is none
}

test "four metres in four years is 1000 mm a year, and a retreat is negative" {
  expect rates_of([(0, 5_000), (1_461, 5_400)]) == both(1_000)
  expect rates_of([(0, 5_000), (1_461, 4_600)]) == both(-1_000)
}

test "halves round away from zero" {
  expect rates_of([(0, 100), (1_461, 101)]) == both(3)  // 2.5
  expect rates_of([(0, 100), (1_461, 99)]) == both(-3)  // -2.5
  expect rates_of([(0, 100), (1_462, 101)]) == both(2)  // 2.498
  expect rates_of([(0, 100), (1_462, 99)]) == both(-2)
  expect rates_of([(0, 100), (7_305, 99)]) == both(-1)  // -0.5
  expect rates_of([(0, 100), (7_306, 99)]) == both(0)
}

test "a point in the middle only affects the regression" {
  expect rates_of([(0, 1_000), (1_461, 1_600), (4_383, 1_300)])
    == Rates { end_point: 250, regression: 161 }
}

test "the end-point rate uses the mean of the points on one date" {
  expect rates_of([(0, 1_000), (1_461, 1_100), (0, 1_200), (1_461, 1_900)]) == both(1_000)
}

test "a full trend of extreme points doesn't overflow" {
  (first, last): (DayNumber, DayNumber) = each((-719_528, 2_932_896), (2_932_895, 2_932_896))
  ends: List<(DayNumber, Distance)> = [(first, 0), (last, 1_500_000)]
  points = List.filled_by(max_points, i => ends[i % 2])
  expect rates_of(points) == both(if last - first == 1 { 5_478_750_000 } else { 1_500 })
}

test "the order of the points doesn't matter" (points: List<(DayNumber, Distance)>) {
  expect rates_of(points) == rates_of(points.sorted())
}
