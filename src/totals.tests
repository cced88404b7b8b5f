// Each point is a day number and a distance in centimetres.
fn totals_of(points: [(DayNumber, Distance)]) -> Totals {
  var totals = Totals.new()
  for (day, distance) in points { totals.add(Point { day, distance }) }
  totals
}

fn rates_of(points: [(DayNumber, Distance)]) -> Rates? { totals_of(points).rates() }
fn band_of(points: [(DayNumber, Distance)]) -> i128? { totals_of(points).band() }

fn both(rate: i128) -> Rates { Rates { end_point: rate, regression: rate } }

test "there are no rates until there are two dates" {
  expect rates_of([]) is none
  expect rates_of([(7, 100)]) is none
  expect rates_of([(7, 100), (7, 900)]) is none
}

test "four metres in four years is 1000 mm a year, and a retreat is negative" {
  expect rates_of([(0, 5_000), (1_461, 5_400)]) == both(1_000)
  expect rates_of([(0, 5_000), (1_461, 4_600)]) == both(-1_000)
}

test "halves round away from zero" {
  expect rates_of([(0, 100), (1_461, 101)]) == both(3)  // 2.5
  expect rates_of([(0, 100), (1_461, 99)]) == both(-3)  // -2.5
  expect rates_of([(0, 100), (1_462, 101)]) == both(2)  // 2.498
  expect rates_of([(0, 100), (1_462, 99)]) == both(-2)
  expect rates_of([(0, 100), (5 * 1_461, 99)]) == both(-1)  // -0.5
  expect rates_of([(0, 100), (5 * 1_461 + 1, 99)]) == both(0)
}

test "a point in the middle only affects the regression" {
  expect rates_of([(0, 1_000), (1_461, 1_600), (4_383, 1_300)])
    == Rates { end_point: 250, regression: 161 }
}

test "the end-point rate uses the mean of the points on one date" {
  expect rates_of([(0, 1_000), (1_461, 1_100), (0, 1_200), (1_461, 1_900)]) == both(1_000)
}

test "the totals of a full transect of extreme points don't overflow" {
  (first, last): (DayNumber, DayNumber) = each((-719_528, 2_932_896), (2_932_895, 2_932_896))
  ends: List<(DayNumber, Distance)> = [(first, 0), (last, 1_500_000)]
  points = List.filled_by(max_points, i => ends[i % 2])
  expect rates_of(points) == both(if last - first == 1 { 5_478_750_000 } else { 1_500 })
}

test "the order of the points doesn't matter" (points: List<(DayNumber, Distance)>) {
  expect rates_of(points) == rates_of(points.sorted())
}

// ## Bands

test "there's no band until there are three dates" {
  expect band_of([]) is none
  expect band_of([(7, 100), (7, 500), (7, 900)]) is none
  expect band_of([(7, 100), (8, 500), (7, 900), (8, 200)]) is none
  expect band_of([(7, 100), (9, 500), (8, 300)]) == 0
}

test "a band's half rounds away from zero" {
  // That's exactly 2151.5. With the last point 2 cm closer, it's 2146.12.
  points: List<(DayNumber, Distance)> = [(0, 4_000), (1_461, 4_800), (1_461, 4_800)]
  expect band_of(points + [(2_922, 6_400)]) == 2_152
  expect band_of(points + [(2_922, 6_398)]) == 2_146
}

test "t comes from the largest key that isn't above the degrees of freedom" {
  keys = [1, 2, 3, 4, 5, 6, 7, 8, 9, 10, 12, 15, 20, 30, 60, 120]
  values = "12.706 4.303 3.182 2.776 2.571 2.447 2.365 2.306 2.262 2.228 2.179 2.131 2.086 2.042"
    + " 2.000 1.980"
  for freedom in 1..=max_points - 2 {
    t = t_thousandths(freedom)
    row = keys.count(key => key <= freedom) - 1
    expect values.words().get(row) == "{t / 1_000}.{(t % 1_000).zero_pad(3)}"
  }
}

test "a band of extreme points doesn't overflow" {
  expect band_of([(0, 0), (1, 1_500_000), (2, 0)]) == 40_191_082_846

  days: List<DayNumber> = [-719_528, 2_932_896, 0]
  expect band_of(List.filled_by(max_points, i => (days[i % 3], 1_500_000 * (i % 2)))) == 24
}

test "a band is what floating point makes of its definition" (points: List<(DayNumber, Distance)>) {
  band = band_of(points)
  expect (band is none) == (Set.of(points.map(point => point.0)).size < 3)
  known = band else return

  n = F64(points.size)
  mean_day = F64(points.sum(point => point.0)) / n
  mean_distance = F64(points.sum(point => point.1)) / n
  centred = points.map(((day, distance)) => {
    ((F64(day) - mean_day) / 365.25, (F64(distance) - mean_distance) * 10.0)
  })

  spread = centred.sum(((years, _)) => years * years)
  slope = centred.sum(((years, millimetres)) => years * millimetres) / spread
  residuals = centred.sum(((years, millimetres)) => (millimetres - slope * years).powi(2))
  t = F64(t_thousandths(points.size - 2)) / 1_000.0
  expect (F64(Int(known)) - t * (residuals / ((n - 2.0) * spread)).sqrt()).abs() <= 0.51
}
