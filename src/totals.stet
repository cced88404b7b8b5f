// Works out a transect's rates from running totals of its crossings. The totals are exact whole
// numbers, which don't depend on the crossings' order, and a rate is rounded once, when it's asked
// for.
must not panic

part band

import bytes { Bytes }
import time { DayNumber }
import ./geometry { Distance }

// A transect's quota, which is a survey every day for 54 years.
pub const max_points = 20_000

type Count = Int where 0 <= it <= max_points

// Where the shoreline was on one date.
pub data Point { day: DayNumber, distance: Distance }

pub Point is Bytes

// In millimetres per year. A positive rate is an advance to seaward, and a negative one a retreat.
pub data Rates { end_point: i128, regression: i128 }

pub data Dates { first: DayNumber, last: DayNumber }

// The points on one date.
data DateTotal { day: DayNumber = 0, count: Count = 0, distances: Int = 0 }

pub type Totals {
  pub readonly points: ProofOnly<List<Point>> = proof_only([]),
  pub readonly count: Count = 0,
  days: Int = 0,
  distances: Int = 0,
  squared_days: Int = 0,
  squared_distances: Int = 0,
  products: Int = 0,
  first: DateTotal = DateTotal {},
  last: DateTotal = DateTotal {},
}
  claim @count == @points.size
  claim @days == sum_of_days(@points) and @distances == sum_of_distances(@points)
  claim @squared_days == sum_of_squared_days(@points) and @products == sum_of_products(@points)
  claim @squared_distances == sum_of_squared_distances(@points)
  claim every point in @points { @first.day <= point.day <= @last.day }
  claim is_total_of(@first, @points) and is_total_of(@last, @points)

pub fn Totals.new() -> Totals {
  claim result.points == []

  Totals {}
}

pub fn Totals.of(points: [Point]) -> Totals {
  proved require points.size <= max_points
  claim result.points == points

  var totals = Totals.new()
  for point in points { totals.add(point) }

  totals
}

pub fn Totals.add(edit self, point: Point) {
  proved require @count < max_points
  claim @points == old @points + [point]

  if @count == 0 or point.day < @first.day { @first = DateTotal { day: point.day } }
  if @count == 0 or point.day > @last.day { @last = DateTotal { day: point.day } }
  if point.day == @first.day { @first.add(point) }
  if point.day == @last.day { @last.add(point) }

  @count += 1
  @days += point.day
  @distances += point.distance
  @squared_days += point.day * point.day
  @squared_distances += point.distance * point.distance
  @products += point.day * point.distance
  @points = proof_only(@points + [point])
}

inline fn DateTotal.add(edit self, point: Point) {
  @count += 1
  @distances += point.distance
}

pub fn Totals.dates(self) -> Dates? {
  claim are_dates_of(result, @points)

  if @count == 0 { none } else { Dates { first: @first.day, last: @last.day } }
}

pub fn Totals.rates(self) -> Rates? {
  // **Rates.** There are none until the points are on two different dates. After that each is its
  // exact value, rounded once.
  claim (result is none) == every a in @points {
    every b in @points { a.day == b.day }
  }

  claim if result is some(rates) {
    is_end_point_rate(rates.end_point, @points, @first.day, @last.day)
      and is_regression_rate(rates.regression, @points)
  }

  claim are_rates_of(result, @points)

  if @count == 0 or @first.day == @last.day { return none }

  proof two_dates_have_a_spread(@points, @first.day, @last.day)
  Rates {
    end_point: millimetres_per_year(
      i128(@last.distances) * @first.count - i128(@first.distances) * @last.count,
      i128(@last.day - @first.day) * (@first.count * @last.count),
    ),
    regression: millimetres_per_year(
      i128(@count) * @products - i128(@days) * @distances,
      i128(@count) * @squared_days - i128(@days) * @days,
    ),
  }
}

// A year is 365.25 days, so a centimetre a day is this many half millimetres a year.
const half_millimetres_per_year = 7_305

fn millimetres_per_year(centimetres: i128, days: i128) -> i128 {
  proved require -(1 << 100) <= centimetres <= 1 << 100 and 0 < days <= 1 << 100
  claim is_yearly_rate(result, centimetres, days)

  (centimetres * half_millimetres_per_year).div_round(days * 2, :half_up) else never
}

// ## What the rates mean

// Whether these are the earliest and the latest of the points' dates.
pub spec fn are_dates_of(dates: Dates?, points: [Point]) -> Bool {
  known = dates else return points.size == 0
  (every point in points { known.first <= point.day <= known.last })
    and (any point in points { point.day == known.first })
    and any point in points { point.day == known.last }
}

// Whether these are the points' rates. It needs no Totals, so a claim about a report can use it.
pub spec fn are_rates_of(rates: Rates?, points: [Point]) -> Bool {
  opaque
  first = points.min_by(point => point.day) else return rates is none
  last = points.max_by(point => point.day) else return rates is none
  if first.day == last.day { return rates is none }
  rates is some(known)
    and is_end_point_rate(known.end_point, points, first.day, last.day)
    and is_regression_rate(known.regression, points)
}

// The slope from the mean distance on the first date to the mean distance on the last.
spec fn is_end_point_rate(rate: Int, points: [Point], first: Int, last: Int) -> Bool {
  is_yearly_rate(
    rate,
    distances_on(points, last) * count_on(points, first)
      - distances_on(points, first) * count_on(points, last),
    (last - first) * count_on(points, first) * count_on(points, last),
  )
}

// The slope of the least-squares line through all the points.
spec fn is_regression_rate(rate: Int, points: [Point]) -> Bool {
  is_yearly_rate(rate, covariation(points), spread(points))
}

// **Rounding.** The rate is within half a millimetre a year of the exact value, and if it's just
// that far off, it's further from zero. Both are multiplied by 100 * days, to keep them whole.
spec fn is_yearly_rate(rate: Int, centimetres: Int, days: Int) -> Bool {
  exact = centimetres * 10 * 36_525
  rounded = rate * days * 100
  half = days * 50
  if exact >= 0 { -half < rounded - exact <= half } else { -half <= rounded - exact < half }
}

// The variance of the dates, times the square of their number.
spec fn spread(points: [Point]) -> Int {
  points.size * sum_of_squared_days(points) - sum_of_days(points) * sum_of_days(points)
}

// The covariance of the dates and the distances, times the square of their number.
spec fn covariation(points: [Point]) -> Int {
  points.size * sum_of_products(points) - sum_of_days(points) * sum_of_distances(points)
}

spec fn sum_of_days(points: [Point]) -> Int { points.sum(point => point.day) }
spec fn sum_of_distances(points: [Point]) -> Int { points.sum(point => point.distance) }
spec fn sum_of_squared_days(points: [Point]) -> Int { points.sum(point => point.day * point.day) }
spec fn sum_of_products(points: [Point]) -> Int { points.sum(point => point.day * point.distance) }

spec fn sum_of_squared_distances(points: [Point]) -> Int {
  points.sum(point => point.distance * point.distance)
}

spec fn count_on(points: [Point], day: Int) -> Int { points.count(point => point.day == day) }

spec fn distances_on(points: [Point], day: Int) -> Int {
  points.sum(point => if point.day == day { point.distance } else { 0 })
}

spec fn is_total_of(total: DateTotal, points: [Point]) -> Bool {
  total.count == count_on(points, total.day)
    and total.distances == distances_on(points, total.day)
    and (points.size == 0 or total.count > 0)
}

// ## Proofs

// **Order.** The same points give the same rates, whatever order they were added in.
pub proof fn order_is_ignored(a: Totals, b: Totals) {
  require is_permutation(a.points, b.points)
  claim a.rates() == b.rates()

  same_totals(a.points, b.points)
  if a.count > 0 {
    dates_are_within(a, b)
    dates_are_within(b, a)
    same_date_totals(a.points, b.points, a.last.day)

    // The sums don't depend on the order, and nor do the totals on the first and last dates.
    prove a.first == b.first and a.last == b.last
  }
}

// The same goes for any list of points, whether or not there are Totals of them.
pub proof fn rates_ignore_order(rates: Rates?, a: [Point], b: [Point]) {
  require is_permutation(a, b), are_rates_of(rates, a)
  claim are_rates_of(rates, b)

  same_totals(a, b)
  permutation_has_same_items(a, b)
  if a.min_by(point => point.day) is some(first) and a.max_by(point => point.day) is some(last) {
    same_date_totals(a, b, first.day)
    same_date_totals(a, b, last.day)  // The end-point rate uses both dates.
  }
}

pub proof fn only_one_pair_of_rates(a: Rates?, b: Rates?, points: [Point]) {
  require are_rates_of(a, points), are_rates_of(b, points)
  claim a == b
}

proof fn same_totals(a: [Point], b: [Point]) {
  require is_permutation(a, b)
  claim a.size == b.size and sum_of_products(a) == sum_of_products(b)
  claim sum_of_days(a) == sum_of_days(b) and sum_of_squared_days(a) == sum_of_squared_days(b)
  claim sum_of_distances(a) == sum_of_distances(b)
  claim sum_of_squared_distances(a) == sum_of_squared_distances(b)
}

proof fn dates_are_within(a: Totals, b: Totals) {
  require is_permutation(a.points, b.points), a.count > 0
  claim b.first.day <= a.first.day and a.last.day <= b.last.day

  prove every point in a.points { b.first.day <= point.day <= b.last.day }
}

proof fn same_date_totals(a: [Point], b: [Point], day: Int) {
  require is_permutation(a, b)
  claim count_on(a, day) == count_on(b, day) and distances_on(a, day) == distances_on(b, day)
}

// So the regression never divides by zero.
proof fn two_dates_have_a_spread(points: [Point], first: Int, last: Int) {
  require first != last, count_on(points, first) > 0, count_on(points, last) > 0
  claim spread(points) > 0

  spec n = points.size
  spec total = sum_of_days(points)
  deviations(points, n, total, first)
  deviations(points, n, total, last)

  // The squared deviations from the mean add up to this, and two dates can't both be the mean.
  prove n * spread(points) > 0
}

// This is the sum of (scale * day - offset) squared, multiplied out.
proof fn deviations(points: [Point], scale: Int, offset: Int, day: Int) {
  spec squares = scale * scale * sum_of_squared_days(points)
    - 2 * scale * offset * sum_of_days(points)
    + points.size * offset * offset
  claim squares >= 0
  claim if count_on(points, day) > 0 and scale * day != offset { squares > 0 }

  if points.last() is some(point) {
    spec rest = points[..points.size - 1]
    deviations(rest, scale, offset, day)
    spec deviation = scale * point.day - offset
    prove deviation == 0 or deviation * deviation > 0
  }
}
