// Works out a regression rate's error band, which is half the width of its 95% confidence interval.
// It's all done in whole numbers, so a band never depends on how floating point rounds.
part of totals

import big { Integer }

// In millimetres per year. Returns none until the points are on three different dates.
pub fn Totals.band(self) -> i128? {
  claim is_band_of(result, @points) and (result else 0) >= 0

  proof a_third_date_is_between(@points, @first.day, @last.day)
  if @first.count + @last.count >= @count { return none }

  proof two_dates_have_a_spread(@points, @first.day, @last.day)
  proof residuals_from_totals(@points)

  // These are the variances and the covariance, each times the square of the count.
  dates = i128(@count) * @squared_days - i128(@days) * @days
  distances = i128(@count) * @squared_distances - i128(@distances) * @distances
  joint = i128(@count) * @products - i128(@days) * @distances
  prove dates == spread(@points) and joint == covariation(@points)
  prove dates * distances - joint * joint == scatter(@points)
  band = band_from(dates, distances, joint, @count - 2)
  proof scaled_band(band, @points, dates * distances - joint * joint, dates, @count - 2)
  band
}

// The slope's variance is scatter / (freedom * dates * dates), in centimetres and days. Its root
// times t is the band, which this works out in half millimetres a year, and then halves.
fn band_from(dates: i128, distances: i128, joint: i128, freedom: Int) -> i128 {
  proved require dates >= 1 and distances <= 1 << 70 and 1 <= freedom <= max_points
  proved require dates * distances >= joint * joint
  claim is_half_of_root(
    result,
    (dates * distances - joint * joint) * squared(t_thousandths(freedom) * year_factor()),
    dates * dates * freedom * 1_000_000,
  )

  scale = t_thousandths(freedom) * half_millimetres_per_year
  scatter = product(dates, distances).sub(product(joint, joint))
  numerator = scatter.mul_int(scale * scale)
  denominator = product(dates, dates).mul_int(freedom * 1_000_000)

  // The quotient fits, since it's at most distances * scale * scale / 1,000,000.
  prove scatter.value() <= (1 << 70) * (dates * dates)
  half_of_root(numerator, denominator)
}

fn product(a: i128, b: i128) -> Integer {
  claim result.value() == a * b

  Integer.from_i128(a).mul(Integer.from_i128(b))
}

// Student's t for a 95% interval, by the degrees of freedom. The group chose these rows.
table t_thousandths(freedom: Int) -> Int {
  1        => 12_706
  2        => 4_303
  3        => 3_182
  4        => 2_776
  5        => 2_571
  6        => 2_447
  7        => 2_365
  8        => 2_306
  9        => 2_262
  10..=11  => 2_228
  12..=14  => 2_179
  15..=19  => 2_131
  20..=29  => 2_086
  30..=59  => 2_042
  60..=119 => 2_000
  else     => 1_980
}

// Rounds half of a fraction's square root to a whole number, by a binary search.
fn half_of_root(numerator: Integer, denominator: Integer) -> i128 {
  proved require denominator.value() > 0
  proved require 0 <= numerator.value() <= denominator.value() * (1 << 120)
  claim is_half_of_root(result, numerator.value(), denominator.value())

  // The answer only steps up at a whole square, so the remainder makes no difference.
  division = numerator.div_rem_floor(denominator) else never
  square = division.quotient.to_i128() else never
  var reached = 0, missed = 1 << 60
  while missed - reached > 1 {
    invariant (reached == 0 or squared(2 * reached - 1) <= square)
      and square < squared(2 * missed - 1)

    middle = (reached + missed) / 2
    threshold = i128(2 * middle - 1)
    if threshold * threshold <= square { reached = middle } else { missed = middle }
  }

  reached
}

// ## What the band means

// **Bands.** There's none until the points are on three dates. After that it's the exact value of
// t * sqrt(S / ((n - 2) * T)), rounded once.
pub spec fn is_band_of(band: i128?, points: [Point]) -> Bool {
  opaque
  if not has_three_dates(points) { return band is none }
  band is some(known) and is_rounded_band(known, points)
}

spec fn has_three_dates(points: [Point]) -> Bool {
  any middle in points {
    (any earlier in points { earlier.day < middle.day })
      and any later in points { later.day > middle.day }
  }
}

// In square millimetres, S is 100 * residuals / (n * spread)². In square years, T is
// spread / n / 365.25². And 4 * 100 * 365.25² is the square of `year_factor`.
spec fn is_rounded_band(band: Int, points: [Point]) -> Bool {
  n = points.size
  is_half_of_root(
    band,
    residuals(points) * squared(t_thousandths(n - 2) * year_factor()),
    n * spread(points) * spread(points) * spread(points) * (n - 2) * 1_000_000,
  )
}

// Twice the millimetres a year in a centimetre a day. The claims state it for themselves, so that
// they check the code's constant.
spec fn year_factor() -> Int { 2 * 10 * 36_525 / 100 }

// The sum of the squared residuals from the least-squares line, which passes through the means with
// a slope of covariation / spread. Each is multiplied by n * spread first, to keep it whole.
spec fn residuals(points: [Point]) -> Int {
  squared_gaps(
    points,
    points.size * spread(points),
    points.size * covariation(points),
    spread(points) * sum_of_distances(points) - covariation(points) * sum_of_days(points),
  )
}

spec fn squared_gaps(points: [Point], scale: Int, slope: Int, intercept: Int) -> Int {
  points.sum(point => squared(scale * point.distance - (slope * point.day + intercept)))
}

// Whether half of the fraction's root is at most a half below `rounded`, and less than that above.
spec fn is_half_of_root(rounded: Int, numerator: Int, denominator: Int) -> Bool {
  rounded >= 0
    and (rounded == 0 or squared(2 * rounded - 1) * denominator <= numerator)
    and numerator < squared(2 * rounded + 1) * denominator
}

spec fn squared(number: Int) -> Int { number * number }

// ## Proofs

proof fn a_third_date_is_between(points: [Point], first: Int, last: Int) {
  require every point in points { first <= point.day <= last }
  require points.size == 0 or (count_on(points, first) > 0 and count_on(points, last) > 0)
  claim has_three_dates(points) == (count_on(points, first) + count_on(points, last) < points.size)
  claim if has_three_dates(points) { first < last }
}

spec fn scatter(points: [Point]) -> Int {
  distances = points.size * sum_of_squared_distances(points) - squared(sum_of_distances(points))
  spread(points) * distances - squared(covariation(points))
}

proof fn residuals_from_totals(points: [Point]) {
  claim residuals(points) == points.size * spread(points) * scatter(points)
  claim residuals(points) >= 0
  claim if points.size > 0 and spread(points) > 0 { scatter(points) >= 0 }

  gaps_from_totals(
    points,
    points.size * spread(points),
    points.size * covariation(points),
    spread(points) * sum_of_distances(points) - covariation(points) * sum_of_days(points),
  )
}

// This is each square multiplied out.
proof fn gaps_from_totals(points: [Point], scale: Int, slope: Int, intercept: Int) {
  claim squared_gaps(points, scale, slope, intercept) >= 0
  claim squared_gaps(points, scale, slope, intercept)
    == scale * scale * sum_of_squared_distances(points)
      + slope * slope * sum_of_squared_days(points)
      + intercept * intercept * points.size
      - 2 * scale * slope * sum_of_products(points)
      - 2 * scale * intercept * sum_of_distances(points)
      + 2 * slope * intercept * sum_of_days(points)

  if points.size > 0 {
    gaps_from_totals(points[..points.size - 1], scale, slope, intercept)
  }
}

// The code leaves a factor of n * spread out of both sides of the fraction.
proof fn scaled_band(band: Int, points: [Point], unexplained: Int, dates: Int, freedom: Int) {
  require unexplained == scatter(points), dates == spread(points), dates > 0
  require freedom == points.size - 2, 1 <= freedom <= max_points

  spec numerator = unexplained * squared(t_thousandths(freedom) * year_factor())
  spec denominator = dates * dates * freedom * 1_000_000

  require is_half_of_root(band, numerator, denominator)

  claim is_rounded_band(band, points)

  residuals_from_totals(points)
  scaled_root(band, numerator, denominator, points.size * dates)
}

proof fn scaled_root(rounded: Int, numerator: Int, denominator: Int, factor: Int) {
  require factor > 0, is_half_of_root(rounded, numerator, denominator)
  claim is_half_of_root(rounded, factor * numerator, factor * denominator)
}

// The same points have the same band, in any order, and they have only one.
pub proof fn band_ignores_order(band: i128?, a: [Point], b: [Point]) {
  require is_permutation(a, b), is_band_of(band, a)
  claim is_band_of(band, b)

  same_totals(a, b)
  residuals_from_totals(a)
  residuals_from_totals(b)
  prove has_three_dates(a) == has_three_dates(b)
  prove spread(a) == spread(b) and residuals(a) == residuals(b)
}

pub proof fn only_one_band(a: i128?, b: i128?, points: [Point]) {
  require is_band_of(a, points), is_band_of(b, points)
  claim a == b

  if a is some(one) and b is some(other) {
    spec n = points.size
    spec numerator = residuals(points) * squared(t_thousandths(n - 2) * year_factor())
    spec denominator = n * spread(points) * spread(points) * spread(points) * (n - 2) * 1_000_000
    residuals_from_totals(points)
    roots_are_ordered(one, other, numerator, denominator)
    roots_are_ordered(other, one, numerator, denominator)
  }
}

proof fn roots_are_ordered(a: Int, b: Int, numerator: Int, denominator: Int) {
  require numerator >= 0
  require is_half_of_root(a, numerator, denominator), is_half_of_root(b, numerator, denominator)
  claim a <= b
}
