// Works out a regression rate's error band, which is half the width of its 95% confidence interval.
// It's all done in whole numbers, so a band never depends on how floating point rounds.
part of trend

import big { Integer }

// In millimetres per year. Returns none until the points are on three different dates.
pub fn Trend.band(self) -> i128? {
  if @first.count + @last.count >= @count { return none }

  // These are the variances and the covariance, each times the square of the count.
  dates = Integer.from_i128(i128(@count) * @squared_days - i128(@days) * @days)
  distances = Integer.from_i128(i128(@count) * @squared_distances - i128(@distances) * @distances)
  joint = Integer.from_i128(i128(@count) * @products - i128(@days) * @distances)

  // The slope's variance is scatter / (freedom * dates * dates), in centimetres and days. Twice the
  // band is its root times t and 7305, since a centimetre a day is 7305 / 2 millimetres a year.
  scatter = dates.mul(distances).sub(joint.mul(joint))
  freedom = @count - 2
  scale = t_thousandths(freedom) * 7305
  numerator = scatter.mul_int(scale * scale)
  denominator = dates.mul(dates).mul_int(freedom * 1_000_000)
  division = numerator.div_rem_floor(denominator) else never
  half_of_root(division.quotient.to_i128() else never)
}

// Student's t for a 95% interval, by the degrees of freedom. The group chose these rows.
table t_thousandths(freedom: Int) -> Int {
  1        => 12_706
  2        => 4_303
  3        => 3_182
  4        => 2_776
  5        => 2_571
  6        => 2_447
  7        => 2_365
  8        => 2_306
  9        => 2_262
  10..=11  => 2_228
  12..=14  => 2_179
  15..=19  => 2_131
  20..=29  => 2_086
  30..=59  => 2_042
  60..=119 => 2_000
  else     => 1_980
}

// Rounds half of a square root to a whole number, with halves going up, by a binary search. The
// answer only steps up at a whole square, so it's the same if the square has been rounded down.
fn half_of_root(square: i128) -> i128 {
  var reached = 0, missed = 1 << 60
  while missed - reached > 1 {
    middle = (reached + missed) / 2
    threshold = i128(2 * middle - 1)
    if threshold * threshold <= square { reached = middle } else { missed = middle }
  }

  reached
}
