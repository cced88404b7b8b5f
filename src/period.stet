// What a transect's surveys show over a period.
must not panic

import time { DayNumber }
import ./names { SurveyId }
import ./totals { Dates, Point, Rates, Totals }

// Both dates are included, and none means no limit.
pub data Period { from: DayNumber?, to: DayNumber? }

pub fn Period.has(self, day: DayNumber) -> Bool {
  claim result == not ((@from is some(first) and day < first) or (@to is some(last) and day > last))

  (@from else day) <= day <= (@to else day)
}

pub type Verdict = short | retreat | advance | unclear

// The figures in a TREND line.
pub data Trend { surveys: Int, dates: Dates?, rates: Rates?, band: i128?, verdict: Verdict }

// Over fewer days than this, a season looks like a trend.
const min_days = 730

pub fn trend_over(points: Map<SurveyId, Point>, period: Period) -> Trend {
  proved require points.size <= totals.max_points
  claim is_trend_of(result, period.select(points))

  var within = Totals.new()
  for _, point in points {
    invariant within.points
      == points.values()[..points.size - _rest.size()].filter(each => period.has(each.day))

    if period.has(point.day) { within.add(point) }
  }

  trend_from(within)
}

// The same, for points that aren't a transect's own.
pub fn list_trend_over(points: [Point], period: Period) -> Trend {
  proved require points.size <= totals.max_points
  claim is_trend_of(result, points.filter(point => period.has(point.day)))

  trend_from(Totals.of(points.filter(point => period.has(point.day))))
}

fn trend_from(within: Totals) -> Trend {
  claim is_trend_of(result, within.points)

  dates = within.dates()
  rates = within.rates()
  band = within.band()
  Trend { surveys: within.count, dates, rates, band, verdict: verdict(dates, rates, band) }
}

// It goes by the rounded numbers, so that a reader can check it.
fn verdict(dates: Dates?, rates: Rates?, band: i128?) -> Verdict {
  proved require (band else 0) >= 0
  claim result == verdict_of(dates, rates, band)

  (some(span), some(known), some(error)) = (dates, rates, band) else return :short
  if span.last - span.first < min_days { return :short }
  if known.regression < -error { return :retreat }
  if known.regression > error { :advance } else { :unclear }
}

// ## What a trend means

pub spec fn Period.select(self, points: Map<SurveyId, Point>) -> [Point] {
  points.values().filter(point => @has(point.day))
}

// **Trends.** Every figure comes from these points alone.
pub spec fn is_trend_of(trend: Trend, points: [Point]) -> Bool {
  opaque
  trend.surveys == points.size
    and totals.are_dates_of(trend.dates, points)
    and totals.are_rates_of(trend.rates, points)
    and totals.is_band_of(trend.band, points)
    and trend.verdict == verdict_of(trend.dates, trend.rates, trend.band)
}

spec fn verdict_of(dates: Dates?, rates: Rates?, band: i128?) -> Verdict {
  span = dates else return :short
  known = rates else return :short
  error = band else return :short
  if span.last < span.first + 730 { return :short }
  if known.regression + error < 0 { return :retreat }
  if known.regression - error > 0 { :advance } else { :unclear }
}

// Whether two transects have the same surveys in the period, whatever they have outside it.
pub spec fn Period.sees_same(self, a: Map<SurveyId, Point>, b: Map<SurveyId, Point>) -> Bool {
  (every survey, point in a { not @has(point.day) or b.get(survey) == point })
    and every survey, point in b { not @has(point.day) or a.get(survey) == point }
}

pub spec fn Period.has_same_trend(self, a: [Point], b: [Point]) -> Bool {
  opaque
  any trend: Trend {
    is_trend_of(trend, a.filter(point => @has(point.day)))
      and is_trend_of(trend, b.filter(point => @has(point.day)))
  }
}

// ## Proofs

// **Only the period matters.** If two transects have the same surveys in it, they have the same
// trend, whatever order those arrived in, and whatever is dated outside it.
pub proof fn only_the_period_counts(
  of_a: Trend,
  a: Map<SurveyId, Point>,
  of_b: Trend,
  b: Map<SurveyId, Point>,
  period: Period,
) {
  require is_trend_of(of_a, period.select(a)), is_trend_of(of_b, period.select(b))
  require period.sees_same(a, b)
  claim of_a == of_b

  trend_carries_over(of_a, a, b, period)
  only_one_trend(of_a, of_b, period.select(b))
}

proof fn only_one_trend(a: Trend, b: Trend, points: [Point]) {
  require is_trend_of(a, points), is_trend_of(b, points)
  claim a == b

  totals.only_one_pair_of_rates(a.rates, b.rates, points)
  totals.only_one_band(a.band, b.band, points)
}

pub proof fn compare_trends(of_a: Trend, a: [Point], of_b: Trend, b: [Point], period: Period) {
  spec in_a = a.filter(point => period.has(point.day))
  spec in_b = b.filter(point => period.has(point.day))

  require is_trend_of(of_a, in_a), is_trend_of(of_b, in_b)

  claim period.has_same_trend(a, b) == (of_a == of_b)

  prove every other: Trend {
    if is_trend_of(other, in_a) and is_trend_of(other, in_b) { of_a == of_b }
  } by {
    if is_trend_of(other, in_a) and is_trend_of(other, in_b) {
      only_one_trend(other, of_a, in_a)
      only_one_trend(other, of_b, in_b)
    }
  }
}

// If `a` has the trend of `b`, so does `shuffled`.
pub proof fn same_trend_carries_over(
  trend: Trend,
  shuffled: [Point],
  a: [Point],
  b: [Point],
  period: Period,
) {
  spec in_shuffled = shuffled.filter(point => period.has(point.day))
  spec in_a = a.filter(point => period.has(point.day))

  require is_trend_of(trend, in_shuffled), is_permutation(shuffled, a), period.has_same_trend(a, b)

  claim is_trend_of(trend, b.filter(point => period.has(point.day)))

  trend_ignores_order(trend, in_shuffled, in_a)
  prove every other: Trend {
    if is_trend_of(other, in_a) { other == trend }
  } by {
    if is_trend_of(other, in_a) { only_one_trend(other, trend, in_a) }
  }
}

proof fn trend_ignores_order(trend: Trend, a: [Point], b: [Point]) {
  require is_permutation(a, b), is_trend_of(trend, a)
  claim is_trend_of(trend, b)

  permutation_has_same_items(a, b)
  totals.rates_ignore_order(trend.rates, a, b)
  totals.band_ignores_order(trend.band, a, b)
}

pub proof fn trend_carries_over(
  trend: Trend,
  a: Map<SurveyId, Point>,
  b: Map<SurveyId, Point>,
  period: Period,
) {
  require period.sees_same(a, b), is_trend_of(trend, period.select(a))
  claim is_trend_of(trend, period.select(b))

  same_selection(a, b, period)
  trend_ignores_order(trend, period.select(a), period.select(b))
}

proof fn same_selection(a: Map<SurveyId, Point>, b: Map<SurveyId, Point>, period: Period) {
  require period.sees_same(a, b)
  claim is_permutation(period.select(a), period.select(b))

  spec in_a = a.entry_list().filter(entry => period.has(entry.value.day))
  spec in_b = b.entry_list().filter(entry => period.has(entry.value.day))

  // They have the same entries, and neither has one twice.
  prove every entry in in_a { in_b.has(entry) }
  prove every entry in in_b { in_a.has(entry) }  // And the other way round.
  prove in_a.all_distinct(entry => entry.key) and in_b.all_distinct(entry => entry.key)
  prove every entry in in_a + in_b { in_a.count_of(entry) == 1 and in_b.count_of(entry) == 1 } by {
    counted_once(in_a, entry)
    counted_once(in_b, entry)  // The same goes for both.
  }

  permutation_map(in_a, in_b, entry => entry.value)
  prove in_a.map(entry => entry.value) == period.select(a)
  prove in_b.map(entry => entry.value) == period.select(b)
}

proof fn counted_once(entries: [MapEntry<SurveyId, Point>], entry: MapEntry<SurveyId, Point>) {
  require entries.all_distinct(each => each.key)
  claim entries.count_of(entry) == if entries.has(entry) { 1 } else { 0 }
}
