// What a transect's surveys show over a period.
must not panic

import time { DayNumber }
import ./names { SurveyId }
import ./totals { Dates, Point, Rates, Totals }

// Both dates are included, and none means no limit.
pub data Period { from: DayNumber?, to: DayNumber? }

pub fn Period.has(self, day: DayNumber) -> Bool {
  claim result == not ((@from is some(first) and day < first) or (@to is some(last) and day > last))

  (@from else day) <= day <= (@to else day)
}

pub type Verdict = short | retreat | advance | unclear

pub data Summary { surveys: Int, dates: Dates?, rates: Rates?, band: i128?, verdict: Verdict }

// Over fewer days than this, a season looks like a trend.
const min_days = 730

pub fn summarize(points: Map<SurveyId, Point>, period: Period) -> Summary {
  proved require points.size <= totals.max_points
  claim is_summary_of(result, period.select(points))

  var within = Totals.new()
  for _, point in points {
    invariant within.points
      == points.values()[..points.size - _rest.size()].filter(each => period.has(each.day))

    if period.has(point.day) { within.add(point) }
  }

  summary_of(within)
}

// The same, for points that aren't a transect's own.
pub fn summarize_list(points: [Point], period: Period) -> Summary {
  proved require points.size <= totals.max_points
  claim is_summary_of(result, points.filter(point => period.has(point.day)))

  summary_of(Totals.of(points.filter(point => period.has(point.day))))
}

fn summary_of(within: Totals) -> Summary {
  claim is_summary_of(result, within.points)

  dates = within.dates()
  rates = within.rates()
  band = within.band()
  Summary { surveys: within.count, dates, rates, band, verdict: verdict(dates, rates, band) }
}

// It goes by the rounded numbers, so that a reader can check it.
fn verdict(dates: Dates?, rates: Rates?, band: i128?) -> Verdict {
  proved require (band else 0) >= 0
  claim result == verdict_of(dates, rates, band)

  (some(span), some(known), some(error)) = (dates, rates, band) else return :short
  if span.last - span.first < min_days { return :short }
  if known.regression < -error { return :retreat }
  if known.regression > error { :advance } else { :unclear }
}

// ## What a summary means

pub spec fn Period.select(self, points: Map<SurveyId, Point>) -> [Point] {
  points.values().filter(point => @has(point.day))
}

// **Trends.** Every figure comes from these points alone.
pub spec fn is_summary_of(summary: Summary, points: [Point]) -> Bool {
  opaque
  summary.surveys == points.size
    and totals.are_dates_of(summary.dates, points)
    and totals.are_rates_of(summary.rates, points)
    and totals.is_band_of(summary.band, points)
    and summary.verdict == verdict_of(summary.dates, summary.rates, summary.band)
}

spec fn verdict_of(dates: Dates?, rates: Rates?, band: i128?) -> Verdict {
  span = dates else return :short
  known = rates else return :short
  error = band else return :short
  if span.last < span.first + 730 { return :short }
  if known.regression + error < 0 { return :retreat }
  if known.regression - error > 0 { :advance } else { :unclear }
}

// Whether two transects have the same surveys in the period, whatever they have outside it.
pub spec fn Period.sees_same(self, a: Map<SurveyId, Point>, b: Map<SurveyId, Point>) -> Bool {
  (every survey, point in a { not @has(point.day) or b.get(survey) == point })
    and every survey, point in b { not @has(point.day) or a.get(survey) == point }
}

pub spec fn Period.has_same_summary(self, a: [Point], b: [Point]) -> Bool {
  opaque
  any summary: Summary {
    is_summary_of(summary, a.filter(point => @has(point.day)))
      and is_summary_of(summary, b.filter(point => @has(point.day)))
  }
}

// ## Proofs

// **Only the period matters.** If two transects have the same surveys in it, they have the same
// summary, whatever order those arrived in, and whatever is dated outside it.
pub proof fn only_the_period_counts(
  of_a: Summary,
  a: Map<SurveyId, Point>,
  of_b: Summary,
  b: Map<SurveyId, Point>,
  period: Period,
) {
  require is_summary_of(of_a, period.select(a)), is_summary_of(of_b, period.select(b))
  require period.sees_same(a, b)
  claim of_a == of_b

  summary_carries_over(of_a, a, b, period)
  only_one_summary(of_a, of_b, period.select(b))
}

proof fn only_one_summary(a: Summary, b: Summary, points: [Point]) {
  require is_summary_of(a, points), is_summary_of(b, points)
  claim a == b

  totals.only_one_pair_of_rates(a.rates, b.rates, points)
  totals.only_one_band(a.band, b.band, points)
}

pub proof fn compare_summaries(
  of_a: Summary,
  a: [Point],
  of_b: Summary,
  b: [Point],
  period: Period,
) {
  spec in_a = a.filter(point => period.has(point.day))
  spec in_b = b.filter(point => period.has(point.day))

  require is_summary_of(of_a, in_a), is_summary_of(of_b, in_b)

  claim period.has_same_summary(a, b) == (of_a == of_b)

  prove every other: Summary {
    if is_summary_of(other, in_a) and is_summary_of(other, in_b) { of_a == of_b }
  } by {
    if is_summary_of(other, in_a) and is_summary_of(other, in_b) {
      only_one_summary(other, of_a, in_a)
      only_one_summary(other, of_b, in_b)
    }
  }
}

// If `a` has the summary of `b`, so does `shuffled`.
pub proof fn same_summary_carries_over(
  summary: Summary,
  shuffled: [Point],
  a: [Point],
  b: [Point],
  period: Period,
) {
  spec in_shuffled = shuffled.filter(point => period.has(point.day))
  spec in_a = a.filter(point => period.has(point.day))

  require is_summary_of(summary, in_shuffled),
    is_permutation(shuffled, a),
    period.has_same_summary(a, b)

  claim is_summary_of(summary, b.filter(point => period.has(point.day)))

  summary_ignores_order(summary, in_shuffled, in_a)
  prove every other: Summary {
    if is_summary_of(other, in_a) { other == summary }
  } by {
    if is_summary_of(other, in_a) { only_one_summary(other, summary, in_a) }
  }
}

proof fn summary_ignores_order(summary: Summary, a: [Point], b: [Point]) {
  require is_permutation(a, b), is_summary_of(summary, a)
  claim is_summary_of(summary, b)

  permutation_has_same_items(a, b)
  totals.rates_ignore_order(summary.rates, a, b)
  totals.band_ignores_order(summary.band, a, b)
}

pub proof fn summary_carries_over(
  summary: Summary,
  a: Map<SurveyId, Point>,
  b: Map<SurveyId, Point>,
  period: Period,
) {
  require period.sees_same(a, b), is_summary_of(summary, period.select(a))
  claim is_summary_of(summary, period.select(b))

  same_selection(a, b, period)
  summary_ignores_order(summary, period.select(a), period.select(b))
}

proof fn same_selection(a: Map<SurveyId, Point>, b: Map<SurveyId, Point>, period: Period) {
  require period.sees_same(a, b)
  claim is_permutation(period.select(a), period.select(b))

  spec in_a = a.entry_list().filter(entry => period.has(entry.value.day))
  spec in_b = b.entry_list().filter(entry => period.has(entry.value.day))

  // They have the same entries, and neither has one twice.
  prove every entry in in_a { in_b.has(entry) }
  prove every entry in in_b { in_a.has(entry) }  // And the other way round.
  prove in_a.all_distinct(entry => entry.key) and in_b.all_distinct(entry => entry.key)
  prove every entry in in_a + in_b { in_a.count_of(entry) == 1 and in_b.count_of(entry) == 1 } by {
    counted_once(in_a, entry)
    counted_once(in_b, entry)  // The same goes for both.
  }

  permutation_map(in_a, in_b, entry => entry.value)
  prove in_a.map(entry => entry.value) == period.select(a)
  prove in_b.map(entry => entry.value) == period.select(b)
}

proof fn counted_once(entries: [MapEntry<SurveyId, Point>], entry: MapEntry<SurveyId, Point>) {
  require entries.all_distinct(each => each.key)
  claim entries.count_of(entry) == if entries.has(entry) { 1 } else { 0 }
}
