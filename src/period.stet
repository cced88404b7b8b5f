// What a transect's surveys show over a period.
must not panic

import time { DayNumber }
import ./names { SurveyId }
import ./trend { Dates, Point, Rates, Trend }

// Both dates are included, and none means no limit.
pub data Period { from: DayNumber?, to: DayNumber? }

pub fn Period.has(self, day: DayNumber) -> Bool { (@from else day) <= day <= (@to else day) }

pub type Verdict = short | retreat | advance | unclear

pub data Summary { surveys: Int, dates: Dates?, rates: Rates?, band: i128?, verdict: Verdict }

// Over fewer days than this, a season looks like a trend.
const min_days = 730

pub fn summarize(points: Map<SurveyId, Point>, period: Period) -> Summary {
  proved require points.size <= trend.max_points

  var within = Trend.new()
  for _, point in points {
    if period.has(point.day) { within.add(point) }
  }

  dates = within.dates()
  rates = within.rates()
  band = within.band()
  Summary { surveys: within.count, dates, rates, band, verdict: verdict(dates, rates, band) }
}

// It goes by the rounded numbers, so that a reader can check it.
fn verdict(dates: Dates?, rates: Rates?, band: i128?) -> Verdict {
  (some(span), some(known), some(error)) = (dates, rates, band) else return :short
  if span.last - span.first < min_days { return :short }
  if known.regression < -error { return :retreat }
  if known.regression > error { :advance } else { :unclear }
}
