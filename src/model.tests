// A slow, plain model of the server, written from SPEC.md and README.md. It calls none of the
// server's code, and works each rate out afresh from the surviving crossings in date order.
//
// It knows two transects, a and b, which run 100 m east from easting 0, and are 50 m apart.
import big { Integer }
import time

// With so few surveys, random requests often name the same one. Two of them share a date.
pub table Survey | walker: Str | date: Str {
  oldest         | "ann"       | "1999-12-31"
  spring         | "bo"        | "2020-04-01"
  autumn         | "ann"       | "2020-10-01"
  twin           | "bo"        | "2020-10-01"
  newest         | "ann"       | "2026-02-28"
}

// Northings are in millimetres.
pub table Transect | northing: Int {
  a                | 0
  b                | 50_000
}

pub type Centimetres = Int where -100 <= it <= 10_100

// How far north of its transect a crossing is.
pub table Side    | millimetres: Int {
  on_line         | 0
  north_edge      | 20_004
  south_edge      | -20_004
  too_far_north   | 20_005
  too_far_south   | -20_005
  along_the_coast | 950_000
}

// Most of these begin or end on a survey's date, or a day from one.
pub table Period | from: Str    | to: Str {
  all_time       | "-"          | "-"
  since_spring   | "2020-04-01" | "-"
  after_spring   | "2020-04-02" | "2090-01-01"
  until_autumn   | "-"          | "2020-10-01"
  before_autumn  | "1900-01-01" | "2020-09-30"
  autumn_only    | "2020-10-01" | "2020-10-01"
}

// What a survey's date may be corrected to. The simulated clock starts on 2027-03-01.
pub table NewDate | text: Str {
  too_early       | "1989-12-31"
  as_misdated     | "2010-06-15"
  in_spring       | "2020-04-01"
  a_day_later     | "2020-04-02"
  in_autumn       | "2020-10-01"
  tomorrow        | "2027-03-02"
  too_late        | "2027-03-03"
}

pub type Request =
  | cross(Survey, Transect, Centimetres)
  | misdate(Survey, Transect, Centimetres)   // A crossing that's sent with `wrong_date`.
  | backdate(Survey, Transect, Centimetres)  // One that's sent with `reset_date`.
  | stray(Survey, Transect, Centimetres, Side)
  | retract_known(Survey)  // A plain RETRACT.
  | retract_ahead(Survey)
  | redate(Survey, NewDate)
  | redate_own(Survey, NewDate)  // A correction that the survey's walker sends.
  | rates
  | trends(Period)
  | history(Transect)

const wrong_date = "2010-06-15"
const reset_date = "1980-01-06"

pub fn Request.sender(self) -> Str {
  match self {
    :cross(survey, _, _) | :misdate(survey, _, _) | :backdate(survey, _, _) => survey.walker
    :stray(survey, _, _, _) | :redate_own(survey, _) => survey.walker
    :retract_known(_) | :retract_ahead(_) | :redate(..) => "cora"
    :rates | :trends(_) | :history(_) => "rita"
  }
}

pub fn Request.line(self) -> Text {
  match self {
    :cross(survey, transect, centimetres) => cross_line(survey, survey.date, transect, centimetres)
    :misdate(survey, transect, centimetres) => cross_line(survey, wrong_date, transect, centimetres)
    :backdate(survey, transect, centimetres) =>
      cross_line(survey, reset_date, transect, centimetres)
    :stray(survey, transect, centimetres, side) =>
      cross_line(survey, survey.date, transect, centimetres, side)
    :retract_known(survey) => "RETRACT {survey.walker}/{survey.name}"
    :retract_ahead(survey) => "RETRACT {survey.walker}/{survey.name} AHEAD"
    :redate(survey, date) | :redate_own(survey, date) =>
      "REDATE {survey.walker}/{survey.name} {date.text}"
    :rates => "RATES"
    :trends(period) => "TRENDS {period.from} {period.to}"
    :history(transect) => "HISTORY {transect.name}"
  }
}

fn cross_line(
  survey: Survey,
  date: Str,
  transect: Transect,
  centimetres: Int,
  side: Side = :on_line,
) -> Text {
  easting = (F64(centimetres) / 100.0).to_fixed(2)
  northing = (F64(transect.northing + side.millimetres) / 1_000.0).to_fixed(3)
  "CROSS {survey.name} {date} {transect.name} {easting} {northing}"
}

data Crossing { survey: Survey, transect: Transect, date: Text, day: Int, centimetres: Int }

pub data Model {
  crossings: List<Crossing> = [],
  arrived: Set<Survey> = Set(),
  dates_had: List<(Survey, Text)> = [],
  retracted: Set<Survey> = Set(),
}

// Carries out a request, and returns the reply that the server should give.
pub fn Model.reply(edit self, request: Request) -> Text {
  match request {
    :cross(survey, transect, centimetres) => @cross(survey, survey.date, transect, centimetres)
    :misdate(survey, transect, centimetres) => @cross(survey, wrong_date, transect, centimetres)
    :backdate(survey, transect, centimetres) => @cross(survey, reset_date, transect, centimetres)
    :stray(survey, transect, centimetres, side) =>
      @cross(survey, survey.date, transect, centimetres, side)
    :retract_known(survey) if not @arrived.has(survey) and not @retracted.has(survey) =>
      "ERR no_such_survey"
    :retract_known(survey) | :retract_ahead(survey) => {
      @retracted.add(survey)
      withdrawn = @crossings.count(crossing => crossing.survey == survey)
      @crossings.retain(crossing => crossing.survey != survey)
      "OK {withdrawn}"
    }
    :redate(survey, date) => @redate(survey, date.text)
    :redate_own(..) => "ERR forbidden"
    :rates => "OK 2\n{@rate_line(:a)}\n{@rate_line(:b)}"
    :trends(period) => "OK 2\n{@trend_line(:a, period)}\n{@trend_line(:b, period)}"
    :history(transect) => @history(transect)
  }
}

fn Model.cross(
  edit self,
  survey: Survey,
  date: Str,
  transect: Transect,
  centimetres: Int,
  side: Side = :on_line,
) -> Text {
  if date < "1990-01-01" { return "ERR early_date" }
  if centimetres < 0 { return "ERR off_end landward {-centimetres}" }
  if centimetres > 10_000 { return "ERR off_end seaward {centimetres - 10_000}" }
  offset = (side.millimetres.abs() + 5) / 10
  if offset > 2_000 { return "ERR off_line {offset}" }
  if @retracted.has(survey) { return "ERR retracted" }
  current: Text = @crossings.first_where(c => c.survey == survey)?.date else date
  if @arrived.has(survey) and not @dates_had.has((survey, date)) {
    return "ERR other_date {current}"
  }

  if @crossings.first_where(c => c.survey == survey and c.transect == transect) is some(earlier) {
    if earlier.centimetres != centimetres { return "ERR already_crossed {earlier.centimetres}" }
  } else {
    @crossings.push(Crossing { survey, transect, date: current, day: day_of(current), centimetres })
    @arrived.add(survey)
    @dates_had.push((survey, current))
  }

  "OK {centimetres}"
}

fn Model.redate(edit self, survey: Survey, date: Str) -> Text {
  if date < "1990-01-01" { return "ERR early_date" }
  if date > "2027-03-02" { return "ERR future_date" }
  if @retracted.has(survey) { return "ERR retracted" }
  if not @arrived.has(survey) { return "ERR no_such_survey" }

  @dates_had.push((survey, date))
  changed = @crossings.count(c => c.survey == survey and c.date != date)
  @crossings = @crossings.map(c => if c.survey == survey {
    Crossing { ..c, date, day: day_of(date) }
  } else {
    c
  })

  "OK {changed}"
}

fn day_of(date: Str) -> Int {
  (time.Date.parse(date) else panic("that's a date")).day_number()
}

fn Model.in_date_order(self, transect: Transect) -> List<Crossing> {
  @crossings
    .filter(c => c.transect == transect)
    .sorted_by(c => (c.day, c.survey.walker, c.survey.name))
}

pub fn Model.rate_line(self, transect: Transect) -> Text {
  crossings = @in_date_order(transect)
  "RATE {transect.name} {crossings.size} {rate_words(crossings)}"
}

fn Model.trend_line(self, transect: Transect, period: Period) -> Text {
  crossings = @in_date_order(transect).filter(c => {
    (period.from == "-" or c.date >= period.from) and (period.to == "-" or c.date <= period.to)
  })

  first = crossings.first() else return "TREND {transect.name} 0 - - - - - short"
  last = crossings[crossings.size - 1]
  rates = rate_words(crossings)
  start = "TREND {transect.name} {crossings.size} {first.date} {last.date} {rates}"
  if crossings.chunks_by(c => c.day).size < 3 { return "{start} - short" }

  band = band_of(crossings)
  regression = rates.words().last()?.to_int() else panic("there are rates")
  if last.day - first.day < 730 { return "{start} {band} short" }
  if regression + band < 0 { return "{start} {band} retreat" }
  if regression - band > 0 { "{start} {band} advance" } else { "{start} {band} unclear" }
}

// With five surveys, n - 2 is at most 3.
fn band_of(crossings: [Crossing]) -> Int {
  t = [12_706, 4_303, 3_182][crossings.size - 3]

  // By the Cauchy-Binet formula, S is `areas` / `weights`, and T is `weights` / n. Here `areas`
  // adds up the squares of every triangle's doubled area, and `weights` those of every pair's days.
  var areas = 0, weights = 0
  for last, c in crossings {
    for middle, b in crossings[..last] {
      weights += (c.day - b.day).pow(2)
      for a in crossings[..middle] {
        areas += (
          (b.day - a.day) * (c.centimetres - a.centimetres)
            - (c.day - a.day) * (b.centimetres - a.centimetres)
        ).pow(2)
      }
    }
  }

  // The band is the root of this fraction, once it's in millimetres and years.
  numerator = Integer.from_int(areas).mul_int(crossings.size * (t * 10 * 1_461).pow(2))
  denominator = Integer.from_int(weights * 4 * 1_000).pow(2).mul_int(crossings.size - 2)
  square = numerator.div_rem_floor(denominator)?.quotient.to_int() else panic("it fits")
  below = square.isqrt()
  rounds_up = numerator.mul_int(4).compare(denominator.mul_int((2 * below + 1).pow(2))) >= 0
  below + if rounds_up { 1 } else { 0 }
}

fn Model.history(self, transect: Transect) -> Text {
  crossings = @in_date_order(transect)
  var reply = "OK {crossings.size}"
  for index, c in crossings {
    rates = rate_words(crossings[..=index])
    reply.add("\nSURVEY {c.survey.walker}/{c.survey.name} {c.date} {c.centimetres} {rates}")
  }

  reply
}

// The crossings are in date order.
fn rate_words(crossings: [Crossing]) -> Text {
  dates = crossings.chunks_by(c => c.day).list()
  if dates.size < 2 { return "- -" }

  // A difference of two means is the mean of the differences between their items.
  var moved = 0, elapsed = 0
  for first in dates[0] {
    for last in dates[dates.size - 1] {
      moved += last.centimetres - first.centimetres
      elapsed += last.day - first.day
    }
  }

  // A least-squares slope is the mean of every pair's slope, weighted by the square of its days.
  var weighted = 0, weights = 0
  for index, later in crossings {
    for earlier in crossings[..index] {
      days = later.day - earlier.day
      weighted += (later.centimetres - earlier.centimetres) * days
      weights += days * days
    }
  }

  "{yearly(moved, elapsed)} {yearly(weighted, weights)}"
}

// Four years are 1,461 days.
fn yearly(centimetres: Int, days: Int) -> Int {
  numerator = centimetres.abs() * 10 * 1_461
  denominator = days * 4
  rounds_up = 2 * (numerator % denominator) >= denominator
  centimetres.sign() * (numerator / denominator + if rounds_up { 1 } else { 0 })
}
