// Reads requests and writes replies. README.md describes the protocol.
import time { DayNumber }
import ./coast { Crossing }
import ./commands { Answer, Command }
import ./geometry { Coordinate, Line, Position }
import ./names { Name, SurveyId }
import ./period { Period, Trend }
import ./refusal { Refusal }
import ./reports { Cursor, Names, Query, Reading, Report, Selection, Step }
import ./totals { Rates }

pub type Request = command(Command) | query(Query) | watch(Cursor)

// ## Requests

// Returns the token in a connection's first line.
pub fn parse_sign_in(line: [u8]) -> Text {
  text = line.utf8() else fail Refusal.unauthorized
  ["AUTH", token] = text.words().list() else fail Refusal.unauthorized
  token
}

// `member` is who sent the line, and `today` is the date in UTC.
pub fn parse(line: [u8], member: Name, today: time.Date) -> Request {
  text = line.utf8_lossy()  // A stray byte only spoils the word that it's in.
  words = text.words().list()
  match words {
    ["TRANSECT", name, land_easting, land_northing, sea_easting, sea_northing] => {
      transect = parse_name(name)
      landward = parse_position(land_easting, land_northing)
      seaward = parse_position(sea_easting, sea_northing)
      :command(:define(transect, Line.between(landward, seaward) else fail Refusal.bad_ends))
    }
    ["CROSS", survey, date, transect, easting, northing] => {
      crossing = Crossing {
        survey: SurveyId { walker: member, name: parse_name(survey) },
        day: parse_survey_date(date, today),
        transect: parse_name(transect),
        position: parse_position(easting, northing),
      }

      :command(:record(crossing))
    }
    ["RETRACT", survey] => :command(:retract_known(parse_survey_id(survey)))
    ["RETRACT", survey, "AHEAD"] => :command(:retract_ahead(parse_survey_id(survey)))
    ["REDATE", survey, date] => :command(:redate(parse_survey_id(survey), parse_date(date)))
    ["RATES", ..] => :query(:news(Cursor { selection: parse_selection(words[1..]) }))
    ["TRENDS", from, to, ..] => :query(:news(parse_trends(from, to, words[3..])))
    ["HISTORY", transect] => :query(:history(parse_name(transect)))
    ["WATCH", ..] => :watch(Cursor { selection: parse_selection(words[1..]) })
    ["FOLLOW", from, to, ..] => :watch(parse_trends(from, to, words[3..]))
    ["TRANSECT" | "CROSS" | "RETRACT" | "REDATE" | "TRENDS" | "HISTORY" | "FOLLOW", ..] =>
      fail Refusal.syntax
    else => fail Refusal.unknown_command
  }
}

fn parse_name(word: Str) -> Name { Name.of(word) else fail Refusal.syntax }

fn parse_survey_id(word: Str) -> SurveyId {
  (walker, name) = word.cut('/')
  SurveyId { walker: parse_name(walker), name: parse_name(name else fail Refusal.syntax) }
}

fn parse_selection(words: [Str]) -> Selection {
  if words.is_empty() { :all } else { :named(Names.of(words.map(word => parse_name(word)))) }
}

fn parse_trends(from: Str, to: Str, names: [Str]) -> Cursor {
  period = Period { from: parse_limit(from), to: parse_limit(to) }
  selection = parse_selection(names)
  if period.from is some(first) and period.to is some(last) and first > last {
    fail Refusal.bad_period
  }

  Cursor { selection, topic: :trend(period) }
}

// Unlike a survey's date, a period's may be any real one.
fn parse_limit(word: Str) -> DayNumber? {
  if word == "-" { none } else { parse_date(word) }
}

fn parse_date(word: Str) -> DayNumber {
  (time.Date.parse(word) else fail Refusal.syntax).day_number()
}

// The group has no older GPS records, so an earlier date is a typing slip or a clock that has
// reset.
const earliest_date = time.Date { year: 1990, month: 1, day: 1 }

// The claims state that limit for themselves, so that they check `earliest_date`. Days are counted
// from 1970, and 5 of the next 20 years were leap years.
pub spec fn is_before_1990(day: Int) -> Bool { day < 20 * 365 + 5 }

fn parse_survey_date(word: Str, today: time.Date) -> DayNumber {
  // A date is accepted exactly when it's from 1990-01-01 to tomorrow.
  claim if time.Date.parse(word) is some(sent) {
    if is_before_1990(sent.day_number()) {
      fails Refusal(:early_date)
    } else if sent.day_number() > today.day_number() + 1 {
      fails Refusal(:future_date)
    } else {
      succeeds and result == sent.day_number()
    }
  } else {
    fails Refusal(:syntax)
  }

  day = parse_date(word)
  check_survey_date(day, today)
  day
}

// A walker's own date may be a day ahead of UTC. `parse` leaves a correction's date unchecked,
// because `forbidden` comes before these refusals.
pub fn check_survey_date(day: DayNumber, today: time.Date) {
  if day < earliest_date.day_number() { fail Refusal.early_date }
  if day > today.day_number() + 1 { fail Refusal.future_date }
}

fn parse_position(easting: Str, northing: Str) -> Position {
  Position {
    easting: parse_coordinate(easting) else fail Refusal.syntax,
    northing: parse_coordinate(northing) else fail Refusal.syntax,
  }
}

type Metres = Decimal(3)

fn parse_coordinate(word: Str) -> Coordinate? { Coordinate.of((try Metres.read(word)).units) }

// ## Replies

pub fn answer_line(answer: Answer) -> Text {
  match answer {
    :defined => "OK\n"
    :recorded(distance) => "OK {distance}\n"
    :retracted(crossings) | :redated(crossings) => "OK {crossings}\n"
  }
}

pub fn report_lines(report: Report) -> Text {
  match report {
    :news(news) => "OK {news.readings.size}\n{reading_lines(news.readings)}"
    :history(steps) => "OK {steps.size}\n{steps.map(step_line).join("")}"
    :no_such_transect => refusal_line(:no_such_transect)
  }
}

pub fn reading_lines(readings: [Reading]) -> Text { readings.map(reading_line).join("") }

fn reading_line(reading: Reading) -> Text {
  match reading.figures {
    :rates(surveys, rates) => "RATE {reading.transect} {surveys} {rate_words(rates)}\n"
    :trend(trend) => "TREND {reading.transect} {trend_words(trend.value)}\n"
  }
}

fn trend_words(trend: Trend) -> Text {
  dates = if trend.dates is some(known) {
    "{time.Date.from_day_number(known.first)} {time.Date.from_day_number(known.last)}"
  } else {
    "- -"
  }

  band = if trend.band is some(known) { "{known}" } else { "-" }
  "{trend.surveys} {dates} {rate_words(trend.rates)} {band} {trend.verdict.name}"
}

fn step_line(step: Step) -> Text {
  date = time.Date.from_day_number(step.point.day)
  survey = "{step.survey.walker}/{step.survey.name}"
  "SURVEY {survey} {date} {step.point.distance} {rate_words(step.rates)}\n"
}

fn rate_words(rates: Rates?) -> Text {
  if rates is some(known) { "{known.end_point} {known.regression}" } else { "- -" }
}

pub fn refusal_line(refusal: Refusal) -> Text {
  reason = match refusal {
    :unknown_command => "unknown_command"
    :unauthorized => "unauthorized"
    :try_again => "try_again"
    :forbidden => "forbidden"
    :syntax => "syntax"
    :bad_ends => "bad_ends"
    :bad_period => "bad_period"
    :transect_fixed => "transect_fixed"
    :no_such_transect => "no_such_transect"
    :no_such_survey => "no_such_survey"
    :early_date => "early_date"
    :future_date => "future_date"
    :retracted => "retracted"
    :off_end(miss) => "off_end {miss.end.name} {miss.centimetres}"
    :off_line(centimetres) => "off_line {centimetres}"
    :other_date(day) => "other_date {time.Date.from_day_number(day)}"
    :already_crossed(distance) => "already_crossed {distance}"
    :full | :memory_full => "full"
  }

  "ERR {reason}\n"
}
