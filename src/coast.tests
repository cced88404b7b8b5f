import ./period { Period }
import ./reports
import ./samples { at, eastward }

fn numbered(number: Int) -> Name { Name.of("n{number}") else panic("that's a name") }

fn crossing(survey: Int) -> Crossing {
  Crossing {
    survey: SurveyId { walker: "ann", name: numbered(survey) },
    day: 0,
    transect: "a",
    position: at(50_000),
  }
}

test "a full coast takes no new transect, but still accepts a repeat" {
  var coast = Coast.new()
  for number in 0..max_transects { coast.define(numbered(number), eastward) }
  expect coast.define("another", eastward) fails :full
  expect coast.define(numbered(0), eastward) succeeds
}

test "a full transect takes no new survey, but still accepts a repeat" {
  var coast = Coast.new()
  coast.define("a", eastward)
  for survey in 0..totals.max_points { _ = coast.record(crossing(survey)) }
  expect coast.record(crossing(totals.max_points)) fails :full
  expect coast.record(crossing(0)) == 5_000

  // A retracted survey doesn't use up the quota.
  expect coast.retract(crossing(0).survey) == 1
  expect coast.record(crossing(totals.max_points)) == 5_000
}

test "a survey on a full transect can be corrected" {
  var coast = Coast.new()
  coast.define("a", eastward)
  for survey in 0..totals.max_points { _ = coast.record(crossing(survey)) }
  expect coast.redate(crossing(0).survey, 1) == 1
  expect coast.transects["a"].totals.dates() == totals.Dates { first: 0, last: 1 }
}

// With so few dates, surveys often share one. Some of them don't cross b.
type FewDays = Int where 0 <= it <= 5
type Along = Int where 0 <= it <= 100_000
data Walk { day: FewDays, on_a: Along, on_b: Along? }

fn coast_of(walks: [Walk]) -> Coast {
  var coast = Coast.new()
  for name in ["a", "b"] { coast.define(name, eastward) }
  for survey, walk in walks {
    sent = Crossing { ..crossing(survey), day: walk.day }
    _ = coast.record(Crossing { ..sent, position: at(walk.on_a) })
    if walk.on_b is some(easting) {
      _ = coast.record(Crossing { ..sent, transect: "b", position: at(easting) })
    }
  }

  coast
}

test "a corrected survey is just as if it had been sent with the right date" (
  walks: [Walk; 4],
  day: FewDays,
) {
  wrong = each(0..4)
  var corrected = coast_of(walks), right_walks = walks
  right_walks[wrong].day = day
  right = coast_of(right_walks)

  crossings = if walks[wrong].on_b is none { 1 } else { 2 }
  expect corrected.redate(crossing(wrong).survey, day)
    == if walks[wrong].day == day { 0 } else { crossings }
  expect corrected.survey_days == right.survey_days
  for name, transect in corrected.transects {
    expect transect.totals.rates() == right.transects[name].totals.rates()
    expect reports.history(transect) == reports.history(right.transects[name])
  }
}

fn reloaded(coast: Coast) -> Coast {
  var loaded = Coast.new()
  coast.each_row(row => loaded.restore(row))
  loaded
}

test "a crossing counts the same whether it arrives before, between or after corrections" (
  walks: [Walk; 3],
  corrections: [FewDays; 3],
  easting: Along,
) {
  late = Crossing { ..crossing(0), day: walks[0].day, transect: "c", position: at(easting) }
  var prompt = coast_of(walks)
  prompt.define("c", eastward)
  var delayed = copy prompt
  distance = prompt.record(late)

  // It's sent after this many corrections, and again after each later one.
  missed = each(1..=3)
  is_reloaded = each(true, false)
  for index, day in corrections {
    _ = prompt.redate(late.survey, day)
    _ = delayed.redate(late.survey, day)
    if is_reloaded { delayed = reloaded(delayed) }
    if index + 1 >= missed { expect delayed.record(late) == distance }
  }

  for name, transect in delayed.transects {
    expect reports.history(transect) == reports.history(prompt.transects[name])
  }
}

test "a watcher who was up to date before a snapshot was loaded sees the next change" {
  var coast = Coast.new()
  coast.define("a", eastward)
  for survey in 0..3 { _ = coast.record(crossing(survey)) }
  _ = coast.retract(crossing(0).survey)
  cursor = reports.Cursor { selection: :all, seen: coast.revision }

  var loaded = reloaded(coast)
  expect reports.news(loaded, cursor)?.readings == []
  _ = loaded.record(crossing(3))
  expect reports.news(loaded, cursor)?.readings
    == [reports.Reading { transect: "a", figures: :rates(3, none) }]
}

test "a follower who was behind when a snapshot was loaded still learns of a retraction" {
  var coast = Coast.new()
  coast.define("a", eastward)
  _ = coast.record(crossing(0))
  topic = reports.Topic.trend(Period { from: 0, to: 0 })
  cursor = reports.Cursor { selection: :all, topic, seen: coast.revision }
  _ = coast.retract(crossing(0).survey)

  loaded = reloaded(coast)
  expect reports.news(loaded, cursor)?.readings.size == 1
  expect reports.news(loaded, cursor) == reports.news(coast, cursor)
}

test "as a flood is retracted, a follower misses nothing, and gets nothing extra" {
  var coast = Coast.new()
  coast.define("a", eastward)
  for survey in 0..100 {
    _ = coast.record(Crossing { ..crossing(survey), day: survey })
  }

  // Each retraction is the next revision.
  start = coast.revision
  day = each(0, 50, 99, 100)
  topic = reports.Topic.trend(Period { from: day, to: day })
  for latest in 0..100 {
    _ = coast.retract(crossing(latest).survey)
    for first_missed in 0..=latest {
      cursor = reports.Cursor { selection: :all, topic, seen: start + first_missed }
      if first_missed <= day <= latest {
        expect reports.news(coast, cursor)?.readings.size == 1
      } else {
        expect reports.news(coast, cursor)?.readings == []
      }
    }
  }
}

test "a reader who missed another change too still gets news, if a correction alters no line" {
  var coast = Coast.new()
  coast.define("a", eastward)
  for survey in 0..4 {
    _ = coast.record(Crossing { ..crossing(survey), day: 10 * survey })
  }

  topic = each(reports.Topic.rates, :trend(Period { from: none, to: none }))
  behind = reports.Cursor { selection: :all, topic, seen: coast.revision }
  is_retraction_first = each(true, false)
  if is_retraction_first { _ = coast.retract(crossing(0).survey) }
  current = reports.Cursor { ..behind, seen: coast.revision }
  expect coast.redate(crossing(2).survey, 21) == 1
  expect reports.news(coast, current)?.readings == []

  if not is_retraction_first { _ = coast.retract(crossing(0).survey) }
  expect reports.news(coast, behind)?.readings.size == 1
  expect reports.news(coast, behind) == reports.news(coast, reports.Cursor { ..behind, seen: 0 })
}

// ## Followers who are behind

type SomeDays = Int where 0 <= it <= 40
type Run = Int where 1 <= it <= 20

// The long runs are what make a transect free its marks.
type Event =
  | walk(first_day: SomeDays, surveys: Run, on_b: Bool)  // One survey a day.
  | retract(first_day: SomeDays, days: Run)
  | redate(from: SomeDays, to: SomeDays)
  | define
  | reload

// A follower who stopped reading at revision `seen`, when it had these lines.
data Sleeper { seen: Revision, heard: List<reports.Reading>, may_get_repeats: Bool = false }

// A coast, with a follower for each of its revisions.
type Followed { period: Period, coast: Coast = Coast.new(), sleepers: List<Sleeper> = [] }

fn Followed.news_since(self, seen: Revision) -> List<reports.Reading> {
  cursor = reports.Cursor { selection: :all, topic: :trend(@period), seen }
  reports.news(@coast, cursor)?.readings else panic("it names no transect")
}

fn Followed.note_change(edit self, days: [DayNumber]) {
  if days.any(day => @period.has(day)) {
    for edit sleeper in @sleepers { sleeper.may_get_repeats = true }
  }

  @sleepers.push(Sleeper { seen: @coast.revision, heard: @news_since(0) })
}

fn Followed.run(edit self, event: Event) {
  match event {
    :walk(first_day, surveys, on_b) => for day in first_day..first_day + surveys {
      sent = Crossing { ..crossing(@coast.revision), day }
      _ = @coast.record(sent)
      if on_b { _ = @coast.record(Crossing { ..sent, transect: "b" }) }
      @note_change([day])
    }
    :retract(first_day, days) => for survey, day in copy @coast.survey_days {
      if not (first_day <= day < first_day + days) { continue }
      _ = @coast.retract(survey)
      @note_change([day])
    }
    :redate(from, to) => for survey, day in copy @coast.survey_days {
      if day != from { continue }
      _ = @coast.redate(survey, to)
      @note_change([from, to])
    }
    :define => {
      @coast.define(numbered(@coast.revision), eastward)
      @note_change([])
    }
    :reload => {
      @coast = reloaded(@coast)
      for edit sleeper in @sleepers {
        if sleeper.seen < @coast.revision { sleeper.may_get_repeats = true }
      }
    }
  }
}

test "however far behind, a follower catches up, and gets nothing for what's outside its period" (
  events: [Event; 10],
  first_day: SomeDays,
  days: FewDays,
) {
  var followed = Followed { period: Period { from: first_day, to: first_day + days } }
  for name in ["a", "b"] { followed.coast.define(name, eastward) }
  followed.note_change([])

  for event in events {
    followed.run(event)
    current = followed.news_since(0)
    for sleeper in followed.sleepers {
      news = followed.news_since(sleeper.seen)
      changed = current.filter(line => not sleeper.heard.has(line))
      if sleeper.may_get_repeats {
        expect changed.all(line => news.has(line)) and news.all(line => current.has(line))
      } else {
        expect news == changed
      }
    }
  }
}
