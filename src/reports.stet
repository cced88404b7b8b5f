// What researchers can read about the coast.
must only panic explicitly

import ./coast { Coast }
import ./marks { Revision }
import ./names { Name, SurveyId }
import ./period {
  Period, Trend, compare_trends, is_trend_of, list_trend_over, same_trend_carries_over,
  trend_carries_over, trend_over,
}
import ./transect { Transect }
import ./totals { Point, Rates, Totals }

pub type Query = news(Cursor) | history(transect: Name)
pub type Report = news(News) | history(List<Step>) | no_such_transect

pub fn Query.report(self, coast: Coast) -> Report {
  // A report is about the transects that were asked for, and only an unknown name prevents one.
  claim match self {
    :news(cursor) => if has_unknown_name(cursor.selection, coast) {
      result is :no_such_transect
    } else {
      result is :news(found) and is_news_of(found, coast, cursor)
    }
    :history(name) => if coast.transects.get(name) is some(transect) {
      result is :history(steps) and is_history_of(steps, transect)
    } else {
      result is :no_such_transect
    }
  }

  match self {
    :news(cursor) => :news(news(coast, cursor) else return :no_such_transect)
    :history(name) => :history(history(coast.transects.get(name) else return :no_such_transect))
  }
}

// ## News
// The top of marks.stet explains how the server tells what a watcher has missed.

pub type Selection = all | named(Names)

// The names in a request. They're kept as one text, since a line can have 2,000 of them, and a list
// of those would take over 20 times the memory for as long as its client watched or waited.
pub type Names { words: Text }

pub fn Names.of(names: [Name]) -> Names { Names { words: names.join(" ") } }

fn Names.list(self) -> List<Name> {
  @words.words().map(word => Name.of(word) else panic("each word was a name"))
}

// What a researcher wants to know about each transect.
pub type Topic = rates | trend(Period)

// A trend is boxed, so that a listing of rates needn't make room for one on every line.
pub type Figures = rates(surveys: Int, rates: Rates?) | trend(Box<Trend>)

pub data Reading { transect: Name, figures: Figures }

// Asks for the selected transects that have changed after revision `seen`, or for all of them if
// it's 0.
pub data Cursor { selection: Selection, topic: Topic = :rates, seen: Revision = 0 }

// A reader who has these is up to date as of `revision`.
pub data News { readings: List<Reading>, revision: Revision }

pub spec fn has_unknown_name(selection: Selection, coast: Coast) -> Bool {
  selection is :named(names) and any name in names.list() { not coast.transects.has(name) }
}

// **Readings.** There's one for each selected transect that has changed, and it has the figures of
// that transect's surviving crossings.
pub spec fn is_news_of(found: News, coast: Coast, cursor: Cursor) -> Bool {
  selected = if cursor.selection is :named(names) { names.list() } else { coast.transects.keys() }
  changed = selected.filter(name => is_listed(name, coast, cursor))
  found.revision == coast.revision
    and found.readings.map(each => each.transect) == changed
    and every each in found.readings { is_current(each, coast, cursor.topic) }
}

spec fn is_current(found: Reading, coast: Coast, topic: Topic) -> Bool {
  coast.transects.get(found.transect) is some(transect) and is_reading_of(found, transect, topic)
}

spec fn is_listed(name: Name, coast: Coast, cursor: Cursor) -> Bool {
  coast.transects.get(name) is some(transect)
    and has_news_for(cursor, transect, coast)
    and not is_spared(cursor, transect)
}

// A follower only has news of a transect that's new or reloaded, or if its marks and the coast's
// both allow for a change in the period.
spec fn has_news_for(cursor: Cursor, transect: Transect, coast: Coast) -> Bool {
  transect.changed_at > cursor.seen
    and if cursor.topic is :trend(period) {
      transect.appeared_at > cursor.seen
        or (transect.marks.may_have_changed_in(period, cursor.seen)
          and coast.marks.may_have_changed_in(period, cursor.seen))
    }
}

// Nor is it news if the one change is a correction, and the figures are the same without it.
spec fn is_spared(cursor: Cursor, transect: Transect) -> Bool {
  opaque
  correction = transect.lone_correction_after(cursor.seen) else return false
  match cursor.topic {
    :rates => correction.old_rates == transect.totals.rates()
    :trend(period) =>
      period.has_same_trend(correction.undo(transect.points.values()), transect.points.values())
  }
}

spec fn is_reading_of(found: Reading, transect: Transect, topic: Topic) -> Bool {
  match topic {
    :rates => found.figures is :rates(surveys, rates)
      and surveys == transect.points.size
      and rates == transect.totals.rates()
      and totals.are_rates_of(rates, transect.points.values())
    :trend(period) =>
      found.figures is :trend(trend) and is_trend_of(trend.value, period.select(transect.points))
  }
}

// **No limits.** A trend then has the count and the rates that `RATES` gives.
pub proof fn no_limits_give_the_rates(plain: Reading, whole: Reading, transect: Transect) {
  spec period = Period { from: none, to: none }

  require is_reading_of(plain, transect, :rates), is_reading_of(whole, transect, :trend(period))

  claim whole.figures is :trend(trend) and plain.figures == :rates(trend.surveys, trend.rates)

  prove period.select(transect.points) == transect.points.values()
  if whole.figures is :trend(trend) {
    totals.only_one_pair_of_rates(trend.rates, transect.totals.rates(), transect.points.values())
  }
}

// The readings are in the order that the transects were named, or else in the order that they were
// defined. Returns none if a name is unknown.
pub fn news(coast: Coast, cursor: Cursor) -> News? {
  claim (result is none) == has_unknown_name(cursor.selection, coast)
  claim if result is some(found) { is_news_of(found, coast, cursor) }

  var batch = Batch { coast, cursor }
  match cursor.selection {
    :all => for name, transect in coast.transects {
      invariant batch.covers(coast.transects.keys()[..coast.transects.size - _rest.size()])

      batch.add(name, transect)
    }
    :named(selected) => {
      names = selected.list()
      for index, name in names {
        invariant batch.covers(names[..index])

        batch.add(name, try coast.transects.get(name), named_before: names[..index])
      }
    }
  }

  News { readings: take batch.readings, revision: coast.revision }
}

// The news for one cursor, as it's gathered.
type Batch {
  coast: read Coast,
  cursor: read Cursor,
  readings: List<Reading> = [],
  // What the coast's marks say. There can be thousands, so they're read once, and only if needed.
  has_period_changed: Bool? = none,
}
  claim every each in @readings { is_current(each, @coast, @cursor.topic) }
  claim if @has_period_changed is some(known) and @cursor.topic is :trend(period) {
    known == @coast.marks.may_have_changed_in(period, @cursor.seen)
  }

spec fn Batch.covers(self, names: [Name]) -> Bool {
  @readings.map(each => each.transect) == names.filter(name => is_listed(name, @coast, @cursor))
}

// Adds a transect's reading, if that's news.
fn Batch.add(edit self, name: Name, transect: Transect, named_before: [Name] = []) {
  proved require @coast.transects.get(name) is some(own) and identical(own, transect)
  proved require named_before.is_empty() or @covers(named_before)
  claim @readings.map(each => each.transect)
    == (old @readings).map(each => each.transect)
      + if is_listed(name, @coast, @cursor) { [name] } else { [] }

  if not @is_behind(transect) { return }

  // A trend reads all of a transect's points, and one line can repeat a name 2,000 times.
  if @cursor.topic is :trend(_) and named_before.has(name) {
    if @readings.find_where(each => each.transect == name) is some(at) {
      @readings.push(@readings[at])
    }
  } else {
    current = reading(name, transect, @cursor.topic)
    if not @cursor.already_has(current, transect) { @readings.push(current) }
  }
}

fn Batch.is_behind(edit self, transect: Transect) -> Bool {
  proved require transect.marks.are_within(@coast.marks)
  claim result == has_news_for(@cursor, transect, @coast)

  :trend(period) = @cursor.topic else return transect.changed_at > @cursor.seen
  match transect.change_in(period, @cursor.seen) {
    :unchanged => false
    :changed => true
    :forgotten => {
      has_changed = @has_period_changed else @coast.marks.has_changed_in(period, @cursor.seen)
      @has_period_changed = has_changed
      has_changed
    }
  }
}

// Whether all that the reader has missed is a correction that left this reading as it was.
fn Cursor.already_has(self, current: Reading, transect: Transect) -> Bool {
  proved require is_reading_of(current, transect, @topic)
  claim result == is_spared(self, transect)

  correction = transect.lone_correction_after(@seen) else return false
  match @topic {
    :rates => correction.old_rates == transect.totals.rates()
    :trend(period) => {
      :trend(trend) = current.figures else never
      points = transect.points_before(correction)
      before = list_trend_over(points, period)
      proof compare_trends(before, points, trend.value, transect.points.values(), period)
      before == trend.value
    }
  }
}

fn reading(name: Name, transect: Transect, topic: Topic) -> Reading {
  claim result.transect == name and is_reading_of(result, transect, topic)

  figures: Figures = match topic {
    :rates => :rates(transect.totals.count, transect.totals.rates())
    :trend(period) => :trend(Box.of(trend_over(transect.points, period)))
  }

  Reading { transect: name, figures }
}

// Of the readings that a watcher has heard, the latest for each selected transect is its current
// one.
spec fn is_up_to_date(heard: [Reading], coast: Coast, selection: Selection, topic: Topic) -> Bool {
  every name, transect in coast.transects {
    (selection is :named(names) and not names.list().has(name))
      or (heard.last_where(each => each.transect == name) is some(latest)
        and is_reading_of(latest, transect, topic))
  }
}

// **Watching.** The first news brings a watcher up to date.
pub proof fn first_news_is_complete(first: News, coast: Coast, selection: Selection, topic: Topic) {
  require is_news_of(first, coast, Cursor { selection, topic })
  claim is_up_to_date(first.readings, coast, selection, topic)
}

// And so does each later one, whatever has happened since the one before.
pub proof fn later_news_catches_up(
  heard: [Reading],
  earlier: Coast,
  next: News,
  coast: Coast,
  selection: Selection,
  topic: Topic,
) {
  require is_up_to_date(heard, earlier, selection, topic), coast.follows(earlier)
  require is_news_of(next, coast, Cursor { selection, topic, seen: earlier.revision })
  claim is_up_to_date(heard + next.readings, coast, selection, topic)

  spec cursor = Cursor { selection, topic, seen: earlier.revision }
  prove every name, _ in coast.transects {
    (selection is :named(names) and not names.list().has(name))
      or not is_listed(name, coast, cursor)
      or next.readings.map(each => each.transect).has(name)
  }

  prove every name, current in coast.transects {
    if not has_news_for(cursor, current, coast) or is_spared(cursor, current) {
      earlier.transects.get(name) is some(was) and every each in heard {
        not is_reading_of(each, was, topic) or is_reading_of(each, current, topic)
      }
    }
  } by {
    if earlier.transects.get(name) is some(was) {
      prove every each in heard {
        not is_reading_of(each, was, topic) or is_reading_of(each, current, topic)
      } by {
        if is_spared(cursor, current) {
          reading_survives_correction(each, was, current, cursor)
        } else {
          if topic is :trend(period) { coast.unmarked_period_is_the_same(earlier, name, period) }
          reading_stays_true(each, was, current, coast, cursor)
        }
      }
    }
  }
}

// **Following.** A follower who has only missed changes outside its period has no news.
pub proof fn changes_outside_send_nothing(
  earlier: Coast,
  next: News,
  coast: Coast,
  selection: Selection,
  period: Period,
) {
  require coast.leaves_alone(earlier, period)
  require is_news_of(next, coast, Cursor {
    selection,
    topic: :trend(period),
    seen: earlier.revision,
  })

  claim next.readings.is_empty()
}

proof fn reading_stays_true(
  heard: Reading,
  was: Transect,
  current: Transect,
  coast: Coast,
  cursor: Cursor,
) {
  require not has_news_for(cursor, current, coast)
  require if cursor.topic is :trend(period) {
    coast.marks.may_have_changed_in(period, cursor.seen)
      or period.sees_same(was.points, current.points)
  }

  require current.changed_at > cursor.seen or current.points == was.points
  require current.marks_changes_since(was, cursor.seen)
  claim if is_reading_of(heard, was, cursor.topic) { is_reading_of(heard, current, cursor.topic) }

  if not is_reading_of(heard, was, cursor.topic) { return }
  match cursor.topic {
    :rates => transect.only_surviving_points_count(current, was)
    :trend(period) => if heard.figures is :trend(trend) {
      if not current.may_have_changed_in(period, cursor.seen) {
        transect.unmarked_periods_are_the_same(current, was, period, cursor.seen)
      }

      trend_carries_over(trend.value, was.points, current.points, period)
    }
  }
}

proof fn reading_survives_correction(
  heard: Reading,
  was: Transect,
  current: Transect,
  cursor: Cursor,
) {
  require is_spared(cursor, current)
  require current.last_correction is some(correction)
    and current.recalls(correction, was, cursor.seen)
  claim if is_reading_of(heard, was, cursor.topic) { is_reading_of(heard, current, cursor.topic) }

  if not is_reading_of(heard, was, cursor.topic) { return }
  if current.last_correction is some(correction) {
    spec before = correction.undo(current.points.values())
    prove is_permutation(was.points.values(), before)
    match cursor.topic {
      :rates => {
        totals.rates_ignore_order(was.totals.rates(), was.points.values(), before)
        totals.only_one_pair_of_rates(was.totals.rates(), correction.old_rates, before)
      }
      :trend(period) => if heard.figures is :trend(trend) {
        same_trend_carries_over(
          trend.value,
          was.points.values(),
          before,
          current.points.values(),
          period,
        )
      }
    }
  }
}

// ## History

// A survey's point on a transect, and the running rates up to and including it.
pub data Step { survey: SurveyId, point: Point, rates: Rates? }

// **History.** It lists each surviving survey once, in date order, with the rates of the surveys so
// far. The last of those are the transect's own rates, however its surveys really arrived.
pub spec fn is_history_of(steps: [Step], transect: Transect) -> Bool {
  points = steps.map(step => step.point)
  steps.size == transect.points.size
    and (every step in steps { transect.points.get(step.survey) == step.point })
    and (every later in 0..steps.size {
      every earlier in 0..later {
        listing_order(steps[earlier].survey, steps[earlier].point)
          < listing_order(steps[later].survey, steps[later].point)
      }
    })
    and (every index, step in steps { totals.are_rates_of(step.rates, points[..=index]) })
    and steps.last()?.rates == transect.totals.rates()
}

spec fn listing_order(survey: SurveyId, point: Point) -> (Int, Str, Str) {
  (point.day, survey.walker, survey.name)
}

// Returns a transect's surviving surveys in date order. Those on one date are in order of their
// names, so that nothing here depends on when they arrived.
pub fn history(transect: Transect) -> List<Step> {
  claim is_history_of(result, transect)

  var entries = transect.points.entry_list()
  entries.sort_by(entry => (entry.value.day, entry.key.walker[..], entry.key.name[..]))

  // No two entries tie, since no two have the same survey.
  proof permutation_distinct(entries, transect.points.entry_list(), entry => entry.key)
  prove every later, b in entries {
    every a in entries[..later] { a.key != b.key }
  }

  var running = Totals.new(), steps = List<Step>()
  for index, entry in entries {
    invariant running.count == index and steps.size == index
    invariant running.points == entries[..index].map(each => each.value)
    invariant steps.map(step => step.point) == running.points
    invariant every at, step in steps {
      step.survey == entries[at].key and step.point == entries[at].value
    }

    invariant every at, step in steps { totals.are_rates_of(step.rates, running.points[..=at]) }
    invariant steps.last()?.rates == running.rates()

    running.add(entry.value)
    steps.push(Step { survey: entry.key, point: entry.value, rates: running.rates() })
  }

  proof permutation_map(entries, transect.points.entry_list(), entry => entry.value)
  proof totals.order_is_ignored(running, transect.totals)
  steps
}
