// Everything that the server knows about the coast, and the rules for changing it.
must only panic explicitly

part proofs/snapshot

import bytes { Bytes }
import time { DayNumber }
import server/state_machine
import ./geometry { Distance, Line, Miss, Position }
import ./marks { Marks, Revision }
import ./names { Name, SurveyId }
import ./period { Period }
import ./refusal { Refusal }
import ./tables { is_time_to_shrink }
import ./transect { Transect, only_surviving_points_count }
import ./totals { Point }

const max_transects = 10_000

// How far a crossing may be to one side of its transect, in centimetres.
const max_offset = 2_000

// Where a walker crossed a transect, as their handheld reported it.
pub data Crossing { survey: SurveyId, day: DayNumber, transect: Name, position: Position }

pub Crossing is Bytes

// A date that a survey had until it was corrected.
pub data FormerDate { survey: SurveyId, day: DayNumber }

pub type Coast {
  pub readonly transects: Map<Name, Transect> = Map(),
  pub readonly revision: Revision = 0,
  // The marks of all the transects together. A transect frees its own to make room, but these can
  // all be kept, since there's only one for each date.
  pub readonly marks: Marks = Marks.since(0),
  pub readonly survey_days: Map<SurveyId, DayNumber> = Map(),
  pub readonly former_dates: Set<FormerDate> = Set(),
  pub readonly retracted: Set<SurveyId> = Set(),
}
  // **Retraction.** No transect ever has a point from a retracted survey.
  claim every _, transect in @transects {
    every survey in @retracted { not transect.points.has(survey) }
  }
  claim every method {
    every survey in old @retracted { @retracted.has(survey) }
  }
  claim every method except [retract, restore] { identical(@retracted, old @retracted) }
  // **Dates.** A survey has one date on all its transects, and no date until it has crossed one.
  claim every _, transect in @transects {
    every survey, point in transect.points { @survey_days.get(survey) == point.day }
  }
  claim every survey, _ in @survey_days {
    any _, transect in @transects { transect.points.has(survey) }
  }
  // Only a correction adds a former date, and none is ever forgotten.
  claim every method {
    every former in old @former_dates { @former_dates.has(former) }
  }
  claim every method except [redate, restore] { identical(@former_dates, old @former_dates) }
  // **Transects.** They're within the quota, and none is ever moved or removed.
  claim @transects.size <= max_transects
  claim every method {
    every name, transect in old @transects { @line_of(name) == transect.line }
  }
  claim every method except [define, restore] {
    every name: Name { @line_of(name) == (old self).line_of(name) }
  }
  // **Changes.** Each is marked with a later revision than any that a watcher could have seen.
  claim @revision >= @transects.size
  claim every _, transect in @transects {
    1 <= transect.appeared_at <= transect.changed_at <= @revision
  }
  claim every day: DayNumber { @marks.changed_on(day) <= @revision }
  claim every _, transect in @transects { transect.marks.are_within(@marks) }
  claim every method except [restore, restore_point] {
    @follows(old self) and @revision <= old @revision + 1
  }

// Every transect that's new since `earlier`, or has other points, is marked as changed since then.
// So is the date of each point that has come or gone, on the transect and on the coast. If its one
// change is a correction, it knows what that replaced.
pub spec fn Coast.follows(self, earlier: Coast) -> Bool {
  @revision >= earlier.revision
    and @marks_dates_since(earlier)
    and (every name, transect in @transects {
      transect.changed_at > earlier.revision
        or (earlier.transects.get(name) is some(was)
          and transect.points == was.points
          and transect.changed_at >= was.changed_at)
    })
    and (every name, transect in @transects {
      transect.appeared_at > earlier.revision
        or (earlier.transects.get(name) is some(was)
          and transect.marks_changes_since(was, earlier.revision))
    })
    and every name, transect in @transects {
      if transect.last_correction is some(correction) and correction.since <= earlier.revision {
        earlier.transects.get(name) is some(was)
          and transect.recalls(correction, was, earlier.revision)
      }
    }
}

// Each point that has come or gone since `earlier` has its date marked on the coast, and none of
// the coast's marks has been lost.
pub spec fn Coast.marks_dates_since(self, earlier: Coast) -> Bool {
  opaque

  claim if identical(self, earlier) { result }

  (every day: DayNumber { @marks.changed_on(day) >= earlier.marks.changed_on(day) })
    and every name: Name {
      every survey: SurveyId {
        @point_at(name, survey) == earlier.point_at(name, survey)
          or (@has_marked(@point_at(name, survey), earlier.revision)
            and @has_marked(earlier.point_at(name, survey), earlier.revision))
      }
    }
}

spec fn Coast.has_marked(self, point: Point?, seen: Revision) -> Bool {
  if point is some(known) { @marks.changed_on(known.day) > seen } else { true }
}

// So it holds however many changes a watcher sleeps through.
pub proof fn following_is_transitive(first: Coast, second: Coast, third: Coast) {
  require second.follows(first), third.follows(second)
  claim third.follows(first)

  prove every name, latest in third.transects {
    if second.transects.get(name) is some(middle)
        and latest.marks_changes_since(middle, second.revision) {
      latest.appeared_at >= middle.appeared_at
        and if first.transects.get(name) is some(was)
            and middle.marks_changes_since(was, first.revision) {
              latest.marks_changes_since(was, first.revision)
            }
    }
  } by {
    if second.transects.get(name) is some(middle) {
      // A date that was marked in either step is still marked after both.
      transect.marks_add_up(
        first.transects.get(name) else middle,
        middle,
        latest,
        first.revision,
        second.revision,
      )
    }
  }

  prove every name, latest in third.transects {
    if latest.last_correction is some(correction) and correction.since <= first.revision {
      first.transects.get(name) is some(was) and latest.recalls(correction, was, first.revision)
    }
  } by {
    if latest.last_correction is some(correction) and correction.since <= first.revision {
      spec middle = second.transects[name]
      transect.recall_adds_up(
        correction,
        first.transects[name],
        middle,
        latest,
        first.revision,
        second.revision,
      )
    }
  }
}

// So the coast's marks can answer for a transect that has freed its own.
pub proof fn Coast.unmarked_period_is_the_same(self, earlier: Coast, name: Name, period: Period) {
  require @marks_dates_since(earlier), @transects.has(name), earlier.transects.has(name)
  claim @marks.may_have_changed_in(period, earlier.revision)
    or period.sees_same(earlier.transects[name].points, @transects[name].points)
}

// Since `earlier`, no transect has been defined or loaded, nor any date in the period marked.
pub spec fn Coast.leaves_alone(self, earlier: Coast, period: Period) -> Bool {
  opaque

  claim if identical(self, earlier) { result }

  @marks.freed_at == earlier.marks.freed_at
    and (every day: DayNumber {
      not period.has(day) or @marks.changed_on(day) == earlier.marks.changed_on(day)
    })
    and every name, transect in @transects {
      earlier.transects.get(name)?.appeared_at == transect.appeared_at
    }
}

// That too holds however many changes a follower sleeps through.
pub proof fn leaving_alone_is_transitive(
  first: Coast,
  second: Coast,
  third: Coast,
  period: Period,
) {
  require second.leaves_alone(first, period), third.leaves_alone(second, period)
  claim third.leaves_alone(first, period)
}

// Whether a survey is dated outside the period, or has no crossing.
pub spec fn Coast.is_outside(self, survey: SurveyId, period: Period) -> Bool {
  if @survey_days.get(survey) is some(day) { not period.has(day) } else { true }
}

pub spec fn Coast.line_of(self, name: Name) -> Line? { (try @transects.get(name)).line }

pub spec fn Coast.has_retracted(self, survey: SurveyId) -> Bool { @retracted.has(survey) }

// Whether a survey has this date, or had it before a correction.
pub spec fn Coast.has_had_date(self, survey: SurveyId, day: DayNumber) -> Bool {
  @survey_days.get(survey) == day or @former_dates.has(FormerDate { survey, day })
}

// The date that a crossing counts under. That's its survey's, if the survey has ever had the one
// that was sent.
pub fn Coast.day_of(self, crossing: Crossing) -> DayNumber {
  claim result
    == if @has_had_date(crossing.survey, crossing.day) {
      @survey_days.get(crossing.survey) else crossing.day
    } else {
      crossing.day
    }

  if @former_dates.has(FormerDate { survey: crossing.survey, day: crossing.day }) {
    @survey_days.get(crossing.survey) else crossing.day  // A retracted survey has no date.
  } else {
    crossing.day
  }
}

pub spec fn Coast.crossing_count(self, survey: SurveyId) -> Int {
  @transects.values().count(transect => transect.points.has(survey))
}

pub spec fn Coast.misdated_count(self, survey: SurveyId, day: DayNumber) -> Int {
  @transects.values()
    .count(transect => transect.points.get(survey) is some(point) and point.day != day)
}

// The survey has the crossings that it had in `earlier`, with the same distances and this date.
pub spec fn Coast.has_redated(self, earlier: Coast, survey: SurveyId, day: DayNumber) -> Bool {
  every name: Name {
    @point_at(name, survey) == earlier.point_at(name, survey).map(point => Point { ..point, day })
  }
}

// A transect's name is free and there's room for it, or it already has that line.
pub spec fn Coast.can_define(self, name: Name, line: Line) -> Bool {
  if @line_of(name) is some(existing) { existing == line } else { @transects.size < 10_000 }
}

// Where a survey crossed a transect, if that counts toward its rates.
pub spec fn Coast.point_at(self, name: Name, survey: SurveyId) -> Point? {
  (try @transects.get(name)).points.get(survey)
}

// Why a crossing has to be refused, or none if it has to be accepted. If there are several reasons,
// its walker is told the first.
pub spec fn Coast.refusal_of(self, crossing: Crossing) -> Refusal? {
  target = @transects.get(crossing.transect) else return :no_such_transect
  distance = target.line.along(crossing.position)
  length = target.line.length()
  if distance < 0 {
    return :off_end(Miss { end: :landward, centimetres: -distance })
  }

  if distance > length {
    return :off_end(Miss { end: :seaward, centimetres: distance - length })
  }

  offset = target.line.offset(crossing.position)
  if offset > 2_000 { return :off_line(offset) }

  @refusal_of_point(target, crossing.survey, Point { day: @day_of(crossing), distance })
}

spec fn Coast.refusal_of_point(self, target: Transect, survey: SurveyId, point: Point) -> Refusal? {
  if @retracted.has(survey) { return :retracted }
  if @survey_days.get(survey) is some(day) and day != point.day { return :other_date(day) }
  if target.points.get(survey) is some(existing) {
    return if existing.distance == point.distance {
      none
    } else {
      :already_crossed(existing.distance)
    }
  }

  if target.points.size >= 20_000 { :full } else { none }
}

pub fn Coast.new() -> Coast { Coast {} }

// Defining the same transect again does nothing, so a client can safely retry.
pub fn Coast.define(edit self, name: Name, line: Line) {
  // A new name is accepted while there's room, and an old one only with the line that it has.
  claim if (old self).line_of(name) is some(existing) {
    identical(self, old self)
      and if existing == line { succeeds } else { fails Refusal(:transect_fixed) }
  } else if old @transects.size < 10_000 {
    succeeds
  } else {
    identical(self, old self) and fails Refusal(:full)
  }

  claim if succeeds { @line_of(name) == line }
  claim every other: Name {
    other == name or @line_of(other) == (old self).line_of(other)
  }

  claim every other: Name {
    every survey: SurveyId {
      @point_at(other, survey) == (old self).point_at(other, survey)
    }
  }

  if @transects.get(name) is some(existing) {
    if existing.line != line { fail Refusal.transect_fixed }
    return
  }

  if @transects.size >= max_transects { fail Refusal.full }
  @revision += 1
  @transects[name] = Transect.new(line, @revision)
}

// Measures a crossing and adds it to its transect. Returns its distance.
pub fn Coast.record(edit self, crossing: Crossing) -> Distance {
  // **Refusals.** A walker is told just why a crossing was refused, and by how much it missed. A
  // refused crossing changes nothing, and nor does one that's sent again.
  claim if (old self).refusal_of(crossing) is some(reason) {
    fails Refusal(refusal) and refusal == reason
  } else {
    succeeds and result == (old self).line_of(crossing.transect)?.along(crossing.position)
  }

  claim if fails or (old self).point_at(crossing.transect, crossing.survey) is not none {
    identical(self, old self)
  }

  // Nothing is accepted from over 20 m to one side, beyond the half centimetre that rounding
  // allows.
  claim if succeeds {
    @line_of(crossing.transect) is some(line) and line.passes_within(20_005, crossing.position)
  }

  // An accepted crossing counts at the distance that its walker is told, and no other point
  // changes.
  claim if succeeds {
    @point_at(crossing.transect, crossing.survey) is some(point)
      and point.day == (old self).day_of(crossing)
      and point.distance == result
  }

  claim every name: Name {
    every survey: SurveyId {
      (succeeds and name == crossing.transect and survey == crossing.survey)
        or @point_at(name, survey) == (old self).point_at(name, survey)
    }
  }

  claim every period: Period {
    period.has((old self).day_of(crossing)) or @leaves_alone(old self, period)
  }

  point = @measure(crossing)
  @add_point(crossing.transect, crossing.survey, point)
  point.distance
}

// Returns a crossing's distance if it already counts, so that `record` would only confirm it.
pub fn Coast.find_repeat(self, crossing: Crossing) -> Distance? {
  claim if @refusal_of(crossing) is none
      and @point_at(crossing.transect, crossing.survey) is some(point) {
    succeeds and result == point.distance
  } else if succeeds {
    result is none
  } else {
    fails Refusal(refusal) and refusal == @refusal_of(crossing)
  }

  point = @measure(crossing)
  saved = try @transects.get(crossing.transect)?.points.get(crossing.survey)
  if saved == point { point.distance } else { none }
}

fn Coast.measure(self, crossing: Crossing) -> Point {
  transect = @transects.get(crossing.transect) else fail Refusal.no_such_transect
  distance = transect.line.locate(crossing.position) catch miss { fail Refusal.off_end(miss) }
  offset = transect.line.offset(crossing.position)
  if offset > max_offset { fail Refusal.off_line(offset) }
  proof geometry.offset_bounds_the_gap(transect.line, crossing.position, max_offset)
  Point { day: @day_of(crossing), distance }
}

fn Coast.add_point(edit self, name: Name, survey: SurveyId, point: Point) {
  claim if (old @transects).get(name) is some(target) {
    if (old self).refusal_of_point(target, survey, point) is some(reason) {
      fails Refusal(refusal) and refusal == reason
    } else {
      succeeds
    }
  }

  claim if fails or (old self).point_at(name, survey) is not none { identical(self, old self) }
  claim if succeeds { @point_at(name, survey) == point }
  claim every other_name: Name {
    every other: SurveyId {
      (other_name == name and other == survey)
        or @point_at(other_name, other) == (old self).point_at(other_name, other)
    }
  }

  claim every period: Period { period.has(point.day) or @leaves_alone(old self, period) }

  @check_survey(survey, point.day)
  edit transect = @transects.get(name) else fail Refusal.no_such_transect
  if not transect.check_is_new(survey, point) { return }

  @revision += 1
  transect.record(survey, point, @revision)
  prove every other, each in transect.points {
    if other == survey { each == point } else { @survey_days.get(other) == each.day }
  }

  @marks.add(point.day, @revision)
  @survey_days[survey] = point.day
}

// Fails unless a survey may have a point with this date.
fn Coast.check_survey(self, survey: SurveyId, day: DayNumber) {
  if @retracted.has(survey) { fail Refusal.retracted }
  if @survey_days.get(survey) is some(known) and known != day { fail Refusal.other_date(known) }
}

// Whether a survey has ever had a crossing accepted, or has been retracted.
pub fn Coast.knows(self, survey: SurveyId) -> Bool {
  claim result == (@has_retracted(survey) or @crossing_count(survey) > 0)

  @retracted.has(survey) or @survey_days.has(survey)
}

// Returns how many crossings it withdrew. A survey that hasn't arrived yet can be retracted too,
// because its walker may still be out of coverage.
pub fn Coast.retract(edit self, survey: SurveyId) -> Int {
  claim @retracted.has(survey)
  claim result == (old self).crossing_count(survey)

  // It neither withdraws nor bars any other survey.
  claim every other in @retracted { other == survey or (old @retracted).has(other) }
  claim every name: Name {
    every other: SurveyId {
      other == survey or @point_at(name, other) == (old self).point_at(name, other)
    }
  }

  claim every period: Period {
    if (old self).is_outside(survey, period) { @leaves_alone(old self, period) }
  }

  @revision += 1
  if @survey_days.get(survey) is some(day) { @marks.add(day, @revision) }
  prove every name: Name {
    if (old self).point_at(name, survey) is some(point) {
      @marks.changed_on(point.day) == @revision
    }
  }

  var withdrawn = 0
  for _, edit transect in @transects {
    invariant every _, each in @transects {
      every other, point in each.points { @survey_days.get(other) == point.day }
    }

    invariant every name, was in old @transects {
      @transects.get(name) is some(each) and every other: SurveyId {
        other == survey or each.points.get(other) == was.points.get(other)
      }
    }

    invariant withdrawn == (old @transects).values()[..@transects.size - _rest.size()]
      .count(was => was.points.has(survey))
    invariant every name, each in @transects { _rest.has(name) or not each.points.has(survey) }
    invariant every name, each in @transects {
      (old @transects).get(name) is some(was)
        and ((each.changed_at == @revision
            and each.appeared_at == was.appeared_at
            and each.last_correction is none
            and each.marks_changes_since(was, old @revision))
          or identical(each, was))
    }

    invariant every _, each in @transects { each.marks.are_within(@marks) }

    if transect.withdraw(survey, @revision) { withdrawn += 1 }
  }

  if @survey_days.swap_remove(survey) is not none and is_time_to_shrink(@survey_days.size) {
    @survey_days.shrink_to_fit()
  }

  @retracted.add(survey)
  withdrawn
}

// Gives a survey a date, on all its transects. Returns how many crossings had another one.
pub fn Coast.redate(edit self, survey: SurveyId, day: DayNumber) -> Int {
  // **Corrections.** A survey that has a crossing gets the date, and keeps its distances.
  claim if (old self).has_retracted(survey) {
    fails Refusal(:retracted)
  } else if (old self).crossing_count(survey) == 0 {
    fails Refusal(:no_such_survey)
  } else {
    succeeds
      and result == (old self).misdated_count(survey, day)
      and @has_redated(old self, survey, day)
  }

  claim if fails or (old self).misdated_count(survey, day) == 0 { identical(self, old self) }

  // It has then had this date and all its earlier ones, and no other.
  claim every each: SurveyId {
    every date: DayNumber {
      @has_had_date(each, date)
        == ((old self).has_had_date(each, date) or (succeeds and each == survey and date == day))
    }
  }

  // No other survey changes.
  claim every name: Name {
    every other: SurveyId {
      other == survey or @point_at(name, other) == (old self).point_at(name, other)
    }
  }

  claim every period: Period {
    if (old self).is_outside(survey, period) and not period.has(day) {
      @leaves_alone(old self, period)
    }
  }

  if @retracted.has(survey) { fail Refusal.retracted }
  was_on = @survey_days.get(survey) else fail Refusal.no_such_survey
  prove (old self).crossing_count(survey) > 0
  prove (old self).misdated_count(survey, day)
    == if was_on == day { 0 } else { (old self).crossing_count(survey) }
  if was_on == day { return 0 }

  @revision += 1
  var moved = 0
  for _, edit transect in @transects {
    invariant moved == (old @transects).values()[..@transects.size - _rest.size()]
      .count(was => was.points.has(survey))
    invariant every name, each in @transects {
      (old @transects).get(name) is some(was)
        and if _rest.has(name) or not was.points.has(survey) {
          identical(each, was)
        } else {
          each.is_correction_of(was, survey, day, @revision)
        }
    }

    // So the survey has one date again once the loop has ended.
    invariant every name, each in @transects {
      every other, point in each.points {
        if other == survey and not _rest.has(name) {
          point.day == day
        } else {
          @survey_days.get(other) == point.day
        }
      }
    }

    if transect.redate(survey, day, @revision) { moved += 1 }
  }

  @marks.add(was_on, @revision)
  @marks.add(day, @revision)
  @survey_days[survey] = day
  @former_dates.add(FormerDate { survey, day: was_on })
  moved
}

// ## Snapshots
// A snapshot has no totals or rates. They're worked out again as its points are restored.

pub type Row =
  | retracted(SurveyId)
  | transect(name: Name, line: Line)
  | point(transect: Name, survey: SurveyId, point: Point)
  | revision(Revision)
  | former_date(FormerDate)

pub Row is Bytes

pub Coast is state_machine.InRows {
  Row = Row

  fn each_row(self, save: fn(take Row)) {
    claim before save_row(row, _) { @rows().get(save_row.calls.size) == row }
    claim save_row.calls.size == @rows().size

    // These come first, so that restoring one has no transects to search.
    for survey in @retracted {
      invariant save_row.calls.size == @retracted.size - _rest.size()

      save_row(:retracted(survey), save)
    }

    spec entries = @transects.entry_list()
    spec var done = 0
    for name, transect in @transects {
      // The transects that are done have each had all their rows saved.
      invariant done == @transects.size - _rest.size()
      invariant save_row.calls.size == @retracted.size + transect_rows(entries[..done]).size

      spec start = save_row.calls.size
      proof rows_are_in_place(self, done)
      save_row(:transect(name, transect.line), save)
      for survey, point in transect.points {
        invariant save_row.calls.size == start + 1 + transect.points.size - _rest.size()

        save_row(:point(name, survey, point), save)
      }

      spec done += 1
    }

    spec dates_start = save_row.calls.size
    for former in @former_dates {
      invariant save_row.calls.size == dates_start + @former_dates.size - _rest.size()

      save_row(:former_date(former), save)
    }

    save_row(:revision(@revision), save)
  }

  fn restore(edit self, row: Row) {
    // A row adds what it says, and nothing else. proofs/snapshot.stet puts the rows together.
    claim @has_row(row)
    claim if row is :revision(revision) {
      @is_marked_as(revision)
    } else {
      @revision <= old @revision + 1
    }

    claim every survey in @retracted { (old @retracted).has(survey) or row == :retracted(survey) }
    claim every former in @former_dates {
      (old @former_dates).has(former) or row == :former_date(former)
    }

    claim every name: Name {
      @line_of(name) == (old self).line_of(name)
        or (row is :transect(defined, _) and defined == name)
    }

    claim every name: Name {
      every survey: SurveyId {
        @point_at(name, survey) == (old self).point_at(name, survey)
          or (row is :point(crossed, walked, _)
            and crossed == name
            and walked == survey
            and (old self).point_at(name, survey) is none)
          or (row is :retracted(withdrawn)
            and withdrawn == survey
            and @point_at(name, survey) is none)
      }
    }

    match row {
      :retracted(survey) => _ = @retract(survey)
      :transect(name, line) => @define(name, line)
      :point(transect, survey, point) => @restore_point(transect, survey, point)
      :former_date(former) => _ = @former_dates.add(former)

      // A full disk makes the engine load a snapshot while watchers are connected. The count has
      // to carry on from where it was, or they'd take later changes for ones that they've seen.
      :revision(revision) => {
        if revision < @transects.size { panic("defining a transect counts as a change") }
        @revision = revision
        @marks = Marks.since(revision)
        for _, edit transect in @transects { transect.mark_all(revision) }
      }
    } catch _ {
      panic("a snapshot only holds what was accepted")
    }
  }
}

// This marks nothing, since a snapshot's last row marks everything at once.
fn Coast.restore_point(edit self, name: Name, survey: SurveyId, point: Point) {
  claim succeeds
    == ((old @transects).get(name) is some(target)
      and (old self).refusal_of_point(target, survey, point) is none)

  @check_survey(survey, point.day)
  edit transect = @transects.get(name) else fail Refusal.no_such_transect
  if not transect.check_is_new(survey, point) { return }

  transect.add_unmarked(survey, point)
  @survey_days[survey] = point.day
}

// A claim can't name a closure's calls, so each row goes through here.
fn save_row(take row: Row, save: fn(take Row)) { save(row) }
