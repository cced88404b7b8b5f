// One transect, with the point at which each surviving survey crossed it.
must not panic

import time { DayNumber }
import ./geometry { Line }
import ./marks { Marks, Revision }
import ./names { SurveyId }
import ./period { Period }
import ./refusal { Refusal }
import ./tables { is_time_to_shrink }
import ./totals { Point, Rates, Totals }

// Even an emptied transect keeps this many marks, so that a follower who is a little behind can
// tell its changes from those of other transects.
const recent_marks = 4

// What a correction replaced. From revision `since` until then, the point at position `at` had the
// old date, and the transect had the old rates.
pub data LastCorrection { since: Revision, at: Size, old_day: DayNumber, old_rates: Rates? }

pub type Transect {
  pub readonly line: Line,
  pub readonly points: Map<SurveyId, Point> = Map(),
  pub readonly totals: Totals = Totals.new(),
  // The rest is for telling what a watcher has missed, as the top of marks.stet explains.
  pub readonly changed_at: Revision,
  // When it was defined, or loaded from a snapshot. A watcher from before then may never have had
  // its line, and no mark could show that, since a new transect has changed on no date.
  pub readonly appeared_at: Revision,
  pub readonly marks: Marks = Marks.since(0),
  // A correction is the one change that can leave a line as it was. Any later change ends this.
  pub readonly last_correction: LastCorrection? = none,
}
  // The rates come from exactly these points, with each survey counted once.
  claim @totals.points == @points.values()
  claim if @last_correction is some(correction) {
    correction.since >= 1
      and correction.at < @points.size
      and totals.are_rates_of(correction.old_rates, correction.undo(@points.values()))
  }

// The points as they were before a correction.
pub spec fn LastCorrection.undo(self, points: [Point]) -> [Point] {
  opaque

  point = points.get(@at) else return points
  points[..@at] + [Point { ..point, day: @old_day }] + points[@at + 1..]
}

// Either a correction is the one change since `was`, which is how the transect stood at revision
// `seen`, or there has been none.
pub spec fn Transect.recalls(
  self,
  correction: LastCorrection,
  was: Transect,
  seen: Revision,
) -> Bool {
  opaque

  claim if @changed_at <= seen { result == identical(self, was) }

  if @changed_at > seen {
    was.changed_at <= correction.since
      and is_permutation(was.points.values(), correction.undo(@points.values()))
  } else {
    identical(self, was)
  }
}

// The latest revision at which a point with this date may have been added or withdrawn.
pub spec fn Transect.changed_on(self, day: DayNumber) -> Revision {
  min(max(@marks.changed_on(day), @appeared_at), @changed_at)
}

// Each point that has come or gone since `was` has its date marked as changed after `seen`, and no
// mark has been lost.
pub spec fn Transect.marks_changes_since(self, was: Transect, seen: Revision) -> Bool {
  opaque

  claim if identical(self, was) { result }

  @appeared_at >= was.appeared_at
    and (every day: DayNumber { @changed_on(day) >= was.changed_on(day) })
    and (every survey, point in @points {
      was.points.get(survey) == point or @changed_on(point.day) > seen
    })
    and every survey, point in was.points {
      @points.get(survey) == point or @changed_on(point.day) > seen
    }
}

pub fn Transect.new(line: Line, changed_at: Revision) -> Transect {
  claim result.line == line and result.points.is_empty()
  claim result.changed_at == changed_at and result.appeared_at == changed_at
  claim result.marks.are_all_freed()

  Transect { line, changed_at, appeared_at: changed_at }
}

// Returns false for a point that it already has, so a handheld can safely resend. Fails if the
// point is new and can't be added.
pub fn Transect.check_is_new(self, survey: SurveyId, point: Point) -> Bool {
  claim succeeds
    == if @points.get(survey) is some(existing) {
      existing == point
    } else {
      @points.size < totals.max_points
    }

  claim if succeeds { result == not @points.has(survey) }

  if @points.get(survey) is some(existing) {
    if existing != point { fail Refusal.already_crossed(existing.distance) }
    return false
  }

  if @points.size >= totals.max_points { fail Refusal.full }
  true
}

// Adds a new point, and notes that its date has changed.
pub fn Transect.record(edit self, survey: SurveyId, point: Point, revision: Revision) {
  proved require not @points.has(survey), @points.size < totals.max_points, revision > @changed_at
  claim @has_added(old self, survey, point) and @is_marked_on(point.day, old self, revision)

  @add_unmarked(survey, point)
  @mark(point.day, revision)
  proof one_change_is_marked(self, old self, survey, point.day, revision - 1)
}

// Adds a new point without telling watchers. That's enough for one from a snapshot, since
// `mark_all` follows, and it means that loading needs no memory for marks.
pub fn Transect.add_unmarked(edit self, survey: SurveyId, point: Point) {
  proved require not @points.has(survey), @points.size < totals.max_points
  claim @has_added(old self, survey, point)

  @last_correction = none
  @points[survey] = point
  @totals.add(point)
}

// It has this point, and otherwise just those of `was`.
pub spec fn Transect.has_added(self, was: Transect, survey: SurveyId, point: Point) -> Bool {
  @points.get(survey) == point
    and (every other: SurveyId {
      other == survey or @points.get(other) == was.points.get(other)
    })
    and every other, each in @points { other == survey or was.points.get(other) == each }
}

// Watchers can tell that it changed from `was` at `revision`, and on just this date.
pub spec fn Transect.is_marked_on(self, day: DayNumber, was: Transect, revision: Revision) -> Bool {
  @appeared_at == was.appeared_at
    and @changed_at == revision
    and @last_correction is none
    and @marks_changes_since(was, revision - 1)
    and @marks.only_add(was.marks, [day], revision)
}

// Removes a survey's point, and notes that its date has changed. Returns whether there was one. The
// totals start afresh, since they can't tell which date comes next once the first or last is gone.
pub fn Transect.withdraw(edit self, survey: SurveyId, revision: Revision) -> Bool {
  proved require revision > @changed_at
  claim result == (old @points).has(survey) and not @points.has(survey)
  claim every other: SurveyId {
    other == survey or @points.get(other) == (old @points).get(other)
  }

  claim if result {
    @is_marked_on((old @points)[survey].day, old self, revision)
  } else {
    identical(self, old self)
  }

  claim every other, point in @points { (old @points).get(other) == point }

  point = @points.swap_remove(survey) else return false
  if is_time_to_shrink(@points.size) { @points.shrink_to_fit() }
  @last_correction = none
  @totals = Totals.of(@points.values())
  @mark(point.day, revision)
  @marks.trim(kept: @points.size + recent_marks)
  proof one_change_is_marked(self, old self, survey, point.day, revision - 1)
  true
}

// Moves a survey's point to another date, and notes that both dates have changed. Returns whether
// the survey has a point here. The totals start afresh, as they do in `withdraw`.
pub fn Transect.redate(edit self, survey: SurveyId, day: DayNumber, revision: Revision) -> Bool {
  proved require revision > @changed_at >= 1
  claim result == (old @points).has(survey)
  claim if result {
    @is_correction_of(old self, survey, day, revision)
  } else {
    identical(self, old self)
  }

  at = @points.position(survey) else return false
  was_on = @points.value_at(at).day
  correction = LastCorrection {
    since: @changed_at,
    at,
    old_day: was_on,
    old_rates: @totals.rates(),
  }

  @last_correction = none  // The last one is about to be untrue, and `mark` needs a sound transect.
  @points.value_at(at).day = day
  @totals = Totals.of(@points.values())
  @mark(was_on, revision)
  @mark(day, revision)
  prove correction.undo(@points.values()) == (old @points).values()
  @last_correction = correction
  true
}

// Only that survey's date differs from `was`, and watchers can tell what changed at `revision`.
pub spec fn Transect.is_correction_of(
  self,
  was: Transect,
  survey: SurveyId,
  day: DayNumber,
  revision: Revision,
) -> Bool {
  was.points.get(survey) is some(point)
    and @points.get(survey) == Point { ..point, day }
    and (every other: SurveyId {
      other == survey or @points.get(other) == was.points.get(other)
    })
    and @line == was.line
    and @changed_at == revision
    and @appeared_at == was.appeared_at
    and @marks_changes_since(was, revision - 1)
    and @marks.only_add(was.marks, [point.day, day], revision)
    and @last_correction is some(correction)
    and @recalls(correction, was, revision - 1)
}

// What a correction replaced, if that's the only change after revision `seen`.
pub fn Transect.lone_correction_after(self, seen: Revision) -> LastCorrection? {
  correction = try @last_correction
  if correction.since <= seen < @changed_at { correction } else { none }
}

pub fn Transect.points_before(self, correction: LastCorrection) -> List<Point> {
  proved require correction.at < @points.size
  claim result == correction.undo(@points.values())

  var points = @points.values()
  points[correction.at].day = correction.old_day
  points
}

// Notes that a point with this date has been added or withdrawn.
fn Transect.mark(edit self, day: DayNumber, revision: Revision) {
  proved require revision >= @changed_at
  claim @changed_at == revision and @changed_on(day) == revision
  claim every each: DayNumber { @changed_on(each) >= (old self).changed_on(each) }
  claim @marks.only_add(old @marks, [day], revision)

  @changed_at = revision
  @marks.add(day, revision)
}

// Notes that it has been loaded from a snapshot, so any of the points may have changed.
pub fn Transect.mark_all(edit self, revision: Revision) {
  claim @changed_at == revision and @appeared_at == revision and @marks.are_all_freed()

  @changed_at = revision
  @appeared_at = revision
  @marks = Marks.since(revision)
  @last_correction = none
}

// A transect has `forgotten` if it has freed the marks that would tell.
pub type PeriodChange = unchanged | changed | forgotten

// Whether its line for the period may have changed after revision `seen`.
pub fn Transect.change_in(self, period: Period, seen: Revision) -> PeriodChange {
  claim (result is not :unchanged) == @may_have_changed_in(period, seen)
  claim (result is :forgotten) == (@changed_at > seen and @appeared_at <= seen < @marks.freed_at)

  if @changed_at <= seen { return :unchanged }
  if @appeared_at > seen { return :changed }
  if @marks.freed_at > seen { return :forgotten }
  if @marks.has_changed_in(period, seen) { :changed } else { :unchanged }
}

pub spec fn Transect.may_have_changed_in(self, period: Period, seen: Revision) -> Bool {
  @changed_at > seen and (@appeared_at > seen or @marks.may_have_changed_in(period, seen))
}

// ## Proofs

// When one survey's point comes or goes, it's enough to mark its date.
proof fn one_change_is_marked(
  now: Transect,
  was: Transect,
  survey: SurveyId,
  day: DayNumber,
  seen: Revision,
) {
  require every other: SurveyId {
    other == survey or now.points.get(other) == was.points.get(other)
  }

  require (now.points.get(survey)?.day else day) == day
    and (was.points.get(survey)?.day else day) == day
  require now.appeared_at >= was.appeared_at, now.changed_on(day) > seen
  require every each: DayNumber { now.changed_on(each) >= was.changed_on(each) }
  claim now.marks_changes_since(was, seen)
}

pub proof fn marks_add_up(
  first: Transect,
  second: Transect,
  third: Transect,
  seen: Revision,
  later: Revision,
) {
  require later >= seen, third.marks_changes_since(second, later)
  claim third.appeared_at >= second.appeared_at
  claim if second.marks_changes_since(first, seen) { third.marks_changes_since(first, seen) }
}

// `second` either stood as `first` did, or had the correction already.
pub proof fn recall_adds_up(
  correction: LastCorrection,
  first: Transect,
  second: Transect,
  third: Transect,
  seen: Revision,
  later: Revision,
) {
  require correction.since <= seen <= later,
    third.last_correction == correction,
    third.recalls(correction, second, later)
  require second.changed_at > seen
    or (second.points == first.points and second.changed_at >= first.changed_at)
  require second.last_correction != correction or second.recalls(correction, first, seen)
  claim third.recalls(correction, first, seen)

  if third.changed_at > later {
    permutation_of_equal_maps(first.points, second.points)
    permutation_transitive(
      first.points.values(),
      second.points.values(),
      correction.undo(third.points.values()),
    )
  }
}

// A transect that has been loaded from a snapshot has all its dates marked as of then.
pub proof fn loading_keeps_marks(loaded: Transect, saved: Transect, seen: Revision) {
  require loaded.points == saved.points
  require loaded.changed_at >= loaded.appeared_at >= saved.changed_at >= saved.appeared_at
  claim loaded.marks_changes_since(saved, seen)
}

pub proof fn unmarked_periods_are_the_same(
  now: Transect,
  was: Transect,
  period: Period,
  seen: Revision,
) {
  require now.marks_changes_since(was, seen), not now.may_have_changed_in(period, seen)
  claim period.sees_same(was.points, now.points)
}

// **History doesn't matter.** Two transects with the same surviving points have the same rates,
// whatever order those arrived in, and whatever else came and went. `==` ignores a Map's order.
pub proof fn only_surviving_points_count(a: Transect, b: Transect) {
  require a.points == b.points
  claim a.totals.rates() == b.totals.rates()

  permutation_of_equal_maps(a.points, b.points)
  totals.order_is_ignored(a.totals, b.totals)
}
