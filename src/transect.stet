// One transect, with the point at which each surviving survey crossed it.
must not panic

import time { DayNumber }
import ./geometry { Line }
import ./names { SurveyId }
import ./period { Period }
import ./refusal { Refusal }
import ./trend { Point, Trend }

// Counts the changes to the whole coast, from 1, so that a watcher can ask what's new.
pub type Revision = Int

// The latest change to a transect's points on one date.
data Mark { day: DayNumber, revision: Revision }

pub type Transect {
  pub readonly line: Line,
  pub readonly points: Map<SurveyId, Point> = Map(),
  pub readonly trend: Trend = Trend.new(),
  pub readonly changed_at: Revision,
  // With these, a follower needn't keep a copy of its lines to tell which of them have changed.
  pub readonly all_changed_at: Revision,
  marks: List<Mark> = [],  // In date order. A Map would take three times the memory.
}
  // The rates come from exactly these points, with each survey counted once.
  claim @trend.points == @points.values()

pub fn Transect.new(line: Line, changed_at: Revision) -> Transect {
  claim result.line == line and result.points.is_empty()

  Transect { line, changed_at, all_changed_at: changed_at }
}

// Recording the same point again does nothing, so a handheld can safely resend.
pub fn Transect.record(edit self, survey: SurveyId, point: Point) {
  claim succeeds
    == if (old @points).get(survey) is some(existing) {
      existing == point
    } else {
      old @points.size < trend.max_points
    }

  claim if succeeds { @points.get(survey) == point } else { identical(self, old self) }
  claim if (old @points).has(survey) { identical(self, old self) }
  claim every other: SurveyId {
    other == survey or @points.get(other) == (old @points).get(other)
  }

  if @points.get(survey) is some(existing) {
    if existing != point { fail Refusal.already_crossed(existing.distance) }
    return
  }

  if @points.size >= trend.max_points { fail Refusal.full }
  @points[survey] = point
  @trend.add(point)
}

// Removes a survey's point, and returns it if there was one. The trend starts afresh, since it
// can't tell which date comes next once its first or last is gone.
pub fn Transect.withdraw(edit self, survey: SurveyId) -> Point? {
  claim result == (old @points).get(survey) and not @points.has(survey)
  claim every other: SurveyId {
    other == survey or @points.get(other) == (old @points).get(other)
  }

  claim result is not none or identical(self, old self)
  claim every other, point in @points { (old @points).get(other) == point }

  point = try @points.swap_remove(survey)
  @trend = Trend.of(@points.values())
  point
}

// Notes that a point with this date has been added or withdrawn.
pub fn Transect.mark(edit self, day: DayNumber, revision: Revision) {
  @changed_at = revision
  at = @marks.partition_point(mark => mark.day < day)
  if @marks.get(at)?.day == day {
    @marks[at].revision = revision
  } else {
    @marks.insert(at, Mark { day, revision })
  }
}

// Notes that any of the points may have changed.
pub fn Transect.mark_all(edit self, revision: Revision) {
  @changed_at = revision
  @all_changed_at = revision
  @marks.clear()
}

// Whether a point in the period may have changed after revision `seen`.
pub fn Transect.has_changed_in(self, period: Period, seen: Revision) -> Bool {
  if @changed_at <= seen { return false }
  @all_changed_at > seen or @marks.any(mark => mark.revision > seen and period.has(mark.day))
}

// **History doesn't matter.** Two transects with the same surviving points have the same rates,
// whatever order those arrived in, and whatever else came and went. `==` ignores a Map's order.
pub proof fn only_surviving_points_count(a: Transect, b: Transect) {
  require a.points == b.points
  claim a.trend.rates() == b.trend.rates()

  permutation_of_equal_maps(a.points, b.points)
  trend.order_is_ignored(a.trend, b.trend)
}
