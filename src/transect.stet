// One transect, with the point at which each surviving survey crossed it.
must not panic

import ./geometry { Line }
import ./names { SurveyId }
import ./refusal { Refusal }
import ./trend { Point, Trend }

// Counts the changes to the whole coast, from 1, so that a watcher can ask what's new.
pub type Revision = Int

pub type Transect {
  pub readonly line: Line,
  pub readonly points: Map<SurveyId, Point> = Map(),
  pub readonly trend: Trend = Trend.new(),
  pub changed_at: Revision,
}
  // The rates come from exactly these points, with each survey counted once.
  claim @trend.points == @points.values()

pub fn Transect.new(line: Line, changed_at: Revision) -> Transect {
  claim result.line == line and result.points.is_empty()

  Transect { line, changed_at }
}

// Recording the same point again does nothing, so a handheld can safely resend.
pub fn Transect.record(edit self, survey: SurveyId, point: Point) {
  claim succeeds
    == if (old @points).get(survey) is some(existing) {
      existing == point
    } else {
      old @points.size < trend.max_points
    }

  claim if succeeds { @points.get(survey) == point } else { identical(self, old self) }
  claim if (old @points).has(survey) { identical(self, old self) }
  claim every other: SurveyId {
    other == survey or @points.get(other) == (old @points).get(other)
  }

  if @points.get(survey) is some(existing) {
    if existing != point { fail Refusal.already_crossed(existing.distance) }
    return
  }

  if @points.size >= trend.max_points { fail Refusal.full }
  @points[survey] = point
  @trend.add(point)
}

// Removes a survey's point, and returns whether there was one. The trend starts afresh, since it
// can't tell which date comes next once its first or last is gone.
pub fn Transect.withdraw(edit self, survey: SurveyId) -> Bool {
  claim result == (old @points).has(survey) and not @points.has(survey)
  claim every other: SurveyId {
    other == survey or @points.get(other) == (old @points).get(other)
  }

  claim result or identical(self, old self)
  claim every other, point in @points { (old @points).get(other) == point }

  if @points.swap_remove(survey) is none { return false }
  @trend = Trend.of(@points.values())
  true
}

// **History doesn't matter.** Two transects with the same surviving points have the same rates,
// whatever order those arrived in, and whatever else came and went. `==` ignores a Map's order.
pub proof fn only_surviving_points_count(a: Transect, b: Transect) {
  require a.points == b.points
  claim a.trend.rates() == b.trend.rates()

  permutation_of_equal_maps(a.points, b.points)
  trend.order_is_ignored(a.trend, b.trend)
}
