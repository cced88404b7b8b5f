// How the server tells what a watcher has missed, without keeping a queue or a copy of its lines.
//
// Each change to the coast has the next *revision*. A watcher's `Cursor` only has the last one that
// it has `seen`, and `reports.news` goes through these steps for each transect that it watches:
//
// 1. If the transect's `changed_at` isn't after `seen`, there's no news. Otherwise a watcher of
//    rates goes on to step 5, and a follower of a period to step 2.
// 2. If its `appeared_at` is after `seen`, it was defined or loaded from a snapshot meanwhile. The
//    follower may not have its line at all, so that's news whatever the marks say.
// 3. Otherwise the transect's own *marks* decide. A mark has a date, and the last revision at which
//    a point with that date came or went. There's only news if one in the period is after `seen`.
// 4. But a transect frees its older marks as retractions empty it. If its `marks.freed_at` is after
//    `seen`, the coast's marks decide instead. Those are for all the transects together, so they
//    can blame this one for another's change. There's only one for each date, so they're all kept
//    until a snapshot is loaded.
// 5. A correction is the one change that can leave a line as it was. If it's all that the watcher
//    has missed on this transect, the `LastCorrection` gives the old line, and the new one is only
//    sent if it differs.
//
// So `freed_at` says that a transect no longer knows which dates changed, and that the coast may.
// `appeared_at` says that the dates don't matter.
//
// Transect's `record`, `withdraw` and `redate` each mark their own change, and the Coast method
// that calls one marks the same dates on the coast. A snapshot has only the revision, so loading
// one counts as a change to everything at that revision. A watcher who was up to date gets no news
// of it.
must not panic

import time { DayNumber }
import ./period { Period }

// Counts the changes to the whole coast, from 1, so that a watcher can ask what's new.
pub type Revision = Int

// The latest change on one date.
data Mark { day: DayNumber, revision: Revision }

pub type Marks {
  by_day: List<Mark> = [],  // In date order. A Map would take three times the memory.
  // The marks up to this revision are gone, so any date may have changed until then.
  pub readonly freed_at: Revision,
}

// The latest revision at which a point with this date may have been added or withdrawn.
pub spec fn Marks.changed_on(self, day: DayNumber) -> Revision {
  latest_mark(@by_day, day, @freed_at)
}

pub spec fn Marks.may_have_changed_in(self, period: Period, seen: Revision) -> Bool {
  @freed_at > seen or any day: DayNumber { period.has(day) and @changed_on(day) > seen }
}

// Each mark that hasn't been freed is in `whole` too, or a later one for its date is.
pub spec fn Marks.are_within(self, whole: Marks) -> Bool {
  every day: DayNumber { @changed_on(day) <= max(@freed_at, whole.changed_on(day)) }
}

pub spec fn Marks.are_all_freed(self) -> Bool {
  every day: DayNumber { @changed_on(day) == @freed_at }
}

// Each mark that hasn't been freed was in `earlier`, or is for one of these dates at `revision`.
pub spec fn Marks.only_add(self, earlier: Marks, days: [DayNumber], revision: Revision) -> Bool {
  @freed_at >= earlier.freed_at and every day: DayNumber {
    @changed_on(day) <= max(@freed_at, earlier.changed_on(day))
      or (days.has(day) and @changed_on(day) <= revision)
  }
}

spec fn latest_mark(marks: [Mark], day: DayNumber, floor: Revision) -> Revision {
  opaque

  claim result >= floor and every mark in marks { mark.day != day or mark.revision <= result }
  claim result == floor or any mark in marks { mark.day == day and mark.revision == result }

  last = marks.last() else return floor
  earlier = latest_mark(marks[..marks.size - 1], day, floor)
  if last.day == day { max(earlier, last.revision) } else { earlier }
}

// These know nothing of what changed up to `revision`.
pub fn Marks.since(revision: Revision) -> Marks {
  claim result.freed_at == revision and every day: DayNumber { result.changed_on(day) == revision }

  Marks { freed_at: revision }
}

// Notes that a point with this date has been added or withdrawn.
pub fn Marks.add(edit self, day: DayNumber, revision: Revision) {
  claim @changed_on(day) == max(revision, (old self).changed_on(day))
  claim every other: DayNumber {
    other == day or @changed_on(other) == (old self).changed_on(other)
  }

  at = @by_day.partition_point(mark => mark.day < day)
  if @by_day.get(at)?.day == day {
    @by_day[at].revision = max(revision, @by_day[at].revision)
  } else {
    @by_day.insert(at, Mark { day, revision })
  }
}

// Frees all but the latest `kept` marks, once there are over twice that many.
pub fn Marks.trim(edit self, kept: Size) {
  claim @freed_at >= old @freed_at and @are_within(old self)
  claim every day: DayNumber { @changed_on(day) >= (old self).changed_on(day) }

  if @by_day.size <= 2 * kept { return }

  revisions = @by_day.map(mark => mark.revision).sorted()
  last_freed = revisions[revisions.size - kept - 1]
  @freed_at = max(@freed_at, last_freed)
  @by_day.retain(mark => mark.revision > last_freed)
  @by_day.shrink_to_fit()
}

// Whether a point in the period may have changed after revision `seen`.
pub fn Marks.has_changed_in(self, period: Period, seen: Revision) -> Bool {
  claim result == @may_have_changed_in(period, seen)

  @freed_at > seen or @by_day.any(mark => mark.revision > seen and period.has(mark.day))
}
