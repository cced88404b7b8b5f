// Everything that the server knows about the coast, and the rules for changing it.
must only panic explicitly

import bytes { Bytes }
import time { DayNumber }
import server/state_machine
import ./geometry { Distance, Line, Position }
import ./names { Name, SurveyId }
import ./refusal { Refusal }
import ./transect { Transect }
import ./trend { Point }

const max_transects = 10_000

// Where a walker crossed a transect, as their handheld reported it.
pub data Crossing { survey: SurveyId, day: DayNumber, transect: Name, position: Position }

pub Crossing is Bytes

pub type Coast {
  pub readonly transects: Map<Name, Transect> = Map(),
  survey_days: Map<SurveyId, DayNumber> = Map(),
}

pub fn Coast.new() -> Coast { Coast {} }

// Defining the same transect again does nothing, so a client can safely retry.
pub fn Coast.define(edit self, name: Name, line: Line) {
  if @transects.get(name) is some(existing) {
    if existing.line != line { fail Refusal.transect_fixed }
    return
  }

  if @transects.size >= max_transects { fail Refusal.full }
  @transects[name] = Transect.new(line)
}

// Measures a crossing and adds it to its transect. Returns its distance.
pub fn Coast.record(edit self, crossing: Crossing) -> Distance {
  transect = @transects.get(crossing.transect) else fail Refusal.no_such_transect
  distance = transect.line.locate(crossing.position) catch miss { fail Refusal.off_end(miss) }
  @add_point(crossing.transect, crossing.survey, Point { day: crossing.day, distance })
  distance
}

fn Coast.add_point(edit self, name: Name, survey: SurveyId, point: Point) {
  if @survey_days.get(survey) is some(day) and day != point.day { fail Refusal.other_date(day) }
  edit transect = @transects.get(name) else fail Refusal.no_such_transect
  transect.record(survey, point)
  @survey_days[survey] = point.day
}

// ## Snapshots
// A snapshot has no totals or rates. They're worked out again as its points are restored.

pub type Row =
  | transect(name: Name, line: Line)
  | point(transect: Name, survey: SurveyId, point: Point)

pub Row is Bytes

pub Coast is state_machine.InRows {
  Row = Row

  fn each_row(self, save: fn(take Row)) {
    for name, transect in @transects {
      save(:transect(name, transect.line))
      for survey, point in transect.points { save(:point(name, survey, point)) }
    }
  }

  fn restore(edit self, row: Row) {
    match row {
      :transect(name, line) => @define(name, line)
      :point(transect, survey, point) => @add_point(transect, survey, point)
    } catch _ {
      panic("a snapshot only holds what was accepted")
    }
  }
}
