// What researchers can read about the coast.
must only panic explicitly

import ./coast { Coast }
import ./names { Name, SurveyId }
import ./transect { Revision, Transect }
import ./trend { Point, Rates, Trend }

pub type Selection = all | named(List<Name>)

// A transect's rates, and how many surveys they come from.
pub data Reading { transect: Name, surveys: Int, rates: Rates? }

// Asks for the selected transects that have changed after revision `seen`, or for all of them if
// it's 0.
pub data Cursor { selection: Selection, seen: Revision = 0 }

// A reader who has these is up to date as of `revision`.
pub data News { readings: List<Reading>, revision: Revision }

// The readings are in the order that the transects were named, or else in the order that they were
// defined. Returns none if a name is unknown.
pub fn news(coast: Coast, cursor: Cursor) -> News? {
  var readings = List<Reading>()
  match cursor.selection {
    :all => for name, transect in coast.transects {
      if transect.changed_at > cursor.seen { readings.push(reading(name, transect)) }
    }
    :named(names) => for name in names {
      transect = try coast.transects.get(name)
      if transect.changed_at > cursor.seen { readings.push(reading(name, transect)) }
    }
  }

  News { readings, revision: coast.revision }
}

fn reading(name: Name, transect: Transect) -> Reading {
  Reading { transect: name, surveys: transect.trend.count, rates: transect.trend.rates() }
}

// A survey's point on a transect, and the running rates up to and including it.
pub data Step { survey: SurveyId, point: Point, rates: Rates? }

// Returns a transect's surviving surveys in date order. Those on one date are in order of their
// names, so that nothing here depends on when they arrived.
pub fn history(transect: Transect) -> List<Step> {
  var entries = transect.points.entry_list()
  entries.sort_by(entry => (entry.value.day, entry.key.walker[..], entry.key.name[..]))

  var running = Trend.new(), steps = List<Step>()
  for index, entry in entries {
    invariant running.count == index

    running.add(entry.value)
    steps.push(Step { survey: entry.key, point: entry.value, rates: running.rates() })
  }

  steps
}
