// How much memory the coast needs, worked out from what it holds. The runtime's own measure can't
// be read between one command and the next, and a few commands can add many megabytes.
import ./coast { Coast, Crossing, FormerDate }
import ./commands { Command }
import ./names { Name, SurveyId }

// These were measured. A place has room for its date's mark too, on a transect or on the coast.
const bytes_per_place = 120
const bytes_per_transect = 400

// `busiest` is the most points that any transect has.
pub data Footprint { bytes: Int = 0, busiest: Int = 0 }

pub fn Footprint.of(coast: Coast) -> Footprint {
  var bytes = bytes_per_transect * places(coast.transects.size), busiest = 0
  for name, transect in coast.transects {
    bytes += name_bytes(name) + table_bytes(transect.points.size)
    for survey, _ in transect.points { bytes += survey_bytes(survey) }
    busiest = max(busiest, transect.points.size)
  }

  bytes += table_bytes(coast.survey_days.size)
  for survey, _ in coast.survey_days { bytes += survey_bytes(survey) }
  bytes += table_bytes(coast.former_dates.size)
  for former in coast.former_dates { bytes += survey_bytes(former.survey) }
  bytes += table_bytes(coast.retracted.size)
  for survey in coast.retracted { bytes += survey_bytes(survey) }

  Footprint { bytes, busiest }
}

// What this footprint of `coast` becomes, if a command is accepted.
pub fn Footprint.after(self, coast: Coast, command: Command) -> Footprint {
  match command {
    :define(name, _) => @after_defining(coast, name)
    :record(crossing) => @after_recording(coast, crossing)
    :retract(survey) | :retract_known(survey) => @after_retracting(coast, survey)
    :redate(survey, day) => {
      was_on = coast.survey_days.get(survey) else return self
      if was_on == day or coast.former_dates.has(FormerDate { survey, day: was_on }) { return self }
      Footprint { ..self, bytes: @bytes + entry_bytes(survey, coast.former_dates.size) }
    }
  }
}

fn Footprint.after_defining(self, coast: Coast, name: Name) -> Footprint {
  if coast.transects.has(name) { return self }
  added = bytes_per_transect * new_places(coast.transects.size) + name_bytes(name)
  Footprint { ..self, bytes: @bytes + added }
}

fn Footprint.after_recording(self, coast: Coast, crossing: Crossing) -> Footprint {
  survey = crossing.survey
  transect = coast.transects.get(crossing.transect) else return self
  if transect.points.has(survey) { return self }

  var bytes = @bytes + entry_bytes(survey, transect.points.size)
  if not coast.survey_days.has(survey) { bytes += entry_bytes(survey, coast.survey_days.size) }
  Footprint { bytes, busiest: max(@busiest, transect.points.size + 1) }
}

fn Footprint.after_retracting(self, coast: Coast, survey: SurveyId) -> Footprint {
  if coast.retracted.has(survey) { return self }

  var bytes = @bytes + entry_bytes(survey, coast.retracted.size), busiest = 0
  if coast.survey_days.has(survey) { bytes -= entry_bytes(survey, coast.survey_days.size - 1) }
  for _, transect in coast.transects {
    var left = transect.points.size
    if transect.points.has(survey) {
      left -= 1
      bytes -= entry_bytes(survey, left)
    }

    busiest = max(busiest, left)
  }

  Footprint { bytes, busiest }
}

// The most that one more transect or crossing can make the tables grow by.
pub fn Footprint.next_growth(self, coast: Coast) -> Int {
  max(
    bytes_per_transect * new_places(coast.transects.size),
    bytes_per_place * (@busiest + new_places(coast.survey_days.size)),
  )
}

// What one survey's entry adds to a table that has `others`.
fn entry_bytes(survey: SurveyId, others: Int) -> Int {
  bytes_per_place * new_places(others) + survey_bytes(survey)
}

fn table_bytes(entries: Int) -> Int { bytes_per_place * places(entries) }

fn new_places(entries: Int) -> Int { places(entries + 1) - places(entries) }

// A table starts with four places, and doubles them whenever it runs out.
fn places(entries: Int) -> Int {
  if entries == 0 { 0 } else { max(4, 1 << (entries - 1).bit_width()) }
}

fn survey_bytes(survey: SurveyId) -> Int { name_bytes(survey.walker) + name_bytes(survey.name) }

fn name_bytes(name: Name) -> Int { name.size.round_up(16) + 4 }
