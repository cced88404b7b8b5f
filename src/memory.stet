// The memory budget. It decides when the coast may grow, and when a client may have a long report.
import ./coast { Coast, Crossing, FormerDate }
import ./commands { Command }
import ./names { Name, SurveyId }
import ./refusal { Refusal }
import ./reports { Query, Report }
import ./tables { places }

// ## Room for commands

// The runtime only lets a connection hold a long listing while under three quarters of the limit is
// in use. The connections themselves need an eighth, and the log and other buffers about 2 MB.
pub fn budget_within(memory_limit: Int) -> Int { memory_limit / 8 * 5 - (2 << 20) }

// A coordinator can still retract or correct a survey when memory is too short to take any more.
pub fn may_grow(command: Command) -> Bool { command is :define(..) | :record(_) }

// Nothing more is added once that might leave no room for the longest listing.
pub fn check_room(coast: Coast, footprint: Footprint, command: Command, budget: Int?) {
  // **Room.** A retraction, a correction or a repeat is never refused for the lack of it.
  claim if fails {
    match command {
      :define(name, line) => coast.line_of(name) != line
      :record(crossing) => coast.refusal_of(crossing) is not none
        or coast.point_at(crossing.transect, crossing.survey) is none
      :retract_ahead(_) | :retract_known(_) | :redate(..) => false
    }
  }

  if budget is some(bytes)
      and bytes_needed(coast, footprint) > bytes
      and may_grow(command)
      and commands.preview(coast, command) is :needs_running {
    fail Refusal.memory_full
  }
}

const max_named = 2_048  // A request has no room for more names than this.

fn bytes_needed(coast: Coast, footprint: Footprint) -> Int {
  lines = max(max(footprint.busiest, coast.transects.size), max_named)
  footprint.bytes + footprint.next_growth(coast) + lines * max_line_memory
}

// ## Room for reports

// The engine keeps each report until what it saw is on disk, and it may have one for every client.
// So a client says how much memory it has room for, and is only told the size of a larger report.
pub type ReportOrSize = fits(Report) | too_large(bytes: Int)

pub fn report_if_it_fits(coast: Coast, query: Query, room: Int) -> ReportOrSize {
  // A report is handed over whole, if and only if there's room for it.
  claim match result {
    :fits(report) => report == query.report(coast) and report_bytes(report) <= room
    :too_large(bytes) => bytes == report_bytes(query.report(coast)) and bytes > room
  }

  report = query.report(coast)
  bytes = report_bytes(report)
  if bytes > room { :too_large(bytes) } else { :fits(report) }
}

const max_line_memory = 624  // No line of a report counts for more.

// About how many bytes it takes to hold a report and put it into words. Each name is then in three
// places: the report, its own line and the whole reply.
fn report_bytes(report: Report) -> Int {
  claim result
    <= max_line_memory * match report {
      :news(news) => news.readings.size
      :history(steps) => steps.size
      :no_such_transect => 0
    }

  match report {
    :news(news) => news.readings.sum(reading => {
      (if reading.figures is :rates(..) { 170 } else { 400 }) + 3 * reading.transect.size
    })
    :history(steps) =>
      steps.sum(step => 240 + 3 * (step.survey.walker.size + step.survey.name.size))
    :no_such_transect => 0
  }
}

// ## The coast's footprint
// This is worked out from what the coast holds. The runtime's own measure can't be read between one
// command and the next, and a few commands can add many megabytes.

// These were measured. A place has room for its date's mark too, on a transect or on the coast.
const bytes_per_place = 120
const bytes_per_transect = 400

// `busiest` is the most points that any transect has.
pub data Footprint { bytes: Int = 0, busiest: Int = 0 }

pub fn Footprint.of(coast: Coast) -> Footprint {
  var bytes = bytes_per_transect * places(coast.transects.size), busiest = 0
  for name, transect in coast.transects {
    bytes += name_bytes(name) + table_bytes(transect.points.size)
    for survey, _ in transect.points { bytes += survey_bytes(survey) }
    busiest = max(busiest, transect.points.size)
  }

  bytes += table_bytes(coast.survey_days.size)
  for survey, _ in coast.survey_days { bytes += survey_bytes(survey) }
  bytes += table_bytes(coast.former_dates.size)
  for former in coast.former_dates { bytes += survey_bytes(former.survey) }
  bytes += table_bytes(coast.retracted.size)
  for survey in coast.retracted { bytes += survey_bytes(survey) }

  Footprint { bytes, busiest }
}

// What this footprint of `coast` becomes, if a command is accepted.
pub fn Footprint.after(self, coast: Coast, command: Command) -> Footprint {
  match command {
    :define(name, _) => @after_defining(coast, name)
    :record(crossing) => @after_recording(coast, crossing)
    :retract_ahead(survey) | :retract_known(survey) => @after_retracting(coast, survey)
    :redate(survey, day) => {
      was_on = coast.survey_days.get(survey) else return self
      if was_on == day or coast.former_dates.has(FormerDate { survey, day: was_on }) { return self }
      Footprint { ..self, bytes: @bytes + entry_bytes(survey, coast.former_dates.size) }
    }
  }
}

fn Footprint.after_defining(self, coast: Coast, name: Name) -> Footprint {
  if coast.transects.has(name) { return self }
  added = bytes_per_transect * new_places(coast.transects.size) + name_bytes(name)
  Footprint { ..self, bytes: @bytes + added }
}

fn Footprint.after_recording(self, coast: Coast, crossing: Crossing) -> Footprint {
  survey = crossing.survey
  transect = coast.transects.get(crossing.transect) else return self
  if transect.points.has(survey) { return self }

  var bytes = @bytes + entry_bytes(survey, transect.points.size)
  if not coast.survey_days.has(survey) { bytes += entry_bytes(survey, coast.survey_days.size) }
  Footprint { bytes, busiest: max(@busiest, transect.points.size + 1) }
}

fn Footprint.after_retracting(self, coast: Coast, survey: SurveyId) -> Footprint {
  if coast.retracted.has(survey) { return self }

  var bytes = @bytes + entry_bytes(survey, coast.retracted.size), busiest = 0
  if coast.survey_days.has(survey) { bytes -= entry_bytes(survey, coast.survey_days.size - 1) }
  for _, transect in coast.transects {
    var left = transect.points.size
    if transect.points.has(survey) {
      left -= 1
      bytes -= entry_bytes(survey, left)
    }

    busiest = max(busiest, left)
  }

  Footprint { bytes, busiest }
}

// The most that one more transect or crossing can make the tables grow by.
fn Footprint.next_growth(self, coast: Coast) -> Int {
  max(
    bytes_per_transect * new_places(coast.transects.size),
    bytes_per_place * (@busiest + new_places(coast.survey_days.size)),
  )
}

// What one survey's entry adds to a table that has `others`.
fn entry_bytes(survey: SurveyId, others: Int) -> Int {
  bytes_per_place * new_places(others) + survey_bytes(survey)
}

fn table_bytes(entries: Int) -> Int { bytes_per_place * places(entries) }

fn new_places(entries: Int) -> Int { places(entries + 1) - places(entries) }

fn survey_bytes(survey: SurveyId) -> Int { name_bytes(survey.walker) + name_bytes(survey.name) }

fn name_bytes(name: Name) -> Int { name.size.round_up(16) + 4 }
