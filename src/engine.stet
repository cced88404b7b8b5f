// The commands and queries that reach the Coast. They run one at a time, and a command is in the
// log on disk before it's answered.
import bytes { Bytes }
import error
import runtime
import time { DayNumber }
import server/state_machine
import ./coast { Coast, Crossing, Row }
import ./footprint { Footprint }
import ./geometry { Distance, Line }
import ./names { Name, SurveyId }
import ./period { Period }
import ./refusal { Refusal }
import ./reports { Cursor, News, Step }
import ./trend { Point }

pub type Command =
  | define(transect: Name, line: Line)
  | record(Crossing)
  | retract(SurveyId)        // This works whether or not the survey has arrived.
  | retract_known(SurveyId)  // This refuses an unknown survey, whose name may be mistyped.
  | redate(survey: SurveyId, day: DayNumber)

pub type Answer = defined | recorded(Distance) | retracted(crossings: Int) | redated(crossings: Int)
pub type Query = news(Cursor) | history(transect: Name)
pub type Report = news(News) | history(List<Step>) | no_such_transect

// The engine keeps each report until what it saw is on disk, and it may have one for every client.
// So a client says how much memory it has room for, and is only told the size of a larger report.
data Question { query: Query, room: Int }
pub type Finding = fits(Report) | too_large(bytes: Int)

// What's known of a command without running it.
type Preview = repeat(Answer) | refused(Refusal) | needs_running

type Lookup = report(Question) | preview(Command)
type Found = report(Finding) | preview(Preview)

pub Command is Bytes

// The coast, and how much memory it needs. Only the coast is saved.
type State { coast: Coast = Coast.new(), footprint: Footprint = Footprint {} }

fn State.new() -> State { State {} }

State is state_machine.InRows {
  Row = Row

  fn each_row(self, save: fn(take Row)) { @coast.each_row(save) }

  fn restore(edit self, row: Row) {
    @coast.restore(row)
    if row is :revision(_) { @footprint = Footprint.of(@coast) }  // That's the last row.
  }
}

pub shared port Engine = state_machine.Machine<State, Command, Lookup, Answer, Refusal, Found>

// Loads what was saved in `folder`, and runs the engine for as long as `serve` runs.
pub fn run(folder: Path, serve: concurrent fn()) {
  config = state_machine.Config<Command> { may_grow }
  budget = runtime.read(:memory_limit).map(limit => budget_within(limit))
  state_machine.run(
    Engine,
    folder,
    State.new,
    config,
    execute_and_count,
    find,
    serve,
    precheck: (state, command) => check_room(state, command, budget),
  )
}

// Runs a command, and returns its answer once it's on disk.
pub fn submit(command: Command) -> Answer {
  state_machine.execute(Engine, command) catch error.Error(failure) {
    // With no room on the disk or in memory, a command isn't run at all. But a repeat needs none.
    if failure.status != 507 { fail failure }
    match ask_about(command) {
      :repeat(answer) => answer
      :refused(refusal) => fail refusal
      :needs_running => fail failure
    }
  }
}

fn ask_about(command: Command) -> Preview {
  :preview(found) = state_machine.look_up(Engine, :preview(command)) else panic("it's a preview")
  found
}

// Runs a query. It reports nothing that isn't on disk.
pub fn ask(query: Query, room: Int) -> Finding {
  found = state_machine.look_up(Engine, :report(Question { query, room }))
  :report(finding) = found else panic("it's a report")
  finding
}

// A coordinator can still retract or correct a survey when memory is too short to take any more.
fn may_grow(command: Command) -> Bool { command is :define(..) | :record(_) }

// The runtime only lets a connection hold a long listing while under three quarters of the limit is
// in use. The connections themselves need an eighth, and the log and other buffers about 2 MB.
fn budget_within(memory_limit: Int) -> Int { memory_limit / 8 * 5 - (2 << 20) }

// Nothing more is added once that might leave no room for the longest listing.
fn check_room(state: State, command: Command, budget: Int?) {
  // **Room.** A retraction, a correction or a repeat is never refused for the lack of it.
  claim if fails {
    match command {
      :define(name, line) => state.coast.line_of(name) != line
      :record(crossing) => state.coast.refusal_of(crossing) is not none
        or state.coast.point_at(crossing.transect, crossing.survey) is none
      :retract(_) | :retract_known(_) | :redate(..) => false
    }
  }

  if budget is some(bytes)
      and state.memory_needed() > bytes
      and may_grow(command)
      and preview(state.coast, command) is :needs_running {
    fail Refusal.memory_full
  }
}

fn State.memory_needed(self) -> Int {
  lines = max(max(@footprint.busiest, @coast.transects.size), max_named)
  @footprint.bytes + @footprint.next_growth(@coast) + lines * max_line_memory
}

fn execute_and_count(edit state: State, command: Command) -> Answer {
  claim execute.calls.size == 1
  claim if succeeds {
    last execute(_, command) returned answer and answer == result
  }

  footprint = state.footprint.after(state.coast, command)
  answer = execute(edit state.coast, command)
  state.footprint = footprint
  answer
}

fn execute(edit coast: Coast, command: Command) -> Answer {
  // An answer means that the command took effect, and a refusal that nothing did.
  claim if fails { identical(coast, old coast) }
  claim match command {
    :define(name, line) => succeeds == (old coast).can_define(name, line)
      and (fails or (result is :defined and coast.line_of(name) == line))
    :record(crossing) => if (old coast).refusal_of(crossing) is some(reason) {
      fails Refusal(refusal) and refusal == reason
    } else {
      succeeds
        and result is :recorded(distance)
        and distance == coast.line_of(crossing.transect)?.along(crossing.position)
        and coast.point_at(crossing.transect, crossing.survey)
          == Point { day: (old coast).day_of(crossing), distance }
    }
    :retract_known(survey) if not (old coast).knows(survey) => fails Refusal(:no_such_survey)
    :retract(survey) | :retract_known(survey) => succeeds
      and coast.has_retracted(survey)
      and result is :retracted(count)
      and count == (old coast).crossing_count(survey)
    :redate(survey, _) if (old coast).has_retracted(survey) => fails Refusal(:retracted)
    :redate(survey, _) if (old coast).crossing_count(survey) == 0 => fails Refusal(:no_such_survey)
    :redate(survey, day) => succeeds
      and result is :redated(count)
      and count == (old coast).misdated_count(survey, day)
      and coast.has_redated(old coast, survey, day)
  }

  claim every survey: SurveyId {
    command == :retract(survey)
      or command == :retract_known(survey)
      or coast.has_retracted(survey) == (old coast).has_retracted(survey)
  }

  // No command loses or changes a crossing, except a retraction or a correction of its own survey.
  claim every name: Name {
    every survey: SurveyId {
      coast.point_at(name, survey) == (old coast).point_at(name, survey) or match command {
        :define(..) => false
        :record(crossing) => crossing.survey == survey
          and crossing.transect == name
          and (old coast).point_at(name, survey) is none
        :retract(retracted) | :retract_known(retracted) => retracted == survey
        :redate(corrected, _) => corrected == survey
      }
    }
  }

  claim coast.follows(old coast)
  claim every period: Period {
    if is_dated_outside(command, period, old coast) { coast.leaves_alone(old coast, period) }
  }

  match command {
    :define(transect, line) => {
      coast.define(transect, line)
      :defined
    }
    :record(crossing) => :recorded(coast.record(crossing))
    :retract_known(survey) if not coast.knows(survey) => fail Refusal.no_such_survey
    :retract(survey) | :retract_known(survey) => :retracted(coast.retract(survey))
    :redate(survey, day) => :redated(coast.redate(survey, day))
  }
}

// A crossing goes by the date that it counts under, and a correction by both of its dates.
spec fn is_dated_outside(command: Command, period: Period, coast: Coast) -> Bool {
  match command {
    :define(..) => false
    :record(crossing) => not period.has(coast.day_of(crossing))
    :retract(survey) | :retract_known(survey) => coast.is_outside(survey, period)
    :redate(survey, day) => coast.is_outside(survey, period) and not period.has(day)
  }
}

fn find(state: State, lookup: Lookup) -> Found {
  match lookup {
    :report(question) => :report(look_up_within(state.coast, question))
    :preview(command) => :preview(preview(state.coast, command))
  }
}

fn preview(coast: Coast, command: Command) -> Preview {
  // **Repeats.** A command is one just when `execute` would accept it and add nothing, and it then
  // has the same answer.
  claim match command {
    :define(name, line) => result
      == if coast.line_of(name) == line { :repeat(:defined) } else { :needs_running }
    :record(crossing) => if coast.refusal_of(crossing) is some(reason) {
      result == :refused(reason) or result is :needs_running
    } else if coast.point_at(crossing.transect, crossing.survey) is not none {
      result is :repeat(:recorded(distance))
        and distance == coast.line_of(crossing.transect)?.along(crossing.position)
    } else {
      result is :needs_running
    }
    :retract(_) | :retract_known(_) | :redate(..) => result is :needs_running
  }

  match command {
    :define(name, line) if coast.transects.get(name)?.line == line => :repeat(:defined)
    :record(crossing) => {
      distance = coast.find_repeat(crossing) catch refusal { return :refused(refusal) }
      :repeat(:recorded(distance else return :needs_running))
    }
    else => :needs_running
  }
}

fn look_up_within(coast: Coast, question: Question) -> Finding {
  // A report is handed over whole, if and only if there's room for it.
  claim match result {
    :fits(report) => report == look_up(coast, question.query) and report.memory() <= question.room
    :too_large(bytes) => bytes == look_up(coast, question.query).memory() and bytes > question.room
  }

  report = look_up(coast, question.query)
  bytes = report.memory()
  if bytes > question.room { :too_large(bytes) } else { :fits(report) }
}

const max_named = 2_048      // A request has no room for more names than this.
const max_line_memory = 624  // No line of a report counts for more.

// About how many bytes it takes to hold a report and put it into words. Each name is then in three
// places: the report, its own line and the whole reply.
fn Report.memory(self) -> Int {
  claim result
    <= max_line_memory * match self {
      :news(news) => news.readings.size
      :history(steps) => steps.size
      :no_such_transect => 0
    }

  match self {
    :news(news) => news.readings.sum(reading => {
      (if reading.figures is :rates(..) { 170 } else { 400 }) + 3 * reading.transect.size
    })
    :history(steps) =>
      steps.sum(step => 240 + 3 * (step.survey.walker.size + step.survey.name.size))
    :no_such_transect => 0
  }
}

fn look_up(coast: Coast, query: Query) -> Report {
  // A report is about the transects that were asked for, and only an unknown name prevents one.
  claim match query {
    :news(cursor) => if reports.has_unknown_name(cursor.selection, coast) {
      result is :no_such_transect
    } else {
      result is :news(news) and reports.is_news_of(news, coast, cursor)
    }
    :history(name) => if coast.transects.get(name) is some(transect) {
      result is :history(steps) and reports.is_history_of(steps, transect)
    } else {
      result is :no_such_transect
    }
  }

  match query {
    :news(cursor) => :news(reports.news(coast, cursor) else return :no_such_transect)
    :history(name) =>
      :history(reports.history(coast.transects.get(name) else return :no_such_transect))
  }
}
