// The commands and queries that reach the Coast. They run one at a time, and a command is in the
// log on disk before it's answered.
import error
import runtime
import server/state_machine
import ./coast { Coast, Row }
import ./commands { Answer, Command, Preview }
import ./footprint { Footprint }
import ./refusal { Refusal }
import ./reports { Query, Report }

// The engine keeps each report until what it saw is on disk, and it may have one for every client.
// So a client says how much memory it has room for, and is only told the size of a larger report.
pub type ReportOrSize = fits(Report) | too_large(bytes: Int)

// The state machine takes one type for everything that only reads, and returns one type for it.
type ReadCall = report(query: Query, room: Int) | preview(Command)
type ReadResult = report(ReportOrSize) | preview(Preview)

// The coast, and how much memory it needs. Only the coast is saved.
type State { coast: Coast = Coast.new(), footprint: Footprint = Footprint {} }

fn State.new() -> State { State {} }

State is state_machine.InRows {
  Row = Row

  fn each_row(self, save: fn(take Row)) { @coast.each_row(save) }

  fn restore(edit self, row: Row) {
    @coast.restore(row)
    if row is :revision(_) { @footprint = Footprint.of(@coast) }  // That's the last row.
  }
}

pub shared port Engine =
  state_machine.Machine<State, Command, ReadCall, Answer, Refusal, ReadResult>

// Loads what was saved in `folder`, and runs the engine for as long as `serve` runs.
pub fn run(folder: Path, serve: concurrent fn()) {
  config = state_machine.Config<Command> { may_grow }
  budget = runtime.read(:memory_limit).map(limit => budget_within(limit))
  state_machine.run(
    Engine,
    folder,
    State.new,
    config,
    State.apply,
    State.read,
    serve,
    precheck: (state, command) => check_room(state, command, budget),
  )
}

// Runs a command, and returns its answer once it's on disk.
pub fn submit(command: Command) -> Answer {
  state_machine.execute(Engine, command) catch error.Error(failure) {
    // With no room on the disk or in memory, a command isn't run at all. But a repeat needs none.
    if failure.status != 507 { fail failure }
    match request_preview(command) {
      :repeat(answer) => answer
      :refused(refusal) => fail refusal
      :needs_running => fail failure
    }
  }
}

fn request_preview(command: Command) -> Preview {
  answered = state_machine.look_up(Engine, :preview(command))
  :preview(preview) = answered else panic("it's a preview")
  preview
}

// Runs a query. It reports nothing that isn't on disk.
pub fn request_report(query: Query, room: Int) -> ReportOrSize {
  answered = state_machine.look_up(Engine, :report(query, room))
  :report(report) = answered else panic("it's a report")
  report
}

// A coordinator can still retract or correct a survey when memory is too short to take any more.
fn may_grow(command: Command) -> Bool { command is :define(..) | :record(_) }

// The runtime only lets a connection hold a long listing while under three quarters of the limit is
// in use. The connections themselves need an eighth, and the log and other buffers about 2 MB.
fn budget_within(memory_limit: Int) -> Int { memory_limit / 8 * 5 - (2 << 20) }

// Nothing more is added once that might leave no room for the longest listing.
fn check_room(state: State, command: Command, budget: Int?) {
  // **Room.** A retraction, a correction or a repeat is never refused for the lack of it.
  claim if fails {
    match command {
      :define(name, line) => state.coast.line_of(name) != line
      :record(crossing) => state.coast.refusal_of(crossing) is not none
        or state.coast.point_at(crossing.transect, crossing.survey) is none
      :retract(_) | :retract_known(_) | :redate(..) => false
    }
  }

  if budget is some(bytes)
      and state.memory_needed() > bytes
      and may_grow(command)
      and commands.preview(state.coast, command) is :needs_running {
    fail Refusal.memory_full
  }
}

fn State.memory_needed(self) -> Int {
  lines = max(max(@footprint.busiest, @coast.transects.size), max_named)
  @footprint.bytes + @footprint.next_growth(@coast) + lines * max_line_memory
}

fn State.apply(edit self, command: Command) -> Answer {
  claim commands.apply.calls.size == 1
  claim if succeeds {
    last commands.apply(_, command) returned answer and answer == result
  }

  footprint = @footprint.after(@coast, command)
  answer = commands.apply(edit @coast, command)
  @footprint = footprint
  answer
}

fn State.read(self, call: ReadCall) -> ReadResult {
  match call {
    :report(query, room) => :report(report_if_it_fits(@coast, query, room))
    :preview(command) => :preview(commands.preview(@coast, command))
  }
}

fn report_if_it_fits(coast: Coast, query: Query, room: Int) -> ReportOrSize {
  // A report is handed over whole, if and only if there's room for it.
  claim match result {
    :fits(report) => report == query.report(coast) and report_bytes(report) <= room
    :too_large(bytes) => bytes == report_bytes(query.report(coast)) and bytes > room
  }

  report = query.report(coast)
  bytes = report_bytes(report)
  if bytes > room { :too_large(bytes) } else { :fits(report) }
}

const max_named = 2_048      // A request has no room for more names than this.
const max_line_memory = 624  // No line of a report counts for more.

// About how many bytes it takes to hold a report and put it into words. Each name is then in three
// places: the report, its own line and the whole reply.
fn report_bytes(report: Report) -> Int {
  claim result
    <= max_line_memory * match report {
      :news(news) => news.readings.size
      :history(steps) => steps.size
      :no_such_transect => 0
    }

  match report {
    :news(news) => news.readings.sum(reading => {
      (if reading.figures is :rates(..) { 170 } else { 400 }) + 3 * reading.transect.size
    })
    :history(steps) =>
      steps.sum(step => 240 + 3 * (step.survey.walker.size + step.survey.name.size))
    :no_such_transect => 0
  }
}
