// The commands and queries that reach the Coast. They run one at a time, and a command is in the
// log on disk before it's answered.
import error
import runtime
import server/state_machine
import ./coast { Coast, Row }
import ./commands { Answer, Command, Preview }
import ./memory { Footprint, ReportOrSize }
import ./refusal { Refusal }
import ./reports { Query }

// The state machine takes one type for everything that only reads, and returns one type for it.
type ReadCall = report(query: Query, room: Int) | preview(Command)
type ReadResult = report(ReportOrSize) | preview(Preview)

// The coast, and how much memory it needs. Only the coast is saved.
type State { coast: Coast = Coast.new(), footprint: Footprint = Footprint {} }

fn State.new() -> State { State {} }

State is state_machine.InRows {
  Row = Row

  fn each_row(self, save: fn(take Row)) { @coast.each_row(save) }

  fn restore(edit self, row: Row) {
    @coast.restore(row)
    if row is :revision(_) { @footprint = Footprint.of(@coast) }  // That's the last row.
  }
}

pub shared port Engine =
  state_machine.Machine<State, Command, ReadCall, Answer, Refusal, ReadResult>

// Loads what was saved in `folder`, and runs the engine for as long as `serve` runs.
pub fn run(folder: Path, serve: concurrent fn()) {
  config = state_machine.Config<Command> { may_grow: memory.may_grow }
  budget = runtime.read(:memory_limit).map(limit => memory.budget_within(limit))
  state_machine.run(
    Engine,
    folder,
    State.new,
    config,
    State.apply,
    State.read,
    serve,
    precheck: (state, command) => memory.check_room(state.coast, state.footprint, command, budget),
  )
}

// Runs a command, and returns its answer once it's on disk.
pub fn submit(command: Command) -> Answer {
  state_machine.execute(Engine, command) catch error.Error(failure) {
    // With no room on the disk or in memory, a command isn't run at all. But a repeat needs none.
    if failure.status != 507 { fail failure }
    match request_preview(command) {
      :repeat(answer) => answer
      :refused(refusal) => fail refusal
      :needs_running => fail failure
    }
  }
}

fn request_preview(command: Command) -> Preview {
  answered = state_machine.look_up(Engine, :preview(command))
  :preview(preview) = answered else panic("it's a preview")
  preview
}

// Runs a query. It reports nothing that isn't on disk.
pub fn request_report(query: Query, room: Int) -> ReportOrSize {
  answered = state_machine.look_up(Engine, :report(query, room))
  :report(report) = answered else panic("it's a report")
  report
}

fn State.apply(edit self, command: Command) -> Answer {
  claim commands.apply.calls.size == 1
  claim if succeeds {
    last commands.apply(_, command) returned answer and answer == result
  }

  footprint = @footprint.after(@coast, command)
  answer = commands.apply(edit @coast, command)
  @footprint = footprint
  answer
}

fn State.read(self, call: ReadCall) -> ReadResult {
  match call {
    :report(query, room) => :report(memory.report_if_it_fits(@coast, query, room))
    :preview(command) => :preview(commands.preview(@coast, command))
  }
}
