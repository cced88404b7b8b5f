// The commands and queries that reach the Coast. They run one at a time, and a command is in the
// log on disk before it's answered.
import bytes { Bytes }
import server/state_machine
import ./coast { Coast, Crossing }
import ./geometry { Distance, Line }
import ./names { Name, SurveyId }
import ./refusal { Refusal }
import ./reports { Cursor, News, Step }

pub type Command = define(transect: Name, line: Line) | record(Crossing) | retract(SurveyId)
pub type Answer = defined | recorded(Distance) | retracted(crossings: Int)
pub type Query = news(Cursor) | history(transect: Name)
pub type Report = news(News) | history(List<Step>) | no_such_transect

pub Command is Bytes

pub shared port Engine = state_machine.Machine<Coast, Command, Query, Answer, Refusal, Report>

// Loads what was saved in `folder`, and runs the engine for as long as `serve` runs.
pub fn run(folder: Path, serve: concurrent fn()) {
  config = state_machine.Config<Command> { may_grow }
  state_machine.run(Engine, folder, Coast.new, config, execute, look_up, serve)
}

// Runs a command, and returns its answer once it's on disk.
pub fn submit(command: Command) -> Answer { state_machine.execute(Engine, command) }

// Runs a query. It reports nothing that isn't on disk.
pub fn ask(query: Query) -> Report { state_machine.look_up(Engine, query) }

// A coordinator can still retract a survey when memory is too short to take any more.
fn may_grow(command: Command) -> Bool { command is not :retract(_) }

fn execute(edit coast: Coast, command: Command) -> Answer {
  match command {
    :define(transect, line) => {
      coast.define(transect, line)
      :defined
    }
    :record(crossing) => :recorded(coast.record(crossing))
    :retract(survey) => :retracted(coast.retract(survey))
  }
}

fn look_up(coast: Coast, query: Query) -> Report {
  match query {
    :news(cursor) => :news(reports.news(coast, cursor) else return :no_such_transect)
    :history(name) =>
      :history(reports.history(coast.transects.get(name) else return :no_such_transect))
  }
}
