import ./geometry { Line, Position }
import ./samples { at, eastward }

test "only a definition or a crossing counts as making the coast grow" (
  line: Line,
  position: Position,
) {
  survey = SurveyId { walker: "ann", name: "s" }
  expect not may_grow(:retract_ahead(survey))
  expect not may_grow(:retract_known(survey))
  expect not may_grow(:redate(survey, 0))
  expect may_grow(:define("a", line))
  expect may_grow(:record(Crossing { survey, day: 0, transect: "a", position }))
}

fn check_with_no_room(coast: Coast, command: Command) {
  check_room(coast, Footprint.of(coast), command, budget: 0)
}

test "when memory is short, a retraction, a correction or a repeat is still let through" {
  survey = SurveyId { walker: "ann", name: "s" }
  crossing = Crossing { survey, day: 0, transect: "a", position: at(0) }
  var coast = Coast.new()
  for name in ["a", "b"] { coast.define(name, eastward) }
  _ = coast.record(crossing)

  expect check_with_no_room(coast, :retract_ahead(survey)) succeeds
  expect check_with_no_room(coast, :retract_known(survey)) succeeds
  expect check_with_no_room(coast, :redate(survey, 1)) succeeds
  expect check_with_no_room(coast, :define("a", eastward)) succeeds
  expect check_with_no_room(coast, :record(crossing)) succeeds

  elsewhere = Crossing { ..crossing, transect: "b" }
  expect check_with_no_room(coast, :define("c", eastward)) fails :memory_full
  expect check_with_no_room(coast, :record(elsewhere)) fails :memory_full
}

// There are enough of these to make a table grow, and their names differ in length.
type Few = Int where 0 <= it <= 5

fn name_of(number: Few) -> Name {
  Name.of("n".repeat(1 + 12 * number)) else panic("that's a name")
}

fn survey_of(number: Few) -> SurveyId { SurveyId { walker: "ann", name: name_of(number) } }

type Change = walk(survey: Few, transects: Few) | retract(Few) | redate(survey: Few, day: Few)

fn commands_for(change: Change) -> List<Command> {
  match change {
    :walk(survey, last) => List
      .filled_by(last + 1, transect => name_of(transect))
      .flat_map(name => {
        crossing = Crossing { survey: survey_of(survey), day: 0, transect: name, position: at(0) }
        commands: List<Command> = [:define(name, eastward), :record(crossing)]
        commands
      })
    :retract(survey) => [:retract_ahead(survey_of(survey))]
    :redate(survey, day) => [:redate(survey_of(survey), day)]
  }
}

test "a footprint that's kept up to date is the one that a restart would work out" (
  changes: [Change; 20],
) {
  var coast = Coast.new(), footprint = Footprint {}
  for command in changes.flat_map(change => commands_for(change)) {
    next = footprint.after(coast, command)
    if command is :define(..) | :record(_) {
      longest_names = 4 * name_bytes(name_of(5))
      first_places = table_bytes(1)
      expect next.bytes
        <= footprint.bytes + footprint.next_growth(coast) + longest_names + first_places
    }

    match command {
      :define(name, line) => coast.define(name, line)
      :record(crossing) => _ = coast.record(crossing)
      :retract_ahead(survey) | :retract_known(survey) => _ = coast.retract(survey)
      :redate(survey, day) => _ = coast.redate(survey, day)
    } catch _ {
      continue
    }

    footprint = next
    expect footprint == Footprint.of(coast)
  }
}
