import ./coast { Crossing }
import ./geometry { Line, Position }
import ./names { SurveyId }

test "when memory is short, only a retraction or a correction is still let through" (
  line: Line,
  position: Position,
) {
  survey = SurveyId { walker: "ann", name: "s" }
  expect not may_grow(:retract(survey))
  expect not may_grow(:retract_known(survey))
  expect not may_grow(:redate(survey, 0))
  expect may_grow(:define("a", line))
  expect may_grow(:record(Crossing { survey, day: 0, transect: "a", position }))
}
