// Generated requests get the replies and the news that the plain model gives.
import server/scenarios { close }
import ../main { ask, pushed, restart, token_of, with_transects }
import ../model { Model }

with scenarios

type Step = request(model.Request) | restart(is_clean: Bool)
type Steps = List<Step> where it.size <= 24

pub fn submit(request: model.Request) -> Text { ask(request.sender(), request.line()) }

// Opens a connection that watches every transect, and returns its first readings.
fn start_watcher() -> Text {
  expect ask("watcher", "AUTH {token_of("rita")}") == "OK rita"
  ask("watcher", "WATCH")
}

pub fn start_follower(period: model.Period) -> Text {
  expect ask("follower", "AUTH {token_of("rita")}") == "OK rita"
  ask("follower", "FOLLOW {period.from} {period.to}")
}

fn changed_lines(earlier: Str, later: Str) -> List<Str> {
  later.lines().filter(line => not earlier.lines().has(line))
}

// Checks a request's reply, and what the watcher and the follower of `period` are sent for it.
fn check_request(edit expected: Model, request: model.Request, period: model.Period) {
  earlier_rates = expected.reply(:rates)
  earlier_trends = expected.reply(:trends(period))
  expect submit(request) == expected.reply(request)

  // Each is sent the lines that changed, and no others.
  expect pushed("watcher").lines() == changed_lines(earlier_rates, expected.reply(:rates))
  expect pushed("follower").lines()
    == changed_lines(earlier_trends, expected.reply(:trends(period)))
}

test "the server agrees with the model, whatever arrives in whatever order" (
  steps: Steps,
  period: model.Period,
) {
  with_transects(() => {
    var expected = Model {}
    expect start_watcher() == expected.reply(:rates)
    expect start_follower(period) == expected.reply(:trends(period))
    for step in steps {
      match step {
        :request(request) => check_request(edit expected, request, period)
        :restart(is_clean) => {
          restart(is_clean)
          close("watcher")
          expect start_watcher() == expected.reply(:rates)
          close("follower")
          expect start_follower(period) == expected.reply(:trends(period))
        }
      }

      expect submit(:rates) == expected.reply(:rates)
    }

    for transect in model.Transect.all {
      expect submit(:history(transect)) == expected.reply(:history(transect))
    }
  })
}

// The steps above seldom leave three dates on one transect, and these always do.
test "every period's trend agrees with the model, as a transect's surveys are retracted" (
  distances: [model.Centimetres; 5],
  retracted: [model.Survey; 2],
) {
  with_transects(() => {
    var expected = Model {}
    for survey in reverse model.Survey.all {
      request = model.Request.cross(survey, :a, distances[Int(survey)])
      expect submit(request) == expected.reply(request)
    }

    for survey in retracted {
      for period in model.Period.all {
        expect submit(:trends(period)) == expected.reply(:trends(period))
      }

      expect submit(:retract_known(survey)) == expected.reply(:retract_known(survey))
    }
  })
}

// Nor do they often correct a survey that has arrived. On b the shore never moves, so a correction
// often leaves its lines as they were.
test "replies and news agree with the model, as surveys are corrected" (
  distances: [model.Centimetres; 5],
  corrections: [(model.Survey, model.NewDate); 6],
  period: model.Period,
) {
  with_transects(() => {
    var expected = Model {}
    for survey in model.Survey.all {
      crossings: List<model.Request> = [
        :cross(survey, :a, distances[Int(survey)]),
        :cross(survey, :b, 5_000),
      ]
      for request in crossings { expect submit(request) == expected.reply(request) }
    }

    expect start_watcher() == expected.reply(:rates)
    expect start_follower(period) == expected.reply(:trends(period))
    for (survey, date) in corrections {
      check_request(edit expected, :redate(survey, date), period)
      check_request(edit expected, :cross(survey, :b, 5_000), period)
      check_request(edit expected, :misdate(survey, :b, 5_000), period)
      check_request(edit expected, :history(:a), period)
    }
  })
}
