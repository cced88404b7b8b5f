// These tests run the real main on a simulated network, disk and clock.
import concurrency_check
import runtime
import tasks
import server/scenarios {
  checkpoint, close, move_clock, power_loss, send_sigterm, set_disk_fault, start, wait, write_bytes,
  write_bytes_until,
}
import ./model { Model }

with scenarios

// cora is the coordinator, ann and bo walk the beach, and rita is a researcher.
pub const members: List<Text> = ["cora", "ann", "bo", "rita"]

pub fn token_of(member: Str) -> Text { "{member}-has-a-long-token" }

// Each member starts out signed in, on a connection with their own name.
pub fn with_server(scene: fn()) {
  tokens = members.map(member => "{member}:{token_of(member)}").join(",")
  settings = ["--listen", "127.0.0.1:8090", "TOKENS={tokens}", "COORDINATORS=cora"]
  scenarios.run(main, settings: settings.map(setting => setting[..]), () => {
    for member in members { sign_in(member) }
    scene()
  })
}

// Transects a and b are 100 m long, and both run east, so a crossing's easting is its distance.
pub fn with_transects(scene: fn()) {
  with_server(() => {
    expect ask("cora", "TRANSECT a 0 0 100 0") == "OK"
    expect ask("cora", "TRANSECT b 0 50 100 50") == "OK"
    scene()
  })
}

pub fn sign_in(member: Str) {
  expect ask(member, "AUTH {token_of(member)}") == "OK {member}"
}

pub fn reconnect() {
  for member in members {
    close(member)
    sign_in(member)
  }
}

// Sends a request on the named connection, which stays open. Returns what comes back, without its
// last line break.
pub fn ask(connection: Str, request: Str) -> Text {
  write_bytes(connection, "{request}\n", 10s).bytes().utf8_lossy().trim_end()
}

pub fn send_all(member: Str, requests: [Text]) {
  for request in requests { expect ask(member, request).starts_with("OK") }
}

// Returns what has been pushed to a connection.
pub fn pushed(connection: Str) -> Text { write_bytes(connection, "", 1s).bytes().utf8_lossy() }

// A power failure leaves commands in the log, and a clean stop leaves a snapshot.
pub fn restart(is_clean: Bool) {
  if is_clean { send_sigterm() } else { power_loss() }
  start([])
  reconnect()
}

// These are four and twelve years apart, so their rates can be checked by hand.
pub const surveys_of_a: List<Text> = [
  "CROSS first 2008-01-01 a 60 0",
  "CROSS second 2012-01-01 a 54 0",
  "CROSS third 2020-01-01 a 57 0",
]

// ## Connections

test "a client that doesn't sign in first is turned away, and its later lines aren't run" {
  with_server(() => {
    first_line = each("AUTH wrong", "AUTH", "TRANSECT a 0 0 100 0")
    reply = write_bytes("stranger", "{first_line}\nAUTH {token_of("cora")}\n", 1s)
    expect reply.bytes() == "ERR unauthorized\n"
    expect reply.is_closed()
  })
}

test "the server won't start with a bad roster" {
  scenarios.run(main, autostart: false, () => {
    since = checkpoint()
    (tokens, coordinators) =
      each(("cora:x", ""), ("cora:x", "carl"), ("cora:x", "cora,carl"), ("cora:x,a/b:y", "cora"))
    start(["--listen", "127.0.0.1:8090", "TOKENS={tokens}", "COORDINATORS={coordinators}"])
    expect since.exit_codes() == [2]
  })
}

test "a line that isn't a command closes the connection, and the lines after it aren't run" {
  with_server(() => {
    expect ask("cora", "TRANSECT a") == "ERR syntax"
    reply = write_bytes("cora", "HELLO\nTRANSECT a 0 0 100 0\n", 1s)
    expect reply.bytes() == "ERR unknown_command\n"
    expect reply.is_closed()
    reconnect()
    expect ask("cora", "TRANSECT a 0 0 0 100") == "OK"
  })
}

test "an argument that isn't UTF-8 is a syntax error, and the rest of a backlog still counts" {
  with_transects(() => {
    latin_1 = concat(["CROSS caf", [0xe9], " 2020-01-01 a 50 0\n"])
    reply = write_bytes("ann", concat([latin_1, "CROSS s 2021-01-01 a 60 0\n"]), 1s)
    expect reply.bytes() == "ERR syntax\nOK 6000\n"
  })
}

test "a line that's too long closes the connection" {
  with_server(() => {
    reply = write_bytes("cora", "TRANSECT {"a".repeat(5_000)}\n", 1s)
    expect reply.bytes() == "ERR too_long\n"
    expect reply.is_closed()
  })
}

test "a line may have 4,096 bytes, and may end in CR LF" {
  with_server(() => {
    expect ask("rita", "RATES\r") == "OK 0"
    expect ask("rita", "RATES".pad_end(4_096)) == "OK 0"
    expect ask("rita", "RATES".pad_end(4_097)) == "ERR too_long"
  })
}

test "a client has 30 seconds to begin signing in" {
  with_server(() => {
    expect not write_bytes("stranger", "", 29s).is_closed()
    expect write_bytes("stranger", "", 2s).is_closed()
  })
}

test "a member is disconnected after 30 minutes of silence" {
  with_server(() => {
    wait(29m)
    expect ask("ann", "RATES") == "OK 0"
    wait(2m)
    expect write_bytes("bo", "", 1s).is_closed()
    expect ask("ann", "RATES") == "OK 0"
  })
}

test "a line has a minute to arrive once it has begun" {
  with_server(() => {
    expect not write_bytes("ann", "RAT", 55s).is_closed()
    expect ask("ann", "ES") == "OK 0"
    expect write_bytes("ann", "RAT", 65s).is_closed()
  })
}

test "a shutdown doesn't wait for an idle client or a watcher" {
  with_server(() => {
    expect ask("rita", "WATCH") == "OK 0"
    since = checkpoint()
    send_sigterm()
    expect since.exit_codes() == [0]
    expect checkpoint().at - since.at < 1000
  })
}

// ## Against the model

type Step = request(model.Request) | restart(is_clean: Bool)
type Steps = List<Step> where it.size <= 24

fn submit(request: model.Request) -> Text { ask(request.sender(), request.line()) }

// Opens a connection that watches every transect, and returns its first readings.
fn start_watcher() -> Text {
  expect ask("watcher", "AUTH {token_of("rita")}") == "OK rita"
  ask("watcher", "WATCH")
}

fn start_follower(period: model.Period) -> Text {
  expect ask("follower", "AUTH {token_of("rita")}") == "OK rita"
  ask("follower", "FOLLOW {period.from} {period.to}")
}

fn changed_lines(earlier: Str, later: Str) -> List<Str> {
  later.lines().filter(line => not earlier.lines().has(line))
}

// Checks a request's reply, and what the watcher and the follower of `period` are sent for it.
fn check_request(edit expected: Model, request: model.Request, period: model.Period) {
  earlier_rates = expected.reply(:rates)
  earlier_trends = expected.reply(:trends(period))
  expect submit(request) == expected.reply(request)

  // Each is sent the lines that changed, and no others.
  expect pushed("watcher").lines() == changed_lines(earlier_rates, expected.reply(:rates))
  expect pushed("follower").lines()
    == changed_lines(earlier_trends, expected.reply(:trends(period)))
}

test "the server agrees with the model, whatever arrives in whatever order" (
  steps: Steps,
  period: model.Period,
) {
  with_transects(() => {
    var expected = Model {}
    expect start_watcher() == expected.reply(:rates)
    expect start_follower(period) == expected.reply(:trends(period))
    for step in steps {
      match step {
        :request(request) => check_request(edit expected, request, period)
        :restart(is_clean) => {
          restart(is_clean)
          close("watcher")
          expect start_watcher() == expected.reply(:rates)
          close("follower")
          expect start_follower(period) == expected.reply(:trends(period))
        }
      }

      expect submit(:rates) == expected.reply(:rates)
    }

    for transect in model.Transect.all {
      expect submit(:history(transect)) == expected.reply(:history(transect))
    }
  })
}

// The steps above seldom leave three dates on one transect, and these always do.
test "every period's trend agrees with the model, as a transect's surveys are retracted" (
  distances: [model.Centimetres; 5],
  retracted: [model.Survey; 2],
) {
  with_transects(() => {
    var expected = Model {}
    for survey in reverse model.Survey.all {
      request = model.Request.cross(survey, :a, distances[Int(survey)])
      expect submit(request) == expected.reply(request)
    }

    for survey in retracted {
      for period in model.Period.all {
        expect submit(:trends(period)) == expected.reply(:trends(period))
      }

      expect submit(:retract_known(survey)) == expected.reply(:retract_known(survey))
    }
  })
}

// Nor do they often correct a survey that has arrived. On b the shore never moves, so a correction
// often leaves its lines as they were.
test "replies and news agree with the model, as surveys are corrected" (
  distances: [model.Centimetres; 5],
  corrections: [(model.Survey, model.NewDate); 6],
  period: model.Period,
) {
  with_transects(() => {
    var expected = Model {}
    for survey in model.Survey.all {
      crossings: List<model.Request> = [
        :cross(survey, :a, distances[Int(survey)]),
        :cross(survey, :b, 5_000),
      ]
      for request in crossings { expect submit(request) == expected.reply(request) }
    }

    expect start_watcher() == expected.reply(:rates)
    expect start_follower(period) == expected.reply(:trends(period))
    for (survey, date) in corrections {
      check_request(edit expected, :redate(survey, date), period)
      check_request(edit expected, :cross(survey, :b, 5_000), period)
      check_request(edit expected, :misdate(survey, :b, 5_000), period)
      check_request(edit expected, :history(:a), period)
    }
  })
}

// ## With no room

type Shortage = memory | disk

fn run_short(shortage: Shortage) {
  match shortage {
    :memory => runtime.simulate_memory_shortage(true)
    :disk => set_disk_fault(:full)
  }
}

test "a full server confirms a repeat, and nothing that differs from what it has" {
  with_transects(() => {
    send_all("ann", ["CROSS s 2020-01-01 a 50 0", "CROSS bad 2020-01-01 a 50 0"])
    send_all("cora", ["REDATE ann/s 2021-01-01", "RETRACT ann/bad"])
    run_short(each(Shortage.all))
    expect ask("cora", "TRANSECT a 0 0 100 0") == "OK"
    expect ask("ann", "CROSS s 2020-01-01 a 50 0") == "OK 5000"
    expect ask("ann", "CROSS s 2021-01-01 a 50.004 1") == "OK 5000"

    expect ask("ann", "TRANSECT a 0 0 100 0") == "ERR forbidden"
    expect ask("cora", "TRANSECT a 0 0 0 100") == "ERR full"
    expect ask("cora", "TRANSECT c 0 0 100 0") == "ERR full"
    expect ask("bo", "CROSS s 2021-01-01 a 50 0") == "ERR full"
    for rest in ["s 2019-01-01 a 50 0", "s 2021-01-01 a 51 0", "s 2021-01-01 b 50 50"] {
      expect ask("ann", "CROSS {rest}") == "ERR full"
    }

    expect ask("ann", "CROSS bad 2020-01-01 a 50 0") == "ERR full"

    // A crossing that an older version accepted from this far off gets the same, and still counts.
    expect ask("ann", "CROSS s 2021-01-01 a 50 30") == "ERR off_line 3000"
    expect ask("rita", "RATES") == "OK 2\nRATE a 1 - -\nRATE b 0 - -"
  })
}

test "a full server accepts just the crossings that already count, whatever came before" (
  script: [model.Request; 8],
) {
  with_transects(() => {
    var expected = Model {}
    for request in script { expect submit(request) == expected.reply(request) }

    run_short(each(Shortage.all))
    for request in script.filter(each => each.line().starts_with("CROSS")) {
      var with_room = copy expected
      usual = with_room.reply(request)
      reply = submit(request)
      if usual.starts_with("OK") and with_room == expected {
        expect reply == usual
      } else {
        expect reply == "ERR full" or (usual.starts_with("ERR") and reply == usual)
      }
    }

    expect submit(:rates) == expected.reply(:rates)
  })
}

// ## Races and failures

type Script = List<model.Request> where it.size <= 4

// Each caller has its own connection for each member, so that no request queues behind another's.
fn open_connections(caller: Int) {
  for member in members {
    expect ask("{member}-{caller}", "AUTH {token_of(member)}") == "OK {member}"
  }
}

fn run_script(caller: Int, script: Script) -> List<concurrency_check.Call<model.Request, Text>> {
  timing = concurrency_check.Timing { gaps: [0ms, 1ms, 5ms] }
  script.map(step => {
    concurrency_check.call(step, timing, request => {
      ask("{request.sender()}-{caller}", request.line())
    })
  })
}

// Runs the scripts at the same time, while one researcher watches and another follows.
fn check_race(scripts: [Script], period: model.Period = :since_spring) {
  with_transects(() => {
    for caller in 0..scripts.size { open_connections(caller) }
    first_news = ask("rita", "WATCH")
    first_trends = start_follower(period)

    var histories = simulate(only: [], () => {
      tasks.map_index(scripts.size, caller => run_script(caller, scripts[caller]))
    })

    histories.push(run_script(0, [:rates, :trends(period)]))
    calls = concurrency_check.merge(histories)
    expect calls.all(call => call.result is not none)
    violation = concurrency_check.find_violation(Model {}, calls, (expected, call) => {
      call.result == expected.reply(call.request)
    })

    expect violation is none

    expect_current("{first_news}\n{pushed("rita")}", ask("cora", "RATES"))
    trends = ask("cora", "TRENDS {period.from} {period.to}")
    expect_current("{first_trends}\n{pushed("follower")}", trends)
  })
}

// The latest line that was heard about each transect is the one in the listing.
fn expect_current(heard: Str, listing: Str) {
  for current in listing.lines()[1..] {
    transect = current.words().get(1)
    expect heard.lines().last_where(line => line.words().get(1) == transect) == current
  }
}

test "concurrent requests match some sequential order, and watchers end up current" (
  scripts: [Script; 3],
  period: model.Period,
) {
  check_race(scripts, period)
}

test "a follower ends up current when changes inside and outside its period race" {
  check_race([
    [:cross(:oldest, :a, 6_000), :cross(:autumn, :a, 5_000), :retract_known(:oldest)],
    [:cross(:spring, :a, 9_900), :cross(:newest, :a, 4_000), :trends(:since_spring)],
    [:cross(:twin, :a, 5_100), :trends(:all_time), :retract_known(:autumn)],
  ])
}

test "a retraction that races with its survey's crossings removes them all" {
  check_race([
    [:cross(:oldest, :a, 6_000), :cross(:autumn, :a, 5_000), :rates],
    [:cross(:spring, :a, 9_900), :cross(:spring, :b, 9_900), :rates],
    [:rates, :retract_ahead(:spring), :rates],
  ])
}

test "a plain retraction that races with its survey's first crossing removes all or nothing" {
  check_race([
    [:cross(:spring, :a, 9_900), :cross(:spring, :b, 9_900), :rates],
    [:retract_known(:spring), :rates],
    [:rates, :retract_known(:spring), :rates],
  ])
}

test "when crossings of one survey race with different dates, only one date gets in" {
  check_race([
    [:cross(:spring, :a, 5_000), :history(:b)],
    [:misdate(:spring, :b, 6_000), :history(:a)],
    [:cross(:spring, :a, 5_000), :cross(:spring, :b, 7_000)],
  ])
}

test "a correction that races with its survey's crossings leaves them all on one date" {
  check_race([
    [:cross(:spring, :a, 9_900), :cross(:spring, :b, 9_900), :misdate(:spring, :b, 9_900)],
    [:redate(:spring, :as_misdated), :trends(:all_time), :redate(:spring, :as_misdated)],
    [:cross(:newest, :a, 4_000), :trends(:all_time), :history(:b)],
  ])
}

test "corrections that race with each other and with a retraction leave watchers current" {
  check_race([
    [:cross(:spring, :a, 9_900), :redate(:spring, :a_day_later), :redate(:autumn, :tomorrow)],
    [:cross(:autumn, :a, 5_000), :redate(:spring, :in_autumn), :redate(:spring, :in_spring)],
    [:cross(:newest, :a, 4_000), :redate(:autumn, :as_misdated), :retract_known(:autumn)],
  ])
}

// This runs many times, with a crash, a power failure, a full disk or a failed sync at each write.
test "whatever fails, what's confirmed is kept, and resending counts nothing twice" {
  with_transects(() => {
    var expected = Model {}
    earlier: List<model.Request> = [
      :cross(:newest, :a, 5_000),
      :cross(:newest, :b, 5_000),
      :cross(:spring, :a, 9_900),
      :cross(:spring, :b, 9_900),
    ]
    for request in earlier { expect submit(request) == expected.reply(request) }

    request: model.Request = each(
      model.Request.cross(:oldest, :a, 6_000),
      :retract_known(:spring),
      :retract_ahead(:spring),
      :redate(:spring, :as_misdated),
    )
    rates_without = expected.reply(:rates)
    confirmation = expected.reply(request)
    rates_with = expected.reply(:rates)
    has_snapshot = each(true, false)
    reply = simulate(() => {
      answer = submit(request)
      if has_snapshot {
        send_sigterm()
        start([])
      }

      answer
    })

    restart(is_clean: false)
    found = submit(:rates)
    if reply == confirmation {
      expect found == rates_with
    } else if reply == "ERR full" {
      expect found == rates_without
    } else {
      expect reply is "" | "ERR try_again"
      expect found == rates_with or found == rates_without
    }

    expect submit(request).starts_with("OK")
    restart(is_clean: false)
    expect submit(:rates) == rates_with
  })
}

test "whatever fails, a watcher or a follower either ends up current or is disconnected" {
  with_transects(() => {
    (watch, listing) =
      each(("WATCH a", "RATES a"), ("FOLLOW - 2010-01-01 a", "TRENDS - 2010-01-01 a"))
    first_news = ask("rita", watch)
    simulate(() => {
      for crossing in surveys_of_a[..2] { _ = ask("ann", crossing) }
    })

    later_news = write_bytes("rita", "", 5s)
    if later_news.is_closed() { return }
    news = "{first_news}\n{later_news.bytes().utf8_lossy()}"
    reconnect()
    expect news.trim_end().lines().last() == ask("rita", listing).lines().last()
  })
}
