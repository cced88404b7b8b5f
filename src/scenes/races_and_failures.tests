// Requests that race with each other, or with a crash or a disk fault.
import concurrency_check
import tasks
import server/scenarios { send_sigterm, start, write_bytes }
import ../main { ask, members, pushed, reconnect, restart, surveys_of_a, token_of, with_transects }
import ../model { Model }
import ./against_the_model { start_follower, submit }

with scenarios

// ## Races

type Script = List<model.Request> where it.size <= 4

// Each caller has its own connection for each member, so that no request queues behind another's.
fn open_connections(caller: Int) {
  for member in members {
    expect ask("{member}-{caller}", "AUTH {token_of(member)}") == "OK {member}"
  }
}

fn run_script(caller: Int, script: Script) -> List<concurrency_check.Call<model.Request, Text>> {
  timing = concurrency_check.Timing { gaps: [0ms, 1ms, 5ms] }
  script.map(step => {
    concurrency_check.call(step, timing, request => {
      ask("{request.sender()}-{caller}", request.line())
    })
  })
}

// Runs the scripts at the same time, while one researcher watches and another follows.
fn check_race(scripts: [Script], period: model.Period = :since_spring) {
  with_transects(() => {
    for caller in 0..scripts.size { open_connections(caller) }
    first_news = ask("rita", "WATCH")
    first_trends = start_follower(period)

    var histories = simulate(only: [], () => {
      tasks.map_index(scripts.size, caller => run_script(caller, scripts[caller]))
    })

    histories.push(run_script(0, [:rates, :trends(period)]))
    calls = concurrency_check.merge(histories)
    expect calls.all(call => call.result is not none)
    violation = concurrency_check.find_violation(Model {}, calls, (expected, call) => {
      call.result == expected.reply(call.request)
    })

    expect violation is none

    expect_current("{first_news}\n{pushed("rita")}", ask("cora", "RATES"))
    trends = ask("cora", "TRENDS {period.from} {period.to}")
    expect_current("{first_trends}\n{pushed("follower")}", trends)
  })
}

// The latest line that was heard about each transect is the one in the listing.
fn expect_current(heard: Str, listing: Str) {
  for current in listing.lines()[1..] {
    transect = current.words().get(1)
    expect heard.lines().last_where(line => line.words().get(1) == transect) == current
  }
}

test "concurrent requests match some sequential order, and watchers end up current" (
  scripts: [Script; 3],
  period: model.Period,
) {
  check_race(scripts, period)
}

test "a follower ends up current when changes inside and outside its period race" {
  check_race([
    [:cross(:oldest, :a, 6_000), :cross(:autumn, :a, 5_000), :retract_known(:oldest)],
    [:cross(:spring, :a, 9_900), :cross(:newest, :a, 4_000), :trends(:since_spring)],
    [:cross(:twin, :a, 5_100), :trends(:all_time), :retract_known(:autumn)],
  ])
}

test "a retraction that races with its survey's crossings removes them all" {
  check_race([
    [:cross(:oldest, :a, 6_000), :cross(:autumn, :a, 5_000), :rates],
    [:cross(:spring, :a, 9_900), :cross(:spring, :b, 9_900), :rates],
    [:rates, :retract_ahead(:spring), :rates],
  ])
}

test "a plain retraction that races with its survey's first crossing removes all or nothing" {
  check_race([
    [:cross(:spring, :a, 9_900), :cross(:spring, :b, 9_900), :rates],
    [:retract_known(:spring), :rates],
    [:rates, :retract_known(:spring), :rates],
  ])
}

test "when crossings of one survey race with different dates, only one date gets in" {
  check_race([
    [:cross(:spring, :a, 5_000), :history(:b)],
    [:misdate(:spring, :b, 6_000), :history(:a)],
    [:cross(:spring, :a, 5_000), :cross(:spring, :b, 7_000)],
  ])
}

test "a correction that races with its survey's crossings leaves them all on one date" {
  check_race([
    [:cross(:spring, :a, 9_900), :cross(:spring, :b, 9_900), :misdate(:spring, :b, 9_900)],
    [:redate(:spring, :as_misdated), :trends(:all_time), :redate(:spring, :as_misdated)],
    [:cross(:newest, :a, 4_000), :trends(:all_time), :history(:b)],
  ])
}

test "corrections that race with each other and with a retraction leave watchers current" {
  check_race([
    [:cross(:spring, :a, 9_900), :redate(:spring, :a_day_later), :redate(:autumn, :tomorrow)],
    [:cross(:autumn, :a, 5_000), :redate(:spring, :in_autumn), :redate(:spring, :in_spring)],
    [:cross(:newest, :a, 4_000), :redate(:autumn, :as_misdated), :retract_known(:autumn)],
  ])
}

// ## Failures

// This runs many times, with a crash, a power failure, a full disk or a failed sync at each write.
test "whatever fails, what's confirmed is kept, and resending counts nothing twice" {
  with_transects(() => {
    var expected = Model {}
    earlier: List<model.Request> = [
      :cross(:newest, :a, 5_000),
      :cross(:newest, :b, 5_000),
      :cross(:spring, :a, 9_900),
      :cross(:spring, :b, 9_900),
    ]
    for request in earlier { expect submit(request) == expected.reply(request) }

    request: model.Request = each(
      model.Request.cross(:oldest, :a, 6_000),
      :retract_known(:spring),
      :retract_ahead(:spring),
      :redate(:spring, :as_misdated),
    )
    rates_without = expected.reply(:rates)
    confirmation = expected.reply(request)
    rates_with = expected.reply(:rates)
    has_snapshot = each(true, false)
    reply = simulate(() => {
      answer = submit(request)
      if has_snapshot {
        send_sigterm()
        start([])
      }

      answer
    })

    restart(is_clean: false)
    found = submit(:rates)
    if reply == confirmation {
      expect found == rates_with
    } else if reply == "ERR full" {
      expect found == rates_without
    } else {
      expect reply is "" | "ERR try_again"
      expect found == rates_with or found == rates_without
    }

    expect submit(request).starts_with("OK")
    restart(is_clean: false)
    expect submit(:rates) == rates_with
  })
}

test "whatever fails, a watcher or a follower either ends up current or is disconnected" {
  with_transects(() => {
    (watch, listing) =
      each(("WATCH a", "RATES a"), ("FOLLOW - 2010-01-01 a", "TRENDS - 2010-01-01 a"))
    first_news = ask("rita", watch)
    simulate(() => {
      for crossing in surveys_of_a[..2] { _ = ask("ann", crossing) }
    })

    later_news = write_bytes("rita", "", 5s)
    if later_news.is_closed() { return }
    news = "{first_news}\n{later_news.bytes().utf8_lossy()}"
    reconnect()
    expect news.trim_end().lines().last() == ask("rita", listing).lines().last()
  })
}
