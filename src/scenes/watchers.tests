// What watchers and followers are sent, even if they stop reading or the disk fails.
import server/scenarios { close, set_disk_fault, wait, write_bytes, write_bytes_until }
import ../main {
  ask, pushed, restart, send_all, sign_in, surveys_of_a, with_server, with_transects,
}

with scenarios

// ## Watching

test "a watcher gets new rates as surveys land and are retracted" {
  with_transects(() => {
    send_all("ann", surveys_of_a[2..])
    expect ask("rita", "WATCH") == "OK 2\nRATE a 1 - -\nRATE b 0 - -"
    wait(2h)  // That's too long for anyone but a watcher to be silent.
    for member in ["ann", "cora"] {
      close(member)
      sign_in(member)
    }

    send_all("ann", surveys_of_a[..2])
    expect pushed("rita") == "RATE a 2 -250 -250\nRATE a 3 -250 -161\n"
    send_all("cora", ["RETRACT ann/third", "TRANSECT c 0 99 100 99"])
    expect pushed("rita") == "RATE a 2 -1500 -1500\nRATE c 0 - -\n"
  })
}

test "a watcher hears nothing of other transects, repeats or refusals" {
  with_transects(() => {
    send_all("ann", surveys_of_a[..1])
    expect ask("rita", "WATCH a") == "OK 1\nRATE a 1 - -"
    send_all("ann", [surveys_of_a[0], "CROSS other 2020-01-01 b 50 50"])
    expect ask("ann", "CROSS other 2020-01-01 a 101 0") == "ERR off_end seaward 100"
    send_all("cora", ["RETRACT ann/other"])
    expect pushed("rita") == ""
  })
}

test "a watcher can go on making requests, and a new WATCH replaces the old one" {
  with_transects(() => {
    expect ask("ann", "WATCH a") == "OK 1\nRATE a 0 - -"
    expect ask("ann", "WATCH z") == "ERR no_such_transect"
    expect ask("ann", "CROSS s 2020-01-01 a 50 0") == "OK 5000\nRATE a 1 - -"
    expect ask("ann", "WATCH b") == "OK 1\nRATE b 0 - -"
    expect ask("ann", "CROSS t 2021-01-01 a 50 0") == "OK 5000"
  })
}

test "a watcher isn't told of a crossing that couldn't be saved" {
  with_transects(() => {
    expect ask("rita", "WATCH a") == "OK 1\nRATE a 0 - -"
    set_disk_fault(:full)
    expect ask("ann", surveys_of_a[0]) == "ERR full"
    expect pushed("rita") == ""

    set_disk_fault(:ok)
    wait(1m)
    send_all("ann", surveys_of_a[1..2])
    expect pushed("rita") == "RATE a 1 - -\n"
  })
}

test "a full disk that makes the engine load a snapshot doesn't cost a watcher any later news" {
  with_transects(() => {
    // A repeated retraction counts as a change but adds no row, so the two counts differ.
    send_all("ann", surveys_of_a[..2])
    send_all("cora", ["RETRACT bo/bad AHEAD", "RETRACT bo/bad", "RETRACT bo/bad"])
    restart(is_clean: true)
    expect ask("rita", "WATCH a") == "OK 1\nRATE a 2 -1500 -1500"

    set_disk_fault(:full)
    expect ask("cora", "RETRACT ann/first") == "ERR full"
    set_disk_fault(:ok)
    wait(1m)
    expect pushed("rita") == ""
    send_all("ann", surveys_of_a[2..])
    expect pushed("rita") == "RATE a 3 -250 -161\n"
  })
}

test "when a sync fails, the walker is told to try again, and a watcher is disconnected" {
  with_transects(() => {
    expect ask("rita", "WATCH a") == "OK 1\nRATE a 0 - -"
    set_disk_fault(:error)
    expect ask("ann", surveys_of_a[0]) == "ERR try_again"
    news = write_bytes("rita", "", 1m)
    expect news.bytes() == "ERR try_again\n"
    expect news.is_closed()

    set_disk_fault(:ok)
    restart(is_clean: false)
    expect ask("ann", surveys_of_a[0]) == "OK 6000"
    expect ask("rita", "WATCH a") == "OK 1\nRATE a 1 - -"
  })
}

test "a watcher who is partway through a request still gets news, and the request isn't lost" {
  with_transects(() => {
    expect ask("rita", "WATCH a") == "OK 1\nRATE a 0 - -"
    _ = write_bytes("rita", "RAT", 1s)
    send_all("ann", surveys_of_a[..1])
    expect pushed("rita") == "RATE a 1 - -\n"
    expect ask("rita", "ES b") == "OK 1\nRATE b 0 - -"
  })
}

// With a long name each push is over 70 bytes, so these fill the 64 KB that the network holds.
fn send_many_crossings(transect: Str) {
  crossings = List.filled_by(1_200, number => "CROSS s{number} 2020-01-01 {transect} 50 0\n")
  expected = "OK 5000\n".repeat(1_200)
  replies = write_bytes_until("ann", crossings.join(""), 1m, reply => reply.bytes() == expected)
  expect replies.bytes() == expected
}

test "a watcher who stops reading doesn't hold up walkers, and catches up later" {
  with_server(() => {
    name = "t".repeat(64)
    send_all("cora", ["TRANSECT {name} 0 0 100 0"])
    expect ask("rita", "WATCH").starts_with("OK 1")
    send_many_crossings(name)

    backlog = pushed("rita")
    expect backlog.size >= 64 << 10 and backlog.lines().size < 1_200
    expect backlog.ends_with("RATE {name} 1200 - -\n")
  })
}

test "a watcher whose news has been stuck for a minute is disconnected" {
  with_server(() => {
    name = "t".repeat(64)
    send_all("cora", ["TRANSECT {name} 0 0 100 0"])
    expect ask("rita", "WATCH").starts_with("OK 1")
    send_many_crossings(name)
    wait(65s)
    expect write_bytes("rita", "", 1s).is_closed()
  })
}

test "a long history arrives whole, and has the crossings that landed while it was looked up" {
  with_transects(() => {
    send_many_crossings("a")
    set_disk_fault(:slow(2s))
    _ = write_bytes("bo", "CROSS early 2020-01-01 a 50 0\n", 1ms)
    _ = write_bytes("rita", "HISTORY a\n", 1ms)
    _ = write_bytes("ann", "CROSS late 2020-01-01 a 50 0\n", 1ms)
    history = write_bytes("rita", "", 1m).bytes().utf8_lossy()
    expect history.lines().size == 1_203 and history.starts_with("OK 1202\n")
  })
}

// ## Following

test "a follower hears of surveys on its period's first and last days, and of none beyond them" {
  with_transects(() => {
    restart(each(true, false))
    expect ask("rita", "FOLLOW 2010-01-01 2019-12-31 a") == "OK 1\nTREND a 0 - - - - - short"
    send_all("ann", ["CROSS before 2009-12-31 a 50 0", "CROSS after 2020-01-01 a 50 0"])
    send_all("ann", ["CROSS elsewhere 2015-01-01 b 50 50"])
    send_all("cora", ["RETRACT ann/before", "RETRACT ann/after", "RETRACT ann/elsewhere"])
    expect pushed("rita") == ""

    date = each("2010-01-01", "2019-12-31")
    send_all("ann", ["CROSS s {date} a 50 0", "CROSS s {date} a 50 0"])
    expect pushed("rita") == "TREND a 1 {date} {date} - - - short\n"
    send_all("cora", ["RETRACT ann/s"])
    expect pushed("rita") == "TREND a 0 - - - - - short\n"
  })
}

test "a follower hears of a saved survey's retraction, but only if it's in the period" {
  with_transects(() => {
    send_all("ann", surveys_of_a)
    restart(each(true, false))
    send_all("rita", ["FOLLOW 2010-01-01 -"])
    send_all("cora", ["RETRACT ann/first", "RETRACT ann/third"])
    expect pushed("rita") == "TREND a 1 2012-01-01 2012-01-01 - - - short\n"
  })
}

test "FOLLOW and WATCH replace each other, but a refusal or a TRENDS replaces neither" {
  with_transects(() => {
    send_all("ann", ["WATCH a", "TRENDS - - a"])
    expect ask("ann", "FOLLOW 2020-01-02 2020-01-01") == "ERR bad_period"
    expect ask("ann", "FOLLOW - - z") == "ERR no_such_transect"
    expect ask("ann", "CROSS s 2020-01-01 a 50 0") == "OK 5000\nRATE a 1 - -"

    send_all("ann", ["FOLLOW - 2020-12-31", "FOLLOW 2021-01-01 -", "TRENDS - -"])
    expect ask("ann", "WATCH z") == "ERR no_such_transect"
    expect ask("ann", "CROSS t 2020-01-01 a 50 0") == "OK 5000"
    expect ask("ann", "CROSS u 2021-01-01 a 50 0")
      == "OK 5000\nTREND a 1 2021-01-01 2021-01-01 - - - short"

    send_all("ann", ["WATCH a"])
    expect ask("ann", "CROSS v 2021-01-01 a 50 0") == "OK 5000\nRATE a 4 0 0"
  })
}

test "a follower who stops reading skips to the latest, and still hears only of its period" {
  with_transects(() => {
    name = "t".repeat(64)
    send_all("cora", ["TRANSECT {name} 0 0 100 0"])
    send_all("rita", ["FOLLOW 2020-01-01 -"])
    send_many_crossings(name)
    send_all("ann", surveys_of_a[..2])

    backlog = pushed("rita")
    expect backlog.size >= 64 << 10 and backlog.lines().size < 1_200
    expect backlog.lines().all(line => line.starts_with("TREND {name} "))
    expect backlog.ends_with("TREND {name} 1200 2020-01-01 2020-01-01 - - - short\n")
  })
}

test "a follower may be silent for hours, and a full disk neither costs nor sends it any news" {
  with_transects(() => {
    send_all("ann", surveys_of_a[..2])
    restart(is_clean: true)
    send_all("rita", ["FOLLOW 2010-01-01 -"])
    wait(2h)
    close("ann")
    sign_in("ann")

    send_all("ann", ["CROSS outside 2009-01-01 a 50 0"])
    set_disk_fault(:full)
    expect ask("ann", surveys_of_a[2]) == "ERR full"
    set_disk_fault(:ok)
    wait(1m)
    expect pushed("rita") == ""
    send_all("ann", surveys_of_a[2..])
    expect pushed("rita") == "TREND a 2 2012-01-01 2020-01-01 375 375 - short\n"
  })
}

test "a follower hears of a correction into, within or out of its period, and of no other" {
  with_transects(() => {
    send_all("ann", ["CROSS s 2000-01-01 a 50 0"])
    restart(each(true, false))
    send_all("rita", ["FOLLOW 2010-01-01 2019-12-31"])
    send_all("cora", ["REDATE ann/s 2020-01-01", "REDATE ann/s 2009-12-31"])
    expect pushed("rita") == ""

    for date in ["2010-01-01", "2019-12-31"] {
      send_all("cora", ["REDATE ann/s {date}", "REDATE ann/s {date}"])
      expect pushed("rita") == "TREND a 1 {date} {date} - - - short\n"
    }

    send_all("cora", ["REDATE ann/s 2020-01-01"])
    expect pushed("rita") == "TREND a 0 - - - - - short\n"
  })
}

test "a correction only sends a watcher or a follower the lines that it changes" {
  with_transects(() => {
    send_all("ann", surveys_of_a)
    send_all("ann", surveys_of_a.map(line => "{line.cut_text(" a ").0} b 50 50"))
    restart(each(true, false))
    (names, repeats) = each(("", 1), ("b a b a", 2))
    send_all("rita", ["WATCH {names}"])
    send_all("bo", ["FOLLOW - - {names}"])

    // The shore hasn't moved on b, so its middle survey's date makes no difference there.
    expect ask("cora", "REDATE ann/second 2016-01-01") == "OK 2"
    expect pushed("rita") == "RATE a 3 -250 -321\n".repeat(repeats)
    expect pushed("bo")
      == "TREND a 3 2008-01-01 2020-01-01 -250 -321 4716 unclear\n".repeat(repeats)
  })
}
