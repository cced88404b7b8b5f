// What each command does, when it's refused, and that it outlasts a restart.
import server/scenarios { move_clock, set_disk_fault, wait, write_bytes }
import ../main {
  ask, pushed, reconnect, restart, send_all, surveys_of_a, with_server, with_transects,
}

with scenarios

// ## Transects

test "only a coordinator may define a transect" {
  with_server(() => {
    expect ask("ann", "TRANSECT a 0 0 100 0") == "ERR forbidden"
    expect ask("cora", "TRANSECT a 0 0 0 100") == "OK"
  })
}

test "a transect is fixed once it's defined, even across a restart" {
  with_server(() => {
    expect ask("cora", "TRANSECT a 0 0 100 0") == "OK"
    restart(each(true, false))
    expect ask("cora", "TRANSECT a 0 0 0 100") == "ERR transect_fixed"
    expect ask("cora", "TRANSECT a 0 0 100.000 0") == "OK"
  })
}

test "transects are listed in the order that they were defined, even across a restart" {
  with_server(() => {
    send_all("cora", ["TRANSECT m 0 0 1 0", "TRANSECT z 0 0 1 0", "TRANSECT a 0 0 1 0"])
    restart(each(true, false))
    expect ask("rita", "RATES") == "OK 3\nRATE m 0 - -\nRATE z 0 - -\nRATE a 0 - -"
  })
}

test "a full disk is reported, and the command has no effect" {
  with_server(() => {
    set_disk_fault(:full)
    expect ask("cora", "TRANSECT a 0 0 100 0") == "ERR full"
    set_disk_fault(:ok)
    wait(1m)
    expect ask("cora", "TRANSECT a 0 0 0 100") == "OK"
  })
}

// ## Crossings

test "a crossing is answered with its distance, or with how far it missed" {
  with_transects(() => {
    expect ask("ann", "CROSS s 2020-01-01 a 103.21 0") == "ERR off_end seaward 321"
    expect ask("ann", "CROSS s 2020-01-01 a -0.4 0") == "ERR off_end landward 40"
    expect ask("ann", "CROSS s 2020-01-01 z 50 0") == "ERR no_such_transect"

    // Those left nothing behind, not even the survey's date.
    expect ask("ann", "CROSS s 2021-01-01 a 42.195 0.3") == "OK 4220"
  })
}

test "a crossing that's over 20 m to one side is refused, and changes nothing" {
  with_transects(() => {
    expect ask("rita", "WATCH a") == "OK 1\nRATE a 0 - -"
    side = each("", "-")
    expect ask("ann", "CROSS s 2020-01-01 a 50 {side}20.005") == "ERR off_line 2001"
    expect ask("ann", "CROSS s 2020-01-01 a 50 {side}100000000") == "ERR off_line 10000000000"
    expect pushed("rita") == ""
    expect ask("ann", "CROSS s 2021-01-01 a 60 {side}20.004") == "OK 6000"
  })
}

test "off_line comes after off_end, and before the refusals that depend on the survey" {
  with_transects(() => {
    expect ask("ann", "CROSS s 2020-01-01 a 101 30") == "ERR off_end seaward 100"
    expect ask("ann", "CROSS s 2020-01-01 a -1 30") == "ERR off_end landward 100"
    expect ask("ann", "CROSS s 2020-01-01 a 50 0") == "OK 5000"
    expect ask("ann", "CROSS s 2020-01-01 a 50 30") == "ERR off_line 3000"
    expect ask("ann", "CROSS s 2020-01-01 a 51 30") == "ERR off_line 3000"
    expect ask("ann", "CROSS s 2020-01-02 b 50 0") == "ERR off_line 5000"
    expect ask("cora", "RETRACT ann/s") == "OK 1"
    expect ask("ann", "CROSS s 2020-01-01 a 50 30") == "ERR off_line 3000"
  })
}

test "a crossing can be sent again, but can't be changed, even after a restart" {
  with_transects(() => {
    expect ask("ann", "CROSS s 2020-01-01 a 50 0") == "OK 5000"
    restart(each(true, false))
    expect ask("ann", "CROSS s 2020-01-01 a 51 0") == "ERR already_crossed 5000"
    expect ask("ann", "CROSS s 2020-01-02 b 50 50") == "ERR other_date 2020-01-01"
    expect ask("ann", "CROSS s 2020-01-01 a 50 0") == "OK 5000"
  })
}

test "a survey may be dated tomorrow but no later, going by the clock when it's sent" {
  with_transects(() => {
    // The simulated clock starts on 2027-03-01, just after 09:00 UTC.
    expect ask("ann", "CROSS s 2027-03-02 a 50 0") == "OK 5000"
    move_clock(14h)
    expect ask("ann", "CROSS t 2027-03-03 a 50 0") == "ERR future_date"
    move_clock(1h)
    expect ask("ann", "CROSS t 2027-03-03 a 50 0") == "OK 5000"

    // What was accepted stays, even if the clock is then put back.
    move_clock(-48h)
    restart(each(true, false))
    expect ask("rita", "RATES a") == "OK 1\nRATE a 2 0 0"
  })
}

test "a date before 1990 is refused where a future one is, and changes nothing" {
  with_transects(() => {
    expect ask("rita", "WATCH a") == "OK 1\nRATE a 0 - -"
    (date, refusal) = each(("1989-12-31", "ERR early_date"), ("2030-01-01", "ERR future_date"))
    expect ask("ann", "CROSS s/t {date} a 50 0") == "ERR syntax"
    for rest in ["a 50 0", "a east 0", "z 50 0", "a 101 0", "a 50 30"] {
      expect ask("ann", "CROSS s {date} {rest}") == refusal
    }

    expect pushed("rita") == ""
    expect ask("ann", "CROSS s 1990-01-01 a 60 0") == "OK 6000"
    expect ask("ann", "CROSS s {date} b 60 50") == refusal
  })
}

test "two walkers can use the same name for their surveys" {
  with_transects(() => {
    expect ask("ann", "CROSS s 2020-01-01 a 50 0") == "OK 5000"
    expect ask("bo", "CROSS s 2021-01-01 a 60 0") == "OK 6000"
  })
}

test "a line that's cut short when a walker loses coverage isn't recorded" {
  with_transects(() => {
    _ = write_bytes("ann", "CROSS s 2020-01-01 a 50 1", 1s)
    reconnect()
    expect ask("ann", "CROSS s 2020-01-01 a 60 0") == "OK 6000"
  })
}

// ## Retractions

test "a retracted survey leaves no trace, wherever its date falls" {
  with_transects(() => {
    send_all("ann", surveys_of_a)
    date = each("2000-01-01", "2008-01-01", "2015-01-01", "2020-01-01", "2026-01-01")
    send_all("bo", ["CROSS bad {date} a 99 0", "CROSS bad {date} b 99 50"])
    expect ask("cora", "RETRACT bo/bad") == "OK 2"
    expect ask("rita", "RATES") == "OK 2\nRATE a 3 -250 -161\nRATE b 0 - -"
    expect ask("cora", "RETRACT bo/bad") == "OK 0"
  })
}

test "a retracted survey stays out, even if it arrives later and after a restart" {
  with_transects(() => {
    expect ask("bo", "CROSS begun 2020-01-01 a 99 0") == "OK 9900"
    expect ask("cora", "RETRACT bo/begun") == "OK 1"
    expect ask("cora", "RETRACT bo/unsent AHEAD") == "OK 0"
    restart(each(true, false))
    expect ask("bo", "CROSS begun 2020-01-01 a 99 0") == "ERR retracted"
    expect ask("bo", "CROSS begun 2020-01-01 b 99 50") == "ERR retracted"
    expect ask("bo", "CROSS unsent 2021-01-01 a 99 0") == "ERR retracted"
    expect ask("rita", "RATES") == "OK 2\nRATE a 0 - -\nRATE b 0 - -"
  })
}

test "a mistyped retraction is refused, and its name stays free, even after a restart" {
  with_transects(() => {
    send_all("ann", ["CROSS spring-24 2024-04-01 a 50 0"])
    expect ask("cora", "RETRACT ann/spring-25") == "ERR no_such_survey"
    expect ask("cora", "RETRACT bo/spring-24") == "ERR no_such_survey"
    restart(each(true, false))
    expect ask("cora", "RETRACT ann/spring-25") == "ERR no_such_survey"
    expect ask("ann", "CROSS spring-25 2025-04-01 a 60 0") == "OK 6000"
    expect ask("cora", "RETRACT ann/spring-24") == "OK 1"
  })
}

test "a retraction that succeeded can be repeated in either form, even after a restart" {
  with_transects(() => {
    send_all("ann", surveys_of_a)
    expect ask("cora", "RETRACT ann/first{each("", " AHEAD")}") == "OK 1"
    expect ask("cora", "RETRACT ann/unsent AHEAD") == "OK 0"
    restart(each(true, false))
    for rest in ["first", "first AHEAD", "unsent", "unsent AHEAD"] {
      expect ask("cora", "RETRACT ann/{rest}") == "OK 0"
    }
  })
}

test "only a coordinator may retract a survey" {
  with_transects(() => {
    send_all("ann", surveys_of_a)
    member = each("ann", "rita")
    for rest in ["first", "first AHEAD", "unsent", "unsent AHEAD"] {
      expect ask(member, "RETRACT ann/{rest}") == "ERR forbidden"
    }

    expect ask("cora", "RETRACT ann/unsent") == "ERR no_such_survey"
    expect ask("rita", "RATES a") == "OK 1\nRATE a 3 -250 -161"
  })
}

// ## Corrections

test "a corrected survey counts under its new date, even after a restart, and can go back" {
  with_transects(() => {
    send_all("ann", surveys_of_a[1..])
    send_all("ann", ["CROSS first 2026-01-01 a 60 0", "CROSS first 2026-01-01 b 60 50"])
    send_all("bo", ["CROSS first 2026-01-01 b 70 50"])
    as_sent = ask("rita", "RATES")
    restart(each(true, false))
    expect ask("cora", "REDATE ann/first 2008-01-01") == "OK 2"
    restart(each(true, false))
    expect ask("rita", "RATES") == "OK 2\nRATE a 3 -250 -161\nRATE b 2 556 556"
    expect ask("cora", "REDATE ann/first 2008-01-01") == "OK 0"
    expect ask("cora", "REDATE ann/first 2026-01-01") == "OK 2"
    expect ask("rita", "RATES") == as_sent
  })
}

test "a crossing that's sent again after a correction may have either date, and counts once" {
  with_transects(() => {
    send_all("ann", ["CROSS s 2020-01-01 a 50 0"])
    expect ask("cora", "REDATE ann/s 2021-01-01") == "OK 1"
    expect ask("ann", "CROSS s 2020-01-01 a 50 0") == "OK 5000"
    expect ask("ann", "CROSS s 2019-01-01 a 50 0") == "ERR other_date 2021-01-01"
    expect ask("ann", "CROSS s 2021-01-01 a 51 0") == "ERR already_crossed 5000"
    expect ask("ann", "CROSS s 2021-01-01 a 50 0") == "OK 5000"
    expect ask("rita", "HISTORY a") == "OK 1\nSURVEY ann/s 2021-01-01 5000 - -"
  })
}

test "a correction's refusals come in order, and change nothing" {
  with_transects(() => {
    send_all("ann", ["CROSS s 2020-01-01 a 50 0", "CROSS bad 2020-01-01 a 50 0"])
    send_all("cora", ["RETRACT ann/bad", "RETRACT ann/unsent AHEAD"])
    expect ask("ann", "CROSS missed 2020-01-01 a 101 0") == "ERR off_end seaward 100"

    // The simulated clock starts on 2027-03-01.
    member = each("ann", "rita")
    for survey in ["ann/s", "ann/bad", "ann/unsent", "ann/missed"] {
      expect ask(member, "REDATE {survey} 2023-02-29") == "ERR syntax"
      for date in ["0000-01-01", "2020-01-01", "2021-01-01", "9999-12-31"] {
        expect ask(member, "REDATE {survey} {date}") == "ERR forbidden"
      }

      expect ask("cora", "REDATE {survey} 1989-12-31") == "ERR early_date"
      expect ask("cora", "REDATE {survey} 2027-03-03") == "ERR future_date"
    }

    expect ask("cora", "REDATE ann/bad 2020-01-01") == "ERR retracted"
    expect ask("cora", "REDATE ann/unsent 2020-01-01") == "ERR retracted"
    expect ask("cora", "REDATE ann/missed 2020-01-01") == "ERR no_such_survey"
    expect ask("cora", "REDATE bo/s 2020-01-01") == "ERR no_such_survey"
    expect ask("rita", "HISTORY a") == "OK 1\nSURVEY ann/s 2020-01-01 5000 - -"
    expect ask("ann", "CROSS missed 2022-01-01 a 50 0") == "OK 5000"
  })
}

test "a survey may be corrected to 1990-01-01 or tomorrow, which stands if the clock is put back" {
  with_transects(() => {
    send_all("ann", ["CROSS s 2020-01-01 a 50 0"])
    expect ask("cora", "REDATE ann/s 1990-01-01") == "OK 1"
    expect ask("cora", "REDATE ann/s 2027-03-02") == "OK 1"
    move_clock(-48h)
    restart(each(true, false))
    expect ask("rita", "HISTORY a") == "OK 1\nSURVEY ann/s 2027-03-02 5000 - -"
  })
}

test "future_date goes by the date that was sent, and not by the survey's corrected one" {
  with_transects(() => {
    send_all("ann", ["CROSS s 2027-03-02 a 50 0", "CROSS t 2020-01-01 a 50 0"])
    send_all("cora", ["REDATE ann/s 2020-01-01", "REDATE ann/t 2027-03-02"])
    move_clock(-48h)
    expect ask("ann", "CROSS s 2027-03-02 b 50 50") == "ERR future_date"
    expect ask("ann", "CROSS t 2020-01-01 b 50 50") == "OK 5000"
    expect ask("rita", "HISTORY b") == "OK 1\nSURVEY ann/t 2027-03-02 5000 - -"
  })
}
