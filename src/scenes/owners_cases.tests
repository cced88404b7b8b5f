// The owner's cases, in the order of the tickets that gave them. From the trends on, each ticket's
// cases go on from the last one's, on the same server. The walker that they call bob is bo.
import time
import server/scenarios { set_disk_fault, wait, write_bytes }
import ../main { ask, pushed, reconnect, restart, send_all, token_of, with_server }

with scenarios

// ## Everyday slips

test "far-off crossings, reset clocks and mistyped retractions don't spoil the records" {
  with_server(() => {
    two_surveys = "OK 1\nRATE north-1 2 -1500 -1500"
    expect ask("cora", "TRANSECT north-1 431200 5612000 431260 5612080") == "OK"

    // These are 20 m to one side, and 20.0036 m to the other.
    expect ask("ann", "CROSS spring-24 2024-04-01 north-1 431246 5612028") == "OK 5000"
    expect ask("ann", "CROSS spring-20 2020-04-01 north-1 431217.597 5612056.802") == "OK 5600"
    expect ask("ann", "RATES north-1") == two_surveys

    // The first two are 20.005 m to each side.
    stray = "CROSS stray 2025-04-01 north-1"
    expect ask("rita", "WATCH") == two_surveys
    expect ask("ann", "{stray} 431246.004 5612027.997") == "ERR off_line 2001"
    expect ask("ann", "{stray} 431213.996 5612052.003") == "ERR off_line 2001"
    expect ask("ann", "{stray} 431966 5611438") == "ERR off_line 95000"
    expect ask("ann", "RATES north-1") == two_surveys
    expect pushed("rita") == ""

    // This is 100 m to one side as well.
    expect ask("ann", "{stray} 431343 5612024") == "ERR off_end seaward 500"

    for date in ["1989-12-31", "1980-01-06", "0026-04-01"] {
      expect ask("ann", "CROSS old {date} north-1 431230 5612040") == "ERR early_date"
    }

    expect ask("ann", "CROSS old 1990-01-01 north-1 431230 5612040") == "OK 5000"
    expect ask("cora", "RETRACT ann/old") == "OK 1"
    expect ask("cora", "RETRACT ann/old") == "OK 0"

    expect ask("cora", "RETRACT ann/stray") == "ERR no_such_survey"
    expect ask("cora", "RETRACT ann/spring-16") == "ERR no_such_survey"
    expect ask("ann", "CROSS spring-16 2016-04-01 north-1 431237.2 5612049.6") == "OK 6200"
    expect ask("ann", "RATES north-1") == "OK 1\nRATE north-1 3 -1500 -1500"

    expect ask("cora", "RETRACT ann/late AHEAD") == "OK 0"
    restart(each(true, false))
    expect ask("ann", "CROSS late 2025-04-01 north-1 431230 5612040") == "ERR retracted"
    expect ask("ann", "CROSS late 2025-04-01 north-1 431966 5611438") == "ERR off_line 95000"
    expect ask("cora", "RETRACT ann/late") == "OK 0"

    expect ask("ann", "RETRACT ann/nothing") == "ERR forbidden"
    expect ask("ann", "RETRACT ann/nothing AHEAD") == "ERR forbidden"
    expect ask("cora", "RETRACT ann/spring-16 NOW") == "ERR syntax"
    expect ask("cora", "RETRACT ann/spring-16 AHEAD") == "OK 1"
    expect ask("ann", "RATES north-1") == two_surveys
  })
}

// ## Trends

// Has ann cross a transect that runs north, on 1 April of a year from 2000.
fn cross_in(year: Int, transect: Str, easting: Int, metres: Int) {
  yy = (year - 2000).zero_pad(2)
  expect ask("ann", "CROSS y{yy} {year}-04-01 {transect} {easting} {metres}") == "OK {metres * 100}"
}

fn trend_of(arguments: Str) -> Text { ask("rita", "TRENDS {arguments}").trim_prefix("OK 1\n") }

fn run_trend_cases() {
  send_all("cora", ["TRANSECT north-1 431200 5612000 431260 5612080", "TRANSECT bay 0 0 0 100"])
  send_all("cora", ["TRANSECT cove 100 0 100 100", "TRANSECT spit 200 0 200 100"])
  send_all("ann", ["CROSS spring-24 2024-04-01 north-1 431246 5612028"])
  send_all("ann", ["CROSS spring-20 2020-04-01 north-1 431217.597 5612056.802"])

  for (year, metres) in [(2024, 51), (2008, 70), (2016, 63), (2020, 56), (2012, 65)] {
    cross_in(year, "bay", 0, metres)
  }

  whole_bay = "TREND bay 5 2008-04-01 2024-04-01 -1188 -1175 328 retreat"
  expect ask("rita", "TRENDS - -") == """
    OK 4
    TREND north-1 2 2020-04-01 2024-04-01 -1500 -1500 - short
    {whole_bay}
    TREND cove 0 - - - - - short
    TREND spit 0 - - - - - short
    """

  expect trend_of("2016-04-01 2024-04-01 bay")
    == "TREND bay 3 2016-04-01 2024-04-01 -1500 -1500 1834 unclear"
  expect trend_of("2016-04-02 - bay") == "TREND bay 2 2020-04-01 2024-04-01 -1250 -1250 - short"
  expect trend_of("2016-04-01 2016-04-01 bay") == "TREND bay 1 2016-04-01 2016-04-01 - - - short"
  expect trend_of("1900-01-01 2008-03-31 bay") == "TREND bay 0 - - - - - short"
  expect trend_of("2090-01-01 - bay") == "TREND bay 0 - - - - - short"

  cross_in(2016, "cove", 100, 40)
  cross_in(2020, "cove", 100, 48)
  send_all("bo", ["CROSS y20 2020-04-01 cove 100 48"])
  expect trend_of("- - cove") == "TREND cove 3 2016-04-01 2020-04-01 2000 2000 - short"
  cross_in(2024, "cove", 100, 64)
  expect trend_of("- - cove") == "TREND cove 4 2016-04-01 2024-04-01 3000 3000 2152 advance"

  for survey in ["a 2022-04-01", "b 2023-04-01", "c 2024-03-30", "d 2024-03-31"] {
    send_all("ann", ["CROSS {survey} spit 200 50"])
  }

  expect trend_of("- 2024-03-30 spit") == "TREND spit 3 2022-04-01 2024-03-30 0 0 0 short"
  expect trend_of("- - spit") == "TREND spit 4 2022-04-01 2024-03-31 0 0 0 unclear"

  followed = "TREND bay 3 2012-04-01 2020-04-01 -1125 -1125 4585 unclear"
  send_all("rita", ["WATCH bay"])
  expect ask("rita", "FOLLOW 2012-01-01 2020-12-31 bay") == "OK 1\n{followed}"
  cross_in(2025, "bay", 0, 90)
  expect pushed("rita") == ""
  send_all("cora", ["RETRACT ann/y25"])
  expect pushed("rita") == ""
  send_all("bo", ["CROSS late 2014-04-01 bay 0 64"])
  expect pushed("rita") == "TREND bay 4 2012-04-01 2020-04-01 -1125 -1143 1065 retreat\n"

  expect ask("rita", "FOLLOW 2020-01-02 2020-01-01 nowhere") == "ERR bad_period"
  expect ask("rita", "FOLLOW - - bay nowhere") == "ERR no_such_transect"
  expect ask("rita", "TRENDS 2023-02-29 -") == "ERR syntax"
  expect ask("rita", "TRENDS -") == "ERR syntax"
  send_all("cora", ["RETRACT bo/late"])
  expect pushed("rita") == "{followed}\n"
  restart(each(true, false))
  expect trend_of("- - bay") == whole_bay

  send_all("rita", ["FOLLOW 2012-01-01 -"])
  send_all("cora", ["TRANSECT flat 300 0 300 100"])
  expect pushed("rita") == "TREND flat 0 - - - - - short\n"
  for year in 2000..=2013 {
    send_all("ann", ["CROSS f{year} {year}-04-01 flat 300 {if year % 2 == 0 { 60 } else { 58 }}"])
  }

  expect pushed("rita").lines().size == 2
  expect trend_of("- 2012-12-31 flat") == "TREND flat 13 2000-04-01 2012-04-01 0 0 179 unclear"
  expect trend_of("- - flat") == "TREND flat 14 2000-04-01 2013-04-01 -154 -31 155 unclear"
}

test "trends and their bands can be asked for or followed, over any period" {
  with_server(run_trend_cases)
}

// ## Corrections

fn run_correction_cases() {
  run_trend_cases()
  reconnect()

  first_rates = "OK 2\nRATE bay 5 -1188 -1127\nRATE cove 4 3999 3999"
  expect ask("cora", "REDATE ann/y16 2018-04-01") == "OK 2"
  expect ask("rita", "RATES bay cove") == first_rates
  expect ask("cora", "REDATE ann/y16 2018-04-01") == "OK 0"

  send_all("rita", ["WATCH cove"])
  expect ask("cora", "REDATE ann/y20 2025-04-01") == "OK 2"
  expect pushed("rita") == "RATE cove 4 1143 2015\n"
  expect trend_of("- - bay") == "TREND bay 5 2008-04-01 2025-04-01 -824 -954 641 retreat"
  history = """
    OK 4
    SURVEY ann/y16 2018-04-01 4000 - -
    SURVEY bo/y20 2020-04-01 4800 3997 3997
    SURVEY ann/y24 2024-04-01 6400 3999 3999
    SURVEY ann/y20 2025-04-01 4800 1143 2015
    """
  expect ask("rita", "HISTORY cove") == history

  expect ask("ann", "REDATE ann/y12 2013-04-01") == "ERR forbidden"
  expect ask("ann", "REDATE ann/y12 1989-12-31") == "ERR forbidden"
  expect ask("cora", "REDATE y12 2013-04-01") == "ERR syntax"
  expect ask("cora", "REDATE ann/y12 2023-02-29") == "ERR syntax"
  expect ask("cora", "REDATE ann/y12 2013-04-01 AHEAD") == "ERR syntax"

  expect ask("cora", "REDATE ann/y12 1989-12-31") == "ERR early_date"
  expect ask("cora", "REDATE ann/nobody 2090-01-01") == "ERR future_date"
  expect ask("cora", "REDATE bo/late 2015-04-01") == "ERR retracted"
  expect ask("cora", "REDATE ann/y13 2013-04-01") == "ERR no_such_survey"
  expect ask("rita", "RATES bay") == "OK 1\nRATE bay 5 -824 -954"

  expect ask("ann", "CROSS y16 2019-04-01 spit 200 55") == "ERR other_date 2018-04-01"
  expect ask("ann", "CROSS y16 2018-04-01 spit 200 55") == "OK 5500"

  restart(each(true, false))
  expect ask("rita", "HISTORY cove") == history
  expect ask("cora", "REDATE ann/y20 2020-04-01") == "OK 2"
  expect ask("rita", "RATES bay cove") == first_rates

  expect ask("cora", "RETRACT ann/y16") == "OK 3"
  expect ask("rita", "RATES bay cove spit")
    == "OK 3\nRATE bay 4 -1188 -1175\nRATE cove 3 4000 4000\nRATE spit 4 0 0"
}

test "a coordinator can correct a survey's date, correct it again, and still retract it" {
  with_server(run_correction_cases)
}

// ## A corrected survey's backlog

fn run_backlog_cases() {
  run_correction_cases()
  first_rates = ask("rita", "RATES bay cove spit")

  expect ask("ann", "CROSS slow 2006-04-01 bay 0 48") == "OK 4800"
  expect ask("cora", "REDATE ann/slow 2026-04-01") == "OK 1"
  send_all("rita", ["WATCH cove"])
  expect ask("ann", "CROSS slow 2006-04-01 cove 100 70") == "OK 7000"
  expect pushed("rita") == "RATE cove 4 3668 3741\n"
  expect ask("rita", "RATES bay") == "OK 1\nRATE bay 5 -1222 -1200"
  expect trend_of("- 2007-01-01 cove") == "TREND cove 0 - - - - - short"

  corrected_rates = ask("rita", "RATES")
  expect ask("ann", "CROSS slow 2006-04-01 bay 0 48") == "OK 4800"
  expect ask("ann", "CROSS slow 2006-04-01 bay 0 49") == "ERR already_crossed 4800"
  expect ask("ann", "CROSS slow 2007-04-01 spit 200 47") == "ERR other_date 2026-04-01"
  expect ask("bo", "CROSS y20 2006-04-01 spit 200 47") == "ERR other_date 2020-04-01"
  expect ask("rita", "RATES") == corrected_rates

  expect ask("cora", "REDATE ann/slow 2025-04-01") == "OK 2"
  restart(each(true, false))
  expect ask("ann", "CROSS slow 2026-04-01 spit 200 47") == "OK 4700"
  expect ask("ann", "CROSS slow 2006-04-01 spit 200 47") == "OK 4700"
  expect ask("rita", "RATES bay cove spit")
    == "OK 3\nRATE bay 5 -1294 -1237\nRATE cove 4 4401 4265\nRATE spit 5 -1000 -809"
  expect ask("rita", "HISTORY spit").ends_with("\nSURVEY ann/slow 2025-04-01 4700 -1000 -809")

  expect ask("cora", "RETRACT ann/slow") == "OK 3"
  expect ask("ann", "CROSS slow 2006-04-01 bay 0 48") == "ERR retracted"
  expect ask("rita", "RATES bay cove spit") == first_rates
}

test "the rest of a corrected survey counts, under any date that the survey has had" {
  with_server(run_backlog_cases)
}

// ## Followers who are far behind

// Has ann cross dune on each of the first 60 days of 1990.
fn flood_dune(prefix: Str) {
  first_day = time.Date { year: 1990, month: 1, day: 1 }.day_number()
  for number in 0..60 {
    date = time.Date.from_day_number(first_day + number)
    expect ask("ann", "CROSS {prefix}{number} {date} dune 400 50") == "OK 5000"
  }
}

fn retract_each(surveys: [Text]) {
  for survey in surveys { expect ask("cora", "RETRACT ann/{survey}") == "OK 1" }
}

// Makes the changes while rita has replies waiting. Returns the lines that she's then pushed.
fn change_while_behind(changes: fn()) -> List<Text> {
  // A write also reads whatever comes, so a slow sync holds her replies back until it's over.
  set_disk_fault(:slow(2s))
  _ = write_bytes("cora", "TRANSECT dune 400 0 400 100\n", 1ms)
  expect write_bytes("rita", "HISTORY dune\n".repeat(5_000), 1ms).bytes().is_empty()
  set_disk_fault(:ok)
  wait(5s)
  expect pushed("cora") == "OK\n"

  changes()
  heard = pushed("rita")
  replies = heard.lines().filter(line => line.starts_with("OK "))
  expect replies.size == 5_000 and replies.first() != replies.last()
  heard.lines().filter(line => line.starts_with("TREND ")).map(line => "{line}")
}

fn flood_surveys(prefix: Str) -> List<Text> { List.filled_by(60, number => "{prefix}{number}") }

fn run_far_behind_cases() {
  run_backlog_cases()
  expect ask("cora", "TRANSECT dune 400 0 400 100") == "OK"
  expect ask("ann", "CROSS k12 2012-04-01 dune 400 60") == "OK 6000"
  expect ask("ann", "CROSS k16 2016-04-01 dune 400 56") == "OK 5600"
  expect ask("ann", "CROSS k20 2020-04-01 dune 400 52") == "OK 5200"
  flood_dune("s")
  expect ask("rita", "FOLLOW 2010-01-01 - dune")
    == "OK 1\nTREND dune 3 2012-04-01 2020-04-01 -1000 -1000 0 retreat"
  expect change_while_behind(() => retract_each(flood_surveys("s"))) == []

  without_k16 = "TREND dune 2 2012-04-01 2020-04-01 -1000 -1000 - short"
  flood_dune("r")
  expect change_while_behind(() => retract_each(["k16"] + flood_surveys("r"))) == [without_k16]

  flood_dune("q")
  restart(each(true, false))
  expect ask("rita", "FOLLOW 2010-01-01 - dune") == "OK 1\n{without_k16}"
  expect change_while_behind(() => retract_each(flood_surveys("q"))) == []
  expect ask("rita", "RATES dune") == "OK 1\nRATE dune 2 -1000 -1000"
}

test "a follower who is far behind is only sent a line if it has missed a change in its period" {
  with_server(run_far_behind_cases)
}

// ## Odd requests

fn run_odd_request_cases() {
  run_far_behind_cases()
  for line in ["", "rates", "AUTH {token_of("ann")}"] {
    reply = write_bytes("ann", "{line}\n", 1s)
    expect reply.bytes() == "ERR unknown_command\n"
    expect reply.is_closed()
    reconnect()
  }

  expect ask("ann", "CROSS k24 2024-04-01 dune 4e2 4.8e1") == "OK 4800"
  expect ask("ann", "CROSS k24 2024-04-01 dune 400. 48.") == "OK 4800"
  expect ask("rita", "  RATES\tdune  ") == "OK 1\nRATE dune 3 -1000 -1000"

  expect ask("ann", "TRANSECT pier 5 5 5 5") == "ERR bad_ends"
  expect ask("ann", "TRANSECT dune 0 0 1 1") == "ERR forbidden"
  expect ask("ann", "CROSS old 1989-12-31 a/b 400 50") == "ERR early_date"
  expect ask("ann", "REDATE ann/k24/x 1989-12-31") == "ERR syntax"

  expect ask("cora", "TRANSECT - 500 0 500 100") == "OK"
  expect ask("ann", "CROSS AHEAD 2020-04-01 - 500 50") == "OK 5000"
  expect ask("rita", "TRENDS - - -") == "OK 1\nTREND - 1 2020-04-01 2020-04-01 - - - short"
  expect ask("cora", "RETRACT ann/AHEAD") == "OK 1"
  expect ask("cora", "RETRACT bob/AHEAD") == "ERR no_such_survey"

  flood_dune("p")
  send_all("rita", ["FOLLOW 2010-01-01 -"])
  heard = change_while_behind(() => {
    expect ask("cora", "TRANSECT pier 600 0 600 100") == "OK"
    retract_each(flood_surveys("p"))
  })

  expect heard == ["TREND pier 0 - - - - - short"]
}

test "odd requests get their usual answers, and a follower who is behind hears of a new transect" {
  with_server(run_odd_request_cases)
}
