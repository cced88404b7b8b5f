// What RATES, HISTORY and TRENDS list.
import server/scenarios
import ../main { ask, restart, send_all, surveys_of_a, with_transects }

with scenarios

// ## Rates

test "a transect has rates once it has surveys on two dates" {
  with_transects(() => {
    expect ask("rita", "RATES") == "OK 2\nRATE a 0 - -\nRATE b 0 - -"
    send_all("ann", surveys_of_a[..1])
    expect ask("rita", "RATES a") == "OK 1\nRATE a 1 - -"
    send_all("ann", surveys_of_a[1..2])
    expect ask("rita", "RATES b a") == "OK 2\nRATE b 0 - -\nRATE a 2 -1500 -1500"
    expect ask("rita", "RATES a z") == "ERR no_such_transect"
  })
}

test "late surveys give the same rates as date order does, before and after a restart" {
  with_transects(() => {
    order = each([0, 1, 2], [0, 2, 1], [1, 0, 2], [1, 2, 0], [2, 0, 1], [2, 1, 0])
    send_all("ann", order.map(index => surveys_of_a[index]))
    expect ask("rita", "RATES a") == "OK 1\nRATE a 3 -250 -161"
    restart(each(true, false))
    expect ask("rita", "RATES a") == "OK 1\nRATE a 3 -250 -161"
  })
}

test "a history has the running rates in date order, and breaks ties by name" {
  with_transects(() => {
    send_all("bo", ["CROSS again 2020-01-01 a 51 0"])
    send_all("ann", surveys_of_a.reversed())
    expect ask("rita", "HISTORY a") == """
      OK 4
      SURVEY ann/first 2008-01-01 6000 - -
      SURVEY ann/second 2012-01-01 5400 -1500 -1500
      SURVEY ann/third 2020-01-01 5700 -250 -161
      SURVEY bo/again 2020-01-01 5100 -500 -389
      """
    expect ask("rita", "HISTORY b") == "OK 0"
    expect ask("rita", "HISTORY z") == "ERR no_such_transect"
  })
}

// ## Trends

test "a trend only counts the surviving surveys in its period, even after a restart" {
  with_transects(() => {
    send_all("bo", ["CROSS before 2007-12-31 a 1 0", "CROSS after 2020-01-02 a 99 0"])
    send_all("bo", ["CROSS bad {each("2008-01-01", "2015-01-01", "2020-01-01")} a 99 0"])
    send_all("ann", surveys_of_a.reversed())
    send_all("cora", ["RETRACT bo/bad"])
    expected = """
      OK 2
      TREND a 3 2008-01-01 2020-01-01 -250 -161 5895 unclear
      TREND b 0 - - - - - short
      """
    expect ask("rita", "TRENDS 2008-01-01 2020-01-01") == expected
    restart(each(true, false))
    expect ask("ann", "TRENDS 2008-01-01 2020-01-01") == expected
  })
}

test "trends are listed as they're named, and a refusal leaves the connection open" {
  with_transects(() => {
    send_all("ann", surveys_of_a[..1])
    expect ask("rita", "TRENDS 2020-01-02 2020-01-01 z z/z") == "ERR syntax"
    expect ask("rita", "TRENDS 2020-01-02 2020-01-01 z") == "ERR bad_period"
    expect ask("rita", "TRENDS - - a z") == "ERR no_such_transect"
    expect ask("rita", "TRENDS - - b a b") == """
      OK 3
      TREND b 0 - - - - - short
      TREND a 1 2008-01-01 2008-01-01 - - - short
      TREND b 0 - - - - - short
      """
  })
}
