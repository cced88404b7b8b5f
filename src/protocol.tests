test parse_coordinate {
  "431250"         => 431_250_000
  "431250.5"       => 431_250_500
  "-0.001"         => -1
  "100000000"      => 100_000_000_000
  "100000000.001"  => none
  "-100000000.001" => none
  "1.0005"         => none
  "1,5"            => none
  "NaN"            => none
}

fn parse_line(line: [u8]) -> Request {
  parse(line, "ann", time.Date { year: 2027, month: 3, day: 1 })
}

expect parse_line("TRANSECT a 0 0 10000 -10000") succeeds
expect parse_line("TRANSECT a 0 0 10000.001 0") fails :bad_ends
expect parse_line("TRANSECT a 5 5 5 5") fails :bad_ends
expect parse_line("TRANSECT a/b 0 0 1 1") fails :syntax
expect parse_line("TRANSECT a 0 0 1") fails :syntax
expect parse_line("") fails :unknown_command
expect parse_line([0xff]) fails :unknown_command

expect parse_line("CROSS s 1850-06-01 a 1 2") succeeds
expect parse_line("CROSS s 2027-03-02 a 1 2") succeeds
expect parse_line("CROSS s 2027-03-03 a 1 2") fails :future_date
expect parse_line("CROSS s 2027-02-29 a 1 2") fails :syntax
expect parse_line("CROSS bo/s 2027-03-01 a 1 2") fails :syntax
expect parse_line("CROSS s 2027-03-01 a 1") fails :syntax

expect parse_line("RETRACT bo/s") == :command(:retract(SurveyId { walker: "bo", name: "s" }))
expect parse_line("RETRACT s") fails :syntax
expect parse_line("RETRACT bo/s/t") fails :syntax
