test parse_coordinate {
  "431250"         => 431_250_000
  "431250.5"       => 431_250_500
  "-0.001"         => -1
  "100000000"      => 100_000_000_000
  "100000000.001"  => none
  "-100000000.001" => none
  "1.0005"         => none
  "1,5"            => none
  "NaN"            => none
}

const first_day_of_1990 = 7_305

fn parse_line(line: [u8]) -> Request {
  parse(line, "ann", time.Date { year: 2027, month: 3, day: 1 })
}

expect parse_line("TRANSECT a 0 0 10000 -10000") succeeds
expect parse_line("TRANSECT a 0 0 10000.001 0") fails :bad_ends
expect parse_line("TRANSECT a 5 5 5 5") fails :bad_ends
expect parse_line("TRANSECT a/b 0 0 1 1") fails :syntax
expect parse_line("TRANSECT a 0 0 1") fails :syntax
expect parse_line("") fails :unknown_command
expect parse_line([0xff]) fails :unknown_command

expect parse_line(
  "CROSS s {each("0000-01-01", "1850-06-01", "1989-12-31")} a 1 2"
) fails :early_date

expect parse_line("CROSS s 1989-02-29 a 1 2") fails :syntax
expect parse_line("CROSS s 1990-01-01 a 1 2") succeeds
expect parse_line("CROSS s 2027-03-02 a 1 2") succeeds
expect parse_line("CROSS s 2027-03-03 a 1 2") fails :future_date
expect parse_line("CROSS s 2027-02-29 a 1 2") fails :syntax
expect parse_line("CROSS bo/s 2027-03-01 a 1 2") fails :syntax
expect parse_line("CROSS s 2027-03-01 a 1") fails :syntax

expect parse_line("RETRACT bo/s") == :command(:retract_known(SurveyId { walker: "bo", name: "s" }))

expect parse_line("RETRACT bo/s AHEAD")
  == :command(:retract_ahead(SurveyId { walker: "bo", name: "s" }))

expect parse_line("RETRACT s") fails :syntax
expect parse_line("RETRACT bo/s/t") fails :syntax

expect parse_line("REDATE bo/s 1990-01-01")
  == :command(:redate(SurveyId { walker: "bo", name: "s" }, first_day_of_1990))

expect parse_line("TRENDS 0000-01-01 9999-12-31") succeeds
expect parse_line("TRENDS 2020-01-01 2020-01-01") succeeds
expect parse_line("TRENDS 2020-01-02 2020-01-01") fails :bad_period

test "every command says `syntax` of a missing, extra or malformed argument" {
  line = each(
    "TRANSECT a 0 0 1 1 1",
    "TRANSECT a 0 0 1 north",
    "CROSS s 2027-03-01 a 1 2 3",
    "CROSS s 2027-03-01 a east 2",
    "CROSS s 2027-03-01 a 1 north",
    "RETRACT",
    "RETRACT bo/",
    "RETRACT /s",
    "RETRACT bo/s bo/t",
    "RETRACT bo/s ahead",
    "RETRACT bo/s AHEAD AHEAD",
    "RETRACT AHEAD",
    "RETRACT AHEAD bo/s",
    "RETRACT s AHEAD",
    "REDATE",
    "REDATE bo/s",
    "REDATE bo/s -",
    "REDATE bo/s 2023-02-29",
    "REDATE bo/s 2023-02-28 AHEAD",
    "REDATE s 1989-12-31",
    "REDATE 2023-02-28 bo/s",
    "HISTORY",
    "HISTORY a b",
    "RATES a b/c",
    "WATCH a b/c",
    "TRENDS",
    "TRENDS -",
    "TRENDS - a",
    "TRENDS 2023-02-29 -",
    "TRENDS - 2023-2-28",
    "TRENDS - - a b/c",
    "TRENDS 2020-01-02 2020-01-01 b/c",
    "FOLLOW",
    "FOLLOW -",
    "FOLLOW - 2023-02-29",
    "FOLLOW 2020-01-02 2020-01-01 b/c",
  )
  expect parse_line(line) fails :syntax
}

test "a stray byte is a syntax error in any argument, and spoils a command's own word" {
  line = each(
    "TRANSECT a 0 0 1 1",
    "CROSS s 2027-03-01 a 1 2",
    "RETRACT bo/s",
    "RETRACT bo/s AHEAD",
    "REDATE bo/s 2027-03-01",
    "WATCH a b",
    "TRENDS 2020-01-01 - a",
    "FOLLOW - 2020-01-01 a",
  )
  at = each(0..=line.size)
  spoiled = concat([line[..at], [each(u8(0x80), 0xe9, 0xff)], line[at..]])
  if line[..at].has(' ') {
    expect parse_line(spoiled) fails :syntax
  } else {
    expect parse_line(spoiled) fails :unknown_command
  }
}

test "a name is 1 to 64 letters, digits, hyphens, underscores or dots" {
  expect parse_name("azAZ09-_.") == "azAZ09-_."
  expect parse_name("n".repeat(64)) succeeds
  expect parse_name("n".repeat(65)) fails :syntax
  expect parse_name(each("", "a b", "a\n", "a/b", "a:b", "a@b", "a[b", "é")) fails :syntax
}

expect parse_sign_in("AUTH secret") == "secret"
expect parse_sign_in(each("HELLO secret", "AUTH secret more", "secret", "")) fails :unauthorized
expect parse_sign_in(concat(["AUTH ", [0xff]])) fails :unauthorized

fn metres(millimetres: Coordinate) -> Text {
  sign = if millimetres < 0 { "-" } else { "" }
  "{sign}{millimetres.abs() / 1_000}.{(millimetres.abs() % 1_000).zero_pad(3)}"
}

test "a crossing is read to the millimetre, anywhere on the grid" (position: Position) {
  line = "CROSS s 1990-01-01 a {metres(position.easting)} {metres(position.northing)}"
  survey = SurveyId { walker: "ann", name: "s" }
  expect parse_line(line)
    == :command(:record(Crossing { survey, day: first_day_of_1990, transect: "a", position }))
}

test refusal_line {
  :unknown_command        => "ERR unknown_command\n"
  :unauthorized           => "ERR unauthorized\n"
  :try_again              => "ERR try_again\n"
  :forbidden              => "ERR forbidden\n"
  :syntax                 => "ERR syntax\n"
  :bad_ends               => "ERR bad_ends\n"
  :bad_period             => "ERR bad_period\n"
  :transect_fixed         => "ERR transect_fixed\n"
  :no_such_transect       => "ERR no_such_transect\n"
  :no_such_survey         => "ERR no_such_survey\n"
  :early_date             => "ERR early_date\n"
  :future_date            => "ERR future_date\n"
  :retracted              => "ERR retracted\n"
  :off_line(2_001)        => "ERR off_line 2001\n"
  :other_date(-1)         => "ERR other_date 1969-12-31\n"
  :already_crossed(5_000) => "ERR already_crossed 5000\n"
  :full                   => "ERR full\n"
}
