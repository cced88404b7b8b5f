test parse_coordinate {
  "431250"         => 431_250_000
  "431250.5"       => 431_250_500
  "-0.001"         => -1
  "100000000"      => 100_000_000_000
  "100000000.001"  => none
  "-100000000.001" => none
  "1.0005"         => none
  "1,5"            => none
  "NaN"            => none
}

expect parse("TRANSECT a 0 0 10000 -10000") succeeds
expect parse("TRANSECT a 0 0 10000.001 0") fails :bad_ends
expect parse("TRANSECT a 5 5 5 5") fails :bad_ends
expect parse("TRANSECT a/b 0 0 1 1") fails :syntax
expect parse("TRANSECT a 0 0 1") fails :syntax
expect parse("") fails :unknown_command
expect parse([0xff]) fails :unknown_command
