test places {
  0      => 0
  1      => 4
  4      => 4
  5      => 8
  20_000 => 32_768
}

test "a table is shrunk when it's empty, and at each power of two" {
  for entries in 0..=20_000 {
    expect is_time_to_shrink(entries) == (entries == 0 or entries.is_power_of_two())
  }
}
