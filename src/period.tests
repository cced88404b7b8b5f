fn verdict_over(days: DayNumber, regression: i128, band: Int?) -> Verdict {
  verdict(Dates { first: 0, last: days }, Rates { end_point: -regression, regression }, band)
}

test verdict_over {
  730, -500, none => :short
  729, -500, 100  => :short
  730, -101, 100  => :retreat
  730, -100, 100  => :unclear
  730, 0, 0       => :unclear
  730, 100, 100   => :unclear
  730, 101, 100   => :advance
}
