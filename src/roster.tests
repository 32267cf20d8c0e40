test "series are visited in the order that they're due, by one visitor each" {
  var roster = Roster.new()
  roster.enroll(["moth", "owl"], 0s)
  expect roster.start_visit(0s) == "moth" and roster.start_visit(0s) == "owl"
  roster.enroll([], 1s)
  roster.enroll(["moth", "owl"], 1s)
  expect roster.start_visit(1h) is none

  roster.end_visit("moth", 2s, true, none)
  roster.end_visit("owl", 2s, true, 5s)
  expect roster.start_visit(6s) is none
  expect roster.start_visit(1h) == "owl" and roster.start_visit(1h) == "moth"
}

test "a series with a problem is tried less and less often, until it's mended" {
  var roster = Roster.new()
  roster.enroll(["moth"], 0s)
  for pause in [10s, 20s, 40s, 80s, 160s, 5m, 5m] {
    roster.end_visit("moth", 0s, false, none)
    expect roster.first_due() == ("moth", pause)
  }

  roster.end_visit("moth", 0s, true, none)
  roster.end_visit("moth", 0s, false, none)
  expect roster.first_due() == ("moth", 10s)
}

test "a series with a problem is still visited when its next change is due" {
  var roster = Roster.new()
  roster.enroll(["moth"], 0s)
  roster.end_visit("moth", 0s, false, 3s)
  expect roster.first_due() == ("moth", 3s)
}

test "a series' visits may give it new dates, until one of them has gone well" {
  var roster = Roster.new()
  roster.enroll(["moth"], 0s)
  for (is_ok, is_noted) in [(false, true), (true, true), (true, false), (false, false)] {
    roster.end_visit("moth", 0s, is_ok, none)
    expect roster.take_first_visits() == is_noted and not roster.take_first_visits()
  }
}
