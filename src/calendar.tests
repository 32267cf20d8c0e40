import ./samples { fridays, moment }

fn Schedule.release_after(self, text: Str) -> Moment? {
  @next_release(@first_week_after(moment(text)))?.at
}

test "the next release is on the series' day, at its time" {
  expect fridays().release_after("2027-03-05T17:59:59Z") == moment("2027-03-05T18:00:00Z")
  expect fridays().release_after("2027-03-05T18:00:00Z") == moment("2027-03-12T18:00:00Z")
}

test "a break includes both of its dates" {
  schedule = fridays(`, "breaks": [{"from": "2027-03-05", "to": "2027-03-12"}]`)
  expect schedule.release_after("2027-03-01T00:00:00Z") == moment("2027-03-19T18:00:00Z")
}

test "nothing is released before the series starts" {
  schedule = fridays(`, "starts": "2027-04-02"`)
  expect schedule.release_after("2027-03-01T00:00:00Z") == moment("2027-04-02T18:00:00Z")
}

test "a break with no end leaves no release" {
  end = each("", `, "to": null`, `, "to": "9999-12-31"`)
  schedule = fridays(`, "breaks": [{"from": "2027-03-02"` + end + "}]")
  expect schedule.release_after("2027-03-01T00:00:00Z") is none
}

test "every week that a ledger can reach is a possible one" {
  var schedule = fridays()
  schedule.calendar.day = each(Weekday.all)
  end = each("0000-01-01T00:00:00Z", "9999-12-31T23:59:59Z")
  expect is_possible_week(schedule.first_week_after(moment(end)))
}

test "releases keep their local time when the clocks change" {
  berlin = zone.parse_posix("CET-1CEST,M3.5.0,M10.5.0/3") else panic("that's a zone")
  var schedule = Schedule { ..fridays(), local: berlin }
  expect schedule.release_after("2027-03-25T00:00:00Z") == moment("2027-03-26T17:00:00Z")
  expect schedule.release_after("2027-03-27T00:00:00Z") == moment("2027-04-02T16:00:00Z")

  // This time is skipped in March, and comes twice in October.
  schedule.calendar.day = :sunday
  schedule.calendar.at = time.TimeOfDay.of(2, 30, 0) else panic("that's a time")
  expect schedule.release_after("2027-03-27T00:00:00Z") == moment("2027-03-28T01:30:00Z")
  expect schedule.release_after("2027-10-30T00:00:00Z") == moment("2027-10-31T01:30:00Z")
}

test "a Sunday release that a clock change pushes into Monday still happens" {
  var schedule = fridays()
  schedule.local = zone.parse_posix("UTC0DST,M3.5.0/23,M10.5.0") else panic("that's a zone")
  schedule.calendar.day = :sunday
  schedule.calendar.at = time.TimeOfDay.of(23, 30, 0) else panic("that's a time")
  expect schedule.release_after("2027-03-28T23:15:00Z") == moment("2027-03-28T23:30:00Z")
}

test "a calendar with a mistake in it is refused" {
  mistake = each(
    `, "brakes": []`,
    `, "last_episode": 0`,
    `, "breaks": [{"from": "2027-03-05", "to": "2027-03-04"}]`,
  )
  expect fridays(mistake) fails json.Error { .. }
}

type Days = Int where 0 <= it <= 40

test "breaks that overlap, in any order, match a search day by day" (
  day: Weekday,
  spans: List<(Days, Days)>,
) {
  today = time.date(moment("2027-03-01T00:00:00Z"))
  dates = today.through(time.date(moment("2027-07-01T00:00:00Z")))
  var schedule = fridays()
  schedule.calendar.day = day
  for (start, length) in spans {
    schedule.calendar.breaks.push(Break { from: dates[start], to: dates[start + length] })
  }

  var offset = Int(day)
  while spans.any(((start, length)) => start <= offset <= start + length) { offset += 7 }
  expect schedule.release_after("2027-03-01T00:00:00Z") == dates[offset].start_of_day() + 18h
}
