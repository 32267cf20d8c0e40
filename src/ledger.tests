import ./samples { friday, fridays, paid_until, usual_shelf }

fn usual_ledger() -> Ledger { Ledger.adopt(usual_shelf(), fridays()) }

fn booked_ledger() -> Ledger {
  var ledger = usual_ledger()
  _ = ledger.book(ledger.next_week, fridays(), friday(0))
  ledger
}

// Lets other modules' tests show a ledger some episodes, with none of the rest of `take_in`.
pub fn show_episodes(edit ledger: Ledger, shelf: Shelf) { ledger.observe(shelf) }

fn Ledger.next_time(self) -> Moment? { fridays().next_release(@next_week)?.at }

test "a series fills its preview, moves on a step at a time, and drains after its last episode" {
  series = fridays(`, "last_episode": 4`).calendar
  var progress = Progress { sold: 0, freed: 0 }
  for (sold, freed) in [(1, 0), (2, 0), (3, 1), (4, 2), (4, 3), (4, 4), (4, 4)] {
    progress = progress.after_release(series)
    expect progress == Progress { sold, freed }
  }
}

test "a preview that's too long shrinks by one a week" {
  expect Progress { sold: 5, freed: 1 }.after_release(fridays().calendar)
    == Progress { sold: 5, freed: 2 }
}

test "a series that's already past its last episode sells no more" {
  expect Progress { sold: 5, freed: 3 }.after_release(fridays(`, "last_episode": 4`).calendar)
    == Progress { sold: 5, freed: 4 }
}

test "a new series owes nothing, even if an episode was freed out of turn" {
  shelf = Shelf { as_of: friday(0) + 1h, episodes: [:free, paid_until(friday(-1)), :free] }
  expect Ledger.adopt(shelf, fridays()).steps(shelf, fridays()) == []
}

test "a release isn't booked while the storefront has lost an episode" {
  shelf = Shelf { as_of: friday(0), episodes: [:free, paid_until(friday(0))] }
  expect usual_ledger().steps(shelf, fridays()) == []
}

test "a release is booked at its time, and then sells one episode and frees one" {
  ledger = usual_ledger()
  expect ledger.steps(usual_shelf(friday(0) - 1ms), fridays()) == []
  expect ledger.steps(usual_shelf(friday(0)), fridays()) == [:book(ledger.next_week, 4)]
  expect booked_ledger().steps(usual_shelf(friday(0)), fridays()) == [:sell(4), :free(2)]
}

test "a promise is kept even if the storefront later shows a shorter one" {
  var ledger = booked_ledger(), longer = usual_shelf(friday(0))
  longer.episodes[1] = paid_until(friday(0) + 1h)
  ledger.observe(longer)
  ledger.observe(usual_shelf(friday(0)))
  expect ledger.steps(usual_shelf(friday(0) + 59m), fridays()) == [:sell(4)]
  expect ledger.steps(usual_shelf(friday(0) + 1h), fridays()) == [:sell(4), :free(2)]
}

test "an episode whose promise is over still waits for the one before it" {
  shelf = Shelf { as_of: friday(1), episodes: [paid_until(friday(2)), paid_until(friday(-1))] }
  ledger = Ledger {
    next_week: fridays().first_week_after(friday(1)),
    booked: Progress { sold: 2, freed: 2 },
    episodes: shelf.episodes.map(access_of),
    announced: 0,
  }

  expect ledger.steps(shelf, fridays()) == []
}

test "a free episode that turns paid is restored, and one that vanishes isn't sold again" {
  var ledger = booked_ledger()
  reverted = Shelf { as_of: friday(1), episodes: [paid_until(friday(3))] }
  ledger.observe(reverted)
  expect ledger.steps(reverted, fridays()) == [:restore(1)]
  expect ledger.steps(Shelf { as_of: friday(1), episodes: [] }, fridays()) == []
}

test "a late upload keeps its week for a day" {
  var ledger = usual_ledger()
  ledger.postpone(fridays(), friday(0) + 24h - 1ms)
  expect ledger.next_time() == friday(0)
  ledger.postpone(fridays(), friday(0) + 24h)
  expect ledger.next_time() == friday(1)
}

test "the past weeks of a break are used up, but not its future ones or a missed release" {
  var ledger = usual_ledger()
  ledger.pass_idle_time(fridays(`, "breaks": [{"from": "2027-03-10"}]`), friday(1) + 1h)
  expect ledger.next_time() == friday(0)
  ledger.pass_idle_time(fridays(`, "breaks": [{"from": "2027-03-01"}]`), friday(1) + 1h)
  expect ledger.next_time() == friday(2)
}

test "a new release day doesn't give a week a second release" {
  var ledger = booked_ledger(), saturdays = fridays(), shelf = usual_shelf(friday(0) + 48h)
  saturdays.calendar.day = :saturday
  shelf.episodes = [:free, :free, paid_until(friday(1)), paid_until(friday(2))]
  ledger.observe(shelf)
  expect ledger.steps(shelf, saturdays) == [:announce(2)]
}

test "a ledger that was saved without `clear_at` still owes its missed release" {
  saved = `{"next_week":2983,"booked":{"sold":0,"freed":0},"episodes":[],"announced":0}`
  var ledger = json.decode<Ledger>(saved)
  ledger.pass_idle_time(fridays(), friday(2))
  expect ledger.next_time() == friday(0)
}

test "a ledger reads back as it was saved" (ledger: Ledger) {
  expect json.decode<Ledger>(json.encode(ledger)) == ledger
}

// A Timestamp can't be generated, so the test above has no break with an end.
test "a break's end reads back as it was saved" (after: Moment?, number: Size, next: Moment) {
  var ledger = usual_ledger()
  ledger.notices.break_told = BreakNews { after, number, next: time.Timestamp.of(next) }
  expect json.decode<Ledger>(json.encode(ledger)) == ledger
}
