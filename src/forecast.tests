import time
import ./calendar { Break }
import ./ledger { show_episodes }
import ./samples { friday, fridays, paid_until, usual_shelf }
import ./shelf { Shelf }

fn events_at(now: Moment, more_fields: Str = "") -> List<(Moment, Int, Change)> {
  schedule = fridays(more_fields)
  coming_events(Ledger.adopt(usual_shelf(), schedule), schedule, now)
    .map(event => (event.at, event.episode, event.change))
}

test "a break shifts the dates after it" {
  fields = `, "last_episode": 5, "breaks": [{"from": "2027-03-12", "to": "2027-03-12"}]`
  expect events_at(friday(0) - 1h, fields) == [
    (friday(0), 4, :on_sale),
    (friday(0), 2, :free),
    (friday(2), 5, :on_sale),
    (friday(2), 3, :free),
    (friday(3), 4, :free),
    (friday(4), 5, :free),
  ]
}

test "an overdue sale pushes back the day when that episode is free" {
  now = friday(0) + 5h
  expect events_at(now)[0] == (now, 4, :on_sale)
  expect events_at(now).has((friday(2) + 5h, 4, :free))
}

test "a long promise holds back the episodes after it, and events stay in order of time" {
  var shelf = usual_shelf()
  shelf.episodes[1] = paid_until(friday(1) + 5h)
  schedule = fridays(`, "last_episode": 5`)
  events = coming_events(Ledger.adopt(shelf, schedule), schedule, shelf.as_of)
  expect events[..4].map(event => (event.at, event.episode, event.change)) == [
    (friday(0), 4, :on_sale),
    (friday(1), 5, :on_sale),
    (friday(1) + 5h, 2, :free),
    (friday(1) + 5h, 3, :free),
  ]
}

test "a release that's booked but not yet made is overdue" {
  schedule = fridays()
  var ledger = Ledger.adopt(usual_shelf(), schedule)
  _ = ledger.book(ledger.next_week, schedule, friday(0))
  now = friday(0) + 1h
  expect coming_events(ledger, schedule, now)[..2] == [
    Event { at: now, episode: 4, change: :on_sale },
    Event { at: now, episode: 2, change: :free },
  ]
}

test "an endless series has twelve releases ahead, and an endless break has none" {
  expect events_at(friday(0) - 1h).size == 24
  expect events_at(friday(0) - 1h, `, "breaks": [{"from": "2027-03-01"}]`) == []
}

// Takes every step that the ledger allows, with a storefront that never fails.
fn act(edit ledger: Ledger, edit shelf: Shelf, schedule: Schedule, edit events: List<Event>) {
  loop {
    ledger.take_in(shelf, schedule)
    steps = ledger.steps(shelf, schedule)
    step = steps.first() else return
    match step {
      :book(week, _) => _ = ledger.book(week, schedule, shelf.as_of)
      :sell(episode) => {
        shelf.episodes.push(:paid(shelf.as_of, shelf.as_of + 24h * schedule.calendar.paid_days))
        events.push(Event { at: shelf.as_of, episode, change: :on_sale })
      }
      :free(episode) => {
        shelf.episodes[episode - 1] = :free
        events.push(Event { at: shelf.as_of, episode, change: :free })
      }
      :announce(episode) => ledger.note_announcement(episode)
      :restore(_) => panic("this storefront never goes back")
      :notify(_) => panic("notices aren't among a ledger's steps")
    }
  }
}

type Few = Int where 1 <= it <= 6
type Days = Int where 1 <= it <= 40

// Adds an episode by hand for each of these. One that's paid has no promise left to wait for.
fn stock(edit shelf: Shelf, are_free: [Bool]) {
  for is_free in are_free {
    shelf.episodes.push(if is_free { :free } else { paid_until(friday(0)) })
  }
}

test "whatever the staff have loaded, one of any two coming releases sells or frees an episode" (
  preview: Few,
  are_free: List<Bool>,
) {
  var schedule = fridays()
  var shelf = Shelf { as_of: friday(0) - 48h, episodes: [paid_until(friday(0))] }
  schedule.calendar.preview = preview
  schedule.calendar.paid_days = 7
  var ledger = Ledger.adopt(shelf, schedule)
  stock(edit shelf, are_free)
  show_episodes(edit ledger, shelf)

  times = coming_events(ledger, schedule, shelf.as_of).map(event => event.at)
  for week in 1..12 {
    expect times.has(friday(week - 1)) or times.has(friday(week))
  }
}

test "a release is called vain only if the forecast has nothing for it, even with a sale still owed" {
  var schedule = fridays(), shelf = Shelf { as_of: friday(0) - 48h, episodes: [] }
  schedule.calendar.preview = each(1..=3)
  schedule.calendar.paid_days = 7
  schedule.calendar.last_episode = each(1..=6)
  var ledger = Ledger.adopt(shelf, schedule)
  stock(edit shelf, List.filled_by(each(0..=4), _ => each(false, true)))
  show_episodes(edit ledger, shelf)
  _ = ledger.book(ledger.next_week, schedule, friday(0))

  if ledger.next_freed_in_vain(ledger.next_week, schedule, friday(0)) is some(episode) {
    expect shelf.is_free(episode)
    expect coming_events(ledger, schedule, friday(0)).all(event => event.at != friday(1))
  }
}

test "the forecast is what then happens, after any downtime" (
  preview: Few,
  paid_days: Days,
  last_episode: Few?,
  days_down: Days,
  pause: (Days, Days)?,
  are_free: List<Bool>,
) {
  var schedule = fridays(), shelf = usual_shelf()
  schedule.calendar.preview = preview
  schedule.calendar.paid_days = paid_days
  if last_episode is some(last) { schedule.calendar.last_episode = last }
  if pause is some((start, length)) {
    from = friday(0) + 24h * start
    schedule.calendar.breaks = [Break { from: time.date(from), to: time.date(from + 24h * length) }]
  }

  var ledger = Ledger.adopt(shelf, schedule), happened = List<Event>()
  stock(edit shelf, are_free)
  show_episodes(edit ledger, shelf)
  shelf.as_of += 24h * days_down
  expected = coming_events(ledger, schedule, shelf.as_of)
  end = shelf.as_of + 24h * 70
  while shelf.as_of < end {
    act(edit ledger, edit shelf, schedule, edit happened)
    shelf.as_of += 24h
  }

  for change in Change.all {
    expect happened.filter(event => event.change == change)
      == expected.filter(event => event.change == change and event.at < end)
  }
}
