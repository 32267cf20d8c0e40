// Works out a series' coming dates, supposing that every upload from now on is in time.
import ./calendar { Schedule }
import ./ledger { Ledger, Stride }

// How far ahead a forecast looks, not counting releases that are overdue.
const releases_ahead = 12

pub type Change = on_sale | free

// A change that's overdue has the time of the forecast.
pub data Event { at: Moment, episode: Int, change: Change }

type Forecast {
  events: List<Event> = [],
  free_from: List<Moment>,  // for each episode on sale, the earliest that its promise allows
  last_free: Moment,
}

// Returns what's still to happen, in order of time.
pub fn coming_events(ledger: Ledger, schedule: Schedule, now: Moment) -> List<Event> {
  free_from = ledger.episodes.map(access => if access is :paid(until) { until } else { now })
  var forecast = Forecast { free_from, last_free: now }
  var progress = ledger.booked, week = ledger.next_week, releases = 0
  forecast.add_sales(progress.sold, now, schedule)
  for episode in 1..=progress.freed { forecast.add_free(episode, now, ledger) }

  while releases < releases_ahead and schedule.next_release(week) is some(release) {
    Stride { start, turn, end } = ledger.stride(progress, release.week, schedule, now)
    if turn == progress { break }
    at = max(release.at, now)
    forecast.add_sales(turn.sold, at, schedule)
    if turn.freed > start.freed { forecast.add_free(turn.freed, at, ledger) }

    progress = end
    week = release.week + 1
    if release.at > now { releases += 1 }
  }

  forecast.events.sorted_by(event => event.at)
}

fn Forecast.add_sales(edit self, through: Int, at: Moment, schedule: Schedule) {
  while @free_from.size < through {
    @free_from.push(at + 24h * schedule.calendar.paid_days)
    @events.push(Event { at, episode: @free_from.size, change: :on_sale })
  }
}

fn Forecast.add_free(edit self, episode: Int, due: Moment, ledger: Ledger) {
  if ledger.episodes.get(episode - 1) is some(:free) { return }
  @last_free = max(@last_free, max(due, @free_from[episode - 1]))
  @events.push(Event { at: @last_free, episode, change: :free })
}
