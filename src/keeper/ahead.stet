// The checks that a series' next release is ready.
part of keeper

// How long before a release its panels are first checked.
const lead_time = 24h

fn is_soon(at: Moment, now: Moment) -> Bool { now < at and at <= now + lead_time }

// Checks the episodes that will soon be sold or freed, and returns a warning for each that isn't
// ready, or for a release that has nothing to do. It changes nothing, so it can run during a visit.
// What's overdue is left to the visits.
pub fn Keeper.look_ahead(self, series: Str) -> List<LogLine> {
  schedule = Schedule { calendar: @folder.calendar(series), local: @local }
  ledger = @folder.ledger(series) else return []
  now = Clock.now()
  var warnings = List<LogLine>()
  if schedule.next_release(ledger.next_week) is some(release)
      and is_soon(release.at, now)
      and ledger.next_freed_in_vain(release.week, schedule, now) is some(episode) {
    reason: LogLine = "that's the turn of episode {episode}, which is free already"
    warnings.push("nothing will be sold or freed at {@local.to_local(release.at)}, since {reason}")
  }

  for event in forecast.coming_events(ledger, schedule, now) {
    if not is_soon(event.at, now) { continue }
    @check_coming(series, event.episode, ledger) catch e {
      warnings.push("not ready for {@local.to_local(event.at)}: {e}")
    }
  }

  warnings
}

fn Keeper.check_coming(self, series: Str, episode: Int, ledger: Ledger) {
  if episode <= ledger.episodes.size {
    _ = @checked_episode(series, episode, :staff)
  } else {
    _ = @checked_upload(series, episode)
  }
}
