// Which week's release a series is waiting for, and whether it has any more to come.
//
// A series waits for the first release in `next_week` or later, and owes it once its time has come.
// `next_week` moves past a week in one of two ways. The week is used, if its release is booked,
// made by the staff or given up. Or it's idle, if its time goes by with no release, as in a break.
//
// That would be all, if the calendar never changed. But an edit can give a week a release that it
// didn't have, on either side of `next_week`, and the other three fields decide whether it's made.
// - The week is at `next_week`, and its new day has gone by, which looks just like a release that
//   was missed. `clear_at` tells them apart. Nothing was owed at that time, so a release before it
//   is backdated, and is skipped.
// - The week is the one before `next_week`, and its new time is later. `next_week` goes back to it
//   only if it was idle, which `used_week` says, and no visit has seen the new time go by, which
//   `unseen_from` says.
part of ledger

// How late an upload may be, and still go out in its own week.
const grace = 24h

// The time of a visit is only kept to within this, so that most visits have nothing to save.
const visit_rounding = 15m

// Moves past the weeks and days with no release as they go by, so that they can't look like missed
// ones if a break is later removed from the calendar, a finished series goes on, or its day
// changes.
fn Ledger.pass_idle_time(edit self, schedule: Schedule, now: Moment) {
  claim @skips_nothing_owed(old self, schedule) and @backdates_no_release(old self, schedule)

  if schedule.next_release(@next_week) is some(release) and @is_backdated(release) {
    @next_week = release.week + 1
  }

  coming = schedule.first_week_after(now)
  owed = if @is_over(schedule.calendar) { none } else { schedule.next_release(@next_week) }
  @next_week = max(@next_week, min(coming, owed?.week else coming))

  today = schedule.local.start_of_day(schedule.local.to_local(now).date)
  is_behind = schedule.next_release(@next_week) is some(next) and next.at < today
  if not is_behind { @clear_at = today }

  week = schedule.week_at(now)
  is_idle = week < @next_week and @is_unused(week, schedule) and not @is_over(schedule.calendar)
  @unseen_from = if is_idle { now.round_down(visit_rounding) + visit_rounding } else { none }
}

fn Ledger.is_backdated(self, release: Release) -> Bool {
  @clear_at is some(clear_at) and release.at < clear_at
}

// Returns the next release, leaving out one that an edit has put in the past.
fn Ledger.awaited_release(self, schedule: Schedule) -> Release? {
  release = try schedule.next_release(@next_week)
  if @is_backdated(release) { schedule.next_release(release.week + 1) } else { release }
}

// Goes back to a week that was passed over with no release, if an edit has since given it a later
// time. One that has come and gone between two visits is taken to have been edited beforehand.
fn Ledger.reopen_week(edit self, schedule: Schedule, now: Moment) {
  claim @reopens_only_unseen(old self, schedule, now) and @next_week <= old @next_week

  week = @next_week - 1
  at = schedule.usual_time(week) else return
  is_unseen = at > now or @unseen_from is some(unseen_from) and at >= unseen_from
  if is_unseen and @is_unused(week, schedule) { @next_week = week }
}

fn Ledger.is_unused(self, week: Week, schedule: Schedule) -> Bool {
  // A ledger that was saved without `used_week` still has that release's time.
  used = @used_week else @notices.last_due.map(due => schedule.week_at(due))
  if used is some(latest) { latest < week } else { true }
}

// Counts each paid episode that the staff have added to a short preview as the oldest due release,
// unless it was on sale before that. This has to come before `observe`, which makes them known.
fn Ledger.note_staff_releases(edit self, shelf: Shelf, schedule: Schedule) {
  claim @counts_staff_releases(old self, shelf, schedule)

  for episode in @booked.sold + 1..=shelf.episodes.size {
    invariant @counts_staff_releases(old self, shelf, schedule)

    before = Progress { ..@booked, sold: episode - 1 }
    if before.after_release(schedule.calendar) != (Progress { ..@booked, sold: episode }) { return }
    some(:paid(since, _)) = shelf.episodes.get(episode - 1) else continue
    release = @awaited_release(schedule) else return
    if release.at <= min(since, shelf.as_of) {
      @next_week = release.week + 1
      @used_week = release.week
      @notices.note_booking(release.at)
    }
  }
}

// Gives up the weeks that an upload has missed by more than the grace period.
pub fn Ledger.postpone(edit self, schedule: Schedule, now: Moment) {
  resumed = max(@next_week, schedule.first_week_after(now - grace))
  if schedule.last_release(@next_week, resumed) is some(lost) {
    @used_week = lost.week
    @notices.note_move(lost.at, schedule.calendar)
  }

  @next_week = resumed
}

// Every episode has had its turn, so no more releases are booked.
fn Ledger.is_over(self, series: Calendar) -> Bool {
  claim result
    == (series.last_episode is some(last)
      and last <= @booked.sold
      and @booked.freed == @booked.sold)

  @booked.after_release(series) == @booked
}

// The series has ended, and any turns that are left are those of episodes that are free already.
// This can come before `is_over`. Those releases are still booked, to announce their episodes or
// pass over them, but they change nothing at the storefront, so nobody is given their dates.
fn Ledger.has_nothing_left(self, series: Calendar) -> Bool {
  series.last_episode is some(last)
    and last <= @booked.sold
    and not @owes_sale()
    and @episodes[@booked.freed..].all(access => access is :free)
}

pub fn Ledger.next_release_time(self, schedule: Schedule) -> Moment? {
  if @has_nothing_left(schedule.calendar) { none } else { schedule.next_release(@next_week)?.at }
}

fn Ledger.is_release_due(self, schedule: Schedule, now: Moment) -> Bool {
  @next_release_time(schedule) is some(next) and next <= now
}

// ## Terms for claims

// This week or a later one has had its release, so it can't be given another.
spec fn Ledger.has_used(self, week: Week) -> Bool {
  week < @next_week and @used_week is some(used) and week <= used
}

// This has gone back on no week that `was` had passed, except the latest, and then only for a time
// that no visit has seen go by.
pub spec fn Ledger.reopens_only_unseen(self, was: Ledger, schedule: Schedule, now: Moment) -> Bool {
  @next_week >= was.next_week
    or @next_week == was.next_week - 1
      and schedule.usual_time(@next_week) is some(at)
      and (at > now or was.unseen_from is some(unseen_from) and at >= unseen_from)
}

// A release that's waited for never comes to look backdated, unless the calendar changes.
pub spec fn Ledger.backdates_no_release(self, was: Ledger, schedule: Schedule) -> Bool {
  @clear_at == was.clear_at
    or if schedule.next_release(@next_week) is some(next) { not @is_backdated(next) }
}

// Since `was`, this has gone past no release unless it has booked it, the staff have made it, or it
// wasn't owed.
pub spec fn Ledger.loses_no_release(self, was: Ledger, shelf: Shelf, schedule: Schedule) -> Bool {
  @skips_nothing_owed(was, schedule)
    or @books_awaited_release(was, schedule, shelf.as_of)
    or any between: Ledger {
      between.next_week >= was.next_week - 1
        and between.counts_staff_releases(was, shelf, schedule)
        and @skips_nothing_owed(between, schedule)
    }
}

// This has booked the release that `was` waited for, and stopped there.
spec fn Ledger.books_awaited_release(self, was: Ledger, schedule: Schedule, now: Moment) -> Bool {
  schedule.next_release(was.next_week)?.week == @next_week - 1 and @books_one(was, schedule, now)
}

// This hasn't gone past the release that `was` waited for. A series that has nothing left to sell
// or free has no release to wait for, and nor is one owed that an edit has put in the past.
spec fn Ledger.skips_nothing_owed(self, was: Ledger, schedule: Schedule) -> Bool {
  if schedule.next_release(was.next_week) is some(owed) and owed.week < @next_week {
    @is_over(schedule.calendar)
      or (was.is_backdated(owed)
        and if schedule.next_release(owed.week + 1) is some(next) { @next_week <= next.week })
  }
}

// Each release that this has gone past since `was` has been made by the staff, or was backdated.
spec fn Ledger.counts_staff_releases(self, was: Ledger, shelf: Shelf, schedule: Schedule) -> Bool {
  @clear_at == was.clear_at and every week in was.next_week..@next_week {
    not schedule.calendar.has_release(week)
      or was.clear_at is some(clear_at) and schedule.is_due(week, clear_at - 1us)
      or was.is_made_by_staff(week, shelf, schedule)
  }
}

// The staff have added a paid episode to a preview that's too short, at this week's release time or
// after it.
spec fn Ledger.is_made_by_staff(self, week: Week, shelf: Shelf, schedule: Schedule) -> Bool {
  any episode in @booked.sold + 1..=shelf.episodes.size {
    episode - @booked.freed <= schedule.calendar.preview
      and episode <= (schedule.calendar.last_episode else episode)
      and shelf.episodes.get(episode - 1) is some(:paid(since, _))
      and schedule.is_due(week, min(since, shelf.as_of))
  }
}
