// What the keeper remembers about a series, and the rules for what it may do next. A release is
// booked here before the storefront is touched, so that a crash can't repeat it or lose it.
part notices

import json { Json }
import time
import ./calendar { Calendar, Release, Schedule, Week }

// How late an upload may be, and still go out in its own week.
const grace = 24h

// The time of a visit is only kept to within this, so that most visits have nothing to save.
const visit_rounding = 15m

pub type Access = paid(until: Moment) | free

// A series as the storefront showed it at `as_of`, by its own clock. Episode 1 comes first.
pub data Shelf {
  as_of: Moment,
  episodes: List<Access>,
  paid_since: List<Moment?> = [],  // for each episode, or none if it's free
}

pub fn Shelf.is_free(self, episode: Int) -> Bool {
  claim result == (1 <= episode <= @episodes.size and @episodes[episode - 1] is :free)

  @episodes.get(episode - 1) is some(:free)
}

// The releases so far put the episodes up to `sold` on sale, and make those up to `freed` free.
pub data Progress { sold: Size, freed: Size }

pub type Ledger {
  pub readonly next_week: Week,  // the first week whose release hasn't been booked or passed over
  pub readonly booked: Progress,
  pub readonly episodes: List<Access>,  // each one that the storefront has shown
  // The episodes up to this one have been announced or are back issues, except for `owed_earlier`.
  pub readonly announced: Size,
  // The announcements that were still owed when a release passed over later episodes, or the series
  // was started afresh. One that's past `booked.freed` waits for those before it, but needs no
  // turn.
  pub readonly owed_earlier: List<Int> = [],
  // The start of the latest day that began with no release owed. If the calendar has one before
  // this, an edit has put it there since.
  pub readonly clear_at: Moment? = none,
  pub readonly notices: Notices = Notices {},
  pub readonly used_week: Week? = none,  // the latest whose release was made, begun or given up
  // If this week has been passed over with no release, every visit so far was before this time.
  pub readonly unseen_from: Moment? = none,
}
  // A second sale is never booked until the storefront has shown the first.
  claim @episodes.size <= @booked.sold <= @episodes.size + 1
  claim @announced <= @booked.freed <= @episodes.size
  claim every episode in @owed_earlier {
    1 <= episode and (episode <= @announced or @episodes.get(episode - 1) is some(:free))
  }

  claim every method { keeps_history(old self, self) }

pub Ledger is Json { is_saved = true }

// No used week or announcement comes again, no free episode is forgotten, and no promise gets
// shorter.
pub spec fn keeps_history(was: Ledger, now: Ledger) -> Bool {
  (if was.used_week is some(week) { now.has_used(min(week, was.next_week - 1)) })
    and was.announced <= now.announced
    and (every episode in now.owed_earlier { not was.is_settled(episode) })
    and covers(now.episodes, was.episodes)
}

// This week or a later one has had its release, so it can't be given another.
spec fn Ledger.has_used(self, week: Week) -> Bool {
  week < @next_week and @used_week is some(used) and week <= used
}

// This has gone back on no week that `was` had passed, except the latest, and then only for a time
// that no visit has seen go by.
pub spec fn Ledger.reopens_only_unseen(self, was: Ledger, schedule: Schedule, now: Moment) -> Bool {
  @next_week >= was.next_week
    or @next_week == was.next_week - 1
      and schedule.usual_time(@next_week) is some(at)
      and (at > now or was.unseen_from is some(unseen_from) and at >= unseen_from)
}

pub spec fn covers(remembered: [Access], seen: [Access]) -> Bool {
  seen.size <= remembered.size and every i in 0..seen.size {
    match remembered[i] {
      :free => true
      :paid(until) => seen[i] is :paid(promised) and promised <= until
    }
  }
}

// This episode has been announced, or is a back issue.
pub spec fn Ledger.is_settled(self, episode: Int) -> Bool {
  episode <= @announced and not @owed_earlier.has(episode)
}

// This episode has been released and seen free, and readers haven't been told of it.
pub spec fn Ledger.owes_announcement(self, episode: Int) -> Bool {
  @was_free(episode) and (@announced < episode <= @booked.freed or @owed_earlier.has(episode))
}

// This episode has been released, and is the first that isn't settled.
pub spec fn Ledger.is_next_to_announce(self, episode: Int) -> Bool {
  episode <= @booked.freed
    and not @is_settled(episode)
    and every earlier in 1..episode { @is_settled(earlier) }
}

// Every release that's booked is one that the storefront shows as made.
pub spec fn Ledger.owes_nothing(self, shelf: Shelf) -> Bool {
  @booked.sold == shelf.episodes.size
    and @announced == @booked.freed
    and @owed_earlier.is_empty()
    and every i in 0..@booked.freed { shelf.episodes[i] is :free }
}

pub spec fn Ledger.owes_no_sale_past_end(self, series: Calendar) -> Bool {
  if series.last_episode is some(last) { @booked.sold <= max(last, @episodes.size) }
}

// Since `was`, this has booked the release of its latest week, as that goes at `now`.
pub spec fn Ledger.books_one(self, was: Ledger, schedule: Schedule, now: Moment) -> Bool {
  start = was.past_back_issues(was.booked, @next_week - 1, schedule, now)
  @next_week > was.next_week
    and @has_used(@next_week - 1)
    and @booked == was.past_owed(start.after_release(schedule.calendar))
}

// Since `was`, this has settled just the episodes that the release of its latest week passes over.
pub spec fn Ledger.settles_back_issues(self, was: Ledger, schedule: Schedule, now: Moment) -> Bool {
  start = was.past_back_issues(was.booked, @next_week - 1, schedule, now)
  every episode: Int {
    is_passed_over = was.booked.freed < episode <= start.freed and not was.owed_earlier.has(episode)
    @is_settled(episode) == (was.is_settled(episode) or is_passed_over)
  }
}

// An episode that the storefront's staff sold by hand needs no release, and a sale is only called
// off if it's past the last episode.
spec fn Ledger.books_none(self, was: Ledger, shelf: Shelf, schedule: Schedule) -> Bool {
  @booked.freed == was.booked.freed
    and @booked.sold <= max(was.booked.sold, shelf.episodes.size)
    and (@booked.sold >= was.booked.sold or not was.owes_no_sale_past_end(schedule.calendar))
}

// Since `was`, this has booked no release, or else one that's due and whose week hasn't been used.
pub spec fn Ledger.books_only_due(self, was: Ledger, shelf: Shelf, schedule: Schedule) -> Bool {
  @books_none(was, shelf, schedule)
    or @books_one(was, schedule, shelf.as_of) and schedule.is_due(@next_week - 1, shelf.as_of)
}

// This hasn't gone past the release that `was` waited for. A series that has nothing left to sell
// or free has no release to wait for, and nor is one owed that an edit has put in the past.
pub spec fn Ledger.passes_no_release(self, was: Ledger, schedule: Schedule) -> Bool {
  if schedule.next_release(was.next_week) is some(owed) and owed.week < @next_week {
    @is_over(schedule.calendar)
      or (was.is_backdated(owed)
        and if schedule.next_release(owed.week + 1) is some(next) { @next_week <= next.week })
  }
}

// If this has gone past the release that `was` waited for, it has booked that one and stopped
// there.
spec fn Ledger.drops_no_release(self, was: Ledger, schedule: Schedule, now: Moment) -> Bool {
  @passes_no_release(was, schedule)
    or schedule.next_release(was.next_week)?.week == @next_week - 1
      and @books_one(was, schedule, now)
}

// The staff have added a paid episode to a preview that's too short, at this week's release time or
// after it.
spec fn Ledger.is_made_by_staff(self, week: Week, shelf: Shelf, schedule: Schedule) -> Bool {
  any episode in @booked.sold + 1..=shelf.episodes.size {
    episode - @booked.freed <= schedule.calendar.preview
      and episode <= (schedule.calendar.last_episode else episode)
      and shelf.paid_since.get(episode - 1) is some(some(since))
      and schedule.is_due(week, min(since, shelf.as_of))
  }
}

// Each release that this has gone past since `was` has been made by the staff, or was backdated.
spec fn Ledger.passes_only_staffs(self, was: Ledger, shelf: Shelf, schedule: Schedule) -> Bool {
  @clear_at == was.clear_at and every week in was.next_week..@next_week {
    not schedule.calendar.has_release(week)
      or was.clear_at is some(clear_at) and schedule.is_due(week, clear_at - 1us)
      or was.is_made_by_staff(week, shelf, schedule)
  }
}

// The only releases that this has dropped since `was` are those that the staff have made.
pub spec fn Ledger.drops_only_staffs(self, was: Ledger, shelf: Shelf, schedule: Schedule) -> Bool {
  @drops_no_release(was, schedule, shelf.as_of) or any between: Ledger {
    between.next_week >= was.next_week - 1
      and between.passes_only_staffs(was, shelf, schedule)
      and @passes_no_release(between, schedule)
  }
}

// A release that's waited for never comes to look backdated, unless the calendar changes.
pub spec fn Ledger.backdates_no_release(self, was: Ledger, schedule: Schedule) -> Bool {
  @clear_at == was.clear_at
    or if schedule.next_release(@next_week) is some(next) { not @is_backdated(next) }
}

// No release is due, and those that are booked have been made and announced, as far as the promises
// allow. Nothing that has been free is paid.
pub spec fn Ledger.is_up_to_date(self, shelf: Shelf, schedule: Schedule) -> Bool {
  oldest_paid = shelf.episodes.find_where(access => access is :paid(_)) else shelf.episodes.size
  @booked.sold == shelf.episodes.size
    and (every i in 0..shelf.episodes.size {
      if @was_free(i + 1) { shelf.episodes[i] is :free }
    })
    and (oldest_paid >= @booked.freed
      or @episodes[oldest_paid] is :paid(until) and until > shelf.as_of)
    and (every episode in 1..=min(oldest_paid, @booked.freed) { @is_settled(episode) })
    and if schedule.next_release(@next_week) is some(next) {
      next.at > shelf.as_of or @is_over(schedule.calendar)
    }
}

// No release is due, and no sale is owed. Nor is a freeing, unless it's from before back issues.
pub spec fn Ledger.has_none_to_make_up(self, was: Ledger, schedule: Schedule, now: Moment) -> Bool {
  @booked.sold == @episodes.size
    and (every episode in was.announced + 1..=@booked.freed { @was_free(episode) })
    and if schedule.next_release(@next_week) is some(next) { next.at > now }
}

// Each announcement that `was` owed is still owed, and no episode that has always been paid has
// become a back issue.
pub spec fn Ledger.loses_no_announcement(self, was: Ledger) -> Bool {
  every episode in 1..=@episodes.size {
    (if was.owes_announcement(episode) { @owes_announcement(episode) })
      and if not @was_free(episode) and @is_settled(episode) { was.is_settled(episode) }
  }
}

pub type Step =
  | restore(episode: Int)  // free it again, since the storefront has gone back to charging for it
  | sell(episode: Int)
  | free(episode: Int)
  | announce(episode: Int)
  | book(week: Week, for_sale: Int?)
  | notify(Notice)

// A release usually sells one episode and frees one. It does just one of those while the preview is
// too short or too long, and once the last episode is on sale.
pub fn Progress.after_release(self, series: Calendar) -> Progress {
  claim @sold <= result.sold <= @sold + 1 and @freed <= result.freed <= @freed + 1
  claim result.freed == @freed or result.freed <= @sold

  // Nothing is sold past the last episode, and after that each release frees one.
  claim if series.last_episode is some(last) and @sold >= last {
    result.sold == @sold and (result.freed > @freed or @freed >= @sold)
  } else {
    // A series that's still running never stands still, and its preview nears the right length.
    result != self
      and (result.sold - result.freed) - (@sold - @freed)
        == (series.preview - (@sold - @freed)).sign()
  }

  ahead = @sold - @freed
  has_ended = series.last_episode is some(last) and @sold >= last
  sells = not has_ended and ahead <= series.preview
  frees = ahead >= series.preview or (has_ended and ahead > 0)
  Progress {
    sold: if sells { @sold + 1 } else { @sold },
    freed: if frees { @freed + 1 } else { @freed },
  }
}

// Brings this up to date with a new list and calendar, before any step is chosen.
pub fn Ledger.take_in(edit self, shelf: Shelf, schedule: Schedule) {
  claim covers(@episodes, shelf.episodes) and @owes_no_sale_past_end(schedule.calendar)
  claim @backdates_no_release(old self, schedule)
  claim @reopens_only_unseen(old self, schedule, shelf.as_of)
  claim every episode: Int {
    if (old self).owes_announcement(episode) { @owes_announcement(episode) }
  }

  claim if (old self).lacks_back_issues(shelf) {
    @owes_nothing(shelf)
  } else {
    @books_none(old self, shelf, schedule)
      and @announced == old @announced
      and @owed_earlier == old @owed_earlier
      and @drops_only_staffs(old self, shelf, schedule)
  }

  spec was = self
  @adopt_back_issues(shelf, schedule)
  @reopen_week(schedule, shelf.as_of)
  @note_staff_releases(shelf, schedule)
  @observe(shelf)
  @cancel_sale_past_end(schedule.calendar)
  spec between = self
  prove was.lacks_back_issues(shelf) or between.passes_only_staffs(was, shelf, schedule)
  @pass_idle_time(schedule, shelf.as_of)
  @review_notices(schedule, shelf.as_of)
}

// Takes over a series as the storefront has it. No earlier release or announcement counts as
// missed.
pub fn Ledger.adopt(shelf: Shelf, schedule: Schedule) -> Ledger {
  sold = shelf.episodes.size
  freed = shelf.episodes.find_where(access => access is :paid(_)) else sold
  next_week = schedule.first_week_after(shelf.as_of)

  // A sale since the last release time shows that someone else has made that week's release.
  made = schedule.last_release(next_week - 1, next_week)
  is_made =
    made is some(release) and shelf.paid_since.any(since => since is some(at) and at >= release.at)
  Ledger {
    next_week,
    booked: Progress { sold, freed },
    episodes: shelf.episodes,
    announced: freed,
    used_week: if is_made { next_week - 1 } else { none },
  }
}

// The series was empty, and the storefront now has episodes that were never the keeper's to free.
pub fn Ledger.lacks_back_issues(self, shelf: Shelf) -> Bool {
  claim result == (@booked.sold == 0 and shelf.episodes.first() is some(:free))

  @booked.sold == 0 and shelf.is_free(1)
}

// Takes such a series over afresh, or its back issues would each use up a release.
pub fn Ledger.adopt_back_issues(edit self, shelf: Shelf, schedule: Schedule) {
  claim if (old self).lacks_back_issues(shelf) { @owes_nothing(shelf) } else { self == old self }

  if not @lacks_back_issues(shelf) { return }
  adopted = Ledger.adopt(shelf, schedule)
  next_week = max(@next_week, adopted.next_week)
  is_used = adopted.used_week == next_week - 1
  used_week = if is_used { adopted.used_week } else { @used_week }
  self = Ledger { ..adopted, next_week, clear_at: @clear_at, notices: @notices, used_week }
}

// Goes back to a week that was passed over with no release, if an edit has since given it a later
// time. One that has come and gone between two visits is taken to have been edited beforehand.
fn Ledger.reopen_week(edit self, schedule: Schedule, now: Moment) {
  claim @reopens_only_unseen(old self, schedule, now) and @next_week <= old @next_week

  week = @next_week - 1
  at = schedule.usual_time(week) else return
  is_unseen = at > now or @unseen_from is some(unseen_from) and at >= unseen_from
  if is_unseen and @is_unused(week, schedule) { @next_week = week }
}

fn Ledger.is_unused(self, week: Week, schedule: Schedule) -> Bool {
  // A ledger that was saved without `used_week` still has that release's time.
  used = @used_week else @notices.last_due.map(due => schedule.week_at(due))
  if used is some(latest) { latest < week } else { true }
}

// Counts each paid episode that the staff have added to a short preview as the oldest due release,
// unless it was on sale before that. This has to come before `observe`, which makes them known.
fn Ledger.note_staff_releases(edit self, shelf: Shelf, schedule: Schedule) {
  claim @passes_only_staffs(old self, shelf, schedule)

  for episode in @booked.sold + 1..=shelf.episodes.size {
    invariant @passes_only_staffs(old self, shelf, schedule)

    before = Progress { ..@booked, sold: episode - 1 }
    if before.after_release(schedule.calendar) != (Progress { ..@booked, sold: episode }) { return }
    some(some(since)) = shelf.paid_since.get(episode - 1) else continue
    release = @awaited_release(schedule) else return
    if release.at <= min(since, shelf.as_of) {
      @next_week = release.week + 1
      @used_week = release.week
      @notices.note_booking(release.at)
    }
  }
}

fn merge(remembered: Access, seen: Access) -> Access {
  if remembered is :paid(a) and seen is :paid(b) { :paid(max(a, b)) } else { :free }
}

// Notes what the storefront shows, including what its staff have changed by hand.
pub fn Ledger.observe(edit self, shelf: Shelf) {
  claim covers(@episodes, shelf.episodes)

  // An episode only counts as free if the storefront has shown it so.
  claim every i in 0..@episodes.size {
    if @episodes[i] is :free {
      (old @episodes).get(i) is some(:free) or shelf.episodes.get(i) is some(:free)
    }
  }

  count = max(@episodes.size, shelf.episodes.size)
  @episodes = List.filled_by(count, i => {
    if i >= @episodes.size { return shelf.episodes[i] }
    if i >= shelf.episodes.size { return @episodes[i] }
    merge(@episodes[i], shelf.episodes[i])
  })

  @booked.sold = max(@booked.sold, count)
}

// Calls off a sale that hasn't gone through, if the series now ends before that episode.
pub fn Ledger.cancel_sale_past_end(edit self, series: Calendar) {
  claim @owes_no_sale_past_end(series)

  if series.last_episode is some(last) and @booked.sold > last { @booked.sold = @episodes.size }
}

fn Ledger.is_over(self, series: Calendar) -> Bool {
  claim result
    == (series.last_episode is some(last)
      and last <= @booked.sold
      and @booked.freed == @booked.sold)

  @booked.after_release(series) == @booked
}

fn Ledger.is_backdated(self, release: Release) -> Bool {
  @clear_at is some(clear_at) and release.at < clear_at
}

// Returns the next release, leaving out one that an edit has put in the past.
fn Ledger.awaited_release(self, schedule: Schedule) -> Release? {
  release = try schedule.next_release(@next_week)
  if @is_backdated(release) { schedule.next_release(release.week + 1) } else { release }
}

// Moves past the weeks and days with no release as they go by, so that they can't look like missed
// ones if a break is later removed from the calendar, a finished series goes on, or its day
// changes.
pub fn Ledger.pass_idle_time(edit self, schedule: Schedule, now: Moment) {
  claim @passes_no_release(old self, schedule) and @backdates_no_release(old self, schedule)

  if schedule.next_release(@next_week) is some(release) and @is_backdated(release) {
    @next_week = release.week + 1
  }

  coming = schedule.first_week_after(now)
  owed = if @is_over(schedule.calendar) { none } else { schedule.next_release(@next_week) }
  @next_week = max(@next_week, min(coming, owed?.week else coming))

  today = schedule.local.start_of_day(schedule.local.to_local(now).date)
  is_behind = schedule.next_release(@next_week) is some(next) and next.at < today
  if not is_behind { @clear_at = today }

  week = schedule.week_at(now)
  is_idle = week < @next_week and @is_unused(week, schedule) and not @is_over(schedule.calendar)
  @unseen_from = if is_idle { now.round_down(visit_rounding) + visit_rounding } else { none }
}

// Gives up the weeks that an upload has missed by more than the grace period.
pub fn Ledger.postpone(edit self, schedule: Schedule, now: Moment) {
  resumed = max(@next_week, schedule.first_week_after(now - grace))
  if schedule.last_release(@next_week, resumed) is some(lost) {
    @used_week = lost.week
    @notices.note_move(lost.at, schedule.calendar)
  }

  @next_week = resumed
}

// Gives up the releases that haven't been made, and goes on from what the storefront shows. Unlike
// `adopt`, it remembers the promises, the free episodes and what readers have been told.
pub fn Ledger.start_afresh(edit self, shelf: Shelf, schedule: Schedule) {
  claim @has_none_to_make_up(old self, schedule, shelf.as_of)
  claim @loses_no_announcement(old self) and covers(@episodes, shelf.episodes)

  known = @episodes
  @reopen_week(schedule, shelf.as_of)
  @observe(shelf)
  @give_up_missed(schedule, shelf.as_of)
  @resume_freeing(known)
}

fn Ledger.give_up_missed(edit self, schedule: Schedule, now: Moment) {
  claim if schedule.next_release(@next_week) is some(next) { next.at > now }
  claim @booked == Progress { sold: @episodes.size, freed: old @booked.freed }
  claim @episodes == old @episodes
    and @announced == old @announced
    and @owed_earlier == old @owed_earlier

  if @owes_sale() { @notices.note_call_off(@booked.sold) }
  @booked.sold = @episodes.size

  loop {
    // A day that an edit has put in the past was never a release, so it isn't one that's given up.
    @pass_idle_time(schedule, now)
    release = schedule.next_release(@next_week) else return
    if release.at > now { return }
    @notices.note_giving_up(release.at)
    @next_week = release.week + 1
    @used_week = release.week
  }
}

// Calls off the freeings that are owed, and makes back issues of what the staff freed in the stop.
// `known` is the episodes as the keeper saw them before it.
fn Ledger.resume_freeing(edit self, known: [Access]) {
  proved require covers(@episodes, known)
  claim every episode in old @announced + 1..=@booked.freed { @was_free(episode) }
  claim every episode in 1..=@episodes.size {
    is_owed = known.get(episode - 1) is some(:free) and (old self).owes_announcement(episode)
    (if is_owed { @owed_earlier.has(episode) })
      and if not @was_free(episode) and @is_settled(episode) { (old self).is_settled(episode) }
  }

  claim @episodes == old @episodes and @booked.sold == old @booked.sold
  claim @next_week == old @next_week

  free_run = @episodes.find_where(access => access is :paid(_)) else @episodes.size

  // An episode that was freed by hand before the stop keeps its turn.
  var freed = free_run
  while freed > @booked.freed and known.get(freed - 1) is some(:free) { freed -= 1 }

  // Episodes that a release has passed over can't be given their turns again.
  freed = max(freed, @announced)
  for episode in @announced + 1..=@booked.freed {
    if episode <= freed or known.get(episode - 1) is some(:free) {
      @owed_earlier.push_unique(episode)
    }
  }

  // The keeper may have freed the oldest paid one itself, just as it stopped.
  oldest_paid = known.find_where(access => access is :paid(_))
  @owed_earlier.retain(episode => {
    episode > free_run or known.get(episode - 1) is some(:free) or episode - 1 == oldest_paid
  })

  @booked.freed = freed
  @announced = freed
  @booked = @past_owed(@booked)
}

// Goes on past the episodes that were released, and seen free, before the series was started
// afresh.
pub fn Ledger.past_owed(self, from: Progress) -> Progress {
  claim result.sold == from.sold and result.freed >= from.freed
  claim every episode in from.freed + 1..=result.freed { @owed_earlier.has(episode) }
  claim not @owed_earlier.has(result.freed + 1)

  var freed = from.freed
  while @owed_earlier.has(freed + 1) { freed += 1 }
  Progress { ..from, freed }
}

// Returns where this week's release goes ahead from, if the earlier ones have got as far as `from`.
// One that would sell nothing passes over a run of two or more episodes that are free already. It
// doesn't if a later release is due, since the staff may have made both while the keeper was down.
pub fn Ledger.past_back_issues(
  self,
  from: Progress,
  week: Week,
  schedule: Schedule,
  now: Moment,
) -> Progress {
  claim result.sold == from.sold and result.freed >= from.freed
  claim (result != from)
    == (from.after_release(schedule.calendar).sold == from.sold
      and @was_free(from.freed + 1)
      and @was_free(from.freed + 2)
      and if schedule.next_release(week + 1) is some(later) { later.at > now })

  // It passes over the whole run, and never an episode that hasn't been free.
  claim every episode in from.freed + 1..=result.freed { @was_free(episode) }
  claim result == from or result.freed <= @episodes.size and not @was_free(result.freed + 1)

  if from.after_release(schedule.calendar).sold > from.sold { return from }
  if schedule.next_release(week + 1) is some(later) and later.at <= now { return from }

  var freed = from.freed
  while @episodes.get(freed) is some(:free) { freed += 1 }
  if freed - from.freed >= 2 { Progress { ..from, freed } } else { from }
}

// Going from `was` to `next` sells an episode, or frees one that isn't free already.
spec fn Ledger.sells_or_frees(self, was: Progress, next: Progress) -> Bool {
  next.sold > was.sold or next.freed > was.freed and not @was_free(next.freed)
}

// Whatever the staff have loaded or freed, a running series never has two coming releases in a row
// with nothing to sell or free.
pub proof fn never_stalls(ledger: Ledger, weeks: (Week, Week), schedule: Schedule, now: Moment) {
  require calendar.is_possible_week(weeks.0) and calendar.is_possible_week(weeks.1)
  require if schedule.calendar.last_episode is some(last) { ledger.booked.sold < last }
  require if schedule.next_release(weeks.0 + 1) is some(later) { later.at > now }
  claim if ledger.next_progress(weeks.0, schedule, now) returns first
      and ledger.past_owed(first) returns between
      and ledger.past_back_issues(between, weeks.1, schedule, now) returns start
      and start.after_release(schedule.calendar) returns second {
    ledger.sells_or_frees(ledger.booked, first) or ledger.sells_or_frees(between, second)
  }
}

// Returns how far the next release sells and frees, if it's made in this week.
fn Ledger.next_progress(self, week: Week, schedule: Schedule, now: Moment) -> Progress {
  @past_back_issues(@booked, week, schedule, now).after_release(schedule.calendar)
}

// Returns the episode that the next release would put on sale.
pub fn Ledger.next_for_sale(self, week: Week, schedule: Schedule, now: Moment) -> Int? {
  sold = @next_progress(week, schedule, now).sold
  if sold > @booked.sold { sold } else { none }
}

// If the next release would sell nothing and free only what's free already, returns the episode
// whose turn it is.
pub fn Ledger.next_freed_in_vain(self, week: Week, schedule: Schedule, now: Moment) -> Int? {
  next = @next_progress(week, schedule, now)
  only_frees = next.sold == @booked.sold and next.freed > @booked.freed
  if only_frees and @episodes.get(next.freed - 1) is some(:free) { @booked.freed + 1 } else { none }
}

// The episodes that a release has passed over, and those among them that are still to be announced.
pub data BackIssues { first: Int, last: Int, owed: List<Int> }

pub fn Ledger.book(edit self, week: Week, schedule: Schedule, now: Moment) -> BackIssues? {
  require week >= @next_week and @booked.sold == @episodes.size
  claim @next_week == week + 1 and @books_one(old self, schedule, now)
  claim @settles_back_issues(old self, schedule, now)

  freed = @booked.freed
  start = @past_back_issues(@booked, week, schedule, now)
  @booked = @past_owed(start.after_release(schedule.calendar))
  @next_week = week + 1
  @used_week = week
  @notices.note_booking(schedule.next_release(week)?.at)
  if start.freed == freed { return none }

  owed = List.filled_by(freed - @announced, i => @announced + 1 + i)
  prove every episode in @announced + 1..=freed { owed[episode - @announced - 1] == episode }
  @owed_earlier += owed
  @announced = start.freed
  still_owed = @owed_earlier.filter(episode => freed < episode <= start.freed)
  BackIssues { first: freed + 1, last: start.freed, owed: still_owed }
}

fn Ledger.first_unsettled(self) -> Int {
  next = @announced + 1
  min(@owed_earlier.min() else next, next)
}

pub fn Ledger.note_announcement(edit self, episode: Int) {
  require episode == @first_unsettled() and episode <= @booked.freed
  claim every other: Int {
    @is_settled(other) == ((old self).is_settled(other) or other == episode)
  }

  @owed_earlier.retain(owed => owed != episode)
  @announced = max(@announced, episode)
}

pub spec fn Ledger.was_free(self, episode: Int) -> Bool {
  @episodes.get(episode - 1) is some(:free)
}

// Returns the episodes that have been free, but that the storefront now charges for.
fn Ledger.to_restore(self, shelf: Shelf) -> List<Int> {
  claim every episode in result { @episodes.get(episode - 1) is some(:free) }
  claim every i in 0..min(@episodes.size, shelf.episodes.size) {
    if @episodes[i] is :free and shelf.episodes[i] is :paid(_) { result.has(i + 1) }
  }

  var episodes = List<Int>()
  for i in 0..min(@episodes.size, shelf.episodes.size) {
    if @episodes[i] is :free and shelf.episodes[i] is :paid(_) { episodes.push(i + 1) }
  }

  episodes
}

fn Ledger.to_sell(self, shelf: Shelf) -> Int? {
  // It follows the storefront's newest, and has never been there before, whether free or paid.
  claim if result is some(episode) {
    episode == shelf.episodes.size + 1 and episode > @episodes.size
  }

  is_owed = @booked.sold > @episodes.size
  if is_owed and shelf.episodes.size == @episodes.size { @booked.sold } else { none }
}

// This episode is the oldest that's paid, and its promised period is over.
pub spec fn is_ready_to_free(shelf: Shelf, episode: Int) -> Bool {
  1 <= episode <= shelf.episodes.size
    and shelf.episodes[episode - 1] is :paid(until)
    and until <= shelf.as_of
    and every i in 0..episode - 1 { shelf.episodes[i] is :free }
}

fn Ledger.to_free(self, shelf: Shelf) -> Int? {
  claim if result is some(episode) {
    is_ready_to_free(shelf, episode) and episode <= @booked.freed
  }

  // A longer promise that the storefront showed earlier is kept too.
  claim if result is some(episode) {
    @episodes[episode - 1] is :paid(until) and until <= shelf.as_of
  }

  oldest = try shelf.episodes.find_where(access => access is :paid(_))
  if oldest >= @booked.freed { return none }
  :paid(until) = merge(@episodes[oldest], shelf.episodes[oldest]) else return none
  if until <= shelf.as_of { oldest + 1 } else { none }
}

fn Ledger.to_announce(self, shelf: Shelf) -> Int? {
  next = @first_unsettled()
  if next <= @booked.freed and shelf.is_free(next) { next } else { none }
}

fn Ledger.to_book(self, shelf: Shelf, schedule: Schedule) -> Release? {
  claim if result is some(release) {
    release.at <= shelf.as_of and schedule.is_due(release.week, shelf.as_of)
  }

  if @booked.sold > @episodes.size or shelf.episodes.size < @episodes.size { return none }
  if @is_over(schedule.calendar) { return none }
  release = try schedule.next_release(@next_week)
  if release.at <= shelf.as_of { release } else { none }
}

// Returns all that may be done now apart from notices, most urgent first. Each step is safe whether
// or not the others succeed.
pub fn Ledger.steps(self, shelf: Shelf, schedule: Schedule) -> List<Step> {
  claim every step in result {
    match step {
      :restore(episode) => @was_free(episode)
      :sell(episode) =>
        episode == shelf.episodes.size + 1 and @episodes.size < episode <= @booked.sold
      :free(episode) => is_ready_to_free(shelf, episode)
        and episode <= @booked.freed
        and @episodes.get(episode - 1) is some(:paid(until))
        and until <= shelf.as_of
      :announce(episode) => shelf.is_free(episode) and @is_next_to_announce(episode)
      :book(week, for_sale) => week >= @next_week
        and for_sale == @next_for_sale(week, schedule, shelf.as_of)
        and schedule.is_due(week, shelf.as_of)
        and schedule.next_release(@next_week)?.week == week
      :notify(_) => false
    }
  }

  claim if result.is_empty()
      and @episodes.size == shelf.episodes.size
      and covers(@episodes, shelf.episodes) {
    @is_up_to_date(shelf, schedule)
  }

  var steps = @to_restore(shelf).map(episode => Step.restore(episode))
  if @to_sell(shelf) is some(episode) { steps.push(:sell(episode)) }
  if @to_free(shelf) is some(episode) { steps.push(:free(episode)) }
  if @to_announce(shelf) is some(episode) { steps.push(:announce(episode)) }
  if @to_book(shelf, schedule) is some(release) {
    steps.push(:book(release.week, @next_for_sale(release.week, schedule, shelf.as_of)))
  }

  steps
}
