// What the keeper remembers about a series in state/, and the rules for what it may do next. A
// release is booked here before the storefront is touched, so that a crash can't repeat it or lose
// it.
//
// This file has the ledger itself, and how it takes in a list. Each part has one subject, and ends
// with the spec functions for it.
part ledger/weeks, ledger/releases, ledger/steps, ledger/notices, ledger/fresh_start

import json { Json }
import time
import ./calendar { Calendar, Release, Schedule, Week }
import ./shelf { Offer, Shelf }

// An episode as a ledger remembers it, with the longest promise that has been seen for it.
pub type Access = paid(until: Moment) | free

// The releases so far put the episodes up to `sold` on sale, and make those up to `freed` free.
pub data Progress { sold: Size, freed: Size }

pub type Ledger {
  // ledger/weeks.stet explains this, along with `clear_at`, `used_week` and `unseen_from`.
  pub readonly next_week: Week,
  pub readonly booked: Progress,
  pub readonly episodes: List<Access>,  // each one that the storefront has shown
  // The episodes up to this one have been announced or are back issues, and those after it are owed
  // their announcements as far as `booked.freed`.
  pub readonly announced: Size,
  // The exceptions to that, whose announcements have been owed since before `announced` last
  // jumped. So "earlier" is about time, and they can be on either side of it. One up to `announced`
  // was left behind when later episodes became back issues. One past `booked.freed` was released
  // before `afresh` took the turns back, so it waits for those before it, but needs no turn of its
  // own.
  pub readonly owed_earlier: List<Int> = [],
  // The start of the latest day that began with no release owed. If the calendar has one before
  // this, an edit has put it there since.
  pub readonly clear_at: Moment? = none,
  pub readonly notices: Notices = Notices {},
  pub readonly used_week: Week? = none,  // the latest whose release was made, begun or given up
  // If this week has gone by idle, every visit so far was before this time.
  pub readonly unseen_from: Moment? = none,
}
  // A second sale is never booked until the storefront has shown the first.
  claim @episodes.size <= @booked.sold <= @episodes.size + 1
  claim @announced <= @booked.freed <= @episodes.size
  claim every episode in @owed_earlier {
    1 <= episode and (episode <= @announced or @episodes.get(episode - 1) is some(:free))
  }

  claim every method { keeps_history(old self, self) }

// Giving a field another name with `as` would keep the log from saying which rule a damaged file
// breaks.
pub Ledger is Json { is_saved = true }

// A release has been booked, and the storefront hasn't yet shown the episode that it sells.
fn Ledger.owes_sale(self) -> Bool { @booked.sold > @episodes.size }

// Returns the episodes after `announced` that have been released.
fn Ledger.owed_in_turn(self) -> List<Int> {
  claim every episode: Int {
    result.has(episode) == (@announced < episode <= @booked.freed)
  }

  List.filled_by(@booked.freed - @announced, i => @announced + 1 + i)
}

// Takes over a series as the storefront has it. No earlier release or announcement counts as
// missed.
pub fn Ledger.adopt(shelf: Shelf, schedule: Schedule) -> Ledger {
  episodes = shelf.episodes.map(access_of)
  freed = free_run(episodes)
  next_week = schedule.first_week_after(shelf.as_of)

  // A sale since the last release time shows that someone else has made that week's release.
  made = schedule.last_release(next_week - 1, next_week)
  is_made = made is some(release)
    and shelf.episodes.any(offer => offer is :paid(since, _) and since >= release.at)
  Ledger {
    next_week,
    booked: Progress { sold: episodes.size, freed },
    episodes,
    announced: freed,
    used_week: if is_made { next_week - 1 } else { none },
  }
}

// Brings this up to date with a new list and calendar, before any step is chosen.
pub fn Ledger.take_in(edit self, shelf: Shelf, schedule: Schedule) {
  claim @remembers(shelf) and @owes_no_sale_past_end(schedule.calendar)
  claim @owes_no_stale_notice(schedule, shelf.as_of)
  claim @backdates_no_release(old self, schedule)
  claim @reopens_only_unseen(old self, schedule, shelf.as_of)
  claim every episode: Int {
    if (old self).owes_announcement(episode) { @owes_announcement(episode) }
  }

  claim if (old self).lacks_back_issues(shelf) {
    @owes_nothing(shelf)
  } else {
    @books_none(old self, shelf, schedule)
      and @announced == old @announced
      and @owed_earlier == old @owed_earlier
      and @loses_no_release(old self, shelf, schedule)
  }

  spec was = self
  @adopt_back_issues(shelf, schedule)
  @reopen_week(schedule, shelf.as_of)
  @note_staff_releases(shelf, schedule)
  @observe(shelf)
  @cancel_sale_past_end(schedule.calendar)

  // This is the ledger that `loses_no_release` has between the staff's releases and the idle weeks.
  spec between = self
  prove was.lacks_back_issues(shelf) or between.counts_staff_releases(was, shelf, schedule)
  @pass_idle_time(schedule, shelf.as_of)
  @review_notices(schedule, shelf.as_of)
}

// The series was empty, and the storefront now has episodes that were never the keeper's to free.
pub fn Ledger.lacks_back_issues(self, shelf: Shelf) -> Bool {
  claim result == (@booked.sold == 0 and shelf.episodes.first() is some(:free))

  @booked.sold == 0 and shelf.is_free(1)
}

// Adopts such a series again, or its back issues would each use up a release.
fn Ledger.adopt_back_issues(edit self, shelf: Shelf, schedule: Schedule) {
  claim if (old self).lacks_back_issues(shelf) { @owes_nothing(shelf) } else { self == old self }

  if not @lacks_back_issues(shelf) { return }
  adopted = Ledger.adopt(shelf, schedule)
  next_week = max(@next_week, adopted.next_week)
  is_used = adopted.used_week == next_week - 1
  used_week = if is_used { adopted.used_week } else { @used_week }
  self = Ledger { ..adopted, next_week, clear_at: @clear_at, notices: @notices, used_week }
}

// Notes what the storefront shows, including what its staff have changed by hand.
fn Ledger.observe(edit self, shelf: Shelf) {
  claim @remembers(shelf)

  // An episode only counts as free if the storefront has shown it so.
  claim every i in 0..@episodes.size {
    if @episodes[i] is :free {
      (old @episodes).get(i) is some(:free) or shelf.episodes.get(i) is some(:free)
    }
  }

  count = max(@episodes.size, shelf.episodes.size)
  @episodes = List.filled_by(count, i => {
    if i >= @episodes.size { return access_of(shelf.episodes[i]) }
    if i >= shelf.episodes.size { return @episodes[i] }
    merge(@episodes[i], shelf.episodes[i])
  })

  @booked.sold = max(@booked.sold, count)
}

// Returns how many episodes come before the oldest paid one.
fn free_run(episodes: [Access]) -> Size {
  episodes.find_where(access => access is :paid(_)) else episodes.size
}

fn access_of(offer: Offer) -> Access {
  match offer {
    :paid(_, until) => :paid(until)
    :free => :free
  }
}

fn merge(remembered: Access, seen: Offer) -> Access {
  if remembered is :paid(a) and seen is :paid(_, b) { :paid(max(a, b)) } else { :free }
}

// Calls off a sale that hasn't gone through, if the series now ends before that episode.
fn Ledger.cancel_sale_past_end(edit self, series: Calendar) {
  claim @owes_no_sale_past_end(series)

  if series.last_episode is some(last) and @booked.sold > last { @booked.sold = @episodes.size }
}

// ## Terms for claims

// No used week or announcement comes again, no free episode is forgotten, and no promise gets
// shorter.
pub spec fn keeps_history(was: Ledger, now: Ledger) -> Bool {
  (if was.used_week is some(week) { now.has_used(min(week, was.next_week - 1)) })
    and was.announced <= now.announced
    and (every episode in now.owed_earlier { not was.is_settled(episode) })
    and covers(now.episodes, was.episodes)
}

spec fn covers(remembered: [Access], seen: [Access]) -> Bool {
  seen.size <= remembered.size and every i in 0..seen.size {
    match remembered[i] {
      :free => true
      :paid(until) => seen[i] is :paid(promised) and promised <= until
    }
  }
}

// As `covers`, for what the storefront has shown.
pub spec fn Ledger.remembers(self, shelf: Shelf) -> Bool {
  shelf.episodes.size <= @episodes.size and every i in 0..shelf.episodes.size {
    match @episodes[i] {
      :free => true
      :paid(until) => shelf.episodes[i] is :paid(_, promised) and promised <= until
    }
  }
}

pub spec fn Ledger.was_free(self, episode: Int) -> Bool {
  @episodes.get(episode - 1) is some(:free)
}

// This episode has been announced, or is a back issue.
pub spec fn Ledger.is_settled(self, episode: Int) -> Bool {
  episode <= @announced and not @owed_earlier.has(episode)
}

// This episode has been released and seen free, and readers haven't been told of it.
pub spec fn Ledger.owes_announcement(self, episode: Int) -> Bool {
  @was_free(episode) and (@announced < episode <= @booked.freed or @owed_earlier.has(episode))
}

// Every release that's booked is one that the storefront shows as made.
pub spec fn Ledger.owes_nothing(self, shelf: Shelf) -> Bool {
  @booked.sold == shelf.episodes.size
    and @announced == @booked.freed
    and @owed_earlier.is_empty()
    and every i in 0..@booked.freed { shelf.episodes[i] is :free }
}

pub spec fn Ledger.owes_no_sale_past_end(self, series: Calendar) -> Bool {
  if series.last_episode is some(last) { @booked.sold <= max(last, @episodes.size) }
}
