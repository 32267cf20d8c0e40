// What the keeper remembers about a series, and the rules for what it may do next. A release is
// booked here before the storefront is touched, so that a crash can't repeat it or lose it.
import json { Json }
import ./calendar { Calendar, Release, Schedule, Week }

// How late an upload may be, and still go out in its own week.
const grace = 24h

pub type Access = paid(until: Moment) | free

// A series as the storefront showed it at `as_of`, by its own clock. Episode 1 comes first.
pub data Shelf { as_of: Moment, episodes: List<Access> }

pub fn Shelf.is_free(self, episode: Int) -> Bool {
  claim result == (1 <= episode <= @episodes.size and @episodes[episode - 1] is :free)

  @episodes.get(episode - 1) is some(:free)
}

// The releases so far put the episodes up to `sold` on sale, and make those up to `freed` free.
pub data Progress { sold: Size, freed: Size }

pub type Ledger {
  pub readonly next_week: Week,  // the first week whose release hasn't been booked or passed over
  pub readonly booked: Progress,
  pub readonly episodes: List<Access>,  // each one that the storefront has shown
  pub readonly announced: Size,         // readers have been told of the episodes up to this one
  // The start of the latest day that began with no release owed. If the calendar has one before
  // this, an edit has put it there since.
  pub readonly clear_at: Moment? = none,
}
  // A second sale is never booked until the storefront has shown the first.
  claim @episodes.size <= @booked.sold <= @episodes.size + 1
  claim @announced <= @booked.freed <= @episodes.size
  claim every method { keeps_history(old self, self) }

pub Ledger is Json { is_saved = true }

// No week or announcement comes again, no free episode is forgotten, and no promise gets shorter.
pub spec fn keeps_history(was: Ledger, now: Ledger) -> Bool {
  was.next_week <= now.next_week
    and was.announced <= now.announced
    and covers(now.episodes, was.episodes)
}

pub spec fn covers(remembered: [Access], seen: [Access]) -> Bool {
  seen.size <= remembered.size and every i in 0..seen.size {
    match remembered[i] {
      :free => true
      :paid(until) => seen[i] is :paid(promised) and promised <= until
    }
  }
}

// Every release that's booked is one that the storefront shows as made.
pub spec fn Ledger.owes_nothing(self, shelf: Shelf) -> Bool {
  @booked.sold == shelf.episodes.size
    and @announced == @booked.freed
    and every i in 0..@booked.freed { shelf.episodes[i] is :free }
}

pub spec fn Ledger.owes_no_sale_past_end(self, series: Calendar) -> Bool {
  if series.last_episode is some(last) { @booked.sold <= max(last, @episodes.size) }
}

// Since `was`, this has booked no release, or else one that's due and whose week hasn't been used.
// An episode that the storefront's staff sold by hand needs no release, and a sale is only called
// off if it's past the last episode.
pub spec fn Ledger.books_only_due(self, was: Ledger, shelf: Shelf, schedule: Schedule) -> Bool {
  week = @next_week - 1
  books_none = @booked.freed == was.booked.freed
    and @booked.sold <= max(was.booked.sold, shelf.episodes.size)
    and (@booked.sold >= was.booked.sold or not was.owes_no_sale_past_end(schedule.calendar))
  books_one = week >= was.next_week
    and schedule.is_due(week, shelf.as_of)
    and @booked == was.booked.after_release(schedule.calendar)
  books_none or books_one
}

// If this has gone past the release that `was` waited for, it has booked that one and stopped
// there. A series that has nothing left to sell or free has no release to wait for, and nor is one
// owed that an edit has put in the past.
pub spec fn Ledger.drops_no_release(self, was: Ledger, schedule: Schedule) -> Bool {
  if schedule.next_release(was.next_week) is some(owed) and owed.week < @next_week {
    @is_over(schedule.calendar)
      or (was.is_backdated(owed)
        and if schedule.next_release(owed.week + 1) is some(next) { @next_week <= next.week })
      or @next_week == owed.week + 1 and @booked == was.booked.after_release(schedule.calendar)
  }
}

// A release that's waited for never comes to look backdated, unless the calendar changes.
pub spec fn Ledger.backdates_no_release(self, was: Ledger, schedule: Schedule) -> Bool {
  @clear_at == was.clear_at
    or if schedule.next_release(@next_week) is some(next) { not @is_backdated(next) }
}

// No release is due, and those that are booked have been made and announced, as far as the promises
// allow. Nothing that has been free is paid.
pub spec fn Ledger.is_up_to_date(self, shelf: Shelf, schedule: Schedule) -> Bool {
  oldest_paid = shelf.episodes.find_where(access => access is :paid(_)) else shelf.episodes.size
  @booked.sold == shelf.episodes.size
    and (every i in 0..shelf.episodes.size {
      if @was_free(i + 1) { shelf.episodes[i] is :free }
    })
    and (oldest_paid >= @booked.freed
      or @episodes[oldest_paid] is :paid(until) and until > shelf.as_of)
    and @announced >= min(oldest_paid, @booked.freed)
    and if schedule.next_release(@next_week) is some(next) {
      next.at > shelf.as_of or @is_over(schedule.calendar)
    }
}

pub type Step =
  | restore(episode: Int)  // free it again, since the storefront has gone back to charging for it
  | sell(episode: Int)
  | free(episode: Int)
  | announce(episode: Int)
  | book(week: Week)

// A release usually sells one episode and frees one. It does just one of those while the preview is
// too short or too long, and once the last episode is on sale.
pub fn Progress.after_release(self, series: Calendar) -> Progress {
  claim @sold <= result.sold <= @sold + 1 and @freed <= result.freed <= @freed + 1
  claim result.freed == @freed or result.freed <= @sold

  // Nothing is sold past the last episode, and after that each release frees one.
  claim if series.last_episode is some(last) and @sold >= last {
    result.sold == @sold and (result.freed > @freed or @freed >= @sold)
  } else {
    // A series that's still running never stands still, and its preview nears the right length.
    result != self
      and (result.sold - result.freed) - (@sold - @freed)
        == (series.preview - (@sold - @freed)).sign()
  }

  ahead = @sold - @freed
  has_ended = series.last_episode is some(last) and @sold >= last
  sells = not has_ended and ahead <= series.preview
  frees = ahead >= series.preview or (has_ended and ahead > 0)
  Progress {
    sold: if sells { @sold + 1 } else { @sold },
    freed: if frees { @freed + 1 } else { @freed },
  }
}

// Takes over a series as the storefront has it. No earlier release or announcement counts as
// missed.
pub fn Ledger.adopt(shelf: Shelf, schedule: Schedule) -> Ledger {
  sold = shelf.episodes.size
  freed = shelf.episodes.find_where(access => access is :paid(_)) else sold
  Ledger {
    next_week: schedule.first_week_after(shelf.as_of),
    booked: Progress { sold, freed },
    episodes: shelf.episodes,
    announced: freed,
  }
}

// The series was empty, and the storefront now has episodes that were never the keeper's to free.
pub fn Ledger.lacks_back_issues(self, shelf: Shelf) -> Bool {
  claim result == (@booked.sold == 0 and shelf.episodes.first() is some(:free))

  @booked.sold == 0 and shelf.is_free(1)
}

// Takes such a series over afresh, or its back issues would each use up a release.
pub fn Ledger.adopt_back_issues(edit self, shelf: Shelf, schedule: Schedule) {
  claim if (old self).lacks_back_issues(shelf) { @owes_nothing(shelf) } else { self == old self }

  if not @lacks_back_issues(shelf) { return }
  adopted = Ledger.adopt(shelf, schedule)
  self = Ledger { ..adopted, next_week: max(@next_week, adopted.next_week), clear_at: @clear_at }
}

fn merge(remembered: Access, seen: Access) -> Access {
  if remembered is :paid(a) and seen is :paid(b) { :paid(max(a, b)) } else { :free }
}

// Notes what the storefront shows, including what its staff have changed by hand.
pub fn Ledger.observe(edit self, shelf: Shelf) {
  claim covers(@episodes, shelf.episodes)

  // An episode only counts as free if the storefront has shown it so.
  claim every i in 0..@episodes.size {
    if @episodes[i] is :free {
      (old @episodes).get(i) is some(:free) or shelf.episodes.get(i) is some(:free)
    }
  }

  count = max(@episodes.size, shelf.episodes.size)
  @episodes = List.filled_by(count, i => {
    if i >= @episodes.size { return shelf.episodes[i] }
    if i >= shelf.episodes.size { return @episodes[i] }
    merge(@episodes[i], shelf.episodes[i])
  })

  @booked.sold = max(@booked.sold, count)
}

// Calls off a sale that hasn't gone through, if the series now ends before that episode.
pub fn Ledger.cancel_sale_past_end(edit self, series: Calendar) {
  claim @owes_no_sale_past_end(series)

  if series.last_episode is some(last) and @booked.sold > last { @booked.sold = @episodes.size }
}

fn Ledger.is_over(self, series: Calendar) -> Bool {
  claim result
    == (series.last_episode is some(last)
      and last <= @booked.sold
      and @booked.freed == @booked.sold)

  @booked.after_release(series) == @booked
}

fn Ledger.is_backdated(self, release: Release) -> Bool {
  @clear_at is some(clear_at) and release.at < clear_at
}

// Moves past the weeks and days with no release as they go by, so that they can't look like missed
// ones if a break is later removed from the calendar, a finished series goes on, or its day
// changes.
pub fn Ledger.pass_idle_time(edit self, schedule: Schedule, now: Moment) {
  claim @drops_no_release(old self, schedule) and @backdates_no_release(old self, schedule)

  if schedule.next_release(@next_week) is some(release) and @is_backdated(release) {
    @next_week = release.week + 1
  }

  coming = schedule.first_week_after(now)
  owed = if @is_over(schedule.calendar) { none } else { schedule.next_release(@next_week) }
  @next_week = max(@next_week, min(coming, owed?.week else coming))

  today = schedule.local.start_of_day(schedule.local.to_local(now).date)
  is_behind = schedule.next_release(@next_week) is some(next) and next.at < today
  if not is_behind { @clear_at = today }
}

// Gives up the weeks that an upload has missed by more than the grace period.
pub fn Ledger.postpone(edit self, schedule: Schedule, now: Moment) {
  @next_week = max(@next_week, schedule.first_week_after(now - grace))
}

// Returns the episode that the next release would put on sale.
pub fn Ledger.next_for_sale(self, series: Calendar) -> Int? {
  sold = @booked.after_release(series).sold
  if sold > @booked.sold { sold } else { none }
}

// If the next release would sell nothing and free only what's free already, returns that episode.
pub fn Ledger.next_freed_in_vain(self, series: Calendar) -> Int? {
  next = @booked.after_release(series)
  only_frees = next.sold == @booked.sold and next.freed > @booked.freed
  if only_frees and @episodes[next.freed - 1] is :free { next.freed } else { none }
}

pub fn Ledger.book(edit self, week: Week, series: Calendar) {
  require week >= @next_week and @booked.sold == @episodes.size
  claim @next_week == week + 1 and @booked == (old @booked).after_release(series)

  @booked = @booked.after_release(series)
  @next_week = week + 1
}

pub fn Ledger.note_announcement(edit self) {
  require @announced < @booked.freed

  @announced += 1
}

pub spec fn Ledger.was_free(self, episode: Int) -> Bool {
  @episodes.get(episode - 1) is some(:free)
}

// Returns the episodes that have been free, but that the storefront now charges for.
fn Ledger.to_restore(self, shelf: Shelf) -> List<Int> {
  claim every episode in result { @episodes.get(episode - 1) is some(:free) }
  claim every i in 0..min(@episodes.size, shelf.episodes.size) {
    if @episodes[i] is :free and shelf.episodes[i] is :paid(_) { result.has(i + 1) }
  }

  var episodes = List<Int>()
  for i in 0..min(@episodes.size, shelf.episodes.size) {
    if @episodes[i] is :free and shelf.episodes[i] is :paid(_) { episodes.push(i + 1) }
  }

  episodes
}

fn Ledger.to_sell(self, shelf: Shelf) -> Int? {
  // It follows the storefront's newest, and has never been there before, whether free or paid.
  claim if result is some(episode) {
    episode == shelf.episodes.size + 1 and episode > @episodes.size
  }

  is_owed = @booked.sold > @episodes.size
  if is_owed and shelf.episodes.size == @episodes.size { @booked.sold } else { none }
}

// This episode is the oldest that's paid, and its promised period is over.
pub spec fn is_ready_to_free(shelf: Shelf, episode: Int) -> Bool {
  1 <= episode <= shelf.episodes.size
    and shelf.episodes[episode - 1] is :paid(until)
    and until <= shelf.as_of
    and every i in 0..episode - 1 { shelf.episodes[i] is :free }
}

fn Ledger.to_free(self, shelf: Shelf) -> Int? {
  claim if result is some(episode) {
    is_ready_to_free(shelf, episode) and episode <= @booked.freed
  }

  // A longer promise that the storefront showed earlier is kept too.
  claim if result is some(episode) {
    @episodes[episode - 1] is :paid(until) and until <= shelf.as_of
  }

  oldest = try shelf.episodes.find_where(access => access is :paid(_))
  if oldest >= @booked.freed { return none }
  :paid(until) = merge(@episodes[oldest], shelf.episodes[oldest]) else return none
  if until <= shelf.as_of { oldest + 1 } else { none }
}

fn Ledger.to_announce(self, shelf: Shelf) -> Int? {
  next = @announced + 1
  if next <= @booked.freed and shelf.is_free(next) { next } else { none }
}

fn Ledger.to_book(self, shelf: Shelf, schedule: Schedule) -> Release? {
  claim if result is some(release) {
    release.at <= shelf.as_of and schedule.is_due(release.week, shelf.as_of)
  }

  if @booked.sold > @episodes.size or shelf.episodes.size < @episodes.size { return none }
  if @is_over(schedule.calendar) { return none }
  release = try schedule.next_release(@next_week)
  if release.at <= shelf.as_of { release } else { none }
}

// Returns all that may be done now, most urgent first. Each step is safe whether or not the others
// succeed.
pub fn Ledger.steps(self, shelf: Shelf, schedule: Schedule) -> List<Step> {
  claim every step in result {
    match step {
      :restore(episode) => @was_free(episode)
      :sell(episode) =>
        episode == shelf.episodes.size + 1 and @episodes.size < episode <= @booked.sold
      :free(episode) => is_ready_to_free(shelf, episode)
        and episode <= @booked.freed
        and @episodes.get(episode - 1) is some(:paid(until))
        and until <= shelf.as_of
      :announce(episode) =>
        shelf.is_free(episode) and episode == @announced + 1 and episode <= @booked.freed
      :book(week) => week >= @next_week
        and schedule.is_due(week, shelf.as_of)
        and schedule.next_release(@next_week)?.week == week
    }
  }

  claim if result.is_empty()
      and @episodes.size == shelf.episodes.size
      and covers(@episodes, shelf.episodes) {
    @is_up_to_date(shelf, schedule)
  }

  var steps = @to_restore(shelf).map(episode => Step.restore(episode))
  if @to_sell(shelf) is some(episode) { steps.push(:sell(episode)) }
  if @to_free(shelf) is some(episode) { steps.push(:free(episode)) }
  if @to_announce(shelf) is some(episode) { steps.push(:announce(episode)) }
  if @to_book(shelf, schedule) is some(release) { steps.push(:book(release.week)) }
  steps
}
