// How far a release goes, which back issues it passes over, and booking it.
part of ledger

// How far one release goes, in its three stages.
pub data Stride {
  start: Progress,  // once it has passed over any back issues
  turn: Progress,   // with its own sale and freeing
  end: Progress,    // past any episodes after those that need no turn. The next goes on from here.
}

// Returns how far this week's release goes, if the earlier ones have got as far as `from`.
pub fn Ledger.stride(self, from: Progress, week: Week, schedule: Schedule, now: Moment) -> Stride {
  start = @past_back_issues(from, week, schedule, now)
  turn = start.after_release(schedule.calendar)
  Stride { start, turn, end: @past_owed(turn) }
}

// A release usually sells one episode and frees one. It does just one of those while the preview is
// too short or too long, and once the last episode is on sale.
fn Progress.after_release(self, series: Calendar) -> Progress {
  claim @sold <= result.sold <= @sold + 1 and @freed <= result.freed <= @freed + 1
  claim result.freed == @freed or result.freed <= @sold

  // Nothing is sold past the last episode, and after that each release frees one.
  claim if series.last_episode is some(last) and @sold >= last {
    result.sold == @sold and (result.freed > @freed or @freed >= @sold)
  } else {
    // A series that's still running never stands still, and its preview nears the right length.
    result != self
      and (result.sold - result.freed) - (@sold - @freed)
        == (series.preview - (@sold - @freed)).sign()
  }

  ahead = @sold - @freed
  has_ended = series.last_episode is some(last) and @sold >= last
  sells = not has_ended and ahead <= series.preview
  frees = ahead >= series.preview or (has_ended and ahead > 0)
  Progress {
    sold: if sells { @sold + 1 } else { @sold },
    freed: if frees { @freed + 1 } else { @freed },
  }
}

// A release that would sell nothing passes over a run of two or more episodes that are free
// already. It doesn't if a later release is due, since the staff may have made both while the
// keeper was down.
fn Ledger.past_back_issues(
  self,
  from: Progress,
  week: Week,
  schedule: Schedule,
  now: Moment,
) -> Progress {
  claim result.sold == from.sold and result.freed >= from.freed
  claim (result != from)
    == (from.after_release(schedule.calendar).sold == from.sold
      and @was_free(from.freed + 1)
      and @was_free(from.freed + 2)
      and if schedule.next_release(week + 1) is some(later) { later.at > now })

  // It passes over the whole run, and never an episode that hasn't been free.
  claim every episode in from.freed + 1..=result.freed { @was_free(episode) }
  claim result == from or result.freed <= @episodes.size and not @was_free(result.freed + 1)

  if from.after_release(schedule.calendar).sold > from.sold { return from }
  if schedule.next_release(week + 1) is some(later) and later.at <= now { return from }

  var freed = from.freed
  while @episodes.get(freed) is some(:free) { freed += 1 }
  if freed - from.freed >= 2 { Progress { ..from, freed } } else { from }
}

// Goes on past the episodes that were released, and seen free, before the series was started
// afresh.
fn Ledger.past_owed(self, from: Progress) -> Progress {
  claim result.sold == from.sold and result.freed >= from.freed
  claim every episode in from.freed + 1..=result.freed { @owed_earlier.has(episode) }
  claim not @owed_earlier.has(result.freed + 1)

  var freed = from.freed
  while @owed_earlier.has(freed + 1) { freed += 1 }
  Progress { ..from, freed }
}

// Returns the episode that the next release would put on sale.
pub fn Ledger.next_for_sale(self, week: Week, schedule: Schedule, now: Moment) -> Int? {
  sold = @stride(@booked, week, schedule, now).turn.sold
  if sold > @booked.sold { sold } else { none }
}

// If the next release would sell nothing and free only what's free already, returns the episode
// whose turn it is.
pub fn Ledger.next_freed_in_vain(self, week: Week, schedule: Schedule, now: Moment) -> Int? {
  next = @stride(@booked, week, schedule, now).turn
  only_frees = next.sold == @booked.sold and next.freed > @booked.freed
  if only_frees and @episodes.get(next.freed - 1) is some(:free) { @booked.freed + 1 } else { none }
}

// The episodes that a release has passed over, and those among them that are still to be announced.
pub data BackIssues { first: Int, last: Int, owed: List<Int> }

pub fn Ledger.book(edit self, week: Week, schedule: Schedule, now: Moment) -> BackIssues? {
  require week >= @next_week and @booked.sold == @episodes.size
  claim @next_week == week + 1 and @books_one(old self, schedule, now)
  claim @settles_back_issues(old self, schedule, now)

  freed = @booked.freed
  owed = @owed_in_turn()
  Stride { start, end, .. } = @stride(@booked, week, schedule, now)
  @booked = end
  @next_week = week + 1
  @used_week = week
  @notices.note_booking(schedule.next_release(week)?.at)
  if start.freed == freed { return none }

  @owed_earlier += owed
  @announced = start.freed
  still_owed = @owed_earlier.filter(episode => freed < episode <= start.freed)
  BackIssues { first: freed + 1, last: start.freed, owed: still_owed }
}

// ## Terms for claims

// Whatever the staff have loaded or freed, a running series never has two coming releases in a row
// with nothing to sell or free.
pub proof fn never_stalls(ledger: Ledger, weeks: (Week, Week), schedule: Schedule, now: Moment) {
  require calendar.is_possible_week(weeks.0) and calendar.is_possible_week(weeks.1)
  require if schedule.calendar.last_episode is some(last) { ledger.booked.sold < last }
  require if schedule.next_release(weeks.0 + 1) is some(later) { later.at > now }
  claim if ledger.stride(ledger.booked, weeks.0, schedule, now) returns first
      and ledger.stride(first.end, weeks.1, schedule, now) returns second {
    ledger.sells_or_frees(ledger.booked, first.turn)
      or ledger.sells_or_frees(first.end, second.turn)
  }
}

// Going from `was` to `next` sells an episode, or frees one that isn't free already.
spec fn Ledger.sells_or_frees(self, was: Progress, next: Progress) -> Bool {
  next.sold > was.sold or next.freed > was.freed and not @was_free(next.freed)
}

// Since `was`, this has booked no release, or else one that's due and whose week hasn't been used.
pub spec fn Ledger.books_only_due(self, was: Ledger, shelf: Shelf, schedule: Schedule) -> Bool {
  @books_none(was, shelf, schedule)
    or @books_one(was, schedule, shelf.as_of) and schedule.is_due(@next_week - 1, shelf.as_of)
}

// An episode that the storefront's staff sold by hand needs no release, and a sale is only called
// off if it's past the last episode.
spec fn Ledger.books_none(self, was: Ledger, shelf: Shelf, schedule: Schedule) -> Bool {
  @booked.freed == was.booked.freed
    and @booked.sold <= max(was.booked.sold, shelf.episodes.size)
    and (@booked.sold >= was.booked.sold or not was.owes_no_sale_past_end(schedule.calendar))
}

// Since `was`, this has booked the release of its latest week, as that goes at `now`. It doesn't
// use `stride`, which it checks.
pub spec fn Ledger.books_one(self, was: Ledger, schedule: Schedule, now: Moment) -> Bool {
  start = was.past_back_issues(was.booked, @next_week - 1, schedule, now)
  @next_week > was.next_week
    and @has_used(@next_week - 1)
    and @booked == was.past_owed(start.after_release(schedule.calendar))
}

// Since `was`, this has settled just the episodes that the release of its latest week passes over.
pub spec fn Ledger.settles_back_issues(self, was: Ledger, schedule: Schedule, now: Moment) -> Bool {
  start = was.past_back_issues(was.booked, @next_week - 1, schedule, now)
  every episode: Int {
    is_passed_over = was.booked.freed < episode <= start.freed and not was.owed_earlier.has(episode)
    @is_settled(episode) == (was.is_settled(episode) or is_passed_over)
  }
}
