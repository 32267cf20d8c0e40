// What the command `afresh` does to a ledger.
part of ledger

// Gives up the releases that haven't been made, and goes on from what the storefront shows. Unlike
// `adopt`, it remembers the promises, the free episodes and what readers have been told.
pub fn Ledger.start_afresh(edit self, shelf: Shelf, schedule: Schedule) {
  claim @has_none_to_make_up(old self, schedule, shelf.as_of)
  claim @loses_no_announcement(old self) and @remembers(shelf)

  known = @episodes
  @reopen_week(schedule, shelf.as_of)
  @observe(shelf)
  @give_up_missed(schedule, shelf.as_of)
  @resume_freeing(known)
}

fn Ledger.give_up_missed(edit self, schedule: Schedule, now: Moment) {
  claim if schedule.next_release(@next_week) is some(next) { next.at > now }
  claim @booked == Progress { sold: @episodes.size, freed: old @booked.freed }
  claim @episodes == old @episodes
    and @announced == old @announced
    and @owed_earlier == old @owed_earlier

  if @owes_sale() { @notices.note_call_off(@booked.sold) }
  @booked.sold = @episodes.size

  loop {
    // A day that an edit has put in the past was never a release, so it isn't one that's given up.
    @pass_idle_time(schedule, now)
    release = schedule.next_release(@next_week) else return
    if release.at > now { return }
    @notices.note_giving_up(release.at)
    @next_week = release.week + 1
    @used_week = release.week
  }
}

// Calls off the freeings that are owed, and makes back issues of what the staff freed in the stop.
fn Ledger.resume_freeing(edit self, known: [Access]) {
  proved require covers(@episodes, known)
  claim every episode in old @announced + 1..=@booked.freed { @was_free(episode) }
  claim every episode in 1..=@episodes.size {
    is_owed = known.get(episode - 1) is some(:free) and (old self).owes_announcement(episode)
    (if is_owed { @owed_earlier.has(episode) })
      and if not @was_free(episode) and @is_settled(episode) { (old self).is_settled(episode) }
  }

  claim @episodes == old @episodes and @booked.sold == old @booked.sold
  claim @next_week == old @next_week

  stop = Stop { known, free_run_before: free_run(known), free_run_after: free_run(@episodes) }
  resumed = @turns_used(stop)
  @owed_earlier = @unannounced().filter(episode => @stays_owed(episode, stop))
  @announced = resumed
  @booked.freed = resumed
  @booked = @past_owed(@booked)
}

// `known` is the episodes as the keeper saw them before the stop. The others are how many came
// before the oldest paid one, then and now.
type Stop { known: [Access], free_run_before: Size, free_run_after: Size }

fn Stop.had_seen_free(self, episode: Int) -> Bool { @known.get(episode - 1) is some(:free) }

// Returns how many episodes need no turn after the stop. They're the ones before the oldest that's
// paid, except that any at their end which the staff had freed early keep their turns.
fn Ledger.turns_used(self, stop: Stop) -> Size {
  var count = stop.free_run_after
  while count > @booked.freed and stop.had_seen_free(count) { count -= 1 }

  // Episodes that a release has passed over can't be given their turns again.
  max(count, @announced)
}

// Returns the episodes that have been released, and that readers haven't been told of.
fn Ledger.unannounced(self) -> List<Int> {
  @owed_earlier + @owed_in_turn().filter(episode => not @owed_earlier.has(episode))
}

// Returns true if an episode that was released, but not announced, is still to be announced without
// a new turn.
fn Ledger.stays_owed(self, episode: Int, stop: Stop) -> Bool {
  if stop.had_seen_free(episode) { return true }

  // It was freed in the stop, which makes it a back issue, unless the keeper may have done that.
  if episode <= stop.free_run_after { return episode == stop.free_run_before + 1 }

  // It gets a new turn, unless later episodes have been passed over.
  episode <= @announced
}

// ## Terms for claims

// No release is due, and no sale is owed. Nor is a freeing, unless it's from before back issues.
pub spec fn Ledger.has_none_to_make_up(self, was: Ledger, schedule: Schedule, now: Moment) -> Bool {
  @booked.sold == @episodes.size
    and (every episode in was.announced + 1..=@booked.freed { @was_free(episode) })
    and if schedule.next_release(@next_week) is some(next) { next.at > now }
}

// Each announcement that `was` owed is still owed, and no episode that has always been paid has
// become a back issue.
pub spec fn Ledger.loses_no_announcement(self, was: Ledger) -> Bool {
  every episode in 1..=@episodes.size {
    (if was.owes_announcement(episode) { @owes_announcement(episode) })
      and if not @was_free(episode) and @is_settled(episode) { was.is_settled(episode) }
  }
}
