// What may be done next, going by the ledger and the storefront's latest list.
part of ledger

pub type Step =
  | restore(episode: Int)  // free it again, since the storefront has gone back to charging for it
  | sell(episode: Int)
  | free(episode: Int)
  | announce(episode: Int)
  | book(week: Week, for_sale: Int?)
  | notify(Notice)

// Returns all that may be done now apart from notices, most urgent first. Each step is safe whether
// or not the others succeed.
pub fn Ledger.steps(self, shelf: Shelf, schedule: Schedule) -> List<Step> {
  claim every step in result {
    match step {
      :restore(episode) => @was_free(episode)
      :sell(episode) =>
        episode == shelf.episodes.size + 1 and @episodes.size < episode <= @booked.sold
      :free(episode) => is_ready_to_free(shelf, episode)
        and episode <= @booked.freed
        and @episodes.get(episode - 1) is some(:paid(until))
        and until <= shelf.as_of
      :announce(episode) => shelf.is_free(episode) and @is_next_to_announce(episode)
      :book(week, for_sale) => week >= @next_week
        and for_sale == @next_for_sale(week, schedule, shelf.as_of)
        and schedule.is_due(week, shelf.as_of)
        and schedule.next_release(@next_week)?.week == week
      :notify(_) => false
    }
  }

  claim if result.is_empty() and @episodes.size == shelf.episodes.size and @remembers(shelf) {
    @is_up_to_date(shelf, schedule)
  }

  var steps = @to_restore(shelf).map(episode => Step.restore(episode))
  if @to_sell(shelf) is some(episode) { steps.push(:sell(episode)) }
  if @to_free(shelf) is some(episode) { steps.push(:free(episode)) }
  if @to_announce(shelf) is some(episode) { steps.push(:announce(episode)) }
  if @to_book(shelf, schedule) is some(release) {
    steps.push(:book(release.week, @next_for_sale(release.week, schedule, shelf.as_of)))
  }

  steps
}

// Returns the episodes that have been free, but that the storefront now charges for.
fn Ledger.to_restore(self, shelf: Shelf) -> List<Int> {
  claim every episode in result { @episodes.get(episode - 1) is some(:free) }
  claim every i in 0..min(@episodes.size, shelf.episodes.size) {
    if @episodes[i] is :free and shelf.episodes[i] is :paid(_, _) { result.has(i + 1) }
  }

  var episodes = List<Int>()
  for i in 0..min(@episodes.size, shelf.episodes.size) {
    if @episodes[i] is :free and shelf.episodes[i] is :paid(_, _) { episodes.push(i + 1) }
  }

  episodes
}

fn Ledger.to_sell(self, shelf: Shelf) -> Int? {
  // It follows the storefront's newest, and has never been there before, whether free or paid.
  claim if result is some(episode) {
    episode == shelf.episodes.size + 1 and episode > @episodes.size
  }

  if @owes_sale() and shelf.episodes.size == @episodes.size { @booked.sold } else { none }
}

fn Ledger.to_free(self, shelf: Shelf) -> Int? {
  claim if result is some(episode) {
    is_ready_to_free(shelf, episode) and episode <= @booked.freed
  }

  // A longer promise that the storefront showed earlier is kept too.
  claim if result is some(episode) {
    @episodes[episode - 1] is :paid(until) and until <= shelf.as_of
  }

  oldest = try shelf.episodes.find_where(offer => offer is :paid(_, _))
  if oldest >= @booked.freed { return none }
  :paid(until) = merge(@episodes[oldest], shelf.episodes[oldest]) else return none
  if until <= shelf.as_of { oldest + 1 } else { none }
}

fn Ledger.to_announce(self, shelf: Shelf) -> Int? {
  next = @first_unsettled()
  if next <= @booked.freed and shelf.is_free(next) { next } else { none }
}

fn Ledger.to_book(self, shelf: Shelf, schedule: Schedule) -> Release? {
  claim if result is some(release) {
    release.at <= shelf.as_of and schedule.is_due(release.week, shelf.as_of)
  }

  if @owes_sale() or shelf.episodes.size < @episodes.size { return none }
  if @is_over(schedule.calendar) { return none }
  release = try schedule.next_release(@next_week)
  if release.at <= shelf.as_of { release } else { none }
}

fn Ledger.first_unsettled(self) -> Int {
  next = @announced + 1
  min(@owed_earlier.min() else next, next)
}

pub fn Ledger.note_announcement(edit self, episode: Int) {
  require episode == @first_unsettled() and episode <= @booked.freed
  claim every other: Int {
    @is_settled(other) == ((old self).is_settled(other) or other == episode)
  }

  @owed_earlier.retain(owed => owed != episode)
  @announced = max(@announced, episode)
}

// ## Terms for claims

// This episode is the oldest that's paid, and its promised period is over.
pub spec fn is_ready_to_free(shelf: Shelf, episode: Int) -> Bool {
  1 <= episode <= shelf.episodes.size
    and shelf.episodes[episode - 1] is :paid(_, until)
    and until <= shelf.as_of
    and every i in 0..episode - 1 { shelf.episodes[i] is :free }
}

// This episode has been released, and is the first that isn't settled.
pub spec fn Ledger.is_next_to_announce(self, episode: Int) -> Bool {
  episode <= @booked.freed
    and not @is_settled(episode)
    and every earlier in 1..episode { @is_settled(earlier) }
}

// No release is due, and those that are booked have been made and announced, as far as the promises
// allow. Nothing that has been free is paid.
pub spec fn Ledger.is_up_to_date(self, shelf: Shelf, schedule: Schedule) -> Bool {
  oldest_paid = shelf.episodes.find_where(offer => offer is :paid(_, _)) else shelf.episodes.size
  @booked.sold == shelf.episodes.size
    and (every i in 0..shelf.episodes.size {
      if @was_free(i + 1) { shelf.episodes[i] is :free }
    })
    and (oldest_paid >= @booked.freed
      or @episodes[oldest_paid] is :paid(until) and until > shelf.as_of)
    and (every episode in 1..=min(oldest_paid, @booked.freed) { @is_settled(episode) })
    and if schedule.next_release(@next_week) is some(next) {
      next.at > shelf.as_of or @is_over(schedule.calendar)
    }
}
