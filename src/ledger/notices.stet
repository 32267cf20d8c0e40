// What readers are told besides announcements, and the rules for when. A notice is worked out
// again from each list, so that one which is no longer true is never sent.
part of ledger

// How overdue a release has to be before readers hear that it's late.
const late_after = 1h

// How many moves readers hear of in one absence. The last of them has no new date.
const most_moves = 2

pub type Notice =
  | on_sale(episode: Int)
  | late(due: Moment, awaited: Int)  // the episode whose upload it's waiting for
  | moved(due: Moment, next: Moment?)
  | on_break(news: BreakNews, note: Text)

// What sets one `break` notice apart from the others. Its note can change between tries.
pub data BreakNews {
  after: Moment?,  // the time of the release before this run of cancelled ones
  number: Size,    // within the run, since `next` can change and then change back
  next: time.Timestamp?,
}

// Leaves out what can differ between two tries of the same notice.
pub fn Step.gist(self) -> Step {
  match self {
    :notify(:moved(due, _)) => :notify(:moved(due, none))
    :notify(:on_break(news, _)) => :notify(:on_break(news, ""))
    else => self
  }
}

// What a ledger remembers for its notices.
pub type Notices {
  // The episodes that the keeper has asked to sell, and still owes a notice for.
  pub readonly sales: List<Int> = [],
  // The time of the release that's booked, until the storefront shows its sale.
  pub readonly begun: Moment? = none,
  // No `late` is owed for a release that was due at this time or before.
  pub readonly late_through: Moment? = none,
  // The time of the release that was given up, while its notice is owed.
  pub readonly moved: Moment? = none,
  // The same for each `moved` that readers have or may have been given in this absence.
  pub readonly moves_told: List<Moment> = [],
  // The time of the latest release that was booked or given up.
  pub readonly last_due: Moment? = none,
  // The latest `break` that readers have or may have been given, and the latest that was accepted.
  pub readonly break_told: BreakNews? = none,
  pub readonly break_accepted: BreakNews? = none,
}

pub Notices is Json

fn Notices.note_booking(edit self, due: Moment?) {
  @last_due = due
  @begun = due
  @moved = none
}

fn Notices.note_move(edit self, due: Moment, series: Calendar) {
  @last_due = due
  @late_through = due
  @moved = if series.notices { due } else { none }
}

// The release that had begun will never be made, so it doesn't start the count of moves again.
fn Notices.note_call_off(edit self, episode: Int) {
  @begun = none
  @sales.retain(owed => owed != episode)
}

// Starting afresh has given up this release. That gets no notice, but ends a run of breaks.
fn Notices.note_giving_up(edit self, due: Moment) {
  @last_due = due
  @moved = none
}

// An earlier try of the same notice doesn't count.
fn Notices.moves_before(self, due: Moment) -> Int { @moves_told.count(told => told != due) }

// This has to be saved before the step is taken, since a crash or a lost reply would hide what it
// did.
pub fn Ledger.note_request(edit self, step: Step, schedule: Schedule) {
  claim every shelf: Shelf {
    if step is :notify(notice) and (old self).bears_out(notice, shelf, schedule) {
      @bears_out(notice, shelf, schedule)
    }
  }

  match step {
    :sell(episode) if schedule.calendar.notices => @notices.sales.push_unique(episode)
    :notify(:moved(due, _)) => @notices.moves_told.push_unique(due)
    :notify(:on_break(news, _)) => {
      @notices.break_told = news
      @notices.moves_told = []
    }
    else => {}
  }
}

// Goes back to what was remembered before a request that had no effect.
pub fn Ledger.forget_request(edit self, earlier: Notices) { @notices = earlier }

pub fn Ledger.note_acceptance(edit self, notice: Notice) {
  match notice {
    :on_sale(episode) => @notices.sales.retain(owed => owed != episode)
    :late(due, _) => @notices.late_through = due
    :moved(_, _) => @notices.moved = none
    :on_break(news, _) => @notices.break_accepted = news
  }
}

// Notes a release that has been made, and drops what's owed but can never be sent.
fn Ledger.review_notices(edit self, schedule: Schedule, now: Moment) {
  claim @owes_no_stale_notice(schedule, now)

  if @notices.begun is not none and not @owes_sale() {
    @notices.begun = none
    @notices.moves_told = []
  }

  if @notices.moved is some(due)
      and (not schedule.calendar.notices
        or @is_release_due(schedule, now)
        or @notices.moves_before(due) >= most_moves) {
    @notices.moved = none
  }

  @notices.sales = @notices.sales.filter(episode => {
    schedule.calendar.notices
      and @episodes.size <= episode <= @booked.sold
      and @episodes.get(episode - 1) is not some(:free)
  })
}

fn Ledger.sale_notice(self, shelf: Shelf) -> Notice? {
  newest = shelf.episodes.size
  is_paid = shelf.episodes.last() is some(:paid(_, _))
  if is_paid and @notices.sales.has(newest) { :on_sale(newest) } else { none }
}

// Returns the time of the latest release that's waiting for an episode, and that episode. A sale
// that's owed holds back its own release, and the next one too.
fn Ledger.waiting_release(self, schedule: Schedule, now: Moment) -> (Moment, Int)? {
  if schedule.next_release(@next_week) is some(next) and next.at <= now {
    if @owes_sale() { return (next.at, @booked.sold) }
    return (next.at, try @next_for_sale(next.week, schedule, now))
  }

  if @owes_sale() { (try @notices.begun, @booked.sold) } else { none }
}

fn Ledger.late_notice(self, schedule: Schedule, now: Moment) -> Notice? {
  if @notices.moves_told.size >= most_moves { return none }
  (due, awaited) = try @waiting_release(schedule, now)
  is_told = @notices.late_through is some(through) and due <= through
  if due + late_after <= now and not is_told { :late(due, awaited) } else { none }
}

fn Ledger.move_notice(self, schedule: Schedule) -> Notice? {
  // Once readers have been told of one other move, they're given no new date.
  claim if result is some(:moved(due, next)) and @notices.moves_before(due) >= 1 { next is none }

  due = try @notices.moved
  is_last = @notices.moves_before(due) >= most_moves - 1
  :moved(due, if is_last { none } else { @next_release_time(schedule) })
}

// This is the same as the last one that readers were told, unless the run or its end is new.
fn Notices.break_news(self, next: time.Timestamp?) -> BreakNews {
  if @break_told is some(told) and told.after == @last_due {
    if told.next == next { told } else { BreakNews { ..told, number: told.number + 1, next } }
  } else {
    BreakNews { after: @last_due, number: 1, next }
  }
}

fn Ledger.break_notice(self, schedule: Schedule, now: Moment) -> Notice? {
  has_started = not @episodes.is_empty() and schedule.has_reached_start(now)
  if not has_started or @has_nothing_left(schedule.calendar) { return none }
  if @owes_sale() or @is_release_due(schedule, now) { return none }

  // With no release due, the ledger has moved on to the week of the next usual release time.
  pause = try schedule.calendar.break_in(@next_week)
  news = @notices.break_news(@next_release_time(schedule).map(at => time.Timestamp.of(at)))
  if news == @notices.break_accepted { none } else { :on_break(news, pause.note) }
}

// Returns the notices that are still to be sent, in the order that they go.
pub fn Ledger.owed_notices(
  self,
  shelf: Shelf,
  schedule: Schedule,
  is_upload_late: Bool,
) -> List<Notice> {
  claim if @remembers(shelf) and @owes_no_stale_notice(schedule, shelf.as_of) {
    every notice in result {
      schedule.calendar.notices and @bears_out(notice, shelf, schedule)
    }
  }

  var owed = List<Notice>()
  if not schedule.calendar.notices { return owed }
  if @sale_notice(shelf) is some(notice) { owed.push(notice) }
  if is_upload_late and @late_notice(schedule, shelf.as_of) is some(notice) { owed.push(notice) }
  if @move_notice(schedule) is some(notice) { owed.push(notice) }
  if @break_notice(schedule, shelf.as_of) is some(notice) { owed.push(notice) }
  owed
}

// ## Terms for claims

// No notice is owed for a sale that's been overtaken, or for a move once another release is due.
pub spec fn Ledger.owes_no_stale_notice(self, schedule: Schedule, now: Moment) -> Bool {
  (every episode in @notices.sales { episode >= @episodes.size and not @was_free(episode) })
    and (@notices.moved is none or not @is_release_due(schedule, now))
}

// The notice is true, going by this ledger, the storefront's list and the calendar.
pub spec fn Ledger.bears_out(self, notice: Notice, shelf: Shelf, schedule: Schedule) -> Bool {
  opaque
  coming = schedule.next_release(@next_week)?.at
  is_none_due = if coming is some(at) { at > shelf.as_of }
  match notice {
    :on_sale(episode) => episode == shelf.episodes.size
      and episode == @episodes.size
      and shelf.episodes.get(episode - 1) is some(:paid(_, _))
      and not @was_free(episode)
    :late(due, awaited) => due + 1h <= shelf.as_of
      and awaited > shelf.episodes.size
      and (due == coming or due == @notices.begun and awaited == @booked.sold)
      and @notices.moves_told.size < 2
    :moved(_, next) => if next is some(at) { at == coming and is_none_due }
    :on_break(news, _) => not schedule.calendar.has_release(@next_week)
      and is_none_due
      and @booked.sold == @episodes.size
      and news.next == coming.map(at => time.Timestamp.of(at))
  }
}
