// What readers are told besides announcements, and the rules for when. A notice is worked out
// afresh from each list, so that one which is no longer true is never sent.
part of ledger

// How overdue a release has to be before readers hear that it's late.
const late_after = 1h

pub type Notice =
  | on_sale(episode: Int)
  | late(due: Moment, awaited: Int)  // the episode whose upload it's waiting for

// What a ledger remembers for its notices.
pub type Notices {
  // The episodes that the keeper has asked to sell, and still owes a notice for.
  pub readonly sales: List<Int> = [],
  // The time of the release that's booked, until the storefront shows its sale.
  pub readonly begun: Moment? = none,
  // No `late` is owed for a release that was due at this time or before.
  pub readonly late_through: Moment? = none,
}

pub Notices is Json

fn Notices.note_booking(edit self, due: Moment?) { @begun = due }

// This has to be saved before the step is taken, since a crash or a lost reply would hide what it
// did.
pub fn Ledger.note_request(edit self, step: Step, schedule: Schedule) {
  if step is :sell(episode) and schedule.calendar.notices { @notices.sales.push_unique(episode) }
}

// Goes back to what was remembered before a request that had no effect.
pub fn Ledger.forget_request(edit self, earlier: Notices) { @notices = earlier }

pub fn Ledger.note_acceptance(edit self, notice: Notice) {
  match notice {
    :on_sale(episode) => @notices.sales.retain(owed => owed != episode)
    :late(due, _) => @notices.late_through = due
  }
}

fn Ledger.owes_sale(self) -> Bool { @booked.sold > @episodes.size }

// Notes a release that has been made, and drops what's owed but can never be sent.
pub fn Ledger.review_notices(edit self, schedule: Schedule) {
  if @notices.begun is not none and not @owes_sale() { @notices.begun = none }

  @notices.sales = @notices.sales.filter(episode => {
    schedule.calendar.notices
      and @episodes.size <= episode <= @booked.sold
      and @episodes.get(episode - 1) is not some(:free)
  })
}

fn Ledger.sale_notice(self, shelf: Shelf) -> Notice? {
  newest = shelf.episodes.size
  is_paid = shelf.episodes.last() is some(:paid(_))
  if is_paid and @notices.sales.has(newest) { :on_sale(newest) } else { none }
}

// Returns the time of the latest release that's waiting for an episode, and that episode. A sale
// that's owed holds back its own release, and the next one too.
fn Ledger.waiting_release(self, schedule: Schedule, now: Moment) -> (Moment, Int)? {
  if schedule.next_release(@next_week) is some(next) and next.at <= now {
    if @owes_sale() { return (next.at, @booked.sold) }
    return (next.at, try @next_for_sale(next.week, schedule, now))
  }

  if @owes_sale() { (try @notices.begun, @booked.sold) } else { none }
}

fn Ledger.late_notice(self, schedule: Schedule, now: Moment) -> Notice? {
  (due, awaited) = try @waiting_release(schedule, now)
  is_told = @notices.late_through is some(through) and due <= through
  if due + late_after <= now and not is_told { :late(due, awaited) } else { none }
}

// Returns the notices that are still to be sent, in the order that they go.
pub fn Ledger.owed_notices(
  self,
  shelf: Shelf,
  schedule: Schedule,
  is_upload_late: Bool,
) -> List<Notice> {
  var owed = List<Notice>()
  if not schedule.calendar.notices { return owed }
  if @sale_notice(shelf) is some(notice) { owed.push(notice) }
  if is_upload_late and @late_notice(schedule, shelf.as_of) is some(notice) { owed.push(notice) }
  owed
}
