// What readers are told besides announcements, and the rules for when. A notice is worked out
// afresh from each list, so that one which is no longer true is never sent.
part of ledger

pub type Notice = on_sale(episode: Int)

// What a ledger remembers for its notices.
pub type Notices {
  // The episodes that the keeper has asked to sell, and still owes a notice for.
  pub readonly sales: List<Int> = [],
}

pub Notices is Json

// This has to be saved before the step is taken, since a crash or a lost reply would hide what it
// did.
pub fn Ledger.note_request(edit self, step: Step, schedule: Schedule) {
  if step is :sell(episode) and schedule.calendar.notices { @notices.sales.push_unique(episode) }
}

// Goes back to what was remembered before a request that had no effect.
pub fn Ledger.forget_request(edit self, earlier: Notices) { @notices = earlier }

pub fn Ledger.note_acceptance(edit self, notice: Notice) {
  match notice {
    :on_sale(episode) => @notices.sales.retain(owed => owed != episode)
  }
}

// Drops what's owed but can never be sent.
pub fn Ledger.review_notices(edit self, schedule: Schedule) {
  @notices.sales = @notices.sales.filter(episode => {
    schedule.calendar.notices
      and @episodes.size <= episode <= @booked.sold
      and @episodes.get(episode - 1) is not some(:free)
  })
}

fn Ledger.sale_notice(self, shelf: Shelf) -> Notice? {
  newest = shelf.episodes.size
  is_paid = shelf.episodes.last() is some(:paid(_))
  if is_paid and @notices.sales.has(newest) { :on_sale(newest) } else { none }
}

// Returns the notices that are true and still to be sent, in the order that they go.
pub fn Ledger.owed_notices(self, shelf: Shelf, schedule: Schedule) -> List<Notice> {
  var owed = List<Notice>()
  if not schedule.calendar.notices { return owed }
  if @sale_notice(shelf) is some(notice) { owed.push(notice) }
  owed
}
