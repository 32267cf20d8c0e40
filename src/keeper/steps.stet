// How a visit checks one step, and takes it.
part of keeper

// A step that has all it needs to be taken, which for a sale is its upload. Only `Keeper.prepare`
// makes one.
type Action =
  | restore(episode: Int)
  | sell(episode: Int, upload: Episode)
  | free(episode: Int)
  | announce(episode: Int)
  | book(week: Week, for_sale: Int?)
  | notify(Notice)

table Action.step(self) -> Step {
  :restore(episode)     => :restore(episode)
  :sell(episode, _)     => :sell(episode)
  :free(episode)        => :free(episode)
  :announce(episode)    => :announce(episode)
  :book(week, for_sale) => :book(week, for_sale)
  :notify(notice)       => :notify(notice)
}

type Prepared =
  | ready(Action)    // it has no panels to check
  | checked(Action)  // that can take minutes, so it has to wait for a newer list and calendar
  | not_late         // it was to tell of a late upload, which has come or may have

// Fetches the panels of the episode that this step is about.
fn Keeper.prepare(self, series: Str, step: Step) -> Prepared {
  match step {
    :restore(episode) => :ready(:restore(episode))
    :book(week, none) => :ready(:book(week, none))
    :book(week, some(episode)) => {
      _ = @checked_upload(series, episode)
      :checked(:book(week, episode))
    }
    :sell(episode) => :checked(:sell(episode, @checked_upload(series, episode)))
    :free(episode) => {
      _ = @checked_episode(series, episode, :staff)
      :checked(:free(episode))
    }
    :announce(episode) => {
      @check_before_telling(series, episode, :reader)
      :checked(:announce(episode))
    }
    :notify(notice) => match notice {
      :on_sale(episode) => {
        @check_before_telling(series, episode, :staff)
        :checked(:notify(notice))
      }
      // The upload may have come while the steps since its release was tried were being taken.
      :late(_, awaited) => if @lacks_upload(series, awaited) {
        :checked(:notify(notice))
      } else {
        :not_late
      }
      :moved(_, _) | :on_break(_, _) => :ready(:notify(notice))
    }
  }
}

// Takes the step if it has just been checked or needs no check, and otherwise checks it.
fn Visit.advance(edit self, keeper: Keeper, step: Step, now: Moment) {
  claim keeps_history(old @ledger, @ledger) and @ledger.episodes == old @ledger.episodes
  claim @ledger.booked == old @ledger.booked and @ledger.next_week >= old @ledger.next_week
    or step is :book(week, for_sale)
      and (for_sale is none or (old @checked) is some(action) and action.step() == step)
      and @ledger.next_week == week + 1
      and @ledger.books_one(old @ledger, @schedule, now)
      and @ledger.booked.sold
        == ((old @ledger).next_for_sale(week, @schedule, now) else old @ledger.booked.sold)
  claim settles_rightly(@ledger, old @ledger, @schedule, now)
  claim keeps_owed(@ledger, old @ledger)

  if @checked.take() is some(action) and action.step() == step {
    @attempt(keeper, action, now)
    return
  }

  prepared = keeper.prepare(@series, step) catch e {
    @note_attempt(step, "{e}")
    if e is Incomplete(_) and step is :book(_, _) | :sell(_) { @wait_for_upload(now, "{e}") }
    return
  }

  match prepared {
    :ready(action) => @attempt(keeper, action, now)
    :checked(action) => {
      @checked = action

      // A notice gives way to any step that the next list calls for, and is then checked again.
      if step is not :notify(_) {
        @note_attempt(step, "the series changed while its panels were downloading")
      }
    }
    :not_late => @is_upload_late = false
  }
}

fn Visit.attempt(edit self, keeper: Keeper, action: Action, now: Moment) {
  claim keeps_history(old @ledger, @ledger) and @ledger.episodes == old @ledger.episodes
  claim @ledger.booked == old @ledger.booked and @ledger.next_week == old @ledger.next_week
    or action is :book(week, _)
      and @ledger.next_week == week + 1
      and @ledger.books_one(old @ledger, @schedule, now)
      and @ledger.booked.sold
        == ((old @ledger).next_for_sale(week, @schedule, now) else old @ledger.booked.sold)
  claim settles_rightly(@ledger, old @ledger, @schedule, now)
  claim keeps_owed(@ledger, old @ledger)

  step = action.step()
  earlier = @ledger.notices
  @ledger.note_request(step, @schedule)
  @save(keeper.folder)

  @note_attempt(step, "the storefront accepted the change, but doesn't show it")
  @perform(keeper, action, now) catch e {
    @note_attempt(step, "{e}")
    is_in_doubt = e is error.Error(failure) and not failure.had_no_effect()
    if not is_in_doubt { @ledger.forget_request(earlier) }
  }
}

fn Visit.perform(edit self, keeper: Keeper, action: Action, now: Moment) {
  match action {
    :book(week, _) => @passed_over = @ledger.book(week, @schedule, now)
    :sell(episode, upload) => {
      keeper.storefront.sell(@series, episode, upload, @schedule.calendar.paid_days)
    }
    :free(episode) | :restore(episode) => keeper.storefront.make_free(@series, episode)
    :announce(episode) => {
      keeper.announcer.announce(@series, episode)
      @ledger.note_announcement(episode)
      log(@series, "episode {episode} is announced")
    }
    :notify(notice) => {
      keeper.announcer.notify(@series, notice)
      @ledger.note_acceptance(notice)
      log(@series, "readers are told {news_in(notice)}")
    }
  }
}

// A release is waiting for a late upload, so this gives up any weeks whose grace has run out.
fn Visit.wait_for_upload(edit self, now: Moment, reason: LogLine) {
  @is_upload_late = true
  week = @ledger.next_week
  @ledger.postpone(@schedule, now)
  if @ledger.next_week != week { log(@series, "later dates have moved, as {reason}") }
}

fn Visit.log_if_shown(self, step: Step, shelf: Shelf) {
  match step {
    :sell(episode) if episode <= shelf.episodes.size => log(@series, "episode {episode} is on sale")
    :free(episode) if shelf.is_free(episode) => log(@series, "episode {episode} is free")
    :restore(episode) if shelf.is_free(episode) => {
      log(@series, "episode {episode} had gone back to paid, and is free again")
    }
    else => {}
  }
}
