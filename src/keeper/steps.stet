// How a visit checks one step, and takes it.
part of keeper

fn needs_panels(step: Step) -> Bool {
  step is :book(_, some(_))
    | :sell(_)
    | :free(_)
    | :announce(_)
    | :notify(:on_sale(_) | :late(_, _))
}

// Fetches the panels of the episode that this step is about, and returns true if it can go ahead.
fn Visit.check(edit self, keeper: Keeper, step: Step, now: Moment) -> Bool {
  claim keeps_history(old @ledger, @ledger) and @ledger.episodes == old @ledger.episodes
  claim @ledger.booked == old @ledger.booked and @ledger.next_week >= old @ledger.next_week
  claim @ledger.announced == old @ledger.announced
    and @ledger.owed_earlier == old @ledger.owed_earlier

  // The upload may have come while the steps since its release was tried were being taken.
  if step is :notify(:late(_, awaited)) {
    @is_upload_late = keeper.lacks_upload(@series, awaited)
    return @is_upload_late
  }

  {
    if step is :book(_, some(episode)) | :sell(episode) {
      @upload = keeper.checked_upload(@series, episode)
    }

    if step is :free(episode) { _ = keeper.checked_episode(@series, episode, :staff) }
    if step is :announce(episode) { keeper.check_before_telling(@series, episode, :reader) }
    if step is :notify(:on_sale(episode)) { keeper.check_before_telling(@series, episode, :staff) }
  } catch e {
    @attempts[step] = "{e}"
    if e is Incomplete(_) and step is :book(_, _) | :sell(_) { @postpone(now, "{e}") }
    return false
  }

  // A notice gives way to any step that the next list calls for, and is then checked again.
  if step is not :notify(_) {
    @attempts[step] = "the series changed while its panels were downloading"
  }

  true
}

fn Visit.attempt(edit self, keeper: Keeper, step: Step, now: Moment) {
  claim keeps_history(old @ledger, @ledger) and @ledger.episodes == old @ledger.episodes
  claim @ledger.booked == old @ledger.booked and @ledger.next_week == old @ledger.next_week
    or step is :book(week, _)
      and @ledger.next_week == week + 1
      and @ledger.books_one(old @ledger, @schedule, now)
      and @ledger.booked.sold
        == ((old @ledger).next_for_sale(week, @schedule, now) else old @ledger.booked.sold)
  claim settles_rightly(@ledger, old @ledger, @schedule, now)
  claim keeps_owed(@ledger, old @ledger)

  earlier = @ledger.notices
  @ledger.note_request(step, @schedule)
  @save(keeper.folder)

  @attempts[step.gist()] = "the storefront accepted the change, but doesn't show it"
  @perform(keeper, step, now) catch e {
    @attempts[step.gist()] = "{e}"
    is_in_doubt = e is error.Error(failure) and not failure.had_no_effect()
    if not is_in_doubt { @ledger.forget_request(earlier) }
  }
}

fn Visit.perform(edit self, keeper: Keeper, step: Step, now: Moment) {
  match step {
    :book(week, _) => @passed_over = @ledger.book(week, @schedule, now)
    :sell(episode) => {
      upload = @upload else panic("a sale is only made once its upload has been checked")
      keeper.storefront.sell(@series, episode, upload, @schedule.calendar.paid_days)
    }
    :free(episode) | :restore(episode) => keeper.storefront.make_free(@series, episode)
    :announce(episode) => {
      keeper.announcer.announce(@series, episode)
      @ledger.note_announcement(episode)
      log(@series, "episode {episode} is announced")
    }
    :notify(notice) => {
      keeper.announcer.notify(@series, notice)
      @ledger.note_acceptance(notice)
      log(@series, "readers are told {news_in(notice)}")
    }
  }
}

fn Visit.postpone(edit self, now: Moment, reason: LogLine) {
  @is_upload_late = true
  week = @ledger.next_week
  @ledger.postpone(@schedule, now)
  if @ledger.next_week != week { log(@series, "later dates have moved, as {reason}") }
}

fn Visit.log_if_shown(self, step: Step, shelf: Shelf) {
  match step {
    :sell(episode) if episode <= shelf.episodes.size => log(@series, "episode {episode} is on sale")
    :free(episode) if shelf.is_free(episode) => log(@series, "episode {episode} is free")
    :restore(episode) if shelf.is_free(episode) => {
      log(@series, "episode {episode} had gone back to paid, and is free again")
    }
    else => {}
  }
}
