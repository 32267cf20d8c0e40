// What a visit may do, and when. `Keeper.tend` is proved to keep these rules.
part of keeper

// ## The rules

spec fn may_sell(series: Str, episode: Int, upload: Episode, paid_days: Int) -> Bool {
  last Storefront.shelf(_, series) returned shelf
    and last Folder.calendar(_, series) returned written
    // It's the episode after the storefront's newest, and has never been seen there.
    and episode == shelf.episodes.size + 1
    and (every Storefront.shelf returned seen { episode > seen.episodes.size })
    and (every Folder.ledger returned loaded {
      if loaded is some(known) { episode > known.episodes.size }
    })
    // What's sold is that episode's own upload, whose panels were just checked.
    and is_checked_upload(series, episode, upload)
    // However long they took, the sale goes by a calendar that's newer.
    and has_calendar_for_sale(series, episode)
    and paid_days == written.paid_days
    and episode <= (written.last_episode else episode)
    // Its release has been booked and saved.
    and any ledger: Ledger { is_saved(ledger) and episode <= ledger.booked.sold }
}

spec fn may_free(series: Str, episode: Int) -> Bool {
  last Storefront.shelf(_, series) returned shelf
    and is_listed_since_panels()
    // Unless it has been free already, it's the oldest that's paid, its panels have been checked
    // again, and every promise that was seen for it is over, in this visit or an earlier one.
    and (has_been_free(episode)
      or is_ready_to_free(shelf, episode)
        and has_checked_panels(series, episode)
        and has_outlasted_promises(episode, shelf.as_of))
    // Its release has been booked and saved.
    and any ledger: Ledger {
      is_saved(ledger) and (episode <= ledger.booked.freed or ledger.was_free(episode))
    }
}

spec fn may_announce(series: Str, episode: Int) -> Bool {
  last Storefront.shelf(_, series) returned shelf
    // Its panels have been checked. Since then, a reader has been given them all, and it has been
    // listed as free.
    and has_checked_panels(series, episode)
    and has_shown_reader_all(series, episode)
    and is_listed_since_panels()
    and shelf.is_free(episode)
    // Episodes are announced in number order, once they're released.
    and any ledger: Ledger { is_saved(ledger) and ledger.is_next_to_announce(episode) }
}

spec fn may_notify(series: Str, notice: Notice, local: zone.Zone) -> Bool {
  last Storefront.shelf(_, series) returned shelf
    and last Folder.calendar(_, series) returned written
    and written.notices
    // Nobody is told of a sale that they can't buy and read, or of an upload as late once it has
    // come.
    and has_checked_for(series, notice)
    // It's true by the latest calendar and list.
    and any ledger: Ledger {
      is_saved(ledger) and ledger.bears_out(notice, shelf, Schedule { calendar: written, local })
    }
}

spec fn may_save(
  series: Str,
  ledger: Ledger,
  local: zone.Zone,
  has_found_late_upload: Bool,
) -> Bool {
  last Storefront.shelf(_, series) returned shelf
    and last Folder.calendar(_, series) returned written
    and remembers_all(ledger)
    and if is_new_series() {
      ledger.owes_nothing(shelf)
    } else {
      any was: Ledger {
        is_saved(was)
          and may_follow(
            series,
            ledger,
            was,
            shelf,
            Schedule { calendar: written, local },
            has_found_late_upload,
          )
      }
    }
}

// This ledger may be saved in place of `was`.
spec fn may_follow(
  series: Str,
  ledger: Ledger,
  was: Ledger,
  shelf: Shelf,
  schedule: Schedule,
  has_found_late_upload: Bool,
) -> Bool {
  keeps_owed(ledger, was)
    // However long an episode's panels took, its release is begun by a calendar that's newer.
    and (if ledger.booked.sold > max(was.booked.sold, shelf.episodes.size) {
      has_calendar_for_sale(series, ledger.booked.sold)
    })
    // A release that's owed can't be made to look backdated, which would let the next save drop it.
    and ledger.backdates_no_release(was, schedule)
    and ledger.reopens_only_unseen(was, schedule, shelf.as_of)
    // A series that's adopted has no release outstanding. Any other only books one once it's due,
    // and only gives one up for an upload that's missing or faulty.
    and if was.lacks_back_issues(shelf) {
      ledger.owes_nothing(shelf)
    } else {
      ledger.books_only_due(was, shelf, schedule)
        and (has_found_late_upload or ledger.loses_no_release(was, shelf, schedule))
        and settles_rightly(ledger, was, schedule, shelf.as_of)
    }
}

// A visit saves all that it has seen, and never leaves the series waiting for a sale that's past
// its last episode. If it reports no problem, it has left nothing undone.
spec fn may_end(series: Str, outcome: Outcome, local: zone.Zone) -> Bool {
  last Storefront.shelf(_, series) returned shelf
    and last Folder.calendar(_, series) returned written
    and any ledger: Ledger {
      is_saved(ledger)
        and remembers_all(ledger)
        and ledger.owes_no_sale_past_end(written)
        and if outcome.problems.is_empty() {
          ledger.is_up_to_date(shelf, Schedule { calendar: written, local })
        }
    }
}

// ## What has been saved and seen

// The next visit would load this ledger, if the keeper crashed now.
spec fn is_saved(ledger: Ledger) -> Bool {
  if Folder.save_ledger called {
    last Folder.save_ledger(_, _, saved) returned _ and saved == ledger
  } else {
    last Folder.ledger returned some(loaded) and loaded == ledger
  }
}

spec fn is_new_series() -> Bool {
  Folder.save_ledger never called and last Folder.ledger returned none
}

// It keeps all that was loaded, and all that the storefront has shown since.
spec fn remembers_all(ledger: Ledger) -> Bool {
  (every Storefront.shelf returned seen { ledger.remembers(seen) })
    and every Folder.ledger returned loaded {
      if loaded is some(known) { keeps_history(known, ledger) }
    }
}

// The storefront has shown this episode as free, in this visit or as the loaded ledger has it.
spec fn has_been_free(episode: Int) -> Bool {
  (any Storefront.shelf returned seen { seen.episodes.get(episode - 1) is some(:free) })
    or any Folder.ledger returned loaded { loaded is some(known) and known.was_free(episode) }
}

spec fn has_outlasted_promises(episode: Int, now: Moment) -> Bool {
  (every Storefront.shelf returned seen {
    if seen.episodes.get(episode - 1) is some(:paid(_, until)) { until <= now }
  })
    and every Folder.ledger returned loaded {
      if loaded is some(known) and known.episodes.get(episode - 1) is some(:paid(until)) {
        until <= now
      }
    }
}

// An announcement that's owed stays owed until the announcer has accepted it.
spec fn keeps_owed(ledger: Ledger, was: Ledger) -> Bool {
  every episode: Int {
    if was.owes_announcement(episode) and not ledger.owes_announcement(episode) {
      last Announcer.announce(_, _, accepted) returned _ and accepted == episode
    }
  }
}

// An episode is settled if its release passes over it, and otherwise only once the announcer has
// accepted it.
spec fn settles_rightly(ledger: Ledger, was: Ledger, schedule: Schedule, now: Moment) -> Bool {
  if ledger.booked.freed > was.booked.freed {
    ledger.settles_back_issues(was, schedule, now)
  } else {
    every episode: Int {
      if was.is_settled(episode) {
        ledger.is_settled(episode)
      } else if ledger.is_settled(episode) {
        last Announcer.announce(_, _, accepted) returned _ and accepted == episode
      }
    }
  }
}

// ## What has been checked

spec fn is_checked_upload(series: Str, episode: Int, upload: Episode) -> Bool {
  last Folder.upload(_, series, episode) returned uploaded
    and uploaded == upload
    and last PanelHost.check(_, episode, checked) returned _
    and checked == upload
}

// This episode's panels were the last to be downloaded, and the calendar has been read since.
spec fn has_calendar_for_sale(series: Str, episode: Int) -> Bool {
  last Keeper.checked_upload(_, series, episode) returned _
    and after PanelHost.check(_, _, _) returned _ { Folder.calendar returned _ }
}

spec fn has_checked_panels(series: Str, episode: Int) -> Bool {
  last Storefront.episode(_, series, episode) returned listed
    and last PanelHost.check(_, _, checked) returned _
    and checked.panels == listed.panels
}

spec fn has_shown_reader_all(series: Str, episode: Int) -> Bool {
  last Storefront.episode_as_reader(_, series, episode) returned seen
    and last Storefront.episode(_, series, episode) returned listed
    and seen.panels == listed.panels
    and after PanelHost.check(_, _, _) returned _ { Storefront.episode_as_reader returned _ }
}

spec fn is_listed_since_panels() -> Bool {
  after PanelHost.check(_, _, _) returned _ { Storefront.shelf returned _ }
}

// What the notice says of panels or an upload was checked, and the series has been listed since.
spec fn has_checked_for(series: Str, notice: Notice) -> Bool {
  match notice {
    :on_sale(episode) => has_checked_panels(series, episode) and is_listed_since_panels()
    :late(_, awaited) => last Keeper.lacks_upload(_, series, awaited) returned true
      and after Keeper.lacks_upload(_, _, _) returned _ { Storefront.shelf returned _ }
    :moved(_, _) | :on_break(_, _) => true
  }
}

// ## The invariants of a visit's loop

spec fn is_latest_list(series: Str, shelf: Shelf) -> Bool {
  last Storefront.shelf(_, series) returned latest and latest == shelf and is_listed_since_panels()
}

// The visit's ledger has been saved, unless it has only just adopted the series.
spec fn Visit.is_saved_or_new(self, shelf: Shelf) -> Bool {
  if @saved is some(ledger) {
    ledger == @ledger and is_saved(ledger)
  } else {
    is_new_series() and @ledger.owes_nothing(shelf)
  }
}

// As `remembers_all`, but the ledger has yet to take in this list.
spec fn remembers_all_but(ledger: Ledger, shelf: Shelf) -> Bool {
  (every Storefront.shelf returned seen { seen == shelf or ledger.remembers(seen) })
    and every Folder.ledger returned loaded {
      if loaded is some(known) { keeps_history(known, ledger) }
    }
}

spec fn invents_no_free_episode(ledger: Ledger) -> Bool {
  every episode in 1..=ledger.episodes.size {
    if ledger.was_free(episode) { has_been_free(episode) }
  }
}

// The latest downloads were this action's own.
spec fn has_checked(series: Str, action: Action) -> Bool {
  match action {
    :sell(episode, upload) => last Keeper.checked_upload(_, series, episode) returned _
      and is_checked_upload(series, episode, upload)
    :book(_, some(episode)) => last Keeper.checked_upload(_, series, episode) returned _
    :free(episode) => has_checked_panels(series, episode)
    :announce(episode) =>
      has_checked_panels(series, episode) and has_shown_reader_all(series, episode)
    :notify(notice) => has_checked_for(series, notice)
    :book(_, none) | :restore(_) => true
  }
}
