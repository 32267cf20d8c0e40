// The terms of the claims on a visit.
part of keeper

// The storefront has shown this episode as free, in this visit or as the loaded ledger has it.
spec fn has_been_free(episode: Int) -> Bool {
  (any Storefront.shelf returned seen { seen.episodes.get(episode - 1) is some(:free) })
    or any Folder.ledger returned loaded { loaded is some(known) and known.was_free(episode) }
}

spec fn has_outlasted_promises(episode: Int, now: Moment) -> Bool {
  (every Storefront.shelf returned seen {
    if seen.episodes.get(episode - 1) is some(:paid(_, until)) { until <= now }
  })
    and every Folder.ledger returned loaded {
      if loaded is some(known) and known.episodes.get(episode - 1) is some(:paid(until)) {
        until <= now
      }
    }
}

spec fn remembers_all(record: Ledger) -> Bool {
  (every Storefront.shelf returned seen { record.remembers(seen) })
    and every Folder.ledger returned loaded {
      if loaded is some(known) { keeps_history(known, record) }
    }
}

// The next visit would load this ledger, if the keeper crashed now.
spec fn is_saved(record: Ledger) -> Bool {
  if Folder.save_ledger called {
    last Folder.save_ledger(_, _, saved) returned _ and saved == record
  } else {
    last Folder.ledger returned some(loaded) and loaded == record
  }
}

spec fn is_new_series() -> Bool {
  Folder.save_ledger never called and last Folder.ledger returned none
}

spec fn has_checked_panels(series: Str, episode: Int) -> Bool {
  last Storefront.episode(_, series, episode) returned listed
    and last PanelHost.check(_, _, checked) returned _
    and checked.panels == listed.panels
}

spec fn has_shown_reader_all(series: Str, episode: Int) -> Bool {
  last Storefront.episode_as_reader(_, series, episode) returned seen
    and last Storefront.episode(_, series, episode) returned listed
    and seen.panels == listed.panels
    and after PanelHost.check(_, _, _) returned _ { Storefront.episode_as_reader returned _ }
}

spec fn is_listed_since_panels() -> Bool {
  after PanelHost.check(_, _, _) returned _ { Storefront.shelf returned _ }
}

spec fn is_checked_upload(series: Str, episode: Int, upload: Episode) -> Bool {
  last Folder.upload(_, series, episode) returned uploaded
    and uploaded == upload
    and last PanelHost.check(_, episode, checked) returned _
    and checked == upload
}

// This episode's panels were the last to be downloaded, and the calendar has been read since.
spec fn has_calendar_for_sale(series: Str, episode: Int) -> Bool {
  last Keeper.checked_upload(_, series, episode) returned _
    and after PanelHost.check(_, _, _) returned _ { Folder.calendar returned _ }
}

// What the notice says of panels or an upload was checked, and the series has been listed since.
spec fn has_checked_for(series: Str, notice: Notice) -> Bool {
  match notice {
    :on_sale(episode) => has_checked_panels(series, episode) and is_listed_since_panels()
    :late(_, awaited) => last Keeper.lacks_upload(_, series, awaited) returned true
      and after Keeper.lacks_upload(_, _, _) returned _ { Storefront.shelf returned _ }
    :moved(_, _) | :on_break(_, _) => true
  }
}

// The latest downloads were this action's own.
spec fn has_checked(series: Str, action: Action) -> Bool {
  match action {
    :sell(episode, upload) => last Keeper.checked_upload(_, series, episode) returned _
      and is_checked_upload(series, episode, upload)
    :book(_, some(episode)) => last Keeper.checked_upload(_, series, episode) returned _
    :free(episode) => has_checked_panels(series, episode)
    :announce(episode) =>
      has_checked_panels(series, episode) and has_shown_reader_all(series, episode)
    :notify(notice) => has_checked_for(series, notice)
    :book(_, none) | :restore(_) => true
  }
}

spec fn keeps_owed(record: Ledger, was: Ledger) -> Bool {
  every episode: Int {
    if was.owes_announcement(episode) and not record.owes_announcement(episode) {
      last Announcer.announce(_, _, accepted) returned _ and accepted == episode
    }
  }
}

spec fn settles_rightly(record: Ledger, was: Ledger, schedule: Schedule, now: Moment) -> Bool {
  if record.booked.freed > was.booked.freed {
    record.settles_back_issues(was, schedule, now)
  } else {
    every episode: Int {
      if was.is_settled(episode) {
        record.is_settled(episode)
      } else if record.is_settled(episode) {
        last Announcer.announce(_, _, accepted) returned _ and accepted == episode
      }
    }
  }
}
