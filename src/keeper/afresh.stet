// The command `afresh`.
part of keeper

// Gives up the series' missed releases, and returns its next release time.
pub fn Keeper.start_afresh(self, series: Str) -> Moment? {
  // It sells, frees and sends nothing, and touches no other series.
  claim never uses network except [Storefront.shelf]
  claim before Folder.ledger(_, name) { name == series }
  claim before Folder.save_ledger(_, name, _) { name == series }

  // It only saves once it has read all that it needs, and then forgets nothing. The one other save
  // puts back what it loaded, after that one has failed.
  claim before Folder.save_ledger(_, _, ledger) {
    if Folder.save_ledger called {
      Folder.save_ledger failed _ and any Folder.ledger returned loaded { loaded == ledger }
    } else {
      last Folder.calendar(_, series) returned _
        and last Storefront.shelf(_, series) returned shelf
        and ledger.episodes.size == shelf.episodes.size
        and remembers_all(ledger)
    }
  }

  claim if succeeds {
    last Folder.calendar(_, series) returned written
      and last Storefront.shelf(_, series) returned shelf
      and last Folder.ledger returned loaded
      and last Folder.save_ledger(_, _, fresh) returned _
      and fresh.has_none_to_make_up(
        loaded else Ledger.adopt(shelf, Schedule { calendar: written, local: @local }),
        Schedule { calendar: written, local: @local },
        shelf.as_of,
      )
      and if loaded is some(was) { fresh.loses_no_announcement(was) }
  }

  schedule = Schedule { calendar: @folder.calendar(series), local: @local }
  saved = @folder.ledger(series)
  shelf = @storefront.shelf(series)
  var ledger = copy saved else Ledger.adopt(shelf, schedule)
  if shelf.episodes.size < ledger.episodes.size {
    fail error.other("the storefront has lost episode {shelf.episodes.size + 1}")
  }

  ledger.start_afresh(shelf, schedule)
  @folder.save_ledger(series, ledger) catch e {
    @folder.put_back_ledger(series, saved) catch _ {
      fail error.other("its file in state/ may have changed, so run this again: {e}")
    }

    fail e
  }

  ledger.next_release_time(schedule)
}
