// A visit, which brings one series up to date.
part of keeper

// The work on one series, from reading its files until nothing more can be done.
type Visit {
  series: Text,
  schedule: Schedule,
  ledger: Ledger,
  saved: Ledger?,
  // The gist of each step that was tried, with what to report if it hasn't taken effect.
  attempts: Map<Step, LogLine> = Map(),
  checked: Action? = none,          // the one whose panels arrived just before the latest list
  passed_over: BackIssues? = none,  // logged once their release is saved
  is_upload_late: Bool = false,     // a release was found to be waiting for one
}

// What a visit couldn't do, and how long it is until the series' next change.
pub data Outcome { problems: List<LogLine>, next_change: Duration? = none }

// Does all that's due. The storefront is read again after every step, so a step is judged by what
// it changed and not by its reply.
pub fn Keeper.tend(self, series: Str) -> Outcome {
  // The other claims are all about this series' own ledger and list.
  claim before Folder.ledger(_, name) { name == series }
  claim before Storefront.shelf(_, name) { name == series }

  // Only the episode after the storefront's newest is sold, and only if the ledger has never seen
  // it.
  claim before Storefront.sell(_, name, episode, _, _) {
    last Storefront.shelf(_, name) returned shelf and episode == shelf.episodes.size + 1
  }

  claim before Storefront.sell(_, _, episode, _, _) {
    every Folder.ledger returned loaded {
      if loaded is some(known) { episode > known.episodes.size }
    }
  }

  claim before Storefront.sell(_, _, episode, _, _) {
    every Storefront.shelf returned seen { episode > seen.episodes.size }
  }

  // What's sold is that episode's own upload, whose panels were just checked.
  claim before Storefront.sell(_, _, episode, sold, _) { is_checked_upload(series, episode, sold) }

  // Buyers are promised the period that's in this series' own calendar.
  claim before Storefront.sell(_, name, _, _, paid_days) {
    name == series
      and last Folder.calendar(_, series) returned written
      and paid_days == written.paid_days
  }

  // Nothing is sold past the last episode, as the calendar has it now.
  claim before Storefront.sell(_, _, episode, _, _) {
    last Folder.calendar(_, series) returned written
      and episode <= (written.last_episode else episode)
  }

  // However long an episode's panels took, its sale goes by a calendar that's newer, and so does
  // the save that begins its release.
  claim before Storefront.sell(_, _, episode, _, _) { has_calendar_for_sale(series, episode) }
  claim before Folder.save_ledger(_, _, record) {
    is_new_series()
      or last Storefront.shelf(_, series) returned shelf and any was: Ledger {
        is_saved(was)
          and if record.booked.sold > max(was.booked.sold, shelf.episodes.size) {
            has_calendar_for_sale(series, record.booked.sold)
          }
      }
  }

  // A visit never leaves the series waiting for a sale that's past its last episode.
  claim if succeeds {
    last Folder.calendar(_, series) returned written
      and any record: Ledger { is_saved(record) and record.owes_no_sale_past_end(written) }
  }

  // An episode is freed only in its turn, and once every promise that was seen for it is over, in
  // this visit or an earlier one. The exception is an episode that has been free already.
  claim before Storefront.make_free(_, name, episode) {
    name == series
      and last Storefront.shelf(_, series) returned shelf
      and (has_been_free(episode)
        or is_ready_to_free(shelf, episode) and has_outlasted_promises(episode, shelf.as_of))
  }

  // An episode's panels are checked again before it first becomes free.
  claim before Storefront.make_free(_, _, episode) {
    has_been_free(episode) or has_checked_panels(series, episode)
  }

  // An announcement waits until the panels are checked, and a reader has since been given them all.
  claim before Announcer.announce(_, _, episode) {
    has_checked_panels(series, episode) and has_shown_reader_all(series, episode)
  }

  // However long the panels took, the list that a freeing or an announcement goes by is newer.
  claim before Storefront.make_free(_, _, _) { is_listed_since_panels() }
  claim before Announcer.announce(_, _, _) { is_listed_since_panels() }

  // Nothing is sold or freed until its release has been booked and saved.
  claim before Storefront.sell(_, _, episode, _, _) {
    any record: Ledger { is_saved(record) and episode <= record.booked.sold }
  }

  claim before Storefront.make_free(_, _, episode) {
    any record: Ledger {
      is_saved(record) and (episode <= record.booked.freed or record.was_free(episode))
    }
  }

  // A release is only booked once it's due, and a series that's adopted has none outstanding.
  claim before Folder.save_ledger(_, _, record) {
    last Storefront.shelf(_, series) returned shelf
      and last Folder.calendar(_, series) returned written
      and if is_new_series() {
        record.owes_nothing(shelf)
      } else {
        any was: Ledger {
          is_saved(was)
            and if was.lacks_back_issues(shelf) {
              record.owes_nothing(shelf)
            } else {
              record.books_only_due(was, shelf, Schedule { calendar: written, local: @local })
            }
        }
      }
  }

  // A release is never dropped, unless an upload is missing or faulty, an edit has backdated it,
  // the staff have made it, or the series is being adopted.
  claim before Folder.save_ledger(_, _, record) {
    is_new_series()
      or Keeper.checked_upload failed Incomplete { .. }
      or last Storefront.shelf(_, series) returned shelf
        and last Folder.calendar(_, series) returned written
        and any was: Ledger {
          is_saved(was)
            and (was.lacks_back_issues(shelf)
              or record.loses_no_release(was, shelf, Schedule { calendar: written, local: @local }))
        }
  }

  // Nor can a save make a release that's owed look backdated, which would let the next one drop it.
  claim before Folder.save_ledger(_, _, record) {
    is_new_series()
      or last Folder.calendar(_, series) returned written and any was: Ledger {
        is_saved(was)
          and record.backdates_no_release(was, Schedule { calendar: written, local: @local })
      }
  }

  // A week that has been passed over only comes back for a time that no visit has seen go by.
  claim before Folder.save_ledger(_, _, record) {
    is_new_series()
      or last Storefront.shelf(_, series) returned shelf
        and last Folder.calendar(_, series) returned written
        and any was: Ledger {
          is_saved(was)
            and record.reopens_only_unseen(
              was,
              Schedule { calendar: written, local: @local },
              shelf.as_of,
            )
        }
  }

  // If a visit reports no problem, it has left nothing undone.
  claim if succeeds and result.problems.is_empty() {
    last Storefront.shelf(_, series) returned shelf
      and last Folder.calendar(_, series) returned written
      and any record: Ledger {
        is_saved(record)
          and record.is_up_to_date(shelf, Schedule { calendar: written, local: @local })
      }
  }

  // Episodes are announced in number order, once they're released and listed as free.
  claim before Announcer.announce(_, name, episode) {
    name == series
      and last Storefront.shelf(_, series) returned shelf
      and shelf.is_free(episode)
      and any record: Ledger { is_saved(record) and record.is_next_to_announce(episode) }
  }

  // An episode is settled if its release passes over it, and otherwise only once the announcer has
  // accepted it.
  claim before Folder.save_ledger(_, _, record) {
    is_new_series()
      or last Storefront.shelf(_, series) returned shelf
        and last Folder.calendar(_, series) returned written
        and any was: Ledger {
          is_saved(was)
            and (was.lacks_back_issues(shelf)
              or settles_rightly(
                record,
                was,
                Schedule { calendar: written, local: @local },
                shelf.as_of,
              ))
        }
  }

  // An announcement that's owed stays owed until the announcer has accepted it.
  claim before Folder.save_ledger(_, _, record) {
    is_new_series() or any was: Ledger { is_saved(was) and keeps_owed(record, was) }
  }

  // A notice is only sent while they're on, and is true by the latest calendar and list.
  claim before Announcer.notify(_, name, notice) {
    name == series
      and last Storefront.shelf(_, series) returned shelf
      and last Folder.calendar(_, series) returned written
      and written.notices
      and any record: Ledger {
        is_saved(record)
          and record.bears_out(notice, shelf, Schedule { calendar: written, local: @local })
      }
  }

  // Nobody is told of a sale that they can't buy and read, or of an upload as late once it has
  // come.
  claim before Announcer.notify(_, _, notice) { has_checked_for(series, notice) }

  // A visit saves all that it has seen before it ends.
  claim if succeeds {
    any record: Ledger { is_saved(record) and remembers_all(record) }
  }

  // A save keeps all that was loaded, and all that the storefront has shown since.
  claim before Folder.save_ledger(_, name, record) { name == series and remembers_all(record) }

  schedule = Schedule { calendar: @folder.calendar(series), local: @local }
  saved = @folder.ledger(series)
  var shelf = @storefront.shelf(series)
  var visit = Visit { series, ledger: saved else Ledger.adopt(shelf, schedule), schedule, saved }
  loop {
    invariant visit.series == series
      and last Storefront.shelf(_, series) returned latest
      and latest == shelf
    invariant identical(visit.schedule.local, @local)
    invariant if visit.saved is some(record) {
      record == visit.ledger and is_saved(record)
    } else {
      is_new_series() and visit.ledger.owes_nothing(shelf)
    }

    invariant every Folder.ledger returned loaded {
      if loaded is some(known) { keeps_history(known, visit.ledger) }
    }

    invariant every Storefront.shelf returned seen { seen == shelf or visit.ledger.remembers(seen) }

    invariant every episode in 1..=visit.ledger.episodes.size {
      if visit.ledger.was_free(episode) { has_been_free(episode) }
    }

    invariant is_listed_since_panels()
    invariant if visit.checked is some(action) { has_checked(series, action) }

    // An editor may have changed the calendar during the last step, or its downloads.
    visit.schedule.calendar = @folder.calendar(series)
    visit.ledger.take_in(shelf, visit.schedule)
    visit.save(@folder)

    step = visit.next_step(shelf) else return visit.outcome(shelf)
    spec was = visit.ledger
    prove is_saved(was) and not was.lacks_back_issues(shelf)
    visit.advance(self, step, shelf.as_of)
    prove visit.ledger.books_only_due(was, shelf, visit.schedule)
    prove settles_rightly(visit.ledger, was, visit.schedule, shelf.as_of)
    prove keeps_owed(visit.ledger, was)
    prove if visit.ledger.booked.sold > was.booked.sold {
      has_calendar_for_sale(series, visit.ledger.booked.sold)
    }

    // What the step did to the ledger is saved now, in case the storefront can't be read again.
    visit.save(@folder)
    shelf = @storefront.shelf(series)
    visit.log_if_shown(step, shelf)
  }
}

fn Visit.save(edit self, folder: Folder) {
  if @saved == @ledger { return }
  folder.save_ledger(@series, @ledger)
  @saved = @ledger
  if @passed_over.take() is some(run) {
    episodes: LogLine = "episodes {run.first} to {run.last}"
    except: LogLine = if run.owed.is_empty() { "" } else { ", except for {run.owed}" }
    log(@series, "{episodes} are free already, so they're passed over as back issues{except}")
  }
}

// A step that has just been checked comes first, if the ledger still calls for it. Any other is
// only tried once in a visit.
fn Visit.next_step(self, shelf: Shelf) -> Step? {
  steps = @ledger.steps(shelf, @schedule)
  if @checked is some(action) and steps.has(action.step()) { return action.step() }
  if steps.first_where(step => @attempt_at(step) is none) is some(step) { return step }
  copy try @notice_steps(shelf).first_where(step => @attempt_at(step) is none)
}

fn Visit.note_attempt(edit self, step: Step, reason: LogLine) { @attempts[step.gist()] = reason }

fn Visit.attempt_at(self, step: Step) -> read LogLine? { @attempts.get(step.gist()) }

fn Visit.notice_steps(self, shelf: Shelf) -> List<Step> {
  @ledger.owed_notices(shelf, @schedule, @is_upload_late).map(notice => Step.notify(notice))
}

fn Visit.outcome(self, shelf: Shelf) -> Outcome {
  claim if result.problems.is_empty() {
    @ledger.episodes.size <= shelf.episodes.size and @ledger.steps(shelf, @schedule).is_empty()
  }

  var problems = List<LogLine>()
  if shelf.episodes.size < @ledger.episodes.size {
    problems.push("the storefront has lost episode {shelf.episodes.size + 1}, so releases are held")
  }

  for step in @ledger.steps(shelf, @schedule) + @notice_steps(shelf) {
    reason = @attempt_at(step) else panic("a visit only ends once every step has been tried")
    problems.push("can't {describe(step)}: {reason}")
  }

  events = forecast.coming_events(@ledger, @schedule, shelf.as_of)
  next = events.first_where(event => event.at > shelf.as_of)
  Outcome { problems, next_change: next.map(event => event.at - shelf.as_of) }
}

table describe(step: Step) -> LogLine {
  :restore(episode)  => "make episode {episode} free again"
  :sell(episode)     => "put episode {episode} on sale"
  :free(episode)     => "make episode {episode} free"
  :announce(episode) => "announce episode {episode}"
  :book(_, _)        => "start the release that's due"
  :notify(notice)    => "tell readers {news_in(notice)}"
}

fn news_in(notice: Notice) -> LogLine {
  match notice {
    :on_sale(episode) => "that episode {episode} is on sale"
    :late(due, _) => "that the release of {time.Timestamp.of(due)} is late"
    :moved(due, _) => "that the release of {time.Timestamp.of(due)} has moved"
    :on_break(news, _) => if news.next is some(next) {
      "of a break until {next}"
    } else {
      "of a break with no end"
    }
  }
}
