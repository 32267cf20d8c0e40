// A visit, which brings one series up to date.
part of keeper

// The work on one series, from reading its files until nothing more can be done.
type Visit {
  series: Text,
  schedule: Schedule,
  ledger: Ledger,
  saved: Ledger?,
  // The gist of each step that was tried, with what to report if it hasn't taken effect.
  attempts: Map<Step, LogLine> = Map(),
  checked: Action? = none,          // the one whose panels arrived just before the latest list
  passed_over: BackIssues? = none,  // logged once their release is saved
  is_upload_late: Bool = false,     // a release was found to be waiting for one
}

// What a visit couldn't do, and how long it is until the series' next change.
pub data Outcome { problems: List<LogLine>, next_change: Duration? = none }

// Does all that's due. The storefront is read again after every step, so a step is judged by what
// it changed and not by its reply. rules.stet spells out the claims.
pub fn Keeper.tend(self, series: Str) -> Outcome {
  claim before Folder.ledger(_, name) { name == series }
  claim before Storefront.shelf(_, name) { name == series }
  claim before Storefront.sell(_, name, episode, upload, paid_days) {
    name == series and may_sell(series, episode, upload, paid_days)
  }

  claim before Storefront.make_free(_, name, episode) {
    name == series and may_free(series, episode)
  }

  claim before Announcer.announce(_, name, episode) {
    name == series and may_announce(series, episode)
  }

  claim before Announcer.notify(_, name, notice) {
    name == series and may_notify(series, notice, @local)
  }

  claim before Folder.save_ledger(_, name, ledger) {
    name == series
      and may_save(series, ledger, @local, Keeper.checked_upload failed Incomplete { .. })
  }

  claim if succeeds { may_end(series, result, @local) }

  schedule = Schedule { calendar: @folder.calendar(series), local: @local }
  saved = @folder.ledger(series)
  var shelf = @storefront.shelf(series)
  var visit = Visit { series, ledger: saved else Ledger.adopt(shelf, schedule), schedule, saved }
  loop {
    invariant visit.series == series and identical(visit.schedule.local, @local)
    invariant is_latest_list(series, shelf)
    invariant visit.is_saved_or_new(shelf)
    invariant remembers_all_but(visit.ledger, shelf)
    invariant invents_no_free_episode(visit.ledger)
    invariant if visit.checked is some(action) { has_checked(series, action) }

    // An editor may have changed the calendar during the last step, or its downloads.
    visit.schedule.calendar = @folder.calendar(series)
    visit.ledger.take_in(shelf, visit.schedule)
    visit.save(@folder)

    step = visit.next_step(shelf) else return visit.outcome(shelf)
    spec was = visit.ledger
    prove is_saved(was) and not was.lacks_back_issues(shelf)
    prove if step is :notify(notice) { was.bears_out(notice, shelf, visit.schedule) }
    visit.advance(self, step, shelf.as_of)
    prove visit.ledger.books_only_due(was, shelf, visit.schedule)
    prove settles_rightly(visit.ledger, was, visit.schedule, shelf.as_of)
    prove keeps_owed(visit.ledger, was)
    prove if visit.ledger.booked.sold > was.booked.sold {
      has_calendar_for_sale(series, visit.ledger.booked.sold)
    }

    // What the step did to the ledger is saved now, in case the storefront can't be read again.
    visit.save(@folder)
    shelf = @storefront.shelf(series)
    visit.log_if_shown(step, shelf)
  }
}

fn Visit.save(edit self, folder: Folder) {
  if @saved == @ledger { return }
  folder.save_ledger(@series, @ledger)
  @saved = @ledger
  if @passed_over.take() is some(run) {
    episodes: LogLine = "episodes {run.first} to {run.last}"
    except: LogLine = if run.owed.is_empty() { "" } else { ", except for {run.owed}" }
    log(@series, "{episodes} are free already, so they're passed over as back issues{except}")
  }
}

// A step that has just been checked comes first, if the ledger still calls for it. Any other is
// only tried once in a visit.
fn Visit.next_step(self, shelf: Shelf) -> Step? {
  steps = @ledger.steps(shelf, @schedule)
  if @checked is some(action) and steps.has(action.step()) { return action.step() }
  if steps.first_where(step => @attempt_at(step) is none) is some(step) { return step }
  copy try @notice_steps(shelf).first_where(step => @attempt_at(step) is none)
}

fn Visit.note_attempt(edit self, step: Step, reason: LogLine) { @attempts[step.gist()] = reason }

fn Visit.attempt_at(self, step: Step) -> read LogLine? { @attempts.get(step.gist()) }

fn Visit.notice_steps(self, shelf: Shelf) -> List<Step> {
  @ledger.owed_notices(shelf, @schedule, @is_upload_late).map(notice => Step.notify(notice))
}

fn Visit.outcome(self, shelf: Shelf) -> Outcome {
  claim if result.problems.is_empty() {
    @ledger.episodes.size <= shelf.episodes.size and @ledger.steps(shelf, @schedule).is_empty()
  }

  var problems = List<LogLine>()
  if shelf.episodes.size < @ledger.episodes.size {
    problems.push("the storefront has lost episode {shelf.episodes.size + 1}, so releases are held")
  }

  for step in @ledger.steps(shelf, @schedule) + @notice_steps(shelf) {
    reason = @attempt_at(step) else panic("a visit only ends once every step has been tried")
    problems.push("can't {describe(step)}: {reason}")
  }

  events = forecast.coming_events(@ledger, @schedule, shelf.as_of)
  next = events.first_where(event => event.at > shelf.as_of)
  Outcome { problems, next_change: next.map(event => event.at - shelf.as_of) }
}

table describe(step: Step) -> LogLine {
  :restore(episode)  => "make episode {episode} free again"
  :sell(episode)     => "put episode {episode} on sale"
  :free(episode)     => "make episode {episode} free"
  :announce(episode) => "announce episode {episode}"
  :book(_, _)        => "start the release that's due"
  :notify(notice)    => "tell readers {news_in(notice)}"
}

fn news_in(notice: Notice) -> LogLine {
  match notice {
    :on_sale(episode) => "that episode {episode} is on sale"
    :late(due, _) => "that the release of {time.Timestamp.of(due)} is late"
    :moved(due, _) => "that the release of {time.Timestamp.of(due)} has moved"
    :on_break(news, _) => if news.next is some(next) {
      "of a break until {next}"
    } else {
      "of a break with no end"
    }
  }
}
