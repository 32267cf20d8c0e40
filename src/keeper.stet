// Brings one series up to date or starts it afresh, and checks that its next release is ready.
import error
import system
import time
import zone
import ./announcer { Announcer }
import ./calendar { Schedule }
import ./folder { Episode, Folder, Incomplete }
import ./forecast
import ./ledger { BackIssues, Ledger, Notice, Step, is_ready_to_free, keeps_history }
import ./panels { PanelHost }
import ./shelf { Shelf }
import ./storefront { Storefront }

// How long before a release its panels are first checked.
const lead_time = 24h

pub data Keeper {
  folder: Folder,
  local: zone.Zone,
  storefront: Storefront,
  panels: PanelHost,
  announcer: Announcer,
}

// The work on one series, from reading its files until nothing more can be done.
type Visit {
  series: Text,
  schedule: Schedule,
  ledger: Ledger,
  saved: Ledger?,
  // Each step that was tried, with what to report if it turns out not to have taken effect.
  attempts: Map<Step, LogLine> = Map(),
  upload: Episode? = none,          // the latest whose panels arrived for a sale
  passed_over: BackIssues? = none,  // logged once their release is saved
  is_upload_late: Bool = false,     // a release was found to be waiting for one
}

// What a visit couldn't do, and how long it is until the series' next change.
pub data Outcome { problems: List<LogLine>, next_change: Duration? = none }

pub fn log(series: Str, message: LogLine) { Log.line("{system.unquoted_line(series)}: {message}") }

// Returns an upload whose panels have all just been fetched.
fn Keeper.checked_upload(self, series: Str, episode: Int) -> Episode {
  upload = @folder.upload(series, episode)
  @panels.check(episode, upload)
  upload
}

// Returns false if the upload is whole, or an outage hides whether it is.
fn Keeper.lacks_upload(self, series: Str, episode: Int) -> Bool {
  claim if result {
    Keeper.checked_upload(_, series, episode) failed Incomplete { .. }
  }

  _ = @checked_upload(series, episode) catch e { return e is Incomplete(_) }
  false
}

// Fetches the panels of an episode that's already at the storefront.
fn Keeper.check_listed(self, series: Str, episode: Int) {
  @panels.check(episode, @storefront.episode(series, episode))
}

// Returns the episode as a reader is given it, and fails if that's a teaser.
fn Keeper.open_as_reader(self, series: Str, episode: Int) -> Episode {
  given = @storefront.episode_as_reader(series, episode)
  if given.panels != @storefront.episode(series, episode).panels {
    fail error.other("a reader isn't given the same panels as the staff")
  }

  given
}

// Reads the whole episode as a reader would. It's opened again afterward, since the storefront's
// list wouldn't show a teaser or a panel that came during the downloads.
fn Keeper.check_readable(self, series: Str, episode: Int) {
  given = @open_as_reader(series, episode)
  @panels.check(episode, given)
  if @open_as_reader(series, episode).panels != given.panels {
    fail error.other("its panels changed while they were downloading")
  }
}

// Fetches all that a buyer would be given. As above, the episode is read again afterward.
fn Keeper.check_buyable(self, series: Str, episode: Int) {
  listed = @storefront.episode(series, episode)
  @panels.check(episode, listed)
  if @storefront.episode(series, episode).panels != listed.panels {
    fail error.other("its panels changed while they were downloading")
  }
}

fn is_soon(at: Moment, now: Moment) -> Bool { now < at and at <= now + lead_time }

// Checks the episodes that will soon be sold or freed, and returns a warning for each that isn't
// ready, or for a release that has nothing to do. It changes nothing, so it can run during a visit.
// What's overdue is left to the visits.
pub fn Keeper.look_ahead(self, series: Str) -> List<LogLine> {
  schedule = Schedule { calendar: @folder.calendar(series), local: @local }
  ledger = @folder.ledger(series) else return []
  now = Clock.now()
  var warnings = List<LogLine>()
  if schedule.next_release(ledger.next_week) is some(release)
      and is_soon(release.at, now)
      and ledger.next_freed_in_vain(release.week, schedule, now) is some(episode) {
    reason: LogLine = "that's the turn of episode {episode}, which is free already"
    warnings.push("nothing will be sold or freed at {@local.to_local(release.at)}, since {reason}")
  }

  for event in forecast.coming_events(ledger, schedule, now) {
    if not is_soon(event.at, now) { continue }
    @check_coming(series, event.episode, ledger) catch e {
      warnings.push("not ready for {@local.to_local(event.at)}: {e}")
    }
  }

  warnings
}

fn Keeper.check_coming(self, series: Str, episode: Int, ledger: Ledger) {
  if episode <= ledger.episodes.size {
    @check_listed(series, episode)
  } else {
    _ = @checked_upload(series, episode)
  }
}

// The storefront has shown this episode as free, in this visit or as the loaded ledger has it.
spec fn has_been_free(episode: Int) -> Bool {
  (any Storefront.shelf returned seen { seen.episodes.get(episode - 1) is some(:free) })
    or any Folder.ledger returned loaded { loaded is some(known) and known.was_free(episode) }
}

spec fn has_outlasted_promises(episode: Int, now: Moment) -> Bool {
  (every Storefront.shelf returned seen {
    if seen.episodes.get(episode - 1) is some(:paid(_, until)) { until <= now }
  })
    and every Folder.ledger returned loaded {
      if loaded is some(known) and known.episodes.get(episode - 1) is some(:paid(until)) {
        until <= now
      }
    }
}

spec fn remembers_all(record: Ledger) -> Bool {
  (every Storefront.shelf returned seen { record.remembers(seen) })
    and every Folder.ledger returned loaded {
      if loaded is some(known) { keeps_history(known, record) }
    }
}

// The next visit would load this ledger, if the keeper crashed now.
spec fn is_saved(record: Ledger) -> Bool {
  if Folder.save_ledger called {
    last Folder.save_ledger(_, _, saved) returned _ and saved == record
  } else {
    last Folder.ledger returned some(loaded) and loaded == record
  }
}

spec fn is_new_series() -> Bool {
  Folder.save_ledger never called and last Folder.ledger returned none
}

spec fn has_checked_panels(series: Str, episode: Int) -> Bool {
  last Storefront.episode(_, series, episode) returned listed
    and last PanelHost.check(_, _, checked) returned _
    and checked.panels == listed.panels
}

spec fn has_shown_reader_all(series: Str, episode: Int) -> Bool {
  last Storefront.episode_as_reader(_, series, episode) returned seen
    and last Storefront.episode(_, series, episode) returned listed
    and seen.panels == listed.panels
    and after PanelHost.check(_, _, _) returned _ { Storefront.episode_as_reader returned _ }
}

spec fn is_listed_since_panels() -> Bool {
  after PanelHost.check(_, _, _) returned _ { Storefront.shelf returned _ }
}

spec fn is_checked_upload(series: Str, episode: Int, upload: Episode) -> Bool {
  last Folder.upload(_, series, episode) returned uploaded
    and uploaded == upload
    and last PanelHost.check(_, episode, checked) returned _
    and checked == upload
}

// This episode's panels were the last to be downloaded, and the calendar has been read since.
spec fn has_calendar_for_sale(series: Str, episode: Int) -> Bool {
  last Keeper.checked_upload(_, series, episode) returned _
    and after PanelHost.check(_, _, _) returned _ { Folder.calendar returned _ }
}

// What the notice says of panels or an upload was checked, and the series has been listed since.
spec fn has_checked_for(series: Str, notice: Notice) -> Bool {
  match notice {
    :on_sale(episode) => has_checked_panels(series, episode) and is_listed_since_panels()
    :late(_, awaited) => last Keeper.lacks_upload(_, series, awaited) returned true
      and after Keeper.lacks_upload(_, _, _) returned _ { Storefront.shelf returned _ }
    :moved(_, _) | :on_break(_, _) => true
  }
}

spec fn keeps_owed(record: Ledger, was: Ledger) -> Bool {
  every episode: Int {
    if was.owes_announcement(episode) and not record.owes_announcement(episode) {
      last Announcer.announce(_, _, accepted) returned _ and accepted == episode
    }
  }
}

spec fn settles_rightly(record: Ledger, was: Ledger, schedule: Schedule, now: Moment) -> Bool {
  if record.booked.freed > was.booked.freed {
    record.settles_back_issues(was, schedule, now)
  } else {
    every episode: Int {
      if was.is_settled(episode) {
        record.is_settled(episode)
      } else if record.is_settled(episode) {
        last Announcer.announce(_, _, accepted) returned _ and accepted == episode
      }
    }
  }
}

// Does all that's due. The storefront is read again after every step, so a step is judged by what
// it changed and not by its reply.
pub fn Keeper.tend(self, series: Str) -> Outcome {
  // The other claims are all about this series' own ledger and list.
  claim before Folder.ledger(_, name) { name == series }
  claim before Storefront.shelf(_, name) { name == series }

  // Only the episode after the storefront's newest is sold, and only if the ledger has never seen
  // it.
  claim before Storefront.sell(_, name, episode, _, _) {
    last Storefront.shelf(_, name) returned shelf and episode == shelf.episodes.size + 1
  }

  claim before Storefront.sell(_, _, episode, _, _) {
    every Folder.ledger returned loaded {
      if loaded is some(known) { episode > known.episodes.size }
    }
  }

  claim before Storefront.sell(_, _, episode, _, _) {
    every Storefront.shelf returned seen { episode > seen.episodes.size }
  }

  // What's sold is that episode's own upload, whose panels were just checked.
  claim before Storefront.sell(_, _, episode, sold, _) { is_checked_upload(series, episode, sold) }

  // Buyers are promised the period that's in this series' own calendar.
  claim before Storefront.sell(_, name, _, _, paid_days) {
    name == series
      and last Folder.calendar(_, series) returned written
      and paid_days == written.paid_days
  }

  // Nothing is sold past the last episode, as the calendar has it now.
  claim before Storefront.sell(_, _, episode, _, _) {
    last Folder.calendar(_, series) returned written
      and episode <= (written.last_episode else episode)
  }

  // However long an episode's panels took, its sale goes by a calendar that's newer, and so does
  // the save that begins its release.
  claim before Storefront.sell(_, _, episode, _, _) { has_calendar_for_sale(series, episode) }
  claim before Folder.save_ledger(_, _, record) {
    is_new_series()
      or last Storefront.shelf(_, series) returned shelf and any was: Ledger {
        is_saved(was)
          and if record.booked.sold > max(was.booked.sold, shelf.episodes.size) {
            has_calendar_for_sale(series, record.booked.sold)
          }
      }
  }

  // A visit never leaves the series waiting for a sale that's past its last episode.
  claim if succeeds {
    last Folder.calendar(_, series) returned written
      and any record: Ledger { is_saved(record) and record.owes_no_sale_past_end(written) }
  }

  // An episode is freed only in its turn, and once every promise that was seen for it is over, in
  // this visit or an earlier one. The exception is an episode that has been free already.
  claim before Storefront.make_free(_, name, episode) {
    name == series
      and last Storefront.shelf(_, series) returned shelf
      and (has_been_free(episode)
        or is_ready_to_free(shelf, episode) and has_outlasted_promises(episode, shelf.as_of))
  }

  // An episode's panels are checked again before it first becomes free.
  claim before Storefront.make_free(_, _, episode) {
    has_been_free(episode) or has_checked_panels(series, episode)
  }

  // An announcement waits until the panels are checked, and a reader has since been given them all.
  claim before Announcer.announce(_, _, episode) {
    has_checked_panels(series, episode) and has_shown_reader_all(series, episode)
  }

  // However long the panels took, the list that a freeing or an announcement goes by is newer.
  claim before Storefront.make_free(_, _, _) { is_listed_since_panels() }
  claim before Announcer.announce(_, _, _) { is_listed_since_panels() }

  // Nothing is sold or freed until its release has been booked and saved.
  claim before Storefront.sell(_, _, episode, _, _) {
    any record: Ledger { is_saved(record) and episode <= record.booked.sold }
  }

  claim before Storefront.make_free(_, _, episode) {
    any record: Ledger {
      is_saved(record) and (episode <= record.booked.freed or record.was_free(episode))
    }
  }

  // A release is only booked once it's due, and a series that's adopted has none outstanding.
  claim before Folder.save_ledger(_, _, record) {
    last Storefront.shelf(_, series) returned shelf
      and last Folder.calendar(_, series) returned written
      and if is_new_series() {
        record.owes_nothing(shelf)
      } else {
        any was: Ledger {
          is_saved(was)
            and if was.lacks_back_issues(shelf) {
              record.owes_nothing(shelf)
            } else {
              record.books_only_due(was, shelf, Schedule { calendar: written, local: @local })
            }
        }
      }
  }

  // A release is never dropped, unless an upload is missing or faulty, an edit has backdated it,
  // the staff have made it, or the series is being adopted.
  claim before Folder.save_ledger(_, _, record) {
    is_new_series()
      or Keeper.checked_upload failed Incomplete { .. }
      or last Storefront.shelf(_, series) returned shelf
        and last Folder.calendar(_, series) returned written
        and any was: Ledger {
          is_saved(was)
            and (was.lacks_back_issues(shelf)
              or record.loses_no_release(was, shelf, Schedule { calendar: written, local: @local }))
        }
  }

  // Nor can a save make a release that's owed look backdated, which would let the next one drop it.
  claim before Folder.save_ledger(_, _, record) {
    is_new_series()
      or last Folder.calendar(_, series) returned written and any was: Ledger {
        is_saved(was)
          and record.backdates_no_release(was, Schedule { calendar: written, local: @local })
      }
  }

  // A week that has been passed over only comes back for a time that no visit has seen go by.
  claim before Folder.save_ledger(_, _, record) {
    is_new_series()
      or last Storefront.shelf(_, series) returned shelf
        and last Folder.calendar(_, series) returned written
        and any was: Ledger {
          is_saved(was)
            and record.reopens_only_unseen(
              was,
              Schedule { calendar: written, local: @local },
              shelf.as_of,
            )
        }
  }

  // If a visit reports no problem, it has left nothing undone.
  claim if succeeds and result.problems.is_empty() {
    last Storefront.shelf(_, series) returned shelf
      and last Folder.calendar(_, series) returned written
      and any record: Ledger {
        is_saved(record)
          and record.is_up_to_date(shelf, Schedule { calendar: written, local: @local })
      }
  }

  // Episodes are announced in number order, once they're released and listed as free.
  claim before Announcer.announce(_, name, episode) {
    name == series
      and last Storefront.shelf(_, series) returned shelf
      and shelf.is_free(episode)
      and any record: Ledger { is_saved(record) and record.is_next_to_announce(episode) }
  }

  // An episode is settled if its release passes over it, and otherwise only once the announcer has
  // accepted it.
  claim before Folder.save_ledger(_, _, record) {
    is_new_series()
      or last Storefront.shelf(_, series) returned shelf
        and last Folder.calendar(_, series) returned written
        and any was: Ledger {
          is_saved(was)
            and (was.lacks_back_issues(shelf)
              or settles_rightly(
                record,
                was,
                Schedule { calendar: written, local: @local },
                shelf.as_of,
              ))
        }
  }

  // An announcement that's owed stays owed until the announcer has accepted it.
  claim before Folder.save_ledger(_, _, record) {
    is_new_series() or any was: Ledger { is_saved(was) and keeps_owed(record, was) }
  }

  // A notice is only sent while they're on, and is true by the latest calendar and list.
  claim before Announcer.notify(_, name, notice) {
    name == series
      and last Storefront.shelf(_, series) returned shelf
      and last Folder.calendar(_, series) returned written
      and written.notices
      and any record: Ledger {
        is_saved(record)
          and record.bears_out(notice, shelf, Schedule { calendar: written, local: @local })
      }
  }

  // Nobody is told of a sale that they can't buy and read, or of an upload as late once it has
  // come.
  claim before Announcer.notify(_, _, notice) { has_checked_for(series, notice) }

  // A visit saves all that it has seen before it ends.
  claim if succeeds {
    any record: Ledger { is_saved(record) and remembers_all(record) }
  }

  // A save keeps all that was loaded, and all that the storefront has shown since.
  claim before Folder.save_ledger(_, name, record) { name == series and remembers_all(record) }

  schedule = Schedule { calendar: @folder.calendar(series), local: @local }
  saved = @folder.ledger(series)
  var shelf = @storefront.shelf(series)
  var visit = Visit { series, ledger: saved else Ledger.adopt(shelf, schedule), schedule, saved }
  var checked: Step? = none  // the step whose panels arrived just before `shelf` was read
  loop {
    invariant visit.series == series
      and last Storefront.shelf(_, series) returned latest
      and latest == shelf
    invariant identical(visit.schedule.local, @local)
    invariant if visit.saved is some(record) {
      record == visit.ledger and is_saved(record)
    } else {
      is_new_series() and visit.ledger.owes_nothing(shelf)
    }

    invariant every Folder.ledger returned loaded {
      if loaded is some(known) { keeps_history(known, visit.ledger) }
    }

    invariant every Storefront.shelf returned seen { seen == shelf or visit.ledger.remembers(seen) }

    invariant every episode in 1..=visit.ledger.episodes.size {
      if visit.ledger.was_free(episode) { has_been_free(episode) }
    }

    invariant is_listed_since_panels()
    invariant if checked is some(:sell(episode) | :book(_, some(episode))) {
      last Keeper.checked_upload(_, series, episode) returned _
        and visit.upload is some(upload)
        and is_checked_upload(series, episode, upload)
    }

    invariant if checked is some(:free(episode)) { has_checked_panels(series, episode) }
    invariant if checked is some(:announce(episode)) {
      has_checked_panels(series, episode) and has_shown_reader_all(series, episode)
    }

    invariant if checked is some(:notify(notice)) { has_checked_for(series, notice) }

    // An editor may have changed the calendar during the last step, or its downloads.
    visit.schedule.calendar = @folder.calendar(series)
    visit.ledger.take_in(shelf, visit.schedule)
    visit.save(@folder)

    steps = visit.ledger.steps(shelf, visit.schedule)
    step = steps.first_where(each => each == checked)
      else steps.first_where(each => not visit.attempts.has(each))
      else visit.notice_steps(shelf).first_where(each => not visit.attempts.has(each.gist()))
      else return visit.outcome(shelf)

    spec was = visit.ledger
    prove is_saved(was) and not was.lacks_back_issues(shelf)
    if needs_panels(step) and step != checked {
      // Panels can take minutes, so the step is only taken if the next list and calendar allow it.
      checked = if visit.check(self, step, shelf.as_of) { step } else { none }
    } else {
      checked = none
      visit.attempt(self, step, shelf.as_of)
    }

    prove visit.ledger.books_only_due(was, shelf, visit.schedule)
    prove settles_rightly(visit.ledger, was, visit.schedule, shelf.as_of)
    prove keeps_owed(visit.ledger, was)
    prove if visit.ledger.booked.sold > was.booked.sold {
      has_calendar_for_sale(series, visit.ledger.booked.sold)
    }

    // What the step did to the ledger is saved now, in case the storefront can't be read again.
    visit.save(@folder)
    shelf = @storefront.shelf(series)
    visit.log_if_shown(step, shelf)
  }
}

// Gives up the series' missed releases, and returns its next release time.
pub fn Keeper.start_afresh(self, series: Str) -> Moment? {
  // It sells, frees and sends nothing, and touches no other series.
  claim never uses network except [Storefront.shelf]
  claim before Folder.ledger(_, name) { name == series }
  claim before Folder.save_ledger(_, name, _) { name == series }

  // It only saves once it has read all that it needs, and then forgets nothing. The one other save
  // puts back what it loaded, after that one has failed.
  claim before Folder.save_ledger(_, _, record) {
    if Folder.save_ledger called {
      Folder.save_ledger failed _ and any Folder.ledger returned loaded { loaded == record }
    } else {
      last Folder.calendar(_, series) returned _
        and last Storefront.shelf(_, series) returned shelf
        and record.episodes.size == shelf.episodes.size
        and remembers_all(record)
    }
  }

  claim if succeeds {
    last Folder.calendar(_, series) returned written
      and last Storefront.shelf(_, series) returned shelf
      and last Folder.ledger returned loaded
      and last Folder.save_ledger(_, _, record) returned _
      and record.has_none_to_make_up(
        loaded else Ledger.adopt(shelf, Schedule { calendar: written, local: @local }),
        Schedule { calendar: written, local: @local },
        shelf.as_of,
      )
      and if loaded is some(was) { record.loses_no_announcement(was) }
  }

  schedule = Schedule { calendar: @folder.calendar(series), local: @local }
  saved = @folder.ledger(series)
  shelf = @storefront.shelf(series)
  var record = copy saved else Ledger.adopt(shelf, schedule)
  if shelf.episodes.size < record.episodes.size {
    fail error.other("the storefront has lost episode {shelf.episodes.size + 1}")
  }

  record.start_afresh(shelf, schedule)
  @folder.save_ledger(series, record) catch e {
    @folder.put_back_ledger(series, saved) catch _ {
      fail error.other("its file in state/ may have changed, so run this again: {e}")
    }

    fail e
  }

  record.next_release_time(schedule)
}

fn Visit.save(edit self, folder: Folder) {
  if @saved == @ledger { return }
  folder.save_ledger(@series, @ledger)
  @saved = @ledger
  if @passed_over.take() is some(run) {
    episodes: LogLine = "episodes {run.first} to {run.last}"
    except: LogLine = if run.owed.is_empty() { "" } else { ", except for {run.owed}" }
    log(@series, "{episodes} are free already, so they're passed over as back issues{except}")
  }
}

fn Visit.notice_steps(self, shelf: Shelf) -> List<Step> {
  @ledger.owed_notices(shelf, @schedule, @is_upload_late).map(notice => Step.notify(notice))
}

fn needs_panels(step: Step) -> Bool {
  step is :book(_, some(_))
    | :sell(_)
    | :free(_)
    | :announce(_)
    | :notify(:on_sale(_) | :late(_, _))
}

// Fetches the panels of the episode that this step is about, and returns true if it can go ahead.
fn Visit.check(edit self, keeper: Keeper, step: Step, now: Moment) -> Bool {
  claim keeps_history(old @ledger, @ledger) and @ledger.episodes == old @ledger.episodes
  claim @ledger.booked == old @ledger.booked and @ledger.next_week >= old @ledger.next_week
  claim @ledger.announced == old @ledger.announced
    and @ledger.owed_earlier == old @ledger.owed_earlier

  // The upload may have come while the steps since its release was tried were being taken.
  if step is :notify(:late(_, awaited)) {
    @is_upload_late = keeper.lacks_upload(@series, awaited)
    return @is_upload_late
  }

  {
    if step is :book(_, some(episode)) | :sell(episode) {
      @upload = keeper.checked_upload(@series, episode)
    }

    if step is :free(episode) { keeper.check_listed(@series, episode) }
    if step is :announce(episode) { keeper.check_readable(@series, episode) }
    if step is :notify(:on_sale(episode)) { keeper.check_buyable(@series, episode) }
  } catch e {
    @attempts[step] = "{e}"
    if e is Incomplete(_) and step is :book(_, _) | :sell(_) { @postpone(now, "{e}") }
    return false
  }

  // A notice gives way to any step that the next list calls for, and is then checked again.
  if step is not :notify(_) {
    @attempts[step] = "the series changed while its panels were downloading"
  }

  true
}

fn Visit.attempt(edit self, keeper: Keeper, step: Step, now: Moment) {
  claim keeps_history(old @ledger, @ledger) and @ledger.episodes == old @ledger.episodes
  claim @ledger.booked == old @ledger.booked and @ledger.next_week == old @ledger.next_week
    or step is :book(week, _)
      and @ledger.next_week == week + 1
      and @ledger.books_one(old @ledger, @schedule, now)
      and @ledger.booked.sold
        == ((old @ledger).next_for_sale(week, @schedule, now) else old @ledger.booked.sold)
  claim settles_rightly(@ledger, old @ledger, @schedule, now)
  claim keeps_owed(@ledger, old @ledger)

  earlier = @ledger.notices
  @ledger.note_request(step, @schedule)
  @save(keeper.folder)

  @attempts[step.gist()] = "the storefront accepted the change, but doesn't show it"
  @perform(keeper, step, now) catch e {
    @attempts[step.gist()] = "{e}"
    is_in_doubt = e is error.Error(failure) and not failure.had_no_effect()
    if not is_in_doubt { @ledger.forget_request(earlier) }
  }
}

fn Visit.perform(edit self, keeper: Keeper, step: Step, now: Moment) {
  match step {
    :book(week, _) => @passed_over = @ledger.book(week, @schedule, now)
    :sell(episode) => {
      upload = @upload else panic("a sale is only made once its upload has been checked")
      keeper.storefront.sell(@series, episode, upload, @schedule.calendar.paid_days)
    }
    :free(episode) | :restore(episode) => keeper.storefront.make_free(@series, episode)
    :announce(episode) => {
      keeper.announcer.announce(@series, episode)
      @ledger.note_announcement(episode)
      log(@series, "episode {episode} is announced")
    }
    :notify(notice) => {
      keeper.announcer.notify(@series, notice)
      @ledger.note_acceptance(notice)
      log(@series, "readers are told {news_in(notice)}")
    }
  }
}

fn Visit.postpone(edit self, now: Moment, reason: LogLine) {
  @is_upload_late = true
  week = @ledger.next_week
  @ledger.postpone(@schedule, now)
  if @ledger.next_week != week { log(@series, "later dates have moved, as {reason}") }
}

fn Visit.log_if_shown(self, step: Step, shelf: Shelf) {
  match step {
    :sell(episode) if episode <= shelf.episodes.size => log(@series, "episode {episode} is on sale")
    :free(episode) if shelf.is_free(episode) => log(@series, "episode {episode} is free")
    :restore(episode) if shelf.is_free(episode) => {
      log(@series, "episode {episode} had gone back to paid, and is free again")
    }
    else => {}
  }
}

fn Visit.outcome(self, shelf: Shelf) -> Outcome {
  claim if result.problems.is_empty() {
    @ledger.episodes.size <= shelf.episodes.size and @ledger.steps(shelf, @schedule).is_empty()
  }

  var problems = List<LogLine>()
  if shelf.episodes.size < @ledger.episodes.size {
    problems.push("the storefront has lost episode {shelf.episodes.size + 1}, so releases are held")
  }

  for step in @ledger.steps(shelf, @schedule) + @notice_steps(shelf) {
    reason =
      @attempts.get(step.gist()) else panic("a visit only ends once every step has been tried")
    problems.push("can't {describe(step)}: {reason}")
  }

  events = forecast.coming_events(@ledger, @schedule, shelf.as_of)
  next = events.first_where(event => event.at > shelf.as_of)
  Outcome { problems, next_change: next.map(event => event.at - shelf.as_of) }
}

table describe(step: Step) -> LogLine {
  :restore(episode)  => "make episode {episode} free again"
  :sell(episode)     => "put episode {episode} on sale"
  :free(episode)     => "make episode {episode} free"
  :announce(episode) => "announce episode {episode}"
  :book(_, _)        => "start the release that's due"
  :notify(notice)    => "tell readers {news_in(notice)}"
}

fn news_in(notice: Notice) -> LogLine {
  match notice {
    :on_sale(episode) => "that episode {episode} is on sale"
    :late(due, _) => "that the release of {time.Timestamp.of(due)} is late"
    :moved(due, _) => "that the release of {time.Timestamp.of(due)} has moved"
    :on_break(news, _) => if news.next is some(next) {
      "of a break until {next}"
    } else {
      "of a break with no end"
    }
  }
}
