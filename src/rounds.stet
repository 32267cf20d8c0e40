// Runs the keeper's three jobs over all the series: releasing, publishing and checking ahead.
import tasks
import time
import ./keeper { Keeper, Outcome, log }
import ./publish
import ./roster { Roster, poll_interval }

// These keep the open connections well under a process's usual limit.
const visits_at_once = 16
const checks_at_once = 4

const check_interval = 1h

// The calendar is written no more often than this, however many new series are being visited.
const publishing_pause = 5s

// A shutdown makes every call fail, which isn't worth reporting.
fn report(subject: Str, problems: [LogLine]) {
  if tasks.is_canceled() { return }
  for problem in problems { log(subject, problem) }
}

// Even a panic ends only this series' visit.
fn visit(keeper: Keeper, series: Str) -> Outcome {
  outcome = tasks.isolated(() => keeper.tend(series)) catch e { Outcome { problems: ["{e}"] } }
  report(series, outcome.problems)
  outcome
}

// Returns true if the published calendar is now up to date.
fn write_calendar(keeper: Keeper) -> Bool {
  publish.write_calendar(keeper.folder, keeper.local) catch e {
    report("keeper", ["can't publish the calendar: {e}"])
    return false
  }

  true
}

// Returns true if all that's due soon is ready.
fn check_ahead(keeper: Keeper, names: [Text]) -> Bool {
  outcomes = tasks.map(names, max_tasks: checks_at_once, series => {
    warnings = keeper.look_ahead(series) catch e { ["can't check ahead: {e}"] }
    report(series, warnings)
    warnings.is_empty()
  })

  not outcomes.has(false)
}

// Returns true if no job had a problem.
pub fn run_once(keeper: Keeper) -> Bool {
  names = keeper.folder.series_names()
  visits = tasks.map(names, max_tasks: visits_at_once, series => visit(keeper, series))
  is_published = write_calendar(keeper)
  is_ready = check_ahead(keeper, names)
  visits.all(outcome => outcome.problems.is_empty()) and is_published and is_ready
}

// Returns true if the series has been started afresh.
pub fn start_afresh(keeper: Keeper, series: Str) -> Bool {
  next = keeper.start_afresh(series) catch e {
    log(series, "can't start afresh: {e}")
    return false
  }

  if next is some(at) {
    log(series, "started afresh, and its next release is at {time.Timestamp.of(at)}")
  } else {
    log(series, "started afresh, and has no next release")
  }

  true
}

shared port Turns = Roster { enroll, first_due, start_visit, end_visit, take_first_visits }

const roster_changed = tasks.Notify.new()

// Runs the jobs side by side until it's canceled, so that a slow one holds up no other.
pub fn run_forever(keeper: Keeper) {
  start = Clock.monotonic()
  with Turns = Roster.new() {
    _ = tasks.all(
      () => repeat_every(poll_interval, () => enroll_series(keeper, start)),
      () => visit_in_turn(keeper, start),
      () => keep_published(keeper),
      () => repeat_every(check_interval, () => {
        _ = check_ahead(keeper, keeper.folder.series_names())
      }),
    )
  }
}

fn repeat_every<E: Shown>(interval: Duration, job: fn() fails E) {
  loop {
    job() catch e { report("keeper", ["{e}"]) }
    if tasks.sleep(interval) is not :woke { return }
  }
}

// Writes the calendar every minute, and sooner once a new series has dates.
fn keep_published(keeper: Keeper) {
  while not tasks.is_canceled() {
    _ = write_calendar(keeper)
    if tasks.sleep(publishing_pause) is not :woke { return }
    _ = roster_changed.wait_until(poll_interval - publishing_pause, () => Turns.take_first_visits())
  }
}

fn enroll_series(keeper: Keeper, start: MonotonicTime) {
  Turns.enroll(keeper.folder.series_names(), Clock.monotonic() - start)
  roster_changed.wake_all()
}

fn visit_in_turn(keeper: Keeper, start: MonotonicTime) {
  tasks.workers(
    max_tasks: visits_at_once,
    () => wait_for_turn(start),
    series => {
      outcome = visit(keeper, series)
      Turns.end_visit(
        series,
        Clock.monotonic() - start,
        outcome.problems.is_empty(),
        outcome.next_change,
      )
      roster_changed.wake_all()
    },
  )
}

fn wait_for_turn(start: MonotonicTime) -> tasks.Next<Text> {
  while not tasks.is_canceled() {
    now = Clock.monotonic() - start
    if Turns.start_visit(now) is some(series) { return :ok(series) }
    _ = roster_changed.wait(if Turns.first_due() is some((_, due)) { due - now } else { forever })
  }

  :done
}
