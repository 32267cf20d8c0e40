// Runs the keeper's three jobs over all the series: releasing, publishing and checking ahead. Each
// job logs its own problems, and returns true if it had none.
import tasks
import ./keeper { Keeper, log }
import ./publish

// These keep the open connections well under a process's usual limit.
const visits_at_once = 16
const checks_at_once = 4

fn report(series: Str, problems: [LogLine]) -> Bool {
  for problem in problems { log(series, problem) }
  problems.is_empty()
}

fn visit(keeper: Keeper, series: Str) -> Bool {
  report(series, keeper.tend(series) catch e { ["{e}"] })
}

fn write_calendar(keeper: Keeper) -> Bool {
  publish.write_calendar(keeper.folder, keeper.local) catch e {
    Log.line("can't publish the calendar: {e}")
    return false
  }

  true
}

fn check_ahead(keeper: Keeper, names: [Text]) -> Bool {
  outcomes = tasks.map(names, max_tasks: checks_at_once, series => {
    report(series, keeper.look_ahead(series) catch e { ["can't check ahead: {e}"] })
  })

  not outcomes.has(false)
}

pub fn run_once(keeper: Keeper) -> Bool {
  names = keeper.folder.series_names()
  visits = tasks.map(names, max_tasks: visits_at_once, series => visit(keeper, series))
  is_published = write_calendar(keeper)
  is_ready = check_ahead(keeper, names)
  not visits.has(false) and is_published and is_ready
}
