// keeper once FOLDER
//
// Moves weekly comics from paid preview to free reading. README.md describes the folder and the
// services.
import cli
import client
import io
import system
import tasks
import zone
import ./announcer { Announcer }
import ./folder { Folder }
import ./keeper { Keeper, log }
import ./panels { PanelHost }
import ./publish
import ./storefront { Storefront }

// Moves weekly comics from paid preview to free reading, on schedule.
data Options { command: Command }

type Command =
  | once(folder: cli.File)  // do what's due now, and exit

Options is cli.Cli { command as "COMMAND" }

// This keeps the open connections well under a process's usual limit.
const series_at_once = 16

fn configure(top: Path) -> Keeper {
  Keeper {
    folder: Folder { top },
    local: zone.local(system.time_zone()),
    storefront: Storefront.from_env(),
    panels: PanelHost.from_env(),
    announcer: Announcer.from_env(),
  }
}

// Returns true if all that was due has been done.
fn run_once(keeper: Keeper) -> Bool {
  outcomes = tasks.map(keeper.folder.series_names(), max_tasks: series_at_once, series => {
    problems = keeper.tend(series) catch e { ["{e}"] }
    for problem in problems { log(series, problem) }
    problems.is_empty()
  })

  publish.write_calendar(keeper.folder, keeper.local) catch e {
    Log.line("can't publish the calendar: {e}")
    return false
  }

  outcomes.all(is_done => is_done)
}

fn run(command: Command) -> u8 {
  :once(top) = command
  keeper = configure(top.path())
  _lock = keeper.folder.lock()
  if run_once(keeper) { 0 } else { 1 }
}

fn main() -> u8 {
  options = cli.read<Options>("keeper") catch e { return cli.report(e) }

  // The keeper reports each failed call itself, along with its series.
  with Http = client.new_pool(quiet: true) {
    run(options.command) catch e { io.report(2, "keeper: {e}") }
  }
}
