// keeper run FOLDER
// keeper once FOLDER
// keeper afresh FOLDER NAME
//
// Moves weekly comics from paid preview to free reading. README.md describes the folder and the
// services.
import cli
import client
import error
import io
import sockets
import system
import zone
import ./announcer { Announcer }
import ./folder { Folder }
import ./keeper { Keeper }
import ./panels { PanelHost }
import ./rounds
import ./storefront { Storefront }

// The claims in keeper/ cover every sale, freeing, announcement, notice and saved ledger, since
// no other code makes one.
claim never uses Storefront.sell except [keeper.Visit.perform]
claim never uses Storefront.make_free except [keeper.Visit.perform]
claim never uses Announcer.announce except [keeper.Visit.perform]
claim never uses Announcer.notify except [keeper.Visit.perform]
claim never uses keeper.Visit.perform except [Keeper.tend]
claim never uses Folder.save_ledger except [Keeper.tend, Keeper.start_afresh]
claim never uses Folder.put_back_ledger except [Keeper.start_afresh]

claim never uses files except [
  files.read,
  Folder.save_ledger,
  Folder.put_back_ledger,
  Folder.publish,
  Folder.lock,
]

claim never uses network except [
  Storefront.shelf,
  Storefront.episode,
  Storefront.episode_as_reader,
  Storefront.sell,
  Storefront.make_free,
  Announcer.announce,
  Announcer.notify,
  PanelHost.check,
]

// Moves weekly comics from paid preview to free reading, on schedule.
data Options { command: Command }

type Command =
  | run(folder: cli.File)                 // keep running, until SIGTERM or Ctrl-C
  | once(folder: cli.File)                // do what's due now, and exit
  | afresh(folder: cli.File, name: Text)  // give up a series' missed releases

Options is cli.Cli { command as "COMMAND" }

const shutdown_grace = 10s

fn configure(top: Path) -> Keeper {
  Keeper {
    folder: Folder { top },
    local: zone.local(system.time_zone()),
    storefront: Storefront.from_env(),
    panels: PanelHost.from_env(),
    announcer: Announcer.from_env(),
  }
}

fn run(command: Command) -> u8 {
  top = match command {
    :run(folder) | :once(folder) | :afresh(folder, _) => folder.path()
  }

  keeper = configure(top)
  if command is :afresh(_, name) and not keeper.folder.series_names().has(name) {
    fail error.other("the folder has no series named {name}")
  }

  _lock = keeper.folder.lock()
  match command {
    :once(_) => if rounds.run_once(keeper) { 0 } else { 1 }
    :afresh(_, name) => if rounds.start_afresh(keeper, name) { 0 } else { 1 }
    :run(_) => {
      _ = sockets.until_signal([:term, :int], shutdown_grace, () => rounds.run_forever(keeper))
      0
    }
  }
}

fn main() -> u8 {
  options = cli.read<Options>("keeper") catch e { return cli.report(e) }

  // The keeper reports each failed call itself, along with its series.
  with Http = client.new_pool(quiet: true) {
    run(options.command) catch e { io.report(2, "keeper: {e}") }
  }
}
