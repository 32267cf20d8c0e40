// The keeper's folder and services, and how it checks an episode's panels. Its parts are the three
// things that it does to a series: visiting it, checking ahead and starting it afresh.
part keeper/visit, keeper/steps, keeper/rules, keeper/ahead, keeper/afresh

import error
import system
import time
import zone
import ./announcer { Announcer }
import ./calendar { Schedule }
import ./folder { Episode, Folder, Incomplete }
import ./forecast
import ./ledger { BackIssues, Ledger, Notice, Step, is_ready_to_free, keeps_history }
import ./panels { PanelHost }
import ./shelf { Shelf }
import ./storefront { Storefront }

pub data Keeper {
  folder: Folder,
  local: zone.Zone,
  storefront: Storefront,
  panels: PanelHost,
  announcer: Announcer,
}

pub fn log(series: Str, message: LogLine) { Log.line("{system.unquoted_line(series)}: {message}") }

// Returns an upload whose panels have all just been fetched.
fn Keeper.checked_upload(self, series: Str, episode: Int) -> Episode {
  upload = @folder.upload(series, episode)
  @panels.check(episode, upload)
  upload
}

// Returns false if the upload is whole, or an outage hides whether it is.
fn Keeper.lacks_upload(self, series: Str, episode: Int) -> Bool {
  claim if result {
    Keeper.checked_upload(_, series, episode) failed Incomplete { .. }
  }

  _ = @checked_upload(series, episode) catch e { return e is Incomplete(_) }
  false
}

// Fetches the panels of an episode that's already at the storefront.
fn Keeper.check_listed(self, series: Str, episode: Int) {
  @panels.check(episode, @storefront.episode(series, episode))
}

// Returns the episode as a reader is given it, and fails if that's a teaser.
fn Keeper.open_as_reader(self, series: Str, episode: Int) -> Episode {
  given = @storefront.episode_as_reader(series, episode)
  if given.panels != @storefront.episode(series, episode).panels {
    fail error.other("a reader isn't given the same panels as the staff")
  }

  given
}

// Reads the whole episode as a reader would. It's opened again afterward, since the storefront's
// list wouldn't show a teaser or a panel that came during the downloads.
fn Keeper.check_readable(self, series: Str, episode: Int) {
  given = @open_as_reader(series, episode)
  @panels.check(episode, given)
  if @open_as_reader(series, episode).panels != given.panels {
    fail error.other("its panels changed while they were downloading")
  }
}

// Fetches all that a buyer would be given. As above, the episode is read again afterward.
fn Keeper.check_buyable(self, series: Str, episode: Int) {
  listed = @storefront.episode(series, episode)
  @panels.check(episode, listed)
  if @storefront.episode(series, episode).panels != listed.panels {
    fail error.other("its panels changed while they were downloading")
  }
}
