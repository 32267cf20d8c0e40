// The keeper's folder and services, and how it checks an episode's panels. Its parts have what it
// does to a series. The first three are a visit: its loop, its steps and the rules that it keeps.
part keeper/visit, keeper/steps, keeper/rules, keeper/ahead, keeper/afresh

import error
import system
import time
import zone
import ./announcer { Announcer }
import ./calendar { Schedule, Week }
import ./folder { Episode, Folder, Incomplete }
import ./forecast
import ./ledger { BackIssues, Ledger, Notice, Step, is_ready_to_free, keeps_history }
import ./panels { PanelHost }
import ./shelf { Shelf }
import ./storefront { Storefront }

pub data Keeper {
  folder: Folder,
  local: zone.Zone,
  storefront: Storefront,
  panels: PanelHost,
  announcer: Announcer,
}

pub fn log(series: Str, message: LogLine) { Log.line("{system.unquoted_line(series)}: {message}") }

// Returns an upload whose panels have all just been fetched.
fn Keeper.checked_upload(self, series: Str, episode: Int) -> Episode {
  upload = @folder.upload(series, episode)
  @panels.check(episode, upload)
  upload
}

// Returns false if the upload is whole, or an outage hides whether it is.
fn Keeper.lacks_upload(self, series: Str, episode: Int) -> Bool {
  claim if result {
    Keeper.checked_upload(_, series, episode) failed Incomplete { .. }
  }

  _ = @checked_upload(series, episode) catch e { return e is Incomplete(_) }
  false
}

// Whom the storefront gives an episode to. A buyer is given what the staff are.
type Viewer = staff | reader

// Returns an episode as the storefront gives it, and fails if a reader is only given a teaser.
fn Keeper.open(self, series: Str, episode: Int, viewer: Viewer) -> Episode {
  if viewer is :staff { return @storefront.episode(series, episode) }

  given = @storefront.episode_as_reader(series, episode)
  if given.panels != @storefront.episode(series, episode).panels {
    fail error.other("a reader isn't given the same panels as the staff")
  }

  given
}

// Returns an episode that's already at the storefront, once its panels have all been fetched.
fn Keeper.checked_episode(self, series: Str, episode: Int, viewer: Viewer) -> Episode {
  given = @open(series, episode, viewer)
  @panels.check(episode, given)
  given
}

// Checks an episode that readers are about to be told of. It's opened again afterward, since the
// storefront's list wouldn't show a teaser or a panel that came during the downloads.
fn Keeper.check_before_telling(self, series: Str, episode: Int, viewer: Viewer) {
  checked = @checked_episode(series, episode, viewer)
  if @open(series, episode, viewer).panels != checked.panels {
    fail error.other("its panels changed while they were downloading")
  }
}
