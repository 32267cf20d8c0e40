// The publisher's folder. People write series/ and uploads/, and the keeper writes state/ and
// public/.
import error
import io
import json { Json }
import ./calendar { Calendar }
import ./ledger { Ledger }

pub data Folder { top: Path }

// An episode as its artist delivers it. The panels are paths at the panel host.
pub data Episode { title: Text, panels: List<Text> }
  where not panels.is_empty(), "an episode needs at least one panel"

pub Episode is Json

// The upload is missing or faulty, which only its artist can mend.
pub data Incomplete { reason: LogLine }

Incomplete is Shown {
  fn text(self) -> LogLine { @reason }
}

// Keeps out any other keeper until the result is dropped.
pub fn Folder.lock(self) -> io.Lock {
  _ = @series_names()  // A mistyped folder is refused before anything is made in it.
  io.make_folders("{@top}/state")
  io.lock("{@top}/state/", 0s) catch io.Error { reason: :busy, .. } {
    fail error.other("another keeper is using this folder")
  }
}

// Hidden files are left out, since editors keep their working copies in them.
pub fn Folder.series_names(self) -> List<Text> {
  names = io.list_names("{@top}/series").filter(name => not name.starts_with("."))
  names.filter_map(name => copy try name.strip_suffix(".json"))
}

pub fn Folder.calendar(self, series: Str) -> Calendar {
  calendar.parse(io.read("{@top}/series/{series}.json")) catch json.Error(e) {
    fail error.other("its calendar has a mistake: {e}")
  }
}

pub fn Folder.upload(self, series: Str, episode: Int) -> Episode {
  text = io.read("{@top}/uploads/{series}/{episode}.json") catch io.Error { reason: :missing, .. } {
    fail Incomplete { reason: "episode {episode} hasn't been uploaded" }
  }

  json.decode<Episode>(text) catch e {
    fail Incomplete { reason: "the upload of episode {episode} has a mistake: {e}" }
  }
}

// Returns none for a series that the keeper hasn't met. A damaged ledger isn't taken for a new
// series, since that would forget which episodes have been free.
pub fn Folder.ledger(self, series: Str) -> Ledger? {
  text = io.read("{@top}/state/{series}.json") catch io.Error { reason: :missing, .. } {
    return none
  }

  ledger = json.decode<Ledger>(text) catch e {
    fail error.other("its file in state/ is damaged: {e}")
  }

  if not calendar.is_possible_week(ledger.next_week) {
    fail error.other("its file in state/ is damaged: there's no week {ledger.next_week}")
  }

  ledger
}

pub fn Folder.save_ledger(self, series: Str, ledger: Ledger) {
  claim if succeeds {
    last io.save(_, contents, is_durable) returned _
      and is_durable
      and contents == json.encode(ledger).bytes
  }

  io.save("{@top}/state/{series}.json", json.encode(ledger))
}

// Undoes a save that failed, which it can do after it has replaced the file.
pub fn Folder.put_back_ledger(self, series: Str, earlier: Ledger?) {
  if @ledger(series) == earlier { return }
  if earlier is some(ledger) {
    @save_ledger(series, ledger)
  } else {
    io.remove("{@top}/state/{series}.json")
  }
}

// A file that hasn't changed is left alone, so that a web server can go on caching it.
pub fn Folder.publish(self, name: Str, contents: Str) {
  path: Path = "{@top}/public/{name}"
  if io.exists(path) and io.read(path) == contents.bytes { return }
  io.make_folders("{@top}/public")
  io.save(path, contents)
}
