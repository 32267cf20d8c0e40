// The series that the stories are about, and what their editors, artists and staff can do to them.
import json { Json }
import time
import server/scenarios { Peers, read_file, write_file }
import ../samples { friday }
import ../services { Services, Stocked }

with scenarios
with Peers = Services {}

// A series as it's first set up. Each comes out on Fridays at 18:00.
pub data Series {
  name: Text,
  preview: Int,
  paid_days: Int,
  notices: Bool = false,
  starts: Text? = none,
  // The promises that it's stocked with end on one Friday after another, from this week on.
  first_promise_week: Int = 0,
}

pub const moth = Series { name: "moth", preview: 3, paid_days: 21, notices: true }
pub const gnat = Series { ..moth, name: "gnat", starts: "2027-03-05" }
pub const owl = Series { name: "owl", preview: 2, paid_days: 14 }
pub const wren = Series { ..owl, name: "wren", first_promise_week: -18 }

pub fn Series.named(self, name: Str) -> Series { Series { ..self, name } }

// Stocks the series, writes its calendar, and uploads its next episodes as far as `uploaded`.
pub fn Series.add(self, letters: Str, uploaded: Int = 0) {
  @stock(letters)
  @write_calendar()
  for episode in letters.size + 1..=uploaded { @upload(episode) }
}

// ## The calendar

pub fn Series.calendar_path(self) -> Text { "comics/series/{@name}.json" }

pub fn Series.write_calendar(self) {
  required = json.object()
    .put("title", "The {@name}")
    .put("day", "friday")
    .put("at", "18:00")
    .put("preview", @preview)
    .put("paid_days", @paid_days)
  write_file(@calendar_path(), required.finish())
  if @notices { @set("notices", true) }
  if @starts is some(date) { @set("starts", date) }
}

// Changes one field of the calendar, and leaves the others as they are.
pub fn Series.set<T: Json>(self, field: Str, value: T) {
  write_file(@calendar_path(), @calendar_without(field).put(field, value).finish())
}

pub fn Series.unset(self, field: Str) {
  write_file(@calendar_path(), @calendar_without(field).finish())
}

fn Series.calendar_without(self, field: Str) -> json.Writer {
  calendar = json.parse(read_file(@calendar_path()) else panic("the series has a calendar"))
  var others = json.object()
  for member in calendar.root().entries() {
    if member.name != field { others = others.raw(member.name, member.value.json()) }
  }

  others
}

// A break, as an editor writes it.
pub data Pause { from: Text, to: Text?, note: Text? }

pub Pause is Json

pub fn pause(from: Str, to: Text? = none, note: Text? = none) -> Pause { Pause { from, to, note } }

// ## Uploads

pub fn Series.upload_path(self, episode: Int) -> Text { "comics/uploads/{@name}/{episode}.json" }

pub fn Series.upload(self, episode: Int) {
  write_file(@upload_path(episode), Peers.episode_json(@name, episode))
}

// ## The storefront

pub fn Series.letters(self) -> Text { Peers.letters(@name) }

// Replaces all that the storefront has of the series with an episode for each letter, which is F
// if it's free and P if it's paid.
pub fn Series.stock(self, letters: Str) {
  Peers.shelves[@name] = []
  var week = @first_promise_week
  for letter in letters.chars {
    if letter == 'F' {
      @add_as_free()
    } else {
      @sell_by_hand(friday(week) - 24h * @paid_days)
      week += 1
    }
  }
}

pub fn Series.sell_by_hand(self, at: Moment) {
  Peers.stock(@name, Stocked { paid_since: at, paid_days: @paid_days })
}

pub fn Series.add_as_free(self) {
  @sell_by_hand(friday(-20))
  @set_free(@letters().size, true)
}

pub fn Series.set_free(self, episode: Int, is_free: Bool) {
  Peers.set_free(@name, episode, is_free)
}

pub fn Series.set_period(self, episode: Int, days: Int) { Peers.set_period(@name, episode, days) }

pub fn Series.stocked(self, episode: Int) -> Stocked { Peers.stocked(@name, episode) }

// ## What the keeper saves and sends

pub fn Series.ledger_path(self) -> Text { "comics/state/{@name}.json" }

pub fn Series.ledger(self) -> Text? { read_file(@ledger_path()) }

fn quoted(moment: Moment?) -> Text { json.encode(moment.map(at => time.Timestamp.of(at))) }

fn Series.notice(self, kind: Str, fields: Str) -> Text {
  "\{\"series\":\"{@name}\",\"kind\":\"{kind}\",{fields}\}"
}

pub fn Series.on_sale(self, episode: Int) -> Text { @notice("on_sale", "\"episode\":{episode}") }

pub fn Series.late(self, due: Moment) -> Text { @notice("late", "\"due\":{quoted(due)}") }

pub fn Series.moved(self, due: Moment, next: Moment?) -> Text {
  @notice("moved", "\"due\":{quoted(due)},\"next\":{quoted(next)}")
}

pub fn Series.on_break(self, next: Moment?, note: Str = "") -> Text {
  @notice("break", "\"next\":{quoted(next)},\"note\":{json.quote(note)}")
}
