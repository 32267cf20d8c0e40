// How a story begins, and how it runs the keeper. Its clock starts on Monday 1 March 2027.
import json
import time
import server/scenarios {
  CommandResult, HostProcess, Peers, checkpoint, read_file, run_command, start_command, wait,
}
import ../main { with_services }
import ../samples { friday }
import ../services { Services }
import ./series { Series, gnat, moth, owl, wren }

with scenarios
with Peers = Services {}

// ## Beginnings

// Runs a story in which the keeper has met owl, on Monday 1 March. Episode 1 is free, and 2 and 3
// are promised until the next two Fridays.
pub fn with_owl(uploaded: Int, story: fn()) {
  with_services(() => {
    owl.add("FPP", uploaded)
    expect once() == CommandResult {}
    story()
  })
}

// Runs a story in which the keeper has met wren, on Monday 1 March. Its promises are long over, and
// it has no uploads.
pub fn with_wren(letters: Str, story: fn()) {
  with_services(() => {
    wren.add(letters)
    expect once() == CommandResult {}
    story()
  })
}

// Runs a story in which the keeper has met moth, on Tuesday 2 March. Usually episode 1 is free, and
// 2 to 4 are promised until the next three Fridays.
pub fn with_moth(letters: Str = "FPPP", uploaded: Int = 50, notices: Bool = true, story: fn()) {
  with_services(() => {
    Series { ..moth, notices }.add(letters, uploaded)
    expect once_at(friday(0) - 72h) == CommandResult {}
    story()
  })
}

// Runs a story in which the keeper has met gnat, on Tuesday 2 March. It has no episodes and no
// uploads, and starts on 5 March.
pub fn with_gnat(day: Str = "friday", story: fn()) {
  with_services(() => {
    gnat.add("")
    gnat.set("day", day)
    expect once_at(friday(0) - 72h) == CommandResult {}
    story()
  })
}

// ## Running the keeper

pub fn wait_until(moment: Moment) { wait(moment - Moment.from_ms(checkpoint().at), jumps: 1) }

// Noon on Sunday 28 March, when four releases have been missed.
pub fn end_of_stop() -> Moment { friday(3) + 42h }

pub fn once() -> CommandResult { run_command("once comics") }

pub fn once_at(moment: Moment) -> CommandResult {
  wait_until(moment)
  once()
}

// Runs the keeper a minute later each week, so that a promise which began at a release has ended.
pub fn release(week: Int) -> CommandResult { once_at(friday(week) + 1m * week) }

// Visits when this week's release is an hour overdue, and again when its week is given up.
pub fn miss(week: Int) {
  _ = once_at(friday(week) + 1h)
  _ = once_at(friday(week) + 24h)
}

pub fn start_keeper(moment: Moment) -> HostProcess {
  wait_until(moment)
  start_command("run comics")
}

pub fn afresh(series: Series) -> CommandResult { run_command("afresh comics {series.name}") }

pub fn afresh_at(moment: Moment, series: Series) -> CommandResult {
  wait_until(moment)
  afresh(series)
}

// What `afresh` says when it has succeeded.
pub fn resumes_at(next: Moment, series: Series) -> CommandResult {
  when = time.Timestamp.of(next)
  CommandResult { stderr: "{series.name}: started afresh, and its next release is at {when}\n" }
}

// ## The published calendar

pub fn published(extension: Str) -> Text {
  read_file("comics/public/calendar.{extension}") else panic("nothing is published")
}

// Returns the time of the first series' first change, or none if that's overdue.
pub fn first_published_time() -> Text? {
  calendar = json.parse(published("json"))
  copy try calendar.at("series").item(0).at("coming").item(0).at("at").opt_text()
}
