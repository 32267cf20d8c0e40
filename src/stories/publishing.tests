// The published calendar.
import server/scenarios { CommandResult, Peers, remove_file, run_command, write_file }
import ../samples { friday }
import ../services { Services }
import ./series { Pause, owl, pause }
import ./stage { first_published_time, once, once_at, published, with_owl }

with scenarios
with Peers = Services {}

test "the calendar shows a late upload as delayed, and then its new date" {
  with_owl(3, () => {
    expect first_published_time() == "2027-03-05T18:00:00Z"
    _ = once_at(friday(0) + 1h)
    expect first_published_time() is none
    expect published("html").contains("<td>Delayed</td><td>Episode 4</td><td>Early access</td>")
    _ = once_at(friday(0) + 25h)
    expect first_published_time() == "2027-03-12T18:00:00Z"
  })
}

test "the calendar shows a break and the dates after it, in the publisher's time zone" {
  with_owl(3, () => {
    owl.set("breaks", [pause("2027-03-01", "2027-03-07", "Back <soon>")])
    expect run_command("TZ=JST-9 once comics") == CommandResult {}
    expect first_published_time() == "2027-03-12T09:00:00Z"
    expect published("html").contains("from 1 Mar 2027 to 7 Mar 2027.</b> Back &lt;soon&gt;")
    expect published("html").contains("Fri 12 Mar 2027, 18:00 JST</td><td>Episode 2</td><td>Free")
  })
}

test "the calendar lists breaks in order, until their last day is over" {
  with_owl(3, () => {
    april = pause("2027-04-01", "2027-04-02")
    ends_today = pause("2027-02-27", "2027-03-01")
    past = pause("2027-02-01", "2027-02-28")
    owl.set("breaks", [april, past, ends_today])
    expect once() == CommandResult {}
    breaks = published("html").lines().filter(line => line.contains("On a break"))
    expect breaks.size == 2 and breaks[0].contains("27 Feb") and breaks[1].contains("1 Apr")
  })
}

test "a calendar that can't be published is reported, and holds up no release" {
  with_owl(4, () => {
    remove_file("comics/public/calendar.html")
    write_file("comics/public/calendar.html/inner", "")
    run = once_at(friday(0))
    expect run.exit_code == 1 and run.stderr.contains("can't publish the calendar")
    expect owl.letters() == "FFPP"
  })
}

test "a series whose calendar can't be read has no published dates" {
  with_owl(3, () => {
    owl.set("brakes", List<Pause>())
    expect once().stderr.contains("its calendar has a mistake")
    expect published("html").contains("to be confirmed") and not published("json").contains("2027")
  })
}
