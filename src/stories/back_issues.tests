// Episodes that are free before their turn, because the staff have loaded or freed them.
import server/scenarios {
  CommandResult, FakeResponse, Peers, remove_file, set_disk_fault, set_peer, write_file,
}
import ../samples { friday }
import ../services { Services }
import ./series { moth, wren }
import ./stage { once, once_at, published, release, with_moth, with_wren }

with scenarios
with Peers = Services {}

// Tries every way for up to four episodes to be free or paid.
fn each_stock() -> Text { List.filled_by(each(1..=4), _ => each("P", "F")).join("") }

// Returns, for each of the next four releases, whether it was warned of, and what it left for sale.
fn watch_wren() -> List<(Bool, Text)> {
  for episode in 1..=12 { wren.upload(episode) }
  List.filled_by(4, week => {
    is_warned = once_at(friday(week) - 1h).exit_code != 0
    expect once_at(friday(week) + 1m * (week + 1)).exit_code == 0
    (is_warned, wren.letters())
  })
}

// ## Whatever the staff have stocked

test "back issues that are loaded after the keeper has met an empty series take no releases" {
  with_wren("", () => {
    wren.stock("F".repeat(40) + "PP")
    wren.upload(43)
    expect once() == CommandResult {} and published("html").contains("Episode 43")
    expect once_at(friday(0)).exit_code == 0 and wren.letters() == "F".repeat(41) + "PP"
    expect Peers.announced() == ["wren 41"]
  })
}

test "a backup from before a series began repeats none of its releases" {
  with_wren("", () => {
    backup = wren.ledger() else panic("the keeper has met wren")
    _ = watch_wren()
    write_file(wren.ledger_path(), backup)
    expect once() == CommandResult {} and wren.letters() == "FFPP"
    expect once_at(friday(4) + 1h).exit_code == 0 and wren.letters() == "FFFPP"
  })
}

test "a release that will sell and free nothing is warned of in the day before it" {
  with_wren("FPP", () => {
    wren.stock("FFPP")
    expect once_at(friday(0) - 25h) == CommandResult {}
    expect once_at(friday(0) - 23h) == CommandResult {
      exit_code: 1,
      stderr: "wren: nothing will be sold or freed at 2027-03-05T18:00:00, since that's the turn "
        + "of episode 2, which is free already\n",
    }
  })
}

test "whatever the staff have stocked, a release changes the storefront or is warned of" {
  letters = each_stock()
  with_wren(each("", "P"), () => {
    wren.stock(letters)
    var before = letters
    for (is_warned, after) in watch_wren() {
      expect is_warned == (after == before)
      before = after
    }
  })
}

test "whatever the staff have stocked, no two releases in a row leave the storefront as it was" {
  letters = each_stock() + each("", "FFP")
  with_wren("P", () => {
    wren.stock(letters)
    shelves = [letters] + watch_wren().map(((_, after)) => after)
    for week in 2..shelves.size { expect shelves[week] != shelves[week - 2] }
  })
}

test "a series goes the same way whether its back issues or its calendar came first" {
  letters = each_stock()
  with_wren("", () => {
    wren.stock(letters)
    lark = wren.named("lark")
    lark.add(letters, uploaded: 12)

    _ = watch_wren()
    expect wren.letters() == lark.letters()
    expect Peers.announced().filter_map(each => copy try each.strip_prefix("wren"))
      == Peers.announced().filter_map(each => copy try each.strip_prefix("lark"))
  })
}

// ## Passing over back issues

test "back issues that were still being loaded when the keeper met a series are passed over" {
  with_moth("FFFFF", notices: false, () => {
    moth.stock("F".repeat(40) + "PPP")
    expect once_at(friday(0) - 2h) == CommandResult {}
    expect published("html").contains("5 Mar 2027, 18:00 UTC</td><td>Episode 44</td><td>Early")
    expect published("html").contains("5 Mar 2027, 18:00 UTC</td><td>Episode 41</td><td>Free")

    expect release(0) == CommandResult {
      stderr: """
        moth: episodes 6 to 40 are free already, so they're passed over as back issues
        moth: episode 44 is on sale
        moth: episode 41 is free
        moth: episode 41 is announced

        """,
    }

    expect moth.letters() == "F".repeat(41) + "PPP" and Peers.announced() == ["moth 41"]
    expect once() == CommandResult {}
  })
}

test "one release that the staff make early isn't made again" {
  with_moth(notices: false, () => {
    moth.sell_by_hand(friday(0) - 24h)
    moth.set_free(2, true)
    expect once_at(friday(0) - 2h).stderr.contains("nothing will be sold or freed")
    expect release(0) == CommandResult { stderr: "moth: episode 2 is announced\n" }
    expect release(1).exit_code == 0 and moth.letters() == "FFFPPP"
    expect Peers.announced() == ["moth 2", "moth 3"]
  })
}

test "a release that has an episode to sell passes over nothing" {
  with_moth(notices: false, () => {
    for episode in 2..=4 { moth.set_free(episode, true) }
    for week in 0..3 {
      expect release(week) == CommandResult {
        stderr: "moth: episode {week + 5} is on sale\nmoth: episode {week + 2} is announced\n",
      }
    }
  })
}

test "releases that the staff made while the keeper was down are announced, and not made again" {
  with_moth(notices: false, () => {
    for week in 0..3 {
      moth.sell_by_hand(friday(week))
      moth.set_free(week + 2, true)
    }

    expect once_at(friday(2) + 24h).exit_code == 0 and moth.letters() == "FFFFPPP"
    expect Peers.announced() == ["moth 2", "moth 3", "moth 4"]
    expect release(3).exit_code == 0 and moth.letters() == "FFFFFPPP"
    expect Peers.announced()[3..] == ["moth 5"]
  })
}

test "an announcement that's owed still goes out after later episodes are passed over" {
  with_moth(notices: false, () => {
    set_peer("announcer", :down)
    expect release(0).exit_code == 1 and moth.letters() == "FFPPP"
    for episode in 3..=5 { moth.set_free(episode, true) }
    moth.add_as_free()
    expect release(1).exit_code == 1 and moth.letters() == "FFFFFFP"

    set_peer("announcer", :ok)
    expect once() == CommandResult { stderr: "moth: episode 2 is announced\n" }
    expect release(2).exit_code == 0 and release(3).exit_code == 0
    expect Peers.announced() == ["moth 2"]
    expect release(4).exit_code == 0 and Peers.announced() == ["moth 2", "moth 7"]
  })
}

test "announcements that are owed stay in order, through two runs of back issues" {
  with_moth(notices: false, () => {
    set_peer("announcer", :down)
    for week in 0..4 {
      // Episodes 4 to 7 are passed over in the third week, and 8 to 12 in the fourth.
      if week >= 2 {
        for episode in 1..=moth.letters().size { moth.set_free(episode, true) }
        for _ in 0..if week == 2 { 1 } else { 4 } { moth.add_as_free() }
      }

      expect release(week).exit_code == 1
    }

    expect release(6).exit_code == 1 and moth.letters() == "F".repeat(13) + "PPP"
    set_peer("announcer", :ok)
    expect once().exit_code == 0 and Peers.announced() == ["moth 2", "moth 3", "moth 13"]
  })
}

test "a release that will pass over back issues is checked ahead, and waits for its upload" {
  with_moth("FFFFF", notices: false, () => {
    moth.stock("F".repeat(40) + "PPP")
    remove_file(moth.upload_path(44))
    Peers.bad_panels["moth/41/a.png"] = FakeResponse { status: 404 }
    expect once_at(friday(0) - 2h).stderr == """
      moth: not ready for 2027-03-05T18:00:00: episode 44 hasn't been uploaded
      moth: not ready for 2027-03-05T18:00:00: panel moth/41/a.png of episode 41 is missing

      """

    Peers.bad_panels.clear()
    expect once_at(friday(0) + 25h).stderr
      == "moth: later dates have moved, as episode 44 hasn't been uploaded\n"
    moth.upload(44)
    expect release(1).stderr.contains("episodes 6 to 40") and Peers.announced() == ["moth 41"]
  })
}

test "back issues are only logged once their release is saved, and are remembered as free" {
  with_moth("FFFFF", notices: false, () => {
    moth.stock("F".repeat(40) + "PPP")
    moth.set_period(42, 28)
    expect once_at(friday(0) - 2h) == CommandResult {}
    set_disk_fault(:full)
    expect not release(0).stderr.contains("passed over")
    set_disk_fault(:ok)
    expect once().stderr.count("passed over") == 1

    moth.set_free(20, false)
    moth.set_period(42, 21)
    expect release(1).exit_code == 0 and moth.letters() == "F".repeat(41) + "PPPP"
    expect Peers.announced() == ["moth 41"]
  })
}

test "a series that has ended passes over what's left of it, with a warning that nothing will change" {
  with_moth("FFFFF", notices: false, () => {
    moth.stock("F".repeat(40))
    moth.set("last_episode", 40)
    expect once_at(friday(0) - 2h).stderr.contains("nothing will be sold or freed")
    expect release(0) == CommandResult {
      stderr: "moth: episodes 6 to 40 are free already, so they're passed over as back issues\n",
    }

    expect once_at(friday(1) - 2h) == CommandResult {} and release(1) == CommandResult {}
  })
}

test "a series that's stalled in a ledger without `owed_earlier` goes on at its next release" {
  with_moth("FFFFF", notices: false, () => {
    moth.stock("F".repeat(40) + "PPP")
    episodes = `"free",`.repeat(39) + `"free"`
    counts = `"next_week":2983,"booked":{"sold":40,"freed":8},"announced":7`
    write_file(moth.ledger_path(), "\{{counts},\"episodes\":[{episodes}]\}")
    expect release(0).exit_code == 0 and Peers.announced() == ["moth 8", "moth 41"]
  })
}
