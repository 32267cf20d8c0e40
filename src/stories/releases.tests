// The weekly release, from a series' start to its end, with late uploads, breaks and downtime.
import server/scenarios { CommandResult, Peers, remove_file }
import ../samples { friday }
import ../services { Services }
import ./series { owl, pause, wren }
import ./stage { once, once_at, published, with_owl, with_wren }

with scenarios
with Peers = Services {}

test "a release sells one episode and frees one, at its time and only once" {
  with_owl(6, () => {
    expect once_at(friday(0) - 1m) == CommandResult {} and owl.letters() == "FPP"
    expect once_at(friday(0)) == CommandResult {
      stderr: """
        owl: episode 4 is on sale
        owl: episode 2 is free
        owl: episode 2 is announced

        """,
    }

    expect once_at(friday(1) - 1m) == CommandResult {} and owl.letters() == "FFPP"
  })
}

test "missed releases are made up, but what's sold then stays paid for its whole period" {
  with_owl(8, () => {
    back = friday(3) + 48h
    expect once_at(back).exit_code == 0 and owl.letters() == "FFFPPPP"
    expect once_at(friday(4)).exit_code == 0 and owl.letters() == "FFFPPPPP"
    expect once_at(back + 24h * 14 - 1m).exit_code == 0 and owl.letters() == "FFFPPPPP"
    expect once_at(back + 24h * 14 + 1m).exit_code == 0 and owl.letters() == "FFFFFFPP"
  })
}

test "a shorter period in the calendar doesn't apply to what's already on sale" {
  with_owl(5, () => {
    owl.set("paid_days", 1)
    owl.set("day", "tuesday")
    expect once_at(friday(0) - 1h).exit_code == 0 and owl.letters() == "FPPP"
    expect once_at(friday(0)).exit_code == 0 and owl.letters() == "FFPP"
  })
}

test "a sale promises the calendar's period, and is freed no sooner and no later" {
  with_owl(9, () => {
    days = each(15, 20, 30)
    owl.set("paid_days", days)
    expect once_at(friday(0)).exit_code == 0 and owl.stocked(4).paid_days == days

    // The next sale has a period of its own, which changes nothing for this one.
    owl.set("paid_days", 3)
    expect once_at(friday(1)).exit_code == 0 and owl.stocked(5).paid_days == 3

    end = owl.stocked(4).paid_since + 24h * days
    expect once_at(end - 2s).exit_code == 0 and owl.letters().starts_with("FFFP")
    expect once_at(end).exit_code == 0 and owl.letters().starts_with("FFFF")
  })
}

test "an upload that's a few hours late still goes out that week" {
  with_owl(3, () => {
    message = "owl: can't start the release that's due: episode 4 hasn't been uploaded\n"
    expect once_at(friday(0)) == CommandResult { exit_code: 1, stderr: message }
    expect owl.letters() == "FPP"
    owl.upload(4)
    expect once_at(friday(0) + 5h).exit_code == 0 and owl.letters() == "FFPP"
  })
}

test "an upload that's over a day late moves every later release by a week" {
  with_owl(3, () => {
    expect once_at(friday(0) + 25h).stderr.contains("later dates have moved")
    for episode in 4..=6 { owl.upload(episode) }
    expect once_at(friday(1) - 1m) == CommandResult {} and owl.letters() == "FPP"
    expect once_at(friday(1)).exit_code == 0 and owl.letters() == "FFPP"
  })
}

test "a break isn't made up afterward, even if it's taken out of the calendar" {
  with_owl(8, () => {
    owl.set("breaks", [pause("2027-03-01", "2027-03-14")])
    expect once_at(friday(1) + 1h) == CommandResult {} and owl.letters() == "FPP"
    owl.unset("breaks")
    expect once_at(friday(2)).exit_code == 0 and owl.letters() == "FFPP"
  })
}

test "a new series waits for its start, and fills its preview before anything is free" {
  with_owl(3, () => {
    owl.set("breaks", [pause("2027-03-01")])
    lark = owl.named("lark")
    lark.add("", uploaded: 3)
    lark.set("starts", "2027-03-12")
    for week, letters in ["", "P", "PP", "FPP"] {
      expect once_at(friday(week) + 1m * week).exit_code == 0 and lark.letters() == letters
    }

    expect Peers.announced() == ["lark 1"]
    expect published("html").contains("until further notice") and owl.letters() == "FPP"
  })
}

test "after the last episode the rest become free, and a sequel has no releases to make up" {
  with_owl(3, () => {
    owl.set("last_episode", 3)
    for week, letters in ["FFP", "FFF", "FFF"] {
      expect once_at(friday(week)).exit_code == 0 and owl.letters() == letters
    }

    for episode in 4..=6 { owl.upload(episode) }
    owl.unset("last_episode")
    expect once_at(friday(3)).exit_code == 0 and owl.letters() == "FFFP"
  })
}

test "a sale that hasn't gone through is called off if the series ends before that episode" {
  with_owl(4, () => {
    Peers.ignores_writes = true
    expect once_at(friday(0)).exit_code == 1
    Peers.ignores_writes = false

    owl.set("last_episode", 3)
    if each(false, true) { remove_file(owl.upload_path(4)) }
    expect once().exit_code == 0 and owl.letters() == "FFP"
    expect once_at(friday(1)).exit_code == 0 and owl.letters() == "FFF"

    // If the series goes on after all, that episode has a release of its own.
    owl.upload(4)
    owl.unset("last_episode")
    expect once_at(friday(2) - 1m).exit_code == 0 and owl.letters() == "FFF"
    expect once_at(friday(2)).exit_code == 0 and owl.letters() == "FFFP"
  })
}

test "a last episode whose sale keeps failing is reported, even if nothing else is left to free" {
  with_wren("FF", () => {
    wren.set("last_episode", 3)
    wren.upload(3)
    Peers.ignores_writes = true
    expect once_at(friday(0)).exit_code == 1
    run = once_at(friday(1) - 2h)
    expect run.exit_code == 1 and run.stderr.contains("can't put episode 3 on sale")
  })
}
