// The notice `break`.
import server/scenarios { CommandResult, Peers, run_command }
import ../main { with_services }
import ../samples { friday }
import ../services { Services }
import ./series { moth, pause }
import ./stage { miss, once, once_at, release, with_moth }

with scenarios
with Peers = Services {}

test "a run of breaks is told after the release before it, and again whenever its end changes" {
  with_moth(() => {
    first = pause("2027-03-10", "2027-03-20", "Resting")
    with_end = [first, pause("2027-03-21", "2027-03-28")]
    moth.set("breaks", with_end)
    expect once_at(friday(0) - 1m) == CommandResult {}
    expect release(0).stderr.ends_with("readers are told of a break until 2027-04-02T18:00:00Z\n")
    expect Peers.told() == [
      moth.on_sale(5),
      `{"series":"moth","kind":"break","next":"2027-04-02T18:00:00Z","note":"Resting"}`,
    ]

    expect release(1) == CommandResult {} and once_at(friday(1) + 72h) == CommandResult {}
    moth.set("breaks", [first, pause("2027-03-21")])
    expect once().exit_code == 0 and once_at(friday(2) + 72h) == CommandResult {}
    moth.set("breaks", with_end)
    expect once().exit_code == 0 and release(3) == CommandResult {}
    expect Peers.told()[2..] == [moth.on_break(none, "Resting"), moth.on_break(friday(4))]
    expect Peers.notice_keys.size == 4
  })
}

test "a break's note is that of the first listed one that cancels the next release" {
  with_moth(() => {
    later = pause("2027-03-06", "2027-03-12", "Later")
    short = pause("2027-03-05", "2027-03-05", `"Short"`)
    long = pause("2027-03-01", "2027-03-07", "Long")
    moth.set("breaks", [later, short, long])
    expect once().exit_code == 0 and Peers.told() == [moth.on_break(friday(2), `"Short"`)]
  })
}

test "a break that's put back is only told again if a release has come between" {
  with_moth(uploaded: each(4, 9), () => {
    for _ in 0..2 {
      moth.set("breaks", [pause("2027-03-03")])
      expect once().exit_code == 0 and Peers.told() == [moth.on_break(none)]
      moth.unset("breaks")
      expect once() == CommandResult {}
    }

    expect once_at(friday(0) + 24h).exit_code == 0
    moth.set("breaks", [pause("2027-03-10")])
    expect once().exit_code == 0 and Peers.told()[2..] == [moth.on_break(none)]
  })
}

test "a break isn't told while a release is due, or its sale is owed" {
  with_moth(uploaded: 4, () => {
    moth.set("breaks", [pause("2027-03-10", "2027-03-14")])
    expect once_at(friday(0)).exit_code == 1
    moth.upload(5)
    Peers.ignores_writes = true
    expect once().exit_code == 1 and Peers.told() == []
    Peers.ignores_writes = false
    expect once().exit_code == 0 and Peers.told() == [moth.on_sale(5), moth.on_break(friday(2))]
  })
}

test "a break starts the count of moves again, but doesn't bring back one that went untold" {
  with_moth(uploaded: 4, () => {
    moth.set("breaks", [pause("2027-03-24", "2027-03-28")])
    for week in 0..3 { miss(week) }
    expect once() == CommandResult {}
    miss(4)
    expect Peers.told()[4..]
      == [moth.on_break(friday(4)), moth.late(friday(4)), moth.moved(friday(4), friday(5))]
  })
}

test "a series that hasn't started, or has nothing left to sell or free, tells of no break" {
  with_services(() => {
    (letters, starts, last_episode) = each<(Str, Text?, Int?)>(
      ("FPPP", "2027-03-04", none),
      ("", none, none),
      ("FFFF", none, 4),
      ("FPPP", none, 4),
    )
    moth.add(letters)
    expect once() == CommandResult {}
    for episode in 1..=letters.size { moth.set_free(episode, true) }
    moth.set("starts", starts)
    moth.set("last_episode", last_episode)
    moth.set("breaks", [pause("2027-03-01", "2027-03-14")])
    expect once() == CommandResult {} and Peers.told() == []
  })
}

test "a series that has ended tells of a break while it has episodes to free" {
  with_moth(uploaded: 4, () => {
    moth.set("last_episode", 4)
    moth.set("breaks", [pause("2027-03-01", "2027-03-14")])
    expect once().exit_code == 0 and Peers.told() == [moth.on_break(friday(2))]
  })
}

test "readers end up with a break's true end, whatever became of the notice of a change to it" {
  with_moth(() => {
    moth.set("breaks", [pause("2027-03-01", "2027-03-07")])
    expect once().exit_code == 0
    is_received = each(false, true)
    Peers.reception = if is_received { :lose_reply } else { :refuse(503) }
    moth.set("breaks", [pause("2027-03-01", "2027-03-14")])
    expect once().exit_code == 1 and once().exit_code == 1
    expect Peers.notice_keys[1] == Peers.notice_keys[2]

    Peers.reception = :accept
    moth.set("breaks", [pause("2027-03-01", "2027-03-07")])
    expect once().exit_code == 0
    changes = if is_received {
      [moth.on_break(friday(2)), moth.on_break(friday(1))]
    } else {
      List<Text>()
    }

    expect Peers.told() == [moth.on_break(friday(1))] + changes
  })
}

test "a break that ends at the edge of the calendar leaves a ledger that can be read" {
  with_moth(() => {
    moth.set("breaks", [pause("2027-03-01", "9999-12-30")])
    for _ in 0..2 { expect run_command("TZ=HST10 once comics").exit_code == 0 }
    expect Peers.notice_keys.size == 1
    expect run_command("TZ=HST10 afresh comics moth").exit_code == 0
  })
}
