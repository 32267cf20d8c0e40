// The command `afresh`.
import server/scenarios {
  Behavior, CommandResult, Peers, power_loss, remove_file, set_peer, set_peer_behavior, wait,
  write_file,
}
import ../samples { friday }
import ../services { Reception, Services }
import ./series { Pause, moth, owl, pause }
import ./stage {
  afresh, afresh_at, end_of_stop, miss, once, once_at, published, release, resumes_at, start_keeper,
  wait_until, with_moth, with_owl,
}

with scenarios
with Peers = Services {}

// Runs a story in which a catch-up has released episodes 5 to 7, which wait for their promises. A
// visit has seen the staff free these, and the series has been started afresh on 9 May.
fn with_owed_afresh(freed: [Int], story: fn()) {
  with_moth(uploaded: 20, () => {
    expect once_at(friday(5)).exit_code == 0 and moth.letters() == "FFFFPPPPPP"
    for episode in freed { moth.set_free(episode, true) }
    expect once_at(friday(5) + 1h) == CommandResult {}
    expect afresh_at(friday(9) + 42h, moth) == resumes_at(friday(10), moth)
    story()
  })
}

// ## Giving up missed releases

test "a series that's started afresh gives up its missed releases, and goes on from the next" {
  with_moth(() => {
    page = published("html")
    wait_until(end_of_stop())
    for _ in 0..each(1, 2) {
      expect afresh(moth) == CommandResult {
        stderr: "moth: started afresh, and its next release is at 2027-04-02T18:00:00Z\n",
      }
    }

    expect published("html") == page
    power_loss()
    expect once() == CommandResult {} and moth.letters() == "FPPP"
    expect Peers.announced() == [] and Peers.notice_keys == []
    expect published("html").lines().filter(line => line.starts_with("<tr>"))[..2] == [
      "<tr><td>Fri 2 Apr 2027, 18:00 UTC</td><td>Episode 5</td><td>Early access</td></tr>",
      "<tr><td>Fri 2 Apr 2027, 18:00 UTC</td><td>Episode 2</td><td>Free to read</td></tr>",
    ]

    expect once_at(friday(4) - 1m) == CommandResult {}
    expect once_at(friday(4)).exit_code == 0 and moth.letters() == "FFPPP"
    expect Peers.announced() == ["moth 2"] and Peers.told() == [moth.on_sale(5)]
    expect once_at(friday(5)).exit_code == 0 and moth.letters() == "FFFPPP"
    expect Peers.announced() == ["moth 2", "moth 3"]
      and Peers.told() == [moth.on_sale(5), moth.on_sale(6)]
  })
}

test "an episode that the staff freed during the stop is a back issue" {
  with_moth(() => {
    moth.sell_by_hand(friday(0))
    moth.set_free(2, true)
    wait_until(end_of_stop())
    for _ in 0..each(1, 2) { expect afresh(moth) == resumes_at(friday(4), moth) }
    expect once() == CommandResult {}
    expect release(4).exit_code == 0 and moth.letters() == "FFFPPP"
    expect Peers.announced() == ["moth 3"] and Peers.told() == [moth.on_sale(6)]
  })
}

test "starting afresh gives up a release that's only just due, and keeps one that's nearly due" {
  with_moth(() => {
    (offset, week, letters) = each((30m, 4, "FPPP"), (0m, 4, "FPPP"), (-30m, 3, "FFPPP"))
    expect afresh_at(friday(3) + offset, moth) == resumes_at(friday(week), moth)
    expect once() == CommandResult {}
    for moment in [friday(3) + 31m, friday(4) - 1m] {
      expect once_at(moment).exit_code == 0 and moth.letters() == letters
    }

    expect Peers.announced() == if week == 3 { ["moth 2"] } else { [] }
  })
}

test "starting one series afresh leaves another to catch up" {
  with_moth(() => {
    wasp = moth.named("wasp")
    wasp.add("FPPP", uploaded: 9)
    expect once() == CommandResult {}
    before = wasp.ledger()
    expect afresh_at(end_of_stop(), moth).exit_code == 0 and wasp.ledger() == before
    expect once().exit_code == 0 and wasp.letters() == "FFFFPPPP"
    expect moth.letters() == "FPPP" and Peers.announced() == ["wasp 2", "wasp 3", "wasp 4"]
  })
}

test "a series that would be held isn't started afresh, and catches up once it's mended" {
  with_moth(() => {
    wait_until(end_of_stop())
    state = moth.ledger() else panic("the keeper has met moth")
    gapped = `{"now": "2027-03-28T12:00:00Z", "episodes": [{"number": 2, "access": "free"}]}`
    complaint = each("can't get", "where 1 should be", "mistake", "clock", "lost", "damaged")
    match complaint {
      "can't get" => set_peer("store", :status(503))
      "where 1 should be" => set_peer_behavior("store", Behavior { body: gapped })
      "mistake" => moth.set("brakes", List<Pause>())
      "clock" => Peers.clock_error = 6m
      "lost" => moth.stock("FPP")
      else => write_file(moth.ledger_path(), "\{")
    }

    before = moth.ledger()
    run = afresh(moth)
    expect run.exit_code == 1 and moth.ledger() == before
    expect run.stderr.starts_with("moth: can't start afresh: ") and run.stderr.contains(complaint)

    set_peer("store", :ok)
    moth.unset("brakes")
    Peers.clock_error = 0s
    moth.stock("FPPP")
    if complaint == "damaged" { write_file(moth.ledger_path(), state) }
    expect once().exit_code == 0 and moth.letters() == "FFFFPPPP"
  })
}

test "afresh can't start without the name of one of the folder's series" {
  with_moth(() => {
    moth.named(".moth").write_calendar()
    before = moth.ledger()
    wait_until(end_of_stop())
    name = each("", "nobody", "moth.json", ".moth", "../series/moth")
    expect afresh(moth.named(name)).exit_code == 2 and moth.ledger() == before
    expect moth.named("nobody").ledger() is none
  })
}

test "afresh can't start while a keeper is running" {
  with_moth(() => {
    set_peer("store", :down)
    before = moth.ledger()
    _ = start_keeper(end_of_stop())
    wait(1s)
    set_peer("store", :ok)
    run = afresh(moth)
    expect run.exit_code == 2 and run.stderr.contains("another keeper") and moth.ledger() == before
  })
}

test "a series that the keeper has never listed goes as a new one, if it's started afresh" {
  with_moth(() => {
    wasp = moth.named("wasp")
    wasp.add("FPPP", uploaded: 9)
    remove_file(moth.calendar_path())
    wait_until(end_of_stop())
    if each(true, false) { expect afresh(wasp) == resumes_at(friday(4), wasp) }
    expect once() == CommandResult {}
    expect release(4).exit_code == 0 and wasp.letters() == "FFPPP"
    expect Peers.announced() == ["wasp 2"] and Peers.told().size == 1
  })
}

// ## What was under way before the stop

test "starting afresh forgets no promise and no free episode" {
  with_moth(notices: false, () => {
    moth.set_period(2, 51)
    expect once() == CommandResult {}
    moth.set_period(2, 21)
    moth.set_free(1, false)

    expect afresh_at(end_of_stop(), moth).exit_code == 0 and moth.letters() == "PPPP"
    expect once().exit_code == 0 and moth.letters() == "FPPP"
    expect once_at(friday(4) + 48h - 1m).exit_code == 0 and moth.letters() == "FPPPP"
    expect once_at(friday(4) + 48h).exit_code == 0 and Peers.announced() == ["moth 2"]
  })
}

test "an announcement that was owed before the stop still goes out" {
  with_moth(notices: false, () => {
    set_peer("announcer", :down)
    expect release(0).exit_code == 1 and moth.letters() == "FFPPP"
    set_peer("announcer", :ok)
    moth.sell_by_hand(friday(1))
    moth.set_free(3, true)

    wait_until(end_of_stop())
    for _ in 0..each(1, 2) {
      expect afresh(moth).exit_code == 0 and Peers.announced() == []
    }

    expect once() == CommandResult { stderr: "moth: episode 2 is announced\n" }
    expect release(4).exit_code == 0 and Peers.announced() == ["moth 2", "moth 4"]
  })
}

test "a release that had begun, but whose sale is owed, is given up too" {
  with_moth(() => {
    Peers.ignores_writes = true
    expect release(0).exit_code == 1
    Peers.ignores_writes = false
    expect afresh_at(each(friday(3) - 1h, end_of_stop()), moth).exit_code == 0
    expect once() == CommandResult {} and moth.letters() == "FPPP"
  })
}

test "the freeings that a catch-up still owed are spread over the coming releases" {
  with_moth(notices: false, () => {
    expect once_at(friday(5)).exit_code == 0 and moth.letters() == "FFFFPPPPPP"
    expect afresh_at(friday(9) + 1h, moth) == resumes_at(friday(10), moth)
    expect once() == CommandResult {}
    expect once_at(friday(10)).exit_code == 0 and moth.letters() == "FFFFFPPPPP"
    expect Peers.announced()[3..] == ["moth 5"]
  })
}

test "of the owed freeings that were made in the stop, only one can have been the keeper's" {
  with_moth(notices: false, () => {
    expect once_at(friday(5)).exit_code == 0 and moth.letters() == "FFFFPPPPPP"
    for episode in 5..=6 { moth.set_free(episode, true) }
    expect afresh_at(friday(9) + 1h, moth).exit_code == 0
    expect once_at(friday(10)).exit_code == 0 and Peers.announced()[3..] == ["moth 5", "moth 7"]
  })
}

test "announcements that wait behind a paid episode are still owed after starting afresh" {
  with_owed_afresh([6, 7], () => {
    if each(false, true) { expect afresh(moth) == resumes_at(friday(10), moth) }
    expect once() == CommandResult {}
    expect release(10) == CommandResult {
      stderr: """
        moth: episode 5 is free
        moth: episode 5 is announced
        moth: episode 6 is announced
        moth: episode 7 is announced

        """,
    }

    expect release(11) == CommandResult {
      stderr: """
        moth: episode 11 is on sale
        moth: episode 8 is free
        moth: episode 8 is announced
        moth: readers are told that episode 11 is on sale

        """,
    }
  })
}

test "a ledger that was saved after starting afresh is read, and saved again, field for field" {
  with_moth("FFFF", () => {
    for _ in 5..=10 { moth.sell_by_hand(friday(5)) }
    for episode in [6, 7] { moth.set_free(episode, true) }
    paid = `{"paid":"2027-04-30T18:00:00.000Z"}`
    saved = `{"next_week":2993,"booked":{"sold":10,"freed":4},"episodes":`
      + "[\"free\",\"free\",\"free\",\"free\",{paid},\"free\",\"free\",{paid},{paid},{paid}],"
      + `"announced":4,"owed_earlier":[6,7],"clear_at":"2027-05-09T00:00:00.000Z",`
      + `"notices":{"sales":[],"moves_told":[],"last_due":"2027-05-07T18:00:00.000Z"},`
      + `"used_week":2992}`
    write_file(moth.ledger_path(), saved)

    wait_until(friday(9) + 42h + 5m)
    if each(false, true) { expect afresh(moth).exit_code == 0 }
    expect once() == CommandResult {} and moth.ledger() == saved
    expect release(10).exit_code == 0 and moth.letters() == "FFFFFFFPPP"
    expect Peers.announced() == ["moth 5", "moth 6", "moth 7"]
    expect release(11).exit_code == 0 and moth.letters() == "FFFFFFFFPPP"
    expect Peers.announced()[3..] == ["moth 8"]
  })
}

test "an announcement that's owed takes no turn after starting afresh, as the calendar shows" {
  with_owed_afresh([6], () => {
    expect once() == CommandResult {}
    expect published("html").contains("21 May 2027, 18:00 UTC</td><td>Episode 7</td><td>Free")
    expect release(10).exit_code == 0 and Peers.announced()[3..] == ["moth 5", "moth 6"]
    expect release(11).exit_code == 0 and Peers.announced()[5..] == ["moth 7"]
  })
}

test "announcements that were owed before the stop go out even if those around them are back issues" {
  with_owed_afresh([6, 7], () => {
    for episode in [5, 8] { moth.set_free(episode, true) }
    if each(false, true) {
      expect afresh(moth).exit_code == 0 and release(10).exit_code == 0
    } else {
      expect release(10).stderr.starts_with(
        "moth: episodes 5 to 8 are free already, so they're passed over as back issues, except for [6, 7]"
      )
    }

    expect Peers.announced()[3..] == ["moth 6", "moth 7"]
  })
}

test "an episode that was freed by hand before the stop, or out of order, keeps its turn" {
  with_moth(notices: false, () => {
    (before, during, announced) = each<(Int?, Int?, List<Text>)>(
      (2, none, ["moth 2", "moth 3"]),
      (none, 3, ["moth 2", "moth 3"]),
      (3, 2, ["moth 3"]),
      (2, 3, []),
    )
    if before is some(episode) { moth.set_free(episode, true) }
    expect once() == CommandResult {}
    if during is some(episode) { moth.set_free(episode, true) }

    expect afresh_at(end_of_stop(), moth).exit_code == 0 and once() == CommandResult {}
    expect release(4).exit_code == 0 and release(5).exit_code == 0
    expect Peers.announced() == announced
  })
}

test "back issues that were being loaded at the stop are never announced" {
  with_moth(each("", "FFFFF"), notices: false, () => {
    moth.stock("F".repeat(each(30, 40)))
    expect once() == CommandResult {}
    moth.stock("F".repeat(40) + "PPP")
    expect afresh_at(end_of_stop(), moth).exit_code == 0 and once() == CommandResult {}
    expect release(4).exit_code == 0 and Peers.announced() == ["moth 41"]
  })
}

test "starting afresh doesn't give a week a second release" {
  with_owl(6, () => {
    expect release(0).exit_code == 0
    owl.set("day", "sunday")
    expect afresh(owl) == resumes_at(friday(1) + 48h, owl)
  })
}

test "an edit after starting afresh brings back no day that had gone by" {
  with_owl(9, () => {
    if each(false, true) { owl.set("breaks", [pause("2027-03-10")]) }
    expect afresh_at(friday(3) - 24h, owl).exit_code == 0
    owl.unset("breaks")
    owl.set("day", "monday")
    expect once() == CommandResult {} and owl.letters() == "FPP"
  })
}

// ## Notices

test "a break that was added during the stop is told, and the missed releases aren't" {
  with_moth(uploaded: each(4, 9), () => {
    has_end = each(true, false)
    moth.set("breaks", [pause("2027-04-01", if has_end { "2027-04-10" } else { none })])
    no_release = CommandResult { stderr: "moth: started afresh, and has no next release\n" }
    expect afresh_at(end_of_stop(), moth)
      == if has_end { resumes_at(friday(6), moth) } else { no_release }
    expect Peers.notice_keys == [] and once().exit_code == 0
    expect Peers.told() == [moth.on_break(if has_end { friday(6) } else { none })]
  })
}

test "a series that the staff finished during the stop has no next release" {
  with_moth(uploaded: 4, () => {
    moth.set("last_episode", 4)
    for episode in 2..=4 { moth.set_free(episode, true) }
    expect afresh_at(end_of_stop(), moth).stderr
      == "moth: started afresh, and has no next release\n"
    expect once() == CommandResult {} and release(4) == CommandResult {}
  })
}

test "a break that was told before the stop is only told again if a release has been given up" {
  with_moth(() => {
    expect release(0).exit_code == 0
    moth.set("breaks", [pause("2027-03-10")])
    Peers.reception = each(Reception.accept, :lose_reply)
    _ = once()
    Peers.reception = :accept

    is_new_run = each(false, true)
    if is_new_run { moth.set("breaks", [pause("2027-03-24")]) }
    wait_until(end_of_stop())
    for _ in 0..2 { expect afresh(moth).exit_code == 0 and once().exit_code == 0 }
    expect Peers.told()[1..] == List.filled(if is_new_run { 2 } else { 1 }, moth.on_break(none))
  })
}

test "a move that was owed before the stop isn't told once a later release has been given up" {
  with_moth(uploaded: 4, () => {
    Peers.reception = :refuse(503)
    miss(0)
    Peers.reception = :accept
    is_missed = each(true, false)
    expect afresh_at(friday(1) + if is_missed { 2h } else { -48h }, moth).exit_code == 0
    expect once().exit_code == 0
    expect Peers.told() == if is_missed { [] } else { [moth.moved(friday(0), friday(1))] }
  })
}

test "starting afresh makes no release, so the count of moves goes on" {
  with_moth(uploaded: 4, () => {
    miss(0)
    if each(false, true) {
      moth.upload(5)
      Peers.ignores_writes = true
      expect release(1).exit_code == 1
      remove_file(moth.upload_path(5))
    }

    expect afresh_at(end_of_stop(), moth).exit_code == 0 and once() == CommandResult {}
    miss(4)
    expect Peers.told()[2..] == [moth.late(friday(4)), moth.moved(friday(4), none)]
  })
}

test "a sale that was made before the stop keeps its notice, and one that's given up gets none" {
  with_moth(() => {
    is_made = each(true, false)
    Peers.ignores_writes = not is_made
    Peers.reception = :refuse(503)
    expect release(0).exit_code == 1
    Peers.reception = :accept

    expect afresh_at(end_of_stop(), moth).exit_code == 0
    if not is_made { moth.sell_by_hand(end_of_stop()) }
    expect once().exit_code == 0 and Peers.told() == if is_made { [moth.on_sale(5)] } else { [] }
  })
}
