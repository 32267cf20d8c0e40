// The notices `late` and `moved`.
import server/scenarios { CommandResult, FakeResponse, Peers, remove_file, set_peer }
import ../samples { friday }
import ../services { Midway, Reception, Services, StaffChange }
import ./series { moth, pause }
import ./stage { miss, once, once_at, release, wait_until, with_moth }

with scenarios
with Peers = Services {}

// ## Delays

test "readers are told once that a release is late, when it's an hour overdue" {
  with_moth(uploaded: 4, () => {
    expect once_at(friday(0) + 59m).exit_code == 1 and Peers.told() == []
    expect once_at(friday(0) + 1h) == CommandResult {
      exit_code: 1,
      stderr: """
        moth: readers are told that the release of 2027-03-05T18:00:00Z is late
        moth: can't start the release that's due: episode 5 hasn't been uploaded

        """,
    }

    expect Peers.told() == [`{"series":"moth","kind":"late","due":"2027-03-05T18:00:00Z"}`]
    expect once_at(friday(0) + 19h).exit_code == 1 and Peers.notice_keys.size == 1

    moth.upload(5)
    expect once_at(friday(0) + 20h).exit_code == 0
    expect Peers.told() == [moth.late(friday(0)), moth.on_sale(5)]
  })
}

test "an outage isn't a delay that readers are told of" {
  with_moth(() => {
    set_peer(each("panels", "store"), :status(503))
    for hours in [-1, 0, 1, 23, 24, 41] { expect once_at(friday(0) + 1h * hours).exit_code == 1 }
    for peer in ["panels", "store"] { set_peer(peer, :ok) }
    expect once_at(friday(0) + 42h).exit_code == 0 and Peers.told() == [moth.on_sale(5)]
  })
}

test "a delay that couldn't be told is dropped once the upload comes, or the staff step in" {
  with_moth(uploaded: 4, () => {
    Peers.reception = :refuse(503)
    expect once_at(friday(0) + 1h).stderr.contains("can't tell readers that the release of")
    Peers.reception = :accept
    is_uploaded = each(false, true)
    if is_uploaded { moth.upload(5) } else { moth.sell_by_hand(friday(0) + 1h) }
    expect once().exit_code == 0
      and Peers.told() == if is_uploaded { [moth.on_sale(5)] } else { [] }
  })
}

test "a delay isn't told if it ends during the visit" {
  with_moth(uploaded: 6, () => {
    Peers.reception = :refuse(503)
    expect release(0).exit_code == 1
    Peers.reception = :accept

    // The release is tried first, and then the panels for the sale's notice are fetched.
    Peers.bad_panels["moth/6/a.png"] = FakeResponse { status: 404 }
    change = each(StaffChange.mend_panels, :add_episode)
    Peers.midway = Midway { panel: "moth/5/b.png", change }
    expect not once_at(friday(1) + 2h).stderr.contains("is late")
    expect Peers.told() == if change is :mend_panels { [moth.on_sale(5)] } else { [] }
  })
}

test "a release that has begun is late if its upload breaks, and so is the one behind it" {
  with_moth(() => {
    Peers.ignores_writes = true
    expect once_at(friday(0) + 2h).exit_code == 1 and Peers.told() == []
    Peers.ignores_writes = false
    remove_file(moth.upload_path(5))
    expect once().exit_code == 1 and Peers.told() == [moth.late(friday(0))]
    expect once_at(friday(1) + 1h).exit_code == 1
    expect Peers.told() == [moth.late(friday(0)), moth.late(friday(1))]
  })
}

test "a delay is told if notices are turned on during it, and only once if they're turned on again" {
  with_moth(uploaded: 4, () => {
    wait_until(friday(0) + 2h)
    for turn in 0..2 {
      moth.set("notices", false)
      expect once().exit_code == 1 and Peers.notice_keys.size == turn
      moth.set("notices", true)
      expect once().exit_code == 1 and Peers.notice_keys.size == 1
    }
  })
}

// ## Moves

test "a long absence brings one new date, then none, and then silence until a release is made" {
  with_moth(uploaded: 4, () => {
    miss(0)
    expect Peers.told()[1]
      == `{"series":"moth","kind":"moved","due":"2027-03-05T18:00:00Z","next":"2027-03-12T18:00:00Z"}`
    for week in 1..4 { miss(week) }
    expect Peers.told() == [
      moth.late(friday(0)),
      moth.moved(friday(0), friday(1)),
      moth.late(friday(1)),
      moth.moved(friday(1), none),
    ]

    moth.upload(5)
    expect once_at(friday(4) - 72h) == CommandResult {} and once_at(friday(4)).exit_code == 0
    miss(5)
    expect Peers.told()[4..]
      == [moth.on_sale(5), moth.late(friday(5)), moth.moved(friday(5), friday(6))]
  })
}

test "a catch-up tells of its last sale, and of the last week that it gives up" {
  with_moth(uploaded: 6, () => {
    run = once_at(friday(3) + 48h)
    expect run.exit_code == 0 and Peers.announced() == ["moth 2", "moth 3"]
    expect run.stderr.ends_with("""
      moth: readers are told that episode 6 is on sale
      moth: readers are told that the release of 2027-03-26T18:00:00Z has moved

      """)
    expect Peers.told() == [moth.on_sale(6), moth.moved(friday(3), friday(4))]
  })
}

test "a move is of a release, and never of a week in a break" {
  with_moth(uploaded: 4, () => {
    moth.set("breaks", [pause("2027-03-19", "2027-03-19")])
    expect once_at(friday(2) + 48h).exit_code == 0
      and Peers.told() == [moth.moved(friday(1), friday(3))]
  })
}

test "a move isn't told once another release is due" {
  with_moth(uploaded: 4, () => {
    if each(false, true) {
      Peers.reception = :refuse(503)
      miss(0)
      Peers.reception = :accept
    }

    expect once_at(friday(1) + 2h).exit_code == 1 and Peers.told() == [moth.late(friday(1))]
  })
}

test "a move gives the next release as the calendar has it when it's sent, with the same key" {
  with_moth(uploaded: 4, () => {
    Peers.reception = :refuse(503)
    expect once_at(friday(0) + 24h).stderr.contains("can't tell readers that the release of")
    Peers.reception = :accept
    moth.set("at", "09:00")
    expect once().exit_code == 0 and Peers.told() == [moth.moved(friday(0), friday(1) - 9h)]
    expect Peers.notice_keys == [Peers.notice_keys[0], Peers.notice_keys[0]]
  })
}

test "a move counts toward the two unless it was refused, and only once however often it's tried" {
  with_moth(uploaded: 4, () => {
    (reception, is_received) = each<(Reception, Bool)>(
      (:refuse(400), false),
      (:refuse(500), false),
      (:refuse(503), false),
      (:lose_reply, true),
    )
    Peers.reception = reception
    for hours in 24..27 { expect once_at(friday(0) + 1h * hours).exit_code == 1 }
    Peers.reception = :accept
    for week in 1..4 { _ = once_at(friday(week) + 24h) }

    first = if is_received { 0 } else { 1 }
    expect Peers.told()
      == [moth.moved(friday(first), friday(first + 1)), moth.moved(friday(first + 1), none)]
  })
}

test "a move is never told if notices were off when it happened, or have been since" {
  with_moth(uploaded: 4, () => {
    if each(false, true) {
      Peers.reception = :refuse(503)
      miss(0)
      Peers.reception = :accept
    }

    moth.set("notices", false)
    expect once_at(friday(0) + 25h).exit_code == 0
    moth.set("notices", true)
    expect once() == CommandResult {} and Peers.told() == []
  })
}

test "an absence is ended by a release that's made, even with notices off, and by nothing less" {
  with_moth(uploaded: 4, () => {
    for week in 0..2 { miss(week) }
    moth.set("notices", false)
    moth.upload(5)
    is_made = each(false, true)
    Peers.ignores_writes = not is_made
    _ = once_at(friday(2))

    remove_file(moth.upload_path(5))
    moth.set("notices", true)
    miss(3)
    expect Peers.told()[4..]
      == if is_made { [moth.late(friday(3)), moth.moved(friday(3), friday(4))] } else { [] }
  })
}

test "a notice that fails holds up no other" {
  with_moth(uploaded: 5, () => {
    Peers.refused_kind = "on_sale"
    expect once_at(friday(1) + 24h).exit_code == 1
      and Peers.told() == [moth.moved(friday(1), friday(2))]
    Peers.refused_kind = none
    expect once().exit_code == 0 and Peers.told()[1..] == [moth.on_sale(5)]
  })
}
