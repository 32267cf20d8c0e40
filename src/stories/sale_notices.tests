// The notice `on_sale`.
import server/scenarios { CommandResult, FakeResponse, Peers, becomes_true, start_command }
import ../samples { friday }
import ../services { Midway, Reception, Services, StaffChange }
import ./series { moth }
import ./stage { once, once_at, release, wait_until, with_moth }

with scenarios
with Peers = Services {}

test "readers are told of a sale once, after the rest of its release" {
  with_moth(() => {
    expect release(0) == CommandResult {
      stderr: """
        moth: episode 5 is on sale
        moth: episode 2 is free
        moth: episode 2 is announced
        moth: readers are told that episode 5 is on sale

        """,
    }

    expect once() == CommandResult {} and Peers.notice_keys.size == 1
    expect Peers.told() == [`{"series":"moth","kind":"on_sale","episode":5}`]
  })
}

test "a sale from before notices were turned on is never sent" {
  with_moth(notices: false, () => {
    expect release(0).exit_code == 0
    moth.set("notices", true)
    expect once_at(friday(0) + 24h) == CommandResult {} and Peers.told() == []
    expect release(1).exit_code == 0 and Peers.told() == [moth.on_sale(6)]
  })
}

test "a sale that was owed when notices were turned on is sent" {
  with_moth(notices: false, () => {
    Peers.ignores_writes = true
    expect release(0).exit_code == 1
    Peers.ignores_writes = false
    moth.set("notices", true)
    expect once().exit_code == 0 and Peers.told() == [moth.on_sale(5)]
  })
}

test "turning notices off drops a sale's notice for good" {
  with_moth(() => {
    Peers.reception = :refuse(503)
    expect release(0).exit_code == 1
    Peers.reception = :accept
    if each(true, false) { moth.unset("notices") } else { moth.set("notices", false) }
    expect once() == CommandResult {}
    moth.set("notices", true)
    expect once() == CommandResult {} and Peers.told() == []
  })
}

test "refused notices hold up no release, and only one that's still true is sent later" {
  with_moth(() => {
    Peers.reception = each(Reception.refuse(503), :refuse(404), :lose_request)
    for week in 0..2 {
      run = release(week)
      expect run.exit_code == 1 and not run.stderr.contains("readers are told")
      expect run.stderr.contains("can't tell readers that episode {week + 5} is on sale")
      expect moth.letters() == "F".repeat(week + 2) + "PPP" and Peers.announced().size == week + 1
    }

    is_freed = each(false, true)
    moth.set_free(6, is_freed)
    Peers.reception = :accept
    expect once_at(friday(1) + 24h).exit_code == 0
    expect Peers.told() == if is_freed { [] } else { [moth.on_sale(6)] }
  })
}

test "a failed announcement doesn't hold up a notice" {
  with_moth(() => {
    Peers.keeps_paywall = true
    expect release(0).exit_code == 1
      and Peers.announced() == []
      and Peers.told() == [moth.on_sale(5)]
  })
}

test "a notice whose reply never came is sent again with the same key" {
  with_moth(() => {
    Peers.reception = :delay_reply
    wait_until(friday(0))
    killed = start_command("once comics")
    expect becomes_true(2s, () => Peers.told() == [moth.on_sale(5)])
    killed.signal(:kill)
    _ = killed.wait_for_exit(1s)

    Peers.reception = :accept
    expect once().stderr == "moth: readers are told that episode 5 is on sale\n"
    expect once() == CommandResult {}
    expect Peers.notice_keys.size == 2 and Peers.told() == [moth.on_sale(5)]
  })
}

test "a sale's notice waits for its panels, and one that fails is a problem" {
  with_moth(() => {
    Peers.reception = :refuse(503)
    expect release(0).exit_code == 1
    Peers.reception = :accept
    Peers.bad_panels["moth/5/b.png"] = FakeResponse { status: each(404, 503) }
    run = once_at(friday(0) + 25h)
    expect run.exit_code == 1 and run.stderr.contains("is on sale: panel moth/5/b.png of episode 5")

    Peers.bad_panels.clear()
    expect Peers.told() == [] and once().exit_code == 0 and Peers.told() == [moth.on_sale(5)]
  })
}

test "a sale's notice goes by the storefront as it is after the downloads" {
  with_moth(() => {
    changes: List<(StaffChange, Int, Bool)> = [
      (:free_by_hand(5), 0, false),
      (:add_episode, 0, false),
      (:add_panel, 1, true),
    ]
    (change, exit_code, is_sent_later) = changes[each(0..changes.size)]

    // The panel has been fetched twice by then, to book the release and to sell the episode.
    Peers.midway = Midway { panel: "moth/5/b.png", after: 2, change }
    expect release(0).exit_code == exit_code and Peers.midway is none and Peers.told() == []
    expect once().exit_code == 0
      and Peers.told() == if is_sent_later { [moth.on_sale(5)] } else { [] }
  })
}

test "a notice gives way to what comes up during its downloads, and is still sent in that visit" {
  with_moth(() => {
    Peers.midway = Midway { panel: "moth/5/b.png", after: 2, change: :charge_again(1) }
    run = release(0)
    expect run.exit_code == 0
    expect run.stderr.ends_with("is free again\nmoth: readers are told that episode 5 is on sale\n")
  })
}

test "an episode that the staff add gets no notice, even if its release had begun" {
  with_moth(() => {
    if each(false, true) {
      moth.sell_by_hand(friday(0) - 1h)
    } else {
      Peers.midway = Midway { panel: "moth/5/b.png", after: each(0, 1), change: :add_episode }
    }

    expect release(0).exit_code == 0 and moth.letters() == "FFPPP" and Peers.told() == []
  })
}

test "a sale that was called off gets no notice if the staff then make it" {
  with_moth(() => {
    Peers.ignores_writes = true
    expect release(0).exit_code == 1
    Peers.ignores_writes = false
    moth.set("last_episode", 4)
    expect once().exit_code == 0
    moth.sell_by_hand(friday(0))
    expect once() == CommandResult {} and Peers.told() == []
  })
}

test "a sale's notice is still sent while the next sale is failing" {
  with_moth(() => {
    Peers.reception = :refuse(503)
    expect release(0).exit_code == 1
    Peers.reception = :accept
    Peers.ignores_writes = true
    expect release(1).exit_code == 1 and Peers.told() == [moth.on_sale(5)]
    Peers.ignores_writes = false
    expect once().exit_code == 0 and Peers.told() == [moth.on_sale(5), moth.on_sale(6)]
  })
}
