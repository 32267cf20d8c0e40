// Changes that are made in the middle of a visit.
import server/scenarios {
  Behavior, CommandResult, Peers, becomes_true, set_peer, set_peer_behavior, start_command, wait,
}
import ../samples { friday }
import ../services { Midway, Services, StaffChange }
import ./series { Pause, moth, owl, pause }
import ./stage { end_of_stop, miss, once, once_at, release, wait_until, with_moth, with_owl }

with scenarios
with Peers = Services {}

// Runs `once`, and makes an edit while this episode's panels are downloading for the nth time.
fn once_with_edit(moment: Moment, episode: Int, nth: Int, make_edit: fn()) -> CommandResult {
  wait_until(moment)
  Peers.panel_delay = 2s
  Peers.downloads.clear()
  keeper = start_command("once comics")
  panel = "moth/{episode}/a.png"
  expect becomes_true(1m, () => Peers.downloads.count(served => served == panel) == nth)
  make_edit()
  exit_code = keeper.wait_for_exit(1m) else panic("the visit hasn't ended")
  CommandResult { exit_code, stderr: keeper.stderr() }
}

// ## By the staff

test "an episode whose promise is extended during its downloads stays paid until the new end" {
  with_moth(notices: false, () => {
    Peers.midway = Midway { panel: "moth/2/b.png", change: :set_period(2, 28) }
    expect release(0) == CommandResult { stderr: "moth: episode 5 is on sale\n" }
    expect once_at(friday(1) - 1m) == CommandResult {} and moth.letters() == "FPPPP"
    expect release(1).exit_code == 0 and moth.letters() == "FFFPPP"
    expect Peers.announced() == ["moth 2", "moth 3"]
  })
}

test "an episode that's charged for again during its downloads isn't announced until it's free" {
  with_moth(notices: false, () => {
    Peers.midway = Midway { panel: "moth/2/b.png", after: 1, change: :charge_again(2) }
    expect release(0).stderr.contains("episode 2 had gone back to paid")
    expect once().exit_code == 0 and moth.letters() == "FFPPP" and Peers.announced() == ["moth 2"]
  })
}

// The fake services check the rules at each call, against the storefront as it is then.
test "whatever the staff change during any download, no rule is broken, and the release is finished" {
  with_owl(4, () => {
    changes: List<StaffChange> = [
      :set_period(2, 16),
      :charge_again(1),
      :charge_again(2),
      :keep_paywall,
      :show_teaser(["owl/2/a.png"]),
      :add_panel,
    ]
    panel = each("owl/2/a.png", "owl/2/b.png")
    Peers.midway = Midway { panel, after: each(0, 1), change: changes[each(0..changes.size)] }
    _ = release(0)
    expect Peers.midway is none

    Peers.keeps_paywall = false
    Peers.teaser = none
    expect once_at(friday(0) + 48h).exit_code == 0
    expect owl.letters() == "FFPP" and Peers.announced() == ["owl 2"]
  })
}

// ## By an editor

test "a catch-up stops selling at a last episode that's set during it" {
  with_moth(() => {
    run = once_with_edit(end_of_stop(), 6, each(1, 2), () => moth.set("last_episode", 5))
    expect run.exit_code == 0 and moth.letters() == "FFFFP"
    expect Peers.announced() == ["moth 2", "moth 3", "moth 4"] and Peers.told() == [moth.on_sale(5)]
  })
}

test "a break that's added during a catch-up cancels the releases that haven't begun" {
  with_moth(() => {
    has_begun = each(false, true)
    run = once_with_edit(end_of_stop(), 5, if has_begun { 2 } else { 1 }, () => {
      moth.set("breaks", [pause("2027-03-03", "2027-04-03")])
    })

    expect run.exit_code == 0 and moth.letters() == if has_begun { "FFPPP" } else { "FPPP" }
    expect Peers.told()
      == if has_begun {
        [moth.on_sale(5), moth.on_break(friday(5))]
      } else {
        [moth.on_break(friday(5))]
      }
  })
}

test "a period that's changed during a catch-up is promised for all its sales" {
  with_moth(() => {
    run = once_with_edit(end_of_stop(), 5, each(1, 2), () => moth.set("paid_days", 28))
    expect run.exit_code == 0 and moth.letters() == "FFFFPPPP"
    for episode in 5..=8 { expect moth.stocked(episode).paid_days == 28 }
  })
}

test "a sale that's called off during its downloads isn't made, and the rest of its release is" {
  with_moth(() => {
    run = once_with_edit(friday(0), 5, each(1, 2), () => moth.set("last_episode", 4))
    expect run.exit_code == 0 and moth.letters() == "FFPP"
    expect Peers.announced() == ["moth 2"] and Peers.told() == []
  })
}

test "a preview that's shortened during the downloads stops a sale whose release hasn't begun" {
  with_moth(() => {
    has_begun = each(false, true)
    run = once_with_edit(friday(0), 5, if has_begun { 2 } else { 1 }, () => moth.set("preview", 2))
    expect run.exit_code == 0 and moth.letters() == if has_begun { "FFPPP" } else { "FFPP" }
    expect Peers.announced() == ["moth 2"]
    expect Peers.told() == if has_begun { [moth.on_sale(5)] } else { [] }
  })
}

test "a calendar that's given a mistake during the downloads holds the release until it's mended" {
  with_moth(() => {
    run = once_with_edit(friday(0), 5, each(1, 2), () => moth.set("brakes", List<Pause>()))
    expect run.exit_code == 1 and run.stderr.contains("its calendar has a mistake")
    expect moth.letters() == "FPPP"

    moth.unset("brakes")
    expect once().exit_code == 0 and moth.letters() == "FFPPP" and Peers.told() == [moth.on_sale(5)]
  })
}

// ## Between a visit's notices

test "notices go by the calendar as it is after the downloads" {
  with_moth(() => {
    moth.set("breaks", [pause("2027-03-10", "2027-03-14")])
    set_peer("panels", :slow(5s))
    wait_until(friday(0))
    keeper = start_command("once comics")
    expect becomes_true(1m, () => Peers.announced() == ["moth 2"])
    wait(2s)

    is_turned_off = each(false, true)
    if is_turned_off {
      moth.set("notices", false)
    } else {
      moth.set("breaks", [pause("2027-03-10", "2027-03-21")])
    }

    expect keeper.wait_for_exit(1m) == 0
    expect Peers.told()
      == if is_turned_off { [] } else { [moth.on_sale(5), moth.on_break(friday(3))] }
  })
}

test "a move that fails waits for a later visit, even if a break then gives it a date" {
  with_moth(uploaded: 4, () => {
    miss(0)
    moth.set("breaks", [pause("2027-03-17", "2027-03-21")])
    Peers.refused_kind = "moved"
    expect once_at(friday(1) + 24h).exit_code == 1 and Peers.notice_keys.size == 4
    Peers.refused_kind = none
    expect once().exit_code == 0
    expect Peers.told()[2..] == [moth.on_break(friday(3)), moth.moved(friday(1), friday(3))]
  })
}

test "a release that falls due while a notice hangs is made in that visit" {
  with_moth(() => {
    set_peer_behavior("announcer", Behavior { path: "/notices", response: :stall })
    expect release(0).exit_code == 1
    expect once_at(friday(1) - 5s).exit_code == 1
    expect moth.letters() == "FFFPPP" and Peers.announced() == ["moth 2", "moth 3"]
  })
}
