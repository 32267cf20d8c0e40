// Crashes, lost replies, failing disks and commands that run at the same time.
import tasks
import server/scenarios { CommandResult, Peers, power_loss, set_disk_fault, set_peer }
import ../samples { friday }
import ../services { Services }
import ./series { gnat, moth, owl, pause }
import ./stage {
  afresh, end_of_stop, once, once_at, release, resumes_at, wait_until, with_gnat, with_moth,
  with_owl,
}

with scenarios
with Peers = Services {}

test "whatever fails, a release happens once and is announced once" {
  with_owl(6, () => {
    wait_until(friday(0))
    _ = simulate(() => once())

    // One of the faults sets the date back, and the release then rightly waits for its time.
    expect once_at(friday(0) + 48h).exit_code == 0
    expect owl.letters() == "FFPP" and Peers.announced() == ["owl 2"]
  })
}

test "whatever fails in a catch-up, each missed release happens once" {
  set_time_limit(120s)
  with_owl(8, () => {
    wait_until(friday(2))
    _ = simulate(() => once())

    // Episode 4 is due to be free, but its period has only just begun.
    expect once_at(friday(2) + 48h).exit_code == 0
    expect owl.letters() == "FFFPPP" and Peers.announced() == ["owl 2", "owl 3"]
  })
}

test "whatever fails, back issues are passed over once, and what was owed is announced once" {
  set_time_limit(120s)
  with_owl(4, () => {
    set_peer("announcer", :down)
    expect release(0).exit_code == 1
    set_peer("announcer", :ok)
    for episode in 3..=4 { owl.set_free(episode, true) }
    owl.add_as_free()
    owl.upload(6)

    wait_until(friday(1))
    _ = simulate(() => once())
    expect once_at(friday(1) + 48h).exit_code == 0
    expect owl.letters() == "FFFFFP" and Peers.announced() == ["owl 2"]
  })
}

test "whatever fails, readers get each of a catch-up's notices once" {
  set_time_limit(120s)
  with_moth(uploaded: 5, () => {
    moth.set("breaks", [pause("2027-03-17", "2027-03-21")])
    wait_until(friday(1) + 25h)
    _ = simulate(() => once())
    expect once_at(friday(1) + 72h).exit_code == 0
    expect moth.letters() == "FFPPP" and Peers.announced() == ["moth 2"]
    expect Peers.told().sorted()
      == [moth.on_break(friday(3)), moth.moved(friday(1), friday(3)), moth.on_sale(5)]
  })
}

test "whatever fails, the staff's launch counts once, and the release after it is made once" {
  set_time_limit(120s)
  with_gnat(() => {
    for episode in 2..=4 { gnat.upload(episode) }
    gnat.sell_by_hand(friday(0) + 10m)
    wait_until(friday(1) + 18h)
    _ = simulate(() => once())
    expect once_at(friday(1) + 72h).exit_code == 0
    expect gnat.letters() == "PP" and Peers.told() == [gnat.on_sale(2)]
  })
}

test "whatever fails, readers hear once that a release is late" {
  with_moth(uploaded: 4, () => {
    wait_until(friday(0) + 2h)
    _ = simulate(() => once())
    expect once_at(friday(0) + 20h).exit_code == 1 and Peers.told() == [moth.late(friday(0))]
  })
}

test "whatever fails, a series is started afresh or left as it was, as the exit code says" {
  with_moth(() => {
    wait_until(end_of_stop())
    before = moth.ledger()
    run = simulate(() => afresh(moth))
    if run.exit_code is 1 | 2 { expect moth.ledger() == before }
    if run.exit_code == 0 { power_loss() }

    is_as_before = moth.ledger() == before
    if run.exit_code == 0 { expect not is_as_before }
    expect once_at(end_of_stop() + 48h).exit_code == 0
    expect moth.letters() == if is_as_before { "FFFFPPPP" } else { "FPPP" }
  })
}

test "afresh undoes a save whose last sync fails" {
  with_moth(() => {
    wasp = moth.named("wasp")
    wasp.add("FPPP", uploaded: 9)
    wait_until(end_of_stop())
    series = each(moth, wasp)
    before = series.ledger()
    run = simulate(replay: "error(Disk.sync_yielding, 3, failed(other))", () => afresh(series))
    expect run.exit_code == 1 and series.ledger() == before
  })
}

test "afresh says so if the disk fails too badly for its save to be undone" {
  with_moth(() => {
    wait_until(end_of_stop())
    before = moth.ledger()
    set_disk_fault(:error_after(each(0..=2)))
    run = afresh(moth)
    expect run.exit_code != 0
    expect run.stderr.contains("may have changed") == (moth.ledger() != before)

    set_disk_fault(:ok)
    expect afresh(moth) == resumes_at(friday(4), moth) and once() == CommandResult {}
  })
}

test "if afresh and a keeper start together, the missed releases are all made or all given up" {
  with_moth(() => {
    wait_until(end_of_stop())
    runs =
      simulate(only: [], () => tasks.map_index(2, i => if i == 0 { afresh(moth) } else { once() }))
    expect runs.all(run => run.exit_code == 0 or run.stderr.contains("another keeper"))
    is_made_up = runs[1].stderr.contains("on sale")
    expect once().exit_code == 0
    expect moth.letters() == if is_made_up or runs[0].exit_code != 0 { "FFFFPPPP" } else { "FPPP" }
  })
}

test "series that send notices at the same time never share a key" {
  with_moth(uploaded: 5, () => {
    for name in ["moth2", "moth%2Fon_sale", "café #2?"] {
      moth.named(name).add("FPPP", uploaded: 5)
    }

    expect once().exit_code == 0
    wait_until(friday(1) + 25h)
    expect simulate(only: [], () => once()).exit_code == 0
    expect Peers.announced().size == 4 and Peers.told().size == 8 and Peers.notice_keys.size == 8
  })
}

test "two keepers that start together make one release" {
  with_owl(6, () => {
    wait_until(friday(0))
    runs = simulate(only: [], () => tasks.map_index(2, _ => once()))
    expect runs.all(run => run.exit_code == 0 or run.stderr.contains("another keeper"))
    expect owl.letters() == "FFPP" and Peers.announced() == ["owl 2"]
  })
}
