// Episodes that the staff put on sale in the keeper's place.
import server/scenarios { CommandResult, Peers }
import ../samples { friday }
import ../services { Midway, Services }
import ./series { gnat, owl }
import ./stage { miss, once_at, release, with_gnat, with_owl }

with scenarios
with Peers = Services {}

test "a launch that the staff make by hand is that week's release, and isn't called late" {
  with_gnat(() => {
    expect once_at(friday(0) + 5m).exit_code == 1
    if each(true, false) { gnat.upload(2) }
    gnat.sell_by_hand(friday(0) + 10m)
    for since in [15m, 1h, 25h] { expect once_at(friday(0) + since) == CommandResult {} }
    expect gnat.letters() == "P" and Peers.notice_keys == []

    for episode in 2..=4 { gnat.upload(episode) }
    expect release(1).exit_code == 0 and gnat.letters() == "PP"
    expect release(2).exit_code == 0 and gnat.letters() == "PPP"
    expect Peers.told() == [gnat.on_sale(2), gnat.on_sale(3)]
  })
}

test "a launch of a whole preview by hand is one release" {
  with_gnat(() => {
    expect once_at(friday(0) + 5m).exit_code == 1
    gnat.upload(4)
    for _ in 0..3 { gnat.sell_by_hand(friday(0) + 10m) }
    for moment in [friday(0) + 15m, friday(1) - 1m] { expect once_at(moment) == CommandResult {} }
    expect release(1).exit_code == 0
      and gnat.letters() == "PPPP"
      and Peers.told() == [gnat.on_sale(4)]
  })
}

test "a day that an edit has put in the past isn't a release for the staff to make" {
  with_owl(9, () => {
    expect once_at(friday(0) - 48h) == CommandResult {}
    owl.set("day", "monday")
    owl.set("preview", 4)
    (sold_at, letters) = each((friday(0) - 47h, "FPPPP"), (friday(0) + 73h, "FPPP"))
    owl.sell_by_hand(sold_at)
    expect once_at(friday(0) + 74h).exit_code == 0 and owl.letters() == letters
  })
}

test "an episode that the staff add past the last one doesn't cost that week's freeing" {
  with_owl(3, () => {
    owl.set("preview", 3)
    owl.set("last_episode", 3)
    owl.sell_by_hand(friday(0) + 10m)
    expect once_at(friday(0) + 15m).exit_code == 0 and owl.letters() == "FFPP"
  })
}

test "the staff's launch is the release, even if it comes during the keeper's own downloads" {
  with_gnat(() => {
    for episode in 1..=2 { gnat.upload(episode) }
    Peers.midway = Midway { panel: "gnat/1/b.png", after: each(0, 1), change: :add_episode }
    expect once_at(friday(0) + 1m).exit_code == 0 and gnat.letters() == "P" and Peers.told() == []
  })
}

test "an episode that the staff sell while the keeper is down is a release, unless it's early" {
  with_gnat(() => {
    (sold_at, back, letters) = each(
      (friday(0) + 10m, friday(0) + 2h, "P"),
      (friday(0) + 10m, friday(1) + 18h, "PP"),
      (friday(0), friday(0) + 2h, "P"),
      (friday(0) - 1ms, friday(0) + 2h, "PP"),
      (friday(0) - 24h, friday(0) + 2h, "PP"),
    )
    for episode in 2..=4 { gnat.upload(episode) }
    gnat.sell_by_hand(sold_at)
    expect once_at(back).exit_code == 0 and gnat.letters() == letters
  })
}

test "a launch by hand after its week was given up is no release, and the next keeps its date" {
  with_gnat(() => {
    miss(0)
    expect Peers.told() == [gnat.late(friday(0)), gnat.moved(friday(0), friday(1))]

    gnat.sell_by_hand(friday(0) + 42h)
    gnat.upload(2)
    for moment in [friday(0) + 42h, friday(0) + 72h, friday(1) - 1m] {
      expect once_at(moment) == CommandResult {} and gnat.letters() == "P"
    }

    expect once_at(friday(1)).exit_code == 0 and gnat.letters() == "PP"
    expect Peers.told()[2..] == [gnat.on_sale(2)]
  })
}

test "a launch by hand ends an absence, so the next delay is told" {
  with_gnat(() => {
    for week in 0..2 { miss(week) }
    expect Peers.told() == [
      gnat.late(friday(0)),
      gnat.moved(friday(0), friday(1)),
      gnat.late(friday(1)),
      gnat.moved(friday(1), none),
    ]

    expect once_at(friday(2) + 5m).exit_code == 1
    gnat.sell_by_hand(friday(2) + 10m)
    for since in [15m, 1h, 24h] { expect once_at(friday(2) + since) == CommandResult {} }

    expect once_at(friday(3) + 1h).exit_code == 1 and Peers.told()[4..] == [gnat.late(friday(3))]
    expect once_at(friday(3) + 24h).exit_code == 0
    expect Peers.told()[5..] == [gnat.moved(friday(3), friday(4))]
  })
}
