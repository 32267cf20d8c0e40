// The command `run`, which keeps running.
import json
import server/scenarios {
  Behavior, CommandResult, FakeResponse, PeerRequest, Peers, becomes_true, main_host, power_loss,
  remove_file, set_peer, set_peer_behavior, start_command, wait,
}
import ../link
import ../main { with_services }
import ../samples { friday }
import ../services { Services }
import ./series { moth, owl, pause }
import ./stage {
  first_published_time, once, once_at, published, start_keeper, wait_until, with_moth, with_owl,
}

with scenarios
with Peers = Services {}

fn has_published_dates(series: Str) -> Bool {
  calendar = json.parse(published("json"))
  is_in_json = calendar.at("series").items().any(entry => {
    entry.at("name").opt_text() == series
      and entry.at("coming").item(0).at("at").opt_text() is not none
  })

  is_in_json and published("html").contains("id=\"{series}\">The {series}</h2>\n<table>")
}

type Second = Int where 0 <= it <= 70
type ShortDelay = Int where 0 <= it <= 3

// Here a panel of 3 MB is 15 pieces, and the link sends 2 MB a second.
fn serve_slowly(bad_path: Str, bad_panel: link.Panel) {
  link.serve(100ms, path => {
    if path == bad_path { return bad_panel }
    route: List<Text> = ["GET", path]
    request = PeerRequest {
      peer: "panels",
      route,
      query: Map(),
      header_text: "",
      body: "",
      at: friday(0),
    }

    _ = Peers.respond(request)
    :whole(15)
  })
}

test "a running keeper warns ahead, releases on the second, publishes, and stops at SIGTERM" {
  with_owl(3, () => {
    keeper = start_keeper(friday(0) - 150s)
    wait(10s)
    expect keeper.stderr().contains("not ready for 2027-03-05T18:00:00: episode 4 hasn't been")
    expect once().stderr.contains("another keeper is using this folder")
    owl.upload(4)

    wait_until(friday(0) - 1s)
    expect owl.letters() == "FPP"
    wait(2s)
    expect owl.letters() == "FFPP" and Peers.announced() == ["owl 2"]
    wait(1m)
    expect first_published_time() == "2027-03-12T18:00:00Z"

    keeper.signal(:term)
    expect keeper.wait_for_exit(1s) == 0
  })
}

test "a keeper that starts with no state publishes a series' dates within 15 seconds" {
  with_services(() => {
    owl.add("FPP")
    _ = start_keeper(friday(0) - 72h)
    wait(15s)
    expect has_published_dates("owl")
  })
}

// Each series has a time when its calendar is added, and one when the storefront first has it.
test "whenever a series is first visited, its dates are published within ten seconds" (
  arrivals: [(Second, Second); 3],
  store_delay: ShortDelay,
) {
  with_services(() => {
    owl.add("FPP")
    set_peer("store", :slow(1s * store_delay))
    _ = start_keeper(friday(0) - 72h)
    var first_visits = Map<Int, Int>()
    for second in 0..150 {
      for i, (added, stocked) in arrivals {
        lark = owl.named("lark{i}")
        if second == added { lark.write_calendar() }
        if second == stocked { lark.stock("") }
        if lark.ledger() is not none and not first_visits.has(i) { first_visits[i] = second }
        if first_visits.get(i) == second - 9 { expect has_published_dates(lark.name) }
      }

      wait(1s)
    }

    expect first_visits.size == 3
  })
}

test "a running keeper notices a late upload, a new series, a new break and a change at the storefront" {
  with_owl(3, () => {
    _ = start_keeper(friday(0) + 1h)
    wait(1m)
    owl.upload(4)
    owl.named("rook").add("FPP")
    expect becomes_true(2m, () => owl.letters() == "FFPP" and published("html").contains("rook"))

    owl.set_free(1, false)
    owl.set("breaks", [pause("2027-03-12", "2027-03-12")])
    wait(61s)
    expect owl.letters() == "FFPP" and first_published_time() == "2027-03-19T18:00:00Z"
  })
}

test "a running keeper tries a problem again after ten seconds" {
  with_owl(3, () => {
    _ = start_keeper(friday(0) + 1h)
    wait(1s)
    owl.upload(4)
    wait(8s)
    expect owl.letters() == "FPP"
    wait(2s)
    expect owl.letters() == "FFPP"
  })
}

test "a running keeper tells of a delay within minutes, and of the sale when the upload comes" {
  with_moth(uploaded: 4, () => {
    _ = start_keeper(friday(0) + 50m)
    wait(9m)
    expect Peers.told() == []
    expect becomes_true(7m, () => Peers.told() == [moth.late(friday(0))])
    moth.upload(5)
    expect becomes_true(6m, () => Peers.told() == [moth.late(friday(0)), moth.on_sale(5)])
  })
}

test "a running keeper checks the coming release again every hour" {
  with_owl(4, () => {
    keeper = start_keeper(friday(0) - 5h)
    wait(1m)
    Peers.bad_panels["owl/4/a.png"] = FakeResponse { status: 404 }
    expect keeper.stderr() == ""
    expect becomes_true(1h, () => keeper.stderr().contains("owl/4/a.png of episode 4 is missing"))
  })
}

test "a running keeper goes on after its folder was unreadable for a while" {
  with_owl(3, () => {
    keeper = start_keeper(friday(0) - 1h)
    wait(1s)
    main_host().edit_disk((edit disk) => disk.denied = ["comics/series"])
    wait(1m)
    expect keeper.stderr().contains("keeper: ")
    main_host().edit_disk((edit disk) => disk.denied = [])
    lark = owl.named("lark")
    lark.add("FPP")
    expect becomes_true(2m, () => lark.ledger() is not none)
  })
}

test "a keeper that's stopped during a release says nothing of it, and the next one finishes it" {
  with_owl(4, () => {
    set_peer("panels", :stall)
    keeper = start_keeper(friday(0))
    wait(1s)
    keeper.signal(:term)
    expect keeper.wait_for_exit(1s) == 0 and keeper.stderr() == ""
    set_peer("panels", :ok)
    expect once().exit_code == 0 and owl.letters() == "FFPP"
  })
}

test "a series whose panel hangs holds up no other, and one that's removed is left alone" {
  with_owl(4, () => {
    (lark, rook) = (owl.named("lark"), owl.named("rook"))
    for series in [lark, rook] { series.add("FPP", uploaded: 4) }

    set_peer_behavior("panels", Behavior { path: "/owl/", response: :stall })
    _ = start_keeper(friday(0) - 90s)
    wait(1s)
    remove_file(rook.calendar_path())
    wait_until(friday(0) + 2s)
    expect owl.letters() == "FPP" and rook.letters() == "FPP"
    expect Peers.announced() == ["lark 2"]
  })
}

test "sixteen series that share a slow link are out in 15 minutes, except for one whose panel fails" {
  set_time_limit(120s)
  (bad_path, bad_panel) = each<(Str, link.Panel)>(
    ("", :endless),
    ("moth/5/c.png", :stalls(15)),
    ("moth/5/c.png", :endless),
  )
  with_services(
    () => serve_slowly(bad_path, bad_panel),
    () => {
      Peers.panel_count = 6
      others = List.filled_by(15, i => moth.named("moth{i}"))
      moth.add("FPPP", uploaded: 5)
      for series in others { series.add("FPPP", uploaded: 9) }
      expect once_at(friday(0) - 72h) == CommandResult {}

      wait_until(friday(0) - 1m)
      keeper = start_command("PANELS_URL={link.url} run comics")
      for _ in 0..2 { wait(8m) }
      released = if bad_path == "" { others + [moth] } else { others }
      for series in released {
        expect series.letters() == "FFPPP" and Peers.announced().has("{series.name} 2")
        expect Peers.told().has(series.on_sale(5))
      }

      expect Peers.told().size == released.size

      // The check ahead is fetching the endless panel too, so the two still share the link.
      if bad_path != "" and bad_panel is :endless { wait(6m) }
      problems = keeper.stderr().lines().filter(line => line.contains("can't"))
      expect problems.is_empty() == (bad_path == "")
      expect problems.all(line => line.starts_with("moth: ") and line.contains("can't be fetched"))
    },
  )
}

test "several series keep to their dates for weeks, through flaky services and power cuts" {
  with_owl(9, () => {
    catalog = [owl, owl.named("lark"), owl.named("rook")]
    for series in catalog[1..] { series.add("FPP", uploaded: 9) }

    expect once().exit_code == 0
    for week in 0..4 {
      for peer in ["store", "panels", "announcer"] { set_peer(peer, :flaky(30), optional: true) }
      _ = start_keeper(friday(week) - 5s)
      wait(40s)
      power_loss()

      for peer in ["store", "panels", "announcer"] { set_peer(peer, :ok) }
      keeper = start_command("run comics")
      wait(4m)
      expect catalog.all(series => series.letters() == "F".repeat(week + 2) + "PP")
      expect Peers.announced().size == 3 * (week + 1)
      keeper.signal(:term)
      expect keeper.wait_for_exit(1s) == 0
    }
  })
}
