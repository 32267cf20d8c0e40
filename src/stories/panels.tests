// What a panel that's missing, faulty or out of reach holds back.
import server/scenarios {
  Behavior, CommandResult, FakeResponse, Peers, set_peer, set_peer_behavior, write_file,
}
import ../samples { friday }
import ../services { Services }
import ./series { owl }
import ./stage { once, once_at, with_owl }

with scenarios
with Peers = Services {}

test "an upload with a bad panel is as late as one that hasn't come" {
  with_owl(6, () => {
    (response, complaint) = each(
      (FakeResponse { status: 404 }, "is missing"),
      (FakeResponse { status: 410 }, "is missing"),
      (FakeResponse { body: "" }, "is empty"),
      (FakeResponse { headers: [("content-type", "text/html")] }, "isn't a picture"),
      (FakeResponse { headers: [("content-type", "Text/Plain")] }, "isn't a picture"),
      (FakeResponse { headers: [("content-type", "application/json")] }, "isn't a picture"),
    )
    Peers.bad_panels["owl/4/b.png"] = response
    expect once_at(friday(0)).stderr.contains("panel owl/4/b.png of episode 4 {complaint}")
    expect once_at(friday(0) + 25h).stderr.contains("later dates have moved")
    Peers.bad_panels.clear()
    expect once() == CommandResult {} and owl.letters() == "FPP"
  })
}

test "any one bad panel of a long episode holds its sale, its freeing and its announcement" {
  with_owl(3, () => {
    Peers.panel_count = 20
    owl.upload(4)
    at = each(0, 5, 6, 12, 19)
    gone = FakeResponse { status: 404 }

    Peers.bad_panels[Peers.panels_of("owl", 4)[at]] = gone
    expect once_at(friday(0)).exit_code == 1 and owl.letters() == "FPP"

    Peers.bad_panels.clear()
    Peers.bad_panels[Peers.panels_of("owl", 2)[at]] = gone
    expect once().exit_code == 1 and owl.letters() == "FPPP"

    owl.set_free(2, true)
    expect once().exit_code == 1 and Peers.announced() == []

    Peers.bad_panels.clear()
    expect once().exit_code == 0
      and Peers.announced() == ["owl 2"]
      and Set.of(Peers.downloads).size == 40
  })
}

test "a panel that's refused, cut short or endless delays a release, but moves no later dates" {
  with_owl(6, () => {
    trouble = each(
      Behavior { response: :status(403) },
      Behavior {
        response: :status(206),
        headers: [("content-range", "bytes 0-2/100")],
        body: "pix",
      },
      Behavior { headers: [("content-length", "100")], body: "pix" },
      Behavior { body: "pix".repeat(1000), send_duration: 150s },
    )
    set_peer_behavior("panels", Behavior { ..trouble, path: "/owl/4/b.png" })
    expect once_at(friday(0) + 49h).stderr.contains("owl/4/b.png of episode 4 can't be fetched")
    expect owl.letters() == "FPP"
    set_peer("panels", :ok)
    expect once().exit_code == 0 and owl.letters() == "FFPP"
  })
}

test "a panel may be large, or have moved" {
  with_owl(4, () => {
    if each(true, false) { Peers.panel_bytes = 17 << 20 } else { Peers.moves_panels = true }
    expect once_at(friday(0)).exit_code == 0 and owl.letters() == "FFPP"
  })
}

test "an upload with no panels, or one outside the panel host's folder, isn't sold" {
  with_owl(3, () => {
    panels = each("[]", `["../secret.png"]`, `["https://elsewhere.example/a.png"]`)
    write_file(owl.upload_path(4), "\{\"title\": \"Four\", \"panels\": {panels}\}")
    expect once_at(friday(0)).exit_code == 1 and owl.letters() == "FPP"
    expect Peers.downloads.is_empty()
  })
}

test "an upload that's malformed or has a bad path is late, and one that can't be read isn't" {
  with_owl(3, () => {
    (path, contents, is_late) = each(
      ("4.json", "\{", true),
      ("4.json", `{"title": "Four", "panels": []}`, true),
      ("4.json", `{"title": "Four", "panels": ["../secret.png"]}`, true),
      ("4.json/inner", "", false),
    )
    write_file("comics/uploads/owl/{path}", contents)
    expect once_at(friday(0) + 25h).stderr.contains("later dates have moved") == is_late
    expect owl.letters() == "FPP"
  })
}

test "an outage of the panel host delays a release, but moves no later dates" {
  with_owl(6, () => {
    set_peer("panels", :status(503))
    expect once_at(friday(0) + 48h).stderr.contains("can't be fetched")
    expect owl.letters() == "FPP"
    set_peer("panels", :ok)
    expect once().exit_code == 0 and owl.letters() == "FFPP"
  })
}

test "an upload that breaks after its release has begun moves the later dates" {
  with_owl(6, () => {
    Peers.ignores_writes = true
    expect once_at(friday(0)).exit_code == 1
    Peers.ignores_writes = false
    Peers.bad_panels["owl/4/a.png"] = FakeResponse { status: 404 }
    expect once_at(friday(1) + 25h).stderr.contains("later dates have moved")

    // The release that had begun is finished, and the one that it held up isn't made up.
    Peers.bad_panels.clear()
    expect once().exit_code == 0 and owl.letters() == "FFPP"
  })
}

test "a paid episode that has lost a panel isn't made free, and nor is the one after it" {
  with_owl(6, () => {
    Peers.bad_panels["owl/2/a.png"] = FakeResponse { status: 404 }
    expect once_at(friday(1)).exit_code == 1 and owl.letters() == "FPPPP"
    Peers.bad_panels.clear()
    expect once().exit_code == 0 and owl.letters() == "FFFPP"
  })
}

test "a bad panel in an episode that's been sold costs no release" {
  with_owl(6, () => {
    owl.set_free(2, each(false, true))
    Peers.bad_panels["owl/2/a.png"] = FakeResponse { status: 404 }
    expect once_at(friday(2) + 48h).exit_code == 1 and owl.letters().size == 6
  })
}

test "both of a release's episodes are checked in the day before it" {
  with_owl(3, () => {
    Peers.bad_panels["owl/2/b.png"] = FakeResponse { status: 404 }
    expect once_at(friday(0) - 25h) == CommandResult {}
    expect once_at(friday(0) - 23h) == CommandResult {
      exit_code: 1,
      stderr: """
        owl: not ready for 2027-03-05T18:00:00: episode 4 hasn't been uploaded
        owl: not ready for 2027-03-05T18:00:00: panel owl/2/b.png of episode 2 is missing

        """,
    }

    owl.upload(4)
    Peers.bad_panels.clear()
    expect once() == CommandResult {}
      and Set.of(Peers.downloads).size == 4
      and owl.letters() == "FPP"
  })
}
