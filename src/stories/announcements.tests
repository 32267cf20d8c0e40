// Telling readers that an episode is free.
import server/scenarios { CommandResult, FakeResponse, Peers, set_peer }
import ../samples { friday }
import ../services { Services }
import ./series { moth, owl }
import ./stage { once, once_at, release, with_moth, with_owl }

with scenarios
with Peers = Services {}

test "an episode isn't announced until a reader can open it" {
  with_owl(6, () => {
    Peers.keeps_paywall = true
    expect once_at(friday(0)).stderr.contains("can't announce episode 2: a reader can't open it")
    expect owl.letters() == "FFPP" and Peers.announced() == []

    Peers.keeps_paywall = false
    Peers.bad_panels["owl/2/a.png"] = FakeResponse { status: 404 }
    expect once().exit_code == 1 and Peers.announced() == []

    Peers.bad_panels.clear()
    expect once().exit_code == 0 and Peers.announced() == ["owl 2"]
  })
}

test "an episode isn't announced while readers are only given its first panel" {
  with_moth(notices: false, () => {
    Peers.teaser = ["moth/2/a.png"]
    run = release(0)
    expect moth.letters() == "FFPPP" and Peers.announced() == []
    expect run.exit_code == 1 and run.stderr.contains("can't announce episode 2: a reader")

    Peers.teaser = none
    expect once_at(friday(0) + 1h) == CommandResult { stderr: "moth: episode 2 is announced\n" }
    expect once() == CommandResult {} and Peers.announced() == ["moth 2"]
  })
}

test "whatever panels readers are given, only the episode's own in their order get it announced" {
  with_owl(4, () => {
    given = List.filled_by(each(0..=3), _ => "owl/2/{each("a", "b", "ad")}.png")
    is_whole = given == Peers.panels_of("owl", 2)
    Peers.teaser = given
    expect release(0).stderr.contains("can't announce episode 2") == not is_whole
    expect Peers.announced().is_empty() == not is_whole
  })
}

test "releases go on while the announcer is down, and are announced in order when it's back" {
  with_owl(6, () => {
    set_peer("announcer", :down)
    expect once_at(friday(0)).exit_code == 1 and once_at(friday(1)).exit_code == 1
    expect owl.letters() == "FFFPP"
    set_peer("announcer", :ok)
    expect once().exit_code == 0 and Peers.announced() == ["owl 2", "owl 3"]
  })
}

test "series with odd or similar names each get their own announcement" {
  with_owl(4, () => {
    // Episode 2 of "lark1" and episode 12 of "lark" are due together.
    for name in ["lark1", "café #2?"] { owl.named(name).add("FPP", uploaded: 4) }
    owl.named("lark").add("F".repeat(11) + "PP", uploaded: 14)
    expect once().exit_code == 0 and once_at(friday(0)).exit_code == 0
    expect Peers.announced().sorted() == ["café #2? 2", "lark 12", "lark1 2", "owl 2"]
  })
}

test "an announcement that was accepted isn't requested again" {
  with_owl(4, () => {
    Peers.closes_after_announcement = true
    expect once_at(friday(0)).stderr.contains("can't get the storefront's list")
    Peers.closes_after_announcement = false
    expect once() == CommandResult {} and Peers.announced() == ["owl 2"]
  })
}

test "an episode that the staff free early is announced on its own day" {
  with_owl(6, () => {
    owl.set_free(2, true)
    expect once() == CommandResult {} and Peers.announced() == []
    expect once_at(friday(0)).exit_code == 0 and owl.letters() == "FFPP"
    expect Peers.announced() == ["owl 2"]
  })
}
