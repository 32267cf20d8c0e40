import server/scenarios
import ./link

// Fetches a panel from a host that gives this reply.
fn fetch_given(status: u16, content_type: Str?) {
  var headers = List<(Str, Str)>()
  if content_type is some(given) { headers.push(("content-type", given)) }
  var http = web.FakeHttp { replies: [web.reply(status, "pix", headers)] }
  host = PanelHost { host: web.Client { site: web.site("https://panels.example") } }
  with Http = edit http { host.fetch(4, "moth/4/a.png", traffic.new_batch()) }
}

test "of all the statuses for success, only those that give the whole file count as a panel" {
  status = u16(each(200..300))
  if status is 200 | 203 {
    fetch_given(status, "image/png")
  } else if status == 204 {
    expect fetch_given(status, "image/png") fails Incomplete { .. }
  } else {
    expect fetch_given(status, "image/png") fails Unreachable { .. }
  }
}

test "an error page isn't a panel, in any kind of text" {
  kind = each(
    "text/html",
    "text/xml",
    "application/json",
    "application/problem+json",
    "application/xml",
    "Application/XHTML+XML",
  )
  expect fetch_given(200, kind + each("", "; charset=utf-8", " ;q=1")) fails Incomplete { .. }
}

test "a picture is a panel, even if it's XML or its host doesn't know its type" {
  fetch_given(200, none)
  fetch_given(
    200,
    each("image/webp", "image/svg+xml; charset=utf-8", "video/mp4", "binary/octet-stream"),
  )
}

// ## A link that's shared

// Runs a story on a slow link, where a panel is named for its number of pieces, or for its fault.
fn with_link(piece_time: Duration, story: fn(PanelHost)) {
  host = PanelHost { host: web.Client { site: web.site(link.url) } }
  scenarios.run(
    () => 0,
    false,
    beside: () => link.serve(piece_time, panel_named),
    () => story(host),
  )
}

fn panel_named(name: Str) -> link.Panel {
  match name {
    "stalls" => :stalls(4)
    "endless" => :endless
    else => :whole(name.to_int() else panic("there's no such panel"))
  }
}

// Returns false if there's an outage. Nothing that a link does makes an upload late.
fn PanelHost.can_fetch(self, panels: List<Text>) -> Bool {
  @check(1, Episode { title: "", panels }) catch e {
    expect e is Unreachable(_)
    return false
  }

  true
}

type PieceTime = Int where 200 <= it <= 9000  // in milliseconds
type Pieces = Int where 1 <= it <= 30
type Panels = List<Pieces> where 1 <= it.size <= 8
type Delay = Int where 0 <= it <= 60  // in seconds
type Episodes = List<(Panels, Delay)> where it.size <= 8

test "episodes that can each be fetched alone can be fetched together, whenever they start" (
  piece_time: PieceTime,
  episodes: Episodes,
) with scenarios {
  with_link(1ms * piece_time, host => {
    named = episodes.map(((panels, delay)) => (panels.map(pieces => "{pieces}"), delay))
    fine_alone = named.filter(((panels, _)) => {
      _ = tasks.sleep(1m)  // The link first sends what's left of the last one.
      host.can_fetch(panels)
    })

    _ = tasks.sleep(1m)
    together = tasks.map(fine_alone, ((panels, delay)) => {
      _ = tasks.sleep(1s * delay)
      host.can_fetch(panels)
    })

    expect not together.has(false)
  })
}

// Returns how long it takes to give up on this panel, while other episodes are being fetched.
fn PanelHost.time_to_fail(self, panel: Str, others: [List<Text>]) -> Duration {
  start = Clock.monotonic()
  (taken, _) = tasks.all(
    () => {
      expect not @can_fetch([panel])
      Clock.monotonic() - start
    },
    () => tasks.map(others, panels => @can_fetch(panels)),
  )

  taken
}

test "a panel that stalls or never ends is an outage, and soon once it's alone" with scenarios {
  with_link(100ms, host => {
    expect host.time_to_fail("stalls", []).seconds() == 10
    expect host.time_to_fail("endless", []).seconds() == 120

    // These three have the link for 54 seconds in all.
    others = List.filled(3, List<Text>.filled(6, "30"))
    expect host.time_to_fail("stalls", others) < 45s
    expect host.time_to_fail("endless", others) < 3m
  })
}

test "panels that never end don't keep each other going for ever" with scenarios {
  with_link(100ms, host => {
    expect host.time_to_fail("endless", [["endless"]]) <= 6m + 1s
  })
}

test "a slow panel beside many quick ones is given its own share of the link" with scenarios {
  with_link(1s, host => {
    quick = List.filled(3, List<Text>.filled(60, "5"))
    expect not tasks.map(quick + [["115"]], panels => host.can_fetch(panels)).has(false)
  })
}
