// The publisher's other services, as they behave on a good day. They fail a test as soon as a call
// would break one of the rules in NOTES.md.
import json
import server/scenarios { FakeResponse, PeerRequest, Peers }

pub data Stocked {
  paid_since: Moment,
  paid_days: Int,
  is_free: Bool = false,
  was_free: Bool = false,
}

pub type StaffChange =
  | set_period(episode: Int, paid_days: Int)
  | charge_again(episode: Int)
  | keep_paywall
  | show_teaser(panels: List<Text>)
  | add_panel
  | free_by_hand(episode: Int)
  | add_episode
  | mend_panels

// A change to a panel's series that's made as it's served, once it has been served `after` times.
pub data Midway { panel: Text, after: Int = 0, change: StaffChange }

// How the announcer treats a notice.
pub type Reception = accept | refuse(status: Int) | lose_request | lose_reply | delay_reply

pub shared type Services {
  pub shelves: Map<Text, List<Stocked>> = Map(),
  pub bad_panels: Map<Text, FakeResponse> = Map(),
  pub panel_count: Int = 2,  // in each episode, named a.png, b.png and so on
  pub panel_bytes: Size = 6,
  pub moves_panels: Bool = false,  // each is redirected to a folder named moved
  pub midway: Midway? = none,
  pub panel_delay: Duration = 0s,
  pub downloads: List<Text> = [],              // each panel, every time that it's served
  pub announcements: Map<Text, Text> = Map(),  // by idempotency key
  pub notices: Map<Text, Text> = Map(),        // each body that readers got, by idempotency key
  pub notice_keys: List<Text> = [],            // of every try
  pub reception: Reception = :accept,
  pub refused_kind: Text? = none,  // of notice, whatever `reception` says
  pub keeps_paywall: Bool = false,  // readers are turned away even from a free episode
  pub teaser: List<Text>? = none,  // the panels that readers are given in place of an episode's own
  pub closes_after_announcement: Bool = false,  // the storefront goes down once there's been one
  pub ignores_writes: Bool = false,
  pub clock_error: Duration = 0s,
  // Promises are judged by this, since time that has passed stays passed if the date is set back.
  pub latest: Moment = Moment.epoch(),
}

pub Services is Peers {
  fn respond(edit self, request: PeerRequest) -> FakeResponse {
    @latest = max(@latest, request.at)
    if request.peer == "panels" { return @panel(request.route[1..].join("/")) }
    if request.peer == "announcer" {
      return if request.route == ["POST", "notices"] {
        @notify(request)
      } else {
        @announce(request)
      }
    }

    if @closes_after_announcement and not @announcements.is_empty() {
      return FakeResponse { status: 503 }
    }

    if request.header("authorization") is none {
      ["GET", "series", series, "episodes", episode] = request.route
        else return FakeResponse { status: 401 }
      if not @is_open(series, number(episode)) { return FakeResponse { status: 402 } }
      panels = @teaser else @panels_of(series, number(episode))
      return FakeResponse { body: json_of(number(episode), panels) }
    }

    if request.header("authorization") != "Bearer staff-token" {
      return FakeResponse { status: 401 }
    }

    match request.route {
      ["GET", "series", series, "episodes"] => @listing(series, request.at)
      ["GET", "series", series, "episodes", episode] => {
        FakeResponse { body: @episode_json(series, number(episode)) }
      }
      _ if @ignores_writes => FakeResponse {}
      ["PUT", "series", series, "episodes", episode] => @sell(series, number(episode), request)
      ["POST", "series", series, "episodes", episode, "free"] => {
        @make_free(series, number(episode))
      }
      else => FakeResponse { status: 404 }
    }
  }
}

fn number(text: Str) -> Int { text.to_int() else panic("that isn't a number") }

pub fn Services.panels_of(self, series: Str, episode: Int) -> List<Text> {
  List.filled_by(@panel_count, i => "{series}/{episode}/{Char('a' + u8(i))}.png")
}

fn json_of(episode: Int, panels: List<Text>) -> Text {
  json.object().put("title", "Part {episode}").put("panels", panels).finish()
}

pub fn Services.episode_json(self, series: Str, episode: Int) -> Text {
  json_of(episode, @panels_of(series, episode))
}

fn Services.panel(edit self, asked: Str) -> FakeResponse {
  path = asked.trim_prefix("moved/")
  if @moves_panels and path == asked {
    return FakeResponse { status: 302, headers: [("location", "/moved/{path}")] }
  }

  if @bad_panels.get(path) is some(response) { return response }
  @downloads.push(path)
  @change_midway(path)
  FakeResponse {
    headers: [("content-type", "image/png")],
    body: "x".repeat(@panel_bytes),
    delay_ms: @panel_delay.ms(),
  }
}

fn Services.change_midway(edit self, served: Str) {
  midway = @midway else return
  if midway.panel != served { return }
  if midway.after > 0 {
    @midway = Midway { ..midway, after: midway.after - 1 }
    return
  }

  @midway = none
  series = served.cut('/').0
  match midway.change {
    :set_period(episode, paid_days) => @set_period(series, episode, paid_days)
    :charge_again(episode) => @set_free(series, episode, false)
    :keep_paywall => @keeps_paywall = true
    :show_teaser(panels) => @teaser = panels
    :add_panel => @panel_count += 1
    :mend_panels => @bad_panels.clear()
    :free_by_hand(episode) => @set_free(series, episode, true)
    :add_episode => @stock(series, Stocked { paid_since: @latest, paid_days: 21 })
  }
}

fn Services.has_served(self, series: Str, episode: Int) -> Bool {
  @panels_of(series, episode).all(panel => @downloads.has(panel) and not @bad_panels.has(panel))
}

fn Services.listing(self, series: Str, now: Moment) -> FakeResponse {
  shelf = @shelves.get(series) else return FakeResponse { status: 404 }
  var entries = List<Text>()
  for i, stocked in reverse shelf {
    entry = json.object()
      .put("number", i + 1)
      .put("access", if stocked.is_free { "free" } else { "paid" })
      .put("paid_since", stocked.paid_since)
      .put("paid_days", stocked.paid_days)
    entries.push(entry.finish())
  }

  FakeResponse {
    body: json.object().put("now", now + @clock_error).raw_list("episodes", entries).finish(),
  }
}

fn Services.sell(edit self, series: Str, episode: Int, request: PeerRequest) -> FakeResponse {
  expect @has_served(series, episode)
  expect request.text_at("title") == "Part {episode}"
  expect request.int_at("panels.size") == @panel_count
  for i, panel in @panels_of(series, episode) { expect request.text_at("panels.{i}") == panel }
  expect request.header("if-none-match") == "*"  // Without it, a late repeat would sell it again.
  edit shelf = @shelves.get(series) else return FakeResponse { status: 404 }
  if episode <= shelf.size { return FakeResponse { status: 412 } }

  expect episode == shelf.size + 1  // Episodes go on sale in order, and only once.
  shelf.push(Stocked { paid_since: request.at, paid_days: request.int_at("paid_days") })
  FakeResponse { status: 201 }
}

fn Services.make_free(edit self, series: Str, episode: Int) -> FakeResponse {
  edit shelf = @shelves.get(series) else return FakeResponse { status: 404 }
  if not shelf[episode - 1].was_free {
    expect shelf[..episode - 1].all(earlier => earlier.is_free)
    expect @latest - shelf[episode - 1].paid_since >= 24h * shelf[episode - 1].paid_days
  }

  shelf[episode - 1].is_free = true
  shelf[episode - 1].was_free = true
  FakeResponse {}
}

fn Services.is_open(self, series: Str, episode: Int) -> Bool {
  not @keeps_paywall and @letters(series).get(episode - 1) == 'F'
}

fn Services.announce(edit self, request: PeerRequest) -> FakeResponse {
  expect request.header("authorization") == "Bearer announcer-token"
  series = request.text_at("series")
  episode = request.int_at("episode")
  expect @is_open(series, episode) and @has_served(series, episode)
  if @teaser is some(panels) { expect panels == @panels_of(series, episode) }

  key = request.header("idempotency-key") else return FakeResponse { status: 400 }
  message = "{series} {episode}"
  expect not @notice_keys.has(key)
  expect @announcements.all((other_key, other) => (other_key == key) == (other == message))
  @announcements[key] = message
  FakeResponse { status: 202 }
}

fn Services.notify(edit self, request: PeerRequest) -> FakeResponse {
  expect request.header("authorization") == "Bearer announcer-token"
  key = request.header("idempotency-key") else return FakeResponse { status: 400 }
  expect not @announcements.has(key)
  @notice_keys.push(key)

  if @refused_kind == request.text_at("kind") { return FakeResponse { status: 503 } }
  if @reception is :refuse(status) { return FakeResponse { status } }
  if @reception is :lose_request { return FakeResponse { status: 0 } }

  if not @notices.has(key) {
    @expect_true(request)
    @notices[key] = request.body
  }

  match @reception {
    :lose_reply => FakeResponse { status: 0 }
    :delay_reply => FakeResponse { status: 202, delay_ms: 5000 }
    else => FakeResponse { status: 202 }
  }
}

fn Services.expect_true(self, notice: PeerRequest) {
  series = notice.text_at("series")
  if notice.text_at("kind") == "on_sale" {
    episode = notice.int_at("episode")
    expect @letters(series).size == episode and @letters(series).ends_with("P")
    expect @has_served(series, episode)
  }
}

pub fn Services.told(self) -> List<Text> { @notices.values() }

pub fn Services.announced(self) -> List<Text> { @announcements.values() }

// Returns a letter for each episode, which is F if it's free and P if it's paid.
pub fn Services.letters(self, series: Str) -> Text {
  shelf = @shelves.get(series) else panic("there's no such series")
  shelf.map(stocked => if stocked.is_free { "F" } else { "P" }).join("")
}

pub fn Services.stocked(self, series: Str, episode: Int) -> Stocked {
  shelf = @shelves.get(series) else panic("there's no such series")
  shelf[episode - 1]
}

// Changes an episode as the storefront's staff might.
pub fn Services.set_free(edit self, series: Str, episode: Int, is_free: Bool) {
  edit shelf = @shelves.get(series) else panic("there's no such series")
  shelf[episode - 1].is_free = is_free
  if is_free { shelf[episode - 1].was_free = true }
}

pub fn Services.set_period(edit self, series: Str, episode: Int, paid_days: Int) {
  edit shelf = @shelves.get(series) else panic("there's no such series")
  shelf[episode - 1].paid_days = paid_days
}

pub fn Services.stock(edit self, series: Str, episode: Stocked) {
  edit shelf = @shelves.get(series) else panic("there's no such series")
  shelf.push(episode)
}
