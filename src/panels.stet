// The host that readers fetch an episode's pictures from.
import error
import settings
import system
import tasks
import web
import ./folder { Episode, Incomplete }
import ./traffic

const panels_at_once = 6

// These are the limits for an episode that has the link to itself.
const time_for_a_panel = 2m
const time_for_a_piece = 10s

pub type PanelHost { host: web.Client }

pub fn PanelHost.from_env() -> PanelHost {
  url = settings.url("PANELS_URL") else fail error.other("PANELS_URL isn't set")
  PanelHost { host: web.Client { site: web.site(url), retry: web.Retry { max_attempts: 3 } } }
}

// The host is in trouble, which is no fault of the upload's.
pub data Unreachable { reason: LogLine }

Unreachable is Shown {
  fn text(self) -> LogLine { @reason }
}

// Downloads every panel to its end.
pub fn PanelHost.check(self, number: Int, episode: Episode) {
  claim if succeeds {
    every panel in episode.panels { PanelHost.fetch(_, _, panel) returned _ }
  }

  batch = traffic.new_batch()
  _ = tasks.map(episode.panels, max_tasks: panels_at_once, panel => @fetch(number, panel, batch))
}

// Returns none for a panel that would be outside the host's folder.
fn path_of(panel: Str) -> Url? { web.object_path("/", panel) }

// JSON and XML count as text, unless they're a picture's format, as in SVG.
fn is_text(content_type: Str) -> Bool {
  kind = content_type.cut(';').0.trim().lower_ascii()
  kind.starts_with("text/")
    or kind.starts_with("application/") and (kind.ends_with("json") or kind.ends_with("xml"))
}

fn PanelHost.fetch(self, episode: Int, panel: Str, batch: Int) {
  claim if succeeds {
    last PanelHost.download(_, asked) returned (reply, bytes)
      and path_of(panel) == asked
      and bytes > 0
      and reply.status is 200 | 203
  }

  name: LogLine = "panel {panel} of episode {episode}"
  path = path_of(panel) else fail Incomplete { reason: "{name} isn't a valid path" }
  (response, size) = @download(path, batch) catch failure {
    if failure.status() is some(404 | 410) { fail Incomplete { reason: "{name} is missing" } }
    reason: LogLine = if failure is :canceled(_) {
      "it stalled or took too long"
    } else {
      "{failure}"
    }

    fail Unreachable { reason: "{name} can't be fetched: {reason}" }
  }

  // Another 2xx is only a part of the file, or a note that it isn't ready. A 204 is an empty one.
  if response.status is not 200 | 203 | 204 {
    fail Unreachable { reason: "{name} can't be fetched: the host answered {response.status}" }
  }

  if size == 0 or response.status == 204 { fail Incomplete { reason: "{name} is empty" } }

  // Some hosts answer for a missing file with an error page and a status of 200.
  if is_text(response.header("content-type") else "") {
    fail Incomplete { reason: "{name} isn't a picture" }
  }
}

fn PanelHost.download(self, path: Url, batch: Int) -> (web.Response, Int) {
  // A download that breaks off doesn't count.
  claim if succeeds {
    web.Client.open(_, path) returned _ and last web.Call.next returned false
  }

  download = traffic.start_download(batch)
  tasks.cancel_when(() => @read_whole(path), () => download.wait_out_share(time_for_a_panel))
}

fn PanelHost.read_whole(self, path: Url) -> (web.Response, Int) {
  var call = @host.open(path, web.Request { max_body: system.no_limit, max_redirects: 5 })
  var piece = List<u8>(), size = 0
  while tasks.cancel_when(
    () => call.next(edit piece, idle_timeout: forever),
    () => traffic.wait_out_turns(time_for_a_piece),
  ) {
    size += piece.size
  }

  (call.response, size)
}
