// The service that tells readers about a newly free episode, and gives them notices.
import error
import json { Json }
import time
import web
import ./ledger { Notice }

pub type Announcer { api: web.Client }

pub fn Announcer.from_env() -> Announcer {
  Announcer { api: web.from_env(url: "ANNOUNCE_URL", bearer: "ANNOUNCE_TOKEN") }
}

data Announcement is Json { series: Text, episode: Int }

// The key and the body depend only on the episode, so that the announcer can recognize a request
// that's sent again after a lost reply or a crash.
pub fn Announcer.announce(self, series: Str, episode: Int) {
  // `request` fails unless the announcer answers with a 2xx.
  claim if succeeds { web.Client.request returned _ }

  key = "{series.percent_encode()}/{episode}"
  body = json.encode(Announcement { series, episode })
  call = web.Request { method: "POST", headers: [("idempotency-key", key)], body: :json(body) }
  _ = @api.request("/announcements", call)
}

// The series' name is encoded, so it has no slash, and an announcement's key has only one.
fn key_of(series: Str, notice: Notice) -> Text {
  name = series.percent_encode()
  match notice {
    :on_sale(episode) => "{name}/on_sale/{episode}"
    :late(due, _) => "{name}/late/{due}"
    :moved(due, _) => "{name}/moved/{due}"
    :on_break(news, _) => {
      after = if news.after is some(due) { "{due}" } else { "start" }
      until = if news.next is some(next) { "{next}" } else { "open" }
      "{name}/break/{after}/{news.number}/{until}"
    }
  }
}

// A Timestamp is written as in the published calendar, with no ".000".
fn stamp(moment: Moment?) -> time.Timestamp? { moment.map(at => time.Timestamp.of(at)) }

fn body_of(series: Str, notice: Notice) -> Text {
  body = json.object().put("series", series)
  match notice {
    :on_sale(episode) => body.put("kind", "on_sale").put("episode", episode).finish()
    :late(due, _) => body.put("kind", "late").put("due", stamp(due)).finish()
    :moved(due, next) =>
      body.put("kind", "moved").put("due", stamp(due)).put("next", stamp(next)).finish()
    :on_break(news, note) =>
      body.put("kind", "break").put("next", news.next).put("note", note).finish()
  }
}

// The announcer has said that it didn't take a notice.
pub data Refused { reason: LogLine }

Refused is Shown {
  fn text(self) -> LogLine { @reason }
}

pub fn Announcer.notify(self, series: Str, notice: Notice) {
  claim if succeeds { web.Client.request returned _ }

  key = key_of(series, notice)
  body = body_of(series, notice)
  call = web.Request { method: "POST", headers: [("idempotency-key", key)], body: :json(body) }
  _ = @api.request("/notices", call) catch error.Error(e) {
    // These are the announcer's own answers. A gateway's 502 or 504 may be a reply that was lost.
    if e.code is "500" | "503" { fail Refused { reason: "{e}" } }
    fail e
  }
}
