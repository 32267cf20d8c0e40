// The service that tells readers about a newly free episode.
import json { Json }
import web

pub type Announcer { api: web.Client }

pub fn Announcer.from_env() -> Announcer {
  Announcer { api: web.from_env(url: "ANNOUNCE_URL", bearer: "ANNOUNCE_TOKEN") }
}

data Announcement is Json { series: Text, episode: Int }

// The key and the body depend only on the episode, so that the announcer can recognize a request
// that's sent again after a lost reply or a crash.
pub fn Announcer.announce(self, series: Str, episode: Int) {
  // `request` fails unless the announcer answers with a 2xx.
  claim if succeeds { web.Client.request returned _ }

  key = "{series.percent_encode()}/{episode}"
  body = json.encode(Announcement { series, episode })
  call = web.Request { method: "POST", headers: [("idempotency-key", key)], body: :json(body) }
  _ = @api.request("/announcements", call)
}
