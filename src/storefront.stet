// The storefront's API, which README.md describes.
import error
import json { Json }
import web
import ./calendar { Positive }
import ./folder { Episode }
import ./shelf { Offer, Shelf }

// Releases go by the storefront's clock, as long as it's this close to the keeper's own.
const max_clock_difference = 5m

pub type Storefront { staff: web.Client, reader: web.Client }
  claim @reader.auth is none and @reader.headers.is_empty()

pub fn Storefront.from_env() -> Storefront {
  staff = web.from_env(url: "STORE_URL", bearer: "STORE_TOKEN")
  Storefront { reader: web.Client { site: staff.site }, staff }
}

// The HTTP client's own errors don't say which service was called, or what for.
pub data ReadFailure { reason: LogLine }

ReadFailure is Shown {
  fn text(self) -> LogLine { @reason }
}

data Listing is Json { now: Moment, episodes: List<Listed> }
type Listed = paid(Paid) | free(Free)
data Paid { number: Int, paid_since: Moment, paid_days: Positive }
data Free { number: Int }
Listed is Json { tag = :member("access") }

data Sale is Json { title: Text, panels: List<Text>, paid_days: Positive }

fn Listed.number(self) -> Int {
  match self {
    :paid(paid) => paid.number
    :free(free) => free.number
  }
}

fn Listed.offer(self) -> Offer {
  match self {
    :paid(paid) => :paid(paid.paid_since, paid.paid_since + 24h * paid.paid_days)
    :free(_) => :free
  }
}

fn Listing.shelf(self, now: Moment) -> Shelf {
  // Each episode is read under its own number, and a promise runs its full length from the sale.
  claim if succeeds {
    result.episodes.size == @episodes.size and every listed in @episodes {
      match listed {
        :free(free) => result.episodes.get(free.number - 1) is some(:free)
        :paid(paid) => result.episodes.get(paid.number - 1) is some(:paid(since, until))
          and since == paid.paid_since
          and until == paid.paid_since + 24h * paid.paid_days
      }
    }
  }

  claim if succeeds {
    every number in 1..=result.episodes.size { @episodes.any(listed => listed.number() == number) }
  }

  // Promises are timed by the clock that started them.
  claim if succeeds { result.as_of == @now and now - 5m <= @now <= now + 5m }

  if @now < now - max_clock_difference or @now > now + max_clock_difference {
    fail error.other("the storefront's clock says {@now}, and the keeper's says {now}")
  }

  in_order = @episodes.sorted_by(listed => listed.number())
  for i, listed in in_order {
    if listed.number() != i + 1 {
      fail error.other("the storefront lists episode {listed.number()} where {i + 1} should be")
    }
  }

  Shelf { as_of: @now, episodes: in_order.map(listed => listed.offer()) }
}

pub fn Storefront.shelf(self, series: Str) -> Shelf {
  claim if succeeds {
    last web.Client.get_json<Listing>(_, _) returned listing
      and last Listing.shelf(listing, _) returned shelf
      and shelf == result
  }

  listing = @staff.get_json<Listing>("/series/{series}/episodes") catch e {
    fail ReadFailure { reason: "can't get the storefront's list: {e}" }
  }

  listing.shelf(Clock.now())
}

pub fn Storefront.episode(self, series: Str, episode: Int) -> Episode {
  claim if succeeds {
    last web.Client.get_json<Episode>(caller, _) returned given
      and identical(caller, @staff)
      and given == result
  }

  @staff.get_json<Episode>("/series/{series}/episodes/{episode}") catch e {
    fail ReadFailure { reason: "can't get episode {episode} from the storefront: {e}" }
  }
}

// Asks with no token, so it fails unless anyone can read the episode.
pub fn Storefront.episode_as_reader(self, series: Str, episode: Int) -> Episode {
  claim if succeeds {
    last web.Client.get_json<Episode>(caller, _) returned given
      and caller.auth is none
      and caller.headers.is_empty()
      and given == result
  }

  @reader.get_json<Episode>("/series/{series}/episodes/{episode}") catch e {
    fail ReadFailure { reason: "a reader can't open it at the storefront: {e}" }
  }
}

// The condition makes a delayed or repeated request harmless. Without it, one could restart a
// promised period, or charge for an episode that has since become free.
pub fn Storefront.sell(self, series: Str, episode: Int, upload: Episode, paid_days: Positive) {
  claim before web.Client.request(_, _, sent) {
    sent.headers.has(("if-none-match", "*"))
      and sent.body is :json(text)
      and text == json.encode(Sale { title: upload.title, panels: upload.panels, paid_days })
  }

  body = json.encode(Sale { title: upload.title, panels: upload.panels, paid_days })
  call = web.Request { method: "PUT", headers: [("if-none-match", "*")], body: :json(body) }
  _ = @staff.request("/series/{series}/episodes/{episode}", call)
}

pub fn Storefront.make_free(self, series: Str, episode: Int) {
  _ = @staff.request("/series/{series}/episodes/{episode}/free", web.Request { method: "POST" })
}
