# The services
The keeper calls a storefront at STORE_URL, a panel host at PANELS_URL and an announcer at
ANNOUNCE_URL. This API is the keeper's own, so a real service may need an adapter.

The storefront and the announcer get STORE_TOKEN and ANNOUNCE_TOKEN as bearer tokens, so they have
to use https or be on the same machine. Each call to them has 10 seconds. Times are RFC 3339.

## The storefront
| Call | What it has to do |
|-|-|
| `GET /series/NAME/episodes` | Return `{"now": TIME, "episodes": […]}`, with every episode that it has had, numbered from 1. One is `{"number": 1, "access": "free"}` or `{"number": 2, "access": "paid", "paid_since": TIME, "paid_days": 21}`. |
| `GET /series/NAME/episodes/7` | Return its `title` and `panels`. With no token, do so only if it's free. |
| `PUT /series/NAME/episodes/7` | Put it on sale from now, given `title`, `panels` and `paid_days`. The call has `If-None-Match: *`, so change nothing if the episode exists. |
| `POST /series/NAME/episodes/7/free` | Make it free. |

## The announcer
| Call | What it has to do |
|-|-|
| `POST /announcements` | Announce `{"series": NAME, "episode": 7}` once for each `Idempotency-Key`, and answer a repeat with a 2xx. |
| `POST /notices` | Do the same for a notice. A repeat may have a newer `next` or `note`. |

A notice has `series`, `kind` and the fields that README.md lists, and its times are written as in
calendar.json. The keeper takes a 500, a 503 or a 4xx to mean that readers got nothing. The
exceptions are 408 and 499, which it treats as lost replies.

## The panel host
Panels are fetched from below PANELS_URL, six of an episode's at once. The host has 10 seconds to
begin each reply, with three tries.

While no other episode is downloading, a panel has two minutes in all, and may pause for 10 seconds.
Otherwise it may pause for 10 seconds for each episode, and its two minutes only count its own
episode's share of the time. That goes by the number of downloads, with the others' counted twice.
So 16 episodes of six panels have 62 minutes and a pause of 160 seconds, and a panel that never ends
can go unreported until a few minutes after the rest are done. Other programs' use of the link isn't
allowed for.
