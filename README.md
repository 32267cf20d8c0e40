# Serial Release Keeper
Moves weekly comics from paid preview to free reading. At each release it puts the next episode on
sale, frees the oldest paid one, reads that one as a reader would, and then asks for its
announcement. It copes with late uploads, breaks and its own downtime, and publishes a calendar. It
can also give readers notice of sales, delays and breaks.

    keeper run FOLDER            # keeps running, until SIGTERM or Ctrl-C
    keeper once FOLDER           # does what's due now, and exits
    keeper afresh FOLDER NAME    # gives up a series' missed releases

`run` does three things at once: it visits each series every minute and at each release, checks the
panels of the next day's releases every hour, and updates the calendar every minute and just after a
series' first visit. All commands log to standard error. `once` exits with 1 if it reported a
problem, and each exits with 2 if it can't start. If you use `once` from cron, run it every few
minutes, since a promise can end just after a release. NOTES.md has the finer rules.

## Try it
This releases an episode after 20 seconds, against stand-in services, and writes
tmp/comics/public/calendar.html.

    stet build -o tmp/keeper
    rm -rf tmp/comics; timeout 70 python3 demo/publisher.py tmp/comics & sleep 1
    export STORE_URL=http://127.0.0.1:8400 STORE_TOKEN=demo PANELS_URL=http://127.0.0.1:8400/panels
    export ANNOUNCE_URL=http://127.0.0.1:8400 ANNOUNCE_TOKEN=demo
    timeout 65 tmp/keeper run tmp/comics

## The folder
| File | Written by | Holds |
|-|-|-|
| series/NAME.json | an editor | the series' calendar |
| uploads/NAME/7.json | an artist | episode 7, as `{"title": "Dusk", "panels": ["moth/7/1.png"]}` |
| state/NAME.json | the keeper | what it has released, announced and told, so back it up |
| public/calendar.html and .json | the keeper | the published calendar, for your web server |

In a calendar, `preview` is how many episodes are sold ahead, and `paid_days` is the period that's
promised to buyers. The last four fields are optional, and so are a break's `to` and `note`. Dates
and times are in the keeper's time zone, which TZ sets.

    {
      "title": "Moth", "day": "friday", "at": "18:00", "preview": 3, "paid_days": 21,
      "starts": "2027-02-05",
      "last_episode": 40,
      "breaks": [{"from": "2027-07-01", "to": "2027-07-31", "note": "Back in August"}],
      "notices": true
    }

## After a long stop
The keeper makes up missed releases as soon as it starts. To give up one series' lost weeks instead,
run `afresh` for it first, with the same variables. That takes the series as the storefront has it
now, and logs its next release time, or that it has none.

    $ keeper afresh comics moth
    moth: started afresh, and its next release is at 2027-04-02T18:00:00Z

It sells, frees and sends nothing, and the published calendar follows when the keeper starts.
Promises are kept, and an episode that was released and seen free is still announced. It exits with 1 if
the series would be held or its record can't be saved, and with 2 if NAME isn't one of the folder's
series or a keeper is running.

## Notices
With `"notices": true`, readers are also sent these. Each body has `series`, `kind` and the fields
below, and times are written as in calendar.json. `next` is the next release time, or null if
there's none.

| Kind | Fields | When |
|-|-|-|
| `on_sale` | `episode` | A release has put this episode on sale. |
| `late` | `due` | The release that was due then is an hour overdue, for want of its upload. |
| `moved` | `due`, `next` | A late upload has cost that release its week. The second in a row has a null `next`, and is the last word until a release or a `break`. |
| `break` | `next`, `note` | A break cancels the next usual release, or the end of that break has changed. |

## The services
Panels are fetched from below PANELS_URL. STORE_URL and ANNOUNCE_URL get STORE_TOKEN and
ANNOUNCE_TOKEN as bearer tokens, so they have to be https or on the same machine.

| Call | What it has to do |
|-|-|
| Store: `GET /series/NAME/episodes` | Return `{"now": TIME, "episodes": […]}`, with every episode that it has had, numbered from 1. One is `{"number": 1, "access": "free"}` or `{"number": 2, "access": "paid", "paid_since": TIME, "paid_days": 21}`. Times are RFC 3339. |
| Store: `GET /series/NAME/episodes/7` | Return its `title` and `panels`. With no token, do so only if it's free. |
| Store: `PUT /series/NAME/episodes/7` | Put it on sale from now, given `title`, `panels` and `paid_days`. The call has `If-None-Match: *`, so change nothing if the episode exists. |
| Store: `POST /series/NAME/episodes/7/free` | Make it free. |
| Announcer: `POST /announcements` | Announce `{"series": NAME, "episode": 7}` once for each `Idempotency-Key`, and answer a repeat with a 2xx. |
| Announcer: `POST /notices` | The same for a notice. A repeat may have a newer `next` or `note`. A 4xx, 500 or 503 has to mean that this request gave readers nothing. |

## Limits
- **The keeper can't always tell a few back issues from early releases.** A release that has nothing
  to sell passes over two or more free episodes in a row, so releases that the staff made early can
  go unannounced. A single back issue is announced as new, and can use up a release. Back issues are
  also announced by a release that has an episode to sell, and by each missed one but the latest.
- **Paid episodes that the staff load keep their promises.** While there are more than `preview`,
  nothing is sold, and each is freed no sooner than its promise ends. That can leave weeks with no
  change.
- **A change at the last moment is missed.** The keeper lists a series again once an episode's
  panels have arrived, and then asks to free or announce it. If a promise is extended or the paywall
  comes back between that list and the request, the request still goes out. Nor does the list show a
  panel that the staff swapped during the downloads, which only holds back the announcement.
- **An edit at the last moment is missed too.** A sale's panels are downloaded twice, to begin its
  release and then to sell it, and the calendar is read after each. A break, or a new day, time,
  `starts` or `preview`, is too late for that release after the first of those reads. `last_episode`
  and `paid_days` are too late after the second. The keeper then only saves its record before it
  asks for the sale, and can't call that request back, however long the storefront takes over it.
- **A change of day can be seen too late.** If a week with no release is given a new time, and the
  keeper only sees that afterward, the release is made if the visit before was in an earlier quarter
  of an hour, and the series wasn't over. To know that, it saves such a series' record every quarter
  of an hour for the rest of the week.
- **A break that's deleted while the keeper is down isn't remembered.** Its weeks look missed, so an
  upload is sold for each of them at once. End a break by giving it a `to`.
- **A disk that fails during `afresh` can leave it done.** A save that fails is undone. If that
  fails too, the log says that the state file may have changed, and to run the command again. And in
  a folder that has no state/, even an `afresh` that exits with 1 makes an empty one, for its lock.
- **An outage and a late upload can look alike.** A 403 for a missing panel, as a private bucket may
  give, is an outage. No dates move, and the weeks are made up together once the panel arrives. A
  maintenance page with a 200, or an unmounted uploads/, is a late upload, and can cost weeks.
- **No notice says that a break is off.** If it's deleted, or cut short so that the next usual
  release goes ahead, readers next hear of that release's sale.
- **An announcer that hangs on notices slows the keeper.** Each try holds one of its 16 visits for
  10 seconds, so with more series than that, some releases wait for their turn.
- **A panel has a time limit,** and running out of it is an outage. Six of an episode's panels are
  downloaded at once. The host has 10 seconds to begin each reply, with three tries. While no other
  episode is downloading, a panel has two minutes in all, and may pause for 10 seconds. Otherwise it
  may pause for 10 seconds for each episode, and its two minutes only count its own episode's share
  of the time. That goes by the number of downloads, with the others' counted twice. So 16 episodes
  of six panels have 62 minutes and a pause of 160 seconds, and a panel that never ends can go
  unreported until a few minutes after the rest are done. Other programs' use of the link isn't
  allowed for, and calls to the storefront and the announcer always have 10 seconds.
- **Over plain http, a panel with no stated length is accepted,** although a download that broke off
  looks the same.
- **A panel's redirect to another host, such as a CDN, is never followed.**
- **The services have to speak the API above,** which is the keeper's own. Real ones may need an
  adapter.

## What's proved, and what's tested
In a visit, the keeper reads a series' calendar, its record in state/ and its list of episodes at
the storefront, and does what's due. Only a visit can sell, free, announce or send a notice, and
only a visit or `afresh` can save a record. These are proved of every visit:
- **Sales.** The keeper only sells the episode after the storefront's newest, and never one that it
  has seen there before, whether free or paid, or one past `last_episode`. The request has that
  episode's upload, and promises the `paid_days` of the series' calendar.
- **Promises.** It only frees an episode once all earlier ones are free, and the longest promise
  that it has seen for it is over by the storefront's clock. The one exception is an episode that it
  has seen free already. A promise ends `paid_days` times 24 hours after `paid_since`.
- **Dates.** Nothing is sold, first freed or announced until its release has been saved, and a
  release is only saved once its time has come. That time is on the series' day, from its start and
  outside its breaks, though a release that's held up can go out on any later day. No week has two
  release times, and each is for at most one sale and one freeing.
- **Panels.** Before an episode is sold, first freed or announced, every one of its panels has been
  served as a whole file, and downloaded to its end. Over plain http, a host that gives no length
  can cut one short unnoticed. Nothing checks what a panel shows.
- **Changes during the downloads.** A sale, and the beginning of its release, each go by a calendar
  that was read after that episode's panels had been checked. A freeing or an announcement goes by a
  list that was read after its panels had been. What a reader is given is also read after them.
- **Announcements.** They're requested in number order, and only after the storefront has listed the
  episode as free, and given a caller with no token the same panels as its staff, in the same order.
  One only counts as made once its request has succeeded. What the keeper has counted as a back
  issue is never announced.
- **Notices.** One is only sent while the calendar has them on.
  - `on_sale` is for the storefront's newest episode, which the keeper has never seen free. Its
    panels have all been downloaded, and a list that was read after that shows it as paid.
  - `late` is for a release time that's at least an hour past, and an episode that isn't listed. Its
    upload has just been found missing or faulty, and the list is newer than that.
  - If `moved` or `break` gives a `next`, that's the calendar's next release time, and is still to
    come. `break` is only sent when no release is due and no sale is owed.
- **Back issues.** A release passes over episodes exactly when NOTES.md says, and then over the
  whole run of free ones and nothing else. An announcement that was owed stays owed. By that rule, a
  running series never has two coming releases in a row with nothing to sell or free, though a
  promise can still hold back the episode that one of them frees.
- **The record.** A save never forgets a free episode, a week that's been used or an announcement
  that's been made, and never shortens a promise.
- **Skipped releases.** A visit only skips a release if it found an upload missing or faulty, the
  series has nothing left to sell or free, an edit has moved the release to a day that's gone by, an
  empty series has just been given its back issues, or the staff have just added an episode to a
  short preview that's been paid since that release's time or later. A week that has been skipped
  only comes back for a time that's still to come, or is after the last visit that the record has.
- **Nothing is left half done.** After a visit that reports no problem, no release is due, and
  nothing that was seen free is paid. Each release that has begun has been made and announced, as
  far as promises allow. Such a visit may still have given up weeks for a late upload, which is
  logged but isn't a problem, so `once` can exit with 0.

These are proved of `afresh`:
- Its only call is for the storefront's list, and it only saves the named series' record. It saves
  nothing until it has read the calendar and a list that has lost no episode.
- Once it succeeds, the saved record has no release due and no sale owed. It owes no freeing either,
  unless a later episode had already been announced or counted as a back issue.
- Like a visit, it forgets nothing that's listed under "The record".
- It never makes a back issue of an episode that hasn't been free. An episode that had been released
  and seen free stays owed its announcement, and no visit drops that until the announcer has
  accepted it. If an earlier episode is still paid, it waits for that one's new turn.

The proofs are about the calendar, the record and the storefront's lists as the keeper read them.
They can't cover what changes between a read and the next call, or what the services do with a
request. And the keeper only knows what it has seen from its record, so one that's lost or replaced
by a backup takes that knowledge with it.

The rest is only tested, mostly by running the whole program against fake services that enforce the
rules, with crashes, power cuts and lost replies, and by comparing it with a plain model over months
of generated changes:
- that visits happen on time, get through, and don't overlap with another keeper's
- that readers are told only once, which rests on the announcer honoring `Idempotency-Key`
- that the request for an announcement or a notice carries the right series, episode and times
- that each notice which is owed is sent, in its order, and that one which fails holds up nothing
- which sales are the keeper's own, which release `late` and `moved` name, the count of two moves,
  which break is told, when it's told again, and its note
- the addresses that are called, the names of the files, and reading their JSON, including that a
  saved record reads back the same
- that a panel which is empty or served as text is refused
- a panel's time limits, and that series which share a slow link go out
- which failures make an upload late, its 24 hours of grace, and how far the later dates then move
- a release time that a clock change skips
- that an episode which the staff add does make its release, and no more than one
- that a change of day never sets off a release for a day that's gone by, that it gives one to a
  week that has had none, and that it gives none to a week that the staff released, that was given
  up, or whose release is in a record with no `used_week`, as earlier keepers saved it
- that the log names the episodes that were passed over, once
- that `afresh` gives up no release that's still to come, the time that it logs, which episodes it
  makes back issues, what it does to notices, and that a failed save is undone
- the checks and warnings ahead of a release, and the published calendar

A script also runs the built program through a release of 220 series, of 1,000 episodes each.
Twenty of them pass over their back issues, and 200 give notice of the sale and of a break. One is
then started afresh, with ten years of missed releases. slow/shared_link.py, which takes 12 minutes
and is run by hand, releases 16 series over a link of 2 MB a second.

Some things are checked at run time, and a series is held if they fail. The record's consistency is
checked whenever it's read from state/. Each list from the storefront is checked for gaps and
repeats, and its clock against the keeper's.
