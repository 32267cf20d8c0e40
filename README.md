# Serial Release Keeper
A webcomic publisher sells early access to its newest episodes, which are called the *preview*, and
makes the oldest of them free each week. The keeper does that on schedule. At each *release* it puts
the next episode on sale, frees the oldest paid one, and has that one announced to readers. It first
downloads every panel, so that nobody gets half an episode. It copes with late uploads, breaks and
its own downtime, and publishes a calendar of what's coming.

A few more words are used below.
- The *storefront* is the service that sells the episodes. Its *staff* can also change them by hand.
- A *promise* is the period that buyers are told an episode will stay paid for.
- A *back issue* is an episode that's free without a release of its own, such as one from before the
  keeper took over. It's never announced.
- A *ledger* is what the keeper remembers about a series, in one file.
- In a *visit*, the keeper reads one series' calendar, its ledger and the storefront's list of its
  episodes, and does whatever is due.

## Try it
Run this from the top of the project. It takes 75 seconds, and uses stand-in services on port 8400,
which have one series with a release in 20 seconds.

    stet build -o tmp/keeper
    rm -rf tmp/comics; timeout 76 python3 demo/publisher.py tmp/comics & sleep 1
    export STORE_URL=http://127.0.0.1:8400 STORE_TOKEN=demo PANELS_URL=http://127.0.0.1:8400/panels
    export ANNOUNCE_URL=http://127.0.0.1:8400 ANNOUNCE_TOKEN=demo
    timeout 75 tmp/keeper run tmp/comics

After 20 seconds you'll see the release.

    owl: episode 4 is on sale
    owl: episode 2 is free
    owl: episode 2 is announced
    owl: readers are told that episode 4 is on sale

Let it finish, since the calendar is only rewritten once a minute. Then open
tmp/comics/public/calendar.html, which now begins with next week's release: episode 5 goes on sale,
and episode 3 becomes free.

## Run it
Set those five variables for your own services, which SERVICES.md describes, and make a folder.

| File | Written by | Holds |
|-|-|-|
| series/NAME.json | an editor | the series' calendar |
| uploads/NAME/7.json | an artist | episode 7, as `{"title": "Dusk", "panels": ["moth/7/1.png"]}` |
| state/NAME.json | the keeper | the series' ledger, which you should back up |
| public/calendar.html and .json | the keeper | the published calendar, for your web server |

In a calendar, `preview` is how many episodes are sold ahead, and `paid_days` is the promise. A
break cancels the releases whose dates fall in it. The last four fields are optional, and so are a
break's `to` and `note`. Dates and times are in the keeper's time zone, which TZ sets.

    {
      "title": "Moth", "day": "friday", "at": "18:00", "preview": 3, "paid_days": 21,
      "starts": "2027-02-05",
      "last_episode": 40,
      "breaks": [{"from": "2027-07-01", "to": "2027-07-31", "note": "Back in August"}],
      "notices": true
    }

There are three commands. They log to standard error, and exit with 2 if they can't start.
- **`keeper run FOLDER`** is the usual one, and runs until SIGTERM or Ctrl-C. It visits each series
  every minute and at each release, and publishes the calendar every minute. Every hour it checks
  the panels of the next day's releases. It makes up any missed releases as soon as it starts.
- **`keeper once FOLDER`** does all of that once, and exits with 1 if it reported a problem. From
  cron, run it every few minutes, since a promise can end just after a release.
- **`keeper afresh FOLDER NAME`** gives up one series' missed releases, so run it before you restart
  after a long stop. It takes the series as the storefront has it, and logs its next release time,
  or that it has none. The published calendar follows when the keeper starts. It exits with 1 if it
  fails, and with 2 if there's no such series or a keeper is running.

With `"notices": true`, readers are also sent these. `next` is the next release time, or null if
there's none. NOTES.md has the finer rules, for notices and for everything else.

| Kind | Fields | When it's sent |
|-|-|-|
| `on_sale` | `episode` | A release has put this episode on sale. |
| `late` | `due` | A release is an hour overdue, for want of its upload. |
| `moved` | `due`, `next` | A late upload has cost that release its week. |
| `break` | `next`, `note` | A break cancels the next usual release, or its end has changed. |

## What's proved
These hold for every visit, and only a visit can sell, free or tell readers anything.
- **Sales.** The keeper only sells the episode after the storefront's newest, with its own upload
  and the calendar's `paid_days`. It never sells one that it has seen there before, or one past
  `last_episode`.
- **Promises.** It only frees an episode once all earlier ones are free, and the longest promise
  that it has seen for it is over by the storefront's clock, counting a day as 24 hours. The
  exception is an episode that it has seen free already.
- **Dates.** Nothing is sold, first freed or announced until its release is in the saved ledger, and
  a release only gets there once its time has come, from the series' start and outside its breaks.
  No week has two releases, and each sells and frees one episode at most.
- **Panels.** Every panel is downloaded to its end before its episode is sold, first freed or
  announced. A sale then goes by a newer calendar, and the other two by a newer list.
- **Announcements.** They're requested in number order, once the episode is listed as free and a
  reader is given the same panels as the staff, in the same order. One that's owed stays owed until
  its request succeeds, and what the keeper has counted as a back issue gets none.
- **Notices.** They're only sent while they're on. `on_sale` is for the newest episode, which is
  paid, has never been seen free, and has just had its panels downloaded. `late` is for an upload
  that has just been found missing or faulty, an hour or more after its time. A `next` that isn't
  null is the next release time, and is still to come. `break` waits until no release is due and no
  sale is owed.
- **Back issues.** A release passes over episodes exactly when NOTES.md says. So a running series
  never has two coming releases in a row with nothing to sell or free, though a promise can still
  hold a freeing back.
- **The ledger.** A save never forgets a free episode, a week that has had its release or an
  announcement that's been made, and never shortens a promise.
- **Nothing is left out.** A release is only skipped if an upload is missing or faulty, the series
  is over, an edit has put it in the past, the staff have made it, or an empty series has just been
  given its back issues. A skipped week only comes back for a time that's still to come, or is after
  the last visit in the ledger. After a visit that reports no problem, no release is due, nothing
  that was seen free is paid, and each release that has begun is finished and announced, as far as
  promises allow. Giving up a week for a late upload is logged, but doesn't count as a problem.

`afresh` is proved to call for nothing but the storefront's list, and to save only its own series'
ledger, which forgets none of the above. Once it succeeds, no release is due and no sale is owed. It
loses no announcement that was owed, and never makes a back issue of an episode that hasn't been
free.

The proofs are about the files and lists as the keeper read them. They can't cover what changes
between a read and the next call, or what the services do with a request.

## What's only tested
The tests run the whole program against fake services, with crashes, power cuts and lost replies,
and compare it with a plain model over months of generated changes. Only they show:
- that visits happen on time, get through, and don't overlap with another keeper's
- that readers are told things only once, which rests on the announcer honoring `Idempotency-Key`
- that each notice which is owed is sent, in its order and with the right contents, and that one
  which fails holds up nothing
- that the right addresses and files are used, and that their JSON is read and written correctly
- which panels are refused, their time limits, which failures make an upload late, and how far the
  dates then move
- that an episode which the staff add does make its release, and what a change of day or of the
  clocks does to a week
- which releases `afresh` gives up, which episodes it makes back issues, what it does to notices,
  and that a failed save is undone
- the log, the checks ahead of a release, and the published calendar

A ledger's consistency, and a list's numbering and clock, are checked whenever they're read.

Run `stet prove` for the proofs, and `stet test --scripts` for the tests, which src/main.tests
introduces. One script releases 220 series of 1,000 episodes each. slow/shared_link.py is run by
hand, and takes 12 minutes to release 16 series over a slow link.

## Limits
**Mistakes that can't be taken back**
- If a break is deleted while the keeper is down, its weeks look missed, and an episode is sold for
  each at once. So end a break by giving it a `to`. A calendar that's taken out of series/ and put
  back also makes up every week between.
- A series whose ledger is missing is taken as new, with no word in the log. Its missed releases,
  promises and free episodes are forgotten, and an old backup forgets the newer ones.
- An episode that the staff free by mistake is freed again if they charge for it, and a period that
  they mistype as too long is kept. If they delete an episode, whole releases are held until it's
  back, so later freeings wait as well as sales, and `afresh` refuses.
- An unmounted uploads/, or a maintenance page with a 200, looks like a late upload. At a restart,
  one such visit gives up every missed week, and `once` can still exit with 0.

**Changes that are seen too late**
- The keeper can't see a promise that's extended, or a paywall that comes back, between its last
  list and its request. A panel that's swapped during the downloads only holds back the
  announcement.
- A sale's panels are downloaded twice, to begin its release and then to sell it, and the calendar
  is read after each. `last_episode` and `paid_days` count until the second read, and a break, day,
  time, `starts` or `preview` only until the first.
- If a week with no release is given a time that has passed when the keeper sees it, the release is
  only made if the visit before was in an earlier quarter of an hour, and the series wasn't over.
  Such a week has its ledger saved every quarter of an hour.

**Episodes that the staff load or free**
- The keeper can't always tell back issues from releases that the staff made early. Two or more
  early releases can go unannounced, and back issues can be announced as new and use up releases.
- While more than `preview` episodes are paid, nothing is sold, and their promises can leave weeks
  with no change. The keeper doesn't warn of those weeks.
- An episode that was freed early has no check of its panels ahead of its release.

**Panels**
- Nothing checks what a panel shows. An error page with no content type passes, and so does a
  redirect to a placeholder, a broken gzip body, or a download over plain http that has no stated
  length and breaks off. Nor is what the storefront sells compared with the upload.
- A missing panel that gets a 403, or whose episode has another that fails first, can look like an
  outage. No dates then move, no notice is sent, and the weeks are made up together.
- A host that takes over 10 seconds to begin a reply, refuses six downloads at once or redirects to
  another host holds a release at every try. SERVICES.md has the other time limits.

**Notices**
- No notice says that a break is off or cut short. Readers can also be left with its old end, if the
  day is changed in the week that the series comes back.
- A `moved` that's refused with a 408 or a 499 counts as given, so readers may get no new date.
- An announcer that hangs on notices holds one of the keeper's 16 visits for 10 seconds at each try,
  which can delay other series.

**`afresh` and the folder**
- `afresh` puts off a freeing that was only waiting for its promise until the next release, however
  long a break makes that. If the staff freed that episode during the stop, it's announced late.
- If the disk fails so badly that `afresh` can't undo its save, the log says to run it again. Even
  one that fails makes an empty state/, if there's none.
- The four top folders can be links. A link inside one that leads out of it is refused, with "access
  is denied".
