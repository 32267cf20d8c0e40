# Notes
README.md explains the words that these rules use.

## Rules that must always hold
1. Episodes go on sale in number order, and become free in number order.
2. An episode that has been free is never sold again.
3. If I pay for early access, the episode stays paid for as long as I was promised, even when the
   keeper is catching up. If my promise is extended while the panels are downloading, the episode
   stays paid until its new end.
4. I'm never told that an episode is free until I can read all of it. I'm told that of each one
   once, unless it's a back issue.
5. I'm never sold an episode that has a panel missing.
6. A series moves one step for each release day outside its breaks, whether the keeper or the staff
   make it, and a crash never repeats or loses a step. The one exception is the releases that
   `afresh` gives up.
7. However many episodes the staff have loaded or freed, that never leaves a running series with two
   coming releases in a row that have nothing to sell or free.
8. A notice is true, by what the keeper has just read. I'm never told of a sale unless I can buy and
   read the whole episode, or of a delay to a release that has been made.
9. I get each notice once at most, even through crashes and lost replies.
10. A failing notice never keeps an episode from being sold, freed or announced.
11. Once I've started a series afresh, none of its missed releases is made up.
12. `afresh` changes no other series, and if it fails it changes nothing.
13. A sale that I call off while its panels are downloading isn't made.
14. Starting afresh never loses an announcement that was owed.

## Other rules

### Releases
- The keeper takes a new series as the storefront has it, and begins at its next release time. The
  episodes before the oldest paid one are back issues, and that week's release counts as made if an
  episode has been paid since its time or later. The same goes for a series that was empty, if
  episode 1 is free when it's first listed.
- While the preview is too short, a release sells an episode and frees none. While it's too long, or
  once the last episode is on sale, a release frees one and sells none.
- A release that has begun is finished, even in a break, unless the series is started afresh, or
  `last_episode` is set before the episode that it has yet to sell, which calls off that sale. It
  isn't made while its sale is owed, so it can still be `late`.
- Missed releases are made up as far as there are uploads for them. An upload counts as in time if
  it arrived while the keeper was down, or couldn't reach the storefront.

### Days and times
- A series has at most one release in each week from Monday to Sunday. After a change of day or
  time, this week has one if the new time is still to come, is outside the breaks and not before
  `starts`, and its release hasn't been made, begun or given up. One that a break cancelled wasn't
  given up. A change to a day that the keeper has seen go by leaves the week with none.
- If a new day's time comes and goes before the keeper sees the change, it takes the edit as made
  just after the last visit, so that week has its release.
- A release time that a clock change skips or repeats is taken at its later reading.

### Promises
- A promise counts from when the sale really began, even in a catch-up, so a change to `paid_days`
  applies only to later sales.
- An episode whose promise outlasts its release becomes free as soon as the promise ends, on any
  day. So a catch-up can free several episodes together.

### Uploads and panels
- An upload is late if its file is missing or malformed, or if a panel has a bad path, gets a 404 or
  410, is empty or is served as text, which includes JSON and XML. Any other failure, such as a 202,
  a 206 or a download that stalls or never ends, is an outage, which delays the release but moves no
  later dates.
- A late upload holds back that week's freeing too, so that buyers always have the same number of
  episodes ahead. One that's under 24 hours late still goes out that week. After that, the week is
  given up, and the release and all later ones move by a week.
- A paid episode with a bad panel stays paid, and holds back the freeing of those after it.
- Series that could each be released alone are also released on a link that they share.

### What the staff do at the storefront
- A paid episode that the staff add to a preview that's too short makes the oldest due release that
  hasn't begun, unless its `paid_since` is before that release's time, or it's past `last_episode`.
  The keeper sells, frees and sends nothing more for that release. Several are taken in number
  order, and each makes at most one. Any other that they add only counts as part of the preview.
- An episode has been free once the keeper has seen it so in a list. If the storefront then charges
  for it, the keeper frees it again at once, whatever its period. One that's freed and charged for
  again between two lists keeps its promise as listed.
- If a release would sell nothing, and the episode whose turn it is to become free and the one after
  it are both free already, it passes over them and all the free episodes that directly follow. Then
  it goes ahead as usual from there. They become back issues, except for any whose announcement was
  already owed. The log names them once, and that isn't a problem. A missed release passes over
  nothing if a later one is due.
- Any other episode that the staff free early is announced on the day that it was due, and counts as
  part of the preview until then.

### Announcements
- An announcement that fails, or whose episode a reader isn't given in full, is a problem. It's
  tried again, and holds back the later ones of its series.
- A freeing or an announcement that's stopped by a change during its downloads waits for a later
  visit.

### Notices
- Notices go after everything else that a visit can do, in the order `on_sale`, `late`, `moved`,
  `break`. Each goes by the calendar as it is just before it's sent, and is logged once it's
  accepted.
- A notice that fails is a problem, and is tried again at later visits, with the same key. It holds
  up no other notice, and a failed announcement doesn't hold it up. One that's no longer true is
  dropped, and that isn't a problem. A `moved` or `break` whose reply was lost counts as given.
- A sale or a move that happened while notices were off is never sent. Turning them off drops any
  that are owed, at the first visit that gets the storefront's list. A delay or a break that's still
  going on when they're turned on is sent.
- `on_sale` waits while one of its episode's panels fails, and that's a problem. It's dropped once
  the episode has been free or a later one is listed, so a catch-up sends only one. An episode that
  the staff add gets none, unless the keeper's own request to sell it may have gone through.
- `late` is only sent while the release's week hasn't been given up, and never for an outage. If one
  upload holds back two releases, only the later gets one. A release that an editor puts off to a
  later time can be late again.
- If several weeks are given up together, only the latest gets a `moved`, and that's dropped once
  another release is due. The second that readers get has a null `next`, and after it they get no
  `late` or `moved`. That count starts again when a release is made, even with notices off, or a
  `break` is sent.
- `break` is sent once for each run of cancelled releases, however many breaks make it up, and again
  whenever `next` differs from the last one's. A run ends when a release begins or is given up. The
  `note` is that of the first listed break that cancels the next usual release. A series sends none
  before its `starts` date or its first episode, or once it has nothing left to sell or free.

### Starting afresh
- `afresh` gives up every missed release, however recent, with no notice. Giving one up drops a
  `moved` that was still owed, and doesn't start the count of moves again. A sale or a freeing that
  was still owed waits for a coming release, except for a freeing from before a run of episodes that
  has been passed over, which stays owed.
- Episodes that the staff freed during the stop become back issues, if they come before the oldest
  one that has never been free. If the keeper's own freeing was next when it stopped, it can't tell
  who freed that episode, and announces it. One that the staff freed before the stop keeps its turn,
  unless a later one has become a back issue, which makes it one too.
- An announcement or `on_sale` that was owed before the stop still goes out, even weeks late, and no
  notice that was given is forgotten. An episode that was released and seen free needs no new turn,
  and is never a back issue. It's announced straight after those before it, and counts as part of
  the preview until they're released.

### Trouble and warnings
- A series is held, and then catches up, while its calendar or its ledger can't be read, even in the
  middle of a visit, its list has a gap, or the storefront's clock is over five minutes from the
  keeper's. If the storefront loses its newest episodes, nothing is sold and no release begins until
  the staff put them back. `afresh` fails in all of these cases.
- `run` tries a series with a problem again after 10 seconds, slowing to every five minutes.
- The keeper warns in the day before a release that sells nothing, and whose episode is free
  already. That includes one that passes over all that's left of a series which has ended.
- Only one keeper can use a folder at a time. Its lock is on state/, so stop it before replacing
  that.

### The published calendar
- It has the next 12 releases as they will really go, and supposes that uploads will be in time. It
  gives no episode titles, and no time for a change that's overdue.
- `run` publishes a series' dates within ten seconds of the end of its first visit.
