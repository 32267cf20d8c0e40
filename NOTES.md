# Notes

## Open questions
- **What if a new day's time comes and goes before the keeper sees the change?** It can't tell when
  the edit was made. It takes it as made just after the last visit, so that week has its release.
- **Does an episode that the staff add past `last_episode` make a release?** The keeper says no,
  even if fewer than `preview` are paid, since that week's release is a freeing.

## Rules that must always hold
1. Episodes go on sale in number order, and become free in number order.
2. An episode that has been free is never sold again.
3. If I pay for early access, the episode stays paid for as long as I was promised, even when the
   keeper is catching up. If my promise is extended while the panels are downloading, the episode
   stays paid until its new end.
4. I'm never told that an episode is free until I can read all of it. I'm told that of each one
   once, unless it's a back issue.
5. I'm never sold an episode that has a panel missing.
6. A series moves one step for each release day outside its breaks, whether the keeper or the staff
   make it, and a crash never repeats or loses a step. The one exception is the releases that
   `afresh` gives up.
7. However many episodes the staff have loaded or freed, that never leaves a running series with two
   coming releases in a row that have nothing to sell or free.
8. A notice is true, by what the keeper has just read. I'm never told of a sale unless I can buy and
   read the whole episode, or of a delay to a release that has been made.
9. I get each notice once at most, even through crashes and lost replies.
10. A failing notice never keeps an episode from being sold, freed or announced.
11. Once I've started a series afresh, none of its missed releases is made up.
12. `afresh` changes no other series, and if it fails it changes nothing.
13. A sale that I call off while its panels are downloading isn't made.
14. Starting afresh never loses an announcement that was owed.

## Other rules
- The keeper takes a new series as the storefront has it, and begins at its next release time. It
  doesn't announce the episodes before the oldest paid one. It does the same for a series that was
  empty, if episode 1 is free when it's first listed.
- A series has at most one release in each week from Monday to Sunday, even if its day is changed.
  If it's changed to a day that the keeper has already seen go by, that week has no release.
- After a change of day or time, the current week has a release if the new time is still to come, is
  outside the breaks and not before `starts`, and that week's release hasn't been made, begun or
  given up. A release that a break cancelled doesn't count as given up.
- In the week when the keeper takes a new series, its release counts as made if an episode has been
  paid since that release's time or later.
- While the preview is too short, a release sells an episode and frees none. While it's too long, or
  once the last episode is on sale, a release frees one and sells none.
- A paid episode that the staff add to a preview that's too short makes the oldest due release that
  hasn't begun, if its `paid_since` isn't before that release's time. The keeper sells, frees and
  sends nothing more for that release. Several are taken in number order, and each makes at most
  one. Any other that they add only counts as part of the preview.
- Beginning a release, and each sale, go by the calendar as it is after that episode's panels have
  arrived. If it can't be read then, or before any other step, the series is held.
- A release that has begun is finished, unless `last_episode` is then set before the episode that it
  hasn't yet managed to sell, which calls that sale off, or the series is started afresh.
- A release isn't made while its sale is owed. So it can be `late`, and a `break` waits for it.
- A late upload holds back that week's free episode too, so that buyers always have the same number
  of episodes ahead. One that's under 24 hours late still goes out that week. After that, the
  release and all later ones move by a week.
- Releases that were missed during downtime are made up at once, as far as there are uploads for
  them, unless the series is started afresh. Each promised period counts from when the sale really
  began.
- `afresh` takes a series as the storefront has it, and begins at its next release time. The missed
  releases are given up, however recent, and get no notice. A sale or a freeing that was still owed
  waits for a coming release. The exception is a freeing that's owed from before a run of episodes
  that has been passed over, which stays owed.
- After `afresh`, episodes that the staff freed during the stop are back issues, if they come before
  the oldest paid one. If the keeper's own freeing was next when it stopped, it can't tell who freed
  that episode, and announces it.
- After `afresh`, an episode that the staff freed before the stop keeps its turn, and is announced
  then. If a later episode has become a back issue, that turn is gone, and it's a back issue too.
- An announcement or `on_sale` that was owed before the stop still goes out, even weeks late. An
  episode that was released and seen free needs no new turn, and is never a back issue. It's
  announced straight after those before it, and counts as part of the preview until they're
  released.
- `afresh` forgets no free episode, promise, used week or notice that was given, and doesn't start
  the count of moves again. An episode that has been free doesn't count as the oldest paid one.
- A release that `afresh` gives up ends a run of breaks, and drops a `moved` that was still owed.
- `afresh` fails if the series would be held, which includes a damaged state file and a storefront
  that has lost episodes.
- A break cancels the releases whose dates fall in it. What's owed from before it still goes out.
- An episode whose promise outlasts its release day becomes free as soon as the promise ends, on any
  day. So a catch-up can free several episodes together.
- A change to `paid_days` applies only to later sales. A day is 24 hours.
- A release time that a clock change skips or repeats is taken at its later reading.
- An upload counts as late if its file is missing or malformed, or if a panel has a bad path, gets a
  404 or 410, is empty or is served as text, which includes JSON and XML. Any other failure, such as
  a 202 or a 206, is an outage, which delays the release but moves no later dates.
- Series that could each be released alone are also released on a link that they share. A download
  that stalls or never ends is an outage, by the limits in README.md.
- An upload that arrived while the keeper was down, or couldn't reach the storefront, counts as
  having been in time.
- A paid episode with a bad panel stays paid, and holds back the free dates of those after it.
- An episode counts as having been free once the keeper has seen it so in the storefront's list. One
  that's freed and charged for again between two reads keeps its promise as listed.
- If the storefront charges again for an episode that was free, the keeper frees it again at once,
  whatever period the storefront now shows for it.
- If the storefront shortens an episode's period, the longest that the keeper has seen still
  applies.
- If a release would sell nothing, and the episode whose turn it is to become free and the one after
  it are both free already, it passes over them and all the free episodes that directly follow. Then
  it goes ahead as usual from there. A missed release passes over nothing if a later one is due.
- Episodes that are passed over count as back issues, so they're never announced. The log names them
  once, and that isn't a problem. An announcement that was already owed still goes out, even for one
  of them.
- Any other episode that's freed by hand stays free, and is announced on the day that it was due. It
  counts as part of the preview until then.
- The keeper warns in the day before a release that will sell and free nothing. That includes one
  that passes over all that's left of a series which has ended.
- Episodes are announced when they become free. A sale can only get a notice.
- An episode is only announced if a reader is given the same panels, in the same order, as the
  storefront gives its staff. Otherwise that's a problem, and the announcement is tried again.
- First freeing an episode, and announcing it, each go by a list that the storefront gave after the
  last panel had arrived. What a reader is given is compared again then, too. A step that such a
  change has stopped waits for a later visit.
- Announcements go out in number order, so one that fails holds back the later ones of its series.
- A series is held, and then catches up, while its calendar or its state file can't be read, its
  list at the storefront has a gap, or the storefront's clock is over five minutes from the
  keeper's.
- If the storefront loses a series' newest episodes, nothing is sold until its staff put them back.
- `run` tries a series with a problem again after 10 seconds, slowing to every five minutes.
- The published calendar has the next 12 releases as they will really go, and supposes that uploads
  will be in time. It gives no episode titles, and no time for a change that's overdue.
- `run` publishes a series' dates within ten seconds of the end of its first visit.
- Only one keeper can use a folder at a time. Its lock is on state/, so stop it before replacing
  that.
- Notices go after everything else that a visit can do, in the order `on_sale`, `late`, `moved`,
  `break`. Each is logged once it's accepted.
- A notice goes by the calendar as it is just before it's sent.
- A notice that fails is a problem, and is tried again at later visits, with the same key. It holds
  up no other notice, and a failed announcement doesn't hold it up. One that's no longer true is
  dropped, and that isn't a problem.
- A `moved` or `break` whose reply was lost counts as given.
- A sale or a move that happened while notices were off is never sent. Turning them off drops any
  that are owed, at the first visit that gets the storefront's list. A delay or a break that's still
  going on when they're turned on is sent.
- `on_sale` waits until all the episode's panels have been fetched, and a newer list shows it as
  paid. A panel that fails is a problem. It's dropped once the episode has been free or a later one
  is listed, so a catch-up sends only one.
- Episodes that the staff add get no `on_sale`, unless the keeper's own request to sell that episode
  may have gone through.
- `late` is sent once a release is an hour overdue, if a late upload still holds it back and its
  week hasn't been given up. An outage sends none. If the upload holds back two releases, only the
  later gets one. A release that an editor puts off to a later time can be late again.
- `moved` is sent when a late upload has cost a release its week. If several are given up together,
  only the latest gets one. It's dropped once another release is due.
- The second `moved` that readers get has a null `next`, and after it they get no `late` or `moved`.
  That count starts again when a release is made, even with notices off, or a `break` is sent.
- `break` is sent when a break cancels the series' next usual release time, and no release is due.
  Its `note` is that of the first listed break that cancels that time.
- `break` is sent once for each run of cancelled releases, however many breaks make it up, and again
  whenever `next` differs from the last one's. A run ends when a release begins or is given up.
- A series sends no `break` before its `starts` date or its first episode, or once it has nothing
  left to sell or free.
