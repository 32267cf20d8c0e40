# Notes

## Open questions
None.

## Rules that must always hold
1. Episodes go on sale in number order, and become free in number order.
2. An episode that has been free is never sold again.
3. If I pay for early access, the episode stays paid for as long as I was promised, even when the
   keeper is catching up. If my promise is extended while the panels are downloading, the episode
   stays paid until its new end.
4. I'm never told about an episode until I can read all of it. I'm told about each one once, unless
   it's a back issue.
5. I'm never sold an episode that has a panel missing.
6. A series moves one step for each release day outside its breaks, and a crash never repeats or
   loses a step.
7. However many episodes the staff have loaded or freed, that never leaves a running series with two
   coming releases in a row that have nothing to sell or free.

## Other rules
- The keeper takes a new series as the storefront has it, and begins at its next release time. It
  doesn't announce the episodes before the oldest paid one. It does the same for a series that was
  empty, if episode 1 is free when it's first listed.
- A series has at most one release in each week from Monday to Sunday, even if its day is changed.
  If it's changed to a day that the keeper has already seen go by, that week has no release.
- While the preview is too short, a release sells an episode and frees none. While it's too long, or
  once the last episode is on sale, a release frees one and sells none.
- A release that has begun is finished, unless `last_episode` is then set before the episode that it
  hasn't yet managed to sell. That sale is called off.
- A late upload holds back that week's free episode too, so that buyers always have the same number
  of episodes ahead. One that's under 24 hours late still goes out that week. After that, the
  release and all later ones move by a week.
- Releases that were missed during downtime are made up at once, as far as there are uploads for
  them. Each promised period counts from when the sale really began.
- A break cancels the releases whose dates fall in it. What's owed from before it still goes out.
- An episode whose promise outlasts its release day becomes free as soon as the promise ends, on any
  day. So a catch-up can free several episodes together.
- A change to `paid_days` applies only to later sales. A day is 24 hours.
- A release time that a clock change skips or repeats is taken at its later reading.
- An upload counts as late if its file is missing or malformed, or if a panel has a bad path, gets a
  404 or 410, is empty or is served as text, which includes JSON and XML. Any other failure, such as
  a 202 or a 206, is an outage, which delays the release but moves no later dates.
- An upload that arrived while the keeper was down, or couldn't reach the storefront, counts as
  having been in time.
- A paid episode with a bad panel stays paid, and holds back the free dates of those after it.
- An episode counts as having been free once the keeper has seen it so in the storefront's list. One
  that's freed and charged for again between two reads keeps its promise as listed.
- If the storefront charges again for an episode that was free, the keeper frees it again at once,
  whatever period the storefront now shows for it.
- If the storefront shortens an episode's period, the longest that the keeper has seen still
  applies.
- If a release would sell nothing, and the episode whose turn it is to become free and the one after
  it are both free already, it passes over them and all the free episodes that directly follow. Then
  it goes ahead as usual from there. A missed release passes over nothing if a later one is due.
- Episodes that are passed over count as back issues, so they're never announced. The log names them
  once, and that isn't a problem. An announcement that was already owed still goes out.
- Any other episode that's freed by hand stays free, and is announced on the day that it was due. It
  counts as part of the preview until then.
- The keeper warns in the day before a release that will sell and free nothing. That includes one
  that passes over all that's left of a series which has ended.
- Episodes are announced when they become free, and not when they go on sale.
- An episode is only announced if a reader is given the same panels, in the same order, as the
  storefront gives its staff. Otherwise that's a problem, and the announcement is tried again.
- First freeing an episode, and announcing it, each go by a list that the storefront gave after the
  last panel had arrived. What a reader is given is compared again then, too. A step that such a
  change has stopped waits for a later visit.
- Announcements go out in number order, so one that fails holds back the later ones of its series.
- A series is held, and then catches up, while its calendar or its state file can't be read, its
  list at the storefront has a gap, or the storefront's clock is over five minutes from the
  keeper's.
- If the storefront loses a series' newest episodes, nothing is sold until its staff put them back.
- `run` tries a series with a problem again after 10 seconds, slowing to every five minutes.
- The published calendar has the next 12 releases as they will really go, and supposes that uploads
  will be in time. It gives no episode titles, and no time for a change that's overdue.
- Only one keeper can use a folder at a time. Its lock is on state/, so stop it before replacing
  that.
