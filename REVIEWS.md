# Reviews

## 7 January 2027, at 6b1a779
I ran the built program against stand-in services, and used the tests' simulated clock where dates
mattered. I tried `afresh` after catch-ups and the staff's changes, lost replies and redirects,
slow, missing and mislabeled panels, odd names, links, damaged files, huge periods, 40 kills and
stops during a catch-up, `afresh` beside a running keeper, and a year's catch-up on 20,000 episodes.
Nothing panicked, and no episode was sold twice. There are three bugs, none of which costs a buyer
anything.

Below, moth is as in the ticket: Fridays at 18:00 UTC, `preview` 3, `paid_days` 21, first listed on
2 March 2027, with 1 free, 2 to 4 paid, and all uploads in.

### Bugs
1. **After `afresh`, announcements that were owed can be lost for good.**
   - Input: the keeper is down until 18:00 on 9 April, and catches up. That sells 5 to 10, and
     leaves 5, 6 and 7 released but waiting for their promises. The staff free 6 and 7 by hand, a
     visit sees that, and the keeper stops. Run `afresh` on 9 May, and visit at each release after.
   - Right answer: 6 and 7 are announced after 5, as they are without `afresh`. They weren't freed
     during the stop and don't come before the oldest paid episode, so the ticket doesn't make them
     back issues. README.md said "An announcement stays owed if its release had begun and the keeper
     had seen the episode free", and NOTES.md says that one that was already owed still goes out.
   - What it did: it announced 5, then logged "episodes 6 to 7 are free already, so they're passed
     over as back issues", and announced 8. Readers never heard of 6 or 7.
2. **Moving a series to a later day can skip a week that has had no release, even its launch.**
   - Input: a new, empty series has `"starts": "2027-03-05"`, a Friday, but `"day": "monday"` by
     mistake. The keeper lists it on Wednesday 3 March, and the editor then corrects it to `friday`.
   - Right answer: episode 1 goes on sale on 5 March, as it does if the mistake was `saturday`. By
     rule 6, a series moves one step for each release day outside its breaks. NOTES.md only excuses
     a week that has had its release, or a change to a day that has gone by.
   - What it did: nothing on 5 March, with no log line and exit code 0. It launched on 12 March.
   - Likewise if a break covers moth's Friday 5 March, and at 19:00 that day the editor changes the
     day to `sunday`. Sunday 7 March has no release, but it does if the edit is made at 17:00.
3. **There's no warning of a release that will change nothing because of a promise.**
   - Input: moth has 1 free and 2 to 6 paid, all loaded by the staff on 1 March for 21 days. Run
     `once` at 16:00 on 5 March, and again at 18:01.
   - Right answer: a warning at 16:00. NOTES.md says "The keeper warns in the day before a release
     that will sell and free nothing". README.md allows such weeks, but not that they come unwarned.
   - What it did: both runs logged nothing and exited with 0, and nothing was sold or freed.

### For the owner to decide
Each of these was seen, and could hurt someone, though it may be meant.
- **`afresh` can announce an episode that the staff freed during the stop,** which the ticket makes
  a back issue. With `paid_days` 30, episode 2 is still waiting for its promise after its release.
  If the keeper stops then, and the staff free 2, it's announced at the first visit, weeks late.
  NOTES.md allows this, but with such a period it's the usual case and not a rare one.
- **`afresh` also puts off a freeing whose release wasn't missed.** If that series is then on a
  break with no end, episode 2 stays paid until the break is over, long after its promise.
- **One bad moment at a restart gives up every missed week.** With uploads/ not mounted yet, or a
  maintenance page in place of the panels, one `once` gave up four releases whose uploads were all
  in, and told readers `moved`. It logged that, but exited with 0. Mending it brought none back.
- **Deleting a break while the keeper is down** sold five episodes at once, which can't be undone.
- **A missing state file goes unremarked.** The series is taken as new, with no log line, so its
  missed releases are given up and the promises and free episodes that it knew are forgotten.
- **A slip at the storefront can't be taken back.** An episode that was freed by mistake for one
  visit, and then charged for again, was freed again in the middle of its promise.
- **A promise that's extended between the last list and the request** doesn't stop the freeing.
- **Some bad panels pass.** An episode was sold with an HTML error page that had no content type,
  and with a panel that had no stated length and broke off after one byte.
- **A missing panel can hide behind an outage.** With a 500 for one panel and then a 404 for
  another, 26 hours after the release time, no date moved and no notice was sent.
- **Some links are refused, which README.md doesn't say.** If uploads/moth, an upload, a calendar or
  a state file links outside its own folder, the series waits with "access is denied". So does
  publishing, if calendar.html does. The four top folders can be links.
- **An announcer that hangs on notices** delayed the last of 40 series' sales by 20 seconds.

## 7 January 2027, a second look, at ceb0eb3
This looked where the review above didn't: edits during a visit, a slow link, launches, the checks
ahead, and 15 statuses in reply to a notice. I used the built program and the tests' simulated
clock, and found five more bugs. I found nothing wrong with 40 weeks of releases against their
published times in seven time zones, odd calendars and settings, markup in titles and notes, https,
or `run` with 3,000 series. Nothing panicked. Moth is as above, with notices on.

### Bugs
1. **A catch-up goes on selling past a `last_episode` or a break that's added during it.**
   - Input: start `run` on 28 March, with four releases missed and a slow panel host. Once 5 is on
     sale, and before the next release begins, set `last_episode` to 5.
   - Right answer: nothing more is sold. NOTES.md says that setting `last_episode` calls off even
     the sale of a release that has begun.
   - What it did: it sold 6, 7 and 8, which can't be undone.
   - Likewise with `once`, and 30 panels an episode at a second each. A break over all the missed
     weeks was added at the first download. It began three more releases, made its last sale 50
     seconds after the edit, told readers of the break, and exited with 0. A new `paid_days` was
     ignored too, as was a `last_episode` that was set 10 seconds before an ordinary week's sale.
2. **On a slow link, series that share a release time keep each other from ever going out.**
   - Input: `run`, with 16 series due together, and six panels of 3 MB in each episode. The panel
     host is healthy, and all downloads share 2 MB a second evenly.
   - Right answer: all are released in about ten minutes. One such series alone took 36 seconds, and
     12 took seven minutes. README.md gives no limit on a panel's size or time.
   - What it did: in 20 minutes it downloaded 1.4 GB and sold nothing. Each series failed six times
     with "a limit on the whole call ran out". With 20 series it sold two, and announced none.
3. **A launch that the staff make by hand is made again, or readers are told that it's late.**
   - Input: a new, empty series with `preview` 3 starts on 5 March. Its first upload is missing at
     18:00, so the staff put episode 1 on sale by hand at 18:10.
   - Right answer: that's the week's one step, by rule 6, and by rule 8 nobody is told of a delay.
     That's how it goes for moth, whose preview is full, if the staff sell 5 by hand.
   - What it did: with episode 2 uploaded, it sold that at 18:15, a week early. Without it, it sent
     `late` for the launch at 19:00, and the next day `moved`, to 12 March, while 1 was on sale.
   - It also sold 2 at once if the staff had launched the series while the keeper was down.
4. **A `moved` that's refused with a 408 counts as given.**
   - Input: moth's episode 5 never comes. The announcer answers notices with 408 until 18:00 on 12
     March, and accepts them after that.
   - Right answer: as with a 429, the first `moved` that readers get has `next` 19 March, and they
     get `late` and `moved` for that week too. README.md says that a 4xx gave readers nothing.
   - What it did: their first `moved` had a null `next`, and they heard nothing more.
5. **An episode that the staff freed early isn't checked ahead of its release.**
   - Input: the staff free moth's episode 2 on 2 March, and one of its panels gets a 404. Run `once`
     at 16:00 on 5 March.
   - Right answer: the warning that it gives if 2 is still paid. That release announces 2, and
     SPEC.md has every panel checked ahead of each release.
   - What it did: it logged nothing, and exited with 0. The panel then held back the announcement at
     18:00.

### For the owner to decide
- **A series whose calendar is taken out and put back makes up every week between,** though the
  keeper was never down. After six weeks it sold six episodes at once.
- **A mistyped period at the storefront can't be corrected.** Episode 2 showed 210 days for one
  visit, and then 21. Five releases went on selling and freed nothing, with no warning.
- **Deleting an episode that the staff added by mistake stops freeing too,** where NOTES.md only
  says that nothing is sold. Episodes 2 to 4 stayed paid past their promises, and `afresh` refused.
- **A sale isn't compared with its upload.** The storefront served three of an upload's nine panels,
  and the keeper reported no problem, and sent `on_sale`.
- **Readers can be left with a break's old end.** They were told 19 March. On 13 March, still in the
  break, the day was changed to Sunday. The release was on 21 March, with no new notice.
- **More bad panels pass:** a redirect to a placeholder picture, and a body with `Content-Encoding:
  gzip` that unpacks to nothing or is cut short.
- **Some working panel hosts hold a release at every try:** one that takes 12 seconds to begin its
  reply, and one that answers 503 to more than four downloads at once.
