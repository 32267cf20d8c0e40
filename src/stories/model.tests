// A plain version of NOTES.md for the series "owl", which months.tests compares with the keeper. It
// counts whole days from Monday 1 March 2027, and shares no code with the keeper.

pub data Issued { promised_until: Int, is_free: Bool = false }

// A notice, with days in place of times.
pub type News = on_sale(Int) | late(Int) | moved(Int, Int?) | on_break(Int?)

pub data Model {
  today: Int = 0,
  weekday: Int = 4,  // of its releases, where Monday is 0
  preview: Int = 2,
  paid_days: Int = 14,
  last_episode: Int? = none,
  days_off: List<Int> = [],
  uploaded: Int = 3,
  episodes: List<Issued> = [
    Issued { promised_until: -3, is_free: true },
    Issued { promised_until: 4 },
    Issued { promised_until: 11 },
  ],
  releases_owed: Int = 0,
  last_turn: Int = -3,      // the latest release day that has come, even if it was a day off
  last_used: Int = -3,      // the latest whose release was made or given up
  due_to_be_free: Int = 1,  // how many episodes have had their release as free ones
  back_issues: List<Int> = [1],
  out_of_turn: List<Int> = [],  // released and seen free before a fresh start
  announced: Int = 1,  // each episode up to this one has been announced, or is a back issue
  has_notices: Bool = false,
  refuses_notices: Bool = false,
  told: List<News> = [],
  release_days: List<Int> = [],  // all that have come
  sale_to_tell: Int? = none,
  move_to_tell: Int? = none,
  moves_heard: Int = 0,
  break_heard: News? = none,  // in this run of cancelled releases
}

pub fn Model.next_usual_day(self) -> Int {
  var day = @today + 1
  while day % 7 != @weekday { day += 1 }
  day
}

fn Model.next_turn(self) -> Int {
  monday = @today - @today % 7
  monday + @weekday + if @last_turn >= monday { 7 } else { 0 }
}

pub fn Model.next_release_day(self) -> Int {
  var day = @next_turn()
  while @days_off.has(day) { day += 7 }
  day
}

fn Model.is_release_day(self) -> Bool { @last_turn == @today and not @days_off.has(@today) }

// A week has one turn, which is taken once the series' day has come.
fn Model.take_turn(edit self) {
  monday = @today - @today % 7
  if @last_turn >= monday or monday + @weekday > @today { return }
  @last_turn = monday + @weekday
  if @is_release_day() {
    @releases_owed += 1
    @release_days.push(@today)
  }
}

pub fn Model.pass_day(edit self) {
  @today += 1
  @take_turn()
}

pub fn Model.set_weekday(edit self, weekday: Int) {
  // If today's release is still waiting for its upload, it moves too.
  if @releases_owed > 0 {
    @releases_owed = 0
    @last_turn -= 7
    _ = @release_days.pop()
  }

  // A week that has had no release gets its turn back, if the new day is still to come.
  monday = @today - @today % 7
  if @last_turn >= monday and @last_used < monday and monday + weekday > @today { @last_turn -= 7 }

  @weekday = weekday
  @take_turn()
}

pub fn Model.sell(edit self) {
  @episodes.push(Issued { promised_until: @today + @paid_days })
}

fn Model.has_ended(self) -> Bool { @last_episode is some(last) and @episodes.size >= last }

fn Model.oldest_owed(self) -> Int { @release_days[@release_days.size - @releases_owed] }

// The staff are about to sell an episode. In a preview that's too short, that makes a release.
pub fn Model.count_staff_sale(edit self) {
  if @releases_owed == 0 or @has_ended() or @episodes.size - @due_to_be_free >= @preview { return }
  @last_used = @oldest_owed()
  @releases_owed -= 1
  @move_to_tell = none
  @moves_heard = 0
  @break_heard = none
}

// Returns the episodes that the next release passes over.
fn Model.to_pass_over(self) -> List<Int> {
  would_sell = not @has_ended() and @episodes.size - @due_to_be_free <= @preview
  if would_sell or @releases_owed > 1 { return [] }

  var free_already = List<Int>()
  for i in @due_to_be_free..@episodes.size {
    if not @episodes[i].is_free { break }
    free_already.push(i + 1)
  }

  if free_already.size >= 2 { free_already } else { [] }
}

// Returns false if the release needs an upload that hasn't come.
fn Model.release(edit self) -> Bool {
  if @has_ended() and @due_to_be_free == @episodes.size { return true }
  @move_to_tell = none

  passed = @to_pass_over()
  ahead = @episodes.size - @due_to_be_free - passed.size
  if @has_ended() {
    if ahead > 0 { @due_to_be_free += 1 }
  } else if ahead > @preview {
    @due_to_be_free += 1
  } else {
    if @uploaded <= @episodes.size { return false }
    @sell()
    @sale_to_tell = @episodes.size
    if ahead == @preview { @due_to_be_free += 1 }
  }

  @due_to_be_free += passed.size
  @back_issues.extend(passed.filter(episode => not @out_of_turn.has(episode)))
  @skip_turns_had()
  @last_used = @oldest_owed()
  @moves_heard = 0
  @break_heard = none
  true
}

// The staff have freed these episodes since the last visit, each as the oldest that was paid.
pub fn Model.start_afresh(edit self, freed_in_stop: [Int]) {
  is_over = @has_ended() and @due_to_be_free == @episodes.size
  if @releases_owed > 0 and not is_over {
    @last_used = @release_days[@release_days.size - 1]
    @move_to_tell = none
    @break_heard = none
  }

  @releases_owed = 0
  for i, episode in freed_in_stop {
    could_be_the_keepers = i == 0 and episode <= @due_to_be_free
    if not could_be_the_keepers { @back_issues.push(episode) }
    while @due_to_be_free < episode {
      @due_to_be_free += 1
      if not @out_of_turn.has(@due_to_be_free) { @back_issues.push(@due_to_be_free) }
    }
  }

  if @episodes.find_where(issued => not issued.is_free) is some(oldest_paid) {
    while @due_to_be_free > oldest_paid and not @back_issues.has(@due_to_be_free) {
      episode = @due_to_be_free
      if @episodes[episode - 1].is_free and not freed_in_stop.has(episode) {
        @out_of_turn.push(episode)
      }

      @due_to_be_free -= 1
    }
  }

  @skip_turns_had()
}

fn Model.skip_turns_had(edit self) {
  while @out_of_turn.has(@due_to_be_free + 1) { @due_to_be_free += 1 }
}

// The keeper runs this evening, a little after the release time.
pub fn Model.visit(edit self) {
  while @releases_owed > 0 and @release() { @releases_owed -= 1 }

  // Of the releases that wait for an upload, only today's is under 24 hours late.
  kept = min(@releases_owed, if @is_release_day() { 1 } else { 0 })
  if kept < @releases_owed {
    @last_used = @release_days[@release_days.size - 1 - kept]
    @break_heard = none
    if kept == 0 { @move_to_tell = @release_days.last() }
  }

  @releases_owed = kept

  for i in 0..@due_to_be_free {
    if not @episodes[i].is_free and @episodes[i].promised_until > @today { break }
    @episodes[i].is_free = true
    @announced = max(@announced, i + 1)
  }

  @tell_readers()
}

fn Model.tell_readers(edit self) {
  is_for_sale = @sale_to_tell == @episodes.size and not @episodes[@episodes.size - 1].is_free
  if not @has_notices or not is_for_sale { @sale_to_tell = none }
  if not @has_notices or @moves_heard == 2 { @move_to_tell = none }
  if not @has_notices or @refuses_notices { return }

  if @sale_to_tell.take() is some(episode) { @told.push(:on_sale(episode)) }
  if @releases_owed > 0 and @moves_heard < 2 { @told.push_unique(:late(@today)) }

  is_finished = @has_ended() and @episodes[@due_to_be_free..].all(issued => issued.is_free)
  next: Int? = if is_finished { none } else { @next_release_day() }
  if @move_to_tell.take() is some(day) {
    @moves_heard += 1
    @told.push(:moved(day, if @moves_heard == 2 { none } else { next }))
  }

  is_on_break = @days_off.has(@next_turn()) and @releases_owed == 0 and not is_finished
  if is_on_break and @break_heard != News.on_break(next) {
    @break_heard = News.on_break(next)
    @told.push(:on_break(next))
    @moves_heard = 0
  }
}

pub fn Model.paid_episodes(self) -> List<Int> {
  List.filled_by(@episodes.size, i => i + 1).filter(episode => not @episodes[episode - 1].is_free)
}

pub fn Model.letters(self) -> Text {
  @episodes.map(issued => if issued.is_free { "F" } else { "P" }).join("")
}

pub fn Model.announcements(self) -> List<Text> {
  List
    .filled_by(@announced, i => i + 1)
    .filter(episode => not @back_issues.has(episode))
    .map(episode => "owl {episode}")
}
