// A series' calendar, as its editor writes it, and the release times that follow from it.
import json { Json }
import time
import zone

pub type Positive = Int where it >= 1

// Weeks begin on Monday, and week 0 is the one that has 1 January 1970 in it. A series has at most
// one release in each, so a change to its day or time can't give it the same week twice.
pub type Week = Int

// Dates run from the year 0 to 9999, and this allows a week more at each end.
pub fn is_possible_week(week: Week) -> Bool { -102_791 <= week <= 418_986 }

const first_monday = -3  // as a day number

pub type Weekday = monday | tuesday | wednesday | thursday | friday | saturday | sunday

// Both dates are part of the break. With no `to`, it lasts until further notice.
pub data Break { from: time.Date, to: time.Date?, note: Text = "" }
  where (to else from) >= from, "a break can't end before it begins"

pub data Calendar {
  title: Text,
  day: Weekday,
  at: time.TimeOfDay,
  preview: Positive,    // how many episodes are sold ahead of the free ones
  paid_days: Positive,  // the period that's promised to buyers
  starts: time.Date? = none,
  last_episode: Positive? = none,
  breaks: List<Break> = [],
  notices: Bool = false,  // whether readers are told of sales, delays and breaks
}

pub Calendar is Json

// A calendar, with the time zone that its dates and times are in.
pub data Schedule { calendar: Calendar, local: zone.Zone }

pub data Release { week: Week, at: Moment }

// An unknown field is refused, since a misspelled "breaks" would release episodes during one.
pub fn parse(text: [u8]) -> Calendar { json.decode_strict<Calendar>(text) }

fn week_of(date: time.Date) -> Week { (date.day_number() - first_monday).floor_div(7) }

fn Break.covers(self, date: time.Date) -> Bool { @from <= date and date <= (@to else date) }

// Returns the series' day in this week, or none if that's after the year 9999.
fn Calendar.date_in(self, week: Week) -> time.Date? {
  claim if result is some(date) { date.weekday() == Int(@day) + 1 and week_of(date) == week }

  time.Date.from_day_number(try time.DayNumber.of(week * 7 + first_monday + Int(@day)))
}

pub fn Schedule.week_at(self, moment: Moment) -> Week { week_of(@local.to_local(moment).date) }

// Returns the first listed break that cancels the series' day in this week.
pub fn Calendar.break_in(self, week: Week) -> Break? {
  date = try @date_in(week)
  copy try @breaks.first_where(pause => pause.covers(date))
}

pub fn Schedule.has_reached_start(self, now: Moment) -> Bool {
  if @calendar.starts is some(start) { start <= @local.to_local(now).date } else { true }
}

// A time that a clock change repeats or skips is taken at its later reading, so it's never early.
fn Schedule.time_on(self, date: time.Date) -> Moment {
  claim if 0 < date.year < 9999 {
    every moment: Moment {
      if @local.shows(moment, zone.LocalTime { date, time: @calendar.at }) {
        moment <= result and @local.shows(result, zone.LocalTime { date, time: @calendar.at })
      }
    }
  }

  match @local.to_moment(zone.LocalTime { date, time: @calendar.at }) {
    :unique(at) => at
    :ambiguous(first, second) | :skipped(first, second) => max(first, second)
  }
}

// Returns the series' time in this week, even if that's in a break.
pub fn Schedule.usual_time(self, week: Week) -> Moment? { @time_on(try @calendar.date_in(week)) }

// The series has started by its day in this week, and that day isn't in any break.
pub spec fn Calendar.has_release(self, week: Week) -> Bool {
  @date_in(week) is some(date)
    and (if @starts is some(start) { start <= date })
    and every pause in @breaks { date < pause.from or pause.to is some(last) and last < date }
}

// This week has a release, and its time has come.
pub spec fn Schedule.is_due(self, week: Week, now: Moment) -> Bool {
  @calendar.has_release(week) and @calendar.date_in(week) is some(date) and @time_on(date) <= now
}

// Returns the first release in this week or a later one, or none if a break has no end.
pub fn Schedule.next_release(self, from: Week) -> Release? {
  claim if result is some(release) {
    release.week >= from and every now: Moment { @is_due(release.week, now) == (release.at <= now) }
  }

  // No release is passed over.
  claim if @calendar.date_in(from) is not none {
    every later: Week {
      if later >= from and @calendar.has_release(later) {
        result is some(release) and release.week <= later
      }
    }
  }

  var week = from
  loop {
    invariant week >= from and every passed in from..week { not @calendar.has_release(passed) }

    date = try @calendar.date_in(week)
    if @calendar.starts is some(start) and date < start {
      week = max(week + 1, week_of(start))
    } else if @calendar.breaks.first_where(pause => pause.covers(date)) is some(pause) {
      week = max(week + 1, week_of(try pause.to))
    } else {
      return Release { week, at: @time_on(date) }
    }
  }
}

// Returns the last release that's in the week `from` or a later one, and before the week `until`.
pub fn Schedule.last_release(self, from: Week, until: Week) -> Release? {
  claim if result is some(release) { from <= release.week < until }

  var last: Release? = none, week = from
  while @next_release(week) is some(release) and release.week < until {
    last = release
    week = release.week + 1
  }

  last
}

// Returns the first week whose usual release time is after `moment`, even if it's in a break.
pub fn Schedule.first_week_after(self, moment: Moment) -> Week {
  claim not @is_due(result, moment)

  // A clock change can push Sunday's release into Monday, so this begins a week early.
  var week = @week_at(moment) - 1
  while @calendar.date_in(week) is some(date) and @time_on(date) <= moment { week += 1 }
  week
}
