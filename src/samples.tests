// Values that several modules' tests share.
import time
import zone
import ./calendar { Schedule }

pub fn moment(text: Str) -> Moment { time.parse(text) else panic("that isn't a time") }

// Returns the usual release time, counting weeks from Friday 5 March 2027.
pub fn friday(week: Int) -> Moment { moment("2027-03-05T18:00:00Z") + 24h * 7 * week }

pub fn calendar_text(more_fields: Str = "") -> Text {
  fields = `"title": "Moth", "day": "friday", "at": "18:00", "preview": 2, "paid_days": 14`
  "\{{fields}{more_fields}\}"
}

pub fn fridays(more_fields: Str = "") -> Schedule {
  Schedule { calendar: calendar.parse(calendar_text(more_fields)), local: zone.Zone.new_utc() }
}
