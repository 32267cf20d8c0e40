// Values that several modules' tests share.
import time
import zone
import ./calendar { Schedule }
import ./shelf { Offer, Shelf }

pub fn moment(text: Str) -> Moment { time.parse(text) else panic("that isn't a time") }

// Returns the usual release time, counting weeks from Friday 5 March 2027.
pub fn friday(week: Int) -> Moment { moment("2027-03-05T18:00:00Z") + 24h * 7 * week }

pub fn fridays(more_fields: Str = "") -> Schedule {
  fields = `"title": "Owl", "day": "friday", "at": "18:00", "preview": 2, "paid_days": 14`
  Schedule { calendar: calendar.parse("\{{fields}{more_fields}\}"), local: zone.Zone.new_utc() }
}

// An episode that went on sale long before any release.
pub fn paid_until(end: Moment) -> Offer { :paid(friday(-20), end) }

// Episode 1 is free, and 2 and 3 are promised until the next two Fridays.
pub fn usual_shelf(as_of: Moment = friday(0) - 48h) -> Shelf {
  Shelf { as_of, episodes: [:free, paid_until(friday(0)), paid_until(friday(1))] }
}
