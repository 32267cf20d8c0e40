// The calendar that readers see, as a web page and as JSON. It gives episodes by number alone, so
// that it can't spoil a title.
import json { Json }
import markup
import time
import zone
import ./calendar { Break, Schedule }
import ./folder { Folder }
import ./forecast { Change }

data Published is Json { series: List<Entry> }

// If a series' files can't be read, it has no dates, rather than ones that may be wrong.
data Entry {
  name: Text,
  title: Text,
  has_dates: Bool = false,
  coming: List<Coming> = [],
  breaks: List<Break> = [],
}

// A change that's overdue has no time.
data Coming { episode: Int, change: Change, at: time.Timestamp? }

pub fn write_calendar(folder: Folder, local: zone.Zone) {
  now = Clock.now()
  series = folder.series_names().map(name => {
    // The visit to this series reports what's wrong with it.
    entry(folder, name, local, now) catch _ { Entry { name, title: name } }
  })

  folder.publish("calendar.html", page(series, local).text())
  folder.publish("calendar.json", json.pretty(json.encode(Published { series })))
}

fn entry(folder: Folder, name: Str, local: zone.Zone, now: Moment) -> Entry {
  schedule = Schedule { calendar: folder.calendar(name), local }
  title = schedule.calendar.title
  ledger = folder.ledger(name) else return Entry { name, title }
  coming = forecast.coming_events(ledger, schedule, now).map(event => {
    at = if event.at > now { time.Timestamp.of(event.at) } else { none }
    Coming { episode: event.episode, change: event.change, at }
  })

  today = local.to_local(now).date
  breaks = schedule.calendar.breaks.filter(pause => (pause.to else today) >= today)
  Entry { name, title, has_dates: true, coming, breaks: breaks.sorted_by(pause => pause.from) }
}

fn page(series: [Entry], local: zone.Zone) -> Html {
  sections = series.map(each => section(each, local))
  """
    <!doctype html>
    <html lang="en">
    <meta charset="utf-8">
    <meta name="viewport" content="width=device-width, initial-scale=1">
    <title>Release calendar</title>
    <style>
      body \{ font-family: sans-serif; max-width: 40em; margin: 2em auto; padding: 0 1em \}
      td \{ padding: 0.2em 1.5em 0.2em 0 \}
    </style>
    <h1>Release calendar</h1>
    {sections}</html>

    """
}

fn section(series: Entry, local: zone.Zone) -> Html {
  breaks = series.breaks.map(pause => break_paragraph(pause))
  rows = series.coming.map(coming => row(coming, local))
  dates: Html = if not series.has_dates {
    "<p>Dates are to be confirmed.</p>"
  } else if rows.is_empty() {
    "<p>No releases are planned.</p>"
  } else {
    "<table>\n{rows}</table>"
  }

  "<h2 id=\"{series.name}\">{series.title}</h2>\n{breaks}{dates}\n"
}

fn day_text(date: time.Date) -> Text { zone.format("%-d %b %Y", date.start_of_day()) }

fn break_paragraph(pause: Break) -> Html {
  end = if pause.to is some(last) { "to {day_text(last)}" } else { "until further notice" }
  "<p><b>On a break from {day_text(pause.from)} {end}.</b> {pause.note}</p>\n"
}

table change_text(change: Change) -> Str {
  :on_sale => "Early access"
  :free    => "Free to read"
}

fn row(coming: Coming, local: zone.Zone) -> Html {
  when = if coming.at is some(at) {
    local.format("%a %-d %b %Y, %H:%M %Z", at.moment())
  } else {
    "Delayed"
  }

  "<tr><td>{when}</td><td>Episode {coming.episode}</td><td>{change_text(coming.change)}</td></tr>\n"
}
