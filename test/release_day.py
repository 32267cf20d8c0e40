#!/usr/bin/env python3
"""Runs the built keeper through a real release of a large catalog, in real time."""
import json
import os
import subprocess
import sys
import time
from datetime import timedelta
from pathlib import Path

sys.path.insert(0, str(Path(__file__).resolve().parent.parent / "demo"))
from publisher import TOKEN, Publisher, now

SERIES, EPISODES = 220, 1000
STILL_LOADING = 20  # The keeper meets this many of the series with only five back issues in.
WITH_NOTICES = 200  # This many of them have notices on, and take next week off.

# In this zone it's about noon, so no day ends and no clock changes during the test.
os.environ["TZ"] = f"NOON{now().hour - 12}"
time.tzset()

url = os.environ["URL"]
os.environ.update(
    STORE_URL=url,
    STORE_TOKEN=TOKEN,
    PANELS_URL=f"{url}/panels",
    ANNOUNCE_URL=url,
    ANNOUNCE_TOKEN=TOKEN,
)
publisher = Publisher(int(os.environ["PORT"]), "comics", panel_count=20, panel_bytes=200_000)
names = [f"series-{i:03}" for i in range(SERIES)]

# The keeper has to meet every series before its release, however slow this machine is. So it first
# sees calendars that start in a later year, and then the real ones.
for name in names:
    publisher.add_series(name, EPISODES, now())
    Path(f"comics/series/{name}.json").write_text(
        '{"title": "Soon", "day": "sunday", "at": "23:59:59.999", "preview": 2, "paid_days": 14,'
        f' "starts": "{now().year + 2}-01-01"}}'
    )
for name in names[:STILL_LOADING]:
    del publisher.shelves[name][5:]
subprocess.run([os.environ["PROGRAM"], "once", "comics"], check=True)

release = now() + timedelta(seconds=5)
day_off = (release + timedelta(weeks=1)).astimezone().date().isoformat()
for name in names[:WITH_NOTICES]:
    breaks = [{"from": day_off, "to": day_off, "note": "Resting"}]
    publisher.add_series(name, EPISODES, release, notices=True, breaks=breaks)
for name in names[WITH_NOTICES:]:
    publisher.add_series(name, EPISODES, release)

with open("log", "w") as log:
    keeper = subprocess.Popen([os.environ["PROGRAM"], "run", "comics"], stderr=log)
try:
    deadline = time.monotonic() + 180
    while len(publisher.announcements) < SERIES or len(publisher.notices) < 2 * WITH_NOTICES:
        assert keeper.poll() is None and time.monotonic() < deadline, Path("log").read_text()
        time.sleep(0.1)
    print(f"{SERIES} series were announced within {(now() - release).total_seconds():.1f} s")
    keeper.terminate()
    assert keeper.wait(15) == 0
finally:
    keeper.kill()

# A second keeper finds nothing left to release.
subprocess.run([os.environ["PROGRAM"], "once", "comics"], check=True)
for name in names:
    shelf = publisher.shelves[name]
    assert [each["number"] for each in shelf if each["access"] == "paid"] == [EPISODES, EPISODES + 1]
    assert publisher.announcements[f"{name}/{EPISODES - 1}"] == {"series": name, "episode": EPISODES - 1}
assert len(publisher.announcements) == SERIES
assert Path("log").read_text().count(f"episodes 6 to {EPISODES - 2} are free already") == STILL_LOADING

back = (release + timedelta(weeks=2)).strftime("%Y-%m-%dT%H:%M:%SZ")
assert len(publisher.notices) == 2 * WITH_NOTICES
for name in names[:WITH_NOTICES]:
    assert [notice for notice in publisher.notices.values() if notice["series"] == name] == [
        {"series": name, "kind": "on_sale", "episode": EPISODES + 1},
        {"series": name, "kind": "break", "next": back, "note": "Resting"},
    ]

calendar = json.loads(Path("comics/public/calendar.json").read_text())
assert [series["coming"][0]["episode"] for series in calendar["series"]] == [EPISODES + 2] * SERIES

# One series' ledger is set back, as if the keeper had missed ten years of its releases. Its next
# upload is in, so any that were left to make up would sell it.
state = Path(f"comics/state/{names[-1]}.json")
ledger = json.loads(state.read_text())
state.write_text(json.dumps({**ledger, "next_week": ledger["next_week"] - 520, "clear_at": None}))
publisher.write(f"uploads/{names[-1]}/{EPISODES + 2}.json", publisher.episode(names[-1], EPISODES + 2))
afresh = subprocess.run([os.environ["PROGRAM"], "afresh", "comics", names[-1]], capture_output=True, text=True)
next_time = (release + timedelta(weeks=1)).strftime("%Y-%m-%dT%H:%M:%SZ")
assert afresh.returncode == 0 and next_time in afresh.stderr, afresh.stderr
subprocess.run([os.environ["PROGRAM"], "once", "comics"], check=True)
assert len(publisher.shelves[names[-1]]) == EPISODES + 1 and len(publisher.announcements) == SERIES
