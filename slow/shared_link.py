#!/usr/bin/env python3
"""Releases sixteen series over one link of 2 MB a second, in real time. It takes about 12 minutes.

    python3 slow/shared_link.py tmp/keeper
"""
import os
import subprocess
import sys
import tempfile
import threading
import time
from datetime import timedelta
from pathlib import Path

sys.path.insert(0, str(Path(__file__).resolve().parent.parent / "demo"))
from publisher import TOKEN, Handler, Publisher, now

RATE, PIECE = 2_000_000, 50_000
STALLED = "/panels/series-00/4/2.png"  # This panel stops arriving halfway.


class SharedLink(Handler):
    lock = threading.Lock()
    busy_until = 0

    def do_GET(self):
        if not self.path.startswith("/panels/"):
            return self.respond()
        size = len(self.server.panel)
        self.send_response(200)
        self.send_header("content-length", str(size))
        self.end_headers()
        for _ in range(0, size // 2 if self.path == STALLED else size, PIECE):
            with self.lock:
                sent_at = max(SharedLink.busy_until, time.monotonic()) + PIECE / RATE
                SharedLink.busy_until = sent_at
            time.sleep(max(0, sent_at - time.monotonic()))
            self.wfile.write(b"x" * PIECE)


with tempfile.TemporaryDirectory() as folder:
    publisher = Publisher(0, folder, panel_count=6, panel_bytes=3_000_000)
    publisher.RequestHandlerClass = SharedLink
    url = f"http://127.0.0.1:{publisher.server_port}"
    os.environ.update(
        STORE_URL=url,
        STORE_TOKEN=TOKEN,
        PANELS_URL=f"{url}/panels",
        ANNOUNCE_URL=url,
        ANNOUNCE_TOKEN=TOKEN,
    )
    release = now() + timedelta(seconds=10)
    names = [f"series-{i:02}" for i in range(16)]
    for name in names:
        publisher.add_series(name, 3, release, notices=True)

    log = Path(folder, "log")
    keeper = subprocess.Popen([sys.argv[1], "run", folder], stderr=log.open("w"))
    try:
        while len(publisher.notices) < 15:
            assert keeper.poll() is None and now() < release + timedelta(minutes=15), log.read_text()
            time.sleep(1)
    finally:
        keeper.kill()

    print(f"15 series were out after {(now() - release).total_seconds():.0f} s")
    assert sorted(publisher.announcements) == [f"{name}/2" for name in names[1:]]
    problems = [line for line in log.read_text().splitlines() if "can't" in line or "moved" in line]
    assert problems and all("series-00/4/2.png" in line and "stalled" in line for line in problems), problems
