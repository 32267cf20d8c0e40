"""A stand-in for a publisher: a storefront, a panel host and an announcer, all on one local port.

    python3 demo/publisher.py FOLDER

fills FOLDER with one series whose next release is 20 seconds away, and serves it for five minutes.
"""
import json
import sys
import threading
import time
from datetime import datetime, timedelta, timezone
from http.server import BaseHTTPRequestHandler, ThreadingHTTPServer
from pathlib import Path

TOKEN = "demo"
DAYS = ["monday", "tuesday", "wednesday", "thursday", "friday", "saturday", "sunday"]


def now():
    return datetime.now(timezone.utc)


class Publisher(ThreadingHTTPServer):
    request_queue_size = 256

    def __init__(self, port, folder, panel_count=3, panel_bytes=1000):
        super().__init__(("127.0.0.1", port), Handler)
        self.folder = Path(folder)
        self.panel_count = panel_count
        self.panel = b"x" * panel_bytes
        self.shelves = {}
        self.announcements = {}
        self.notices = {}
        threading.Thread(target=self.serve_forever, daemon=True).start()

    def episode(self, series, number):
        panels = [f"{series}/{number}/{i}.png" for i in range(self.panel_count)]
        return {"title": f"Part {number}", "panels": panels}

    def add_series(self, series, episodes, release, **more_fields):
        """Stocks a series whose last two episodes are paid, and uploads its next one."""
        self.shelves[series] = [
            {
                "number": number,
                "access": "paid" if number > episodes - 2 else "free",
                "paid_since": (release - timedelta(weeks=episodes + 1 - number)).isoformat(),
                "paid_days": 14,
            }
            for number in range(1, episodes + 1)
        ]
        local = release.astimezone()
        calendar = {
            "title": series.title(),
            "day": DAYS[local.weekday()],
            "at": local.strftime("%H:%M:%S"),
            "preview": 2,
            "paid_days": 14,
            **more_fields,
        }
        self.write(f"series/{series}.json", calendar)
        self.write(f"uploads/{series}/{episodes + 1}.json", self.episode(series, episodes + 1))

    def write(self, name, value):
        path = self.folder / name
        path.parent.mkdir(parents=True, exist_ok=True)
        path.write_text(json.dumps(value))


class Handler(BaseHTTPRequestHandler):
    protocol_version = "HTTP/1.1"
    disable_nagle_algorithm = True

    def respond(self):
        body = self.rfile.read(int(self.headers.get("content-length", 0)))
        status, reply = self.route(json.loads(body) if body else None)
        is_picture = isinstance(reply, bytes)
        data = reply if is_picture else json.dumps(reply).encode()
        self.send_response(status)
        self.send_header("content-type", "image/png" if is_picture else "application/json")
        self.send_header("content-length", str(len(data)))
        self.end_headers()
        self.wfile.write(data)

    do_GET = do_PUT = do_POST = respond

    def route(self, body):
        publisher = self.server
        is_staff = self.headers.get("authorization") == f"Bearer {TOKEN}"
        match [self.command, *self.path.split("/")[1:]]:
            case ["GET", "panels", *_]:
                return 200, publisher.panel
            case [_, "series", series, *_] if series not in publisher.shelves:
                return 404, {}
            case ["GET", "series", series, "episodes", number]:
                if is_staff or publisher.shelves[series][int(number) - 1]["access"] == "free":
                    return 200, publisher.episode(series, number)
                return 402, {}
            case _ if not is_staff:
                return 401, {}
            case ["GET", "series", series, "episodes"]:
                return 200, {"now": now().isoformat(), "episodes": publisher.shelves[series]}
            case ["PUT", "series", series, "episodes", number]:
                shelf = publisher.shelves[series]
                if int(number) <= len(shelf):
                    return 412, {}
                sale = {"paid_since": now().isoformat(), "paid_days": body["paid_days"]}
                shelf.append({"number": int(number), "access": "paid", **sale})
                return 201, {}
            case ["POST", "series", series, "episodes", number, "free"]:
                publisher.shelves[series][int(number) - 1]["access"] = "free"
                return 200, {}
            case ["POST", "announcements"]:
                publisher.announcements.setdefault(self.headers["idempotency-key"], body)
                return 202, {}
            case ["POST", "notices"]:
                publisher.notices.setdefault(self.headers["idempotency-key"], body)
                return 202, {}
        return 404, {}

    def log_message(self, *_):
        pass


if __name__ == "__main__":
    Publisher(8400, sys.argv[1]).add_series("owl", 3, now() + timedelta(seconds=20), notices=True)
    time.sleep(300)
