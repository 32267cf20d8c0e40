// A panel host behind a slow link. Its downloads take turns to send a piece, so they share the link
// evenly. A piece is one byte here, since only its time matters.
import net
import tasks
import server/scenarios { request_on }

// One that stalls sends the first half of its pieces, and then nothing.
pub type Panel = whole(pieces: Int) | stalls(pieces: Int) | endless

pub const url = "http://127.0.0.1:7000"

type Queue { piece_time: Duration, busy_until: MonotonicTime }

// Returns how long it is until this piece has been sent.
fn Queue.add_piece(edit self, now: MonotonicTime) -> Duration {
  @busy_until = max(@busy_until, now) + @piece_time
  @busy_until - now
}

shared port Wire = Queue { add_piece }

// Runs until it's canceled.
pub fn serve(piece_time: Duration, panel_at: concurrent fn(Str) -> Panel) {
  listener = net.listen("127.0.0.1", 7000) catch _ { panic("the port is taken") }
  with Wire = Queue { piece_time, busy_until: Clock.monotonic() } {
    tasks.workers(
      () => listener.next_client(),
      client => {
        request = request_on(client) else return
        path = request.utf8_lossy().words().get(1) else return
        send(client, panel_at(path.trim_prefix("/"))) catch _ {}  // The keeper may hang up.
      },
    )
  }
}

fn send(client: net.Conn, panel: Panel) {
  (length, sent) = match panel {
    :whole(pieces) => (pieces, pieces)
    :stalls(pieces) => (pieces, pieces / 2)
    :endless => (1 << 40, 1 << 40)
  }

  client.add("HTTP/1.1 200 OK\r\nconnection: close\r\ncontent-length: {length}\r\n\r\n")
  for _ in 0..sent {
    if tasks.sleep(Wire.add_piece(Clock.monotonic())) is not :woke { return }
    client.add("x")
  }

  if sent < length { _ = client.next() }
}
