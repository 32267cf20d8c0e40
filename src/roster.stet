// Decides which series to visit next, in a keeper that keeps running. Times count from its start.

// A quiet series is visited this often, to notice changes to its calendar and at the storefront.
pub const poll_interval = 1m

// A series with a problem is tried again soon, and then less often, since each try may download
// all of an episode's panels.
const first_retry = 10s
const slowest_retry = 5m

type Turn {
  due: Duration?,  // none during a visit
  retry_after: Duration = first_retry,
  is_new: Bool = true,  // until a visit has gone well, any may be the one that gives it dates
}

pub type Roster { turns: Map<Text, Turn> = Map(), has_first_visits: Bool = false }

pub fn Roster.new() -> Roster { Roster {} }

spec fn Roster.is_visiting(self, series: Str) -> Bool {
  @turns.get(series) is some(turn) and turn.due is none
}

// Takes up new series at once, and drops those that are gone.
pub fn Roster.enroll(edit self, names: [Text], now: Duration) {
  // A series that's removed and put back during its visit doesn't get a second visitor.
  claim every series: Text {
    if (old self).is_visiting(series) { @is_visiting(series) }
  }

  present = Set.of(names)
  @turns.retain((series, turn) => turn.due is none or present.has(series))
  for series in names {
    if not @turns.has(series) { @turns[series] = Turn { due: now } }
  }
}

// Returns the waiting series that's due first, and when.
pub fn Roster.first_due(self) -> (Text, Duration)? {
  claim if result is some((series, _)) { @turns.has(series) and not @is_visiting(series) }

  var first: (Text, Duration)? = none
  for series, turn in @turns {
    due = turn.due else continue
    if first is some((_, earlier)) and earlier <= due { continue }
    first = (series, due)
  }

  first
}

pub fn Roster.start_visit(edit self, now: Duration) -> Text? {
  // No series has two visits at once, which would each save their own ledger.
  claim if result is some(series) { not (old self).is_visiting(series) and @is_visiting(series) }

  (series, due) = try @first_due()
  if due > now { return none }
  edit turn = @turns.get(series) else panic("first_due returns a series in the roster")
  turn.due = none
  series
}

// However long a problem has lasted, the series is visited when its next change is due.
pub fn Roster.end_visit(
  edit self,
  series: Str,
  now: Duration,
  is_ok: Bool,
  next_change: Duration?,
) {
  edit turn = @turns.get(series) else panic("a series stays in the roster during its visit")
  pause = if is_ok { poll_interval } else { turn.retry_after }
  turn.due = now + min(pause, next_change else pause)
  turn.retry_after = if is_ok { first_retry } else { min(turn.retry_after * 2, slowest_retry) }
  if turn.is_new { @has_first_visits = true }
  if is_ok { turn.is_new = false }
}

// Returns true if a new series has been visited since this was last asked.
pub fn Roster.take_first_visits(edit self) -> Bool { replace(edit @has_first_visits, false) }
