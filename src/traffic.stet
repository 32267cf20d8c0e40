// The downloads that are under way. They may all be sharing one slow link, so their time limits
// stretch with their number. A batch is the downloads for one check of an episode.
import tasks

// How often a time limit looks at the traffic.
const tick = 1s

type Downloads { counts: Map<Int, Int> = Map(), last_batch: Int = 0 }

fn Downloads.new_batch(edit self) -> Int {
  @last_batch += 1
  @last_batch
}

fn Downloads.add(edit self, batch: Int) { @counts.increment(batch) }

fn Downloads.remove(edit self, batch: Int) {
  @counts[batch] = @count_of(batch) - 1
  @counts.retain((_, count) => count > 0)
}

fn Downloads.count_of(self, batch: Int) -> Int {
  @counts.get(batch) else panic("a batch is counted while it has a download")
}

fn Downloads.batches(self) -> Int { @counts.size }

// Returns how many times longer this batch may take than it would alone. The others count double,
// since a link is seldom shared quite evenly.
fn Downloads.slowdown(self, batch: Int) -> Int {
  own = @count_of(batch)
  others = @counts.values().sum() - own
  1 + (2 * others).ceil_div(own)
}

shared port Traffic = Downloads { new_batch, add, remove, batches, slowdown }

default Traffic = Downloads {}

pub fn new_batch() -> Int { Traffic.new_batch() }

// This is part of the traffic until it's dropped.
pub unique type Download { batch: Int } cleanup Traffic.remove(batch)

pub fn start_download(batch: Int) -> Download {
  Traffic.add(batch)
  Download { batch }
}

// Waits until the download has had as much of the link as it would get in this time, if its batch
// were alone.
pub fn Download.wait_out_share(self, time: Duration) {
  var left = time
  while left > 0s and tasks.sleep(tick) is :woke { left -= tick / Traffic.slowdown(@batch) }
}

// Waits this long for each batch, since they may all have their turns between two of one's pieces.
pub fn wait_out_turns(time: Duration) {
  var waited = 0s, batches = Traffic.batches()
  while waited < time * batches and tasks.sleep(tick) is :woke {
    waited += tick
    batches = max(batches, Traffic.batches())
  }
}
