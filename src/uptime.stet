// Keeps track of when the relay was down, since the owner can't object then.
import server/store

// It begins when the relay was last known to be running, which may be a little before it stopped.
pub data Outage { from: Moment, until: Moment }

// Returns how much of the time from `since` on was lost to these outages.
pub fn downtime(outages: [Outage], since: Moment) -> Duration {
  claim result >= 0s

  var total = 0s
  for outage in outages { total += max(outage.until - max(outage.from, since), 0s) }

  total
}

data Record { last_running: Moment, outages: List<Outage> }

// Each table has at most this one row.
const only_row = 0

// The outages are worked out in memory at each start, so they count even if the disk is full. If
// they're never saved, the next start takes all the time since `last_running` for one outage.
pub type Uptime {
  saved: store.Table<Int, Record> = store.Table(),
  current: store.Table<Int, List<Outage>, store.Unsaved> = store.Table(),
}

pub Uptime is store.Tables

pub fn Uptime.new() -> Uptime { Uptime {} }

pub fn Uptime.outages(self) -> List<Outage> { @current.get(only_row) else [] }

// Notes the outage that has just ended, and forgets those from before the oldest wait began. If
// there's no telling how long it was, no wait has had any time yet.
pub fn Uptime.note_start(edit self, oldest_wait: Moment, now: Moment) {
  outages: List<Outage> = match @saved.get(only_row) {
    some(record) if record.last_running <= now => record.outages.filter(
      outage => outage.until > oldest_wait
    ) + [Outage { from: record.last_running, until: now }]
    else => [Outage { from: oldest_wait, until: now }]
  }

  @current.put(only_row, outages)
}

pub fn Uptime.note_running(edit self, now: Moment) {
  @saved.put(only_row, Record { last_running: now, outages: @outages() })
}
