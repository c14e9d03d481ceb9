// Keeps track of when the relay was down, since the owner can't object then.
import server/store

// It begins when the relay was last known to be running, which may be a little before it stopped.
pub data Outage { from: Moment, until: Moment }

// Returns how much of the time from `since` on was lost to these outages.
pub fn downtime(outages: [Outage], since: Moment) -> Duration {
  claim result >= 0s

  var total = 0s
  for outage in outages { total += max(outage.until - max(outage.from, since), 0s) }

  total
}

data Record { last_running: Moment, outages: List<Outage> }

const only_row = 0

pub type Uptime { records: store.Table<Int, Record> = store.Table() }

pub Uptime is store.Tables

pub fn Uptime.new() -> Uptime { Uptime {} }

// Returns the outages since the oldest wait began, for a relay that's starting now. If there's no
// telling how long the last one was, no wait has had any time yet.
pub fn Uptime.outages(self, oldest_wait: Moment, now: Moment) -> List<Outage> {
  match @records.get(only_row) {
    some(record) if record.last_running <= now => record.outages.filter(
      outage => outage.until > oldest_wait
    ) + [Outage { from: record.last_running, until: now }]
    else => [Outage { from: oldest_wait, until: now }]
  }
}

// If this is never saved, the next start takes all the time since the last record for one outage.
pub fn Uptime.record(edit self, outages: [Outage], now: Moment) {
  @records.put(only_row, Record { last_running: now, outages })
}
