// Counts how long the relay has been running, since that's when an owner can object. Waits are
// measured by this count, and not by the machine's clock. ticker.stet keeps it going.
import server/store
import ./older_data { OldDowntime }

// The relay looks at the clock every second. If it finds that more than this has passed, it was
// paused or the clock was set forward.
const longest_gap = 1m

// Returns how much of the time between two looks at a clock counts as running.
pub fn running_part(gap: Duration) -> Duration {
  if 0s <= gap <= longest_gap { gap } else { 0s }
}

// The relay had run for `total`, over all of its starts, when its clock said `at`.
pub data Reading { at: Moment, total: Duration }

pub fn Reading.advance(self, now: Moment) -> Reading {
  // It keeps step with a steady clock, and never goes back.
  claim result.at == now and result.total >= @total
  claim if @at <= now <= @at + 1m { result.total == @total + (now - @at) }

  // A pause, or a clock that's set forward by over a minute or back at all, adds nothing.
  claim if now > @at + 1m or now < @at { result.total == @total }

  Reading { at: now, total: @total + running_part(now - @at) }
}

// Returns when the count would have been 0, had the relay never stopped and its clock never been
// set. Adding a total to this gives the time at which the count will reach it.
pub fn Reading.origin(self) -> Moment { @at - @total }

// The reading that was taken as the relay started. It isn't in the store, since a store whose disk
// is failing may have refused every change since then.
pub port Startup {
  first_reading() pure -> Reading
}

pub Reading is Startup {
  fn first_reading(self) -> Reading { self }
}

const only_row = 0

pub type Uptime {
  readings: store.Table<Int, Reading, store.Unsaved> = store.Table(),
  origins: store.Table<Int, Moment, store.Unsaved> = store.Table(),  // Notices watch just this.
  totals: store.Table<Int, Duration> = store.Table(),  // The next start counts on from this.
  old_downtime: store.Table<Int, OldDowntime> = store.Table(),  // Only older stores have a row.
}

pub Uptime is store.Tables { old_downtime as "records" }

pub fn Uptime.new() -> Uptime { Uptime {} }

// Returns none until the store has taken a reading since the relay started.
pub fn Uptime.latest(self) -> Reading? { @readings.get(only_row) }

pub fn Uptime.saved_total(self) -> Duration { @totals.get(only_row) else 0s }

pub fn Uptime.read(self, now: Moment) -> Reading {
  // However long the relay was down, and whatever its clock says now, that adds nothing.
  claim if @latest() is none { result.total == @saved_total() }
  claim if @latest() is some(reading) { result == reading.advance(now) }

  (@latest() else Reading { at: now, total: @saved_total() }).advance(now)
}

// A reply gives a wait's end by the clock as it is now.
pub fn Uptime.origin_at(self, now: Moment) -> Moment { @read(now).origin() }

// Notices give it as of the last reading, which only differs for a second after a pause or a clock
// change. If they read the clock, every connection would have to work them out again at each tick.
pub fn Uptime.origin_at_last_reading(self) -> Moment {
  @origins.get(only_row) else Startup.first_reading().origin()
}

// If this is never saved, the next start takes all the time since the last one for an outage.
pub fn Uptime.save(edit self) {
  if @latest() is some(reading) { @totals.put(only_row, reading.total) }
}

// The count must never go back to before a wait's beginning, even after a crash.
pub fn Uptime.begin_wait(edit self, now: Moment) {
  claim @latest() == (old self).read(now) and @saved_total() == (old self).read(now).total

  @set(@read(now))
  @save()
}

pub fn Uptime.set(edit self, reading: Reading) {
  @readings.put(only_row, reading)
  if @origins.get(only_row) != reading.origin() { @origins.put(only_row, reading.origin()) }
}

pub fn Uptime.take_old_downtime(edit self) -> OldDowntime? {
  downtime = try @old_downtime.get(only_row)
  @old_downtime.remove(only_row)
  downtime
}
