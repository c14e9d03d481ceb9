// Keeps the count of running time going, by taking a reading every second.
//
// A tick saves nothing, but a store whose disk is failing refuses it all the same. The relay is
// still running then, so the next tick that gets through makes up for those that were missed.
import tasks
import ./state { database }
import ./uptime { Reading, Startup, Uptime }

pub const interval = 1s

pub data Ticker {
  last: Reading,          // The last reading that the ticker knows of.
  missed: Duration = 0s,  // How long the relay has run since then, with its ticks refused.
}

pub fn run() {
  var ticker = Ticker { last: Startup.first_reading() }
  loop {
    is_taken = ticker.try_tick()
    if is_taken { ticker.missed = 0s }
    ticker = ticker.following(database.state().uptime)

    fell_asleep = Clock.monotonic()
    if tasks.sleep(interval) is not :woke { return }
    if not is_taken {
      ticker.missed += uptime.running_part(Clock.monotonic() - fell_asleep).round_down(1ms)
    }
  }
}

// Returns false if the store refuses it.
fn Ticker.try_tick(self) -> Bool {
  state.change((draft, tx) => {
    tx.allow_when_full()
    @tick(edit draft.uptime, tx.now)
  }) catch _ {
    return false
  }

  true
}

// Takes a new reading, which includes the time that was missed.
pub fn Ticker.tick(self, edit count: Uptime, now: Moment) {
  claim if (old count).latest() is some(later) and later != @last {
    count.latest() == later.advance(now)
  }

  claim if @missed == 0s {
    count.latest() == ((old count).latest() else @last).advance(now)
  }

  Ticker { last, missed } = @following(count)
  count.set(Reading { at: last.at + missed, total: last.total + missed }.advance(now))
}

// Starts afresh if there's a later reading. A wait may have begun at that one, and it mustn't be
// credited with time that was missed before it began.
fn Ticker.following(self, count: Uptime) -> Ticker {
  if count.latest() is some(later) and later != @last { Ticker { last: later } } else { self }
}
