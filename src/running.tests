// A helper for tests that work on a State, with no timers to keep its count.
import ./state { State }

// Has the relay run without a break until `now`.
pub fn run_until(edit state: State, now: Moment) {
  latest = state.uptime.latest() else state.uptime.read(now)
  state.uptime.tick(latest, now - latest.at, now)
}
