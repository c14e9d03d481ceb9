// What a caller holds for as long as they're connected, and when they lose it.
import tasks
import ./access_keys { KeyHash }
import ./attempts { Party }
import ./callers { Caller }
import ./owner_slots { Slot }
import ./refusal { Refusal }
import ./state { State, database }
import ./switchboard { Message, Session }

// How long a client that has lost its place has to read its last lines. If one that had stopped
// reading could linger, a single key could fill the relay with those.
pub const time_to_leave = 2s

pub type Place =
  | team             // A member may have any number of connections.
  | owner(Slot)      // It's one of 8, which are kept outside the store.
  | party(Presence)  // A friend or a claimant has one, with an inbox on the switchboard.

pub unique type Presence { pub readonly session: Session, pub readonly side: Party }
  cleanup hang_up(session)

// This may replace an older connection with the same key.
pub fn occupy(caller: Caller) -> Place {
  match caller {
    :team(_) => :team
    :owner(_, key) => :owner(owner_slots.occupy(key))
    :friend(_, _, key) => :party(pick_up(key, :friend))
    :claimant(_, ticket) => :party(pick_up(ticket, :claimant))
  }
}

// Fails if a newer connection has taken this place. Otherwise returns the messages waiting there.
pub fn Place.collect(self) -> List<Message> {
  match self {
    :team => []
    :owner(slot) => if slot.is_replaced() { fail Refusal.replaced } else { [] }
    :party(presence) => presence.inbox(database.state()) else fail Refusal.replaced
  }
}

// Returns when the connection has to be closed, whether or not its client is reading. One that is
// reading will have been told why by then.
pub fn Place.wait_for_cut_off(self, caller: Caller) {
  match self {
    :team => _ = tasks.sleep(forever)

    // An owner who is signed out, and isn't reading, is left to the listener's write timeout.
    :owner(slot) => slot.wait_until_replaced()
    :party(presence) => wait_until(
      saved => not caller.is_valid(saved)
        or caller.is_finished(saved)
        or presence.inbox(saved) is none
    )
  }

  _ = tasks.sleep(time_to_leave)
}

fn wait_until(is_so: pure fn(State) -> Bool) {
  while not is_so(database.state()) {
    news = database.watch(saved => is_so(saved)) catch _ { panic("the tables are in memory") }
    if not news.key.wait_until(forever, () => news.is_due()) { return }
  }
}

// Returns none once it has been replaced.
pub fn Presence.inbox(self, saved: State) -> List<Message>? {
  saved.switchboard.undelivered(@session)
}

fn pick_up(key: KeyHash, side: Party) -> Presence {
  presence = Presence { session: Session { key, id: access_keys.generate() }, side }
  state.change((draft, tx) => {
    tx.allow_when_full()
    draft.switchboard.connect(presence.session)
  })

  presence
}

fn hang_up(session: Session) {
  state.change((draft, tx) => {
    tx.allow_when_full()
    draft.switchboard.disconnect(session)
  }) catch e {
    Log.line("can't record that a caller has hung up: {e}")
  }
}
