// Serves a caller who has signed in: it answers their requests, and sends them what's new.
import error
import tasks
import server/listener { Connection }
import ./access_keys
import ./attempts { Party }
import ./callers { Caller, has_key }
import ./calls
import ./notices { Board }
import ./owner_slots { Slot }
import ./protocol { max_line_size, text_of }
import ./refusal { Refusal }
import ./requests
import ./state { State, database }
import ./switchboard { Session, Switchboard }

// How long a client that has lost its place has to read its last lines. If one that had stopped
// reading could linger, a single key could fill the relay with those.
pub const time_to_leave = 2s

// Friends and claimants have a place on the switchboard for as long as they're connected.
unique type Presence { session: Session, side: Party } cleanup hang_up(session)

fn pick_up(caller: Caller) -> Presence? {
  (key, side) = try caller.as_party()
  presence = Presence { session: Session { key, id: access_keys.generate() }, side }
  state.change((draft, tx) => {
    tx.allow_when_full()
    draft.switchboard.connect(presence.session)
  })

  presence
}

fn hang_up(session: Session) {
  state.change((draft, tx) => {
    tx.allow_when_full()
    draft.switchboard.disconnect(session)
  }) catch e {
    Log.line("can't record that a caller has hung up: {e}")
  }
}

pub fn serve(edit connection: Connection, caller: Caller, welcome: Str, first_origin: Moment) {
  // Notices are only worked out for this caller, and only while their key is good.
  claim before notices.board(saved, reader, _) { reader == caller and has_key(caller, saved) }
  claim before requests.answer(_, _, asker, _) { asker == caller }

  // Only this caller's own inbox is read out to them.
  claim before deliver_messages(_, present) {
    match caller {
      :friend(_, _, key) => present.session.key == key and present.side is :friend
      :claimant(_, ticket) => present.session.key == ticket and present.side is :claimant
      :team(_) | :owner(_, _) => false
    }
  }

  presence = pick_up(caller)
  slot: Slot? = if caller is :owner(_, key) { owner_slots.occupy(key) } else { none }
  connection.send("{welcome}\n")
  tasks.cancel_when(
    () => attend(edit connection, caller, presence, slot, first_origin),
    () => {
      if slot is some(own) {
        own.wait_until_replaced()
      } else {
        wait_until_dismissed(caller, presence)
      }

      _ = tasks.sleep(time_to_leave)
    },
  )
}

fn wait_until_dismissed(caller: Caller, presence: Presence?) {
  while not is_dismissed(database.state(), caller, presence) {
    news = database.watch(saved => is_dismissed(saved, caller, presence)) catch _ {
      panic("the tables are in memory")
    }

    if not news.key.wait_until(forever, () => news.is_due()) { return }
  }
}

fn is_dismissed(saved: State, caller: Caller, presence: Presence?) -> Bool {
  not caller.is_valid(saved)
    or caller.is_finished(saved)
    or (presence is some(present) and saved.switchboard.undelivered(present.session) is none)
}

fn attend(
  edit connection: Connection,
  caller: Caller,
  presence: Presence?,
  slot: Slot?,
  first_origin: Moment,
) {
  var shown = Board()
  loop {
    is_last = send_notices(edit connection, caller, edit shown, first_origin)
    if presence is some(present) { deliver_messages(edit connection, present) }
    if is_replaced(slot) { fail Refusal.replaced }
    if is_last { return connection.flush() }

    news = database.watch(saved => {
      not caller.is_valid(saved)
        or board_for(saved, caller, first_origin) != shown
        or (presence is some(present) and saved.switchboard.undelivered(present.session) != [])
    })

    if slot is some(own) { own.wake_when_replaced(news.key) }
    connection.mark_idle()
    line = connection.read_line_or(
      max_line_size,
      news.key,
      () => news.is_due() or is_replaced(slot),
    ) else continue
    reply = respond(caller, line) catch Refusal(reason) {
      if reason is :denied { fail reason }
      "ERR {reason.name}"
    }

    connection.send("{reply}\n")
  }
}

// A store that has refused every change since the relay started has no origin of its own.
fn board_for(saved: State, caller: Caller, first_origin: Moment) -> Board {
  notices.board(saved, caller, saved.uptime.origin() else first_origin)
}

fn is_replaced(slot: Slot?) -> Bool { slot is some(own) and own.is_replaced() }

// Returns true if there will be no more.
fn send_notices(
  edit connection: Connection,
  caller: Caller,
  edit shown: Board,
  first_origin: Moment,
) -> Bool {
  saved = database.state()
  caller.check(saved)
  current = board_for(saved, caller, first_origin)
  is_last = caller.is_finished(saved)
  connection.send(notices.changes(shown, current))
  shown = current
  is_last
}

fn deliver_messages(edit connection: Connection, presence: Presence) {
  claim before Switchboard.undelivered(_, session) { session == presence.session }

  // A delivery is only recorded for what was in that inbox, and once it has been written out.
  claim before calls.confirm_delivery(_, _, side, delivered, _) {
    side == presence.side
      and Connection.flush returned _
      and any Switchboard.undelivered(_, _) returned waiting { waiting == delivered }
  }

  messages = database.state().switchboard.undelivered(presence.session) else fail Refusal.replaced
  if messages.is_empty() { return }
  for message in messages {
    number = calls.number_for(presence.side, message.attempt, message.seat)
    connection.send("* FROM {number} {message.text}\n")
  }

  connection.flush()
  state.change(
    (draft, tx) => calls.confirm_delivery(
      edit draft,
      presence.session,
      presence.side,
      messages,
      tx.now,
    )
  ) catch error.Error { status: 507, .. } {
    // The store is too full to count these messages, but a friend may still need to give a verdict.
    state.change((draft, tx) => {
      tx.allow_when_full()
      draft.switchboard.remove_oldest(presence.session, messages.size)
    })
  }
}

fn respond(caller: Caller, line: [u8]) -> Text {
  request = text_of(line)
  state.change((draft, tx) => requests.answer(edit draft, edit tx, caller, request))
}
