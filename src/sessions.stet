// Serves a caller who has signed in: it answers their requests, and sends them what's new.
import error
import tasks
import server/listener { Connection }
import server/saved_state { Watch }
import ./callers { Caller, has_key }
import ./calls
import ./notices { Board }
import ./places { Place, Presence }
import ./protocol { max_line_size, text_of }
import ./refusal { Refusal }
import ./requests
import ./state { State, database }
import ./switchboard { Message, Switchboard }

pub fn serve(edit connection: Connection, caller: Caller, welcome: Str) {
  // Notices are only worked out for this caller, and only while their key is good.
  claim before notices.board(saved, reader, _) { reader == caller and has_key(caller, saved) }
  claim before requests.answer(_, _, asker, _) { asker == caller }

  // Only this caller's own inbox is read out to them.
  claim before deliver_messages(_, present, _) {
    match caller {
      :friend(_, _, key) => present.session.key == key and present.side is :friend
      :claimant(_, ticket) => present.session.key == ticket and present.side is :claimant
      :team(_) | :owner(_, _) => false
    }
  }

  place = places.occupy(caller)
  connection.send("{welcome}\n")
  tasks.cancel_when(
    () => attend(edit connection, caller, place),
    () => place.wait_for_cut_off(caller),
  )
}

// Ends when the caller's key is no longer good, when a newer connection has taken their place, or
// when a claimant has been told that the attempt has ended.
fn attend(edit connection: Connection, caller: Caller, place: Place) {
  // What's delivered is what was waiting in this place's own inbox.
  claim before deliver_messages(_, presence, messages) {
    any Switchboard.undelivered(_, session) returned waiting {
      session == presence.session and waiting == messages
    }
  }

  var shown = Board()
  loop {
    is_last = send_notices(edit connection, caller, edit shown)
    messages = place.collect()
    if place is :party(presence) { deliver_messages(edit connection, presence, messages) }
    if is_last { return connection.flush() }

    news = database.watch(saved => {
      not caller.is_valid(saved)
        or board_for(saved, caller) != shown
        or (place is :party(presence) and presence.inbox(saved) != [])
    })

    line = read_line_or_news(edit connection, place, news) else continue
    reply = respond(caller, line) catch Refusal(reason) {
      if reason is :denied { fail reason }
      "ERR {reason.name}"
    }

    connection.send("{reply}\n")
  }
}

// Returns none if there's news first. An owner's slot isn't in the store, so it's watched apart.
fn read_line_or_news(edit connection: Connection, place: Place, news: Watch) -> List<u8>? {
  if place is :owner(slot) { slot.wake_when_replaced(news.key) }
  connection.mark_idle()
  connection.read_line_or(
    max_line_size,
    news.key,
    () => news.is_due() or (place is :owner(slot) and slot.is_replaced()),
  )
}

fn board_for(saved: State, caller: Caller) -> Board {
  notices.board(saved, caller, saved.uptime.origin_at_last_reading())
}

// Returns true if there will be no more.
fn send_notices(edit connection: Connection, caller: Caller, edit shown: Board) -> Bool {
  saved = database.state()
  caller.check(saved)
  current = board_for(saved, caller)
  is_last = caller.is_finished(saved)
  connection.send(notices.changes(shown, current))
  shown = current
  is_last
}

fn deliver_messages(edit connection: Connection, presence: Presence, messages: [Message]) {
  // A delivery is only recorded for those messages, and once they have been written out.
  claim before calls.confirm_delivery(_, _, side, delivered, _) {
    side == presence.side and Connection.flush returned _ and delivered == messages
  }

  if messages.is_empty() { return }
  for message in messages {
    number = calls.number_for(presence.side, message.attempt, message.seat)
    connection.send("* FROM {number} {message.text}\n")
  }

  connection.flush()
  state.change(
    (draft, tx) => calls.confirm_delivery(
      edit draft,
      presence.session,
      presence.side,
      messages,
      tx.now,
    )
  ) catch error.Error { status: 507, .. } {
    // The store is too full to count these messages, but a friend may still need to give a verdict.
    state.change((draft, tx) => {
      tx.allow_when_full()
      draft.switchboard.remove_oldest(presence.session, messages.size)
    })
  }
}

fn respond(caller: Caller, line: [u8]) -> Text {
  request = text_of(line)
  state.change((draft, tx) => requests.answer(edit draft, edit tx, caller, request))
}
