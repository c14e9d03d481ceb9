// Carries messages between a claimant and each friend. They're only ever in memory, and no other
// module can read an inbox without the session that it belongs to.
import server/store
import ./access_keys { KeyHash }
import ./circles { Seat }
import ./refusal { Refusal }
import ./words { AttemptId, Speech }

// This is for each call, so that one claimant can't crowd out another.
const max_undelivered = 16

pub data Message { attempt: AttemptId, seat: Seat, text: Speech }

// One connection of the friend or claimant who has this key.
pub data Session { key: KeyHash, id: Text }

data Inbox { session_id: Text, messages: List<Message> = [] }

pub type Switchboard { inboxes: store.Table<[u8; 32], Inbox, store.Unsaved> = store.Table() }

pub Switchboard is store.Tables

pub fn Switchboard.new() -> Switchboard { Switchboard {} }

// This replaces any earlier session with the same key, whose connection may have died silently.
pub fn Switchboard.connect(edit self, session: Session) {
  @inboxes.put(session.key.digest, Inbox { session_id: session.id })
}

pub fn Switchboard.disconnect(edit self, session: Session) {
  if @undelivered(session) is not none { @inboxes.remove(session.key.digest) }
}

pub fn Switchboard.is_connected(self, key: KeyHash?) -> Bool {
  key is some(hash) and @inboxes.has(hash.digest)
}

pub fn Switchboard.post(edit self, to: KeyHash?, take message: Message) {
  key = to else fail Refusal.away
  edit inbox = @inboxes.get_to_edit(key.digest) else fail Refusal.away
  backlog =
    inbox.messages.count(other => other.attempt == message.attempt and other.seat == message.seat)
  if backlog >= max_undelivered { fail Refusal.later }
  inbox.messages.push(message)
}

// Returns none if the session has been replaced.
pub fn Switchboard.undelivered(self, session: Session) -> List<Message>? {
  inbox = try @inboxes.get(session.key.digest)
  if inbox.session_id == session.id { inbox.messages } else { none }
}

pub fn Switchboard.remove_oldest(edit self, session: Session, count: Size) {
  if @undelivered(session) is none { fail Refusal.replaced }
  _ = @inboxes.update(session.key.digest, inbox => inbox.messages.remove_range(0, count))
}
