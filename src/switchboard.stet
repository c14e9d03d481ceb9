// Carries messages between a claimant and each friend. They're only ever in memory, and no other
// module can read an inbox without the session that it belongs to.
import server/store
import ./access_keys { KeyHash }
import ./circles { Seat }
import ./refusal { Refusal }
import ./words { AttemptId, Speech }

// This is for each call, so that one claimant can't crowd out another.
const max_undelivered = 16

pub data Message { attempt: AttemptId, seat: Seat, text: Speech }

// One connection of the friend or claimant who has this key.
pub data Session { key: KeyHash, id: Text }

data Inbox { session_id: Text, messages: List<Message> = [] }

pub type Switchboard { inboxes: store.Table<[u8; 32], Inbox, store.Unsaved> = store.Table() }

pub Switchboard is store.Tables

pub fn Switchboard.new() -> Switchboard { Switchboard {} }

// The messages that are waiting for whoever has this key, or none if they aren't connected.
pub spec fn Switchboard.inbox(self, key: KeyHash) -> List<Message>? {
  @inboxes.row(key.digest)?.messages
}

pub spec fn Switchboard.differs_only_at(self, before: Switchboard, key: KeyHash?) -> Bool {
  every other: KeyHash { key == other or @inbox(other) == before.inbox(other) }
}

// Whether the only difference is that this message has been added to this key's inbox.
pub spec fn Switchboard.has_posted(
  self,
  before: Switchboard,
  to: KeyHash?,
  message: Message,
) -> Bool {
  to is some(key)
    and before.inbox(key) is some(earlier)
    and @inbox(key) is some(messages)
    and messages == earlier + [message]
    and @differs_only_at(before, key)
}

// This replaces any earlier session with the same key, whose connection may have died silently.
pub fn Switchboard.connect(edit self, session: Session) {
  claim @inbox(session.key) == some([]) and @differs_only_at(old self, session.key)

  @inboxes.put(session.key.digest, Inbox { session_id: session.id })
}

pub fn Switchboard.disconnect(edit self, session: Session) {
  claim @differs_only_at(old self, session.key)

  if @undelivered(session) is not none { @inboxes.remove(session.key.digest) }
}

pub fn Switchboard.is_connected(self, key: KeyHash?) -> Bool {
  key is some(hash) and @inboxes.has(hash.digest)
}

pub fn Switchboard.post(edit self, to: KeyHash?, take message: Message) {
  claim if succeeds { @has_posted(old self, to, message) } else { @differs_only_at(old self, none) }

  key = to else fail Refusal.away
  var inbox = @inboxes.get(key.digest) else fail Refusal.away
  backlog =
    inbox.messages.count(other => other.attempt == message.attempt and other.seat == message.seat)
  if backlog >= max_undelivered { fail Refusal.later }
  inbox.messages.push(message)
  @inboxes.put(key.digest, inbox)
}

// Returns none if the session has been replaced.
pub fn Switchboard.undelivered(self, session: Session) -> List<Message>? {
  claim result is none or result == @inbox(session.key)

  inbox = try @inboxes.get(session.key.digest)
  if inbox.session_id == session.id { inbox.messages } else { none }
}

pub fn Switchboard.remove_oldest(edit self, session: Session, count: Size) {
  claim @differs_only_at(old self, session.key)

  if @undelivered(session) is none { fail Refusal.replaced }
  _ = @inboxes.update(session.key.digest, inbox => inbox.messages.remove_range(0, count))
}
