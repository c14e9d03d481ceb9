// Keeps track of each owner's connections. They never time out, so without a limit one key could
// take all the room that other owners need to object. They aren't in the store, since an owner has
// to be able to sign in whatever state the disk is in.
import tasks { Notify }
import ./access_keys { KeyHash }

const max_per_owner = 8

// One of an owner's connections, from when they sign in until it's dropped or replaced.
pub unique type Line { key: KeyHash, id: Notify } cleanup OwnerLines.disconnect(key, id)

pub fn open(key: KeyHash) -> Line {
  line = Line { key, id: Notify.new() }
  OwnerLines.connect(key, line.id)
  line
}

pub fn Line.is_replaced(self) -> Bool { not OwnerLines.has(@key, @id) }

pub fn Line.wait_until_replaced(self) { _ = @id.wait_until(forever, () => @is_replaced()) }

// For a task that's waiting on something else. Only the latest alarm is kept.
pub fn Line.wake_when_replaced(self, alarm: Notify) { OwnerLines.set_alarm(@id, alarm) }

pub shared port OwnerLines = Lines { connect, disconnect, has, set_alarm }

pub type Lines {
  ids: Map<KeyHash, List<Notify>> = Map(),  // Each owner's, oldest first.
  alarms: Map<Notify, Notify> = Map(),
}

pub fn Lines.new() -> Lines { Lines {} }

spec fn Lines.of(self, key: KeyHash) -> List<Notify> { @ids.get(key) else [] }

fn Lines.connect(edit self, key: KeyHash, id: Notify) {
  // The newcomer always gets in, only the newest 8 stay, and no other key loses a connection.
  claim if (old self).of(key).size <= 8 { @of(key) == (old self).of(key).last_items(7) + [id] }
  claim every other: KeyHash { other == key or @of(other) == (old self).of(other) }

  edit own = @ids.get_or_insert(key, [])
  own.push(id)
  if own.size <= max_per_owner { return }

  oldest = own.remove(0)
  oldest.wake_all()
  if @alarms.get(oldest) is some(alarm) { alarm.wake_all() }
}

fn Lines.disconnect(edit self, key: KeyHash, id: Notify) {
  _ = @alarms.swap_remove(id)
  edit own = @ids.get(key) else return
  own.retain(each => each != id)
  if own.is_empty() { _ = @ids.swap_remove(key) }
}

fn Lines.has(self, key: KeyHash, id: Notify) -> Bool { @ids.get(key) is some(own) and own.has(id) }

fn Lines.set_alarm(edit self, id: Notify, alarm: Notify) { @alarms[id] = alarm }
