// Keeps track of each owner's connections. They never time out, so without a limit one key could
// take all the room that other owners need to object. They aren't in the store, since an owner has
// to be able to sign in whatever state the disk is in.
import tasks { Notify }
import ./access_keys { KeyHash }

const max_per_owner = 8

// One of an owner's connections, from when they sign in until it's dropped or replaced.
pub unique type Slot { key: KeyHash, id: Int, alarm: Notify } cleanup OwnerSlots.release(key, id)

pub fn occupy(key: KeyHash) -> Slot {
  alarm = Notify.new()
  Slot { key, id: OwnerSlots.occupy(key, alarm), alarm }
}

pub fn Slot.is_replaced(self) -> Bool { not OwnerSlots.has(@key, @id) }

pub fn Slot.wait_until_replaced(self) { _ = @alarm.wait_until(forever, () => @is_replaced()) }

// A task can only wait on one Notify, and the one that reads requests has to wait on the store's
// news. So it leaves that here before each read, to be woken by a replacement as well.
pub fn Slot.wake_when_replaced(self, news: Notify) { OwnerSlots.set_news(@key, @id, news) }

pub shared port OwnerSlots = Slots { occupy, release, has, set_news }

// A slot's id, and the two things to wake if it's replaced.
data Holder { id: Int, alarm: Notify, news: Notify? = none }

pub type Slots {
  holders: Map<KeyHash, List<Holder>> = Map(),  // Each owner's, oldest first.
  last_id: Int = 0,
}

pub fn Slots.new() -> Slots { Slots {} }

spec fn Slots.of(self, key: KeyHash) -> List<Holder> { @holders.get(key) else [] }

// Returns the new slot's id.
fn Slots.occupy(edit self, key: KeyHash, alarm: Notify) -> Int {
  // The newcomer always gets in, only the newest 8 stay, and no other key loses a connection.
  claim if (old self).of(key).size <= 8 {
    @of(key) == (old self).of(key).last_items(7) + [Holder { id: result, alarm }]
  }

  claim every other: KeyHash { other == key or @of(other) == (old self).of(other) }

  @last_id += 1
  edit own = @holders.get_or_insert(key, [])
  own.push(Holder { id: @last_id, alarm })
  if own.size > max_per_owner {
    oldest = own.remove(0)
    oldest.alarm.wake_all()
    if oldest.news is some(news) { news.wake_all() }
  }

  @last_id
}

fn Slots.release(edit self, key: KeyHash, id: Int) {
  edit own = @holders.get(key) else return
  own.retain(holder => holder.id != id)
  if own.is_empty() { _ = @holders.swap_remove(key) }
}

fn Slots.has(self, key: KeyHash, id: Int) -> Bool {
  @holders.get(key) is some(own) and own.any(holder => holder.id == id)
}

fn Slots.set_news(edit self, key: KeyHash, id: Int, news: Notify) {
  edit own = @holders.get(key) else return
  if edit own.first_where(holder => holder.id == id) is some(holder) { holder.news = news }
}
