// The fixed pool of frames that all the devices share, and the queues that are linked through it.
//
// A Frame has no Copy bound anywhere in this package, so it can only be moved in, lent and moved
// out.

pub type PoolSize = Int where 0 <= it < 1 << 32

// Where a frame is in the pool. The size goes with it, so that fitting frames into a burst doesn't
// have to touch the pool.
pub data Entry { slot: u32, size: u32 }

// While a frame is in a queue and isn't the last, `next` is the one behind it.
type Slot<Frame: Owned> { frame: Frame?, next: Entry }

// The first `room` items of `vacant` are the empty slots. They're a stack, so the slot that's
// filled next is the one likeliest to be in the cache.
pub type Pool<Frame: Owned> { slots: List<Slot<Frame>>, vacant: List<u32>, pub readonly room: Size }

// Frames in order of arrival. `first` and `last` only mean something if it isn't empty.
pub type Queue { first: Entry, last: u32, pub readonly size: Size }

pub const no_entry = Entry { slot: 0, size: 0 }

pub fn Queue.new() -> Queue { Queue { first: no_entry, last: 0, size: 0 } }

pub fn Pool.new(capacity: PoolSize) -> Pool<Frame> {
  Pool {
    slots: List.filled_by(capacity, _ => Slot<Frame> { frame: none, next: no_entry }),
    vacant: List.filled_by(capacity, i => u32(capacity - 1 - i)),
    room: capacity,
  }
}

pub fn Pool.store(edit self, size: u32, take frame: Frame) -> Entry {
  require @room > 0

  @room -= 1
  slot = @vacant[@room]
  @slots[slot].frame = frame
  Entry { slot, size }
}

pub fn Pool.frame(self, entry: Entry) -> read Frame {
  @slots[entry.slot].frame else panic("a frame was read after its release")
}

pub fn Pool.release(edit self, entry: Entry) -> Frame {
  frame = @slots[entry.slot].frame.take() else panic("a frame was released twice")
  @vacant[@room] = entry.slot
  @room += 1
  frame
}

pub fn Pool.push(edit self, edit queue: Queue, entry: Entry) {
  if queue.size == 0 { queue.first = entry } else { @slots[queue.last].next = entry }
  queue.last = entry.slot
  queue.size += 1
}

// Takes the oldest frame off the queue. It stays in the pool.
pub fn Pool.pop(self, edit queue: Queue) -> Entry? {
  if queue.size == 0 { return none }
  entry = queue.first
  queue.first = @slots[entry.slot].next
  queue.size -= 1
  entry
}
