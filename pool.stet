// The fixed pool of frames that all the devices share.
//
// A Frame has no Copy bound anywhere in this package, so it can only be moved in, lent and moved
// out.

pub type PoolSize = Int where 0 <= it < 1 << 32

// Where a frame is in the pool. The size goes with it, so that fitting frames into a burst doesn't
// have to touch the pool.
pub data Entry { slot: u32, size: u32 }

// The first `room` items of `vacant` are the empty slots. They're a stack, so the slot that's
// filled next is the one likeliest to be in the cache.
pub type Pool<Frame: Owned> { slots: List<Frame?>, vacant: List<u32>, pub readonly room: Size }

pub const no_entry = Entry { slot: 0, size: 0 }

pub fn Pool.new(capacity: PoolSize) -> Pool<Frame> {
  Pool {
    slots: List<Frame?>.filled_by(capacity, _ => none),
    vacant: List.filled_by(capacity, i => u32(capacity - 1 - i)),
    room: capacity,
  }
}

pub fn Pool.store(edit self, size: u32, take frame: Frame) -> Entry {
  require @room > 0

  @room -= 1
  slot = @vacant[@room]
  @slots[slot] = frame
  Entry { slot, size }
}

pub fn Pool.frame(self, entry: Entry) -> read Frame {
  @slots[entry.slot] else panic("a frame was read after its release")
}

pub fn Pool.release(edit self, entry: Entry) -> Frame {
  frame = @slots[entry.slot].take() else panic("a frame was released twice")
  @vacant[@room] = entry.slot
  @room += 1
  frame
}
