// The fixed pool of frames that all the devices share.
//
// A Frame has no Copy bound anywhere in this package, so it can only be moved in, lent and moved
// out.

pub type PoolSize = Int where 0 <= it < 1 << 32

// Where a frame is in the pool. The size goes with it, so that fitting frames into a burst doesn't
// have to touch the pool.
pub data Entry { slot: u32, size: u32 }

// The first `room` items of `vacant` are the empty slots. They're a stack, so the slot that's
// filled next is the one likeliest to be in the cache.
pub type Pool<Frame: Owned> {
  slots: List<Frame?>,
  vacant: List<u32>,
  pub readonly room: Size,
  pub readonly now: Duration,

  // When each slot's frame was stored, if it's timed. In a large pool, writing this for every frame
  // would cost each a cache miss, and putting it in an Entry would double the windows and backlogs.
  stored_at: List<Duration>,

  // For each device's index, what it stored under each sequence number, or none once that's gone.
  pub readonly ledger: ProofOnly<List<List<Stored<Frame>?>>>,
  owners: ProofOnly<List<Owner>>,  // For each slot that's filled.
}
  claim @room <= @slots.size and @vacant.size == @slots.size and @owners.size == @slots.size
  claim @slots.size < 1 << 32
  claim every j in 0..@room {
    @slots.get(@vacant[j]) is some(none) and every i in 0..j { @vacant[i] != @vacant[j] }
  }
  // Each frame in the ledger is in its slot, and nothing else owns that slot.
  claim every index, frames in @ledger {
    every sequence, item in frames {
      if item is some(stored) {
        identical(@slots.get(stored.entry.slot), some(some(stored.frame)))
          and @owners[stored.entry.slot] == Owner { index, sequence }
      }
    }
  }
  // No slot is filled without an owner, and none is lost.
  claim every slot, owner in @owners {
    if @slots[slot] is not none {
      @ledger.get(owner.index) is some(frames)
        and frames.get(owner.sequence) is some(some(stored))
        and stored.entry.slot == slot
    }
  }
  claim @room + @ledger.sum(frames => count_held(frames)) == @slots.size
  // A timed frame's slot has its time, and no frame was stored later than a newer one.
  claim @now >= 0s and @stored_at.size == @slots.size
  claim every frames in @ledger {
    every item in frames {
      if item is some(stored) {
        0s <= stored.queued_at <= @now
          and if stored.is_timed { @stored_at.get(stored.entry.slot) == stored.queued_at }
      }
    }
  }
  claim every frames in @ledger { are_in_time_order(frames) }

pub const no_entry = Entry { slot: 0, size: 0 }

// The count of devices is only for the ledger.
pub fn Pool.new(capacity: PoolSize, _device_count: Size) -> Pool<Frame> {
  claim result.room == capacity
    and result.capacity() == capacity
    and result.ledger.size == _device_count
    and result.now == 0s
  claim every frames in result.ledger { frames.size == 0 }

  Pool {
    slots: resident_slots<Frame>(capacity),
    vacant: List.filled_by(capacity, i => u32(capacity - 1 - i)),
    room: capacity,
    now: 0s,
    stored_at: List.filled(capacity, -1us),  // The system may not supply zeros until they're used.
    ledger: proof_only(range_list(0, _device_count).map(_ => no_frames<Frame>())),
    owners: proof_only(range_list(0, capacity).map(_ => Owner { index: 0, sequence: 0 })),
  }
}

// Returns empty slots whose memory has all been written, since the system may not supply a page
// until then. Storing none only writes a tag, which misses most of a large frame's pages, but
// moving a slot writes all of it. test/memory.sh checks that the compiler keeps these moves.
fn resident_slots<Frame: Owned>(count: PoolSize) -> List<Frame?> {
  claim result.size == count and every slot in result { slot is none }

  // Reversing an odd number would leave the middle one where it is.
  var slots = List<Frame?>.filled_by(count.round_up(2), _ => none)
  slots.reverse()
  slots.truncate(count)
  slots
}

internal fn Pool.set_time(edit self, now: Duration) {
  proved require now >= @now
  claim @now == now and identical(@ledger, old @ledger) and @capacity() == (old self).capacity()

  @now = now
}

// Stores the next frame of the device that has this index.
internal fn Pool.store(
  edit self,
  _index: Size,
  size: u32,
  take frame: Frame,
  is_timed: Bool,
) -> Entry {
  spec before = (old @ledger)[_index]
  require @room > 0
  proved require _index < @ledger.size
  claim result.size == size and @capacity() == (old self).capacity()
  claim identical(
    @ledger,
    (old @ledger).with_item_at(
      _index,
      before + [some(Stored { entry: result, frame, queued_at: @now, is_timed })],
    ),
  )

  @room -= 1
  slot = @vacant[@room]
  spec stored = Stored { entry: Entry { slot, size }, frame, queued_at: @now, is_timed }
  @ledger = proof_only(@ledger.with_item_at(_index, before + [some(stored)]))
  @owners = proof_only(@owners.with_item_at(slot, Owner { index: _index, sequence: before.size }))
  @slots[slot] = frame
  if is_timed { @stored_at[slot] = @now }
  Entry { slot, size }
}

internal fn Pool.frame(self, entry: Entry, _owner: ProofOnly<Owner>) -> read Frame {
  proved require @has(_owner, entry)
  claim @ledger[_owner.index][_owner.sequence] is some(stored) and identical(result, stored.frame)

  @slots[entry.slot] else never
}

// When a frame that's timed was stored.
internal fn Pool.time_of(self, entry: Entry, _owner: ProofOnly<Owner>) -> Duration {
  proved require @has(_owner, entry)
  claim @ledger[_owner.index][_owner.sequence] is some(stored)
    and if stored.is_timed { result == stored.queued_at }

  @stored_at[entry.slot]
}

internal fn Pool.release(edit self, entry: Entry, owner: ProofOnly<Owner>) -> Frame {
  spec before = (old @ledger)[owner.index]
  proved require @has(owner, entry)
  claim before[owner.sequence] is some(stored) and identical(result, stored.frame)
  claim identical(
    @ledger,
    (old @ledger).with_item_at(owner.index, before.with_item_at(owner.sequence, none)),
  )
  claim @capacity() == (old self).capacity()

  frame = @slots[entry.slot].take() else never
  @vacant[@room] = entry.slot
  @room += 1
  @ledger = proof_only(@ledger.with_item_at(owner.index, before.with_item_at(owner.sequence, none)))
  frame
}

// Lets the next device that has this index number its frames from 0. It does nothing at run time.
internal fn Pool.forget(edit self, _index: ProofOnly<Size>) {
  proved require @ledger.get(_index) is some(frames) and every item in frames { item is none }
  claim identical(@ledger, (old @ledger).with_item_at(_index, []))
    and @capacity() == (old self).capacity()

  @ledger = proof_only(@ledger.with_item_at(_index, []))
}

pub spec data Stored<Frame: Owned> {
  entry: Entry,
  frame: Frame,
  queued_at: Duration,
  is_timed: Bool,
}

// A device's index, and the number of one of its frames.
pub spec data Owner { index: Int, sequence: Int }

pub spec fn Pool.capacity(self) -> Int { @slots.size }

pub spec fn Pool.has(self, owner: Owner, entry: Entry) -> Bool {
  @ledger.get(owner.index) is some(frames)
    and frames.get(owner.sequence) is some(some(stored))
    and stored.entry == entry
}

// Whether it has the same size and time, and no other device's frames differ.
pub spec fn Pool.only_changed(self, index: Int, before: Pool<Frame>) -> Bool {
  @capacity() == before.capacity()
    and @now == before.now
    and @ledger.size == before.ledger.size
    and every other in 0..@ledger.size {
      other == index or identical(@ledger[other], before.ledger[other])
    }
}

pub spec fn count_held<Frame: Owned>(frames: [Stored<Frame>?]) -> Int {
  frames.count(item => item is not none)
}

spec fn are_in_time_order<Frame: Owned>(frames: [Stored<Frame>?]) -> Bool {
  every j in 0..frames.size {
    every i in 0..j {
      if frames[i] is some(older) and frames[j] is some(newer) {
        older.queued_at <= newer.queued_at
      }
    }
  }
}

spec fn no_frames<Frame: Owned>() -> [Stored<Frame>?] { [] }
