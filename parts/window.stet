// One device's sliding window.
//
// Frames enter it in order and get their sequence numbers there, so those that were missed are
// always older than those that are new. A burst is just the oldest frames that fit.
//
// In every bitmap here, bit i stands for the frame whose number is `start + i`.
import ./airtime { BurstSize, size_on_air }
import ./pool { Entry, no_entry }

// A reply's bitmap has this many bits.
pub const max_size = 64

pub type WindowSize = Int where 1 <= it <= max_size

// Sequence numbers never wrap around, so a late reply can't be taken for one about newer frames.
pub type Sequence = Int where it >= 0

pub type Window {
  size: WindowSize,
  pub readonly start: Sequence = 0,  // The oldest frame that's held, or `end` if there's none.
  pub readonly end: Sequence = 0,  // The number that the next frame will get.
  pub readonly first_new: Sequence = 0,  // No frame from this one on has been sent.
  pub readonly held: u64 = 0,  // The frames that haven't been released.
  entries: [Entry; max_size] = [no_entry; max_size],  // A ring, indexed by sequence number.
}

// The frames that go in a burst, and the bytes that they take up.
pub data Selection { frames: u64, bytes: BurstSize }

pub fn Window.new(size: WindowSize) -> Window { Window { size } }

pub fn Window.has_room(self) -> Bool { @end - @start < @size }

pub fn Window.add(edit self, entry: Entry) {
  require @has_room()

  @entries[@end % max_size] = entry
  @held |= u64(1) << (@end - @start)
  @end += 1
}

// The entry for a bit of `held`.
pub fn Window.entry(self, bit: Size) -> Entry { @entries[(@start + bit) % max_size] }

// Takes frames from the oldest on, and stops at the first that doesn't fit. To pass over that one
// for a smaller one could put a new frame ahead of a missed one.
pub fn Window.select(self, budget: BurstSize) -> Selection {
  var rest = @held, bytes = 0
  while rest != 0 {
    with_next = bytes + size_on_air(@entry(rest.trailing_zeros()).size)
    if with_next > budget { break }
    bytes = with_next
    rest &= rest - 1
  }

  Selection { frames: @held ^ rest, bytes }
}

pub fn Window.mark_sent(edit self, frames: u64) {
  @first_new = max(@first_new, @start + frames.bit_width())
}

// The held frames whose numbers are less than this one.
pub fn Window.held_before(self, sequence: Sequence) -> u64 {
  count = sequence - @start
  if count <= 0 { return 0 }
  if count >= max_size { @held } else { @held & ((u64(1) << count) - 1) }
}

// The held frames among those of a bitmap that was made when the window began at `earlier_start`.
pub fn Window.held_among(self, earlier_start: Sequence, bitmap: u64) -> u64 {
  require earlier_start <= @start

  moved = @start - earlier_start
  if moved >= max_size { 0 } else { @held & (bitmap >> moved) }
}

// Forgets these frames, and slides up to the oldest one that's left.
pub fn Window.remove(edit self, frames: u64) {
  left = @held & ~frames
  if left == 0 {
    @start = @end
    @held = 0
  } else {
    @start += left.trailing_zeros()
    @held = left >> left.trailing_zeros()
  }
}
