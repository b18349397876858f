// One device's sliding window.
//
// Frames enter it in order and get their sequence numbers there, so those that were missed are
// always older than those that are new. A burst is just the oldest frames that fit.
//
// When its size shrinks, it keeps the frames that it has, but selects none from beyond that size.
//
// In every bitmap here, bit i stands for the frame whose number is `start + i`.

must only panic explicitly

part proofs/window

import ./airtime { BurstSize, size_on_air }
import ./pool { Entry, no_entry }

// A reply's bitmap has this many bits.
pub const max_size = 64

pub type WindowSize = Int where 1 <= it <= max_size

// Sequence numbers never wrap around, so a late reply can't be taken for one about newer frames.
pub type Sequence = Int where it >= 0

pub type Window {
  pub readonly size: WindowSize,
  pub readonly start: Sequence = 0,  // The oldest frame that's held, or `end` if there's none.
  pub readonly end: Int = 0,  // The number that the next frame will get.
  pub readonly first_new: Sequence = 0,  // No frame from this one on has been sent.
  pub readonly held: u64 = 0,  // The frames that haven't been released.
  entries: [Entry; max_size] = [no_entry; max_size],  // A ring, indexed by sequence number.
  tries: [u8; max_size] = [0; max_size],  // How many each frame has used, in a ring like that.
}
  claim @start <= @end <= @start + max_size and @first_new <= @end
  claim @held.bit_width() <= @end - @start
  claim if @held == 0 { @start == @end } else { @held & 1 == 1 }
  claim every newer in @start..@end {
    every older in @start..newer { @tries_of(older) >= @tries_of(newer) }
  }

// The frames that go in a burst, and the bytes that they take up.
pub data Selection { frames: u64, bytes: BurstSize }

pub fn Window.new(size: WindowSize) -> Window { Window { size } }

pub fn Window.set_size(edit self, size: WindowSize) { @size = size }

pub fn Window.has_room(self) -> Bool { @end - @start < @size }

// The held frames that a burst may have. That's all of them, unless the size has shrunk.
pub fn Window.inside(self) -> u64 {
  claim every bit in 0..64 {
    has_bit(result, bit) == (has_bit(@held, bit) and bit < @size)
  }

  @held & (u64.max_value() >> (max_size - @size))
}

pub fn Window.add(edit self, entry: Entry) {
  require @has_room()
  claim every sequence: Int {
    @holds(sequence) == ((old self).holds(sequence) or sequence == old @end)
  }

  claim @end == old @end + 1 and @entry_of(old @end) == entry
  claim every sequence in @start..old @end { @entry_of(sequence) == (old self).entry_of(sequence) }
  claim @tries_of(old @end) == 0
  claim every sequence in @start..old @end { @tries_of(sequence) == (old self).tries_of(sequence) }

  @entries[@end.floor_mod(max_size)] = entry
  @tries[@end.floor_mod(max_size)] = 0
  @held |= u64(1) << (@end - @start)
  @end += 1
}

// Whether it holds a frame that's beyond its size, and whose number is less than this one.
pub fn Window.has_outside_before(self, sequence: Sequence) -> Bool {
  claim result == not @holds_none_outside_before(sequence)

  @held_before(sequence) & ~@inside() != 0
}

// The entry for a bit of `held`.
internal fn Window.entry(self, bit: Size) -> Entry {
  proved require bit < @end - @start
  claim never panics
  claim result == @entry_of(@start + bit)

  @entries[(@start + bit) % max_size]
}

// Takes frames from the oldest on, and stops at the first that doesn't fit. To pass over that one
// for a smaller one could put a new frame ahead of a missed one.
pub fn Window.select(self, budget: BurstSize) -> Selection {
  claim result.bytes <= budget and result.bytes == @bytes_of(result.frames)
  claim result.frames & ~@held == 0 and result.frames & ~@inside() == 0
  claim @has_all(result.frames) and skips_none(result.frames, @held)
  claim if result.frames != 0 {
    has_bit(result.frames, 0) and result.bytes >= size_on_air(@entry(0).size)
  }

  // It takes as many as it can.
  claim if @held != 0 {
    (result.frames != 0) == (size_on_air(@entry(0).size) <= budget)
  }

  claim @is_full_at(result, budget)

  proof no_frames(self, max_size)
  inside = @inside()
  var rest = inside, bytes = 0
  while rest != 0 {
    // `inside ^ rest` is the frames that have been taken so far.
    invariant bytes <= budget and bytes == @bytes_of(inside ^ rest)
    invariant is_oldest_part(inside ^ rest, inside)  // So no frame has been passed over.
    invariant rest == inside or bytes >= size_on_air(@entry(0).size)
    decreases rest

    with_next = bytes + size_on_air(@entry(rest.trailing_zeros()).size)
    if with_next > budget { break }
    proof clearing_the_lowest_bit(inside, rest)
    proof one_more_frame(
      self,
      inside ^ rest,
      inside ^ (rest & (rest - 1)),
      rest.trailing_zeros(),
      64,
    )
    bytes = with_next
    rest &= rest - 1
  }

  proof oldest_part_skips_none(inside ^ rest, @held)
  Selection { frames: inside ^ rest, bytes }
}

pub fn Window.mark_sent(edit self, frames: u64) {
  require frames & ~@held == 0
  claim self == Window { ..old self, first_new: @first_new } and @first_new >= old @first_new
  claim @first_new >= @start + frames.bit_width()
  claim if skips_none(frames, @held) {
    every bit in 0..64 {
      if has_bit(@held, bit) {
        (@start + bit < @first_new) == (@start + bit < old @first_new or has_bit(frames, bit))
      }
    }
  }

  prove frames.bit_width() <= @held.bit_width() by bits
  @first_new = max(@first_new, @start + frames.bit_width())
}

// Counts a try for each frame whose number is less than this one. A burst has every held frame up
// to its last, so a frame never has fewer tries than a newer one.
internal fn Window.use_try_before(edit self, end: Sequence) {
  proved require end <= @end and (@held == 0 or @tries_of(@start) < 255)
  claim self == Window { ..old self, tries: @tries }
  claim every sequence: Int { @entry_of(sequence) == (old self).entry_of(sequence) }
  claim every sequence in @start..@end {
    @tries_of(sequence) == (old self).tries_of(sequence) + if sequence < end { 1 } else { 0 }
  }

  for next in @start..end { @tries[next.floor_mod(max_size)] += 1 }
}

// How many tries its oldest frame has used, if it has one.
pub fn Window.tries_of_oldest(self) -> u8 {
  claim result == @tries_of(@start)

  @tries[@start % max_size]
}

// The held frames whose numbers are less than this one.
pub fn Window.held_before(self, sequence: Sequence) -> u64 {
  claim every bit in 0..64 {
    has_bit(result, bit) == (has_bit(@held, bit) and @start + bit < sequence)
  }

  count = sequence - @start
  if count <= 0 { return 0 }
  if count >= max_size { @held } else { @held & ((u64(1) << count) - 1) }
}

// The held frames among those of a bitmap that was made when the window began at `earlier_start`.
pub fn Window.held_among(self, earlier_start: Sequence, bitmap: u64) -> u64 {
  require earlier_start <= @start
  claim every bit in 0..64 {
    has_bit(result, bit) == (has_bit(@held, bit) and has_bit(bitmap, @start + bit - earlier_start))
  }

  moved = @start - earlier_start
  if moved >= max_size { 0 } else { @held & (bitmap >> moved) }
}

// Forgets these frames, and slides up to the oldest one that's left.
pub fn Window.remove(edit self, frames: u64) {
  claim every sequence: Int {
    @holds(sequence) == ((old self).holds(sequence) and not has_bit(frames, sequence - old @start))
  }

  left = @held & ~frames
  if left == 0 {
    @start = @end
    @held = 0
  } else {
    @start += left.trailing_zeros()
    @held = left >> left.trailing_zeros()
  }
}

pub spec fn Window.holds(self, sequence: Int) -> Bool { has_bit(@held, sequence - @start) }

pub spec fn Window.holds_none_outside_before(self, end: Int) -> Bool {
  every sequence in @start + @size..end { not @holds(sequence) }
}

pub spec fn Window.entry_of(self, sequence: Int) -> Entry { @entries[sequence.floor_mod(max_size)] }

pub spec fn Window.tries_of(self, sequence: Int) -> Int { tries_at(@tries, sequence) }

// The prover finds a call more easily than an index that's worked out.
spec fn tries_at(ring: [u8; max_size], sequence: Int) -> u8 {
  opaque

  ring[sequence.floor_mod(max_size)]
}

// What these frames take up on the air, one after another.
pub spec fn Window.bytes_of(self, frames: u64) -> Int { @bytes_below(frames, max_size) }

pub spec fn Window.bytes_below(self, frames: u64, count: Int) -> Int {
  if count <= 0 { return 0 }
  bit = count - 1
  @bytes_below(frames, bit) + if has_bit(frames, bit) { @bytes_at(bit) } else { 0 }
}

spec fn Window.bytes_at(self, bit: Int) -> Int { size_on_air(@entry_of(@start + bit).size) }

// Whether the oldest frame that was left out, if one is inside, is too much for the budget.
pub spec fn Window.is_full_at(self, selection: Selection, budget: Int) -> Bool {
  left = @inside() ^ selection.frames
  left == 0 or selection.bytes + @bytes_at(left.trailing_zeros()) > budget
}

// Whether these frames are all held, and inside the window.
pub spec fn Window.has_all(self, frames: u64) -> Bool {
  every bit in 0..64 {
    if has_bit(frames, bit) { bit < @size and has_bit(@held, bit) }
  }
}

// Whether each of the frames that's taken comes with every older one that's held.
pub spec fn skips_none(taken: u64, held: u64) -> Bool {
  every newer in 0..64 {
    every older in 0..64 {
      if older < newer and has_bit(taken, newer) and has_bit(held, older) { has_bit(taken, older) }
    }
  }
}

// Whether `part` has all the frames of `whole` up to some point, and no others.
pub spec fn is_oldest_part(part: u64, whole: u64) -> Bool {
  left = whole ^ part
  part & ~whole == 0 and (left == 0 or part < left & ~(left -% 1))
}
