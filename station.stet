// What the buffer keeps for one connected device.
part proofs/station

import ./airtime { Speed }
import ./backlogs { Backlogs, Queue, only_changed }
import ./deadlines { Deadline, no_deadline }
import ./latest_burst { LatestBurst }
import ./pool { Entry, Owner, Pool, Stored, count_held }
import ./window { Sequence, Window, WindowSize, clearing_the_lowest_bit, is_oldest_part }

pub type Tries = Int where 1 <= it <= 255
pub type Lifetime = Duration where it > 0s

pub type SpentReason = out_of_tries | too_old

// A device's oldest frames are in its window, and the rest wait in its backlog, which is empty
// whenever the window has room. A window that has shrunk keeps the frames that it had, so some that
// are beyond its size may be in it and not in the backlog.
pub data Station {
  serial: Int,
  speed: Speed,
  max_frames: Size?,
  max_tries: Tries?,
  lifetime: Lifetime?,
  window: Window,
  backlog: Queue,  // Its id is the device's index, in the buffer's stations and the pool's ledger.
  latest_burst: LatestBurst = LatestBurst.new(),
  is_asleep: Bool = false,
}

pub fn Station.frame_count(self) -> Int { @window.held.count_ones() + @backlog.size }

pub fn Station.is_full(self) -> Bool { @max_frames is some(limit) and @frame_count() >= limit }

// Whether it has frames, and may be sent them now.
pub fn Station.is_ready(self) -> Bool {
  @window.held != 0 and not @has_burst_in_flight() and not @is_asleep
}

pub fn Station.has_burst_in_flight(self) -> Bool { @latest_burst.state is :in_flight }

pub fn Station.has_limits(self) -> Bool { @max_tries is not none or @lifetime is not none }

// Whether its oldest frame, which it has to have, has used all its tries.
pub fn Station.is_out_of_tries(self) -> Bool {
  @max_tries is some(limit) and @window.tries_of_oldest() >= limit
}

// Why its oldest frame is spent, if it is. No newer frame has used more tries or waited longer, so
// if that one isn't spent, none is.
internal fn Station.why_oldest_is_spent<Frame: Owned>(self, pool: Pool<Frame>) -> SpentReason? {
  proved require @finds_its_oldest(pool)
  claim result == @why_spent(@window.start, pool.ledger[@backlog.id], pool.now)

  if @window.held == 0 { return none }
  if @is_out_of_tries() { return :out_of_tries }
  lifetime = try @lifetime
  if pool.now - @time_of_oldest(pool) >= lifetime { :too_old } else { none }
}

// The time from which it has a frame to collect, if nothing else changes.
internal fn Station.deadline<Frame: Owned>(self, pool: Pool<Frame>) -> Deadline {
  proved require @finds_its_oldest(pool)
  claim result == @due_at(pool.ledger[@backlog.id])

  if @window.held == 0 or @has_burst_in_flight() { return no_deadline }
  if @is_out_of_tries() { return 0 }
  lifetime = @lifetime else return no_deadline
  @time_of_oldest(pool).micros() + lifetime.micros()
}

fn Station.time_of_oldest<Frame: Owned>(self, pool: Pool<Frame>) -> Duration {
  proved require @window.held != 0 and @finds_its_oldest(pool)

  owner: ProofOnly<Owner> = proof_only(Owner { index: @backlog.id, sequence: @window.start })
  pool.time_of(@window.entry(0), owner)
}

internal fn Station.add(edit self, edit backlogs: Backlogs, entry: Entry) {
  proved require @agrees_with(backlogs) and backlogs.has_room()
  claim @agrees_with(backlogs) and @backlog.id == old @backlog.id
  claim only_changed(@backlog.id, old backlogs.lines, backlogs.lines)
  claim @next_sequence() == (old self).next_sequence() + 1 and @keeps_tries_of(old self)
  claim every sequence in 0..@next_sequence() {
    @entry_of(sequence, backlogs)
      == if sequence == (old self).next_sequence() {
        some(entry)
      } else {
        (old self).entry_of(sequence, old backlogs)
      }
  }

  if @window.has_room() { @window.add(entry) } else { backlogs.push(edit @backlog, entry) }
}

internal fn Station.set_window_size(edit self, edit backlogs: Backlogs, size: WindowSize) {
  proved require @agrees_with(backlogs)
  claim @agrees_with(backlogs) and @backlog.id == old @backlog.id
  claim only_changed(@backlog.id, old backlogs.lines, backlogs.lines)
  claim @window.size == size and @window.start == old @window.start and @keeps_tries_of(old self)
  claim @next_sequence() == (old self).next_sequence()
  claim every sequence in 0..@next_sequence() {
    @entry_of(sequence, backlogs) == (old self).entry_of(sequence, old backlogs)
  }

  claim if size == old @window.size { @window == old @window and @backlog == old @backlog }

  @window.set_size(size)
  @refill(edit backlogs)
}

// Hands over these frames of the window, oldest first, and refills the window from the backlog.
internal fn Station.release<Frame: Owned>(
  edit self,
  edit pool: Pool<Frame>,
  edit backlogs: Backlogs,
  frames: u64,
  release: fn(take Frame),
) {
  spec index = old @backlog.id
  spec before = (old pool).ledger[index]
  proved require @agrees_with(backlogs) and @finds_its_frames(pool, backlogs)
  proved require frames & ~@window.held == 0
  claim @agrees_with(backlogs) and @backlog.id == index and @finds_its_frames(pool, backlogs)
  claim only_changed(index, old backlogs.lines, backlogs.lines)
    and pool.only_changed(index, old pool)
  claim is_without(pool.ledger[index], before, old @window.start, frames)
  claim identical(handed_over<Frame>(), gone(before, pool.ledger[index], before.size))
  claim @serial == old @serial and @window.start >= old @window.start and @keeps_tries_of(old self)
  claim every sequence in 0..old @window.end {
    @window.holds(sequence)
      == ((old @window).holds(sequence) and not has_bit(frames, sequence - old @window.start))
  }

  hand_over_each(@window, frames, edit pool, @backlog.id, release)
  @slide(edit backlogs, frames)
}

// Hands over all of its frames, oldest first, for a device that's leaving. The window isn't
// updated, so the station is of no more use.
internal fn Station.release_all<Frame: Owned>(
  edit self,
  edit pool: Pool<Frame>,
  edit backlogs: Backlogs,
  release: fn(take Frame),
) {
  spec index = old @backlog.id
  spec before = (old pool).ledger[index]
  proved require @agrees_with(backlogs) and @finds_its_frames(pool, backlogs)
  claim only_changed(index, old backlogs.lines, backlogs.lines)
    and pool.only_changed(index, old pool)
  claim backlogs.lines[index].entries.size == 0 and pool.ledger[index].size == 0
  claim identical(handed_over<Frame>(), gone(before, [], before.size))

  hand_over_each(@window, @window.held, edit pool, @backlog.id, release)
  spec waiting = backlogs.lines[index].entries
  while backlogs.pop(edit @backlog) is some(entry) {
    spec next = before.size - @backlog.size

    invariant backlogs.has(@backlog) and @backlog.id == index
    invariant only_changed(index, old backlogs.lines, backlogs.lines)
      and pool.only_changed(index, old pool)
    invariant @backlog.size <= waiting.size
      and backlogs.lines[index].entries == waiting[waiting.size - @backlog.size..]
    invariant pool.ledger[index].size == before.size
      and every sequence, item in pool.ledger[index] {
        if sequence < next { item is none } else { identical(item, before[sequence]) }
      }

    invariant identical(handed_over<Frame>(), gone(before, pool.ledger[index], before.size))
    decreases @backlog.size

    owner: ProofOnly<Owner> = proof_only(Owner { index, sequence: before.size - @backlog.size - 1 })
    proof one_more_gone(before, pool.ledger[index], owner.sequence, before.size)
    _ = hand_over(pool.release(entry, owner), release)
  }

  proof all_gone(before, pool.ledger[index], before.size)
  pool.forget(@backlog.id)
}

fn hand_over_each<Frame: Owned>(
  window: Window,
  frames: u64,
  edit pool: Pool<Frame>,
  index: ProofOnly<Size>,
  release: fn(take Frame),
) {
  spec before = (old pool).ledger[index]
  proved require index < pool.ledger.size and are_stored(window, frames, pool, index)
  claim pool.only_changed(index, old pool)
    and is_without(pool.ledger[index], before, window.start, frames)
  claim identical(handed_over<Frame>(), gone(before, pool.ledger[index], before.size))

  proof nothing_gone(before, before.size)
  var rest = frames
  while rest != 0 {
    invariant is_oldest_part(frames ^ rest, frames) and pool.only_changed(index, old pool)
    invariant is_without(pool.ledger[index], before, window.start, frames ^ rest)
    invariant identical(handed_over<Frame>(), gone(before, pool.ledger[index], before.size))
    decreases rest

    bit = rest.trailing_zeros()
    owner: ProofOnly<Owner> = proof_only(Owner { index, sequence: window.start + bit })
    proof clearing_the_lowest_bit(frames, rest)
    proof one_more_gone(before, pool.ledger[index], owner.sequence, before.size)
    _ = hand_over(pool.release(window.entry(bit), owner), release)
    rest &= rest - 1
  }
}

// A claim can't ask about a closure's calls, but it can read the results of this function's.
internal fn hand_over<Frame: Owned>(
  take frame: Frame,
  release: fn(take Frame),
) -> ProofOnly<Frame> {
  given: ProofOnly<Frame> = proof_only(frame)
  release(frame)
  given
}

internal fn Station.take_oldest<Frame: Owned>(
  edit self,
  edit pool: Pool<Frame>,
  edit backlogs: Backlogs,
) -> Frame? {
  spec index = old @backlog.id
  proved require @agrees_with(backlogs) and @finds_its_frames(pool, backlogs)
  claim @agrees_with(backlogs) and @backlog.id == index and @finds_its_frames(pool, backlogs)
  claim only_changed(index, old backlogs.lines, backlogs.lines)
    and pool.only_changed(index, old pool)

  if @window.held == 0 { return none }
  owner: ProofOnly<Owner> = proof_only(Owner { index: @backlog.id, sequence: @window.start })
  oldest = pool.release(@window.entry(0), owner)
  @slide(edit backlogs, 1)
  oldest
}

// Forgets these frames of the window, and refills it from the backlog.
fn Station.slide(edit self, edit backlogs: Backlogs, frames: u64) {
  proved require @agrees_with(backlogs) and frames & ~@window.held == 0
  claim @agrees_with(backlogs) and @backlog.id == old @backlog.id
  claim only_changed(@backlog.id, old backlogs.lines, backlogs.lines)
  claim @window.start >= old @window.start and @keeps_tries_of(old self)
  claim @next_sequence() == (old self).next_sequence() and @window.end >= old @window.end
  claim every sequence in 0..@next_sequence() {
    @entry_of(sequence, backlogs)
      == if has_bit(frames, sequence - old @window.start) {
        none
      } else {
        (old self).entry_of(sequence, old backlogs)
      }
  }

  @window.remove(frames)
  @refill(edit backlogs)
}

// Moves frames from the backlog to the window, for as long as it has room.
fn Station.refill(edit self, edit backlogs: Backlogs) {
  proved require backlogs.has(@backlog)
  claim @agrees_with(backlogs) and @backlog.id == old @backlog.id
  claim only_changed(@backlog.id, old backlogs.lines, backlogs.lines)
  claim @window.start == old @window.start and @keeps_tries_of(old self)
  claim @next_sequence() == (old self).next_sequence() and @window.end >= old @window.end
  claim every sequence in 0..@next_sequence() {
    @entry_of(sequence, backlogs) == (old self).entry_of(sequence, old backlogs)
  }

  claim if (old self).agrees_with(old backlogs) { self == old self }

  while @window.has_room() and backlogs.pop(edit @backlog) is some(entry) {
    // A frame keeps its number as it moves from the backlog to the window.
    invariant @next_sequence() == (old self).next_sequence() and @window.end >= old @window.end

    // So each number stands for the frame that it did before.
    invariant every sequence in 0..@next_sequence() {
      @entry_of(sequence, backlogs) == (old self).entry_of(sequence, old backlogs)
    }

    decreases @backlog.size

    @window.add(entry)
  }
}

// --- The terms that claims are written in ---

// Whether it differs only in which frames it has, and in their tries.
pub spec fn Station.differs_only_in_frames(self, before: Station) -> Bool {
  self == Station { ..before, window: @window, backlog: @backlog }
    and @window.size == before.window.size
    and @window.first_new == before.window.first_new
}

// The number of the next frame that's queued.
pub spec fn Station.next_sequence(self) -> Int { @window.end + @backlog.size }

// How many tries the frame with this number has used, if it's still in the pool.
pub spec fn Station.tries_used(self, sequence: Int) -> Int {
  if sequence < @window.end { @window.tries_of(sequence) } else { 0 }
}

// Whether none of its frames has used a try since, and any new ones have used none.
pub spec fn Station.keeps_tries_of(self, before: Station) -> Bool {
  every sequence in @window.start..@next_sequence() {
    @tries_used(sequence) == before.tries_used(sequence)
  }
}

// Why the frame with this number is spent, if it's among these and it is.
pub spec fn Station.why_spent<Frame: Owned>(
  self,
  sequence: Int,
  frames: [Stored<Frame>?],
  now: Duration,
) -> SpentReason? {
  stored = try (try frames.get(sequence))
  age = now.micros() - stored.queued_at.micros()
  if @max_tries is some(limit) and @tries_used(sequence) >= limit { return :out_of_tries }
  if @lifetime is some(lifetime) and age >= lifetime.micros() { :too_old } else { none }
}

// What `deadline` returns, going by the ledger.
pub spec fn Station.due_at<Frame: Owned>(self, frames: [Stored<Frame>?]) -> Int {
  if @window.held == 0 or @has_burst_in_flight() { return no_deadline }
  if @is_out_of_tries() { return 0 }
  if @lifetime is some(lifetime) and frames.get(@window.start) is some(some(oldest)) {
    oldest.queued_at.micros() + lifetime.micros()
  } else {
    no_deadline
  }
}

// What the window or the backlog has under this number.
pub spec fn Station.entry_of(self, sequence: Int, backlogs: Backlogs) -> Entry? {
  if sequence >= @window.end {
    (try backlogs.lines.get(@backlog.id)).entries.get(sequence - @window.end)
  } else if @window.holds(sequence) {
    @window.entry_of(sequence)
  } else {
    none
  }
}

pub spec fn Station.agrees_with(self, backlogs: Backlogs) -> Bool {
  backlogs.has(@backlog) and (@backlog.size == 0 or not @window.has_room())
}

// Whether it has the entry of each frame in its part of the pool's ledger, and no others.
pub spec fn Station.finds_its_frames<Frame: Owned>(
  self,
  pool: Pool<Frame>,
  backlogs: Backlogs,
) -> Bool {
  frames = pool.ledger.get(@backlog.id) else return false
  frames.size == @next_sequence() and every sequence, item in frames {
    item?.entry == @entry_of(sequence, backlogs)
      and if item is some(stored) { stored.is_timed == (@lifetime is not none) }
  }
}

// As much of that as it takes to read the time of its oldest frame.
pub spec fn Station.finds_its_oldest<Frame: Owned>(self, pool: Pool<Frame>) -> Bool {
  frames = pool.ledger.get(@backlog.id) else return false
  match frames.get(@window.start) else none {
    some(oldest) => @window.held != 0
      and oldest.entry == @window.entry_of(@window.start)
      and oldest.is_timed == (@lifetime is not none)
    none => @window.held == 0
  }
}

// Whether `after` is `before` without frame `start + i`, for each bit i of the bitmap.
pub spec fn is_without<Frame: Owned>(
  after: [Stored<Frame>?],
  before: [Stored<Frame>?],
  start: Int,
  bitmap: u64,
) -> Bool {
  after.size == before.size and every sequence, item in after {
    if has_bit(bitmap, sequence - start) { item is none } else { identical(item, before[sequence]) }
  }
}

// The frames that this call has passed to `release`, in order.
pub spec fn handed_over<Frame: Owned>() -> [Frame] {
  hand_over<Frame>.calls.flat_map(call => if call.result is some(given) { [given] } else { [] })
}

// The frames among the first `count` that `before` has and `after` doesn't, oldest first.
pub spec fn gone<Frame: Owned>(
  before: [Stored<Frame>?],
  after: [Stored<Frame>?],
  count: Int,
) -> [Frame] {
  if count <= 0 { return [] }
  earlier = gone(before, after, count - 1)
  if before.get(count - 1) is some(some(stored)) and after.get(count - 1) is not some(some(_)) {
    earlier + [stored.frame]
  } else {
    earlier
  }
}

// Whether the pool has each of these frames of the window, for the device with this index.
pub spec fn are_stored<Frame: Owned>(
  window: Window,
  frames: u64,
  pool: Pool<Frame>,
  index: Int,
) -> Bool {
  every bit in 0..64 {
    sequence = window.start + bit
    if has_bit(frames, bit) {
      window.holds(sequence) and pool.has(Owner { index, sequence }, window.entry_of(sequence))
    }
  }
}
