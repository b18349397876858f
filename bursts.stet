// An access point's transmit buffer. It queues frames for each device, chains them into bursts that
// fit an airtime limit, and builds the next burst around the frames that a reply says were missed.
//
// A Frame is any type of yours. It's moved in once, lent to each burst and moved out once.
// Whichever call hands it back, don't reuse it until the radio has finished every burst that it was
// lent to.
//
// The terms that the claims use are in definitions.stet.

pub module

part definitions, proofs/bursts

import ./airtime
import ./backlogs { Backlogs, Queue }
import ./deadlines { Deadlines, no_deadline }
import ./pool { Owner, Pool, Stored, count_held }
import ./station { Station, are_stored, counts_agree, gone, hand_over, handed_over }
import ./turns { Turns }
import ./window { Selection, Window }

pub type Speed = airtime.Speed
pub type KbitPerSecond = airtime.KbitPerSecond
pub type Preamble = airtime.Preamble
pub type BurstSize = airtime.BurstSize
pub type PoolSize = pool.PoolSize
pub type Sequence = window.Sequence
pub type Tries = station.Tries
pub type Lifetime = station.Lifetime
pub type SpentReason = station.SpentReason
pub type WindowSize = window.WindowSize

// In bytes, with any headers and checksum that go on the air with the frame.
pub type FrameSize = Int where 0 <= it < 1 << 32

// Stands for one connection. A buffer with another id refuses it, and its bursts.
pub type Device { buffer_id: Int, index: Size, serial: Int }

pub Device is Equal

pub type Problem =
  | wrong_buffer
  | not_connected
  | too_many_devices
  | pool_full
  | device_full
  | burst_over
  | spent_frame
  | earlier_time
  | needs_airtime(Duration)

Problem is Shown {
  fn text(self) -> Text {
    match self {
      :wrong_buffer => "the device or the burst belongs to another buffer"
      :not_connected => "the device isn't connected"
      :too_many_devices => "the buffer already has max_devices devices"
      :pool_full => "the pool already has pool_size frames"
      :device_full => "the device already has max_frames frames"
      :needs_airtime(needed) => "the next frame needs {needed} of airtime, which is over the limit"
      :burst_over => "the burst is no longer in flight"
      :spent_frame => "the device has a spent frame, which has to be collected first"
      :earlier_time => "the time is earlier than the buffer's"
    }
  }
}

// A frame that couldn't be queued, and is the caller's again.
pub data Refused<Frame: Owned> { reason: Problem, frame: Frame }

// A frame that `collect_spent` has taken out of the pool, and is the caller's again.
pub data Spent<Frame: Owned> {
  device: Device,
  sequence: Sequence,
  reason: SpentReason,     // It's :out_of_tries if the frame is too old as well.
  window_start: Sequence,  // The device's, now that this frame has gone.
  frame: Frame,
}

// One turn on the air. It has no frames of its own, so `chain` lends them from the pool.
pub type Burst {
  pub readonly device: Device,
  pub readonly speed: Speed,
  pub readonly airtime: Duration,
  pub readonly bytes: BurstSize,  // With delimiters and padding.

  // The sequence number of its first frame, which is where the window starts. The device won't be
  // sent an earlier one again.
  pub readonly start: Sequence,

  // Bit i is set if it has frame `start + i`, so this is also the reply if they all arrive.
  pub readonly frames: u64,
  pub readonly retries: u64,  // Those that were in an earlier burst.

  internal readonly number: Int,
  first_unsent: Sequence,  // No frame from this one on had been sent by the end of this burst.
}
  claim @start + @frames.bit_width() <= @first_unsent

// It's unique because a copy would send and release the same frames again.
pub unique type TransmitBuffer<Frame: Owned> {
  internal readonly id: Int,
  pool: Pool<Frame>,
  backlogs: Backlogs,
  stations: List<Station?>,
  turns: Turns,  // Each method that changes a station brings this and the deadlines up to date.
  deadlines: Deadlines,
  connection_count: Int,
}
  // The turns know just which devices are ready.
  claim @turns.capacity() >= @stations.size
  claim every index: Size { @turns.is_ready(index) == is_ready_at(@stations, index) }
  // Each station has the entries of its own frames in the pool, and an empty place has no frames.
  claim @backlogs.lines.size == @stations.size and @pool.ledger.size == @stations.size
  claim @backlogs.capacity == @pool.capacity()
  claim every index, place in @stations {
    match place {
      some(station) => station.backlog.id == index
        and station.agrees_with(@backlogs)
        and station.finds_its_frames(@pool, @backlogs)
      none => @backlogs.lines[index].entries.size == 0 and @pool.ledger[index].size == 0
    }
  }
  claim every place in @stations {
    if place is some(station) {
      station.serial <= @connection_count
        and if station.is_asleep { station.latest_burst.state is :closed }
    }
  }
  // The deadlines are up to date.
  claim @deadlines.by_device.size == @stations.size
  claim every index, place in @stations {
    @deadlines.by_device[index]
      == if place is some(station) { station.due_at(@pool.ledger[index]) } else { no_deadline }
  }
  // A frame has a try left for any reply that would use one.
  claim every place in @stations {
    if place is some(station)
        and station.latest_burst.state is not :closed
        and station.window.held != 0 {
      not station.is_out_of_tries()
    }
  }
  // A burst that's in flight has no frame left that's beyond the window.
  claim every place in @stations {
    if place is some(station) {
      station.latest_burst.end <= station.window.first_new
        and if station.has_burst_in_flight() {
          station.window.holds_none_outside_before(station.latest_burst.end)
        }
    }
  }
  claim every pub method { @id == old @id }
  claim every pub method except [set_time] { @pool.now == old @pool.now }
  // It never grows, and nothing in it goes backward.
  claim every pub method {
    @pool.capacity() == old @pool.capacity() and @stations.size == old @stations.size
  }
  claim every pub method {
    every device: Device { @only_moved_on(device, old self) }
  }
  // Nothing else a caller does can cost a device its turn.
  claim every pub method except [next_ready] { @turns.from == old @turns.from }
  // A call that fails changes nothing.
  claim every pub method {
    if fails { identical(self, old self) }
  }

// Takes all the memory that the buffer will ever use, and writes to it so that it's resident.
//
// The id is how it tells its own devices and bursts from another buffer's. So each buffer needs its
// own, even one that's made to replace another.
pub fn TransmitBuffer.new(
  pool_size: PoolSize,
  max_devices: Size,
  id: Int,
) -> TransmitBuffer<Frame> {
  claim result.id == id and result.pool.now == 0s
  claim result.pool.capacity() == pool_size and result.stations.size == max_devices
  claim every place in result.stations { place is none }

  TransmitBuffer {
    id,
    pool: Pool<Frame>.new(pool_size, max_devices),
    backlogs: Backlogs.new(pool_size, max_devices),
    stations: List<Station?>.filled(max_devices, none),
    turns: Turns.new(max_devices),
    deadlines: Deadlines.new(max_devices),
    connection_count: 0,
  }
}

// How many more frames the pool can take.
pub fn TransmitBuffer.room(self) -> Size {
  claim result == @pool.capacity() - @total_held()

  @pool.room
}

// How many of the pool's frames are this device's, whether or not they've been sent.
pub fn TransmitBuffer.frame_count(self, device: Device) -> Int fails Problem {
  claim fails == (@station(device) is none)
  claim if fails problem { problem == @why_unknown(device) }
  claim if succeeds { result == count_held(@frames(device)) }

  station = station_of(@stations, @id, device)
  proof counts_agree(station, @pool, @backlogs)
  station.frame_count()
}

// The number of the device's oldest frame in the pool, or if it has none, the number that its next
// frame will get. No earlier frame will be sent again, so the device needn't wait for one.
pub fn TransmitBuffer.window_start(self, device: Device) -> Sequence fails Problem {
  spec queued = @frames(device)
  claim fails == (@station(device) is none)
  claim if fails problem { problem == @why_unknown(device) }
  claim if succeeds {
    result == (queued.find_where(item => item is not none) else queued.size)
  }

  station_of(@stations, @id, device).window.start
}

// Adds a device. Its frames are numbered from 0, in the order that they're queued.
//
// `max_frames` is the most of the pool that it may hold. Without one, a phone that sleeps through a
// download can fill the pool, and then everyone's frames are refused.
//
// A frame is spent once it has used `max_tries` tries, which `acknowledge` counts, or once it has
// been queued for its `lifetime`, going by `set_time`.
pub fn TransmitBuffer.connect(
  edit self,
  speed: Speed,
  window_size: WindowSize = 64,
  max_frames: Size? = none,
  max_tries: Tries? = none,
  lifetime: Lifetime? = none,
) -> Device fails Problem {
  claim fails == every place in old @stations { place is not none }
  claim succeeds or fails :too_many_devices
  claim if succeeds {
    not (old self).has_issued(result)
      and @frames(result).size == 0
      and @only_changed(result, old self)
      and @station(result) is some(station)
      and station.speed == speed
      and station.window.size == window_size
      and station.max_frames == max_frames
      and station.max_tries == max_tries
      and station.lifetime == lifetime
      and not station.is_asleep
      and station.latest_burst.state is :closed
  }

  index = @stations.find_where(place => place is none) else fail :too_many_devices
  @connection_count += 1
  @stations[index] = Station {
    serial: @connection_count,
    speed,
    max_frames,
    max_tries,
    lifetime,
    window: Window.new(window_size),
    backlog: Queue.new(index),
  }

  Device { buffer_id: @id, index, serial: @connection_count }
}

// Removes a device, and passes each of its frames to `release`, oldest first. Its handle and its
// bursts never work again, even if another device takes its place.
pub fn TransmitBuffer.disconnect(edit self, device: Device, release: fn(take Frame)) fails Problem {
  claim fails == ((old self).station(device) is none)
  claim if fails problem { problem == @why_unknown(device) }
  claim @station(device) is none and @only_changed(device, old self)
  spec queued = (old self).frames(device)
  claim identical(handed_over<Frame>(), gone(queued, [], queued.size))

  edit station = station_of(edit @stations, @id, device)
  station.release_all(edit @pool, edit @backlogs, release)
  @stations[device.index] = none
  @turns.set_ready(device.index, false)
  @deadlines.set(device.index, no_deadline)
}

// Sets the speed of the device's later bursts. A burst in flight was sized for the old speed, so a
// change ends it, and its frames count as missed unless its reply still comes. That reply uses
// tries as usual, so give it before you build the device's next burst.
pub fn TransmitBuffer.set_speed(edit self, device: Device, speed: Speed) fails Problem {
  claim fails == ((old self).station(device) is none)
  claim if fails problem { problem == @why_unknown(device) }
  claim @only_changed(device, old self) and identical(@pool, old @pool)
  claim if (old self).station(device) is some(before) {
    latest_burst = before.latest_burst.cut_short_if(speed != before.speed)
    @station(device) == Station { ..before, speed, latest_burst }
  }

  edit station = station_of(edit @stations, @id, device)
  if speed != station.speed { station.latest_burst.cut_short() }
  station.speed = speed
  track(edit @turns, edit @deadlines, device.index, station, @pool)
}

// Sets the size of the device's window, which counts at once. The device keeps all its frames, and
// those beyond a smaller window wait until it reaches them.
//
// A burst in flight carries on, unless it still has a frame that's beyond the new window. Then this
// ends it as `set_speed` does, since the guest may have no room for that frame.
pub fn TransmitBuffer.set_window_size(edit self, device: Device, window_size: WindowSize)
    fails Problem {
  claim fails == ((old self).station(device) is none)
  claim if fails problem { problem == @why_unknown(device) }

  // Every frame is still there under its number, with its age and its tries.
  claim @only_changed(device, old self) and identical(@pool, old @pool)
  claim if (old self).station(device) is some(before) {
    @station(device) is some(after)
      and after.window.size == window_size
      and after.window.start == before.window.start
      and after.window.first_new == before.window.first_new
      and after.keeps_tries_of(before)
      and after == Station {
        ..before,
        window: after.window,
        backlog: after.backlog,
        latest_burst: after.latest_burst,
      }
  }

  // A burst in flight only ends if it has to.
  claim if (old self).station(device) is some(before) {
    fits = every sequence, item in @frames(device) {
      item is none
        or sequence >= before.latest_burst.end
        or sequence < before.window.start + window_size
    }

    @station(device)?.latest_burst == before.latest_burst.cut_short_if(not fits)
  }

  claim if (old self).station(device) is some(before) and before.window.size == window_size {
    @station(device) == before
  }

  edit station = station_of(edit @stations, @id, device)
  station.set_window_size(edit @backlogs, window_size)
  if station.window.has_outside_before(station.latest_burst.end) {
    station.latest_burst.cut_short()
  }

  track(edit @turns, edit @deadlines, device.index, station, @pool)
}

// Holds the device's frames until it wakes, and ends any burst in flight. A reply to a burst from
// before the sleep can still release frames, but uses no tries.
pub fn TransmitBuffer.sleep(edit self, device: Device) fails Problem {
  claim fails == ((old self).station(device) is none)
  claim if fails problem { problem == @why_unknown(device) }
  claim @only_changed(device, old self) and identical(@pool, old @pool)
  claim if (old self).station(device) is some(before) {
    latest_burst = before.latest_burst.closed_if(true)
    @station(device) == Station { ..before, is_asleep: true, latest_burst }
  }

  edit station = station_of(edit @stations, @id, device)
  station.is_asleep = true
  station.latest_burst.close()
  track(edit @turns, edit @deadlines, device.index, station, @pool)
}

pub fn TransmitBuffer.wake(edit self, device: Device) fails Problem {
  claim fails == ((old self).station(device) is none)
  claim if fails problem { problem == @why_unknown(device) }
  claim @only_changed(device, old self) and identical(@pool, old @pool)
  claim if (old self).station(device) is some(before) {
    @station(device) == Station { ..before, is_asleep: false }
  }

  edit station = station_of(edit @stations, @id, device)
  station.is_asleep = false
  track(edit @turns, edit @deadlines, device.index, station, @pool)
}

// Sets the buffer's time, which starts at zero and can't go back. Frames age by this alone, so set
// it before you queue any.
//
// Use a monotonic clock. After one time that's far ahead, every true time fails, and no frame ages
// until the true time catches up.
pub fn TransmitBuffer.set_time(edit self, now: Duration) fails Problem {
  claim fails == (now < old @pool.now)
  claim if fails problem { problem == :earlier_time } else { @pool.now == now }
  claim @stations == old @stations and identical(@pool.ledger, old @pool.ledger)

  if now < @pool.now { fail :earlier_time }
  @pool.set_time(now)
}

// Queues a frame. The size comes first, so `enqueue(device, bytes.size, bytes)` can move the bytes.
pub fn TransmitBuffer.enqueue(edit self, device: Device, size: FrameSize, take frame: Frame)
    fails Refused<Frame> {
  claim @only_changed(device, old self) and @only_gained_or_lost_frames(device, old self)
  claim fails == ((old self).refusal(device) is not none)
  claim if fails refused {
    refused.reason == (old self).refusal(device) and identical(refused.frame, frame)
  }

  claim if succeeds {
    @frames(device).last() is some(some(stored))
      and stored.entry.size == size
      and stored.queued_at == @pool.now
      and identical(stored.frame, frame)
      and identical(@frames(device), (old self).frames(device) + [some(stored)])
  }

  edit station = station_of(edit @stations, @id, device) catch reason {
    fail Refused { reason, frame }
  }

  proof counts_agree(station, @pool, @backlogs)
  if station.is_full() { fail Refused { reason: :device_full, frame } }
  if @pool.room == 0 { fail Refused { reason: :pool_full, frame } }
  proof backlogs_have_room(old self)
  entry = @pool.store(device.index, u32(size), frame, is_timed: station.lifetime is not none)
  is_oldest = station.window.held == 0
  station.add(edit @backlogs, entry)

  // A frame that's behind another makes no difference to the device's turn or its deadline.
  if is_oldest {
    track(edit @turns, edit @deadlines, device.index, station, @pool)
  }
}

// The next device that's awake, has frames and has no burst in flight. Each call moves on from the
// last one's answer, so no ready device is named twice while another waits.
pub fn TransmitBuffer.next_ready(edit self) -> Device? {
  claim identical(self, TransmitBuffer { ..old self, turns: @turns })
  claim if result is some(device) {
    @is_ready(device) and @turns.from == device.index + 1
  } else {
    every device: Device { not @is_ready(device) }
  }

  claim every other: Size {
    if is_ready_at(@stations, other) {
      result is some(device) and not turns.is_sooner(other, device.index, old @turns.from)
    }
  }

  index = try @turns.next()
  station = @stations[index] else never
  Device { buffer_id: @id, index, serial: station.serial }
}

// Builds the longest burst that fits the limit and the window, with missed frames first. Returns
// none if the device has no frames, is asleep or has a burst in flight.
//
// If the device has a spent frame, this fails with :spent_frame. Otherwise, if not even the first
// frame fits, it fails with :needs_airtime. Either way it changes nothing.
pub fn TransmitBuffer.build_burst(edit self, device: Device, airtime_limit: Duration) -> Burst?
    fails Problem {
  claim @only_changed(device, old self) and identical(@pool, old @pool)
  claim fails == ((old self).build_refusal(device, airtime_limit) is not none)
  claim if fails problem { problem == (old self).build_refusal(device, airtime_limit) }
  claim if succeeds { (result is not none) == (old self).is_ready(device) }
  claim if succeeds and result is none { identical(self, old self) }

  // These are the rules for a burst.
  claim if succeeds and result is some(burst) {
    burst.device == device
      and (old self).fits_airtime(burst, airtime_limit)
      and (old self).has_in_window(burst)
      and (old self).puts_missed_first(device, burst.frames)
      and (old self).is_longest(device, burst.frames, burst.bytes, airtime_limit)
      and (old self).marks_its_retries(burst)
      and @has_all_up_to_its_end(burst)
      and @has_none_spent(burst)
      and @has_just_sent(burst, old self)
      and @may_have_built(burst)
  }

  proof ready_means_has_a_frame(self)
  proof oldest_is_spent_first(self, device)
  edit station = station_of(edit @stations, @id, device)
  if not station.is_ready() { return none }
  if station.why_oldest_is_spent(@pool) is not none { fail :spent_frame }

  speed = station.speed
  selection = station.window.select(speed.byte_budget(airtime_limit))
  spec first_size = airtime.size_on_air(station.window.entry(0).size)
  prove (first_size <= speed.byte_budget(airtime_limit))
    == (speed.airtime(first_size) <= airtime_limit)
  if selection.frames == 0 {
    fail :needs_airtime(speed.airtime(airtime.size_on_air(station.window.entry(0).size)))
  }

  proof sizes_agree(station.window, @pool.ledger[device.index], selection.frames, 64)
  proof missed_frames_are_oldest(old self, device, selection.frames)
  proof all_up_to_the_last(old self, device, selection.frames)
  proof nothing_more_fits(old self, device, selection, airtime_limit)
  retries = selection.frames & station.window.held_before(station.window.first_new)
  station.window.mark_sent(selection.frames)
  station.latest_burst.begin_next(station.window.start + selection.frames.bit_width())
  track(edit @turns, edit @deadlines, device.index, station, @pool)
  Burst {
    device,
    speed,
    airtime: speed.airtime(selection.bytes),
    bytes: selection.bytes,
    start: station.window.start,
    frames: selection.frames,
    retries,
    number: station.latest_burst.number,
    first_unsent: station.window.first_new,
  }
}

// Lends a burst's frames, in the order that they go on the air. It leaves out any that have been
// released since the burst was built, and fails once the burst is no longer in flight.
pub fn TransmitBuffer.chain(self, burst: Burst) -> Chain<Frame> fails Problem {
  from self
  claim if @may_have_built(burst) and fails problem { problem != :wrong_buffer }
  claim succeeds
    == (@burst_refusal(burst) is none
      and @station(burst.device) is some(station)
      and station.has_burst_in_flight()
      and station.latest_burst.number == burst.number)
  claim if fails problem { problem == (@burst_refusal(burst) else :burst_over) }

  // It has the burst's own frames that are still in the pool, and no others.
  claim if succeeds {
    every sequence: Int {
      queued = @frames(burst.device).get(sequence) else none
      identical(result.to_lend(sequence), if burst.has(sequence) { queued } else { none })
        and if burst.has(sequence) and queued is not none {
          result.is_retry(sequence) == has_bit(burst.retries, sequence - burst.start)
        }
    }
  }

  station = station_of(@stations, @id, burst.device)
  if not fits_history(burst, station) { fail :wrong_buffer }
  if not station.latest_burst.may_lend(burst.number) { fail :burst_over }
  Chain {
    pool: @pool,
    window: station.window,
    rest: station.window.held_among(burst.start, burst.frames),
    retries: station.window.held_among(burst.start, burst.retries),
    index: proof_only(burst.device.index),
  }
}

// Takes the reply to a burst, in which bit i is set if frame `burst.start + i` has arrived. Each of
// those frames goes to `release`, oldest first. The burst's others count as missed. If no reply
// came, pass 0.
//
// A burst's first reply uses a try of each missed frame, even if a new speed or a smaller window
// has ended the burst. It uses none if the device has since slept or had another burst built.
//
// A reply that's late or repeated releases what it newly acknowledges, and doesn't end a later
// burst. That burst may have those frames on the air, so don't reuse one until the radio is done.
//
// A frame counts as sent once it's in a built burst, even one that never went on the air. Only bits
// for frames that weren't in this burst or an earlier one are ignored, so to say that everything
// arrived, pass `burst.frames`.
pub fn TransmitBuffer.acknowledge(edit self, burst: Burst, bitmap: u64, release: fn(take Frame))
    fails Problem {
  claim fails == ((old self).burst_refusal(burst) is not none)
  claim if fails problem { problem == (old self).burst_refusal(burst) }
  claim if (old self).may_have_built(burst) and fails problem { problem != :wrong_buffer }
  claim if succeeds { burst.first_unsent <= @frames(burst.device).size }
  claim @only_changed(burst.device, old self)
  claim if succeeds and (old self).station(burst.device) is some(before) {
    latest_burst = before.latest_burst.closed_if(burst.number == before.latest_burst.number)
    @station(burst.device) is some(after)
      and after.differs_only_in_frames(Station { ..before, latest_burst })
  }

  // A frame leaves the pool if it was sent and is acknowledged, and otherwise stays as it is.
  claim @frames(burst.device).size == (old self).frames(burst.device).size
  claim every sequence, before in (old self).frames(burst.device) {
    after = @frames(burst.device)[sequence]
    if succeeds and burst.is_acknowledged(sequence, bitmap) {
      after is none
    } else {
      identical(after, before)
    }
  }

  // Those that leave are what `release` gets, once each and oldest first.
  spec queued = (old self).frames(burst.device)
  claim identical(handed_over<Frame>(), gone(queued, @frames(burst.device), queued.size))

  // If this closes the burst, each of its frames that's left uses a try, and no other frame does.
  claim if succeeds and (old self).station(burst.device) is some(before) {
    is_counted = before.max_tries is not none and before.latest_burst.awaits_reply_to(burst.number)
    @station(burst.device) is some(after)
      and every sequence in after.window.start..after.next_sequence() {
        after.tries_used(sequence)
          == before.tries_used(sequence) + if is_counted and sequence < burst.end() { 1 } else { 0 }
      }
  }

  edit station = station_of(edit @stations, @id, burst.device)
  if not fits_history(burst, station) { fail :wrong_buffer }
  has_closed = station.latest_burst.close_by_reply(burst.number)
  arrived = burst.arrivals(bitmap, station.window)
  proof arrivals_are_in_the_pool(old self, burst, bitmap, arrived)
  station.release(edit @pool, edit @backlogs, arrived, release)
  proof no_more_tries_than_before(station, (old self).station(burst.device))
  spec released = station
  if has_closed and station.max_tries is not none { station.window.use_try_before(burst.end()) }
  proof tries_move_no_frame(released, station, @pool, @backlogs)  // This saves a long search.
  track(edit @turns, edit @deadlines, burst.device.index, station, @pool)
}

// Gives up on the device's oldest frame, and returns it, so that the window can move on. It's for a
// frame that's missed again and again or can't fit the limit, or to make room in the pool.
//
// Send the device its `window_start` afterward, or it may wait for this frame until its next burst.
pub fn TransmitBuffer.drop_oldest(edit self, device: Device) -> Frame? fails Problem {
  spec before = (old self).frames(device)
  claim fails == ((old self).station(device) is none)
  claim if fails problem { problem == @why_unknown(device) }
  claim @only_changed(device, old self) and @only_gained_or_lost_frames(device, old self)
  claim if succeeds {
    match before.find_where(item => item is not none) {
      some(oldest) => identical(result, before[oldest]?.frame)
        and identical(@frames(device), before.with_item_at(oldest, none))
      none => result is none and identical(@frames(device), before)
    }
  }

  proof starts_at_the_oldest(self, device)  // Without this, the proof takes a long search.
  edit station = station_of(edit @stations, @id, device)
  oldest = station.take_oldest(edit @pool, edit @backlogs)
  track(edit @turns, edit @deadlines, device.index, station, @pool)
  oldest
}

// Passes every device's spent frames to `release`, with each device's oldest first. A device that
// has a burst in flight is left alone, since the radio may be reading its frames.
//
// Send each guest the `window_start` that comes with its last frame, or if it's asleep, tell it
// when it wakes. If there's nothing to collect, this takes the same short time in a buffer of any
// size.
pub fn TransmitBuffer.collect_spent(edit self, release: fn(take Spent<Frame>)) {
  // A frame leaves the pool if it's spent and its device has no burst in flight, and otherwise
  // stays as it is.
  claim every device: Device {
    @only_gained_or_lost_frames(device, old self)
      and @frames(device).size == (old self).frames(device).size
      and every sequence, before in (old self).frames(device) {
        after = @frames(device)[sequence]
        if (old self).is_collectable(device, sequence) {
          after is none
        } else {
          identical(after, before)
        }
      }
  }

  claim @has_nothing_to_collect()

  // Those that leave are what `release` gets, once each and with each device's oldest first.
  claim every spent in collected<Frame>() { (old self).would_give(spent) }
  claim are_oldest_first(collected<Frame>())
  claim every device: Device {
    every sequence: Int {
      not (old self).is_collectable(device, sequence)
        or is_among(collected<Frame>(), device, sequence)
    }
  }

  loop {
    invariant @keeps_shared_state_of(old self)
    invariant every device: Device { @has_only_collected(device, old self) }
    invariant @has_given(collected<Frame>(), old self)
    decreases @pool.capacity() - @pool.room

    spec before = self
    spec so_far = collected<Frame>()
    spent = @take_spent() else break
    proof one_more_collected(old self, before, self, spent)
    proof one_more_given(old self, before, self, spent, so_far)
    _ = hand_over(spent, release)
  }

  proof all_collected(old self, self)
}

// Takes the oldest frame of a device that has any to collect.
fn TransmitBuffer.take_spent(edit self) -> Spent<Frame>? {
  claim match result {
    some(spent) => (old self).would_give(spent) and @has_just_taken(spent, old self)
    none => identical(self, old self) and @has_nothing_to_collect()
  }

  proof due_means_collectable(self)
  index = try @deadlines.find_due(@pool.now)
  edit station = @stations[index] else never
  device = Device { buffer_id: @id, index, serial: station.serial }
  sequence = station.window.start
  reason = station.why_oldest_is_spent(@pool) else never
  frame = station.take_oldest(edit @pool, edit @backlogs) else never
  track(edit @turns, edit @deadlines, index, station, @pool)
  spent = Spent { device, sequence, reason, window_start: station.window.start, frame }
  proof window_moves_to_the_next(old self, self, spent)
  spent
}

// One frame of a burst, borrowed from the pool.
pub data Subframe<Frame: Owned> {
  sequence: Sequence,
  size: FrameSize,
  is_retry: Bool,
  frame: read Frame,
}

pub type Chain<Frame: Owned> {
  pool: read Pool<Frame>,
  window: read Window,
  rest: u64,
  retries: u64,
  index: ProofOnly<Size>,  // The device's.
}
  claim are_stored(@window, @rest, @pool, @index)

pub Chain<Frame: Owned> is Iterator {
  fn next(edit self) -> Subframe<Frame>? {
    claim if result is some(sub) {
      (old self).to_lend(sub.sequence) is some(stored)
        and identical(sub.frame, stored.frame)
        and sub.size == stored.entry.size
        and sub.is_retry == (old self).is_retry(sub.sequence)
    }

    // That's the oldest that was left, and the later ones are all still to come.
    claim every sequence: Int {
      before = (old self).to_lend(sequence)
      @is_retry(sequence) == (old self).is_retry(sequence)
        and if result is some(sub) and sequence >= sub.sequence {
          identical(@to_lend(sequence), if sequence == sub.sequence { none } else { before })
        } else {
          before is none and @to_lend(sequence) is none
        }
    }

    if @rest == 0 { return none }
    bit = @rest.trailing_zeros()
    @rest &= @rest - 1
    entry = @window.entry(bit)
    owner: ProofOnly<Owner> = proof_only(Owner { index: @index, sequence: @window.start + bit })
    Subframe {
      sequence: @window.start + bit,
      size: entry.size,
      is_retry: (@retries >> bit) & 1 == 1,
      frame: @pool.frame(entry, owner),
    }
  }
}

// Every call that's given a handle begins here. This takes just the list and the buffer's id, so
// that a caller can edit the pool while it has the station.
fn station_of(stations: [Station?], buffer_id: Int, device: Device) -> edit Station fails Problem {
  if device.buffer_id != buffer_id { fail :wrong_buffer }
  edit place = stations.get(device.index) else fail :not_connected
  edit station = place else fail :not_connected
  if station.serial != device.serial { fail :not_connected }
  station
}

// Notes whether a station that has just changed is ready, and when it will have a frame to collect.
inline fn track<Frame: Owned>(
  edit turns: Turns,
  edit deadlines: Deadlines,
  index: Size,
  station: Station,
  pool: Pool<Frame>,
) {
  turns.set_ready(index, station.is_ready())
  if station.has_limits() { track_deadline(edit deadlines, index, station, pool) }
}

// This is kept out of `track`, where it would slow a program that gives no limits.
fn track_deadline<Frame: Owned>(
  edit deadlines: Deadlines,
  index: Size,
  station: Station,
  pool: Pool<Frame>,
) {
  proved require index < deadlines.by_device.size and station.finds_its_oldest(pool)
  claim deadlines.by_device.size == old deadlines.by_device.size
  claim every other, deadline in deadlines.by_device {
    deadline
      == if other == index {
        station.due_at(pool.ledger[station.backlog.id])
      } else {
        (old deadlines).by_device[other]
      }
  }

  deadlines.set(index, station.deadline(pool))
}

// The number after that of its last frame.
internal fn Burst.end(self) -> Sequence {
  claim never panics

  @start + @frames.bit_width()
}

// The frames of the window that a reply to this burst acknowledges.
fn Burst.arrivals(self, bitmap: u64, window: Window) -> u64 {
  require @start <= window.start
  claim result & ~window.held == 0
  claim every sequence in 0..window.end {
    has_bit(result, sequence - window.start)
      == (window.holds(sequence) and @is_acknowledged(sequence, bitmap))
  }

  window.held_before(@first_unsent) & window.held_among(@start, bitmap)
}

// A window only moves forward, so a burst that's ahead of it came from another buffer, even if the
// two have the same id.
fn fits_history(burst: Burst, station: Station) -> Bool {
  burst.start <= station.window.start and burst.first_unsent <= station.window.first_new
}
