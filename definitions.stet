// The terms that the claims in bursts.stet are written in. They're never compiled.
part of bursts

// --- Devices and their frames ---

internal spec fn TransmitBuffer.station(self, device: Device) -> Station? {
  station = try (try @stations.get(device.index))
  if device.buffer_id == @id and station.serial == device.serial { station } else { none }
}

// Whether `connect` may have returned this handle already.
internal spec fn TransmitBuffer.has_issued(self, device: Device) -> Bool {
  device.buffer_id == @id and device.serial <= @connection_count
}

// What the device has queued, by sequence number, with none for each frame that has left the pool.
internal spec fn TransmitBuffer.frames(self, device: Device) -> [Stored<Frame>?] {
  if @station(device) is none { [] } else { @pool.ledger[device.index] }
}

spec fn TransmitBuffer.total_held(self) -> Int { @pool.ledger.sum(frames => count_held(frames)) }

spec fn TransmitBuffer.has_sent(self, device: Device, sequence: Int) -> Bool {
  @station(device) is some(station) and sequence < station.window.first_new
}

// It has a frame in the pool, is awake and has no burst in flight.
spec fn TransmitBuffer.is_ready(self, device: Device) -> Bool {
  @station(device) is some(station)
    and not station.is_asleep
    and not station.has_burst_in_flight()
    and any item in @frames(device) { item is not none }
}

spec fn is_ready_at(stations: [Station?], index: Int) -> Bool {
  stations.get(index) is some(some(station)) and station.is_ready()
}

// --- Why a call fails ---

// The reason that's given for a handle that has no station here.
spec fn TransmitBuffer.why_unknown(self, device: Device) -> Problem {
  if device.buffer_id != @id { :wrong_buffer } else { :not_connected }
}

// Why it can't take another frame for this device, if it can't.
spec fn TransmitBuffer.refusal(self, device: Device) -> Problem? {
  station = @station(device) else return @why_unknown(device)
  if station.max_frames is some(most) and count_held(@frames(device)) >= most {
    return :device_full
  }

  if @total_held() >= @pool.capacity() { :pool_full } else { none }
}

// Why building a burst for this device fails, if it does. A spent frame counts wherever it is in
// the queue, and :needs_airtime has the least limit that would do.
spec fn TransmitBuffer.build_refusal(self, device: Device, limit: Duration) -> Problem? {
  station = @station(device) else return @why_unknown(device)
  if not @is_ready(device) { return none }
  if @has_spent_frame(device) { return :spent_frame }
  oldest = station.window.entry_of(station.window.start)
  needed = station.speed.airtime(airtime.size_on_air(oldest.size))
  if needed > limit { :needs_airtime(needed) } else { none }
}

// Why it won't act on this burst at all, if it won't.
spec fn TransmitBuffer.burst_refusal(self, burst: Burst) -> Problem? {
  station = @station(burst.device) else return @why_unknown(burst.device)
  if fits_history(burst, station) { none } else { :wrong_buffer }
}

// This is true of each burst that it has built, and may not be of one from another buffer.
internal spec fn TransmitBuffer.may_have_built(self, burst: Burst) -> Bool {
  @has_issued(burst.device)
    and if @station(burst.device) is some(station) { fits_history(burst, station) }
}

// --- What a call leaves alone ---

// Whether every other device is as it was, with the same frames.
spec fn TransmitBuffer.only_changed(self, device: Device, before: TransmitBuffer<Frame>) -> Bool {
  @connection_count >= before.connection_count and every other: Device {
    other == device
      or (@station(other) == before.station(other)
        and identical(@frames(other), before.frames(other)))
  }
}

// Whether nothing about this device has changed, other than which frames it has. Those that it
// still has have used no more tries.
spec fn TransmitBuffer.only_gained_or_lost_frames(
  self,
  device: Device,
  before: TransmitBuffer<Frame>,
) -> Bool {
  match before.station(device) {
    some(was) =>
      @station(device) is some(now) and now.differs_only_in_frames(was) and now.keeps_tries_of(was)
    none => @station(device) is none
  }
}

// Whether all that the devices share is the same: the id, the sizes, the time, whose turn it is and
// the count of connections.
spec fn TransmitBuffer.keeps_shared_state_of(self, before: TransmitBuffer<Frame>) -> Bool {
  @id == before.id
    and @connection_count == before.connection_count
    and @stations.size == before.stations.size
    and @turns.from == before.turns.from
    and @pool.now == before.pool.now
    and @pool.capacity() == before.pool.capacity()
}

// Whether a handle that had been issued has seen nothing go backward. A number still stands for the
// same frame, and a frame, a device or a burst that had gone is still gone.
internal spec fn TransmitBuffer.only_moved_on(
  self,
  device: Device,
  before: TransmitBuffer<Frame>,
) -> Bool {
  if not before.has_issued(device) { return true }
  now = @station(device) else return @has_issued(device)
  was = before.station(device) else return false
  now.window.start >= was.window.start
    and now.window.first_new >= was.window.first_new
    and now.latest_burst.number >= was.latest_burst.number
    and if now.has_burst_in_flight() and now.latest_burst.number == was.latest_burst.number {
      now.latest_burst == was.latest_burst and now.speed == was.speed
    }
    and @frames(device).size >= before.frames(device).size
    and every sequence, item in before.frames(device) {
      @frames(device)[sequence] is none or identical(@frames(device)[sequence], item)
    }
}

// --- A burst that has just been built ---

// Going by the sizes that were given to `enqueue`, there's time for the preamble and every bit at
// the speed that the device has now. That time is within the limit, and no more than it needs.
spec fn TransmitBuffer.fits_airtime(self, burst: Burst, limit: Duration) -> Bool {
  speed = @station(burst.device)?.speed else return false
  sending = burst.airtime.micros() - speed.preamble.micros()
  burst.speed == speed
    and burst.bytes == bytes_on_air(@frames(burst.device), burst.start, burst.frames, 64)
    and burst.bytes * 8 * 1000 <= sending * speed.kbit_per_second
    and burst.airtime <= limit
    and burst.airtime == speed.airtime(burst.bytes)
}

// What frame `start + i` takes up on the air, added up for each bit i of the bitmap.
spec fn bytes_on_air<Frame: Owned>(
  frames: [Stored<Frame>?],
  start: Int,
  bitmap: u64,
  count: Int,
) -> Int {
  if count <= 0 { return 0 }
  bit = count - 1
  earlier = bytes_on_air(frames, start, bitmap, bit)
  if has_bit(bitmap, bit) and frames.get(start + bit) is some(some(stored)) {
    earlier + airtime.size_on_air(stored.entry.size)
  } else {
    earlier
  }
}

// It starts with the device's oldest frame, and has only frames that are in the pool and the
// window.
spec fn TransmitBuffer.has_in_window(self, burst: Burst) -> Bool {
  frames = @frames(burst.device)
  station = @station(burst.device) else return false
  frames.find_where(item => item is not none) == burst.start
    and burst.has(burst.start)
    and every bit in 0..64 {
      if has_bit(burst.frames, bit) {
        bit < station.window.size and frames.get(burst.start + bit) is some(some(_))
      }
    }
}

// If the bitmap has any new frame, it has every frame that was missed, and has those first.
spec fn TransmitBuffer.puts_missed_first(self, device: Device, bitmap: u64) -> Bool {
  start = @station(device)?.window.start else return false
  every bit in 0..64 {
    every missed, item in @frames(device) {
      is_new = has_bit(bitmap, bit) and not @has_sent(device, start + bit)
      if is_new and item is not none and @has_sent(device, missed) {
        has_bit(bitmap, missed - start) and missed < start + bit
      }
    }
  }
}

// The oldest frame that it leaves out is beyond the window, or would take it over the limit.
spec fn TransmitBuffer.is_longest(
  self,
  device: Device,
  bitmap: u64,
  bytes: Int,
  limit: Duration,
) -> Bool {
  frames = @frames(device)
  station = @station(device) else return false
  start = station.window.start
  every bit in 0..station.window.size {
    is_next = not has_bit(bitmap, bit) and every older in 0..bit {
      has_bit(bitmap, older) or frames.get(start + older) is not some(some(_))
    }

    if is_next and frames.get(start + bit) is some(some(stored)) {
      is_over_limit(bytes + airtime.size_on_air(stored.entry.size), station.speed, limit)
    }
  }
}

spec fn is_over_limit(bytes: Int, speed: Speed, limit: Duration) -> Bool {
  bytes * 8 * 1000 > (limit.micros() - speed.preamble.micros()) * speed.kbit_per_second
}

spec fn TransmitBuffer.marks_its_retries(self, burst: Burst) -> Bool {
  every bit in 0..64 {
    has_bit(burst.retries, bit)
      == (has_bit(burst.frames, bit) and @has_sent(burst.device, burst.start + bit))
  }
}

// It passes over no frame, so of those in the pool, it has just the ones before its end.
internal spec fn TransmitBuffer.has_all_up_to_its_end(self, burst: Burst) -> Bool {
  every sequence, item in @frames(burst.device) {
    item is none or (sequence < burst.end()) == burst.has(sequence)
  }
}

spec fn TransmitBuffer.has_none_spent(self, burst: Burst) -> Bool {
  every sequence: Int {
    not burst.has(sequence) or @why_spent(burst.device, sequence) is none
  }
}

// The burst is in flight, and its frames are the only ones that have come to count as sent.
spec fn TransmitBuffer.has_just_sent(self, burst: Burst, before: TransmitBuffer<Frame>) -> Bool {
  was = before.station(burst.device) else return false
  now = @station(burst.device) else return false
  was.is_ready()
    and now == Station { ..was, window: now.window, latest_burst: now.latest_burst }
    and now.latest_burst.number == burst.number
    and now.latest_burst.end == burst.end()
    and now.latest_burst.state is :in_flight
    and now.window.size == was.window.size
    and now.keeps_tries_of(was)
    and burst.number > was.latest_burst.number
    and burst.first_unsent == now.window.first_new
    and every sequence, item in @frames(burst.device) {
      if item is not none {
        @has_sent(burst.device, sequence)
          == (before.has_sent(burst.device, sequence) or burst.has(sequence))
      }
    }
}

// --- What a burst lends, and what its reply acknowledges ---

internal spec fn Burst.has(self, sequence: Int) -> Bool { has_bit(@frames, sequence - @start) }

// The frame with this number, if the chain has yet to lend it.
internal spec fn Chain.to_lend(self, sequence: Int) -> Stored<Frame>? {
  if not has_bit(@rest, sequence - @window.start) { return none }
  try (try @pool.ledger.get(@index)).get(sequence)
}

spec fn Chain.is_retry(self, sequence: Int) -> Bool { has_bit(@retries, sequence - @window.start) }

internal spec fn Burst.is_acknowledged(self, sequence: Int, bitmap: u64) -> Bool {
  sequence < @first_unsent and has_bit(bitmap, sequence - @start)
}

// --- Spent frames, and what collecting hands over ---

// Why this frame is spent, if it's in the pool and it is.
internal spec fn TransmitBuffer.why_spent(self, device: Device, sequence: Int) -> SpentReason? {
  (try @station(device)).why_spent(sequence, @frames(device), @pool.now)
}

spec fn TransmitBuffer.has_spent_frame(self, device: Device) -> Bool {
  any sequence in 0..@frames(device).size { @why_spent(device, sequence) is not none }
}

// It's spent, and its device has no burst in flight.
internal spec fn TransmitBuffer.is_collectable(self, device: Device, sequence: Int) -> Bool {
  @station(device) is some(station)
    and not station.has_burst_in_flight()
    and @why_spent(device, sequence) is not none
}

spec fn TransmitBuffer.has_nothing_to_collect(self) -> Bool {
  every device: Device {
    every sequence: Int { not @is_collectable(device, sequence) }
  }
}

// Whether this is a frame to collect, with the right details. Its window start is the number of the
// device's next frame in the pool, or else of the next that's queued.
spec fn TransmitBuffer.would_give(self, spent: Spent<Frame>) -> Bool {
  frames = @frames(spent.device)
  @is_collectable(spent.device, spent.sequence)
    and spent.reason == @why_spent(spent.device, spent.sequence)
    and frames.get(spent.sequence) is some(some(stored))
    and identical(spent.frame, stored.frame)
    and spent.sequence < spent.window_start <= frames.size
    and frames.get(spent.window_start) is not some(none)
    and every between in spent.sequence + 1..spent.window_start { frames[between] is none }
}

// What this call has passed to `collect_spent`'s `release`, in order.
spec fn collected<Frame: Owned>() -> [Spent<Frame>] { handed_over<Spent<Frame>>() }

spec fn are_oldest_first<Frame: Owned>(given: [Spent<Frame>]) -> Bool {
  every j in 0..given.size {
    every i in 0..j {
      given[i].device != given[j].device or given[i].sequence < given[j].sequence
    }
  }
}

spec fn is_among<Frame: Owned>(given: [Spent<Frame>], device: Device, sequence: Int) -> Bool {
  any spent in given { spent.device == device and spent.sequence == sequence }
}

// --- How far collecting has got ---

// That frame was its device's oldest, and its leaving is the only change.
spec fn TransmitBuffer.has_just_taken(
  self,
  spent: Spent<Frame>,
  before: TransmitBuffer<Frame>,
) -> Bool {
  device = spent.device
  @keeps_shared_state_of(before)
    and @pool.room > before.pool.room
    and @only_changed(device, before)
    and @only_gained_or_lost_frames(device, before)
    and before.station(device)?.window.start == spent.sequence
    and @station(device)?.window.start == spent.window_start
    and 0 <= spent.sequence < before.frames(device).size
    and identical(@frames(device), before.frames(device).with_item_at(spent.sequence, none))
}

// Whether the device's window has only moved past frames that were there to collect.
spec fn TransmitBuffer.has_only_collected(
  self,
  device: Device,
  first: TransmitBuffer<Frame>,
) -> Bool {
  was = first.station(device) else return @station(device) is none
  now = @station(device) else return false
  @only_gained_or_lost_frames(device, first)
    and now.window.start >= was.window.start
    and @frames(device).size == first.frames(device).size
    and every sequence, item in first.frames(device) {
      if sequence < now.window.start {
        @frames(device)[sequence] is none
          and (item is none or first.is_collectable(device, sequence))
      } else {
        identical(@frames(device)[sequence], item)
      }
    }
}

spec fn TransmitBuffer.has_passed(self, device: Device, sequence: Int) -> Bool {
  @station(device) is some(station) and sequence < station.window.start
}

// Whether these are just the frames that the windows have moved past.
spec fn TransmitBuffer.has_given(
  self,
  given: [Spent<Frame>],
  first: TransmitBuffer<Frame>,
) -> Bool {
  are_oldest_first(given)
    and (every spent in given {
      first.would_give(spent) and @has_passed(spent.device, spent.sequence)
    })
    and every device: Device {
      every sequence, item in first.frames(device) {
        item is none or not @has_passed(device, sequence) or is_among(given, device, sequence)
      }
    }
}
