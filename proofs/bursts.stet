// Lemmas for the claims in bursts.stet.
part of bursts

// --- For `enqueue` ---

// Each entry of a backlog is for a frame in the pool, so the pool fills before the backlogs do.
proof fn backlogs_have_room<Frame: Owned>(buffer: TransmitBuffer<Frame>) {
  require buffer.pool.room > 0
  claim buffer.backlogs.has_room()

  prove every index, line in buffer.backlogs.lines {
    line.entries.size <= count_held(buffer.pool.ledger[index])
  } by {
    if buffer.stations[index] is some(station) {
      counts_agree(station, buffer.pool, buffer.backlogs)
    }
  }
}

// --- For `build_burst` ---

// A window is only empty if its device has no frames at all.
proof fn ready_means_has_a_frame<Frame: Owned>(buffer: TransmitBuffer<Frame>) {
  claim every device: Device {
    if buffer.station(device) is some(station) {
      station.is_ready() == buffer.is_ready(device)
        and if station.window.held != 0 {
          buffer.frames(device).get(station.window.start) is some(some(_))
        }
    }
  }
}

// No frame has used more tries or waited longer than its device's oldest.
proof fn oldest_is_spent_first<Frame: Owned>(buffer: TransmitBuffer<Frame>, device: Device) {
  claim if buffer.station(device) is some(station) {
    every sequence: Int {
      buffer.why_spent(device, sequence) is none
        or buffer.why_spent(device, station.window.start) is not none
    }
  }
}

proof fn sizes_agree<Frame: Owned>(
  window: Window,
  frames: [Stored<Frame>?],
  bitmap: u64,
  count: Int,
) {
  require every bit in 0..64 {
    if has_bit(bitmap, bit) {
      frames.get(window.start + bit) is some(some(stored))
        and stored.entry == window.entry_of(window.start + bit)
    }
  }

  claim window.bytes_below(bitmap, count) == bytes_on_air(frames, window.start, bitmap, count)

  if count > 0 { sizes_agree(window, frames, bitmap, count - 1) }
}

// Every frame that has been sent is older than every frame that hasn't, so oldest first will do.
proof fn missed_frames_are_oldest<Frame: Owned>(
  buffer: TransmitBuffer<Frame>,
  device: Device,
  frames: u64,
) {
  require buffer.station(device) is some(station)
    and window.skips_none(frames, station.window.held)
    and station.window.has_all(frames)
  claim buffer.puts_missed_first(device, frames)
}

// `select` passes over no frame, so a burst's last frame says which others it has.
proof fn all_up_to_the_last<Frame: Owned>(
  buffer: TransmitBuffer<Frame>,
  device: Device,
  frames: u64,
) {
  require buffer.station(device) is some(station)
    and window.skips_none(frames, station.window.held)
    and frames & ~station.window.held == 0
  claim buffer.station(device) is some(station) and every sequence, item in buffer.frames(device) {
    bit = sequence - station.window.start
    item is none or (bit < frames.bit_width()) == has_bit(frames, bit)
  }

  if buffer.station(device) is some(station) { below_the_last(frames, station.window.held) }
}

proof fn below_the_last(taken: u64, held: u64) {
  require window.skips_none(taken, held), taken & ~held == 0
  claim taken.bit_width() <= held.bit_width() by bits
  claim every bit in 0..64 {
    if has_bit(held, bit) { (bit < taken.bit_width()) == has_bit(taken, bit) }
  }

  prove taken == 0 or has_bit(taken, taken.bit_width() - 1) by bits
}

// `select` stopped at a frame that's over the budget, and so is over the limit.
proof fn nothing_more_fits<Frame: Owned>(
  buffer: TransmitBuffer<Frame>,
  device: Device,
  selection: Selection,
  limit: Duration,
) {
  require buffer.station(device) is some(station)
    and selection.frames & ~station.window.inside() == 0
    and selection.bytes == station.window.bytes_of(selection.frames)
    and station.window.is_full_at(selection, station.speed.byte_budget(limit))
  claim buffer.is_longest(device, selection.frames, selection.bytes, limit)

  if buffer.station(device) is some(station) {
    left = station.window.inside() ^ selection.frames
    first_left_out(station.window.inside(), selection.frames)
    if left != 0 {
      few_bytes(station.window, selection.frames, 64)
      size = airtime.size_on_air(
        station.window.entry_of(station.window.start + left.trailing_zeros()).size
      )
      over_the_budget(selection.bytes + size, station.speed, limit)
    }
  }
}

proof fn first_left_out(held: u64, taken: u64) {
  require taken & ~held == 0

  spec left = held ^ taken
  claim every bit in 0..64 {
    if has_bit(held, bit) and not has_bit(taken, bit) { left != 0 and left.trailing_zeros() <= bit }
  } by bits

  claim if left != 0 {
    has_bit(held, left.trailing_zeros()) and not has_bit(taken, left.trailing_zeros())
  } by bits
}

// No burst comes near the most that a budget can be.
proof fn few_bytes(window: Window, frames: u64, count: Int) {
  require count >= 0
  claim window.bytes_below(frames, count) <= count * (1 << 33)

  if count > 0 { few_bytes(window, frames, count - 1) }
}

proof fn over_the_budget(bytes: BurstSize, speed: Speed, limit: Duration) {
  require bytes > speed.byte_budget(limit)
  claim is_over_limit(bytes, speed, limit)
}

// --- For `acknowledge` ---

// A reply can only acknowledge what has been sent, and those frames are all in the window.
proof fn arrivals_are_in_the_pool<Frame: Owned>(
  buffer: TransmitBuffer<Frame>,
  burst: Burst,
  bitmap: u64,
  arrived: u64,
) {
  require buffer.station(burst.device) is some(station)
    and fits_history(burst, station)
    and arrived & ~station.window.held == 0
    and every sequence in 0..station.window.end {
      has_bit(arrived, sequence - station.window.start)
        == (station.window.holds(sequence) and burst.is_acknowledged(sequence, bitmap))
    }

  claim buffer.station(burst.device) is some(station)
    and every sequence, item in buffer.frames(burst.device) {
      has_bit(arrived, sequence - station.window.start)
        == (item is not none and burst.is_acknowledged(sequence, bitmap))
    }
}

// The frame that's now the oldest has used no more tries than the one that was.
proof fn no_more_tries_than_before(station: Station, before: Station?) {
  require before is some(was)
    and station.window.start >= was.window.start
    and station.keeps_tries_of(was)
  claim before is some(was)
    and if station.window.held != 0 {
      station.window.tries_of(station.window.start) <= was.tries_used(was.window.start)
    }
}

proof fn tries_move_no_frame<Frame: Owned>(
  before: Station,
  after: Station,
  pool: Pool<Frame>,
  backlogs: Backlogs,
) {
  spec was = before.window
  spec now = after.window

  require before.agrees_with(backlogs), before.finds_its_frames(pool, backlogs)
  require after.backlog == before.backlog, after.lifetime == before.lifetime
  require now.start == was.start, now.end == was.end, now.held == was.held
  require every sequence: Int { now.entry_of(sequence) == was.entry_of(sequence) }

  claim after.finds_its_frames(pool, backlogs) and after.finds_its_oldest(pool)
}

// --- For `drop_oldest` and `collect_spent` ---

proof fn starts_at_the_oldest<Frame: Owned>(buffer: TransmitBuffer<Frame>, device: Device) {
  spec frames = buffer.frames(device)
  claim if buffer.station(device) is some(station) {
    station.window.start <= frames.size
      and frames.get(station.window.start) is not some(none)
      and every earlier in 0..station.window.start { frames[earlier] is none }
  }
}

// A device's deadline has come just when it has a frame to collect, and then that's its oldest.
proof fn due_means_collectable<Frame: Owned>(buffer: TransmitBuffer<Frame>) {
  claim every device: Device {
    if buffer.station(device) is some(station) {
      if buffer.deadlines.by_device[device.index] <= buffer.pool.now.micros() {
        buffer.is_collectable(device, station.window.start)
      } else {
        every sequence: Int { not buffer.is_collectable(device, sequence) }
      }
    }
  }
}

// A window starts at its oldest frame, so once that has gone it starts at the next.
proof fn window_moves_to_the_next<Frame: Owned>(
  before: TransmitBuffer<Frame>,
  after: TransmitBuffer<Frame>,
  spent: Spent<Frame>,
) {
  spec frames = before.frames(spent.device)

  require after.has_just_taken(spent, before), frames[spent.sequence] is not none

  claim spent.sequence < spent.window_start <= frames.size
  claim frames.get(spent.window_start) is not some(none)
  claim every between in spent.sequence + 1..spent.window_start { frames[between] is none }

  starts_at_the_oldest(after, spent.device)
}

// Taking a frame changes neither the time nor another frame's tries, so it makes no frame spent.
proof fn one_more_collected<Frame: Owned>(
  first: TransmitBuffer<Frame>,
  before: TransmitBuffer<Frame>,
  after: TransmitBuffer<Frame>,
  spent: Spent<Frame>,
) {
  require before.keeps_shared_state_of(first),
    every device: Device { before.has_only_collected(device, first) }
  require before.would_give(spent), after.has_just_taken(spent, before)
  claim first.would_give(spent)
  claim every device: Device { after.has_only_collected(device, first) }

  prove before.has_only_collected(spent.device, first)
  prove before.why_spent(spent.device, spent.sequence)
    == first.why_spent(spent.device, spent.sequence)
  prove after.has_only_collected(spent.device, first)
}

proof fn one_more_given<Frame: Owned>(
  first: TransmitBuffer<Frame>,
  before: TransmitBuffer<Frame>,
  after: TransmitBuffer<Frame>,
  spent: Spent<Frame>,
  given: [Spent<Frame>],
) {
  require before.has_given(given, first),
    first.would_give(spent),
    after.has_just_taken(spent, before)
  claim after.has_given(given + [spent], first)

  prove is_among(given + [spent], spent.device, spent.sequence)
}

proof fn all_collected<Frame: Owned>(first: TransmitBuffer<Frame>, last: TransmitBuffer<Frame>) {
  require last.keeps_shared_state_of(first), last.has_nothing_to_collect()
  require every device: Device { last.has_only_collected(device, first) }
  claim every device: Device {
    every sequence: Int {
      not first.is_collectable(device, sequence) or last.has_passed(device, sequence)
    }
  }
}
