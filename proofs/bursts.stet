// Lemmas for the claims in bursts.stet.
part of bursts

proof fn sizes_agree<Frame: Owned>(
  window: Window,
  frames: [Stored<Frame>?],
  bitmap: u64,
  count: Int,
) {
  require every bit in 0..64 {
    if has_bit(bitmap, bit) {
      frames.get(window.start + bit) is some(some(stored))
        and stored.entry == window.entry_of(window.start + bit)
    }
  }

  claim window.bytes_below(bitmap, count) == bytes_on_air(frames, window.start, bitmap, count)

  if count > 0 { sizes_agree(window, frames, bitmap, count - 1) }
}

// Every frame that has been sent is older than every frame that hasn't, so oldest first will do.
proof fn missed_frames_are_oldest<Frame: Owned>(
  buffer: TransmitBuffer<Frame>,
  device: Device,
  frames: u64,
) {
  require buffer.station(device) is some(station)
    and window.skips_none(frames, station.window.held)
    and station.window.has_all(frames)
  claim buffer.puts_missed_first(device, frames)
}

// Each entry of a backlog is for a frame in the pool, so the pool fills before the backlogs do.
proof fn backlogs_have_room<Frame: Owned>(buffer: TransmitBuffer<Frame>) {
  require buffer.pool.room > 0
  claim buffer.backlogs.has_room()

  prove every index, line in buffer.backlogs.lines {
    line.entries.size <= count_held(buffer.pool.ledger[index])
  } by {
    if buffer.stations[index] is some(station) {
      counts_agree(station, buffer.pool, buffer.backlogs)
    }
  }
}
