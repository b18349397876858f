// Lemmas for the claims in station.stet.
part of station

proof fn nothing_gone<Frame: Owned>(frames: [Stored<Frame>?], count: Int) {
  claim gone(frames, frames, count).size == 0
}

proof fn one_more_gone<Frame: Owned>(
  before: [Stored<Frame>?],
  so_far: [Stored<Frame>?],
  sequence: Int,
  count: Int,
) {
  require 0 <= sequence < before.size, so_far.size == before.size, before[sequence] is not none
  require every later in sequence..before.size { identical(so_far[later], before[later]) }
  claim before[sequence] is some(stored)
    and identical(
      gone(before, so_far.with_item_at(sequence, none), count),
      gone(before, so_far, count) + if sequence < count { [stored.frame] } else { [] },
    )

  if count > 0 { one_more_gone(before, so_far, sequence, count - 1) }
}

proof fn all_gone<Frame: Owned>(before: [Stored<Frame>?], after: [Stored<Frame>?], count: Int) {
  require every item in after { item is none }
  claim identical(gone(before, after, count), gone(before, [], count))

  if count > 0 { all_gone(before, after, count - 1) }
}

// Counting the window's bits and the backlog gives the number of its frames in the pool.
pub proof fn counts_agree<Frame: Owned>(station: Station, pool: Pool<Frame>, backlogs: Backlogs) {
  require station.agrees_with(backlogs), station.finds_its_frames(pool, backlogs)
  claim count_held(pool.ledger[station.backlog.id])
    == station.window.held.count_ones() + station.backlog.size

  frames = pool.ledger[station.backlog.id]
  count_so_far(station.window, frames, frames.size)
  no_bits_above(station.window.held, min(frames.size - station.window.start, 64), 64)
}

proof fn count_so_far<Frame: Owned>(window: Window, frames: [Stored<Frame>?], count: Int) {
  require 0 <= count <= frames.size
  require every sequence, item in frames {
    (item is not none) == (sequence >= window.end or window.holds(sequence))
  }

  claim count_held(frames[..count])
    == count_ones(window.held, min(max(count - window.start, 0), 64)) + max(count - window.end, 0)

  if count > 0 { count_so_far(window, frames, count - 1) }
}

proof fn no_bits_above(bitmap: u64, width: Int, count: Int) {
  require bitmap.bit_width() <= width <= count <= 64
  claim count_ones(bitmap, count) == count_ones(bitmap, width)

  if count > width { no_bits_above(bitmap, width, count - 1) }
}
