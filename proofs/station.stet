// Lemmas for the claims in station.stet.
part of station

pub proof fn nothing_gone<Frame: Owned>(frames: [Stored<Frame>?], count: Int) {
  claim gone(frames, frames, count).size == 0
}

proof fn one_more_gone<Frame: Owned>(
  before: [Stored<Frame>?],
  so_far: [Stored<Frame>?],
  sequence: Int,
  count: Int,
) {
  require 0 <= sequence < before.size, so_far.size == before.size, before[sequence] is not none
  require every later in sequence..before.size { identical(so_far[later], before[later]) }
  claim before[sequence] is some(stored)
    and identical(
      gone(before, so_far.with_item_at(sequence, none), count),
      gone(before, so_far, count) + if sequence < count { [stored.frame] } else { [] },
    )

  if count > 0 { one_more_gone(before, so_far, sequence, count - 1) }
}

proof fn clearing_the_lowest_bit(frames: u64, rest: u64) {
  require rest != 0, is_oldest_part(frames ^ rest, frames)

  spec lowest = rest.trailing_zeros()
  claim is_oldest_part(frames ^ (rest & (rest - 1)), frames) by bits
  claim every bit in 0..64 {
    if has_bit(frames ^ rest, bit) { bit < lowest }
  } by bits

  claim has_bit(frames, lowest) and not has_bit(frames ^ rest, lowest) by bits
  claim every bit in 0..64 {
    has_bit(frames ^ (rest & (rest - 1)), bit) == (has_bit(frames ^ rest, bit) or bit == lowest)
  } by bits
}

// If the older frames go in one round and the newer ones in the next, they all go in order.
pub proof fn gone_in_two_rounds<Frame: Owned>(
  before: [Stored<Frame>?],
  between: [Stored<Frame>?],
  after: [Stored<Frame>?],
  split: Int,
  count: Int,
) {
  require between.size == before.size, after.size == before.size
  require every sequence, item in between {
    identical(item, if sequence < split { after[sequence] } else { before[sequence] })
  }

  claim identical(
    gone(before, after, count),
    gone(before, between, count) + gone(between, after, count),
  )
  claim if count <= split { gone(between, after, count).size == 0 }

  if count > 0 { gone_in_two_rounds(before, between, after, split, count - 1) }
}

pub proof fn all_gone<Frame: Owned>(before: [Stored<Frame>?], after: [Stored<Frame>?], count: Int) {
  require every item in after { item is none }
  claim identical(gone(before, after, count), gone(before, [], count))

  if count > 0 { all_gone(before, after, count - 1) }
}
