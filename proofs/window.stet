// Lemmas for the claims in window.stet.
part of window

proof fn oldest_part_skips_none(part: u64, whole: u64) {
  require is_oldest_part(part, whole)
  claim skips_none(part, whole) by bits
  claim every bit in 0..64 {
    if has_bit(part, bit) { bit < whole.bit_width() and has_bit(whole, bit) }
  } by bits
}

// Clearing the lowest bit of `rest` moves just that frame into the part that's done, as its newest.
pub proof fn clearing_the_lowest_bit(frames: u64, rest: u64) {
  require rest != 0, is_oldest_part(frames ^ rest, frames)

  spec lowest = rest.trailing_zeros()
  spec before = frames ^ rest
  spec after = frames ^ (rest & (rest - 1))
  claim is_oldest_part(after, frames) by bits
  claim has_bit(frames, lowest) and not has_bit(before, lowest) by bits
  claim every bit in 0..64 {
    if has_bit(before, bit) { bit < lowest }
  } by bits

  claim every bit in 0..64 {
    has_bit(after, bit) == (has_bit(before, bit) or bit == lowest)
  } by bits
}

proof fn no_frames(window: Window, count: Int) {
  claim window.bytes_below(0, count) == 0

  if count > 0 { no_frames(window, count - 1) }
}

proof fn one_more_frame(window: Window, before: u64, after: u64, added: Int, count: Int) {
  require 0 <= added < 64, count <= 64, not has_bit(before, added)
  require every bit in 0..64 {
    has_bit(after, bit) == (has_bit(before, bit) or bit == added)
  }

  claim window.bytes_below(after, count)
    == window.bytes_below(before, count) + if added < count { window.bytes_at(added) } else { 0 }

  if count > 0 { one_more_frame(window, before, after, added, count - 1) }
}
