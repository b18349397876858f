// Takes turns among the devices that are ready, so that the caller needn't ask each one.

// Bit `i % 64` of `ready[i / 64]` is for device i. Unlike a BitSet, it never allocates once it's
// made. The next search begins at `from`.
pub type Turns { ready: List<u64>, from: Size }

pub fn Turns.new(device_count: Size) -> Turns {
  Turns { ready: List.filled(device_count.ceil_div(64), u64(0)), from: 0 }
}

pub fn Turns.set_ready(edit self, index: Size, is_ready: Bool) {
  bit = u64(1) << (index % 64)
  edit word = @ready[index / 64]
  word = if is_ready { word | bit } else { word & ~bit }
}

// The first ready device after the one that was returned last, going round to the start.
pub fn Turns.next(edit self) -> Size? {
  index = try (@first_ready(@from) else @first_ready(0))
  @from = index + 1
  index
}

fn Turns.first_ready(self, from: Size) -> Size? {
  var wanted = u64.max_value() <<% (from % 64)
  for at in from / 64..@ready.size {
    word = @ready[at] & wanted
    if word != 0 { return at * 64 + word.trailing_zeros() }
    wanted = u64.max_value()
  }

  none
}
