// Takes turns among the devices that are ready, so that the caller needn't ask each one.

must only panic explicitly

// Bit `i % 64` of `ready[i / 64]` is for device i. Unlike a BitSet, it never allocates once it's
// made. The next search begins at `from`.
pub type Turns { ready: List<u64>, pub readonly from: Size }

pub fn Turns.new(device_count: Size) -> Turns {
  claim result.capacity() >= device_count
  claim every index: Size { not result.is_ready(index) }

  Turns { ready: List.filled(device_count.ceil_div(64), u64(0)), from: 0 }
}

internal fn Turns.set_ready(edit self, index: Size, is_ready: Bool) {
  proved require index < @capacity()
  claim @capacity() == (old self).capacity() and @from == old @from
  claim every other: Size {
    @is_ready(other) == if other == index { is_ready } else { (old self).is_ready(other) }
  }

  bit = u64(1) << (index % 64)
  edit word = @ready[index / 64]
  word = if is_ready { word | bit } else { word & ~bit }
}

// The first ready device after the one that was returned last, going round to the start.
pub fn Turns.next(edit self) -> Size? {
  claim @ready == old @ready
  claim if result is some(index) {
    @is_ready(index) and @from == index + 1
  } else {
    @from == old @from
  }

  claim every other: Size {
    if @is_ready(other) {
      result is some(index) and not is_sooner(other, index, old @from)
    }
  }

  index = try (@first_ready(@from) else @first_ready(0))
  @from = index + 1
  index
}

fn Turns.first_ready(self, from: Size) -> Size? {
  claim if result is some(index) { index >= from and @is_ready(index) }
  claim every other: Size {
    if other >= from and @is_ready(other) { result is some(index) and index <= other }
  }

  var wanted = u64.max_value() <<% (from % 64)
  for at in from / 64..@ready.size {
    invariant wanted
      == if at == from / 64 { u64.max_value() <<% (from % 64) } else { u64.max_value() }
    invariant every other in from..at * 64 { not @is_ready(other) }

    word = @ready[at] & wanted
    if word != 0 { return at * 64 + word.trailing_zeros() }
    wanted = u64.max_value()
  }

  none
}

pub spec fn Turns.capacity(self) -> Int { @ready.size * 64 }

pub spec fn Turns.is_ready(self, index: Int) -> Bool {
  0 <= index < @capacity() and has_bit(@ready[index / 64], index % 64)
}

// Whether `a` is reached before `b`, counting up from `from` and then again from 0.
pub spec fn is_sooner(a: Int, b: Int, from: Int) -> Bool {
  if (a >= from) == (b >= from) { a < b } else { a >= from }
}
