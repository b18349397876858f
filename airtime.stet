// How long a burst is on the air, and how much fits in a given time.

must only panic explicitly

// Each frame in a burst follows a delimiter, and is padded so that the next one is aligned.
const delimiter_size = 4
const alignment = 4

// A byte takes this many microseconds at 1 kbit/s.
const micros_per_byte = 8_000

// This is more than any burst can hold, which is 64 frames of under 2^32 bytes each.
const max_burst_size = 1 << 40

pub type BurstSize = Int where 0 <= it <= max_burst_size
pub type KbitPerSecond = Int where 1 <= it < 1 << 32
pub type Preamble = Duration where 0us <= it <= 1s

// The preamble is the time that a burst takes before its first byte, however short it is.
pub data Speed { kbit_per_second: KbitPerSecond, preamble: Preamble = 40us }

// The bytes that a frame takes up in a burst.
pub fn size_on_air(frame_size: u32) -> Int {
  claim result % 4 == 0 and frame_size + 4 <= result < frame_size + 8

  delimiter_size + Int(frame_size).round_up(alignment)
}

// How long a burst of this many bytes takes, rounded up to a whole microsecond.
pub fn Speed.airtime(self, bytes: BurstSize) -> Duration {
  // It's the shortest time in which the radio gets all the bits out.
  spec sending = result.micros() - @preamble.micros()
  claim sending * @kbit_per_second >= bytes * 8 * 1000 > (sending - 1) * @kbit_per_second

  @preamble + (bytes * micros_per_byte).ceil_div(@kbit_per_second) * 1us
}

// The most bytes that a burst can have within the limit. Working this out once spares a division
// for each frame.
pub fn Speed.byte_budget(self, limit: Duration) -> BurstSize {
  claim every bytes: BurstSize {
    if bytes > 0 { (bytes <= result) == (@airtime(bytes) <= limit) }
  }

  if limit <= @preamble { return 0 }
  micros = limit.micros() - @preamble.micros()
  scaled = micros.checked_mul(@kbit_per_second) else return max_burst_size
  min(scaled / micros_per_byte, max_burst_size)
}
