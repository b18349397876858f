// Helpers for the tests that are worked examples. A frame in those is a letter.
import bursts { Burst, Device, Speed, Spent, TransmitBuffer }

pub const speed = Speed { kbit_per_second: 54_000 }
pub const slower = Speed { kbit_per_second: 24_000 }

// The reply that has every bit set.
pub const everything = u64.max_value()

pub type Letters = TransmitBuffer<Text>

// Queues a frame of this size for each letter.
pub fn queue(edit buffer: Letters, device: Device, letters: Str, size: Int = 100) {
  for letter in letters.chars { buffer.enqueue(device, size, "{letter}") }
}

pub fn build(edit buffer: Letters, device: Device, limit: Duration = 2ms) -> Burst {
  buffer.build_burst(device, limit) else panic("expected a burst")
}

// Each frame that the burst lends, with its number, and a star if it's a retry, as in "A0* B1".
pub fn spell(buffer: Letters, burst: Burst) -> Text {
  buffer.chain(burst)
    .map(sub => "{sub.frame}{sub.sequence}{if sub.is_retry { "*" } else { "" }}")
    .join(" ")
}

// Returns the frames that were released.
pub fn reply(edit buffer: Letters, burst: Burst, bitmap: u64) -> Text {
  var released = ""
  buffer.acknowledge(burst, bitmap, (take letter) => released.add(letter))
  released
}

// Builds a burst and gives it this reply. Returns the frames that it had, as `spell` writes them.
pub fn send(
  edit buffer: Letters,
  device: Device,
  bitmap: u64 = everything,
  limit: Duration = 2ms,
) -> Text {
  burst = build(edit buffer, device, limit)
  sent = spell(buffer, burst)
  released = reply(edit buffer, burst, bitmap)
  if bitmap == 0 { expect released == "" }
  sent
}

pub fn collect(edit buffer: Letters) -> List<Spent<Text>> {
  var collected = List<Spent<Text>>()
  buffer.collect_spent((take spent) => collected.push(spent))
  collected
}

pub fn out_of_tries(device: Device, frame: Str, sequence: Int, window_start: Int) -> Spent<Text> {
  Spent { device, sequence, reason: :out_of_tries, window_start, frame }
}

pub fn too_old(device: Device, frame: Str, sequence: Int, window_start: Int) -> Spent<Text> {
  Spent { device, sequence, reason: :too_old, window_start, frame }
}
