// A simulated guest device. It misses some frames, replies with a bitmap of those that it has, and
// puts them back in order.
import bursts { Burst, Chain, Device }
import random

pub type Packet = List<u8>

pub data Guest {
  name: Text,
  device: Device,
  loss: F64,  // The chance that a frame, or a reply, doesn't arrive.

  // It has delivered all the frames before this one, and `early` has the sizes of any after it.
  expected: Int = 0,
  early: Map<Int, Int> = Map(),
  delivered_bytes: Int = 0,
}

// Returns its reply, or none if that was lost.
pub fn Guest.receive(edit self, burst: Burst, chain: Chain<Packet>, edit air: random.Rng) -> u64? {
  for sub in copy chain {
    if not air.chance(@loss) and sub.sequence >= @expected { @early[sub.sequence] = sub.frame.size }
  }

  // A frame before the burst's start won't come again, so there's no use in waiting for it.
  while @early.has(@expected) or @expected < burst.start {
    if @early.swap_remove(@expected) is some(size) { @delivered_bytes += size }
    @expected += 1
  }

  var bitmap: u64 = 0
  for bit in 0..64 {
    sequence = burst.start + bit
    if sequence < @expected or @early.has(sequence) { bitmap |= u64(1) << bit }
  }

  if air.chance(@loss) { none } else { bitmap }
}
