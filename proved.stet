// This file is only here for its claim, and the package's users can't import it.
must only panic explicitly

import ./bursts { Speed, TransmitBuffer }

// Makes every call that there is on a buffer once it has been made.
pub fn make_every_call(
  edit buffer: TransmitBuffer<Int>,
  speed: Speed,
  limit: Duration,
  reply: u64,
) {
  claim never allocates
  claim terminates

  device = buffer.connect(speed)
  buffer.set_speed(device, speed)
  buffer.sleep(device)
  buffer.wake(device)
  buffer.enqueue(device, 100, 0)
  _ = buffer.room()
  _ = buffer.frame_count(device)
  if buffer.next_ready() is some(ready) and buffer.build_burst(ready, limit) is some(burst) {
    var chain = buffer.chain(burst)
    _ = chain.next()
    buffer.acknowledge(burst, reply, (take _) => {})
  }

  _ = buffer.drop_oldest(device)
  buffer.disconnect(device, (take _) => {})
}
