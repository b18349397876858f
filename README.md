# bursts
A hotel access point's transmit buffer, as a Stet package. It queues each guest's frames in one fixed pool, chains them into bursts that fit an airtime limit, and builds the next burst around the frames that a reply says were missed. It does no I/O and reads no clock, so your radio or your simulation drives it.

Add it with `stet add PATH_TO_THIS_FOLDER hotel/bursts`.

```stet
import hotel/bursts { Speed, TransmitBuffer }

fn main() {
  var buffer = TransmitBuffer<Text>.new(pool_size: 1024, max_devices: 64)
  phone = buffer.connect(Speed { kbit_per_second: 54_000 }, window_size: 3, max_frames: 256)
  for frame in ["one", "two", "three", "four"] {
    buffer.enqueue(phone, frame.size, frame) catch refused {
      Console.print("no room for {refused.frame}")
    }
  }

  // Bit i of a reply is for frame `burst.start + i`. The first reply says that "two" was missed.
  for reply in [u64(0b101), 0b111] {
    device = buffer.next_ready() else break
    burst = buffer.build_burst(device, 2ms) else continue
    Console.print("a burst of {burst.airtime.micros()} us")
    for sub in buffer.chain(burst) { Console.print("  send {sub.sequence}: {sub.frame}") }
    buffer.acknowledge(burst, reply, (take frame) => Console.print("  release {frame}"))
  }
}
```
```text
a burst of 45 us
  send 0: one
  send 1: two
  send 2: three
  release one
  release three
a burst of 43 us
  send 1: two
  send 3: four
  release two
  release four
```

A frame is any type of yours, such as a `List<u8>` or the handle of a DMA buffer. You give its size in bytes. It's moved in once, lent to each burst and moved out once.

| Call | What it does |
|-|-|
| `new(pool_size, max_devices)` | Takes all the memory that the buffer will use. |
| `connect(speed, window_size, max_frames)` | Adds a device. The window is 1 to 64 frames, and 64 by default. Give `max_frames`, or one sleeping phone can fill the pool. |
| `enqueue(device, size, frame)` | Queues a frame, or fails with `Refused`, which hands it back. |
| `next_ready()` | Names the devices that can be sent a burst, in turn. |
| `build_burst(device, airtime_limit)` | Builds the longest burst that fits, or none if the device has no frames, is asleep or has a burst in flight. If its first frame can't fit, this fails with `:needs_airtime`, and you can allow more time, raise the speed or drop the frame. |
| `chain(burst)` | Lends the frames of a burst that's in flight, in order. |
| `acknowledge(burst, bitmap, release)` | Releases what arrived, slides the window and ends the burst. **If no reply comes, pass 0**, or the device goes on waiting. Late and repeated replies are safe. |
| `set_speed(device, speed)`, `sleep(device)`, `wake(device)` | A new speed or a sleep ends the burst in flight. Its frames count as missed, unless its reply still comes. |
| `drop_oldest(device)`, `disconnect(device, release)` | Hand back one frame, or all of them. The buffer never drops a frame by itself. |
| `room()`, `frame_count(device)` | Count the pool's free slots, and a device's frames. |

A burst's airtime is its speed's preamble (40 us by default), plus its bytes at that speed, rounded up to a microsecond. Each frame takes a 4-byte delimiter and is padded to a multiple of 4, as in an 802.11 A-MPDU. The wait for the channel and the reply aren't counted. Sequence numbers start at 0 and, unlike 802.11's, never wrap. Use a `Device` or a `Burst` only with the buffer that it came from.

## The demo
`stet build demo/main.stet -o tmp/demo && tmp/demo` draws one phone's window as it slides over a lossy link. Then it simulates a floor of four guests, which carries 5.5 Mbit/s of small frames one at a time, and 45.9 in bursts. demo/guest.stet is the receiving side.

## Speed
bench/main.stet times a frame's whole life, from `enqueue` to its release. On one core of the machine that it was written on:

| Load | For each frame |
|-|-:|
| 1 device, 1 frame at a time | 19 ns |
| 50 devices, 6,400 frames in the pool, 1 in 8 missed | 11 ns |
| 2,000 devices, a million frames in the pool, 1 in 8 missed | 26 ns, in 23 MB |

## What's proved
The proofs are checked with frames of type Int.
- A burst fits its airtime limit at the device's current speed, going by the sizes recorded in the window.
- A burst has only frames that are still in the window, and none beyond the window's size.
- A burst never passes over an older frame, so no new frame gets in while a missed one is left out.
- No burst is built for a sleeping device. A ready one gets a burst whenever its first frame fits.
- When a reply is taken, the frames that leave the window are exactly those that it acknowledges and that had been sent.
- Once a buffer is made, the package never allocates.

The compiler also checks that the package never copies a frame, so it can't hand one back twice.

## What's only tested
- That the right frame and size go with each sequence number, from `enqueue` to `chain` and `release`, so that none is lost, reordered, sent to another guest or sent after its release.
- Late replies, waking, changing speed, dropping, disconnecting and taking turns.

The tests compare the package with a plain version (tests/plain.tests) on generated traffic, and have examples for the limits. Indexes and sums that aren't proved are checked at run time.
