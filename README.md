# bursts
A hotel access point's transmit buffer, as a Stet package. It queues each guest's frames in one fixed pool, chains them into bursts that fit an airtime limit, and builds the next burst around the frames that a reply says were missed. It does no I/O and reads no clock, so your radio or your simulation drives it.

Add it with `stet add PATH_TO_THIS_FOLDER hotel/bursts`.

```stet
import hotel/bursts { Speed, TransmitBuffer }

fn main() {
  var buffer = TransmitBuffer<Text>.new(pool_size: 1024, max_devices: 64, id: 1)
  phone = buffer.connect(
    Speed { kbit_per_second: 54_000 },
    window_size: 3,
    max_frames: 256,
    max_tries: 2,
    lifetime: 5s,  // Make this longer than a phone's usual sleep.
  )

  // Each turn has its time, the frames that have come in, and the phone's reply. Bit i of a reply
  // is for frame `burst.start + i`, so "two" is missed twice.
  for (now, incoming, reply) in [
    (0ms, "one two three four", u64(0b101)),
    (1ms, "", u64(0b100)),
    (2ms, "five", u64(0b1)),
  ] {
    buffer.set_time(now)
    for frame in incoming.words() {
      buffer.enqueue(phone, frame.size, frame) catch refused {
        Console.print("no room for {refused.frame}")
      }
    }

    // Collect before every turn, since a device with a spent frame gets no burst.
    buffer.collect_spent((take spent) => {
      Console.print("give up on {spent.frame}: {spent.reason.name}")
      Console.print("  tell its guest to go on from {spent.window_start}")
    })

    device = buffer.next_ready() else continue
    built = buffer.build_burst(device, 2ms) catch :needs_airtime(needed) {
      // A guest can be too slow for even one frame, and that mustn't stop the others.
      Console.print("the next frame needs {needed}")
      continue
    }

    burst = built else continue
    Console.print("a burst of {burst.airtime.micros()} us")
    for sub in buffer.chain(burst) { Console.print("  send {sub.sequence}: {sub.frame}") }
    buffer.acknowledge(burst, reply, (take frame) => Console.print("  release {frame}"))
  }
}
```
```text
a burst of 45 us
  send 0: one
  send 1: two
  send 2: three
  release one
  release three
a burst of 43 us
  send 1: two
  send 3: four
  release four
give up on two: out_of_tries
  tell its guest to go on from 4
a burst of 42 us
  send 4: five
  release five
```

A frame is any type of yours, such as a `List<u8>` or the handle of a DMA buffer, so long as it isn't `must finish`. You give its size in bytes. It's moved in once, lent to each burst and moved out once. The buffer can't be copied either, so pass it with `edit`.

**Don't reuse a frame until the radio has finished every burst that it was lent to,** whichever call hands it back. Only the radio knows when that is. A late reply can release a frame that a later burst has on the air, and `drop_oldest`, `disconnect` and `collect_spent` can hand one back too. A DMA buffer that's refilled then could send one guest's data to another.

| Call | What it does |
|-|-|
| `new(pool_size, max_devices, id)` | Takes all the memory that the buffer will use, and writes to it so that it's resident. Memory that a frame points to, such as a List's items, is yours. The `id` is any Int that no other buffer has had. |
| `connect(speed, window_size, max_frames, max_tries, lifetime)` | Adds a device. The window is 1 to 64 frames, and 64 by default. Give `max_frames`, or one sleeping phone can fill the pool. The last two are the limits under "Giving up on frames". |
| `set_time(now)` | Sets the buffer's time, a Duration that starts at zero. Call it before you queue. The same time again is fine, and an earlier one fails with `:earlier_time`. **Use a monotonic clock.** One time that's far ahead ages the waiting frames by that much, and every true time then fails until it catches up. Meanwhile no frame ages, so a sleeping phone's new frames can fill the pool. |
| `enqueue(device, size, frame)` | Queues a frame, or fails with `Refused`, which hands it back. |
| `next_ready()` | Names the devices that can be sent a burst, in turn. |
| `build_burst(device, airtime_limit)` | Builds the longest burst that fits, or none if the device has no frames, is asleep or has a burst in flight. If it has a spent frame, this fails with `:spent_frame`. Otherwise, if its first frame can't fit, it fails with `:needs_airtime`, and you can allow more time, raise the speed or drop the frame. After either failure, `next_ready` goes on naming the device. |
| `chain(burst)` | Lends the frames of a burst that's in flight, in order. |
| `acknowledge(burst, bitmap, release)` | Releases what arrived, slides the window and ends the burst. **If no reply comes, pass 0**, or the device goes on waiting. **Reply to a burst before you build that device's next,** or it uses no tries. A late or repeated reply releases just the frames that it newly acknowledges, and never ends a later burst. It can release frames that a later burst has on the air. |
| `set_speed(device, speed)`, `sleep(device)`, `wake(device)` | A new speed or a sleep ends the burst in flight. Its frames count as missed, unless its reply still comes. That reply uses tries after a new speed, but not after a sleep. |
| `set_window_size(device, window_size)` | Changes the window to 1 to 64 frames, at once, awake or asleep. The device keeps its frames and all else, and those beyond a smaller window wait until it reaches them. A burst in flight carries on, **unless it still has a frame that's beyond the new window.** Then it ends, as at a new speed. To keep it, make the call after its reply. |
| `collect_spent(release)` | Hands back the spent frames of every device that has no burst in flight, awake or asleep. Call it before every turn. |
| `drop_oldest(device)`, `disconnect(device, release)` | Hand back one frame, or all of them. The buffer never drops a frame by itself. |
| `window_start(device)` | Gives the sequence number of the device's oldest frame in the pool, or if it has none, the number that its next frame will get. **Send this to the guest after `drop_oldest`,** as in a Block Ack Request, or if it's asleep, when it wakes. There are no empty bursts, so otherwise it may wait for good for the dropped frame. |
| `room()`, `frame_count(device)` | Count the pool's free slots, and a device's frames. |

**A frame counts as sent once it's in a built burst,** whether or not you put that burst on the air. From then on it's marked as a retry, and a reply to that burst or a later one can release it, even if the later one left it out. So to say that everything arrived, **reply with `burst.frames`,** and not with every bit set.

A burst's airtime is its speed's preamble (40 us by default), plus its bytes at that speed, rounded up to a microsecond. Each frame takes a 4-byte delimiter and is padded to a multiple of 4, as in an 802.11 A-MPDU. The wait for the channel and the reply aren't counted. Sequence numbers start at 0 and, unlike 802.11's, never wrap.

## Giving up on frames
Guests walk out of range without a word, and some phones never wake. Without a limit, their frames take up the air or the pool for good. So `connect` takes either or both of these, and by default has neither:
- **`max_tries`,** from 1 to 255. A burst's first reply uses a try of each of its frames that it doesn't acknowledge, and a reply of 0 counts. That's so even if a new speed or a smaller window has ended the burst, and for frames that are now beyond the window. The reply uses none if, since the burst was built, the device has gone to sleep or had another burst built. **So reply to a burst before you build that device's next.** A failed build isn't another burst and uses no try, and nor does a repeated reply.
- **`lifetime`,** any Duration above zero. A frame's age is the buffer's time now, less its time when the frame was queued. Frames age beyond the window too, and while their phone sleeps. **So make a lifetime longer than a phone's usual sleep,** or its frames will be gone when it wakes.

A frame is *spent* once it has used all its tries, or its age has reached the lifetime. It stays in the pool until you take it, and counts in `room`, `frame_count` and `window_start`. A reply can still release it, and `drop_oldest` and `disconnect` still hand it back.

`collect_spent` passes each one to your closure as a `Spent`, which has the `frame`, its `device` and `sequence`, a `reason` and a `window_start`. Each device's come oldest first, and the devices come in any order. The reason is `:out_of_tries` or `:too_old`, and `:out_of_tries` if both are true. The `window_start` is the device's once that frame has gone. **Send it to the guest,** or if the phone is asleep, tell it when it wakes. A device with a burst in flight is left alone until that ends, since the radio may be reading its frames.

## Several buffers
Each `Device` and `Burst` belongs to its buffer's id, and handles with different ids are never equal. A call that's given one with another id fails with `:wrong_buffer`, ahead of any other `Problem`. It changes, lends and releases nothing, and `enqueue` hands the frame back.

**Two buffers with the same id can't be told apart,** so one's `Device` can stand for a different guest in the other. Give each buffer its own id. One that's made afresh after a radio's reset needs a new id too. Even if the ids are the same, a burst that's ahead of its device's window fails with `:wrong_buffer`.

## The demo
`stet build demo/main.stet -o tmp/demo && tmp/demo` draws one phone's window as it slides over a lossy link. Then it simulates a floor of four guests, which carries 5.5 Mbit/s of small frames one at a time, and 45.9 in bursts. Last, a guest walks out with five frames queued. That holds a laptop to 115 Mbit/s, and with a limit of 4 tries the laptop gets 267 over the same second. demo/guest.stet is the receiving side.

## Speed
bench/main.stet times a frame's whole life, from `enqueue` to its release. On one core of a shared machine:

| Load | For each frame |
|-|-:|
| 1 device, 1 frame at a time | 35 ns |
| 50 devices, 6,400 frames in the pool, 1 in 8 missed | 19 ns |
| 2,000 devices, a million frames in the pool, 1 in 8 missed | 45 ns, in 31 MB |
| The same, with both limits, and collecting before each turn | 79 ns, in 31 MB |

bench/spent.stet times `set_time` and `collect_spent` for 2,000 devices. With nothing spent, the two take 3 ns together, whether there's one frame for each device or a million in all. Collecting that million takes under 0.1 s.

## What's proved
These hold for any number of devices, and any calls in any order, so long as each buffer has its own id. The claims are in bursts.stet, and proved.stet has those about many calls.

**Bursts**
- A burst fits its airtime limit at the device's current speed, going by the sizes that were given to `enqueue`. `chain` only lends its frames while the device is awake and still has that speed.
- It's as long as it can be: the oldest frame that it leaves out is beyond the window, or would take it over the limit. Its `airtime` is no more than it needs.
- It starts at the device's oldest frame, and has only frames that are in the pool and inside the window. It never lends one from beyond the device's current window, however that has changed since.
- It never passes over an older frame. If it has a new frame, it has every missed one ahead of that. `retries` marks just the frames that were in an earlier burst.
- A device is *ready* if it's awake, has frames and has no burst in flight. Only a ready device gets a burst, and it always does if it has no spent frame and its first frame fits. `next_ready` names the ready devices in turn, and returns none only if there are none.

**Frames**
- `chain` lends just the burst's own frames that are still in the pool, once each and in order. Each is the frame that was queued for that device under that number, with its size.
- However late a reply is, it takes out of the pool exactly the frames that it acknowledges, ignoring any that weren't in its burst or one built earlier. They're handed over once each and oldest first, and never come back, so they can't be sent or released again.
- `disconnect` hands over all of a device's frames in order, and its handle never works again. `drop_oldest` returns the oldest.
- Only `acknowledge`, `collect_spent`, `drop_oldest` and `disconnect` remove a frame. Sleeping and waking lose none.
- `window_start` is the number of the device's oldest frame in the pool, or of its next frame if it has none. It never goes back, no frame before it is in the pool, and a burst that's built now starts exactly there.
- Each filled slot of the pool belongs to one frame of one device. `room` and `frame_count` are exact.
- `enqueue` hands a frame back if the pool is full, or if the device has reached its `max_frames`, has gone or is another buffer's. Otherwise it takes the frame.

**Changing a window**
- `set_window_size` gives the device that size, and the rules for bursts go by it from then on. So the first burst after a change is as long as it can be.
- It removes, reorders and renumbers no frame, and changes no frame's age or tries. The device keeps its window start, its speed, its limits and its turn, and stays asleep or awake.
- A burst in flight ends if it still has a frame that's beyond the new window, and otherwise carries on. Setting the size that a device already has changes nothing.

**Spent frames**
- No burst is built with a spent frame in it. Building fails with `:spent_frame` just when the device is ready and any of its frames is spent, and so never straight after collecting.
- `collect_spent` takes every spent frame whose device has no burst in flight, and no other frame. It hands them over once each, with each device's oldest first, and with the right device, number, reason and window start.
- A frame that's been collected or acknowledged is never in the pool again, and both calls only hand over frames that are in the pool. So no frame is both.
- A frame starts with no tries used. If its device has `max_tries`, a burst's first reply uses one of each of that burst's frames that it doesn't acknowledge, unless the device has since slept or had another burst built. Nothing else uses a try, so a burst uses at most one of each of its frames, and none of any other frame.
- A new speed or window just before a reply leaves the same frames, with the same used tries, as one just after it.
- A frame's age counts from the buffer's time when it was queued. That time starts at zero and only `set_time` changes it, which fails just when it would go back.

**Every call**
- A call for one device leaves the others and their frames alone, and a call that fails changes nothing.
- A buffer keeps the id that it was given, and its handles carry it. A call with a device or a burst that has another id fails with `:wrong_buffer`, and lends and hands over nothing. A buffer's own burst never fails that way, however late it comes back.
- A call that fails gives the right `Problem`, and `:needs_airtime` has just the time that the first frame needs.
- Once a buffer is made, the package never allocates, and every call ends.
- No index is out of range, and nothing else can panic but what's listed under "Checked at run time".

The compiler also checks that the package never copies a frame, and that your program never copies a buffer.

### Where the proofs stop
- They're checked with frames of type Int, and for the calls that the demo makes, `List<u8>`. The package can't look inside a frame, so other types run the same code.
- Which frames are handed over, and in what order, is proved. The last step, which calls your `release` with each one, is only tested. The proofs also assume that your `release` returns.
- The radio is yours. Nothing checks that a size, a reply or a time is true, or that the radio has finished reading a frame that's handed back. A late reply, `drop_oldest` and `disconnect` can each hand back a frame of a burst that's in flight. A sleep, a new speed or a smaller window that ends a burst lets its spent frames be collected at once.

## What's tested
The tests compare the package with a plain version (tests/plain.tests) on generated traffic for 3 devices, for 150, and for two buffers that are given each other's handles. That traffic has tries, lifetimes and collecting in it too, and for up to 3 devices, changes of window. There are also examples for the limits and for 2,000 devices. That `set_time` and `collect_spent` stay cheap is only tested, by test/collecting.sh. So is that a new buffer's memory is resident, by test/memory.sh, for native builds on Linux with huge pages off.

## Checked at run time
- A `FrameSize`, a `Speed`, a `window_size`, a `max_tries`, a `lifetime` or another argument outside its type's range panics.
- `new` stops the program if there isn't the memory for its sizes.
- Four counters would panic if they overflowed, which takes at least 2^56 calls.

`stet add` reports 20 unproved guards, and a loop that may not end. Those are the four counters, and 16 guards and the loop in `collect_spent` that the proofs above rule out. It still counts them, because promising them to you would make each of your releases repeat the proofs.
