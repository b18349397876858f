# bursts
This Stet package is the transmit buffer of a hotel's wireless access point. Wireless slows to a crawl when every small frame takes its own turn on the air. So the package queues each guest's frames, sends many of them in each turn, and sends again the ones that didn't arrive. It does no I/O and reads no clock, so your radio or your simulation drives it.

## How it works
Each guest's phone or laptop is a *device*. A *frame* is a value of any type of yours, such as a `List<u8>` or the handle of a DMA buffer, so long as the type isn't `must finish`. It's moved into one fixed *pool* that all the devices share, lent to the radio each time it's sent, and moved out once. A device's frames get *sequence numbers* in the order that they're queued. These start at 0 and, unlike 802.11's, never wrap.

A *burst* is the frames that go to one device in one turn. Its *airtime* is its speed's preamble (40 us by default), plus its bytes at that speed, rounded up to a microsecond. Each frame takes a 4-byte delimiter and is padded to a multiple of 4, as in an 802.11 A-MPDU. The wait for the channel and for the device's answer aren't counted.

That answer is the *reply*. It's a bitmap, in which bit i is set if frame `burst.start + i` has arrived. Those frames are *acknowledged*, and are released to you. The burst's others are *missed*, and go in a later burst as *retries*. A burst is *in flight* from when it's built until its reply, or until something else ends it.

A device's *window* is the range of sequence numbers that it may be sent now. It starts at the device's oldest frame in the pool, and slides forward as frames leave.

Guests walk out of range without a word, and some phones never wake. So a device can have a limit on how many *tries* each frame gets, a *lifetime* for its frames, or both. A frame is *spent* once it has used all its tries, or its age has reached the lifetime, and then you *collect* it. The buffer never drops a frame by itself.

## An example
Make a project, and add the package to it.

```sh
stet new radio tool empty
cd radio
stet add PATH_TO_THIS_FOLDER hotel/bursts
```

Put this in src/main.stet, and run it with `stet run src/main.stet`. It prints the lines that follow it.

```stet
import hotel/bursts { Speed, TransmitBuffer }

fn main() {
  var buffer = TransmitBuffer<Text>.new(pool_size: 1024, max_devices: 64, id: 1)
  phone = buffer.connect(
    Speed { kbit_per_second: 54_000 },
    window_size: 3,
    max_frames: 256,
    max_tries: 2,
    lifetime: 5s,  // Make this longer than a phone's usual sleep.
  )

  // Each turn has its time, the frames that have come in, and the phone's reply. Bit i of a reply
  // is for frame `burst.start + i`, so "two" is missed twice.
  for (now, incoming, reply) in [
    (0ms, "one two three four", u64(0b101)),
    (1ms, "", u64(0b100)),
    (2ms, "five", u64(0b1)),
  ] {
    buffer.set_time(now)
    for frame in incoming.words() {
      buffer.enqueue(phone, frame.size, frame) catch refused {
        Console.print("no room for {refused.frame}")
      }
    }

    // Collect before every turn, since a device with a spent frame gets no burst.
    buffer.collect_spent((take spent) => {
      Console.print("give up on {spent.frame}: {spent.reason.name}")
      Console.print("  tell its guest to go on from {spent.window_start}")
    })

    device = buffer.next_ready() else continue
    built = buffer.build_burst(device, 2ms) catch :needs_airtime(needed) {
      // A guest can be too slow for even one frame, and that mustn't stop the others.
      Console.print("the next frame needs {needed}")
      continue
    }

    burst = built else continue
    Console.print("a burst of {burst.airtime.micros()} us")
    for sub in buffer.chain(burst) { Console.print("  send {sub.sequence}: {sub.frame}") }
    buffer.acknowledge(burst, reply, (take frame) => Console.print("  release {frame}"))
  }
}
```
```text
a burst of 45 us
  send 0: one
  send 1: two
  send 2: three
  release one
  release three
a burst of 43 us
  send 1: two
  send 3: four
  release four
give up on two: out_of_tries
  tell its guest to go on from 4
a burst of 42 us
  send 4: five
  release five
```

## What your radio must do
The package can't check any of these for you.

**When it starts, and when a guest joins**
- **Give each buffer an id that no other has had,** even one that's made afresh after a radio's reset. Two buffers with the same id can't be told apart, so one's `Device` can stand for a different guest in the other.
- **Give `max_frames`,** or one sleeping phone can fill the pool.
- **Give `max_tries` or a `lifetime`,** or an absent guest's frames take up the air or the pool for good. Make a lifetime longer than a phone's usual sleep, or its frames will be gone when it wakes.

**On each turn**
- **Set the time before you queue, from a monotonic clock.** One time that's far ahead ages the waiting frames by that much, and every true time then fails until it catches up. Meanwhile no frame ages, so a sleeping phone's new frames can fill the pool.
- **Give each frame's true size in bytes,** since its burst's airtime goes by that.
- **Collect before you build,** since a device with a spent frame gets no burst.
- **Carry on after `:needs_airtime`.** You can allow more time, raise the speed or drop the frame.
- **Reply to every burst, and pass 0 if no reply comes,** or the device goes on waiting.
- **Reply to a burst before you build that device's next,** or it uses no tries. To keep a burst in flight, also reply before you shrink its window.
- **To say that everything arrived, reply with `burst.frames`.** A reply with every bit set can also release frames that were only in an earlier burst, even one that you never put on the air.

**When a frame comes back**
- **Don't reuse it until the radio has finished every burst that it was lent to.** A DMA buffer that's refilled sooner could send one guest's data to another. A late reply, `drop_oldest` and `disconnect` can each hand back a frame that a burst has on the air. So can `collect_spent`, as soon as a sleep, a new speed or a smaller window has ended that burst.
- **Send the guest its window's start after you drop or collect a frame,** as in a Block Ack Request, or if it's asleep, when it wakes. There are no empty bursts, so otherwise it may wait for that frame for good.

## The calls
These are the methods of `TransmitBuffer`. A buffer can't be copied, so pass it with `edit`.

| Call | What it does |
|-|-|
| `new(pool_size, max_devices, id)` | Makes a buffer. The `id` is any Int. |
| `connect(speed, window_size, max_frames, max_tries, lifetime)` | Adds a device, and returns its `Device` handle. |
| `set_time(now)` | Sets the buffer's time, which is a Duration. |
| `enqueue(device, size, frame)` | Queues a frame, or fails with a `Refused` that holds it. |
| `next_ready()` | Names the next device that can be sent a burst. |
| `build_burst(device, airtime_limit)` | Builds the device's next `Burst`. |
| `chain(burst)` | Lends the burst's frames, to put on the air. |
| `acknowledge(burst, bitmap, release)` | Takes a reply, and passes each frame that arrived to `release`. |
| `set_speed(device, speed)` | Changes the device's speed. |
| `set_window_size(device, window_size)` | Changes the size of the device's window. |
| `sleep(device)`, `wake(device)` | Hold the device's frames back, and let them be sent again. |
| `collect_spent(release)` | Passes each spent frame to `release`, as a `Spent`. |
| `drop_oldest(device)` | Hands back one frame. |
| `disconnect(device, release)` | Removes the device, and passes its frames to `release`. |
| `window_start(device)` | Gives the sequence number at which the device's window starts. |
| `room()`, `frame_count(device)` | Count the pool's free slots, and a device's frames. |

`new` takes all the memory that the buffer will use, and writes to it so that it's resident. Memory that a frame points to, such as a List's items, is yours.

`connect` only needs a speed. A window is 1 to 64 frames, and 64 by default. `max_frames` is the most of the pool that the device may hold, `max_tries` is from 1 to 255, and a `lifetime` is any Duration above zero. By default a device has none of those three limits.

A `Spent` has the `frame`, its `device` and `sequence`, a `reason` and a `window_start`.

Each `Device` and `Burst` belongs to its buffer's id, and handles with different ids are never equal.

## What's proved
These are the package's rules. They hold for any number of devices, and any calls in any order, so long as each buffer has its own id.

**Building a burst**
- A device is *ready* if it's awake, has frames and has no burst in flight. `next_ready` names the ready devices in turn, and returns none only if there are none.
- `build_burst` returns none for a device that isn't ready. For one that is, it fails with `:spent_frame` if any of its frames is spent, and so never straight after collecting. Otherwise, if its first frame can't fit, it fails with `:needs_airtime`, which has just the time that the frame needs. After either failure the device is still ready. In every other case it gets a burst.
- A burst fits its airtime limit at the device's current speed, going by the sizes that were given to `enqueue`. Its `airtime` is no more than it needs.
- It starts with the device's oldest frame, and has only frames that are in the pool, inside the window and not spent.
- It never passes over an older frame. If it has a new frame, it has every missed one ahead of that.
- It's as long as it can be: the oldest frame that it leaves out is beyond the window, or would take it over the limit.
- A frame counts as sent once it's in a built burst, whether or not you put that burst on the air. `retries` marks just the frames that had been sent before.

**Lending and replies**
- `chain` lends just the burst's own frames that are still in the pool, once each and in order. Each is the frame that was queued for that device under that number, with its size.
- It only lends while the burst is in flight, and so while the device is awake and still has the burst's speed. It never lends a frame from beyond the device's current window.
- However late or often a reply comes, it takes out of the pool exactly the frames that it acknowledges, ignoring any that weren't in its burst or one built earlier. They're handed over once each and oldest first.
- A reply ends its own burst, and never a later one.

**Frames**
- `enqueue` hands a frame back if the pool is full, or if the device has reached its `max_frames`, has gone or is another buffer's. Otherwise it takes the frame.
- Only `acknowledge`, `collect_spent`, `drop_oldest` and `disconnect` remove a frame, and they only hand over frames that are in the pool. A frame that has left never comes back, so it can't be sent again, released twice, or both collected and acknowledged.
- `drop_oldest` returns the device's oldest frame. `disconnect` hands over all of them in order, and the device's handle never works again.
- `window_start` is the number of the device's oldest frame in the pool, or of its next frame if it has none. It never goes back, no frame before it is in the pool, and a burst that's built now starts exactly there.
- Each filled slot of the pool belongs to one frame of one device. `room` and `frame_count` are exact.

**Sleep, speed and window**
- A sleep or a new speed ends the burst in flight. A new window ends it only if it still has a frame that's beyond that window. Its frames then count as missed, unless its reply still comes.
- `set_window_size` counts at once, whether the device is awake or asleep, so the first burst after it is as long as it can be. Frames that are beyond a smaller window wait until it reaches them.
- That call removes, reorders and renumbers no frame, and changes no frame's age or tries. The device keeps its window start, its speed, its limits and its turn, and stays asleep or awake. Setting the size that a device already has changes nothing.

**Tries, ages and spent frames**
- A frame starts with no tries used. If its device has `max_tries`, a burst's first reply uses one try of each of that burst's frames that it doesn't acknowledge, and a reply of 0 counts. The reply uses none if the device has since slept or had another burst built, and a failed build isn't another burst. Nothing else uses a try, so a burst uses at most one of each of its frames, and none of any other frame.
- A new speed or window just before a reply leaves the same frames, with the same used tries, as one just after it. So the reply uses tries even if the change has ended its burst, and even of frames that are now beyond the window.
- A frame's age is the buffer's time now, less its time when the frame was queued. So frames age beyond the window too, and while their phone sleeps.
- The buffer's time starts at zero, and only `set_time` changes it. The same time again is fine, and just an earlier one fails, with `:earlier_time`.
- A spent frame stays in the pool until it's taken, and counts in `room`, `frame_count` and `window_start`. A reply can still release it, and `drop_oldest` and `disconnect` still hand it back.
- `collect_spent` takes every spent frame whose device has no burst in flight, awake or asleep, and no other frame. A device with a burst in flight is left alone, since the radio may be reading its frames.
- It hands them over once each, with each device's oldest first and the devices in any order. Each has the right device and number, and the device's window start once that frame has gone. Its reason is `:out_of_tries` or `:too_old`, and `:out_of_tries` if both are true.

**Every call**
- A call for one device leaves the others and their frames alone.
- A call that fails changes nothing, and gives the right `Problem`.
- A buffer keeps the id that it was given, and its handles carry it. A call with a device or a burst that has another id fails with `:wrong_buffer`, ahead of any other `Problem`, and lends and hands over nothing. Even if the ids are the same, so does a call with a burst that's ahead of its device's window. A buffer's own burst never fails that way, however late it comes back.
- Once a buffer is made, the package never allocates, and every call ends.
- No index is out of range, and nothing else can panic but what's listed under "Checked at run time".

The compiler also checks that the package never copies a frame, and that your program never copies a buffer.

### Where the proofs stop
- They're checked with frames of type Int, and for the calls that the demo makes, `List<u8>`. The package can't look inside a frame, so other types run the same code.
- Which frames are handed over, and in what order, is proved. The last step, which calls your `release` with each one, is only tested. The proofs also assume that your `release` returns.
- They say nothing of what your radio must do, or of whether the replies and the times that it gives are true.

`stet prove` prints "Not proved, since this program doesn't build their code" for nine lines of station.stet. That's no gap in the rules above. It proves each program in this folder separately, and those lines are about two loops, in `disconnect` and `acknowledge`. The demo and the benchmarks never call the first, and bench/spent.stet calls neither. proved.stet makes every call, so all nine are proved there, as `stet prove proved.stet` shows.

## What's only tested
- That `set_time` and `collect_spent` stay cheap is only tested, by test/collecting.sh.
- So is that a new buffer's memory is resident, by test/memory.sh, for native builds on Linux with huge pages off.

The tests also try the proved rules. They compare the package with a plain version (tests/plain.tests) on generated traffic for 3 devices, for 150, and for two buffers that are given each other's handles. That traffic has tries, lifetimes and collecting in it too, and for up to 3 devices, changes of window. There are also examples for the limits and for 2,000 devices.

## Checked at run time
- A `FrameSize`, a `Speed`, a `window_size`, a `max_tries`, a `lifetime` or another argument outside its type's range panics.
- `new` stops the program if there isn't the memory for its sizes.
- Four counters would panic if they overflowed, which takes at least 2^56 calls.

`stet add` reports 20 unproved guards, and a loop that may not end. Those are the four counters, and 16 guards and the loop in `collect_spent` that the proofs above rule out. It still counts them, because promising them to you would make each of your releases repeat the proofs.

## The demo
`stet build demo/main.stet -o tmp/demo && tmp/demo` draws one phone's window as it slides over a lossy link. Then it simulates a floor of four guests, which carries 5.5 Mbit/s of small frames one at a time, and 45.9 in bursts. Last, a guest walks out with five frames queued. That holds a laptop to 115 Mbit/s, and with a limit of 4 tries the laptop gets 267 over the same second. demo/guest.stet is the receiving side.

## Speed
bench/main.stet times a frame's whole life, from `enqueue` to its release. On one core of a shared machine:

| Load | For each frame |
|-|-:|
| 1 device, 1 frame at a time | 35 ns |
| 50 devices, 6,400 frames in the pool, 1 in 8 missed | 19 ns |
| 2,000 devices, a million frames in the pool, 1 in 8 missed | 45 ns, in 31 MB |
| The same, with both limits, and collecting before each turn | 79 ns, in 31 MB |

bench/spent.stet times `set_time` and `collect_spent` for 2,000 devices. With nothing spent, the two take 3 ns together, whether there's one frame for each device or a million in all. Collecting that million takes under 0.1 s.

## Working on the package
`stet prove --thorough` proves the claims, and `stet test --thorough --scripts` runs the tests. NOTES.md lists the rules that a change must keep.

| Where | What's there |
|-|-|
| bursts.stet | The public calls, each with its claims |
| definitions.stet | The terms that those claims are written in |
| proved.stet | The claims that are about several calls |
| station.stet, window.stet, latest_burst.stet | What the buffer keeps for one device |
| pool.stet, backlogs.stet, turns.stet, deadlines.stet | What the devices share |
| airtime.stet | How long a burst takes |
| proofs/ | Each module's lemmas, and the proofs that `stet prove` has saved |
| bursts.tests, tests/ | Worked examples, their helpers, and the tests against the plain version |
| test/ | Scripts that try the package as a user's program does |
