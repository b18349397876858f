// The rules that are about several calls. Each function makes the real calls, often with any others
// in between, and is only here for its claims. The package's users can't import this file.

// This covers the whole package. In bursts.stet, it would make each user's release repeat the
// proofs.
must only panic explicitly

import ./bursts {
  Burst, Device, FrameSize, Lifetime, Sequence, Speed, TransmitBuffer, Tries, WindowSize,
}

// Any call that changes a buffer, with any arguments.
pub type Call =
  | connect(Speed, WindowSize, Size?, Tries?, Lifetime?)
  | disconnect(Device)
  | change(Change)
  | sleep(Device)
  | wake(Device)
  | enqueue(Device, FrameSize, Int)
  | next_ready
  | build_burst(Device, Duration)
  | acknowledge(Burst, u64)
  | drop_oldest(Device)
  | set_time(Duration)
  | collect_spent

// The two calls that can cut a burst short.
pub type Change = speed(Device, Speed) | window_size(Device, WindowSize)

// --- Bursts ---

// Whatever happens after a burst is built, its frames are only lent while the device is awake and
// has the speed that the burst was sized for.
pub fn lends_only_at_its_speed(
  edit buffer: TransmitBuffer<Int>,
  device: Device,
  limit: Duration,
  calls: [Call],
) -> Burst? {
  claim if succeeds and result is some(burst) and buffer.chain(burst) returns _ {
    buffer.station(device) is some(station)
      and station.speed == burst.speed
      and not station.is_asleep
  }

  burst = try buffer.build_burst(device, limit)
  make_calls(edit buffer, calls)
  burst
}

// Whatever happens after a burst is built, it lends no frame from beyond the window that its device
// has now.
pub fn lends_only_inside_the_window(
  edit buffer: TransmitBuffer<Int>,
  device: Device,
  limit: Duration,
  calls: [Call],
) -> Burst? {
  claim if succeeds and result is some(burst) and buffer.chain(burst) returns chain {
    buffer.station(device) is some(station) and every sequence: Int {
      chain.to_lend(sequence) is none or sequence < station.window.start + station.window.size
    }
  }

  burst = try buffer.build_burst(device, limit)
  make_calls(edit buffer, calls)
  burst
}

// Whatever has happened since a burst was built, a new window ends it only if it still has a frame
// that's beyond that window.
pub fn keeps_a_burst_that_fits(
  edit buffer: TransmitBuffer<Int>,
  device: Device,
  limit: Duration,
  calls: [Call],
  size: WindowSize,
) -> Burst? {
  claim if succeeds and result is some(burst) and buffer.window_start(device) returns start {
    (buffer.chain(burst) returns _) == every sequence, item in buffer.frames(device) {
      item is none or not burst.has(sequence) or sequence < start + size
    }
  }

  burst = try buffer.build_burst(device, limit)
  make_calls(edit buffer, calls)
  _ = buffer.chain(burst)  // This fails unless it's still in flight.
  prove buffer.station(device)?.latest_burst.end == burst.end()
  prove buffer.has_all_up_to_its_end(burst)
  buffer.set_window_size(device, size)
  burst
}

// Whatever happens after a burst is built, the frames in the pool that come before its end are just
// its own.
pub fn keeps_all_up_to_its_end(
  edit buffer: TransmitBuffer<Int>,
  device: Device,
  limit: Duration,
  calls: [Call],
) -> Burst? {
  claim if succeeds and result is some(burst) {
    burst.device == device and buffer.has_all_up_to_its_end(burst)
  }

  burst = try buffer.build_burst(device, limit)
  make_calls(edit buffer, calls)
  burst
}

// A burst starts just where the window did, and building it doesn't move that.
pub fn builds_from_window_start(
  edit buffer: TransmitBuffer<Int>,
  device: Device,
  limit: Duration,
) -> Burst? {
  claim if succeeds and result is some(burst) {
    (old buffer).window_start(device) returns before
      and buffer.window_start(device) returns after
      and before == burst.start == after
  }

  buffer.build_burst(device, limit)
}

// --- Frames ---

// Whatever happens after a frame is queued, a chain lends nothing else under its number.
pub fn lends_what_was_queued(
  edit buffer: TransmitBuffer<Int>,
  burst: Burst,
  size: FrameSize,
  frame: Int,
  calls: [Call],
) {
  spec sequence = (old buffer).frames(burst.device).size
  claim if succeeds
      and buffer.chain(burst) returns chain
      and chain.to_lend(sequence) is some(stored) {
    stored.frame == frame and stored.entry.size == size
  }

  buffer.enqueue(burst.device, size, frame)
  make_calls(edit buffer, calls)
}

// Whatever happens after a frame is acknowledged, it's not in the pool to be sent or released
// again.
pub fn acknowledged_stays_gone(
  edit buffer: TransmitBuffer<Int>,
  burst: Burst,
  reply: u64,
  calls: [Call],
) {
  claim if succeeds {
    every sequence, item in buffer.frames(burst.device) {
      if burst.is_acknowledged(sequence, reply) { item is none }
    }
  }

  buffer.acknowledge(burst, reply, (take _) => {})
  make_calls(edit buffer, calls)
}

// Whatever happens after a guest is told its window's start, it's never told an earlier one, and no
// frame that it stopped waiting for is in the pool.
pub fn window_start_never_goes_back(
  edit buffer: TransmitBuffer<Int>,
  device: Device,
  calls: [Call],
) -> Sequence {
  claim if succeeds and buffer.window_start(device) returns later { later >= result }
  claim if succeeds {
    every sequence, item in buffer.frames(device) { sequence >= result or item is none }
  }

  told = buffer.window_start(device)
  make_calls(edit buffer, calls)
  told
}

// --- Spent frames and tries ---

// Whatever happens after a frame is collected, it's not in the pool for a late reply to release.
pub fn collected_stays_gone(edit buffer: TransmitBuffer<Int>, device: Device, calls: [Call]) {
  claim every sequence, item in buffer.frames(device) {
    if (old buffer).is_collectable(device, sequence) { item is none }
  }

  buffer.collect_spent((take _) => {})
  make_calls(edit buffer, calls)
}

// A radio that collects before a turn is never held up by a spent frame.
pub fn collecting_clears_the_way(
  edit buffer: TransmitBuffer<Int>,
  device: Device,
  limit: Duration,
) -> Burst? {
  claim if fails problem { problem != :spent_frame }

  buffer.collect_spent((take _) => {})
  buffer.build_burst(device, limit)
}

// Whatever happens after a burst is built, a reply to it uses one try of each of its frames that's
// left, and none of any other frame. It uses none at all if the burst has had a reply already, or
// if its device has since slept or had another burst built.
//
// The rule is the result, because it's about the buffer as it is just before the reply and about
// which calls succeeded. A claim can only see how things were at the start and are at the end.
pub fn only_a_first_reply_uses_tries(
  edit buffer: TransmitBuffer<Int>,
  device: Device,
  limit: Duration,
  calls: [Call],
  reply: u64,
) -> ProofOnly<Bool> {
  claim if succeeds { result }

  burst = buffer.build_burst(device, limit) else return proof_only(true)
  spec built = buffer
  spec var is_counted = true
  for call in calls {
    invariant buffer.only_moved_on(device, built)
    invariant if buffer.station(device) is some(station) {
      is_counted == station.latest_burst.awaits_reply_to(burst.number)
    }

    next = make_call(edit buffer, call) catch _ { continue }
    spec has_replied =
      call is :acknowledge(other, _) and other.device == device and other.number == burst.number
    spec has_slept = call is :sleep(sleeper) and sleeper == device
    spec has_built = next?.device == device
    spec is_counted = is_counted and not has_replied and not has_slept and not has_built
  }

  spec before = buffer
  spec uses_tries = is_counted and buffer.station(device)?.max_tries is not none
  prove buffer.has_all_up_to_its_end(burst)
  make_reply(edit buffer, burst, reply)
  prove buffer.has_all_up_to_its_end(burst)  // These two steps save a long search.
  proof_only(
    every owner: Device {
      every sequence, item in buffer.frames(owner) {
        used = if uses_tries and owner == device and burst.has(sequence) { 1 } else { 0 }
        item is none
          or tries_used(buffer, owner, sequence) == tries_used(before, owner, sequence) + used
      }
    }
  )
}

// Of two buffers that are alike, one is given a new speed or window just before a reply, and the
// other just after it. They're left with the same frames, which have used the same tries.
pub fn change_and_reply_in_either_order(
  edit early: TransmitBuffer<Int>,
  edit late: TransmitBuffer<Int>,
  change: Change,
  burst: Burst,
  reply: u64,
) {
  claim if identical(old early, old late) {
    every device: Device { are_alike(early, late, device) }
  }

  make_change(edit early, change) catch _ {}
  make_reply(edit early, burst, reply) catch _ {}

  make_reply(edit late, burst, reply) catch _ {}
  make_change(edit late, change) catch _ {}
}

// --- Every call ---

// Makes every call that there is on a buffer once it has been made.
pub fn make_every_call(
  edit buffer: TransmitBuffer<Int>,
  speed: Speed,
  limit: Duration,
  reply: u64,
  max_tries: Tries?,
  lifetime: Lifetime?,
) {
  claim never allocates
  claim terminates

  device = buffer.connect(speed, max_tries: max_tries, lifetime: lifetime)
  buffer.set_speed(device, speed)
  buffer.set_window_size(device, 8)
  buffer.sleep(device)
  buffer.wake(device)
  buffer.enqueue(device, 100, 0)
  _ = buffer.room()
  _ = buffer.frame_count(device)
  _ = buffer.window_start(device)
  if buffer.next_ready() is some(ready) and buffer.build_burst(ready, limit) is some(burst) {
    var chain = buffer.chain(burst)
    _ = chain.next()
    buffer.acknowledge(burst, reply, (take _) => {})
  }

  buffer.set_time(limit)
  buffer.collect_spent((take _) => {})
  _ = buffer.drop_oldest(device)
  buffer.disconnect(device, (take _) => {})
}

// No call for one radio's guest, who may since have left, does anything to another radio's buffer.
pub fn ignores_another_radios_guest(
  edit ours: TransmitBuffer<Int>,
  theirs: TransmitBuffer<Int>,
  call: Call,
) {
  claim if ours.id != theirs.id and call.device() is some(guest) and theirs.has_issued(guest) {
    fails and identical(ours, old ours)
  }

  _ = make_call(edit ours, call)
}

// However late a reply comes, its burst is never taken for another buffer's.
pub fn knows_its_own_burst(
  edit buffer: TransmitBuffer<Int>,
  device: Device,
  limit: Duration,
  calls: [Call],
) -> Burst? {
  claim if succeeds and result is some(burst) { buffer.may_have_built(burst) }

  burst = try buffer.build_burst(device, limit)
  make_calls(edit buffer, calls)
  burst
}

// --- Helpers that make the calls ---

fn make_calls(edit buffer: TransmitBuffer<Int>, calls: [Call]) {
  claim every device: Device { buffer.only_moved_on(device, old buffer) }

  for call in calls {
    // What holds across each call holds across them all.
    invariant every device: Device { buffer.only_moved_on(device, old buffer) }

    _ = make_call(edit buffer, call) catch _ {}
  }
}

// Returns the burst that the call built, if it built one.
fn make_call(edit buffer: TransmitBuffer<Int>, call: Call) -> Burst? {
  claim every device: Device { buffer.only_moved_on(device, old buffer) }

  // Only a build starts a burst, and only its reply or a sleep closes it.
  claim every device: Device {
    if (old buffer).station(device) is some(before) and buffer.station(device) is some(after) {
      if succeeds and result?.device == device {
        after.latest_burst.number > before.latest_burst.number
      } else {
        is_closing = succeeds and match call {
          :acknowledge(burst, _) =>
            burst.device == device and burst.number == before.latest_burst.number
          :sleep(sleeper) => sleeper == device
          else => false
        }

        after.latest_burst.number == before.latest_burst.number
          and (after.latest_burst.state is :closed)
            == (before.latest_burst.state is :closed or is_closing)
      }
    }
  }

  match call {
    :connect(speed, window_size, max_frames, max_tries, lifetime) =>
      _ = buffer.connect(speed, window_size, max_frames, max_tries, lifetime)
    :disconnect(device) => buffer.disconnect(device, (take _) => {})
    :change(change) => make_change(edit buffer, change)
    :sleep(device) => buffer.sleep(device)
    :wake(device) => buffer.wake(device)
    :enqueue(device, size, frame) => buffer.enqueue(device, size, frame)
    :next_ready => _ = buffer.next_ready()
    :build_burst(device, limit) => return buffer.build_burst(device, limit)
    :acknowledge(burst, reply) => buffer.acknowledge(burst, reply, (take _) => {})
    :drop_oldest(device) => _ = buffer.drop_oldest(device)
    :set_time(now) => buffer.set_time(now)
    :collect_spent => buffer.collect_spent((take _) => {})
  }

  none
}

// A change keeps all that a reply goes by.
fn make_change(edit buffer: TransmitBuffer<Int>, change: Change) {
  claim every device: Device { are_alike(buffer, old buffer, device) }
  claim every device: Device {
    match (old buffer).station(device) {
      some(before) => buffer.station(device) is some(after)
        and after.max_tries == before.max_tries
        and after.latest_burst.number == before.latest_burst.number
        and (after.latest_burst.state is :closed) == (before.latest_burst.state is :closed)
        and after.window.start == before.window.start
        and after.window.first_new == before.window.first_new
      none => buffer.station(device) is none
    }
  }

  claim buffer.id == old buffer.id

  match change {
    :speed(device, speed) => buffer.set_speed(device, speed)
    :window_size(device, size) => buffer.set_window_size(device, size)
  }
}

// Its first claim is `acknowledge`'s about tries, but for every frame in the pool.
fn make_reply(edit buffer: TransmitBuffer<Int>, burst: Burst, reply: u64) {
  spec is_counted = (old buffer).station(burst.device) is some(before)
    and before.max_tries is not none
    and before.latest_burst.awaits_reply_to(burst.number)
  claim every device: Device {
    every sequence, item in buffer.frames(device) {
      is_used = succeeds and is_counted and device == burst.device and sequence < burst.end()
      item is none
        or tries_used(buffer, device, sequence)
          == tries_used(old buffer, device, sequence) + if is_used { 1 } else { 0 }
    }
  }

  claim if (old buffer).has_all_up_to_its_end(burst) { buffer.has_all_up_to_its_end(burst) }

  buffer.acknowledge(burst, reply, (take _) => {})
}

// --- The terms that the claims are written in ---

// The device that the call is for, by its handle or by one of its bursts.
spec fn Call.device(self) -> Device? {
  match self {
    :connect(_, _, _, _, _) | :next_ready | :set_time(_) | :collect_spent => none
    :disconnect(device) | :sleep(device) | :wake(device) | :drop_oldest(device) => device
    :enqueue(device, _, _) | :build_burst(device, _) => device
    :change(:speed(device, _)) | :change(:window_size(device, _)) => device
    :acknowledge(burst, _) => burst.device
  }
}

spec fn tries_used(buffer: TransmitBuffer<Int>, device: Device, sequence: Int) -> Int {
  if buffer.station(device) is some(station) { station.tries_used(sequence) } else { 0 }
}

spec fn are_alike(one: TransmitBuffer<Int>, other: TransmitBuffer<Int>, device: Device) -> Bool {
  identical(one.frames(device), other.frames(device))
    and every sequence, item in one.frames(device) {
      item is none or tries_used(one, device, sequence) == tries_used(other, device, sequence)
    }
}
