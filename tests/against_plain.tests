// Runs the package and the plain version side by side, and compares all that a caller can see.
import bursts {
  Burst, Device, KbitPerSecond, Problem, Refused, Speed, Spent, TransmitBuffer, Tries, WindowSize,
}
import random
import ./plain { PlainBurst, PlainDevice, PlainSpent }

type Guest = Size  // Its position in the rig.
type OneOfThree = Int where 0 <= it < 3
type Age = Int where 0 <= it <= 3  // How many bursts ago, so anything but 0 makes a late reply.

type LifetimeMicros = Int where 1 <= it <= 100_000

data Limits { max_frames: u8? = none, max_tries: Tries? = none, lifetime: LifetimeMicros? = none }

type Step =
  | enqueue(u8, u32)  // How many frames, and how large.
  | build(u32)        // The limit in microseconds.
  | reply(Age, u64)
  | set_speed(KbitPerSecond)
  | set_preamble(u16)  // In microseconds.
  | move_time(i16)     // By this many microseconds.
  | set_window_size(WindowSize)
  | sleep
  | wake
  | drop_oldest
  | collect
  | reconnect(WindowSize, Limits)

data Pair { device: Device, plain: PlainDevice, history: List<(Burst, PlainBurst)> = [] }

// A frame is just its id.
type Rig {
  buffer: TransmitBuffer<Int>,
  pool_size: Int,
  pairs: List<Pair> = [],
  next_id: Int = 0,
  now: Duration = 0s,
}

fn Rig.new(pool_size: Int = 150, guest_count: Size = 3, id: Int = 1) -> Rig {
  var rig = Rig { buffer: TransmitBuffer<Int>.new(pool_size, guest_count, id), pool_size }
  for guest in 0..guest_count {
    (kbit_per_second, window_size) = [(300_000, 64), (54_000, 5), (6_500, 1)][guest % 3]
    pair = rig.connect(kbit_per_second, window_size, Limits {})
    rig.pairs.push(pair)
  }

  rig
}

fn Rig.connect(edit self, kbit_per_second: Int, window_size: Int, limits: Limits) -> Pair {
  speed = Speed { kbit_per_second, preamble: 36us }
  max_frames = limits.max_frames.map(n => Size(n))
  Pair {
    device: @buffer.connect(
      speed,
      window_size,
      max_frames,
      limits.max_tries,
      limits.lifetime.map(micros => micros * 1us),
    ),
    plain: PlainDevice {
      kbit_per_second,
      preamble_micros: 36,
      window_size,
      max_frames,
      max_tries: limits.max_tries,
      lifetime_micros: limits.lifetime,
    },
  }
}

fn Rig.plain_room(self) -> Int { @pool_size - @pairs.sum(pair => pair.plain.frames.size) }

fn Rig.plain_refusal(self, guest: Guest) -> Problem? {
  if @pairs[guest].plain.is_full() { return :device_full }
  if @plain_room() == 0 { :pool_full } else { none }
}

fn Rig.enqueue(edit self, guest: Guest, size: Int) {
  id = @next_id
  @next_id += 1
  refusal = @plain_refusal(guest)
  @buffer.enqueue(@pairs[guest].device, size, id) catch refused {
    expect refused.reason == refusal and refused.frame == id
    return
  }

  expect refusal is none
  @pairs[guest].plain.enqueue(id, size)
}

fn Rig.set_speed(edit self, guest: Guest, kbit_per_second: Int, preamble_micros: Int) {
  edit pair = @pairs[guest]
  @buffer.set_speed(pair.device, Speed { kbit_per_second, preamble: preamble_micros * 1us })
  pair.plain.set_speed(kbit_per_second, preamble_micros)
}

fn Rig.move_time(edit self, micros: Int) {
  if micros < 0 {
    expect @buffer.set_time(@now + micros * 1us) fails :earlier_time
    return
  }

  @now += micros * 1us
  @buffer.set_time(@now)
  for edit pair in @pairs { pair.plain.pass_time(micros) }
}

fn Rig.build(edit self, guest: Guest, limit: Duration) {
  edit pair = @pairs[guest]
  match pair.plain.build(limit.micros()) {
    :nothing => expect @buffer.build_burst(pair.device, limit) is none
    :has_spent_frame => expect @buffer.build_burst(pair.device, limit) fails :spent_frame
    :too_long(micros) => {
      _ = @buffer.build_burst(pair.device, limit) catch problem {
        expect problem == :needs_airtime(micros * 1us)
        return
      }

      panic("a frame that's over the limit wasn't reported")
    }
    :built(expected) => {
      burst = @buffer.build_burst(pair.device, limit) else panic("no burst was built")
      expect burst.device == pair.device and burst.start == expected.frames[0].sequence
      expect burst.speed.kbit_per_second == pair.plain.kbit_per_second
      expect burst.speed.preamble.micros() == pair.plain.preamble_micros
      expect burst.bytes == expected.bytes and burst.airtime.micros() == expected.micros
      expect numbers(burst.start, burst.frames) == expected.frames.map(frame => frame.sequence)
      missed = expected.frames.filter(frame => frame.first_sent_in is not none)
      expect numbers(burst.start, burst.retries) == missed.map(frame => frame.sequence)
      pair.history.push((burst, expected))
    }
  }
}

fn numbers(start: Int, bitmap: u64) -> List<Int> {
  var found = List<Int>()
  for bit in 0..64 {
    if (bitmap >> bit) % 2 == 1 { found.push(start + bit) }
  }

  found
}

fn Rig.reply(edit self, guest: Guest, age: Age, bitmap: u64) {
  edit pair = @pairs[guest]
  (burst, plain_burst) = pair.history.get(pair.history.size - 1 - age) else return
  var released = List<Int>()
  @buffer.acknowledge(burst, bitmap, (take id) => released.push(id))
  expect released == pair.plain.acknowledge(plain_burst, bitmap)
}

fn Rig.drop_oldest(edit self, guest: Guest) {
  edit pair = @pairs[guest]
  expect @buffer.drop_oldest(pair.device) == pair.plain.frames.first()?.id
  if not pair.plain.frames.is_empty() { _ = pair.plain.frames.remove(0) }
}

fn Rig.collect(edit self) {
  var collected = List<Spent<Int>>(), expected_count = 0
  @buffer.collect_spent((take spent) => collected.push(spent))
  for edit pair in @pairs {
    expected = pair.plain.collect()
    expected_count += expected.size
    expect collected.filter(spent => spent.device == pair.device).map(as_plain) == expected
  }

  expect collected.size == expected_count
}

fn as_plain(spent: Spent<Int>) -> PlainSpent {
  PlainSpent {
    id: spent.frame,
    sequence: spent.sequence,
    is_out_of_tries: spent.reason is :out_of_tries,
    window_start: spent.window_start,
  }
}

fn Rig.reconnect(edit self, guest: Guest, window_size: WindowSize, limits: Limits) {
  var released = List<Int>()
  @buffer.disconnect(@pairs[guest].device, (take id) => released.push(id))
  expect released == @pairs[guest].plain.frames.map(frame => frame.id)
  pair = @connect(150_000, window_size, limits)
  @pairs[guest] = pair
}

// One round of turns names each ready device once, and no other.
fn Rig.compare_turns(edit self) {
  ready = @pairs.filter_map(pair => if pair.plain.is_ready() { pair.device } else { none })
  var named = List<Device?>()
  for _ in ready { named.push(@buffer.next_ready()) }
  expect ready.all(device => named.has(device))
  expect @buffer.next_ready() == if named.is_empty() { none } else { named[0] }
}

fn Rig.compare(edit self) {
  @compare_turns()
  expect @buffer.room() == @plain_room()
  for pair in @pairs {
    expect @buffer.frame_count(pair.device) == pair.plain.frames.size
    expect @buffer.window_start(pair.device) == pair.plain.window_start()
    for (burst, plain_burst) in pair.history.last_items(2) {
      if pair.plain.chain(plain_burst) is some(frames) {
        chain = @buffer.chain(burst).list()
        expect chain.size == frames.size
        for i, frame in frames {
          expect chain[i].frame == frame.id and chain[i].sequence == frame.sequence
          expect chain[i].size == frame.size
          expect chain[i].sequence < @buffer.window_start(pair.device) + pair.plain.window_size
          expect chain[i].is_retry == (frame.first_sent_in is not none)
        }
      } else {
        expect @buffer.chain(burst) fails :burst_over
      }
    }
  }
}

fn Rig.run(edit self, guest: Guest, step: Step) {
  match step {
    :enqueue(count, size) => for i in 0..count { @enqueue(guest, size +% u32(i)) }
    :build(micros) => @build(guest, Int(micros) * 1us)
    :reply(age, bitmap) => @reply(guest, age, bitmap)
    :set_speed(rate) => @set_speed(guest, rate, @pairs[guest].plain.preamble_micros)
    :set_preamble(micros) => @set_speed(guest, @pairs[guest].plain.kbit_per_second, micros)
    :move_time(micros) => @move_time(micros)
    :set_window_size(size) => {
      @buffer.set_window_size(@pairs[guest].device, size)
      @pairs[guest].plain.set_window_size(size)
    }
    :sleep => {
      @buffer.sleep(@pairs[guest].device)
      @pairs[guest].plain.sleep()
    }
    :wake => {
      @buffer.wake(@pairs[guest].device)
      @pairs[guest].plain.is_asleep = false
    }
    :drop_oldest => @drop_oldest(guest)
    :collect => @collect()
    :reconnect(window_size, limits) => @reconnect(guest, window_size, limits)
  }
}

test "it agrees with the plain version" (steps: List<(OneOfThree, Step)>) {
  var rig = Rig.new()
  for (guest, step) in steps {
    rig.run(guest, step)
    rig.compare()
  }
}

// Makes every call that takes a handle, with one that belongs to another buffer.
fn Rig.expect_refusals(edit self, stranger: Pair) {
  device = stranger.device
  expect @pairs.all(pair => pair.device != device)
  expect @buffer.enqueue(device, 100, -1) fails Refused { reason: :wrong_buffer, frame: -1 }
  expect @buffer.frame_count(device) fails :wrong_buffer
  expect @buffer.window_start(device) fails :wrong_buffer
  expect @buffer.build_burst(device, 2ms) fails :wrong_buffer
  expect @buffer.set_speed(device, Speed { kbit_per_second: 6_000 }) fails :wrong_buffer
  expect @buffer.set_window_size(device, 1) fails :wrong_buffer
  expect @buffer.wake(device) fails :wrong_buffer
  expect @buffer.sleep(device) fails :wrong_buffer
  expect @buffer.drop_oldest(device) fails :wrong_buffer

  var released = List<Int>()
  expect @buffer.disconnect(device, (take id) => released.push(id)) fails :wrong_buffer
  for (burst, _) in stranger.history.last_items(2) {
    expect @buffer.chain(burst) fails :wrong_buffer
    expect @buffer.acknowledge(
      burst,
      burst.frames,
      (take id) => released.push(id),
    ) fails :wrong_buffer
  }

  expect released.is_empty()
}

test "two buffers refuse each other's handles, and carry on as if they'd never seen them" (
  first_id: Int,
  other_id: Int,
  steps: List<(Bool, OneOfThree, Step)>,
) {
  second_id = if other_id == first_id { ~first_id } else { other_id }
  var first = Rig.new(id: first_id), second = Rig.new(id: second_id)
  for (is_on_first, guest, step) in steps {
    if is_on_first { first.run(guest, step) } else { second.run(guest, step) }
    first.expect_refusals(second.pairs[guest])
    second.expect_refusals(first.pairs[guest])
    first.compare()
    second.compare()
  }
}

// Generated lists are too short to take a window round its ring, so this draws likely traffic.
fn likely_step(edit rng: random.Rng, is_busy: Bool) -> Step {
  match rng.below(100) {
    0..=19 => :enqueue(u8(rng.below(if is_busy { 70 } else { 3 })), u32(rng.below(1500)))
    20..=54 => :build(u32(rng.below(4000)))
    55..=64 => :reply(rng.below(4), rng.next())
    65..=79 => :reply(0, u64.max_value())
    80..=82 => :set_speed(1_000 << rng.below(11))
    83 => :sleep
    84..=88 => :wake
    89..=90 => :drop_oldest
    91 if rng.chance(0.3) => :reconnect(rng.between(1, 64), Limits {})
    92 if not is_busy => :reconnect(rng.between(1, 64), Limits { max_frames: u8(rng.below(8)) })
    93 => :set_preamble(u16(rng.between(35, 37)))
    94 if not is_busy => :enqueue(1, u32.wrap(rng.next()) >> rng.below(32))
    95 => :build(u32.max_value())
    else => :reply(0, rng.next() | rng.next() | rng.next())
  }
}

// Takes 600 steps that `draw` gives, and compares after each.
fn Rig.run_long(edit self, draw: fn() -> (Guest, Step)) {
  for _ in 0..600 {
    (guest, step) = draw()
    @run(guest, step)
    @compare()
  }
}

// Guest 0 is the busy one.
fn likely_guest(edit rng: random.Rng) -> Guest {
  if rng.chance(0.6) { 0 } else { rng.below(3) }
}

test "it agrees with the plain version over a long run" (seed: u32) {
  set_time_limit(120s)
  var rig = Rig.new(), rng = random.new(seed)
  rig.run_long(() => {
    guest = likely_guest(edit rng)
    (guest, likely_step(edit rng, guest == 0))
  })
}

// They're tight enough that frames are often spent.
fn likely_limits(edit rng: random.Rng) -> Limits {
  Limits {
    max_tries: if rng.chance(0.7) { rng.between(1, 4) } else { none },
    lifetime: if rng.chance(0.7) { rng.between(1, 40) } else { none },
  }
}

// Likely traffic, with more frames missed, for guests who have limits.
fn likely_step_with_limits(edit rng: random.Rng, is_busy: Bool) -> Step {
  if rng.chance(0.15) { return :move_time(i16(rng.between(-1, 4))) }
  if rng.chance(0.15) { return :collect }
  match likely_step(edit rng, is_busy) {
    :reconnect(window_size, _) => :reconnect(window_size, likely_limits(edit rng))
    :reply(age, bitmap) if rng.chance(0.5) => :reply(age, bitmap & rng.next() & rng.next())
    step => step
  }
}

test "it agrees with the plain version over a long run with limits" (seed: u32) {
  set_time_limit(120s)
  var rig = Rig.new(), rng = random.new(seed)
  for guest, window_size in [64, 5, 1] {
    rig.run(guest, :reconnect(window_size, likely_limits(edit rng)))
  }

  rig.run_long(() => {
    guest = likely_guest(edit rng)
    (guest, likely_step_with_limits(edit rng, guest == 0))
  })
}

// That traffic with new windows too. Small ones are the likeliest to land at the edge of a burst.
fn likely_step_with_windows(edit rng: random.Rng, is_busy: Bool) -> Step {
  if not rng.chance(0.15) { return likely_step_with_limits(edit rng, is_busy) }
  :set_window_size(rng.between(1, if rng.chance(0.5) { 6 } else { 64 }))
}

test "it agrees with the plain version over a long run in which windows change" (seed: u32) {
  set_time_limit(120s)
  var rig = Rig.new(), rng = random.new(seed)
  rig.run(1, :reconnect(5, likely_limits(edit rng)))
  rig.run_long(() => {
    guest = rng.below(2)
    (guest, likely_step_with_windows(edit rng, guest == 0))
  })
}

// There are more guests than fit in two words of a bitmap, and many have frames beyond their
// window.
test "it agrees with the plain version in a crowd" {
  var rig = Rig.new(each(300, 3000), 150), rng = random.new(each(0..3))
  for guest in 0..150 { rig.run(guest, :enqueue(7, 200)) }
  for _ in 0..40 {
    for _ in 0..150 {
      rig.run(rng.below(150), likely_step(edit rng, rng.chance(0.1)))
    }

    rig.compare()
  }
}

test "it agrees with the plain version in a crowd with limits" {
  var rig = Rig.new(each(300, 3000), 150), rng = random.new(each(0..3))
  for guest in 0..150 {
    rig.run(guest, :reconnect(rng.between(1, 8), likely_limits(edit rng)))
  }

  for _ in 0..20 {
    for guest in 0..150 {
      rig.run(guest, :enqueue(2, 200))
      rig.run(rng.below(150), likely_step_with_limits(edit rng, false))
    }

    rig.compare()
  }
}
