import ./tests/helpers { Letters, build, everything, queue, reply, send, speed, spell }

// At this speed a frame of 100 bytes and its delimiter take 100 us, and one of 1,556 takes 1,500.
const slow = Speed { kbit_per_second: 8_320, preamble: 40us }

test "a burst is filled right up to its airtime limit" {
  var buffer = Letters.new(8, 1, id: 1)
  phone = buffer.connect(slow)
  queue(edit buffer, phone, "abcde")
  (limit, letters, taken) =
    each((340us, "a0 b1 c2", 340us), (339us, "a0 b1", 240us), (1s, "a0 b1 c2 d3 e4", 540us))

  burst = build(edit buffer, phone, limit)
  expect spell(buffer, burst) == letters and burst.airtime == taken
}

test "each frame takes a delimiter and its padding, and is lent with its own size" {
  var buffer = Letters.new(8, 1, id: 1)
  phone = buffer.connect(speed)
  for size in [0, 1, 4, 5] { queue(edit buffer, phone, "a", size) }
  burst = build(edit buffer, phone)
  expect burst.frames == 0b1111 and burst.bytes == 32 and burst.airtime == 45us
  expect buffer.chain(burst).map(sub => sub.size) == [0, 1, 4, 5]
}

test "missed frames lead the next burst, and hold the window back" {
  var buffer = Letters.new(8, 1, id: 1)
  phone = buffer.connect(slow, window_size: 4)
  queue(edit buffer, phone, "abcdefgh")
  first = build(edit buffer, phone)
  expect spell(buffer, first) == "a0 b1 c2 d3"
  expect reply(edit buffer, first, 0b1011) == "abd"

  second = build(edit buffer, phone)
  expect spell(buffer, second) == "c2* e4 f5" and second.start == 2 and second.frames == 0b1101
  expect reply(edit buffer, second, 0b1100) == "ef"

  third = build(edit buffer, phone)
  expect spell(buffer, third) == "c2*"
  expect reply(edit buffer, third, 0b1) == "c"
  expect send(edit buffer, phone) == "g6 h7"
}

test "a device has one burst in flight at a time" {
  var buffer = Letters.new(8, 1, id: 1)
  phone = buffer.connect(slow)
  expect buffer.build_burst(phone, 1s) is none
  queue(edit buffer, phone, "ab")
  burst = build(edit buffer, phone, 140us)
  expect buffer.build_burst(phone, 1s) is none
  expect reply(edit buffer, burst, 0) == ""
  expect buffer.chain(burst) fails :burst_over
  expect send(edit buffer, phone) == "a0* b1"
}

test "a repeated reply releases nothing more, even with every bit set" {
  var buffer = Letters.new(8, 1, id: 1)
  phone = buffer.connect(slow)
  queue(edit buffer, phone, "abcd")
  first = build(edit buffer, phone, 240us)
  expect reply(edit buffer, first, everything) == "ab"
  second = build(edit buffer, phone)
  expect reply(edit buffer, first, everything) == ""
  expect spell(buffer, second) == "c2 d3"
}

test "a late reply takes its frames out of the burst in flight" {
  var buffer = Letters.new(8, 1, id: 1)
  phone = buffer.connect(slow)
  queue(edit buffer, phone, "abc")
  first = build(edit buffer, phone, 240us)
  _ = reply(edit buffer, first, 0)
  second = build(edit buffer, phone)
  expect reply(edit buffer, first, 0b01) == "a"
  expect spell(buffer, second) == "b1* c2"
  expect reply(edit buffer, second, 0b111) == "bc"
}

test "a burst that a late reply has emptied is still in flight until its own reply" {
  var buffer = Letters.new(8, 1, id: 1)
  phone = buffer.connect(speed)
  queue(edit buffer, phone, "ab")
  first = build(edit buffer, phone)
  expect reply(edit buffer, first, 0) == ""
  second = build(edit buffer, phone)
  queue(edit buffer, phone, "c")
  expect spell(buffer, second) == "a0* b1*" and reply(edit buffer, first, 0b11) == "ab"
  expect spell(buffer, second) == "" and buffer.next_ready() is none
  expect reply(edit buffer, second, each(0, 0b11)) == "" and buffer.next_ready() == phone
  expect send(edit buffer, phone) == "c2"
}

test "a frame that's too long for the limit is reported, and isn't overtaken" {
  var buffer = Letters.new(8, 1, id: 1)
  phone = buffer.connect(slow)
  buffer.enqueue(phone, 1556, "a")
  queue(edit buffer, phone, "b")
  expect buffer.build_burst(phone, each(1539us, 0us, -1s)) fails :needs_airtime(1540us)
  expect send(edit buffer, phone, limit: 1540us) == "a0"
}

test "devices share the pool, and a frame that doesn't fit is handed back" {
  var buffer = Letters.new(3, 2, id: 1)
  phone = buffer.connect(slow)
  laptop = buffer.connect(slow)
  expect buffer.connect(slow) fails :too_many_devices
  queue(edit buffer, phone, "ab")
  queue(edit buffer, laptop, "x")
  expect buffer.enqueue(laptop, 100, "y") fails Refused { reason: :pool_full, frame: "y" }

  burst = build(edit buffer, phone)
  expect reply(edit buffer, burst, 0b10) == "b"
  expect buffer.room() == 1 and buffer.frame_count(phone) == 1
  queue(edit buffer, laptop, "y")
  expect send(edit buffer, laptop) == "x0 y1"
}

test "a sleeping phone's frames wait in the pool, and others' still go" {
  var buffer = Letters.new(4, 2, id: 1)
  phone = buffer.connect(slow, window_size: 2)
  laptop = buffer.connect(slow)
  buffer.sleep(phone)
  queue(edit buffer, phone, "abc")
  queue(edit buffer, laptop, "x")
  expect buffer.room() == 0 and buffer.build_burst(phone, 1s) is none
  expect send(edit buffer, laptop) == "x0"
  buffer.wake(phone)
  expect send(edit buffer, phone) == "a0 b1"
}

test "a phone that falls asleep during a burst gets the rest when it wakes" {
  var buffer = Letters.new(4, 1, id: 1)
  phone = buffer.connect(slow)
  queue(edit buffer, phone, "abc")
  burst = build(edit buffer, phone, 240us)
  buffer.sleep(phone)
  expect buffer.chain(burst) fails :burst_over
  did_reply = each(true, false)
  if did_reply { expect reply(edit buffer, burst, 0b01) == "a" }
  buffer.wake(phone)
  expect send(edit buffer, phone) == if did_reply { "b1* c2" } else { "a0* b1* c2" }
}

test "missed frames are fitted again at the new speed" {
  var buffer = Letters.new(8, 1, id: 1)
  phone = buffer.connect(slow)
  queue(edit buffer, phone, "abcde")
  burst = build(edit buffer, phone, 440us)
  buffer.set_speed(phone, slow)
  expect spell(buffer, burst) == "a0 b1 c2 d3"

  buffer.set_speed(phone, Speed { kbit_per_second: 4_160 })
  expect buffer.chain(burst) fails :burst_over
  halved = build(edit buffer, phone, 440us)
  expect spell(buffer, halved) == "a0* b1*" and halved.airtime == 440us
  expect reply(edit buffer, halved, 0b11) == "ab"
  buffer.set_speed(phone, slow)
  expect send(edit buffer, phone, limit: 440us) == "c2* d3* e4"
}

test "a frame counts as sent once it's in a built burst, so a reply should name only its own" {
  var buffer = Letters.new(8, 1, id: 1)
  phone = buffer.connect(speed)
  queue(edit buffer, phone, "abcde")
  _ = build(edit buffer, phone)
  buffer.set_speed(phone, Speed { kbit_per_second: 500 })
  burst = build(edit buffer, phone)
  expect spell(buffer, burst) == "a0*" and burst.airtime == 1_704us
  (bitmap, released, left) = each((burst.frames, "a", 4), (everything, "abcde", 0))
  expect reply(edit buffer, burst, bitmap) == released and buffer.frame_count(phone) == left
}

test "a new preamble alone ends the burst in flight" {
  var buffer = Letters.new(8, 1, id: 1)
  phone = buffer.connect(slow)
  queue(edit buffer, phone, "ab")
  burst = build(edit buffer, phone, 240us)
  buffer.set_speed(phone, Speed { ..slow, preamble: 41us })
  expect buffer.chain(burst) fails :burst_over
  expect send(edit buffer, phone, limit: 240us) == "a0*"
}

test "dropping the oldest frame lets the rest through" {
  var buffer = Letters.new(8, 1, id: 1)
  phone = buffer.connect(slow, window_size: 2)
  expect buffer.drop_oldest(phone) is none
  buffer.enqueue(phone, 1556, "a")
  queue(edit buffer, phone, "bcd")
  expect buffer.build_burst(phone, 1ms) fails :needs_airtime(1540us)
  expect buffer.drop_oldest(phone) == "a"
  burst = build(edit buffer, phone, 1ms)
  expect spell(buffer, burst) == "b1 c2" and burst.start == 1

  // It may be in flight, and then it isn't released again by the reply.
  expect buffer.drop_oldest(phone) == "b"
  expect reply(edit buffer, burst, 0b11) == "c"
}

test "the window's start tells a guest of a dropped frame when no burst will" {
  var buffer = Letters.new(8, 1, id: 1)
  phone = buffer.connect(speed)
  expect buffer.window_start(phone) == 0
  queue(edit buffer, phone, "abc")
  burst = build(edit buffer, phone)
  expect reply(edit buffer, burst, 0b110) == "bc" and buffer.window_start(phone) == 0

  expect buffer.drop_oldest(phone) == "a" and buffer.window_start(phone) == 3
  expect buffer.next_ready() is none and buffer.build_burst(phone, 2ms) is none
  queue(edit buffer, phone, "d")
  expect buffer.window_start(phone) == 3 and build(edit buffer, phone).start == 3
}

test "the window's start is known while a phone sleeps or has a burst in flight" {
  var buffer = Letters.new(8, 1, id: 1)
  phone = buffer.connect(speed, window_size: 3)
  queue(edit buffer, phone, "abcde")
  first = build(edit buffer, phone)
  expect spell(buffer, first) == "a0 b1 c2" and reply(edit buffer, first, 0b010) == "b"
  expect buffer.drop_oldest(phone) == "a" and buffer.window_start(phone) == 2
  buffer.sleep(phone)
  expect buffer.window_start(phone) == 2

  buffer.wake(phone)
  second = build(edit buffer, phone)
  expect buffer.chain(second).map(sub => sub.sequence) == [2, 3, 4]
  expect buffer.window_start(phone) == 2
  expect buffer.drop_oldest(phone) == "c" and buffer.window_start(phone) == 3
  expect reply(edit buffer, second, 0b111) == "de" and buffer.window_start(phone) == 5

  buffer.disconnect(phone, (take _) => {})
  expect buffer.window_start(phone) fails :not_connected
}

test "a guest who leaves gets every frame back, and can't reach the next guest's" {
  var buffer = Letters.new(8, 1, id: 1), returned = ""
  leaving = buffer.connect(slow, window_size: 2)
  queue(edit buffer, leaving, "abcde")
  old_burst = build(edit buffer, leaving)
  buffer.disconnect(leaving, (take letter) => returned.add(letter))
  expect returned == "abcde" and buffer.room() == 8
  expect buffer.wake(leaving) fails :not_connected

  arriving = buffer.connect(slow)
  queue(edit buffer, arriving, "xy")
  burst = build(edit buffer, arriving)
  expect buffer.enqueue(leaving, 100, "f") fails Refused { reason: :not_connected, frame: "f" }
  expect buffer.chain(old_burst) fails :not_connected
  expect reply(edit buffer, old_burst, everything) fails :not_connected
  expect buffer.build_burst(leaving, 1s) fails :not_connected
  expect buffer.drop_oldest(leaving) fails :not_connected
  expect buffer.sleep(leaving) fails :not_connected
  expect buffer.disconnect(leaving, (take _) => {}) fails :not_connected
  expect spell(buffer, burst) == "x0 y1"
}

test "a guest who leaves gets back the missed frames and then the new, and none that arrived" {
  var buffer = Letters.new(8, 1, id: 1), returned = ""
  leaving = buffer.connect(speed, window_size: 4)
  queue(edit buffer, leaving, "abcdef")
  burst = build(edit buffer, leaving)
  expect reply(edit buffer, burst, 0b0110) == "bc"
  buffer.disconnect(leaving, (take letter) => returned.add(letter))
  expect returned == "adef" and buffer.room() == 8
}

test "max_frames keeps a sleeping phone from filling the pool" {
  var buffer = Letters.new(4, 2, id: 1)
  phone = buffer.connect(slow, window_size: 2, max_frames: 3)
  laptop = buffer.connect(slow)
  buffer.sleep(phone)
  queue(edit buffer, phone, "abc")
  expect buffer.enqueue(phone, 100, "d") fails Refused { reason: :device_full, frame: "d" }
  queue(edit buffer, laptop, "x")

  // A frame counts until it's acknowledged, and not just until it's sent.
  buffer.wake(phone)
  burst = build(edit buffer, phone)
  expect buffer.enqueue(phone, 100, "d") fails Refused { reason: :device_full, .. }
  expect reply(edit buffer, burst, 0b10) == "b"
  queue(edit buffer, phone, "d")
}

test "a max_frames of 0 refuses every frame, whether or not the pool has room" {
  var buffer = Letters.new(each(0, 4), 1, id: 1)
  phone = buffer.connect(slow, max_frames: 0)
  expect buffer.enqueue(phone, 100, "a") fails Refused { reason: :device_full, frame: "a" }
}

test "a device whose frame can't be sent doesn't hold up the others" {
  var buffer = Letters.new(8, 3, id: 1)
  stuck = buffer.connect(slow)
  _ = buffer.connect(slow)
  laptop = buffer.connect(slow)
  expect buffer.next_ready() is none
  buffer.enqueue(stuck, 1556, "a")
  queue(edit buffer, laptop, "x")
  expect buffer.next_ready() == stuck
  expect buffer.build_burst(stuck, 1ms) fails :needs_airtime(1540us)
  expect buffer.next_ready() == laptop
}

test "each of 2,000 devices can have frames beyond its window, and gets its own in its turn" {
  var buffer = Letters.new(4000, 2000, id: 1), devices = List<Device>()
  for _ in 0..2000 { devices.push(buffer.connect(slow, window_size: 1)) }
  for round in ["a", "b"] {
    for i, device in devices { buffer.enqueue(device, 100, "{round}{i}") }
  }

  for round in ["a", "b"] {
    for i, device in devices {
      expect buffer.next_ready() == device
      burst = build(edit buffer, device)
      expect reply(edit buffer, burst, 1) == "{round}{i}"
    }
  }

  expect buffer.next_ready() is none and buffer.room() == 4000
}

test "a window of the largest frames fits at the lowest speed and at the highest" {
  var buffer = Letters.new(65, 1, id: 1)
  (kbit_per_second, micros) = each((1, 2_199_023_257_600_040), (0xffff_ffff, 512_041))
  phone = buffer.connect(Speed { kbit_per_second })
  for _ in 0..65 { buffer.enqueue(phone, 0xffff_ffff, "a") }
  burst = build(edit buffer, phone, Duration.from_seconds(Int.max_value()))
  expect burst.frames == everything and burst.airtime.micros() == micros
  expect reply(edit buffer, burst, everything).size == 64
}

test "every bit of a frame's size counts, even after it has waited beyond the window" {
  var buffer = Letters.new(2, 1, id: 1)
  size = 1 << each(2..32)
  phone = buffer.connect(Speed { kbit_per_second: 8_000 }, window_size: 1)  // A byte takes 1 us.
  for _ in 0..2 { buffer.enqueue(phone, size, "a") }
  for _ in 0..2 {
    burst = build(edit buffer, phone, 1h)
    expect burst.airtime == (44 + size) * 1us
    expect buffer.chain(burst).map(sub => sub.size) == [size]
    expect reply(edit buffer, burst, 1) == "a"
  }
}

test "a buffer with no room refuses everything" {
  var no_devices = Letters.new(1, 0, id: 1), no_frames = Letters.new(0, 1, id: 1)
  expect no_devices.connect(slow) fails :too_many_devices
  expect no_devices.next_ready() is none
  phone = no_frames.connect(slow)
  expect no_frames.enqueue(phone, 0, "") fails Refused { reason: :pool_full, .. }
}

test "a reply from thousands of frames ago acknowledges nothing" {
  var buffer = Letters.new(64, 1, id: 1)
  phone = buffer.connect(speed)
  queue(edit buffer, phone, "a".repeat(64))
  first = build(edit buffer, phone)
  var latest = first
  for _ in 0..70 {
    expect reply(edit buffer, latest, everything).size == 64
    queue(edit buffer, phone, "b".repeat(64))
    latest = build(edit buffer, phone)
    expect reply(edit buffer, first, everything) == ""
  }
}

test "a burst that's ahead of this buffer's window is refused before it releases anything" {
  var ours = Letters.new(8, 1, id: 1), theirs = Letters.new(8, 1, id: 1)
  phone = ours.connect(slow)
  queue(edit ours, phone, "abc")
  in_flight = build(edit ours, phone, 240us)
  stranger = theirs.connect(slow)
  queue(edit theirs, stranger, "xyz")

  // It either starts after our window does, or ends after the last frame that we've sent.
  starts_later = each(true, false)
  if starts_later { _ = theirs.drop_oldest(stranger) }
  burst = build(edit theirs, stranger, if starts_later { 140us } else { 340us })
  expect ours.chain(burst) fails :wrong_buffer
  expect reply(edit ours, burst, everything) fails :wrong_buffer
  expect spell(ours, in_flight) == "a0 b1" and ours.frame_count(phone) == 3
}

expect "{Problem.needs_airtime(2ms)}"
  == "the next frame needs 2ms of airtime, which is over the limit"

expect "{Problem.not_connected}" == "the device isn't connected"
expect "{Problem.burst_over}" == "the burst is no longer in flight"
expect "{Problem.spent_frame}" == "the device has a spent frame, which has to be collected first"

// This test would stop compiling if the package ever copied a frame.
unique type Descriptor { address: Int }

test "a frame needn't be copyable" {
  var buffer = TransmitBuffer<Descriptor>.new(1, 1, id: 1), freed = List<Descriptor>()
  phone = buffer.connect(slow)
  buffer.enqueue(phone, 1500, Descriptor { address: 0x8000 })
  burst = try buffer.build_burst(phone, 4ms)
  expect buffer.chain(burst).map(sub => sub.frame.address) == [0x8000]
  buffer.acknowledge(burst, 1, (take descriptor) => freed.push(descriptor))
  expect freed.map(descriptor => descriptor.address) == [0x8000]
}

test "a spent frame needn't be copyable" {
  var buffer = TransmitBuffer<Descriptor>.new(1, 1, id: 1), freed = List<Spent<Descriptor>>()
  phone = buffer.connect(slow, lifetime: 1ms)
  buffer.enqueue(phone, 1500, Descriptor { address: 0x8000 })
  buffer.set_time(1ms)
  buffer.collect_spent((take spent) => freed.push(spent))
  expect freed.map(spent => spent.frame.address) == [0x8000]
}
