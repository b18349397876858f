// Guests walk off or stay asleep, and their frames run out of tries or grow too old.
import bursts { Refused, Speed, Spent }
import ./helpers {
  Letters, build, collect, everything, out_of_tries, queue, reply, send, slower, speed, spell,
  too_old,
}

test "a frame gets just as many tries as its device was given" {
  var buffer = Letters.new(8, 1, id: 1)
  max_tries = each(1, 2, 254, 255)
  phone = buffer.connect(speed, max_tries: max_tries)
  queue(edit buffer, phone, "A")
  expect send(edit buffer, phone, 0) == "A0"
  for _ in 1..max_tries { expect send(edit buffer, phone, 0) == "A0*" }
  expect buffer.build_burst(phone, each(2ms, 0us)) fails :spent_frame
  expect buffer.next_ready() == phone
}

test "a sleep, a new speed, a failed build and a reply to an earlier burst use no try" {
  var buffer = Letters.new(8, 1, id: 1)
  phone = buffer.connect(speed, max_tries: 1)
  queue(edit buffer, phone, "A")
  first = build(edit buffer, phone)
  buffer.sleep(phone)
  expect reply(edit buffer, first, 0) == ""
  buffer.wake(phone)

  second = build(edit buffer, phone)
  buffer.set_speed(phone, slower)
  expect buffer.build_burst(phone, 10us) fails :needs_airtime(75us)
  expect collect(edit buffer).is_empty()

  third = build(edit buffer, phone)
  expect reply(edit buffer, second, 0) == "" and reply(edit buffer, third, 0) == ""
  expect buffer.build_burst(phone, 2ms) fails :spent_frame
  expect reply(edit buffer, first, 1) == "A" and collect(edit buffer).is_empty()
}

test "waking a device that's awake leaves its burst in flight, and its reply uses a try" {
  var buffer = Letters.new(8, 1, id: 1)
  phone = buffer.connect(speed, max_tries: 1)
  queue(edit buffer, phone, "A")
  burst = build(edit buffer, phone)
  buffer.wake(phone)
  expect buffer.next_ready() is none and spell(buffer, burst) == "A0"
  expect reply(edit buffer, burst, 0) == ""
  expect collect(edit buffer) == [out_of_tries(phone, "A", 0, 1)]
}

test "a repeated reply uses no try" {
  var buffer = Letters.new(8, 1, id: 1)
  phone = buffer.connect(speed, max_tries: 2)
  queue(edit buffer, phone, "A")
  burst = build(edit buffer, phone)
  for _ in 0..3 { expect reply(edit buffer, burst, 0) == "" }
  expect send(edit buffer, phone, 0) == "A0*"
  expect buffer.build_burst(phone, 2ms) fails :spent_frame
}

test "a reply uses a try of its own frames, even after a new speed has ended its burst" {
  var buffer = Letters.new(8, 1, id: 1)
  phone = buffer.connect(speed, max_tries: 1)
  queue(edit buffer, phone, "A")
  first = build(edit buffer, phone)
  queue(edit buffer, phone, "B")
  buffer.set_speed(phone, slower)
  expect reply(edit buffer, first, 0) == ""
  expect buffer.build_burst(phone, 2ms) fails :spent_frame
  expect collect(edit buffer) == [out_of_tries(phone, "A", 0, 1)]
  second = build(edit buffer, phone)
  expect spell(buffer, second) == "B1" and second.airtime == 75us
}

test "after a new speed and a failed build, a reply uses one try, however often it's repeated" {
  var buffer = Letters.new(8, 1, id: 1)
  phone = buffer.connect(speed, max_tries: 2)
  queue(edit buffer, phone, "A")
  first = build(edit buffer, phone)
  buffer.set_speed(phone, slower)
  expect buffer.build_burst(phone, 10us) fails :needs_airtime(75us)
  for _ in 0..2 { expect reply(edit buffer, first, 0) == "" }
  expect collect(edit buffer).is_empty()

  second = build(edit buffer, phone)
  buffer.set_speed(phone, speed)
  expect reply(edit buffer, second, 0) == ""
  expect collect(edit buffer) == [out_of_tries(phone, "A", 0, 1)]
}

test "after a new speed, a sleep or another burst still keeps a reply from using a try" {
  var buffer = Letters.new(8, 1, id: 1)
  phone = buffer.connect(speed, max_tries: 1)
  queue(edit buffer, phone, "A")
  first = build(edit buffer, phone)
  buffer.set_speed(phone, slower)
  buffer.sleep(phone)
  buffer.wake(phone)
  expect reply(edit buffer, first, 0) == "" and collect(edit buffer).is_empty()

  second = build(edit buffer, phone)
  buffer.set_speed(phone, speed)
  third = build(edit buffer, phone)
  buffer.set_speed(phone, slower)
  expect reply(edit buffer, second, 0) == "" and collect(edit buffer).is_empty()
  expect reply(edit buffer, third, 0) == ""
  expect collect(edit buffer) == [out_of_tries(phone, "A", 0, 1)]
}

test "after a new speed and collecting, a reply uses a try of just what's left of its burst" {
  var buffer = Letters.new(8, 1, id: 1)
  phone = buffer.connect(speed, max_tries: 1, lifetime: 10ms)
  queue(edit buffer, phone, "A")
  buffer.set_time(5ms)
  queue(edit buffer, phone, "B")
  first = build(edit buffer, phone)
  buffer.set_time(10ms)
  buffer.set_speed(phone, slower)
  expect collect(edit buffer) == [too_old(phone, "A", 0, 1)]

  queue(edit buffer, phone, "C")
  expect reply(edit buffer, first, 0) == ""
  expect collect(edit buffer) == [out_of_tries(phone, "B", 1, 2)]
  second = build(edit buffer, phone)
  expect spell(buffer, second) == "C2" and second.airtime == 75us
}

test "a missed frame that a shorter burst leaves out uses no try" {
  var buffer = Letters.new(8, 1, id: 1)
  phone = buffer.connect(speed, max_tries: 2)
  queue(edit buffer, phone, "AB")
  expect send(edit buffer, phone, 0) == "A0 B1" and send(edit buffer, phone, 0, 60us) == "A0*"
  expect buffer.drop_oldest(phone) == "A" and send(edit buffer, phone, 0) == "B1*"
  expect buffer.build_burst(phone, 2ms) fails :spent_frame
}

test "a frame doesn't inherit the tries of one that was 64 before it" {
  var buffer = Letters.new(64, 1, id: 1)
  phone = buffer.connect(speed, max_tries: 2)
  for _ in 0..3 {
    queue(edit buffer, phone, "A".repeat(64))
    expect send(edit buffer, phone, 0).words().count() == 64
    burst = build(edit buffer, phone)
    expect reply(edit buffer, burst, everything).size == 64
  }
}

test "the time starts at zero, and can stand still but not go back" {
  var buffer = Letters.new(8, 1, id: 1)
  expect buffer.set_time(-1us) fails :earlier_time
  buffer.set_time(0s)
  buffer.set_time(1000ms)
  expect buffer.set_time(each(999_999us, 0s)) fails :earlier_time
  buffer.set_time(1000ms)
}

test "after a time that's far ahead, no frame ages until the true time catches up" {
  var buffer = Letters.new(8, 1, id: 1)
  phone = buffer.connect(speed, lifetime: 5s)
  buffer.sleep(phone)
  queue(edit buffer, phone, "A")
  year = 365 * 24h
  buffer.set_time(year)
  expect collect(edit buffer) == [too_old(phone, "A", 0, 1)]

  queue(edit buffer, phone, "B")
  expect buffer.set_time(24h) fails :earlier_time
  expect collect(edit buffer).is_empty()
  buffer.set_time(year + 5s)
  expect collect(edit buffer) == [too_old(phone, "B", 1, 2)]
}

test "a frame is spent just as its age reaches the lifetime, and that's reported ahead of airtime" {
  var buffer = Letters.new(8, 1, id: 1)
  phone = buffer.connect(Speed { kbit_per_second: 1_000 }, lifetime: 50ms)
  buffer.set_time(1000ms)
  queue(edit buffer, phone, "A", 1500)
  expect buffer.set_time(999ms) fails :earlier_time
  buffer.set_time(1000ms)
  buffer.set_time(1001ms)
  queue(edit buffer, phone, "B")
  buffer.set_time(each(1049ms, 1_049_999us))
  expect buffer.build_burst(phone, 2ms) fails :needs_airtime(12_072us)
  buffer.set_time(1050ms)
  expect buffer.build_burst(phone, 2ms) fails :spent_frame
  expect collect(edit buffer) == [too_old(phone, "A", 0, 1)]
  burst = build(edit buffer, phone)
  expect spell(buffer, burst) == "B1" and burst.airtime == 872us
}

test "a spent frame holds its device up until it's collected" {
  var buffer = Letters.new(8, 1, id: 1)
  phone = buffer.connect(speed, max_tries: 2)
  queue(edit buffer, phone, "AB")
  first = build(edit buffer, phone)
  expect reply(edit buffer, first, 0b10) == "B" and collect(edit buffer).is_empty()

  queue(edit buffer, phone, "C")
  second = build(edit buffer, phone)
  expect buffer.chain(second).map(sub => sub.sequence) == [0, 2]
  expect reply(edit buffer, second, 0) == "" and buffer.next_ready() == phone
  expect buffer.frame_count(phone) == 2 and buffer.window_start(phone) == 0
  expect buffer.build_burst(phone, 2ms) fails :spent_frame
  expect collect(edit buffer) == [out_of_tries(phone, "A", 0, 2)]

  third = build(edit buffer, phone)
  expect spell(buffer, third) == "C2*" and third.retries == 1 and reply(edit buffer, third, 0) == ""
  expect collect(edit buffer) == [out_of_tries(phone, "C", 2, 3)]
  expect buffer.room() == 8 and buffer.next_ready() is none
}

test "spent frames count toward max_frames until they're collected" {
  var buffer = Letters.new(8, 1, id: 1)
  phone = buffer.connect(speed, max_frames: 2, max_tries: 1)
  queue(edit buffer, phone, "AB")
  expect send(edit buffer, phone, 0) == "A0 B1"
  expect buffer.enqueue(phone, 100, "C") fails Refused { reason: :device_full, frame: "C" }
  expect collect(edit buffer) == [out_of_tries(phone, "A", 0, 1), out_of_tries(phone, "B", 1, 2)]
  queue(edit buffer, phone, "C")
  expect send(edit buffer, phone) == "C2"
}

test "a sleeping phone's frames age, even beyond its window, and collecting frees their slots" {
  var buffer = Letters.new(3, 2, id: 1)
  phone = buffer.connect(speed, window_size: 1, lifetime: 500ms)
  laptop = buffer.connect(speed)
  buffer.sleep(phone)
  queue(edit buffer, phone, "AB")
  buffer.set_time(100ms)
  queue(edit buffer, phone, "C")
  buffer.set_time(499_999us)
  expect collect(edit buffer).is_empty()

  buffer.set_time(500ms)
  expect buffer.enqueue(laptop, 100, "X") fails Refused { reason: :pool_full, frame: "X" }
  expect buffer.build_burst(phone, 2ms) is none
  expect collect(edit buffer) == [too_old(phone, "A", 0, 1), too_old(phone, "B", 1, 2)]
  buffer.enqueue(laptop, 100, "X")
  buffer.wake(phone)
  burst = build(edit buffer, phone)
  expect burst.start == 2 and spell(buffer, burst) == "C2"
}

test "a device with a burst in flight is left alone until its reply" {
  var buffer = Letters.new(8, 1, id: 1)
  phone = buffer.connect(speed, window_size: 2, max_tries: 1, lifetime: 10ms)
  queue(edit buffer, phone, "ABC")
  burst = build(edit buffer, phone)
  buffer.set_time(20ms)
  expect collect(edit buffer).is_empty() and spell(buffer, burst) == "A0 B1"
  expect reply(edit buffer, burst, 0b10) == "B"
  expect collect(edit buffer) == [out_of_tries(phone, "A", 0, 2), too_old(phone, "C", 2, 3)]
  expect reply(edit buffer, burst, 0b11) == ""
}

test "one device's burst in flight doesn't hold up collecting another's frames" {
  var buffer = Letters.new(8, 2, id: 1)
  phone = buffer.connect(speed, lifetime: 1ms)
  laptop = buffer.connect(speed, lifetime: 1ms)
  queue(edit buffer, phone, "A")
  queue(edit buffer, laptop, "X")
  burst = build(edit buffer, phone)
  buffer.set_time(1ms)
  expect collect(edit buffer) == [too_old(laptop, "X", 0, 1)] and spell(buffer, burst) == "A0"
  expect reply(edit buffer, burst, 0) == ""
  expect collect(edit buffer) == [too_old(phone, "A", 0, 1)] and buffer.room() == 8
}

test "a sleep or a new speed ends the burst, and so lets its old frames be collected" {
  var buffer = Letters.new(8, 1, id: 1)
  phone = buffer.connect(speed, max_tries: 1, lifetime: 10ms)
  queue(edit buffer, phone, "A")
  burst = build(edit buffer, phone)
  buffer.set_time(10ms)
  buffer.set_speed(phone, speed)
  expect collect(edit buffer).is_empty()

  if each(true, false) { buffer.sleep(phone) } else { buffer.set_speed(phone, slower) }

  expect collect(edit buffer) == [too_old(phone, "A", 0, 1)] and reply(edit buffer, burst, 1) == ""
}

test "dropping and disconnecting hand back spent frames, and the next guest has no limits" {
  var buffer = Letters.new(8, 1, id: 1), returned = ""
  leaving = buffer.connect(speed, max_tries: 1, lifetime: 1ms)
  queue(edit buffer, leaving, "AB")
  buffer.set_time(1ms)
  expect buffer.drop_oldest(leaving) == "A"
  buffer.disconnect(leaving, (take letter) => returned.add(letter))
  expect returned == "B" and collect(edit buffer).is_empty()

  arriving = buffer.connect(speed)
  queue(edit buffer, arriving, "X")
  expect send(edit buffer, arriving, 0) == "X0"
  for _ in 1..300 { expect send(edit buffer, arriving, 0) == "X0*" }
  buffer.set_time(365 * 24h)
  expect collect(edit buffer).is_empty() and send(edit buffer, arriving, 0) == "X0*"
}

test "a guest who walks out with five frames is sent just 12 bursts" {
  var buffer = Letters.new(8, 1, id: 1), sent = List<Text>(), collected = List<Spent<Text>>()
  guest = buffer.connect(Speed { kbit_per_second: 6_500 }, max_tries: 4)
  queue(edit buffer, guest, "ABCDE", 1500)
  for _ in 0..20 {
    collected.append(collect(edit buffer))
    device = buffer.next_ready() else break
    sent.push(send(edit buffer, device, 0, 4ms))
  }

  expect sent == [
    "A0 B1", "A0* B1*", "A0* B1*", "A0* B1*",
    "C2 D3", "C2* D3*", "C2* D3*", "C2* D3*",
    "E4", "E4*", "E4*", "E4*",
  ]

  expect collected == List.filled_by(5, i => out_of_tries(guest, "ABCDE"[i..i + 1], i, i + 1))
  expect buffer.next_ready() is none
}

test "a guest who walks out is given up on, though the radio changes speed before each reply" {
  var buffer = Letters.new(8, 1, id: 1), sent = List<Text>(), collected = List<Spent<Text>>()
  guest = buffer.connect(Speed { kbit_per_second: 6_500 }, max_tries: 4)
  queue(edit buffer, guest, "ABCDE", 1500)
  for turn in 0..20 {
    collected.append(collect(edit buffer))
    device = buffer.next_ready() else break
    burst = build(edit buffer, device, 4ms)
    sent.push(spell(buffer, burst))
    buffer.set_speed(device, Speed { kbit_per_second: [13_000, 6_500][turn % 2] })
    expect reply(edit buffer, burst, 0) == ""
  }

  expect sent == [
    "A0 B1", "A0* B1* C2 D3", "A0* B1*", "A0* B1* C2* D3*",
    "C2* D3*", "C2* D3* E4", "E4*", "E4*", "E4*",
  ]

  expect collected == List.filled_by(5, i => out_of_tries(guest, "ABCDE"[i..i + 1], i, i + 1))
}

test "the shortest lifetime and the longest are exact, even at the end of time" {
  var buffer = Letters.new(8, 3, id: 1)
  longest = Duration.from_seconds(Int.max_value())
  patient = buffer.connect(speed, lifetime: longest)
  hasty = buffer.connect(speed, lifetime: 1us)
  queue(edit buffer, patient, "A")
  buffer.set_time(longest - 1us)
  queue(edit buffer, patient, "B")
  queue(edit buffer, hasty, "X")
  expect collect(edit buffer).is_empty()

  buffer.set_time(longest)
  queue(edit buffer, hasty, "Y")
  expect collect(edit buffer).sorted_by(spent => spent.frame[..])
    == [too_old(patient, "A", 0, 1), too_old(hasty, "X", 0, 1)]
  expect send(edit buffer, patient, 0) == "B1" and send(edit buffer, hasty, 0) == "Y1"
}
