// Guests agree a new window after they've joined, and sometimes in the middle of a download.
import bursts { Device }
import ./helpers {
  Letters, build, collect, out_of_tries, queue, reply, send, slower, speed, spell, too_old,
}

test "a larger window takes in the frames that were waiting beyond the old one" {
  var buffer = Letters.new(8, 1, id: 1)
  laptop = buffer.connect(speed, window_size: 1)
  queue(edit buffer, laptop, "ABCDE")
  first = build(edit buffer, laptop)
  expect spell(buffer, first) == "A0" and reply(edit buffer, first, 1) == "A"

  buffer.set_window_size(laptop, 3)
  expect buffer.frame_count(laptop) == 4 and buffer.window_start(laptop) == 1
  second = build(edit buffer, laptop)
  expect spell(buffer, second) == "B1 C2 D3" and second.airtime == 87us
}

test "a smaller window keeps the frames that are now beyond it" {
  var buffer = Letters.new(8, 1, id: 1)
  laptop = buffer.connect(speed, window_size: 64)
  queue(edit buffer, laptop, "ABCDE")
  buffer.set_window_size(laptop, 2)
  expect buffer.frame_count(laptop) == 5 and buffer.room() == 3
  expect send(edit buffer, laptop, 0b10) == "A0 B1"
  expect send(edit buffer, laptop) == "A0*"
  expect send(edit buffer, laptop) == "C2 D3"
  expect send(edit buffer, laptop) == "E4"
}

test "a burst in flight gains no frames from a larger window" {
  var buffer = Letters.new(8, 1, id: 1)
  laptop = buffer.connect(speed, window_size: 2)
  queue(edit buffer, laptop, "ABCD")
  burst = build(edit buffer, laptop)
  buffer.set_window_size(laptop, 4)
  expect buffer.next_ready() is none and spell(buffer, burst) == "A0 B1"
  expect reply(edit buffer, burst, 0b1110) == "B"
  expect send(edit buffer, laptop) == "A0* C2 D3"
}

test "a burst that fits a smaller window carries on, and its reply uses tries" {
  var buffer = Letters.new(8, 1, id: 1)
  device = buffer.connect(speed, window_size: 8, max_tries: 2)
  queue(edit buffer, device, "AB")
  burst = build(edit buffer, device)
  queue(edit buffer, device, "CD")
  buffer.set_window_size(device, 3)
  expect spell(buffer, burst) == "A0 B1" and reply(edit buffer, burst, 0) == ""
  expect send(edit buffer, device, 0) == "A0* B1* C2"
  expect collect(edit buffer) == [out_of_tries(device, "A", 0, 1), out_of_tries(device, "B", 1, 2)]

  expect send(edit buffer, device) == "C2* D3"
}

test "a sleeping phone stays asleep, and its frames keep their ages" {
  var buffer = Letters.new(8, 1, id: 1)
  phone = buffer.connect(speed, window_size: 1, lifetime: 10ms)
  buffer.sleep(phone)
  queue(edit buffer, phone, "A")
  buffer.set_time(5ms)
  queue(edit buffer, phone, "BC")
  buffer.set_time(6ms)
  buffer.set_window_size(phone, 64)
  expect buffer.next_ready() is none

  buffer.set_time(10ms)
  expect collect(edit buffer) == [too_old(phone, "A", 0, 1)]
  buffer.wake(phone)
  expect send(edit buffer, phone) == "B1 C2"
}

test "a phone wakes to the speed and the window that it was given while it slept" {
  var buffer = Letters.new(8, 1, id: 1)
  phone = buffer.connect(speed)
  buffer.sleep(phone)
  queue(edit buffer, phone, "ABC")
  buffer.set_speed(phone, slower)
  buffer.set_window_size(phone, 2)
  expect buffer.next_ready() is none

  buffer.wake(phone)
  burst = build(edit buffer, phone)
  expect spell(buffer, burst) == "A0 B1" and burst.airtime == 110us
}

test "a window can grow from 1 to 64, and bursts still fit their limit" {
  var buffer = Letters.new(100, 1, id: 1)
  laptop = buffer.connect(speed, window_size: 1)
  queue(edit buffer, laptop, "A".repeat(70))
  buffer.set_window_size(laptop, 64)
  short = build(edit buffer, laptop, 100us)
  expect spell(buffer, short) == "A0 A1 A2" and reply(edit buffer, short, 0b111) == "AAA"

  long = build(edit buffer, laptop)
  expect buffer.chain(long).map(sub => sub.sequence) == List.filled_by(64, i => 3 + i)
  expect long.airtime == 1_027us
}

test "a guest who has gone, or is another radio's, can't change our guest's window" {
  var buffer = Letters.new(8, 1, id: 1), other = Letters.new(8, 1, id: 2)
  gone = buffer.connect(speed)
  buffer.disconnect(gone, (take _) => {})
  laptop = buffer.connect(speed, window_size: 2)
  queue(edit buffer, laptop, "ABC")
  expect buffer.set_window_size(gone, 64) fails :not_connected
  expect buffer.set_window_size(other.connect(speed), 64) fails :wrong_buffer
  expect send(edit buffer, laptop) == "A0 B1"
}

test "a burst that reaches beyond a smaller window ends, and its missed frames are sent again" {
  var buffer = Letters.new(8, 1, id: 1)
  laptop = buffer.connect(speed, max_tries: 2)
  queue(edit buffer, laptop, "ABCD")
  burst = build(edit buffer, laptop)
  buffer.set_window_size(laptop, each(64, 4))
  expect spell(buffer, burst) == "A0 B1 C2 D3"

  buffer.set_window_size(laptop, 3)
  expect buffer.chain(burst) fails :burst_over
  expect buffer.next_ready() == laptop

  // Its reply may still come, and can release a frame from beyond the window.
  expect reply(edit buffer, burst, 0b1010) == "BD" and collect(edit buffer).is_empty()
  expect send(edit buffer, laptop) == "A0* C2*"
}

test "a reply uses tries after a smaller window has ended its burst, even beyond that window" {
  var buffer = Letters.new(8, 1, id: 1)
  device = buffer.connect(speed, window_size: 8, max_tries: 1)
  queue(edit buffer, device, "ABCD")
  burst = build(edit buffer, device)
  buffer.set_window_size(device, each(3, 1))
  expect buffer.chain(burst) fails :burst_over
  expect buffer.next_ready() == device
  expect reply(edit buffer, burst, 0b1010) == "BD"
  expect collect(edit buffer) == [out_of_tries(device, "A", 0, 2), out_of_tries(device, "C", 2, 4)]
}

test "a burst that a smaller window has ended stays over, and no longer holds up collecting" {
  var buffer = Letters.new(8, 1, id: 1)
  laptop = buffer.connect(speed, lifetime: 1ms)
  queue(edit buffer, laptop, "AB")
  burst = build(edit buffer, laptop)
  buffer.set_time(1ms)
  buffer.set_window_size(laptop, 1)
  buffer.set_window_size(laptop, 64)
  expect buffer.chain(burst) fails :burst_over
  expect collect(edit buffer).map(spent => spent.frame) == ["A", "B"]
}

test "only the frames that a burst still has must fit a smaller window" {
  var buffer = Letters.new(8, 1, id: 1)
  laptop = buffer.connect(speed)
  queue(edit buffer, laptop, "ABCDE")
  first = build(edit buffer, laptop)
  expect reply(edit buffer, first, 0) == ""

  // E has been sent, but isn't in this burst. Then the burst loses a frame from each end.
  second = build(edit buffer, laptop, 110us)
  expect spell(buffer, second) == "A0* B1* C2* D3*"
  expect buffer.drop_oldest(laptop) == "A" and reply(edit buffer, first, 0b1000) == "D"
  buffer.set_window_size(laptop, 2)
  expect spell(buffer, second) == "B1* C2*" and reply(edit buffer, second, 0b110) == "BC"
  expect send(edit buffer, laptop) == "E4*"
}

test "a device keeps its turn" {
  var buffer = Letters.new(8, 3, id: 1), devices = List<Device>()
  for _ in 0..3 { devices.push(buffer.connect(speed, window_size: 2)) }
  for device in devices { queue(edit buffer, device, "AB") }
  expect buffer.next_ready() == devices[0]
  buffer.set_window_size(devices[each(0..3)], each(1, 2, 64))
  for i in [1, 2, 0] { expect buffer.next_ready() == devices[i] }
}
