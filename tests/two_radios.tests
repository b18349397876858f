// An access point has a buffer for each radio, and the guests' handles get mixed up between them.
import bursts { Burst, Device, Refused, Speed, TransmitBuffer }
import ./helpers { build, speed }

// A buffer, and its first device.
data Radio { buffer: TransmitBuffer<Text>, guest: Device }

fn Radio.new(id: Int) -> Radio {
  var buffer = TransmitBuffer<Text>.new(8, 1, id)
  guest = buffer.connect(speed)
  Radio { buffer, guest }
}

fn Radio.queue(edit self, frame: Str) { @buffer.enqueue(@guest, 100, frame) }

fn Radio.build(edit self) -> Burst { build(edit @buffer, @guest) }

fn Radio.lent(self, burst: Burst) -> List<Text> { @buffer.chain(burst).map(sub => sub.frame) }

test "a frame for another radio's guest is handed back" {
  first = Radio.new(1)
  var second = Radio.new(2)
  expect second.buffer.enqueue(first.guest, 100, "for alice") fails Refused {
    reason: :wrong_buffer,
    frame: "for alice",
  }

  expect second.buffer.room() == 8 and second.buffer.next_ready() is none
  expect first.guest != second.guest
}

test "another radio's burst lends nothing, and its reply releases nothing" {
  var first = Radio.new(1), second = Radio.new(2), released = List<Text>()
  first.queue("for alice")
  second.queue("for bob")
  to_alice = first.build()
  to_bob = second.build()
  expect second.buffer.acknowledge(
    to_alice,
    1,
    (take frame) => released.push(frame),
  ) fails :wrong_buffer
  expect second.buffer.chain(to_alice) fails :wrong_buffer
  expect released.is_empty() and second.lent(to_bob) == ["for bob"]

  first.buffer.acknowledge(to_alice, 1, (take frame) => released.push(frame))
  expect released == ["for alice"]
}

test "another radio's burst is refused when our guest has been sent nothing, whatever its id" {
  (first_id, second_id) = each((1, 2), (7, 7))
  var first = Radio.new(first_id), second = Radio.new(second_id)
  first.queue("for alice")
  to_alice = first.build()
  expect second.buffer.acknowledge(to_alice, 1, (take _) => {}) fails :wrong_buffer
  expect second.buffer.chain(to_alice) fails :wrong_buffer
}

test "no call for another radio's guest reaches ours" {
  alice = Radio.new(1).guest
  var second = Radio.new(2), released = List<Text>()
  second.queue("one")
  second.queue("two")
  expect second.buffer.frame_count(alice) fails :wrong_buffer
  expect second.buffer.window_start(alice) fails :wrong_buffer
  expect second.buffer.build_burst(alice, 2ms) fails :wrong_buffer
  expect second.buffer.set_speed(alice, Speed { kbit_per_second: 6_000 }) fails :wrong_buffer
  expect second.buffer.set_window_size(alice, 1) fails :wrong_buffer
  expect second.buffer.sleep(alice) fails :wrong_buffer
  expect second.buffer.wake(alice) fails :wrong_buffer
  expect second.buffer.drop_oldest(alice) fails :wrong_buffer
  expect second.buffer.disconnect(alice, (take frame) => released.push(frame)) fails :wrong_buffer

  to_bob = second.build()
  expect released.is_empty() and second.lent(to_bob) == ["one", "two"] and to_bob.speed == speed
}

test ":wrong_buffer comes ahead of any other problem" {
  var first = Radio.new(1), empty = TransmitBuffer<Text>.new(0, 0, id: -3)
  alice = first.guest
  first.buffer.disconnect(alice, (take _) => {})
  expect first.buffer.frame_count(alice) fails :not_connected
  expect Radio.new(2).buffer.frame_count(alice) fails :wrong_buffer
  expect empty.enqueue(alice, 100, "for alice") fails Refused {
    reason: :wrong_buffer,
    frame: "for alice",
  }
}

test "every bit of an id counts" {
  other = Radio.new(each(Int.min_value(), Int.max_value(), -1, 1 << 32, 1 << 62))
  expect Radio.new(0).guest != other.guest
  expect Radio.new(0).buffer.frame_count(other.guest) fails :wrong_buffer
  expect other.buffer.frame_count(other.guest) == 0
}
