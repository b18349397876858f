// An access point has a buffer for each radio, and the guests' handles get mixed up between them.
import bursts { Burst, Device, Speed, TransmitBuffer }

const speed = Speed { kbit_per_second: 54_000 }

// A buffer, and its first device.
data Radio { buffer: TransmitBuffer<Text>, guest: Device }

fn Radio.new(id: Int) -> Radio {
  var buffer = TransmitBuffer<Text>.new(8, 1, id)
  guest = buffer.connect(speed)
  Radio { buffer, guest }
}

fn Radio.queue(edit self, frame: Str) { @buffer.enqueue(@guest, 100, frame) }

fn Radio.build(edit self) -> Burst {
  @buffer.build_burst(@guest, 2ms) else panic("expected a burst")
}

fn Radio.lent(self, burst: Burst) -> List<Text> { @buffer.chain(burst).map(sub => sub.frame) }

test "a frame for another radio's guest is handed back" {
  first = Radio.new(1)
  var second = Radio.new(2)
  expect second.buffer.enqueue(first.guest, 100, "for alice") fails _
  expect second.buffer.room() == 8 and second.buffer.next_ready() is none
  expect first.guest != second.guest
}

test "another radio's burst lends nothing, and its reply releases nothing" {
  var first = Radio.new(1), second = Radio.new(2), released = List<Text>()
  first.queue("for alice")
  second.queue("for bob")
  to_alice = first.build()
  to_bob = second.build()
  expect second.buffer.acknowledge(to_alice, 1, (take frame) => released.push(frame)) fails _
  expect second.buffer.chain(to_alice) fails _
  expect released.is_empty() and second.lent(to_bob) == ["for bob"]

  first.buffer.acknowledge(to_alice, 1, (take frame) => released.push(frame))
  expect released == ["for alice"]
}

test "another radio's burst is refused when our guest has been sent nothing" {
  var first = Radio.new(1), second = Radio.new(2)
  first.queue("for alice")
  to_alice = first.build()
  expect second.buffer.acknowledge(to_alice, 1, (take _) => {}) fails _
  expect second.buffer.chain(to_alice) fails _
}
