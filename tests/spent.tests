// Guests walk off or stay asleep, and their frames run out of tries or grow too old.
import bursts { Burst, Device, Speed, TransmitBuffer }

const speed = Speed { kbit_per_second: 54_000 }

type Letters = TransmitBuffer<Text>

fn queue(edit buffer: Letters, device: Device, letters: Str, size: Int = 100) {
  for letter in letters.chars { buffer.enqueue(device, size, "{letter}") }
}

fn build(edit buffer: Letters, device: Device, limit: Duration = 2ms) -> Burst {
  buffer.build_burst(device, limit) else panic("expected a burst")
}

fn spell(buffer: Letters, burst: Burst) -> Text {
  buffer.chain(burst).map(sub => "{sub.frame}").join("")
}

// Returns the frames that were released.
fn reply(edit buffer: Letters, burst: Burst, bitmap: u64) -> Text {
  var released = ""
  buffer.acknowledge(burst, bitmap, (take letter) => released.add(letter))
  released
}

// Sends a burst that gets no reply, and returns its frames.
fn miss(edit buffer: Letters, device: Device, limit: Duration = 2ms) -> Text {
  burst = build(edit buffer, device, limit)
  sent = spell(buffer, burst)
  expect reply(edit buffer, burst, 0) == ""
  sent
}

test "a frame gets just as many tries as its device was given" {
  var buffer = Letters.new(8, 1, id: 1)
  max_tries = each(1, 2, 254, 255)
  phone = buffer.connect(speed, max_tries: max_tries)
  queue(edit buffer, phone, "A")
  for _ in 0..max_tries { expect miss(edit buffer, phone) == "A" }
  expect buffer.build_burst(phone, each(2ms, 0us)) fails :spent_frame
  expect buffer.next_ready() == phone
}

test "only a burst's own reply, while it's in flight, uses a try" {
  var buffer = Letters.new(8, 1, id: 1)
  phone = buffer.connect(speed, max_tries: 1)
  queue(edit buffer, phone, "A")
  first = build(edit buffer, phone)
  buffer.sleep(phone)
  expect reply(edit buffer, first, 0) == ""
  buffer.wake(phone)

  second = build(edit buffer, phone)
  buffer.set_speed(phone, Speed { kbit_per_second: 24_000 })
  expect buffer.build_burst(phone, 10us) fails :needs_airtime(75us)

  third = build(edit buffer, phone)
  expect reply(edit buffer, second, 0) == "" and reply(edit buffer, third, 0) == ""
  expect buffer.build_burst(phone, 2ms) fails :spent_frame
  expect reply(edit buffer, first, 1) == "A"
}

test "a repeated reply uses no try" {
  var buffer = Letters.new(8, 1, id: 1)
  phone = buffer.connect(speed, max_tries: 2)
  queue(edit buffer, phone, "A")
  burst = build(edit buffer, phone)
  for _ in 0..3 { expect reply(edit buffer, burst, 0) == "" }
  expect miss(edit buffer, phone) == "A"
  expect buffer.build_burst(phone, 2ms) fails :spent_frame
}

test "a missed frame that a shorter burst leaves out uses no try" {
  var buffer = Letters.new(8, 1, id: 1)
  phone = buffer.connect(speed, max_tries: 2)
  queue(edit buffer, phone, "AB")
  expect miss(edit buffer, phone) == "AB" and miss(edit buffer, phone, 60us) == "A"
  expect buffer.drop_oldest(phone) == "A" and miss(edit buffer, phone) == "B"
  expect buffer.build_burst(phone, 2ms) fails :spent_frame
}

test "a frame doesn't inherit the tries of one that was 64 before it" {
  var buffer = Letters.new(64, 1, id: 1)
  phone = buffer.connect(speed, max_tries: 2)
  for _ in 0..3 {
    queue(edit buffer, phone, "A".repeat(64))
    expect miss(edit buffer, phone).size == 64
    burst = build(edit buffer, phone)
    expect reply(edit buffer, burst, u64.max_value()).size == 64
  }
}

test "the time starts at zero, and can stand still but not go back" {
  var buffer = Letters.new(8, 1, id: 1)
  expect buffer.set_time(-1us) fails :earlier_time
  buffer.set_time(0s)
  buffer.set_time(1000ms)
  expect buffer.set_time(each(999_999us, 0s)) fails :earlier_time
  buffer.set_time(1000ms)
}

test "a frame is spent just as its age reaches the lifetime, and that's reported ahead of airtime" {
  var buffer = Letters.new(8, 1, id: 1)
  phone = buffer.connect(Speed { kbit_per_second: 1_000 }, lifetime: 50ms)
  buffer.set_time(1000ms)
  queue(edit buffer, phone, "A", 1500)
  expect buffer.set_time(999ms) fails :earlier_time
  buffer.set_time(1000ms)
  buffer.set_time(1001ms)
  queue(edit buffer, phone, "B")
  buffer.set_time(each(1049ms, 1_049_999us))
  expect buffer.build_burst(phone, 2ms) fails :needs_airtime(12_072us)
  buffer.set_time(1050ms)
  expect buffer.build_burst(phone, 2ms) fails :spent_frame
}
