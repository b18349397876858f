// Times `set_time` and `collect_spent` for 2,000 sleeping phones, first while nothing is spent and
// then when every frame is.
import bursts { Device, Speed, TransmitBuffer }

const device_count = 2000
const idle_turns = 100_000_000
const lifetime = 1h

fn nanos_each(start: MonotonicTime, count: Int) -> Text {
  (F64((Clock.monotonic() - start).micros()) * 1000.0 / F64(count)).to_fixed(1)
}

fn run(frames_each: Size) {
  frame_count = device_count * frames_each
  var buffer = TransmitBuffer<Int>.new(frame_count, device_count, id: 1)
  var devices = List<Device>(), now = 0s, collected = 0
  for _ in 0..device_count {
    device = buffer.connect(Speed { kbit_per_second: 300_000 }, max_tries: 4, lifetime: lifetime)
    buffer.sleep(device)
    devices.push(device)
  }

  for _ in 0..frames_each {
    for device in devices {
      now += 1us
      buffer.set_time(now)
      buffer.enqueue(device, 200, 1)
    }
  }

  var start = Clock.monotonic()
  for _ in 0..idle_turns {
    now += 1us
    buffer.set_time(now)
    buffer.collect_spent((take spent) => { collected += spent.frame })
  }

  Console.print(
    "{frame_count} frames, {collected} collected: {nanos_each(start, idle_turns)} ns a turn"
  )

  start = Clock.monotonic()
  buffer.set_time(now + lifetime)
  buffer.collect_spent((take spent) => { collected += spent.frame })
  Console.print(
    "{frame_count} frames, {collected} collected: {nanos_each(start, frame_count)} ns a frame"
  )
}

fn main() {
  run(1)
  run(500)
}
