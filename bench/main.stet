// Times a frame's whole life: queued, put in bursts until it arrives, read from each, and released.
import bursts { Device, Speed, TransmitBuffer }
import random

const frames_per_load = 20_000_000
const speed = Speed { kbit_per_second: 300_000 }

data Load { name: Text, devices: Size, frames_each: Size, is_lossy: Bool, has_limits: Bool = false }

// A frame here is a number, as a driver's would be the address of a buffer.
fn run(load: Load) {
  var buffer = TransmitBuffer<Int>.new(load.devices * load.frames_each, load.devices, id: 1)
  var devices = List<Device>(), rng = random.new(1)
  for _ in 0..load.devices {
    devices.push(
      if load.has_limits {
        buffer.connect(speed, max_tries: 255, lifetime: 1h)
      } else {
        buffer.connect(speed)
      }
    )
  }

  // Arrivals are interleaved, so that a device's frames are scattered through the pool.
  for _ in 0..load.frames_each {
    rng.shuffle(edit devices)
    for device in devices { buffer.enqueue(device, 200, 1) }
  }

  var released = 0, transmitted = 0, burst_count = 0
  start = Clock.monotonic()
  while released < frames_per_load {
    if load.has_limits {
      buffer.set_time(burst_count * 1ms)
      buffer.collect_spent((take spent) => { released += spent.frame })
    }

    device = buffer.next_ready() else panic("every device has frames")
    burst = buffer.build_burst(device, 2ms) else panic("it was ready")
    burst_count += 1
    for sub in buffer.chain(burst) { transmitted += sub.frame }

    // Each bit is clear one time in eight.
    arrived = if load.is_lossy { rng.next() | rng.next() | rng.next() } else { burst.frames }
    buffer.acknowledge(burst, arrived, (take frame) => { released += frame })
    for i in 0..buffer.room() { buffer.enqueue(device, 60 + (released + i * 97) % 1024, 1) }
  }

  nanos = F64((Clock.monotonic() - start).micros()) * 1000.0 / F64(released)
  Console.print(
    "{load.name.pad_end(46)}{nanos.to_fixed(1).pad_start(6)} ns a frame, "
      + "{transmitted / burst_count} in a burst"
  )
}

fn main() {
  for load in [
    Load { name: "1 device, 1 frame at a time", devices: 1, frames_each: 1, is_lossy: false },
    Load { name: "50 devices, no loss", devices: 50, frames_each: 128, is_lossy: false },
    Load { name: "50 devices, 1 in 8 missed", devices: 50, frames_each: 128, is_lossy: true },
    Load { name: "2,000 devices, 1 in 8 missed", devices: 2000, frames_each: 500, is_lossy: true },
    Load {
      name: "The same, with both limits",
      devices: 2000,
      frames_each: 500,
      is_lossy: true,
      has_limits: true,
    },
  ] {
    run(load)
  }
}
