// Follows one phone burst by burst, and runs a floor of a hotel with bursts and without. Then a
// guest walks out, with limits and without.
import bursts { Burst, Lifetime, Speed, TransmitBuffer, Tries, WindowSize }
import random
import ./guest { Guest, Packet }

const airtime_limit = 2ms

// What each turn on the air costs beyond its burst: waiting for a quiet channel, and the reply.
const turn_overhead = 160us

fn megabits(n: Int) -> Speed { Speed { kbit_per_second: n * 1000 } }

// Sends a burst through the air, and gives the buffer the reply. Returns that, or none if it's
// lost.
fn exchange(
  edit buffer: TransmitBuffer<Packet>,
  edit guest: Guest,
  burst: Burst,
  edit air: random.Rng,
) -> u64? {
  reply = guest.receive(burst, buffer.chain(burst), edit air)
  buffer.acknowledge(burst, reply else 0, (take _packet) => {})
  reply
}

// One column for each sequence number, so the window can be seen to slide.
fn picture(burst: Burst, reply: u64?) -> Text {
  var row = " ".repeat(burst.start)
  for bit in 0..burst.frames.bit_width() {
    mask = u64(1) << bit
    row.push(
      if burst.frames & mask == 0 {
        '.'
      } else if (reply else 0) & mask == 0 {
        'x'
      } else if burst.retries & mask != 0 {
        'R'
      } else {
        '#'
      }
    )
  }

  row
}

fn follow_one_phone() {
  Console.print("One phone, 48 frames, a window of 16 and {airtime_limit} for each burst")
  Console.print("# acknowledged   R acknowledged on a retry   x missed   . already released\n")

  var buffer = TransmitBuffer<Packet>.new(48, 1, id: 1), air = random.new(7)
  var phone = Guest { name: "phone", device: buffer.connect(megabits(54), 16), loss: 0.2 }
  for _ in 0..48 { buffer.enqueue(phone.device, 1000, List.filled(1000, u8(0))) }

  var turn = 0
  while buffer.build_burst(phone.device, airtime_limit) is some(burst) {
    reply = exchange(edit buffer, edit phone, burst, edit air)
    note = if reply is none { "  (the reply was lost)" } else { "" }
    Console.print("{"{burst.airtime.micros()}".pad_start(6)} us  {picture(burst, reply)}{note}")

    turn += 1
    if turn == 3 {
      buffer.set_speed(phone.device, megabits(24))
      Console.print("The guest walks off, and the speed falls from 54 to 24 Mbit/s.")
    } else if turn == 6 {
      buffer.sleep(phone.device)
      Console.print("The phone sleeps, and {buffer.frame_count(phone.device)} frames wait for it.")
      buffer.wake(phone.device)
    }
  }

  Console.print(
    "It got {phone.delivered_bytes} bytes in order, and {buffer.room()} slots are free."
  )
}

// Keeps four guests supplied with small frames for a second. The phone sleeps for the first half.
fn run_floor(window_size: WindowSize) -> List<Guest> {
  var buffer = TransmitBuffer<Packet>.new(512, 4, id: 1)
  var air = random.new(1)
  var guests = List<Guest>()
  for (name, rate, loss) in [
    ("laptop, by the door", 300, 0.02),
    ("tablet, on the bed", 144, 0.05),
    ("phone, asleep at first", 72, 0.05),
    ("TV stick, behind a wall", 13, 0.2),
  ] {
    device = buffer.connect(megabits(rate), window_size, max_frames: 128)
    guests.push(Guest { name, device, loss })
  }

  phone = guests[2].device
  buffer.sleep(phone)
  var now = 0s
  while now < 1s {
    if now >= 500ms { buffer.wake(phone) }
    for guest in guests {
      for _ in buffer.frame_count(guest.device)..128 {
        buffer.enqueue(guest.device, 200, List.filled(200, u8(0)))
      }
    }

    device = buffer.next_ready() else panic("every guest has frames")
    burst = buffer.build_burst(device, airtime_limit) else panic("it was ready")
    edit guest = guests.first_where(each => each.device == device) else panic("it's a guest")
    _ = exchange(edit buffer, edit guest, burst, edit air)
    now += burst.airtime + turn_overhead
  }

  guests
}

fn print_row(name: Str, alone: Int, in_bursts: Int) {
  Console.print("{name.pad_end(24)}{megabits_text(alone)}{megabits_text(in_bursts)}")
}

fn megabits_text(bytes: Int) -> Text { (F64(bytes) * 8.0 / 1e6).to_fixed(1).pad_start(15) }

fn compare_floors() {
  alone = run_floor(1)
  in_bursts = run_floor(64)
  Console.print("\nMbit/s, 200-byte frames   one at a time      in bursts")
  for i, guest in alone {
    print_row(guest.name, guest.delivered_bytes, in_bursts[i].delivered_bytes)
  }

  print_row("the whole floor", delivered(alone), delivered(in_bursts))
}

fn delivered(guests: [Guest]) -> Int { guests.sum(guest => guest.delivered_bytes) }

data WalkOut { laptop_bytes: Int = 0, wasted: Duration = 0s, collected: Int = 0 }

// For a second, a laptop downloads while the radio tries to reach a guest who left with five frames
// queued.
fn run_walk_out(max_tries: Tries?, lifetime: Lifetime?) -> WalkOut {
  var buffer = TransmitBuffer<Packet>.new(128, 2, id: 1)
  laptop = buffer.connect(megabits(300))
  absent =
    buffer.connect(Speed { kbit_per_second: 6_500 }, max_tries: max_tries, lifetime: lifetime)
  for _ in 0..5 { buffer.enqueue(absent, 1500, List.filled(1500, u8(0))) }

  var outcome = WalkOut {}, now = 0s
  while now < 1s {
    buffer.set_time(now)
    for _ in buffer.frame_count(laptop)..64 {
      buffer.enqueue(laptop, 1500, List.filled(1500, u8(0)))
    }

    buffer.collect_spent((take _spent) => { outcome.collected += 1 })
    device = buffer.next_ready() else panic("the laptop has frames")
    burst = buffer.build_burst(device, 4ms) else panic("it was ready")
    reply = if device == laptop { burst.frames } else { 0 }
    buffer.acknowledge(burst, reply, (take packet) => { outcome.laptop_bytes += packet.size })
    if device == absent { outcome.wasted += burst.airtime + turn_overhead }
    now += burst.airtime + turn_overhead
  }

  outcome
}

fn print_walk_out(name: Str, outcome: WalkOut) {
  percent = (outcome.wasted.float_seconds() * 100.0).to_fixed(0)
  Console.print(
    "{name.pad_end(24)}{megabits_text(outcome.laptop_bytes)}{percent.pad_start(14)}%"
      + "{outcome.collected}".pad_start(15)
  )
}

fn compare_walk_outs() {
  Console.print("\nA guest walks out with five frames queued, and a laptop downloads for a second")
  Console.print("The guest's limits        laptop Mbit/s     air wasted      collected")
  print_walk_out("none", run_walk_out(none, none))
  print_walk_out("4 tries", run_walk_out(4, none))
  print_walk_out("a lifetime of 200 ms", run_walk_out(none, 200ms))
}

fn main() {
  follow_one_phone()
  compare_floors()
  compare_walk_outs()
}
