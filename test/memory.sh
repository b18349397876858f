#!/bin/sh
# Once a buffer is made its memory is resident, so using all of it adds less than 1 MB, whatever
# its frames and its sizes are.
set -eu

if [ ! -r /proc/self/smaps_rollup ] || ! command -v python3 > /dev/null; then
  echo "it needs Linux's /proc, and python3 to turn huge pages off" > "$SKIP_FILE"
  exit 0
fi

. test/new_project.sh
sed -i '/^limits /a\  may read /proc/self/smaps_rollup' package.stet

cat > src/main.stet <<'END'
import hotel/bursts { Speed, TransmitBuffer }
import io

fn resident_kb() -> Int {
  text = io.read_text("/proc/self/smaps_rollup")
  line = text.lines().first_where(each => each.starts_with("Rss:")) else panic("no Rss line")
  line.words().get(1)?.to_int() else panic("no number")
}

// Uses every place for a device, every slot and its time, and the backlogs beyond the windows.
fn fill<Frame: Owned + Copy>(frame: Frame, pool_size: Int, device_count: Int) -> Int {
  var buffer = TransmitBuffer<Frame>.new(pool_size, device_count, id: 1)
  before = resident_kb()
  for i in 0..device_count {
    phone = buffer.connect(Speed { kbit_per_second: 54_000 }, 1, lifetime: 1ms)
    for _ in 0..buffer.room() / (device_count - i) {
      buffer.enqueue(phone, 100, frame) catch _ { panic("it had room") }
    }
  }

  growth = resident_kb() - before
  if buffer.room() != 0 { panic("the pool isn't full") }
  buffer.set_time(1ms)
  buffer.collect_spent((take _) => {})
  growth
}

data Packet { header: Int, body: [u8; 20_000]?, options: List<u8> }
type Message = beacon | short(Text) | long([u64; 2000])

fn main() -> u8 {
  [kind, pool_size, device_count] = Env.args() else panic("it takes three arguments")
  slots = pool_size.to_int() else panic("not a number")
  devices = device_count.to_int() else panic("not a number")
  growth = match "{kind}" {
    "number" => fill(1, slots, devices)
    "4096" => fill([u8(1); 4096], slots, devices)
    "11454" => fill([u8(1); 11_454], slots, devices)
    "record" => fill(Packet { header: 1, body: [u8(1); 20_000], options: [] }, slots, devices)
    "variant" => fill(Message.long([1; 2000]), slots, devices)
    else => panic("no such kind of frame")
  }

  Console.print("frame {kind}, {slots} slots, {devices} devices: grew by {growth} KB")
  if growth * 1024 < 1_000_000 { 0 } else { 1 }
}
END
stet build src/main.stet -o fill

# Huge pages would hide gaps, since one write makes 2 MB resident. 41 is PR_SET_THP_DISABLE.
without_huge_pages() {
  python3 -c '
import ctypes, os, sys
assert ctypes.CDLL(None).prctl(41, *map(ctypes.c_ulong, [1, 0, 0, 0])) == 0
os.execv(sys.argv[1], sys.argv[1:])' "$@"
}

# Each has its own process, so that it can't reuse memory that another has made resident.
status=0
for kind in number 4096 11454 record variant; do
  for sizes in "4096 1" "1001 7" "4096 20000"; do
    without_huge_pages ./fill $kind $sizes || status=1
  done
done
without_huge_pages ./fill number 1000000 2000 || status=1
exit "$status"
