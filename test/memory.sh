#!/bin/sh
# Once a buffer is made its memory is resident, so using all of it adds less than 1 MB.
set -eu

if [ ! -r /proc/self/smaps_rollup ] || ! command -v python3 > /dev/null; then
  echo "it needs Linux's /proc, and python3 to turn huge pages off" > "$SKIP_FILE"
  exit 0
fi

package=$PWD
project=$(mktemp -d)
trap 'rm -rf "$project"' EXIT
cd "$project"

stet new . tool empty > /dev/null
rm -f src/main.tests
echo '  may read /proc/self/smaps_rollup' >> package.stet
stet add "$package" hotel/bursts > /dev/null 2>&1

cat > src/main.stet <<'END'
import hotel/bursts { Speed, TransmitBuffer }
import io

fn resident_kb() -> Int {
  text = io.read_text("/proc/self/smaps_rollup")
  line = text.lines().first_where(each => each.starts_with("Rss:")) else panic("no Rss line")
  line.words().get(1)?.to_int() else panic("no number")
}

fn fill<Frame: Owned + Copy>(frame: Frame, pool_size: Int) -> Int {
  var buffer = TransmitBuffer<Frame>.new(pool_size, 1, id: 1)
  before = resident_kb()
  phone = buffer.connect(Speed { kbit_per_second: 54_000 })
  for _ in 0..pool_size { buffer.enqueue(phone, 100, frame) catch _ { panic("it had room") } }
  growth = resident_kb() - before
  buffer.disconnect(phone, (take _) => {})
  growth
}

fn main() -> u8 {
  name = "{Env.args()[0]}"
  growth = match name {
    "page" => fill([u8(1); 4096], 4096)
    "largest" => fill([u8(1); 11_454], 4096)
    else => panic("no such case")
  }

  Console.print("{name}: grew by {growth} KB")
  if growth * 1024 < 1_000_000 { 0 } else { 1 }
}
END
stet build src/main.stet -o fill

# Huge pages would hide gaps, since one write makes 2 MB resident. 41 is PR_SET_THP_DISABLE.
without_huge_pages() {
  python3 -c '
import ctypes, os, sys
assert ctypes.CDLL(None).prctl(41, *map(ctypes.c_ulong, [1, 0, 0, 0])) == 0
os.execv(sys.argv[1], sys.argv[1:])' "$@"
}

# Each has its own process, so that it can't reuse memory that another has made resident.
status=0
for name in page largest; do without_huge_pages ./fill "$name" || status=1; done
exit "$status"
