#!/bin/sh
# A window size outside 1 to 64 panics, whether it's given to `connect` or to `set_window_size`.
set -eu

. test/new_project.sh

cat > src/main.stet <<'END'
import hotel/bursts { Speed, TransmitBuffer }

fn main() {
  sizes = Env.args().map(arg => arg.to_int() else panic("not a number"))
  var buffer = TransmitBuffer<Int>.new(1, 1, id: 1)
  phone = buffer.connect(Speed { kbit_per_second: 54_000 }, sizes[0])
  buffer.set_window_size(phone, sizes[1])
}
END
stet build src/main.stet --dev -o resize

# Takes the two sizes, and the line of the call that has to panic.
expect_panic() {
  if ./resize "$1" "$2" > out.txt 2>&1 || ! grep -qx "stopped: Where at src/main.stet:$3" out.txt; then
    cat out.txt
    exit 1
  fi
}

./resize 1 64
./resize 64 1
for size in -1 0 65; do
  expect_panic "$size" 8 6
  expect_panic 8 "$size" 7
done
