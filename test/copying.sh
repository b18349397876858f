#!/bin/sh
# A copy of a buffer would send and release its frames a second time. Stet copies a value without
# being asked, so each way of ending up with two has to be refused.
set -eu

. test/new_project.sh

# Runs a program that queues one frame, and then has these lines to acknowledge it.
run() {
  cat > src/main.stet <<END
import hotel/bursts { Burst, Speed, TransmitBuffer }

data Radio { buffer: TransmitBuffer<Int> }

fn Radio.reply(edit self, burst: Burst) {
  @buffer.acknowledge(burst, 1, (take frame) => Console.print("release {frame}"))
}

$1

fn main() {
  var radio = Radio { buffer: TransmitBuffer<Int>.new(1, 1, id: 1) }
  phone = radio.buffer.connect(Speed { kbit_per_second: 54_000 })
  radio.buffer.enqueue(phone, 100, 7)
  burst = radio.buffer.build_burst(phone, 2ms) else return
  $2
  radio.reply(burst)
}
END
  stet run src/main.stet > out.txt 2>&1
}

expect_one_release() {
  if ! run "$@" || [ "$(grep -c '^release 7$' out.txt)" != 1 ]; then cat out.txt; exit 1; fi
}

expect_refused() {
  if run "$@" || ! grep -q "error: .*can't be copied" out.txt; then cat out.txt; exit 1; fi
}

expect_one_release 'fn lend(radio: Radio) -> edit Radio { radio }' 'lend(edit radio).reply(burst)'

expect_refused 'fn get(radio: Radio) -> Radio { radio }' 'get(radio).reply(burst)'
expect_refused 'fn end(take radio: Radio, burst: Burst) { radio.reply(burst) }' 'end(radio, burst)'
expect_refused '' 'Radio { buffer: radio.buffer }.reply(burst)'
expect_refused '' 'Radio { buffer: copy radio.buffer }.reply(burst)'
