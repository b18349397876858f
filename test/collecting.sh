#!/bin/sh
# Sets the time and collects 200 million times, with 2,000 devices and up to a million frames. That
# takes about a second. If either call looked at each device or each frame, it would take minutes.
set -eu

folder=$(mktemp -d)
trap 'rm -rf "$folder"' EXIT

stet build bench/spent.stet -o "$folder/spent"
timeout 30 "$folder/spent" > "$folder/out.txt"
cat "$folder/out.txt"
cut -d: -f1 "$folder/out.txt" > "$folder/counts.txt"
diff - "$folder/counts.txt" <<END
2000 frames, 0 collected
2000 frames, 2000 collected
1000000 frames, 0 collected
1000000 frames, 1000000 collected
END
