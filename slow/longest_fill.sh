#!/bin/sh
# Has $PROGRAM fill the longest time with the shortest tune. The WAV is 4 GB, so it's only counted.
set -eu

said=$(mktemp)
trap 'rm "$said"' EXIT
size=$("$PROGRAM" C --tempo 400 --length 360:00 -o - 2> "$said" | wc -c)
[ "$size" -eq $((44 + 360 * 60 * 192000)) ]

# A lone head takes 14.52 s to wake, visit a sleeve and fall asleep, and its note takes 150 ms.
grep -qx 'Sung 143,903 times, to fill 360:00.' "$said"
