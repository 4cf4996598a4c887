#!/bin/sh
# Has $PROGRAM sing the longest tune that it accepts: six hours, in the quickest notes.
# The WAV is 4 GB, so it's only counted.
set -eu

tune=$(yes 'C E G A' | head -n 36000)
size=$("$PROGRAM" --tempo 400 -o - $tune 2> /dev/null | wc -c)
[ "$size" -gt $((6 * 60 * 60 * 192000)) ]
[ "$size" -lt $((1 << 32)) ]
