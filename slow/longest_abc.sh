#!/bin/sh
# Has $PROGRAM sing six hours of the quickest notes from ABC, and compares them with the same typed.
set -eu

typed=$(mktemp)
trap 'rm "$typed"' EXIT
"$PROGRAM" --tempo 400 -o - $(yes 'C# E G A' | head -n 36000) 2> /dev/null | cksum > "$typed" &

book() {
  printf 'X:1\nL:1/4\nQ:400\nK:D\n'
  yes 'C E/-E/ [EG] A' | head -n 18000
  echo ':|'
}

sung=$(book | "$PROGRAM" --abc - -o - 2> /dev/null | cksum)
wait
[ "$sung" = "$(cat "$typed")" ]
[ "${sung#* }" -gt $((6 * 60 * 60 * 192000)) ]
