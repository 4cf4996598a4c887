#!/bin/sh
# Tries the built program, $PROGRAM, in an empty folder.
set -eu

"$PROGRAM" --help | grep -q usage

# The same request gives the same bytes, saved or printed, and another seed gives others.
"$PROGRAM" c e g
"$PROGRAM" c e g -o - | cmp - hydra.wav
"$PROGRAM" c e g --seed 2 -o other.wav
if cmp -s other.wav hydra.wav; then
  echo "the seed changed nothing"
  exit 1
fi
