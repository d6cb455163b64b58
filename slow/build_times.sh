#!/bin/sh
# Holds every number of tones to README.md's time for 65,536 commands, since how long the search
# takes doesn't follow from the neighboring sizes. Fewer than 9 tones don't have that many orderings.
# Run it from the project's top. It takes about seven minutes on three cores.
set -eu
stet build bench/strongest.stet -o tmp/strongest
seq 9 64 | xargs -P 3 -I TONES sh -c '
  start=$(date +%s)
  distance=$(timeout 180 tmp/strongest TONES 65536) || { echo "TONES tones: FAILED"; exit 255; }
  echo "TONES tones: distance $distance in $(($(date +%s) - start)) s"
'
