#!/bin/sh
# README.md says that 65,536 commands take about a minute to build. With 12 tones nearly all of them
# come from the search. The limit leaves room for a slower machine.
set -eu
stet build bench/strongest.stet -o tmp/strongest
distance=$(timeout 180 tmp/strongest 12 65536) || { echo "it failed, or took over 180 s"; exit 1; }
[ "$distance" = 6 ] || { echo "the distance was $distance, and not 6"; exit 1; }
