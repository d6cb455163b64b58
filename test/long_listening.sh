#!/bin/sh
# A receiver's time for a slot mustn't grow as it listens, or depend on the commands where there's
# no marker. These 50 million slots take about a second. Decoding each of them against 20,160
# commands, or rereading all that was heard, would take many minutes.
set -eu
stet build bench/listening.stet -o tmp/listening
timeout 60 tmp/listening 8 3 20160 50000000 || { echo "it failed, or took over 60 s"; exit 1; }
