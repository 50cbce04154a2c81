#!/bin/sh
# A script in Stet isn't optimized, and would take seven times as long to play these 216 days.
set -e
stet build bench/counts.stet -o tmp/counts
tmp/counts
