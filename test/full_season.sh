#!/bin/sh
# The tests run vector code a lane at a time. This runs the real instructions, in both widths, and
# fails if any of over 250,000 fits differs from the plain version's.
set -e

stet build bench/main.stet -o tmp/bench
tmp/bench

stet build bench/main.stet --no-avx512 -o tmp/bench-avx2
tmp/bench-avx2
