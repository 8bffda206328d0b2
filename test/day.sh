#!/bin/sh
# Runs a full day of launches through optimized code, since Stet's tests run vector code a lane at a
# time. The sum is that of what the package printed before it was tuned. It needs about 1 GB.
set -eu
work=$(mktemp -d)
trap 'rm -rf "$work"' EXIT

stet build bench/day/main.stet -o "$work/day"
"$work/day" > "$work/output"
test "$(cksum < "$work/output")" = "3826470776 1950228"
