#!/bin/sh
# Checks the time of reports, exits and common names at full size, in optimized code. bench/costs has
# the limits.
set -eu
work=$(mktemp -d)
trap 'rm -rf "$work"' EXIT

stet build bench/costs/main.stet -o "$work/costs"
for check in reports exits names; do "$work/costs" "$check"; done
