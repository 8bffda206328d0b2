#!/bin/sh
# Runs 600 libraries with 1.2 million imports through optimized code, and checks each import in 12
# processes. Of their 2,400 pages, 259 are library 0's or import from it, and so have two copies.
# Then one process loads and unloads a plug-in 1,000 times, and unmaps all of its libraries.
set -eu
work=$(mktemp -d)
trap 'rm -rf "$work"' EXIT

stet build bench/imports/main.stet -o "$work/imports"
"$work/imports" > "$work/output"
printf '0 missing, 2659 fixed, 2659 needed\n2659 fixed and 0 private after unloading\n2400 kept\n' |
  diff - "$work/output"
