#!/bin/sh
# Unloads a plug-in that has taken 800 MB, in optimized code, and checks that the memory goes back.
set -eu
if [ ! -r /proc/self/status ]; then
  echo "it reads resident memory from Linux's /proc" > "$SKIP_FILE"
  exit 0
fi

work=$(mktemp -d)
trap 'rm -rf "$work"' EXIT

stet build bench/memory/main.stet -o "$work/memory"
"$work/memory"
