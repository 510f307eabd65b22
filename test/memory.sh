#!/bin/sh
# Checks that a heap takes no more memory once it's made. Each run is a new process.
# Its programs are in tests/memory/, since stet takes any program under test/ for a script.
set -e
if [ ! -r /proc/self/status ]; then
  echo "resident memory is read from Linux's /proc" > "$SKIP_FILE"
  exit 0
fi

status=0
stet build tests/memory/cases.stet -o tmp/memory-cases
for name in fallback copy_all wide_object many_reports; do
  tmp/memory-cases $name || { echo "case $name failed"; status=1; }
done

stet build tests/memory/drawn.stet -o tmp/memory-drawn
for seed in $(seq 24); do
  tmp/memory-drawn $seed || { echo "seed $seed failed"; status=1; }
done

exit $status
