#!/bin/sh
# Times the scans in README.md's table. Each has to stay well inside a scan's hour of CPU time, however its
# calls and outbreaks are shared among its problems.
# Start it in an empty folder, with the program's path in PROGRAM and a free port in PORT.
set -e
for size in "20000 200000 60 60 3.6" "100000 1000000 60 0 18" "100000 1000000 1000 0 18" \
  "100000 1000000 1000 200 18" "100000 1000000 60 60 18" "100000 1000000 5 5 40" "100000 1000000 200 200 40"; do
  echo "villages, calls, problems, outbreaks and minutes allowed: $size"
  "$(dirname "$0")/outbreaks.py" $size
  rm -r data
done
