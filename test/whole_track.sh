#!/usr/bin/env bash
# Fails if judging a long track by the whole record is slow. It goes by processor time, since the
# other scripts run beside it.
set -euo pipefail

# Each takes about 5 seconds.
limit=20

work=$(mktemp -d)
trap 'rm -rf "$work"' EXIT
stet build bench/whole_track.stet -o "$work/track"

TIMEFORMAT=%0U
for kind in wild huge braking; do
  { time "$work/track" $kind >&3 2>&3; } 3>&1 2> "$work/seconds"
  seconds=$(< "$work/seconds")
  echo "the $kind track took $seconds seconds of processor time, and may take $limit"
  (( seconds <= limit ))
done
