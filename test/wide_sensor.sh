#!/usr/bin/env bash
# Fails if a sensor with thousands of independent values is slow. It goes by processor time, since
# the other scripts run beside it.
set -euo pipefail

limit=10

work=$(mktemp -d)
trap 'rm -rf "$work"' EXIT
stet build bench/wide_sensor.stet -o "$work/wide"

for kind in ten_steps gaps long_record signal refusal; do
  echo "$kind may take $limit seconds of processor time"
  ( ulimit -t $limit; "$work/wide" $kind )
done
