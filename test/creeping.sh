#!/usr/bin/env bash
# Fails if judging a drifting truth by the whole record is slow. It goes by processor time, since the
# other scripts run beside it.
set -euo pipefail

work=$(mktemp -d)
trap 'rm -rf "$work"' EXIT
stet build bench/creeping.stet -o "$work/creeping"

within() {
  echo "$2 may take $1 seconds of processor time"
  ( ulimit -t "$1"; "$work/creeping" "$2" )
}

within 20 settling
within 40 longer
within 20 noisy
within 40 noisy_longer
