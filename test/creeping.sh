#!/usr/bin/env bash
# Fails if judging a drifting truth by the whole record is slow. It goes by processor time, since
# the other scripts run beside it.
set -euo pipefail

work=$(mktemp -d)
trap 'rm -rf "$work"' EXIT
stet build bench/creeping.stet -o "$work/creeping"

# Each is a kind of record and its limit, in seconds. They take half of that or less.
(( $# > 0 )) || set -- settling:20 noisy:20 steep:10 cooling:10 pausing:10
for each; do
  echo "${each%:*} may take ${each#*:} seconds of processor time"
  ( ulimit -t "${each#*:}"; "$work/creeping" "${each%:*}" )
done
