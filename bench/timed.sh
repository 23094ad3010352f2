#!/usr/bin/env bash
# Builds one of the programs in bench/, and fails if it's too slow for any of these kinds of record.
# It goes by processor time, since other scripts may run beside it. From the package's folder:
#
#     bench/timed.sh PROGRAM KIND:SECONDS...
set -euo pipefail

program=$1
shift

work=$(mktemp -d)
trap 'rm -rf "$work"' EXIT
stet build "bench/$program.stet" -o "$work/$program"

for each; do
  kind=${each%:*} limit=${each#*:}
  echo "$kind may take $limit seconds of processor time"
  ( ulimit -t "$limit"; "$work/$program" "$kind" )
done
