#!/usr/bin/env bash
# Fails if judging a long track by the whole record is slow. Each takes about 5 seconds.
exec bench/timed.sh whole_track wild:20 huge:20 braking:20
