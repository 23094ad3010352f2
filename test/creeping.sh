#!/usr/bin/env bash
# Fails if judging a drifting truth by the whole record is slow. Each takes half its limit or less.
exec bench/timed.sh creeping settling:20 noisy:20 steep:10 cooling:10 pausing:10
