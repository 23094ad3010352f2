#!/usr/bin/env bash
# Fails if a sensor with thousands of independent values is slow.
exec bench/timed.sh wide_sensor ten_steps:10 gaps:10 long_record:10 signal:10 refusal:10
