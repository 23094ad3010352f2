#!/usr/bin/env bash
# Times the longer records of a drifting truth. Run it from the package's folder. It takes a minute.
exec bench/timed.sh creeping longer:40 noisy_longer:40 outrunning:30 curving:30
