#!/bin/sh
# Runs test/household.py with all 20,000 subscriptions suspended by hand, which takes about a minute.
# Run it from the project's top, after `stet build`.
SUSPENDED_SCRIPTS=200 PORT="${PORT:-7001}" PROGRAM="${PROGRAM:-tmp/main}" exec python3 test/household.py
