#!/bin/sh
# Suspends and resumes 20,000 subscriptions by hand, which takes about a minute.
# Run it from the project's top, after `stet build`.
PROGRAM="${PROGRAM:-tmp/main}" exec python3 test/household.py can_be_suspended
