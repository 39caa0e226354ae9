#!/bin/sh
# Has a valve read over 8 MiB and its BYE at 20 KB a second, which takes about seven minutes.
# Run it from the project's top, after `stet build`.
PROGRAM="${PROGRAM:-tmp/main}" exec python3 test/behind.py largest_backlog
