#!/bin/sh
# Has the built server disable an account with thousands of offers, which has to be one change.
exec python3 "$(dirname "$0")/support/busiest_account.py" "$PROGRAM"
