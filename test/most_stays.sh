#!/bin/sh
# Has the built server disable a tenant with the most stays there can be, and mail each guest.
exec python3 "$(dirname "$0")/support/most_stays.py" "$PROGRAM"
