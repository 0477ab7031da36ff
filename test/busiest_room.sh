#!/bin/sh
# Gives the built server the largest room that it takes, and checks the plan that it works out.
exec python3 "$(dirname "$0")/support/busiest_room.py" "$PROGRAM"
