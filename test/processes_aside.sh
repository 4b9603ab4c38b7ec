#!/bin/sh
# Freezes and kills real members of a barrier that sets pairs aside.
set -eu
python3 "$(dirname "$0")/processes.py" --aside-after 1
ls run/bookings/*.after-* > /dev/null  # So some were booked.
