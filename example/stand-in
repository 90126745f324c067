#!/bin/sh
# stand-in [COUNT]: sends a heartbeat twice a second. It hangs after COUNT of them, if that's given.
sent=0
while [ "$sent" != "${1:-forever}" ]; do
  echo heartbeat
  sent=$((sent + 1))
  sleep 0.5
done
exec sleep 3600
