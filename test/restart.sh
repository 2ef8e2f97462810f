#!/bin/bash
# Checks that the built server keeps what it confirmed through a kill, and stops cleanly on SIGTERM.
source "$(dirname "$0")/harness.bash"

start_server
connect
check_reply 'LOAD 2024-02-10 jan\narrivals 2024-01 900\nEND' 'OK loaded'
check_reply 'START a 2024-02-01' 'OK step=0 date=2024-02-01 event=start'
check_reply 'ACK a 0\narrivals 2024-01 880\nEND' 'OK forecasts=1'
check_reply 'NEXT a 0' \
  'arrivals 2024-01 900 2024-02-10' 'OK step=1 date=2024-02-10 event=release:jan'
check_reply 'START b 2024-02-01' 'OK step=0 date=2024-02-01 event=start'
check_reply 'REMOVE b' 'OK removed'

kill -9 "$pid"
wait "$pid" 2> /dev/null || true
start_server
connect
check_reply 'LOAD 2024-02-10 jan\narrivals 2024-01 900\nEND' 'OK unchanged'
check_reply 'STATUS a' 'OK step=1 date=2024-02-10 event=release:jan forecasts=0'
check_reply 'ACK a 0\narrivals 2024-01 900\nEND' \
  "ERR locked the next step has been delivered, so those forecasts can't change"
check_reply 'FORECASTS a 0' 'arrivals 2024-01 880' 'OK forecasts=1'
check_reply 'STATUS b' "ERR missing there's no run with that name"

kill "$pid"
wait "$pid" || fail 'exiting cleanly on SIGTERM'
