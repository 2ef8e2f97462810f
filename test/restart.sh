#!/bin/bash
# Checks that the built server keeps what it confirmed through a kill, and stops cleanly on SIGTERM.
# The test runner sets PROGRAM and PORT.
set -e
trap 'kill "$pid" 2> /dev/null || true' EXIT

# Starts the server, and connects to it as file descriptor 3.
start_server() {
  "$PROGRAM" --port "$PORT" --data data > /dev/null &
  pid=$!
  for _ in $(seq 200); do
    (: <> "/dev/tcp/127.0.0.1/$PORT") 2> /dev/null && break
    sleep 0.1
  done
  exec 3<> "/dev/tcp/127.0.0.1/$PORT"
}

# Sends the request $1, and exits with an error unless the reply's lines are the other arguments.
ask() {
  request=$1
  shift
  printf '%b\n' "$request" >&3
  for expected in "$@"; do
    read -r -t 20 line <&3 || line='no reply'
    [ "$line" = "$expected" ] || { echo "$request: expected '$expected', got '$line'"; exit 1; }
  done
}

start_server
ask 'LOAD 2024-02-10 jan\narrivals 2024-01 900\nEND' 'OK loaded'
ask 'START a 2024-02-01' 'OK step=0 date=2024-02-01 event=start'
ask 'ACK a 0\narrivals 2024-01 880\nEND' 'OK forecasts=1'
ask 'NEXT a 0' 'arrivals 2024-01 900 2024-02-10' 'OK step=1 date=2024-02-10 event=release:jan'
ask 'START b 2024-02-01' 'OK step=0 date=2024-02-01 event=start'
ask 'REMOVE b' 'OK removed'

kill -9 "$pid"
wait "$pid" 2> /dev/null || true
start_server
ask 'LOAD 2024-02-10 jan\narrivals 2024-01 900\nEND' 'OK unchanged'
ask 'STATUS a' 'OK step=1 date=2024-02-10 event=release:jan forecasts=0'
ask 'ACK a 0\narrivals 2024-01 900\nEND' \
  "ERR locked the next step has been delivered, so those forecasts can't change"
ask 'FORECASTS a 0' 'arrivals 2024-01 880' 'OK forecasts=1'
ask 'STATUS b' "ERR missing there's no run with that name"

kill "$pid"
wait "$pid" || { echo "the server didn't exit cleanly on SIGTERM"; exit 1; }
