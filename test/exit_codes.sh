#!/bin/bash
# Checks the built server's exit code when it can't start. src/main.tests has the one for damage.
source "$(dirname "$0")/harness.bash"

# Fails unless the program exits with $1 when it's given the other arguments.
check_exit() {
  local code=0
  timeout 60 "$PROGRAM" "${@:2}" &> /dev/null || code=$?
  [ "$code" = "$1" ] || fail "'${*:2}' exited with $code, not $1"
}

check_exit 2
start_server
check_exit 3 --port $((PORT + 1)) --data data
check_exit 1 --port "$PORT" --data other
connect
check_reply RUNS 'OK runs=0'
