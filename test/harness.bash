# Helpers for the shell scripts that run the built server. The test runner starts a script in an
# empty folder, with the program's path in PROGRAM and a free port in PORT.
set -e
trap 'kill "$pid" 2> /dev/null || true' EXIT
project=$(dirname "${BASH_SOURCE[0]}")/..

fail() { echo "failed: $1"; exit 1; }

# Waits up to 20 seconds for the text $1 to appear in the file $2.
wait_for() {
  for _ in $(seq 200); do
    grep -qs "$1" "$2" && return
    sleep 0.1
  done
  cat log
  fail "waiting for '$1'"
}

# Starts the server on the folder data, with its log in the file log, and sets pid.
start_server() {
  rm -f output
  "$PROGRAM" --port "$PORT" --data data > output 2> log &
  pid=$!
  wait_for listening output
}

connect() { exec 3<> "/dev/tcp/127.0.0.1/$PORT"; }

# Sends the request $1 on that connection, and fails unless the other arguments are its reply.
check_reply() {
  local request=$1 expected line
  shift
  printf '%b\n' "$request" >&3
  for expected in "$@"; do
    read -r -t 20 line <&3 || line='no reply'
    [ "$line" = "$expected" ] || fail "$request: expected '$expected', got '$line'"
  done
}
