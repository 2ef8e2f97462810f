#!/bin/bash
# Loads files into the built server, with the command that README.md warns against and with the
# function that it shows.
source "$(dirname "$0")/harness.bash"
island=$project/samples/island.txt
eval "$(sed -n "/^load_releases() (/,/^)/{s/7400/$PORT/;p;}" "$project/README.md")"

dropped='any later requests were dropped'
count_dropped() { grep -c "$dropped" log || true; }

start_server

# This has left long before its thousand releases could be saved.
printf 'LOAD 2025-01-10 r%s\ngdp 2024 1\nEND\n' $(seq 5000) > long.txt
head -n 3000 long.txt > "/dev/tcp/127.0.0.1/$PORT"
wait_for "$dropped" log
[ "$(count_dropped)" = 1 ] || fail 'logging the dropped requests'

load_releases "$island" || fail 'loading the sample'
load_releases long.txt || fail 'loading 5,000 releases'

sed 's/2024-02 1000/2024-02 1,000/' "$island" > comma.txt
sed 's/LOAD 2024-12-01/load 2024-12-01/' "$island" > misspelled.txt
for file in comma.txt misspelled.txt absent.txt; do
  if load_releases "$file" 2> /dev/null; then fail "$file was taken for loaded"; fi
done

[ "$(count_dropped)" = 1 ] || fail 'a client that read its replies was logged'
