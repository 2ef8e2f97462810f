#!/bin/bash
# Runs README.md's blocks of bash against the built server, and checks the replies that they show.
source "$(dirname "$0")/harness.bash"

sed -n '/^```bash$/,/^```$/{/^```/!p;}' "$project/README.md" | sed "s/7400/$PORT/" > example
sed -n 's/^#> //p' example > shown
grep -q 'scored=' shown || fail 'finding the example'

start_server
(cd "$project" && timeout 60 bash -e) < example > replies
diff shown replies || fail 'the replies are not as shown'
