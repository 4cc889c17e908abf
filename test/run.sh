#!/bin/sh
# Tests the built program, $PROGRAM. It runs in an empty folder.
set -eu
here=$(dirname "$0")
config=$here/../example/center.json

"$PROGRAM" replay --config "$config" "$here/../example/monday.jsonl" | diff - "$here/monday.out"

# The last ticket of a long file gets one of the two offers.
seq 20000 | sed 's/.*/{"type":"open","ticket":"B&","client":"bulk","skill":"app"}/' > events
echo '{"type":"open","ticket":"G","client":"gold","skill":"app"}' >> events
"$PROGRAM" run --config "$here/cases/experts.json" --data data < events > entries
grep -q '"type":"offered".*"ticket":"G"' entries
