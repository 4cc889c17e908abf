#!/bin/sh
# Tests the built program, $PROGRAM. It runs in an empty folder.
set -eu
here=$(dirname "$0")
config=$here/../example/center.json

"$PROGRAM" replay --config "$config" "$here/../example/monday.jsonl" | diff - "$here/monday.out"
