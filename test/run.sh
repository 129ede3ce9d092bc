#!/bin/sh
# Runs the built program, $PROGRAM, in an empty folder.
set -eu

"$PROGRAM" sample --count 500 > reports.jsonl
test "$(wc -l < reports.jsonl)" -eq 500
