#!/bin/sh
# Runs README.md's examples as they're shown, with the built program, $PROGRAM.
. "$(dirname "$0")/helpers.sh"

ln -s "$PROGRAM" moves

# example N: runs the Nth block of shell commands.
example() {
  awk -v wanted="$1" '/^```/ { inside = /sh$/ && ++seen == wanted; next } inside' "$readme" | sh -e
}

echo "the first example gives the tally and the group that are shown"
example 1 > tally
grep -qF "    $(cat tally)" "$readme"
group=$(sed -n 's/^    {"id":"[^"]*"//p' "$readme")
test -n "$group"
grep -qF "$group" feed.jsonl

echo "the nightly example publishes about 50 reports, and repeating it changes nothing"
example 2 > tally
test "$(count received tally)" -eq 1000
test "$(count published tally)" -ge 40
test "$(count published tally)" -le 60
test "$(count waiting tally)" -gt 900
example 2 | cmp - tally
