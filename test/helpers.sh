# What the scripts in this folder share. Each of them sources it.
set -eu
export PROGRAM

readme="$(dirname "$0")/../README.md"
resolver='"$PROGRAM" resolve --delay 0s'

# count NAME FILE: adds up a field over the lines of a file.
count() { grep -o "\"$1\":[0-9]*" "$2" | cut -d: -f2 | awk '{ sum += $1 } END { print sum + 0 }'; }

# lines_read TALLY: how many lines a run read, leaving out blank ones.
lines_read() { echo $(($(count received "$1") + $(count withdrawals "$1"))); }

# wait_until COMMAND...: repeats the command until it succeeds, and fails after 30 s.
wait_until() {
  for _ in $(seq 300); do
    if "$@"; then return; fi
    sleep 0.1
  done
  echo "gave up waiting for: $*" >&2
  return 1
}

# exits_with CODE COMMAND...
exits_with() {
  expected=$1 code=0
  shift
  ("$@") || code=$?
  test "$code" -eq "$expected"
}

# README.md's own command for going on after a signal, up to the name of its input.
advice=$(sed -n 's/^ *\(.*\) reports\.jsonl | tail -n +1235 | .*/\1/p' "$readme")
test -n "$advice"

# follow_advice INPUT TALLY: prints what that command leaves of the input.
follow_advice() { eval "$advice $1" | tail -n "+$(($(lines_read "$2") + 1))"; }
