#!/bin/sh
# Follows README.md's own command for going on after a signal, with the built program, $PROGRAM.
. "$(dirname "$0")/helpers.sh"

worker() { exec "$PROGRAM" run --resolver '"$PROGRAM" resolve' --publisher '"$PROGRAM" publish feed'; }

echo "a line with only a vertical tab doesn't make it skip a report"
"$PROGRAM" sample --count 4 > people
{ head -n 1 people; printf '\v\n'; tail -n 3 people; } > reports.jsonl
mkfifo input
worker < input > tally 2> log &
running=$!
trap 'kill $running 2> /dev/null || true' EXIT
exec 3> input
head -n 3 reports.jsonl >&3
wait_until grep -q 'line 2 is withheld' log
kill -TERM $running
wait $running || test $? -eq 1
trap - EXIT
grep -q '"received":3,.*"invalid":1,' tally
follow_advice reports.jsonl tally > left
tail -n 2 people | cmp - left

echo "whatever a line holds, it skips just the lines that were read"
check_line() {
  printf "$1\n{\"withdraw\":1}\n" > was_read
  printf "a\\000$1\nunread\n" > unread
  cat was_read unread > reports.jsonl
  (worker) < was_read > tally 2> log || test $? -eq 1
  follow_advice reports.jsonl tally > left
  cmp -s unread left || { printf 'it goes wrong after the line %s\n' "$1"; exit 1; }
}

for byte in $(seq 0 255); do
  if test "$byte" -ne 10; then check_line "\\$(printf %03o "$byte")"; fi
done

# Mixed blanks, a byte order mark, and Unicode's spaces and line endings.
for line in '' ' \t\f\r\r' ' \v\r' 'a\rb' '\357\273\277' '\302\240' '\302\205' '\342\200\250'; do
  check_line "$line"
done
