#!/bin/sh
# Runs the built program, $PROGRAM, on --state folders, with real kills, locks and sizes.
. "$(dirname "$0")/helpers.sh"

# worker NAME OPTION...: replaces its shell with a worker on the folder NAME and the feed NAME.feed.
worker() {
  name=$1
  shift
  exec "$PROGRAM" run --resolver "$resolver" --publisher "\"\$PROGRAM\" publish $name.feed" \
    --state "$name" --deadline 1h "$@"
}

trap 'kill -KILL $running 2> /dev/null || true' EXIT
running=

echo "a command that's killed and stopped many times receives each report once"
"$PROGRAM" sample --count 100000 > reports
for round in $(seq 20); do
  worker nights --batch mon < reports > /dev/null 2> log &
  running=$!
  sleep "0.$((round % 2))$((round % 10))"
  if test $((round % 5)) -eq 0; then signal=TERM; else signal=KILL; fi
  kill -$signal $running 2> /dev/null || true
  wait $running 2> /dev/null || test $? -gt 128
done
(worker nights --batch mon --drain) < reports > tally 2> log
cat tally log
test "$(count received tally)" -eq 100000
test "$(count unknown_address tally)" -eq "$(grep -c 'Poste restante' reports)"
test "$(($(count published tally) + $(count withheld tally)))" -eq 100000
test "$(count moves nights.feed)" -eq "$(count published tally)"
if grep -aE '"people":[0-4],|gatan|vägen' nights.feed nights/* log; then exit 1; fi
test "$(stat -c %a nights nights/* | xargs)" = "700 600"

echo "a folder in use is refused with the input unread, but not for a killed worker's helper"
mkfifo input
"$PROGRAM" run --resolver 'touch started; sleep 3' --publisher true --state busy < input > /dev/null &
running=$!
exec 3> input
head -n 1 reports >&3
wait_until test -e started
{ exits_with 2 worker busy > tally; cat > unread; } < reports
cmp reports unread
test ! -s tally
kill -KILL $running
(worker busy) < /dev/null > tally
test "$(count waiting tally)" -eq 1
exec 3>&-

echo "a flood of input doesn't hold up saving"
yes nonsense | worker flood 2> /dev/null &
running=$!
sleep 2
kill -KILL $running
(worker flood) < /dev/null > tally
test "$(count invalid tally)" -gt 0

echo "a save that fails leaves no tally, and loses nothing"
with_small_files() { ulimit -f 200 && "$@"; }
head -n 5000 reports > few
exits_with 1 with_small_files worker full --batch mon --min-people 9999 < few > tally 2> log
cat log
grep -q 'saving failed' log
test ! -s tally
(worker full --batch mon --min-people 9999) < few > tally
test "$(count received tally)" -eq 5000

echo "100,000 waiting reports are taken up in seconds, and can all come due at once"
seq 100000 |
  sed 's/.*/{"person":&,"age":30,"origin":"A &, 247 00 Lund","destination":"B 1, 247 00 Lund"}/' |
  worker large --min-people 100001 --max-waiting 200000 > tally
started=$(date +%s)
(worker large --min-people 100001 --max-waiting 200000) < /dev/null > tally
test "$(count waiting tally)" -eq 100000
test "$(($(date +%s) - started))" -lt 10
"$PROGRAM" run --resolver true --publisher true --state large --min-people 100001 \
  --max-waiting 200000 --deadline 1ms < /dev/null > tally
test "$(count no_company tally)" -eq 100000
test "$(wc -c < large/moves.state)" -lt 1000

echo "100,000 waiting reports are withdrawn in seconds, half by one line, through kills"
{ seq 50000; yes 0 | head -n 50000; } |
  sed 's/.*/{"person":&,"age":30,"origin":"A &, 247 00 Lund","destination":"B 1, 247 00 Lund"}/' |
  worker canceled --min-people 100001 --max-waiting 200000 > tally
seq 0 50000 | sed 's/.*/{"withdraw":&}/' > withdrawals
for pause in 0.5 0.8 1.1; do
  worker canceled --min-people 100001 --max-waiting 200000 --batch tue < withdrawals > /dev/null 2>> told &
  running=$!
  sleep $pause
  kill -KILL $running 2> /dev/null || true
  wait $running 2> /dev/null || test $? -gt 128
done
started=$(date +%s)
(worker canceled --min-people 100001 --max-waiting 200000 --batch tue) < withdrawals > tally 2>> told
test "$(($(date +%s) - started))" -lt 20
test "$(count withdrawals tally)" -eq 50001
test "$(count withdrawn tally)" -eq 100000
test "$(grep withdrew told | sort | uniq -d | wc -l)" -eq 0
test "$(wc -c < canceled/moves.state)" -lt 1000

echo "a top that takes seconds to act on still comes before 100,000 overdue reports"
seq 100000 |
  sed 's/.*/{"person":&,"age":30,"origin":"A &, 247 00 Lund","destination":"B 1, 247 00 Lund"}/' |
  worker overdue --min-people 100001 --max-waiting 200000 > tally
seq 400000 -1 1 | sed 's/.*/{"withdraw":&}/' > withdrawals
"$PROGRAM" run --resolver true --publisher true --state overdue --deadline 1ms \
  < withdrawals > tally 2> /dev/null
test "$(count withdrawn tally)" -eq 100000
