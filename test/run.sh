#!/bin/sh
# Runs the built program, $PROGRAM, with real helpers, pipes and signals, in an empty folder.
. "$(dirname "$0")/helpers.sh"

# check_run FEED RECEIVED: the tally adds up, and agrees with a feed that has no small group.
check_run() {
  cat tally
  test "$(count received tally)" -eq "$2"
  test "$(($(count published tally) + $(count withheld tally)))" -eq "$2"
  test "$(count moves "$1")" -eq "$(count published tally)"
  if grep -E '"people":[0-4],|gatan|vägen|person' "$1"; then exit 1; fi
}

echo "a long input, with little room to wait"
"$PROGRAM" sample --count 20000 > reports
"$PROGRAM" run --resolver "$resolver" --publisher '"$PROGRAM" publish long' --max-waiting 500 \
  < reports > tally
check_run long 20000
test "$(count published tally)" -gt 19500

echo "a second run into the same feed adds all of its groups"
earlier=$(count moves long)
head -n 100 reports | "$PROGRAM" run --resolver "$resolver" --publisher '"$PROGRAM" publish long' > tally
test "$(count published tally)" -gt 90
test "$(count moves long)" -eq "$((earlier + $(count published tally)))"

echo "one huge household fills the room, and is withheld"
seq 50000 | sed 's/.*/{"person":&,"age":30,"origin":"A 1, 247 00 Lund","destination":"B 1, 247 00 Lund"}/' |
  "$PROGRAM" run --resolver "$resolver" --publisher '"$PROGRAM" publish none' > tally
test "$(count no_company tally)" -eq 50000

echo "input that can't be read"
exits_with 1 "$PROGRAM" run --resolver "$resolver" --publisher '"$PROGRAM" publish none' < . > tally
test "$(count received tally)" -eq 0

echo "a publisher that keeps every fourth group without saying so"
head -n 100 reports | "$PROGRAM" run --resolver "$resolver" --timeout 1s --publisher \
  'sed -u 4q | "$PROGRAM" publish lossy | sed -u 4d' > tally
check_run lossy 100

echo "a publisher that doesn't exist"
exits_with 1 "$PROGRAM" run --resolver "$resolver" --publisher ./missing --patience 1s < reports > tally
test "$(count published tally)" -eq 0
test "$(($(count withheld tally) + $(count moves tally)))" -eq "$(count received tally)"

echo "groups go out while the input stays open, and SIGTERM drains the rest"
mkfifo input
"$PROGRAM" run --resolver "$resolver" --publisher '"$PROGRAM" publish live' --deadline 5s \
  < input > tally &
worker=$!
trap 'kill $worker 2> /dev/null || true' EXIT
exec 3> input
head -n 20 reports >&3
wait_until test -s live
kill -TERM $worker
wait $worker
trap - EXIT
check_run live 20

echo "two workers share a feed with a publisher that stays open"
mkfifo by_hand
"$PROGRAM" publish shared < by_hand > acks &
exec 4> by_hand
share() {
  "$PROGRAM" sample --count 2000 --seed "$1" |
    "$PROGRAM" run --resolver "$resolver" --publisher '"$PROGRAM" publish shared' --patience 30s
}
share 1 > tally1 &
worker=$!
share 2 > tally2
wait $worker
cat tally1 tally2 > tally
check_run shared 4000

echo "the open publisher and three more are given the same groups at once"
cp shared earlier
sed 's/"id":"/&again-/' earlier > again
cat earlier again > groups
for n in 1 2 3; do "$PROGRAM" publish shared < groups > "acks$n" 4>&- & done
cat groups >&4
exec 4>&-
wait
cmp shared groups
for file in acks acks1 acks2 acks3; do test "$(wc -l < $file)" -eq "$(wc -l < groups)"; done

echo "after a signal, the tally says where to go on"
sed G reports > spaced
"$PROGRAM" run --resolver '"$PROGRAM" resolve' --publisher '"$PROGRAM" publish resumed' \
  < spaced > tally1 &
worker=$!
wait_until test -s resumed
kill -TERM $worker
wait $worker || test "$(count stopped tally1)" -eq 1  # A line may be half read.
test "$(lines_read tally1)" -lt 20000
follow_advice spaced tally1 |
  "$PROGRAM" run --resolver "$resolver" --publisher '"$PROGRAM" publish resumed' > tally2
cat tally1 tally2 > tally
check_run resumed 20000

echo "with withdrawals, it says so by adding them to what was received"
awk '{ print } NR % 3 == 0 { print "{\"withdraw\":" NR - 1 "}\n" }' reports > corrected
"$PROGRAM" run --resolver '"$PROGRAM" resolve' --publisher '"$PROGRAM" publish mended' \
  < corrected > tally1 2> log &
worker=$!
wait_until test -s mended
kill -TERM $worker
wait $worker || test "$(count stopped tally1)" -eq 1
lines=$(lines_read tally1)
test "$lines" -lt 20000
follow_advice corrected tally1 |
  "$PROGRAM" run --resolver "$resolver" --publisher '"$PROGRAM" publish mended' > tally2 2>> log
cat tally1 tally2 > tally
# If the half-read line was a withdrawal, it was received as stopped.
torn=$(grep . corrected | sed -n "${lines}p" | grep -c withdraw || true)
torn=$((torn * $(count stopped tally1)))
check_run mended $((20000 + torn))
test "$(count withdrawals tally)" -eq $((6666 - torn))
test "$(count withdrawn tally)" -eq "$(awk '/withdrew/ { sum += $5 } END { print sum }' log)"
