#!/bin/sh
# Several clerks record at once with the built program, and some of their commands are killed.
set -eu

"$PROGRAM" init

# Every clerk tries to put the same person on duty, each at a different time.
for minute in 0 1 2 3 4 5 6 7; do
  "$PROGRAM" on-duty shared --at "2020-01-04T06:0${minute}Z" > "race.$minute" 2> /dev/null &
done
wait
test "$(cat race.* | wc -l)" -eq 2
grep -F 'SHARED went on duty' race.*
grep -F '  SHARED is new to the ledger' race.*

# Gives the command a few milliseconds, and repeats it if it wasn't acknowledged by then.
record() {
  delay=$1
  shift
  timeout -s KILL "$delay" "$PROGRAM" "$@" || "$PROGRAM" "$@"
}

work() {
  for day in 1 2 3 4 5 6 7 8 9; do
    record "0.00$day" on-duty "$1" --at "2020-01-0${day}T00:00Z"
    record "0.00$day" tie-up "$1" --at "2020-01-0${day}T11:00Z"
    record "0.00$day" off-duty "$1" --at "2020-01-0${day}T12:30Z"
  done
}

for member in a b c d; do work "$member" > "log.$member" 2>&1 & done
wait

for member in a b c d; do
  "$PROGRAM" history "$member" | grep -F '2020-01   99h00m  13h30m   112h30m'
  "$PROGRAM" next-call "$member" | grep -F 'may next be called at 2020-01-09T23:00Z'
done

# Four clerks correct the same crew at once, and each repeats a command that was killed. A repeat is
# refused if another clerk's correction came in between, but is never recorded twice.
for day in 1 2 3 4; do
  record "0.00$day" correct a b c d --reason "day $day" \
    --remove "tie-up@2020-01-0${day}T11:00Z" --add "tie-up@2020-01-0${day}T10:00Z" \
    > "log.$day" 2>&1 &
done
wait

for member in a b c d; do
  "$PROGRAM" history "$member" | grep -F '2020-01   95h00m  17h30m   112h30m'
  test "$("$PROGRAM" corrections "$member" | wc -l)" -eq 12
done

# Four clerks each merge a mistyped ID into the same new one, and repeat a command that was killed.
for day in 1 2 3 4; do
  "$PROGRAM" on-duty "typo$day" --at "2020-01-0${day}T00:00Z"
  "$PROGRAM" off-duty "typo$day" --at "2020-01-0${day}T08:00Z"
done

for day in 1 2 3 4; do
  record "0.00$day" merge "typo$day" e --reason mistyped > "log.$day" 2>&1 &
done
wait

"$PROGRAM" history e | grep -F '2020-01   32h00m  0h00m    32h00m'
test "$("$PROGRAM" corrections e | wc -l)" -eq 12
for day in 1 2 3 4; do
  test "$("$PROGRAM" corrections "typo$day" | grep -c removed)" -eq 2
done
