#!/bin/sh
# Runs the built program, $PROGRAM, on a real disk. It starts in an empty folder.
set -eu

"$PROGRAM" --data office init
"$PROGRAM" --data office on-duty ann --at 2020-01-04T06:00Z
"$PROGRAM" --data office tie-up ann --at 2020-01-04T17:30Z
"$PROGRAM" --data office off-duty ann --at 2020-01-04T19:25Z > out
grep -F 'on duty 11h30m, limbo 1h55m, rest 11h25m, next call 2020-01-05T06:50Z' out

# The program's limits have to allow this spelling too, even before the folder is there.
"$PROGRAM" --data office/. next-call ann | grep -F 'ANN may next be called at 2020-01-05T06:50Z'
"$PROGRAM" --data new/office/. init
"$PROGRAM" --data new/office on-duty ann
test ! -e data

# With the largest tour limit, the time left runs through every month of the calendar.
"$PROGRAM" --data wide init --tour-limit 70389527h59m --month-limit 744h
"$PROGRAM" --data wide on-duty ann --at 1970-01-01T00:00Z
"$PROGRAM" --data wide hours ann --at 1970-01-01T01:00Z | grep -F 'ANN has 70389526h59m left'
