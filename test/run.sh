#!/bin/sh
# Runs the built program, $PROGRAM, on a real disk. It starts in an empty folder.
set -eu

"$PROGRAM" --data office init
"$PROGRAM" --data office on-duty ann --at 2020-01-04T06:00Z
"$PROGRAM" --data office tie-up ann --at 2020-01-04T17:30Z
"$PROGRAM" --data office off-duty ann --at 2020-01-04T19:25Z > out
grep -F 'on duty 11h30m, limbo 1h55m, rest 11h25m, next call 2020-01-05T06:50Z' out
