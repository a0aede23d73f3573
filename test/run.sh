#!/bin/sh
# Tests the exit codes of the built program, $PROGRAM. It runs in an empty folder.
set -e

"$PROGRAM" --help | grep -q 'PLAN MONTH'

code=0
"$PROGRAM" missing.json 2026-12 2> err || code=$?
test "$code" = 2
grep -q 'no such file or folder' err
