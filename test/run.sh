#!/bin/sh
# Runs the built program, $PROGRAM, on the teacher's exercises.
set -e
here=$(dirname "$0")

"$PROGRAM" "$here/../exercises.csv" > report
diff "$here/exercises.out" report
