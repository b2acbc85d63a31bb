#!/bin/sh
# Runs the built program, $PROGRAM, on the teacher's exercises, and on her examples of worked keys.
set -e
here=$(dirname "$0")

"$PROGRAM" "$here/../exercises.csv" > report
diff "$here/exercises.out" report

"$PROGRAM" --worked "$here/worked.csv" > keys
diff "$here/worked.out" keys

"$PROGRAM" --as-written --worked "$here/as_written.csv" > keys
diff "$here/as_written.out" keys
